// Works out the scores, from the items up to the root.

part of scorecard

// How pending items are treated. With `may_excuse`, they're excused wherever that scores higher,
// as it can when a cap holds them below their siblings, or a bonus lifts the siblings above them.
type Outlook { pending: Assumption, may_excuse: Bool = false }

const at_worst = Outlook { pending: :zero }
const at_best = Outlook { pending: :maximum, may_excuse: true }

// A node's score, and how it came about. It has the same shape as the node.
type Rollup { part: Part, is_capped: Bool, selection: Selection, children: List<Rollup> }

fn roll_up(node: Node, entries: Entries, outlook: Outlook) -> Rollup {
  claim follows_rules(node, entries, outlook, result)

  match node.kind {
    :item(_) => {
      entry = entries.get(node.name) else panic("every item is given an entry")
      item_rollup(node, entry, outlook)
    }
    :category(group) => {
      // A `map` would read better, but the proof through it takes so long a search that a caller's
      // release could give up. test/release.sh checks for that.
      var children = List<Rollup>()
      children.reserve(group.children.size)
      for index, child in group.children {
        invariant children.size == index
          and every i, done in children { follows_rules(group.children[i], entries, outlook, done) }

        children.push(roll_up(child, entries, outlook))
      }

      category_rollup(node, group, children)
    }
  }
}

fn item_rollup(node: Node, entry: Entry, outlook: Outlook) -> Rollup {
  claim follows_item_rules(entry, outlook, result.part)

  is_optional = outlook.may_excuse and entry.mark is :pending
  part = Part { weight: node.weight, score: entry.score(outlook.pending), is_optional }
  Rollup { part, is_capped: false, selection: Selection.empty(), children: [] }
}

fn category_rollup(node: Node, group: Category, take children: List<Rollup>) -> Rollup {
  proved require children.size == group.children.size
  proved require every i, child in children { child.part.weight == group.children[i].weight }

  claim follows_category_rules(group, result)
  claim records_drops_and_cap(group, result)

  parts = children.map(child => child.part)
  selection = mean.select(parts, group.drop_lowest)
  uncapped = selection.mean()
  is_capped = uncapped is some(score) and group.cap is some(cap) and cap.is_below(score)
  part = Part {
    weight: node.weight,
    score: if is_capped { group.cap } else { uncapped },
    is_optional: not parts.any(child => child.is_required()),
  }

  Rollup { part, is_capped, selection, children }
}

// Dropping a node doesn't waive its minimum. If it did, a better score could bring the node back
// in and turn a pass into a failure.
fn missed_minimums(node: Node, rollup: Rollup) -> List<Text> {
  claim every name: Text { result.has(name) == is_missed(node, rollup, name) }

  var names = List<Text>()
  if misses_minimum(node, rollup.part) { names.push(node.name) }
  :category(group) = node.kind else return names

  for index, child in group.children {
    names.append(missed_minimums(child, rollup.children[index]))
  }

  names
}

fn misses_minimum(node: Node, part: Part) -> Bool {
  if part.is_optional { return false }
  node.minimum is some(minimum) and part.score is some(score) and score.is_below(minimum)
}
