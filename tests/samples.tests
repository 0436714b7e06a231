// Generated scorecards. Their numbers are few and small, so that ties and exact hits are common.

import random
import scorecard { Mark, Node, Scorecard, category, item }
import scorecard/fraction { Fraction, ratio, whole }

pub type Small = Int where 0 <= it <= 3
pub type OutOf = Int where 1 <= it <= 7
pub type Divisor = Int where 1 <= it <= 3
pub type Quarters = Int where 0 <= it <= 5
pub type Twelfths = Int where 0 <= it <= 14
pub type Drawn = scored(u8) | excused | pending

// An item or a category, as plain data.
pub data Sample { name: Text, weight: Fraction, minimum: Fraction?, shape: Shape }
pub type Shape = leaf(Leaf) | group(Group)
pub data Leaf { out_of: Fraction, bonus: Fraction, mark: Mark }
pub data Group { children: List<Sample>, drop_lowest: Int, cap: Fraction?, by_points: Bool }

// A step adds an item, or gathers the last few nodes into a category.
pub type Step = add(NewItem) | gather(NewCategory)

// Its `out_of`, its bonus and its points are all divided by `divisor`.
pub data NewItem {
  weight: Small,
  minimum: Quarters?,
  out_of: OutOf,
  bonus: Small,
  divisor: Divisor,
  mark: Drawn,
}

// It counts by points only if it asks to and gathers nothing but items.
pub data NewCategory {
  weight: Small,
  minimum: Quarters?,
  child_count: Quarters,
  drop_lowest: Small,
  cap: Quarters?,
  by_points: Bool,
}

pub data Recipe { steps: List<Step>, drop_lowest: Small, has_minimums: Bool, by_points: Bool }
  where steps.size <= 14

// Generated recipes seldom have a plan that asks for much. In these, half the items are pending,
// the rest score well, and most minimums are in reach.
pub fn midterm_recipe(seed: u64) -> Recipe {
  var rng = random.new(seed)
  steps = List.filled_by(14, index => {
    weight = rng.below(if rng.below(3) == 0 { 4 } else { 3 })
    minimum: Quarters? = if rng.below(3) == 0 { rng.between(1, 3) } else { none }
    if index > 1 and rng.below(3) == 0 {
      cap: Quarters? = if rng.below(3) == 0 { rng.between(3, 5) } else { none }
      child_count = rng.between(1, 4)
      drop_lowest = rng.below(3)
      by_points = rng.below(2) == 0
      Step.gather(NewCategory { weight, minimum, child_count, drop_lowest, cap, by_points })
    } else {
      out_of = rng.between(1, 7)
      scored = Drawn.scored(u8(rng.between(out_of, 2 * out_of)))
      mark = if rng.below(2) == 0 {
        :pending
      } else if rng.below(6) == 0 {
        :excused
      } else {
        scored
      }

      Step.add(NewItem {
        weight,
        minimum,
        out_of,
        bonus: rng.below(3),
        divisor: rng.between(1, 3),
        mark,
      })
    }
  })

  Recipe { steps, drop_lowest: rng.below(2), has_minimums: true, by_points: rng.below(2) == 0 }
}

pub fn Recipe.sample(self) -> Sample {
  var nodes = List<Sample>()
  for index, step in @steps {
    (weight, minimum, shape) = match step {
      :add(new) => (new.weight, minimum_of(new.minimum, none), new.shape())
      :gather(new) => {
        children = nodes.split_off(max(nodes.size - new.child_count, 0))
        group = group_of(children, new.drop_lowest, new.cap, new.by_points)
        (new.weight, minimum_of(new.minimum, new.cap), group)
      }
    }

    least = if @has_minimums { minimum } else { none }
    nodes.push(Sample { name: "n{index}", weight: weight_of(weight), minimum: least, shape })
  }

  shape = group_of(nodes, @drop_lowest, none, @by_points)
  Sample { name: "root", weight: weight_of(0), minimum: none, shape }
}

// Generated numbers lean toward 0, and most weights shouldn't be 0.
fn weight_of(drawn: Small) -> Fraction { ratio([2, 3, 10, 0][drawn], 2) }

fn quarters(count: Quarters?) -> Fraction? { ratio(try count, 4) }

// A minimum above 100% or above its own cap is refused, so no card has one.
fn minimum_of(drawn: Quarters?, cap: Quarters?) -> Fraction? {
  highest = min(cap else 4, 4)
  quarters(min(try drawn, highest))
}

fn NewItem.shape(self) -> Shape {
  mark: Mark = match @mark {
    :scored(halves) => :scored(ratio(Int(halves) % (2 * (@out_of + @bonus) + 1), 2 * @divisor))
    :excused => :excused
    :pending => :pending
  }

  :leaf(Leaf { out_of: ratio(@out_of, @divisor), bonus: ratio(@bonus, @divisor), mark })
}

pub fn Leaf.most_points(self) -> Fraction { @out_of.add(@bonus) }

fn group_of(nodes: [Sample], drop_lowest: Int, cap: Quarters?, asks_for_points: Bool) -> Shape {
  by_points = asks_for_points and nodes.all(node => node.shape is :leaf(_))
  needs_one_size = by_points and 0 < drop_lowest < nodes.size - 1 and nodes[0].weight != whole(0)
  children = nodes.map(node => {
    weight = if drop_lowest > 0 { nodes[0].weight } else { node.weight }
    shape = if needs_one_size { resized(node.shape, like: nodes[0].shape) } else { node.shape }
    Sample { ..node, weight, shape }
  })

  :group(Group { children, drop_lowest, cap: quarters(cap), by_points })
}

// An item with the same score, out of the same amount as the other.
fn resized(shape: Shape, like: Shape) -> Shape {
  (:leaf(leaf), :leaf(other)) = (shape, like) else panic("only items have a size")
  factor = other.out_of.div(leaf.out_of)
  mark: Mark = if leaf.mark is :scored(points) { :scored(points.mul(factor)) } else { leaf.mark }
  :leaf(Leaf { out_of: other.out_of, bonus: leaf.bonus.mul(factor), mark })
}

pub fn Sample.leaves(self) -> List<(Text, Leaf)> {
  match @shape {
    :leaf(leaf) => [(@name, leaf)]
    :group(group) => group.children.flat_map(child => child.leaves())
  }
}

pub fn Sample.card(self) -> Scorecard {
  var card = Scorecard(@node())
  for (name, leaf) in @leaves() { card.mark(name, leaf.mark) }
  card
}

fn Sample.node(self) -> Node {
  match @shape {
    :leaf(leaf) => item(@name, leaf.out_of, @weight, leaf.bonus, @minimum)
    :group(group) => {
      children = group.children.map(child => child.node())
      category(@name, children, @weight, group.drop_lowest, group.cap, @minimum, group.by_points)
    }
  }
}
