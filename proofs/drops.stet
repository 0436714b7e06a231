// Which parts `select` drops when none of them is optional.

part of mean

spec fn breaks_ties(ranked: [Candidate], end: Int) -> Bool {
  every i in 0..min(end, ranked.size) {
    every j in 0..i {
      if ranked[i].score.value() == ranked[j].score.value() { ranked[j].index < ranked[i].index }
    }
  }
}

spec fn keeps(kept: [Bool], candidate: Candidate) -> Bool { kept.get(candidate.index) == true }

// No candidate that's kept ranks below one that isn't.
spec fn keeps_the_top(ranked: [Candidate], kept: [Bool]) -> Bool {
  every i in 0..ranked.size {
    every j in 0..i {
      if keeps(kept, ranked[i]) { keeps(kept, ranked[j]) }
    }
  }
}

// If nothing was kept, just the best of the others is added. Otherwise none is, unless that one is
// above the mean.
spec fn adds_at_most_the_best(
  parts: [Part],
  others: [Candidate],
  required: [Bool],
  kept: [Bool],
) -> Bool {
  require lists_others(parts, required, others)

  best = others.first() else return kept == required
  if not required.has(true) { return kept == required.with_item_at(best.index, true) }
  kept == required or not best.score.value().at_most(mean_of(parts, required))
}

proof fn select_meets_drop_rule(
  parts: [Part],
  ranked: [Candidate],
  others: [Candidate],
  drop_lowest: Int,
  required: [Bool],
  selection: Selection,
) {
  spec kept = selection.is_kept

  require drop_lowest >= 0, is_ranking(parts, ranked), breaks_ties(ranked, ranked.size)
  require keeps_best_required(parts, ranked, required),
    uses_every_drop(parts, drop_lowest, required)
  require lists_others(parts, required, others), required.has(true) or others == ranked
  require selection.adds_up(parts), adds_at_most_the_best(parts, others, required, kept)

  claim if has_no_options(parts) { selection.follows_drop_rule(parts, drop_lowest) } by {
    if required.has(true) {
      required_are_enough(parts, ranked, others, drop_lowest, required, kept)
    } else {
      best_is_put_back(parts, ranked, drop_lowest, required, kept)
    }

    dropped_rank_below(parts, ranked, kept)
  }
}

// The top candidates are kept, and every drop is used, short of the last part.
spec fn keeps_all_but_the_drops(
  parts: [Part],
  ranked: [Candidate],
  drop_lowest: Int,
  kept: [Bool],
) -> Bool {
  kept.size == parts.size
    and keeps_the_top(ranked, kept)
    and drops_used(parts, kept, parts.size)
      == min(drop_lowest, max(parts.count(part => part.must_count()) - 1, 0))
}

proof fn required_are_enough(
  parts: [Part],
  ranked: [Candidate],
  others: [Candidate],
  drop_lowest: Int,
  required: [Bool],
  kept: [Bool],
) {
  require has_no_options(parts), is_ranking(parts, ranked), required.has(true)
  require keeps_best_required(parts, ranked, required),
    uses_every_drop(parts, drop_lowest, required)
  require lists_others(parts, required, others),
    adds_at_most_the_best(parts, others, required, kept)

  claim keeps_all_but_the_drops(parts, ranked, drop_lowest, kept)

  // Each part that's kept is at least as good as the best of the others, and so is their mean.
  if others.first() is some(best) {
    prove is_split_by_score(parts, required)
    prove is_dropped(parts, required, best.index)
    mean_is_at_least(parts, required, best.score.value())
  }

  prove kept == required
  drops_leave_the_kept(parts, required, parts.size)
}

// If the drops would take every part, the best one is put back.
proof fn best_is_put_back(
  parts: [Part],
  ranked: [Candidate],
  drop_lowest: Int,
  required: [Bool],
  kept: [Bool],
) {
  require has_no_options(parts),
    not required.has(true),
    uses_every_drop(parts, drop_lowest, required)
  require lists_others(parts, required, ranked),
    adds_at_most_the_best(parts, ranked, required, kept)

  claim keeps_all_but_the_drops(parts, ranked, drop_lowest, kept)

  nothing_kept(parts, required, parts.size)
  if ranked.size > 0 { one_more_kept(parts, required, ranked[0].index, parts.size) }
}

proof fn dropped_rank_below(parts: [Part], ranked: [Candidate], kept: [Bool]) {
  require is_ranking(parts, ranked), breaks_ties(ranked, ranked.size)
  require keeps_only_counted(parts, kept), keeps_the_top(ranked, kept)

  claim every i in 0..parts.size {
    every j in 0..parts.size {
      if is_dropped(parts, kept, i) and kept[j] { ranks_below(parts[i], i, parts[j], j) }
    }
  }
}

proof fn drops_leave_the_kept(parts: [Part], kept: [Bool], end: Int) {
  require 0 <= end <= parts.size, keeps_only_counted(parts, kept)
  require has_no_options(parts)

  claim drops_used(parts, kept, end) + kept[..end].count_of(true)
    == parts[..end].count(part => part.must_count())

  if end > 0 { drops_leave_the_kept(parts, kept, end - 1) }
}

// This is a lemma of its own to keep `trends_bound_the_mean` short enough for a caller's release.
proof fn one_part_is_left(parts: [Part], drop_lowest: Int, selection: Selection) {
  spec kept = selection.is_kept

  require selection.follows_drop_rule(parts, drop_lowest), kept.has(true)
  require drop_lowest >= parts.size - 1

  claim kept.count_of(true) == 1

  drops_leave_the_kept(parts, kept, parts.size)

  // Each part that counts is dropped or kept, and the drops take all but one.
  prove drops_used(parts, kept, parts.size) + kept.count_of(true)
    == parts.count(part => part.must_count())
}

pub proof fn drop_rule_orders_scores(parts: [Part], drop_lowest: Int, selection: Selection) {
  require selection.follows_drop_rule(parts, drop_lowest)

  claim every i, low in parts {
    every j, high in parts {
      if low.is_counted() and not selection.is_kept[i] and selection.is_kept[j] {
        value_of(low.score).at_most(value_of(high.score))
      }
    }
  }
}

pub proof fn options_are_ruled_out(parts: [Part], drop_lowest: Int, selection: Selection) {
  require selection.follows_drop_rule(parts, drop_lowest)

  claim has_no_options(parts)
}

pub proof fn same_parts_give_same_drops(
  drop_lowest: Int,
  a: [Part],
  from_a: Selection,
  b: [Part],
  from_b: Selection,
) {
  require parts_agree(a, b)
  require from_a.follows_drop_rule(a, drop_lowest), from_b.follows_drop_rule(b, drop_lowest)

  claim from_a.is_kept == from_b.is_kept
    and from_a.totals.weight.value() == from_b.totals.weight.value()

  prove every i in 0..a.size { from_a.is_kept[i] == from_b.is_kept[i] } by {
    stays_kept(drop_lowest, a, from_a, b, from_b, i)
    stays_kept(drop_lowest, b, from_b, a, from_a, i)
  }

  totals_agree(a, b, from_a.is_kept, a.size)
}

proof fn stays_kept(
  drop_lowest: Int,
  a: [Part],
  from_a: Selection,
  b: [Part],
  from_b: Selection,
  index: Int,
) {
  require parts_agree(a, b), 0 <= index < a.size
  require from_a.follows_drop_rule(a, drop_lowest), from_b.follows_drop_rule(b, drop_lowest)

  claim if from_a.is_kept[index] { from_b.is_kept[index] }

  // Otherwise `from_b` would drop this part and all that `from_a` drops, which is one too many.
  if from_a.is_kept[index] and not from_b.is_kept[index] {
    one_more_kept(b, from_b.is_kept, index, b.size)
    fewer_drops(a, from_a.is_kept, b, from_b.is_kept.with_item_at(index, true), a.size)
    prove a.count(part => part.must_count()) == b.count(part => part.must_count())
  }
}

// Taking out a part that doesn't count changes no drop.
pub proof fn drops_ignore_part(parts: [Part], drop_lowest: Int, selection: Selection, index: Int) {
  require 0 <= index < parts.size, not parts[index].is_counted()
  require selection.follows_drop_rule(parts, drop_lowest)

  claim selection.without(index).follows_drop_rule(parts.without(index), drop_lowest)

  unfold selection.follows_drop_rule(parts, drop_lowest)
  unfold selection.without(index).follows_drop_rule(parts.without(index), drop_lowest)
  totals_ignore_part(parts, selection.is_kept, index, parts.size)
}

pub spec fn Selection.without(self, index: Int) -> Selection {
  require 0 <= index < @is_kept.size

  Selection { ..self, is_kept: @is_kept.without(index) }
}
