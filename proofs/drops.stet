// Which parts `select` drops when none of them is optional.

part of mean

spec fn breaks_ties(ranked: [Candidate], end: Int) -> Bool {
  every i in 0..min(end, ranked.size) {
    every j in 0..i {
      if ranked[i].score.value() == ranked[j].score.value() { ranked[j].index < ranked[i].index }
    }
  }
}

spec fn keeps(kept: [Bool], candidate: Candidate) -> Bool { kept.get(candidate.index) == true }

// No candidate that's kept ranks below one that isn't.
spec fn keeps_the_top(ranked: [Candidate], kept: [Bool]) -> Bool {
  every i in 0..ranked.size {
    every j in 0..i {
      if keeps(kept, ranked[i]) { keeps(kept, ranked[j]) }
    }
  }
}

// If the top candidates were kept already, no other raises the mean. If none was, only the first
// does.
spec fn adds_at_most_the_best(
  ranked: [Candidate],
  required: [Bool],
  kept: [Bool],
  end: Int,
) -> Bool {
  if not keeps_the_top(ranked, required) { return true }
  if required.has(true) or end == 0 { return kept == required }
  ranked.first() is some(best)
    and best.index < required.size
    and kept == required.with_item_at(best.index, true)
}

proof fn lowest_are_dropped(
  parts: [Part],
  ranked: [Candidate],
  drop_lowest: Int,
  required: [Bool],
  selection: Selection,
) {
  spec kept = selection.is_kept

  require drop_lowest >= 0, is_ranking(parts, ranked), breaks_ties(ranked, ranked.size)
  require keeps_best_required(parts, ranked, required),
    uses_every_drop(parts, drop_lowest, required)
  require selection.adds_up(parts), adds_at_most_the_best(ranked, required, kept, ranked.size)

  claim if has_no_options(parts) { selection.drops_just_the_lowest(parts, drop_lowest) } by {
    prove keeps_the_top(ranked, required)
    drops_leave_the_kept(parts, required, parts.size)
    if not required.has(true) and ranked.size > 0 {
      one_more_kept(parts, required, ranked[0].index, parts.size)
    }

    prove keeps_the_top(ranked, kept)
    prove drops_used(parts, kept, parts.size)
      == min(drop_lowest, max(parts.count(part => part.must_count()) - 1, 0))
  }
}

proof fn drops_leave_the_kept(parts: [Part], kept: [Bool], end: Int) {
  require 0 <= end <= parts.size, keeps_only_counted(parts, kept)
  require has_no_options(parts)

  claim drops_used(parts, kept, end) + kept[..end].count_of(true)
    == parts[..end].count(part => part.must_count())

  if end > 0 { drops_leave_the_kept(parts, kept, end - 1) }
}
