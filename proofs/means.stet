// How the best means of two lists of parts compare.

part of mean

// This part is no better than `other`. If it has no score, then `other` needn't count either, and
// if only `other` has none, then this one's is 0.
pub spec fn Part.is_at_most(self, other: Part) -> Bool {
  @weight == other.weight
    and integer(0).at_most(value_of(other.score))
    and value_of(@score).at_most(value_of(other.score))
    and if @score is none { other.score is none or other.is_optional } else { not @is_optional }
}

pub proof fn better_parts_give_better_mean(
  drop_lowest: Int,
  low: [Part],
  low_kept: [Bool],
  low_mean: Rational?,
  high: [Part],
  high_kept: [Bool],
  high_mean: Rational?,
) {
  spec baseline = high_mean else integer(0)

  require low.size == high.size, every i in 0..low.size { low[i].is_at_most(high[i]) }
  require is_best_mean(low, drop_lowest, low_kept, low_mean)
  require is_best_mean(high, drop_lowest, high_kept, high_mean)

  claim integer(0).at_most(baseline) and (low_mean else integer(0)).at_most(baseline)

  if high_mean is not none { mean_is_at_least(high, high_kept, integer(0)) }
  if low_mean is not none {
    // The choice that was made from `low` can be made from `high` too.
    same = Choice { kept: range_list(0, low.size).map(i => low_kept[i] and high[i].is_counted()) }
    fewer_drops(high, same.kept, low, low_kept, low.size)
    surpluses_compare(low, low_kept, high, same.kept, baseline, low.size)
    mean_by_surplus(high, same.kept, baseline)
    mean_by_surplus(low, low_kept, baseline)
    prove if same.kept.has(true) { is_allowed(high, drop_lowest, same.kept) }
  }
}

proof fn surpluses_compare(
  low: [Part],
  low_kept: [Bool],
  high: [Part],
  high_kept: [Bool],
  baseline: Rational,
  end: Int,
) {
  require 0 <= end <= low.size, high.size == low.size, high_kept.size == low.size
  require keeps_only_counted(low, low_kept), integer(0).at_most(baseline)
  require every i in 0..low.size {
    low[i].is_at_most(high[i]) and high_kept[i] == (low_kept[i] and high[i].is_counted())
  }

  claim total_surplus(low, low_kept, baseline, end)
    .at_most(total_surplus(high, high_kept, baseline, end))

  if end > 0 {
    last = end - 1
    surpluses_compare(low, low_kept, high, high_kept, baseline, last)
    surplus_grows(low[last], high[last], baseline)
    rational.sums_keep_order(
      total_surplus(low, low_kept, baseline, last),
      total_surplus(high, high_kept, baseline, last),
      if_kept(low_kept[last], surplus(low[last], baseline)),
      if_kept(high_kept[last], surplus(high[last], baseline)),
    )
  }
}

proof fn mean_is_at_least(parts: [Part], kept: [Bool], baseline: Rational) {
  require keeps_only_counted(parts, kept)

  claim if kept.has(true) and every i, part in parts {
    if kept[i] { baseline.at_most(value_of(part.score)) }
  } {
    baseline.at_most(mean_of(parts, kept))
  } by {
    weight_is_positive(parts, kept, parts.size)
    score_is_at_least(parts, kept, baseline, parts.size)
    rational.over_keeps_order(
      total_score(parts, kept, parts.size),
      total_weight(parts, kept, parts.size),
      baseline,
    )
  }
}

proof fn score_is_at_least(parts: [Part], kept: [Bool], baseline: Rational, end: Int) {
  require 0 <= end <= parts.size, keeps_only_counted(parts, kept)
  require every i, part in parts {
    if kept[i] { baseline.at_most(value_of(part.score)) }
  }

  claim total_weight(parts, kept, end).times(baseline).at_most(total_score(parts, kept, end))

  if end > 0 { score_is_at_least(parts, kept, baseline, end - 1) }
  if end > 0 and kept[end - 1] {
    earlier = total_weight(parts, kept, end - 1)
    weight = parts[end - 1].weight.value()
    score = value_of(parts[end - 1].score)
    rational.times_keeps_order(weight, baseline, score)
    rational.weights_add(earlier, weight, baseline)
    rational.sums_keep_order(
      earlier.times(baseline),
      total_score(parts, kept, end - 1),
      weight.times(baseline),
      weight.times(score),
    )
  }
}

proof fn mean_is_at_most(parts: [Part], kept: [Bool], baseline: Rational) {
  require keeps_only_counted(parts, kept), kept.has(true)
  require every i, part in parts {
    if kept[i] { value_of(part.score).at_most(baseline) }
  }

  claim mean_of(parts, kept).at_most(baseline)

  no_surplus_above(parts, kept, baseline, parts.size)
  mean_by_surplus(parts, kept, baseline)
}

proof fn no_surplus_above(parts: [Part], kept: [Bool], baseline: Rational, end: Int) {
  require 0 <= end <= parts.size, keeps_only_counted(parts, kept)
  require every i, part in parts {
    if kept[i] { value_of(part.score).at_most(baseline) }
  }

  claim total_surplus(parts, kept, baseline, end).at_most(integer(0))

  if end > 0 {
    no_surplus_above(parts, kept, baseline, end - 1)
    rational.identities(integer(0))
    rational.sums_keep_order(
      total_surplus(parts, kept, baseline, end - 1),
      integer(0),
      if_kept(kept[end - 1], surplus(parts[end - 1], baseline)),
      integer(0),
    )
  }
}

pub spec fn Part.agrees_with(self, other: Part) -> Bool {
  @weight == other.weight
    and @score?.value() == other.score?.value()
    and @is_optional == other.is_optional
}

pub spec fn parts_agree(a: [Part], b: [Part]) -> Bool {
  a.size == b.size and every i in 0..a.size { a[i].agrees_with(b[i]) }
}

pub proof fn same_parts_give_same_mean(
  drop_lowest: Int,
  a: [Part],
  from_a: Selection,
  b: [Part],
  from_b: Selection,
) {
  require parts_agree(a, b)
  require is_best_mean(a, drop_lowest, from_a.is_kept, from_a.mean_value())
  require is_best_mean(b, drop_lowest, from_b.is_kept, from_b.mean_value())

  claim from_a.mean_value() == from_b.mean_value()

  if from_a.mean_value() is not none {
    // Each choice can be made from the other list too, so neither beats the other.
    totals_agree(a, b, Choice { kept: from_a.is_kept }.kept, a.size)
    totals_agree(a, b, Choice { kept: from_b.is_kept }.kept, a.size)
    prove is_allowed(b, drop_lowest, from_a.is_kept) and is_allowed(a, drop_lowest, from_b.is_kept)
  }
}

proof fn totals_agree(a: [Part], b: [Part], kept: [Bool], end: Int) {
  require parts_agree(a, b), kept.size == a.size, 0 <= end <= a.size

  claim total_weight(a, kept, end) == total_weight(b, kept, end)
  claim total_score(a, kept, end) == total_score(b, kept, end)
  claim drops_used(a, kept, end) == drops_used(b, kept, end)

  if end > 0 { totals_agree(a, b, kept, end - 1) }
}

// A part that doesn't count can be taken out of the list.
pub proof fn uncounted_part_is_ignored(
  parts: [Part],
  drop_lowest: Int,
  kept: [Bool],
  mean: Rational?,
  index: Int,
) {
  spec fewer = parts.without(index)

  require 0 <= index < parts.size, not parts[index].is_counted()
  require is_best_mean(parts, drop_lowest, kept, mean), mean is not none

  claim kept.size == parts.size and is_best_mean(fewer, drop_lowest, kept.without(index), mean)

  choice_ignores_part(parts, drop_lowest, kept, index)
  prove every other: Choice {
    if is_allowed(fewer, drop_lowest, other.kept) {
      mean_of(fewer, other.kept).at_most(mean_of(parts, kept))
    }
  } by {
    longer = Choice { kept: other.kept[..index] + [false] + other.kept[index..] }
    choice_ignores_part(parts, drop_lowest, longer.kept, index)
  }
}

proof fn choice_ignores_part(parts: [Part], drop_lowest: Int, kept: [Bool], index: Int) {
  require 0 <= index < parts.size,
    kept.size == parts.size,
    not kept[index],
    not parts[index].is_counted()

  claim is_allowed(parts.without(index), drop_lowest, kept.without(index))
    == is_allowed(parts, drop_lowest, kept)
  claim mean_of(parts.without(index), kept.without(index)) == mean_of(parts, kept)

  totals_ignore_part(parts, kept, index, parts.size)
}

proof fn totals_ignore_part(parts: [Part], kept: [Bool], index: Int, end: Int) {
  spec fewer = parts.without(index)
  spec fewer_kept = kept.without(index)
  spec fewer_end = if index < end { end - 1 } else { end }

  require 0 <= index < parts.size, 0 <= end <= parts.size, kept.size == parts.size
  require not kept[index], not parts[index].is_counted()

  claim total_weight(fewer, fewer_kept, fewer_end) == total_weight(parts, kept, end)
  claim total_score(fewer, fewer_kept, fewer_end) == total_score(parts, kept, end)
  claim drops_used(fewer, fewer_kept, fewer_end) == drops_used(parts, kept, end)

  if end > 0 { totals_ignore_part(parts, kept, index, end - 1) }
}
