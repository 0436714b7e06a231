// Why `select` finds the best mean.
//
// Take any score as a baseline. A part's surplus is its weight times its distance above that, and a
// mean is at most the baseline exactly when its parts' surpluses add up to at most 0. Unlike means,
// those totals can be compared one part at a time.

part of mean

// The candidates are the parts before `end` that count, once each.
spec fn lists_parts(parts: [Part], candidates: [Candidate], end: Int) -> Bool {
  0 <= end <= parts.size
    and candidates.all_distinct(candidate => candidate.index)
    and (every candidate in candidates { candidate.index < end and candidate.stands_for(parts) })
    and every i in 0..end {
      if parts[i].is_counted() {
        any candidate in candidates { candidate.index == i }
      }
    }
}

spec fn Candidate.stands_for(self, parts: [Part]) -> Bool {
  @index < parts.size and parts[@index].is_counted() and parts[@index].score == @score
}

spec fn is_descending(ranked: [Candidate], end: Int) -> Bool {
  every i in 0..min(end, ranked.size) {
    every j in 0..i { ranked[i].score.value().at_most(ranked[j].score.value()) }
  }
}

spec fn is_ranking(parts: [Part], ranked: [Candidate]) -> Bool {
  lists_parts(parts, ranked, parts.size) and is_descending(ranked, ranked.size)
}

// Only required parts are kept, and none of them ranks below one that's dropped.
spec fn keeps_best_required(parts: [Part], ranked: [Candidate], kept: [Bool]) -> Bool {
  require is_ranking(parts, ranked)

  kept.size == parts.size
    and (every i in 0..parts.size {
      if kept[i] { parts[i].must_count() }
    })
    and every i in 0..ranked.size {
      every j in 0..i {
        if kept[ranked[i].index] { not is_dropped(parts, kept, ranked[j].index) }
      }
    }
}

spec fn uses_every_drop(parts: [Part], drop_lowest: Int, kept: [Bool]) -> Bool {
  if kept.size != parts.size { return false }
  used = drops_used(parts, kept, parts.size)
  if kept.has(true) { used == drop_lowest } else { used <= drop_lowest }
}

// `kept` is `required` and some other parts. Those that were added are at least the mean, and those
// that were passed over are at most the mean.
spec fn adds_helpful(parts: [Part], required: [Bool], kept: [Bool]) -> Bool {
  keeps_only_counted(parts, kept) and required.size == parts.size and every i in 0..parts.size {
    if required[i] {
      kept[i]
    } else if kept[i] {
      mean_of(parts, kept).at_most(value_of(parts[i].score))
    } else {
      not parts[i].is_counted()
        or (kept.has(true) and value_of(parts[i].score).at_most(mean_of(parts, kept)))
    }
  }
}

proof fn nothing_kept(parts: [Part], kept: [Bool], end: Int) {
  require 0 <= end <= parts.size, kept.size == parts.size, not kept.has(true)

  claim total_weight(parts, kept, end) == integer(0) and total_score(parts, kept, end) == integer(0)
  claim drops_used(parts, kept, end) == parts[..end].count(part => part.must_count())

  if end > 0 { nothing_kept(parts, kept, end - 1) }
}

proof fn no_drops_used(parts: [Part], kept: [Bool], end: Int) {
  require 0 <= end <= parts.size, kept.size == parts.size

  claim (drops_used(parts, kept, end) == 0) == every i in 0..end { not is_dropped(parts, kept, i) }

  if end > 0 { no_drops_used(parts, kept, end - 1) }
}

proof fn one_more_kept(parts: [Part], kept: [Bool], index: Int, end: Int) {
  spec more = kept.with_item_at(index, true)
  spec weight = parts[index].weight.value()

  require 0 <= end <= parts.size, kept.size == parts.size, 0 <= index < parts.size, not kept[index]

  claim if index < end {
    total_weight(parts, more, end) == total_weight(parts, kept, end).plus(weight)
      and total_score(parts, more, end)
        == total_score(parts, kept, end).plus(weight.times(value_of(parts[index].score)))
  } else {
    total_weight(parts, more, end) == total_weight(parts, kept, end)
      and total_score(parts, more, end) == total_score(parts, kept, end)
  }

  claim drops_used(parts, more, end)
    == drops_used(parts, kept, end) - Int(index < end and parts[index].must_count())

  if end > 0 {
    last = parts[end - 1]
    one_more_kept(parts, kept, index, end - 1)
    rational.terms_swap(total_weight(parts, kept, end - 1), weight, last.weight.value())
    rational.terms_swap(
      total_score(parts, kept, end - 1),
      weight.times(value_of(parts[index].score)),
      last.weight.value().times(value_of(last.score)),
    )
  }
}

pub proof fn weight_is_positive(parts: [Part], kept: [Bool], end: Int) {
  require 0 <= end <= parts.size, keeps_only_counted(parts, kept)

  claim if any i in 0..end { kept[i] } {
    total_weight(parts, kept, end).is_positive()
  } else {
    total_weight(parts, kept, end) == integer(0)
  }

  if end > 0 {
    weight_is_positive(parts, kept, end - 1)
    rational.plus_keeps_order(
      integer(0),
      total_weight(parts, kept, end - 1),
      parts[end - 1].weight.value(),
    )
    rational.identities(parts[end - 1].weight.value())
  }
}

spec fn surplus(part: Part, baseline: Rational) -> Rational {
  opaque
  part.weight.value().times(value_of(part.score).minus(baseline))
}

spec fn if_kept(is_kept: Bool, amount: Rational) -> Rational {
  if is_kept { amount } else { integer(0) }
}

spec fn total_surplus(parts: [Part], kept: [Bool], baseline: Rational, end: Int) -> Rational {
  require 0 <= end <= parts.size, kept.size == parts.size

  if end == 0 { return integer(0) }
  total_surplus(parts, kept, baseline, end - 1)
    .plus(if_kept(kept[end - 1], surplus(parts[end - 1], baseline)))
}

proof fn surplus_sign(part: Part, baseline: Rational) {
  about surplus(part, baseline)

  claim if part.weight.value().is_positive() {
    surplus(part, baseline).at_most(integer(0)) == value_of(part.score).at_most(baseline)
      and integer(0).at_most(surplus(part, baseline)) == baseline.at_most(value_of(part.score))
  }

  if part.weight.value().is_positive() {
    rational.distance_keeps_order(part.weight.value(), value_of(part.score), baseline, baseline)
    rational.identities(baseline)
    rational.identities(part.weight.value())
  }
}

proof fn surplus_grows(a: Part, b: Part, baseline: Rational) {
  claim if a.weight.value() == b.weight.value()
      and a.weight.value().is_positive()
      and value_of(a.score).at_most(value_of(b.score)) {
    surplus(a, baseline).at_most(surplus(b, baseline))
  } by {
    rational.distance_keeps_order(a.weight.value(), value_of(a.score), value_of(b.score), baseline)
  }
}

proof fn surplus_adds_up(parts: [Part], kept: [Bool], baseline: Rational, end: Int) {
  require 0 <= end <= parts.size, kept.size == parts.size

  claim total_score(parts, kept, end) == total_surplus(parts, kept, baseline, end)
    .plus(total_weight(parts, kept, end).times(baseline))

  if end > 0 {
    last = parts[end - 1]
    earlier = total_surplus(parts, kept, baseline, end - 1)
    surplus_adds_up(parts, kept, baseline, end - 1)
    rational.identities(earlier)
    rational.term_splits_at_level(
      earlier,
      total_weight(parts, kept, end - 1),
      last.weight.value(),
      value_of(last.score),
      baseline,
    )
  }
}

proof fn mean_by_surplus(parts: [Part], kept: [Bool], baseline: Rational) {
  spec total = total_surplus(parts, kept, baseline, parts.size)

  require keeps_only_counted(parts, kept)

  claim total.at_most(integer(0)) == (not kept.has(true) or mean_of(parts, kept).at_most(baseline))

  weight = total_weight(parts, kept, parts.size)
  surplus_adds_up(parts, kept, baseline, parts.size)
  if kept.has(true) {
    weight_is_positive(parts, kept, parts.size)
    rational.over_keeps_order(total_score(parts, kept, parts.size), weight, baseline)
    rational.plus_keeps_order(total, integer(0), weight.times(baseline))
    rational.identities(weight.times(baseline))
  } else {
    nothing_kept(parts, kept, parts.size)
    rational.identities(baseline)
    rational.identities(total)
  }
}

// Keeping a part that's above the mean raises the mean, but not past that part.
proof fn mean_moves_toward(parts: [Part], kept: [Bool], index: Int) {
  spec more = kept.with_item_at(index, true)
  spec score = value_of(parts[index].score)

  require keeps_only_counted(parts, kept), 0 <= index < parts.size
  require parts[index].is_counted(), not kept[index]
  require not kept.has(true) or mean_of(parts, kept).at_most(score)

  claim more.has(true) and mean_of(parts, more).at_most(score)
  claim if kept.has(true) { mean_of(parts, kept).at_most(mean_of(parts, more)) }

  weight = total_weight(parts, kept, parts.size)
  one_more_kept(parts, kept, index, parts.size)
  if kept.has(true) {
    weight_is_positive(parts, kept, parts.size)
    rational.times_undoes_over(total_score(parts, kept, parts.size), weight)
    rational.mean_lies_between(weight, mean_of(parts, kept), parts[index].weight.value(), score)
  } else {
    nothing_kept(parts, kept, parts.size)
    rational.identities(score)
    rational.times_commutes(score, integer(0))
    rational.mean_lies_between(weight, score, parts[index].weight.value(), score)
  }
}

// What a part adds to a choice's surplus, if each drop adds `price`.
spec fn priced(
  parts: [Part],
  kept: [Bool],
  baseline: Rational,
  price: Rational,
  index: Int,
) -> Rational {
  require 0 <= index < parts.size, kept.size == parts.size

  if is_dropped(parts, kept, index) {
    price
  } else {
    if_kept(kept[index], surplus(parts[index], baseline))
  }
}

spec fn total_priced(
  parts: [Part],
  kept: [Bool],
  baseline: Rational,
  price: Rational,
  end: Int,
) -> Rational {
  require 0 <= end <= parts.size, kept.size == parts.size

  total_surplus(parts, kept, baseline, end).plus(price.times(integer(drops_used(parts, kept, end))))
}

proof fn priced_step(parts: [Part], kept: [Bool], baseline: Rational, price: Rational, index: Int) {
  require 0 <= index < parts.size, kept.size == parts.size

  claim total_priced(parts, kept, baseline, price, index + 1)
    == total_priced(parts, kept, baseline, price, index)
      .plus(priced(parts, kept, baseline, price, index))

  earlier = total_surplus(parts, kept, baseline, index)
  drops = drops_used(parts, kept, index)
  if is_dropped(parts, kept, index) {
    rational.one_more_time(price, drops)
    rational.identities(earlier)
    rational.plus_associates(earlier, price.times(integer(drops)), price)
  } else {
    rational.terms_swap(
      earlier,
      price.times(integer(drops)),
      priced(parts, kept, baseline, price, index),
    )
  }
}

proof fn priced_totals_compare(
  parts: [Part],
  a: [Bool],
  b: [Bool],
  baseline: Rational,
  price: Rational,
  end: Int,
) {
  require 0 <= end <= parts.size, a.size == parts.size, b.size == parts.size
  require every i in 0..parts.size {
    priced(parts, a, baseline, price, i).at_most(priced(parts, b, baseline, price, i))
  }

  claim total_priced(parts, a, baseline, price, end)
    .at_most(total_priced(parts, b, baseline, price, end))

  if end > 0 {
    priced_totals_compare(parts, a, b, baseline, price, end - 1)

    // Each total grows by what its last part adds.
    priced_step(parts, a, baseline, price, end - 1)
    priced_step(parts, b, baseline, price, end - 1)
    rational.sums_keep_order(
      total_priced(parts, a, baseline, price, end - 1),
      total_priced(parts, b, baseline, price, end - 1),
      priced(parts, a, baseline, price, end - 1),
      priced(parts, b, baseline, price, end - 1),
    )
  }
}

// The least surplus of any kept part, or 0 if that's less.
spec fn least_surplus(parts: [Part], kept: [Bool], baseline: Rational, end: Int) -> Rational {
  require 0 <= end <= parts.size, kept.size == parts.size

  claim result.at_most(integer(0))
  claim every i in 0..end {
    if kept[i] { result.at_most(surplus(parts[i], baseline)) }
  }

  claim result == integer(0)
    or any i in 0..end { kept[i] and result == surplus(parts[i], baseline) }

  if end == 0 { return integer(0) }
  earlier = least_surplus(parts, kept, baseline, end - 1)
  last = surplus(parts[end - 1], baseline)
  if kept[end - 1] and last.at_most(earlier) { last } else { earlier }
}

// No part that's kept scores less than one that's dropped.
spec fn is_split_by_score(parts: [Part], kept: [Bool]) -> Bool {
  kept.size == parts.size and every i in 0..parts.size {
    every j in 0..parts.size {
      if is_dropped(parts, kept, i) and kept[j] {
        value_of(parts[i].score).at_most(value_of(parts[j].score))
      }
    }
  }
}

// Price each drop at the least surplus among the parts that had to be kept. Then no part does
// better in `other` than in `kept`.
proof fn no_choice_is_better(
  parts: [Part],
  drop_lowest: Int,
  required: [Bool],
  kept: [Bool],
  other: [Bool],
) {
  spec baseline = mean_of(parts, kept)

  require can_drop(parts, drop_lowest), uses_every_drop(parts, drop_lowest, required)
  require is_split_by_score(parts, required), adds_helpful(parts, required, kept)
  require every i, part in parts { not required[i] or part.must_count() }
  require is_allowed(parts, drop_lowest, other)

  claim mean_of(parts, other).at_most(baseline)

  size = parts.size
  price = least_surplus(parts, required, baseline, size)
  no_drops_used(parts, required, size)
  prove if drop_lowest >= size - 1 { price == integer(0) } by {
    if required.find(true) is some(best) { last_part_is_the_best(parts, required, kept, best) }
  }

  prove every i in 0..size {
    if is_dropped(parts, required, i) and price != integer(0) {
      surplus(parts[i], baseline).at_most(price)
    }
  } by {
    prove every j in 0..size {
      if required[j] {
        surplus(parts[i], baseline).at_most(surplus(parts[j], baseline))
      }
    } by {
      surplus_grows(parts[i], parts[j], baseline)
    }
  }

  priced_totals_compare(parts, other, kept, baseline, price, size)
  if price != integer(0) { fewer_drops(parts, required, parts, kept, size) }
  rational.charges_cancel(
    total_surplus(parts, other, baseline, size),
    drops_used(parts, other, size),
    total_surplus(parts, kept, baseline, size),
    drops_used(parts, kept, size),
    price,
  )

  mean_by_surplus(parts, kept, baseline)
  mean_by_surplus(parts, other, baseline)
}

// If every other part is dropped, the one that's left is at least the mean of any of them.
proof fn last_part_is_the_best(parts: [Part], required: [Bool], kept: [Bool], best: Int) {
  require is_split_by_score(parts, required), keeps_only_counted(parts, kept), kept.has(true)
  require 0 <= best < parts.size, required[best]
  require drops_used(parts, required, parts.size) >= parts.size - 1

  claim every i in 0..parts.size { i == best or not required[i] }
  claim mean_of(parts, kept).at_most(value_of(parts[best].score))

  all_others_are_dropped(parts, required, best, parts.size)
  mean_is_at_most(parts, kept, value_of(parts[best].score))
}

proof fn all_others_are_dropped(parts: [Part], kept: [Bool], index: Int, end: Int) {
  spec others = end - Int(index < end)

  require 0 <= end <= parts.size, kept.size == parts.size, 0 <= index < parts.size, kept[index]

  claim drops_used(parts, kept, end) <= others
  claim if drops_used(parts, kept, end) == others {
    every i in 0..end { i == index or is_dropped(parts, kept, i) }
  }

  if end > 0 { all_others_are_dropped(parts, kept, index, end - 1) }
}

proof fn fewer_drops(a: [Part], a_kept: [Bool], b: [Part], b_kept: [Bool], end: Int) {
  require 0 <= end <= a.size, a_kept.size == a.size, b.size == a.size, b_kept.size == a.size
  require every i in 0..a.size {
    if is_dropped(a, a_kept, i) { is_dropped(b, b_kept, i) }
  }

  claim drops_used(a, a_kept, end) <= drops_used(b, b_kept, end)

  if end > 0 { fewer_drops(a, a_kept, b, b_kept, end - 1) }
}

proof fn selection_is_best(
  parts: [Part],
  ranked: [Candidate],
  drop_lowest: Int,
  required: [Bool],
  selection: Selection,
) {
  spec kept = selection.is_kept

  require can_drop(parts, drop_lowest), is_ranking(parts, ranked), selection.adds_up(parts)
  require keeps_best_required(parts, ranked, required),
    uses_every_drop(parts, drop_lowest, required)
  require adds_helpful(parts, required, kept)

  claim if selection.totals.weight.value().is_positive() {
    is_best_choice(parts, drop_lowest, kept)
  } else {
    every part in parts { not part.is_counted() }
  }

  weight_is_positive(parts, kept, parts.size)
  fewer_drops(parts, kept, parts, required, parts.size)
  prove every other: Choice {
    if is_allowed(parts, drop_lowest, other.kept) {
      mean_of(parts, other.kept).at_most(mean_of(parts, kept))
    }
  } by {
    no_choice_is_better(parts, drop_lowest, required, kept, other.kept)
  }
}
