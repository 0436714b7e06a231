// Why `points_needed` can bisect.

part of scorecard

proof fn more_points_never_hurt(
  card: Scorecard,
  name: Str,
  fewer: Integer,
  more: Integer,
  target: Fraction,
  others: Assumption,
) {
  claim if fewer.value() <= more.value()
      and card.reaches_with(name, fewer, target, others) returns true
      and card.reaches_with(name, more, target, others) returns is_reached {
    is_reached
  } by {
    rational.cross_multiply(fewer.value(), 1, more.value(), 1)
    raising_never_lowers(card.with_points(name, fewer), card.with_points(name, more), others)
    low = card.with_points(name, fewer).results(others)
    high = card.with_points(name, more).results(others)
    prove is_not_lowered(low.score, high.score)
    prove if high.missed_minimums.size > 0 { low.missed_minimums.has(high.missed_minimums[0]) }
  }
}

spec fn is_most_whole_points(scale: Scale, most: Int) -> Bool {
  integer(most).at_most(scale.most_points.value())
    and not integer(most + 1).at_most(scale.most_points.value())
}

proof fn whole_points_fit(scale: Scale, most: Int, points: Int) {
  require is_most_whole_points(scale, most)

  claim most >= 0 and is_in_scale(integer(points), scale) == (0 <= points <= most)

  rational.cross_multiply(most + 1, 1, 0, 1)
  rational.cross_multiply(0, 1, points, 1)
  rational.cross_multiply(points, 1, most, 1)
  rational.cross_multiply(most + 1, 1, points, 1)
}

// If the points that were tried reach the target, so do any more. If they don't, no fewer do.
proof fn tried_points_settle_one_side(
  card: Scorecard,
  name: Str,
  tried: Integer,
  most: Integer,
  target: Fraction,
  others: Assumption,
) {
  require card.entries.get(name) is some(entry) and is_most_whole_points(entry.scale, most.value())

  claim every points: Integer {
    if card.reaches_with(name, points, target, others) returns is_reached {
      0 <= points.value() <= most.value()
        and integer(tried.value()).at_most(integer(points.value()))
          == (tried.value() <= points.value())
        and (if card.reaches_with(name, tried, target, others) returns true {
          is_reached or points.value() < tried.value()
        })
        and (if card.reaches_with(name, tried, target, others) returns false {
          not is_reached or points.value() > tried.value()
        })
    }
  } by {
    whole_points_fit(card.entries[name].scale, most.value(), points.value())
    rational.cross_multiply(tried.value(), 1, points.value(), 1)
    more_points_never_hurt(card, name, points, tried, target, others)
    more_points_never_hurt(card, name, tried, points, target, others)
  }
}

proof fn zero_is_the_worst(marked: Scorecard, later: Scorecard) {
  spec assumed = marked.results(:zero)
  spec outcome = later.results(:left_out)

  require marked.results(:zero) returns _, later.results(:left_out) returns _
  require has_same_outline(marked, later)
  require every name, entry in marked.entries {
    entry.mark is :pending or is_same_or_raised(entry.mark, later.entries[name].mark)
  }

  claim mean.value_of(assumed.score).at_most(mean.value_of(outcome.score))
  claim every name in outcome.missed_minimums { assumed.missed_minimums.has(name) }

  cards_compare(marked, at_worst, later, Outlook { pending: :left_out })
}
