// If each part's score is bounded by a trend, which is a straight line, and the trends drop the
// same parts, then the mean of the kept trends bounds the mean of the scores.

part of mean

// Which side of a bound a score is on. It may also equal the bound.
pub spec type Side = above | below

pub spec fn Side.holds(self, score: Rational, bound: Rational) -> Bool {
  if self is :above { bound.at_most(score) } else { score.at_most(bound) }
}

// The lists differ at most in the scores of the parts that count.
pub spec fn count_alike(a: [Part], b: [Part]) -> Bool {
  a.size == b.size and every i in 0..a.size {
    a[i].weight == b[i].weight
      and a[i].is_counted() == b[i].is_counted()
      and a[i].must_count() == b[i].must_count()
  }
}

pub proof fn alike_totals_agree(a: [Part], b: [Part], kept: [Bool], end: Int) {
  require count_alike(a, b), kept.size == a.size, 0 <= end <= a.size

  claim total_weight(a, kept, end) == total_weight(b, kept, end)
  claim drops_used(a, kept, end) == drops_used(b, kept, end)
  claim a[..end].count(part => part.must_count()) == b[..end].count(part => part.must_count())

  if end > 0 { alike_totals_agree(a, b, kept, end - 1) }
}

// Each part's trend starts at its score in `parts`, and goes on for `run` at its slope.
pub spec data Trends { parts: List<Part>, slopes: List<Part>, kept: List<Bool>, run: Rational }

pub spec fn Trends.are_valid(self) -> Bool {
  count_alike(@parts, @slopes) and keeps_only_counted(@parts, @kept)
}

pub spec fn Trends.bound(self, index: Int) -> Rational {
  value_of(@parts.get(index)?.score).plus(value_of(@slopes.get(index)?.score).times(@run))
}

pub spec fn Trends.mean(self) -> Rational {
  require @are_valid()

  mean_of(@parts, @kept).plus(mean_of(@slopes, @kept).times(@run))
}

// No trend that's kept ends below `border`, and none that's dropped ends above it.
pub spec fn Trends.split_at(self, border: Rational) -> Bool {
  require @are_valid()

  every i in 0..@parts.size {
    if @kept[i] {
      border.at_most(@bound(i))
    } else {
      not @parts[i].is_counted() or @bound(i).at_most(border)
    }
  }
}

spec fn Trends.surplus(self, baseline: Rational, index: Int) -> Rational {
  require 0 <= index < @parts.size

  @parts[index].weight.value().times(@bound(index).minus(baseline))
}

spec fn Trends.total_surplus(self, baseline: Rational, end: Int) -> Rational {
  require 0 <= end <= @parts.size, @kept.size == @parts.size

  if end == 0 { return integer(0) }
  @total_surplus(baseline, end - 1).plus(if_kept(@kept[end - 1], @surplus(baseline, end - 1)))
}

proof fn trend_surplus_adds_up(trends: Trends, baseline: Rational, end: Int) {
  require trends.are_valid(), 0 <= end <= trends.parts.size

  claim total_score(trends.parts, trends.kept, end)
      .plus(total_score(trends.slopes, trends.kept, end).times(trends.run))
    == trends.total_surplus(baseline, end)
      .plus(total_weight(trends.parts, trends.kept, end).times(baseline))

  if end == 0 {
    rational.identities(baseline)
    rational.identities(trends.run)
    rational.times_commutes(integer(0), baseline)
  } else {
    last = end - 1
    weight = trends.parts[last].weight.value()
    score = value_of(trends.parts[last].score)
    slope = value_of(trends.slopes[last].score)
    earlier = trends.total_surplus(baseline, last)
    trend_surplus_adds_up(trends, baseline, last)
    rational.identities(earlier)
    rational.line_scales(weight, score, slope, trends.run)
    rational.lines_add(
      total_score(trends.parts, trends.kept, last),
      total_score(trends.slopes, trends.kept, last),
      weight.times(score),
      weight.times(slope),
      trends.run,
    )
    rational.term_splits_at_level(
      earlier,
      total_weight(trends.parts, trends.kept, last),
      weight,
      trends.bound(last),
      baseline,
    )
  }
}

proof fn no_surplus_at_the_mean(trends: Trends) {
  require trends.are_valid(), trends.kept.has(true)

  claim trends.total_surplus(trends.mean(), trends.parts.size) == integer(0)

  size = trends.parts.size
  weight = total_weight(trends.parts, trends.kept, size)
  weight_is_positive(trends.parts, trends.kept, size)
  alike_totals_agree(trends.parts, trends.slopes, trends.kept, size)
  trend_surplus_adds_up(trends, trends.mean(), size)
  rational.times_undoes_over(total_score(trends.parts, trends.kept, size), weight)
  rational.line_scales(
    weight,
    mean_of(trends.parts, trends.kept),
    mean_of(trends.slopes, trends.kept),
    trends.run,
  )

  total = weight.times(trends.mean())
  rational.identities(total)
  rational.plus_keeps_order(trends.total_surplus(trends.mean(), size), integer(0), total)
  rational.plus_keeps_order(integer(0), trends.total_surplus(trends.mean(), size), total)
}

pub spec fn Trends.bound_scores(self, side: Side, actual: [Part]) -> Bool {
  count_alike(@parts, actual) and every i, part in actual {
    if part.is_counted() { side.holds(value_of(part.score), @bound(i)) }
  }
}

proof fn surplus_is_above(trends: Trends, actual: [Part], baseline: Rational, end: Int) {
  require trends.are_valid(), trends.bound_scores(:above, actual), 0 <= end <= actual.size

  claim trends.total_surplus(baseline, end)
    .at_most(total_surplus(actual, trends.kept, baseline, end))

  if end > 0 {
    last = end - 1
    surplus_is_above(trends, actual, baseline, last)
    if trends.kept[last] {
      weight = actual[last].weight.value()
      rational.distance_keeps_order(
        weight,
        trends.bound(last),
        value_of(actual[last].score),
        baseline,
      )
    }

    rational.sums_keep_order(
      trends.total_surplus(baseline, last),
      total_surplus(actual, trends.kept, baseline, last),
      if_kept(trends.kept[last], trends.surplus(baseline, last)),
      if_kept(trends.kept[last], surplus(actual[last], baseline)),
    )
  }
}

// The parts that the trends keep could be kept of the actual ones too.
proof fn same_choice_is_above(trends: Trends, actual: [Part]) {
  require trends.are_valid(), trends.bound_scores(:above, actual), trends.kept.has(true)

  claim trends.mean().at_most(mean_of(actual, trends.kept))

  baseline = trends.mean()
  weight = total_weight(actual, trends.kept, actual.size)
  no_surplus_at_the_mean(trends)
  surplus_is_above(trends, actual, baseline, actual.size)
  surplus_adds_up(actual, trends.kept, baseline, actual.size)
  weight_is_positive(actual, trends.kept, actual.size)
  rational.over_keeps_order(total_score(actual, trends.kept, actual.size), weight, baseline)
  rational.identities(weight.times(baseline))
  rational.plus_keeps_order(
    integer(0),
    total_surplus(actual, trends.kept, baseline, actual.size),
    weight.times(baseline),
  )
}

// What a trend adds to the trends' surplus, if each drop adds `price`.
spec fn Trends.priced(self, baseline: Rational, price: Rational, index: Int) -> Rational {
  require 0 <= index < @parts.size, @kept.size == @parts.size

  if is_dropped(@parts, @kept, index) {
    price
  } else {
    if_kept(@kept[index], @surplus(baseline, index))
  }
}

spec fn Trends.total_priced(self, baseline: Rational, price: Rational, end: Int) -> Rational {
  require 0 <= end <= @parts.size, @kept.size == @parts.size

  @total_surplus(baseline, end).plus(price.times(integer(drops_used(@parts, @kept, end))))
}

proof fn priced_trend_step(trends: Trends, baseline: Rational, price: Rational, index: Int) {
  require 0 <= index < trends.parts.size, trends.kept.size == trends.parts.size

  claim trends.total_priced(baseline, price, index + 1)
    == trends.total_priced(baseline, price, index).plus(trends.priced(baseline, price, index))

  earlier = trends.total_surplus(baseline, index)
  drops = drops_used(trends.parts, trends.kept, index)
  if is_dropped(trends.parts, trends.kept, index) {
    rational.one_more_time(price, drops)
    rational.identities(earlier)
    rational.plus_associates(earlier, price.times(integer(drops)), price)
  } else {
    rational.terms_swap(earlier, price.times(integer(drops)), trends.priced(baseline, price, index))
  }
}

proof fn priced_total_is_below(
  trends: Trends,
  actual: [Part],
  kept: [Bool],
  baseline: Rational,
  price: Rational,
  end: Int,
) {
  require trends.are_valid(), actual.size == trends.parts.size, kept.size == actual.size
  require 0 <= end <= actual.size
  require every i in 0..actual.size {
    priced(actual, kept, baseline, price, i).at_most(trends.priced(baseline, price, i))
  }

  claim total_priced(actual, kept, baseline, price, end)
    .at_most(trends.total_priced(baseline, price, end))

  if end > 0 {
    priced_total_is_below(trends, actual, kept, baseline, price, end - 1)
    priced_step(actual, kept, baseline, price, end - 1)
    priced_trend_step(trends, baseline, price, end - 1)
    rational.sums_keep_order(
      total_priced(actual, kept, baseline, price, end - 1),
      trends.total_priced(baseline, price, end - 1),
      priced(actual, kept, baseline, price, end - 1),
      trends.priced(baseline, price, end - 1),
    )
  }
}

// Price each drop at the border's surplus. Then no actual part does better than its trend.
proof fn any_choice_is_below(
  trends: Trends,
  drop_lowest: Int,
  border: Rational,
  actual: [Part],
  kept: [Bool],
) {
  spec drops = drops_used(trends.parts, trends.kept, actual.size)

  require trends.are_valid(), trends.bound_scores(:below, actual), trends.kept.has(true)
  require has_no_options(actual), is_allowed(actual, drop_lowest, kept)
  require can_drop(trends.parts, drop_lowest), drop_lowest == 0 or trends.split_at(border)
  require drops_used(actual, kept, actual.size) == drops
  require drop_lowest == 0 or drops_some_keeps_several(drop_lowest, actual.size)

  claim mean_of(actual, kept).at_most(trends.mean())

  baseline = trends.mean()
  price = trends.parts[0].weight.value().times(border.minus(baseline))
  no_drops_used(actual, kept, actual.size)
  no_drops_used(trends.parts, trends.kept, actual.size)
  prove every i in 0..actual.size {
    priced(actual, kept, baseline, price, i).at_most(trends.priced(baseline, price, i))
  } by {
    if actual[i].is_counted() {
      weight = actual[i].weight.value()

      // A drop's price is what any part would add at the border, since their weights are equal.
      prove drop_lowest == 0 or price == weight.times(border.minus(baseline))
      prove trends.surplus(baseline, i) == weight.times(trends.bound(i).minus(baseline))

      // With no drops, both keep this part.
      prove drop_lowest > 0 or (kept[i] and trends.kept[i])
      rational.distance_keeps_order(weight, value_of(actual[i].score), trends.bound(i), baseline)

      // Where the two drop different parts, the border lies between the score and the trend.
      rational.distance_keeps_order(weight, value_of(actual[i].score), border, baseline)
      rational.distance_keeps_order(weight, border, trends.bound(i), baseline)
    }
  }

  priced_total_is_below(trends, actual, kept, baseline, price, actual.size)
  no_surplus_at_the_mean(trends)
  rational.plus_keeps_order(
    total_surplus(actual, kept, baseline, actual.size),
    integer(0),
    price.times(integer(drops)),
  )
  mean_by_surplus(actual, kept, baseline)
}

// If only one trend is kept, it's the mean and is above all the others, whatever their weights.
proof fn one_trend_bounds_all(trends: Trends, border: Rational, actual: [Part], kept: [Bool]) {
  require trends.are_valid(), trends.bound_scores(:below, actual), trends.split_at(border)
  require trends.kept.count_of(true) == 1, keeps_only_counted(actual, kept), kept.has(true)

  claim mean_of(actual, kept).at_most(trends.mean())

  best = trends.kept.find(true) else never
  mean_of_one_part(trends.parts, trends.kept, best)
  mean_of_one_part(trends.slopes, trends.kept, best)
  mean_is_at_most(actual, kept, trends.bound(best))
}

proof fn mean_of_one_part(parts: [Part], kept: [Bool], index: Int) {
  require keeps_only_counted(parts, kept), 0 <= index < parts.size, kept[index]
  require every i in 0..parts.size { i == index or not kept[i] }

  claim mean_of(parts, kept) == value_of(parts[index].score)

  mean_is_at_least(parts, kept, value_of(parts[index].score))
  mean_is_at_most(parts, kept, value_of(parts[index].score))
}

pub proof fn trends_bound_the_mean(
  trends: Trends,
  selection: Selection,
  drop_lowest: Int,
  border: Rational,
  side: Side,
  actual: [Part],
  chosen: Selection,
) {
  require trends.are_valid(), trends.bound_scores(side, actual), trends.kept.has(true)
  require selection.follows_drop_rule(trends.parts, drop_lowest), selection.is_kept == trends.kept
  require can_drop(trends.parts, drop_lowest), drop_lowest == 0 or trends.split_at(border)
  require chosen.follows_drop_rule(actual, drop_lowest)
  require is_best_mean(actual, drop_lowest, chosen.is_kept, chosen.mean_value())

  claim chosen.mean_value() is some(score) and side.holds(score, trends.mean())

  alike_totals_agree(trends.parts, actual, trends.kept, actual.size)
  prove is_allowed(actual, drop_lowest, Choice { kept: trends.kept }.kept)
  prove chosen.mean_value() is not none
  if side is :above {
    same_choice_is_above(trends, actual)
  } else if drop_lowest > 0 and not drops_some_keeps_several(drop_lowest, actual.size) {
    one_part_is_left(trends.parts, drop_lowest, selection)
    one_trend_bounds_all(trends, border, actual, chosen.is_kept)
  } else {
    any_choice_is_below(trends, drop_lowest, border, actual, chosen.is_kept)
  }
}
