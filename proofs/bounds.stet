// If each part's score is bounded by a straight line, and the lines drop the same parts, then the
// mean of the kept lines bounds the mean of the scores.

part of mean

// Which side of a bound a score is on. It may also equal the bound.
pub spec type Side = above | below

pub spec fn Side.holds(self, score: Rational, bound: Rational) -> Bool {
  if self is :above { bound.at_most(score) } else { score.at_most(bound) }
}

// The lists differ at most in the scores of the parts that count.
pub spec fn count_alike(a: [Part], b: [Part]) -> Bool {
  a.size == b.size and every i in 0..a.size {
    a[i].weight == b[i].weight
      and a[i].is_counted() == b[i].is_counted()
      and a[i].must_count() == b[i].must_count()
  }
}

pub proof fn alike_totals_agree(a: [Part], b: [Part], kept: [Bool], end: Int) {
  require count_alike(a, b), kept.size == a.size, 0 <= end <= a.size

  claim total_weight(a, kept, end) == total_weight(b, kept, end)
  claim drops_used(a, kept, end) == drops_used(b, kept, end)
  claim a[..end].count(part => part.must_count()) == b[..end].count(part => part.must_count())

  if end > 0 { alike_totals_agree(a, b, kept, end - 1) }
}

// Each part's line starts at its score in `parts`, and goes on for `run` at its slope.
pub spec data Lines { parts: List<Part>, slopes: List<Part>, kept: List<Bool>, run: Rational }

pub spec fn Lines.are_valid(self) -> Bool {
  count_alike(@parts, @slopes) and keeps_only_counted(@parts, @kept)
}

pub spec fn Lines.bound(self, index: Int) -> Rational {
  value_of(@parts.get(index)?.score).plus(value_of(@slopes.get(index)?.score).times(@run))
}

pub spec fn Lines.mean(self) -> Rational {
  require @are_valid()

  mean_of(@parts, @kept).plus(mean_of(@slopes, @kept).times(@run))
}

// No line that's kept ends below `border`, and none that's dropped ends above it.
pub spec fn Lines.split_at(self, border: Rational) -> Bool {
  require @are_valid()

  every i in 0..@parts.size {
    if @kept[i] {
      border.at_most(@bound(i))
    } else {
      not @parts[i].is_counted() or @bound(i).at_most(border)
    }
  }
}

spec fn Lines.surplus(self, level: Rational, index: Int) -> Rational {
  require 0 <= index < @parts.size

  @parts[index].weight.value().times(@bound(index).minus(level))
}

spec fn Lines.total_surplus(self, level: Rational, end: Int) -> Rational {
  require 0 <= end <= @parts.size, @kept.size == @parts.size

  if end == 0 { return integer(0) }
  @total_surplus(level, end - 1).plus(if_kept(@kept[end - 1], @surplus(level, end - 1)))
}

proof fn line_surplus_adds_up(lines: Lines, level: Rational, end: Int) {
  require lines.are_valid(), 0 <= end <= lines.parts.size

  claim total_score(lines.parts, lines.kept, end)
      .plus(total_score(lines.slopes, lines.kept, end).times(lines.run))
    == lines.total_surplus(level, end).plus(total_weight(lines.parts, lines.kept, end).times(level))

  if end == 0 {
    rational.identities(level)
    rational.identities(lines.run)
    rational.times_commutes(integer(0), level)
  } else {
    last = end - 1
    weight = lines.parts[last].weight.value()
    score = value_of(lines.parts[last].score)
    slope = value_of(lines.slopes[last].score)
    earlier = lines.total_surplus(level, last)
    line_surplus_adds_up(lines, level, last)
    rational.identities(earlier)
    rational.line_scales(weight, score, slope, lines.run)
    rational.lines_add(
      total_score(lines.parts, lines.kept, last),
      total_score(lines.slopes, lines.kept, last),
      weight.times(score),
      weight.times(slope),
      lines.run,
    )
    rational.term_splits_at_level(
      earlier,
      total_weight(lines.parts, lines.kept, last),
      weight,
      lines.bound(last),
      level,
    )
  }
}

proof fn no_surplus_at_the_mean(lines: Lines) {
  require lines.are_valid(), lines.kept.has(true)

  claim lines.total_surplus(lines.mean(), lines.parts.size) == integer(0)

  size = lines.parts.size
  weight = total_weight(lines.parts, lines.kept, size)
  weight_is_positive(lines.parts, lines.kept, size)
  alike_totals_agree(lines.parts, lines.slopes, lines.kept, size)
  line_surplus_adds_up(lines, lines.mean(), size)
  rational.times_undoes_over(total_score(lines.parts, lines.kept, size), weight)
  rational.line_scales(
    weight,
    mean_of(lines.parts, lines.kept),
    mean_of(lines.slopes, lines.kept),
    lines.run,
  )

  total = weight.times(lines.mean())
  rational.identities(total)
  rational.plus_keeps_order(lines.total_surplus(lines.mean(), size), integer(0), total)
  rational.plus_keeps_order(integer(0), lines.total_surplus(lines.mean(), size), total)
}

pub spec fn Lines.bound_scores(self, side: Side, actual: [Part]) -> Bool {
  count_alike(@parts, actual) and every i, part in actual {
    if part.is_counted() { side.holds(value_of(part.score), @bound(i)) }
  }
}

proof fn surplus_is_above(lines: Lines, actual: [Part], level: Rational, end: Int) {
  require lines.are_valid(), lines.bound_scores(:above, actual), 0 <= end <= actual.size

  claim lines.total_surplus(level, end).at_most(total_surplus(actual, lines.kept, level, end))

  if end > 0 {
    last = end - 1
    surplus_is_above(lines, actual, level, last)
    if lines.kept[last] {
      weight = actual[last].weight.value()
      rational.distance_keeps_order(weight, lines.bound(last), value_of(actual[last].score), level)
    }

    rational.sums_keep_order(
      lines.total_surplus(level, last),
      total_surplus(actual, lines.kept, level, last),
      if_kept(lines.kept[last], lines.surplus(level, last)),
      if_kept(lines.kept[last], surplus(actual[last], level)),
    )
  }
}

// The parts that the lines keep could be kept of the actual ones too.
proof fn same_choice_is_above(lines: Lines, actual: [Part]) {
  require lines.are_valid(), lines.bound_scores(:above, actual), lines.kept.has(true)

  claim lines.mean().at_most(mean_of(actual, lines.kept))

  level = lines.mean()
  weight = total_weight(actual, lines.kept, actual.size)
  no_surplus_at_the_mean(lines)
  surplus_is_above(lines, actual, level, actual.size)
  surplus_adds_up(actual, lines.kept, level, actual.size)
  weight_is_positive(actual, lines.kept, actual.size)
  rational.over_keeps_order(total_score(actual, lines.kept, actual.size), weight, level)
  rational.identities(weight.times(level))
  rational.plus_keeps_order(
    integer(0),
    total_surplus(actual, lines.kept, level, actual.size),
    weight.times(level),
  )
}

// What a line adds to the lines' surplus, if each drop adds `price`.
spec fn Lines.priced(self, level: Rational, price: Rational, index: Int) -> Rational {
  require 0 <= index < @parts.size, @kept.size == @parts.size

  if is_dropped(@parts, @kept, index) {
    price
  } else {
    if_kept(@kept[index], @surplus(level, index))
  }
}

spec fn Lines.total_priced(self, level: Rational, price: Rational, end: Int) -> Rational {
  require 0 <= end <= @parts.size, @kept.size == @parts.size

  @total_surplus(level, end).plus(price.times(integer(drops_used(@parts, @kept, end))))
}

proof fn priced_line_step(lines: Lines, level: Rational, price: Rational, index: Int) {
  require 0 <= index < lines.parts.size, lines.kept.size == lines.parts.size

  claim lines.total_priced(level, price, index + 1)
    == lines.total_priced(level, price, index).plus(lines.priced(level, price, index))

  earlier = lines.total_surplus(level, index)
  drops = drops_used(lines.parts, lines.kept, index)
  if is_dropped(lines.parts, lines.kept, index) {
    rational.one_more_time(price, drops)
    rational.identities(earlier)
    rational.plus_associates(earlier, price.times(integer(drops)), price)
  } else {
    rational.terms_swap(earlier, price.times(integer(drops)), lines.priced(level, price, index))
  }
}

proof fn priced_total_is_below(
  lines: Lines,
  actual: [Part],
  kept: [Bool],
  level: Rational,
  price: Rational,
  end: Int,
) {
  require lines.are_valid(), actual.size == lines.parts.size, kept.size == actual.size
  require 0 <= end <= actual.size
  require every i in 0..actual.size {
    priced(actual, kept, level, price, i).at_most(lines.priced(level, price, i))
  }

  claim total_priced(actual, kept, level, price, end).at_most(lines.total_priced(level, price, end))

  if end > 0 {
    priced_total_is_below(lines, actual, kept, level, price, end - 1)
    priced_step(actual, kept, level, price, end - 1)
    priced_line_step(lines, level, price, end - 1)
    rational.sums_keep_order(
      total_priced(actual, kept, level, price, end - 1),
      lines.total_priced(level, price, end - 1),
      priced(actual, kept, level, price, end - 1),
      lines.priced(level, price, end - 1),
    )
  }
}

// Price each drop at the border's surplus. Then no actual part does better than its line.
proof fn any_choice_is_below(
  lines: Lines,
  drop_lowest: Int,
  border: Rational,
  actual: [Part],
  kept: [Bool],
) {
  spec drops = drops_used(lines.parts, lines.kept, actual.size)

  require lines.are_valid(), lines.bound_scores(:below, actual), lines.kept.has(true)
  require has_no_options(actual), is_allowed(actual, drop_lowest, kept)
  require can_drop(lines.parts, drop_lowest), drop_lowest == 0 or lines.split_at(border)
  require drops_used(actual, kept, actual.size) == drops
  require drop_lowest == 0 or drops_some_keeps_several(drop_lowest, actual.size)

  claim mean_of(actual, kept).at_most(lines.mean())

  level = lines.mean()
  price = lines.parts[0].weight.value().times(border.minus(level))
  no_drops_used(actual, kept, actual.size)
  no_drops_used(lines.parts, lines.kept, actual.size)
  prove every i in 0..actual.size {
    priced(actual, kept, level, price, i).at_most(lines.priced(level, price, i))
  } by {
    if actual[i].is_counted() {
      weight = actual[i].weight.value()

      // A drop's price is what any part would add at the border, since their weights are equal.
      prove drop_lowest == 0 or price == weight.times(border.minus(level))
      prove lines.surplus(level, i) == weight.times(lines.bound(i).minus(level))
      prove drop_lowest > 0 or (kept[i] and lines.kept[i])
      rational.distance_keeps_order(weight, value_of(actual[i].score), lines.bound(i), level)
      rational.distance_keeps_order(weight, value_of(actual[i].score), border, level)
      rational.distance_keeps_order(weight, border, lines.bound(i), level)
      unfold surplus(actual[i], level)
    }
  }

  priced_total_is_below(lines, actual, kept, level, price, actual.size)
  no_surplus_at_the_mean(lines)
  rational.plus_keeps_order(
    total_surplus(actual, kept, level, actual.size),
    integer(0),
    price.times(integer(drops)),
  )
  mean_by_surplus(actual, kept, level)
}

// If only one line is kept, it's the mean and is above all the others, whatever their weights.
proof fn one_line_bounds_all(lines: Lines, border: Rational, actual: [Part], kept: [Bool]) {
  require lines.are_valid(), lines.bound_scores(:below, actual), lines.split_at(border)
  require lines.kept.count_of(true) == 1, keeps_only_counted(actual, kept), kept.has(true)

  claim mean_of(actual, kept).at_most(lines.mean())

  best = lines.kept.find(true) else never
  mean_of_one_part(lines.parts, lines.kept, best)
  mean_of_one_part(lines.slopes, lines.kept, best)
  mean_is_at_most(actual, kept, lines.bound(best))
}

proof fn mean_of_one_part(parts: [Part], kept: [Bool], index: Int) {
  require keeps_only_counted(parts, kept), 0 <= index < parts.size, kept[index]
  require every i in 0..parts.size { i == index or not kept[i] }

  claim mean_of(parts, kept) == value_of(parts[index].score)

  mean_is_at_least(parts, kept, value_of(parts[index].score))
  mean_is_at_most(parts, kept, value_of(parts[index].score))
}

pub proof fn lines_bound_the_mean(
  lines: Lines,
  selection: Selection,
  drop_lowest: Int,
  border: Rational,
  side: Side,
  actual: [Part],
  chosen: Selection,
) {
  require lines.are_valid(), lines.bound_scores(side, actual), lines.kept.has(true)
  require selection.drops_just_the_lowest(lines.parts, drop_lowest), selection.is_kept == lines.kept
  require can_drop(lines.parts, drop_lowest), drop_lowest == 0 or lines.split_at(border)
  require chosen.drops_just_the_lowest(actual, drop_lowest)
  require is_best_mean(actual, drop_lowest, chosen.is_kept, chosen.mean_value())

  claim chosen.mean_value() is some(score) and side.holds(score, lines.mean())

  alike_totals_agree(lines.parts, actual, lines.kept, actual.size)
  prove is_allowed(actual, drop_lowest, Choice { kept: lines.kept }.kept)
  prove chosen.mean_value() is not none
  if side is :above {
    same_choice_is_above(lines, actual)
  } else if drop_lowest > 0 and not drops_some_keeps_several(drop_lowest, actual.size) {
    one_part_is_left(lines.parts, drop_lowest, selection)
    one_line_bounds_all(lines, border, actual, chosen.is_kept)
  } else {
    any_choice_is_below(lines, drop_lowest, border, actual, chosen.is_kept)
  }
}

pub proof fn dropped_are_lowest(parts: [Part], drop_lowest: Int, selection: Selection) {
  require selection.drops_just_the_lowest(parts, drop_lowest)

  claim every i, low in parts {
    every j, high in parts {
      if low.is_counted() and not selection.is_kept[i] and selection.is_kept[j] {
        value_of(low.score).at_most(value_of(high.score))
      }
    }
  }
}

pub proof fn options_are_ruled_out(parts: [Part], drop_lowest: Int, selection: Selection) {
  require selection.drops_just_the_lowest(parts, drop_lowest)

  claim has_no_options(parts)
}
