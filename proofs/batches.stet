// Why `keep_helpful` keeps the right parts, though it only tests a few of them.

part of mean

// The candidates are the parts that count and aren't kept, once each, from the best down.
spec fn lists_others(parts: [Part], kept: [Bool], others: [Candidate]) -> Bool {
  keeps_only_counted(parts, kept)
    and is_descending(others, others.size)
    and others.all_distinct(other => other.index)
    and (every other in others { other.stands_for(parts) and not kept[other.index] })
    and every i in 0..parts.size {
      if parts[i].is_counted() and not kept[i] {
        any other in others { other.index == i }
      }
    }
}

proof fn others_are_listed(parts: [Part], kept: [Bool], ranked: [Candidate], others: [Candidate]) {
  require is_ranking(parts, ranked), keeps_only_counted(parts, kept)
  require others == ranked.filter(candidate => not keeps(kept, candidate))

  claim lists_others(parts, kept, others)
  claim kept.has(true) or others == ranked
}

spec fn weight_of_first(candidates: [Candidate], end: Int) -> Rational {
  require 0 <= end <= candidates.size

  if end == 0 { return integer(0) }
  weight_of_first(candidates, end - 1).plus(candidates[end - 1].weight.value())
}

spec fn score_of_first(candidates: [Candidate], end: Int) -> Rational {
  require 0 <= end <= candidates.size

  if end == 0 { return integer(0) }
  last = candidates[end - 1]
  score_of_first(candidates, end - 1).plus(last.weight.value().times(last.score.value()))
}

spec fn Totals.are_of(self, candidates: [Candidate], start: Int, end: Int) -> Bool {
  require 0 <= start <= end <= candidates.size

  weight_of_first(candidates, end) == weight_of_first(candidates, start).plus(@weight.value())
    and score_of_first(candidates, end)
      == score_of_first(candidates, start).plus(@weighted_score.value())
}

proof fn totals_associate(weight: Rational, score: Rational, left: Totals, right: Totals) {
  claim weight.plus(left.weight.value()).plus(right.weight.value())
    == weight.plus(left.weight.value().plus(right.weight.value()))
  claim score.plus(left.weighted_score.value()).plus(right.weighted_score.value())
    == score.plus(left.weighted_score.value().plus(right.weighted_score.value()))

  // Each total is an ordinary sum.
  rational.plus_associates(weight, left.weight.value(), right.weight.value())
  rational.plus_associates(score, left.weighted_score.value(), right.weighted_score.value())
}

// `kept`, and the first `count` of the others.
spec fn with_first(kept: [Bool], others: [Candidate], count: Int) -> [Bool] {
  require 0 <= count <= others.size, every other in others { other.index < kept.size }

  claim result.size == kept.size
  claim every i in 0..kept.size {
    result[i] == (kept[i] or any rank in 0..count { others[rank].index == i })
  }

  if count == 0 { return kept }
  with_first(kept, others, count - 1).with_item_at(others[count - 1].index, true)
}

proof fn first_add_up(parts: [Part], kept: [Bool], others: [Candidate], count: Int) {
  spec more = with_first(kept, others, count)

  require lists_others(parts, kept, others), 0 <= count <= others.size

  claim keeps_only_counted(parts, more)
  claim total_weight(parts, more, parts.size)
    == total_weight(parts, kept, parts.size).plus(weight_of_first(others, count))
  claim total_score(parts, more, parts.size)
    == total_score(parts, kept, parts.size).plus(score_of_first(others, count))

  weight = total_weight(parts, kept, parts.size)
  score = total_score(parts, kept, parts.size)
  if count == 0 {
    rational.identities(weight)
    rational.identities(score)
  } else {
    last = others[count - 1]
    first_add_up(parts, kept, others, count - 1)
    one_more_kept(parts, with_first(kept, others, count - 1), last.index, parts.size)
    rational.plus_associates(weight, weight_of_first(others, count - 1), last.weight.value())
    rational.plus_associates(
      score,
      score_of_first(others, count - 1),
      last.weight.value().times(last.score.value()),
    )
  }
}

// The totals are those of `kept` and the first `count` of the others.
spec fn covers_first(
  parts: [Part],
  kept: [Bool],
  others: [Candidate],
  count: Int,
  weight: Rational,
  score: Rational,
) -> Bool {
  opaque

  require lists_others(parts, kept, others), 0 <= count <= others.size

  weight == total_weight(parts, kept, parts.size).plus(weight_of_first(others, count))
    and score == total_score(parts, kept, parts.size).plus(score_of_first(others, count))
}

// Whether a part with this score would help, once the first `count` of the others are kept.
spec fn helps_after(
  parts: [Part],
  kept: [Bool],
  others: [Candidate],
  count: Int,
  level: Rational,
) -> Bool {
  opaque

  require lists_others(parts, kept, others), 0 <= count <= others.size

  more = with_first(kept, others, count)
  not more.has(true) or not level.at_most(mean_of(parts, more))
}

// Whether the candidate at `rank` would help, once those before it are kept.
spec fn helps(parts: [Part], kept: [Bool], others: [Candidate], rank: Int) -> Bool {
  require lists_others(parts, kept, others), 0 <= rank <= others.size

  rank < others.size and helps_after(parts, kept, others, rank, others[rank].score.value())
}

spec fn is_helpful(level: Rational, weight: Rational, score: Rational) -> Bool {
  not weight.is_positive() or not weight.times(level).at_most(score)
}

proof fn totals_show_help(
  parts: [Part],
  kept: [Bool],
  others: [Candidate],
  count: Int,
  level: Rational,
  weight: Rational,
  score: Rational,
) {
  require lists_others(parts, kept, others), 0 <= count <= others.size
  require covers_first(parts, kept, others, count, weight, score)

  claim helps_after(parts, kept, others, count, level) == is_helpful(level, weight, score)

  more = with_first(kept, others, count)
  first_add_up(parts, kept, others, count)
  weight_is_positive(parts, more, parts.size)
  if more.has(true) { rational.over_keeps_order(score, weight, level) }
}

// A part that's at least at a level can't pull the mean below it. One that's exactly at that level
// can't lift the mean to it either.
proof fn mean_keeps_its_side(parts: [Part], kept: [Bool], index: Int, level: Rational) {
  spec more = kept.with_item_at(index, true)
  spec own = value_of(parts[index].score)

  require keeps_only_counted(parts, kept), kept.has(true), 0 <= index < parts.size
  require parts[index].is_counted(), not kept[index], level.at_most(own)

  claim more.has(true)
  claim if level.at_most(mean_of(parts, kept)) { level.at_most(mean_of(parts, more)) }
  claim if level == own and level.at_most(mean_of(parts, more)) {
    level.at_most(mean_of(parts, kept))
  }

  weight = total_weight(parts, kept, parts.size)
  score = total_score(parts, kept, parts.size)
  own_weight = parts[index].weight.value()
  one_more_kept(parts, kept, index, parts.size)
  weight_is_positive(parts, more, parts.size)
  rational.over_keeps_order(score, weight, level)
  rational.over_keeps_order(score.plus(own_weight.times(own)), weight.plus(own_weight), level)
  rational.weights_add(weight, own_weight, level)
  rational.times_keeps_order(own_weight, level, own)
  rational.plus_keeps_order(weight.times(level), score, own_weight.times(level))
  if weight.times(level).at_most(score) {
    rational.sums_keep_order(
      weight.times(level),
      score,
      own_weight.times(level),
      own_weight.times(own),
    )
  }
}

// A candidate that helps would have helped sooner.
proof fn helps_sooner(parts: [Part], kept: [Bool], others: [Candidate], count: Int, rank: Int) {
  spec level = others[rank].score.value()

  require lists_others(parts, kept, others), 0 <= count <= rank < others.size
  decreases rank - count

  claim if helps(parts, kept, others, rank) { helps_after(parts, kept, others, count, level) }

  if count < rank {
    fewer = with_first(kept, others, count)
    helps_sooner(parts, kept, others, count + 1, rank)
    if fewer.has(true) {
      mean_keeps_its_side(parts, fewer, others[count].index, level)
    }
  }
}

// Unless it's the first to be kept, a candidate helps exactly when it's still above the mean after.
proof fn helps_stays_above(parts: [Part], kept: [Bool], others: [Candidate], rank: Int) {
  spec level = others[rank].score.value()

  require lists_others(parts, kept, others), 0 < rank < others.size

  claim helps(parts, kept, others, rank) == helps_after(parts, kept, others, rank + 1, level)

  fewer = with_first(kept, others, rank)
  mean_keeps_its_side(parts, fewer, others[rank].index, level)
}

// Just the first `count` of the others help.
spec fn is_cut(parts: [Part], kept: [Bool], others: [Candidate], count: Int) -> Bool {
  require lists_others(parts, kept, others)

  0 <= count <= others.size
    and (count == 0 or helps(parts, kept, others, count - 1))
    and not helps(parts, kept, others, count)
}

proof fn cut_is_settled(parts: [Part], kept: [Bool], others: [Candidate], count: Int) {
  spec more = with_first(kept, others, count)

  require lists_others(parts, kept, others), is_cut(parts, kept, others, count)

  claim adds_helpful(parts, kept, more)

  if count > 0 {
    mean_moves_toward(parts, with_first(kept, others, count - 1), others[count - 1].index)
  }

  // The others are in order, so the mean lies between those that are kept and the rest.
  prove every rank in 0..count { mean_of(parts, more).at_most(others[rank].score.value()) }
  prove every rank in count..others.size {
    more.has(true) and others[rank].score.value().at_most(mean_of(parts, more))
  }
}

proof fn cut_takes_at_most_the_best(parts: [Part], kept: [Bool], others: [Candidate], count: Int) {
  require lists_others(parts, kept, others), is_cut(parts, kept, others, count)

  claim adds_at_most_the_best(parts, others, kept, with_first(kept, others, count))

  if count > 0 {
    level = others[count - 1].score.value()
    helps_sooner(parts, kept, others, 0, count - 1)
    if count > 1 and not kept.has(true) {
      helps_sooner(parts, kept, others, 1, count - 1)
      mean_is_at_least(parts, with_first(kept, others, 1), level)
    }
  }
}

proof fn search_starts(parts: [Part], others: [Candidate], start: Selection) {
  spec weight = start.weight.value()
  spec score = start.weighted_score.value()

  require start.adds_up(parts), lists_others(parts, start.is_kept, others)

  claim covers_first(parts, start.is_kept, others, 0, weight, score)

  rational.identities(weight)
  rational.identities(score)
}

// `so_far` has the totals with the first `count` of the others, but doesn't flag them yet.
proof fn judged_before(
  parts: [Part],
  others: [Candidate],
  so_far: Selection,
  count: Int,
  last: Int,
) {
  spec kept = so_far.is_kept
  spec weight = so_far.weight.value()
  spec score = so_far.weighted_score.value()
  spec level = others[last].score.value()

  require lists_others(parts, kept, others), 0 <= count <= last < others.size
  require covers_first(parts, kept, others, count, weight, score)

  claim if helps(parts, kept, others, last) { is_helpful(level, weight, score) }
  claim if last == count and is_helpful(level, weight, score) { helps(parts, kept, others, last) }

  totals_show_help(parts, kept, others, count, level, weight, score)
  helps_sooner(parts, kept, others, count, last)
}

proof fn judged_after(
  parts: [Part],
  others: [Candidate],
  so_far: Selection,
  count: Int,
  last: Int,
  batch: Totals,
) {
  spec kept = so_far.is_kept
  spec weight = so_far.weight.value().plus(batch.weight.value())
  spec score = so_far.weighted_score.value().plus(batch.weighted_score.value())
  spec level = others[last].score.value()

  require lists_others(parts, kept, others), 0 <= count <= last < others.size
  require covers_first(
    parts,
    kept,
    others,
    count,
    so_far.weight.value(),
    so_far.weighted_score.value(),
  )
  require batch.are_of(others, count, last + 1)

  claim covers_first(parts, kept, others, last + 1, weight, score)
  claim last == 0 or helps(parts, kept, others, last) == is_helpful(level, weight, score)

  rational.plus_associates(
    total_weight(parts, kept, parts.size),
    weight_of_first(others, count),
    batch.weight.value(),
  )
  rational.plus_associates(
    total_score(parts, kept, parts.size),
    score_of_first(others, count),
    batch.weighted_score.value(),
  )
  totals_show_help(parts, kept, others, last + 1, level, weight, score)
  if last > 0 { helps_stays_above(parts, kept, others, last) }
}

proof fn search_ends(parts: [Part], others: [Candidate], so_far: Selection, count: Int) {
  spec kept = so_far.is_kept
  spec weight = so_far.weight.value()
  spec score = so_far.weighted_score.value()
  spec more = with_first(kept, others, count)

  require lists_others(parts, kept, others), is_cut(parts, kept, others, count)
  require covers_first(parts, kept, others, count, weight, score)

  claim weight == total_weight(parts, more, parts.size)
    and score == total_score(parts, more, parts.size)
  claim adds_helpful(parts, kept, more) and adds_at_most_the_best(parts, others, kept, more)

  first_add_up(parts, kept, others, count)
  cut_is_settled(parts, kept, others, count)
  cut_takes_at_most_the_best(parts, kept, others, count)
}
