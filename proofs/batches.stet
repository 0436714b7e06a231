// Why `keep_helpful` keeps the right parts, though it only tests a few of them.

part of mean

// The candidates are the parts that count and aren't kept, once each, from the best down.
spec fn lists_others(parts: [Part], kept: [Bool], others: [Candidate]) -> Bool {
  keeps_only_counted(parts, kept)
    and is_descending(others, others.size)
    and others.all_distinct(other => other.index)
    and (every other in others { other.stands_for(parts) and not kept[other.index] })
    and every i in 0..parts.size {
      if parts[i].is_counted() and not kept[i] {
        any other in others { other.index == i }
      }
    }
}

proof fn others_are_listed(parts: [Part], kept: [Bool], ranked: [Candidate], others: [Candidate]) {
  require is_ranking(parts, ranked), keeps_only_counted(parts, kept)
  require others == ranked.filter(candidate => not keeps(kept, candidate))

  claim lists_others(parts, kept, others)
  claim kept.has(true) or others == ranked
}

// `kept`, and the first `count` of the others.
spec fn with_first(kept: [Bool], others: [Candidate], count: Int) -> [Bool] {
  require 0 <= count <= others.size, every other in others { other.index < kept.size }

  claim result.size == kept.size
  claim every i in 0..kept.size {
    result[i] == (kept[i] or any rank in 0..count { others[rank].index == i })
  }

  if count == 0 { return kept }
  with_first(kept, others, count - 1).with_item_at(others[count - 1].index, true)
}

// Keeping the batch that follows the first `count` of the others adds its totals to theirs.
proof fn batch_adds_up(
  parts: [Part],
  kept: [Bool],
  others: [Candidate],
  count: Int,
  batch: [Size],
) {
  spec before = with_first(kept, others, count)
  spec after = with_first(kept, others, count + batch.size)

  require lists_others(parts, kept, others), 0 <= count, count + batch.size <= others.size
  require every i, index in batch { index == others[count + i].index }
  decreases batch.size

  claim keeps_only_counted(parts, after) and are_counted_at(parts, batch)
  claim total_weight(parts, after, parts.size)
    == total_weight(parts, before, parts.size).plus(weight_at(parts, batch))
  claim total_score(parts, after, parts.size)
    == total_score(parts, before, parts.size).plus(score_at(parts, batch))

  weight = total_weight(parts, before, parts.size)
  score = total_score(parts, before, parts.size)
  if batch.last() is some(index) {
    last = parts[index]
    earlier = batch[..batch.size - 1]
    batch_adds_up(parts, kept, others, count, earlier)
    one_more_kept(parts, with_first(kept, others, count + earlier.size), index, parts.size)
    rational.plus_associates(weight, weight_at(parts, earlier), last.weight.value())
    rational.plus_associates(
      score,
      score_at(parts, earlier),
      last.weight.value().times(value_of(last.score)),
    )
  } else {
    rational.identities(weight)
    rational.identities(score)
  }
}

// Whether a part with this score would help, once the first `count` of the others are kept.
spec fn helps_after(
  parts: [Part],
  kept: [Bool],
  others: [Candidate],
  count: Int,
  score: Rational,
) -> Bool {
  opaque

  require lists_others(parts, kept, others), 0 <= count <= others.size

  more = with_first(kept, others, count)
  not more.has(true) or not score.at_most(mean_of(parts, more))
}

// Whether the candidate at `rank` would help, once those before it are kept.
spec fn helps(parts: [Part], kept: [Bool], others: [Candidate], rank: Int) -> Bool {
  require lists_others(parts, kept, others), 0 <= rank <= others.size

  rank < others.size and helps_after(parts, kept, others, rank, others[rank].score.value())
}

spec fn Totals.are_helped_by(self, score: Rational) -> Bool {
  not @weight.value().is_positive()
    or not @weight.value().times(score).at_most(@weighted_score.value())
}

proof fn totals_show_help(
  parts: [Part],
  kept: [Bool],
  others: [Candidate],
  count: Int,
  score: Rational,
  totals: Totals,
) {
  spec more = with_first(kept, others, count)

  require lists_others(parts, kept, others), 0 <= count <= others.size
  require totals.are_of(parts, more)

  claim helps_after(parts, kept, others, count, score) == totals.are_helped_by(score)

  weight_is_positive(parts, more, parts.size)
  if more.has(true) {
    rational.over_keeps_order(totals.weighted_score.value(), totals.weight.value(), score)
  }
}

// A part that's at least at a baseline can't pull the mean below it. One that's exactly at the
// baseline can't lift the mean to it either.
proof fn mean_keeps_its_side(parts: [Part], kept: [Bool], index: Int, baseline: Rational) {
  spec more = kept.with_item_at(index, true)
  spec own = value_of(parts[index].score)

  require keeps_only_counted(parts, kept), kept.has(true), 0 <= index < parts.size
  require parts[index].is_counted(), not kept[index], baseline.at_most(own)

  claim more.has(true)
  claim if baseline.at_most(mean_of(parts, kept)) { baseline.at_most(mean_of(parts, more)) }
  claim if baseline == own and baseline.at_most(mean_of(parts, more)) {
    baseline.at_most(mean_of(parts, kept))
  }

  weight = total_weight(parts, kept, parts.size)
  score = total_score(parts, kept, parts.size)
  own_weight = parts[index].weight.value()
  one_more_kept(parts, kept, index, parts.size)
  weight_is_positive(parts, more, parts.size)
  rational.over_keeps_order(score, weight, baseline)
  rational.over_keeps_order(score.plus(own_weight.times(own)), weight.plus(own_weight), baseline)
  rational.weights_add(weight, own_weight, baseline)
  rational.times_keeps_order(own_weight, baseline, own)
  rational.plus_keeps_order(weight.times(baseline), score, own_weight.times(baseline))
  if weight.times(baseline).at_most(score) {
    rational.sums_keep_order(
      weight.times(baseline),
      score,
      own_weight.times(baseline),
      own_weight.times(own),
    )
  }
}

// A candidate that helps would have helped sooner.
proof fn helps_sooner(parts: [Part], kept: [Bool], others: [Candidate], count: Int, rank: Int) {
  spec score = others[rank].score.value()

  require lists_others(parts, kept, others), 0 <= count <= rank < others.size
  decreases rank - count

  claim if helps(parts, kept, others, rank) { helps_after(parts, kept, others, count, score) }

  if count < rank {
    fewer = with_first(kept, others, count)
    helps_sooner(parts, kept, others, count + 1, rank)
    if fewer.has(true) {
      mean_keeps_its_side(parts, fewer, others[count].index, score)
    }
  }
}

// Unless it's the first to be kept, a candidate helps exactly when it's still above the mean after.
proof fn helps_stays_above(parts: [Part], kept: [Bool], others: [Candidate], rank: Int) {
  spec score = others[rank].score.value()

  require lists_others(parts, kept, others), 0 < rank < others.size

  claim helps(parts, kept, others, rank) == helps_after(parts, kept, others, rank + 1, score)

  fewer = with_first(kept, others, rank)
  mean_keeps_its_side(parts, fewer, others[rank].index, score)
}

// Just the first `count` of the others help.
spec fn is_cut(parts: [Part], kept: [Bool], others: [Candidate], count: Int) -> Bool {
  require lists_others(parts, kept, others)

  0 <= count <= others.size
    and (count == 0 or helps(parts, kept, others, count - 1))
    and not helps(parts, kept, others, count)
}

proof fn cut_is_settled(parts: [Part], kept: [Bool], others: [Candidate], count: Int) {
  spec more = with_first(kept, others, count)

  require lists_others(parts, kept, others), is_cut(parts, kept, others, count)

  claim adds_helpful(parts, kept, more)

  if count > 0 {
    mean_moves_toward(parts, with_first(kept, others, count - 1), others[count - 1].index)
  }

  // The others are in order, so those that are kept are at least the mean.
  prove every rank in 0..count { mean_of(parts, more).at_most(others[rank].score.value()) }

  // The rest are at most the mean.
  prove every rank in count..others.size {
    more.has(true) and others[rank].score.value().at_most(mean_of(parts, more))
  }
}

proof fn cut_takes_at_most_the_best(parts: [Part], kept: [Bool], others: [Candidate], count: Int) {
  require lists_others(parts, kept, others), is_cut(parts, kept, others, count)

  claim adds_at_most_the_best(parts, others, kept, with_first(kept, others, count))

  if count > 0 {
    score = others[count - 1].score.value()
    helps_sooner(parts, kept, others, 0, count - 1)
    if count > 1 and not kept.has(true) {
      helps_sooner(parts, kept, others, 1, count - 1)
      mean_is_at_least(parts, with_first(kept, others, 1), score)
    }
  }
}

// What the totals before a batch say about its last candidate.
proof fn judged_before(
  parts: [Part],
  kept: [Bool],
  others: [Candidate],
  count: Int,
  last: Int,
  totals: Totals,
) {
  spec score = others[last].score.value()

  require lists_others(parts, kept, others), 0 <= count <= last < others.size
  require totals.are_of(parts, with_first(kept, others, count))

  claim if helps(parts, kept, others, last) { totals.are_helped_by(score) }
  claim if last == count and totals.are_helped_by(score) { helps(parts, kept, others, last) }

  totals_show_help(parts, kept, others, count, score, totals)
  helps_sooner(parts, kept, others, count, last)
}

// What the totals after a batch say about its last candidate.
proof fn judged_after(parts: [Part], kept: [Bool], others: [Candidate], last: Int, totals: Totals) {
  spec score = others[last].score.value()

  require lists_others(parts, kept, others), 0 <= last < others.size
  require totals.are_of(parts, with_first(kept, others, last + 1))

  claim last == 0 or helps(parts, kept, others, last) == totals.are_helped_by(score)

  totals_show_help(parts, kept, others, last + 1, score, totals)
  if last > 0 { helps_stays_above(parts, kept, others, last) }
}
