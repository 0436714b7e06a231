// Chooses which of a category's children count, and takes their weighted mean.

part proofs/selection, proofs/batches, proofs/means, proofs/drops, proofs/bounds

import ./fraction { Fraction, whole }
import ./rational { Rational, integer }

// A child, as its category sees it. An optional one may be left out without using up a drop.
pub data Part { weight: Fraction, score: Fraction?, is_optional: Bool = false }

// A part that doesn't count takes no weight, and uses up no drop.
pub fn Part.counts(self) -> Bool { @score is not none and @weight.sign() > 0 }

pub fn Part.is_required(self) -> Bool { @counts() and not @is_optional }

// The parts that are kept, with the totals of their weights and of their weighted scores.
pub data Selection { is_kept: List<Bool>, weight: Fraction, weighted_score: Fraction }

pub fn Selection.empty() -> Selection {
  Selection { is_kept: [], weight: whole(0), weighted_score: whole(0) }
}

// Returns none if no part is kept.
pub fn Selection.mean(self) -> Fraction? {
  claim result?.value() == @mean_value()

  if @weight.sign() > 0 { @weighted_score.div(@weight) } else { none }
}

// A part that counts, and its position among all the parts.
data Candidate { index: Size, weight: Fraction, score: Fraction }

fn Candidate.outranks(self, other: Candidate) -> Bool {
  if @index < other.index { not @score.is_below(other.score) } else { other.score.is_below(@score) }
}

// Keeps the parts that give the highest mean, leaving out up to `drop_lowest` required parts and
// any optional ones, but never all. With no optional parts, that just drops the lowest.
pub fn select(parts: [Part], drop_lowest: Int) -> Selection {
  proved require can_drop(parts, drop_lowest)

  claim is_best_mean(parts, drop_lowest, result.is_kept, result.mean_value())
  claim if has_no_options(parts) { result.drops_just_the_lowest(parts, drop_lowest) }

  var candidates = best_first(parts)
  spec ranked = candidates
  var selection = keep_required(parts, candidates, drop_lowest)
  spec required = selection.is_kept
  candidates.retain(candidate => not selection.is_kept[candidate.index])

  // Those that are left are the parts that count and aren't kept yet, still from the best down.
  proof others_are_listed(parts, required, ranked, candidates)
  selection.keep_helpful(parts, candidates)
  proof selection_is_best(parts, ranked, drop_lowest, required, selection)
  proof lowest_are_dropped(parts, ranked, candidates, drop_lowest, required, selection)
  selection
}

// Parts that tie stay in order, so the later one is dropped first.
fn best_first(parts: [Part]) -> List<Candidate> {
  claim is_ranking(parts, result) and breaks_ties(result, result.size)

  var candidates = List<Candidate>()
  for index, part in parts {
    invariant lists_parts(parts, candidates, index)

    if part.counts() and part.score is some(score) {
      candidates.push(Candidate { index, weight: part.weight, score })
    }
  }

  candidates.sort_with((a, b) => b.score.is_below(a.score))

  // The sort only promises its order if no comparison can run out of memory, so this checks it.
  for rank in 1..candidates.size {
    invariant is_descending(candidates, rank) and breaks_ties(candidates, rank)

    if not candidates[rank - 1].outranks(candidates[rank]) {
      panic("a sort leaves its items in order")
    }
  }

  candidates
}

// Keeps the required parts, apart from the lowest few.
fn keep_required(parts: [Part], ranked: [Candidate], drop_lowest: Int) -> Selection {
  proved require is_ranking(parts, ranked) and drop_lowest >= 0

  claim result.adds_up(parts)
  claim keeps_best_required(parts, ranked, result.is_kept)
  claim uses_every_drop(parts, drop_lowest, result.is_kept)

  var is_kept = List.filled(parts.size, false)
  var left_out = parts.count(part => part.is_required())
  for rank, candidate in ranked {
    // The best are kept first, until only as many as may be dropped are left.
    invariant keeps_best_required(parts, ranked, is_kept)
    invariant left_out == drops_used(parts, is_kept, parts.size)
    invariant left_out >= drop_lowest or not is_kept.has(true)
    invariant every later in rank..ranked.size { not is_kept[ranked[later].index] }
    invariant left_out <= drop_lowest
      or every earlier in 0..rank { not is_dropped(parts, is_kept, ranked[earlier].index) }

    if left_out > drop_lowest and parts[candidate.index].is_required() {
      proof one_more_kept(parts, is_kept, candidate.index, parts.size)
      is_kept[candidate.index] = true
      left_out -= 1
    }
  }

  proof no_drops_used(parts, is_kept, parts.size)
  totals = add_up(parts, is_kept, 0, parts.size)
  proof rational.identities(totals.weight.value())
  proof rational.identities(totals.weighted_score.value())
  Selection { is_kept, weight: totals.weight, weighted_score: totals.weighted_score }
}

// The mean of the parts that `is_kept` flags, or none if it flags none.
pub fn of_kept(parts: [Part], is_kept: [Bool]) -> Fraction? {
  proved require keeps_only_counted(parts, is_kept)

  claim result?.value() == if is_kept.has(true) { mean_of(parts, is_kept) } else { none }

  totals = add_up(parts, is_kept, 0, parts.size)
  proof rational.identities(totals.weight.value())
  proof rational.identities(totals.weighted_score.value())
  proof weight_is_positive(parts, is_kept, parts.size)
  if totals.weight.sign() > 0 { totals.weighted_score.div(totals.weight) } else { none }
}

data Totals { weight: Fraction, weighted_score: Fraction }

fn Totals.add(self, other: Totals) -> Totals {
  Totals {
    weight: @weight.add(other.weight),
    weighted_score: @weighted_score.add(other.weighted_score),
  }
}

// Adds up the kept parts from `start` to `end`. An exact total gets longer with each new
// denominator, so this adds by halves, which leaves only a few of the sums long.
fn add_up(parts: [Part], is_kept: [Bool], start: Size, end: Size) -> Totals {
  proved require start <= end <= parts.size and keeps_only_counted(parts, is_kept)
  decreases end - start

  claim total_weight(parts, is_kept, end)
    == total_weight(parts, is_kept, start).plus(result.weight.value())
  claim total_score(parts, is_kept, end)
    == total_score(parts, is_kept, start).plus(result.weighted_score.value())

  spec weight_before = total_weight(parts, is_kept, start)
  spec score_before = total_score(parts, is_kept, start)
  if end - start > 1 {
    middle = (start + end) / 2
    left = add_up(parts, is_kept, start, middle)
    right = add_up(parts, is_kept, middle, end)
    proof totals_associate(weight_before, score_before, left, right)
    return left.add(right)
  }

  if start < end and is_kept[start] {
    part = parts[start]
    score = part.score else panic("a part that's kept has a score")
    return Totals { weight: part.weight, weighted_score: part.weight.mul(score) }
  }

  proof rational.identities(weight_before)
  proof rational.identities(score_before)
  Totals { weight: whole(0), weighted_score: whole(0) }
}

// Adds up the candidates from `start` to `end`, by halves too.
fn add_up_candidates(candidates: [Candidate], start: Size, end: Size) -> Totals {
  proved require start < end <= candidates.size
  decreases end - start

  claim result.are_of(candidates, start, end)

  if end - start > 1 {
    middle = (start + end) / 2
    left = add_up_candidates(candidates, start, middle)
    right = add_up_candidates(candidates, middle, end)
    proof totals_associate(
      weight_of_first(candidates, start),
      score_of_first(candidates, start),
      left,
      right,
    )
    return left.add(right)
  }

  only = candidates[start]
  Totals { weight: only.weight, weighted_score: only.weight.mul(only.score) }
}

// Whether a part with this score would raise the mean of these totals, or be the first to give it a
// value. It doesn't divide them, since that takes the gcd of two long numbers.
fn would_help(score: Fraction, weight: Fraction, weighted_score: Fraction) -> Bool {
  claim result == is_helpful(score.value(), weight.value(), weighted_score.value())

  weight.sign() <= 0 or weighted_score.is_below(weight.mul(score))
}

// Also keeps the best of the other parts, for as long as each would help. Adding them to the long
// totals one at a time would be slow, so this takes them in batches. Those grow with the number
// that have helped, so that little is added up in vain, and halve once one has gone too far.
fn Selection.keep_helpful(edit self, parts: [Part], others: [Candidate]) {
  spec required = old @is_kept

  proved require @adds_up(parts) and lists_others(parts, @is_kept, others)

  claim @adds_up(parts) and adds_helpful(parts, required, @is_kept)
  claim adds_at_most_the_best(parts, others, required, @is_kept)

  proof search_starts(parts, others, self)
  var count = 0, limit = others.size
  while count < limit {
    // The first `count` help, and the one at `limit` doesn't.
    invariant 0 <= count <= limit <= others.size and @is_kept == required
    invariant count == 0 or helps(parts, required, others, count - 1)
    invariant not helps(parts, required, others, limit)

    // The totals include those that help, which are only flagged at the end.
    invariant covers_first(parts, required, others, count, @weight.value(), @weighted_score.value())
    decreases limit - count

    // The whole batch helps if its last and lowest is above the mean both before and after.
    last = count + min(count / 2, (limit - count - 1) / 2)
    lowest = others[last].score
    proof judged_before(parts, others, self, count, last)
    if not would_help(lowest, @weight, @weighted_score) {
      limit = last
      continue
    }

    batch = add_up_candidates(others, count, last + 1)
    weight = @weight.add(batch.weight)
    weighted_score = @weighted_score.add(batch.weighted_score)
    proof judged_after(parts, others, self, count, last, batch)
    if last == count or would_help(lowest, weight, weighted_score) {
      @weight = weight
      @weighted_score = weighted_score
      count = last + 1
    } else {
      limit = last
    }
  }

  proof search_ends(parts, others, self, count)
  for rank in 0..count {
    invariant @is_kept == with_first(required, others, rank)

    @is_kept[others[rank].index] = true
  }
}

// The rest of this file says what `select` claims. `kept` has a flag for each part, and a function
// that takes `end` looks only at the parts before it.

// `mean` is the mean of a best choice, or none if no part counts.
pub spec fn is_best_mean(parts: [Part], drop_lowest: Int, kept: [Bool], mean: Rational?) -> Bool {
  opaque

  claim if result {
    (mean is none) == every part in parts { not part.is_counted() }
  }

  best = mean else return every part in parts { not part.is_counted() }
  is_best_choice(parts, drop_lowest, kept) and best == mean_of(parts, kept)
}

// No allowed choice of parts has a higher mean than `kept`, which is allowed itself.
spec fn is_best_choice(parts: [Part], drop_lowest: Int, kept: [Bool]) -> Bool {
  is_allowed(parts, drop_lowest, kept) and every other: Choice {
    if is_allowed(parts, drop_lowest, other.kept) {
      mean_of(parts, other.kept).at_most(mean_of(parts, kept))
    }
  }
}

// Every drop is used, short of the last part, and each part that's dropped ranks below each one
// that's kept. Only one choice of parts does that.
pub spec fn Selection.drops_just_the_lowest(self, parts: [Part], drop_lowest: Int) -> Bool {
  opaque

  claim if result { @adds_up(parts) }

  @adds_up(parts)
    and has_no_options(parts)
    and drops_used(parts, @is_kept, parts.size)
      == min(drop_lowest, max(parts.count(part => part.must_count()) - 1, 0))
    and every i in 0..parts.size {
      every j in 0..parts.size {
        if is_dropped(parts, @is_kept, i) and @is_kept[j] { ranks_below(parts[i], i, parts[j], j) }
      }
    }
}

// No part that counts is optional. That's so everywhere but in the search for the best result.
pub spec fn has_no_options(parts: [Part]) -> Bool {
  every part in parts { part.must_count() == part.is_counted() }
}

// Of two parts that tie, the later one ranks lower.
spec fn ranks_below(part: Part, index: Int, other: Part, other_index: Int) -> Bool {
  score = value_of(part.score)
  if score == value_of(other.score) {
    index > other_index
  } else {
    score.at_most(value_of(other.score))
  }
}

pub spec fn Selection.mean_value(self) -> Rational? {
  if @weight.value().is_positive() { @weighted_score.value().over(@weight.value()) } else { none }
}

spec data Choice { kept: List<Bool> }

spec fn is_allowed(parts: [Part], drop_lowest: Int, kept: [Bool]) -> Bool {
  keeps_only_counted(parts, kept)
    and kept.has(true)
    and drops_used(parts, kept, parts.size) <= drop_lowest
}

pub spec fn keeps_only_counted(parts: [Part], kept: [Bool]) -> Bool {
  kept.size == parts.size and every i in 0..parts.size {
    if kept[i] { parts[i].is_counted() }
  }
}

pub spec fn mean_of(parts: [Part], kept: [Bool]) -> Rational {
  require kept.size == parts.size

  total_score(parts, kept, parts.size).over(total_weight(parts, kept, parts.size))
}

pub spec fn total_weight(parts: [Part], kept: [Bool], end: Int) -> Rational {
  require 0 <= end <= parts.size, kept.size == parts.size

  if end == 0 { return integer(0) }
  earlier = total_weight(parts, kept, end - 1)
  if kept[end - 1] { earlier.plus(parts[end - 1].weight.value()) } else { earlier }
}

pub spec fn total_score(parts: [Part], kept: [Bool], end: Int) -> Rational {
  require 0 <= end <= parts.size, kept.size == parts.size

  if end == 0 { return integer(0) }
  earlier = total_score(parts, kept, end - 1)
  last = parts[end - 1]
  if kept[end - 1] {
    earlier.plus(last.weight.value().times(value_of(last.score)))
  } else {
    earlier
  }
}

spec fn drops_used(parts: [Part], kept: [Bool], end: Int) -> Int {
  require 0 <= end <= parts.size, kept.size == parts.size

  claim result >= 0

  if end == 0 {
    0
  } else {
    drops_used(parts, kept, end - 1) + Int(is_dropped(parts, kept, end - 1))
  }
}

spec fn is_dropped(parts: [Part], kept: [Bool], index: Int) -> Bool {
  require 0 <= index < parts.size, kept.size == parts.size

  parts[index].must_count() and not kept[index]
}

// The weights have to be equal, unless none of the parts is dropped, or all but one are.
pub spec fn can_drop(parts: [Part], drop_lowest: Int) -> Bool {
  drop_lowest >= 0
    and (not 0 < drop_lowest < parts.size - 1
      or every part in parts { part.weight.value() == parts[0].weight.value() })
}

pub spec fn Part.is_counted(self) -> Bool { @score is not none and @weight.value().is_positive() }
pub spec fn Part.must_count(self) -> Bool { @is_counted() and not @is_optional }

// A missing score has the value 0.
pub spec fn value_of(score: Fraction?) -> Rational { score?.value() else integer(0) }
