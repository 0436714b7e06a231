// Chooses which of a category's children count, and takes their weighted mean.

part proofs/totals, proofs/selection, proofs/batches, proofs/means, proofs/drops, proofs/bounds

import ./fraction { Fraction, whole }
import ./rational { Rational, integer }

// A child, as its category sees it. An optional one may be left out without using up a drop.
pub data Part { weight: Fraction, score: Fraction?, is_optional: Bool = false }

// A part that doesn't count takes no weight, and uses up no drop.
pub fn Part.counts(self) -> Bool { @score is not none and @weight.sign() > 0 }

pub fn Part.is_required(self) -> Bool { @counts() and not @is_optional }

// What some parts add up to: their weights, and their scores times their weights.
pub data Totals { weight: Fraction, weighted_score: Fraction }

fn Totals.zero() -> Totals { Totals { weight: whole(0), weighted_score: whole(0) } }

fn Totals.add(self, other: Totals) -> Totals {
  Totals {
    weight: @weight.add(other.weight),
    weighted_score: @weighted_score.add(other.weighted_score),
  }
}

// Returns none for the totals of no parts.
fn Totals.mean(self) -> Fraction? {
  claim result?.value() == @mean_value()

  if @weight.sign() > 0 { @weighted_score.div(@weight) } else { none }
}

// Whether a part with this score would raise the mean, or be the first to give it a value. It
// doesn't divide the totals, since that takes the gcd of two long numbers.
fn Totals.would_rise_with(self, score: Fraction) -> Bool {
  claim result == @are_helped_by(score.value())

  @weight.sign() <= 0 or @weighted_score.is_below(@weight.mul(score))
}

// Which parts are kept, and what those add up to.
pub data Selection { is_kept: List<Bool>, totals: Totals }

pub fn Selection.empty() -> Selection { Selection { is_kept: [], totals: Totals.zero() } }

// Returns none if no part is kept.
pub fn Selection.mean(self) -> Fraction? {
  claim result?.value() == @mean_value()

  @totals.mean()
}

// A part that counts, by its position among all the parts.
data Candidate { index: Size, score: Fraction }

fn Candidate.outranks(self, other: Candidate) -> Bool {
  if @index < other.index { not @score.is_below(other.score) } else { other.score.is_below(@score) }
}

// Keeps the parts that give the highest mean, leaving out up to `drop_lowest` required parts and
// any optional ones, but never all. With no optional parts, that just drops the lowest.
pub fn select(parts: [Part], drop_lowest: Int) -> Selection {
  proved require can_drop(parts, drop_lowest)

  claim is_best_mean(parts, drop_lowest, result.is_kept, result.mean_value())
  claim if has_no_options(parts) { result.follows_drop_rule(parts, drop_lowest) }

  var candidates = best_first(parts)
  spec ranked = candidates
  is_kept = keep_required(parts, candidates, drop_lowest)
  spec required = is_kept
  candidates.retain(candidate => not is_kept[candidate.index])

  // Those that are left are the parts that count and aren't kept yet, still from the best down.
  proof others_are_listed(parts, required, ranked, candidates)
  selection = keep_helpful(parts, is_kept, candidates)
  proof selection_is_best(parts, ranked, drop_lowest, required, selection)
  proof select_meets_drop_rule(parts, ranked, candidates, drop_lowest, required, selection)
  selection
}

// Parts that tie stay in order, so the later one is dropped first.
fn best_first(parts: [Part]) -> List<Candidate> {
  claim is_ranking(parts, result) and breaks_ties(result, result.size)

  var candidates = List<Candidate>()
  for index, part in parts {
    invariant lists_parts(parts, candidates, index)

    if part.counts() and part.score is some(score) { candidates.push(Candidate { index, score }) }
  }

  candidates.sort_with((a, b) => b.score.is_below(a.score))

  // The sort only promises its order if no comparison can run out of memory, so this checks it.
  for rank in 1..candidates.size {
    invariant is_descending(candidates, rank) and breaks_ties(candidates, rank)

    if not candidates[rank - 1].outranks(candidates[rank]) {
      panic("a sort leaves its items in order")
    }
  }

  candidates
}

// Flags the required parts, apart from the lowest few.
fn keep_required(parts: [Part], ranked: [Candidate], drop_lowest: Int) -> List<Bool> {
  proved require is_ranking(parts, ranked) and drop_lowest >= 0

  claim keeps_best_required(parts, ranked, result)
  claim uses_every_drop(parts, drop_lowest, result)

  var is_kept = List.filled(parts.size, false)
  var left_out = parts.count(part => part.is_required())
  for rank, candidate in ranked {
    // The best are kept first, until only as many as may be dropped are left.
    invariant keeps_best_required(parts, ranked, is_kept)
    invariant left_out == drops_used(parts, is_kept, parts.size)
    invariant left_out >= drop_lowest or not is_kept.has(true)
    invariant every later in rank..ranked.size { not is_kept[ranked[later].index] }
    invariant left_out <= drop_lowest
      or every earlier in 0..rank { not is_dropped(parts, is_kept, ranked[earlier].index) }

    if left_out > drop_lowest and parts[candidate.index].is_required() {
      proof one_more_kept(parts, is_kept, candidate.index, parts.size)
      is_kept[candidate.index] = true
      left_out -= 1
    }
  }

  proof no_drops_used(parts, is_kept, parts.size)
  is_kept
}

// Keeps the parts that `is_kept` flags, and the best of the others for as long as each would help.
// Adding them to the long totals one at a time would be slow, so this takes them in batches. Those
// grow with the number that have helped, so that little is added up in vain, and halve once one has
// gone too far.
fn keep_helpful(parts: [Part], take is_kept: List<Bool>, others: [Candidate]) -> Selection {
  spec required = old is_kept

  proved require lists_others(parts, is_kept, others)

  claim result.adds_up(parts) and adds_helpful(parts, required, result.is_kept)
  claim adds_at_most_the_best(parts, others, required, result.is_kept)

  var totals = add_up_kept(parts, is_kept)
  var count = 0, limit = others.size
  while count < limit {
    // The first `count` help, and the one at `limit` doesn't help.
    invariant 0 <= count <= limit <= others.size
    invariant count == 0 or helps(parts, required, others, count - 1)
    invariant not helps(parts, required, others, limit)

    // The totals include those that help.
    invariant totals.are_of(parts, with_first(required, others, count))
    decreases limit - count

    // The whole batch helps if its last and lowest is above the mean both before and after.
    last = count + min(count / 2, (limit - count - 1) / 2)
    lowest = others[last].score
    proof judged_before(parts, required, others, count, last, totals)
    if not totals.would_rise_with(lowest) {
      limit = last
      continue
    }

    positions = others[count..last + 1].map(other => other.index)
    batch = add_up(parts, positions)
    extended = totals.add(batch)
    proof batch_adds_up(parts, required, others, count, positions)
    proof judged_after(parts, required, others, last, extended)
    if last == count or extended.would_rise_with(lowest) {
      totals = extended
      count = last + 1
    } else {
      limit = last
    }
  }

  proof cut_is_settled(parts, required, others, count)
  proof cut_takes_at_most_the_best(parts, required, others, count)
  for rank in 0..count {
    invariant is_kept == with_first(required, others, rank)

    is_kept[others[rank].index] = true
  }

  Selection { is_kept, totals }
}

// The mean of the parts that `is_kept` flags, or none if it flags none.
pub fn of_kept(parts: [Part], is_kept: [Bool]) -> Fraction? {
  proved require keeps_only_counted(parts, is_kept)

  claim result?.value() == if is_kept.has(true) { mean_of(parts, is_kept) } else { none }

  proof weight_is_positive(parts, is_kept, parts.size)
  add_up_kept(parts, is_kept).mean()
}

fn add_up_kept(parts: [Part], is_kept: [Bool]) -> Totals {
  proved require keeps_only_counted(parts, is_kept)

  claim result.are_of(parts, is_kept)

  var positions = List<Size>()
  for index, is_flagged in is_kept {
    invariant weight_at(parts, positions) == total_weight(parts, is_kept, index)
    invariant score_at(parts, positions) == total_score(parts, is_kept, index)

    if is_flagged { positions.push(index) }
  }

  add_up(parts, positions)
}

// Adds up the parts at these positions. An exact total gets longer with each new denominator, so
// this adds by halves, which leaves only a few of the sums long.
fn add_up(parts: [Part], positions: [Size]) -> Totals {
  proved require are_counted_at(parts, positions)
  decreases positions.size

  claim result.weight.value() == weight_at(parts, positions)
  claim result.weighted_score.value() == score_at(parts, positions)

  if positions.size > 1 {
    middle = positions.size / 2
    proof halves_add_up(parts, positions, middle)
    return add_up(parts, positions[..middle]).add(add_up(parts, positions[middle..]))
  }

  index = positions.first() else return Totals.zero()
  part = parts[index]
  score = part.score else panic("a part that counts has a score")
  proof rational.identities(part.weight.value())
  proof rational.identities(part.weight.value().times(score.value()))
  Totals { weight: part.weight, weighted_score: part.weight.mul(score) }
}

// The rest of this file says what `select` claims. `kept` has a flag for each part, and a function
// that takes `end` looks only at the parts before it.

// `mean` is the mean of a best choice, or none if no part counts.
pub spec fn is_best_mean(parts: [Part], drop_lowest: Int, kept: [Bool], mean: Rational?) -> Bool {
  opaque

  claim if result {
    (mean is none) == every part in parts { not part.is_counted() }
  }

  best = mean else return every part in parts { not part.is_counted() }
  is_best_choice(parts, drop_lowest, kept) and best == mean_of(parts, kept)
}

// No allowed choice of parts has a higher mean than `kept`, which is allowed itself.
spec fn is_best_choice(parts: [Part], drop_lowest: Int, kept: [Bool]) -> Bool {
  is_allowed(parts, drop_lowest, kept) and every other: Choice {
    if is_allowed(parts, drop_lowest, other.kept) {
      mean_of(parts, other.kept).at_most(mean_of(parts, kept))
    }
  }
}

// The drop rule: every drop is used, short of the last part, and each part that's dropped ranks
// below each one that's kept. Only one choice of parts does that.
pub spec fn Selection.follows_drop_rule(self, parts: [Part], drop_lowest: Int) -> Bool {
  opaque

  claim if result { @adds_up(parts) }

  @adds_up(parts)
    and has_no_options(parts)
    and drops_used(parts, @is_kept, parts.size)
      == min(drop_lowest, max(parts.count(part => part.must_count()) - 1, 0))
    and every i in 0..parts.size {
      every j in 0..parts.size {
        if is_dropped(parts, @is_kept, i) and @is_kept[j] { ranks_below(parts[i], i, parts[j], j) }
      }
    }
}

// No part that counts is optional. That's so everywhere but in the search for the best result.
pub spec fn has_no_options(parts: [Part]) -> Bool {
  every part in parts { part.must_count() == part.is_counted() }
}

// Of two parts that tie, the later one ranks lower.
spec fn ranks_below(part: Part, index: Int, other: Part, other_index: Int) -> Bool {
  score = value_of(part.score)
  if score == value_of(other.score) {
    index > other_index
  } else {
    score.at_most(value_of(other.score))
  }
}

pub spec fn Selection.adds_up(self, parts: [Part]) -> Bool { @totals.are_of(parts, @is_kept) }

pub spec fn Selection.mean_value(self) -> Rational? { @totals.mean_value() }

spec fn Totals.are_of(self, parts: [Part], kept: [Bool]) -> Bool {
  keeps_only_counted(parts, kept)
    and @weight.value() == total_weight(parts, kept, parts.size)
    and @weighted_score.value() == total_score(parts, kept, parts.size)
}

spec fn Totals.mean_value(self) -> Rational? {
  if @weight.value().is_positive() { @weighted_score.value().over(@weight.value()) } else { none }
}

spec data Choice { kept: List<Bool> }

spec fn is_allowed(parts: [Part], drop_lowest: Int, kept: [Bool]) -> Bool {
  keeps_only_counted(parts, kept)
    and kept.has(true)
    and drops_used(parts, kept, parts.size) <= drop_lowest
}

pub spec fn keeps_only_counted(parts: [Part], kept: [Bool]) -> Bool {
  kept.size == parts.size and every i in 0..parts.size {
    if kept[i] { parts[i].is_counted() }
  }
}

pub spec fn mean_of(parts: [Part], kept: [Bool]) -> Rational {
  require kept.size == parts.size

  total_score(parts, kept, parts.size).over(total_weight(parts, kept, parts.size))
}

pub spec fn total_weight(parts: [Part], kept: [Bool], end: Int) -> Rational {
  require 0 <= end <= parts.size, kept.size == parts.size

  if end == 0 { return integer(0) }
  earlier = total_weight(parts, kept, end - 1)
  if kept[end - 1] { earlier.plus(parts[end - 1].weight.value()) } else { earlier }
}

pub spec fn total_score(parts: [Part], kept: [Bool], end: Int) -> Rational {
  require 0 <= end <= parts.size, kept.size == parts.size

  if end == 0 { return integer(0) }
  earlier = total_score(parts, kept, end - 1)
  last = parts[end - 1]
  if kept[end - 1] {
    earlier.plus(last.weight.value().times(value_of(last.score)))
  } else {
    earlier
  }
}

spec fn drops_used(parts: [Part], kept: [Bool], end: Int) -> Int {
  require 0 <= end <= parts.size, kept.size == parts.size

  claim result >= 0

  if end == 0 {
    0
  } else {
    drops_used(parts, kept, end - 1) + Int(is_dropped(parts, kept, end - 1))
  }
}

spec fn is_dropped(parts: [Part], kept: [Bool], index: Int) -> Bool {
  require 0 <= index < parts.size, kept.size == parts.size

  parts[index].must_count() and not kept[index]
}

// Of `count` children, some are dropped and at least two are left. Only then do the drops need
// equal weights, since the mean of the one best child is its score, whatever it weighs.
pub spec fn drops_some_keeps_several(drop_lowest: Int, count: Int) -> Bool {
  0 < drop_lowest < count - 1
}

pub spec fn can_drop(parts: [Part], drop_lowest: Int) -> Bool {
  drop_lowest >= 0
    and (not drops_some_keeps_several(drop_lowest, parts.size)
      or every part in parts { part.weight.value() == parts[0].weight.value() })
}

pub spec fn Part.is_counted(self) -> Bool { @score is not none and @weight.value().is_positive() }
pub spec fn Part.must_count(self) -> Bool { @is_counted() and not @is_optional }

// A missing score has the value 0.
pub spec fn value_of(score: Fraction?) -> Rational { score?.value() else integer(0) }
