// Chooses which of a category's children count, and takes their weighted mean.

import ./fraction { Fraction, whole }

// A child, as its category sees it. An optional one may be left out without using up a drop.
pub data Part { weight: Fraction, score: Fraction?, is_optional: Bool = false }

// A part that doesn't count takes no weight, and uses up no drop.
pub fn Part.counts(self) -> Bool { @score is not none and @weight.sign() > 0 }

pub fn Part.is_required(self) -> Bool { @counts() and not @is_optional }

// The parts that are kept, with the totals of their weights and of their weighted scores.
pub data Selection { is_kept: List<Bool>, weight: Fraction, weighted_score: Fraction }

pub fn Selection.none_of(part_count: Size) -> Selection {
  Selection { is_kept: List.filled(part_count, false), weight: whole(0), weighted_score: whole(0) }
}

// Returns none if no part is kept.
pub fn Selection.mean(self) -> Fraction? {
  if @weight.sign() > 0 { @weighted_score.div(@weight) } else { none }
}

fn Selection.is_improved_by(self, score: Fraction) -> Bool {
  mean = @mean() else return true
  mean.is_below(score)
}

// A part that counts, and its position among all the parts.
data Candidate { index: Size, weight: Fraction, score: Fraction }

fn Selection.keep(edit self, candidate: Candidate) {
  @is_kept[candidate.index] = true
  @weight = @weight.add(candidate.weight)
  @weighted_score = @weighted_score.add(candidate.weight.mul(candidate.score))
}

// Keeps the parts that give the highest mean, leaving out up to `drop_lowest` required parts and
// any optional ones, but never all. With no optional parts, that just drops the lowest.
pub fn select(parts: [Part], drop_lowest: Int) -> Selection {
  ranked = best_first(parts)
  var selection = Selection.none_of(parts.size)

  // These are the required parts that the drops don't stretch to.
  var still_to_keep = parts.count(part => part.is_required()) - drop_lowest
  for candidate in ranked {
    if still_to_keep > 0 and parts[candidate.index].is_required() {
      selection.keep(candidate)
      still_to_keep -= 1
    }
  }

  // Any other part is kept only if it helps.
  for candidate in ranked {
    if not selection.is_kept[candidate.index] and selection.is_improved_by(candidate.score) {
      selection.keep(candidate)
    }
  }

  selection
}

// Parts that tie stay in order, so the later one is dropped first.
fn best_first(parts: [Part]) -> List<Candidate> {
  var candidates = List<Candidate>()
  for index, part in parts {
    if part.counts() and part.score is some(score) {
      candidates.push(Candidate { index, weight: part.weight, score })
    }
  }

  candidates.sort_with((a, b) => b.score.is_below(a.score))
  candidates
}
