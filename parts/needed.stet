// What a pending item needs.

part of scorecard

// Returns the lowest whole number of points on a pending item with which the results reach `target`
// and meet every minimum, or none if no whole number that it can earn is enough. By default the
// other pending items count as zero, so the answer is enough however they turn out.
pub fn Scorecard.points_needed(
  self,
  name: Str,
  target: Fraction,
  others: Assumption = :zero,
) -> Fraction? fails Problem {
  entry = @entries.get(name) else fail Problem { name, reason: :unknown_item }
  if entry.mark is not :pending { fail Problem { name, reason: :not_pending } }

  // More points never hurt, so this can bisect.
  var too_few = Integer.from_int(-1), enough = entry.scale.most_points.floor()
  if not @reaches_with(name, enough, target, others) { return none }

  while too_few.add_int(1).compare(enough) < 0 {
    middle = too_few.add(enough).shr(1)
    if @reaches_with(name, middle, target, others) { enough = middle } else { too_few = middle }
  }

  Fraction.from_integer(enough)
}

fn Scorecard.reaches_with(
  self,
  name: Str,
  points: Integer,
  target: Fraction,
  others: Assumption,
) -> Bool {
  @with_points(name, points).results(others).reaches(target)
}

fn Scorecard.with_points(self, name: Str, points: Integer) -> Scorecard {
  var card = copy self
  card.score(name, Fraction.from_integer(points))
  card
}
