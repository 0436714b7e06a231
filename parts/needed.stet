// What a pending item needs.

part of scorecard

// Returns the lowest whole number of points on a pending item with which the results reach `target`
// and meet every minimum, or none if no whole number that it can earn is enough. By default the
// other pending items count as zero, so the answer is enough whatever they score, and none doesn't
// mean that the target is out of reach.
pub fn Scorecard.points_needed(
  self,
  name: Str,
  target: Fraction,
  others: Assumption = :zero,
) -> Fraction? fails Problem {
  claim succeeds == (@mark_of(name) == :pending)
  claim if succeeds and result is some(needed) {
    needed.value() == integer(needed.numerator.value())
      and @reaches_with(name, needed.numerator, target, others) returns _
      and @reaches_with(name, needed.numerator, target, others)
  }

  // A whole score reaches the target exactly when it's at least the answer.
  claim if succeeds {
    every points: Integer {
      if @reaches_with(name, points, target, others) returns is_reached {
        is_reached == (result is some(needed) and needed.value().at_most(integer(points.value())))
      }
    }
  }

  entry = @entries.get(name) else fail Problem { name, reason: :unknown_item }
  if entry.mark is not :pending { fail Problem { name, reason: :not_pending } }

  most = entry.scale.most_points.floor()
  proof whole_points_fit(entry.scale, most.value(), most.value())
  proof tried_points_settle_one_side(self, name, most, most, target, others)
  if not @reaches_with(name, most, target, others) { return none }

  // More points never hurt, so this can bisect.
  var too_few = Integer.from_int(-1), enough = copy most
  while too_few.add_int(1).compare(enough) < 0 {
    // Every score that's tried is one that the item can earn.
    invariant -1 <= too_few.value() < enough.value() <= most.value()
    invariant @reaches_with(name, enough, target, others) returns _
    invariant @reaches_with(name, enough, target, others)
    invariant too_few.value() == -1 or @reaches_with(name, too_few, target, others) returns _
    invariant too_few.value() == -1 or not @reaches_with(name, too_few, target, others)
    decreases enough.value() - too_few.value()

    middle = too_few.add(enough).shr(1)
    proof whole_points_fit(entry.scale, most.value(), middle.value())
    if @reaches_with(name, middle, target, others) { enough = middle } else { too_few = middle }
  }

  proof tried_points_settle_one_side(self, name, too_few, most, target, others)
  proof tried_points_settle_one_side(self, name, enough, most, target, others)
  Fraction.from_integer(enough)
}

fn Scorecard.reaches_with(
  self,
  name: Str,
  points: Integer,
  target: Fraction,
  others: Assumption,
) -> Bool {
  claim succeeds
    == (@entries.get(name) is some(entry) and is_in_scale(integer(points.value()), entry.scale))
  claim if succeeds {
    result == @with_points(name, points).results(others).reaches(target)
  }

  @with_points(name, points).results(others).reaches(target)
}

fn Scorecard.with_points(self, name: Str, points: Integer) -> Scorecard {
  claim if succeeds {
    follows_marking_rules(self, name, :scored(Fraction.from_integer(points)), true, result)
  }

  var card = copy self
  card.score(name, Fraction.from_integer(points))
  card
}
