// What the package promises about the points needed, beyond the claims on `points_needed` itself.

part of scorecard

// The points that are needed with the other pending items at zero are enough however those turn
// out.
pub proof fn needed_points_are_safe(
  now: Scorecard,
  later: Scorecard,
  name: Text,
  target: Fraction,
) {
  spec outcome = later.results(:left_out)

  require now.points_needed(name, target, :zero) returns _, later.results(:left_out) returns _
  require can_become(now, later)
  require now.points_needed(name, target, :zero) is some(needed)
    and later.mark_of(name) is some(:scored(points))
    and needed.value().at_most(points.value())

  claim outcome.missed_minimums.size == 0
  claim if outcome.score is some(score) { target.value().at_most(score.value()) }

  enough = now.points_needed(name, target, :zero) else never
  marked = now.with_points(name, enough.numerator)
  prove now.reaches_with(name, enough.numerator, target, :zero) returns _
  prove has_same_outline(marked, later)

  zero_is_the_worst(marked, later)
  prove marked.results(:zero).reaches(target)
  prove if outcome.missed_minimums.first() is some(first) {
    marked.results(:zero).missed_minimums.has(first)
  }
}
