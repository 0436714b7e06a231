// Small values that the tests in several files use.

import scorecard { Goal }
import scorecard/fraction { Amount, Fraction, ratio }

pub fn goal(share: Fraction, points: any Amount, lifted_by: Text? = none) -> Goal {
  Goal { share, points: points.to_fraction(), lifted_by }
}

// A positive number that's far smaller than any ratio of two Ints.
pub fn hair() -> Fraction { ratio(1, Int.max_value()).mul(ratio(1, Int.max_value())) }
