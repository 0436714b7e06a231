// An item's mark, and the score that it stands for.

part of scorecard

// A scored item holds its points.
pub type Mark = scored(Fraction) | excused | pending

// How to treat pending items. `left_out` gives the score so far, and `maximum` includes any bonus.
pub type Assumption = left_out | zero | maximum

type Entry { scale: Scale, mark: Mark }
  claim is_valid_mark(@mark, @scale)

// Each item's entry, by the item's name.
type Entries = Map<Text, Entry>

fn Scale.allows(self, mark: Mark) -> Bool {
  :scored(points) = mark else return true
  points.sign() >= 0 and not @most_points.is_below(points)
}

fn Entry.points(self, pending: Assumption) -> Fraction? {
  match @mark {
    :scored(points) => points
    :excused => none
    :pending => match pending {
      :left_out => none
      :zero => whole(0)
      :maximum => @scale.most_points
    }
  }
}

fn Entry.score(self, pending: Assumption) -> Fraction? { (try @points(pending)).div(@scale.out_of) }
