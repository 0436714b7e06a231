// The terms that the promises on several subjects share.

part of scorecard

// The two cards differ at most in the marks that are pending `now`.
spec fn can_become(now: Scorecard, later: Scorecard) -> Bool {
  has_same_outline(now, later) and every name, entry in now.entries {
    entry.mark is :pending or later.entries[name].mark == entry.mark
  }
}

spec fn is_same_or_raised(before: Mark, after: Mark) -> Bool {
  before == after
    or (before is :scored(low) and after is :scored(high) and low.value().at_most(high.value()))
}

spec fn is_not_lowered(before: Fraction?, after: Fraction?) -> Bool {
  low = before else return true
  after is some(high) and low.value().at_most(high.value())
}

spec fn has_same_names(a: [Text], b: [Text]) -> Bool {
  every name: Text { a.has(name) == b.has(name) }
}
