// The range takes at most three times as long as the two results with the pending items at zero and
// at their maximum, however long the exact scores get.

import scorecard { Range, Scorecard, category, item }
import unix { Process }
import scorecard/fraction { Fraction, percent, ratio, whole }

const width = 5000

// Other programs on the machine don't add to this.
fn cpu_ms() -> Int { Process.read_clock(:thread) / 1_000_000 }

fn timed_range(name: Str, card: Scorecard) -> Range {
  start = cpu_ms()
  at_zero = card.results(pending: :zero).score else panic("the card has no score")
  at_most = card.results(pending: :maximum).score else panic("the card has no score")
  middle = cpu_ms()
  range = card.range() else panic("the card has no range")
  range_ms = cpu_ms() - middle

  if range.worst != at_zero or range.best != at_most { panic("the range's ends are wrong") }
  results_ms = middle - start
  Console.print("{name}: the range took {range_ms} ms, and the two results {results_ms} ms")
  if range_ms > 3 * results_ms { panic("the range took too long") }
  range
}

// Item i counts in proportion to 1/(1,000,000 + i). The even ones are scored.
fn inverse_card(by_points: Bool) -> Scorecard {
  sizes = List.filled_by(width, i => ratio(1, 1_000_000 + i))
  out_of = sizes.map(size => if by_points { size.mul(whole(100_000_000)) } else { whole(100) })
  items =
    List.filled_by(width, i => item("{i}", out_of[i], if by_points { whole(1) } else { sizes[i] }))
  var card = Scorecard(category("All", items, by_points: by_points))
  for i in 0..width by 2 { card.score("{i}", 50 + i % 41) }
  card
}

fn check_inverse_card(name: Str, by_points: Bool, expected: Str) {
  range = timed_range(name, inverse_card(by_points))
  if "{range.worst.to_percent(3)} to {range.best.to_percent(3)}" != expected {
    panic("the range is wrong")
  }
}

fn main() {
  check_inverse_card("inverse weights", by_points: false, expected: "34.996% to 84.996%")
  check_inverse_card("inverse sizes", by_points: true, expected: "35.084% to 85.084%")
}
