# scorecard
A Stet package for course grades, supplier reviews and inspections. It rolls scores up a tree of
weights, caps, minimums and drop-the-lowest rules in exact fractions, and says what range is still
possible and what the pending items need.

Add it to a program with `stet add PATH/TO/THIS/FOLDER local/scorecard`.

```stet
import local/scorecard { Scorecard, category, item }
import local/scorecard/fraction { percent, ratio }

fn main() {
  quizzes = ["Quiz 1", "Quiz 2", "Quiz 3"].map(name => item(name, out_of: 10))
  var card = Scorecard(category("Course", [
    category("Quizzes", quizzes, weight: percent(40), drop_lowest: 1),
    item("Exam", out_of: 80, weight: percent(60), minimum: percent(50)),
  ]))

  card.score("Quiz 1", 6)
  card.score("Quiz 2", ratio(17, 2))

  if card.plan(percent(80)) is some(plan) {
    Console.print("80% needs {plan.level.to_percent(2)} on the rest")  // 80% needs 78.75% on the rest
    for name, goal in plan.items {
      Console.print("{name}: {goal.points} points")  // Quiz 3: 8 points, and Exam: 63 points
    }
  }

  card.excuse("Quiz 3")  // The exam is still pending.

  if card.results(pending: :left_out).score is some(score) {
    Console.print("So far {score.to_percent()}")  // So far 85.0%
  }

  if card.range() is some(range) {
    Console.print("{range.worst.to_percent()} to {range.best.to_percent()}")  // 34.0% to 94.0%
  }

  if card.points_needed("Exam", percent(80)) is some(points) {
    Console.print("80% needs {points} points")  // 80% needs 62 points
  }
}
```

demo/main.stet is a longer example, which prints a whole table.

## Counting by points
A category with `by_points: true` scores the total points earned over the total possible, so a large
item counts for more than a small one.

```stet
import local/scorecard { Scorecard, category, item }

fn main() {
  items = [item("Sheet", out_of: 10), item("Report", out_of: 90)]
  var card = Scorecard(category("Homework", items, by_points: true))
  card.score("Sheet", 2)
  card.score("Report", 81)

  if card.results(pending: :left_out).score is some(score) {
    Console.print(score.to_percent())  // 83.0%, and 55.0% without by_points
  }
}
```

An item's weight multiplies both its points and its `out_of`, and bonus points add only to what's earned.
What's excused, left out or dropped is in neither total. The category's own weight is as described,
however many points it holds. It can have a cap and a minimum, and it holds only items.

**To drop its lowest items, they have to be out of the same amount,** as well as of equal weight. Otherwise
a better score could bring a large item back in and lower the total, so it's refused as `unequal_out_of`.
They may differ if it drops all but one, or if their weights are 0.

## Calls
| Call | What it does |
|-|-|
| `item(name, out_of, weight: whole(1), bonus: whole(0), minimum: none)` | Describes something to mark. It can earn `bonus` points beyond `out_of`. |
| `category(name, children, weight: whole(1), drop_lowest: 0, cap: none, minimum: none, by_points: false)` | Describes a group. It drops its lowest children, takes the weighted mean of the rest or totals their points, and caps that. |
| `Scorecard(root)` | Makes a card whose items are all pending. Names have to be unique in a card. |
| `card.score(name, points)`, `card.excuse(name)`, `card.mark(name, :pending)` | Replace an item's mark, which `card.mark_of(name)` reads. |
| `card.results(pending)` | Gives the final `score`, the `missed_minimums`, and `lines[name]` with each category's and item's `score` and `effective_weight`. Pending items are `:left_out`, `:zero` or at their `:maximum`. |
| `results.reaches(target)` | Says whether the score is at least the target **and every minimum is met**. A missed minimum lowers no score, so decide passes with this. |
| `card.range()` | Gives the `worst` and `best` final scores, the `minimums_at_risk` and the `minimums_lost`. |
| `card.points_needed(name, target, others: :zero)` | Gives the lowest whole points that reach the target, with the other pending items as `others` says, or none if no whole points do. |
| `card.plan(target)` | Gives what all the pending items need together: the plan's `level`, the final `score` that its points earn, and `items[name]` with each one's exact `share`, its `points` and the minimum that it's `lifted_by`. It's none if the most on every pending item isn't enough. |

A `points_needed` of none doesn't always mean that the target is out of reach. By default the other
pending items score 0, so it's none whenever that misses a minimum. A target may also need the last
half point of an item out of 7.5, or an excusal. No scores on the pending items reach a target that has
no `plan`, and no final score can be above `range().best`.

A plan asks one level of all the pending work, which is the lowest that reaches the target. Each minimum
inside the card first gets a level of its own, the lowest that meets it, and what its items then earn
eases the rest. An item's share is the highest level that reaches it, held to the most that it can
earn, so a level above 100% asks more only of items with bonus points. Its points are that share
rounded up to a whole number, or the most that it can earn if that's less, such as 7.5.

**A plan supposes that every pending item gets scored.** It never counts on an excusal, so there may be
no plan for a target below `range().best`. Make it again after an excusal, which can raise the shares.

Make a Fraction with `percent(40)`, `ratio(2, 3)`, `whole(7)` or `Fraction.parse("7.5")`, and show it
with `to_percent` or `to_fixed`. `out_of` and `points` can be plain Ints too. Weights are relative to
their siblings', and needn't add up to anything. In scores, caps, minimums and targets, 1 is 100%.
A bad description or mark fails with a `Problem`, which names the item or category. Dividing by 0, as
in `ratio(1, 0)`, panics. NOTES.md has the finer rules.

A minimum above 100%, such as `whole(40)` for a pass mark of 40 points, is refused. So is one above its
category's own cap. Caps, scores and targets may be above 100%. Caps further down aren't looked at: a
category with a minimum of 60% whose only child is capped at 50% is accepted, and full marks miss that
minimum. The range calls it at risk, and not lost, while an excusal could still avoid it.

## What's proved
These hold for every tree and all marks, whenever the calls return. Nothing proves that a call never
panics, and a very deep tree does (see Size). Below, a child *counts* if it has a score and a weight above 0.

**Building and marking**
- A description is accepted exactly when all of these hold:
  - Its names are unique, each `out_of` is above 0, and no other number is negative.
  - No minimum is above 100% or above its own category's cap. No card ever holds such a minimum.
  - A category that drops has children of equal weight.
  - A category that counts by points holds only items. If it drops, they're all out of the same amount,
    unless it drops all but one or all their weights are 0.
- A new card holds just what was described, with every item pending. An item can earn from 0 to
  exactly `out_of` plus `bonus`.
- A mark is accepted exactly when the item exists and can earn it. It's stored as given, and changes
  no other mark. A refused one changes nothing.

**Results** (parts/rules.stet, parts/line_rules.stet and guarantees/points.stet)
- Of its children that count, a category drops as many of the lowest as it's told to, but always keeps
  one. Of two that tie, it drops the later.
- Nothing is rounded: an item's score is exactly its points over `out_of`, and a category's is the exact
  weighted mean of the children that it keeps, held to its cap.
- A category that counts by points instead scores exactly the points earned over the points possible on
  the items that it keeps, held to its cap. Each item's weight multiplies its part of both totals. If no
  points are possible, the category has no score.
- Every item and category has one line, in the order described, with its score and depth. It's flagged
  as dropped exactly when its own category dropped it, and as capped exactly when its cap lowered it.
- An item or category misses its minimum exactly when it has a score below it, even if it's dropped. That
  never happens with a score of 100% or more, or with one that its own cap has lowered.
- A kept child's effective weight is its parent's, times its share of the kept children's weights, or of
  the points possible in a category that counts by points. Any other child's is 0. None is negative, and
  the items' add up to 1, or to 0 if there's no final score.
- `points_needed` is the lowest whole score that the item can earn which reaches the target and misses no
  minimum, with the other pending items as `others` says. Every higher one does too. If it's none, no
  whole score does.

**Plans** (parts/plan_rules.stet and guarantees/plans.stet)
- There's a plan exactly when the most on every pending item reaches the target and misses no minimum.
  So there's one whenever some scores on those items would do that.
- Scoring at least its share on every pending item reaches the target and misses no minimum.
- No lower level would do. Each minimum's level is the lowest that meets it, once the minimums inside it
  are met by their own levels. In the same way, the plan's level is the lowest that reaches both the
  target and any minimum on the whole card.
- The plan lists just the pending items. An item's share is the highest of the plan's level and the levels
  of the minimums on or above it, held to the most that it can earn. But no level passes down into a child
  whose weight is 0.
- An item's points are its share rounded up to a whole number of points, or the most that it can earn if
  that's less. They're never below its share.

**One card against another** (guarantees/)
- Raising an item's points lowers no category's score, and misses no minimum that was met.
- An excused item gives the same final score, missed minimums, passes, other lines, range and points
  needed as one that was never listed. But a category that drops can still be refused for that item's
  weight or size. For the points needed, the proof supposes that neither card panics on the other's answer.
- However the pending items are scored or excused, any final score lies within the range. It then
  misses every minimum that was reported lost, and none that wasn't at risk. That the range's best score
  isn't too high is only tested.
- Scoring 0 on every pending item gives the range's worst score, and misses every minimum at risk. Once
  nothing is pending, the worst and the best are the same.
- With `others: :zero`, earning the points needed misses no minimum, and any final score is at least
  the target, however the other pending items are scored or excused. If all that counts is excused,
  there's no final score, and no target is reached.

## What's checked at run time
The proofs rely on two facts about Stet's libraries that are checked on every call: a sort puts its
list in order and keeps the order of ties, and a gcd divides both numbers. The proofs about plans also
rely on a check that no item is listed twice.

## What's only tested
- That the range's best score can really be had while items are pending, and that every minimum which
  can't be met is reported lost.
- That a list of minimums names each once, in the order described. The proofs cover which are in it.
- That the items' scores times their effective weights add up to the final score, unless a cap lowers it.
- That the search for a plan's levels ends, and never panics.
- Which minimum a plan says lifted an item, the order of its items, and its final score.
- That an excused item gives the same plan as one that was never listed, that raising a score raises no
  share, and that with one item pending the plan's points are the points needed.
- The reason and the name in a `Problem`, which reason is given if several apply, and the default
  arguments.
- Parsing and printing fractions.
- That fractions of equal value, such as `percent(50)` and `ratio(1, 2)`, are `==`. The rules above rely
  on that wherever weights or sizes have to be equal, and for the two cards in the rule about an excused
  item. Scores are compared without it.
- That a program which imports the package can be released. test/release.sh releases both examples above,
  and a program that makes every call. It also checks that none of their proofs only just passes.
- That the demo says "out of reach" only when no scores reach the target.
- That 100,000 items or 10,000 levels work in a native build, which test/large.stet runs, and that large
  cards with long fractions take seconds, which test/results_range_needed_speed.stet and test/plan_speed.stet check.
- That `range` takes at most three times as long as the results at `:zero` and at `:maximum` together,
  which test/range_speed.stet checks on wide cards. The times, memory and JavaScript depths below were
  measured by hand.

## Size
There are no built-in limits. `results` takes about 0.3 ms for 100 items and 0.5 s for 100,000, and
`points_needed` calls it about once for each binary digit of the item's points.

Each new denominator makes the exact scores longer. These are the times for one category, with half its
items pending.

| Card | `results` | `range` |
|-|-|-|
| 100,000 items out of up to ten million, with or without bonus points | 0.4 to 0.8 s | 0.8 to 1 s |
| The same, counted by points | 0.4 to 0.6 s | 0.7 s |
| 20,000 items whose weights have different denominators, up to 20,000 | 0.8 s | 0.2 s |
| The same with denominators of up to ten million | 4 s, and 1 GB | 0.5 s |

Weights with many different denominators make every effective weight long, which whole weights avoid. In
a category that counts by points, the denominators of each `out_of` count as the weights' do. If those are
whole, its scores stay short, and `plan` takes 3 s for 100,000 items with no bonus points.

These are the times for `plan`, with half the items pending and a cap and a minimum on every category.
Unless a row says otherwise, most items have bonus points, and many have a minimum.

| Card | Time |
|-|-|
| 100 items, in categories of 10 with drops | 5 ms |
| 10,000 items out of up to ten million, in categories of 10, 100 or 10,000 with drops | 0.5 to 1.2 s |
| 100,000 such items, in categories of 10 with drops | 12 s, and 2 GB |
| 100,000 such items in one category, with no drops, cap or minimums | 15 to 35 s, and up to 5.2 GB |
| 10,000 such items, whose weights have many different denominators | 8 s |
| 10,000 items out of up to 100, nested 1,000 deep | 2 to 4 s |
| The same nested 10,000 deep, with no bonus points or minimums on the items | 4 to 8 s |
| The same nested 10,000 deep, with them | 20 to 40 s, and 1.6 GB |

Nesting uses the stack, so limit the depth of trees from untrusted input. In a native build, 10,000 levels
work and 100,000 panic. In a JavaScript build run by Node, 1,000 levels work and 10,000 panic. Between those
it depends on the card: a plain chain of 3,000 works, but with a minimum at each level, `plan` panics at 1,500.
