# scorecard
This Stet package works out a final score from many marks, as in a course grade, a supplier review or an
inspection. You describe the items to be marked, group them into weighted categories, and enter marks as
they come in. It tells you the score so far, the worst and best final scores that are still possible, and
what the remaining items need to reach a target. It works in exact fractions, so nothing is rounded until
you display it.

Its main rules are [proved](#whats-proved), and the rest are [only tested](#whats-only-tested).

## Getting started
You need `stet` on your PATH, and a copy of this folder. In an empty folder, make a program and add the
package to it:

```sh
stet new grades tool empty
cd grades
stet add PATH/TO/THIS/FOLDER local/scorecard
```

Replace src/main.stet with this program. Its course has an essay that's worth 40% and an exam that's worth
60%. The essay has been marked, and the exam is *pending*, as every item is until you mark it.

```stet
import local/scorecard { Scorecard, category, item }
import local/scorecard/fraction { percent }

fn main() {
  var card = Scorecard(category("Course", [
    item("Essay", out_of: 20, weight: percent(40)),
    item("Exam", out_of: 80, weight: percent(60)),
  ]))

  card.score("Essay", 17)

  if card.results(pending: :left_out).score is some(score) {
    Console.print("So far: {score.to_percent()}")
  }

  if card.range() is some(range) {
    Console.print("Still possible: {range.worst.to_percent()} to {range.best.to_percent()}")
  }

  if card.points_needed("Exam", percent(70)) is some(points) {
    Console.print("70% needs {points} points on the exam")
  }
}
```

Run it with `stet run`, and it prints:

```text
So far: 85.0%
Still possible: 34.0% to 94.0%
70% needs 48 points on the exam
```

## Drops, minimums and plans
A card can describe more than weights, and categories can hold other categories.

- An item can have a *bonus*, which is the points that it can earn beyond full marks.
- A category can *drop* its lowest few children, so that they don't count.
- A category can have a *cap*, which is the most that it can score.
- An item or a category can have a *minimum*, which is a score that it has to meet. If it's missed, the
  card reaches no target, however high its final score is.
- An item can be *excused* instead of scored, and the results are then as if it had never been listed.

When several items are pending, a *plan* says what they need together. It finds the lowest *level*, or
score to aim for on all of them, that reaches the target, and turns that into points for each.

This course drops the worst of three quizzes, and needs at least 50% on the exam. The program makes a plan
for 80%, and then excuses the last quiz and looks at what's left.

```stet
import local/scorecard { Scorecard, category, item }
import local/scorecard/fraction { percent, ratio }

fn main() {
  quizzes = ["Quiz 1", "Quiz 2", "Quiz 3"].map(name => item(name, out_of: 10))
  var card = Scorecard(category("Course", [
    category("Quizzes", quizzes, weight: percent(40), drop_lowest: 1),
    item("Exam", out_of: 80, weight: percent(60), minimum: percent(50)),
  ]))

  card.score("Quiz 1", 6)
  card.score("Quiz 2", ratio(17, 2))

  if card.plan(percent(80)) is some(plan) {
    Console.print("80% needs {plan.level.to_percent(2)} on the rest")
    for name, goal in plan.items {
      Console.print("{name}: {goal.points} points")
    }
  }

  card.excuse("Quiz 3")  // The exam is still pending.

  if card.results(pending: :left_out).score is some(score) {
    Console.print("So far {score.to_percent()}")
  }

  if card.range() is some(range) {
    Console.print("{range.worst.to_percent()} to {range.best.to_percent()}")
  }

  if card.points_needed("Exam", percent(80)) is some(points) {
    Console.print("80% needs {points} points")
  }
}
```

```text
80% needs 78.75% on the rest
Quiz 3: 8 points
Exam: 63 points
So far 85.0%
34.0% to 94.0%
80% needs 62 points
```

demo/main.stet is a longer example, which prints a whole table. Run it in this folder with
`stet run demo/main.stet`.

## Counting by points
A category with `by_points: true` scores the total points earned over the total possible, so a large
item counts for more than a small one.

```stet
import local/scorecard { Scorecard, category, item }

fn main() {
  items = [item("Sheet", out_of: 10), item("Report", out_of: 90)]
  var card = Scorecard(category("Homework", items, by_points: true))
  card.score("Sheet", 2)
  card.score("Report", 81)

  if card.results(pending: :left_out).score is some(score) {
    Console.print(score.to_percent())
  }
}
```

```text
83.0%
```

Without `by_points`, the two items would count equally and make 55%.

An item's weight multiplies both its points and its `out_of`, and bonus points add only to what's earned.
What's excused, left out or dropped is in neither total. The category's own weight is as described,
however many points it holds. It can have a cap and a minimum, and it holds only items.

**To drop its lowest items, they have to be out of the same amount,** as well as of equal weight. Otherwise
it's refused as `unequal_out_of`, because a better score could lower the total. With one drop, 36 of 90,
5 of 10 and 10 of 10 would make 75%. Raise the 36 to 54, and the 5 would be dropped in its place, which
makes 64%. The sizes may differ if the category drops all but one item, or if their weights are 0.

## Calls
| Call | What it does |
|-|-|
| `item(name, out_of, weight: whole(1), bonus: whole(0), minimum: none)` | Describes something to mark. It can earn `bonus` points beyond `out_of`. |
| `category(name, children, weight: whole(1), drop_lowest: 0, cap: none, minimum: none, by_points: false)` | Describes a group. It drops its lowest children, takes the weighted mean of the rest or totals their points, and caps that. |
| `Scorecard(root)` | Makes a card whose items are all pending. Names have to be unique in a card. |
| `card.score(name, points)`, `card.excuse(name)`, `card.mark(name, :pending)` | Replace an item's mark, which `card.mark_of(name)` reads. |
| `card.results(pending)` | Gives the final `score`, the `missed_minimums`, and `lines[name]` with each category's and item's `score` and `effective_weight`. Pending items are `:left_out`, `:zero` or at their `:maximum`. |
| `results.reaches(target)` | Says whether the score is at least the target **and every minimum is met**. A missed minimum lowers no score, so decide passes with this. |
| `card.range()` | Gives the `worst` and `best` final scores, the `minimums_at_risk` and the `minimums_lost`. |
| `card.points_needed(name, target, others: :zero)` | Gives the lowest whole points that reach the target, with the other pending items as `others` says, or none if no whole points do. |
| `card.plan(target)` | Gives what all the pending items need together: the plan's `level`, the final `score` that its points earn, and `items[name]` with each one's exact `share`, its `points` and the minimum that it's `lifted_by`. It's none if the most on every pending item isn't enough. |

### Numbers
Make a Fraction with `percent(40)`, `ratio(2, 3)`, `whole(7)` or `Fraction.parse("7.5")`, and show it
with `to_percent` or `to_fixed`. `out_of` and `points` can be plain Ints too. Weights are relative to
their siblings', and needn't add up to anything. In scores, caps, minimums and targets, 1 is 100%.
Caps, scores and targets may be above 100%. Dividing by 0, as in `ratio(1, 0)`, panics.

### Refusals
A bad description or mark fails with a `Problem`, which names the item or category and gives the reason.
[Building and marking](#building-and-marking) lists just what's accepted. Two refusals can be a surprise.
A category that drops needs all its children to have equal weights, including one whose weight is 0 or
that you mean to excuse. And no item can be out of 0, so enter pure extra credit as another item's bonus.

### Minimums
A minimum is a score, and not a number of points. One above 100%, such as `whole(40)` for a pass mark of
40 points, is refused, even if bonus points could reach it. So is one above its category's own cap.
**A minimum still applies to what's dropped or has a weight of 0.**

Caps further down aren't looked at: a category with a minimum of 60% whose only child is capped at 50% is
accepted, and full marks miss that minimum. The range calls it at risk, and not lost, while an excusal
could still avoid it.

### The range
A pending item may turn out to be excused. If its siblings have bonus points, or a cap holds it down, that
can do more for the final score than full marks on it. **The range's best score then assumes the excusal.**

### The points needed
A `points_needed` of none doesn't always mean that the target is out of reach. By default the other
pending items score 0, so it's none whenever that misses a minimum. A target may also need the last
half point of an item out of 7.5, or an excusal. No scores on the pending items reach a target that has
no `plan`, and no final score can be above `range().best`.

### Plans
A plan asks one level of all the pending work, which is the lowest that reaches the target. Each minimum
inside the card first gets a level of its own, the lowest that meets it, and what its items then earn
eases the rest. An item's share is the highest level that reaches it, held to the most that it can
earn, so a level above 100% asks more only of items with bonus points. Its points are that share
rounded up to a whole number, or the most that it can earn if that's less, such as 7.5.

**A plan supposes that every pending item gets scored.** It never counts on an excusal, so there may be
no plan for a target below `range().best`. Make it again after an excusal, which can raise the shares.

NOTES.md has the finer rules.

## What's proved
These hold for every tree and all marks, whenever the calls return. Nothing proves that a call never
panics, and a very deep tree does (see Size). Below, a child *counts* if it has a score and a weight above 0.
A name in parentheses is the function that makes the claim.

### Building and marking
These are claimed in parts/outline.stet and scorecard.stet.

- A description is accepted exactly when all of these hold (`item`, `category` and `Scorecard.new`):
  - Its names are unique, each `out_of` is above 0, and no other number is negative.
  - No minimum is above 100% or above its own category's cap. No card ever holds such a minimum.
  - A category that drops has children of equal weight.
  - A category that counts by points holds only items. If it drops, they're all out of the same amount,
    unless it drops all but one or all their weights are 0.
- A new card holds just what was described, with every item pending. An item can earn from 0 to
  exactly `out_of` plus `bonus`.
- A mark is accepted exactly when the item exists and can earn it. It's stored as given, and changes
  no other mark. A refused one changes nothing (`Scorecard.mark`).

### Results
`Scorecard.results` claims to follow the rules in parts/rules.stet and parts/line_rules.stet. The other
functions that are named from here on are in guarantees/, unless they're calls of a `Scorecard`.

- Of its children that count, a category drops as many of the lowest as it's told to, but always keeps
  one. Of two that tie, it drops the later.
- Nothing is rounded: an item's score is exactly its points over `out_of`, and a category's is the exact
  weighted mean of the children that it keeps, held to its cap.
- A category that counts by points instead scores exactly the points earned over the points possible on
  the items that it keeps, held to its cap. Each item's weight multiplies its part of both totals. If no
  points are possible, the category has no score (`points_are_totaled`).
- Every item and category has one line, in the order described, with its score and depth. It's flagged
  as dropped exactly when its own category dropped it, and as capped exactly when its cap lowered it.
- An item or category misses its minimum exactly when it has a score below it, even if it's dropped. That
  never happens with a score of 100% or more, or with one that its own cap has lowered
  (`top_scores_meet_minimums`).
- A kept child's effective weight is its parent's, times its share of the kept children's weights, or of
  the points possible in a category that counts by points. Any other child's is 0. None is negative, and
  the items' add up to 1, or to 0 if there's no final score (`weights_add_up`).
- `points_needed` is the lowest whole score that the item can earn which reaches the target and misses no
  minimum, with the other pending items as `others` says. Every higher one does too. If it's none, no
  whole score does (`Scorecard.points_needed`).

### What a plan asks
`Scorecard.plan` claims to follow the rules in parts/plan_rules.stet.

- There's a plan exactly when the most on every pending item reaches the target and misses no minimum.
  So there's one whenever some scores on those items would do that (`plan_exists_if_scores_reach`).
- Scoring at least its share on every pending item reaches the target and misses no minimum
  (`shares_are_enough`).
- No lower level would do. Each minimum's level is the lowest that meets it, once the minimums inside it
  are met by their own levels. In the same way, the plan's level is the lowest that reaches both the
  target and any minimum on the whole card.
- The plan lists just the pending items. An item's share is the highest of the plan's level and the levels
  of the minimums on or above it, held to the most that it can earn. But no level passes down into a child
  whose weight is 0.
- An item's points are its share rounded up to a whole number of points, or the most that it can earn if
  that's less. They're never below its share.

### One card against another
- Raising an item's points lowers no category's score, and misses no minimum that was met
  (`raising_never_lowers`).
- An excused item gives the same final score, missed minimums, passes, other lines, range and points
  needed as one that was never listed (`excused_is_as_if_unlisted`, and the three that follow it). But a
  category that drops can still be refused for that item's weight or size. For the points needed, the
  proof supposes that neither card panics on the other's answer.
- However the pending items are scored or excused, any final score lies within the range. It then
  misses every minimum that was reported lost, and none that wasn't at risk (`outcome_is_in_range`).
  That the range's best score isn't too high is only tested.
- Scoring 0 on every pending item gives the range's worst score, and misses every minimum at risk
  (`worst_can_happen`). Once nothing is pending, the worst and the best are the same
  (`finished_range_is_closed`).
- With `others: :zero`, earning the points needed misses no minimum, and any final score is at least
  the target, however the other pending items are scored or excused (`needed_points_are_safe`). If all
  that counts is excused, there's no final score, and no target is reached.

## What's checked at run time
The proofs rely on two facts about Stet's libraries that are checked on every call: a sort puts its
list in order and keeps the order of ties, and a gcd divides both numbers. The proofs about plans also
rely on a check that no item is listed twice.

## What's only tested
No proof covers the rules in this section. To run their tests, use `stet test --scripts` in this folder.

### Answers
- The range's best score can really be had while items are pending, and every minimum that can't be met
  is reported lost.
- A list of minimums names each one once, in the order described. The proofs cover which are in it.
- The items' scores times their effective weights add up to the final score, unless a cap lowers it.
- A `Problem` has the right name and reason, even if several reasons apply.
- The default arguments are those in the table of calls.

### Making a plan
- The search for a plan's levels ends, and never panics.
- A plan lists its items in the order described, names the right minimum for each that's lifted, and
  gives the final score that its points earn.
- An excused item gives the same plan as one that was never listed.
- Raising a score raises no share.
- With one item pending, a plan's points are the points needed, wherever those have an answer.

### Fractions
- Fractions are parsed and printed correctly.
- Fractions of equal value, such as `percent(50)` and `ratio(1, 2)`, are `==`. The proved rules rely on
  that wherever weights or sizes have to be equal, and for the two cards in the rule about an excused
  item. Scores are compared without it.

### Programs that use the package
- A program that imports the package can be released. test/release.sh releases the three examples above
  and a program that makes every call. It checks that they print what's shown, and that none of their
  proofs only just passes.
- The demo says "out of reach" only when no scores reach the target.

### Large cards
- A native build handles 100,000 items or 10,000 levels, which test/large.stet runs.
- Large cards with long fractions take seconds, which test/results_range_needed_speed.stet and
  test/plan_speed.stet check.
- `range` takes at most three times as long as the results at `:zero` and at `:maximum` together, which
  test/range_speed.stet checks on wide cards.

## Size
The times, memory and JavaScript depths in this section were measured by hand.

There are no built-in limits. `results` takes about 0.3 ms for 100 items and 0.5 s for 100,000, and
`points_needed` calls it about once for each binary digit of the item's points.

Each new denominator makes the exact scores longer. These are the times for one category, with half its
items pending.

| Card | `results` | `range` |
|-|-|-|
| 100,000 items out of up to ten million, with or without bonus points | 0.4 to 0.8 s | 0.8 to 1 s |
| The same, counted by points | 0.4 to 0.6 s | 0.7 s |
| 20,000 items whose weights have different denominators, up to 20,000 | 0.8 s | 0.2 s |
| The same with denominators of up to ten million | 4 s, and 1 GB | 0.5 s |

Weights with many different denominators make every effective weight long, which whole weights avoid. In
a category that counts by points, the denominators of each `out_of` count as the weights' do. If those are
whole, its scores stay short, and `plan` takes 3 s for 100,000 items with no bonus points.

These are the times for `plan`, with half the items pending and a cap and a minimum on every category.
Unless a row says otherwise, most items have bonus points, and many have a minimum.

| Card | Time |
|-|-|
| 100 items, in categories of 10 with drops | 5 ms |
| 10,000 items out of up to ten million, in categories of 10, 100 or 10,000 with drops | 0.5 to 1.2 s |
| 100,000 such items, in categories of 10 with drops | 12 s, and 2 GB |
| 100,000 such items in one category, with no drops, cap or minimums | 15 to 35 s, and up to 5.2 GB |
| 10,000 such items, whose weights have many different denominators | 8 s |
| 10,000 items out of up to 100, nested 1,000 deep | 2 to 4 s |
| The same nested 10,000 deep, with no bonus points or minimums on the items | 4 to 8 s |
| The same nested 10,000 deep, with them | 20 to 40 s, and 1.6 GB |

Nesting uses the stack, so limit the depth of trees from untrusted input. In a native build, 10,000 levels
work and 100,000 panic. In a JavaScript build run by Node, 1,000 levels work and 10,000 panic. Between those
it depends on the card: a plain chain of 3,000 works, but with a minimum at each level, `plan` panics at 1,500.
