# Reviews

## 2027-01-08, of 97eca68
**No bug was found.** The package was tried from a separate program that imports it.

- 40,000 random cards were compared with an independent model in exact fractions. They had counting by
  points, drops, ties, caps, bonuses, minimums, weights of 0, empty categories and fractional sizes.
  Every line, missed minimum, points needed and plan agreed, down to `lifted_by` and the order of lists.
  With up to five items pending, so did the range, against every mix of 0, the most and an excusal.
- 100,000 pairs of fractions of up to several hundred bits were added, subtracted, multiplied, divided and
  compared, and as many were printed, in all seven rounding modes. Odd text was given to `parse`.
- Both of README.md's examples, odd names, the extreme Ints, refused marks, the order of refusals, and
  one list of items used in several categories.
- Cards of 100,000 items by points (all tied, keeping one, in cents, and dropping a third), and cards that
  drop at each of 10,000 levels. The slowest call was a `plan`, at 10 s.

### For the owner to decide
These all follow README.md or NOTES.md, but could hurt a user. The likeliest comes first.

1. **Homework of mixed sizes can't drop its lowest.** By points, items out of 10, 20 and 50 with one drop
   are refused as `unequal_out_of`, though the ticket says that such a category can drop "like any other".
   The first two alone are accepted, so a working description fails when a third is added. The owner
   has since settled that it stays refused, and NOTES.md gives the reason.
2. **The best score can need the final exam to be excused.** With a quiz of weight 10 at 15 out of 10, and
   a pending exam of weight 90, the range is 15% to 150%. Full marks on the exam give 105%, and there's
   no plan for 110%. Nothing in the range says that it counted on an excusal.
3. **`points_needed` gives the same none for "out of reach" and for other causes.** With two pending items
   out of 100, and a minimum of 50% on the second, the first has no answer for 40%, though 30 and 50 points
   reach it. An item out of 7.5 has none for 100%. demo/main.stet prints any none as "out of reach", and
   callers may copy that. `plan` answers both cases.
4. **A dropped item still fails its minimum.** Three quizzes with a minimum of 50% each and one drop, at
   10, 10 and 0 out of 10, score 100% and reach no target.
5. **An item that doesn't count can get a category refused.** Three equal quizzes with one drop are refused
   as `unequal_weights` once a practice item of weight 0 joins them. An item of another weight or size does
   the same even if it's to be excused, since marks come after the description.
6. **A minimum that full marks can't meet is accepted, and isn't called lost.** A category with a minimum of
   60%, whose only child is capped at 50% and holds one pending item, has no plan for any target. The range
   only calls that minimum at risk.
7. **An item of pure extra credit can't be described.** One out of 0 with a bonus of 5 is refused, and a
   weight of 0 would leave its points out. It has to be entered as another item's bonus.

## 2027-01-08, of 6a84ce3
**Two bugs were found,** and no wrong answer. This review looked where the one above didn't.

### 1. A program that calls `plan` can't be released
- **Input:** run `stet new app tool`, and in app, `stet add PATH/TO/THIS/FOLDER local/scorecard`. Empty src/,
  remove test/, and save README.md's first example as src/main.stet. Run `stet check --fix` and `stet release`.
- **Right answer:** a release in out/. SPEC.md asks for a package that other programs import, and these are
  README.md's own steps. With the package as it was before counting by points (be0659c), they give one.
- **What it did,** on Stet 55: it exited with 1 and built nothing, even with `--fresh --thorough`.

  ```
  release: FAILED: the claim at deps/local.scorecard/mean.stet:51 isn't proved.
  ... The search reached its limit at proofs/bounds.stet:339.
    It couldn't prove `lines.kept.count_of(true) == 1` (proofs/bounds.stet:295).
  ```

  Another project that calls `plan` failed in the same way. The example releases once its `plan` block is
  removed, and so does README.md's second one. `stet run`, `stet build` and `stet prove deps` all pass in the
  caller, as does `stet release` in the package itself, so a user only finds out when they come to ship.

### 2. `range` takes minutes on a card for which README.md gives 10 s
- **Input:** one category of 20,000 items out of 100. Item i, from 0, has `weight: ratio(1, 1_000_000 + i)`,
  as when each is weighted by the inverse of its size. Each even one scores `50 + i % 41`, and the rest are
  pending. Call `range()`.
- **Right answer:** 35.0% to 85.0%, in seconds. README.md says that with 20,000 items whose weights have many
  different denominators, half of them pending, "`results` takes about 1 s and `range` 10 s". On this card,
  `results(:zero)` and `results(:maximum)` give exactly the same two ends in 7 s together.
- **What it did:** it gave the right range after 160 s, in a release build. In a plain build, 5,000 such items
  took 5 s, 10,000 took 30 s and 20,000 took 172 s. With denominators drawn at random up to ten million,
  `results` took the promised 1 s, and `range` 213 s. With denominators from 1 to 20,000 it took 11 s, and
  with whole weights 0.1 s, so few users will meet this.

### What else was tried
- 4,000 cards of up to 80 items, against a new exact model that works out each score's whole curve. They had
  many ties, scores within 2^-300 of a tie, sizes and weights from 10^-40 to 10^40, and minimums that only
  the most can meet. Every line agreed, as did 50,000 plans whose targets were mostly at a bend or 10^-60
  to either side. So did 1,878 ranges with up to nine items pending, for the best score and lost minimums too.
- 10,000 marks changed, excused or taken back on cards in use, with the results and a plan checked after each.
- Arithmetic on 40,000 pairs of fractions of up to 16,000 bits, built from all-ones words, near powers of
  two and ten, and Fibonacci numbers.
- Four tasks working from one card, and a JavaScript build, whose answers matched the native ones.
- Times for binary trees, chains with rising or falling minimums, and weights with 17 decimal places.
  With 20,000 items or 1,000 levels, no call on those took over 8 s.

### For the owner to decide
The seven points above still stand. These go beyond the sizes that README.md gives, and break no promise.

8. **One wide category costs more than README.md's largest card.** With 100,000 items out of up to ten
   million in one category, half of them pending and most with bonus points, `plan` took 30 s and `range`
   28 s, and the program used 4.8 GB. The largest figure in README.md is 2 GB.
9. **A JavaScript build nests less deeply.** 1,000 levels worked, and 3,000 panicked. README.md only gives
   the native limit.
