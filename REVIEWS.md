# Reviews

## 2027-01-08, of 97eca68
**No bug was found.** The package was tried from a separate program that imports it.

- 40,000 random cards were compared with an independent model in exact fractions. They had counting by
  points, drops, ties, caps, bonuses, minimums, weights of 0, empty categories and fractional sizes.
  Every line, missed minimum, points needed and plan agreed, down to `lifted_by` and the order of lists.
  With up to five items pending, so did the range, against every mix of 0, the most and an excusal.
- 100,000 pairs of fractions of up to several hundred bits were added, subtracted, multiplied, divided and
  compared, and as many were printed, in all seven rounding modes. Odd text was given to `parse`.
- Both of README.md's examples, odd names, the extreme Ints, refused marks, the order of refusals, and
  one list of items used in several categories.
- Cards of 100,000 items by points (all tied, keeping one, in cents, and dropping a third), and cards that
  drop at each of 10,000 levels. The slowest call was a `plan`, at 10 s.

### For the owner to decide
These all follow README.md or NOTES.md, but could hurt a user. The likeliest comes first.

1. **Homework of mixed sizes can't drop its lowest.** By points, items out of 10, 20 and 50 with one drop
   are refused as `unequal_out_of`, though the ticket says that such a category can drop "like any other".
   The first two alone are accepted, so a working description fails when a third is added. This is the
   open question in NOTES.md.
2. **The best score can need the final exam to be excused.** With a quiz of weight 10 at 15 out of 10, and
   a pending exam of weight 90, the range is 15% to 150%. Full marks on the exam give 105%, and there's
   no plan for 110%. Nothing in the range says that it counted on an excusal.
3. **`points_needed` gives the same none for "out of reach" and for other causes.** With two pending items
   out of 100, and a minimum of 50% on the second, the first has no answer for 40%, though 30 and 50 points
   reach it. An item out of 7.5 has none for 100%. demo/main.stet prints any none as "out of reach", and
   callers may copy that. `plan` answers both cases.
4. **A dropped item still fails its minimum.** Three quizzes with a minimum of 50% each and one drop, at
   10, 10 and 0 out of 10, score 100% and reach no target.
5. **An item that doesn't count can get a category refused.** Three equal quizzes with one drop are refused
   as `unequal_weights` once a practice item of weight 0 joins them. An item of another weight or size does
   the same even if it's to be excused, since marks come after the description.
6. **A minimum that full marks can't meet is accepted, and isn't called lost.** A category with a minimum of
   60%, whose only child is capped at 50% and holds one pending item, has no plan for any target. The range
   only calls that minimum at risk.
7. **An item of pure extra credit can't be described.** One out of 0 with a bonus of 5 is refused, and a
   weight of 0 would leave its points out. It has to be entered as another item's bonus.
