# Notes

## Rules that must always hold
1. Raising an item's score never lowers the score of any category above it.
2. An excused item gives the same result as one that was never listed. That covers the scores, the
   missed minimums, the other lines, the range, the points needed and the plan.
3. However the pending items turn out, the final score lies within the reported range.
4. Nothing is rounded before display.
5. The points that I'm told I need on one item do reach my target, and no lower whole score does.
6. The effective weights of the items add up to the whole.
7. Full marks are never refused, whatever an item is out of.
8. No card ever holds a minimum above 100%, or above the cap of its own category.
9. If I score at least my share on every pending item of a plan, I reach the target and miss no
   minimum. The plan's points are at least that, and can all be earned.
10. No lower level would do, for a plan or for any minimum, and I'm never told that there's no plan
    when some scores would reach my target.
11. Raising a score that I already have never raises a share.
12. Before its cap, a category that counts by points scores exactly the points earned over the points
    possible on the items that it keeps, with their weights applied.
13. A program that imports the package can be released, whichever of its calls it makes.

## Other rules
- A category never drops its last child, however many it's told to drop.
- Children are dropped by score and not by points, and of two that tie, the later one goes. A child
  that's dropped can be a category.
- Only the child that a category drops is flagged as dropped, and not what's inside it. A child with
  no score or a weight of 0 uses up no drop, and is never flagged.
- A category that drops is refused unless all its children have equal weights.
- If it also counts by points, it's refused as `unequal_out_of` unless its items are all out of the
  same amount, since dropping the lowest score would break rule 1. With one drop, 36 of 90, 5 of 10 and
  10 of 10 make 75%. Raise the 36 to 54, and the 5 is dropped in its place, which makes 64%. They may
  differ if their weights are 0, or if it drops all but one of those listed, since rule 1 is safe then.
- A category that counts by points and is given a category is refused as `category_among_points`, even
  if that child is empty or has a weight of 0. Any other reason that `category` has comes first.
- A category in which nothing counts has no score and no minimum to meet, and its weight goes to its
  siblings.
- A minimum above 100% is refused even if bonus points could reach it, since a bonus is never
  required. That limit and the cap's are exact, and apply at a weight of 0 and to an empty category.
- A minimum that's above both 100% and its cap is refused as `minimum_above_full_marks`. If `item` or
  `category` has any other reason to refuse, apart from `category_among_points`, it gives that one.
- A minimum applies after the cap, and still applies to what's dropped or has a weight of 0.
- A cap changes no effective weight. Everything inside a dropped category has an effective weight of
  0. The weights follow the drops, so they depend on how pending items are treated.
- Bonus points can take any score over 100%, unless a cap stops them. Negative points are refused.
- A pending item may turn out excused. With a cap or bonus points that can beat full marks, and then
  the range's best score assumes the excusal.
- The range's best score and its lost minimums are worked out separately. If a pending item or
  category can only escape its minimum by being excused, the two may need different outcomes.
- Names are compared exactly, so case and spaces matter.
- A plan's levels and shares are exact. Each item's points are rounded up by themselves, so with
  several items pending, fewer points on one of them may still reach the target.
- A level reaches an item that would then be dropped, but passes into no child whose weight is 0. A
  minimum on such a child, or on one that's dropped, still lifts the items at or below it.
- A minimum on the top of the card lifts nothing. It takes the target's place if it's higher.
- An item is lifted only if its share is higher than the plan's level alone would make it. It's lifted
  by the minimum with the highest level that reaches it, and by the innermost of equals.
- With nothing pending, a card that reaches the target has a plan with a level of 0 and no items.
- With one item pending, a plan's points equal the points needed, wherever those have an answer.
