# Notes

## Rules that must always hold
1. Raising an item's score never lowers the score of any category above it.
2. An excused item gives the same result as one that was never listed. That covers the scores, the
   missed minimums, the other lines, the range, the points needed and the plan.
3. However the pending items turn out, the final score lies within the reported range.
4. Nothing is rounded before display.
5. The points that I'm told I need on one item do reach my target, and no lower whole score does.
6. The effective weights of the items add up to the whole.
7. Full marks are never refused, whatever an item is out of.
8. No card ever holds a minimum above 100%, or above the cap of its own category.
9. If I score at least my share on every pending item of a plan, I reach the target and miss no
   minimum. The plan's points are at least that, and can all be earned.
10. No lower level would do, for a plan or for any minimum, and I'm never told that there's no plan
    when some scores would reach my target.
11. Raising a score that I already have never raises a share.
12. Before its cap, a category that counts by points scores exactly the points earned over the points
    possible on the items that it keeps, with their weights applied.
13. A program that imports the package can be released, whichever of its calls it makes.

## Other rules
- Children are dropped by score and not by points. A child that's dropped can be a category.
- If there are several reasons to refuse a description, the first of these is given:
  - For an item, they're `out_of_not_positive`, `negative_bonus`, `negative_weight`, `negative_minimum`
    and `minimum_above_full_marks`.
  - For a category, they're `negative_drop_count`, `negative_cap`, `unequal_weights`, `unequal_out_of`,
    `negative_weight`, `negative_minimum`, `minimum_above_full_marks`, `minimum_above_cap` and
    `category_among_points`.
- Names are compared exactly, so case and spaces matter.
- A category in which nothing counts has no score and no minimum to meet, and its weight goes to its
  siblings.
- A cap changes no effective weight. The weights follow the drops, so they depend on how pending items
  are treated.
- The range's best score and its lost minimums are worked out separately. If a pending item or
  category can only escape its minimum by being excused, the two may need different outcomes.
- A plan rounds up each item's points by themselves, so with several items pending, fewer points on one
  of them may still reach the target.
- An item is lifted only if its share is higher than the plan's level alone would make it, so a minimum
  on the top of the card lifts nothing. It's lifted by the minimum with the highest level that reaches
  it, and by the innermost of equals.
- With nothing pending, a card that reaches the target has a plan with a level of 0 and no items.
