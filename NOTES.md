# Notes

## Open questions about the spec
- **What does a missed minimum do?** Here it fails the scorecard and leaves every score as it is. The
  results name it, and no target counts as reached while it's missed. It could have zeroed the
  category instead.
- **Can a pending item "turn out" excused?** Here it can, so the range covers that too. With a cap or
  bonus points, being excused can beat full marks, and then the best result assumes the excusal.
- **What should the points needed assume of the other pending items?** By default they score 0, so the
  answer is safe. But while an exam with a minimum is pending, every other item's answer is none, even
  for a target of 10%. Their own minimums could be assumed met instead.
- **Do full marks count as a whole score?** Here they don't if they're fractional. An item out of 7.5
  gets none for a target of 95%, though 7.5 reaches it. The answer could be 7.5 instead.
- **Should a minimum that can't be met be refused?** Here it's accepted, as with `whole(40)` for
  `percent(40)`, or a minimum above its category's cap. While an excusal could still avoid it, the range
  calls it at risk and not lost, and the best score may be one that misses it.
- **Should depth be limited?** Here it isn't, and a tree of 100,000 levels panics. A limit would make
  that a `Problem`, but the spec gives none.

## Rules that must always hold
1. Raising an item's score never lowers the score of any category above it.
2. An excused item gives the same result as one that was never listed. That covers the scores, the
   missed minimums, the other lines, the range and the points needed.
3. However the pending items turn out, the final score lies within the reported range.
4. Nothing is rounded before display.
5. The points that I'm told I need do reach my target, and no lower whole score does.
6. The effective weights of the items add up to the whole.
7. Full marks are never refused, whatever an item is out of.

## Other rules
- A category never drops its last child, however many it's told to drop.
- Children are dropped by score and not by points, and of two that tie, the later one goes. A child
  that's dropped can be a category.
- Only the child that a category drops is flagged as dropped, and not what's inside it. A child with
  no score or a weight of 0 uses up no drop, and is never flagged.
- A category that drops is refused unless all its children have equal weights.
- A category in which nothing counts has no score and no minimum to meet, and its weight goes to its
  siblings.
- A minimum applies after the cap, and still applies to what's dropped or has a weight of 0.
- A cap changes no effective weight. Everything inside a dropped category has an effective weight of
  0. The weights follow the drops, so they depend on how pending items are treated.
- Bonus points can take any score over 100%, unless a cap stops them. Negative points are refused.
- The range's best score and its lost minimums are worked out separately. If a pending item or
  category can only escape its minimum by being excused, the two may need different outcomes.
- Names are compared exactly, so case and spaces matter.
