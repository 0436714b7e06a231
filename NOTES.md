# Notes

## Open questions about the spec
- **What does a missed minimum do?** Here it fails the scorecard and leaves every score as it is. The
  results name it, and no target counts as reached while it's missed. It could have zeroed the
  category instead.
- **Can a pending item "turn out" excused?** Here it can, so the range covers that too. With a cap or
  bonus points, being excused can beat full marks, and then the best result assumes the excusal.

## Rules that must always hold
1. Raising an item's score never lowers the score of any category above it.
2. An excused item gives the same result as one that was never listed.
3. However the pending items turn out, the final score lies within the reported range.
4. Nothing is rounded before display.
5. The points that I'm told I need do reach my target, and no lower whole score does.
6. The effective weights of the items add up to the whole.
