# Notes

## Open questions
None yet.

## Rules that must always hold
1. While clock speeds stay constant, the sample that a workstation was really recording when a
   marker was placed lies within the range that I'm given for it.
2. Another valid exchange never widens a range.
3. Readings from before a counter reset are never fitted together with readings from after it.
4. A range between two neighbors is no wider than their exchanges force it to be.
5. When the exchanges don't bound a position, or contradict each other, I'm told so, and I'm never
   given a guess.
