# Notes

A box is a legend or an inset.

## Rules that must always hold
1. A mark that I declare essential is never covered. That goes for every box, inside or outside, wherever it slides, on the plot as it's finally drawn.
2. On that plot, each box's list of hidden marks is exactly those that it touches, including background.
3. If any tested position inside the plot is completely clear, even of background, the legend hides nothing. With several boxes, that's about the positions that are the gap apart from the earlier boxes when a box chooses.
4. A box inside the plot lies wholly within it, and all the boxes together hide no more than I said I'd tolerate.
5. A box outside is clear of what's left of the plot. The margin is just what the plot lost, and is never more than the share that I allowed.
6. Every entry gets its measured size inside the legend, and no two entries overlap.
7. Outside, no side and shape that fits, and has a usual position or a stop that spares the essential marks, costs less than the one chosen. If there is any such, I never get `NoRoom`. With several boxes, that's about the rows that are tried.
8. Any two boxes that are placed together are the gap apart, so they never touch.
9. A list of one box gets the answer that the box gets alone.
10. A call never fails only because a box was outside last time, and several boxes never fail only because of where they were.
11. What's past the frame adds nothing to a line's hidden length.
12. On a plot that doesn't change, boxes that are given their last positions settle, and then stay. There are two exceptions. If all three tries fail, the call fails, even for boxes that were passed back. And rule 3 outranks this one, so boxes go on flipping if they could only stop by breaking it.
13. A program that uses any of the calls can be released with nothing but what adding the package gives it.

## Other rules that a user would notice
- Sharing only an edge or a corner counts as touching.
- A line of one point is a dot. A line or an area with no points is never touched.
- An area has one outline. To give it a hole, run a slit to the hole and go round it the other way. The slit counts as part of the area.
- The plot's weight leaves out essential marks, and those that don't touch the plot.
- A stretch of a line is hidden if its center is within half the line's width of the box, both across and down.
- A disc or an area that has no area in the plot counts in full if it's touched.
- Among equally good positions, the earlier shape wins, and then top right, top left, bottom right and bottom left.
- The previous box is kept for as long as it fits and touches only background, unless that breaks rule 3.
- When rule 3 moves a box off the background, it chooses among the completely clear positions by the usual preferences, and keeps no distance from the background.
- When every position touches more than background, what a position hides counts 30% less at the previous box, 20% less if it keeps a corner of that box, and 10% less in a corner of the plot.
- A legend that was outside comes back only when it would hide at most half the tolerance, or no longer has room outside, as when it would take more than `max_margin`.
- A box outside is at least one unit from the plot, even if `gap` is 0.
- Entries fill each column before the next, and sit at the top left of their cells. A number of columns that saves no row isn't tried.
- A box fits in what's left of the tolerance if the total so far, plus its share, is within the tolerance. They're added as floats in list order, so the reported total is never over, and shares of 0.1 and 0.2 just miss a tolerance of 0.3.
- A box's previous position inside is taken as it is, and isn't scaled when the plot shrinks.
- On a second or third try, a box that was outside gets no discount on its old side.
