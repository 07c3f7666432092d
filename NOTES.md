# Notes

## Open questions
- Should boxes that are passed back keep their layout when all three tries fail? They must settle and stay, but a third try that fails is the call's failure. Those clash if the boxes only had room because of where they were before, and have none with no previous positions. Then one call succeeds, and the next fails on the same plot. The failure wins, since it was asked for in so many words. The last test in tests/settling.tests has a case, and about one tight random plot in 15,000 is like it.
- Should rule 3 give way to rule 16? They'd clash if every layout that boxes flip between has one hiding a mark when a position in line with it is clear, and moving there leaves another with no room, even with none coming back inside. There rule 3 wins, so the boxes would go on flipping. No such plot has been found.

## Rules that must always hold
1. A mark that I declare essential is never covered.
2. The list of hidden marks is exactly those that the legend touches.
3. If any tested position inside the plot is completely clear, the legend hides nothing.
4. A legend inside the plot lies wholly within it, and hides no more than I said I'd tolerate.
5. A legend outside is clear of what's left of the plot, and the margin is just what the plot lost.
6. Every entry gets its measured size inside the legend, and no two entries overlap.
7. The plot never gives up more than the share that I allowed.
8. Outside, no side and shape that fits, and has a usual position or a stop that spares the essential marks, costs less than the one chosen. If there is any such, I never get `NoRoom`.
9. Wherever the legend slides, it covers no essential mark, and lists exactly the marks that it touches.
10. Any two boxes that are placed together are the gap apart, so they never touch.
11. On the plot as finally drawn, no box covers an essential mark, each lists exactly the marks that it touches, and together they hide no more than I tolerate.
12. A list of one box gets the answer that the box gets alone.
13. Background that a box touches is listed, like any other mark.
14. A call never fails only because a box was outside last time, and several boxes never fail only because of where they were.
15. What's past the frame adds nothing to a line's hidden length.
16. On a plot that doesn't change, boxes that are given their last positions settle, and then stay.
17. A program that uses any of the calls can be released with nothing but what adding the package gives it.

Rule 3 counts background, so a position that touches a grid line isn't completely clear. With several boxes, it's about the positions that are the gap apart from the earlier boxes when a box chooses, and rule 8 is about the rows that are tried.

## Other rules that a user would notice
- Marks aren't clipped to the plot unless the caller sets `is_clipped`. Without it, an essential line that runs far off the plot can cause `NoRoom`.
- The default tolerance is 2% of the plot's weight.
- A disc or an area is measured by its area within the plot. A line is measured by its length within the plot, and a stretch of that is hidden if its center is within half the line's width of the legend, both across and down. Doubt counts as hidden, so an outline that crosses itself may be measured high.
- The search may give up on the inside once the map's best `weighings` positions, the corners and the previous box all hide too much, even if another position is tolerable.
- With no room inside or outside, the call fails with `NoRoom`. It never goes over the tolerance or `max_margin` instead.
- Sharing only an edge or a corner counts as touching.
- A mark of weight 0 is background. Inside, a box takes the position and shape that it would take without it, unless that breaks rule 3. Then it chooses among the completely clear positions by the same preferences, and keeps no distance from the background.
- Outside, background counts like any other mark that isn't essential, so at equal cost a position that misses it wins.
- The plot's weight leaves out essential marks, and those that don't touch the plot. What's past the frame weighs nothing, so a legend outside has a hidden share of 0 even if it lists marks.
- A mark with no area in the plot, or a line with no length there, counts in full if it's touched. Any other line that's only touched where it runs past the frame is listed, and adds nothing to the share.
- A line of one point is a dot. A line or an area with no points is never touched.
- An area has one outline. To give it a hole, run a slit to the hole and go round it the other way. The slit counts as part of the area.
- Among equally good positions, the earlier shape wins, and then top right, top left, bottom right and bottom left.
- A clear position that's more than half of `gap` from every mark but the background beats one that only just misses. The previous box is kept for as long as it fits and touches only background, unless that breaks rule 3.
- When every position touches more than background, what a position hides counts 30% less at the previous box, 20% less if it keeps a corner of that box, and 10% less in a corner of the plot.
- A legend that was outside comes back only when it would hide at most half the tolerance, or no longer has room outside, as when it would take more than `max_margin`. One of several boxes may also come back on a later try.
- A legend outside is no longer than its side, and is at least one unit from the plot even if `gap` is 0. It lines up with the plot's top, or is centered above or below it, unless an essential mark makes it slide.
- Entries fill each column before the next, and sit at the top left of their cells. A number of columns that saves no row isn't tried.
- A box fits in what's left of the tolerance if the total so far, plus its share, is within the tolerance. They're added as floats in list order, so the reported total is never over, and shares of 0.1 and 0.2 just miss a tolerance of 0.3.
- A box's previous position inside is taken as it is, and isn't scaled when the plot shrinks.
- If several boxes find no room, and any was outside last time, they're placed once more as if those had no previous position, so their old side costs no less. Previous positions inside still count. If two or more boxes still find no room, a third try places them as if none had a previous position, so it doesn't test those positions. The last try's answer or failure is the call's, and a call that succeeds isn't tried again.
