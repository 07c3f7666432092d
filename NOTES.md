# Notes

## Rules that must always hold
1. A mark that I declare essential is never covered.
2. The list of hidden marks is exactly those that the legend touches.
3. If any tested position inside the plot is completely clear, the legend hides nothing.
4. A legend inside the plot lies wholly within it, and hides no more than I said I'd tolerate.
5. A legend outside is clear of what's left of the plot, and the margin is just what the plot lost.
6. Every entry gets its measured size inside the legend, and no two entries overlap.
