# Reviews

## 2027-01-08, at 03aee9c

Boxes are (left, top, right, bottom). The plot is (0, 0, 640, 400), the options are the defaults, and a legend has four entries of 100 by 14, unless a case says otherwise.

### What I tried
All of it was through a separate program that added the package.
- 252,000 generated plots with one to three boxes, passing each answer back as the previous positions. One never settled (below). 724 changed their layout before settling, and none failed after it had succeeded.
- 1,200 bubble, bar, line and heat plots, each also with a fine grid, with the marks reversed, and with unlimited `weighings`. Neither the grid nor the order moved a box inside, and none went outside needlessly.
- The shares of 3,000 discs, lines and polygons, and of long noisy areas, against my own model. None was low.
- No shapes, a plot of no size, the largest coordinates and weights, README.md's examples and the demo.
- A million tiles, bars or segments, which took under 4 s each. The slowest was a fan of 200,000 lines from one corner: 16 s for 8 entries, and 23 s for 40.

### Bug: on a plot that never changes, `place_all` can flip between two layouts forever
**Input.** There are two essential lines of width 2, with points at x = 0, 160, 320, 480 and 640. The first has y = 350, 40, 140, 120, 250, and the second has y = 40, 180, 160, 190, 160. The items are insets of 190 by 150, 250 by 140 and 120 by 160, with no previous positions at first. After each call, set each item's `previous` to its `placement.position()`, as README.md's example does.

**Right answer.** The layout stays put, or at least settles. Nothing has changed, the first answer hides nothing, and README.md says to pass the previous position "so that it doesn't jump about".

**What it did.** It alternated, and was still doing so after 100 calls. Every box moves, and the plot changes size, on every frame.

| Calls | Plot | Box 0 | Box 1 | Box 2 |
|-|-|-|-|-|
| 1st, 3rd, … | (0, 0, 512, 400) | (304, 242, 494, 392), inside | (42, 252, 292, 392), inside | (520, 0, 640, 160), right |
| 2nd, 4th, … | (0, 168, 640, 400) | (32, 10, 222, 160), top | (230, 20, 480, 160), top | (488, 0, 608, 160), top |

It's rare, and neither answer breaks a proved rule by itself.

### For the owner to decide
README.md or NOTES.md allows each of these, but it could hurt a user.
1. **A coarse grid still pushes a legend against the data.** With a rectangle (0, 89, 640, 400) of weight 5, a legend is at (408, 8, 632, 52). Add grid lines of width 1 and weight 0, every 160 across and 100 down, and it's at (520, 8, 632, 88), one unit from the data. That's what the last ticket asked to stop, and it's the open question in NOTES.md.
2. **An area that crosses itself can be weighed 80 times too high.** Take a wave filled to its baseline: 65 points at x = 0, 10, …, 640, with y = 20 and 380 in turn, and then (640, 200) and (0, 200). A box at (520, 8, 632, 88) hides 1.2% of it, but its share is reported as 1. So a legend goes outside, although that corner is tolerable. With 33 points, 20 apart, the share is right.
3. **A previous position inside can make `place_all` fail on an empty plot.** Insets of 112 by 80 and 320 by 200 both fit inside. If the first was dragged to (264, 160, 376, 240), the call fails, and names box 1.
4. **A legend outside can cover all of a heavy mark at a tolerance of 0.** A rectangle of weight 1000 fills the plot, and a label (650, 10, 720, 24) has weight 1,000,000. Only the right is allowed, with 130 spare. The legend is at (648, 0, 760, 80), and lists the label with a share of 0, although the rest of that side is empty.
5. **A box can be left outside although the final plot has a clear place for it.** Three lines of weight 1, otherwise as in the bug, have y = 90, 40, 130, 400, 160; 160, 270, 360, 350, 50; and 20, 30, 380, 290, 30. Insets of 70 by 200 and 220 by 120 both go outside. Pass that answer back, and the first moves to (262, 8, 332, 208) in the same plot, and hides nothing.
6. **The search can miss a tolerable position.** Four rectangles span the plot's width, from y = 0 to 150 (weight 10), 180 to 180 (1), 215 to 300 (4) and 300 to 400 (7). An inset of 96 by 56 goes outside. With 5,000 `weighings`, it's at (536, 182, 632, 238), and hides 0.7%.
