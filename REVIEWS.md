# Reviews

## 2027-01-08, at 03aee9c

Boxes are (left, top, right, bottom). The plot is (0, 0, 640, 400), the options are the defaults, and a legend has four entries of 100 by 14, unless a case says otherwise.

### What I tried
All of it was through a separate program that added the package.
- 252,000 generated plots with one to three boxes, passing each answer back as the previous positions. One never settled (below). 724 changed their layout before settling, and none failed after it had succeeded.
- 1,200 bubble, bar, line and heat plots, each also with a fine grid, with the marks reversed, and with unlimited `weighings`. Neither the grid nor the order moved a box inside, and none went outside needlessly.
- The shares of 3,000 discs, lines and polygons, and of long noisy areas, against my own model. None was low.
- No shapes, a plot of no size, the largest coordinates and weights, README.md's examples and the demo.
- A million tiles, bars or segments, which took under 4 s each. The slowest was a fan of 200,000 lines from one corner: 16 s for 8 entries, and 23 s for 40.

### Bug: on a plot that never changes, `place_all` can flip between two layouts forever
**Input.** There are two essential lines of width 2, with points at x = 0, 160, 320, 480 and 640. The first has y = 350, 40, 140, 120, 250, and the second has y = 40, 180, 160, 190, 160. The items are insets of 190 by 150, 250 by 140 and 120 by 160, with no previous positions at first. After each call, set each item's `previous` to its `placement.position()`, as README.md's example does.

**Right answer.** The layout stays put, or at least settles. Nothing has changed, the first answer hides nothing, and README.md says to pass the previous position "so that it doesn't jump about".

**What it did.** It alternated, and was still doing so after 100 calls. Every box moves, and the plot changes size, on every frame.

| Calls | Plot | Box 0 | Box 1 | Box 2 |
|-|-|-|-|-|
| 1st, 3rd, … | (0, 0, 512, 400) | (304, 242, 494, 392), inside | (42, 252, 292, 392), inside | (520, 0, 640, 160), right |
| 2nd, 4th, … | (0, 168, 640, 400) | (32, 10, 222, 160), top | (230, 20, 480, 160), top | (488, 0, 608, 160), top |

It's rare, and neither answer breaks a proved rule by itself.

### For the owner to decide
README.md or NOTES.md allows each of these, but it could hurt a user.
1. **A coarse grid still pushes a legend against the data.** With a rectangle (0, 89, 640, 400) of weight 5, a legend is at (408, 8, 632, 52). Add grid lines of width 1 and weight 0, every 160 across and 100 down, and it's at (520, 8, 632, 88), one unit from the data. That's what the last ticket asked to stop, and it's the open question in NOTES.md.
2. **An area that crosses itself can be weighed 80 times too high.** Take a wave filled to its baseline: 65 points at x = 0, 10, …, 640, with y = 20 and 380 in turn, and then (640, 200) and (0, 200). A box at (520, 8, 632, 88) hides 1.2% of it, but its share is reported as 1. So a legend goes outside, although that corner is tolerable. With 33 points, 20 apart, the share is right.
3. **A previous position inside can make `place_all` fail on an empty plot.** Insets of 112 by 80 and 320 by 200 both fit inside. If the first was dragged to (264, 160, 376, 240), the call fails, and names box 1.
4. **A legend outside can cover all of a heavy mark at a tolerance of 0.** A rectangle of weight 1000 fills the plot, and a label (650, 10, 720, 24) has weight 1,000,000. Only the right is allowed, with 130 spare. The legend is at (648, 0, 760, 80), and lists the label with a share of 0, although the rest of that side is empty.
5. **A box can be left outside although the final plot has a clear place for it.** Three lines of weight 1, otherwise as in the bug, have y = 90, 40, 130, 400, 160; 160, 270, 360, 350, 50; and 20, 30, 380, 290, 30. Insets of 70 by 200 and 220 by 120 both go outside. Pass that answer back, and the first moves to (262, 8, 332, 208) in the same plot, and hides nothing.
6. **The search can miss a tolerable position.** Four rectangles span the plot's width, from y = 0 to 150 (weight 10), 180 to 180 (1), 215 to 300 (4) and 300 to 400 (7). An inset of 96 by 56 goes outside. With 5,000 `weighings`, it's at (536, 182, 632, 238), and hides 0.7%.

## 2027-01-08, a second review, at 03c5232

The plot, the options and the legend are as above, unless a case says otherwise. No code has changed since the first review, so its findings still stand.

### What I tried
All of it was through separate programs that added the package.
- Building, proving and releasing such a program (bug 1).
- 4,000 generated plots with one to six boxes, titles, any sides, `axis`, `spare`, `is_clipped` and gaps from 0 to 11. I moved each plot with its marks, gave each mark twice, multiplied the weights by 1,000 and reversed each line and outline. None of that changed a layout. Every hidden list agreed with `Mark.touches` on marks that I scaled myself, including in the 1,172 plots with a box outside.
- Shares of exactly the tolerance and of half of it, shapes of equal area, an empty legend, a side given twice, and boxes dragged past the frame.
- The time for 100,000 large discs, stems, triangles and parallel coordinates, and for orbits, ribbons and noisy upright areas. Each took under 7 s. An unsorted line took far longer (bug 2).

### Bug 1: a program that places a legend can't be released
**Input.** Make a project with `stet new DIR tool`, remove its sample rules and tests, and add the package as README.md says. Put README.md's first example in src/main.stet, and run `stet release`.

**Right answer.** It's released. SPEC.md asks for "a package that other programs import", and `stet release` is how they ship.

**What it did.** It built nothing, and said:

```
deps/plots.legend/src/inside.stet:30: not proved: the proof obligation on stroke_laws.stet:171 isn't proved. The search reached its limit at stroke_laws.stet:171.
release: FAILED: the claim at deps/plots.legend/src/inside.stet:30 isn't proved.
```

The other two examples fail in the same way, and so does the caller's `stet prove`, even with `--thorough`. Its `stet run`, `stet build` and `stet prove deps` pass, and a program that only calls `shapes` is released. The package's own `stet prove` passes too, so the gate doesn't show this.

### Bug 2: a straight line whose points aren't sorted takes up to two minutes
That's a fitted line drawn in the order of its samples, over a scatter.

**Input.** The plot is (0, 0, 1600, 1000). There are 4,000 dots of radius 2 and weight 1, at x = 10, 30, …, 1590 and y = 10, 30, …, 990. One line has width 2, weight 100 and n points. Point i is (8k, 1000 − 5k), where k = 77i mod 201. Each entry is 100 by 14.

**Right answer.** A few seconds at most. Sorting the points by x draws the same picture, and README.md gives 1.5 s for a million points with nowhere clear. It only warns that large areas are slower.

**What it did.** It gave the same box and share as for the sorted line, but took over 100 times as long. The line alone, or the dots alone, took under 0.3 s.

| n | Entries | Sorted by x | As given |
|-|-|-|-|
| 200,000 | 12 | 0.2 s | 18 s |
| 1,000,000 | 12 | 0.4 s | 76 s |
| 1,000,000 | 40 | 0.8 s | 116 s |

### Bug 3, a small one: shares that are exactly equal aren't treated as equal
NOTES.md lets doubt count as hidden, but every mark here is a `Mark.rect`, which README.md says "counts by how much of its visible area is covered".

| Input to `place_inset` | Right answer | What it did |
|-|-|-|
| A rectangle of weight 1000 fills the plot, and the inset is 80 by 64 | (552, 8, 632, 72). That hides exactly the 2% that it may, and it goes there if the plot is filled with tiles of 2 by 2 instead | It went outside, and took 88 of the plot's width. With no side allowed, it failed with `NoRoom` |
| The same rectangle, and an inset of 64 by 40 that was outside on the right | It comes back, since it would hide exactly half of the tolerance | It stayed outside |
| Tiles of 10 by 10 and weight 1 fill the plot, and the extents are 64 by 50 and 80 by 40 | Shape 0, at (568, 8, 632, 58). Both hide 1.25% anywhere, and NOTES.md gives a tie to the earlier shape | Shape 1, at (552, 8, 632, 48) |

### For the owner to decide
README.md or NOTES.md allows each of these, but it could hurt a user.
1. **A mark that doesn't show can let a legend hide more than the tolerance of what does.** Set `is_clipped`, and fill the plot with a rectangle of weight 1000. A legend would hide 3.5%, and goes outside. Add a neighbor (640, 0, 1280, 400) of the same weight, as when zoomed in to one tile. The legend is then at (520, 8, 632, 88), with a share of 0.0175. If the neighbor starts at 641, it goes outside again.
2. **A higher tolerance can make `place_all` fail.** With that one rectangle, and only the right allowed, insets of 80 by 80 and 400 by 10 are placed at a tolerance of 0.02 or 0.05. At 0.03 or 0.04 the call fails, and names box 1.
3. **Two dozen small boxes take half a minute.** Over 200,000 evenly spread dots, 6 insets of 36 by 14 took 1 s, 12 took 8 s and 24 took 27 s.
