// Lines that run past the plot's frame, as a caller sees them.

import legend { Extent, Mark, Options, Placement, Point, Rect, Share, place_inset }
import /src/samples { rect }

const plot: Rect = rect(0, 0, 100, 100)
const top_right: Rect = rect(60, 0, 100, 20)

// The line leaves the top of the plot at `x`, and runs on just above it. Essential dots take the
// other corners.
fn inset_over_line(x: Int, tolerance: Share) -> Placement {
  line: List<Mark> = [Mark.line([Point(x, 40), Point(x, -1), Point(100, -1)], 4, :weight(1))]
  dots = [Point(0, 0), Point(0, 100), Point(100, 100)].map(at => Mark.point(at, 0, :essential))
  place_inset(plot, line + dots, [Extent(40, 20)], Options { gap: 0, steps: 1, tolerance })
}

test "a line that's only touched where it runs past the frame is listed, with a share of 0" {
  placed = inset_over_line(10, each(0.02, 1.0))
  expect placed.box == top_right and placed.hidden == [0] and placed.hidden_share == 0.0
}

test "of a line that's partly past the frame, only the length within the plot is hidden" {
  placed = inset_over_line(80, 0.6)
  expect placed.box == top_right and placed.hidden == [0]
  expect placed.hidden_share.is_near(0.55, 1e-9)
}
