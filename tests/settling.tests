// Boxes that are given their last positions on each frame, as a caller sees them.

import legend {
  Arrangement, Extent, Importance, Item, Length, Margin, Mark, Options, Point, Rect, place_all,
}
import /src/samples { rect }

// A line through evenly spaced points, from the left of the plot to its right.
fn series(area: Rect, heights: [Int], width: Length, importance: Importance) -> Mark {
  step = area.width() / (heights.size - 1)
  Mark.line(List.filled_by(heights.size, i => Point(i * step, heights[i])), width, importance)
}

fn boxes(arranged: Arrangement) -> List<Rect> { arranged.boxes.map(each => each.placement.box) }

fn passed_back(items: [Item], arranged: Arrangement) -> List<Item> {
  List.filled_by(items.size, at => {
    Item { ..items[at], previous: arranged.boxes[at].placement.position() }
  })
}

const plot: Rect = rect(0, 0, 640, 400)

const two_lines: List<Mark> = [
  series(plot, [350, 40, 140, 120, 250], 2, :essential),
  series(plot, [40, 180, 160, 190, 160], 2, :essential),
]

const three_insets: List<Item> =
  [Extent(190, 150), Extent(250, 140), Extent(120, 160)].map(extent => Item.inset([extent]))

test "three insets that could flip between two layouts keep the first" {
  first = place_all(plot, two_lines, three_insets)
  expect boxes(first) == [rect(304, 242, 494, 392), rect(42, 252, 292, 392), rect(520, 0, 640, 160)]
  expect first.margin == Margin { side: :right, size: 128 }

  var last = copy first
  for _ in 0..10 {
    last = place_all(plot, two_lines, passed_back(three_insets, last))
    expect last == first
  }
}

test "a box still comes back inside when the data clears" {
  cleared = place_all(plot, [], passed_back(three_insets, place_all(plot, two_lines, three_insets)))
  expect boxes(cleared)
    == [rect(304, 242, 494, 392), rect(42, 252, 292, 392), rect(512, 8, 632, 168)]
  expect cleared.margin is none
}
