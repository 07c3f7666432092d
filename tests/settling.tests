// Boxes that are given their last positions on each frame, as a caller sees them.

import legend {
  Arrangement, Extent, Importance, Item, Length, Margin, Mark, NoRoomFor, Options, Point, Rect,
  place_all,
}
import random
import /src/samples { boxes, chart, random_marks, random_options, random_request, rect, small }

// A line through evenly spaced points, from the left of the plot to its right.
fn series(area: Rect, heights: [Int], width: Length, importance: Importance) -> Mark {
  step = area.width() / (heights.size - 1)
  Mark.line(List.filled_by(heights.size, i => Point(i * step, heights[i])), width, importance)
}

fn passed_back(items: [Item], arranged: Arrangement) -> List<Item> {
  List.filled_by(items.size, at => {
    Item { ..items[at], previous: arranged.boxes[at].placement.position() }
  })
}

const two_lines: List<Mark> = [
  series(chart, [350, 40, 140, 120, 250], 2, :essential),
  series(chart, [40, 180, 160, 190, 160], 2, :essential),
]

const three_insets: List<Item> =
  [Extent(190, 150), Extent(250, 140), Extent(120, 160)].map(extent => Item.inset([extent]))

test "three insets that could flip between two layouts keep the first" {
  first = place_all(chart, two_lines, three_insets)
  expect boxes(first) == [rect(304, 242, 494, 392), rect(42, 252, 292, 392), rect(520, 0, 640, 160)]
  expect first.margin == Margin { side: :right, size: 128 }

  var last = copy first
  for _ in 0..10 {
    last = place_all(chart, two_lines, passed_back(three_insets, last))
    expect last == first
  }
}

test "a box still comes back inside when the data clears" {
  cleared =
    place_all(chart, [], passed_back(three_insets, place_all(chart, two_lines, three_insets)))
  expect boxes(cleared)
    == [rect(304, 242, 494, 392), rect(42, 252, 292, 392), rect(512, 8, 632, 168)]
  expect cleared.margin is none
}

data Scene { plot: Rect, marks: List<Mark>, items: List<Item>, options: Options }

// Passes each answer back until it stays, and expects that no layout is left and then shown again.
// Returns none if the boxes find no room.
fn Scene.settled(self) -> Arrangement? {
  var items = copy @items, shown = List<Arrangement>()
  loop {
    arranged = place_all(@plot, @marks, items, @options) catch NoRoomFor(_) { return none }
    if shown.last() == arranged { return arranged }

    expect not shown.has(arranged) and shown.size < 20
    items = passed_back(items, arranged)
    shown.push(arranged)
  }
}

const tight: Rect = rect(0, 0, 160, 100)

fn dot(x: Int, y: Int, weight: u32) -> Mark { Mark.point(Point(x, y), 1, :weight(weight)) }

// With nothing to stop them, these boxes would go round three layouts.
const ring: Scene = Scene {
  plot: tight,
  marks: [
    series(tight, [63, 36, 37, 16, 98], 1, :essential),
    series(tight, [95, 18, 56, 68, 42], 1, :essential),
    dot(83, 23, 3),
    dot(76, 24, 3),
    dot(100, 7, 2),
    dot(140, 7, 0),
    dot(53, 86, 2),
    dot(32, 51, 2),
  ],
  items: [
    Item.inset([Extent(54, 13), Extent(18, 40)]),
    Item.inset([Extent(60, 32), Extent(15, 28)]),
    Item.inset([Extent(29, 27), Extent(27, 46)]),
    Item.inset([Extent(38, 13), Extent(47, 19)]),
  ],
  options: Options { tolerance: 0.1, gap: 2, steps: 1, max_margin: 0.3 },
}

// These would flip between two layouts inside, and one of the flips takes a third try.
const crowd: Scene = Scene {
  plot: tight,
  marks: [
    series(tight, [7, 69, 7, 92, 69], 1, :weight(5)),
    series(tight, [16, 15, 62, 9, 6], 1, :weight(5)),
    dot(8, 79, 0),
    dot(106, 58, 2),
    dot(53, 92, 1),
  ],
  items: [
    Item.inset([Extent(53, 39), Extent(39, 20)]),
    Item.inset([Extent(22, 46), Extent(39, 24)]),
    Item.inset([Extent(57, 28), Extent(60, 35)]),
    Item.inset([Extent(38, 28), Extent(28, 36)]),
  ],
  options: Options { tolerance: 0.3, gap: 2, steps: 1, max_margin: 0.0 },
}

// These would flip between both inside and both outside. Inside, the first touches mark 4, and its
// other shape is clear if it keeps an edge of that box.
const pair: Scene = Scene {
  plot: tight,
  marks: [
    series(tight, [79, 5, 94, 93, 78], 1, :weight(5)),
    series(tight, [77, 46, 61, 50, 82], 1, :essential),
    dot(110, 41, 3),
    dot(137, 33, 1),
    dot(92, 38, 0),
    dot(3, 30, 0),
    dot(49, 38, 1),
  ],
  items: [
    Item.inset([Extent(32, 48), Extent(60, 34)], :outside(:right)),
    Item.inset([Extent(41, 24), Extent(35, 24)], :outside(:right)),
  ],
  options: Options { tolerance: 0.0, gap: 2, steps: 2 },
}

// These would flip between two layouts, and in each of them a box has such a clear position.
const restless: Scene = Scene {
  plot: tight,
  marks: [
    series(tight, [86, 32, 24, 83, 13], 1, :weight(5)),
    series(tight, [99, 43, 32, 60, 44], 1, :essential),
    series(tight, [70, 17, 38, 85, 82], 1, :essential),
    dot(123, 3, 3),
    dot(61, 83, 2),
  ],
  items: [
    Item.inset([Extent(39, 37), Extent(50, 40), Extent(21, 15), Extent(34, 20)]),
    Item.inset([Extent(59, 13), Extent(52, 14), Extent(33, 12), Extent(35, 44)]),
    Item.inset([Extent(57, 18), Extent(27, 50), Extent(21, 17), Extent(16, 21)]),
    Item.inset([Extent(16, 26), Extent(57, 14), Extent(57, 13), Extent(43, 20)]),
  ],
  options: Options { tolerance: 0.1, gap: 2, steps: 1 },
}

test "boxes that could flip settle on the largest plot, wherever they start" {
  on_top = three_insets.map(item => Item { ..item, previous: :outside(:top) })
  expect Scene { plot: chart, marks: two_lines, items: on_top, options: Options {} }.settled()
    == place_all(chart, two_lines, three_insets)
  expect ring.settled()?.plot == rect(0, 0, 131, 100)
}

test "boxes don't settle on the largest plot if one would hide a mark, and has a clear position" {
  var scene = copy pair
  if each(false, true) {
    scene.items[0].previous = :inside(rect(64, 2, 96, 50))
    scene.items[1].previous = :inside(rect(117, 2, 158, 26))
  }

  expect scene.settled()?.plot == rect(0, 0, 123, 100)
}

test "if boxes can stay in none of the layouts that they'd flip between, none comes back inside" {
  expect restless.settled() == place_all(tight, restless.marks, restless.items, restless.options)
  expect restless.settled()?.margin == Margin { side: :right, size: 18 }
}

test "a dragged box stays put while the others settle" {
  dragged = rect(19, 381, 29, 391)
  items = three_insets + [Item.inset([Extent(10, 10)], :inside(dragged))]
  arranged = Scene { plot: chart, marks: two_lines, items, options: Options {} }.settled()
  expect arranged?.plot == rect(0, 0, 512, 400) and arranged?.boxes[3].placement.box == dragged
}

// Few random plots can flip, so these are drawn from around some that do.
test "boxes settle on plots where they could flip" (seed: u32) {
  var rng = random.new(seed)
  var scene = each(ring, crowd, pair, restless)
  for edit item in scene.items {
    :inset(extents) = item.measured else continue
    item.measured = :inset(extents.map(extent => {
      Extent(extent.width + rng.between(-3, 3), extent.height + rng.between(-3, 3))
    }))
  }

  _ = scene.settled()
}

test "any number of boxes settle, wherever they start" (seed: u32) {
  var rng = random.new(seed)
  items = List.filled_by(rng.between(1, 4), _ => {
    request = random_request(edit rng, 18)
    Item.inset(request.extents, request.previous)
  })

  marks = random_marks(edit rng, 8)
  _ = Scene { plot: small, marks, items, options: random_options(edit rng) }.settled()
}

// If all three tries fail, the call fails. That's one of the two exceptions to settling.
test "boxes that only had room because of where they were may find none when they're passed back" {
  marks = [series(tight, [68, 94, 58, 8, 75], 1, :essential), dot(12, 13, 3), dot(110, 51, 3)]
  options = Options { gap: 2, steps: 1, max_margin: 0.3 }
  items = [
    Item.inset([Extent(63, 26)], :inside(rect(112, 30, 175, 56))),
    Item.inset([Extent(30, 34)], :inside(rect(44, 73, 74, 107))),
  ]

  arranged = place_all(tight, marks, items, options)
  expect boxes(arranged) == [rect(63, 72, 126, 98), rect(130, 0, 160, 34)]
  expect place_all(tight, marks, passed_back(items, arranged), options) fails NoRoomFor { .. }
}
