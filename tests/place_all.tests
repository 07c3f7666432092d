// Several boxes on one plot, as a caller sees them.

import legend {
  Arrangement, Extent, Item, Legend, Length, Margin, Mark, Measured, NoRoom, NoRoomFor, Options,
  Outside, PlacedItem, Point, Position, Rect, Side, place, place_all, place_inset,
}
import random
import /src/samples {
  boxes, chart, chart_legend, filling, random_box, random_marks, random_options, random_request,
  rect, small,
}

const full: List<Mark> = [filling]

fn key(previous: Position? = none) -> Item { Item.legend(chart_legend, previous) }

fn inset(width: Length, height: Length, previous: Position? = none) -> Item {
  Item.inset([Extent(width, height)], previous)
}

test "an empty list leaves the full plot" {
  expect place_all(chart, full, [])
    == Arrangement { plot: chart, margin: none, hidden_share: 0.0, boxes: [] }
}

test "boxes choose in order, each with its own previous position" {
  ignored = Options { previous: each(none, :inside(rect(8, 312, 120, 392))) }
  expect boxes(place_all(chart, [], [key(), inset(200, 120)], ignored))
    == [rect(520, 8, 632, 88), rect(8, 8, 208, 128)]
  expect boxes(place_all(chart, [], [key(:inside(rect(8, 8, 120, 88))), inset(200, 120)], ignored))
    == [rect(8, 8, 120, 88), rect(432, 8, 632, 128)]
}

test "a legend has its entries, and an inset has none" {
  arranged = place_all(chart, [], [inset(200, 120), key()])
  expect arranged.boxes[0].contents is none
  expect arranged.boxes[1].contents?.entries[3] == rect(14, 68, 114, 82)
}

test "a legend's title is laid out too, and an inset with no extents has no room" {
  titled = Item.legend(Legend { ..chart_legend, title: Extent(150, 16) })
  arranged = place_all(chart, [], [titled, inset(200, 120)])
  expect boxes(arranged) == [rect(470, 8, 632, 108), rect(8, 8, 208, 128)]
  expect arranged.boxes[0].contents?.title == rect(476, 14, 626, 30)
  expect arranged.boxes[0].contents?.entries[0] == rect(476, 34, 576, 48)
  expect place_all(chart, [], [titled, Item.inset([])]) fails NoRoomFor { index: 1 }
}

test "two boxes inside may be just the gap apart, and no closer" {
  options = Options { outside: [] }
  expect boxes(place_all(chart, [], [inset(308, 384), inset(308, 384)], options))
    == [rect(324, 8, 632, 392), rect(8, 8, 316, 392)]
  expect place_all(chart, [], [inset(308, 384), inset(309, 384)], options) fails NoRoomFor {
    index: 1,
  }
}

expect NoRoomFor { index: 1 }.text().contains("box 1")

test "once a box goes outside, the others choose again among the scaled marks" {
  dot = [Mark.point(Point(480, 40), 4, :essential)]
  expect boxes(place_all(chart, dot, [key()])) == [rect(520, 8, 632, 88)]

  arranged = place_all(chart, dot, [key(), inset(192, 390)])
  expect boxes(arranged) == [rect(8, 8, 120, 88), rect(448, 0, 640, 390)]
  expect arranged.plot == rect(0, 0, 440, 400)
  expect arranged.boxes.map(each => each.placement.position())
    == [:inside(rect(8, 8, 120, 88)), :outside(:right)]
}

test "the boxes outside share a row, and the thickest sets the margin" {
  legends = place_all(chart, full, [key(), key()])
  expect boxes(legends) == [rect(92, 0, 316, 44), rect(324, 0, 548, 44)]
  expect legends.margin == Margin { side: :top, size: 52 }
  expect place_all(chart, full, [key(), key()], Options { max_margin: 0.1 }) fails NoRoomFor {
    index: 1,
  }

  mixed = place_all(chart, full, [key(), inset(150, 40)])
  expect boxes(mixed) == [rect(17, 14, 465, 40), rect(473, 0, 623, 40)]
  expect mixed.margin == Margin { side: :top, size: 48 }
}

test "a row at the bottom goes past the axis, and uses the spare room first" {
  below = Options { outside: [Outside { side: :bottom, axis: 30, spare: 10 }] }
  arranged = place_all(chart, full, [key(), inset(150, 40)], below)
  expect boxes(arranged) == [rect(17, 400, 465, 426), rect(473, 400, 623, 440)]
  expect arranged.margin == Margin { side: :bottom, size: 38 }
  expect arranged.plot == rect(0, 0, 640, 362)
}

test "a row on the left goes past the axis of a plot that has negative coordinates" {
  centered = rect(-320, -200, 320, 200)
  left = Options { outside: [Outside { side: :left, axis: 30 }] }
  arranged = place_all(centered, [Mark.rect(centered, :weight(1000))], [key(), key()], left)
  expect boxes(arranged) == [rect(-350, -200, -238, -120), rect(-350, -112, -238, -32)]
  expect arranged.margin == Margin { side: :left, size: 120 }
  expect arranged.plot == rect(-200, -200, 320, 200)
}

test "a row has no room if every stop is blocked, unless the marks are clipped" {
  marks = full + [Mark.line([Point(640, 0), Point(640, 400)], 20, :essential)]
  right = Options { outside: [Outside { side: :right }] }
  expect place_all(chart, marks, [key(), key()], right) fails NoRoomFor { index: 0 }

  clipped = place_all(chart, marks, [key(), key()], Options { ..right, is_clipped: true })
  expect boxes(clipped) == [rect(528, 0, 640, 80), rect(528, 88, 640, 168)]
  expect clipped.boxes.all(each => each.placement.hidden == [])
}

test "the tolerance is shared, and shares are weighed in the plot that's left" {
  insets = [inset(64, 50), inset(64, 50)]
  arranged = place_all(chart, full, insets)
  first = arranged.boxes[0].placement
  expect boxes(arranged) == [rect(496, 8, 560, 58), rect(576, 0, 640, 50)]
  expect arranged.plot == rect(0, 0, 568, 400) and first.hidden == [0]
  expect first.hidden_share.is_near(0.01408, 1e-5) and arranged.hidden_share == first.hidden_share

  tolerant = place_all(chart, full, insets, Options { tolerance: 0.03 })
  expect boxes(tolerant) == [rect(568, 8, 632, 58), rect(8, 8, 72, 58)]
  expect tolerant.hidden_share.is_near(0.025, 1e-6)
}

test "a box that hides too much of the smaller plot follows, and takes its own place in the row" {
  arranged = place_all(chart, full, [inset(80, 60), inset(80, 60)])
  expect boxes(arranged) == [rect(560, 0, 640, 60), rect(560, 68, 640, 128)]
  expect arranged.margin == Margin { side: :right, size: 88 }
}

test "an earlier box is named if it's the one that can't follow" {
  expect place_all(chart, full, [inset(80, 60), inset(80, 390)]) fails NoRoomFor { index: 0 }
}

test "a higher tolerance can make the call fail, by keeping an earlier box inside" {
  insets = [inset(80, 80), inset(400, 10)]
  right = Options { outside: [Outside { side: :right }] }
  strict = place_all(chart, full, insets, Options { ..right, tolerance: 0.02 })
  expect boxes(strict) == [rect(560, 0, 640, 80), rect(144, 8, 544, 18)]
  expect strict.margin == Margin { side: :right, size: 88 }

  between = Options { ..right, tolerance: 0.03 }
  expect place_all(chart, full, insets, between) fails NoRoomFor { index: 1 }

  tolerant = place_all(chart, full, insets, Options { ..right, tolerance: 0.05 })
  expect boxes(tolerant) == [rect(552, 8, 632, 88), rect(8, 8, 408, 18)]
  expect tolerant.margin is none
}

test "a row slides as one, but not for a mark that only reaches between its boxes" {
  (y, radius, top) = each((15, 10, 25), (84, 8, 0))
  marks = full + [Mark.point(Point(640, y), radius, :essential)]
  arranged =
    place_all(chart, marks, [key(), key()], Options { outside: [Outside { side: :right }] })
  expect boxes(arranged) == [rect(528, top, 640, top + 80), rect(528, top + 88, 640, top + 168)]
  expect arranged.boxes.all(each => each.placement.hidden == [])
}

test "a box that was outside only comes back at half of what's left, or if it can't join" {
  insets = [inset(64, 50), inset(64, 50, :outside(:top))]
  stayed = place_all(chart, full, insets, Options { tolerance: 0.03 })
  expect boxes(stayed) == [rect(568, 66, 632, 116), rect(288, 0, 352, 50)]
  expect stayed.margin == Margin { side: :top, size: 58 }

  options = each(Options { tolerance: 0.04 }, Options { tolerance: 0.03, max_margin: 0.1 })
  expect boxes(place_all(chart, full, insets, options))
    == [rect(568, 8, 632, 58), rect(8, 8, 72, 58)]
}

test "a box that was outside comes back if it would leave a later one with no room" {
  arranged = place_all(chart, full, [inset(64, 50, :outside(:right)), inset(192, 390)])
  expect boxes(arranged) == [rect(368, 8, 432, 58), rect(448, 0, 640, 390)]
  expect arranged.margin == Margin { side: :right, size: 200 }
  expect arranged.hidden_share.is_near(0.01818, 1e-5)
  expect arranged == place_all(chart, full, [inset(64, 50), inset(192, 390)])
}

test "a box that was outside stays there if the later one fits beside it" {
  arranged = place_all(chart, full, [inset(64, 50, :outside(:right)), inset(192, 300)])
  expect boxes(arranged) == [rect(448, 0, 512, 50), rect(448, 58, 640, 358)]
}

test "if the second try fails too, its box is the one that's named" {
  items = [inset(64, 50, :outside(:right)), inset(192, 390), inset(700, 500)]
  expect place_all(chart, full, items) fails NoRoomFor { index: 2 }
}

test "a previous position inside still counts on the second try" {
  before = rect(100, 200, 110, 210)
  items = [inset(64, 50, :outside(:right)), inset(192, 390), inset(10, 10, :inside(before))]
  expect boxes(place_all(chart, full, items))
    == [rect(368, 8, 432, 58), rect(448, 0, 640, 390), before]
}

const middle: Rect = rect(264, 160, 376, 240)

test "a dragged box gives up its position if that would leave a later one with no room" {
  arranged = place_all(chart, [], [inset(112, 80, :inside(middle)), inset(320, 200)])
  expect boxes(arranged) == [rect(520, 8, 632, 88), rect(8, 8, 328, 208)]
  expect arranged.margin is none
}

test "if there's no room even without previous positions, that try's box is named" {
  items = [inset(112, 80, :inside(middle)), inset(320, 200), inset(700, 500)]
  expect place_all(chart, [], items) fails NoRoomFor { index: 2 }
}

test "a dragged box stays put if the later one has room" {
  expect boxes(place_all(chart, [], [inset(112, 80, :inside(middle)), inset(200, 120)]))
    == [middle, rect(432, 8, 632, 128)]
}

test "a list of one box gets the answer that the box gets alone" (seed: u32) {
  var rng = random.new(seed)
  marks = random_marks(edit rng, 25)
  only = random_request(edit rng, 25)
  options = Options { ..random_options(edit rng), is_clipped: rng.chance(0.2) }
  own = Options { ..options, previous: only.previous }
  measured = Legend { entries: only.extents, padding: 1, column_gap: 1, row_gap: 1 }
  one = each(Item.inset(only.extents, only.previous), Item.legend(measured, only.previous))

  alone = place_alone(small, marks, one.measured, own) catch NoRoom(_) {
    expect place_all(small, marks, [one], options) fails NoRoomFor { index: 0 }
    return
  }

  placed = alone.placement
  expect place_all(small, marks, [one], options) == Arrangement {
    plot: placed.plot,
    margin: placed.margin,
    hidden_share: placed.hidden_share,
    boxes: [alone],
  }
}

test "a call never fails only because a box was outside last time" (seed: u32) {
  var rng = random.new(seed)
  marks = random_marks(edit rng, 4) + [Mark.rect(small, :weight(20))]
  options = Options { ..random_options(edit rng), tolerance: each(0.02, 0.05, 0.1, 0.2) }
  items = List.filled_by(rng.between(1, 4), _ => Item.inset(random_request(edit rng, 20).extents))
  _ = place_all(small, marks, items, options) catch NoRoomFor(_) { return }

  previous: Position = :outside(each(Side.all))
  moved = items.map(item => if rng.chance(0.7) { Item { ..item, previous } } else { item })
  expect place_all(small, marks, moved, options).boxes.size == items.size
  if items is [only] {
    _ = place_alone(small, marks, only.measured, Options { ..options, previous })
  }
}

test "several boxes never fail only because of where they were last time" (seed: u32) {
  var rng = random.new(seed)
  marks = random_marks(edit rng, 4)
  options = random_options(edit rng)
  requests = List.filled_by(rng.between(2, 4), _ => random_request(edit rng, 24))
  afresh = requests.map(request => Item.inset(request.extents))
  _ = place_all(small, marks, afresh, options) catch NoRoomFor(_) { return }

  var items = requests.map(request => Item.inset(request.extents, request.previous))
  expect place_all(small, marks, items, options).boxes.size == items.size
  for edit item in items { item.previous = :inside(random_box(edit rng)) }
  expect place_all(small, marks, items, options).boxes.size == items.size
}

fn place_alone(area: Rect, marks: [Mark], measured: Measured, options: Options) -> PlacedItem {
  match measured {
    :inset(extents) => PlacedItem { placement: place_inset(area, marks, extents, options) }
    :legend(given) => {
      (placed, contents) = place(area, marks, given, options)
      PlacedItem { placement: placed, contents }
    }
  }
}
