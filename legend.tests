import random
import ./src/model
import ./src/samples { chart, chart_legend, filling, random_marks, random_options, rect, small }
import ./src/scales { Scales }

const plot: Rect = rect(0, 0, 400, 300)

fn four_entries() -> Legend { Legend { entries: List.filled(4, Extent(60, 12)) } }

test "on an empty plot, the legend is one column at the top right" {
  (placed, contents) = place(plot, [], four_entries())
  expect placed == Placement {
    box: rect(320, 8, 392, 80),
    shape: 0,
    hidden: [],
    hidden_share: 0.0,
    margin: none,
    plot,
  }

  expect contents.columns == 1 and contents.entries[3] == rect(326, 62, 386, 74)
}

test "the legend takes more columns as the free strip gets thinner" {
  (top, columns) = each((100, 1), (60, 2), (40, 4))
  (placed, contents) = place(plot, [Mark.rect(rect(0, top, 400, 300), :weight(1))], four_entries())
  expect contents.columns == columns and placed.hidden == [] and placed.margin is none
}

test "a full plot sends the legend outside" {
  (placed, contents) = place(plot, [Mark.rect(plot, each(:weight(1), :essential))], four_entries())
  expect placed.margin == Margin { side: :top, size: 32 } and placed.plot == rect(0, 32, 400, 300)
  expect contents.columns == 4 and placed.hidden == []
}

test "it fails rather than cover an essential mark" {
  options = Options { tolerance: 1.0, outside: [] }
  expect place(plot, [Mark.rect(plot, :essential)], four_entries(), options) fails NoRoom {}
}

test "a legend outside spares an essential mark that's past the frame, and lists any other" {
  // One is in the spare room, and the other overhangs an edge that has to move in.
  (center, radius, spare, top) = each((Point(430, 20), 4, 100, 28), (Point(400, 20), 12, 0, 32))
  right = Options { outside: [Outside { side: :right, spare }] }
  either = Options { outside: [Outside { side: :right, spare }, Outside { side: :top }] }
  (full, insets) = (Mark.rect(plot, :weight(1)), [Extent(72, 72)])

  essential = [full, Mark.point(center, radius, :essential)]
  expect place_inset(plot, essential, insets, either).position() == :outside(:right)
  expect place_inset(plot, essential, insets, right).box.top == top

  // This one is too long to slide past it.
  tall = [Extent(72, 280)]
  expect place_inset(plot, essential, tall, Options { ..either, max_margin: 1.0 }).position()
    == :outside(:top)
  expect place_inset(plot, essential, tall, right) fails NoRoom {}

  weighted = [full, Mark.point(center, radius, :weight(1))]
  expect place_inset(plot, weighted, insets, either).position() == :outside(:right)
  expect place_inset(plot, weighted, insets, right).hidden == [1]
}

// The first mark fills the chart, so that nothing fits inside.
fn crowded(others: [Mark]) -> List<Mark> {
  full: List<Mark> = [filling]
  full + others
}

fn place_crowded(others: [Mark], options: Options = Options {}) -> Placement {
  place(chart, crowded(others), chart_legend, options).0
}

fn on_the_right(spare: Length = 0) -> Options {
  Options { outside: [Outside { side: :right, spare }] }
}

test "the plot gives up no more to miss an ordinary mark" {
  dots = [Point(320, 0), Point(640, 50)].map(center => Mark.point(center, 10, :weight(1)))
  placed = place_crowded(dots)
  expect placed.margin == Margin { side: :top, size: 34 }
  expect placed.box == rect(96, 0, 544, 26) and placed.hidden == [1]
}

test "a legend outside may cover a heavy mark, which it lists with a share of 0" {
  label = Mark.rect(rect(650, 10, 720, 24), :weight(1_000_000))
  placed = place_crowded([label], Options { ..on_the_right(spare: 130), tolerance: 0.0 })
  expect placed.box == rect(648, 0, 760, 80) and placed.margin == Margin { side: :right, size: 0 }
  expect placed.hidden == [1] and placed.hidden_share == 0.0
}

test "of two shapes that cost the same, the one that touches nothing wins" {
  placed = place_crowded([Mark.point(Point(640, 70), 10, :weight(1))], on_the_right(spare: 240))
  expect placed.margin == Margin { side: :right, size: 0 }
  expect placed.box == rect(648, 0, 872, 44) and placed.hidden == []
}

test "the plot gives up at most half, unless the caller allows more" {
  half = place_inset(chart, crowded([]), [Extent(312, 300)])
  expect half.box == rect(328, 0, 640, 300) and half.margin == Margin { side: :right, size: 320 }
  expect place_inset(chart, crowded([]), [Extent(313, 300)]) fails NoRoom {}
  expect place(chart, crowded([]), Legend {
    entries: List.filled(100, Extent(100, 14)),
  }) fails NoRoom {}

  more = place_inset(chart, crowded([]), [Extent(313, 300)], Options { max_margin: 1.0 })
  expect more.box == rect(327, 0, 640, 300) and more.margin == Margin { side: :right, size: 321 }
}

test "with no margin allowed, a legend can still use spare room" {
  placed = place_crowded([], Options { ..on_the_right(spare: 120), max_margin: 0.0 })
  expect placed.box == rect(648, 0, 760, 80) and placed.margin == Margin { side: :right, size: 0 }
  expect place_crowded([], Options { ..on_the_right(spare: 119), max_margin: 0.0 }) fails NoRoom {}
}

expect NoRoom {}.text().contains("`max_margin`")

test "a blocked legend slides to the nearest stop that's free" {
  (steps, top) = each((64, 25), (1, 320))
  placed =
    place_crowded([Mark.point(Point(640, 15), 10, :essential)], Options { ..on_the_right(), steps })
  expect placed.margin == Margin { side: :right, size: 120 }
  expect placed.box == rect(528, top, 640, top + 80) and placed.hidden == []
}

test "of two stops that are equally near, the left one wins" {
  marks = crowded([Mark.point(Point(320, 0), 10, :essential)])
  placed = place_inset(chart, marks, [Extent(256, 30)])
  expect placed.box == rect(54, 0, 310, 30) and placed.margin == Margin { side: :top, size: 38 }
}

test "a legend only slides for an essential mark that it touches" {
  ordinary = place_crowded([Mark.point(Point(640, 40), 8, :weight(1))], on_the_right())
  expect ordinary.box == rect(528, 0, 640, 80) and ordinary.hidden == [1]

  touched = place_crowded([Mark.point(Point(640, 40), 8, :essential)], on_the_right())
  expect touched.box == rect(528, 45, 640, 125)

  missed = place_crowded([Mark.point(Point(640, 40), 7, :essential)], on_the_right())
  expect missed.box == rect(528, 0, 640, 80)
  expect [ordinary, touched, missed].all(each => each.margin == Margin { side: :right, size: 120 })
}

test "a legend that slides lists the marks where it stops, and not where it started" {
  ordinary = [Point(640, 10), Point(640, 120)].map(center => Mark.point(center, 8, :weight(1)))
  placed = place_crowded(ordinary + [Mark.point(Point(640, 40), 8, :essential)], on_the_right())
  expect placed.box == rect(528, 45, 640, 125) and placed.hidden == [2]
}

test "there's no room if every stop is blocked, unless the marks are clipped" {
  edge = [Mark.line([Point(640, 0), Point(640, 400)], 20, :essential)]
  expect place_crowded(edge, on_the_right()) fails NoRoom {}

  placed = place_crowded(edge, Options { ..on_the_right(), is_clipped: true })
  expect placed.box == rect(528, 0, 640, 80) and placed.hidden == []
}

// The outline goes clockwise round the chart, along a slit, and then round the hole.
fn area_with(hole: [Point]) -> Mark {
  Mark.area(chart.corners()[..] + [chart.top_left()] + hole + [hole[0]], :essential)
}

test "a legend stays in an area's hole, unless the outline goes round that the same way" {
  (a, b, c, d) = (Point(200, 100), Point(200, 300), Point(440, 300), Point(440, 100))
  middle = rect(264, 160, 376, 240)
  options = Options { previous: :inside(middle) }
  (stayed, _) = place(chart, [area_with([a, b, c, d])], chart_legend, options)
  expect stayed.box == middle and stayed.hidden == []

  (left, _) = place(chart, [area_with([a, d, c, b])], chart_legend, options)
  expect left.box == rect(96, 0, 544, 26) and left.margin == Margin { side: :top, size: 34 }
}

test "there's no room in a tiny plot, or for an inset with no shapes" {
  expect place(rect(5, 5, 5, 5), [], four_entries()) fails NoRoom {}
  expect place_inset(plot, [], []) fails NoRoom {}
}

test "a legend that's outside only comes back at half the tolerance, or if it has to" {
  marks = [Mark.rect(plot, :weight(1))]  // A legend hides between 4% and 5% of this.
  options = Options { tolerance: 0.06, previous: :outside(:top) }
  expect place(plot, marks, four_entries(), options).0.margin is not none

  changed = each(
    Options { ..options, previous: none },
    Options { ..options, tolerance: 0.1 },
    Options { ..options, outside: [] },
    Options { ..options, max_margin: 0.1 },
  )

  expect place(plot, marks, four_entries(), changed).0.margin is none
}

test "a mark that's barely in some of the map's cells isn't hidden beyond the tolerance" {
  large = rect(0, 0, 2560, 2560)
  marks = [Mark.rect(rect(9, 9, 19, 19), :weight(1)), Mark.point(Point(0, 2560), 0, :weight(1))]
  insets = [Extent(2536, 2536)]
  options = Options { gap: 12, tolerance: 0.2, max_margin: 1.0 }
  expect place_inset(large, marks, insets, options).margin is not none
  expect place_inset(large, marks, insets, Options { ..options, outside: [] }) fails NoRoom {}

  placed = place_inset(large, marks, insets, Options { ..options, tolerance: 0.25 })
  expect placed.hidden == [0] and placed.hidden_share.is_near(0.245, 1e-9)
}

test "a legend that's just within the tolerance stays inside" {
  // It hides 1.92% wherever it is.
  options = each(Options {}, Options { outside: [] })
  placed = place_inset(plot, [Mark.rect(plot, :weight(1))], [Extent(96, 24)], options)
  expect placed.margin is none and placed.hidden_share.is_near(0.0192, 1e-9)
}

test "the search doesn't give up while a corner is tolerable" {
  // The map likes the top, but the flat bar counts in full. A bottom corner hides 1.6%.
  marks = [
    Mark.rect(rect(0, 40, 400, 300), :weight(20)),
    Mark.rect(rect(0, 25, 400, 25), :weight(1)),
  ]
  placed = place_inset(plot, marks, [Extent(60, 30)], Options { outside: [] })
  expect placed.box.bottom == 292 and placed.hidden == [0]
}

test "random plots keep the rules, as the model judges them" (seed: u32) {
  var rng = random.new(seed)
  marks = random_marks(edit rng, 25)
  extents = List.filled_by(rng.between(1, 3), _ => Extent(rng.below(35), rng.below(35)))
  options = random_options(edit rng)
  has_clear = tested_positions(small, extents, options)
    .any(box => not marks.any(mark => model.touches(mark, box)))

  placed = place_inset(small, marks, extents, options) catch _ {
    expect not has_clear
    return
  }

  expect placed.box.extent() == extents[placed.shape]
  if has_clear { expect placed.margin is none and placed.hidden == [] }

  drawn = marks.map(mark => model.squeezed(mark, small, placed.plot))
  indexes = List.filled_by(marks.size, index => Int(index))
  expect placed.hidden == indexes.filter(index => model.touches(drawn[index], placed.box))
  expect placed.hidden.all(index => marks[index].importance != :essential)
  if placed.margin is not none {
    expect small.contains(placed.plot) and not placed.box.meets(placed.plot)
    expect F64(placed.plot.area()) >= (1.0 - options.max_margin) * F64(small.area())
    return
  }

  gap = options.gap
  expect rect(gap, gap, 40 - gap, 40 - gap).contains(placed.box) and placed.plot == small
  expect placed.hidden_share <= options.tolerance
  expect model.share_hidden(marks, small, placed.box).0 <= options.tolerance
}

test "with enough weighings, it stays inside if any tested position is tolerable" (seed: u32) {
  var rng = random.new(seed)
  marks = random_marks(edit rng, 6) + [Mark.rect(small, :weight(1))]
  extents = [Extent(rng.below(20), rng.below(20))]
  options = Options { ..random_options(edit rng), previous: none, weighings: 25 }

  var scales = Scales(small, marks)
  for box in tested_positions(small, extents, options) {
    if marks.any(mark => mark.is_essential() and mark.touches(box)) { continue }

    just_enough = Options { ..options, tolerance: scales.share_under(box) }
    expect place_inset(small, marks, extents, just_enough).margin is none
  }
}

test "the hidden share is what the model finds, however coarse the map is" (seed: u32) {
  var rng = random.new(seed)
  size = each(40, 2560, 500_000)
  area = rect(0, 0, size, size)
  marks = random_marks(edit rng, 8).filter(mark => not mark.is_essential())
  gap = rng.between(1, 19)
  inset = Extent(size - 2 * gap, size - 2 * gap)
  placed = place_inset(area, marks, [inset], Options { gap, tolerance: 1.0 })

  // Where an outline crosses itself, a little of it is in doubt, and counts as hidden.
  (least, most) = model.share_hidden(marks, area, placed.box)
  may_cross = marks.any(mark => mark.shape is :area(outline) and outline.size > 3)
  expect placed.hidden_share >= least - 1e-9
  expect may_cross or placed.hidden_share <= most + 1e-9
}

test "while the plot is unchanged, a clear legend doesn't move" (seed: u32) {
  var rng = random.new(seed)
  marks = random_marks(edit rng, 8)
  extents = [Extent(5, 12), Extent(14, 4)]
  first = place_inset(small, marks, extents, Options { steps: 5 })
  again = place_inset(small, marks, extents, Options { steps: 5, previous: first.position() })

  if first.hidden.is_empty() { expect again == first }
}

test "nothing overflows, however large the numbers" (
  area: Rect,
  marks: [Mark; 2],
  legend: Legend,
  extent: Extent,
  gap: Length,
  side: Outside,
) {
  options = Options { gap, steps: 2, outside: [side] }
  _ = place_inset(area, marks, [extent], options) catch NoRoom(_) {}
  _ = place(area, [], legend, options) catch NoRoom(_) {}

  items = [Item.inset([extent]), Item.legend(legend), Item.inset([extent], :outside(side.side))]
  _ = place_all(area, marks, items, options) catch NoRoomFor(_) {}
}
