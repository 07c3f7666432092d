import random
import ./options { Options }
import ./outside_model
import ./samples { random_marks, rect, small }

const plot: Rect = rect(0, 0, 400, 300)

fn search(area: Rect, marks: [Mark], extents: [Extent], options: Options) -> Placement? {
  place(area, marks, Request { extents, previous: options.previous }, SharedOptions(options))
}

test "the legend goes beyond the axis, and uses the spare room first" {
  (side, size, rest, box) = each(
    (Side.left, 58, rect(58, 0, 400, 300), rect(-40, 0, 20, 80)),
    (Side.top, 78, rect(0, 78, 400, 300), rect(170, -40, 230, 40)),
    (Side.right, 58, rect(0, 0, 342, 300), rect(380, 0, 440, 80)),
    (Side.bottom, 78, rect(0, 0, 400, 222), rect(170, 260, 230, 340)),
  )

  options = Options { outside: [Outside { side, axis: 30, spare: 10 }] }
  placement = search(plot, [], [Extent(60, 80)], options) else panic("it fits")
  expect placement.margin == Margin { side, size }
  expect placement.plot == rest and placement.box == box
}

test "with enough spare room, the plot gives up nothing" {
  options = Options { outside: [Outside { side: :top }, Outside { side: :right, spare: 100 }] }
  expect search(plot, [], [Extent(60, 10)], options)?.margin == Margin { side: :right, size: 0 }
}

test "the side and shape that cost the least area win" {
  expect search(plot, [], [Extent(60, 80), Extent(400, 20)], Options {})?.margin
    == Margin { side: :top, size: 28 }
  expect search(plot, [], [Extent(60, 80), Extent(401, 20)], Options {})?.margin
    == Margin { side: :right, size: 68 }
}

test "a legend can't take the whole plot, or be longer than its side" {
  options = Options { max_margin: each(0.5, 1.0) }
  expect search(plot, [], [each(Extent(392, 292), Extent(10, 301))], options) is none
}

test "a margin of just the allowed share fits, and one more unit doesn't" {
  side = each(Side.all)
  for percent in 1..100 {
    options = Options {
      outside: [Outside { side, axis: 30, spare: 8 }],
      max_margin: F64(percent) / 100.0,
    }

    expect search(plot, [], [Extent(4 * percent, 3 * percent)], options) is not none
    expect search(plot, [], [Extent(4 * percent + 1, 3 * percent + 1)], options) is none
  }
}

test "the previous side's discount doesn't stretch the limit" {
  options = Options { previous: :outside(:right), max_margin: 0.1 }
  expect search(plot, [], [Extent(36, 80), Extent(400, 20)], options)?.position() == :outside(:top)
}

test "even with no gap, the legend doesn't touch the plot" {
  placement = search(plot, [], [Extent(60, 80)], Options { gap: 0 }) else panic("it fits")
  expect not placement.box.meets(placement.plot)
}

test "the previous side is kept if it costs only a little more" {
  extents = [Extent(36, 80), Extent(400, 20)]
  expect search(plot, [], extents, Options {})?.position() == :outside(:top)
  expect search(plot, [], extents, Options { previous: :outside(:right) })?.position()
    == :outside(:right)
}

test "a legend can't go past the end of the coordinates" {
  far = rect(max_coordinate - 400, 0, max_coordinate, 300)
  options = Options { outside: [Outside { side: :right }] }
  expect search(far, [], [Extent(60, 80)], options)?.box.right == max_coordinate
  expect search(far, [], [Extent(60, 80)], Options { outside: [Outside { side: :right, axis: 1 }] })
    is none
}

test "if every side touches a mark, the cheapest that spares the essential ones wins" {
  (around, above) = (Mark.rect(plot.grown(50), :weight(1)), rect(190, -20, 210, -15))
  extents = [Extent(60, 80), Extent(400, 20)]
  expect search(plot, [around], extents, Options {})?.margin == Margin { side: :top, size: 28 }

  placed = search(plot, [around, Mark.rect(above, :essential)], extents, Options {})
  expect placed?.margin == Margin { side: :right, size: 68 } and placed?.hidden == [0]
}

test "what's cut off at the frame isn't in the way" {
  marks = [Mark.rect(plot.grown(50), :essential)]
  expect search(plot, marks, [Extent(60, 80)], Options {}) is none
  expect search(plot, marks, [Extent(60, 80)], Options { is_clipped: true })?.hidden == []
}

// These always allow a side, and often give it many stops to slide to.
fn random_sliding_options(edit rng: random.Rng) -> Options {
  Options {
    gap: rng.below(4),
    steps: [1, 2, 3, 7, 20, 64][rng.below(6)],
    outside: List.filled_by(rng.between(1, 3), _ => {
      Outside { side: Side.all[rng.below(4)], axis: rng.below(3), spare: 15 * rng.below(3) }
    }),
    previous: if rng.chance(0.5) { :outside(Side.all[rng.below(4)]) } else { none },
    is_clipped: rng.chance(0.1),
    max_margin: F64(rng.between(0, 10)) / 10.0,
  }
}

test "the legend goes where the model says" (seed: u32) {
  var rng = random.new(seed)
  shifted = Rect { ..small, left: rng.between(-3, 3), top: rng.between(-3, 3) }
  marks = random_marks(edit rng, 12)
  extents = List.filled_by(rng.between(1, 3), _ => Extent(rng.below(30), rng.below(30)))
  options = random_sliding_options(edit rng)
  expect search(shifted, marks, extents, options)
    == outside_model.place(shifted, marks, extents, options)
}

test "a row goes where the model says" (seed: u32) {
  var rng = random.new(seed)
  shifted = Rect { ..small, left: rng.between(-3, 3), top: rng.between(-3, 3) }
  marks = random_marks(edit rng, 12)
  requests = List.filled_by(rng.between(2, 4), _ => Request {
    // With so few sizes, there are many ties.
    extents: List.filled_by(rng.between(1, 3), _ => Extent(3 * rng.below(5), 3 * rng.below(5))),
    previous: if rng.chance(0.3) { :outside(Side.all[rng.below(4)]) } else { none },
  })

  options = random_sliding_options(edit rng)
  expect place_row(shifted, marks, requests, SharedOptions(options))
    == outside_model.place_row(shifted, marks, requests, options)
}

test "while ordinary marks come and go, the plot keeps its size" (seed: u32) {
  var rng = random.new(seed)
  extents = List.filled_by(3, _ => Extent(rng.below(18), rng.below(18)))
  first = search(small, random_weighted_marks(edit rng), extents, Options { gap: 1 })
  options = Options { gap: 1, previous: first?.position() }
  next = search(small, random_weighted_marks(edit rng), extents, options)
  expect first is not none and next?.plot == first?.plot
}

fn random_weighted_marks(edit rng: random.Rng) -> List<Mark> {
  random_marks(edit rng, 12).filter(mark => not mark.is_essential())
}
