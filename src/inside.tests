import random
import ./geometry { Extent, Point }
import ./options { Options }
import ./samples { random_box, random_marks, rect, small }

const plot: Rect = rect(0, 0, 400, 300)
const tall: Extent = Extent(60, 80)
const wide: Extent = Extent(200, 20)

fn search(
  area: Rect,
  marks: [Mark],
  extents: [Extent],
  options: Options,
  taken: Taken = Taken {},
) -> Placement? {
  place(area, marks, Request { extents, previous: options.previous }, SharedOptions(options), taken)
}

// A dot in each corner, clockwise from the top left.
fn corner_dots(weights: [u32; 4]) -> List<Mark> {
  List.filled_by(4, i => Mark.point(rect(30, 30, 370, 270).corners()[i], 3, :weight(weights[i])))
}

test "a rising line sends the legend to the top left" {
  marks = [Mark.line([Point(0, 300), Point(400, 0)], 2, :weight(1))]
  expect search(plot, marks, [tall, wide], Options {})?.box == rect(8, 8, 68, 88)
}

test "a later shape is used if only it fits in the clear" {
  marks = [Mark.rect(rect(0, 40, 400, 300), :weight(1))]
  expect search(plot, marks, [tall, wide], Options {})?.box == rect(192, 8, 392, 28)
}

test "a clear slot is found even if it's tighter than the map's cells" {
  large = rect(0, 0, 40_000, 30_000)
  marks = [
    Mark.rect(rect(0, 89, 40_000, 30_000), :weight(0)),
    Mark.rect(rect(69, 0, 40_000, 89), :weight(1)),
  ]

  expect search(large, marks, [tall], Options {})?.box == rect(8, 8, 68, 88)
}

test "a corner with room around it beats one that only just misses a mark" {
  marks = [Mark.point(Point(360, 92), 3, :weight(1))]
  expect search(plot, marks, [tall], Options {})?.box == rect(8, 8, 68, 88)
}

test "if nothing is clear, the lightest mark is hidden" {
  options = Options { steps: 1, tolerance: 1.0 }
  expect search(plot, corner_dots([5, 4, 3, 2]), [tall], options)?.hidden == [3]
  expect search(plot, corner_dots([1, 4, 3, 2]), [tall], options)?.hidden == [0]
}

test "nothing over the tolerance is hidden" {
  marks = corner_dots([1, 3, 3, 3])
  expect search(plot, marks, [tall], Options { steps: 1, tolerance: 0.11 })?.hidden == [0]
  expect search(plot, marks, [tall], Options { steps: 1, tolerance: 0.09 }) is none
}

test "hiding just what's tolerated is allowed" {
  expect search(plot, corner_dots([1, 16, 16, 17]), [tall], Options { steps: 1 })?.hidden_share
    == 0.02
}

test "if the map's best position hides too much, the next one is taken" {
  // At the top left, the map puts a quarter of the square under the box, where 49% of it is.
  marks = [
    Mark.rect(rect(9, 9, 19, 19), :weight(10)),
    Mark.point(Point(2545, 1000), 0, :weight(3)),
    Mark.point(Point(0, 2560), 0, :weight(7)),
  ]

  options = Options { gap: 12, steps: 1, tolerance: 0.2 }
  large = rect(0, 0, 2560, 2560)
  placed = search(large, marks, [Extent(100, 2536)], options)
  expect placed?.hidden == [1] and placed?.hidden_share == 0.15
  expect search(large, marks, [Extent(100, 2536)], Options { ..options, weighings: 1 }) == placed
}

test "between the corners, the search gives up once its weighings are used" {
  // The map's best is the left corner, which hides too much. The middle is next.
  marks = [
    Mark.rect(rect(9, 9, 19, 19), :weight(10)),
    Mark.point(Point(1280, 1000), 0, :weight(3)),
    Mark.point(Point(2545, 1000), 0, :weight(7)),
  ]

  options = Options { gap: 12, steps: 2, tolerance: 0.2, weighings: 2 }
  large = rect(0, 0, 2560, 2560)
  expect search(large, marks, [Extent(100, 2536)], options)?.hidden == [1]
  expect search(large, marks, [Extent(100, 2536)], Options { ..options, weighings: 1 }) is none
}

test "any weight is hidden rather than an essential mark" {
  var marks = corner_dots([0, 0, 0, u32.max_value()])
  marks.push(Mark.line([Point(0, 20), Point(380, 20), Point(380, 300)], 0, :essential))
  expect search(plot, marks, [tall], Options { steps: 1, tolerance: 1.0 })?.hidden == [3]
}

test "over a mark that fills the plot, with or without a weight, a corner wins" {
  marks = [Mark.rect(plot, :weight(each(0, 1)))]
  placement = search(plot, marks, [tall], Options { tolerance: 1.0 }) else panic("it fits")
  expect candidates.standing(placement.box, plot, none, 8) == :corner
}

test "where the map's cells fall doesn't draw a small legend from a corner, or from where it was" {
  large = rect(0, 0, 1600, 1000)
  (shade, tiny) = (Mark.rect(large, :weight(1)), Extent(122, 26))
  expect search(large, [shade], [tiny], Options {})?.box == rect(1470, 8, 1592, 34)

  previous = rect(650, 501, 772, 527)
  marks = [shade, Mark.point(Point(700, 497), 3, :weight(1))]
  expect search(large, marks, [tiny], Options { previous: :inside(previous) })?.box == previous
}

test "a heavy mark that's only near a position doesn't make the legend hide another" {
  marks = [
    Mark.rect(plot, :weight(each(0, 1))),
    Mark.point(Point(69, 150), 0, :weight(99)),
    Mark.point(Point(360, 150), 3, :weight(1)),
  ]

  expect search(plot, marks, [Extent(60, 284)], Options { steps: 1 })?.hidden == [0]
}

test "the previous box is kept while it's clear, even off the steps and close to a mark" {
  previous = rect(101, 133, 301, 153)
  marks = [Mark.point(Point(200, 130), 2, :weight(1))]
  expect search(plot, marks, [tall, wide], Options { previous: :inside(previous) })?.box == previous
}

test "a legend that a mark runs into steps aside, and doesn't jump to another corner" {
  marks = [Mark.point(Point(360, 8), 2, :weight(1))]
  options = Options { previous: :inside(rect(332, 8, 392, 88)) }
  expect search(plot, marks, [tall], options)?.box == rect(332, 17, 392, 97)
}

test "a legend only moves to hide much less, even if its size has changed" {
  previous = each(rect(8, 8, 68, 88), rect(8, 8, 64, 88))
  options = Options { steps: 1, tolerance: 1.0, previous: :inside(previous) }
  expect search(plot, corner_dots([11, 10, 20, 20]), [tall], options)?.hidden == [0]
  expect search(plot, corner_dots([13, 10, 20, 20]), [tall], options)?.hidden == [1]
}

test "a previous box that's off the plot draws the legend to the nearest corner" {
  options = Options { previous: :inside(rect(-500, 900, -440, 980)) }
  expect search(plot, [], [tall], options)?.box == rect(8, 212, 68, 292)
}

test "a box keeps the gap from an earlier one, or one unit if there's no gap" {
  (gap, spacing) = each((8, 8), (0, 1))
  previous = rect(100, 100, 160, 180)
  options = Options { gap, previous: :inside(previous) }
  distance = each(spacing, spacing - 1)
  earlier = each(
    rect(0, 0, 100 - distance, 300),
    rect(0, 0, 400, 100 - distance),
    rect(160 + distance, 0, 400, 300),
    rect(0, 180 + distance, 400, 300),
    rect(160 + distance, 180 + distance, 400, 300),
  )

  placed = search(plot, [], [tall], options, Taken { boxes: [earlier] }) else panic("it fits")
  expect (placed.box == previous) == (distance == spacing) and placed.hidden == []
}

test "a box may hide just what the earlier ones left of the tolerance" {
  marks = corner_dots([2, 32, 33, 33])
  options = Options { steps: 1, tolerance: 0.03 }
  expect search(plot, marks, [tall], options, Taken { share: 0.01 })?.hidden_share == 0.02
  expect search(plot, marks, [tall], options, Taken { share: 0.011 }) is none
}

test "no position that has to be weighed beats the chosen one" (seed: u32) {
  var rng = random.new(seed)
  marks = random_marks(edit rng, 12) + [Mark.rect(small, :weight(each(0, 1)))]
  extents = [Extent(6, 14), Extent(18, 5)]
  options = Options {
    tolerance: each(0.05, 1.0) * rng.float(),
    gap: 1,
    steps: 5,
    previous: :inside(random_box(edit rng)),
    weighings: each(1, 200),
  }

  request = Request { extents, previous: options.previous }
  ranked = candidates.ranked(small, request, SharedOptions(options)).map(tested => tested.box)
  placed = search(small, marks, extents, options)
  foreground = marks.filter(mark => mark.importance != :weight(0))
  var scales = Scales(small, marks)
  for at, box in ranked {
    standing = candidates.standing(box, small, options.previous, options.gap)
    if standing is :elsewhere and options.weighings < ranked.size { continue }
    if marks.any(mark => mark.is_essential() and mark.touches(box)) { continue }

    share = scales.share_under(box)
    if share > options.tolerance { continue }

    chosen = placed else panic("a position is tolerable")
    expect chosen.hidden_share == scales.share_under(chosen.box)

    cost = chosen.hidden_share
      * candidates.standing(chosen.box, small, options.previous, options.gap).factor
    expect cost <= share * standing.factor
    if cost < share * standing.factor { continue }

    // Touching only background beats touching the very edge of a mark, though both cost nothing.
    is_clear = not foreground.any(mark => mark.touches(box))
    is_chosen_clear = not foreground.any(mark => mark.touches(chosen.box))
    if is_clear == is_chosen_clear {
      expect ranked[..at + 1].has(chosen.box)
    } else {
      expect is_chosen_clear
    }
  }
}
