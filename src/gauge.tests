import random
import ./geometry { max_coordinate }
import ./mark { Mark }
import ./model
import ./samples { random_box, random_mark, rect }

const plot: Rect = rect(0, 0, 40, 40)

fn share(shape: Shape, box: Rect) -> F64 { F64(Gauge(shape, plot).portion_under(box)) / F64(whole) }

test "a disc is measured by the area of it that shows" {
  expect share(:point(Point(20, 20), 9), rect(0, 0, 20, 20)).is_near(0.25, 1e-9)
  expect share(:point(Point(0, 20), 9), rect(0, 0, 20, 20)).is_near(0.5, 1e-9)
}

test "a disc that's far larger than the plot isn't measured low" {
  expect share(:point(Point(max_coordinate, 77_777_777), 2 * max_coordinate), rect(0, 0, 20, 20))
    >= 0.25
}

test "a stretch of a line is hidden if any of its width is" {
  line = Shape.line([Point(-40, 20), Point(40, 20)], 2)
  expect share(line, rect(11, 0, 19, each(19, 20, 30))).is_near(0.25, 1e-9)
}

test "a mark with no size counts in full" {
  shape = each(
    Shape.point(Point(5, 5), 0),
    Shape.line([Point(11, 5)], 4),
    Shape.line([Point(0, -1), Point(40, -1)], 4),
    Shape.area([Point(0, 5), Point(40, 5)]),
  )

  expect share(shape, rect(0, 0, 10, 10)) == 1.0
}

test "a portion is never less than the model's, and for a disc or a line it's the same" (
  seed: u32,
) {
  var rng = random.new(seed)
  for _ in 0..10 {
    mark = random_mark(edit rng)
    box = random_box(edit rng).grown(rng.below(9)).overlap(plot) else plot
    expect Gauge(mark.shape, plot).touches(box) == model.touches(mark, box)
    if not model.touches(mark, box) { continue }

    (least, most) = model.portion_hidden(mark, plot, box)
    expect share(mark.shape, box) >= least
    if mark.shape is not :area(_) { expect share(mark.shape, box) <= most }
  }
}
