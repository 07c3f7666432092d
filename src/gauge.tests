import random
import ./geometry { max_coordinate }
import ./mark { Mark }
import ./model
import ./samples { random_box, random_mark, random_point, rect, small }

fn share(shape: Shape, box: Rect) -> F64 {
  F64(Gauge(shape, small).portion_under(box)) / F64(whole)
}

test "a disc is measured by the area of it that shows" {
  expect share(:point(Point(20, 20), 9), rect(0, 0, 20, 20)).is_near(0.25, 1e-9)
  expect share(:point(Point(0, 20), 9), rect(0, 0, 20, 20)).is_near(0.5, 1e-9)
}

test "a disc that's far larger than the plot isn't measured low" {
  expect share(:point(Point(max_coordinate, 77_777_777), 2 * max_coordinate), rect(0, 0, 20, 20))
    >= 0.25
}

test "a stretch of a line is hidden if any of its width is" {
  line = Shape.line([Point(-40, 20), Point(40, 20)], 2)
  expect share(line, rect(11, 0, 19, each(19, 20, 30))).is_near(0.25, 1e-9)
}

test "a mark with no size counts in full" {
  shape = each(
    Shape.point(Point(5, 5), 0),
    Shape.line([Point(11, 5)], 4),
    Shape.line([Point(0, -1), Point(40, -1)], 4),
    Shape.area([Point(0, 5), Point(40, 5)]),
    Shape.area([Point(-8, -2), Point(4, 3)]),
  )

  expect share(shape, rect(each(0, 4), 0, 10, 10)) == 1.0
}

test "a portion is never less than the model's, and for a disc or a line it's the same" (
  seed: u32,
) {
  var rng = random.new(seed)
  for _ in 0..10 {
    mark = random_mark(edit rng)
    box = random_box(edit rng).grown(rng.below(9)).overlap(small) else small
    expect Gauge(mark.shape, small).touches(box) == model.touches(mark, box)
    if not model.touches(mark, box) { continue }

    (least, most) = model.portion_hidden(mark, small, box)
    expect share(mark.shape, box) >= least
    if mark.shape is not :area(_) { expect share(mark.shape, box) <= most }
  }
}

test "what's past the frame adds nothing to a line's hidden length" (seed: u32) {
  var rng = random.new(seed)
  box = random_box(edit rng).grown(rng.below(20)).overlap(small) else small
  width = rng.below(30)

  // The line starts in the plot, leaves it at one side, and then wanders about beyond that side.
  side = rng.below(4)
  shown = [Point(20, 20), past_side(side, random_point(edit rng), 1)]
  beyond = List.filled_by(4, _ => past_side(side, random_point(edit rng), rng.between(1, 9)))
  expect share(:line(shown + beyond, width), box) == share(:line(shown, width), box)
}

fn past_side(side: Int, point: Point, distance: Int) -> Point {
  match side {
    0 => Point(small.left - distance, point.y)
    1 => Point(point.x, small.top - distance)
    2 => Point(small.right + distance, point.y)
    else => Point(point.x, small.bottom + distance)
  }
}

test "rounding hardly changes a portion at the end of the coordinates" (seed: u32) {
  var rng = random.new(seed)
  shape = random_mark(edit rng).shape
  box = random_box(edit rng).overlap(small) else small
  far_shape: Shape = match shape {
    :point(center, radius) => :point(far_off(center), radius)
    :line(points, width) => :line(points.map(far_off), width)
    :area(outline) => :area(outline.map(far_off))
  }

  portion = Gauge(far_shape, far_rect(small)).portion_under(far_rect(box))
  expect (F64(portion) / F64(whole) - share(shape, box)).abs() < 1e-4
}

fn far_off(point: Point) -> Point {
  Point(point.x + max_coordinate - 99, point.y - max_coordinate + 99)
}

fn far_rect(box: Rect) -> Rect {
  Rect.between(far_off(box.corners()[0]), far_off(box.corners()[2]))
}
