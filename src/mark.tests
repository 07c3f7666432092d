import random
import ./model
import ./samples { random_box, random_mark, rect }

test "a point is round, and so can miss a corner that its square would touch" {
  dot = Mark.point(Point(0, 0), 5, :essential)
  expect dot.touches(rect(3, 4, 9, 9))
  expect not dot.touches(rect(4, 4, 9, 9))
}

test "a line is neither closed nor filled, and an area is both" {
  points: List<Point> = [Point(0, 0), Point(20, 0), Point(20, 20), Point(0, 20)]
  box = each(rect(-1, 9, 1, 11), rect(9, 9, 11, 11))
  expect not Mark.line(points, 2, :essential).touches(box)
  expect Mark.area(points, :essential).touches(box)
}

test "the middle of a five-pointed star is filled" {
  star: List<Point> = [Point(50, 0), Point(80, 90), Point(2, 35), Point(98, 35), Point(20, 90)]
  expect Mark.area(star, :essential).touches(rect(48, 48, 52, 52))
}

test "a line of one point is a dot, and a mark with no points is nowhere" {
  marks = [
    Mark.line([], 9, :essential),
    Mark.line([Point(12, 5)], 4, :essential),
    Mark.area([], :essential),
    Mark.rect(rect(2, 2, 3, 3), :weight(0)),
  ]

  expect touched_by(marks, rect(0, 0, 10, 10)) == [1, 3]
}

test "touching agrees with the model" (seed: u32) {
  var rng = random.new(seed)
  for _ in 0..50 {
    mark = random_mark(edit rng)
    box = random_box(edit rng)
    expect mark.touches(box) == model.touches(mark, box)
  }
}
