import random
import ./geometry { Point }
import ./samples { random_box, random_marks, rect }

const plot: Rect = rect(0, 0, 600, 400)

test "a point counts by its weight, unless it's essential or off the plot" {
  map = Occupancy(plot, [
    Mark.point(Point(50, 50), 1, :weight(3)),
    Mark.point(Point(300, 300), 30, :weight(1)),
    Mark.point(Point(60, 60), 3, :essential),
    Mark.point(Point(700, 60), 3, :weight(100)),
  ])

  expect map.share_under(rect(0, 0, 100, 100)).is_near(0.75, 1e-4)
  expect map.share_under(rect(200, 200, 400, 400)).is_near(0.25, 1e-4)
  expect map.share_under(rect(200, 0, 400, 100)) == 0.0
  expect map.share_under(plot) == 1.0
}

test "hiding a quarter of what shows of a line or an area costs a quarter of its weight" {
  mark = each(
    Mark.line([Point(-900, 200), Point(600, 200)], 2, :weight(1)),
    Mark.rect(rect(0, 100, 600, 900), :weight(u32.max_value())),
  )

  expect Occupancy(plot, [mark]).share_under(rect(301, 0, 451, 400)).is_near(0.25, 0.01)
}

test "an empty plot has no weight anywhere" { expect Occupancy(plot, []).share_under(plot) == 0.0 }

test "a box weighs at least the marks that it holds, and at most those next to it" (seed: u32) {
  var rng = random.new(seed)
  marks = random_marks(edit rng, 10).filter(mark => mark.shape.stroke_count() > 0)
  (far, cell) = each((90, 1), (2510, 10), (9000, 36))
  map = Occupancy(rect(-50, -50, far, far), marks)
  total = weight_of(marks)
  for _ in 0..20 {
    box = random_box(edit rng).grown(rng.below(20))
    weight = map.share_under(box) * total
    expect weight >= weight_of(marks.filter(mark => is_within(mark, box))) - 1e-3
    expect weight <= weight_of(marks.filter(mark => mark.touches(box.grown(cell)))) + 1e-3
    if weight_of(marks.filter(mark => mark.touches(box))) > 0.0 { expect weight > 0.0 }
  }
}

fn weight_of(marks: [Mark]) -> F64 {
  F64(marks.sum(mark => if mark.importance is :weight(weight) { Int(weight) } else { 0 }))
}

fn is_within(mark: Mark, box: Rect) -> Bool {
  every index in 0..mark.shape.stroke_count() { box.contains(mark.shape.stroke(index).bounds()) }
}
