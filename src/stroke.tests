import random
import ./model
import ./samples { random_box, random_point, random_point_near, rect }

test "a segment touches a box that it passes through, with both ends outside" {
  expect Stroke { from: Point(-5, 4), to: Point(15, 6), thickness: 0 }.touches(rect(0, 0, 10, 10))
}

test "a slanted stroke touches a corner at exactly half its thickness" {
  // The corner (1, 7) is 5 from this segment.
  stroke = Stroke { from: Point(0, 0), to: Point(8, 6), thickness: 10 }
  expect stroke.touches(rect(-9, 7, 1, 17))
  expect not Stroke { ..stroke, thickness: 9 }.touches(rect(-9, 7, 1, 17))
}

test "a miss by less than one unit is told apart at the ends of the coordinates" {
  far = max_coordinate
  diagonal = Stroke { from: Point(-far, -far), to: Point(far, far), thickness: 1 }
  expect not diagonal.touches(rect(1, -far, far, 0))
  expect Stroke { ..diagonal, thickness: 2 }.touches(rect(1, -far, far, 0))
  expect Stroke { ..diagonal, thickness: 3 * far }.touches(rect(far, -far, far, -far))
}

test "touching agrees with the model" (seed: u32) {
  reach = each(1, 40)
  var rng = random.new(seed)
  for _ in 0..50 {
    from = random_point(edit rng)
    to = random_point_near(edit rng, from, reach)
    thickness = rng.below(12)
    box = random_box(edit rng)
    stroke = Stroke { from, to, thickness }
    expect stroke.touches(box) == model.segment_touches(from, to, thickness, box)
  }
}
