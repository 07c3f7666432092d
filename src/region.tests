import random
import ./geometry { Point, max_coordinate }
import ./model
import ./samples { random_box, random_point, rect, small }

fn region(outline: [Point], frame: Rect) -> Region {
  edges = List.filled_by(outline.size, i => Stroke {
    from: outline[i],
    to: outline[(i + 1) % outline.size],
    thickness: 0,
  })

  Region(edges, frame)
}

test "a triangle is measured exactly, even where the plot cuts it off" {
  triangle = region([Point(0, 0), Point(60, 0), Point(0, 60)], small)
  expect triangle.least_area.is_near(1400.0, 1e-9)
  expect triangle.most_under(rect(25, 25, 40, 40)).is_near(50.0, 1e-9)
}

test "both halves of a bow tie count, and what's wound around twice counts once" {
  (outline, area): (List<Point>, F64) = each(
    ([Point(0, 0), Point(40, 40), Point(40, 0), Point(0, 40)], 800.0),
    (small.corners()[..] + small.corners()[..], 1600.0),
  )

  expect region(outline, small).least_area.is_near(area, 1e-9)
  expect region(outline, small).most_under(small).is_near(area, 1e-9)
}

test "a sliver across all the coordinates is measured to within a millionth" {
  far = max_coordinate
  sliver =
    region([Point(-far, -far), Point(far, far), Point(far, far - 1)], rect(-far, -far, far, far))
  expect (sliver.most_under(rect(0, -far, far, far)) / sliver.least_area).is_near(0.75, 1e-6)
}

test "an outline that doesn't cross itself is measured exactly" (seed: u32) {
  var rng = random.new(seed)
  var outline = List.filled_by(8, i => Point(7 * i - 5, rng.between(-10, 45)))
  outline.extend([Point(44, 46), Point(-5, 46)])
  if rng.chance(0.5) { outline = outline.map(point => Point(point.y, point.x)) }

  box = random_box(edit rng).overlap(small) else small
  expect (region(outline, small).least_area - model.area_in(outline, small)).abs() < 1e-6
  expect (region(outline, small).most_under(box) - model.area_in(outline, box)).abs() < 1e-6
}

test "any outline is measured closely, and errs on the safe side" (seed: u32) {
  var rng = random.new(seed)
  outline = List.filled_by(rng.between(1, 9), _ => random_point(edit rng))
  box = random_box(edit rng).overlap(small) else small
  expect -1e-6 < model.area_in(outline, small) - region(outline, small).least_area < 48.0
  expect -1e-6 < region(outline, small).most_under(box) - model.area_in(outline, box) < 48.0
}

test "an outline with too many pieces to cut at every corner still errs on the safe side" {
  // A comb that points right. Tooth i is 2 high and 2 * (i + 1) long.
  var comb = List.filled_by(2000, i => Point(i % 2 * (i + 1), i))
  comb.push(Point(0, 2000))
  measured = region(comb, rect(0, 0, 2000, 2000))
  expect 0.99 * 1_001_000.0 < measured.least_area < 1_001_000.0 - 1.0
  expect 250_500.0 <= measured.most_under(rect(0, 0, 2000, 1000)) < 1.01 * 250_500.0
}
