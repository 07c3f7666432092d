// The rules are stated with `Mark.touches`, so they'd hold even if that were wrong. These laws say
// what it means without using its arithmetic.

part of mark

spec fn is_in_disc(spot: Point, center: Point, radius: Int) -> Bool {
  (spot.x - center.x) * (spot.x - center.x) + (spot.y - center.y) * (spot.y - center.y)
    <= radius * radius
}

// A box touches a point exactly when it covers some spot of the point's disc.
pub proof fn touching_a_point_is_covering_some_of_it(mark: Mark, box: Rect) {
  claim if mark.shape is :point(center, radius) {
    mark.touches(box) == any spot: Point { box.has(spot) and is_in_disc(spot, center, radius) }
  }

  if mark.shape is :point(center, radius) {
    nearest = Point(center.x.clamp(box.left, box.right), center.y.clamp(box.top, box.bottom))
    within_radius(nearest.x - center.x, nearest.y - center.y, radius)
    prove mark.touches(box) == is_in_disc(nearest, center, radius)
  }
}

// A box that covers any point that a line or an area was drawn through touches it.
pub proof fn covering_a_data_point_is_touching(mark: Mark, box: Rect, index: Size) {
  claim if mark.shape is :line(points, _) and index < points.size and box.has(points[index]) {
    mark.touches(box)
  }

  claim if mark.shape is :area(outline) and index < outline.size and box.has(outline[index]) {
    mark.touches(box)
  }
}

// Whether the box covers the spot that's `part / whole` of the way from `a` to `b`.
spec fn covers_between(box: Rect, a: Point, b: Point, part: Int, whole: Int) -> Bool {
  0 < part < whole
    and box.left * whole <= a.x * whole + (b.x - a.x) * part <= box.right * whole
    and box.top * whole <= a.y * whole + (b.y - a.y) * part <= box.bottom * whole
}

// So does a box that a line only passes through, between two of its points.
pub proof fn crossing_a_line_is_touching(
  mark: Mark,
  box: Rect,
  index: Size,
  part: Int,
  whole: Int,
) {
  claim if mark.shape is :line(points, _)
      and index + 1 < points.size
      and covers_between(box, points[index], points[index + 1], part, whole) {
    mark.touches(box)
  }

  if mark.shape is :line(points, width) and index + 1 < points.size {
    segment = Stroke { from: points[index], to: points[index + 1], thickness: width }
    if covers_between(box, segment.from, segment.to, part, whole) {
      crossing_a_stroke(segment, box, part, whole)
    }
  }
}

proof fn crossing_a_stroke(segment: Stroke, box: Rect, part: Int, whole: Int) {
  require covers_between(box, segment.from, segment.to, part, whole)
  claim segment.touches(box)

  (a, b) = (segment.from, segment.to)
  (dx, dy) = (b.x - a.x, b.y - a.y)
  ranges_meet(dx, box.left - a.x, box.right - a.x, part, whole)
  ranges_meet(dy, box.top - a.y, box.bottom - a.y, part, whole)

  (x, other_x) = if dy >= 0 { (box.left, box.right) } else { (box.right, box.left) }
  (y, other_y) = if dx >= 0 { (box.bottom, box.top) } else { (box.top, box.bottom) }

  // One of those two corners is on one side of the segment.
  on_one_side(dx, dy, x - a.x, y - a.y, part, whole)

  // Swapping the axes shows that the opposite corner is on the other side.
  on_one_side(dy, dx, other_y - a.y, other_x - a.x, part, whole)
}

proof fn within_radius(x: Int, y: Int, radius: Int) {
  claim if radius >= 0 and x * x + y * y <= radius * radius {
    -radius <= x <= radius and -radius <= y <= radius
  }
}

proof fn ranges_meet(end: Int, low: Int, high: Int, part: Int, whole: Int) {
  require 0 < part < whole, low * whole <= end * part <= high * whole
  claim low <= max(end, 0) and min(end, 0) <= high
}

proof fn on_one_side(dx: Int, dy: Int, x: Int, y: Int, part: Int, whole: Int) {
  require whole > 0
  require dx * (y * whole - dy * part) >= 0, dy * (x * whole - dx * part) <= 0
  claim dx * y - dy * x >= 0
}
