// Proves that `Stroke.touches` is true exactly when the stroke and the box have a spot in common.

part of stroke

pub proof fn touching_is_sharing_a_spot(stroke: Stroke, box: Rect) {
  claim stroke.touches(box) == stroke.shares_a_spot(box)

  if stroke.touches(box) { touching_shares_a_spot(stroke, box) }
  prove every common: Spot {
    every progress: Progress {
      if common.is_in(box)
          and common.is_under_pen(stroke.from, stroke.to, stroke.thickness, progress.part) {
        stroke.touches(box)
      }
    }
  } by {
    sharing_a_spot_is_touching(stroke, box, common, progress.part)
  }
}

pub spec fn Stroke.shares_a_spot(self, box: Rect) -> Bool {
  any common: Spot {
    common.is_in(box) and common.is_on_path(@from, @to, @thickness)
  }
}

proof fn touching_shares_a_spot(stroke: Stroke, box: Rect) {
  require stroke.touches(box)
  claim stroke.shares_a_spot(box)

  (a, b) = (stroke.from, stroke.to)
  if stroke.end_reaches(a, box) {
    is_shared(stroke, box, at(box.closest_to(a), 1), 0)
  } else if stroke.end_reaches(b, box) {
    is_shared(stroke, box, at(box.closest_to(b), 1), 1)
  } else if stroke.crosses(box) {
    crossing_shares_a_spot(stroke, box)
  } else if box.corners().first_where(corner => stroke.side_reaches(corner)) is some(corner) {
    covered_corner_is_shared(stroke, box, corner)
  }
}

proof fn covered_corner_is_shared(stroke: Stroke, box: Rect, corner: Point) {
  require box.has(corner), stroke.side_reaches(corner)
  claim stroke.shares_a_spot(box)

  (a, b) = (stroke.from, stroke.to)
  (dx, dy) = (b.x - a.x, b.y - a.y)
  (part, scale) = (stroke.along(corner), squared_distance(a, b))
  algebra.pen_passes_over(dx, dy, corner.x - a.x, corner.y - a.y, stroke.thickness, part, scale)
  offset_from_pen(stroke, corner, part, scale)
  point_is_in(corner, box, scale)

  // The corner itself is the spot that they share.
  is_shared(stroke, box, at(corner, scale), part)
}

// Measures from the start of the segment, as the lemmas in `algebra` do.
proof fn offset_from_pen(stroke: Stroke, point: Point, part: Int, scale: Int) {
  spec a = stroke.from
  spec b = stroke.to
  spec pen = between(a, b, part, scale)
  claim at(point, scale).is_in_disc(pen, stroke.thickness) == algebra.is_under_pen(
    b.x - a.x,
    b.y - a.y,
    point.x - a.x,
    point.y - a.y,
    stroke.thickness,
    part,
    scale,
  )
}

proof fn point_is_in(point: Point, box: Rect, scale: Int) {
  require box.has(point), scale > 0
  claim at(point, scale).is_in(box)
}

proof fn is_shared(stroke: Stroke, box: Rect, common: Spot, part: Int) {
  require common.is_in(box), common.is_under_pen(stroke.from, stroke.to, stroke.thickness, part)
  claim stroke.shares_a_spot(box)
}

// A segment that starts outside the box enters it through one of its four sides.
proof fn crossing_shares_a_spot(stroke: Stroke, box: Rect) {
  require stroke.crosses(box)
  claim stroke.shares_a_spot(box)

  (a, b) = (stroke.from, stroke.to)
  (width, height) = ((b.x - a.x).abs(), (b.y - a.y).abs())
  (left, right) = if a.x <= b.x {
    (box.left - a.x, box.right - a.x)
  } else {
    (a.x - box.right, a.x - box.left)
  }

  (top, bottom) = if a.y <= b.y {
    (box.top - a.y, box.bottom - a.y)
  } else {
    (a.y - box.bottom, a.y - box.top)
  }

  prove height * left <= width * bottom and width * top <= height * right
  (part, scale) = if left <= 0 and top <= 0 {
    (0, 1)
  } else if left > 0 and width * top <= height * left {
    (left, width)
  } else {
    (top, height)
  }

  prove 0 <= part <= scale and scale > 0
  prove left * scale <= width * part <= right * scale
  prove top * scale <= height * part <= bottom * scale
  is_shared(stroke, box, between(a, b, part, scale), part)
}

proof fn sharing_a_spot_is_touching(stroke: Stroke, box: Rect, common: Spot, part: Int) {
  require common.is_in(box), common.is_under_pen(stroke.from, stroke.to, stroke.thickness, part)
  claim stroke.touches(box)

  pen_is_within_bounds(stroke, box, common, part)

  // The pen also covers the spot of the box that's nearest to its center.
  scale = common.scale
  pen = between(stroke.from, stroke.to, part, scale)
  x = min(max(pen.x, box.left * scale), box.right * scale)
  y = min(max(pen.y, box.top * scale), box.bottom * scale)
  algebra.nearer(common.x - pen.x, common.y - pen.y, x - pen.x, y - pen.y, stroke.thickness * scale)

  if x == pen.x or y == pen.y {
    pen_faces_a_side(stroke, box, part, scale)
  } else {
    corner = Point(
      if pen.x < x { box.left } else { box.right },
      if pen.y < y { box.top } else { box.bottom },
    )
    pen_on_corner(stroke, box, corner, part, scale)
  }
}

// What `touches` tests, once the bounds meet.
spec fn Stroke.reaches(self, box: Rect) -> Bool {
  @end_reaches(@from, box)
    or @end_reaches(@to, box)
    or @crosses(box)
    or box.corners().any(corner => @side_reaches(corner))
}

proof fn pen_is_within_bounds(stroke: Stroke, box: Rect, common: Spot, part: Int) {
  require common.is_in(box), common.is_under_pen(stroke.from, stroke.to, stroke.thickness, part)
  claim stroke.bounds().meets(box)

  (a, b, reach, scale) = (stroke.from, stroke.to, stroke.reach(), common.scale)
  pen = between(a, b, part, scale)
  (x, y) = (common.x - pen.x, common.y - pen.y)
  algebra.nearer(x, y, x, y, stroke.thickness * scale)
  mul_monotonic(stroke.thickness, 2 * reach, scale)
  algebra.ranges_meet(b.x - a.x, box.left - reach - a.x, box.right + reach - a.x, part, scale)
  algebra.ranges_meet(b.y - a.y, box.top - reach - a.y, box.bottom + reach - a.y, part, scale)
}

proof fn pen_on_corner(stroke: Stroke, box: Rect, corner: Point, part: Int, scale: Int) {
  require corner.x == box.left or corner.x == box.right,
    corner.y == box.top or corner.y == box.bottom
  require scale > 0, at(corner, scale).is_under_pen(stroke.from, stroke.to, stroke.thickness, part)
  claim stroke.reaches(box)

  (a, b) = (stroke.from, stroke.to)
  (dx, dy) = (b.x - a.x, b.y - a.y)

  // Without this step the search is so long that it only succeeds from a saved proof, and a program
  // that adds the package doesn't get those.
  offset_from_pen(stroke, corner, part, scale)

  algebra.covered_point(dx, dy, corner.x - a.x, corner.y - a.y, stroke.thickness, part, scale)
  end_is_near(stroke, a, box, corner)
  end_is_near(stroke, b, box, corner)

  // This step keeps the search short too.
  side_reaches_what_is_beside(stroke, corner)
}

proof fn side_reaches_what_is_beside(stroke: Stroke, point: Point) {
  spec a = stroke.from
  spec b = stroke.to
  claim if algebra.is_beside(b.x - a.x, b.y - a.y, point.x - a.x, point.y - a.y, stroke.thickness) {
    stroke.side_reaches(point)
  }
}

proof fn end_is_near(stroke: Stroke, end: Point, box: Rect, point: Point) {
  claim if box.has(point)
      and 4 * squared_distance(end, point) <= stroke.thickness * stroke.thickness {
    stroke.end_reaches(end, box)
  }

  closest = box.closest_to(end)

  // The closest point is no farther across than any other.
  algebra.squares_keep_order(end.x - closest.x, end.x - point.x)

  // It's no farther down, just as it's no farther across.
  algebra.squares_keep_order(end.y - closest.y, end.y - point.y)
}

proof fn pen_in_box(stroke: Stroke, box: Rect, part: Int, scale: Int) {
  require 0 <= part <= scale, between(stroke.from, stroke.to, part, scale).is_in(box)
  claim stroke.crosses(box)

  (a, b) = (stroke.from, stroke.to)
  (dx, dy) = (b.x - a.x, b.y - a.y)
  algebra.ranges_meet(dx, box.left - a.x, box.right - a.x, part, scale)
  algebra.ranges_meet(dy, box.top - a.y, box.bottom - a.y, part, scale)

  (x, other_x) = if dy >= 0 { (box.left, box.right) } else { (box.right, box.left) }
  (y, other_y) = if dx >= 0 { (box.bottom, box.top) } else { (box.top, box.bottom) }

  // One of those two corners is on one side of the segment.
  algebra.on_one_side(dx, dy, x - a.x, y - a.y, part, scale)

  // Swapping the axes shows that the opposite corner is on the other side.
  algebra.on_one_side(dy, dx, other_y - a.y, other_x - a.x, part, scale)
}

// The pen's center is level with the box, or straight above or below it, and near enough.
spec fn faces(pen: Spot, box: Rect, width: Int) -> Bool {
  across = max(box.left * pen.scale - pen.x, pen.x - box.right * pen.scale)
  down = max(box.top * pen.scale - pen.y, pen.y - box.bottom * pen.scale)
  pen.scale > 0 and min(across, down) <= 0 and 2 * max(across, down) <= width * pen.scale
}

// Slides the pen toward the side, until its segment ends, it passes a corner or it enters the box.
proof fn pen_faces_a_side(stroke: Stroke, box: Rect, part: Int, scale: Int) {
  require 0 <= part <= scale,
    faces(between(stroke.from, stroke.to, part, scale), box, stroke.thickness)
  claim stroke.reaches(box)

  (a, b, width) = (stroke.from, stroke.to, stroke.thickness)
  (dx, dy) = (b.x - a.x, b.y - a.y)
  (left, top, right, bottom) = (box.left - a.x, box.top - a.y, box.right - a.x, box.bottom - a.y)
  pen = Fraction { part, scale }
  if dy * part < top * scale {
    pen_has_stopped(stroke, box, slide(dx, dy, Ledge { left, right, top }, width, pen))
  } else if dy * part > bottom * scale {
    pen_has_stopped(stroke, box, slide(dx, -dy, Ledge { left, right, top: -bottom }, width, pen))
  } else if dx * part < left * scale {
    pen_has_stopped(
      stroke,
      box,
      slide(dy, dx, Ledge { left: top, right: bottom, top: left }, width, pen),
    )
  } else if dx * part > right * scale {
    pen_has_stopped(
      stroke,
      box,
      slide(dy, -dx, Ledge { left: top, right: bottom, top: -right }, width, pen),
    )
  } else {
    pen_in_box(stroke, box, part, scale)
  }
}

proof fn pen_has_stopped(stroke: Stroke, box: Rect, stop: Fraction) {
  spec scale = stop.scale
  spec pen = between(stroke.from, stroke.to, stop.part, scale)

  require 0 <= stop.part <= scale, faces(pen, box, stroke.thickness)
  require scale == 1 or pen.is_in(box) or is_off_a_corner(pen, box)

  claim stroke.reaches(box)

  if pen.is_in(box) {
    pen_in_box(stroke, box, stop.part, scale)
  } else if scale == 1 {
    end_faces_a_side(stroke, if stop.part == 0 { stroke.from } else { stroke.to }, box)
  } else {
    x = if pen.x <= box.left * scale { box.left } else { box.right }
    y = if pen.y <= box.top * scale { box.top } else { box.bottom }
    algebra.straight_offset(x * scale - pen.x, y * scale - pen.y, stroke.thickness * scale)
    pen_on_corner(stroke, box, Point(x, y), stop.part, scale)
  }
}

spec fn is_off_a_corner(pen: Spot, box: Rect) -> Bool {
  not box.left * pen.scale < pen.x < box.right * pen.scale
    and not box.top * pen.scale < pen.y < box.bottom * pen.scale
}

proof fn end_faces_a_side(stroke: Stroke, end: Point, box: Rect) {
  require faces(at(end, 1), box, stroke.thickness)
  claim stroke.end_reaches(end, box)

  closest = box.closest_to(end)
  algebra.straight_offset(end.x - closest.x, end.y - closest.y, stroke.thickness)
}

// So `may_touch` never rules out a stroke that touches.
proof fn touching_is_near_the_line(stroke: Stroke, box: Rect) {
  claim if stroke.touches(box) { stroke.line_is_near(box) }

  if not stroke.touches(box) { return }

  if stroke.end_reaches(stroke.from, box) {
    end_is_near_the_line(stroke, stroke.from, box)
  } else if stroke.end_reaches(stroke.to, box) {
    end_is_near_the_line(stroke, stroke.to, box)
  } else if stroke.crosses(box) {
    crossing_is_near_the_line(stroke, box)
  } else if box.corners().first_where(corner => stroke.side_reaches(corner)) is some(corner) {
    corner_is_near_the_line(stroke, box, corner)
  }
}

proof fn corner_is_near_the_line(stroke: Stroke, box: Rect, corner: Point) {
  require box.has(corner), stroke.side_reaches(corner)
  claim stroke.line_is_near(box)

  (a, b) = (stroke.from, stroke.to)
  (across, scale) = (stroke.across(corner), squared_distance(a, b))
  algebra.square_pen_reaches_as_far(
    b.x - a.x,
    b.y - a.y,
    across,
    scale,
    stroke.thickness,
    stroke.reach(),
  )
}

proof fn end_is_near_the_line(stroke: Stroke, end: Point, box: Rect) {
  require end == stroke.from or end == stroke.to, stroke.end_reaches(end, box)
  claim stroke.line_is_near(box)

  closest = box.closest_to(end)
  (dx, dy) = (stroke.to.x - stroke.from.x, stroke.to.y - stroke.from.y)
  (x, y) = (closest.x - end.x, closest.y - end.y)
  algebra.nearer(x, y, x, y, stroke.thickness)
  algebra.within_square_pen(dx, dy, x, y, stroke.reach())
  line_is_near_between(stroke, box, closest, closest)
}

proof fn crossing_is_near_the_line(stroke: Stroke, box: Rect) {
  require stroke.crosses(box)
  claim stroke.line_is_near(box)

  low = box.corners().first_where(corner => stroke.across(corner) <= 0) else return
  high = box.corners().first_where(corner => stroke.across(corner) >= 0) else return
  line_is_near_between(stroke, box, low, high)
}

proof fn line_is_near_between(stroke: Stroke, box: Rect, low: Point, high: Point) {
  require box.has(low), stroke.across(low) <= stroke.leeway()
  require box.has(high), stroke.across(high) >= -stroke.leeway()
  claim stroke.line_is_near(box)
}
