// Facts about plain numbers, for the proofs about strokes. In each, a segment runs from
// (0, 0) to (dx, dy), and a pen is `part / scale` of the way along it.

pub spec data Fraction { part: Int, scale: Int }

pub proof fn squares_keep_order(a: Int, b: Int) {
  claim (a.abs() <= b.abs()) == (a * a <= b * b)
  claim if a == b { a * a == b * b }
}

pub spec fn squared(x: Int, y: Int) -> Int { x * x + y * y }

// A shorter offset is within the same distance, and so is each of its two parts.
pub proof fn nearer(x: Int, y: Int, near_x: Int, near_y: Int, diameter: Int) {
  require diameter >= 0, 4 * squared(x, y) <= diameter * diameter
  require near_x.abs() <= x.abs(), near_y.abs() <= y.abs()
  claim 4 * squared(near_x, near_y) <= diameter * diameter
  claim 2 * near_x.abs() <= diameter and 2 * near_y.abs() <= diameter
}

pub proof fn straight_offset(x: Int, y: Int, diameter: Int) {
  require x == 0 or y == 0, 2 * (x + y).abs() <= diameter
  claim 4 * squared(x, y) <= diameter * diameter
}

pub proof fn ranges_meet(end: Int, low: Int, high: Int, part: Int, scale: Int) {
  require scale > 0, 0 <= part <= scale, low * scale <= end * part <= high * scale
  claim low <= max(end, 0) and min(end, 0) <= high
}

pub proof fn on_one_side(dx: Int, dy: Int, x: Int, y: Int, part: Int, scale: Int) {
  require scale > 0
  require dx * (y * scale - dy * part) >= 0, dy * (x * scale - dx * part) <= 0
  claim dx * y - dy * x >= 0
}

pub proof fn within_square_pen(dx: Int, dy: Int, x: Int, y: Int, reach: Int) {
  require x.abs() <= reach, y.abs() <= reach
  claim (dx * y - dy * x).abs() <= reach * (dx.abs() + dy.abs())
}

pub proof fn square_pen_reaches_as_far(
  dx: Int,
  dy: Int,
  across: Int,
  scale: Int,
  width: Int,
  reach: Int,
) {
  require scale == squared(dx, dy), 0 <= width <= 2 * reach
  require 4 * across * across <= width * width * scale
  claim across.abs() <= reach * (dx.abs() + dy.abs())

  sides = dx.abs() + dy.abs()
  mul_monotonic(width * width, 4 * reach * reach, scale)
  squares_keep_order(across, reach * sides)
}

pub spec fn is_under_pen(
  dx: Int,
  dy: Int,
  x: Int,
  y: Int,
  width: Int,
  part: Int,
  scale: Int,
) -> Bool {
  4 * squared(x * scale - dx * part, y * scale - dy * part) <= (width * scale) * (width * scale)
}

pub spec fn is_beside(dx: Int, dy: Int, x: Int, y: Int, width: Int) -> Bool {
  across = dx * y - dy * x
  0 < dx * x + dy * y < squared(dx, dy) and 4 * across * across <= width * width * squared(dx, dy)
}

// The pen covers a point that's beside the segment, as it passes closest to it.
pub proof fn pen_passes_over(dx: Int, dy: Int, x: Int, y: Int, width: Int, part: Int, scale: Int) {
  require is_beside(dx, dy, x, y, width), part == dx * x + dy * y, scale == squared(dx, dy)
  claim is_under_pen(dx, dy, x, y, width, part, scale)

  across = dx * y - dy * x
  straight_across(dx, dy, x * scale - dx * part, y * scale - dy * part, width, across, scale)
}

proof fn straight_across(dx: Int, dy: Int, x: Int, y: Int, width: Int, across: Int, scale: Int) {
  require x == -dy * across,
    y == dx * across,
    scale == squared(dx, dy),
    4 * across * across <= width * width * scale
  claim 4 * squared(x, y) <= (width * scale) * (width * scale)
}

// A point that the pen covers is beside the segment, or else near one of its ends.
pub proof fn covered_point(dx: Int, dy: Int, x: Int, y: Int, width: Int, part: Int, scale: Int) {
  require scale > 0, 0 <= part <= scale, is_under_pen(dx, dy, x, y, width, part, scale)
  claim is_beside(dx, dy, x, y, width)
    or 4 * squared(x, y) <= width * width
    or 4 * squared(x - dx, y - dy) <= width * width

  along = dx * x + dy * y
  if along <= 0 {
    // The pen only moves away from such a point. Past the other end, the same goes in reverse.
    behind_the_start(dx, dy, x, y, width, part, scale)
  } else if along >= squared(dx, dy) {
    behind_the_start(-dx, -dy, x - dx, y - dy, width, scale - part, scale)
  } else {
    near_the_line(
      dx,
      dy,
      x * scale - dx * part,
      y * scale - dy * part,
      width,
      dx * y - dy * x,
      scale,
    )
  }
}

proof fn behind_the_start(dx: Int, dy: Int, x: Int, y: Int, width: Int, part: Int, scale: Int) {
  require scale > 0, part >= 0, dx * x + dy * y <= 0, is_under_pen(dx, dy, x, y, width, part, scale)
  claim 4 * squared(x, y) <= width * width
}

proof fn near_the_line(dx: Int, dy: Int, x: Int, y: Int, width: Int, across: Int, scale: Int) {
  require scale > 0,
    dx * y - dy * x == across * scale,
    4 * squared(x, y) <= (width * scale) * (width * scale)
  claim 4 * across * across <= width * width * squared(dx, dy)

  // By Pythagoras, the distance has a part across the segment, and this part along it.
  squares_keep_order(0, dx * x + dy * y)
  mul_monotonic(4 * squared(x, y), (width * scale) * (width * scale), squared(dx, dy))
}

// A level edge of a box, from (left, top) to (right, top).
pub spec data Ledge { left: Int, right: Int, top: Int }

// The pen is straight above the ledge, and near enough to reach it.
spec fn is_over(dx: Int, dy: Int, ledge: Ledge, width: Int, pen: Fraction) -> Bool {
  pen.scale > 0
    and 0 <= pen.part <= pen.scale
    and ledge.left * pen.scale <= dx * pen.part <= ledge.right * pen.scale
    and 0 <= 2 * (ledge.top * pen.scale - dy * pen.part) <= width * pen.scale
}

// The pen is at an end of its segment, above an end of the ledge, or on the ledge.
spec fn is_stopped(dx: Int, dy: Int, ledge: Ledge, pen: Fraction) -> Bool {
  pen.scale == 1
    or dx * pen.part == ledge.left * pen.scale
    or dx * pen.part == ledge.right * pen.scale
    or dy * pen.part == ledge.top * pen.scale
}

// Slides a pen downhill for as long as it's over the ledge.
pub spec fn slide(dx: Int, dy: Int, ledge: Ledge, width: Int, pen: Fraction) -> Fraction {
  opaque

  require is_over(dx, dy, ledge, width, pen)
  decreases (if dy < 0 { 2 } else if dx < 0 { 1 } else { 0 })
  claim is_over(dx, dy, ledge, width, result) and is_stopped(dx, dy, ledge, result)

  Ledge { left, right, top } = ledge
  if dy < 0 {
    from_the_end = Ledge { left: left - dx, right: right - dx, top: top - dy }
    return rest(slide(-dx, -dy, from_the_end, width, rest(pen)))
  }

  if dx < 0 {
    return slide(-dx, dy, Ledge { left: -right, right: -left, top }, width, pen)
  }

  proof stays_over(dx, dy, ledge, width, pen, first_stop(dx, dy, ledge))
  first_stop(dx, dy, ledge)
}

spec fn rest(pen: Fraction) -> Fraction {
  Fraction { part: pen.scale - pen.part, scale: pen.scale }
}

spec fn first_stop(dx: Int, dy: Int, ledge: Ledge) -> Fraction {
  if dx <= ledge.right and dy <= ledge.top {
    Fraction { part: 1, scale: 1 }
  } else if dx > ledge.right and dy * ledge.right <= dx * ledge.top {
    Fraction { part: ledge.right, scale: dx }
  } else {
    Fraction { part: ledge.top, scale: dy }
  }
}

proof fn stays_over(dx: Int, dy: Int, ledge: Ledge, width: Int, pen: Fraction, stop: Fraction) {
  require dx >= 0, dy >= 0, is_over(dx, dy, ledge, width, pen), stop == first_stop(dx, dy, ledge)
  claim is_over(dx, dy, ledge, width, stop) and is_stopped(dx, dy, ledge, stop)
}
