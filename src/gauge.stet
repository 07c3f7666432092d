// Measures the portion of one mark that a box hides, out of what shows of it in the plot.

import ./bundles { Bundles }
import ./geometry { Length, Point, Rect }
import ./mark { Shape }
import ./region { Region }
import ./stroke { Stroke, any_touches }

// A portion is a whole number, so that adding up many of them loses nothing.
pub const whole = 1 << 40
pub type Portion = Int where 0 <= it <= whole

pub type Gauge { strokes: Bundles, body: Body }

// `shown` is a disc's area, or a line's length, within the plot.
type Body =
  | disc(center: Point, radius: Length, shown: F64)
  | line(frame: Rect, shown: F64)
  | area(Region)

pub spec fn Gauge.is_for(self, shape: Shape) -> Bool {
  @strokes.strokes() == shape.strokes() and (@body is :area(_)) == (shape is :area(_))
}

// `frame` is the part of the plot that's within the shape's bounds.
pub fn Gauge.new(shape: Shape, frame: Rect) -> Gauge {
  claim result.is_for(shape)

  own = List.filled_by(shape.stroke_count(), index => shape.stroke(index))
  body: Body = match shape {
    :point(center, radius) =>
      :disc(center, radius, disc_area(center, radius, frame) - disc_error(radius))
    :line(_, _) => :line(frame, own.sum(stroke => length_near(stroke, frame, frame)))
    :area(_) => :area(Region(own, frame))
  }

  Gauge { strokes: Bundles(own), body }
}

pub spec fn Gauge.blocks(self, box: Rect) -> Bool {
  any_touches(@strokes.strokes(), box)
    or (@body is :area(_) and stroke.total_winding(@strokes.strokes(), box.top_left()) != 0)
}

pub fn Gauge.touches(self, box: Rect) -> Bool {
  claim result == @blocks(box)

  (@body is :area(_) and @strokes.winding(box.top_left()) != 0) or @strokes.touches(box)
}

// For a box that touches the mark. If nothing of it shows that has a size, it counts in full.
pub fn Gauge.portion_under(self, box: Rect) -> Portion {
  (hidden, shown) = match @body {
    :disc(center, radius, area) => (disc_area(center, radius, box) + disc_error(radius), area)
    :line(frame, length) =>
      (@strokes.sum_near(box, stroke => length_near(stroke, box, frame)), length)
    :area(filled) => (filled.most_under(box), filled.least_area)
  }

  if shown <= 0.0 { return whole }
  (hidden / shown * F64(whole)).ceil().to_int_clamped(0, whole)
}

// The length of the segment that's within `frame`, and has any of its width under the box.
fn length_near(stroke: Stroke, box: Rect, frame: Rect) -> F64 {
  (from, to, reach) = (stroke.from, stroke.to, F64(stroke.thickness) / 2.0)
  left = max(F64(box.left) - reach, F64(frame.left))
  top = max(F64(box.top) - reach, F64(frame.top))
  right = min(F64(box.right) + reach, F64(frame.right))
  bottom = min(F64(box.bottom) + reach, F64(frame.bottom))
  if left > right or top > bottom { return 0.0 }

  (dx, dy) = (F64(to.x - from.x), F64(to.y - from.y))
  across = stretch_between(left - F64(from.x), right - F64(from.x), dx)
  down = stretch_between(top - F64(from.y), bottom - F64(from.y), dy)
  max(min(across.1, down.1) - max(across.0, down.0), 0.0) * (dx * dx + dy * dy).sqrt()
}

// On the way from 0 to `end`, when a number comes between `low` and `high`, and when it leaves.
fn stretch_between(low: F64, high: F64, end: F64) -> (F64, F64) {
  if end == 0.0 {
    return (0.0, if low <= 0.0 <= high { 1.0 } else { 0.0 })
  }

  (max(min(low / end, high / end), 0.0), min(max(low / end, high / end), 1.0))
}

fn disc_area(center: Point, radius: Length, box: Rect) -> F64 {
  (left, right) = (F64(box.left - center.x), F64(box.right - center.x))
  (top, bottom) = (F64(box.top - center.y), F64(box.bottom - center.y))
  size = F64(radius)
  area_to(right, bottom, size)
    - area_to(left, bottom, size)
    - area_to(right, top, size)
    + area_to(left, top, size)
}

// More than rounding can add to `disc_area`. It matters if the disc is far larger than the plot.
fn disc_error(radius: Length) -> F64 { 1e-14 * F64(radius * radius) }

// The signed area of a disc that's in the rectangle from its center to a corner.
fn area_to(corner_x: F64, corner_y: F64, radius: F64) -> F64 {
  sign = if (corner_x < 0.0) == (corner_y < 0.0) { 1.0 } else { -1.0 }
  (x, y) = (min(corner_x.abs(), radius), min(corner_y.abs(), radius))
  if x * x + y * y <= radius * radius { return sign * x * y }

  // The rim cuts the corner off, which leaves two triangles and the sector between them.
  (rim_x, rim_y) = (((radius - y) * (radius + y)).sqrt(), ((radius - x) * (radius + x)).sqrt())
  sign * (x * rim_y + y * rim_x + radius * radius * (y.atan2(rim_x) - rim_y.atan2(x))) / 2.0
}
