// Says which spots of the plane a box or a pen covers, for claims to use. It shares no arithmetic
// with the code that tests whether they touch.

import ./geometry { Point, Rect }

// The spot (x / scale, y / scale), which may lie between whole coordinates.
pub spec data Spot { x: Int, y: Int, scale: Int }

// How far a pen has gone along a segment, as `part` out of some spot's scale.
pub spec data Progress { part: Int }

pub spec fn Spot.is_in(self, box: Rect) -> Bool {
  @scale > 0
    and box.left * @scale <= @x <= box.right * @scale
    and box.top * @scale <= @y <= box.bottom * @scale
}

// Whether a round pen of this width covers the spot on its way from `a` to `b`.
pub spec fn Spot.is_on_path(self, a: Point, b: Point, width: Int) -> Bool {
  any progress: Progress { @is_under_pen(a, b, width, progress.part) }
}

pub spec fn Spot.is_under_pen(self, a: Point, b: Point, width: Int, part: Int) -> Bool {
  0 <= part <= @scale and @is_in_disc(between(a, b, part, @scale), width)
}

// `center` has to have the same scale.
pub spec fn Spot.is_in_disc(self, center: Spot, diameter: Int) -> Bool {
  (x, y) = (@x - center.x, @y - center.y)
  4 * (x * x + y * y) <= (diameter * @scale) * (diameter * @scale)
}

// The spot that's `part / scale` of the way from `a` to `b`.
pub spec fn between(a: Point, b: Point, part: Int, scale: Int) -> Spot {
  Spot { x: a.x * scale + (b.x - a.x) * part, y: a.y * scale + (b.y - a.y) * part, scale }
}

pub spec fn at(point: Point, scale: Int) -> Spot {
  Spot { x: point.x * scale, y: point.y * scale, scale }
}
