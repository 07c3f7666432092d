// Says which spots of the plane a box, a pen or an outline covers, for claims to use. It shares no
// arithmetic with the code that tests whether they touch.

import ./geometry { Point, Rect }

// The spot (x / scale, y / scale), which may lie between whole coordinates.
pub spec data Spot { x: Int, y: Int, scale: Int }

// How far a pen has gone along a segment, as `part` out of some spot's scale.
pub spec data Progress { part: Int }

pub spec fn Spot.is_in(self, box: Rect) -> Bool {
  @scale > 0
    and box.left * @scale <= @x <= box.right * @scale
    and box.top * @scale <= @y <= box.bottom * @scale
}

// Whether a round pen of this width covers the spot on its way from `a` to `b`.
pub spec fn Spot.is_on_path(self, a: Point, b: Point, width: Int) -> Bool {
  any progress: Progress { @is_under_pen(a, b, width, progress.part) }
}

pub spec fn Spot.is_under_pen(self, a: Point, b: Point, width: Int, part: Int) -> Bool {
  0 <= part <= @scale and @is_in_disc(between(a, b, part, @scale), width)
}

// `center` has to have the same scale.
pub spec fn Spot.is_in_disc(self, center: Spot, diameter: Int) -> Bool {
  (x, y) = (@x - center.x, @y - center.y)
  4 * (x * x + y * y) <= (diameter * @scale) * (diameter * @scale)
}

// The spot that's `part / scale` of the way from `a` to `b`.
pub spec fn between(a: Point, b: Point, part: Int, scale: Int) -> Spot {
  Spot { x: a.x * scale + (b.x - a.x) * part, y: a.y * scale + (b.y - a.y) * part, scale }
}

pub spec fn at(point: Point, scale: Int) -> Spot {
  Spot { x: point.x * scale, y: point.y * scale, scale }
}

// How many times the outline goes clockwise around the spot, if the spot isn't on it.
pub spec fn Spot.winding(self, outline: [Point]) -> Int { @first_crossings(outline, outline.size) }

pub spec fn Spot.first_crossings(self, outline: [Point], count: Int) -> Int {
  require 0 <= count <= outline.size
  decreases count

  if count == 0 { return 0 }
  @first_crossings(outline, count - 1) + @crossing(outline[count - 1], wrapped(outline, count))
}

// 1 if the edge passes to the left of the spot going up, and -1 going down.
pub spec fn Spot.crossing(self, a: Point, b: Point) -> Int {
  opaque
  if b.y * @scale <= @y < a.y * @scale and @side_of(a, b) > 0 { return 1 }
  if a.y * @scale <= @y < b.y * @scale and @side_of(a, b) < 0 { return -1 }
  0
}

// Positive if the spot is to the right of someone who walks from `a` to `b`, and negative to the
// left.
pub spec fn Spot.side_of(self, a: Point, b: Point) -> Int {
  (b.x - a.x) * (@y - a.y * @scale) - (b.y - a.y) * (@x - a.x * @scale)
}

// After an outline's last point comes its first.
pub spec fn wrapped(outline: [Point], index: Int) -> Point {
  require 0 <= index <= outline.size, outline.size > 0

  outline[if index == outline.size { 0 } else { index }]
}
