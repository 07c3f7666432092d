// The one piece that every mark is built from: a dot, a segment of a line or an edge of an area.

part stroke_laws, winding_laws

import ./algebra { Fraction, Ledge, slide }
import ./geometry { Length, Point, Rect, max_coordinate }
import ./spot { Progress, Spot, at, between, wrapped }

// A dot's thickness is twice its radius, so this goes up to two Lengths.
pub type Thickness = Int where 0 <= it <= 4 * max_coordinate

// All that lies within half of `thickness` of a straight segment, so its ends are round.
pub data Stroke { from: Point, to: Point, thickness: Thickness }

// Half of the thickness, rounded up.
pub fn Stroke.reach(self) -> Length { (@thickness + 1) / 2 }

pub fn Stroke.bounds(self) -> Rect {
  // They're no larger than they have to be.
  claim every box: Rect {
    if @end_is_within(@from, box) and @end_is_within(@to, box) { box.contains(result) }
  }

  Rect.between(@from, @to).grown(@reach())
}

spec fn Stroke.end_is_within(self, end: Point, box: Rect) -> Bool {
  @thickness <= 2 * min(end.x - box.left, box.right - end.x)
    and @thickness <= 2 * min(end.y - box.top, box.bottom - end.y)
}

// Whether the stroke and the box have any point in common. Nothing is rounded.
pub fn Stroke.touches(self, box: Rect) -> Bool {
  claim if box.has(@from) or box.has(@to) { result }

  if not @bounds().meets(box) { return false }

  // A segment and a box that don't cross are closest at an end of one or a corner of the other.
  @end_reaches(@from, box)
    or @end_reaches(@to, box)
    or @crosses(box)
    or box.corners().any(corner => @side_reaches(corner))
}

// Quickly rules out most strokes that miss the box, even long ones that slant past it.
pub fn Stroke.may_touch(self, box: Rect) -> Bool {
  claim result or not @touches(box) by { touching_is_near_the_line(self, box) }

  @bounds().meets(box) and @line_is_near(box)
}

// Whether a square pen would meet the box, if the segment went on forever.
fn Stroke.line_is_near(self, box: Rect) -> Bool {
  (dx, dy) = (@to.x - @from.x, @to.y - @from.y)
  (top, bottom) = (dx * (box.top - @from.y), dx * (box.bottom - @from.y))
  (left, right) = (dy * (box.left - @from.x), dy * (box.right - @from.x))
  min(top, bottom) - max(left, right) <= @leeway()
    and max(top, bottom) - min(left, right) >= -@leeway()
}

// How far such a pen reaches from the segment's line, times the segment's length.
fn Stroke.leeway(self) -> Int {
  @reach() * ((@to.x - @from.x).abs() + (@to.y - @from.y).abs())
}

// What this edge adds to its outline's winding number around a point: 1 if it passes above the
// point going right, and -1 going left. The ray goes up because a plot's areas mostly run from left
// to right, so that few of their edges are above any one point.
pub fn Stroke.winding(self, point: Point) -> Int {
  if @from.x <= point.x < @to.x and @across(point) > 0 { return 1 }
  if @to.x <= point.x < @from.x and @across(point) < 0 { return -1 }
  0
}

pub spec fn any_touches(strokes: [Stroke], box: Rect) -> Bool {
  any stroke in strokes { stroke.touches(box) }
}

pub spec fn total_winding(strokes: [Stroke], point: Point) -> Int {
  strokes.sum(stroke => stroke.winding(point))
}

fn Stroke.end_reaches(self, end: Point, box: Rect) -> Bool {
  4 * squared_distance(end, box.closest_to(end)) <= @thickness * @thickness
}

// Whether the segment itself meets the box, whatever its thickness.
fn Stroke.crosses(self, box: Rect) -> Bool {
  Rect.between(@from, @to).meets(box)
    and box.corners().any(corner => @across(corner) >= 0)
    and box.corners().any(corner => @across(corner) <= 0)
}

// Whether the point is in the straight part of the stroke, between its round ends.
fn Stroke.side_reaches(self, point: Point) -> Bool {
  squared_length = squared_distance(@from, @to)
  if not 0 < @along(point) < squared_length { return false }

  across = i128(@across(point))
  4 * across * across <= i128(@thickness * @thickness) * squared_length
}

// How far the point is along the segment, times the segment's length.
fn Stroke.along(self, point: Point) -> Int {
  (@to.x - @from.x) * (point.x - @from.x) + (@to.y - @from.y) * (point.y - @from.y)
}

// How far the point is from the segment's line, times the segment's length. It's positive below a
// segment that runs to the right.
fn Stroke.across(self, point: Point) -> Int {
  (@to.x - @from.x) * (point.y - @from.y) - (@to.y - @from.y) * (point.x - @from.x)
}

fn squared_distance(a: Point, b: Point) -> Int {
  (a.x - b.x) * (a.x - b.x) + (a.y - b.y) * (a.y - b.y)
}
