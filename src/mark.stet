// What's drawn in a plot, and what it means for a legend to touch it.

part mark_laws

import ./geometry { Length, Point, Rect }
import ./spot { Spot, at, wrapped }
import ./stroke { Stroke, any_touches, total_winding }

pub type Shape =
  // A disc. For a marker of another shape, give a disc that surrounds it.
  | point(center: Point, radius: Length)
  // Straight segments from each point to the next, with round ends and joins.
  | line(points: List<Point>, width: Length)
  // A filled polygon, whose last point is joined to its first. If it crosses itself, every part
  // that it winds around is filled, as in SVG.
  | area(outline: List<Point>)

// A weight is the cost of hiding the whole mark, and hiding a tenth of it costs a tenth of that.
// Only the ratios of weights matter. A mark of weight 0, such as a grid line, is background.
pub type Importance = weight(u32) | essential

pub data Mark { shape: Shape, importance: Importance }

pub fn Mark.point(center: Point, radius: Length, importance: Importance) -> Mark {
  Mark { shape: :point(center, radius), importance }
}

pub fn Mark.line(take points: List<Point>, width: Length, importance: Importance) -> Mark {
  Mark { shape: :line(points, width), importance }
}

pub fn Mark.area(take outline: List<Point>, importance: Importance) -> Mark {
  Mark { shape: :area(outline), importance }
}

// A filled rectangle, such as a bar or the box around a label.
pub fn Mark.rect(rect: Rect, importance: Importance) -> Mark {
  claim every box: Rect { result.touches(box) == rect.meets(box) } by {
    touching_a_bar_is_meeting_it(result, rect, box)
  }

  claim result.importance == importance

  Mark.area(rect.corners(), importance)
}

pub fn Mark.is_essential(self) -> Bool { @importance is :essential }
internal fn Mark.is_background(self) -> Bool { @importance is :weight(0) }

// The mark as it's drawn once the plot has shrunk to `rest`. It keeps its radius or its width.
internal fn Mark.redrawn(self, plot: Rect, rest: Rect) -> Mark {
  require plot.contains(rest)

  shape: Shape = match @shape {
    :point(center, radius) => :point(center.redrawn(plot, rest), radius)
    :line(points, width) => :line(points.map(point => point.redrawn(plot, rest)), width)
    :area(outline) => :area(outline.map(point => point.redrawn(plot, rest)))
  }

  Mark { shape, importance: @importance }
}

// Whether the mark and the box have any point in common, even if it's only on an edge.
pub fn Mark.touches(self, box: Rect) -> Bool {
  claim result == @shape.meets(box)

  // A box that touches none of an area's edges is all inside or all outside, so one corner decides.
  @shape.has_stroke_touching(box) or @shape.encloses(box.top_left())
}

internal spec fn Shape.meets(self, box: Rect) -> Bool {
  any_touches(@strokes(), box) or @winds_around(box.top_left())
}

internal fn Shape.has_stroke_touching(self, box: Rect) -> Bool {
  claim result == any_touches(@strokes(), box)

  any index in 0..@stroke_count() { @stroke(index).touches(box) }
}

// Whether this is an area that winds around the point. On an edge, it may give either answer.
internal fn Shape.encloses(self, point: Point) -> Bool {
  claim result == @winds_around(point)

  if self is not :area(_) { return false }

  var winding = 0
  for index in 0..@stroke_count() {
    invariant winding == total_winding(@strokes()[..index], point)

    winding += @stroke(index).winding(point)
  }

  winding != 0
}

internal spec fn Shape.winds_around(self, point: Point) -> Bool {
  self is :area(_) and total_winding(@strokes(), point) != 0
}

internal spec fn Shape.strokes(self) -> [Stroke] {
  range_list(0, @stroke_count()).map(index => @stroke(index))
}

internal fn Shape.stroke_count(self) -> Size {
  match self {
    :point(_, _) => 1
    :line(points, _) => if points.size <= 1 { points.size } else { points.size - 1 }
    :area(outline) => outline.size
  }
}

internal fn Shape.stroke(self, index: Size) -> Stroke {
  require index < @stroke_count()

  match self {
    :point(center, radius) => Stroke { from: center, to: center, thickness: 2 * radius }
    :line(points, width) => Stroke {
      from: points[index],
      to: point_after(points, index),
      thickness: width,
    }
    :area(outline) => Stroke { from: outline[index], to: point_after(outline, index), thickness: 0 }
  }
}

// After the last point comes the first. That closes an area, and makes a line of one point a dot.
fn point_after(points: [Point], index: Size) -> Point {
  require index < points.size

  if index + 1 < points.size { points[index + 1] } else { points[0] }
}

// The smallest rectangle that the shape is within. Returns none if it has no points.
internal fn Shape.bounds(self) -> Rect? {
  claim if result is some(bounds) { @has_bounds(bounds) } else { @stroke_count() == 0 }

  if @stroke_count() == 0 { return none }

  var bounds = @stroke(0).bounds()
  for index in 1..@stroke_count() {
    invariant every box: Rect {
      box.contains(bounds) == every done in 0..index { box.contains(@stroke(done).bounds()) }
    }

    bounds = bounds.joined(@stroke(index).bounds())
  }

  bounds
}

internal spec fn Shape.has_bounds(self, bounds: Rect) -> Bool {
  @stroke_count() > 0
    and @is_within(bounds)
    and every box: Rect { @is_within(box) == box.contains(bounds) }
}

internal spec fn Shape.is_within(self, box: Rect) -> Bool {
  every index in 0..@stroke_count() { box.contains(@stroke(index).bounds()) }
}

// The rectangle, if this is what `Mark.rect` makes.
internal fn Shape.as_bar(self) -> Rect? {
  claim every bar: Rect {
    (result == bar) == (self is :area(outline) and outline == bar.corners())
  }

  :area(outline) = self else return none
  [a, b, c, d] = outline else return none
  bar = Rect.between(a, c)
  if [a, b, c, d] == bar.corners() { bar } else { none }
}

// The positions in `marks` of those that the box touches, in order.
pub fn touched_by(marks: [Mark], box: Rect) -> List<Int> {
  claim result == range_list(0, marks.size).filter(index => marks[index].touches(box))

  var touched = List<Int>()
  for index, mark in marks {
    if mark.touches(box) { touched.push(index) }
  }

  touched
}
