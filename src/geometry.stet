// Points and rectangles in screen coordinates, where y grows downward. They're whole numbers, so
// that whether two things touch never depends on rounding.

// Within this limit, the squared distance between any two points fits in an Int four times over.
pub const max_coordinate = 500_000_000

pub type Coordinate = Int where -max_coordinate <= it <= max_coordinate
pub type Length = Int where 0 <= it <= 2 * max_coordinate

pub data Point { x: Coordinate, y: Coordinate }
pub data Extent { width: Length, height: Length }

// A rectangle includes its edges.
pub data Rect { left: Coordinate, top: Coordinate, right: Coordinate, bottom: Coordinate }
  where left <= right and top <= bottom

pub fn Point.new(x: Coordinate, y: Coordinate) -> Point { Point { x, y } }

// Rounds to the nearest point. Returns none if a number is out of range, infinite or NaN.
pub fn Point.nearest(x: F64, y: F64) -> Point? {
  Point {
    x: try x.round().to_int(-max_coordinate, max_coordinate),
    y: try y.round().to_int(-max_coordinate, max_coordinate),
  }
}

// Where the point is drawn, to the nearest unit, once the plot has shrunk to `rest`.
internal fn Point.redrawn(self, plot: Rect, rest: Rect) -> Point {
  require plot.contains(rest)
  claim if rest == plot { result == self }
  claim if plot.has(self) { rest.has(result) }

  Point {
    x: rest.left + scaled(@x - plot.left, plot.width(), rest.width()),
    y: rest.top + scaled(@y - plot.top, plot.height(), rest.height()),
  }
}

fn scaled(offset: Int, from: Length, to: Length) -> Int {
  require -2 * max_coordinate <= offset <= 2 * max_coordinate, to <= from
  claim 2 * (result * from - offset * to).abs() <= from
  claim min(offset, 0) <= result <= to + max(offset - from, 0)

  if to == from { offset } else { (2 * offset * to + from).floor_div(2 * from) }
}

pub fn Extent.new(width: Length, height: Length) -> Extent { Extent { width, height } }

// The rectangle that has these two opposite corners.
pub fn Rect.between(a: Point, b: Point) -> Rect {
  Rect { left: min(a.x, b.x), top: min(a.y, b.y), right: max(a.x, b.x), bottom: max(a.y, b.y) }
}

// The smallest rectangle that has all of the points.
internal fn Rect.around(points: [Point]) -> Rect {
  require not points.is_empty()

  var bounds = Rect.between(points[0], points[0])
  for point in points { bounds = bounds.joined(Rect.between(point, point)) }
  bounds
}

pub fn Rect.width(self) -> Length { @right - @left }
pub fn Rect.height(self) -> Length { @bottom - @top }
pub fn Rect.area(self) -> Int { @width() * @height() }

pub fn Rect.extent(self) -> Extent {
  claim result.width == @right - @left and result.height == @bottom - @top

  Extent(@width(), @height())
}

pub fn Rect.top_left(self) -> Point { Point(@left, @top) }

pub fn Rect.corners(self) -> [Point; 4] {
  [Point(@left, @top), Point(@right, @top), Point(@right, @bottom), Point(@left, @bottom)]
}

// Whether the two have a point in common, even if it's only on an edge.
pub fn Rect.meets(self, other: Rect) -> Bool {
  @left <= other.right and other.left <= @right and @top <= other.bottom and other.top <= @bottom
}

// The space between the two, across or down, whichever is more. It's negative if they overlap.
internal fn Rect.distance_from(self, other: Rect) -> Int {
  across = max(other.left - @right, @left - other.right)
  down = max(other.top - @bottom, @top - other.bottom)
  max(across, down)
}

pub fn Rect.contains(self, other: Rect) -> Bool {
  @left <= other.left and other.right <= @right and @top <= other.top and other.bottom <= @bottom
}

pub fn Rect.has(self, point: Point) -> Bool {
  @left <= point.x <= @right and @top <= point.y <= @bottom
}

// Moves each edge outward. It stops at the end of the coordinates, since nothing lies past that.
internal fn Rect.grown(self, amount: Length) -> Rect {
  Rect {
    left: max(@left - amount, -max_coordinate),
    top: max(@top - amount, -max_coordinate),
    right: min(@right + amount, max_coordinate),
    bottom: min(@bottom + amount, max_coordinate),
  }
}

// The part that's this far from the top left corner.
internal fn Rect.part_at(self, x: Length, y: Length, extent: Extent) -> Rect {
  require x + extent.width <= @width(), y + extent.height <= @height()

  (left, top) = (@left + x, @top + y)
  Rect { left, top, right: left + extent.width, bottom: top + extent.height }
}

internal fn Rect.closest_to(self, point: Point) -> Point {
  Point(point.x.clamp(@left, @right), point.y.clamp(@top, @bottom))
}

// The smallest rectangle that contains both.
internal fn Rect.joined(self, other: Rect) -> Rect {
  Rect {
    left: min(@left, other.left),
    top: min(@top, other.top),
    right: max(@right, other.right),
    bottom: max(@bottom, other.bottom),
  }
}

// What the two have in common.
internal fn Rect.overlap(self, other: Rect) -> Rect? {
  if not @meets(other) { return none }

  Rect {
    left: max(@left, other.left),
    top: max(@top, other.top),
    right: min(@right, other.right),
    bottom: min(@bottom, other.bottom),
  }
}
