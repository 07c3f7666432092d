// Divides a plot into cells, and finds the cells that a shape touches.

import ./geometry { Coordinate, Length, Rect, max_coordinate }
import ./mark { Shape }
import ./stroke { Stroke }

pub const max_resolution = 256

type Count = Int where 1 <= it <= max_resolution
type CellSize = Length where it >= 1

// One of the lines between the rows, or between the columns.
pub type Boundary = Int where 0 <= it <= max_resolution

// A coordinate that has been moved by a Length, perhaps past the end of the coordinates.
type Place = Int where -3 * max_coordinate <= it <= 3 * max_coordinate

// Cells are numbered down each column in turn. Each includes its edges, and those in the last row
// and column are cut short where the plot ends.
pub type Grid {
  plot: Rect,
  cell_width: CellSize,
  cell_height: CellSize,
  pub readonly columns: Count,
  pub readonly rows: Count,
}
  claim (@columns - 1) * @cell_width <= @plot.width()
  claim (@rows - 1) * @cell_height <= @plot.height()

// Some rows or columns, from `start` up to but not including `end`.
pub data Span { start: Boundary, end: Boundary }

fn Span.count(self) -> Boundary { max(@end - @start, 0) }

// Makes a grid with at most `resolution` cells along each side.
pub fn Grid.new(plot: Rect, resolution: Count) -> Grid {
  // Even a plot with no width or height has a cell.
  (width, height) = (max(plot.width(), 1), max(plot.height(), 1))
  (cell_width, cell_height) = (width.ceil_div(resolution), height.ceil_div(resolution))
  (columns, rows) = (width.ceil_div(cell_width), height.ceil_div(cell_height))
  Grid { plot, cell_width, cell_height, columns, rows }
}

pub fn Grid.cell(self, column: Boundary, row: Boundary) -> Rect {
  require column < @columns, row < @rows

  left = @plot.left + column * @cell_width
  top = @plot.top + row * @cell_height
  right = min(left + @cell_width, @plot.right)
  bottom = min(top + @cell_height, @plot.bottom)
  Rect { left, top, right, bottom }
}

pub fn Grid.columns_meeting(self, left: Place, right: Place) -> Span {
  cells_meeting(left, right, @plot.left, @cell_width, @columns)
}

pub fn Grid.rows_meeting(self, top: Place, bottom: Place) -> Span {
  cells_meeting(top, bottom, @plot.top, @cell_height, @rows)
}

fn cells_meeting(
  low: Place,
  high: Place,
  origin: Coordinate,
  cell_size: CellSize,
  count: Count,
) -> Span {
  Span {
    start: (low - origin - 1).floor_div(cell_size).clamp(0, count),
    end: ((high - origin).floor_div(cell_size) + 1).clamp(0, count),
  }
}

// The rows that a stroke may touch in one of its columns, and perhaps a few more.
fn Grid.rows_near(self, stroke: Stroke, column: Boundary) -> Span {
  reach = stroke.reach()
  line = Rect.between(stroke.from, stroke.to)
  if line.width() == 0 { return @rows_meeting(line.top - reach, line.bottom + reach) }

  x = @plot.left + column * @cell_width
  first = height_at(stroke, (x - reach).clamp(line.left, line.right))
  last = height_at(stroke, (x + @cell_width + reach).clamp(line.left, line.right))
  @rows_meeting(min(first, last) - reach, max(first, last) + reach)
}

// The cells that one shape touches. It's reused for each shape, so that tracing a small one takes
// little time however large the grid is.
pub type Footprint {
  pub readonly grid: Grid,
  pub readonly cells: List<Int>,
  is_touched: List<Bool>,
}
  claim @is_touched.size == @grid.columns * @grid.rows
  claim every cell in @cells { 0 <= cell < @is_touched.size }

pub fn Footprint.new(grid: Grid) -> Footprint {
  size = grid.columns * grid.rows
  Footprint { grid, cells: [], is_touched: List.filled(size, false) }
}

// Replaces `cells` with those that the shape touches, each listed once.
pub fn Footprint.trace(edit self, shape: Shape) {
  for cell in @cells { @is_touched[cell] = false }
  @cells.clear()

  for index in 0..shape.stroke_count() { @add_stroke(shape.stroke(index)) }
  if shape is :area(outline) and not outline.is_empty() {
    @add_interior(shape, Rect.around(outline))
  }
}

fn Footprint.add_stroke(edit self, stroke: Stroke) {
  bounds = stroke.bounds()
  columns = @grid.columns_meeting(bounds.left, bounds.right)
  for column in columns.start..columns.end {
    rows = @grid.rows_near(stroke, column)
    for row in rows.start..rows.end {
      cell = column * @grid.rows + row
      if not @is_touched[cell] and stroke.touches(@grid.cell(column, row)) { @add_cell(cell) }
    }
  }
}

// Adds the cells whose top left corner the area winds around.
fn Footprint.add_interior(edit self, area: Shape, bounds: Rect) {
  columns = @grid.columns_meeting(bounds.left, bounds.right)
  rows = @grid.rows_meeting(bounds.top, bounds.bottom)
  changes = @grid.winding_changes(area, columns, rows)
  for column in columns.start..columns.end {
    var winding: i128 = 0
    for row in rows.start..rows.end {
      winding += changes[(column - columns.start) * rows.count() + row - rows.start]
      cell = column * @grid.rows + row
      if winding != 0 and not @is_touched[cell] { @add_cell(cell) }
    }
  }
}

// An outline has at most 2^48 edges.
const most_change = max_resolution << 48

// How an area's winding number changes at each of these cells, going down each column in turn.
fn Grid.winding_changes(self, area: Shape, columns: Span, rows: Span) -> List<Int> {
  claim result.size == columns.count() * rows.count()
  claim every change in result { change.abs() <= most_change }

  var changes = List.filled(columns.count() * rows.count(), 0)
  for index in 0..area.stroke_count() {
    // In each column whose left side the edge crosses, it's noted at the first cell below it.
    edge = area.stroke(index)
    line = Rect.between(edge.from, edge.to)
    crossed = @columns_meeting(line.left, line.right)
    for column in max(crossed.start, columns.start)..min(crossed.end, columns.end) {
      invariant every change in changes { change.abs() <= index * max_resolution + column }

      x = @plot.left + column * @cell_width
      if not line.left <= x < line.right { continue }

      row = max((height_at(edge, x) - @plot.top).floor_div(@cell_height) + 1, rows.start)
      if row < rows.end {
        changes[(column - columns.start) * rows.count() + row - rows.start] += (edge.to.x
          - edge.from.x).sign()
      }
    }
  }

  changes
}

fn Footprint.add_cell(edit self, cell: Int) {
  require 0 <= cell < @is_touched.size

  @is_touched[cell] = true
  @cells.push(cell)
}

// The y of a stroke's line at x, rounded down.
fn height_at(stroke: Stroke, x: Coordinate) -> Coordinate {
  require stroke.from.x != stroke.to.x
  require min(stroke.from.x, stroke.to.x) <= x <= max(stroke.from.x, stroke.to.x)

  (from, to) = (stroke.from, stroke.to)
  from.y + ((to.y - from.y) * (x - from.x)).floor_div(to.x - from.x)
}
