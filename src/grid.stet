// Divides a plot into cells, and finds the cells that a shape touches.

import ./geometry { Coordinate, Length, Rect, max_coordinate }
import ./mark { Shape }
import ./stroke { Stroke }

pub const max_resolution = 256

type Count = Int where 1 <= it <= max_resolution
type CellSize = Length where it >= 1

// One of the lines between the rows, or between the columns.
pub type Boundary = Int where 0 <= it <= max_resolution

// A coordinate that has been moved by a Length, perhaps past the end of the coordinates.
type Place = Int where -3 * max_coordinate <= it <= 3 * max_coordinate

// Cells are numbered down each column in turn. Each includes its edges, and those in the last row
// and column are cut short where the plot ends.
pub type Grid {
  plot: Rect,
  cell_width: CellSize,
  cell_height: CellSize,
  pub readonly columns: Count,
  pub readonly rows: Count,
}
  claim (@columns - 1) * @cell_width <= @plot.width()
  claim (@rows - 1) * @cell_height <= @plot.height()

// Some rows or columns, from `start` up to but not including `end`.
pub data Span { start: Boundary, end: Boundary }

const no_rows: Span = Span { start: 0, end: 0 }

fn Span.count(self) -> Boundary { max(@end - @start, 0) }

// The run with this row added, or just the row if there'd be a gap between them.
fn Span.reaching(self, row: Boundary) -> Span {
  require row < max_resolution

  if not @start - 1 <= row <= @end { return Span { start: row, end: row + 1 } }
  Span { start: min(@start, row), end: max(@end, row + 1) }
}

// Makes a grid with at most `resolution` cells along each side.
pub fn Grid.new(plot: Rect, resolution: Count) -> Grid {
  // Even a plot with no width or height has a cell.
  (width, height) = (max(plot.width(), 1), max(plot.height(), 1))
  (cell_width, cell_height) = (width.ceil_div(resolution), height.ceil_div(resolution))
  (columns, rows) = (width.ceil_div(cell_width), height.ceil_div(cell_height))
  Grid { plot, cell_width, cell_height, columns, rows }
}

pub fn Grid.cell(self, column: Boundary, row: Boundary) -> Rect {
  require column < @columns, row < @rows

  left = @plot.left + column * @cell_width
  top = @plot.top + row * @cell_height
  right = min(left + @cell_width, @plot.right)
  bottom = min(top + @cell_height, @plot.bottom)
  Rect { left, top, right, bottom }
}

pub fn Grid.columns_meeting(self, left: Place, right: Place) -> Span {
  cells_meeting(left, right, @plot.left, @cell_width, @columns)
}

pub fn Grid.rows_meeting(self, top: Place, bottom: Place) -> Span {
  cells_meeting(top, bottom, @plot.top, @cell_height, @rows)
}

fn cells_meeting(
  low: Place,
  high: Place,
  origin: Coordinate,
  cell_size: CellSize,
  count: Count,
) -> Span {
  Span {
    start: (low - origin - 1).floor_div(cell_size).clamp(0, count),
    end: ((high - origin).floor_div(cell_size) + 1).clamp(0, count),
  }
}

// The endless strip that a stroke lies in, measured in rows from the top of the plot. It's between
// `top` and `bottom` in column 0, and `fall` lower in each column than in the one before.
data Band { top: F64, bottom: F64, fall: F64 }

// Rounding only ever widens it, and by so little that it seldom takes in a cell that's missed.
fn Grid.band_of(self, stroke: Stroke) -> Band {
  (from, to) = (stroke.from, stroke.to)
  if from.x == to.x { return Band { top: 0.0, bottom: F64(@rows), fall: 0.0 } }

  slope = F64(to.y - from.y) / F64(to.x - from.x)
  (run, fall) = (slope * F64(@plot.left - from.x), slope * F64(@cell_width))
  y = F64(from.y - @plot.top) + run
  pen = F64(stroke.thickness) / 2.0 * (1.0 + slope * slope).sqrt()
  depth = pen + 1e-4 + 1e-13 * (pen + run.abs() + fall.abs() * F64(@columns))
  height = F64(@cell_height)
  Band {
    top: (y + min(fall, 0.0) - depth) / height,
    bottom: (y + max(fall, 0.0) + depth) / height,
    fall: fall / height,
  }
}

fn Band.is_within(self, rows: Span, column: Boundary) -> Bool {
  drop = @fall * F64(column)
  F64(rows.start) <= @top + drop and @bottom + drop < F64(rows.end)
}

// Those of `rows` that the band meets in this column.
fn Band.rows_in(self, column: Boundary, rows: Span) -> Span {
  drop = @fall * F64(column)
  Span {
    start: max((@top + drop).to_int_clamped(0, max_resolution), rows.start),
    end: min((@bottom + drop + 1.0).to_int_clamped(0, max_resolution), rows.end),
  }
}

// The cells that one shape touches. It's reused for each shape, so that tracing a small one takes
// little time however large the grid is.
pub type Footprint {
  pub readonly grid: Grid,
  pub readonly cells: List<Int>,
  is_touched: List<Bool>,
  // For each column, a run of its rows that are all touched. A line that keeps going over the same
  // ground has nothing to add within it.
  runs: List<Span>,
}
  claim @runs.size == @grid.columns
  claim @is_touched.size == @grid.columns * @grid.rows
  claim every cell in @cells { 0 <= cell < @is_touched.size }

pub fn Footprint.new(grid: Grid) -> Footprint {
  size = grid.columns * grid.rows
  Footprint {
    grid,
    cells: [],
    is_touched: List.filled(size, false),
    runs: List.filled(grid.columns, no_rows),
  }
}

// Replaces `cells` with those that the shape touches, each listed once.
pub fn Footprint.trace(edit self, shape: Shape) {
  for cell in @cells {
    @is_touched[cell] = false
    @runs[cell / @grid.rows] = no_rows
  }

  @cells.clear()

  for index in 0..shape.stroke_count() { @add_stroke(shape.stroke(index)) }
  if shape is :area(outline) and not outline.is_empty() {
    @add_interior(shape, Rect.around(outline))
  }
}

fn Footprint.add_stroke(edit self, stroke: Stroke) {
  // A cell's edges are at whole numbers, so half a unit of width can't reach one more.
  around = Rect.between(stroke.from, stroke.to).grown(stroke.thickness / 2)
  bounds = around.overlap(@grid.plot) else return
  columns = @grid.columns_meeting(bounds.left, bounds.right)
  all_rows = @grid.rows_meeting(bounds.top, bounds.bottom)
  band = @grid.band_of(stroke)
  for column in columns.start..columns.end {
    if band.is_within(@runs[column], column) { continue }

    rows = band.rows_in(column, all_rows)
    for row in rows.start..rows.end {
      cell = column * @grid.rows + row
      if not @is_touched[cell] and stroke.touches(@grid.cell(column, row)) { @add_cell(cell) }
      if @is_touched[cell] { @runs[column] = @runs[column].reaching(row) }
    }
  }
}

// Adds the cells whose top left corner the area winds around.
fn Footprint.add_interior(edit self, area: Shape, bounds: Rect) {
  columns = @grid.columns_meeting(bounds.left, bounds.right)
  rows = @grid.rows_meeting(bounds.top, bounds.bottom)
  changes = @grid.winding_changes(area, columns, rows)
  for column in columns.start..columns.end {
    var winding: i128 = 0
    for row in rows.start..rows.end {
      winding += changes[(column - columns.start) * rows.count() + row - rows.start]
      cell = column * @grid.rows + row
      if winding != 0 and not @is_touched[cell] { @add_cell(cell) }
    }
  }
}

// An outline has at most 2^48 edges.
const most_change = max_resolution << 48

// How an area's winding number changes at each of these cells, going down each column in turn.
fn Grid.winding_changes(self, area: Shape, columns: Span, rows: Span) -> List<Int> {
  claim result.size == columns.count() * rows.count()
  claim every change in result { change.abs() <= most_change }

  var changes = List.filled(columns.count() * rows.count(), 0)
  for index in 0..area.stroke_count() {
    // In each column whose left side the edge crosses, it's noted at the first cell below it.
    edge = area.stroke(index)
    line = Rect.between(edge.from, edge.to)
    crossed = @columns_meeting(line.left, line.right)
    for column in max(crossed.start, columns.start)..min(crossed.end, columns.end) {
      invariant every change in changes { change.abs() <= index * max_resolution + column }

      x = @plot.left + column * @cell_width
      if not line.left <= x < line.right { continue }

      row = max((height_at(edge, x) - @plot.top).floor_div(@cell_height) + 1, rows.start)
      if row < rows.end {
        changes[(column - columns.start) * rows.count() + row - rows.start] += (edge.to.x
          - edge.from.x).sign()
      }
    }
  }

  changes
}

fn Footprint.add_cell(edit self, cell: Int) {
  require 0 <= cell < @is_touched.size

  @is_touched[cell] = true
  @cells.push(cell)
}

// The y of a stroke's line at x, rounded down.
fn height_at(stroke: Stroke, x: Coordinate) -> Coordinate {
  require stroke.from.x != stroke.to.x
  require min(stroke.from.x, stroke.to.x) <= x <= max(stroke.from.x, stroke.to.x)

  (from, to) = (stroke.from, stroke.to)
  from.y + ((to.y - from.y) * (x - from.x)).floor_div(to.x - from.x)
}
