// Finds exactly the cells of a grid that a shape touches.

import ./band { Band }
import ./geometry { Coordinate, Rect }
import ./grid { Grid, Span, max_resolution }
import ./mark { Shape }
import ./stroke { Stroke }

// The cells that one shape touches. It's reused for each shape, so that tracing a small one takes
// little time however large the grid is.
pub type Footprint {
  pub readonly grid: Grid,
  pub readonly cells: List<Int>,
  is_touched: List<Bool>,
  // For each column, a run of its rows that are all touched. A line that keeps going over the same
  // ground has nothing to add within it.
  runs: List<Span>,
}
  claim @runs.size == @grid.columns
  claim @is_touched.size == @grid.columns * @grid.rows
  claim every cell in @cells { 0 <= cell < @is_touched.size }

const no_rows: Span = Span { start: 0, end: 0 }

pub fn Footprint.new(grid: Grid) -> Footprint {
  size = grid.columns * grid.rows
  Footprint {
    grid,
    cells: [],
    is_touched: List.filled(size, false),
    runs: List.filled(grid.columns, no_rows),
  }
}

// Replaces `cells` with those that the shape touches, each listed once.
pub fn Footprint.trace(edit self, shape: Shape) {
  for cell in @cells {
    @is_touched[cell] = false
    @runs[cell / @grid.rows] = no_rows
  }

  @cells.clear()

  for index in 0..shape.stroke_count() { @add_stroke(shape.stroke(index)) }
  if shape is :area(outline) and not outline.is_empty() {
    @add_interior(shape, Rect.around(outline))
  }
}

fn Footprint.add_stroke(edit self, stroke: Stroke) {
  // A cell's edges are at whole numbers, so half a unit of width can't reach one more.
  around = Rect.between(stroke.from, stroke.to).grown(stroke.thickness / 2)
  bounds = around.overlap(@grid.plot) else return
  columns = @grid.columns_meeting(bounds.left, bounds.right)
  all_rows = @grid.rows_meeting(bounds.top, bounds.bottom)
  band = Band(@grid, stroke)
  for column in columns.start..columns.end {
    if band.is_within(@runs[column], column) { continue }

    rows = band.rows_in(column, all_rows)
    for row in rows.start..rows.end {
      cell = column * @grid.rows + row
      if not @is_touched[cell] and stroke.touches(@grid.cell(column, row)) { @add_cell(cell) }
      if @is_touched[cell] { @runs[column] = @runs[column].reaching(row) }
    }
  }
}

// Adds the cells whose top left corner the area winds around.
fn Footprint.add_interior(edit self, area: Shape, bounds: Rect) {
  columns = @grid.columns_meeting(bounds.left, bounds.right)
  rows = @grid.rows_meeting(bounds.top, bounds.bottom)
  changes = winding_changes(@grid, area, columns, rows)
  for column in columns.start..columns.end {
    var winding: i128 = 0
    for row in rows.start..rows.end {
      winding += changes[(column - columns.start) * rows.count() + row - rows.start]
      cell = column * @grid.rows + row
      if winding != 0 and not @is_touched[cell] { @add_cell(cell) }
    }
  }
}

// An outline has at most 2^48 edges.
const most_change = max_resolution << 48

// How an area's winding number changes at each of these cells, going down each column in turn.
fn winding_changes(grid: Grid, area: Shape, columns: Span, rows: Span) -> List<Int> {
  claim result.size == columns.count() * rows.count()
  claim every change in result { change.abs() <= most_change }

  var changes = List.filled(columns.count() * rows.count(), 0)
  for index in 0..area.stroke_count() {
    // In each column whose left side the edge crosses, it's noted at the first cell below it.
    edge = area.stroke(index)
    line = Rect.between(edge.from, edge.to)
    crossed = grid.columns_meeting(line.left, line.right)
    for column in max(crossed.start, columns.start)..min(crossed.end, columns.end) {
      invariant every change in changes { change.abs() <= index * max_resolution + column }

      x = grid.plot.left + column * grid.cell_width
      if not line.left <= x < line.right { continue }

      row = max((height_at(edge, x) - grid.plot.top).floor_div(grid.cell_height) + 1, rows.start)
      if row < rows.end {
        changes[(column - columns.start) * rows.count() + row - rows.start] += (edge.to.x
          - edge.from.x).sign()
      }
    }
  }

  changes
}

fn Footprint.add_cell(edit self, cell: Int) {
  require 0 <= cell < @is_touched.size

  @is_touched[cell] = true
  @cells.push(cell)
}

// The y of a stroke's line at x, rounded down.
fn height_at(stroke: Stroke, x: Coordinate) -> Coordinate {
  require stroke.from.x != stroke.to.x
  require min(stroke.from.x, stroke.to.x) <= x <= max(stroke.from.x, stroke.to.x)

  (from, to) = (stroke.from, stroke.to)
  from.y + ((to.y - from.y) * (x - from.x)).floor_div(to.x - from.x)
}
