// Divides a plot into cells, and finds the cells that a shape touches.

import ./geometry { Rect }
import ./mark { Shape }
import ./stroke { Stroke }

type Positive = Int where it >= 1

// Cells are numbered down each column in turn. Each includes its edges, and those in the last row
// and column are cut short where the plot ends.
pub type Grid {
  plot: Rect,
  cell_width: Positive,
  cell_height: Positive,
  pub readonly columns: Positive,
  pub readonly rows: Positive,
}

// Some rows or columns, from `start` up to but not including `end`.
pub data Span { start: Int, end: Int }

// Makes a grid with at most `resolution` cells along each side.
pub fn Grid.new(plot: Rect, resolution: Int) -> Grid {
  require resolution >= 1

  // Even a plot with no width or height has a cell.
  (width, height) = (max(plot.width(), 1), max(plot.height(), 1))
  (cell_width, cell_height) = (width.ceil_div(resolution), height.ceil_div(resolution))
  (columns, rows) = (width.ceil_div(cell_width), height.ceil_div(cell_height))
  Grid { plot, cell_width, cell_height, columns, rows }
}

pub fn Grid.cell(self, column: Int, row: Int) -> Rect {
  left = @plot.left + column * @cell_width
  top = @plot.top + row * @cell_height
  right = min(left + @cell_width, @plot.right)
  bottom = min(top + @cell_height, @plot.bottom)
  Rect { left, top, right, bottom }
}

pub fn Grid.columns_meeting(self, left: Int, right: Int) -> Span {
  cells_meeting(left - @plot.left, right - @plot.left, @cell_width, @columns)
}

pub fn Grid.rows_meeting(self, top: Int, bottom: Int) -> Span {
  cells_meeting(top - @plot.top, bottom - @plot.top, @cell_height, @rows)
}

fn cells_meeting(low: Int, high: Int, cell_size: Positive, count: Positive) -> Span {
  Span {
    start: (low - 1).floor_div(cell_size).clamp(0, count),
    end: (high.floor_div(cell_size) + 1).clamp(0, count),
  }
}

// The rows that a stroke may touch in one of its columns, and perhaps a few more.
fn Grid.rows_near(self, stroke: Stroke, column: Int) -> Span {
  reach = stroke.reach()
  line = Rect.between(stroke.from, stroke.to)
  if line.width() == 0 { return @rows_meeting(line.top - reach, line.bottom + reach) }

  x = @plot.left + column * @cell_width
  first = height_at(stroke, (x - reach).clamp(line.left, line.right))
  last = height_at(stroke, (x + @cell_width + reach).clamp(line.left, line.right))
  @rows_meeting(min(first, last) - reach, max(first, last) + reach)
}

// The cells that one shape touches. It's reused for each shape, so that tracing a small one takes
// little time however large the grid is.
pub type Footprint {
  grid: Grid,
  pub readonly cells: List<Int>,
  is_touched: List<Bool>,
  // How an area's winding number changes at each cell, going down. It's all zeros between shapes.
  winding_changes: List<Int>,
}

pub fn Footprint.new(grid: Grid) -> Footprint {
  size = grid.columns * grid.rows
  Footprint {
    grid,
    cells: [],
    is_touched: List.filled(size, false),
    winding_changes: List.filled(size, 0),
  }
}

// Replaces `cells` with those that the shape touches, each listed once.
pub fn Footprint.trace(edit self, shape: Shape) {
  for cell in @cells { @is_touched[cell] = false }
  @cells.clear()

  for index in 0..shape.stroke_count() { @add_stroke(shape.stroke(index)) }
  if shape is :area(outline) and not outline.is_empty() {
    @add_interior(shape, Rect.around(outline))
  }
}

fn Footprint.add_stroke(edit self, stroke: Stroke) {
  bounds = stroke.bounds()
  columns = @grid.columns_meeting(bounds.left, bounds.right)
  for column in columns.start..columns.end {
    rows = @grid.rows_near(stroke, column)
    for row in rows.start..rows.end {
      cell = column * @grid.rows + row
      if not @is_touched[cell] and stroke.touches(@grid.cell(column, row)) { @add_cell(cell) }
    }
  }
}

// Adds the cells whose top left corner the area winds around.
fn Footprint.add_interior(edit self, area: Shape, bounds: Rect) {
  for index in 0..area.stroke_count() { @add_winding_changes(area.stroke(index)) }

  columns = @grid.columns_meeting(bounds.left, bounds.right)
  rows = @grid.rows_meeting(bounds.top, bounds.bottom + @grid.cell_height)
  for column in columns.start..columns.end {
    var winding = 0
    for row in rows.start..rows.end {
      cell = column * @grid.rows + row
      winding += replace(edit @winding_changes[cell], 0)
      if winding != 0 and not @is_touched[cell] { @add_cell(cell) }
    }
  }
}

// In each column whose left side the edge crosses, notes it at the first cell that's below it.
fn Footprint.add_winding_changes(edit self, edge: Stroke) {
  (left, right) = (min(edge.from.x, edge.to.x), max(edge.from.x, edge.to.x))
  columns = @grid.columns_meeting(left, right)
  for column in columns.start..columns.end {
    x = @grid.plot.left + column * @grid.cell_width
    if not left <= x < right { continue }

    row = max((height_at(edge, x) - @grid.plot.top).floor_div(@grid.cell_height) + 1, 0)
    if row < @grid.rows {
      @winding_changes[column * @grid.rows + row] += (edge.to.x - edge.from.x).sign()
    }
  }
}

fn Footprint.add_cell(edit self, cell: Int) {
  @is_touched[cell] = true
  @cells.push(cell)
}

// The y of a stroke's line at x, rounded down.
fn height_at(stroke: Stroke, x: Int) -> Int {
  require stroke.from.x != stroke.to.x

  (from, to) = (stroke.from, stroke.to)
  from.y + ((to.y - from.y) * (x - from.x)).floor_div(to.x - from.x)
}
