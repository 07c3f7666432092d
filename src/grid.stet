// Divides a plot into cells.

import ./geometry { Coordinate, Length, Rect, max_coordinate }

// The most cells along a side. On a plot that fills a screen, a cell is then about the size of a
// marker.
pub const max_resolution = 256

type Count = Int where 1 <= it <= max_resolution
type CellSize = Length where it >= 1

// One of the lines between the rows, or between the columns.
pub type Boundary = Int where 0 <= it <= max_resolution

// A coordinate that has been moved by a Length, perhaps past the end of the coordinates.
type Place = Int where -3 * max_coordinate <= it <= 3 * max_coordinate

// Cells are numbered down each column in turn. Each includes its edges, and those in the last row
// and column are cut short where the plot ends.
pub type Grid {
  pub readonly plot: Rect,
  pub readonly cell_width: CellSize,
  pub readonly cell_height: CellSize,
  pub readonly columns: Count,
  pub readonly rows: Count,
}
  claim (@columns - 1) * @cell_width <= @plot.width()
  claim (@rows - 1) * @cell_height <= @plot.height()

// Some rows or columns, from `start` up to but not including `end`.
pub data Span { start: Boundary, end: Boundary }

pub fn Span.count(self) -> Boundary { max(@end - @start, 0) }

// The run with this row added, or just the row if there'd be a gap between them.
pub fn Span.reaching(self, row: Boundary) -> Span {
  require row < max_resolution

  if not @start - 1 <= row <= @end { return Span { start: row, end: row + 1 } }
  Span { start: min(@start, row), end: max(@end, row + 1) }
}

// Makes a grid with at most `resolution` cells along each side.
pub fn Grid.new(plot: Rect, resolution: Count) -> Grid {
  // Even a plot with no width or height has a cell.
  (width, height) = (max(plot.width(), 1), max(plot.height(), 1))
  (cell_width, cell_height) = (width.ceil_div(resolution), height.ceil_div(resolution))
  (columns, rows) = (width.ceil_div(cell_width), height.ceil_div(cell_height))
  Grid { plot, cell_width, cell_height, columns, rows }
}

pub fn Grid.cell(self, column: Boundary, row: Boundary) -> Rect {
  require column < @columns, row < @rows

  left = @plot.left + column * @cell_width
  top = @plot.top + row * @cell_height
  right = min(left + @cell_width, @plot.right)
  bottom = min(top + @cell_height, @plot.bottom)
  Rect { left, top, right, bottom }
}

pub fn Grid.columns_meeting(self, left: Place, right: Place) -> Span {
  cells_meeting(left, right, @plot.left, @cell_width, @columns)
}

pub fn Grid.rows_meeting(self, top: Place, bottom: Place) -> Span {
  cells_meeting(top, bottom, @plot.top, @cell_height, @rows)
}

fn cells_meeting(
  low: Place,
  high: Place,
  origin: Coordinate,
  cell_size: CellSize,
  count: Count,
) -> Span {
  Span {
    start: (low - origin - 1).floor_div(cell_size).clamp(0, count),
    end: ((high - origin).floor_div(cell_size) + 1).clamp(0, count),
  }
}
