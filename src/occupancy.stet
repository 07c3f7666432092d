// A map of where a plot's weight lies, which weighs any box in constant time.

import ./footprint { Footprint }
import ./geometry { Rect }
import ./grid { Boundary, Grid, max_resolution }
import ./mark { Mark }

// A weight is counted in this many parts, so that sharing it among all the cells loses little.
const parts_per_weight = 1 << 30

// What one mark can weigh, and all the marks that a list can hold.
const heaviest_mark = Int(u32.max_value()) * parts_per_weight
const heaviest_cell = i128(heaviest_mark) << 48

// `sums` is a summed-area table. For each corner of a cell, it has all the weight that's above the
// corner and to its left.
pub type Occupancy { grid: Grid, sums: List<i128> }
  claim is_table_for(@sums, @grid)

spec fn is_table_for(sums: [i128], grid: Grid) -> Bool {
  sums.size == (grid.columns + 1) * (grid.rows + 1)
    and are_at_most(sums, max_resolution * max_resolution * heaviest_cell)
}

spec fn are_at_most(weights: [i128], limit: Int) -> Bool {
  every weight in weights { 0 <= weight <= limit }
}

// Spreads each mark's weight evenly over the cells that it touches. Essential marks aren't on the
// map, since they're never traded against anything.
pub fn Occupancy.new(plot: Rect, marks: [Mark]) -> Occupancy {
  grid = Grid(plot, max_resolution)
  var weights = List.filled(grid.columns * grid.rows, i128(0))
  var footprint = Footprint(grid)
  for done, mark in marks {
    :weight(weight) = mark.importance else continue
    footprint.trace(mark.shape)
    if footprint.cells.is_empty() { continue }

    per_cell = Int(weight) * parts_per_weight / footprint.cells.size
    for filled, cell in footprint.cells {
      invariant are_at_most(weights, done * heaviest_mark + filled * per_cell)

      weights[cell] += per_cell
    }
  }

  Occupancy { grid, sums: summed(weights, grid) }
}

fn summed(weights: [i128], grid: Grid) -> List<i128> {
  require weights.size == grid.columns * grid.rows
  proved require are_at_most(weights, heaviest_cell)
  claim is_table_for(result, grid)

  stride = grid.rows + 1
  var sums = List.filled((grid.columns + 1) * stride, i128(0))
  for column in 0..grid.columns {
    invariant are_at_most(sums, column * max_resolution * heaviest_cell)

    var above: i128 = 0
    for row in 0..grid.rows {
      invariant 0 <= above <= row * heaviest_cell

      above += weights[column * grid.rows + row]
      sums[(column + 1) * stride + row + 1] = sums[column * stride + row + 1] + above
    }
  }

  sums
}

// The share of the plot's weight, from 0 to 1, that's in the cells that the box meets.
pub fn Occupancy.share_under(self, box: Rect) -> F64 {
  columns = @grid.columns_meeting(box.left, box.right)
  rows = @grid.rows_meeting(box.top, box.bottom)
  weight = @sum_before(columns.end, rows.end)
    - @sum_before(columns.start, rows.end)
    - @sum_before(columns.end, rows.start)
    + @sum_before(columns.start, rows.start)

  if weight == 0 { 0.0 } else { F64(weight) / F64(@sum_before(@grid.columns, @grid.rows)) }
}

fn Occupancy.sum_before(self, column: Boundary, row: Boundary) -> i128 {
  require column <= @grid.columns, row <= @grid.rows

  @sums[column * (@grid.rows + 1) + row]
}
