// Narrows down which cells of a grid a stroke could touch, so that few need the exact test.

import ./grid { Boundary, Grid, Span, max_resolution }
import ./stroke { Stroke }

// The endless strip that a stroke lies in, measured in rows from the top of the plot. It's between
// `top` and `bottom` in column 0, and `fall` lower in each column than in the one before.
pub type Band { top: F64, bottom: F64, fall: F64 }

// One float operation is off by about 1e-16 of its result. A band takes a few dozen, so this share
// of the numbers that go into it is far more than they can lose together.
const relative_error = 1e-13

// The same share of the stroke's offset from the top of the plot, which is at most 1e9.
const offset_error = 1e-4

// Rounding only ever widens it, and by so little that it seldom takes in a cell that's missed.
pub fn Band.new(grid: Grid, stroke: Stroke) -> Band {
  (from, to) = (stroke.from, stroke.to)
  if from.x == to.x { return Band { top: 0.0, bottom: F64(grid.rows), fall: 0.0 } }

  slope = F64(to.y - from.y) / F64(to.x - from.x)
  (run, fall) = (slope * F64(grid.plot.left - from.x), slope * F64(grid.cell_width))
  y = F64(from.y - grid.plot.top) + run
  pen = F64(stroke.thickness) / 2.0 * (1.0 + slope * slope).sqrt()
  depth = pen + offset_error + relative_error * (pen + run.abs() + fall.abs() * F64(grid.columns))
  height = F64(grid.cell_height)
  Band {
    top: (y + min(fall, 0.0) - depth) / height,
    bottom: (y + max(fall, 0.0) + depth) / height,
    fall: fall / height,
  }
}

pub fn Band.is_within(self, rows: Span, column: Boundary) -> Bool {
  drop = @fall * F64(column)
  F64(rows.start) <= @top + drop and @bottom + drop < F64(rows.end)
}

// Those of `rows` that the band meets in this column.
pub fn Band.rows_in(self, column: Boundary, rows: Span) -> Span {
  drop = @fall * F64(column)
  Span {
    start: max((@top + drop).to_int_clamped(0, max_resolution), rows.start),
    end: min((@bottom + drop + 1.0).to_int_clamped(0, max_resolution), rows.end),
  }
}
