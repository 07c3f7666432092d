// The shapes that a legend can take, from one tall column to one wide row.

import ./geometry { Extent, Length, Point, Rect }

// An entry's extent covers both its key and its label, as the caller measured them.
pub data Legend {
  entries: List<Extent>,
  title: Extent? = none,
  padding: Length = 6,
  column_gap: Length = 12,
  row_gap: Length = 4,
}

// A grid that entries fill one column at a time. Its offsets are from the legend's top left corner.
pub type Layout { pub readonly extent: Extent, column_lefts: List<Int>, row_tops: List<Int> }

// Where to draw each part of a legend. The entries are in the order that they were given.
pub data Contents { columns: Size, title: Rect?, entries: List<Rect> }

// Every layout that's small enough to have coordinates, with the fewest columns first.
pub fn layouts(legend: Legend) -> List<Layout> {
  row_counts(legend.entries.size).filter_map(rows => with_rows(legend, rows))
}

// Another column is only worth having if it saves a row.
fn row_counts(entry_count: Size) -> List<Int> {
  var counts: List<Int> = [entry_count]
  for columns in 2..=entry_count { counts.push(entry_count.ceil_div(columns)) }
  counts.dedup()
  counts
}

fn with_rows(legend: Legend, rows: Size) -> Layout? {
  var widths = List<Int>(), heights = List.filled(rows, 0)
  for index, entry in legend.entries {
    (column, row) = (index / rows, index % rows)
    if row == 0 { widths.push(0) }
    widths[column] = max(widths[column], entry.width)
    heights[row] = max(heights[row], entry.height)
  }

  var width = span(widths, legend.column_gap), height = span(heights, legend.row_gap)
  var first_top: Int = legend.padding
  if legend.title is some(title) {
    heading = title.height + (if rows > 0 { legend.row_gap } else { 0 })
    width = max(width, title.width)
    height += heading
    first_top += heading
  }

  border = 2 * legend.padding
  Layout {
    extent: Extent(try Length.of(width + border), try Length.of(height + border)),
    column_lefts: starts(widths, legend.column_gap, legend.padding),
    row_tops: starts(heights, legend.row_gap, first_top),
  }
}

fn span(sizes: [Int], gap: Length) -> Int { sizes.sum() + gap * max(sizes.size - 1, 0) }

fn starts(sizes: [Int], gap: Length, first: Int) -> List<Int> {
  var offsets = List<Int>(), next = first
  for size in sizes {
    offsets.push(next)
    next += size + gap
  }

  offsets
}

// `legend` has to be the one that this layout was made for.
pub fn Layout.contents(self, legend: Legend, box: Rect) -> Contents {
  require box.extent() == @extent

  rows = @row_tops.size
  entries = List.filled_by(legend.entries.size, index => {
    part_of(box, @column_lefts[index / rows], @row_tops[index % rows], legend.entries[index])
  })

  title = legend.title.map(extent => part_of(box, legend.padding, legend.padding, extent))
  Contents { columns: @column_lefts.size, title, entries }
}

fn part_of(box: Rect, x: Int, y: Int, extent: Extent) -> Rect {
  corner = Point(box.left + x, box.top + y)
  Rect.between(corner, Point(corner.x + extent.width, corner.y + extent.height))
}
