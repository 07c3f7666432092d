// The shapes that a legend can take, from one tall column to one wide row.

import ./geometry { Extent, Length, Rect }
import ./rules

// An entry's extent covers both its key and its label, as the caller measured them.
pub data Legend {
  entries: List<Extent>,
  title: Extent? = none,
  padding: Length = 6,
  column_gap: Length = 12,
  row_gap: Length = 4,
}

// A grid that entries fill one column at a time. Its offsets are from the legend's top left corner.
pub type Layout { pub readonly extent: Extent, columns: Tracks, rows: Tracks }

// The columns of a grid, or its rows.
type Tracks { starts: List<Length>, sizes: List<Length>, end: Length }

// Where to draw each part of a legend. The entries are in the order that they were given.
pub data Contents { columns: Size, title: Rect?, entries: List<Rect> }

// Each entry has a cell that's large enough for it, and the title has room above them all.
pub spec fn Layout.has_room_for(self, legend: Legend) -> Bool {
  heading = if legend.title is some(title) { title.height + legend.row_gap } else { 0 }
  @columns.lie_between(legend.padding, @extent.width - legend.padding, legend.column_gap)
    and @rows.lie_between(legend.padding + heading, @extent.height - legend.padding, legend.row_gap)
    and cells_hold(@columns.sizes, @rows.sizes, legend.entries)
    and if legend.title is some(title) {
      title.width + 2 * legend.padding <= @extent.width
        and title.height + 2 * legend.padding <= @extent.height
    }
}

spec fn cells_hold(widths: [Length], heights: [Length], entries: [Extent]) -> Bool {
  every index, entry in entries {
    heights.size > 0
      and index / heights.size < widths.size
      and entry.width <= widths[index / heights.size]
      and entry.height <= heights[index % heights.size]
  }
}

// They're in order, and at least the gap apart.
spec fn Tracks.lie_between(self, first: Int, last: Int, gap: Int) -> Bool {
  @starts.size == @sizes.size
    and (every at, start in @starts { first <= start and start + @sizes[at] <= last })
    and every later in 0..@starts.size {
      every earlier in 0..later { @starts[earlier] + @sizes[earlier] + gap <= @starts[later] }
    }
}

// Every layout that's small enough to have coordinates, with the fewest columns first.
pub fn layouts(legend: Legend) -> List<Layout> {
  claim every layout in result { layout.has_room_for(legend) }

  row_counts(legend.entries.size).filter_map(rows => with_rows(legend, rows))
}

// Another column is only worth having if it saves a row.
fn row_counts(entry_count: Size) -> List<Size> {
  claim every rows in result { rows > 0 or entry_count == 0 }

  var counts: List<Size> = [entry_count]
  for columns in 2..=entry_count { counts.push(entry_count.ceil_div(columns)) }
  counts.dedup()
  counts
}

fn with_rows(legend: Legend, row_count: Size) -> Layout? {
  require row_count > 0 or legend.entries.is_empty()
  claim if result is some(layout) { layout.has_room_for(legend) }

  title = legend.title else Extent(0, 0)
  below_title = if legend.title is not none and row_count > 0 { legend.row_gap } else { 0 }
  first_top = try Length.of(legend.padding + title.height + below_title)

  (widths, heights) = cell_sizes(legend.entries, row_count)
  columns = try Tracks.of(widths, legend.padding, legend.column_gap)
  rows = try Tracks.of(heights, first_top, legend.row_gap)
  width = try Length.of(max(columns.end, legend.padding + title.width) + legend.padding)
  height = try Length.of(rows.end + legend.padding)
  Layout { extent: Extent(width, height), columns, rows }
}

// The width of each column, and the height of each row.
fn cell_sizes(entries: [Extent], rows: Size) -> (List<Length>, List<Length>) {
  require rows > 0 or entries.is_empty()
  claim result.1.size == rows and cells_hold(result.0, result.1, entries)

  var widths = List<Length>(), heights = List<Length>.filled(rows, 0)
  for index, entry in entries {
    (column, row) = (index / rows, index % rows)
    if row == 0 { widths.push(0) }
    widths[column] = max(widths[column], entry.width)
    heights[row] = max(heights[row], entry.height)
  }

  (widths, heights)
}

// Returns none if they'd end past the greatest Length.
fn Tracks.of(take sizes: List<Length>, first: Length, gap: Length) -> Tracks? {
  claim if result is some(tracks) {
    tracks.sizes == old sizes and first <= tracks.end and tracks.lie_between(first, tracks.end, gap)
  }

  var starts = List<Length>(), end = first
  for size in sizes {
    start = if starts.is_empty() { first } else { try Length.of(end + gap) }
    starts.push(start)
    end = try Length.of(start + size)
  }

  Tracks { starts, sizes, end }
}

pub fn Layout.contents(self, legend: Legend, box: Rect) -> Contents {
  require box.extent() == @extent
  proved require @has_room_for(legend)
  claim rules.is_laid_out(result, legend, box)

  rows = @rows.sizes.size
  entries = List.filled_by(legend.entries.size, index => {
    box.part_at(@columns.starts[index / rows], @rows.starts[index % rows], legend.entries[index])
  })

  title = legend.title.map(extent => box.part_at(legend.padding, legend.padding, extent))
  Contents { columns: @columns.sizes.size, title, entries }
}
