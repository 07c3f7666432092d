// A slow, plain account of where boxes go outside, which shares no code with the search.

import ./geometry { Extent, Rect }
import ./mark { Mark }
import ./model
import ./options { Options, Outside, Side }
import ./placement { Margin, Placement }
import ./request { Request }
import ./samples { rect }

// One of a box's shapes, and its size away from a side and along it.
data Sized { shape: Size, extent: Extent, depth: Int, length: Int }

pub fn place(plot: Rect, marks: [Mark], extents: [Extent], options: Options) -> Placement? {
  (try place_row(plot, marks, [Request { extents, previous: options.previous }], options))[0]
}

pub fn place_row(
  plot: Rect,
  marks: [Mark],
  requests: [Request],
  options: Options,
) -> List<Placement>? {
  var open = List<List<Placement>>()
  for outside in options.outside {
    boxes = requests.map(request => sized(request.extents, outside.side))
    for leader, shapes in boxes {
      for thickest in shapes {
        var row = boxes.filter_map(others => {
          others.filter(other => other.depth <= thickest.depth).min_by(other => other.length)
        })

        if row.size < boxes.size { continue }

        row[leader] = thickest
        if on_side(plot, marks, row, outside, options) is some(placed) { open.push(placed) }
      }
    }
  }

  // In a tie, this takes the first, which has the earlier side, then box, then shape.
  open.min_by(row => {
    discount = if requests.any(each => each.previous == row[0].position()) { 0.75 } else { 1.0 }
    (discount * F64(plot.area() - row[0].plot.area()), row.any(each => not each.hidden.is_empty()))
  })
}

fn sized(extents: [Extent], side: Side) -> List<Sized> {
  List.filled_by(extents.size, shape => {
    extent = extents[shape]
    match side {
      :left | :right => Sized { shape, extent, depth: extent.width, length: extent.height }
      :top | :bottom => Sized { shape, extent, depth: extent.height, length: extent.width }
    }
  })
}

fn on_side(
  plot: Rect,
  marks: [Mark],
  row: [Sized],
  outside: Outside,
  options: Options,
) -> List<Placement>? {
  is_upright = outside.side is :left | :right
  length = row.sum(each => each.length) + (row.size - 1) * max(options.gap, 1)
  slack = (if is_upright { plot.height() } else { plot.width() }) - length
  if slack < 0 { return none }

  usual = if is_upright { 0 } else { slack / 2 }
  stops = List.filled_by(options.steps + 1, k => k * slack / options.steps)
  for offset in [usual] + stops.sorted_by(stop => (stop - usual).abs()) {
    if at_offset(offset, plot, marks, row, outside, options) is some(placed) { return placed }
  }

  none
}

// Returns none if the row doesn't fit, or covers an essential mark.
fn at_offset(
  start: Int,
  plot: Rect,
  marks: [Mark],
  row: [Sized],
  outside: Outside,
  options: Options,
) -> List<Placement>? {
  Outside { side, axis, spare } = outside
  gap = max(options.gap, 1)
  whole = if side is :left | :right { plot.width() } else { plot.height() }
  size = max((try row.map(each => each.depth).max()) + gap - spare, 0)
  if size >= whole or F64(size) / F64(whole) > options.max_margin { return none }

  var placed = List<Placement>(), offset = start
  for each in row {
    Extent { width, height } = each.extent
    (rest, left, top): (Rect, Int, Int) = match side {
      :left => (Rect { ..plot, left: plot.left + size }, size - axis - gap - width, offset)
      :top => (Rect { ..plot, top: plot.top + size }, offset, size - axis - gap - height)
      :right => (Rect { ..plot, right: plot.right - size }, whole - size + axis + gap, offset)
      :bottom => (Rect { ..plot, bottom: plot.bottom - size }, offset, whole - size + axis + gap)
    }

    box = rect(plot.left + left, plot.top + top, plot.left + left + width, plot.top + top + height)
    var hidden = List<Int>()
    for index, mark in marks {
      if options.is_clipped or not model.touches(model.squeezed(mark, plot, rest), box) { continue }
      if mark.importance == :essential { return none }
      hidden.push(index)
    }

    margin = Margin { side, size }
    placed.push(Placement { box, shape: each.shape, hidden, hidden_share: 0.0, margin, plot: rest })
    offset += each.length + gap
  }

  placed
}
