// A slow, plain account of where a legend goes outside, which shares no code with the search.

import ./geometry { Extent, Rect }
import ./mark { Mark }
import ./model
import ./options { Options, Outside }
import ./placement { Margin, Placement }
import ./samples { rect }

pub fn place(plot: Rect, marks: [Mark], extents: [Extent], options: Options) -> Placement? {
  var open = List<Placement>()
  for outside in options.outside {
    for shape, extent in extents {
      placed = on_side(plot, marks, extent, outside, options) else continue
      open.push(Placement { ..placed, shape })
    }
  }

  // In a tie, this takes the first, which has the earlier side and then the earlier shape.
  open.min_by(placed => {
    discount = if options.previous == placed.position() { 0.75 } else { 1.0 }
    (discount * F64(plot.area() - placed.plot.area()), not placed.hidden.is_empty())
  })
}

fn on_side(
  plot: Rect,
  marks: [Mark],
  extent: Extent,
  outside: Outside,
  options: Options,
) -> Placement? {
  is_upright = outside.side is :left | :right
  slack = if is_upright { plot.height() - extent.height } else { plot.width() - extent.width }
  if slack < 0 { return none }

  usual = if is_upright { 0 } else { slack / 2 }
  stops = List.filled_by(options.steps + 1, k => k * slack / options.steps)
  for offset in [usual] + stops.sorted_by(stop => (stop - usual).abs()) {
    if at_offset(offset, plot, marks, extent, outside, options) is some(placed) { return placed }
  }

  none
}

// Returns none if it doesn't fit, or covers an essential mark.
fn at_offset(
  offset: Int,
  plot: Rect,
  marks: [Mark],
  extent: Extent,
  outside: Outside,
  options: Options,
) -> Placement? {
  Extent { width, height } = extent
  Outside { side, axis, spare } = outside
  gap = max(options.gap, 1)
  (depth, whole) = if side is :left | :right {
    (width, plot.width())
  } else {
    (height, plot.height())
  }

  size = max(depth + gap - spare, 0)
  if size >= whole or F64(size) / F64(whole) > options.max_margin { return none }

  (rest, left, top): (Rect, Int, Int) = match side {
    :left => (Rect { ..plot, left: plot.left + size }, size - axis - gap - width, offset)
    :top => (Rect { ..plot, top: plot.top + size }, offset, size - axis - gap - height)
    :right => (Rect { ..plot, right: plot.right - size }, whole - size + axis + gap, offset)
    :bottom => (Rect { ..plot, bottom: plot.bottom - size }, offset, whole - size + axis + gap)
  }

  box = rect(plot.left + left, plot.top + top, plot.left + left + width, plot.top + top + height)
  var hidden = List<Int>()
  for index, mark in marks {
    if options.is_clipped or not model.touches(model.squeezed(mark, plot, rest), box) { continue }
    if mark.importance == :essential { return none }
    hidden.push(index)
  }

  Placement { box, shape: 0, hidden, hidden_share: 0.0, margin: Margin { side, size }, plot: rest }
}
