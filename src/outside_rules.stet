// The terms for a box outside the plot: what makes it valid, what it costs, where it slides to, and
// when there's no room for it.

part of rules

// For a lone box. One that shares its side goes by `together_rules.is_valid_in_row`.
pub spec fn is_valid_outside(
  placed: Placement,
  plot: Rect,
  marks: [Mark],
  options: SharedOptions,
) -> Bool {
  (any outside in options.outside { is_beside(placed, plot, outside, options) })
    and not covers_an_essential(placed, marks, plot, options)
    and placed.hidden
      == range_list(0, marks.size).filter(index => covers(placed, marks[index], plot, options))
    and placed.hidden_share == 0.0
    and is_nearest_free(placed.box, placed, plot, marks, options)
}

// Whether a legend outside touches the mark, once the plot has given up the margin.
pub spec fn covers(placed: Placement, mark: Mark, plot: Rect, options: SharedOptions) -> Bool {
  not options.is_clipped
    and plot.contains(placed.plot)
    and mark.redrawn(plot, placed.plot).touches(placed.box)
}

pub spec fn covers_an_essential(
  placed: Placement,
  marks: [Mark],
  plot: Rect,
  options: SharedOptions,
) -> Bool {
  any mark in marks {
    mark.importance is :essential and covers(placed, mark, plot, options)
  }
}

pub spec fn is_beside(
  placed: Placement,
  plot: Rect,
  outside: Outside,
  options: SharedOptions,
) -> Bool {
  placed.margin is some(margin)
    and margin.side == outside.side
    and is_left_after(placed.plot, plot, margin)
    and not placed.box.meets(placed.plot)
    and is_alongside(placed.box, placed.plot, margin.side)
    and has_just_enough_room(placed, plot, outside, options.gap)
    and may_give_up(plot, margin, options)
}

pub spec fn may_give_up(plot: Rect, margin: Margin, options: SharedOptions) -> Bool {
  whole = if margin.side is :left | :right { plot.width() } else { plot.height() }
  F64(margin.size) / F64(whole) <= options.max_margin
}

pub spec fn is_left_after(rest: Rect, plot: Rect, margin: Margin) -> Bool {
  rest.left - plot.left == (if margin.side is :left { margin.size } else { 0 })
    and rest.top - plot.top == (if margin.side is :top { margin.size } else { 0 })
    and plot.right - rest.right == (if margin.side is :right { margin.size } else { 0 })
    and plot.bottom - rest.bottom == (if margin.side is :bottom { margin.size } else { 0 })
}

// The box doesn't stick out past either end of the side.
pub spec fn is_alongside(box: Rect, plot: Rect, side: Side) -> Bool {
  match side {
    :left | :right => plot.top <= box.top and box.bottom <= plot.bottom
    :top | :bottom => plot.left <= box.left and box.right <= plot.right
  }
}

// The legend is past the axis and the gap, and ends within the room that the caller has. If the
// plot gave anything up, the legend needs all of that room. Some of the plot is always left.
spec fn has_just_enough_room(placed: Placement, plot: Rect, outside: Outside, gap: Int) -> Bool {
  side = outside.side
  end_of_room = outer_edge(plot, side) + outside.axis + outside.spare
  inner_edge(placed.box, side) == outer_edge(placed.plot, side) + outside.axis + max(gap, 1)
    and outer_edge(placed.box, side) <= end_of_room
    and (placed.plot == plot or outer_edge(placed.box, side) == end_of_room)
    and inner_edge(placed.plot, side) < outer_edge(placed.plot, side)
}

// No position that's open outside would cost the plot less.
pub spec fn is_cheapest(
  placed: Placement,
  plot: Rect,
  marks: [Mark],
  request: Request,
  options: SharedOptions,
) -> Bool {
  every other: Placement {
    if is_open(other, plot, marks, request.extents, options) {
      cost(placed, plot, request.previous) <= cost(other, plot, request.previous)
    }
  }
}

// One of the shapes could go here, outside the plot, and spare the essential marks.
pub spec fn is_open(
  placed: Placement,
  plot: Rect,
  marks: [Mark],
  extents: [Extent],
  options: SharedOptions,
) -> Bool {
  (any outside in options.outside { is_beside(placed, plot, outside, options) })
    and extents.has(placed.box.extent())
    and is_free(placed.box, placed, plot, marks, options)
}

// The margin's area, in quarters. On the side that the legend was on, only three of them count.
pub spec fn cost(placed: Placement, plot: Rect, previous: Position?) -> Int {
  margin = placed.margin else return 0
  length = if margin.side is :left | :right { plot.height() } else { plot.width() }
  (if previous == :outside(margin.side) { 3 } else { 4 }) * (margin.size * length)
}

// The box is free, and none that's free is nearer to the usual position, or as near and further up
// or left. So if the usual position spares the essential marks, the box is there.
pub spec fn is_nearest_free(
  box: Rect,
  from: Placement,
  plot: Rect,
  marks: [Mark],
  options: SharedOptions,
) -> Bool {
  opaque
  margin = from.margin else return false
  is_free(box, from, plot, marks, options) and every other: Rect {
    if is_free(other, from, plot, marks, options) {
      is_no_further(drift(box, plot, margin.side), drift(other, plot, margin.side))
    }
  }
}

pub spec fn is_no_further(a: Int, b: Int) -> Bool {
  a.abs() < b.abs() or (a.abs() == b.abs() and a <= b)
}

// A legend outside could move along its side to this box, which is its usual position or a stop,
// and would spare the essential marks there.
pub spec fn is_free(
  box: Rect,
  from: Placement,
  plot: Rect,
  marks: [Mark],
  options: SharedOptions,
) -> Bool {
  margin = from.margin else return false
  is_in_line(box, from.box, margin.side)
    and (drift(box, plot, margin.side) == 0 or is_at_stop(box, plot, margin.side, options.steps))
    and not covers_an_essential(Placement { ..from, box }, marks, plot, options)
}

pub spec fn is_usual(placed: Placement, plot: Rect) -> Bool {
  placed.margin is some(margin)
    and plot.contains(placed.plot)
    and is_alongside(placed.box, plot, margin.side)
    and drift(placed.box, plot, margin.side) == 0
}

// The two only differ in how far along the side they are.
pub spec fn is_in_line(a: Rect, b: Rect, side: Side) -> Bool {
  a.extent() == b.extent() and inner_edge(a, side) == inner_edge(b, side)
}

pub spec fn is_at_stop(box: Rect, plot: Rect, side: Side, steps: Steps) -> Bool {
  match side {
    :left | :right => is_stop(box.top - plot.top, plot.height() - box.height(), steps)
    :top | :bottom => is_stop(box.left - plot.left, plot.width() - box.width(), steps)
  }
}

// How far the box is below, or to the right of, its usual position on that side.
pub spec fn drift(box: Rect, plot: Rect, side: Side) -> Int {
  match side {
    :left | :right => box.top - plot.top
    :top | :bottom => box.left - plot.left - (plot.width() - box.width()) / 2
  }
}

// No position is open. Wherever a shape fits on an allowed side, it was tried there, and covered an
// essential mark.
pub spec fn has_no_room_outside(
  plot: Rect,
  marks: [Mark],
  extents: [Extent],
  options: SharedOptions,
) -> Bool {
  (every other: Placement { not is_open(other, plot, marks, extents, options) })
    and every outside in options.outside {
      every extent in extents {
        if fits_outside(plot, extent, outside, options) {
          any tried: Placement {
            is_offer(tried, plot, extent, outside, options)
              and covers_an_essential(tried, marks, plot, options)
          }
        }
      }
    }
}

pub spec fn is_offer(
  placed: Placement,
  plot: Rect,
  extent: Extent,
  outside: Outside,
  options: SharedOptions,
) -> Bool {
  opaque
  is_beside(placed, plot, outside, options) and placed.box.extent() == extent
}

// It's no longer than the side, leaves some of the plot, ends within the coordinates, and takes no
// more than `max_margin`.
pub spec fn fits_outside(
  plot: Rect,
  extent: Extent,
  outside: Outside,
  options: SharedOptions,
) -> Bool {
  side = outside.side
  is_upright = side is :left | :right
  needed =
    outside.axis + max(options.gap, 1) + (if is_upright { extent.width } else { extent.height })
  end = outer_edge(plot, side) + min(needed, outside.axis + outside.spare)
  (if is_upright { extent.height <= plot.height() } else { extent.width <= plot.width() })
    and inner_edge(plot, side) < end - needed
    and end <= max_coordinate
    and may_give_up(plot, Margin { side, size: outer_edge(plot, side) - (end - needed) }, options)
}

// Where a rectangle ends and begins, along an axis that points toward the side.
pub spec fn outer_edge(rect: Rect, side: Side) -> Int {
  match side {
    :left => -rect.left
    :top => -rect.top
    :right => rect.right
    :bottom => rect.bottom
  }
}

pub spec fn inner_edge(rect: Rect, side: Side) -> Int {
  match side {
    :left => -rect.right
    :top => -rect.bottom
    :right => rect.left
    :bottom => rect.top
  }
}
