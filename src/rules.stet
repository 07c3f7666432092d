// The promises that a placement keeps, as the claims on `place` and `place_inset` state them.

import ./geometry { Extent, Length, Rect, max_coordinate }
import ./layout { Contents, Legend }
import ./mark { Mark }
import ./options { Outside, Position, SharedOptions, Side, Steps }
import ./placement { Margin, Placement }
import ./request { Request }
import ./taken { Taken }
import ./weight_rules

pub spec fn is_clear(box: Rect, marks: [Mark]) -> Bool {
  every mark in marks { not mark.touches(box) }
}

pub spec fn touches_only_background(box: Rect, marks: [Mark]) -> Bool {
  every mark in marks { mark.importance is :weight(0) or not mark.touches(box) }
}

// Nothing but background is within half the gap. The previous box only has to miss the other marks.
pub spec fn keeps_its_distance(box: Rect, marks: [Mark], previous: Position?, gap: Length) -> Bool {
  touches_only_background(box, marks)
    and (previous == :inside(box) or touches_only_background(box.grown(gap / 2), marks))
}

// The box touches only background, and keeps its distance if any tested position does. Where some
// are completely clear, only those count.
pub spec fn keeps_off_the_data(
  box: Rect,
  tested: [Rect],
  marks: [Mark],
  previous: Position?,
  gap: Length,
) -> Bool {
  touches_only_background(box, marks) and every other in tested {
    if keeps_its_distance(other, marks, previous, gap)
        and (is_clear(other, marks) or not is_clear(box, marks)) {
      keeps_its_distance(box, marks, previous, gap)
    }
  }
}

// The box is at least the gap away from each edge of the plot.
pub spec fn fits_inside(box: Rect, plot: Rect, gap: Int) -> Bool {
  plot.left + gap <= box.left
    and plot.top + gap <= box.top
    and box.right <= plot.right - gap
    and box.bottom <= plot.bottom - gap
}

// Both across and down, a tested box is at a stop, or has an edge where the previous box had it.
pub spec fn is_tested(box: Rect, plot: Rect, previous: Position?, options: SharedOptions) -> Bool {
  opaque
  gap = options.gap
  fits_inside(box, plot, gap)
    and (is_stop(box.left - plot.left - gap, plot.width() - 2 * gap - box.width(), options.steps)
      or (previous is some(:inside(was)) and (box.left == was.left or box.right == was.right)))
    and (is_stop(box.top - plot.top - gap, plot.height() - 2 * gap - box.height(), options.steps)
      or (previous is some(:inside(was)) and (box.top == was.top or box.bottom == was.bottom)))
}

// Each tested position that the earlier boxes leave room for touches a mark.
pub spec fn has_no_clear_position(
  plot: Rect,
  marks: [Mark],
  request: Request,
  options: SharedOptions,
  taken: Taken,
) -> Bool {
  opaque
  every box: Rect {
    if request.extents.has(box.extent())
        and is_tested(box, plot, request.previous, options)
        and taken.leaves_room_for(box, options) {
      not is_clear(box, marks)
    }
  }
}

// However few steps a search takes, it tests each shape in each corner, and at each corner of the
// previous box, wherever that fits. So it tests the previous box itself, if that's one of the
// shapes.
pub spec fn must_be_tested(box: Rect, plot: Rect, request: Request, gap: Length) -> Bool {
  request.extents.has(box.extent()) and is_key_position(box, plot, request.previous, gap)
}

pub spec fn is_key_position(box: Rect, plot: Rect, previous: Position?, gap: Length) -> Bool {
  fits_inside(box, plot, gap)
    and (is_in_corner(box, plot, gap)
      or (previous is some(:inside(was)) and is_in_corner(box, was, 0)))
}

spec fn is_in_corner(box: Rect, frame: Rect, gap: Int) -> Bool {
  (box.left == frame.left + gap or box.right == frame.right - gap)
    and (box.top == frame.top + gap or box.bottom == frame.bottom - gap)
}

pub spec fn are_kept(placed: Placement, plot: Rect, marks: [Mark], options: SharedOptions) -> Bool {
  loses_at_most(options.max_margin, plot.width(), placed.plot.width())
    and loses_at_most(options.max_margin, plot.height(), placed.plot.height())
    and if placed.margin is none {
      hold_inside(placed, plot, marks, options)
    } else {
      hold_outside(placed, plot, marks, options)
    }
}

spec fn loses_at_most(share: F64, before: Length, after: Length) -> Bool {
  after == before or F64(before - after) / F64(before) <= share
}

pub spec fn hold_inside(
  placed: Placement,
  plot: Rect,
  marks: [Mark],
  options: SharedOptions,
) -> Bool {
  sits_inside(placed, plot, marks, options) and placed.hidden_share <= options.tolerance
}

// The rules inside apart from the tolerance, which several boxes have to share.
pub spec fn sits_inside(
  placed: Placement,
  plot: Rect,
  marks: [Mark],
  options: SharedOptions,
) -> Bool {
  spares_essentials(placed.box, marks)
    and placed.hidden == range_list(0, marks.size).filter(index => marks[index].touches(placed.box))
    and weight_rules.is_share_under(placed.hidden_share, placed.box, plot, marks)
    and fits_inside(placed.box, plot, options.gap)
    and placed.plot == plot
}

pub spec fn spares_essentials(box: Rect, marks: [Mark]) -> Bool {
  every mark in marks {
    if mark.importance is :essential { not mark.touches(box) }
  }
}

// Each position that spares the essential marks hides too much, or as many do as may be weighed.
// Those in a corner of the plot, or of the previous box, always do.
pub spec fn has_no_room_inside(
  tested: [Rect],
  plot: Rect,
  marks: [Mark],
  previous: Position?,
  options: SharedOptions,
  taken: Taken,
) -> Bool {
  sparing = tested.filter(box => spares_essentials(box, marks))
  refused = sparing.count(box => may_hide_too_much(box, plot, marks, options, taken))
  refused >= min(sparing.size, options.weighings) and every box in tested {
    if is_key_position(box, plot, previous, options.gap) and spares_essentials(box, marks) {
      may_hide_too_much(box, plot, marks, options, taken)
    }
  }
}

pub spec fn may_hide_too_much(
  box: Rect,
  plot: Rect,
  marks: [Mark],
  options: SharedOptions,
  taken: Taken,
) -> Bool {
  any share: F64 {
    weight_rules.is_share_under(share, box, plot, marks)
      and not taken.share + share <= options.tolerance
  }
}

pub spec fn hold_outside(
  placed: Placement,
  plot: Rect,
  marks: [Mark],
  options: SharedOptions,
) -> Bool {
  (any outside in options.outside { is_beside(placed, plot, outside, options) })
    and not covers_an_essential(placed, marks, plot, options)
    and placed.hidden
      == range_list(0, marks.size).filter(index => covers(placed, marks[index], plot, options))
    and placed.hidden_share == 0.0
    and is_nearest_free(placed.box, placed, plot, marks, options)
}

// Whether a legend outside touches the mark, once the plot has given up the margin.
pub spec fn covers(placed: Placement, mark: Mark, plot: Rect, options: SharedOptions) -> Bool {
  not options.is_clipped
    and plot.contains(placed.plot)
    and mark.redrawn(plot, placed.plot).touches(placed.box)
}

pub spec fn covers_an_essential(
  placed: Placement,
  marks: [Mark],
  plot: Rect,
  options: SharedOptions,
) -> Bool {
  any mark in marks {
    mark.importance is :essential and covers(placed, mark, plot, options)
  }
}

pub spec fn is_beside(
  placed: Placement,
  plot: Rect,
  outside: Outside,
  options: SharedOptions,
) -> Bool {
  placed.margin is some(margin)
    and margin.side == outside.side
    and is_left_after(placed.plot, plot, margin)
    and not placed.box.meets(placed.plot)
    and is_alongside(placed.box, placed.plot, margin.side)
    and has_just_enough_room(placed, plot, outside, options.gap)
    and may_give_up(plot, margin, options)
}

pub spec fn may_give_up(plot: Rect, margin: Margin, options: SharedOptions) -> Bool {
  whole = if margin.side is :left | :right { plot.width() } else { plot.height() }
  F64(margin.size) / F64(whole) <= options.max_margin
}

pub spec fn is_left_after(rest: Rect, plot: Rect, margin: Margin) -> Bool {
  rest.left - plot.left == (if margin.side is :left { margin.size } else { 0 })
    and rest.top - plot.top == (if margin.side is :top { margin.size } else { 0 })
    and plot.right - rest.right == (if margin.side is :right { margin.size } else { 0 })
    and plot.bottom - rest.bottom == (if margin.side is :bottom { margin.size } else { 0 })
}

// The box doesn't stick out past either end of the side.
pub spec fn is_alongside(box: Rect, plot: Rect, side: Side) -> Bool {
  match side {
    :left | :right => plot.top <= box.top and box.bottom <= plot.bottom
    :top | :bottom => plot.left <= box.left and box.right <= plot.right
  }
}

// The legend is past the axis and the gap, and ends within the room that the caller has. If the
// plot gave anything up, the legend needs all of that room. Some of the plot is always left.
spec fn has_just_enough_room(placed: Placement, plot: Rect, outside: Outside, gap: Int) -> Bool {
  side = outside.side
  end_of_room = outer_edge(plot, side) + outside.axis + outside.spare
  inner_edge(placed.box, side) == outer_edge(placed.plot, side) + outside.axis + max(gap, 1)
    and outer_edge(placed.box, side) <= end_of_room
    and (placed.plot == plot or outer_edge(placed.box, side) == end_of_room)
    and inner_edge(placed.plot, side) < outer_edge(placed.plot, side)
}

// No position that's open outside would cost the plot less.
pub spec fn is_cheapest(
  placed: Placement,
  plot: Rect,
  marks: [Mark],
  request: Request,
  options: SharedOptions,
) -> Bool {
  every other: Placement {
    if is_open(other, plot, marks, request.extents, options) {
      cost(placed, plot, request.previous) <= cost(other, plot, request.previous)
    }
  }
}

// One of the shapes could go here, outside the plot, and spare the essential marks.
pub spec fn is_open(
  placed: Placement,
  plot: Rect,
  marks: [Mark],
  extents: [Extent],
  options: SharedOptions,
) -> Bool {
  (any outside in options.outside { is_beside(placed, plot, outside, options) })
    and extents.has(placed.box.extent())
    and is_free(placed.box, placed, plot, marks, options)
}

// The margin's area, in quarters. On the side that the legend was on, only three of them count.
pub spec fn cost(placed: Placement, plot: Rect, previous: Position?) -> Int {
  margin = placed.margin else return 0
  length = if margin.side is :left | :right { plot.height() } else { plot.width() }
  (if previous == :outside(margin.side) { 3 } else { 4 }) * (margin.size * length)
}

// The box is free, and none that's free is nearer to the usual position, or as near and further up
// or left. So if the usual position spares the essential marks, the box is there.
pub spec fn is_nearest_free(
  box: Rect,
  from: Placement,
  plot: Rect,
  marks: [Mark],
  options: SharedOptions,
) -> Bool {
  opaque
  margin = from.margin else return false
  is_free(box, from, plot, marks, options) and every other: Rect {
    if is_free(other, from, plot, marks, options) {
      is_no_further(drift(box, plot, margin.side), drift(other, plot, margin.side))
    }
  }
}

pub spec fn is_no_further(a: Int, b: Int) -> Bool {
  a.abs() < b.abs() or (a.abs() == b.abs() and a <= b)
}

// A legend outside could move along its side to this box, which is its usual position or a stop,
// and would spare the essential marks there.
pub spec fn is_free(
  box: Rect,
  from: Placement,
  plot: Rect,
  marks: [Mark],
  options: SharedOptions,
) -> Bool {
  margin = from.margin else return false
  is_in_line(box, from.box, margin.side)
    and (drift(box, plot, margin.side) == 0 or is_at_stop(box, plot, margin.side, options.steps))
    and not covers_an_essential(Placement { ..from, box }, marks, plot, options)
}

pub spec fn is_usual(placed: Placement, plot: Rect) -> Bool {
  placed.margin is some(margin)
    and plot.contains(placed.plot)
    and is_alongside(placed.box, plot, margin.side)
    and drift(placed.box, plot, margin.side) == 0
}

// The two only differ in how far along the side they are.
pub spec fn is_in_line(a: Rect, b: Rect, side: Side) -> Bool {
  a.extent() == b.extent() and inner_edge(a, side) == inner_edge(b, side)
}

pub spec fn is_at_stop(box: Rect, plot: Rect, side: Side, steps: Steps) -> Bool {
  match side {
    :left | :right => is_stop(box.top - plot.top, plot.height() - box.height(), steps)
    :top | :bottom => is_stop(box.left - plot.left, plot.width() - box.width(), steps)
  }
}

pub spec fn is_stop(offset: Int, slack: Int, steps: Steps) -> Bool {
  opaque

  claim if result and slack >= 0 { 0 <= offset <= slack }

  any k in 0..=steps { offset == k * slack / steps }
}

// How far the box is below, or to the right of, its usual position on that side.
pub spec fn drift(box: Rect, plot: Rect, side: Side) -> Int {
  match side {
    :left | :right => box.top - plot.top
    :top | :bottom => box.left - plot.left - (plot.width() - box.width()) / 2
  }
}

// No position is open. Wherever a shape fits on an allowed side, it was tried there, and covered an
// essential mark.
pub spec fn has_no_room_outside(
  plot: Rect,
  marks: [Mark],
  extents: [Extent],
  options: SharedOptions,
) -> Bool {
  (every other: Placement { not is_open(other, plot, marks, extents, options) })
    and every outside in options.outside {
      every extent in extents {
        if fits_outside(plot, extent, outside, options) {
          any tried: Placement {
            is_offer(tried, plot, extent, outside, options)
              and covers_an_essential(tried, marks, plot, options)
          }
        }
      }
    }
}

pub spec fn is_offer(
  placed: Placement,
  plot: Rect,
  extent: Extent,
  outside: Outside,
  options: SharedOptions,
) -> Bool {
  opaque
  is_beside(placed, plot, outside, options) and placed.box.extent() == extent
}

// It's no longer than the side, leaves some of the plot, ends within the coordinates, and takes no
// more than `max_margin`.
pub spec fn fits_outside(
  plot: Rect,
  extent: Extent,
  outside: Outside,
  options: SharedOptions,
) -> Bool {
  side = outside.side
  is_upright = side is :left | :right
  needed =
    outside.axis + max(options.gap, 1) + (if is_upright { extent.width } else { extent.height })
  end = outer_edge(plot, side) + min(needed, outside.axis + outside.spare)
  (if is_upright { extent.height <= plot.height() } else { extent.width <= plot.width() })
    and inner_edge(plot, side) < end - needed
    and end <= max_coordinate
    and may_give_up(plot, Margin { side, size: outer_edge(plot, side) - (end - needed) }, options)
}

// Where a rectangle ends and begins, along an axis that points toward the side.
pub spec fn outer_edge(rect: Rect, side: Side) -> Int {
  match side {
    :left => -rect.left
    :top => -rect.top
    :right => rect.right
    :bottom => rect.bottom
  }
}

pub spec fn inner_edge(rect: Rect, side: Side) -> Int {
  match side {
    :left => -rect.right
    :top => -rect.bottom
    :right => rect.left
    :bottom => rect.top
  }
}

// Each entry, and the title, has its measured size and is within the padding. They're all apart.
pub spec fn is_laid_out(contents: Contents, legend: Legend, box: Rect) -> Bool {
  contents.entries.size == legend.entries.size
    and (every index, entry in contents.entries {
      entry.extent() == legend.entries[index] and fits_inside(entry, box, legend.padding)
    })
    and (every later in 0..contents.entries.size {
      every earlier in 0..later {
        comes_before(contents.entries[earlier], contents.entries[later], legend)
      }
    })
    and contents.title?.extent() == legend.title
    and if contents.title is some(title) {
      fits_inside(title, box, legend.padding)
        and every entry in contents.entries { title.bottom + legend.row_gap <= entry.top }
    }
}

spec fn comes_before(earlier: Rect, later: Rect, legend: Legend) -> Bool {
  earlier.right + legend.column_gap <= later.left
    or (earlier.left == later.left and earlier.bottom + legend.row_gap <= later.top)
}
