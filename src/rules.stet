// The promises that a placement keeps, as the claims on `place` and `place_inset` state them.

import ./geometry { Rect }
import ./mark { Mark }
import ./options { Options }
import ./placement { Margin, Placement }

pub spec fn is_clear(box: Rect, marks: [Mark]) -> Bool {
  every mark in marks { not mark.touches(box) }
}

pub spec fn are_kept(placed: Placement, plot: Rect, marks: [Mark], options: Options) -> Bool {
  if placed.margin is none {
    hold_inside(placed, plot, marks, options)
  } else {
    hold_outside(placed, plot)
  }
}

pub spec fn hold_inside(placed: Placement, plot: Rect, marks: [Mark], options: Options) -> Bool {
  spares_essentials(placed.box, marks)
    and placed.hidden == range_list(0, marks.size).filter(index => marks[index].touches(placed.box))
    and placed.hidden_share <= options.tolerance
    and plot.contains(placed.box)
    and placed.plot == plot
}

pub spec fn spares_essentials(box: Rect, marks: [Mark]) -> Bool {
  every mark in marks {
    if mark.importance is :essential { not mark.touches(box) }
  }
}

// Marks are drawn within `placed.plot`, so a box that's clear of it hides none of them.
pub spec fn hold_outside(placed: Placement, plot: Rect) -> Bool {
  placed.margin is some(margin)
    and is_left_after(placed.plot, plot, margin)
    and not placed.box.meets(placed.plot)
    and placed.hidden.is_empty()
}

spec fn is_left_after(rest: Rect, plot: Rect, margin: Margin) -> Bool {
  rest.left - plot.left == (if margin.side is :left { margin.size } else { 0 })
    and rest.top - plot.top == (if margin.side is :top { margin.size } else { 0 })
    and plot.right - rest.right == (if margin.side is :right { margin.size } else { 0 })
    and plot.bottom - rest.bottom == (if margin.side is :bottom { margin.size } else { 0 })
}
