// A row that fits beside the plot, and the terms for claims about where it may slide.

import ./geometry { Rect }
import ./mark { Mark }
import ./options { SharedOptions }
import ./placement { Margin, Placement }
import ./row { Row }
import ./rules

// `frame` is around the row at its usual position, and `rest` is what's left of the plot.
pub data Offer { row: Row, frame: Rect, margin: Margin, rest: Rect }
  where frame.extent() == row.extent

// The row, as if it were one legend.
pub spec fn Offer.as_one(self) -> Placement {
  Placement { box: @frame, shape: 0, hidden: [], hidden_share: 0.0, margin: @margin, plot: @rest }
}

// The row could move along its side to this frame, which is its usual position or a stop, and each
// of its boxes would spare the essential marks there.
pub spec fn Offer.is_free(
  self,
  frame: Rect,
  plot: Rect,
  marks: [Mark],
  options: SharedOptions,
) -> Bool {
  side = @margin.side
  rules.is_in_line(frame, @frame, side)
    and (rules.drift(frame, plot, side) == 0 or rules.is_at_stop(frame, plot, side, options.steps))
    and (options.is_clipped
      or every slot in @row.slots { spares(slot.box_in(frame), marks, plot, @rest) })
}

pub spec fn Offer.is_nearest_free(
  self,
  frame: Rect,
  plot: Rect,
  marks: [Mark],
  options: SharedOptions,
) -> Bool {
  opaque
  side = @margin.side
  @is_free(frame, plot, marks, options) and every other: Rect {
    if @is_free(other, plot, marks, options) {
      rules.is_no_further(rules.drift(frame, plot, side), rules.drift(other, plot, side))
    }
  }
}

pub spec fn Offer.is_blocked(self, plot: Rect, marks: [Mark], options: SharedOptions) -> Bool {
  opaque
  every frame: Rect { not @is_free(frame, plot, marks, options) }
}

// The box touches no essential mark, once the plot has shrunk to `rest`.
pub spec fn spares(box: Rect, marks: [Mark], plot: Rect, rest: Rect) -> Bool {
  plot.contains(rest) and every mark in marks {
    if mark.is_essential() { not mark.redrawn(plot, rest).touches(box) }
  }
}
