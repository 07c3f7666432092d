// The terms that the claims in legend.stet are written in. Those for one box start here, and go on
// in the three parts below. A box's hidden share is in weight_rules.stet, the answer that it gets
// by itself is in alone.stet, and the terms for several boxes are in together_rules.stet.
//
// A file whose name ends in `_laws` has its module's lemmas, and terms that only those proofs use.

part inside_rules, outside_rules, layout_rules

import ./geometry { Extent, Length, Rect, max_coordinate }
import ./layout { Contents, Legend }
import ./mark { Mark }
import ./options { Outside, Position, SharedOptions, Side, Steps }
import ./placement { Margin, Placement }
import ./request { Request }
import ./taken { Taken }
import ./weight_rules

// All that holds for a lone box wherever it goes. Other terms say how good its position is.
pub spec fn is_valid_placement(
  placed: Placement,
  plot: Rect,
  marks: [Mark],
  options: SharedOptions,
) -> Bool {
  loses_at_most(options.max_margin, plot.width(), placed.plot.width())
    and loses_at_most(options.max_margin, plot.height(), placed.plot.height())
    and if placed.margin is none {
      is_valid_inside(placed, plot, marks, options) and placed.hidden_share <= options.tolerance
    } else {
      is_valid_outside(placed, plot, marks, options)
    }
}

spec fn loses_at_most(share: F64, before: Length, after: Length) -> Bool {
  after == before or F64(before - after) / F64(before) <= share
}

// The box is at least the gap away from each edge of the plot.
pub spec fn fits_inside(box: Rect, plot: Rect, gap: Int) -> Bool {
  plot.left + gap <= box.left
    and plot.top + gap <= box.top
    and box.right <= plot.right - gap
    and box.bottom <= plot.bottom - gap
}

// The gap, or 1 if that's more, separates them across or down.
pub spec fn are_apart(a: Rect, b: Rect, gap: Int) -> Bool {
  space = max(gap, 1)
  a.right + space <= b.left
    or b.right + space <= a.left
    or a.bottom + space <= b.top
    or b.bottom + space <= a.top
}

// The offset is a whole number of steps along the slack, rounded down.
pub spec fn is_stop(offset: Int, slack: Int, steps: Steps) -> Bool {
  opaque

  claim if result and slack >= 0 { 0 <= offset <= slack }

  any k in 0..=steps { offset == k * slack / steps }
}
