// How one box chooses between the inside and the outside, whether or not it has company.

import ./geometry { Rect }
import ./inside
import ./mark { Mark }
import ./options { SharedOptions }
import ./outside
import ./placement { Placement }
import ./request { Request }
import ./taken { Taken }

// A box that was outside only comes back at half of the tolerance that's left. Otherwise, data that
// hovers at the tolerance would send it in and out on each frame.
pub fn prefers_outside(
  best_inside: Placement?,
  request: Request,
  options: SharedOptions,
  taken: Taken,
) -> Bool {
  best = best_inside else return true
  request.was_outside() and not taken.can_hide(2.0 * best.hidden_share, options)
}

// The answer for a box by itself.
pub spec fn answer(
  plot: Rect,
  marks: [Mark],
  request: Request,
  options: SharedOptions,
) -> Placement? {
  best = inside.place(plot, marks, request, options)
  if prefers_outside(best, request, options, Taken {}) {
    outside.place(plot, marks, request, options) else best
  } else {
    best
  }
}
