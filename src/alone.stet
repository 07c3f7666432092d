// How one box chooses between the inside and the outside, whether or not it has company.

import ./geometry { Extent, Rect }
import ./inside
import ./mark { Mark }
import ./options { Options }
import ./outside
import ./placement { Placement }
import ./taken { Taken }

// A box that was outside only comes back at half of the tolerance that's left. Otherwise, data that
// hovers at the tolerance would send it in and out on each frame.
pub fn prefers_outside(best_inside: Placement?, options: Options, taken: Taken) -> Bool {
  best = best_inside else return true
  options.previous is some(:outside(_)) and not taken.can_hide(2.0 * best.hidden_share, options)
}

// The answer for a box by itself.
pub spec fn answer(plot: Rect, marks: [Mark], extents: [Extent], options: Options) -> Placement? {
  best = inside.place(plot, marks, extents, options)
  if prefers_outside(best, options, Taken {}) {
    outside.place(plot, marks, extents, options) else best
  } else {
    best
  }
}
