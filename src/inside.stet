// Chooses a position inside the plot. The occupancy map only says which positions hide less than
// others. Whether one is clear, or touches an essential mark, is always decided exactly.

import ./candidates { Candidate }
import ./geometry { Extent, Rect }
import ./mark { Mark, touched_by }
import ./obstacles { Obstacles }
import ./occupancy { Occupancy }
import ./options { Options }
import ./placement { Placement }
import ./rules

data Weighed { candidate: Candidate, share: F64 }

// Returns none if every position touches an essential mark or hides too much.
pub fn place(plot: Rect, marks: [Mark], extents: [Extent], options: Options) -> Placement? {
  claim if result is some(placed) {
    placed.margin is none and rules.hold_inside(placed, plot, marks, options)
  }

  claim if result is some(placed) { extents.get(placed.shape) == placed.box.extent() }
  claim if any tested in candidates.ranked(plot, extents, options) {
    rules.is_clear(tested.box, marks)
  } {
    result is some(placed) and placed.hidden.is_empty() and placed.hidden_share == 0.0
  }

  ranked = candidates.ranked(plot, extents, options)
  chosen = try (best_clear(ranked, marks, options) else least_hiding(ranked, plot, marks, options))
  Candidate { shape, box } = chosen.candidate
  hidden = touched_by(marks, box)
  Placement { box, shape, hidden, hidden_share: chosen.share, margin: none, plot }
}

fn best_clear(ranked: [Candidate], marks: [Mark], options: Options) -> Weighed? {
  claim (result is not none) == any candidate in ranked { rules.is_clear(candidate.box, marks) }
  claim if result is some(best) {
    ranked.has(best.candidate) and rules.is_clear(best.candidate.box, marks) and best.share == 0.0
  }

  obstacles = Obstacles(marks, :all)
  first = try ranked.find_where(candidate => not obstacles.touches(candidate.box))

  // A legend that only just misses a mark looks as if it touches it, but that's no reason to move.
  roomy = ranked[first..].first_where(candidate => {
    room = if options.previous == :inside(candidate.box) { 0 } else { options.gap / 2 }
    not obstacles.touches(candidate.box.grown(room)) and not obstacles.touches(candidate.box)
  })

  Weighed { candidate: roomy else ranked[first], share: 0.0 }
}

fn least_hiding(ranked: [Candidate], plot: Rect, marks: [Mark], options: Options) -> Weighed? {
  claim if result is some(best) {
    ranked.has(best.candidate)
      and rules.spares_essentials(best.candidate.box, marks)
      and best.share <= options.tolerance
  }

  map = Occupancy(plot, marks)
  var tolerable =
    ranked.map(candidate => Weighed { candidate, share: map.share_under(candidate.box) })
  tolerable.retain(weighed => weighed.share <= options.tolerance)
  tolerable.sort_by(
    weighed => weighed.share * candidates.standing(weighed.candidate.box, plot, options).factor
  )

  essentials = Obstacles(marks, :essential)
  tolerable.first_where(weighed => not essentials.touches(weighed.candidate.box))
}
