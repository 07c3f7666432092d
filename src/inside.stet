// Chooses a position inside the plot. The occupancy map only says which positions hide less than
// others. Whether one is clear, or touches an essential mark, is always decided exactly.

import ./candidates { Candidate }
import ./geometry { Extent, Rect }
import ./mark { Mark, touched_by }
import ./obstacles { Obstacles }
import ./occupancy { Occupancy }
import ./options { Options }
import ./placement { Placement }

data Weighed { candidate: Candidate, share: F64 }

// Returns none if every position touches an essential mark or hides too much.
pub fn place(plot: Rect, marks: [Mark], extents: [Extent], options: Options) -> Placement? {
  ranked = candidates.ranked(plot, extents, options)
  chosen = try (best_clear(ranked, marks, options) else least_hiding(ranked, plot, marks, options))
  Candidate { shape, box } = chosen.candidate
  hidden = touched_by(marks, box)
  Placement { box, shape, hidden, hidden_share: chosen.share, margin: none, plot }
}

fn best_clear(ranked: [Candidate], marks: [Mark], options: Options) -> Weighed? {
  obstacles = Obstacles(marks, :all)
  first = try ranked.find_where(candidate => not obstacles.touches(candidate.box))

  // A legend that only just misses a mark looks as if it touches it, but that's no reason to move.
  roomy = ranked[first..].first_where(candidate => {
    options.previous == :inside(candidate.box)
      or not obstacles.touches(candidate.box.grown(options.gap / 2))
  })

  Weighed { candidate: roomy else ranked[first], share: 0.0 }
}

fn least_hiding(ranked: [Candidate], plot: Rect, marks: [Mark], options: Options) -> Weighed? {
  map = Occupancy(plot, marks)
  var tolerable =
    ranked.map(candidate => Weighed { candidate, share: map.share_under(candidate.box) })
  tolerable.retain(weighed => weighed.share <= options.tolerance)
  tolerable.sort_by(
    weighed => weighed.share * candidates.standing(weighed.candidate.box, plot, options).factor
  )

  essentials = Obstacles(marks, :essential)
  tolerable.first_where(weighed => not essentials.touches(weighed.candidate.box))
}
