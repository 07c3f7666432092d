// Chooses a position inside the plot. The occupancy map only says which positions are worth
// weighing. Whether one is clear, or touches an essential mark, is always decided exactly, and the
// rest are compared by what they weigh.

part inside_laws

import ./candidates { Candidate }
import ./geometry { Extent, Rect }
import ./mark { Mark, touched_by }
import ./obstacles { Obstacles }
import ./occupancy { Occupancy }
import ./options { Options }
import ./placement { Placement }
import ./rules
import ./scales { Scales }
import ./weight_rules

data Weighed { candidate: Candidate, share: F64 }

// Returns none if it finds no position that spares the essential marks and is within the tolerance.
pub fn place(plot: Rect, marks: [Mark], extents: [Extent], options: Options) -> Placement? {
  claim if result is some(placed) {
    placed.margin is none and rules.hold_inside(placed, plot, marks, options)
  }

  claim if result is some(placed) { extents.get(placed.shape) == placed.box.extent() }
  claim if any tested in candidates.ranked(plot, extents, options) {
    rules.is_clear(tested.box, marks)
  } {
    result is some(placed) and placed.hidden.is_empty() and placed.hidden_share == 0.0
  }

  claim if result is none {
    tested = candidates.ranked(plot, extents, options).map(candidate => candidate.box)
    rules.has_no_room_inside(tested, plot, marks, options)
  }

  ranked = candidates.ranked(plot, extents, options)
  chosen = try (best_clear(ranked, marks, options) else least_hiding(ranked, plot, marks, options))
  Candidate { shape, box } = chosen.candidate
  proof weight_rules.clear_box_hides_nothing(box, plot, marks)
  hidden = touched_by(marks, box)
  Placement { box, shape, hidden, hidden_share: chosen.share, margin: none, plot }
}

fn best_clear(ranked: [Candidate], marks: [Mark], options: Options) -> Weighed? {
  claim (result is not none) == any candidate in ranked { rules.is_clear(candidate.box, marks) }
  claim if result is some(best) {
    ranked.has(best.candidate) and rules.is_clear(best.candidate.box, marks) and best.share == 0.0
  }

  obstacles = Obstacles(marks, :all)
  first = try ranked.find_where(candidate => not obstacles.touches(candidate.box))

  // A legend that only just misses a mark looks as if it touches it, but that's no reason to move.
  roomy = ranked[first..].first_where(candidate => {
    room = if options.previous == :inside(candidate.box) { 0 } else { options.gap / 2 }
    not obstacles.touches(candidate.box.grown(room)) and not obstacles.touches(candidate.box)
  })

  Weighed { candidate: roomy else ranked[first], share: 0.0 }
}

fn least_hiding(ranked: [Candidate], plot: Rect, marks: [Mark], options: Options) -> Weighed? {
  proved require every candidate in ranked { plot.contains(candidate.box) }
  claim if result is some(best) {
    ranked.has(best.candidate) and best.is_tolerable(plot, marks, options)
  }

  claim if result is none {
    tested = ranked.map(candidate => candidate.box)
    rules.has_no_room_inside(tested, plot, marks, options)
  }

  proposed = proposals(ranked, plot, Occupancy(plot, marks), options)
  proof order_changes_no_count(ranked, proposed, plot, marks, options)
  best_tolerable(proposed, plot, marks, options)
}

fn best_tolerable(proposed: [Candidate], plot: Rect, marks: [Mark], options: Options) -> Weighed? {
  proved require every candidate in proposed { plot.contains(candidate.box) }
  claim if result is some(best) {
    proposed.has(best.candidate) and best.is_tolerable(plot, marks, options)
  }

  claim if result is none {
    refusals(proposed, plot, marks, options) >= min(sparing(proposed, marks), options.weighings)
      and corners_are_refused(proposed, plot, marks, options)
  }

  essentials = Obstacles(marks, :essential)
  first = try proposed.find_where(candidate => not essentials.touches(candidate.box))

  // The map can be high or low, since it spreads a mark evenly over cells that it may barely touch.
  var scales = Scales(plot, marks), tolerable = List<Weighed>(), weighings = 0
  for at in first..proposed.size {
    invariant every each in tolerable {
      proposed.has(each.candidate) and each.is_tolerable(plot, marks, options)
    }

    invariant if tolerable.is_empty() {
      corners_are_refused(proposed[..at], plot, marks, options)
        and min(sparing(proposed[..at], marks), options.weighings) <= weighings
        and weighings <= refusals(proposed[..at], plot, marks, options)
    }

    candidate = proposed[at]
    is_preferred = candidates.standing(candidate.box, plot, options) is not :elsewhere
    if weighings >= options.weighings and not is_preferred { continue }
    if essentials.touches(candidate.box) { continue }

    share = scales.share_under(candidate.box)
    weighings += 1
    if share <= options.tolerance { tolerable.push(Weighed { candidate, share }) }
  }

  tolerable.min_by(each => (each.cost(plot, options), each.candidate.precedence(plot, options)))
}

// Every position, starting with the best of those that the map puts within the tolerance.
fn proposals(ranked: [Candidate], plot: Rect, map: Occupancy, options: Options) -> List<Candidate> {
  claim is_permutation(result, ranked)

  var estimates =
    ranked.map(candidate => Weighed { candidate, share: map.share_under(candidate.box) })
  spec unsorted = estimates
  prove unsorted.map(weighed => weighed.candidate) == ranked
  estimates.sort_by(weighed => (weighed.share > options.tolerance, weighed.cost(plot, options)))

  estimates.map(weighed => weighed.candidate)
}

fn Weighed.cost(self, plot: Rect, options: Options) -> F64 {
  @share * candidates.standing(@candidate.box, plot, options).factor
}
