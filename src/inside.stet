// Chooses a position inside the plot. The occupancy map only says which positions are worth
// weighing. Whether one is clear, or touches an essential mark, is always decided exactly, and the
// rest are compared by what they weigh.

part inside_laws

import ./candidates { Candidate }
import ./geometry { Length, Rect }
import ./mark { Mark, touched_by }
import ./obstacles { Obstacles }
import ./occupancy { Occupancy }
import ./options { Position, SharedOptions }
import ./placement { Placement }
import ./request { Request }
import ./rules
import ./scales { Scales }
import ./taken { Taken }
import ./weight_rules

data Weighed { candidate: Candidate, share: F64 }

// Returns none if it finds no position that spares the essential marks, is the gap apart from the
// earlier boxes, and is within what they left of the tolerance.
pub fn place(
  plot: Rect,
  marks: [Mark],
  request: Request,
  options: SharedOptions,
  taken: Taken = Taken {},
) -> Placement? {
  proved require taken.share <= options.tolerance
  claim if result is some(placed) {
    placed.margin is none and rules.is_valid_inside(placed, plot, marks, options)
  }

  claim if result is some(placed) { request.extents.get(placed.shape) == placed.box.extent() }
  claim if result is some(placed) {
    taken.leaves_room_for(placed.box, options) and taken.can_hide(placed.hidden_share, options)
  }

  claim if any tested in vacancies(plot, request, options, taken) {
    rules.is_clear(tested.box, marks)
  } {
    result is some(placed) and placed.hidden.is_empty() and placed.hidden_share == 0.0
  }

  claim if result is some(placed) {
    rules.is_clear_if_possible(placed, taken.boxes, marks, request, options)
  }

  claim if any tested in vacancies(plot, request, options, taken) {
    rules.touches_only_background(tested.box, marks)
  } {
    tested = vacancies(plot, request, options, taken).map(candidate => candidate.box)
    result is some(placed)
      and rules.keeps_off_the_data(placed.box, tested, marks, request.previous, options.gap)
      and placed.hidden_share == 0.0
  }

  claim if result is none {
    tested = vacancies(plot, request, options, taken).map(candidate => candidate.box)
    rules.has_no_room_inside(tested, plot, marks, request.previous, options, taken)
  }

  ranked = vacancies(plot, request, options, taken)
  clear = best_clear(ranked, marks, request.previous, options.gap)
  chosen = try (clear else least_hiding(ranked, plot, marks, request.previous, options, taken))
  Candidate { shape, box } = chosen.candidate
  proof weight_rules.background_adds_nothing(box, plot, marks)
  hidden = touched_by(marks, box)
  Placement { box, shape, hidden, hidden_share: chosen.share, margin: none, plot }
}

// The tested positions that the earlier boxes leave room for, with the most preferred first.
fn vacancies(
  plot: Rect,
  request: Request,
  options: SharedOptions,
  taken: Taken,
) -> List<Candidate> {
  claim if taken.boxes.is_empty() { result == candidates.ranked(plot, request, options) }

  var ranked = candidates.ranked(plot, request, options)
  ranked.retain(candidate => taken.leaves_room_for(candidate.box, options))
  ranked
}

// The best position that touches nothing but background.
fn best_clear(ranked: [Candidate], marks: [Mark], previous: Position?, gap: Length) -> Weighed? {
  claim (result is not none)
    == any candidate in ranked { rules.touches_only_background(candidate.box, marks) }
  claim if any candidate in ranked { rules.is_clear(candidate.box, marks) } {
    result is some(best) and rules.is_clear(best.candidate.box, marks)
  }

  claim if result is some(best) {
    tested = ranked.map(candidate => candidate.box)
    ranked.has(best.candidate)
      and rules.keeps_off_the_data(best.candidate.box, tested, marks, previous, gap)
      and best.share == 0.0
  }

  foreground = Obstacles(marks, :foreground)
  usual = try best_missing(foreground, ranked, previous, gap, _ => true)
  if not marks.any(mark => mark.is_background() and mark.touches(usual.box)) {
    return Weighed { candidate: usual, share: 0.0 }
  }

  // If any position is completely clear, the box has to hide nothing, not even background. A miss
  // is slower to establish than a touch, so this asks about all the marks at once.
  everything = Obstacles(marks, :all)
  clear = best_missing(foreground, ranked, previous, gap, box => not everything.touches(box))
  Weighed { candidate: clear else usual, share: 0.0 }
}

fn best_missing(
  obstacles: Obstacles,
  ranked: [Candidate],
  previous: Position?,
  gap: Length,
  is_allowed: pure fn(Rect) -> Bool,
) -> Candidate? {
  first = try ranked.find_where(each => is_allowed(each.box) and not obstacles.touches(each.box))

  // A legend that only just misses a mark looks as if it touches it, but that's no reason to move.
  roomy = ranked[first..].first_where(candidate => {
    box = candidate.box
    room = if previous == :inside(box) { 0 } else { gap / 2 }
    is_allowed(box) and not obstacles.touches(box.grown(room)) and not obstacles.touches(box)
  })

  roomy else ranked[first]
}

fn least_hiding(
  ranked: [Candidate],
  plot: Rect,
  marks: [Mark],
  previous: Position?,
  options: SharedOptions,
  taken: Taken,
) -> Weighed? {
  proved require every candidate in ranked { plot.contains(candidate.box) }
  claim if result is some(best) {
    ranked.has(best.candidate) and best.is_tolerable(plot, marks, options, taken)
  }

  claim if result is none {
    tested = ranked.map(candidate => candidate.box)
    rules.has_no_room_inside(tested, plot, marks, previous, options, taken)
  }

  proposed = proposals(ranked, plot, Occupancy(plot, marks), previous, options, taken)
  proof order_changes_no_count(ranked, proposed, plot, marks, options, taken)
  best_tolerable(proposed, plot, marks, previous, options, taken)
}

fn best_tolerable(
  proposed: [Candidate],
  plot: Rect,
  marks: [Mark],
  previous: Position?,
  options: SharedOptions,
  taken: Taken,
) -> Weighed? {
  proved require every candidate in proposed { plot.contains(candidate.box) }
  claim if result is some(best) {
    proposed.has(best.candidate) and best.is_tolerable(plot, marks, options, taken)
  }

  claim if result is none {
    refusals(proposed, plot, marks, options, taken)
        >= min(sparing(proposed, marks), options.weighings)
      and corners_are_refused(proposed, plot, marks, previous, options, taken)
  }

  essentials = Obstacles(marks, :essential)
  first = try proposed.find_where(candidate => not essentials.touches(candidate.box))

  // The map can be high or low, since it spreads a mark evenly over cells that it may barely touch.
  var scales = Scales(plot, marks), tolerable = List<Weighed>(), weighings = 0
  for at in first..proposed.size {
    invariant every each in tolerable {
      proposed.has(each.candidate) and each.is_tolerable(plot, marks, options, taken)
    }

    invariant if tolerable.is_empty() {
      corners_are_refused(proposed[..at], plot, marks, previous, options, taken)
        and min(sparing(proposed[..at], marks), options.weighings) <= weighings
        and weighings <= refusals(proposed[..at], plot, marks, options, taken)
    }

    candidate = proposed[at]
    is_preferred = candidates.standing(candidate.box, plot, previous, options.gap) is not :elsewhere
    if weighings >= options.weighings and not is_preferred { continue }
    if essentials.touches(candidate.box) { continue }

    share = scales.share_under(candidate.box)
    weighings += 1
    if taken.can_hide(share, options) { tolerable.push(Weighed { candidate, share }) }
  }

  tolerable.min_by(each => {
    (each.cost(plot, previous, options.gap), each.candidate.precedence(plot, previous))
  })
}

// Every position, starting with the best of those that the map puts within the tolerance.
fn proposals(
  ranked: [Candidate],
  plot: Rect,
  map: Occupancy,
  previous: Position?,
  options: SharedOptions,
  taken: Taken,
) -> List<Candidate> {
  claim is_permutation(result, ranked)

  var estimates =
    ranked.map(candidate => Weighed { candidate, share: map.share_under(candidate.box) })
  spec unsorted = estimates
  prove unsorted.map(weighed => weighed.candidate) == ranked
  estimates.sort_by(weighed => {
    (not taken.can_hide(weighed.share, options), weighed.cost(plot, previous, options.gap))
  })

  estimates.map(weighed => weighed.candidate)
}

fn Weighed.cost(self, plot: Rect, previous: Position?, gap: Length) -> F64 {
  @share * candidates.standing(@candidate.box, plot, previous, gap).factor
}
