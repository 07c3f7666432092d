// Stops several boxes from going round the same layouts forever. A call remembers nothing, so it
// looks ahead, by passing its own answer back as a caller would.

import ./candidates
import ./geometry { Rect }
import ./mark { Mark }
import ./obstacles { Obstacles }
import ./options { SharedOptions }
import ./placement { Arrangement }
import ./request { Request }
import ./rounds { NoRoomFor, is_valid_and_clear_if_possible, try_keeping_row }
import ./taken { Taken }
import ./together_rules {
  are_clear_if_possible, are_clear_if_possible_as_tried, is_valid_arrangement, placements,
}
import ./tries { place_with_retries }

type Loss = (Int, Int)

// What to do about boxes that are headed round a lap of layouts.
type Remedy =
  // They're already in a layout that's as good as any that they can stay in.
  | stay_in(Arrangement)
  // They'll come to such a layout further round.
  | go_on_round
  // They can stay in none. If no box comes back inside, the row can only grow, which ends it too.
  | keep_the_row

// The answer of `place_with_retries`, unless passing that back would lead to endless flipping.
pub fn place_looking_ahead(
  plot: Rect,
  marks: [Mark],
  requests: [Request],
  options: SharedOptions,
) -> Arrangement fails NoRoomFor {
  claim fails == (place_with_retries(plot, marks, requests, options) fails)
  claim if succeeds { is_valid_arrangement(result, plot, marks, requests, options) }

  claim if succeeds {
    are_clear_if_possible_as_tried(placements(result.boxes), requests, plot, marks, options)
  }

  claim if succeeds and requests.size < 2 {
    identical(result, place_with_retries(plot, marks, requests, options))
  }

  next = place_with_retries(plot, marks, requests, options)

  // A lone box only moves to do better, and a box with no previous position can't be led back to
  // it.
  if requests.size < 2 or requests.any(request => request.previous is none) { return next }
  if passed_back(next, requests) == requests { return next }

  lap = lap_after(next, plot, marks, requests, options) else return next
  match remedy_for(lap, plot, marks, requests, options) {
    :stay_in(layout) => layout
    :go_on_round => next
    :keep_the_row => try_keeping_row(plot, marks, requests, options) catch NoRoomFor(_) { next }
  }
}

fn remedy_for(
  lap: [Arrangement],
  plot: Rect,
  marks: [Mark],
  requests: [Request],
  options: SharedOptions,
) -> Remedy {
  proved require are_valid_arrangements(lap, plot, marks, requests, options)
  claim if result is :stay_in(layout) {
    is_valid_and_clear_if_possible(layout, plot, marks, requests, options)
  }

  var best: Loss? = none, here: Arrangement? = none
  for layout in lap {
    invariant if here is some(kept) {
      is_valid_and_clear_if_possible(kept, plot, marks, requests, options)
    }

    moved = passed_back(layout, requests)
    if not can_stay(layout, plot, marks, moved, options) { continue }

    best = min(loss(layout), best else loss(layout))
    if moved == requests { here = layout }
  }

  if here is some(kept) and loss(kept) == best { return :stay_in(kept) }
  if best is none { :keep_the_row } else { :go_on_round }
}

// Lower is better: a larger plot, and then fewer boxes outside.
fn loss(layout: Arrangement) -> Loss {
  (-layout.plot.area(), layout.boxes.count(each => each.placement.margin is not none))
}

spec fn are_valid_arrangements(
  layouts: [Arrangement],
  plot: Rect,
  marks: [Mark],
  requests: [Request],
  options: SharedOptions,
) -> Bool {
  every layout in layouts { is_valid_arrangement(layout, plot, marks, requests, options) }
}

// The layouts that the boxes would end up going round, if each answer from `next` on were passed
// back. Returns none if they'd stay in one, or find no room.
fn lap_after(
  next: Arrangement,
  plot: Rect,
  marks: [Mark],
  requests: [Request],
  options: SharedOptions,
) -> List<Arrangement>? {
  proved require is_valid_arrangement(next, plot, marks, requests, options)
  claim if result is some(lap) { are_valid_arrangements(lap, plot, marks, requests, options) }

  var shown: List<Arrangement> = [next]
  loop {
    invariant are_valid_arrangements(shown, plot, marks, requests, options)

    // There are only so many layouts, and a list only holds so many.
    decreases (1 << 48) - shown.size

    last = shown.size - 1
    moved = passed_back(shown[last], requests)
    following = place_with_retries(plot, marks, moved, options) catch NoRoomFor(_) { return none }
    if shown.find(following) is some(at) {
      return if at == last { none } else { copy shown[at..] }
    }

    shown.push(following)
  }
}

fn passed_back(layout: Arrangement, requests: [Request]) -> List<Request> {
  require layout.boxes.size == requests.size

  List.filled_by(requests.size, at => {
    Request { extents: requests[at].extents, previous: layout.boxes[at].placement.position() }
  })
}

// A box's own edges add to the positions that are tested, and it may not hide a mark if one of
// those is clear.
fn can_stay(
  layout: Arrangement,
  plot: Rect,
  marks: [Mark],
  requests: [Request],
  options: SharedOptions,
) -> Bool {
  require plot.contains(layout.plot), layout.boxes.size == requests.size
  proved require every one in layout.boxes { one.placement.plot == layout.plot }
  claim if result {
    are_clear_if_possible(placements(layout.boxes), requests, plot, marks, options)
  }

  obstacles = Obstacles(marks.map(mark => mark.redrawn(plot, layout.plot)), :all)
  var taken = Taken {}
  for at, one in layout.boxes {
    // These invariants keep the proof quick.
    invariant taken.boxes == placements(layout.boxes)[..at].map(earlier => earlier.box)
    invariant are_clear_if_possible(placements(layout.boxes)[..at], requests, plot, marks, options)

    placed = one.placement
    if placed.margin is none and not placed.hidden.is_empty() {
      tested = candidates.ranked(layout.plot, requests[at], options)
      if tested.any(
        each => taken.leaves_room_for(each.box, options) and not obstacles.touches(each.box)
      ) {
        return false
      }
    }

    taken.boxes.push(placed.box)
  }

  true
}
