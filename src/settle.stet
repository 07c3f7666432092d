// Stops several boxes from going round the same layouts forever. A call remembers nothing, so it
// looks ahead, by passing its own answer back as a caller would.

import ./candidates
import ./geometry { Rect }
import ./mark { Mark }
import ./obstacles { Obstacles }
import ./options { Options }
import ./placement { Arrangement, Placement }
import ./row { Request }
import ./taken { Taken }
import ./together { NoRoomFor, as_tried, have_shapes, is_answer }
import ./together_rules { are_kept, placements, take_any_clear_positions, takes_any_clear_position }

// This is the answer of `together.place`, unless passing that back would lead to endless flipping.
pub fn place(plot: Rect, marks: [Mark], requests: [Request], options: Options) -> Arrangement
    fails NoRoomFor {
  claim fails == (together.place(plot, marks, requests, options) fails)
  claim if succeeds {
    is_answer(result, plot, marks, as_tried(plot, marks, requests, options), options)
  }

  claim if succeeds and requests.size < 2 {
    identical(result, together.place(plot, marks, requests, options))
  }

  next = together.place(plot, marks, requests, options)

  // A lone box only moves to do better, and a box with no previous position can't be led back to
  // it.
  if requests.size < 2 or requests.any(request => request.previous is none) { return next }
  if passed_back(next, requests) == requests { return next }

  lap = lap_after(next, plot, marks, requests, options) else return next
  stable =
    lap.filter(layout => can_stay(layout, plot, marks, passed_back(layout, requests), options))

  // If no box comes back inside, the row can only grow, so that ends the flipping too.
  best = stable.min_by(loss) else {
    return together.in_rounds(plot, marks, requests, options, keeps_row: true) catch NoRoomFor(_) {
      next
    }
  }

  // The boxes go on round until they reach the best layout, or one that's as good.
  stable.first_where(layout => {
    passed_back(layout, requests) == requests and loss(layout) == loss(best)
  }) else next
}

// The layouts that the boxes would end up going round, if each answer from `next` on were passed
// back. Returns none if they'd stay in one, or find no room.
fn lap_after(
  next: Arrangement,
  plot: Rect,
  marks: [Mark],
  requests: [Request],
  options: Options,
) -> List<Arrangement>? {
  proved require are_kept(next, plot, marks, options), have_shapes(next.boxes, requests)
  claim if result is some(lap) {
    every layout in lap {
      are_kept(layout, plot, marks, options) and have_shapes(layout.boxes, requests)
    }
  }

  var shown: List<Arrangement> = [next]
  loop {
    // There are only so many layouts, and a list only holds so many.
    decreases (1 << 48) - shown.size

    last = shown.size - 1
    moved = passed_back(shown[last], requests)
    following = together.place(plot, marks, moved, options) catch NoRoomFor(_) { return none }
    if shown.find(following) is some(at) {
      return if at == last { none } else { copy shown[at..] }
    }

    shown.push(following)
  }
}

fn passed_back(layout: Arrangement, requests: [Request]) -> List<Request> {
  require layout.boxes.size == requests.size

  List.filled_by(requests.size, at => {
    Request { extents: requests[at].extents, previous: layout.boxes[at].placement.position() }
  })
}

// Lower is better: a larger plot, and then fewer boxes outside.
fn loss(layout: Arrangement) -> (Int, Int) {
  (-layout.plot.area(), layout.boxes.count(each => each.placement.margin is not none))
}

// A box's own edges add to the positions that are tested, and it may not hide a mark if one of
// those is clear.
fn can_stay(
  layout: Arrangement,
  plot: Rect,
  marks: [Mark],
  requests: [Request],
  options: Options,
) -> Bool {
  require plot.contains(layout.plot), layout.boxes.size == requests.size
  proved require every one in layout.boxes { one.placement.plot == layout.plot }
  claim if result {
    take_any_clear_positions(placements(layout.boxes), requests, plot, marks, options)
  }

  obstacles = Obstacles(marks.map(mark => mark.redrawn(plot, layout.plot)), :all)
  var taken = Taken {}
  for at, one in layout.boxes {
    placed = one.placement
    own = Options { ..copy options, previous: requests[at].previous }
    if placed.margin is none and not placed.hidden.is_empty() {
      tested = candidates.ranked(layout.plot, requests[at].extents, own)
      if tested.any(
        each => taken.leaves_room_for(each.box, own) and not obstacles.touches(each.box)
      ) {
        return false
      }
    }

    taken.boxes.push(placed.box)
  }

  true
}
