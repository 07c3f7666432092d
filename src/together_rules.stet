// The promises that several boxes keep together, as the claims on `place_all` state them.

import ./geometry { Rect }
import ./mark { Mark }
import ./options { Outside, SharedOptions }
import ./placement { Arrangement, Margin, PlacedItem, Placement }
import ./request { Request, without_positions, without_sides }
import ./rounds
import ./rules { are_apart, inner_edge, outer_edge }

// All that holds for several boxes wherever they go.
pub spec fn is_valid_arrangement(
  arranged: Arrangement,
  plot: Rect,
  marks: [Mark],
  requests: [Request],
  options: SharedOptions,
) -> Bool {
  placed = placements(arranged.boxes)
  have_shapes(arranged.boxes, requests)
    and are_all_apart(placed, options.gap)
    and (every one in placed {
      is_valid_among_others(one, arranged.plot, arranged.margin, plot, marks, options)
    })
    and arranged.hidden_share == total(placed)
    and arranged.hidden_share <= options.tolerance
    and is_margin_of(arranged.margin, arranged.plot, plot, options)
}

// Each box has one of its own shapes.
pub spec fn have_shapes(boxes: [PlacedItem], requests: [Request]) -> Bool {
  boxes.size == requests.size and every at, one in boxes {
    requests[at].extents.get(one.placement.shape) == one.placement.box.extent()
  }
}

pub spec fn placements(boxes: [PlacedItem]) -> [Placement] { boxes.map(each => each.placement) }

// The shares are added in list order.
pub spec fn total(placed: [Placement]) -> F64 {
  last = placed.last() else return 0.0
  total(placed[..placed.size - 1]) + last.hidden_share
}

pub spec fn are_all_apart(placed: [Placement], gap: Int) -> Bool {
  every later in 0..placed.size {
    every earlier in 0..later { are_apart(placed[earlier].box, placed[later].box, gap) }
  }
}

// The margin is just what the plot lost. It's within `max_margin`, and leaves some of the plot.
pub spec fn is_margin_of(margin: Margin?, rest: Rect, plot: Rect, options: SharedOptions) -> Bool {
  lost = margin else return rest == plot
  rules.is_left_after(rest, plot, lost)
    and rules.may_give_up(plot, lost, options)
    and inner_edge(rest, lost.side) < outer_edge(rest, lost.side)
}

// One box of an arrangement. If it's inside, it's judged in `rest`, with the marks scaled to it.
pub spec fn is_valid_among_others(
  placed: Placement,
  rest: Rect,
  margin: Margin?,
  plot: Rect,
  marks: [Mark],
  options: SharedOptions,
) -> Bool {
  opaque
  plot.contains(rest)
    and placed.plot == rest
    and if placed.margin is none {
      rules.is_valid_inside(placed, rest, marks.map(mark => mark.redrawn(plot, rest)), options)
    } else {
      placed.margin == margin and is_valid_in_row(placed, plot, marks, options)
    }
}

// Unlike `is_valid_outside`, this doesn't say where along its side the box is, or that it needs all
// of the margin, since those depend on the rest of the row.
pub spec fn is_valid_in_row(
  placed: Placement,
  plot: Rect,
  marks: [Mark],
  options: SharedOptions,
) -> Bool {
  (any outside in options.outside { is_on_side(placed, plot, outside, options) })
    and not rules.covers_an_essential(placed, marks, plot, options)
    and placed.hidden == range_list(0, marks.size)
      .filter(index => rules.covers(placed, marks[index], plot, options))
    and placed.hidden_share == 0.0
}

// The box is just past the axis and the gap, and within the room that the caller has on that side.
pub spec fn is_on_side(
  placed: Placement,
  plot: Rect,
  outside: Outside,
  options: SharedOptions,
) -> Bool {
  side = outside.side
  placed.margin?.side == side
    and rules.is_alongside(placed.box, placed.plot, side)
    and inner_edge(placed.box, side)
      == outer_edge(placed.plot, side) + outside.axis + max(options.gap, 1)
    and outer_edge(placed.box, side) <= outer_edge(plot, side) + outside.axis + outside.spare
}

// Each box inside is clear if possible, in the plot as it's drawn.
pub spec fn are_clear_if_possible(
  placed: [Placement],
  requests: [Request],
  plot: Rect,
  marks: [Mark],
  options: SharedOptions,
) -> Bool {
  placed.size <= requests.size and every at, one in placed {
    if one.margin is none {
      plot.contains(one.plot)
        and rules.is_clear_if_possible(
          one,
          placed[..at].map(earlier => earlier.box),
          marks.map(mark => mark.redrawn(plot, one.plot)),
          requests[at],
          options,
        )
    }
  }
}

// One try fails.
pub spec fn has_no_room(
  plot: Rect,
  marks: [Mark],
  requests: [Request],
  options: SharedOptions,
) -> Bool {
  rounds.try_once(plot, marks, requests, options) fails
}

// The same, for the positions that were tested on the try that succeeded. Only a third try tests
// others than those of the boxes as they were given.
pub spec fn are_clear_if_possible_as_tried(
  placed: [Placement],
  requests: [Request],
  plot: Rect,
  marks: [Mark],
  options: SharedOptions,
) -> Bool {
  are_clear_if_possible(placed, requests, plot, marks, options)
    or (requests.size > 1
      and has_no_room(plot, marks, requests, options)
      and has_no_room(plot, marks, without_sides(requests), options)
      and are_clear_if_possible(placed, without_positions(requests), plot, marks, options))
}
