// Tries up to three times to place several boxes, forgetting more of where they were each time.

import ./alone
import ./geometry { Rect }
import ./mark { Mark }
import ./options { SharedOptions }
import ./placement { Arrangement }
import ./request { Request, without_positions, without_sides }
import ./rounds { NoRoomFor, is_valid_and_clear_if_possible, try_once }
import ./together_rules {
  are_clear_if_possible_as_tried, has_no_room, is_valid_arrangement, placements,
}

// Gives the answer of the first try that finds room, or else the failure of the last.
pub fn place_with_retries(
  plot: Rect,
  marks: [Mark],
  requests: [Request],
  options: SharedOptions,
) -> Arrangement fails NoRoomFor {
  claim if succeeds { is_valid_arrangement(result, plot, marks, requests, options) }

  claim if succeeds {
    are_clear_if_possible_as_tried(placements(result.boxes), requests, plot, marks, options)
  }

  claim if requests.is_empty() { succeeds and result.margin is none }
  claim if requests.size == 1 {
    if alone.answer(plot, marks, requests[0], options) is some(placed) {
      succeeds and identical(result.boxes[0].placement, placed)
    } else {
      fails
    }
  }

  claim if requests.size > 1 {
    fails
      == (has_no_room(plot, marks, requests, options)
        and has_no_room(plot, marks, without_sides(requests), options)
        and has_no_room(plot, marks, without_positions(requests), options))
  }

  // A lone box can't be in its own way.
  if requests.size == 1 { return try_once(plot, marks, requests, options) }

  // A try is skipped if the next one has the same requests, since they'd end the same way.
  unsided = without_sides(requests)
  if requests != unsided and try_or_none(plot, marks, requests, options) is some(first) {
    return first
  }

  // A box that only stays outside because it was there may have filled the row.
  afresh = without_positions(requests)
  proof sides_change_no_rule(plot, marks, requests, options)
  if unsided != afresh and try_or_none(plot, marks, unsided, options) is some(second) {
    return second
  }

  // A box that stays where it was inside may have left no room for another.
  try_once(plot, marks, afresh, options)
}

fn try_or_none(
  plot: Rect,
  marks: [Mark],
  requests: [Request],
  options: SharedOptions,
) -> Arrangement? {
  try_once(plot, marks, requests, options) catch NoRoomFor(_) { return none }
}

// So the second try's answer keeps the rules for the boxes as they were given.
proof fn sides_change_no_rule(
  plot: Rect,
  marks: [Mark],
  requests: [Request],
  options: SharedOptions,
) {
  require requests.size <= 1 << 48
  claim every arranged: Arrangement {
    if is_valid_and_clear_if_possible(arranged, plot, marks, without_sides(requests), options) {
      is_valid_and_clear_if_possible(arranged, plot, marks, requests, options)
    }
  }
}
