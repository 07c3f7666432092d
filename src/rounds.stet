// One try at placing several boxes on a plot. They choose in rounds, and a round starts again
// whenever a box joins those outside, since that can change the plot under all the others.

part rounds_laws

import ./alone
import ./geometry { Rect }
import ./inside
import ./mark { Mark }
import ./options { SharedOptions }
import ./outside
import ./placement { Arrangement, Margin, PlacedItem, Placement }
import ./request { Request }
import ./rules { are_apart, is_clear_if_possible }
import ./taken { Taken }
import ./together_rules {
  are_all_apart, are_clear_if_possible, have_shapes, is_margin_of, is_valid_among_others,
  is_valid_arrangement, placements, total,
}

// The box at this position in the list has no room inside the plot, and can't join the row outside.
pub data NoRoomFor { index: Size }

pub NoRoomFor is Shown {
  fn text(self) -> Text {
    "found no room for box {@index}; a higher `tolerance`, `weighings` or `max_margin` may find some"
  }
}

// `rest` is what's left of the plot. `row` has an item for each box, which is none unless it's
// outside.
data Round { rest: Rect, margin: Margin?, row: List<Placement?> }

type Outcome = finished(Arrangement) | again(Round)

// Every box starts inside. This treats each as an inset, so none has any contents.
pub fn try_once(
  plot: Rect,
  marks: [Mark],
  requests: [Request],
  options: SharedOptions,
) -> Arrangement fails NoRoomFor {
  claim if succeeds {
    is_valid_and_clear_if_possible(result, plot, marks, requests, options)
  }

  claim if requests.is_empty() { succeeds and result.margin is none }
  claim if requests.size == 1 {
    if alone.answer(plot, marks, requests[0], options) is some(placed) {
      succeeds and identical(result.boxes[0].placement, placed)
    } else {
      fails
    }
  }

  Round(plot, requests.size).play_to_the_end(plot, marks, requests, options)
}

// The boxes that were outside last time start in the row, so none of them comes back.
pub fn try_keeping_row(
  plot: Rect,
  marks: [Mark],
  requests: [Request],
  options: SharedOptions,
) -> Arrangement fails NoRoomFor {
  claim if succeeds {
    is_valid_and_clear_if_possible(result, plot, marks, requests, options)
  }

  var round = Round(plot, requests.size)
  for index, request in requests {
    if request.was_outside() and round.row[index] is none {
      round = round.joined_by(index, plot, marks, requests, options) else fail NoRoomFor { index }
    }
  }

  round.play_to_the_end(plot, marks, requests, options)
}

// The first round, in which no box is outside.
fn Round.new(plot: Rect, box_count: Size) -> Round {
  Round { rest: plot, margin: none, row: List.filled(box_count, none) }
}

fn Round.play_to_the_end(
  self,
  plot: Rect,
  marks: [Mark],
  requests: [Request],
  options: SharedOptions,
) -> Arrangement fails NoRoomFor {
  proved require @has_valid_row(plot, marks, requests, options)
  spec is_alone = @follows_alone(plot, marks, requests, options)
  claim if succeeds {
    is_valid_and_clear_if_possible(result, plot, marks, requests, options)
  }

  claim if requests.is_empty() { succeeds and result.margin == @margin }
  claim if is_alone {
    if alone.answer(plot, marks, requests[0], options) is some(placed) {
      succeeds and identical(result.boxes[0].placement, placed)
    } else {
      fails
    }
  }

  var round = copy self
  loop {
    // This is why a round only has to judge the boxes inside.
    invariant round.has_valid_row(plot, marks, requests, options)

    invariant if requests.is_empty() { round.margin == @margin }
    invariant if is_alone { round.follows_alone(plot, marks, requests, options) }
    decreases round.inside_count()

    match round.play(plot, marks, requests, options) {
      :finished(arranged) => return arranged
      :again(next) => round = next
    }
  }
}

// Lets each box that isn't outside choose in turn, until one of them joins the row.
fn Round.play(
  self,
  plot: Rect,
  marks: [Mark],
  requests: [Request],
  options: SharedOptions,
) -> Outcome fails NoRoomFor {
  proved require @has_valid_row(plot, marks, requests, options)
  claim if succeeds {
    match result {
      :finished(arranged) =>
        is_valid_and_clear_if_possible(arranged, plot, marks, requests, options)
      :again(next) =>
        next.has_valid_row(plot, marks, requests, options) and next.inside_count() < @inside_count()
    }
  }

  claim if requests.is_empty() {
    succeeds and result is :finished(arranged) and arranged.margin == @margin
  }

  claim if @follows_alone(plot, marks, requests, options) {
    expected = alone.answer(plot, marks, requests[0], options)
    if fails {
      expected is none
    } else {
      match result {
        :finished(arranged) =>
          expected is some(placed) and identical(arranged.boxes[0].placement, placed)
        :again(next) => next.follows_alone(plot, marks, requests, options)
      }
    }
  }

  drawn = marks.map(mark => mark.redrawn(plot, @rest))
  prove if @rest == plot { identical(drawn, marks) }
  var taken = Taken {}, boxes = List<PlacedItem>()
  for index, request in requests {
    // This is why the boxes keep the rules once each has had its turn.
    invariant @has_placed(boxes, taken, plot, marks, requests, options)

    invariant if index == 0 { identical(taken, Taken {}) }
    invariant boxes.size == index and taken.share <= options.tolerance
    invariant if index == 1 and @follows_alone(plot, marks, requests, options) {
      alone.answer(plot, marks, requests[0], options) is some(placed)
        and identical(boxes[0].placement, placed)
    }

    if @row[index] is some(placement) {
      proof passing_keeps_the_rules(self, boxes, placement, taken, plot, marks, requests, options)
      boxes.push(PlacedItem { placement })
      continue
    }

    best = inside.place(@rest, drawn, request, options, taken)
    if alone.prefers_outside(best, request, options, taken)
        and @joined_by(index, plot, marks, requests, options) is some(next) {
      return :again(next)
    }

    placement = best else fail NoRoomFor { index }
    proof only_earlier_boxes_take_room(
      self, boxes, placement, taken, plot, marks, requests, options,
    )
    spec before = taken
    taken.boxes.push(placement.box)
    taken.share += placement.hidden_share
    proof choosing_keeps_the_rules(
      self, boxes, placement, before, taken, plot, marks, requests, options,
    )
    boxes.push(PlacedItem { placement })
  }

  :finished(Arrangement { plot: @rest, margin: @margin, hidden_share: taken.share, boxes })
}

// The next round, once this box is in the row. Returns none if there's no room for it there.
fn Round.joined_by(
  self,
  newcomer: Size,
  plot: Rect,
  marks: [Mark],
  requests: [Request],
  options: SharedOptions,
) -> Round? {
  require newcomer < requests.size, @row.size == requests.size, @row[newcomer] is none
  claim if result is some(next) { next.has_valid_row(plot, marks, requests, options) }
  claim if result is some(next) { next.inside_count() < @inside_count() }
  claim if requests.size == 1 {
    expected = outside.place(plot, marks, requests[0], options)
    if result is some(next) {
      expected is not none and identical(next.row[0], expected)
    } else {
      expected is none
    }
  }

  members = @members_with(newcomer)
  placed = try outside.place_row(plot, marks, members.map(index => requests[index]), options)
  row = List.filled_by(requests.size, index => members.find(index).map(at => placed[at]))
  proof joining_leaves_one_fewer(@row, row, newcomer)
  Round { rest: placed[0].plot, margin: placed[0].margin, row }
}

// The positions of the boxes that are outside, and of this one, in list order.
fn Round.members_with(self, newcomer: Size) -> List<Int> {
  claim result.size <= @row.size
  claim every index: Int {
    result.has(index) == (0 <= index < @row.size and (index == newcomer or @row[index] is not none))
  }

  var members = List<Int>()
  for index, member in @row {
    if index == newcomer or member is not none { members.push(index) }
  }

  members
}
