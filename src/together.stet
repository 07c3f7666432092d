// Places several boxes on one plot. They choose in rounds, and a round starts again whenever a box
// joins those outside, since that can change the plot under all the others.

import ./geometry { Rect }
import ./inside
import ./mark { Mark }
import ./options { Options }
import ./outside
import ./placement { Arrangement, Margin, PlacedItem, Placement }
import ./row { Request }
import ./taken { Taken }

// The box at this position in the list has no room inside the plot, and can't join the row outside.
pub data NoRoomFor { index: Size }

pub NoRoomFor is Shown {
  fn text(self) -> Text {
    "found no room for box {@index}; a higher `tolerance`, `weighings` or `max_margin` may find some"
  }
}

// `rest` is what's left of the plot. `row` has an item for each box, which is none unless it's
// outside.
data Round { rest: Rect, margin: Margin?, row: List<Placement?> }

type Outcome = settled(Arrangement) | again(Round)

// This treats every box as an inset, so none has any contents.
pub fn place(plot: Rect, marks: [Mark], requests: [Request], options: Options) -> Arrangement
    fails NoRoomFor {
  var round = Round { rest: plot, margin: none, row: List.filled(requests.size, none) }
  loop {
    decreases round.row.count(each => each is none)

    match round.play(plot, marks, requests, options) {
      :settled(arranged) => return arranged
      :again(next) => round = next
    }
  }
}

// Lets each box that isn't outside choose in turn, until one of them joins the row.
fn Round.play(self, plot: Rect, marks: [Mark], requests: [Request], options: Options) -> Outcome
    fails NoRoomFor {
  require plot.contains(@rest), @row.size == requests.size

  drawn = marks.map(mark => mark.redrawn(plot, @rest))
  var taken = Taken {}, boxes = List<PlacedItem>()
  for index, request in requests {
    if @row[index] is some(placement) {
      boxes.push(PlacedItem { placement })
      continue
    }

    own = Options { ..copy options, previous: request.previous }
    best = inside.place(@rest, drawn, request.extents, own, taken)
    if prefers_outside(best, own, taken)
        and @joined_by(index, plot, marks, requests, own) is some(next) {
      return :again(next)
    }

    placement = best else fail NoRoomFor { index }
    taken.boxes.push(placement.box)
    taken.share += placement.hidden_share
    boxes.push(PlacedItem { placement })
  }

  :settled(Arrangement { plot: @rest, margin: @margin, hidden_share: taken.share, boxes })
}

// A box that was outside only comes back at half of the tolerance that's left. Otherwise, data that
// hovers at the tolerance would send it in and out on each frame.
pub fn prefers_outside(best_inside: Placement?, options: Options, taken: Taken) -> Bool {
  best = best_inside else return true
  options.previous is some(:outside(_)) and not taken.can_hide(2.0 * best.hidden_share, options)
}

// The next round, once this box is in the row. Returns none if there's no room for it there.
fn Round.joined_by(
  self,
  newcomer: Size,
  plot: Rect,
  marks: [Mark],
  requests: [Request],
  options: Options,
) -> Round? {
  require newcomer < requests.size, @row.size == requests.size

  indexes = List.filled_by(requests.size, index => index)
  members = indexes.filter(index => index == newcomer or @row[index] is not none)
  placed = try outside.place_row(plot, marks, members.map(index => requests[index]), options)
  row = indexes.map(index => members.find(index).map(at => placed[at]))
  Round { rest: placed[0].plot, margin: placed[0].margin, row }
}
