// Puts a row of boxes beside the plot, which shrinks to make room for them.

part outside_laws, row_of_one_laws

import ./geometry { Coordinate, Extent, Length, Rect, max_coordinate }
import ./mark { Mark }
import ./offer { Offer }
import ./options { Outside, SharedOptions, Side }
import ./placement { Margin, Placement }
import ./request { Request }
import ./row { Row, rows }
import ./rules
import ./slide
import ./together_rules

// Places a legend by itself, as a row of one.
pub fn place(plot: Rect, marks: [Mark], request: Request, options: SharedOptions) -> Placement? {
  claim if result is some(placed) {
    rules.is_valid_outside(placed, plot, marks, options)
      and request.extents.get(placed.shape) == placed.box.extent()
  }

  claim if result is some(placed) { rules.is_cheapest(placed, plot, marks, request, options) }
  claim if result is none {
    rules.has_no_room_outside(plot, marks, request.extents, options)
  }

  claim identical(result, place_row(plot, marks, [request], options).map(row => row[0]))

  spec offered = offers(plot, [request], options)
  placed = place_row(plot, marks, [request], options) else {
    proof blocked_offers_leave_no_room(offered, request, plot, marks, options)
    return none
  }

  proof best_row_of_one_is_cheapest(placed, offered, request, plot, marks, options)
  placed[0]
}

// Each box has one of its shapes, and keeps the rules. They share one margin, and are the gap
// apart.
pub spec fn is_valid_row(
  row: [Placement],
  plot: Rect,
  marks: [Mark],
  requests: [Request],
  options: SharedOptions,
) -> Bool {
  opaque
  row.size == requests.size and every at, placed in row {
    requests[at].extents.get(placed.shape) == placed.box.extent()
      and placed.margin == row[0].margin
      and placed.plot == row[0].plot
      and together_rules.is_margin_of(placed.margin, placed.plot, plot, options)
      and together_rules.is_valid_in_row(placed, plot, marks, options)
      and every earlier in 0..at { rules.are_apart(row[earlier].box, placed.box, options.gap) }
  }
}

// Chooses the side and row that cost the plot least, out of those that spare the essential marks.
// At equal cost, one that touches no mark wins, then the earlier side, then the earlier row.
pub fn place_row(
  plot: Rect,
  marks: [Mark],
  requests: [Request],
  options: SharedOptions,
) -> List<Placement>? {
  claim if result is some(placed) { is_valid_row(placed, plot, marks, requests, options) }
  claim if result is some(placed) {
    is_best(placed, offers(plot, requests, options), plot, marks, requests, options)
  } else {
    every offer in offers(plot, requests, options) { offer.is_blocked(plot, marks, options) }
  }

  offered = offers(plot, requests, options)
  var cheapest: (Int, List<Placement>)? = none
  for at, offer in offered {
    invariant if cheapest is some((least, best)) {
      is_least(least, offered, plot, marks, requests, options)
        and is_best(best, offered, plot, marks, requests, options)
        and is_valid_row(best, plot, marks, requests, options)
    } else {
      every tried in offered[..at] { tried.is_blocked(plot, marks, options) }
    }

    price = cost(offer, plot, requests)
    if cheapest is some((least, _)) and price > least { break }

    frame = slide.off_essentials(offer, marks, plot, options) else continue
    placed = placements(offer, frame, marks, plot, options)
    proof sliding_keeps_the_rules(placed, offer, frame, plot, marks, requests, options)
    if placed.all(each => each.hidden.is_empty()) { return placed }
    if cheapest is none { cheapest = (price, placed) }
  }

  (try cheapest).1
}

// Each of the row's boxes, once it has slid to `frame`.
fn placements(
  offer: Offer,
  frame: Rect,
  marks: [Mark],
  plot: Rect,
  options: SharedOptions,
) -> List<Placement> {
  require frame.extent() == offer.row.extent, plot.contains(offer.rest)
  claim are_in_frame(result, offer, frame, plot, marks, options)

  offer.row.slots.map(slot => {
    bare = Placement {
      box: slot.box_in(frame),
      shape: slot.shape,
      hidden: [],
      hidden_share: 0.0,
      margin: offer.margin,
      plot: offer.rest,
    }

    Placement { ..bare, hidden: covered(bare, marks, plot, options) }
  })
}

fn covered(placed: Placement, marks: [Mark], plot: Rect, options: SharedOptions) -> List<Int> {
  require plot.contains(placed.plot)
  claim result
    == range_list(0, marks.size).filter(index => rules.covers(placed, marks[index], plot, options))

  if options.is_clipped { return [] }

  var found = List<Int>()
  for index, mark in marks {
    if mark.redrawn(plot, placed.plot).touches(placed.box) { found.push(index) }
  }

  found
}

// Each row on each side where it fits, starting with the one that costs the plot least.
fn offers(plot: Rect, requests: [Request], options: SharedOptions) -> List<Offer> {
  claim every offer in result { is_allowed(offer, plot, requests, options) }
  claim if requests.size == 1 {
    has_every_fit(result, plot, requests[0].extents, options.outside, options)
  }

  claim is_cheapest_first(result, plot, requests)

  var found = List<Offer>()
  for sides, outside in options.outside {
    invariant if requests.size == 1 {
      has_every_fit(found, plot, requests[0].extents, options.outside[..sides], options)
    }

    // This invariant keeps the proof quick.
    invariant every offer in found { is_allowed(offer, plot, requests, options) }

    found.append(offers_on(outside, plot, requests, options))
  }

  found.sort_by_int(offer => cost(offer, plot, requests))
  found
}

fn offers_on(
  outside: Outside,
  plot: Rect,
  requests: [Request],
  options: SharedOptions,
) -> List<Offer> {
  proved require options.outside.has(outside)
  claim every offer in result { is_allowed(offer, plot, requests, options) }
  claim if requests.size == 1 {
    every extent in requests[0].extents {
      is_offered_if_it_fits(extent, result, plot, outside, options)
    }
  }

  tried = rows(requests, outside.side, options.spacing())
  tried.filter_map(row => beside(plot, outside, row, options))
}

// The area that the plot loses, which counts a quarter less on a side that any of the boxes was on.
fn cost(offer: Offer, plot: Rect, requests: [Request]) -> Int {
  lost = plot.area() - offer.rest.area()
  was_there = requests.any(request => request.previous == :outside(offer.margin.side))
  if was_there { 3 * lost } else { 4 * lost }
}

fn beside(plot: Rect, outside: Outside, row: Row, options: SharedOptions) -> Offer? {
  claim (result is not none) == rules.fits_outside(plot, row.extent, outside, options)
  claim if result is some(offer) {
    rules.is_beside(offer.as_one(), plot, outside, options)
      and rules.is_usual(offer.as_one(), plot)
      and offer.row == row
  }

  gap = options.spacing()
  side = outside.side
  (depth, length) = (side.depth_of(row.extent), side.length_of(row.extent))
  (plot_depth, plot_length) = (side.depth_of(plot.extent()), side.length_of(plot.extent()))
  size = max(gap + depth - outside.spare, 0)
  if length > plot_length or size >= plot_depth { return none }

  // Multiplying instead would refuse 29 units out of 100 at a limit of 0.29.
  if F64(size) / F64(plot_depth) > options.max_margin { return none }

  rest = shrunk(plot, side, size)
  frame = try box_beside(rest, side, outside.axis + gap, row.extent)
  Offer { row, frame, margin: Margin { side, size }, rest }
}

fn shrunk(plot: Rect, side: Side, size: Length) -> Rect {
  require size <= side.depth_of(plot.extent())

  match side {
    :left => Rect { ..plot, left: plot.left + size }
    :top => Rect { ..plot, top: plot.top + size }
    :right => Rect { ..plot, right: plot.right - size }
    :bottom => Rect { ..plot, bottom: plot.bottom - size }
  }
}

// The box lines up with the plot's top, or else is centered above or below it. Returns none if it
// would be past the end of the coordinates.
fn box_beside(plot: Rect, side: Side, distance: Int, extent: Extent) -> Rect? {
  require 0 <= distance <= 4 * max_coordinate

  centered = plot.left + (plot.width() - extent.width) / 2
  (left, top): (Int, Int) = match side {
    :left => (plot.left - distance - extent.width, plot.top)
    :top => (centered, plot.top - distance - extent.height)
    :right => (plot.right + distance, plot.top)
    :bottom => (centered, plot.bottom + distance)
  }

  Rect {
    left: try Coordinate.of(left),
    top: try Coordinate.of(top),
    right: try Coordinate.of(left + extent.width),
    bottom: try Coordinate.of(top + extent.height),
  }
}
