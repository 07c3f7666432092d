// Puts the legend beside the plot, which shrinks to make room for it.

part outside_laws

import ./geometry { Coordinate, Extent, Length, Rect, max_coordinate }
import ./mark { Mark }
import ./options { Options, Outside, Side }
import ./placement { Margin, Placement }
import ./rules
import ./slide

// Chooses the side and shape that cost the plot least, out of those that spare the essential marks.
// At equal cost, one that touches no mark wins, then the earlier side, then the earlier shape.
pub fn place(plot: Rect, marks: [Mark], extents: [Extent], options: Options) -> Placement? {
  claim if result is some(placed) {
    rules.hold_outside(placed, plot, marks, options)
      and extents.get(placed.shape) == placed.box.extent()
  }

  claim if result is some(placed) { rules.is_cheapest(placed, plot, marks, extents, options) }
  claim if result is none { rules.has_no_room_outside(plot, marks, extents, options) }

  offered = offers(plot, extents, options)
  proof open_positions_are_offered(offered, plot, marks, extents, options)
  var cheapest: Placement? = none
  for at, offer in offered {
    invariant if cheapest is none {
      every tried in offered[..at] { is_blocked(tried, plot, marks, options) }
    }

    invariant if cheapest is some(best) {
      rules.hold_outside(best, plot, marks, options)
        and extents.get(best.shape) == best.box.extent()
        and rules.is_cheapest(best, plot, marks, extents, options)
        and cost(best, plot, options) == rules.cost(best, plot, options)
    }

    if cheapest is some(best) and cost(offer, plot, options) > cost(best, plot, options) { break }

    box = slide.off_essentials(offer, marks, plot, options) else continue
    moved = Placement { ..offer, box }
    placed = Placement { ..moved, hidden: covered(moved, marks, plot, options) }
    proof sliding_keeps_the_rules(offer, placed, plot, marks, extents, options)
    prove if cheapest is none { rules.is_cheapest(offer, plot, marks, extents, options) } by {
      first_open_is_cheapest(offered, at, plot, marks, extents, options)
    }

    if placed.hidden.is_empty() { return placed }
    if cheapest is none { cheapest = placed }
  }

  cheapest
}

fn covered(placed: Placement, marks: [Mark], plot: Rect, options: Options) -> List<Int> {
  require plot.contains(placed.plot)
  claim result
    == range_list(0, marks.size).filter(index => rules.covers(placed, marks[index], plot, options))

  if options.is_clipped { return [] }

  var found = List<Int>()
  for index, mark in marks {
    if mark.redrawn(plot, placed.plot).touches(placed.box) { found.push(index) }
  }

  found
}

// Each shape on each side where it fits, starting with the one that costs the plot least.
fn offers(plot: Rect, extents: [Extent], options: Options) -> List<Placement> {
  claim every placed in result { is_allowed(placed, plot, extents, options) }
  claim has_every_fit(result, plot, extents, options)
  claim is_cheapest_first(result, plot, options)

  var found = List<Placement>()
  for outside in options.outside {
    // This invariant keeps the proof quick.
    invariant every placed in found { is_allowed(placed, plot, extents, options) }

    for shape, extent in extents {
      // So does this one.
      invariant every placed in found { is_allowed(placed, plot, extents, options) }

      if beside(plot, outside, shape, extent, options) is some(placement) { found.push(placement) }
    }
  }

  found.sort_by_int(placement => cost(placement, plot, options))
  found
}

// The area that the plot loses, which counts a quarter less on the side that the legend was on.
fn cost(placement: Placement, plot: Rect, options: Options) -> Int {
  claim if placement.margin is some(margin) and rules.is_left_after(placement.plot, plot, margin) {
    result == rules.cost(placement, plot, options)
  }

  lost = plot.area() - placement.plot.area()
  if options.previous == placement.position() { 3 * lost } else { 4 * lost }
}

fn beside(
  plot: Rect,
  outside: Outside,
  shape: Size,
  extent: Extent,
  options: Options,
) -> Placement? {
  claim (result is not none) == rules.fits_outside(plot, extent, outside, options)
  claim if result is some(placed) {
    rules.is_beside(placed, plot, outside, options)
      and rules.is_usual(placed, plot)
      and placed.hidden_share == 0.0
      and placed.shape == shape
      and placed.box.extent() == extent
  }

  gap = options.spacing()
  side = outside.side
  (depth, length) = (side.depth_of(extent), side.length_of(extent))
  (plot_depth, plot_length) = (side.depth_of(plot.extent()), side.length_of(plot.extent()))
  size = max(gap + depth - outside.spare, 0)
  if length > plot_length or size >= plot_depth { return none }

  // Multiplying instead would refuse 29 units out of 100 at a limit of 0.29.
  if F64(size) / F64(plot_depth) > options.max_margin { return none }

  rest = shrunk(plot, side, size)
  box = try box_beside(rest, side, outside.axis + gap, extent)
  Placement { box, shape, hidden: [], hidden_share: 0.0, margin: Margin { side, size }, plot: rest }
}

fn shrunk(plot: Rect, side: Side, size: Length) -> Rect {
  require size <= side.depth_of(plot.extent())

  match side {
    :left => Rect { ..plot, left: plot.left + size }
    :top => Rect { ..plot, top: plot.top + size }
    :right => Rect { ..plot, right: plot.right - size }
    :bottom => Rect { ..plot, bottom: plot.bottom - size }
  }
}

// The box lines up with the plot's top, or else is centered above or below it. Returns none if it
// would be past the end of the coordinates.
fn box_beside(plot: Rect, side: Side, distance: Int, extent: Extent) -> Rect? {
  require 0 <= distance <= 4 * max_coordinate

  centered = plot.left + (plot.width() - extent.width) / 2
  (left, top): (Int, Int) = match side {
    :left => (plot.left - distance - extent.width, plot.top)
    :top => (centered, plot.top - distance - extent.height)
    :right => (plot.right + distance, plot.top)
    :bottom => (centered, plot.bottom + distance)
  }

  Rect {
    left: try Coordinate.of(left),
    top: try Coordinate.of(top),
    right: try Coordinate.of(left + extent.width),
    bottom: try Coordinate.of(top + extent.height),
  }
}
