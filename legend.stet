// Finds where a legend or an inset hides the least of a plot. It tries several shapes, and moves
// outside the plot when nothing inside is clear enough.
//
// Coordinates are whole numbers in any one unit, such as pixels, and y grows downward.

pub module

must not panic

import ./src/alone
import ./src/candidates
import ./src/geometry
import ./src/inside
import ./src/item
import ./src/layout
import ./src/mark
import ./src/options { SharedOptions }
import ./src/outside
import ./src/placement
import ./src/request { Request, without_positions, without_sides }
import ./src/rounds
import ./src/rules
import ./src/settle
import ./src/taken { Taken }
import ./src/together_rules
import ./src/tries

pub type Coordinate = geometry.Coordinate
pub type Length = geometry.Length
pub type Point = geometry.Point
pub type Extent = geometry.Extent
pub type Rect = geometry.Rect
pub type Shape = mark.Shape
pub type Importance = mark.Importance
pub type Mark = mark.Mark
pub type Legend = layout.Legend
pub type Contents = layout.Contents
pub type Steps = options.Steps
pub type Weighings = options.Weighings
pub type Share = options.Share
pub type Side = options.Side
pub type Outside = options.Outside
pub type Position = options.Position
pub type Options = options.Options
pub type Margin = placement.Margin
pub type Placement = placement.Placement
pub type Measured = item.Measured
pub type Item = item.Item
pub type PlacedItem = placement.PlacedItem
pub type Arrangement = placement.Arrangement
pub type NoRoomFor = rounds.NoRoomFor

// Nothing clear enough was found inside the plot. On each side that's allowed, each shape either
// doesn't fit within the side and `max_margin`, or would cover an essential mark wherever it slid.
pub data NoRoom {}

NoRoom is Shown {
  fn text(self) -> Text {
    "found no room for the legend; a higher `tolerance`, `weighings` or `max_margin` may find some"
  }
}

// Places a legend, and says where its title and entries go. `plot` is the area that the marks are
// drawn in, at its full size, before it gives up any margin.
pub fn place(
  plot: Rect,
  marks: [Mark],
  legend: Legend,
  options: Options = Options {},
) -> (Placement, Contents) fails NoRoom {
  spec shared = SharedOptions(options)
  claim terminates
  claim if succeeds { rules.is_valid_placement(result.0, plot, marks, shared) }

  claim if succeeds { rules.is_laid_out(result.1, legend, result.0.box) }
  claim if any box in tested_positions(plot, shapes(legend), options) {
    rules.is_clear(box, marks)
  } {
    succeeds and result.0.margin is none and result.0.hidden.is_empty()
  }

  claim if any box in tested_positions(plot, shapes(legend), options) {
    rules.touches_only_background(box, marks)
  } {
    tested = tested_positions(plot, shapes(legend), options)
    succeeds
      and result.0.margin is none
      and rules.keeps_off_the_data(result.0.box, tested, marks, options.previous, options.gap)
      and result.0.hidden_share == 0.0
  }

  claim if succeeds and result.0.margin is not none {
    request = Request { extents: shapes(legend), previous: options.previous }
    rules.is_cheapest(result.0, plot, marks, request, shared)
  }

  // It only gives up on the inside when it has to, and only fails if nothing fits outside either.
  claim if fails {
    rules.has_no_room_outside(plot, marks, shapes(legend), shared)
  }

  claim if fails or (result.0.margin is not none and options.previous is not some(:outside(_))) {
    tested = tested_positions(plot, shapes(legend), options)
    rules.has_no_room_inside(tested, plot, marks, options.previous, shared, Taken {})
  }

  layouts = layout.layouts(legend)
  chosen = place_inset(plot, marks, layouts.map(each => each.extent), options)
  (chosen, layouts[chosen.shape].contents(legend, chosen.box))
}

// Places a box that may have any of these extents. If two do equally well, the earlier one wins.
pub fn place_inset(
  plot: Rect,
  marks: [Mark],
  extents: [Extent],
  options: Options = Options {},
) -> Placement fails NoRoom {
  spec only = Request { extents, previous: options.previous }
  claim terminates
  claim if succeeds {
    rules.is_valid_placement(result, plot, marks, SharedOptions(options))
  }

  claim if succeeds { extents.get(result.shape) == result.box.extent() }
  claim if any box in tested_positions(plot, extents, options) { rules.is_clear(box, marks) } {
    succeeds and result.margin is none and result.hidden.is_empty()
  }

  claim if any box in tested_positions(plot, extents, options) {
    rules.touches_only_background(box, marks)
  } {
    tested = tested_positions(plot, extents, options)
    succeeds
      and result.margin is none
      and rules.keeps_off_the_data(result.box, tested, marks, options.previous, options.gap)
      and result.hidden_share == 0.0
  }

  claim if succeeds and result.margin is not none {
    rules.is_cheapest(result, plot, marks, only, SharedOptions(options))
  }

  // It only gives up on the inside when it has to, and only fails if nothing fits outside either.
  claim if fails {
    rules.has_no_room_outside(plot, marks, extents, SharedOptions(options))
  }

  claim if fails or (result.margin is not none and options.previous is not some(:outside(_))) {
    tested = tested_positions(plot, extents, options)
    rules.has_no_room_inside(
      tested,
      plot,
      marks,
      options.previous,
      SharedOptions(options),
      Taken {},
    )
  }

  // `place_all` claims the same answer for a list of one.
  claim if alone.answer(plot, marks, only, SharedOptions(options)) is some(placed) {
    succeeds and identical(result, placed)
  } else {
    fails
  }

  request = Request { extents, previous: options.previous }
  shared = SharedOptions(options)
  best_inside = inside.place(plot, marks, request, shared)

  // A legend that hides nothing always comes back. This step keeps the proof of that quick.
  prove if best_inside is some(best) and best.hidden_share == 0.0 {
    not alone.prefers_outside(best_inside, request, shared, Taken {})
  }

  if alone.prefers_outside(best_inside, request, shared, Taken {})
      and outside.place(plot, marks, request, shared) is some(placed) {
    return placed
  }

  best_inside else fail NoRoom {}
}

// Places several legends and insets together, with the most important first. They share the
// tolerance, and those that go outside share one side. Each has its own previous position, so
// `options.previous` is ignored. If they find no room, they're placed once more as if those that
// were outside had no previous position, and then as if none had one. Boxes that would go round the
// same layouts forever stay in the best of them.
pub fn place_all(
  plot: Rect,
  marks: [Mark],
  items: [Item],
  options: Options = Options {},
) -> Arrangement fails NoRoomFor {
  spec shared = SharedOptions(options)
  claim terminates
  claim if succeeds {
    together_rules.is_valid_arrangement(result, plot, marks, item.requests_for(items), shared)
  }

  claim if succeeds {
    result.boxes.size == items.size
      and every at, placed in result.boxes { item.is_drawn_as(items[at], placed) }
  }

  claim if succeeds {
    together_rules.are_clear_if_possible_as_tried(
      together_rules.placements(result.boxes),
      item.requests_for(items),
      plot,
      marks,
      shared,
    )
  }

  claim if items.is_empty() { succeeds and result.plot == plot and result.margin is none }

  // A list of one gets the answer that `place_inset` claims too.
  claim if items.size == 1 {
    if alone.answer(plot, marks, item.request_for(items[0]), shared) is some(placed) {
      succeeds and identical(result.boxes[0].placement, placed)
    } else {
      fails
    }
  }

  claim fails == (tries.place_with_retries(plot, marks, item.requests_for(items), shared) fails)

  requests = item.requests_for(items)
  arranged = settle.place_looking_ahead(plot, marks, requests, SharedOptions(options))
  boxes = List.filled_by(items.size, index => {
    placed = arranged.boxes[index].placement
    PlacedItem { placement: placed, contents: item.contents_of(items[index], placed) }
  })

  prove identical(together_rules.placements(boxes), together_rules.placements(arranged.boxes))
  Arrangement { ..arranged, boxes }
}

// If several boxes have room with no previous position outside, they have room with any.
pub proof fn being_outside_causes_no_failure(
  plot: Rect,
  marks: [Mark],
  items: [Item],
  options: Options,
) {
  require items.size > 1

  spec afresh = items.map(each => {
    if each.previous is some(:outside(_)) { Item { ..each, previous: none } } else { each }
  })

  claim if place_all(plot, marks, afresh, options) succeeds {
    not (place_all(plot, marks, items, options) fails)
  }

  prove identical(item.requests_for(afresh), without_sides(item.requests_for(items)))
}

// If several boxes have room with no previous positions, they have room wherever they were.
pub proof fn previous_positions_cause_no_failure(
  plot: Rect,
  marks: [Mark],
  items: [Item],
  options: Options,
) {
  require items.size > 1

  spec afresh = items.map(each => Item { ..each, previous: none })
  claim if place_all(plot, marks, afresh, options) succeeds {
    not (place_all(plot, marks, items, options) fails)
  }

  prove identical(item.requests_for(afresh), without_positions(item.requests_for(items)))
}

// The extents that `place` tries for a legend, with the fewest columns first.
pub fn shapes(legend: Legend) -> List<Extent> { layout.layouts(legend).map(each => each.extent) }

// Every position inside the plot that a search tests, with the most preferred first.
pub fn tested_positions(
  plot: Rect,
  extents: [Extent],
  options: Options = Options {},
) -> List<Rect> {
  claim every box: Rect {
    result.has(box)
      == (extents.has(box.extent())
        and rules.is_tested(box, plot, options.previous, SharedOptions(options)))
  }

  request = Request { extents, previous: options.previous }
  candidates.ranked(plot, request, SharedOptions(options)).map(candidate => candidate.box)
}
