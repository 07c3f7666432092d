// Moves a legend outside along its side, to get it off the essential marks.

import ./candidates { stops }
import ./geometry { Rect }
import ./mark { Mark, nothing_is_outside_the_bounds, touching_a_part_is_touching }
import ./obstacles { Obstacles }
import ./options { Options, Side, Steps }
import ./placement { Placement }
import ./rules

// Returns the offer's own box if that spares the essential marks, or else the nearest stop that
// does. Of two that are equally near, the left or upper one wins.
pub fn off_essentials(offer: Placement, marks: [Mark], plot: Rect, options: Options) -> Rect? {
  proved require rules.is_usual(offer, plot)
  claim if result is some(box) {
    rules.is_nearest_free(box, offer, plot, marks, options)
  } else {
    every box: Rect { not rules.is_free(box, offer, plot, marks, options) }
  }

  is_blocked = not options.is_clipped
    and marks.any(mark => mark.is_essential() and mark.redrawn(plot, offer.plot).touches(offer.box))
  if not is_blocked { return offer.box }

  side = offer.margin?.side else panic("an offer is outside the plot")
  free = unblocked(at_each_stop(offer.box, plot, side, options.steps), marks, plot, offer.plot)
  free.min_by(box => ((start(box, side) - start(offer.box, side)).abs(), start(box, side)))
}

fn start(box: Rect, side: Side) -> Int {
  if side is :left | :right { box.top } else { box.left }
}

fn at_each_stop(box: Rect, plot: Rect, side: Side, steps: Steps) -> List<Rect> {
  proved require rules.is_alongside(box, plot, side)
  claim every other: Rect {
    result.has(other)
      == (rules.is_in_line(other, box, side) and rules.is_at_stop(other, plot, side, steps))
  }

  match side {
    :left | :right => stops(plot.top, plot.bottom - box.height(), steps)
      .map(top => Rect { ..box, top, bottom: top + box.height() })
    :top | :bottom => stops(plot.left, plot.right - box.width(), steps)
      .map(left => Rect { ..box, left, right: left + box.width() })
  }
}

// The boxes that touch no essential mark, once the plot has shrunk to `rest`.
fn unblocked(boxes: [Rect], marks: [Mark], plot: Rect, rest: Rect) -> List<Rect> {
  require plot.contains(rest)
  claim every box: Rect {
    result.has(box) == (boxes.has(box) and spares(box, marks, plot, rest))
  }

  var free = copy boxes, stretches = merged(boxes)
  for at, mark in marks {
    invariant every box: Rect {
      free.has(box) == (boxes.has(box) and spares(box, marks[..at], plot, rest))
    }

    // This is why a mark that misses every stretch can be skipped.
    invariant contain_all(stretches, free)

    if free.is_empty() { break }
    if not mark.is_essential() { continue }

    // A mark that touches a stretch rules out at least one box. So however many marks there are,
    // few are tried against every box.
    drawn = mark.redrawn(plot, rest)
    bounds = drawn.shape.bounds() else continue
    proof touching_a_box_is_touching_its_stretch(drawn, bounds, free, stretches)
    if stretches.any(stretch => bounds.meets(stretch) and drawn.touches(stretch)) {
      obstacle = Obstacles([drawn], :all)  // It may be a line of a million points.
      free.retain(box => not obstacle.touches(box))
      stretches = merged(free)
    }
  }

  free
}

spec fn spares(box: Rect, marks: [Mark], plot: Rect, rest: Rect) -> Bool {
  require plot.contains(rest)

  every mark in marks {
    if mark.is_essential() { not mark.redrawn(plot, rest).touches(box) }
  }
}

// Joins each run of boxes that meet.
fn merged(boxes: [Rect]) -> List<Rect> {
  claim contain_all(result, boxes)

  var stretches = List<Rect>()
  for box in boxes {
    if stretches.last() is some(last) and last.meets(box) {
      stretches[stretches.size - 1] = last.joined(box)
    } else {
      stretches.push(box)
    }
  }

  stretches
}

spec fn contain_all(stretches: [Rect], boxes: [Rect]) -> Bool {
  every box in boxes {
    any stretch in stretches { stretch.contains(box) }
  }
}

proof fn touching_a_box_is_touching_its_stretch(
  mark: Mark,
  bounds: Rect,
  boxes: [Rect],
  stretches: [Rect],
) {
  require mark.shape.is_within(bounds), contain_all(stretches, boxes)
  claim if any box in boxes { mark.touches(box) } {
    any stretch in stretches { bounds.meets(stretch) and mark.touches(stretch) }
  }

  box = boxes.first_where(each => mark.touches(each)) else return
  stretch = stretches.first_where(each => each.contains(box)) else return
  touching_a_part_is_touching(mark, box, stretch)
  nothing_is_outside_the_bounds(mark.shape, bounds, stretch)
}
