// Moves a legend outside along its side, to get it off the essential marks.

import ./candidates { stops }
import ./geometry { Rect }
import ./mark { Mark }
import ./obstacles { Obstacles }
import ./options { Options, Side, Steps }
import ./placement { Placement }

// Returns the offer's own box if that spares the essential marks, or else the nearest stop that
// does. Of two that are equally near, the left or upper one wins.
pub fn off_essentials(offer: Placement, marks: [Mark], plot: Rect, options: Options) -> Rect? {
  require plot.contains(offer.plot)

  is_blocked = not options.is_clipped
    and marks.any(mark => mark.is_essential() and mark.redrawn(plot, offer.plot).touches(offer.box))
  if not is_blocked { return offer.box }

  side = offer.margin?.side else panic("an offer is outside the plot")
  free = unblocked(at_each_stop(offer.box, plot, side, options.steps), marks, plot, offer.plot)
  free.min_by(box => ((start(box, side) - start(offer.box, side)).abs(), start(box, side)))
}

fn start(box: Rect, side: Side) -> Int {
  if side is :left | :right { box.top } else { box.left }
}

fn at_each_stop(box: Rect, plot: Rect, side: Side, steps: Steps) -> List<Rect> {
  match side {
    :left | :right => stops(plot.top, plot.bottom - box.height(), steps)
      .map(top => Rect { ..box, top, bottom: top + box.height() })
    :top | :bottom => stops(plot.left, plot.right - box.width(), steps)
      .map(left => Rect { ..box, left, right: left + box.width() })
  }
}

// The boxes that touch no essential mark, once the plot has shrunk to `rest`.
fn unblocked(boxes: [Rect], marks: [Mark], plot: Rect, rest: Rect) -> List<Rect> {
  require plot.contains(rest)

  var free = copy boxes, stretches = merged(boxes)
  for mark in marks {
    if free.is_empty() { break }
    if not mark.is_essential() { continue }

    // A mark that touches a stretch rules out at least one box. So however many marks there are,
    // few are tried against every box.
    drawn = mark.redrawn(plot, rest)
    bounds = drawn.shape.bounds() else continue
    if stretches.any(stretch => bounds.meets(stretch) and drawn.touches(stretch)) {
      obstacle = Obstacles([drawn], :all)  // It may be a line of a million points.
      free.retain(box => not obstacle.touches(box))
      stretches = merged(free)
    }
  }

  free
}

// Joins each run of boxes that meet.
fn merged(boxes: [Rect]) -> List<Rect> {
  var stretches = List<Rect>()
  for box in boxes {
    if stretches.last() is some(last) and last.meets(box) {
      stretches[stretches.size - 1] = last.joined(box)
    } else {
      stretches.push(box)
    }
  }

  stretches
}
