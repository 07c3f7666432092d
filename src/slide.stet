// Moves a row outside along its side, to get it off the essential marks.

import ./candidates { stops }
import ./geometry { Rect }
import ./mark { Mark, nothing_is_outside_the_bounds, touching_a_part_is_touching }
import ./obstacles { Obstacles }
import ./offer { Offer, spares }
import ./options { SharedOptions, Side, Steps }
import ./row { Slot }
import ./rules

// Returns the offer's own frame if its boxes spare the essential marks, or else the nearest stop
// where they do. Of two that are equally near, the left or upper one wins.
pub fn off_essentials(offer: Offer, marks: [Mark], plot: Rect, options: SharedOptions) -> Rect? {
  proved require rules.is_usual(offer.as_one(), plot)
  claim if result is some(frame) {
    offer.is_nearest_free(frame, plot, marks, options)
  } else {
    offer.is_blocked(plot, marks, options)
  }

  is_blocked = not options.is_clipped and offer.row.slots.any(slot => {
    box = slot.box_in(offer.frame)
    marks.any(mark => mark.is_essential() and mark.redrawn(plot, offer.rest).touches(box))
  })

  if not is_blocked { return offer.frame }

  side = offer.margin.side
  usual = start(offer.frame, side)
  free = free_stops(offer, marks, plot, options.steps)
  free.min_by(frame => ((start(frame, side) - usual).abs(), start(frame, side)))
}

// The row's frame at each stop where none of its boxes touches an essential mark.
fn free_stops(offer: Offer, marks: [Mark], plot: Rect, steps: Steps) -> List<Rect> {
  proved require rules.is_usual(offer.as_one(), plot)
  claim every frame: Rect {
    result.has(frame)
      == (rules.is_in_line(frame, offer.frame, offer.margin.side)
        and rules.is_at_stop(frame, plot, offer.margin.side, steps)
        and every slot in offer.row.slots { spares(slot.box_in(frame), marks, plot, offer.rest) })
  }

  var free = at_each_stop(offer.frame, plot, offer.margin.side, steps)
  spec all = free
  for at, slot in offer.row.slots {
    invariant every frame: Rect {
      free.has(frame)
        == (all.has(frame) and every done in offer.row.slots[..at] {
          spares(done.box_in(frame), marks, plot, offer.rest)
        })
    }

    free = unblocked(free, slot, marks, plot, offer.rest)
  }

  free
}

fn start(box: Rect, side: Side) -> Int {
  if side is :left | :right { box.top } else { box.left }
}

fn at_each_stop(box: Rect, plot: Rect, side: Side, steps: Steps) -> List<Rect> {
  proved require rules.is_alongside(box, plot, side)
  claim every other: Rect {
    result.has(other)
      == (rules.is_in_line(other, box, side) and rules.is_at_stop(other, plot, side, steps))
  }

  match side {
    :left | :right => stops(plot.top, plot.bottom - box.height(), steps)
      .map(top => Rect { ..box, top, bottom: top + box.height() })
    :top | :bottom => stops(plot.left, plot.right - box.width(), steps)
      .map(left => Rect { ..box, left, right: left + box.width() })
  }
}

// The frames in which the slot's box touches no essential mark, once the plot has shrunk to `rest`.
fn unblocked(frames: [Rect], slot: Slot, marks: [Mark], plot: Rect, rest: Rect) -> List<Rect> {
  require plot.contains(rest)
  proved require every frame in frames { slot.fits(frame.extent()) }
  claim every frame: Rect {
    result.has(frame) == (frames.has(frame) and spares(slot.box_in(frame), marks, plot, rest))
  }

  var free = copy frames, stretches = merged(boxes_in(frames, slot))
  for at, mark in marks {
    invariant every frame: Rect {
      free.has(frame) == (frames.has(frame) and spares(slot.box_in(frame), marks[..at], plot, rest))
    }

    // This is why a mark that misses every stretch can be skipped.
    invariant contain_all(stretches, boxes_in(free, slot))

    if free.is_empty() { break }
    if not mark.is_essential() { continue }

    // A mark that touches a stretch rules out at least one box. So however many marks there are,
    // few are tried against every box.
    drawn = mark.redrawn(plot, rest)
    bounds = drawn.shape.bounds() else continue
    proof touching_a_box_is_touching_its_stretch(drawn, bounds, boxes_in(free, slot), stretches)
    if stretches.any(stretch => bounds.meets(stretch) and drawn.touches(stretch)) {
      obstacle = Obstacles([drawn], :all)  // It may be a line of a million points.
      free.retain(frame => not obstacle.touches(slot.box_in(frame)))
      stretches = merged(boxes_in(free, slot))
    }
  }

  free
}

fn boxes_in(frames: [Rect], slot: Slot) -> List<Rect> {
  proved require every frame in frames { slot.fits(frame.extent()) }

  frames.map(frame => slot.box_in(frame))
}

// Joins each run of boxes that meet.
fn merged(boxes: [Rect]) -> List<Rect> {
  claim contain_all(result, boxes)

  var stretches = List<Rect>()
  for box in boxes {
    if stretches.last() is some(last) and last.meets(box) {
      stretches[stretches.size - 1] = last.joined(box)
    } else {
      stretches.push(box)
    }
  }

  stretches
}

spec fn contain_all(stretches: [Rect], boxes: [Rect]) -> Bool {
  every box in boxes {
    any stretch in stretches { stretch.contains(box) }
  }
}

proof fn touching_a_box_is_touching_its_stretch(
  mark: Mark,
  bounds: Rect,
  boxes: [Rect],
  stretches: [Rect],
) {
  require mark.shape.is_within(bounds), contain_all(stretches, boxes)
  claim if any box in boxes { mark.touches(box) } {
    any stretch in stretches { bounds.meets(stretch) and mark.touches(stretch) }
  }

  box = boxes.first_where(each => mark.touches(each)) else return
  stretch = stretches.first_where(each => each.contains(box)) else return
  touching_a_part_is_touching(mark, box, stretch)
  nothing_is_outside_the_bounds(mark.shape, bounds, stretch)
}
