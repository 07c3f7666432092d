// The terms for a box inside the plot: what makes it valid, which positions are tested, when it has
// to miss the marks, and when the search may give up.

part of rules

// This leaves out the tolerance, which several boxes have to share.
pub spec fn is_valid_inside(
  placed: Placement,
  plot: Rect,
  marks: [Mark],
  options: SharedOptions,
) -> Bool {
  spares_essentials(placed.box, marks)
    and placed.hidden == range_list(0, marks.size).filter(index => marks[index].touches(placed.box))
    and weight_rules.is_share_under(placed.hidden_share, placed.box, plot, marks)
    and fits_inside(placed.box, plot, options.gap)
    and placed.plot == plot
}

pub spec fn spares_essentials(box: Rect, marks: [Mark]) -> Bool {
  every mark in marks {
    if mark.importance is :essential { not mark.touches(box) }
  }
}

// Both across and down, a tested box is at a stop, or has an edge where the previous box had it.
pub spec fn is_tested(box: Rect, plot: Rect, previous: Position?, options: SharedOptions) -> Bool {
  opaque

  claim if result { fits_inside(box, plot, options.gap) }

  // However few steps a search takes, it tests the corners, and so the previous box itself.
  claim if is_key_position(box, plot, previous, options.gap) { result }

  gap = options.gap
  fits_inside(box, plot, gap)
    and (is_stop(box.left - plot.left - gap, plot.width() - 2 * gap - box.width(), options.steps)
      or (previous is some(:inside(was)) and (box.left == was.left or box.right == was.right)))
    and (is_stop(box.top - plot.top - gap, plot.height() - 2 * gap - box.height(), options.steps)
      or (previous is some(:inside(was)) and (box.top == was.top or box.bottom == was.bottom)))
}

// The box fits, and is in a corner of the plot or of the previous box.
pub spec fn is_key_position(box: Rect, plot: Rect, previous: Position?, gap: Length) -> Bool {
  fits_inside(box, plot, gap)
    and (is_in_corner(box, plot, gap)
      or (previous is some(:inside(was)) and is_in_corner(box, was, 0)))
}

spec fn is_in_corner(box: Rect, frame: Rect, gap: Int) -> Bool {
  (box.left == frame.left + gap or box.right == frame.right - gap)
    and (box.top == frame.top + gap or box.bottom == frame.bottom - gap)
}

pub spec fn is_clear(box: Rect, marks: [Mark]) -> Bool {
  every mark in marks { not mark.touches(box) }
}

// The box hides nothing if any tested position is clear, and is the gap apart from the earlier
// boxes.
pub spec fn is_clear_if_possible(
  placed: Placement,
  earlier: [Rect],
  marks: [Mark],
  request: Request,
  options: SharedOptions,
) -> Bool {
  opaque
  placed.hidden.is_empty() or every box: Rect {
    if request.extents.has(box.extent())
        and is_tested(box, placed.plot, request.previous, options)
        and every other in earlier { are_apart(box, other, options.gap) } {
      not is_clear(box, marks)
    }
  }
}

pub spec fn touches_only_background(box: Rect, marks: [Mark]) -> Bool {
  every mark in marks { mark.importance is :weight(0) or not mark.touches(box) }
}

// Nothing but background is within half the gap. The previous box only has to miss the other marks.
pub spec fn keeps_its_distance(box: Rect, marks: [Mark], previous: Position?, gap: Length) -> Bool {
  touches_only_background(box, marks)
    and (previous == :inside(box) or touches_only_background(box.grown(gap / 2), marks))
}

// The box touches only background, and keeps its distance if any tested position does. Where some
// are completely clear, only those count.
pub spec fn keeps_off_the_data(
  box: Rect,
  tested: [Rect],
  marks: [Mark],
  previous: Position?,
  gap: Length,
) -> Bool {
  touches_only_background(box, marks) and every other in tested {
    if keeps_its_distance(other, marks, previous, gap)
        and (is_clear(other, marks) or not is_clear(box, marks)) {
      keeps_its_distance(box, marks, previous, gap)
    }
  }
}

// Each position that spares the essential marks hides too much, or as many do as may be weighed.
// Those in a corner of the plot, or of the previous box, always do.
pub spec fn has_no_room_inside(
  tested: [Rect],
  plot: Rect,
  marks: [Mark],
  previous: Position?,
  options: SharedOptions,
  taken: Taken,
) -> Bool {
  sparing = tested.filter(box => spares_essentials(box, marks))
  refused = sparing.count(box => may_hide_too_much(box, plot, marks, options, taken))
  refused >= min(sparing.size, options.weighings) and every box in tested {
    if is_key_position(box, plot, previous, options.gap) and spares_essentials(box, marks) {
      may_hide_too_much(box, plot, marks, options, taken)
    }
  }
}

pub spec fn may_hide_too_much(
  box: Rect,
  plot: Rect,
  marks: [Mark],
  options: SharedOptions,
  taken: Taken,
) -> Bool {
  any share: F64 {
    weight_rules.is_share_under(share, box, plot, marks)
      and not taken.share + share <= options.tolerance
  }
}
