// Terms and lemmas for the claims about the rounds in which several boxes choose.

part of together

spec fn Round.inside_count(self) -> Int { @row.count(member => member is none) }

// The boxes that are outside so far keep the rules.
spec fn Round.is_sound(
  self,
  plot: Rect,
  marks: [Mark],
  requests: [Request],
  options: Options,
) -> Bool {
  @row.size == requests.size
    and is_margin_of(@margin, @rest, plot, options)
    and (every at, member in @row {
      if member is some(placed) {
        placed.margin is not none
          and requests[at].extents.get(placed.shape) == placed.box.extent()
          and hold_for(placed, @rest, @margin, plot, marks, options)
      }
    })
    and every later in 0..@row.size {
      every earlier in 0..later {
        if @row[earlier] is some(a) and @row[later] is some(b) {
          are_apart(a.box, b.box, options.gap)
        }
      }
    }
}

// The boxes that have had their turn keep the rules, and `taken` has those that are inside.
spec fn Round.has_placed(
  self,
  placed: [Placement],
  taken: Taken,
  plot: Rect,
  marks: [Mark],
  options: Options,
) -> Bool {
  placed.size <= @row.size and are_all_apart(placed, options.gap) and every at, one in placed {
    hold_for(one, @rest, @margin, plot, marks, options)
      and if one.margin is none { taken.boxes.has(one.box) } else { @row[at]?.box == one.box }
  }
}

proof fn one_more_adds_its_share(boxes: [PlacedItem], next: PlacedItem, so_far: F64) {
  require so_far == total(placements(boxes))

  spec sum = total(placements(boxes + [next]))
  claim if not (so_far + next.placement.hidden_share).is_nan() {
    sum == so_far + next.placement.hidden_share
  }

  claim if next.placement.hidden_share == 0.0 { sum == so_far }

  prove identical(placements(boxes + [next])[..boxes.size], placements(boxes))
}

proof fn joining_leaves_one_fewer(before: [Placement?], after: [Placement?], newcomer: Int) {
  require before.size == after.size
  require every at in 0..after.size {
    (after[at] is none) == (before[at] is none and at != newcomer)
  }

  claim after.count(member => member is none)
      + (if 0 <= newcomer < before.size and before[newcomer] is none { 1 } else { 0 })
    == before.count(member => member is none)

  if before.size > 0 {
    joining_leaves_one_fewer(before[..before.size - 1], after[..after.size - 1], newcomer)
  }
}

// The answer for a box by itself.
pub spec fn alone(plot: Rect, marks: [Mark], extents: [Extent], options: Options) -> Placement? {
  best = inside.place(plot, marks, extents, options)
  if prefers_outside(best, options, Taken {}) {
    outside.place(plot, marks, extents, options) else best
  } else {
    best
  }
}

spec fn first_alone(
  plot: Rect,
  marks: [Mark],
  requests: [Request],
  options: Options,
) -> Placement? {
  only = try requests.first()
  alone(plot, marks, only.extents, Options { ..options, previous: only.previous })
}

// The only box is still to choose, in the full plot, or else is outside just where it would go
// alone.
spec fn Round.follows_alone(
  self,
  plot: Rect,
  marks: [Mark],
  requests: [Request],
  options: Options,
) -> Bool {
  @row.size == 1
    and if @row[0] is none {
      @rest == plot
    } else {
      identical(@row[0], first_alone(plot, marks, requests, options))
    }
}

proof fn the_full_plot_moves_no_mark(marks: [Mark], plot: Rect) {
  claim identical(marks.map(mark => mark.redrawn(plot, plot)), marks)

  prove every mark in marks { identical(mark.redrawn(plot, plot), mark) }
}

proof fn one_more_takes_any_clear_position(
  boxes: [PlacedItem],
  next: PlacedItem,
  requests: [Request],
  plot: Rect,
  marks: [Mark],
  options: Options,
) {
  spec before = placements(boxes)
  spec after = placements(boxes + [next])

  require boxes.size < requests.size
  require take_any_clear_positions(before, requests, plot, marks, options)
  require takes_any_clear_position(
    next.placement,
    before,
    requests[boxes.size],
    plot,
    marks,
    options,
  )

  claim take_any_clear_positions(after, requests, plot, marks, options)
}
