// Terms and lemmas for the claims about the rounds in which several boxes choose.

part of rounds

// What every try's answer is proved to be.
pub spec fn is_valid_and_clear_if_possible(
  arranged: Arrangement,
  plot: Rect,
  marks: [Mark],
  requests: [Request],
  options: SharedOptions,
) -> Bool {
  is_valid_arrangement(arranged, plot, marks, requests, options)
    and are_clear_if_possible(placements(arranged.boxes), requests, plot, marks, options)
}

spec fn Round.inside_count(self) -> Int { @row.count(member => member is none) }

// The boxes that are outside so far keep the rules.
spec fn Round.has_valid_row(
  self,
  plot: Rect,
  marks: [Mark],
  requests: [Request],
  options: SharedOptions,
) -> Bool {
  @row.size == requests.size
    and is_margin_of(@margin, @rest, plot, options)
    and (every at, member in @row {
      if member is some(placed) {
        placed.margin is not none
          and requests[at].extents.get(placed.shape) == placed.box.extent()
          and is_valid_among_others(placed, @rest, @margin, plot, marks, options)
      }
    })
    and every later in 0..@row.size {
      every earlier in 0..later {
        if @row[earlier] is some(a) and @row[later] is some(b) {
          are_apart(a.box, b.box, options.gap)
        }
      }
    }
}

// The boxes that have had their turn keep the rules, and `taken` has those that are inside.
spec fn Round.has_placed(
  self,
  boxes: [PlacedItem],
  taken: Taken,
  plot: Rect,
  marks: [Mark],
  requests: [Request],
  options: SharedOptions,
) -> Bool {
  opaque
  boxes.size <= min(@row.size, requests.size)
    and have_shapes(boxes, requests[..boxes.size])
    and are_all_apart(placements(boxes), options.gap)
    and are_clear_if_possible(placements(boxes), requests, plot, marks, options)
    and taken.share == total(placements(boxes))
    and (every box in taken.boxes {
      any one in boxes { one.placement.box == box }
    })
    and every at, one in boxes {
      placed = one.placement
      is_valid_among_others(placed, @rest, @margin, plot, marks, options)
        and if placed.margin is none {
          taken.boxes.has(placed.box)
        } else {
          @row[at]?.box == placed.box
        }
    }
}

// A box that's outside already passes its turn.
proof fn passing_keeps_the_rules(
  round: Round,
  boxes: [PlacedItem],
  placement: Placement,
  taken: Taken,
  plot: Rect,
  marks: [Mark],
  requests: [Request],
  options: SharedOptions,
) {
  require round.has_valid_row(plot, marks, requests, options), boxes.size < requests.size
  require round.has_placed(boxes, taken, plot, marks, requests, options)
  require round.row[boxes.size] is some(member) and identical(member, placement)
  claim round.has_placed(boxes + [PlacedItem { placement }], taken, plot, marks, requests, options)

  prove placement.margin is not none
    and is_valid_among_others(placement, round.rest, round.margin, plot, marks, options)
  prove every one in boxes { are_apart(one.placement.box, placement.box, options.gap) }

  one_more_adds_its_share(boxes, PlacedItem { placement }, taken.share)
}

proof fn choosing_keeps_the_rules(
  round: Round,
  boxes: [PlacedItem],
  placement: Placement,
  before: Taken,
  after: Taken,
  plot: Rect,
  marks: [Mark],
  requests: [Request],
  options: SharedOptions,
) {
  require round.row.size == requests.size, boxes.size < requests.size
  require round.has_placed(boxes, before, plot, marks, requests, options)
  require placement.margin is none,
    is_valid_among_others(placement, round.rest, round.margin, plot, marks, options)
  require requests[boxes.size].extents.get(placement.shape) == placement.box.extent()
  require plot.contains(round.rest),
    is_clear_if_possible(
      placement,
      placements(boxes).map(earlier => earlier.box),
      marks.map(mark => mark.redrawn(plot, round.rest)),
      requests[boxes.size],
      options,
    )
  require before.leaves_room_for(placement.box, options)
  require after.boxes == before.boxes + [placement.box],
    after.share == before.share + placement.hidden_share
  claim round.has_placed(boxes + [PlacedItem { placement }], after, plot, marks, requests, options)

  prove every one in boxes { are_apart(one.placement.box, placement.box, options.gap) } by {
    inside_is_apart_from_outside(one.placement, placement, round, plot, marks, options)
  }

  one_more_adds_its_share(boxes, PlacedItem { placement }, before.share)
}

proof fn inside_is_apart_from_outside(
  a: Placement,
  b: Placement,
  round: Round,
  plot: Rect,
  marks: [Mark],
  options: SharedOptions,
) {
  require is_valid_among_others(a, round.rest, round.margin, plot, marks, options)
  require is_valid_among_others(b, round.rest, round.margin, plot, marks, options)
  claim if (a.margin is none) != (b.margin is none) { are_apart(a.box, b.box, options.gap) }
}

proof fn only_earlier_boxes_take_room(
  round: Round,
  boxes: [PlacedItem],
  placement: Placement,
  taken: Taken,
  plot: Rect,
  marks: [Mark],
  requests: [Request],
  options: SharedOptions,
) {
  require boxes.size < requests.size, plot.contains(round.rest), placement.plot == round.rest
  require round.has_placed(boxes, taken, plot, marks, requests, options)

  spec request = requests[boxes.size]
  spec drawn = marks.map(mark => mark.redrawn(plot, round.rest))

  require is_clear_if_possible(placement, taken.boxes, drawn, request, options)

  claim is_clear_if_possible(
    placement,
    placements(boxes).map(earlier => earlier.box),
    drawn,
    request,
    options,
  )
}

proof fn one_more_adds_its_share(boxes: [PlacedItem], next: PlacedItem, so_far: F64) {
  require so_far == total(placements(boxes))

  spec sum = total(placements(boxes + [next]))
  claim if not (so_far + next.placement.hidden_share).is_nan() {
    sum == so_far + next.placement.hidden_share
  }

  claim if next.placement.hidden_share == 0.0 { sum == so_far }

  prove identical(placements(boxes + [next])[..boxes.size], placements(boxes))
}

proof fn joining_leaves_one_fewer(before: [Placement?], after: [Placement?], newcomer: Int) {
  require before.size == after.size
  require every at in 0..after.size {
    (after[at] is none) == (before[at] is none and at != newcomer)
  }

  claim after.count(member => member is none)
      + (if 0 <= newcomer < before.size and before[newcomer] is none { 1 } else { 0 })
    == before.count(member => member is none)

  if before.size > 0 {
    joining_leaves_one_fewer(before[..before.size - 1], after[..after.size - 1], newcomer)
  }
}

// The only box is still to choose, in the full plot, or else is outside just where it would go
// alone.
spec fn Round.follows_alone(
  self,
  plot: Rect,
  marks: [Mark],
  requests: [Request],
  options: SharedOptions,
) -> Bool {
  requests.size == 1
    and @row.size == 1
    and if @row[0] is none {
      @rest == plot
    } else {
      identical(@row[0], alone.answer(plot, marks, requests[0], options))
    }
}
