// Lemmas that say that a row of one box keeps the rules for a legend by itself.

part of outside

// The offers are all those for this box by itself.
spec fn are_for_one(offered: [Offer], only: Request, plot: Rect, options: SharedOptions) -> Bool {
  has_every_fit(offered, plot, only.extents, options.outside, options)
    and every offer in offered { is_allowed(offer, plot, [only], options) }
}

proof fn one_box_fills_its_frame(
  offer: Offer,
  only: Request,
  plot: Rect,
  marks: [Mark],
  options: SharedOptions,
) {
  require is_allowed(offer, plot, [only], options)
  claim every box: Rect {
    offer.is_free(box, plot, marks, options)
      == rules.is_free(box, offer.as_one(), plot, marks, options)
  }

  claim cost(offer, plot, [only]) == rules.cost(offer.as_one(), plot, only.previous)

  prove offer.row.slots.size == 1 and plot.contains(offer.rest)
  prove every box: Rect {
    if box.extent() == offer.row.extent { offer.row.slots[0].box_in(box) == box }
  }
}

proof fn open_positions_are_offered(
  offered: [Offer],
  only: Request,
  plot: Rect,
  marks: [Mark],
  options: SharedOptions,
) {
  require are_for_one(offered, only, plot, options)
  claim every other: Placement {
    if rules.is_open(other, plot, marks, only.extents, options) {
      any offer in offered {
        cost(offer, plot, [only]) == rules.cost(other, plot, only.previous)
          and not offer.is_blocked(plot, marks, options)
      }
    }
  } by {
    if options.outside.first_where(each => rules.is_beside(other, plot, each, options))
        is some(outside) {
      extent = other.box.extent()
      prove rules.fits_outside(plot, extent, outside, options)
      if offered.first_where(each => rules.is_offer(each.as_one(), plot, extent, outside, options))
          is some(offer) {
        prove offer.margin == other.margin and offer.rest == other.plot
        prove rules.is_free(other.box, offer.as_one(), plot, marks, options)
        one_box_fills_its_frame(offer, only, plot, marks, options)
        prove offer.is_free(other.box, plot, marks, options)
      }
    }
  }
}

proof fn blocked_offers_leave_no_room(
  offered: [Offer],
  only: Request,
  plot: Rect,
  marks: [Mark],
  options: SharedOptions,
) {
  require are_for_one(offered, only, plot, options)
  require every offer in offered { offer.is_blocked(plot, marks, options) }
  claim rules.has_no_room_outside(plot, marks, only.extents, options)

  open_positions_are_offered(offered, only, plot, marks, options)
  prove every offer in offered {
    rules.covers_an_essential(offer.as_one(), marks, plot, options)
  }
}

proof fn best_row_of_one_is_cheapest(
  placed: [Placement],
  offered: [Offer],
  only: Request,
  plot: Rect,
  marks: [Mark],
  options: SharedOptions,
) {
  require are_for_one(offered, only, plot, options), placed.size == 1
  require is_best(placed, offered, plot, marks, [only], options)
  claim rules.is_valid_outside(placed[0], plot, marks, options)
  claim rules.is_cheapest(placed[0], plot, marks, only, options)

  offer = offered.first_where(each => {
    is_least(cost(each, plot, [only]), offered, plot, marks, [only], options) and any frame: Rect {
      each.is_nearest_free(frame, plot, marks, options)
        and are_in_frame(placed, each, frame, plot, marks, options)
    }
  }) else never

  prove every box: Rect {
    if box.extent() == offer.row.extent { offer.row.slots[0].box_in(box) == box }
  }

  prove offer.is_nearest_free(placed[0].box, plot, marks, options)
  one_box_slides_as_its_row(placed[0], offer, only, plot, marks, options)
  open_positions_are_offered(offered, only, plot, marks, options)
}

proof fn one_box_slides_as_its_row(
  placed: Placement,
  offer: Offer,
  only: Request,
  plot: Rect,
  marks: [Mark],
  options: SharedOptions,
) {
  require is_allowed(offer, plot, [only], options)
  require placed.margin == offer.margin, placed.plot == offer.rest
  require offer.is_nearest_free(placed.box, plot, marks, options)
  claim any outside in options.outside { rules.is_beside(placed, plot, outside, options) }
  claim not rules.covers_an_essential(placed, marks, plot, options)
  claim rules.is_nearest_free(placed.box, placed, plot, marks, options)
  claim cost(offer, plot, [only]) == rules.cost(placed, plot, only.previous)

  one_box_fills_its_frame(offer, only, plot, marks, options)
}
