// Terms and lemmas for the claims about which position a row gets outside.

part of outside

spec fn is_allowed(offer: Offer, plot: Rect, requests: [Request], options: SharedOptions) -> Bool {
  opaque
  (any outside in options.outside { rules.is_beside(offer.as_one(), plot, outside, options) })
    and rules.is_usual(offer.as_one(), plot)
    and offer.row.is_for(requests, offer.margin.side, options.spacing())
}

spec fn has_every_fit(
  offered: [Offer],
  plot: Rect,
  extents: [Extent],
  sides: [Outside],
  options: SharedOptions,
) -> Bool {
  every outside in sides {
    every extent in extents {
      is_offered_if_it_fits(extent, offered, plot, outside, options)
    }
  }
}

spec fn is_offered_if_it_fits(
  extent: Extent,
  offered: [Offer],
  plot: Rect,
  outside: Outside,
  options: SharedOptions,
) -> Bool {
  if rules.fits_outside(plot, extent, outside, options) {
    any offer in offered {
      rules.is_offer(offer.as_one(), plot, extent, outside, options)
    }
  }
}

spec fn is_cheapest_first(offered: [Offer], plot: Rect, requests: [Request]) -> Bool {
  every later in 0..offered.size {
    every earlier in 0..later {
      cost(offered[earlier], plot, requests) <= cost(offered[later], plot, requests)
    }
  }
}

// Every offer that costs less than `price` is blocked.
spec fn is_least(
  price: Int,
  offered: [Offer],
  plot: Rect,
  marks: [Mark],
  requests: [Request],
  options: SharedOptions,
) -> Bool {
  every other in offered {
    if cost(other, plot, requests) < price { other.is_blocked(plot, marks, options) }
  }
}

// The boxes are those of an offer that none undercuts, at its nearest free position.
spec fn is_best(
  placed: [Placement],
  offered: [Offer],
  plot: Rect,
  marks: [Mark],
  requests: [Request],
  options: SharedOptions,
) -> Bool {
  opaque
  any offer in offered {
    is_least(cost(offer, plot, requests), offered, plot, marks, requests, options)
      and any frame: Rect {
        offer.is_nearest_free(frame, plot, marks, options)
          and are_in_frame(placed, offer, frame, plot, marks, options)
      }
  }
}

spec fn are_in_frame(
  placed: [Placement],
  offer: Offer,
  frame: Rect,
  plot: Rect,
  marks: [Mark],
  options: SharedOptions,
) -> Bool {
  opaque
  frame.extent() == offer.row.extent
    and placed.size == offer.row.slots.size
    and every at, one in placed {
      one.box == offer.row.slots[at].box_in(frame)
        and one.shape == offer.row.slots[at].shape
        and one.margin == offer.margin
        and one.plot == offer.rest
        and one.hidden_share == 0.0
        and one.hidden == range_list(0, marks.size)
          .filter(index => rules.covers(one, marks[index], plot, options))
    }
}

proof fn sliding_keeps_the_rules(
  placed: [Placement],
  offer: Offer,
  frame: Rect,
  plot: Rect,
  marks: [Mark],
  requests: [Request],
  options: SharedOptions,
) {
  require is_allowed(offer, plot, requests, options)
  require offer.is_nearest_free(frame, plot, marks, options)
  require are_in_frame(placed, offer, frame, plot, marks, options)
  claim is_valid_row(placed, plot, marks, requests, options)

  prove offer.is_free(frame, plot, marks, options)

  outside = options.outside.first_where(
    each => rules.is_beside(offer.as_one(), plot, each, options)
  ) else never
  prove every one in placed { together_rules.is_on_side(one, plot, outside, options) }
  prove every one in placed { not rules.covers_an_essential(one, marks, plot, options) }
}
