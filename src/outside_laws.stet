// Terms and lemmas for the claims about which position a legend gets outside.

part of outside

spec fn is_allowed(placed: Placement, plot: Rect, extents: [Extent], options: Options) -> Bool {
  opaque
  (any outside in options.outside { rules.is_beside(placed, plot, outside, options) })
    and rules.is_usual(placed, plot)
    and placed.hidden_share == 0.0
    and extents.get(placed.shape) == placed.box.extent()
}

spec fn has_every_fit(
  offered: [Placement],
  plot: Rect,
  extents: [Extent],
  options: Options,
) -> Bool {
  every outside in options.outside {
    every extent in extents {
      if rules.fits_outside(plot, extent, outside, options) {
        any placed in offered { rules.is_offer(placed, plot, extent, outside, options) }
      }
    }
  }
}

spec fn is_cheapest_first(offered: [Placement], plot: Rect, options: Options) -> Bool {
  every later in 0..offered.size {
    every earlier in 0..later {
      cost(offered[earlier], plot, options) <= cost(offered[later], plot, options)
    }
  }
}

spec fn is_blocked(offer: Placement, plot: Rect, marks: [Mark], options: Options) -> Bool {
  every box: Rect { not rules.is_free(box, offer, plot, marks, options) }
}

proof fn open_positions_are_offered(
  offered: [Placement],
  plot: Rect,
  marks: [Mark],
  extents: [Extent],
  options: Options,
) {
  require has_every_fit(offered, plot, extents, options)
  claim every other: Placement {
    if rules.is_open(other, plot, marks, extents, options) {
      any offer in offered {
        offer.margin == other.margin and not is_blocked(offer, plot, marks, options)
      }
    }
  } by {
    if options.outside.first_where(each => rules.is_beside(other, plot, each, options))
        is some(outside) {
      extent = other.box.extent()
      prove rules.fits_outside(plot, extent, outside, options)
      if offered.first_where(each => rules.is_offer(each, plot, extent, outside, options))
          is some(offer) {
        prove offer.margin == other.margin and offer.plot == other.plot
        prove rules.is_free(other.box, offer, plot, marks, options)
      }
    }
  }
}

proof fn first_open_is_cheapest(
  offered: [Placement],
  at: Size,
  plot: Rect,
  marks: [Mark],
  extents: [Extent],
  options: Options,
) {
  require has_every_fit(offered, plot, extents, options), is_cheapest_first(offered, plot, options)
  require every offer in offered { is_allowed(offer, plot, extents, options) }
  require at < offered.size,
    every tried in offered[..at] { is_blocked(tried, plot, marks, options) }
  claim rules.is_cheapest(offered[at], plot, marks, extents, options)

  open_positions_are_offered(offered, plot, marks, extents, options)
  prove every offer in offered {
    cost(offer, plot, options) == rules.cost(offer, plot, options)
  }
}

proof fn sliding_keeps_the_rules(
  offer: Placement,
  placed: Placement,
  plot: Rect,
  marks: [Mark],
  extents: [Extent],
  options: Options,
) {
  require is_allowed(offer, plot, extents, options)
  require placed.margin == offer.margin, placed.plot == offer.plot
  require rules.is_nearest_free(placed.box, offer, plot, marks, options)
  claim any outside in options.outside { rules.is_beside(placed, plot, outside, options) }
  claim not rules.covers_an_essential(placed, marks, plot, options)
  claim rules.is_nearest_free(placed.box, placed, plot, marks, options)
  claim placed.box.extent() == offer.box.extent()
  claim cost(placed, plot, options) == rules.cost(placed, plot, options)
}
