// One of several legends and insets that are placed together.

import ./geometry { Extent }
import ./layout { Contents, Legend }
import ./options { Position }
import ./placement { PlacedItem, Placement }
import ./request { Request }
import ./rules

// An inset may have any of its extents.
pub type Measured = legend(Legend) | inset(List<Extent>)

// `previous` is where this box was last time, or where someone dragged it.
pub data Item { measured: Measured, previous: Position? = none }

pub fn Item.legend(take legend: Legend, previous: Position? = none) -> Item {
  Item { measured: :legend(legend), previous }
}

pub fn Item.inset(take extents: List<Extent>, previous: Position? = none) -> Item {
  Item { measured: :inset(extents), previous }
}

pub fn requests_for(items: [Item]) -> List<Request> { items.map(item => request_for(item)) }

pub fn request_for(item: Item) -> Request {
  extents = match item.measured {
    :legend(legend) => layout.layouts(legend).map(each => each.extent)
    :inset(given) => given
  }

  Request { extents, previous: item.previous }
}

pub fn contents_of(item: Item, placed: Placement) -> Contents? {
  proved require request_for(item).extents.get(placed.shape) == placed.box.extent()
  claim is_drawn_as(item, PlacedItem { placement: placed, contents: result })

  :legend(legend) = item.measured else return none
  layout.layouts(legend)[placed.shape].contents(legend, placed.box)
}

// An inset has the extent that's reported, and a legend's title and entries are laid out in its
// box.
pub spec fn is_drawn_as(item: Item, placed: PlacedItem) -> Bool {
  box = placed.placement.box
  match item.measured {
    :legend(legend) =>
      placed.contents is some(contents) and rules.is_laid_out(contents, legend, box)
    :inset(extents) =>
      placed.contents is none and extents.get(placed.placement.shape) == box.extent()
  }
}
