// One of several legends and insets that are placed together.

import ./geometry { Extent }
import ./layout { Contents, Legend }
import ./options { Position }
import ./placement { Placement }
import ./row { Request }

// An inset may have any of its extents.
pub type Measured = legend(Legend) | inset(List<Extent>)

// `previous` is where this box was last time, or where someone dragged it.
pub data Item { measured: Measured, previous: Position? = none }

pub fn Item.legend(take legend: Legend, previous: Position? = none) -> Item {
  Item { measured: :legend(legend), previous }
}

pub fn Item.inset(take extents: List<Extent>, previous: Position? = none) -> Item {
  Item { measured: :inset(extents), previous }
}

pub fn request_for(item: Item) -> Request {
  extents = match item.measured {
    :legend(legend) => layout.layouts(legend).map(each => each.extent)
    :inset(given) => given
  }

  Request { extents, previous: item.previous }
}

pub fn contents_of(item: Item, placed: Placement) -> Contents? {
  proved require request_for(item).extents.get(placed.shape) == placed.box.extent()

  :legend(legend) = item.measured else return none
  layout.layouts(legend)[placed.shape].contents(legend, placed.box)
}
