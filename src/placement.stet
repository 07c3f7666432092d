// The answer to a search.

import ./geometry { Rect }

pub data Placement {
  // Where to draw the legend or inset.
  box: Rect,
  // Which of the shapes was chosen, as a position in the list of extents.
  shape: Size,
  // The marks that the box touches, as positions in the list of marks, in order.
  hidden: List<Int>,
  // An estimate of the share of the plot's weight that's hidden, from 0 to 1.
  hidden_share: F64,
}
