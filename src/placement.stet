// The answer to a search.

import ./geometry { Length, Rect }
import ./layout { Contents }
import ./options { Position, Side }

// The side that a legend went out to, and how far that edge of the plot has to move in.
pub data Margin { side: Side, size: Length }

pub data Placement {
  // Where to draw the legend or inset.
  box: Rect,
  // Which of the shapes was chosen, as a position in the list of extents.
  shape: Size,
  // The marks that the box touches, as positions in the list of marks, in order.
  hidden: List<Int>,
  // The share of the plot's weight that's hidden, from 0 to 1. If in doubt, it's on the high side.
  hidden_share: F64,
  // This is none if the box is inside the plot.
  margin: Margin?,
  // Where to draw the plot, once it has given up the margin.
  plot: Rect,
}

// Pass this as `previous` in the next search.
pub fn Placement.position(self) -> Position {
  if @margin is some(margin) { :outside(margin.side) } else { :inside(@box) }
}

// Where several boxes go together.
pub data Arrangement {
  // Where to draw the plot. Each box's placement has the same.
  plot: Rect,
  // This is none if every box is inside the plot.
  margin: Margin?,
  // The sum of the boxes' hidden shares.
  hidden_share: F64,
  // These are in the order that they were given.
  boxes: List<PlacedItem>,
}

// Only a legend has contents.
pub data PlacedItem { placement: Placement, contents: Contents? = none }
