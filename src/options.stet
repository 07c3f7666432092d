// What a caller can choose about the search.

import ./geometry { Length, max_coordinate }

// There can't be more steps across a plot than it has units.
pub type Steps = Int where 1 <= it <= 2 * max_coordinate
pub type Share = F64 where 0.0 <= it <= 1.0

pub data Options {
  // The most of the plot's weight that the legend may hide.
  tolerance: Share = 0.02,
  // The space between the legend and the plot's edge.
  gap: Length = 8,
  // Each shape is moved across the plot, and down it, in this many steps. 1 tests just the corners.
  steps: Steps = 64,
}
