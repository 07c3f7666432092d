// What a caller can choose about the search.

import ./geometry { Extent, Length, Rect, max_coordinate }

// There can't be more steps across a plot than it has units.
pub type Steps = Int where 1 <= it <= 2 * max_coordinate
pub type Weighings = Int where it >= 1
pub type Share = F64 where 0.0 <= it <= 1.0
pub type Side = left | top | right | bottom

internal fn Side.is_upright(self) -> Bool { self is :left | :right }

// An extent's size away from the side.
internal fn Side.depth_of(self, extent: Extent) -> Length {
  if @is_upright() { extent.width } else { extent.height }
}

// An extent's size along the side.
internal fn Side.length_of(self, extent: Extent) -> Length {
  if @is_upright() { extent.height } else { extent.width }
}

// A side of the plot that the legend may move out to.
pub data Outside {
  side: Side,
  // The thickness of any axis, labels or title on that side. The legend goes beyond them.
  axis: Length = 0,
  // Free space past those, which is used before the plot gives up any.
  spare: Length = 0,
}

// Where a legend is: at a box inside the plot, or out on one side of it.
pub type Position = inside(Rect) | outside(Side)

pub data Options {
  // The most of the plot's weight that the legend may hide.
  tolerance: Share = 0.02,
  // The space between the legend and the plot's edge.
  gap: Length = 8,
  // Each shape is moved across the plot, and down it, in this many steps. 1 tests just the corners.
  // A legend outside slides along its side in as many, if an essential mark is in the way.
  steps: Steps = 64,
  // Where the legend may go if nothing inside is clear enough. These sides seldom have an axis.
  outside: List<Outside> = [Outside { side: :right }, Outside { side: :top }],
  // Where the legend was last time, or where someone dragged it. It tends to stay there.
  previous: Position? = none,
  // If nothing is clear, this many of the map's best positions are weighed, as well as those in a
  // corner of the plot or of the previous box. Each takes a pass over the marks.
  weighings: Weighings = 100,
  // Whether the caller cuts every mark off at the plot's frame, so that none shows beside it.
  is_clipped: Bool = false,
  // The most of its width that the plot gives up to a legend on the left or right, or of its height
  // to one above or below.
  max_margin: Share = 0.5,
}

// The options that are the same for every box. The search is only given these, so the one place
// where it can find a previous position is the box's own Request.
pub data SharedOptions {
  tolerance: Share,
  gap: Length,
  steps: Steps,
  outside: List<Outside>,
  weighings: Weighings,
  is_clipped: Bool,
  max_margin: Share,
}

pub fn SharedOptions.new(options: Options) -> SharedOptions {
  // Only `previous` is left out. If an option is added and isn't passed on, this fails.
  claim identical(options, Options {
    tolerance: result.tolerance,
    gap: result.gap,
    steps: result.steps,
    outside: result.outside,
    previous: options.previous,
    weighings: result.weighings,
    is_clipped: result.is_clipped,
    max_margin: result.max_margin,
  })

  SharedOptions {
    tolerance: options.tolerance,
    gap: options.gap,
    steps: options.steps,
    outside: options.outside,
    weighings: options.weighings,
    is_clipped: options.is_clipped,
    max_margin: options.max_margin,
  }
}

// The space between two boxes, or between the plot and a box outside. With none, they would touch.
internal fn SharedOptions.spacing(self) -> Length { max(@gap, 1) }
