// Lines several boxes up along a side of the plot, so that they can be placed there as one.

import ./geometry { Extent, Length, Rect }
import ./options { Side }
import ./request { Request }

// There's a slot for each box, in order. `extent` is that of the frame around them all.
pub type Row { pub readonly extent: Extent, pub readonly slots: List<Slot> }
  claim every slot in @slots { slot.fits(@extent) }

// A box's shape, and its offsets from the top left corner of the row's frame.
pub data Slot { shape: Size, extent: Extent, x: Length, y: Length }

pub fn Slot.fits(self, frame: Extent) -> Bool {
  @x + @extent.width <= frame.width and @y + @extent.height <= frame.height
}

pub fn Slot.box_in(self, frame: Rect) -> Rect {
  require @fits(frame.extent())

  frame.part_at(@x, @y, @extent)
}

// Each box has one of its shapes, and is next to the plot. They're in order, and at least the gap
// apart. A box by itself fills the frame.
pub spec fn Row.is_for(self, requests: [Request], side: Side, gap: Length) -> Bool {
  are_lined_up(@slots, requests, side, side.depth_of(@extent), gap)
    and if @slots.size == 1 { @slots[0].extent == @extent }
}

spec fn are_lined_up(slots: [Slot], requests: [Request], side: Side, depth: Int, gap: Int) -> Bool {
  slots.size == requests.size
    and (every at, slot in slots {
      requests[at].extents.get(slot.shape) == slot.extent and slot.is_next_to_plot(side, depth)
    })
    and every later in 0..slots.size {
      every earlier in 0..later { slots[earlier].end(side) + gap <= slots[later].start(side) }
    }
}

spec fn Slot.is_next_to_plot(self, side: Side, depth: Int) -> Bool {
  match side {
    :left => @x + @extent.width == depth
    :top => @y + @extent.height == depth
    :right => @x == 0
    :bottom => @y == 0
  }
}

spec fn Slot.start(self, side: Side) -> Int {
  if side.is_upright() { @y } else { @x }
}

spec fn Slot.end(self, side: Side) -> Int { @start(side) + side.length_of(@extent) }

// The rows to try on a side. Each shape of each box gives one, unless another box has no shape
// that's as thin. They're in the order of those boxes, and then of their shapes.
pub fn rows(requests: [Request], side: Side, gap: Length) -> List<Row> {
  claim every row in result { row.is_for(requests, side, gap) }
  claim if requests.size == 1 {
    every extent in requests[0].extents {
      any row in result { row.extent == extent }
    }
  }

  var found = List<Row>()
  for leader, request in requests {
    for shape in 0..request.extents.size {
      if led_by(leader, shape, requests, side, gap) is some(row) { found.push(row) }
    }
  }

  found
}

// The row whose thickness is set by one shape of one box. Returns none if another box can't be that
// thin, or if the row would be longer than any plot.
fn led_by(leader: Size, its_shape: Size, requests: [Request], side: Side, gap: Length) -> Row? {
  require leader < requests.size, its_shape < requests[leader].extents.size
  claim if result is some(row) { row.is_for(requests, side, gap) }
  claim if requests.size == 1 { result?.extent == requests[0].extents[its_shape] }

  depth = side.depth_of(requests[leader].extents[its_shape])
  var slots = List<Slot>(), end: Length = 0
  for index, request in requests {
    invariant are_lined_up(slots, requests[..index], side, depth, gap)
    invariant every slot in slots {
      slot.end(side) <= end and side.depth_of(slot.extent) <= depth
    }

    shape = if index == leader { its_shape } else { try shortest(request.extents, side, depth) }
    extent = request.extents[shape]
    start = if index == 0 { 0 } else { try Length.of(end + gap) }
    end = try Length.of(start + side.length_of(extent))

    // A thinner box stays next to the plot.
    slots.push(match side {
      :left => Slot { shape, extent, x: depth - extent.width, y: start }
      :top => Slot { shape, extent, x: start, y: depth - extent.height }
      :right => Slot { shape, extent, x: 0, y: start }
      :bottom => Slot { shape, extent, x: start, y: 0 }
    })
  }

  Row { extent: if side.is_upright() { Extent(depth, end) } else { Extent(end, depth) }, slots }
}

// The shortest shape along the side that's no thicker than `depth`, and the earlier in a tie.
fn shortest(extents: [Extent], side: Side, depth: Length) -> Size? {
  best = try extents.find_min_by(extent => (side.depth_of(extent) > depth, side.length_of(extent)))
  if side.depth_of(extents[best]) <= depth { best } else { none }
}
