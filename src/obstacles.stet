// Says exactly whether a box touches any of some marks, without looking at each of them.

import ./bundles { Bundles }
import ./geometry { Point, Rect, max_coordinate }
import ./mark { Mark }
import ./stroke { Stroke }

// `strokes` has those of every mark. Each of `areas` has one area's edges again, to find the boxes
// that are wholly inside it.
pub type Obstacles { strokes: Bundles, areas: List<Bundles> }

pub type Selection = all | essential

pub fn Obstacles.new(marks: [Mark], selection: Selection) -> Obstacles {
  var strokes = List<Stroke>(), areas = List<Bundles>()
  for mark in marks {
    if selection is :essential and not mark.is_essential() { continue }

    own = List.filled_by(mark.shape.stroke_count(), index => mark.shape.stroke(index))
    if mark.shape is :area(_) { areas.push(Bundles(own)) }
    strokes.extend(own)
  }

  strokes.sort_by_int(stroke => z_order(stroke.from))
  Obstacles { strokes: Bundles(strokes), areas }
}

pub fn Obstacles.touches(self, box: Rect) -> Bool {
  @strokes.touches(box) or @areas.any(edges => edges.winding(box.top_left()) != 0)
}

// Interleaves the bits of x and y, so that points which sort together are mostly close together.
fn z_order(point: Point) -> Int {
  spread_bits(point.x + max_coordinate) | (spread_bits(point.y + max_coordinate) << 1)
}

// Puts a 0 before each of a number's 30 bits.
fn spread_bits(number: Int) -> Int {
  require 0 <= number < 1 << 30

  var bits = (number | (number << 16)) & 0x0000_ffff_0000_ffff
  bits = (bits | (bits << 8)) & 0x00ff_00ff_00ff_00ff
  bits = (bits | (bits << 4)) & 0x0f0f_0f0f_0f0f_0f0f
  bits = (bits | (bits << 2)) & 0x0333_3333_3333_3333
  (bits | (bits << 1)) & 0x0555_5555_5555_5555
}
