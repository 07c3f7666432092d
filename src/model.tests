// A slow, plain account of what touches what, which shares no arithmetic with the package. It uses
// floats, and is only exact for coordinates of up to a few hundred.

import ./geometry { Point, Rect }

// Searches along the segment for its closest approach to the box.
pub fn segment_touches(from: Point, to: Point, thickness: Int, box: Rect) -> Bool {
  var low = 0.0, high = 1.0
  for _ in 0..70 {
    third = (high - low) / 3.0
    if squared_gap(from, to, low + third, box) < squared_gap(from, to, high - third, box) {
      high -= third
    } else {
      low += third
    }
  }

  // With whole coordinates, a miss is by at least a quarter over the segment's squared length.
  squared_gap(from, to, low, box) <= F64(thickness * thickness) / 4.0 + 1e-7
}

fn squared_gap(from: Point, to: Point, part: F64, box: Rect) -> F64 {
  x = F64(from.x) + part * F64(to.x - from.x)
  y = F64(from.y) + part * F64(to.y - from.y)
  gap_x = max(0.0, max(F64(box.left) - x, x - F64(box.right)))
  gap_y = max(0.0, max(F64(box.top) - y, y - F64(box.bottom)))
  gap_x * gap_x + gap_y * gap_y
}
