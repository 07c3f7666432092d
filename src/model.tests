// A slow, plain account of what touches what, which shares no arithmetic with the package. It uses
// floats, and is only exact for coordinates of up to a few hundred.

import math { pi }
import ./geometry { Point, Rect }
import ./mark { Mark }

pub fn touches(mark: Mark, box: Rect) -> Bool {
  match mark.shape {
    :point(center, radius) => squared_gap(center, center, 0.0, box) <= F64(radius * radius)
    :line(points, width) => any i in 0..points.size {
      segment_touches(points[max(i - 1, 0)], points[i], width, box)
    }
    :area(outline) => turn_around_center(outline, box).abs() > pi or any i in 0..outline.size {
      segment_touches(outline[i], outline[(i + 1) % outline.size], 0, box)
    }
  }
}

// How far someone at the center of the box would turn while watching the outline being drawn.
fn turn_around_center(outline: [Point], box: Rect) -> F64 {
  offsets = outline.map(point => {
    (F64(2 * point.x - box.left - box.right), F64(2 * point.y - box.top - box.bottom))
  })

  var angle = 0.0
  for i, (x, y) in offsets {
    (next_x, next_y) = offsets[(i + 1) % offsets.size]
    if (x, y) == (0.0, 0.0) { return 0.0 }
    angle += (x * next_y - y * next_x).atan2(x * next_x + y * next_y)
  }

  angle
}

// Searches along the segment for its closest approach to the box.
pub fn segment_touches(from: Point, to: Point, thickness: Int, box: Rect) -> Bool {
  var low = 0.0, high = 1.0
  for _ in 0..70 {
    third = (high - low) / 3.0
    if squared_gap(from, to, low + third, box) < squared_gap(from, to, high - third, box) {
      high -= third
    } else {
      low += third
    }
  }

  // With whole coordinates, a miss is by at least a quarter over the segment's squared length.
  squared_gap(from, to, low, box) <= F64(thickness * thickness) / 4.0 + 1e-7
}

fn squared_gap(from: Point, to: Point, part: F64, box: Rect) -> F64 {
  x = F64(from.x) + part * F64(to.x - from.x)
  y = F64(from.y) + part * F64(to.y - from.y)
  gap_x = max(0.0, max(F64(box.left) - x, x - F64(box.right)))
  gap_y = max(0.0, max(F64(box.top) - y, y - F64(box.bottom)))
  gap_x * gap_x + gap_y * gap_y
}
