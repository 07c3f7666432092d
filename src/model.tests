// A slow, plain account of what touches what and by how much, which shares no arithmetic with the
// package. It uses floats, and is only exact for coordinates of up to a few hundred.

import math { pi }
import ./geometry { Point, Rect }
import ./mark { Mark }

pub fn touches(mark: Mark, box: Rect) -> Bool {
  match mark.shape {
    :point(center, radius) => squared_gap(center, center, 0.0, box) <= F64(radius * radius)
    :line(points, width) => any i in 0..points.size {
      segment_touches(points[max(i - 1, 0)], points[i], width, box)
    }
    :area(outline) => turn_around_center(outline, box).abs() > pi or any i in 0..outline.size {
      segment_touches(outline[i], outline[(i + 1) % outline.size], 0, box)
    }
  }
}

// The mark after the plot is squeezed into `rest`.
pub fn squeezed(mark: Mark, plot: Rect, rest: Rect) -> Mark {
  match mark.shape {
    :point(center, radius) => Mark.point(moved(center, plot, rest), radius, mark.importance)
    :line(points, width) =>
      Mark.line(points.map(point => moved(point, plot, rest)), width, mark.importance)
    :area(outline) => Mark.area(outline.map(point => moved(point, plot, rest)), mark.importance)
  }
}

fn moved(point: Point, plot: Rect, rest: Rect) -> Point {
  x = F64(rest.right) - F64((plot.right - point.x) * rest.width()) / F64(plot.width())
  y = F64(rest.bottom) - F64((plot.bottom - point.y) * rest.height()) / F64(plot.height())
  Point.nearest((x + 0.5).floor(), (y + 0.5).floor()) else panic("the coordinates are small")
}

// How far someone at the center of the box would turn while watching the outline being drawn.
fn turn_around_center(outline: [Point], box: Rect) -> F64 {
  offsets = outline.map(point => {
    (F64(2 * point.x - box.left - box.right), F64(2 * point.y - box.top - box.bottom))
  })

  var angle = 0.0
  for i, (x, y) in offsets {
    (next_x, next_y) = offsets[(i + 1) % offsets.size]
    if (x, y) == (0.0, 0.0) { return 0.0 }
    angle += (x * next_y - y * next_x).atan2(x * next_x + y * next_y)
  }

  angle
}

// Searches along the segment for its closest approach to the box.
pub fn segment_touches(from: Point, to: Point, thickness: Int, box: Rect) -> Bool {
  var low = 0.0, high = 1.0
  for _ in 0..70 {
    third = (high - low) / 3.0
    if squared_gap(from, to, low + third, box) < squared_gap(from, to, high - third, box) {
      high -= third
    } else {
      low += third
    }
  }

  // With whole coordinates, a miss is by at least a quarter over the segment's squared length.
  squared_gap(from, to, low, box) <= F64(thickness * thickness) / 4.0 + 1e-7
}

fn squared_gap(from: Point, to: Point, part: F64, box: Rect) -> F64 {
  x = F64(from.x) + part * F64(to.x - from.x)
  y = F64(from.y) + part * F64(to.y - from.y)
  gap_x = max(0.0, max(F64(box.left) - x, x - F64(box.right)))
  gap_y = max(0.0, max(F64(box.top) - y, y - F64(box.bottom)))
  gap_x * gap_x + gap_y * gap_y
}

pub fn share_hidden(marks: [Mark], plot: Rect, box: Rect) -> (F64, F64) {
  var total = 0.0, least = 0.0, most = 0.0
  for mark in marks {
    :weight(weight) = mark.importance else continue
    (low, high) = portion_hidden(mark, plot, box)
    if touches(mark, plot) { total += F64(weight) }
    least += low * F64(weight)
    most += high * F64(weight)
  }

  if total == 0.0 { (0.0, 0.0) } else { (least / total, most / total) }
}

// The least and the most that the hidden portion of a mark can be, given how finely it's sampled.
pub fn portion_hidden(mark: Mark, plot: Rect, box: Rect) -> (F64, F64) {
  if not touches(mark, box) { return (0.0, 0.0) }

  (hidden, shown, error) = match mark.shape {
    :point(center, radius) => (
      disc_in(center, radius, box),
      disc_in(center, radius, plot),
      4.0 * F64(radius) / F64(samples),
    )
    :line(points, width) => (
      shown_length(points, plot, box, F64(width) / 2.0),
      shown_length(points, plot, plot, 0.0),
      F64(points.size) / F64(samples),
    )
    :area(outline) => (area_in(outline, box), area_in(outline, plot), 1e-9)
  }

  if shown <= error { return (0.0, 1.0) }
  (min((hidden - error) / (shown + error), 1.0), min((hidden + error) / (shown - error), 1.0))
}

// For each unit of length.
const samples = 100

fn disc_in(center: Point, radius: Int, box: Rect) -> F64 {
  var area = 0.0
  for step in max(box.left - center.x, -radius) * samples
      ..min(box.right - center.x, radius) * samples {
    x = (F64(step) + 0.5) / F64(samples)
    half = (F64(radius * radius) - x * x).sqrt()
    area += max(min(half, F64(box.bottom - center.y)) - max(-half, F64(box.top - center.y)), 0.0)
  }

  area / F64(samples)
}

// The length that's both within the plot and within `reach` of the box.
fn shown_length(points: [Point], plot: Rect, box: Rect, reach: F64) -> F64 {
  var total = 0.0
  for i in 1..points.size {
    (a, b) = (points[i - 1], points[i])
    length = F64(b.x - a.x).hypot(F64(b.y - a.y))
    count = ((b.x - a.x).abs() + (b.y - a.y).abs()) * samples
    for step in 0..count {
      part = (F64(step) + 0.5) / F64(count)
      (x, y) = (F64(a.x) + part * F64(b.x - a.x), F64(a.y) + part * F64(b.y - a.y))
      if is_near(x, y, plot, 0.0) and is_near(x, y, box, reach) { total += length / F64(count) }
    }
  }

  total
}

fn is_near(x: F64, y: F64, box: Rect, reach: F64) -> Bool {
  F64(box.left) - reach <= x <= F64(box.right) + reach
    and F64(box.top) - reach <= y <= F64(box.bottom) + reach
}

// How much of the box an outline fills. Between the heights at which any two lines meet, the filled
// width changes evenly, so its value halfway is its mean.
pub fn area_in(outline: [Point], box: Rect) -> F64 {
  lines = sides(outline) + sides(box.corners())
  var heights = lines.map(line => F64(line.0.y))
  for (a, b) in lines {
    for (c, d) in lines {
      turn = (b.x - a.x) * (d.y - c.y) - (b.y - a.y) * (d.x - c.x)
      reach = (c.x - a.x) * (d.y - c.y) - (c.y - a.y) * (d.x - c.x)
      if turn != 0 {
        heights.push(F64(a.y) + F64((b.y - a.y) * reach) / F64(turn))
      }
    }
  }

  heights.retain(y => F64(box.top) <= y <= F64(box.bottom))
  heights.sort_by(y => y)
  var area = 0.0
  for i in 1..heights.size {
    area += (heights[i] - heights[i - 1])
      * filled_width(outline, box, (heights[i] + heights[i - 1]) / 2.0)
  }

  area
}

fn sides(outline: [Point]) -> List<(Point, Point)> {
  List.filled_by(outline.size, i => (outline[i], outline[(i + 1) % outline.size]))
}

fn filled_width(outline: [Point], box: Rect, y: F64) -> F64 {
  var crossings = List<(F64, Int)>()
  for (a, b) in sides(outline) {
    if (F64(a.y) < y) == (F64(b.y) < y) { continue }
    x = F64(a.x) + F64(b.x - a.x) * (y - F64(a.y)) / F64(b.y - a.y)
    crossings.push((x.clamp(F64(box.left), F64(box.right)), (b.y - a.y).sign()))
  }

  crossings.sort_by(crossing => crossing.0)
  var width = 0.0
  for i in 1..crossings.size {
    if crossings[..i].sum(crossing => crossing.1) != 0 {
      width += crossings[i].0 - crossings[i - 1].0
    }
  }

  width
}
