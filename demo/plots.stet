// Made-up plots, each of which calls for a different place or shape.

import legend { Mark, Point, Rect }
import random

pub const frame: Rect = Rect { left: 0, top: 0, right: 400, bottom: 300 }

pub fn all() -> List<List<Mark>> { [growth(), valley(), bars(), waves(), scatter(), stacked()] }

// Three boxes are all clear in the first, share the tolerance in the second, and overflow the
// third.
pub fn for_several() -> List<List<Mark>> { [growth(), scatter(), stacked()] }

// These leave a corner free.
fn growth() -> List<Mark> {
  List.filled_by(4, i => {
    Mark.line(curve(x => 0.05 + x.powi(2) * (0.9 - 0.2 * F64(i))), 2, :weight(1))
  })
}

// This fills every corner.
fn valley() -> List<Mark> {
  [Mark.area(filled(curve(x => 0.2 + 3.0 * (x - 0.5).powi(2))), :weight(1))]
}

// These leave room for two columns.
fn bars() -> List<Mark> {
  tops = [20, 35, 15, 50, 80, 95, 85, 110]
  List.filled_by(tops.size, i => {
    Mark.rect(Rect { left: 50 * i + 6, top: tops[i], right: 50 * i + 44, bottom: 300 }, :weight(1))
  })
}

// These leave room for one row.
fn waves() -> List<Mark> {
  List.filled_by(
    4,
    i => Mark.line(curve(x => 0.58 + 0.38 * (16.0 * x + F64(i)).sin()), 2, :weight(1)),
  )
}

// Nowhere is clear, and the trend line mustn't be covered.
fn scatter() -> List<Mark> {
  var rng = random.new(7)
  dots = List.filled_by(300, i => {
    x = rng.below(400)
    y = if i % 2 == 0 { 270 - x * 3 / 5 + rng.between(-30, 30) } else { rng.below(300) }
    Mark.point(Point(x, y), 3, :weight(1))
  })

  dots + [Mark.line(curve(x => 0.1 + 0.8 * x), 3, :essential)]
}

// These fill the whole plot.
fn stacked() -> List<Mark> {
  List.filled_by(4, i => {
    depth = F64(i)
    Mark.area(
      filled(curve(x => 1.0 - depth * (0.25 + 0.04 * (7.0 * x + depth).sin()))),
      :weight(4 - u32(i)),
    )
  })
}

// Plots a function from 0..1 to 0..1 across the frame.
fn curve(height: fn(F64) -> F64) -> List<Point> {
  List.filled_by(81, step => {
    x = F64(step) / 80.0
    Point.nearest(400.0 * x, 300.0 * (1.0 - height(x))) else panic("every curve is near the frame")
  })
}

fn filled(top: [Point]) -> List<Point> { top + [Point(400, 300), Point(0, 300)] }
