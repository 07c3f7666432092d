// Inputs and helpers that the tests share.

import random { Rng }
import ./geometry { Coordinate, Extent, Length, Point, Rect }
import ./layout { Legend }
import ./mark { Importance, Mark }
import ./options { Options, Outside, Position, Side }
import ./placement { Arrangement }
import ./request { Request }

pub fn rect(left: Coordinate, top: Coordinate, right: Coordinate, bottom: Coordinate) -> Rect {
  Rect { left, top, right, bottom }
}

// The plot that most worked examples use.
pub const chart: Rect = rect(0, 0, 640, 400)

// It fills the chart, so that no position inside is clear.
pub const filling: Mark = Mark.rect(chart, :weight(1000))

// The legend that goes with the chart. Its shapes are 112 by 80, 224 by 44 and 448 by 26.
pub const chart_legend: Legend = Legend { entries: List.filled(4, Extent(100, 14)) }

pub fn boxes(arranged: Arrangement) -> List<Rect> { arranged.boxes.map(each => each.placement.box) }

// The plot for the random inputs below. They're small, so that things often only just touch.
pub const small: Rect = rect(0, 0, 40, 40)

pub fn random_point(edit rng: Rng) -> Point { Point(rng.between(-10, 50), rng.between(-10, 50)) }

pub fn random_point_near(edit rng: Rng, point: Point, reach: Int) -> Point {
  Point(point.x + rng.between(-reach, reach), point.y + rng.between(-reach, reach))
}

pub fn random_box(edit rng: Rng) -> Rect {
  corner = random_point(edit rng)
  Rect.between(corner, random_point_near(edit rng, corner, 12))
}

pub fn random_mark(edit rng: Rng) -> Mark {
  importance: Importance = if rng.chance(0.25) { :essential } else { :weight(u32(rng.below(10))) }
  center = random_point(edit rng)
  reach = rng.between(1, 30)
  points = List.filled_by(rng.below(8), _ => random_point_near(edit rng, center, reach))
  match rng.below(3) {
    0 => Mark.point(center, rng.below(7), importance)
    1 => Mark.line(points, rng.below(5), importance)
    else => Mark.area(points, importance)
  }
}

pub fn random_marks(edit rng: Rng, most: Size) -> List<Mark> {
  List.filled_by(rng.between(0, most), _ => random_mark(edit rng))
}

// Adds lines of weight 0 across the small plot, anywhere in the list.
pub fn add_random_grid(edit rng: Rng, edit marks: List<Mark>) {
  for _ in 0..rng.below(12) {
    at = rng.between(0, small.right)
    ends = if rng.chance(0.5) {
      [Point(at, 0), Point(at, small.bottom)]
    } else {
      [Point(0, at), Point(small.right, at)]
    }

    marks.insert(rng.between(0, marks.size), Mark.line(ends, 1, :weight(0)))
  }
}

pub fn random_options(edit rng: Rng) -> Options {
  Options {
    tolerance: [0.0, 0.02, 0.2, 1.0][rng.below(4)],
    gap: rng.below(5),
    steps: rng.between(1, 4),
    outside: List.filled_by(rng.below(3), _ => {
      Outside { side: Side.all[rng.below(4)], axis: rng.below(5), spare: rng.below(20) }
    }),
    previous: random_position(edit rng),
    max_margin: [0.0, 0.25, 0.5, 1.0][rng.below(4)],
  }
}

pub fn random_request(edit rng: Rng, limit: Length) -> Request {
  Request {
    extents: List.filled_by(rng.between(1, 3), _ => Extent(rng.below(limit), rng.below(limit))),
    previous: random_position(edit rng),
  }
}

fn random_position(edit rng: Rng) -> Position? {
  match rng.below(3) {
    0 => none
    1 => :inside(random_box(edit rng))
    else => :outside(Side.all[rng.below(4)])
  }
}
