// Inputs for tests. The random ones are small, so that things often only just touch.

import random { Rng }
import ./geometry { Coordinate, Point, Rect }
import ./mark { Importance, Mark }

pub fn rect(left: Coordinate, top: Coordinate, right: Coordinate, bottom: Coordinate) -> Rect {
  Rect { left, top, right, bottom }
}

pub fn random_point(edit rng: Rng) -> Point { Point(rng.between(-10, 50), rng.between(-10, 50)) }

pub fn random_point_near(edit rng: Rng, point: Point, reach: Int) -> Point {
  Point(point.x + rng.between(-reach, reach), point.y + rng.between(-reach, reach))
}

pub fn random_box(edit rng: Rng) -> Rect {
  corner = random_point(edit rng)
  Rect.between(corner, random_point_near(edit rng, corner, 12))
}

pub fn random_mark(edit rng: Rng) -> Mark {
  importance: Importance = if rng.chance(0.25) { :essential } else { :weight(u32(rng.below(10))) }
  center = random_point(edit rng)
  reach = rng.between(1, 30)
  points = List.filled_by(rng.below(8), _ => random_point_near(edit rng, center, reach))
  match rng.below(3) {
    0 => Mark.point(center, rng.below(7), importance)
    1 => Mark.line(points, rng.below(5), importance)
    else => Mark.area(points, importance)
  }
}

pub fn random_marks(edit rng: Rng, most: Size) -> List<Mark> {
  List.filled_by(rng.between(0, most), _ => random_mark(edit rng))
}
