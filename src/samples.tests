// Inputs for tests. The random ones are small, so that things often only just touch.

import random { Rng }
import ./geometry { Coordinate, Point, Rect }

pub fn rect(left: Coordinate, top: Coordinate, right: Coordinate, bottom: Coordinate) -> Rect {
  Rect { left, top, right, bottom }
}

pub fn random_point(edit rng: Rng) -> Point { Point(rng.between(-10, 50), rng.between(-10, 50)) }

pub fn random_point_near(edit rng: Rng, point: Point, reach: Int) -> Point {
  Point(point.x + rng.between(-reach, reach), point.y + rng.between(-reach, reach))
}

pub fn random_box(edit rng: Rng) -> Rect {
  corner = random_point(edit rng)
  Rect.between(corner, random_point_near(edit rng, corner, 12))
}
