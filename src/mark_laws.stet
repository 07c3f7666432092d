// The rules are stated with `Mark.touches`, so they'd hold even if that were wrong. These laws say
// what it means without using its arithmetic.

part of mark

// Whether a spot is part of the drawing, with lines and areas as SVG draws them.
spec fn Shape.has(self, inked: Spot) -> Bool {
  match self {
    :point(center, radius) => inked.is_in_disc(at(center, inked.scale), 2 * radius)
    :line(points, width) => (points.size == 1 and inked.is_on_path(points[0], points[0], width))
      or any index in 1..points.size { inked.is_on_path(points[index - 1], points[index], width) }
    :area(outline) => inked.winding(outline) != 0 or any index in 0..outline.size {
      inked.is_on_path(outline[index], wrapped(outline, index + 1), 0)
    }
  }
}

// A box touches a mark exactly when they have a spot in common, even between whole coordinates.
pub proof fn touching_is_sharing_a_spot(mark: Mark, box: Rect) {
  claim mark.touches(box) == any common: Spot { common.is_in(box) and mark.shape.has(common) }

  strokes = mark.shape.strokes()
  prove every piece in strokes { piece.touches(box) == piece.shares_a_spot(box) } by {
    stroke.touching_is_sharing_a_spot(piece, box)
  }

  prove every common: Spot {
    if common.is_in(box) {
      mark.shape.has(common) == (is_on_any(common, strokes) or mark.shape.fills(common))
    }
  } by {
    is_made_of_strokes(mark.shape, common)
  }

  if mark.shape is :area(outline) and not any_touches(strokes, box) {
    prove every common: Spot {
      if common.is_in(box) {
        common.winding(outline) == total_winding(strokes, box.top_left())
      }
    } by {
      stroke.one_corner_decides(strokes, outline, box, common)
    }

    prove at(box.top_left(), 1).is_in(box)
  }
}

pub proof fn touching_a_part_is_touching(mark: Mark, part: Rect, whole: Rect) {
  claim if whole.contains(part) and mark.touches(part) { mark.touches(whole) }

  touching_is_sharing_a_spot(mark, part)
  touching_is_sharing_a_spot(mark, whole)
}

spec fn is_on_any(inked: Spot, strokes: [Stroke]) -> Bool {
  any piece in strokes { inked.is_on_path(piece.from, piece.to, piece.thickness) }
}

spec fn Shape.fills(self, inked: Spot) -> Bool {
  self is :area(outline) and inked.winding(outline) != 0
}

proof fn is_made_of_strokes(shape: Shape, inked: Spot) {
  require inked.scale > 0
  claim shape.has(inked) == (is_on_any(inked, shape.strokes()) or shape.fills(inked))

  strokes = shape.strokes()
  match shape {
    :point(_, _) => {}
    :line(points, width) => {
      prove every index in 1..points.size {
        strokes[index - 1]
          == Stroke { from: points[index - 1], to: points[index], thickness: width }
      }
    }
    :area(outline) => {
      prove every index in 0..outline.size {
        strokes[index]
          == Stroke { from: outline[index], to: wrapped(outline, index + 1), thickness: 0 }
      }
    }
  }
}

// A box touches a bar exactly when the two rectangles meet.
pub proof fn touching_a_bar_is_meeting_it(mark: Mark, bar: Rect, box: Rect) {
  claim if mark.shape is :area(outline) and outline == bar.corners() {
    mark.touches(box) == bar.meets(box)
  }

  if mark.shape is :area(outline) and outline == bar.corners() {
    edges = mark.shape.strokes()
    [a, b, c, d] = bar.corners()
    (top, right, bottom, left) = (edge(a, b), edge(b, c), edge(c, d), edge(d, a))
    prove edges == [top, right, bottom, left]
    square_edge(top, box)
    square_edge(right, box)
    square_edge(bottom, box)
    square_edge(left, box)
    corner = box.top_left()
    level_edge(top, corner)
    level_edge(bottom, corner)
    prove total_winding(edges, corner) == top.winding(corner) + bottom.winding(corner)
  }
}

spec fn edge(from: Point, to: Point) -> Stroke { Stroke { from, to, thickness: 0 } }

proof fn level_edge(side: Stroke, point: Point) {
  require side.from.y == side.to.y

  spec passing = if side.from.x <= point.x < side.to.x {
    1
  } else if side.to.x <= point.x < side.from.x {
    -1
  } else {
    0
  }

  claim side.winding(point) == if side.from.y < point.y { passing } else { 0 }
}

proof fn square_edge(side: Stroke, box: Rect) {
  require side.thickness == 0, side.from.x == side.to.x or side.from.y == side.to.y
  claim side.touches(box) == Rect.between(side.from, side.to).meets(box)
}

spec fn is_in_disc(spot: Point, center: Point, radius: Int) -> Bool {
  (spot.x - center.x) * (spot.x - center.x) + (spot.y - center.y) * (spot.y - center.y)
    <= radius * radius
}

// For a disc, the shared spot can always be at whole coordinates. `touching_is_sharing_a_spot`
// doesn't say that.
pub proof fn touching_a_point_is_covering_some_of_it(mark: Mark, box: Rect) {
  claim if mark.shape is :point(center, radius) {
    mark.touches(box) == any spot: Point { box.has(spot) and is_in_disc(spot, center, radius) }
  }

  if mark.shape is :point(center, radius) {
    nearest = Point(center.x.clamp(box.left, box.right), center.y.clamp(box.top, box.bottom))
    within_radius(nearest.x - center.x, nearest.y - center.y, radius)
    prove mark.touches(box) == is_in_disc(nearest, center, radius)
  }
}

proof fn within_radius(x: Int, y: Int, radius: Int) {
  claim if radius >= 0 and x * x + y * y <= radius * radius {
    -radius <= x <= radius and -radius <= y <= radius
  }
}

pub proof fn nothing_is_outside_the_bounds(shape: Shape, bounds: Rect, box: Rect) {
  require shape.is_within(bounds)
  claim if shape.meets(box) { bounds.meets(box) }

  if shape is :area(outline) and outline.size > 0 and not bounds.meets(box) {
    stroke.winding_from_outside(shape.strokes(), outline, bounds, box.top_left(), outline.size)
  }
}
