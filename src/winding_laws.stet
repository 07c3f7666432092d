// Proves that one corner decides whether an area encloses a box that touches none of its edges.
//
// The code counts the edges above the box's top left corner, and the claim counts those to the left
// of a spot in the box. The two rays fence off a quarter of the plane, and an outline has to leave
// that as often as it enters.

part of stroke

pub proof fn one_corner_decides(edges: [Stroke], outline: [Point], box: Rect, inner: Spot) {
  require inner.is_in(box), not any_touches(edges, box), joins(edges, outline)
  claim inner.winding(outline) == total_winding(edges, box.top_left())

  if edges.size > 0 { first_edges(edges, outline, box, inner, edges.size) }
}

pub spec fn joins(edges: [Stroke], outline: [Point]) -> Bool {
  edges.size == outline.size and every index, edge in edges {
    edge.from == outline[index] and edge.to == wrapped(outline, index + 1)
  }
}

proof fn first_edges(edges: [Stroke], outline: [Point], box: Rect, inner: Spot, count: Int) {
  require inner.is_in(box), not any_touches(edges, box), joins(edges, outline)
  require 0 <= count <= edges.size, edges.size > 0
  decreases count
  claim inner.first_crossings(outline, count) - total_winding(edges[..count], box.top_left())
    == fenced(wrapped(outline, count), box, inner) - fenced(outline[0], box, inner)

  if count > 0 {
    first_edges(edges, outline, box, inner, count - 1)
    one_edge(edges[count - 1], box, inner)
  }
}

// 1 for a point in that quarter of the plane, and 0 for any other.
spec fn fenced(point: Point, box: Rect, inner: Spot) -> Int {
  opaque
  if point.x <= box.left and point.y * inner.scale <= inner.y { 1 } else { 0 }
}

proof fn one_edge(edge: Stroke, box: Rect, inner: Spot) {
  require inner.is_in(box), not edge.touches(box)
  claim inner.crossing(edge.from, edge.to) - edge.winding(box.top_left())
    == fenced(edge.to, box, inner) - fenced(edge.from, box, inner)

  (a, b, scale) = (edge.from, edge.to, inner.scale)

  // The rays meet here, and each can start here without changing its count.
  meeting = Spot { ..inner, x: box.left * scale }
  corner = at(box.top_left(), scale)
  same_side(edge, box, inner)
  same_side(edge, box, meeting)
  side_of_a_point(edge, box.top_left(), scale)
  side_is_plain(a, b, inner)
  side_is_plain(a, b, meeting)
  side_is_plain(a, b, corner)
  scaling_keeps_places(a, box, scale)
  scaling_keeps_places(b, box, scale)
  prove inner.crossing(a, b) == meeting.crossing(a, b)
}

// All of a box is on one side of an edge that misses it, if it meets the edge's bounds.
proof fn same_side(edge: Stroke, box: Rect, inner: Spot) {
  require inner.is_in(box), not edge.crosses(box)

  spec side = inner.side_of(edge.from, edge.to)
  spec across = edge.across(box.top_left())
  claim if Rect.between(edge.from, edge.to).meets(box) {
    (side > 0 and across > 0) or (side < 0 and across < 0)
  }

  (a, b, scale) = (edge.from, edge.to, inner.scale)
  (dx, dy) = (b.x - a.x, b.y - a.y)
  (x, other_x) = if dy >= 0 { (box.left, box.right) } else { (box.right, box.left) }
  (y, other_y) = if dx >= 0 { (box.bottom, box.top) } else { (box.top, box.bottom) }
  farther_across(a, b, inner, at(Point(x, y), scale))
  farther_across(a, b, at(Point(other_x, other_y), scale), inner)
  side_of_a_point(edge, Point(x, y), scale)
  side_of_a_point(edge, Point(other_x, other_y), scale)
}

proof fn farther_across(a: Point, b: Point, near: Spot, far: Spot) {
  require near.scale == far.scale
  require if b.x >= a.x { near.y <= far.y } else { near.y >= far.y }
  require if b.y >= a.y { near.x >= far.x } else { near.x <= far.x }
  claim near.side_of(a, b) <= far.side_of(a, b)
}

proof fn side_of_a_point(edge: Stroke, point: Point, scale: Int) {
  require scale > 0

  spec side = at(point, scale).side_of(edge.from, edge.to)
  claim (side > 0) == (edge.across(point) > 0) and (side < 0) == (edge.across(point) < 0)
}

// The side is plain to see, unless the spot is within the edge's bounds or diagonally past an end.
proof fn side_is_plain(a: Point, b: Point, viewer: Spot) {
  require viewer.scale > 0

  spec from = offset(viewer, a)
  spec to = offset(viewer, b)
  claim fits_the_turn(viewer.side_of(a, b), from, to)
  claim fits_the_turn(-viewer.side_of(a, b), to, from)

  // From the edge's right, it's seen to go clockwise.
  clockwise_is_positive(from, to, viewer.side_of(a, b))

  // Walking the edge backward swaps its sides.
  clockwise_is_positive(to, from, -viewer.side_of(a, b))
}

spec fn offset(viewer: Spot, point: Point) -> Spot {
  Spot {
    x: point.x * viewer.scale - viewer.x,
    y: point.y * viewer.scale - viewer.y,
    scale: viewer.scale,
  }
}

spec fn fits_the_turn(side: Int, from: Spot, to: Spot) -> Bool {
  (if turns_clockwise(from, to, 0) { side >= 0 }) and (if turns_clockwise(from, to, 1) { side > 0 })
}

// The edge passes at least this far from the origin on one side, such as above it while going
// right.
spec fn turns_clockwise(from: Spot, to: Spot, clearance: Int) -> Bool {
  (max(from.y, to.y) <= -clearance and passes_zero(from.x, to.x))
    or (min(from.x, to.x) >= clearance and passes_zero(from.y, to.y))
    or (min(from.y, to.y) >= clearance and passes_zero(to.x, from.x))
    or (max(from.x, to.x) <= -clearance and passes_zero(to.y, from.y))
}

spec fn passes_zero(low: Int, high: Int) -> Bool { low <= 0 <= high and low < high }

proof fn clockwise_is_positive(from: Spot, to: Spot, side: Int) {
  require from.scale > 0, side * from.scale == from.x * to.y - from.y * to.x
  claim fits_the_turn(side, from, to)
}

proof fn scaling_keeps_places(point: Point, box: Rect, scale: Int) {
  require scale > 0
  claim (point.x <= box.left) == (point.x * scale <= box.left * scale)
  claim (point.x < box.left) == (point.x * scale < box.left * scale)
  claim (point.y < box.top) == (point.y * scale < box.top * scale)
  claim (point.x > box.right) == (point.x * scale > box.right * scale)
  claim (point.y > box.bottom) == (point.y * scale > box.bottom * scale)
}

// Seen from below its bounds, an outline goes right as often as left. From elsewhere it's not seen.
pub proof fn winding_from_outside(
  edges: [Stroke],
  outline: [Point],
  bounds: Rect,
  point: Point,
  count: Int,
) {
  require joins(edges, outline), every edge in edges { bounds.contains(edge.bounds()) }
  require not bounds.has(point), 0 <= count <= edges.size, edges.size > 0
  decreases count
  claim total_winding(edges[..count], point)
    == passed(wrapped(outline, count), bounds, point) - passed(outline[0], bounds, point)

  if count > 0 {
    winding_from_outside(edges, outline, bounds, point, count - 1)
    edge_from_outside(edges[count - 1], bounds, point)
  }
}

spec fn passed(corner: Point, bounds: Rect, point: Point) -> Int {
  if point.y > bounds.bottom and corner.x > point.x { 1 } else { 0 }
}

proof fn edge_from_outside(edge: Stroke, bounds: Rect, point: Point) {
  require bounds.has(edge.from), bounds.has(edge.to), not bounds.has(point)
  claim edge.winding(point) == passed(edge.to, bounds, point) - passed(edge.from, bounds, point)
}
