// Measures how much of a filled area is in a rectangle, by cutting it into upright strips.
//
// Where no edge ends or crosses another within a strip, the strip is a stack of trapezoids, and is
// measured exactly. Elsewhere some of it is in doubt, and that counts as hidden but not as shown.

import ./geometry { Rect, max_coordinate }
import ./stroke { Stroke }

// An area has at least this many strips, so that little is in doubt where two edges cross.
const least_strips = 64

// Rounding can put two edges that lie on one line nearly this far apart.
const least_depth = 2e-6

// `gaps` are the parts of the strips that are surely empty, from left to right.
pub type Region { frame: Rect, gaps: List<Trapezoid>, pub readonly least_area: F64 }

data Strip { left: F64, right: F64 }

// A straight line across a strip, given by its y at each side.
data Slant { left: F64, right: F64 }

data Trapezoid { strip: Strip, top: Slant, bottom: Slant }

// What's in one strip of an edge lies between these lines. Below it, `turn` is added to the
// winding.
data Piece { top: Slant, bottom: Slant, turn: Turn }

type Turn = Int where -1 <= it <= 1

// The part of the area with these edges that's within `frame`.
pub fn Region.new(edges: [Stroke], frame: Rect) -> Region {
  strips = cut(edges, frame)
  var stacks = List.filled(strips.size, List<Piece>())
  for edge in edges {
    (start, end) = strips_crossed(strips, edge)
    for at in start..end { stacks[at].push(piece_in(strips[at], edge)) }
  }

  var region = Region { frame, gaps: [], least_area: 0.0 }
  for at, stack in take stacks { region.add_strip(strips[at], stack) }
  region
}

// No less than the area that's under the box.
pub fn Region.most_under(self, box: Rect) -> F64 {
  common = @frame.overlap(box) else return 0.0
  var area = F64(common.area())
  for gap in @gaps[@gaps.partition_point(each => each.strip.right <= F64(common.left))..] {
    if gap.strip.left >= F64(common.right) { break }
    area -= gap.least_under(common)
  }

  area
}

// Cuts at every corner. A long outline that keeps doubling back would have too many pieces, so it's
// only cut at some.
fn cut(edges: [Stroke], frame: Rect) -> List<Strip> {
  var corners = edges.map(edge => Int(edge.from.x))
  corners.retain(x => frame.left < x < frame.right)
  corners.sort_by_int(x => x)
  corners.dedup()

  most_pieces = 4 * edges.size + 100_000
  loop {
    decreases corners.size

    strips = strips_between(corners, frame)
    if corners.is_empty() or piece_count(strips, edges) <= most_pieces { return strips }
    corners = List.filled_by(corners.size / 2, index => corners[2 * index + 1])
  }
}

fn strips_between(corners: [Int], frame: Rect) -> List<Strip> {
  step = F64(frame.width()) / F64(least_strips)
  var cuts = corners.map(x => F64(x))
  for index in 0..=least_strips { cuts.push(F64(frame.left) + F64(index) * step) }
  cuts.sort_by(x => x)

  var strips = List<Strip>()
  for at in 1..cuts.size {
    if cuts[at - 1] < cuts[at] { strips.push(Strip { left: cuts[at - 1], right: cuts[at] }) }
  }

  strips
}

fn piece_count(strips: [Strip], edges: [Stroke]) -> i128 {
  var count: i128 = 0
  for edge in edges {
    (start, end) = strips_crossed(strips, edge)
    count += end - start
  }

  count
}

// An upright edge that lies along a cut is in neither strip.
fn strips_crossed(strips: [Strip], edge: Stroke) -> (Size, Size) {
  bounds = Rect.between(edge.from, edge.to)
  (
    strips.partition_point(strip => strip.right <= F64(bounds.left)),
    strips.partition_point(strip => strip.left < F64(bounds.right)),
  )
}

fn piece_in(strip: Strip, edge: Stroke) -> Piece {
  bounds = Rect.between(edge.from, edge.to)
  if bounds.width() == 0 {
    return Piece { top: level(F64(bounds.top)), bottom: level(F64(bounds.bottom)), turn: 0 }
  }

  (left, right) = (max(strip.left, F64(bounds.left)), min(strip.right, F64(bounds.right)))
  ends = Slant { left: height_at(edge, left), right: height_at(edge, right) }

  // The winding is counted down the strip's left side.
  turn: Turn = if left > strip.left { 0 } else if edge.from.x < edge.to.x { 1 } else { -1 }
  if left == strip.left and right == strip.right { return Piece { top: ends, bottom: ends, turn } }
  Piece { top: level(min(ends.left, ends.right)), bottom: level(max(ends.left, ends.right)), turn }
}

fn height_at(edge: Stroke, x: F64) -> F64 {
  (from, to) = (edge.from, edge.to)
  F64(from.y) + F64(to.y - from.y) * (x - F64(from.x)) / F64(to.x - from.x)
}

// The winding is known wherever a spot is below the first few pieces and above all the others.
fn Region.add_strip(edit self, strip: Strip, take pieces: List<Piece>) {
  pieces.sort_by(piece => piece.top.left + piece.top.right)

  // Raises each piece's top until no later piece is above it.
  floor = level(F64(max_coordinate))
  var highest = floor
  for at in reverse 0..pieces.size {
    highest = higher(highest, pieces[at].top)
    pieces[at].top = highest
  }

  var lowest = level(F64(-max_coordinate)), winding = 0
  for piece in pieces {
    @add_trapezoid(Trapezoid { strip, top: lowest, bottom: piece.top }, winding)
    lowest = lower(lowest, piece.bottom)
    winding += piece.turn
  }

  @add_trapezoid(Trapezoid { strip, top: lowest, bottom: floor }, winding)
}

fn Region.add_trapezoid(edit self, trapezoid: Trapezoid, winding: Int) {
  if trapezoid.bottom.left <= trapezoid.top.left and trapezoid.bottom.right <= trapezoid.top.right {
    return
  }

  if winding == 0 {
    @gaps.push(trapezoid)
  } else {
    area = trapezoid.least_under(@frame)
    if area > least_depth * (trapezoid.strip.right - trapezoid.strip.left) { @least_area += area }
  }
}

fn level(y: F64) -> Slant { Slant { left: y, right: y } }

fn higher(a: Slant, b: Slant) -> Slant {
  Slant { left: min(a.left, b.left), right: min(a.right, b.right) }
}

fn lower(a: Slant, b: Slant) -> Slant {
  Slant { left: max(a.left, b.left), right: max(a.right, b.right) }
}

// This is exact, unless the top and the bottom cross.
fn Trapezoid.least_under(self, box: Rect) -> F64 {
  part = Strip { left: max(@strip.left, F64(box.left)), right: min(@strip.right, F64(box.right)) }
  if part.right <= part.left { return 0.0 }

  depth = @bottom.within(@strip, part).mean_depth(box) - @top.within(@strip, part).mean_depth(box)
  max(depth, 0.0) * (part.right - part.left)
}

// The same line, across just a part of its strip.
fn Slant.within(self, strip: Strip, part: Strip) -> Slant {
  slope = (@right - @left) / (strip.right - strip.left)
  Slant {
    left: @left + slope * (part.left - strip.left),
    right: @right + slope * (part.right - strip.right),
  }
}

// How much of the box's height is above the line, on average.
fn Slant.mean_depth(self, box: Rect) -> F64 {
  height = F64(box.height())
  (start, end) = (min(@left, @right) - F64(box.top), max(@left, @right) - F64(box.top))
  if end <= 0.0 { return 0.0 }
  if start >= height { return height }
  if start == end { return start }

  (enters, leaves) = (max(start, 0.0), min(end, height))
  ((leaves - enters) * (enters + leaves) / 2.0 + (end - leaves) * height) / (end - start)
}
