// The positions inside a plot that are tested, and which of them are preferred.

import ./geometry { Extent, Rect }
import ./options { Options }

// `shape` is a position in the list of extents.
pub data Candidate { shape: Size, box: Rect }

// What a position hides is multiplied by its factor, so a preferred one may hide a little more.
pub table Standing | factor: F64 {
  unmoved          | 0.7
  resized          | 0.8
  corner           | 0.9
  elsewhere        | 1.0
}

// Every position of every shape that fits, with the most preferred first.
pub fn ranked(plot: Rect, extents: [Extent], options: Options) -> List<Candidate> {
  claim every candidate in result {
    plot.contains(candidate.box) and extents.get(candidate.shape) == candidate.box.extent()
  }

  gap = options.gap
  var found = List<Candidate>()
  for shape, extent in extents {
    var lefts = stops(plot.left + gap, plot.right - gap - extent.width, options.steps)
    var tops = stops(plot.top + gap, plot.bottom - gap - extent.height, options.steps)
    if options.previous is some(:inside(previous)) {
      add_stops(edit lefts, [previous.left, previous.right - extent.width])
      add_stops(edit tops, [previous.top, previous.bottom - extent.height])
    }

    // Ties keep this order: the earlier shape, then the higher box, then the one on the right.
    for top in tops {
      for left in reverse lefts {
        box = Rect { left, top, right: left + extent.width, bottom: top + extent.height }
        found.push(Candidate { shape, box })
      }
    }
  }

  found.sort_by_int(candidate => rank(candidate.box, plot, options))
  found
}

// Evenly spaced numbers that include both ends. There are none if the ends are the wrong way round.
fn stops(first: Int, last: Int, steps: Int) -> List<Int> {
  require steps >= 1
  claim every stop in result { first <= stop <= last }

  if last < first { return [] }

  count = min(steps, last - first)
  List.filled_by(count, step => first + (last - first) * step / count) + [last]
}

// Adds those that are between the first stop and the last.
fn add_stops(edit known: List<Int>, extra: [Int; 2]) {
  claim every stop in known {
    (any low in old known { low <= stop }) and (any high in old known { stop <= high })
  }

  for stop in extra {
    at = known.partition_point(other => other < stop)
    if 0 < at < known.size and known[at - 1] < stop < known[at] { known.insert(at, stop) }
  }
}

// Lower is better. Moving an edge costs more than it can gain by nearing a corner, so the previous
// box always comes first.
fn rank(box: Rect, plot: Rect, options: Options) -> Int {
  moved = if options.previous is some(:inside(previous)) { movement(previous, box) } else { 0 }
  distance_from_corner(box, plot) + 3 * moved
}

// Each edge counts by itself, so that a change of shape is a movement too.
fn movement(from: Rect, to: Rect) -> Int {
  across = (to.left - from.left).abs() + (to.right - from.right).abs()
  down = (to.top - from.top).abs() + (to.bottom - from.bottom).abs()
  across + down
}

// The nearer edge counts twice, since a legend looks better against an edge than adrift.
fn distance_from_corner(box: Rect, plot: Rect) -> Int {
  (across, down) = distances_from_edges(box, plot)
  across + down + min(across, down)
}

fn distances_from_edges(box: Rect, plot: Rect) -> (Int, Int) {
  (
    min(box.left - plot.left, plot.right - box.right),
    min(box.top - plot.top, plot.bottom - box.bottom),
  )
}

pub fn standing(box: Rect, plot: Rect, options: Options) -> Standing {
  if options.previous is some(:inside(previous)) {
    if box == previous { return :unmoved }
    if any i in 0..4 { box.corners()[i] == previous.corners()[i] } { return :resized }
  }

  (across, down) = distances_from_edges(box, plot)
  if across == options.gap and down == options.gap { :corner } else { :elsewhere }
}
