// The positions inside a plot that are tested, and which of them are preferred.

import ./geometry { Extent, Rect }
import ./options { Options }

// `shape` is a position in the list of extents.
pub data Candidate { shape: Size, box: Rect }

// What a position hides is multiplied by its factor, so a preferred one may hide a little more.
pub table Standing | factor: F64 {
  corner           | 0.9
  elsewhere        | 1.0
}

// Every position of every shape that fits, with the most preferred first.
pub fn ranked(plot: Rect, extents: [Extent], options: Options) -> List<Candidate> {
  var found = List<Candidate>()
  for shape, extent in extents {
    lefts = stops(plot.left + options.gap, plot.right - options.gap - extent.width, options.steps)
    tops = stops(plot.top + options.gap, plot.bottom - options.gap - extent.height, options.steps)

    // Ties keep this order: the earlier shape, then the higher box, then the one on the right.
    for top in tops {
      for left in reverse lefts {
        box = Rect { left, top, right: left + extent.width, bottom: top + extent.height }
        found.push(Candidate { shape, box })
      }
    }
  }

  found.sort_by_int(candidate => distance_from_corner(candidate.box, plot))
  found
}

// Evenly spaced numbers that include both ends. There are none if the ends are the wrong way round.
fn stops(first: Int, last: Int, steps: Int) -> List<Int> {
  require steps >= 1

  if last < first { return [] }

  count = min(steps, last - first)
  List.filled_by(count, step => first + (last - first) * step / count) + [last]
}

// The nearer edge counts twice, since a legend looks better against an edge than adrift.
fn distance_from_corner(box: Rect, plot: Rect) -> Int {
  (across, down) = distances_from_edges(box, plot)
  across + down + min(across, down)
}

fn distances_from_edges(box: Rect, plot: Rect) -> (Int, Int) {
  (
    min(box.left - plot.left, plot.right - box.right),
    min(box.top - plot.top, plot.bottom - box.bottom),
  )
}

pub fn standing(box: Rect, plot: Rect, options: Options) -> Standing {
  (across, down) = distances_from_edges(box, plot)
  if across == options.gap and down == options.gap { :corner } else { :elsewhere }
}
