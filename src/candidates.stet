// The positions inside a plot that are tested, and which of them are preferred.

import ./geometry { Extent, Length, Rect, max_coordinate }
import ./options { Position, SharedOptions, Steps }
import ./request { Request }
import ./rules

// `shape` is a position in the list of extents.
pub data Candidate { shape: Size, box: Rect }

// What a position hides is multiplied by its factor, so a preferred one may hide a little more.
pub table Standing | factor: F64 {
  unmoved          | 0.7
  resized          | 0.8
  corner           | 0.9
  elsewhere        | 1.0
}

// Every position of every shape that fits, with the most preferred first.
pub fn ranked(plot: Rect, request: Request, options: SharedOptions) -> List<Candidate> {
  claim every candidate in result {
    request.extents.get(candidate.shape) == candidate.box.extent()
      and rules.is_tested(candidate.box, plot, request.previous, options)
  }

  claim every box: Rect {
    if request.extents.has(box.extent()) and rules.is_tested(box, plot, request.previous, options) {
      any candidate in result { candidate.box == box }
    }
  }

  var found = List<Candidate>()
  for shape, extent in request.extents {
    boxes = positions(plot, extent, request.previous, options)
    found.append(boxes.map(box => Candidate { shape, box }))
  }

  // Ties keep their order: the earlier shape, then the higher box, then the one on the right.
  found.sort_by_int(candidate => rank(candidate.box, plot, request.previous))
  found
}

// This sorts any candidates back into the order that `ranked` gives them.
pub fn Candidate.precedence(self, plot: Rect, previous: Position?) -> (Int, Int, Int, Int) {
  (rank(@box, plot, previous), @shape, @box.top, -@box.left)
}

// The positions of one shape, a row at a time from the top right.
fn positions(
  plot: Rect,
  extent: Extent,
  previous: Position?,
  options: SharedOptions,
) -> List<Rect> {
  claim every box: Rect {
    result.has(box) == (box.extent() == extent and rules.is_tested(box, plot, previous, options))
  }

  gap = options.gap
  var lefts = stops(plot.left + gap, plot.right - gap - extent.width, options.steps)
  var tops = stops(plot.top + gap, plot.bottom - gap - extent.height, options.steps)
  if previous is some(:inside(was)) {
    add_stop(edit lefts, was.left)
    add_stop(edit lefts, was.right - extent.width)
    add_stop(edit tops, was.top)
    add_stop(edit tops, was.bottom - extent.height)
  }

  // This step keeps the proof quick.
  prove every box: Rect {
    if box.extent() == extent and rules.is_tested(box, plot, previous, options) {
      lefts.has(box.left) and tops.has(box.top)
    }
  }

  boxes_at(lefts, tops, extent)
}

fn boxes_at(lefts: [Int], tops: [Int], extent: Extent) -> List<Rect> {
  proved require every left in lefts { -max_coordinate <= left <= max_coordinate - extent.width }
  proved require every top in tops { -max_coordinate <= top <= max_coordinate - extent.height }
  claim every box in result {
    box.extent() == extent and lefts.has(box.left) and tops.has(box.top)
  }

  claim every box: Rect {
    if box.extent() == extent and lefts.has(box.left) and tops.has(box.top) { result.has(box) }
  }

  var boxes = List<Rect>()
  for top in tops {
    for left in reverse lefts {
      boxes.push(Rect { left, top, right: left + extent.width, bottom: top + extent.height })
    }
  }

  boxes
}

// The numbers rise from `first` to `last`. There are none if the ends are the wrong way round.
spec fn runs_between(numbers: [Int], first: Int, last: Int) -> Bool {
  is_rising(numbers)
    and (every number in numbers { first <= number <= last })
    and (last < first or (numbers.has(first) and numbers.has(last)))
}

spec fn is_rising(numbers: [Int]) -> Bool {
  every later in 0..numbers.size {
    every earlier in 0..later { numbers[earlier] <= numbers[later] }
  }
}

// Evenly spaced numbers that include both ends.
pub fn stops(first: Int, last: Int, steps: Steps) -> List<Int> {
  require -max_coordinate <= first, last <= max_coordinate
  claim runs_between(result, first, last)
  claim if first <= last {
    every number: Int {
      result.has(number) == rules.is_stop(number - first, last - first, steps)
    }
  }

  if last < first { return [] }

  count = min(steps, last - first)
  found = List.filled_by(count, step => first + (last - first) * step / count) + [last]

  // With more steps than units, every unit is a stop, and is only listed once.
  prove every offset in 0..=last - first {
    if count < steps {
      found[offset] == first + offset and rules.is_stop(offset, last - first, steps)
    }
  } by {
    short_steps_miss_nothing(offset, last - first, steps)
  }

  found
}

proof fn short_steps_miss_nothing(offset: Int, slack: Int, steps: Steps) {
  require 0 <= offset <= slack < steps
  claim rules.is_stop(offset, slack, steps)

  k = if slack == 0 { 0 } else { (offset * steps).ceil_div(slack) }
  prove 0 <= k <= steps and offset == k * slack / steps
}

// Adds a stop, if it's between the first and the last.
fn add_stop(edit known: List<Int>, extra: Int) {
  proved require is_rising(known)
  spec is_between =
    (any low in old known { low <= extra }) and (any high in old known { extra <= high })
  claim is_rising(known)
  claim every stop in old known { known.has(stop) }
  claim every stop in known { stop == extra or (old known).has(stop) }
  claim known.has(extra) == is_between

  at = known.partition_point(other => other < extra)
  if 0 < at < known.size and known[at - 1] < extra < known[at] { known.insert(at, extra) }
}

// Lower is better. Moving an edge costs more than it can gain by nearing a corner, so the previous
// box always comes first.
fn rank(box: Rect, plot: Rect, previous: Position?) -> Int {
  moved = if previous is some(:inside(was)) { movement(was, box) } else { 0 }
  distance_from_corner(box, plot) + 3 * moved
}

// Each edge counts by itself, so that a change of shape is a movement too.
fn movement(from: Rect, to: Rect) -> Int {
  across = (to.left - from.left).abs() + (to.right - from.right).abs()
  down = (to.top - from.top).abs() + (to.bottom - from.bottom).abs()
  across + down
}

// The nearer edge counts twice, since a legend looks better against an edge than adrift.
fn distance_from_corner(box: Rect, plot: Rect) -> Int {
  (across, down) = distances_from_edges(box, plot)
  across + down + min(across, down)
}

fn distances_from_edges(box: Rect, plot: Rect) -> (Int, Int) {
  (
    min(box.left - plot.left, plot.right - box.right),
    min(box.top - plot.top, plot.bottom - box.bottom),
  )
}

pub fn standing(box: Rect, plot: Rect, previous: Position?, gap: Length) -> Standing {
  if previous is some(:inside(was)) {
    if box == was { return :unmoved }
    if any i in 0..4 { box.corners()[i] == was.corners()[i] } { return :resized }
  }

  (across, down) = distances_from_edges(box, plot)
  if across == gap and down == gap { :corner } else { :elsewhere }
}
