// Places a legend beside a long line whose points aren't sorted. It has to get the same answer as
// for the sorted line, and not take far longer.

import legend { Extent, Legend, Mark, Placement, Point, Rect }
import random

const plot: Rect = Rect { left: 0, top: 0, right: 1600, bottom: 1000 }

// A million sorted points take about half a second. Comparing the two suits a machine of any speed.
const most_times_slower = 20

fn main() {
  for count in [200_000, 1_000_000] {
    steps = List.filled_by(count, i => 77 * i % 201)
    points = steps.map(k => Point(8 * k, 1000 - 5 * k))
    placed = check("{count} points over a scatter", scatter(), points, 2)
    if placed.box != Rect.between(Point(1434, 138), Point(1546, 362))
        or (placed.hidden_share - 0.013415).abs() > 1e-6 {
      panic("the legend is at {placed.box}, with a share of {placed.hidden_share}")
    }
  }

  // These have other slopes and widths, and seldom repeat a segment. In the slowest order, every
  // segment runs from near one end to near the other.
  var rng = random.new(1)
  shuffled = List.filled_by(100_000, _ => rng.below(801))
  to_and_fro = List.filled_by(100_000, i => i % 2 * 700 + rng.below(101))
  for (order, steps) in [("shuffled", shuffled), ("to and fro", to_and_fro)] {
    _ = check("falling, {order}", scatter(), steps.map(k => Point(2 * k, 100 + k)), 1)
    _ = check("thick, {order}", scatter(), steps.map(k => Point(2 * k, 900 - k)), 30)
    _ = check("level, {order}", scatter(), steps.map(k => Point(2 * k, 501)), 1)
    _ = check("over bars, {order}", bars(), steps.map(k => Point(2 * k, 900 - k)), 2)
  }
}

fn bars() -> List<Mark> {
  List.filled_by(80, i => {
    Mark.rect(Rect.between(Point(20 * i, 0), Point(20 * i + 10, 1000)), :weight(50))
  })
}

fn scatter() -> List<Mark> {
  List.filled_by(4000, i => Mark.point(Point(10 + i / 50 * 20, 10 + i % 50 * 20), 2, :weight(1)))
}

fn check(name: Str, others: [Mark], points: [Point], width: Int) -> Placement {
  (expected, usual) = timed(others + [Mark.line(points.sorted_by(at => at.x), width, :weight(100))])
  (placed, time) = timed(others + [Mark.line(points, width, :weight(100))])
  Console.print("{name}: {time.ms()} ms, and {usual.ms()} ms if sorted")
  if placed != expected {
    panic("the legend is at {placed.box}, and not {expected.box}")
  }

  if time > usual * most_times_slower { panic("that's too slow") }
  placed
}

fn timed(marks: [Mark]) -> (Placement, Duration) {
  start = Clock.monotonic()
  (placed, _) = legend.place(plot, marks, Legend { entries: List.filled(12, Extent(100, 14)) })
  (placed, Clock.monotonic() - start)
}
