// Places a legend beside a long line whose points aren't sorted. It has to get the same answer as
// for the sorted line, and not take far longer.

import legend { Extent, Legend, Mark, Placement, Point, Rect }

const plot: Rect = Rect { left: 0, top: 0, right: 1600, bottom: 1000 }

// A million sorted points take about half a second. Comparing the two suits a machine of any speed.
const most_times_slower = 20

fn main() {
  for count in [200_000, 1_000_000] {
    steps = List.filled_by(count, i => 77 * i % 201)
    points = steps.map(k => Point(8 * k, 1000 - 5 * k))
    placed = check("{count} points over a scatter", scatter(), points, 2)
    if placed.box != Rect.between(Point(1434, 138), Point(1546, 362))
        or (placed.hidden_share - 0.013415).abs() > 1e-6 {
      panic("the legend is at {placed.box}, with a share of {placed.hidden_share}")
    }
  }
}

fn scatter() -> List<Mark> {
  List.filled_by(4000, i => Mark.point(Point(10 + i / 50 * 20, 10 + i % 50 * 20), 2, :weight(1)))
}

fn check(name: Str, others: [Mark], points: [Point], width: Int) -> Placement {
  (expected, usual) = timed(others + [Mark.line(points.sorted_by(at => at.x), width, :weight(100))])
  (placed, time) = timed(others + [Mark.line(points, width, :weight(100))])
  Console.print("{name}: {time.ms()} ms, and {usual.ms()} ms if sorted")
  if placed != expected {
    panic("the legend is at {placed.box}, and not {expected.box}")
  }

  if time > usual * most_times_slower { panic("that's too slow") }
  placed
}

fn timed(marks: [Mark]) -> (Placement, Duration) {
  start = Clock.monotonic()
  (placed, _) = legend.place(plot, marks, Legend { entries: List.filled(12, Extent(100, 14)) })
  (placed, Clock.monotonic() - start)
}
