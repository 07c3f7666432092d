// Places a legend on some very large plots, checks each answer, and prints how long it took.

import legend { Extent, Legend, Mark, Options, Outside, Point, Rect }
import random { Rng }

const plot: Rect = Rect { left: 0, top: 0, right: 1600, bottom: 1000 }
const eight_entries: List<Extent> = List.filled(8, Extent(110, 14))

type Outcome = clear | hides | outside | no_room

// Over a background a legend only has to miss the other marks, but over a shade it's weighed.
const background: List<Mark> = [Mark.rect(plot, :weight(0))]
const shade: List<Mark> = [Mark.rect(plot, :weight(1))]

fn main() {
  var rng = random.new(1)
  check_clouds(edit rng)
  check_long_marks(edit rng)
  check_squares(edit rng)
  check_diagonals(edit rng)
  check_large_searches(edit rng)
  check_tangled_areas(edit rng)
  check_sliding(edit rng)
  check_background(edit rng)
}

fn check_clouds(edit rng: Rng) {
  check("a cloud of 1,000 points", cloud(edit rng, 1000, 150.0), :clear)
  check("a wide cloud of 10,000 points", cloud(edit rng, 10_000, 500.0), :hides)
  check("a cloud of a million points", cloud(edit rng, 1_000_000, 100.0), :clear)
  check("a wide cloud of a million points", cloud(edit rng, 1_000_000, 250.0), :hides)
}

fn check_long_marks(edit rng: Rng) {
  noisy = List.filled_by(1_000_000, i => Point(i / 625, normal(edit rng, 500.0, 200.0)))
  check("a noisy line of a million points", [Mark.line(noisy, 1, :weight(1))], :hides)
  check("the same line, if it's essential", [Mark.line(noisy, 1, :essential)], :outside)

  skyline = List.filled_by(1_000_000, i => Point(i / 625, rng.below(5)))
  outline = skyline + [Point(1600, 1000), Point(0, 1000)]
  check("an essential area of a million edges", [Mark.area(outline, :essential)], :outside)
  check("the same area, with a weight", [Mark.area(outline, :weight(1))], :hides)
}

fn check_squares(edit rng: Rng) {
  tiles = List.filled_by(100_000, i => square(i % 400 * 4, i / 400 * 4))
  check("a heat map of 100,000 tiles", tiles, :hides)

  cluster = List.filled_by(100_000, _ => square(rng.below(200), rng.below(200)))
  check("100,000 squares on a background", cluster + background, :hides)
  check("100,000 squares on a shade", cluster + shade, :hides)

  faded = cluster.map(mark => Mark { ..mark, importance: :weight(0) })
  rest =
    [Rect { ..plot, left: 210 }, Rect { ..plot, top: 210 }].map(bar => Mark.rect(bar, :weight(1)))
  check("100,000 squares of background in the only free corner", faded + rest, :hides)
}

fn check_diagonals(edit rng: Rng) {
  fits = List.filled_by(10_000, _ => {
    Mark.line([Point(0, 900 + rng.below(100)), Point(1600, rng.below(100))], 1, :weight(1))
  })

  check("10,000 long diagonals on a background", fits + background, :hides)
  check("10,000 long diagonals on a shade", fits + shade, :hides)
  faint = fits.map(fit => Mark { ..fit, importance: :weight(0) })
  check("10,000 long diagonals of background", faint, :clear)
  check("10,000 long diagonals in a cloud", fits + cloud(edit rng, 10_000, 500.0), :hides)
}

fn check_large_searches(edit rng: Rng) {
  marks = cloud(edit rng, 1000, 500.0)
  entries = List.filled(10_000, Extent(1, 1))
  check("a legend of 10,000 entries", marks, :hides, entries, Options { tolerance: 1.0 })
  check("a search in 256 steps", marks, :clear, options: Options { steps: 256 })
}

fn check_tangled_areas(edit rng: Rng) {
  scribble = List.filled_by(100_000, _ => Point(rng.below(1600), rng.below(1000)))
  check("an area of 100,000 crossing edges", [Mark.area(scribble, :weight(1))], :outside)

  // It has no area, so it counts in full. The map finds every position tolerable, and none is.
  zigzag = List.filled_by(100_000, i => Point(i / 62, i % 2 * 1000))
  flat = Mark.area(zigzag + zigzag.reversed(), :weight(1_000_000))
  marks = cloud(edit rng, 1_000_000, 500.0) + [flat]
  check("a million points that the map misjudges", marks, :outside)
}

fn check_sliding(edit rng: Rng) {
  // Only the last mark blocks the stops that the others leave free.
  full: List<Mark> = [Mark.rect(plot, :essential)]
  border: List<Mark> = [Mark.line(plot.corners()[..3], 20, :essential)]
  dots = List.filled_by(1_000_000, i => Mark.point(Point(1600, i / 2000), 10, :essential)) + full
  right = Options { outside: [Outside { side: :right }] }
  fine = Options { steps: 256 }
  check("a million essential dots to slide past", dots, :outside, options: right)
  check("the same, with every stop blocked", dots + border, :no_room)
  check("the same, with a tiny legend in 256 steps", dots + border, :no_room, [], fine)

  overhanging = List.filled_by(1_000_000, i => Point(i / 600, 500 + rng.below(20)))
  line: List<Mark> = [Mark.line(overhanging, 1, :essential)]
  marks = line + full + border
  check("a line of a million points, with every stop blocked", marks, :no_room, options: fine)
}

fn check_background(edit rng: Rng) {
  grid =
    List.filled_by(17, i => Mark.line([Point(100 * i, 0), Point(100 * i, 1000)], 1, :weight(0)))
  check("a million points on a grid", cloud(edit rng, 1_000_000, 100.0) + grid, :hides)

  specks = List.filled_by(1_000_000, i => Mark.point(Point(i % 1600, i / 1600), 3, :weight(0)))
  check("a million specks of background, which leave the bottom clear", specks, :clear)
}

fn check(
  name: Str,
  marks: [Mark],
  expected: Outcome,
  entries: List<Extent> = eight_entries,
  options: Options = Options {},
) {
  start = Clock.monotonic()
  outcome = outcome_of(marks, Legend { entries }, options)
  Console.print("{name}: {(Clock.monotonic() - start).ms()} ms")
  if outcome != expected { panic("the outcome was {outcome}, and not {expected}") }
}

fn outcome_of(marks: [Mark], measured: Legend, options: Options) -> Outcome {
  (placed, _) = legend.place(plot, marks, measured, options) catch legend.NoRoom(_) {
    return :no_room
  }

  if placed.margin is not none {
    :outside
  } else if placed.hidden.is_empty() {
    :clear
  } else {
    :hides
  }
}

fn cloud(edit rng: Rng, count: Size, spread: F64) -> List<Mark> {
  List.filled_by(count, _ => {
    x = normal(edit rng, 800.0, 1.6 * spread)
    Mark.point(Point(x, normal(edit rng, 500.0, spread)), 3, :weight(1))
  })
}

fn square(x: Int, y: Int) -> Mark {
  Mark.rect(Rect.between(Point(x, y), Point(x + 4, y + 4)), :weight(1))
}

fn normal(edit rng: Rng, mean: F64, spread: F64) -> Int {
  (mean + spread * rng.normal()).round().to_int() else panic("a normal number is finite")
}
