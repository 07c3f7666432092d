// Marks of weight 0, such as grid lines, as a caller sees them.

import legend {
  Extent, Item, Margin, Mark, NoRoom, Options, Outside, Placement, Point, Position, Rect, place,
  place_all, place_inset, tested_positions,
}
import random
import /src/samples {
  add_random_grid, chart, chart_legend, filling, random_marks, random_options, random_request, rect,
  small,
}
import /src/together_model { touched }

const top_left: Rect = rect(8, 8, 120, 88)
const top_right: Rect = rect(520, 8, 632, 88)
const block: Mark = Mark.rect(rect(500, 88, 640, 400), :weight(5))

fn upright(x: Int) -> Mark { Mark.line([Point(x, 0), Point(x, 400)], 1, :weight(0)) }
fn level(y: Int) -> Mark { Mark.line([Point(0, y), Point(640, y)], 1, :weight(0)) }
fn dot(x: Int, y: Int) -> Mark { Mark.point(Point(x, y), 3, :weight(1)) }

// Marks 0 to 8 are upright, and 9 to 17 are level. No shape of the legend fits between them.
fn on_grid(others: [Mark]) -> List<Mark> {
  List.filled_by(9, i => upright(80 * i)) + List.filled_by(9, i => level(50 * i)) + others
}

// Where the legend goes, and what it lists.
fn outcome(marks: [Mark], previous: Position? = none) -> (Rect, List<Int>) {
  (placed, _) = place(chart, marks, chart_legend, Options { previous })
  expect placed.hidden_share == 0.0
  (placed.box, placed.hidden)
}

test "a legend lists the grid lines that it covers, and they add nothing to its share" {
  expect outcome(on_grid([])) == (top_right, [7, 10])
}

test "over a grid, a legend keeps its distance from a dot" {
  near = Mark.point(Point(570, each(92, 95)), 3, each(:weight(1), :essential))
  expect outcome(on_grid([near])) == (top_left, [1, 10])
  expect outcome(on_grid([dot(570, 96)])) == (top_right, [7, 10])
}

test "over a grid, a legend doesn't rest on the data" {
  expect outcome(on_grid([block])) == (top_left, [1, 10])
}

test "over a grid, a legend keeps its previous position until the data touches it" {
  expect outcome(on_grid([dot(570, 92)]), :inside(top_right)) == (top_right, [7, 10])
  expect outcome(on_grid([block]), :inside(top_right)) == (rect(408, 8, 632, 52), [6, 7, 10])
}

test "a grid changes nothing on a full plot" {
  inset = place_inset(chart, on_grid([filling]), [Extent(64, 50)])
  expect inset.box == rect(568, 8, 632, 58) and inset.hidden == [10, 18]
  expect inset.hidden_share.is_near(0.0125, 1e-9)

  (placed, _) = place(chart, on_grid([filling]), chart_legend)
  expect placed.box == rect(96, 0, 544, 26) and placed.hidden == []
  expect placed.margin == Margin { side: :top, size: 34 }
}

test "over a grid, several boxes keep their distance too" {
  marks = on_grid([Mark.point(Point(570, 92), 3, :essential)])
  arranged = place_all(chart, marks, [Item.legend(chart_legend), Item.inset([Extent(200, 120)])])
  expect arranged.boxes.map(each => (each.placement.box, each.placement.hidden))
    == [(top_left, [1, 10]), (rect(432, 272, 632, 392), [6, 7, 15, 16])]
}

test "a legend keeps no distance from background" {
  expect outcome([upright(519), level(89)]) == (top_right, [])
}

test "outside, a position that misses the background still wins a tie" {
  options = Options { outside: [Outside { side: :right, spare: 240 }] }
  marks = [filling, Mark.point(Point(640, 70), 10, :weight(0))]
  expect place(chart, marks, chart_legend, options).0.box == rect(648, 0, 872, 44)
}

test "if a position is completely clear, a legend hides no background, even where it was" {
  expect outcome([upright(560)]) == (top_left, [])
  expect outcome([upright(560)], :inside(top_right)) == (rect(440, 8, 552, 88), [])
}

test "between grid lines, a legend keeps its distance from the data if it can" {
  // The lines cross the top right, and only just leave room in the two corners on the left.
  uprights = [121, 220, 320, 420, 520, 620].map(x => upright(x))
  marks = uprights + [89, 160, 240, 311].map(y => level(y)) + [dot(2, 40)]
  expect outcome(marks) == (rect(8, 312, 120, 392), [])
  expect outcome(marks + [level(350)]) == (top_left, [])
}

test "inside, a box goes where it would without the background, unless it could hide nothing" (
  seed: u32,
) {
  var rng = random.new(seed)
  var marks = random_marks(edit rng, 12)
  add_random_grid(edit rng, edit marks)
  extents = random_request(edit rng, 20).extents
  options = Options { ..random_options(edit rng), outside: [], weighings: each(1, 100) }

  others = marks.filter(mark => mark.importance != :weight(0))
  bare = place_inset(small, others, extents, options) catch NoRoom(_) {
    expect place_inset(small, marks, extents, options) fails NoRoom {}
    return
  }

  placed = place_inset(small, marks, extents, options)
  hidden = touched(marks, bare.box)
  has_clear = tested_positions(small, extents, options).any(box => touched(marks, box).is_empty())
  if has_clear and not hidden.is_empty() {
    expect placed.hidden == [] and touched(marks, placed.box) == []
  } else {
    expect placed == Placement { ..bare, hidden }
  }
}
