import random
import ./options { Options }
import ./samples { random_box, rect }

expect stops(10, 20, 4) == [10, 12, 15, 17, 20]
expect stops(10, 12, 64) == [10, 11, 12]
expect stops(10, 10, 64) == [10]
expect stops(10, 9, 64) == []

fn tested_in(plot: Rect, extents: [Extent], options: Options) -> List<Candidate> {
  ranked(plot, Request { extents }, SharedOptions(options))
}

test "the corners come first, starting at the top right" {
  found =
    tested_in(rect(0, 0, 100, 100), [Extent(20, 10)], Options { gap: 5, steps: each(1, 7, 64) })
  expect found[..4].map(candidate => candidate.box)
    == [rect(75, 5, 95, 15), rect(5, 5, 25, 15), rect(75, 85, 95, 95), rect(5, 85, 25, 95)]
}

test "a shape is tested only if it fits within the gap" {
  extents = [Extent(91, 10), Extent(90, 90), Extent(10, 91)]
  expect tested_in(rect(0, 0, 100, 100), extents, Options { gap: 5 })
    == [Candidate { shape: 1, box: rect(5, 5, 95, 95) }]
}

test "every box that fits is within half a step of one that's tested" (seed: u32) {
  var rng = random.new(seed)
  box = random_box(edit rng)
  room = box.joined(random_box(edit rng))
  options = Options { gap: rng.below(5), steps: rng.between(1, 9) }
  across = (room.width() - box.width()).ceil_div(options.steps)
  down = (room.height() - box.height()).ceil_div(options.steps)
  expect tested_in(room.grown(options.gap), [box.extent()], options).any(tested => {
    2 * (tested.box.left - box.left).abs() <= across
      and 2 * (tested.box.top - box.top).abs() <= down
  })
}
