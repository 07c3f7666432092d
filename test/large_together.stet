// Places several boxes together over 200,000 points, checks each answer, and prints how long it
// took.

import legend { Extent, Item, Legend, Mark, Options, Outside, Point, Rect, Side }
import random

const plot: Rect = Rect { left: 0, top: 0, right: 1600, bottom: 1000 }
const eight_entries: List<Extent> = List.filled(8, Extent(110, 14))

fn main() {
  var rng = random.new(1)
  even =
    List.filled_by(200_000, _ => Mark.point(Point(rng.below(1601), rng.below(1001)), 3, :weight(1)))
  legends = List.filled(4, Item.legend(Legend { entries: eight_entries }))
  check_all("four legends inside 200,000 points", even, legends, Options { tolerance: 0.1 }, 0)
  check_all("the same, all outside", even, legends, Options { tolerance: 0.0 }, 4)

  // Each that leaves shrinks the plot enough to send out the one before it, which takes most
  // rounds.
  insets = [Extent(600, 40), Extent(600, 6), Extent(400, 6), Extent(200, 40)].map(
    extent => Item.inset([extent])
  )
  right = Options { outside: [Outside { side: :right }] }
  check_all("four insets that leave last first", even, insets, right, 4)

  // Every row costs nothing and touches a mark, so all of them are tried.
  around: List<Mark> = [Mark.rect(Rect.between(Point(-50, -50), Point(1650, 1050)), :weight(1))]
  roomy = Options { tolerance: 0.0, outside: Side.all.map(side => Outside { side, spare: 2000 }) }
  check_all("four legends whose rows all tie", even + around, legends, roomy, 4)

  // The first stays outside, and leaves no room in the row for the second until it's tried again.
  crowding = [Item.inset([Extent(160, 120)], :outside(:right)), Item.inset([Extent(300, 990)])]
  check_all("two insets that need a second try", even, crowding, right, 1)

  // Every box has to move, so the call looks ahead to see whether they'd then stay.
  strays = legends.map(item => Item { ..item, previous: :inside(Rect { ..plot, right: 9 }) })
  check_all("four legends that all move", even, strays, Options { tolerance: 0.1 }, 0)
}

fn check_all(name: Str, marks: [Mark], items: [Item], options: Options, expected_outside: Size) {
  start = Clock.monotonic()
  arranged = legend.place_all(plot, marks, items, options)
  Console.print("{name}: {(Clock.monotonic() - start).ms()} ms")
  outside = arranged.boxes.count(box => box.placement.margin is not none)
  if outside != expected_outside { panic("{outside} went outside, and not {expected_outside}") }
}
