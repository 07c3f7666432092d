// A program that uses every call of the package, for release.sh to release.

import legend { Extent, Item, Legend, Mark, Options, Point, Rect }

fn main() {
  plot = Rect.between(Point(0, 0), Point.nearest(400.2, 299.7) else panic("it's in range"))
  bar = Rect { left: 0, top: 200, right: 100, bottom: 300 }
  marks = [
    Mark.point(plot.top_left(), radius: 20, importance: :essential),
    Mark.line(plot.corners()[..2], width: 1, importance: :weight(0)),
    Mark.area(bar.corners()[..3], importance: :weight(1)),
    Mark.rect(bar, importance: :weight(1)),
  ]

  measured = Legend { entries: [Extent(70, 12)] }
  (placed, _) = legend.place(plot, marks, measured)
  box = placed.box
  Console.print("{legend.shapes(measured) == [box.extent()]}")  // true
  Console.print("{legend.tested_positions(plot, [box.extent()]).has(box)}")  // true
  Console.print("{marks.any(mark => mark.is_essential() and mark.touches(box))}")  // false
  Console.print("{plot.contains(box)} {box.meets(bar)} {box.has(Point(0, 0))}")  // true false false
  Console.print("{box.width()} {box.height()} {box.area()}")  // 82 24 1968

  inset = legend.place_inset(plot, marks, [box.extent()], Options { previous: placed.position() })
  Console.print("{inset == placed}")  // true

  arranged = legend.place_all(plot, marks, [Item.legend(measured), Item.inset([Extent(40, 40)])])
  Console.print("{arranged.boxes[0].placement == placed}")  // true
}
