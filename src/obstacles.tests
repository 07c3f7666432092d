import random
import ./samples { random_box, random_marks, rect }

expect spread_bits(0b1011) == 0b0100_0101
expect spread_bits((1 << 30) - 1) == 0x0555_5555_5555_5555

test "a box inside an area of many edges touches it" {
  var outline = List.filled_by(1001, x => Point(x, 100 + x % 7))
  outline.extend([Point(1000, 200), Point(0, 200)])
  obstacles = Obstacles([Mark.area(outline, :weight(1))], :all)
  for x in 1..990 {
    expect obstacles.touches(rect(x, 150, x + 10, 160))
    expect not obstacles.touches(rect(x, 201, x + 10, 210))
    expect not obstacles.touches(rect(x, 90, x + 10, 99))
  }
}

test "the answer is the same as from asking each mark" (seed: u32) {
  var rng = random.new(seed)
  marks = random_marks(edit rng, 20)
  (all, essential) = (Obstacles(marks, :all), Obstacles(marks, :essential))
  foreground = Obstacles(marks, :foreground)
  for _ in 0..50 {
    box = random_box(edit rng)
    expect all.touches(box) == marks.any(mark => mark.touches(box))
    expect foreground.touches(box)
      == marks.any(mark => mark.importance != :weight(0) and mark.touches(box))
    expect essential.touches(box) == marks.any(mark => mark.is_essential() and mark.touches(box))
  }
}
