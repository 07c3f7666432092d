import random { Rng }
import ./geometry { Point, max_coordinate }
import ./mark { Mark }
import ./samples { random_box, random_marks, rect, small }

test "an area whose edges are all far away fills the grid" {
  far = max_coordinate
  var footprint = Footprint(Grid(small, 4))
  footprint.trace(:area([Point(-far, -far), Point(far, -far), Point(0, far)]))
  expect footprint.cells.size == 16
}

test "a footprint is exactly the cells that its mark touches" (seed: u32) {
  var rng = random.new(seed)
  grid = Grid(each(rect(0, 0, 41, 37), random_box(edit rng)), rng.between(1, 25))
  var footprint = Footprint(grid)
  for mark in random_marks(edit rng, 12) {
    footprint.trace(mark.shape)
    expect footprint.cells.sorted() == cells_touched(mark, grid)
  }
}

test "a line of any size has an exact footprint, through or just past the corners of cells" (
  seed: u32,
) {
  var rng = random.new(seed)
  size = each(8, 8000, max_coordinate / 4)
  corner = rng.between(-max_coordinate + 2 * size, max_coordinate - 3 * size)
  grid = Grid(rect(corner, corner, corner + size, corner + size), 8)
  points = List.filled_by(rng.between(2, 6), _ => {
    Point(corner + near_a_boundary(edit rng, size), corner + near_a_boundary(edit rng, size))
  })

  line = Mark.line(points, each(0, rng.below(5), rng.below(size)), :weight(1))
  var footprint = Footprint(grid)
  footprint.trace(line.shape)
  expect footprint.cells.sorted() == cells_touched(line, grid)
}

fn near_a_boundary(edit rng: Rng, size: Int) -> Int {
  rng.between(-8, 16) * (size / 8) + rng.between(-1, 1)
}

fn cells_touched(mark: Mark, grid: Grid) -> List<Int> {
  List
    .filled_by(grid.columns * grid.rows, cell => Int(cell))
    .filter(cell => mark.touches(grid.cell(cell / grid.rows, cell % grid.rows)))
}
