import random
import ./geometry { Point, max_coordinate }
import ./samples { random_box, random_marks, rect }

test "the last cells end where the plot does" {
  grid = Grid(rect(10, 20, 20, 23), 4)
  expect (grid.columns, grid.rows) == (4, 3)
  expect grid.cell(0, 0) == rect(10, 20, 13, 21) and grid.cell(3, 2) == rect(19, 22, 20, 23)
}

test "an area whose edges are all far away fills the grid" {
  far = max_coordinate
  var footprint = Footprint(Grid(rect(0, 0, 40, 40), 4))
  footprint.trace(:area([Point(-far, -far), Point(far, -far), Point(0, far)]))
  expect footprint.cells.size == 16
}

test "a footprint is exactly the cells that its mark touches" (seed: u32) {
  var rng = random.new(seed)
  grid = Grid(each(rect(0, 0, 41, 37), random_box(edit rng)), rng.between(1, 25))
  var footprint = Footprint(grid)
  for mark in random_marks(edit rng, 12) {
    var expected = List<Int>()
    for cell in 0..grid.columns * grid.rows {
      if mark.touches(grid.cell(cell / grid.rows, cell % grid.rows)) { expected.push(cell) }
    }

    footprint.trace(mark.shape)
    expect footprint.cells.sorted() == expected
  }
}
