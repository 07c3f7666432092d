import ./samples { rect }

test "the last cells end where the plot does" {
  grid = Grid(rect(10, 20, 20, 23), 4)
  expect (grid.columns, grid.rows) == (4, 3)
  expect grid.cell(0, 0) == rect(10, 20, 13, 21) and grid.cell(3, 2) == rect(19, 22, 20, 23)
}
