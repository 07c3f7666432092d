test "the plots show each shape, a few hidden marks and a move outside" {
  outcomes = plots.all().map(marks => {
    (placed, contents) = legend.place(plots.frame, marks, measured())
    (Int(contents.columns), placed.hidden.size > 0, placed.margin is not none)
  })

  expect outcomes == [
    (1, false, false),
    (4, false, false),
    (2, false, false),
    (4, false, false),
    (1, true, false),
    (4, false, true),
  ]
}
