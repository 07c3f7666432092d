test "the plots show each shape, a few hidden marks and a move outside" {
  outcomes = plots.all().map(marks => {
    (placed, contents) = legend.place(plots.frame, marks, measured())
    (Int(contents.columns), placed.hidden.size > 0, placed.margin is not none)
  })

  expect outcomes == [
    (1, false, false),
    (4, false, false),
    (2, false, false),
    (4, false, false),
    (1, true, false),
    (4, false, true),
  ]
}

test "the plots with several boxes show them clear, hiding a little, and in a row outside" {
  outcomes = plots.for_several().map(marks => {
    arranged = arrange(marks)
    (arranged.hidden_share > 0.0, arranged.boxes.count(box => box.placement.margin is not none))
  })

  expect outcomes == [(false, 0), (true, 0), (true, 2)]
}
