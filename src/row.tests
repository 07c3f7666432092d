import ./samples { rect }

const legend: Request = Request { extents: [Extent(112, 80), Extent(224, 44), Extent(448, 26)] }

fn shapes_tried(requests: [Request], side: Side) -> List<List<Size>> {
  rows(requests, side, 8).map(row => row.slots.map(slot => slot.shape))
}

test "a box by itself gives a row for each of its shapes" {
  expect rows([legend], each(Side.all), 8).map(row => row.extent) == legend.extents
}

test "each other box takes its shortest shape that's no thicker, or else the row isn't tried" {
  inset = Request { extents: [Extent(150, 50)] }
  expect shapes_tried([legend, inset], each(:top, :bottom)) == [[0, 0], [1, 0]]
  expect shapes_tried([legend, inset], each(:left, :right)) == [[1, 0], [2, 0], [0, 0]]
  expect shapes_tried([legend, Request { extents: [] }], :top) == []
}

test "of two shapes that are equally short, a box takes the earlier, even if it's thicker" {
  requests = [
    Request { extents: [Extent(50, 50)] },
    Request { extents: [Extent(30, 40), Extent(30, 20)] },
  ]

  expect shapes_tried(requests, :top) == [[0, 0]]
}

test "the boxes are just the gap apart, and a thinner one stays next to the plot" {
  (side, extent, second) = each(
    (Side.left, Extent(50, 68), rect(20, 48, 50, 68)),
    (Side.top, Extent(88, 40), rect(58, 20, 88, 40)),
    (Side.right, Extent(50, 68), rect(0, 48, 30, 68)),
    (Side.bottom, Extent(88, 40), rect(58, 0, 88, 20)),
  )

  requests = [Request { extents: [Extent(50, 40)] }, Request { extents: [Extent(30, 20)] }]
  [row] = rows(requests, side, 8) else panic("only the larger box gives a row")
  frame = rect(0, 0, extent.width, extent.height)
  expect row.extent == extent
  expect row.slots.map(slot => slot.box_in(frame)) == [rect(0, 0, 50, 40), second]
}

test "a row that's longer than any plot isn't tried" {
  long = Request { extents: [Extent(500_000_000, 1)] }
  expect shapes_tried([long, long], :top) == []
}
