import ./samples { rect }

test "five entries go in one, two, three or five columns" {
  legend = Legend { entries: List.filled(5, Extent(50, 10)) }
  expect layouts(legend).map(layout => layout.extent)
    == [Extent(62, 78), Extent(124, 50), Extent(186, 36), Extent(310, 22)]
}

test "entries fill columns below the title, and line up in rows" {
  legend = Legend {
    entries: [Extent(30, 10), Extent(50, 10), Extent(20, 16)],
    title: Extent(40, 12),
  }

  expect layouts(legend)[1].contents(legend, rect(100, 200, 194, 258)) == Contents {
    columns: 2,
    title: rect(106, 206, 146, 218),
    entries: [rect(106, 222, 136, 232), rect(106, 242, 156, 252), rect(168, 222, 188, 238)],
  }
}

test "a legend with no entries is its title and padding" {
  expect layouts(Legend { entries: [] }).map(layout => layout.extent) == [Extent(12, 12)]
  expect layouts(Legend { entries: [], title: Extent(40, 10) })[0].extent == Extent(52, 22)
}

test "a layout that's wider than all the coordinates is left out" {
  expect layouts(Legend { entries: List.filled(2, Extent(600_000_000, 10)) }).size == 1
}

test "every part has its own size, is within the padding and overlaps no other" (
  sizes: List<(u8, u8)>,
  title: (u8, u8)?,
  padding: u8,
  column_gap: u8,
  row_gap: u8,
) {
  legend = Legend {
    entries: sizes.map(size => Extent(size.0, size.1)),
    title: title.map(size => Extent(size.0, size.1)),
    padding,
    column_gap,
    row_gap,
  }

  for layout in layouts(legend) {
    box = rect(-7, 3, layout.extent.width - 7, layout.extent.height + 3)
    contents = layout.contents(legend, box)
    expect contents.entries.map(entry => entry.extent()) == legend.entries
    expect contents.title?.extent() == legend.title

    var parts = copy contents.entries
    if contents.title is some(heading) { parts.push(heading) }
    for index, one in parts {
      expect box.contains(one.grown(padding))
      expect parts[..index].all(other => are_apart(one, other))
    }

    // The legend is no larger than its parts need.
    corners = parts.flat_map(one => copy one.corners()[..])
    if not corners.is_empty() { expect Rect.around(corners).grown(padding) == box }
  }
}

test "every number of columns that saves a row is tried" {
  count = each(1..40)
  legend = Legend {
    entries: List.filled(count, Extent(1, 1)),
    padding: 0,
    column_gap: 0,
    row_gap: 0,
  }

  var expected = List<Extent>()
  for columns in 1..=count {
    for rows in 1..=count {
      if columns * rows - min(columns, rows) < count <= columns * rows {
        expected.push(Extent(columns, rows))
      }
    }
  }

  expect layouts(legend).map(layout => layout.extent) == expected
}

test "a legend may be just as large as the coordinates" {
  entry = Extent(999_999_988, 999_999_988)
  expect layouts(Legend { entries: [entry] }).size == 1
  expect layouts(Legend { entries: [entry], padding: 7 }).is_empty()
}

fn are_apart(a: Rect, b: Rect) -> Bool {
  a.right <= b.left or b.right <= a.left or a.bottom <= b.top or b.bottom <= a.top
}
