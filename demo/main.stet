// Prints an SVG of six plots, each with the same legend placed by the package. Below them are three
// with two legends and an inset, which are placed together.

import legend { Arrangement, Extent, Item, Legend, Mark, Options }
import markup
import ./plots
import ./svg

data Wording { title: Text, labels: List<Text> }

const rainfall: Wording = Wording {
  title: "Rainfall",
  labels: ["Observed", "Forecast", "Average", "Record"],
}

const gauges: Wording = Wording { title: "Gauge", labels: ["Coast", "Hills"] }

// A real program would ask its font for these. Each entry has 16 pixels for its key.
fn measured(wording: Wording = rainfall) -> Legend {
  Legend {
    title: Extent(7 * wording.title.size, 12),
    entries: wording.labels.map(label => Extent(16 + 7 * label.size, 12)),
  }
}

fn main() {
  var parts = List<Html>()
  for index, marks in plots.all() {
    (placed, contents) = legend.place(plots.frame, marks, measured(), Options { is_clipped: true })
    Log.line("plot {index + 1} hides the marks {placed.hidden}")

    // If the legend went outside, `placed.plot` is smaller than the frame, and the marks are
    // scaled.
    drawing = [
      svg.plot(marks, plots.frame, placed.plot),
      svg.key(placed.box, contents, rainfall.title, rainfall.labels),
    ]
    parts.push(svg.moved(drawing, 20 + index % 3 * 420, 20 + index / 3 * 320))
  }

  for index, marks in plots.for_several() {
    parts.push(svg.moved(drawn_together(marks), 20 + index * 420, 660))
  }

  Console.print(svg.document(parts, 1280, 980).text())
}

fn arrange(marks: [Mark]) -> Arrangement {
  items = [
    Item.legend(measured(rainfall)),
    Item.legend(measured(gauges)),
    Item.inset([Extent(80, 60), Extent(64, 48)]),
  ]

  legend.place_all(plots.frame, marks, items, Options { is_clipped: true })
}

// The inset shows the whole plot in miniature.
fn drawn_together(marks: [Mark]) -> List<Html> {
  arranged = arrange(marks)
  wordings = [rainfall, gauges]
  var drawing: List<Html> = [svg.plot(marks, plots.frame, arranged.plot)]
  for index, each in arranged.boxes {
    box = each.placement.box
    if each.contents is some(contents) {
      drawing.push(svg.key(box, contents, wordings[index].title, wordings[index].labels))
    } else {
      drawing.push(svg.inset(marks, plots.frame, box))
    }
  }

  drawing
}
