// Prints an SVG of six plots, each with the same legend placed by the package.

import legend { Extent, Legend, Options, Rect }
import markup
import ./plots
import ./svg

const title = "Rainfall"
const labels: List<Text> = ["Observed", "Forecast", "Average", "Record"]

// A real program would ask its font for these. Each entry has 16 pixels for its key.
fn measured() -> Legend {
  Legend {
    title: Extent(7 * title.size, 12),
    entries: labels.map(label => Extent(16 + 7 * label.size, 12)),
  }
}

fn main() {
  var parts = List<Html>()
  for index, marks in plots.all() {
    (placed, contents) = legend.place(plots.frame, marks, measured(), Options { is_clipped: true })
    Log.line("plot {index + 1} hides the marks {placed.hidden}")

    // If the legend went outside, `placed.plot` is smaller than the frame, and the marks are
    // scaled.
    drawing = [
      svg.plot(marks, plots.frame, placed.plot),
      svg.key(placed.box, contents, title, labels),
    ]
    parts.push(svg.moved(drawing, 20 + index % 3 * 420, 20 + index / 3 * 320))
  }

  Console.print(svg.document(parts, 1280, 660).text())
}
