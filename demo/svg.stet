// Draws marks and legends as SVG.

import legend { Contents, Mark, Point, Rect }
import markup

const palette: List<Text> = ["#4477aa", "#66ccee", "#228833", "#ccbb44"]
const essential_color = "#cc3311"

pub fn document(parts: List<Html>, width: Int, height: Int) -> Html {
  """
    <svg xmlns="http://www.w3.org/2000/svg" width="{width}" height="{height}" font-family="monospace" font-size="11">
    <rect width="{width}" height="{height}" fill="#ffffff"/>{parts}</svg>
    """
}

pub fn moved(parts: List<Html>, x: Int, y: Int) -> Html {
  "<g transform='translate({x} {y})'>{parts}</g>\n"
}

// Draws marks that were made for `frame`, scaled and clipped to `area`.
pub fn plot(marks: [Mark], frame: Rect, area: Rect) -> Html {
  drawn = List.filled_by(marks.size, index => shape(marks[index], palette[index % palette.size]))
  """
    <svg x="{area.left}" y="{area.top}" width="{area.width()}" height="{area.height()}"
      viewBox="{frame.left} {frame.top} {frame.width()} {frame.height()}"
      preserveAspectRatio="none">{drawn}</svg>{outlined(area, "none")}
    """
}

pub fn inset(marks: [Mark], frame: Rect, box: Rect) -> Html {
  "{outlined(box, "#ffffff")}{plot(marks, frame, box)}"
}

pub fn key(box: Rect, contents: Contents, title: Str, labels: [Text]) -> Html {
  var parts: List<Html> = [outlined(box, "#ffffff")]
  if contents.title is some(at) {
    parts.push("<text x='{at.left}' y='{at.bottom - 2}' font-weight='bold'>{title}</text>")
  }

  for index, at in contents.entries {
    color = palette[index % palette.size]
    parts.push("<rect x='{at.left}' y='{at.top}' width='12' height='12' fill='{color}'/>")
    parts.push("<text x='{at.left + 16}' y='{at.bottom - 2}'>{labels[index]}</text>")
  }

  "{parts}"
}

fn shape(mark: Mark, usual_color: Str) -> Html {
  color = if mark.is_essential() { essential_color } else { usual_color }
  match mark.shape {
    :point(at, radius) => "<circle cx='{at.x}' cy='{at.y}' r='{radius}' fill='{color}'/>"
    :line(points, width) => """
      <polyline points="{listed(points)}" fill="none" stroke="{color}" stroke-width="{width}"
        stroke-linecap="round" stroke-linejoin="round"/>
      """
    :area(outline) => "<polygon points='{listed(outline)}' fill='{color}'/>"
  }
}

fn outlined(box: Rect, fill: Str) -> Html {
  "<polygon points='{listed(box.corners())}' fill='{fill}' stroke='#555555'/>"
}

fn listed(points: [Point]) -> Text { points.map(point => "{point.x},{point.y}").join(" ") }
