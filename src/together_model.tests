// A slow, plain account of where several boxes go. It weighs every position, and shares only the
// list of positions, their standing and the scales with the search.

import ./candidates
import ./geometry { Rect }
import ./mark { Mark }
import ./model
import ./options { Options, SharedOptions }
import ./outside_model
import ./placement { Placement }
import ./request { Request }
import ./scales { Scales }

pub type Answer = placed(List<Placement>) | no_room_for(Int)

pub fn place(plot: Rect, marks: [Mark], requests: [Request], options: Options) -> Answer {
  first = with_outside([], [], plot, marks, requests, options)
  if first is :placed(_) { return first }

  var afresh = copy requests
  for edit request in afresh {
    if request.previous is some(:outside(_)) { request.previous = none }
  }

  second = with_outside([], [], plot, marks, afresh, options)
  if second is :placed(_) or requests.size == 1 { return second }

  for edit request in afresh { request.previous = none }
  with_outside([], [], plot, marks, afresh, options)
}

// `row` has a placement for each of the boxes in `outside`.
fn with_outside(
  outside: [Int],
  row: [Placement],
  plot: Rect,
  marks: [Mark],
  requests: [Request],
  options: Options,
) -> Answer {
  rest = row.first()?.plot else plot
  drawn = marks.map(mark => model.squeezed(mark, plot, rest))
  var placed = List<Placement>()
  for index, request in requests {
    if outside.find(index) is some(at) {
      placed.push(row[at])
      continue
    }

    best = best_inside(rest, drawn, request, placed, options)
    stays_in = best is some(found)
      and (request.previous is not some(:outside(_))
        or total(placed) + 2.0 * found.hidden_share <= options.tolerance)
    if not stays_in {
      joined = (outside + [index]).sorted()
      if outside_model.place_row(plot, marks, joined.map(at => requests[at]), options)
          is some(longer) {
        return with_outside(joined, longer, plot, marks, requests, options)
      }
    }

    chosen = best else return :no_room_for(index)
    placed.push(chosen)
  }

  :placed(placed)
}

fn best_inside(
  plot: Rect,
  marks: [Mark],
  request: Request,
  earlier: [Placement],
  options: Options,
) -> Placement? {
  var scales = Scales(plot, marks), allowed = List<Placement>()
  for candidate in candidates.ranked(plot, request, SharedOptions(options)) {
    box = candidate.box
    if earlier.any(other => not are_apart(box, other.box, options)) { continue }

    hidden = touched(marks, box)
    hidden_share = scales.share_under(box)
    if hidden.any(index => marks[index].is_essential()) { continue }
    if total(earlier) + hidden_share > options.tolerance { continue }

    allowed.push(Placement {
      box,
      shape: candidate.shape,
      hidden,
      hidden_share,
      margin: none,
      plot,
    })
  }

  // Background is overlooked, except that a box hides nothing at all if it can.
  if allowed.any(each => each.hidden.is_empty()) { allowed.retain(each => each.hidden.is_empty()) }

  others = marks.filter(mark => mark.importance != :weight(0))
  clear = allowed.filter(each => touched(others, each.box).is_empty())
  roomy = clear.filter(each => {
    request.previous == each.position()
      or touched(others, each.box.grown(options.gap / 2)).is_empty()
  })

  (roomy + clear + allowed).min_by(
    each => each.hidden_share
      * candidates.standing(each.box, plot, request.previous, options.gap).factor
  )
}

pub fn are_apart(a: Rect, b: Rect, options: Options) -> Bool {
  not a.grown(max(options.gap - 1, 0)).meets(b)
}

pub fn touched(marks: [Mark], box: Rect) -> List<Int> {
  List.filled_by(marks.size, index => Int(index)).filter(index => model.touches(marks[index], box))
}

pub fn total(placed: [Placement]) -> F64 {
  var sum = 0.0
  for each in placed { sum += each.hidden_share }
  sum
}
