// What the claims say of the share of a plot's weight that a box hides.

import ./gauge { whole }
import ./geometry { Rect }
import ./mark { Mark }
import ./rules

// Each weight is counted in `whole` parts.
pub data Weights { hidden: i128, total: i128 }

pub spec fn is_share_under(share: F64, box: Rect, plot: Rect, marks: [Mark]) -> Bool {
  opaque
  any weights: Weights {
    weights.are_for(box, plot, marks) and identical(share, weights.share())
  }
}

spec fn Weights.are_for(self, box: Rect, plot: Rect, marks: [Mark]) -> Bool {
  @total == total(marks, plot) and is_hidden_weight(@hidden, box, plot, marks)
}

spec fn Weights.share(self) -> F64 {
  if @hidden == 0 { 0.0 } else { F64(@hidden) / F64(@total) }
}

pub spec fn total(marks: [Mark], plot: Rect) -> Int {
  marks.sum(mark => weight_of(mark, plot) * whole)
}

// An essential mark has no weight, and nor has one that's off the plot.
pub spec fn weight_of(mark: Mark, plot: Rect) -> Int {
  if mark.importance is :weight(weight) and mark.shape.meets(plot) { weight } else { 0 }
}

pub spec fn is_hidden_weight(hidden: Int, box: Rect, plot: Rect, marks: [Mark]) -> Bool {
  marks.sum(mark => least_hidden(mark, plot, box)) <= hidden
    and hidden <= marks.sum(mark => most_hidden(mark, plot, box))
}

pub spec fn least_hidden(mark: Mark, plot: Rect, box: Rect) -> Int {
  opaque
  weight_of(mark, plot) * least_portion(mark, plot, box)
}

pub spec fn most_hidden(mark: Mark, plot: Rect, box: Rect) -> Int {
  opaque
  weight_of(mark, plot) * most_portion(mark, plot, box)
}

// These two only differ for a disc, a line or an area other than a bar, when it's partly covered.
pub spec fn least_portion(mark: Mark, plot: Rect, box: Rect) -> Int {
  known_portion(mark, plot, box) else 0
}

pub spec fn most_portion(mark: Mark, plot: Rect, box: Rect) -> Int {
  known_portion(mark, plot, box) else whole
}

spec fn known_portion(mark: Mark, plot: Rect, box: Rect) -> Int? {
  if not mark.shape.meets(box) { return 0 }
  if mark.shape.is_within(box) { return whole }

  bar_portion(try mark.shape.as_bar(), plot, box)
}

pub spec fn bar_portion(bar: Rect, plot: Rect, box: Rect) -> Int {
  rounded_up(shared_area(bar, box), shared_area(bar, plot))
}

pub spec fn rounded_up(part: Int, all: Int) -> Int {
  opaque
  if all <= 0 { whole } else { (part * whole + all - 1) / all }
}

pub spec fn shared_area(a: Rect, b: Rect) -> Int {
  opaque
  width = min(a.right, b.right) - max(a.left, b.left)
  height = min(a.bottom, b.bottom) - max(a.top, b.top)
  max(width, 0) * max(height, 0)
}

pub proof fn gives_a_share(weights: Weights, box: Rect, plot: Rect, marks: [Mark]) {
  require weights.are_for(box, plot, marks)
  claim is_share_under(weights.share(), box, plot, marks)
}

pub proof fn background_adds_nothing(box: Rect, plot: Rect, marks: [Mark]) {
  require marks.size <= 1 << 48
  claim if rules.touches_only_background(box, marks) { is_share_under(0.0, box, plot, marks) }

  if rules.touches_only_background(box, marks) {
    sum_bounds(marks, mark => least_hidden(mark, plot, box), 0, 0)
    sum_bounds(marks, mark => most_hidden(mark, plot, box), 0, 0)
    sum_bounds(marks, mark => weight_of(mark, plot) * whole, 0, whole << 32)
    gives_a_share(Weights { hidden: 0, total: total(marks, plot) }, box, plot, marks)
  }
}
