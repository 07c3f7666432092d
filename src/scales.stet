// Weighs what one box hides, mark by mark. That's slower than the occupancy map, but never low.

import ./gauge { Gauge, Portion, whole }
import ./geometry { Rect }
import ./mark { Mark, nothing_is_outside_the_bounds, touching_a_bar_is_meeting_it }
import ./weight_rules { Weights }

// There's a load for each mark.
pub type Scales {
  pub readonly plot: Rect,
  pub readonly marks: [Mark],
  loads: List<Load>,
  total: i128,
}
  claim are_loads_for(@loads, @marks, @plot)
  claim @total == weight_rules.total(@marks, @plot)

// A mark only gets its gauge when a box comes near it.
type Load { weight: u32, bounds: Rect, gauge: Box<Gauge>? = none }

spec fn are_loads_for(loads: [Load], marks: [Mark], plot: Rect) -> Bool {
  loads.size == marks.size and every index, load in loads { load.is_for(marks[index], plot) }
}

spec fn Load.is_for(self, mark: Mark, plot: Rect) -> Bool {
  opaque
  @weight == weight_rules.weight_of(mark, plot)
    and (@weight == 0 or mark.shape.has_bounds(@bounds))
    and if @gauge is some(made) { made.is_for(mark.shape) }
}

pub fn Scales.new(plot: Rect, marks: [Mark]) -> Scales {
  claim result.plot == plot and result.marks == marks

  loads = marks.map(mark => Load(mark, plot))
  var total: i128 = 0
  for index, load in loads {
    invariant total == weight_rules.total(marks[..index], plot)

    total += i128(load.weight) * whole
  }

  Scales { plot, marks, loads, total }
}

fn Load.new(mark: Mark, plot: Rect) -> Load {
  claim result.is_for(mark, plot)

  if mark.importance is :weight(weight)
      and mark.touches(plot)
      and mark.shape.bounds() is some(bounds) {
    return Load { weight, bounds }
  }

  Load { weight: 0, bounds: plot }
}

pub fn Scales.share_under(edit self, box: Rect) -> F64 {
  proved require @plot.contains(box)
  claim @plot == old @plot and @marks == old @marks
  claim weight_rules.is_share_under(result, box, @plot, @marks)

  var hidden: i128 = 0
  for index in 0..@loads.size {
    invariant are_loads_for(@loads, @marks, @plot)
    invariant weight_rules.is_hidden_weight(hidden, box, @plot, @marks[..index])

    hidden += @loads[index].weight_under(box, @marks[index], @plot)
  }

  proof weight_rules.gives_a_share(Weights { hidden, total: @total }, box, @plot, @marks)
  if hidden == 0 { 0.0 } else { F64(hidden) / F64(@total) }
}

fn Load.weight_under(edit self, box: Rect, mark: Mark, plot: Rect) -> i128 {
  proved require @is_for(mark, plot), plot.contains(box)
  claim @is_for(mark, plot)
  claim weight_rules.least_hidden(mark, plot, box)
    <= result
    <= weight_rules.most_hidden(mark, plot, box)

  if @weight == 0 { return 0 }
  i128(@weight) * @portion_under(box, mark, plot)
}

fn Load.portion_under(edit self, box: Rect, mark: Mark, plot: Rect) -> Portion {
  proved require @is_for(mark, plot), plot.contains(box), @weight > 0
  claim @is_for(mark, plot)
  claim weight_rules.least_portion(mark, plot, box)
    <= result
    <= weight_rules.most_portion(mark, plot, box)

  proof nothing_is_outside_the_bounds(mark.shape, @bounds, box)
  if not @bounds.meets(box) { return 0 }
  if box.contains(@bounds) { return whole }

  if mark.shape.as_bar() is some(bar) {
    proof touching_a_bar_is_meeting_it(mark, bar, box)
    return bar_portion(bar, plot, box)
  }

  if @gauge is none {
    @gauge = Box.of(Gauge(mark.shape, @bounds.overlap(plot) else never))
  }

  made = @gauge else never
  if made.touches(box) { made.portion_under(box) } else { 0 }
}

fn bar_portion(bar: Rect, plot: Rect, box: Rect) -> Portion {
  proved require plot.contains(box)
  claim result == if bar.meets(box) { weight_rules.bar_portion(bar, plot, box) } else { 0 }

  hidden = bar.overlap(box) else return 0
  shown = bar.overlap(plot) else never
  prove weight_rules.shared_area(bar, box) == hidden.area()
  prove weight_rules.shared_area(bar, plot) == shown.area()
  if shown.area() == 0 { return whole }

  portion_of(hidden.area(), shown.area())
}

fn portion_of(part: Int, all: Int) -> Portion {
  require 0 <= part <= all, all > 0
  claim result == weight_rules.rounded_up(part, all)

  Int((i128(part) * whole + all - 1) / all)
}
