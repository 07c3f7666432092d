// Says exactly whether a box touches any of some marks, without looking at each of them.

import ./bundles { Bundles }
import ./geometry { Point, Rect, max_coordinate }
import ./mark { Mark }
import ./stroke { Stroke, any_touches, total_winding }

// `tiers` has the strokes of every mark. Marks that are about as slow share a tier, and the
// quickest tier is asked first. Each of `areas` has one area's edges again, to find the boxes that
// are wholly inside it.
pub type Obstacles { tiers: List<Bundles>, areas: List<Area> }

// `size` is the area of the rectangle around it.
type Area { edges: Bundles, size: Int } where size >= 0

// Each tier takes marks up to 2^8 times slower than the last. That's fine enough to separate dots
// from a long unsorted line, so a box that touches a dot never asks the line. It's coarse because a
// box that's clear has to ask every tier. The exact factor only affects speed.
const bits_per_tier = 8

// Slowness is an Int, so this many tiers cover all of its range.
const tier_count = 64 / bits_per_tier

// A tier that's still being filled. Bundles can't be added to, and can only be cut once their
// strokes are sorted, so the strokes are piled up first. `slowness` is the sum for the pile's
// marks, and sets the order of the tiers, since a million quick marks can take longer than one slow
// one.
data Pile { strokes: List<Stroke> = [], slowness: Int = 0 }

// The foreground is every mark that isn't background, so it includes the essential ones.
pub type Selection = all | foreground | essential

fn Selection.has(self, mark: Mark) -> Bool {
  match self {
    :all => true
    :foreground => not mark.is_background()
    :essential => mark.is_essential()
  }
}

// What `touches` answers, with nothing skipped.
pub spec fn Obstacles.blocks(self, box: Rect) -> Bool {
  (any tier in @tiers { any_touches(tier.strokes(), box) }) or any_encloses(@areas, box.top_left())
}

spec fn any_encloses(areas: [Area], point: Point) -> Bool {
  any area in areas { total_winding(area.edges.strokes(), point) != 0 }
}

pub spec fn has_touching(marks: [Mark], selection: Selection, box: Rect) -> Bool {
  any mark in marks { selection.has(mark) and mark.touches(box) }
}

pub fn Obstacles.new(marks: [Mark], selection: Selection) -> Obstacles {
  claim every box: Rect { result.blocks(box) == has_touching(marks, selection, box) }

  var piles = List.filled(tier_count, Pile {}), areas = List<Area>()
  for at, mark in marks {
    invariant every box: Rect {
      (any pile in piles { any_touches(pile.strokes, box) }) == any done in marks[..at] {
        selection.has(done) and any_touches(done.shape.strokes(), box)
      }
    }

    invariant every point: Point {
      any_encloses(areas, point)
        == any done in marks[..at] { selection.has(done) and done.shape.winds_around(point) }
    }

    if not selection.has(mark) { continue }

    own = List.filled_by(mark.shape.stroke_count(), index => mark.shape.stroke(index))
    prove own == mark.shape.strokes()
    if mark.shape is :area(outline) and not outline.is_empty() {
      areas.push(Area { edges: Bundles(own), size: Rect.around(outline).area() })
    }

    slowness = slowness_of(own)
    edit pile = piles[min(slowness.bit_width() / bits_per_tier, tier_count - 1)]
    pile.strokes.extend(own)
    pile.slowness = pile.slowness.saturating_add(slowness)
  }

  for edit pile in piles { pile.strokes.sort_by_int(stroke => z_order(stroke.from)) }
  piles.sort_by_int(pile => pile.slowness)
  areas.sort_by_int(area => -area.size)
  Obstacles { tiers: piles.map(pile => Bundles(pile.strokes)), areas }
}

pub fn Obstacles.touches(self, box: Rect) -> Bool {
  claim result == @blocks(box)

  // The order is only for speed. A large area settles most questions at once, while an area that's
  // smaller than the box can't hold it.
  large = @areas.partition_point(area => area.size >= box.area())
  corner = box.top_left()
  @areas[..large].any(area => area.encloses(corner))
    or @tiers.any(tier => tier.touches(box))
    or @areas[large..].any(area => area.encloses(corner))
}

fn Area.encloses(self, point: Point) -> Bool { @edges.winding(point) != 0 }

// How slow these are to rule out. A box has to ask each stroke whose bounds it meets, and in a line
// whose points aren't sorted, that can be nearly all of them.
fn slowness_of(strokes: [Stroke]) -> Int {
  var area = 0
  for stroke in strokes { area = area.saturating_add(stroke.bounds().area()) }
  area
}

// Interleaves the bits of x and y, so that points which sort together are mostly close together.
fn z_order(point: Point) -> Int {
  spread_bits(point.x + max_coordinate) | (spread_bits(point.y + max_coordinate) << 1)
}

// Puts a 0 before each of a number's 30 bits.
fn spread_bits(number: Int) -> Int {
  require 0 <= number < 1 << 30

  var bits = (number | (number << 16)) & 0x0000_ffff_0000_ffff
  bits = (bits | (bits << 8)) & 0x00ff_00ff_00ff_00ff
  bits = (bits | (bits << 4)) & 0x0f0f_0f0f_0f0f_0f0f
  bits = (bits | (bits << 2)) & 0x0333_3333_3333_3333
  (bits | (bits << 1)) & 0x0555_5555_5555_5555
}
