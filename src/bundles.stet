// A long list of strokes, cut into bundles so that a question can skip those that are far away.

import ./geometry { Point, Rect }
import ./stroke { Stroke, any_touches, total_winding }

type Bundle { bounds: Rect, strokes: List<Stroke> }
  claim every stroke in @strokes { @bounds.contains(stroke.bounds()) }

pub type Bundles { bundles: List<Bundle> }

pub spec fn Bundles.strokes(self) -> [Stroke] { joined(@bundles) }

spec fn joined(bundles: [Bundle]) -> [Stroke] { bundles.flat_map(bundle => bundle.strokes) }

// Any order gives the right answers. They come quickly if neighbors in the list are close together.
pub fn Bundles.new(strokes: [Stroke]) -> Bundles {
  claim result.strokes() == strokes

  // A question looks at every bundle and opens a few, which this size balances.
  size = strokes.size.isqrt() + 4
  var bundles = List<Bundle>(), start = 0
  while start < strokes.size {
    invariant 0 <= start <= strokes.size and joined(bundles) == strokes[..start]

    end = min(start + size, strokes.size)
    bundles.push(Bundle(strokes[start..end]))
    start = end
  }

  Bundles { bundles }
}

fn Bundle.new(strokes: [Stroke]) -> Bundle {
  require not strokes.is_empty()

  var bounds = strokes[0].bounds()
  for stroke in strokes { bounds = bounds.joined(stroke.bounds()) }
  Bundle { bounds, strokes }
}

pub fn Bundles.touches(self, box: Rect) -> Bool {
  claim result == any_touches(@strokes(), box)

  @bundles.any(bundle => bundle.touches(box))
}

fn Bundle.touches(self, box: Rect) -> Bool {
  claim result == any_touches(@strokes, box)

  // Only here is each stroke asked about many boxes that it misses, as when a long segment slants
  // past them, so only here does the cheap test pay. A footprint has already narrowed its cells to
  // the stroke's band, and `Mark.touches` is mostly asked about a few chosen boxes.
  @bounds.meets(box) and @strokes.any(stroke => stroke.may_touch(box) and stroke.touches(box))
}

// Adds up an amount for each stroke whose bounds meet the box.
pub fn Bundles.sum_near(self, box: Rect, amount: fn(Stroke) -> F64) -> F64 {
  var total = 0.0
  for bundle in @bundles {
    if not bundle.bounds.meets(box) { continue }
    for stroke in bundle.strokes {
      if stroke.bounds().meets(box) { total += amount(stroke) }
    }
  }

  total
}

// How many times the strokes wind around the point.
pub fn Bundles.winding(self, point: Point) -> i128 {
  claim result == total_winding(@strokes(), point)

  @bundles.sum(bundle => i128(bundle.winding(point)))
}

fn Bundle.winding(self, point: Point) -> Int {
  claim result == total_winding(@strokes, point)

  if not @bounds.left <= point.x <= @bounds.right { return 0 }
  @strokes.sum(stroke => stroke.winding(point))
}
