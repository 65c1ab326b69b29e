// Adds up overlapping exposures. A sample has far too many spots to visit, so this works on
// rectangles.
import ./rect { Rect }
import ./units { Dwell }

// Every spot in the area got this much beam.
pub data Exposure { area: Rect, dwell: Dwell }

// All the beam that one spot has had.
pub spec fn total_at(exposures: [Exposure], x: Int, y: Int) -> Int {
  exposures.sum(each => if each.area.has(x, y) { each.dwell } else { 0 })
}

// Returns the parts of an area that have had more than the allowance.
// allow(deep-input): each level uses up an edge of an exposure, and a session has only hundreds.
pub fn parts_over(area: Rect, allowance: Int, exposures: [Exposure]) -> List<Rect> {
  require not area.is_empty()
  decreases (area.right - area.left) + (area.bottom - area.top)

  // If it finds nothing, no spot is over.
  claim if result.is_empty() {
    every x in area.left..area.right {
      every y in area.top..area.bottom { total_at(exposures, x, y) <= allowance }
    }
  }

  // If it finds something, it can point to a spot that's over.
  claim if result.first() is some(part) {
    area.has(part.left, part.top) and total_at(exposures, part.left, part.top) > allowance
  }

  (everywhere, partial) = sort_out(area, exposures)
  if everywhere > allowance { return [area] }
  rest = allowance - everywhere
  if partial.sum(each => each.dwell) <= rest { return [] }

  // The most even cut keeps this shallow, whatever order the scans were made in.
  at = partial.find_min_by(each => larger_side(area, each.area)) else panic("some are partial")
  (first, second) = area.cut_along(partial[at].area)
  parts_over(first, rest, partial) + parts_over(second, rest, partial)
}

// The spots on the larger side of a cut along another rectangle's edge.
fn larger_side(area: Rect, other: Rect) -> Int {
  (first, second) = area.cut_along(other)
  max(first.spot_count(), second.spot_count())
}

// Returns the total of the exposures that cover all of an area, and those that cover part of it.
fn sort_out(area: Rect, exposures: [Exposure]) -> (Int, List<Exposure>) {
  claim every each in result.1 { area.overlaps(each.area) and not each.area.covers(area) }
  claim every x in area.left..area.right {
    every y in area.top..area.bottom {
      total_at(exposures, x, y) == result.0 + total_at(result.1, x, y)
    }
  }

  var everywhere = 0, partial = List<Exposure>()
  for done, each in exposures {
    invariant every x in area.left..area.right {
      every y in area.top..area.bottom {
        total_at(exposures[..done], x, y) == everywhere + total_at(partial, x, y)
      }
    }

    if each.area.covers(area) {
      everywhere += each.dwell
    } else if area.overlaps(each.area) {
      partial.push(each)
    }
  }

  (everywhere, partial)
}
