// Finds the parts of a sample that deserve a finer scan.
import ./goals { Goal, Readings }
import ./picture { Measurement, Pixel, Tile, labels_at }
import ./rect { Rect }
import ./units { Step }

// `promise` is what scanning each of its spots is worth.
pub data Patch { area: Rect, promise: F64 }

pub fn Patch.worth(self) -> F64 { @promise * F64(@area.spot_count()) }

pub spec fn are_inside(patches: [Patch], area: Rect) -> Bool {
  every patch in patches { area.covers(patch.area) }
}

// Returns the parts of the patches that are inside an area.
pub fn clip(patches: [Patch], area: Rect) -> List<Patch> {
  claim every patch in result { area.covers(patch.area) }
  claim every outer: Rect {
    if are_inside(patches, outer) { are_inside(result, outer) }
  }

  patches.filter_map(patch => {
    inside = patch.area.intersection(area)
    if inside.is_empty() { none } else { Patch { ..patch, area: inside } }
  })
}

// Returns the promising places that are only known more coarsely than `step`, on that step's grid.
// `pixels_for` gives an element's measured pixels, oldest first.
pub fn find(
  sample: Rect,
  steps: [Step],
  wanted: [Goal],
  step: Step,
  pixels_for: fn(Size) -> List<Pixel>,
) -> List<Patch> {
  var candidates = List<Patch>()
  for goal_number, goal in wanted {
    pixels = pixels_for(goal.element)
    nearby = Readings(if goal.kind is :edge { pixels[..] } else { [] })

    // Every element is measured in the same pixels, so each goal sees the same tiles.
    var at = 0
    for tile in picture.tiles(sample, steps, pixels) {
      best = tile.label else continue
      if best.step <= step { continue }
      if goal_number == 0 {
        candidates.push(Patch { area: tile.area.snap_out(step), promise: 0.0 })
      }

      candidates[at].promise += promise_for(goal, pixel_under(tile.area, best), nearby)
      at += 1
    }
  }

  candidates.retain(patch => patch.promise > 0.0)
  candidates
}

// Returns the cells of the step's grid in which any spot is already known at that step or a finer
// one. Crossing them again might save time, but would spend exposure that a finer scan may need.
pub fn settled(sample: Rect, steps: [Step], pixels: [Pixel], step: Step) -> List<Rect> {
  claim every pixel in pixels {
    every x: Int, y: Int {
      if pixel.step <= step and pixel.has(x, y) and sample.has(x, y) {
        result.any(area => area.has(x, y))
      }
    }
  }

  fine_tiles = picture.tiles(sample, steps, pixels.filter(pixel => pixel.step <= step))
  proof gaps_can_be_left_out(fine_tiles)
  picture.resolution(fine_tiles.filter(tile => tile.label is not none))
    .map(region => region.area.snap_out(step))
}

proof fn gaps_can_be_left_out(tiles: [Tile<Measurement>]) {
  decreases tiles.size
  claim every x: Int, y: Int {
    labels_at(tiles.filter(tile => tile.label is not none), x, y)
      == labels_at(tiles, x, y).filter(label => label is not none)
  }

  if tiles.size > 0 { gaps_can_be_left_out(tiles[..tiles.size - 1]) }
}

// A tile can be just what shows of a pixel, between finer ones.
fn pixel_under(area: Rect, best: Measurement) -> Pixel {
  corner = area.snap_out(best.step)
  Pixel { x: u32(corner.left), y: u32(corner.top), step: best.step, reading: best.reading }
}

// A signal at the threshold is worth the goal's weight, and each doubling adds that again, so one
// huge grain can't drown out the caller's weights.
fn promise_for(goal: Goal, pixel: Pixel, nearby: Readings) -> F64 {
  claim result == 0.0 or match goal.kind {
    :rich => pixel.reading >= goal.threshold
    :edge => nearby.largest_jump(pixel) is some(jump) and jump >= goal.threshold
  }

  signal = match goal.kind {
    :rich => Int(pixel.reading)
    :edge => nearby.largest_jump(pixel) else return 0.0
  }

  if signal < goal.threshold { return 0.0 }
  F64(goal.weight) * (1.0 + (F64(signal) / F64(goal.threshold)).log2())
}
