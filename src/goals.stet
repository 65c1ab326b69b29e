// What the caller is looking for, and how strongly a measurement shows it. All of this works from
// measured pixels alone, so a missing one is neither a low reading nor one side of a boundary.
import ./conditions { Condition }
import ./picture { Pixel, PixelPlace }
import ./readings { max_reading }
import ./refusal { Refusal }
import ./regions { Ground }
import ./units { Step }

// A pixel's *signal* is its reading for `rich`, and its largest difference from a neighbor for
// `edge`.
pub type Kind = rich | edge

pub const max_weight = 100
pub type Weight = Int where 0 <= it <= max_weight

// This goes one past the largest reading, as a caller's threshold or a saved one may.
pub const max_threshold = max_reading + 1
pub type Threshold = Int where 1 <= it <= max_threshold

// What a goal is narrowed to. Without a region, it has the whole sample.
pub data Aim { region: Text? = none, conditions: List<Condition> = [] }

// The order of the conditions doesn't matter.
pub fn Aim.is_same_as(self, other: Aim) -> Bool {
  @region == other.region
    and @conditions.all(each => other.conditions.has(each))
    and other.conditions.all(each => @conditions.has(each))
}

// What an aim comes to in one session. The *misfits* are the pixels whose own readings fail one of
// its conditions. Those are only promising across a boundary from a pixel that meets them.
pub data Scope { ground: Ground, misfits: Set<PixelPlace> = Set() }

pub fn Scope.admits(self, pixel: Pixel) -> Bool {
  @ground.covers(pixel.area()) and not @misfits.has(pixel.place())
}

// A pixel is promising if the goal is aimed at it, and its signal reaches the threshold.
pub data Goal { kind: Kind, element: Size, weight: Weight, threshold: Threshold, aim: Aim = Aim {} }

// How many times the survey's noise a signal has to stand out by.
const noise_multiple = 5

// The latest reading of each pixel, by its x, y and step.
pub type Readings { by_place: Map<(Int, Int, Int), Int> }

// Whether this has a reading just where one of the pixels is, and it's a reading from there.
pub spec fn Readings.come_from(self, pixels: [Pixel]) -> Bool {
  (every pixel in pixels { @by_place.has((pixel.x, pixel.y, pixel.step)) })
    and every place, reading in @by_place {
      any pixel in pixels {
        place == (pixel.x, pixel.y, pixel.step) and reading == pixel.reading
      }
    }
}

pub spec fn Readings.have(self, pixel: Pixel) -> Bool {
  @by_place.get((pixel.x, pixel.y, pixel.step)) == Int(pixel.reading)
}

pub spec fn Readings.lie_in(self, ground: Ground) -> Bool {
  every place, _ in @by_place {
    any pixel: Pixel {
      place == (pixel.x, pixel.y, pixel.step) and ground.covers(pixel.area())
    }
  }
}

pub spec fn are_neighbors(a: Pixel, b: Pixel) -> Bool {
  across = (Int(a.x) - b.x).abs()
  down = (Int(a.y) - b.y).abs()
  a.step == b.step and ((across == a.step and down == 0) or (across == 0 and down == a.step))
}

pub fn Readings.new(pixels: [Pixel]) -> Readings {
  claim result.come_from(pixels)

  var by_place = Map<(Int, Int, Int), Int>()
  for pixel in pixels { by_place[(pixel.x, pixel.y, pixel.step)] = pixel.reading }
  Readings { by_place }
}

// Only pixels of the same step are compared, since a coarser one is an average over more ground.
fn Readings.difference(self, pixel: Pixel, across: Int, down: Int) -> Int? {
  place = (pixel.x + across * pixel.step, pixel.y + down * pixel.step, Int(pixel.step))
  neighbor = try @by_place.get(place)
  (neighbor - pixel.reading).abs()
}

pub const sides = [(1, 0), (-1, 0), (0, 1), (0, -1)]

// Returns none if no neighbor was measured.
pub fn Readings.largest_jump(self, pixel: Pixel) -> Int? {
  sides.filter_map(((across, down)) => @difference(pixel, across, down)).max()
}

// Returns none for an `edge` if no neighbor was measured.
pub fn Readings.signal(self, kind: Kind, pixel: Pixel) -> Int? {
  match kind {
    :rich => Int(pixel.reading)
    :edge => @largest_jump(pixel)
  }
}

// The measured pixels of a step that share a side with the cell of that step at x and y.
pub fn Readings.beside(self, x: Int, y: Int, step: Step) -> List<Pixel> {
  sides.filter_map(((across, down)) => {
    (left, top) = (x + across * step, y + down * step)
    reading = try @by_place.get((left, top, step))
    Pixel { x: u32(left), y: u32(top), step: u32(step), reading: u32(reading) }
  })
}

// The finer pixels in the cells that have no reading of their own at this step.
pub fn Readings.stand_ins(self, step: Step) -> List<Pixel> {
  claim every pixel in result { @have(pixel) and pixel.step < step }

  var found = List<Pixel>()
  for (x, y, finer), reading in @by_place {
    if finer >= step or @by_place.has((x - x % step, y - y % step, step)) { continue }
    found.push(Pixel { x: u32(x), y: u32(y), step: u32(finer), reading: u32(reading) })
  }

  found
}

// The same as `largest_jump`, among the neighbors that the scope admits.
pub fn Readings.largest_admitted_jump(self, pixel: Pixel, scope: Scope) -> Int? {
  claim if result is some(jump) { @admit_a_jump(pixel, jump, scope) }

  @beside(pixel.x, pixel.y, pixel.step)
    .filter(other => scope.admits(other))
    .map(other => (Int(other.reading) - pixel.reading).abs())
    .max()
}

// Whether the scope admits a measured neighbor whose reading differs by at least this much.
pub spec fn Readings.admit_a_jump(self, pixel: Pixel, jump: Int, scope: Scope) -> Bool {
  any other: Pixel {
    @have(other)
      and are_neighbors(pixel, other)
      and scope.admits(other)
      and (Int(other.reading) - pixel.reading).abs() >= jump
  }
}

// A jump is always between two measured pixels, so a gap is never one side of a boundary.
pub proof fn jumps_are_measured(nearby: Readings, pixels: [Pixel], pixel: Pixel) {
  require nearby.come_from(pixels)
  claim if nearby.largest_jump(pixel) returns some(jump) {
    any other in pixels {
      are_neighbors(pixel, other) and (Int(other.reading) - pixel.reading).abs() == jump
    }
  }

  claim if nearby.largest_jump(pixel) returns none {
    not pixels.any(other => are_neighbors(pixel, other))
  }
}

// What lies beside a cell is just what was measured there, so a gap passes nothing on.
pub proof fn only_measured_pixels_are_beside(
  nearby: Readings,
  pixels: [Pixel],
  cell: Pixel,
  step: Step,
) {
  require nearby.come_from(pixels), cell.step == step
  claim if nearby.beside(cell.x, cell.y, step) returns found {
    (every pixel in found { pixels.has(pixel) and are_neighbors(cell, pixel) })
      and every other in pixels {
        if are_neighbors(cell, other) {
          found.any(pixel => pixel.x == other.x and pixel.y == other.y)
        }
      }
  }
}

// Whether any pixel that the scope admits has a signal that's at least this strong in its ground.
pub spec fn is_reached(threshold: Int, kind: Kind, pixels: [Pixel], scope: Scope) -> Bool {
  any pixel in pixels {
    scope.admits(pixel) and match kind {
      :rich => pixel.reading >= threshold
      :edge => any other in pixels {
        scope.ground.covers(other.area())
          and are_neighbors(pixel, other)
          and (Int(other.reading) - pixel.reading).abs() >= threshold
      }
    }
  }
}

// Chooses a threshold that stands clear of the survey's noise in the ground, misfits included.
// Fails unless a pixel that the scope admits reaches it.
pub fn default_threshold(kind: Kind, survey: [Pixel], scope: Scope) -> Threshold {
  claim if succeeds { is_reached(result, kind, survey, scope) }

  pixels = scope.ground.select(survey)
  nearby = Readings(pixels)
  jumps = sorted_jumps(pixels, nearby)

  // With no misfits, every jump is a signal, which saves looking up each pixel's neighbors again.
  found = if kind is :edge and scope.misfits.is_empty() {
    jumps.last()
  } else {
    strongest_signal(kind, pixels, scope, nearby)
  }

  strongest = found else fail Refusal.threshold(strongest: none)
  noise = if jumps.is_empty() { 1 } else { max(jumps[jumps.size / 2], 1) }
  threshold = background(kind, pixels) + noise_multiple * noise
  if strongest < threshold { fail Refusal.threshold(strongest) }
  threshold
}

// `pixels` are those in the scope's ground.
fn strongest_signal(kind: Kind, pixels: [Pixel], scope: Scope, nearby: Readings) -> Int? {
  proved require nearby.come_from(pixels),
    every pixel in pixels { scope.ground.covers(pixel.area()) }
  claim if result is some(strongest) { is_reached(strongest, kind, pixels, scope) }

  var strongest: Int? = none
  for pixel in pixels {
    if not scope.admits(pixel) { continue }
    proof jumps_are_measured(nearby, pixels, pixel)
    signal = nearby.signal(kind, pixel) else continue
    if strongest is some(best) and best >= signal { continue }
    strongest = signal
  }

  strongest
}

fn background(kind: Kind, pixels: [Pixel]) -> Int {
  if kind is :edge { return 0 }
  pixels.map(pixel => Int(pixel.reading)).sorted()[(pixels.size - 1) / 4]
}

// The difference between each pair of neighbors.
fn sorted_jumps(pixels: [Pixel], nearby: Readings) -> List<Int> {
  proved require nearby.come_from(pixels)
  claim every jump in result { is_a_jump(jump, pixels) }

  var jumps = List<Int>()
  for pixel in pixels {
    invariant every jump in jumps { is_a_jump(jump, pixels) }

    if nearby.difference(pixel, 1, 0) is some(jump) { jumps.push(jump) }
    if nearby.difference(pixel, 0, 1) is some(jump) { jumps.push(jump) }
  }

  jumps.sort()
  jumps
}

spec fn is_a_jump(jump: Int, pixels: [Pixel]) -> Bool {
  any pixel in pixels {
    any other in pixels {
      are_neighbors(pixel, other) and (Int(other.reading) - pixel.reading).abs() == jump
    }
  }
}
