// What the caller is looking for, and how strongly a measurement shows it. All of this works from
// measured pixels alone, so a missing one is neither a low reading nor one side of a boundary.
import ./conditions { Condition }
import ./neighbors { Neighbors, are_neighbors, jump_between }
import ./picture { Pixel, PixelPlace }
import ./readings { max_reading }
import ./refusal { Refusal }
import ./regions { Ground }

// A pixel's *signal* is its reading for `rich`, and its largest difference from a neighbor for
// `edge`.
pub type Kind = rich | edge

pub const max_weight = 100
pub type Weight = Int where 0 <= it <= max_weight

// This goes one past the largest reading, as a caller's threshold or a saved one may.
pub const max_threshold = max_reading + 1
pub type Threshold = Int where 1 <= it <= max_threshold

// What a goal is narrowed to. Without a region, it has the whole sample.
pub data Aim { region: Text? = none, conditions: List<Condition> = [] }

// The order of the conditions doesn't matter.
pub fn Aim.is_same_as(self, other: Aim) -> Bool {
  @region == other.region
    and @conditions.all(each => other.conditions.has(each))
    and other.conditions.all(each => @conditions.has(each))
}

// What an aim comes to in one session. The *misfits* are the pixels whose own readings fail one of
// its conditions. Those are only promising across a boundary from a pixel that meets them.
pub data Scope { ground: Ground, misfits: Set<PixelPlace> = Set() }

pub fn Scope.admits(self, pixel: Pixel) -> Bool {
  @ground.covers(pixel.area()) and not @misfits.has(pixel.place())
}

// A pixel is promising if it's in the goal's ground, meets the conditions, and has a signal that
// reaches the threshold. For an `edge`, so is a pixel of that ground across such a jump, even if it
// fails them.
pub data Goal { kind: Kind, element: Size, weight: Weight, threshold: Threshold, aim: Aim = Aim {} }

// A signal at the threshold is worth the goal's weight, and each doubling adds that again, so one
// huge grain can't drown out the caller's weights.
pub fn Goal.promise_of(self, signal: Int) -> F64 {
  if signal < @threshold { return 0.0 }
  F64(@weight) * (1.0 + (F64(signal) / F64(@threshold)).log2())
}

// Returns none for an `edge` if no neighbor was measured.
pub fn Kind.signal(self, pixel: Pixel, nearby: Neighbors) -> Int? {
  match self {
    :rich => Int(pixel.reading)
    :edge => nearby.largest_jump(pixel)
  }
}

// The pixel's largest jump to a neighbor that this admits. Returns none if there's no such
// neighbor.
pub fn Scope.largest_admitted_jump(self, pixel: Pixel, nearby: Neighbors) -> Int? {
  claim if result is some(jump) { @admits_a_jump(pixel, jump, nearby) }

  nearby.largest_jump_among(pixel, other => @admits(other))
}

// Whether this admits a measured neighbor whose reading differs by at least this much.
pub spec fn Scope.admits_a_jump(self, pixel: Pixel, jump: Int, nearby: Neighbors) -> Bool {
  any other: Pixel {
    nearby.have(other)
      and are_neighbors(pixel, other)
      and @admits(other)
      and (Int(other.reading) - pixel.reading).abs() >= jump
  }
}

// ## Default thresholds

// How many times the survey's noise a signal has to stand out by.
const noise_multiple = 5

// Whether any pixel that the scope admits has a signal that's at least this strong in its ground.
pub spec fn is_reached(threshold: Int, kind: Kind, pixels: [Pixel], scope: Scope) -> Bool {
  any pixel in pixels {
    scope.admits(pixel) and match kind {
      :rich => pixel.reading >= threshold
      :edge => any other in pixels {
        scope.ground.covers(other.area())
          and are_neighbors(pixel, other)
          and (Int(other.reading) - pixel.reading).abs() >= threshold
      }
    }
  }
}

// Chooses a threshold that stands clear of the survey's noise in the ground, misfits included.
// Fails unless a pixel that the scope admits reaches it.
pub fn default_threshold(kind: Kind, survey: [Pixel], scope: Scope) -> Threshold {
  claim if succeeds { is_reached(result, kind, survey, scope) }

  pixels = scope.ground.select(survey)
  nearby = Neighbors(pixels)
  jumps = sorted_jumps(pixels, nearby)

  // With no misfits, every jump is a signal, which saves looking up each pixel's neighbors again.
  found = if kind is :edge and scope.misfits.is_empty() {
    jumps.last()
  } else {
    strongest_signal(kind, pixels, scope, nearby)
  }

  strongest = found else fail Refusal.threshold(strongest: none)
  noise = if jumps.is_empty() { 1 } else { max(jumps[jumps.size / 2], 1) }
  threshold = background(kind, pixels) + noise_multiple * noise
  if strongest < threshold { fail Refusal.threshold(strongest) }
  threshold
}

// `pixels` are those in the scope's ground.
fn strongest_signal(kind: Kind, pixels: [Pixel], scope: Scope, nearby: Neighbors) -> Int? {
  proved require nearby.come_from(pixels),
    every pixel in pixels { scope.ground.covers(pixel.area()) }
  claim if result is some(strongest) { is_reached(strongest, kind, pixels, scope) }

  var strongest: Int? = none
  for pixel in pixels {
    if not scope.admits(pixel) { continue }
    proof neighbors.jumps_are_measured(nearby, pixels, pixel)
    signal = kind.signal(pixel, nearby) else continue
    if strongest is some(best) and best >= signal { continue }
    strongest = signal
  }

  strongest
}

fn background(kind: Kind, pixels: [Pixel]) -> Int {
  if kind is :edge { return 0 }
  pixels.map(pixel => Int(pixel.reading)).sorted()[(pixels.size - 1) / 4]
}

// The difference between each pair of neighbors.
fn sorted_jumps(pixels: [Pixel], nearby: Neighbors) -> List<Int> {
  proved require nearby.come_from(pixels)
  claim every jump in result { is_a_jump(jump, pixels) }

  var jumps = List<Int>()
  for pixel in pixels {
    invariant every jump in jumps { is_a_jump(jump, pixels) }

    if nearby.next_to(pixel.place(), 1, 0) is some(right) { jumps.push(jump_between(pixel, right)) }
    if nearby.next_to(pixel.place(), 0, 1) is some(below) { jumps.push(jump_between(pixel, below)) }
  }

  jumps.sort()
  jumps
}

spec fn is_a_jump(jump: Int, pixels: [Pixel]) -> Bool {
  any pixel in pixels {
    any other in pixels {
      are_neighbors(pixel, other) and (Int(other.reading) - pixel.reading).abs() == jump
    }
  }
}
