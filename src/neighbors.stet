// Finds the measured pixels around a place. Only pixels of the same step are neighbors, since a
// coarser one is an average over more ground.
import ./picture { Pixel, PixelPlace }
import ./regions { Ground }
import ./units { Step }

// One element's latest reading in each pixel.
pub type Neighbors { by_place: Map<PixelPlace, u32> }

// How many pixels across and down each neighbor lies.
pub const sides = [(1, 0), (-1, 0), (0, 1), (0, -1)]

// ## What the claims mean

// This doesn't call `Pixel.place`, so that a slip there can't change the code and its claims alike.
spec fn place_of(pixel: Pixel) -> PixelPlace {
  PixelPlace { x: pixel.x, y: pixel.y, step: pixel.step }
}

// Whether this has a reading just where one of the pixels is, and it's a reading from there.
pub spec fn Neighbors.come_from(self, pixels: [Pixel]) -> Bool {
  (every pixel in pixels { @by_place.has(place_of(pixel)) }) and every place, reading in @by_place {
    any pixel in pixels { place == place_of(pixel) and reading == pixel.reading }
  }
}

pub spec fn Neighbors.have(self, pixel: Pixel) -> Bool {
  @by_place.get(place_of(pixel)) == pixel.reading
}

pub spec fn Neighbors.lie_in(self, ground: Ground) -> Bool {
  every place, _ in @by_place {
    any pixel: Pixel { place == place_of(pixel) and ground.covers(pixel.area()) }
  }
}

pub spec fn are_neighbors(a: Pixel, b: Pixel) -> Bool {
  across = (Int(a.x) - b.x).abs()
  down = (Int(a.y) - b.y).abs()
  a.step == b.step and ((across == a.step and down == 0) or (across == 0 and down == a.step))
}

// ## Looking around

pub fn Neighbors.new(pixels: [Pixel]) -> Neighbors {
  claim result.come_from(pixels)

  var by_place = Map<PixelPlace, u32>()
  for pixel in pixels { by_place[pixel.place()] = pixel.reading }
  Neighbors { by_place }
}

// The pixel on one side of a place. Returns none if it wasn't measured.
pub fn Neighbors.next_to(self, place: PixelPlace, across: Int, down: Int) -> Pixel? {
  x = try u32.of(place.x + across * place.step)
  y = try u32.of(place.y + down * place.step)
  reading = try @by_place.get(PixelPlace { ..place, x, y })
  Pixel { x, y, step: place.step, reading }
}

// The measured pixels that share a side with a place, which needn't be measured itself.
pub fn Neighbors.beside(self, place: PixelPlace) -> List<Pixel> {
  sides.filter_map(((across, down)) => @next_to(place, across, down))
}

// The finer pixels in the cells that have no reading of their own at this step.
pub fn Neighbors.stand_ins(self, step: Step) -> List<Pixel> {
  claim every pixel in result { @have(pixel) and pixel.step < step }

  var found = List<Pixel>()
  for place, reading in @by_place {
    if place.step >= step or @by_place.has(place.within(step)) { continue }
    found.push(Pixel { x: place.x, y: place.y, step: place.step, reading })
  }

  found
}

// ## Jumps

pub fn jump_between(pixel: Pixel, other: Pixel) -> Int {
  (Int(other.reading) - pixel.reading).abs()
}

// Returns none if no neighbor was measured.
pub fn Neighbors.largest_jump(self, pixel: Pixel) -> Int? { @largest_jump_among(pixel, _ => true) }

// The same, among the neighbors that count. This runs for every pixel, so it builds no list of
// them.
pub fn Neighbors.largest_jump_among(self, pixel: Pixel, counts: fn(Pixel) -> Bool) -> Int? {
  var largest: Int? = none
  for (across, down) in sides {
    other = @next_to(pixel.place(), across, down) else continue
    if counts(other) { largest = max(largest else 0, jump_between(pixel, other)) }
  }

  largest
}

// ## Lemmas

// A jump is always between two measured pixels, so a gap is never one side of a boundary.
pub proof fn jumps_are_measured(nearby: Neighbors, pixels: [Pixel], pixel: Pixel) {
  require nearby.come_from(pixels)
  claim if nearby.largest_jump(pixel) returns some(jump) {
    any other in pixels {
      are_neighbors(pixel, other) and (Int(other.reading) - pixel.reading).abs() == jump
    }
  }

  claim if nearby.largest_jump(pixel) returns none {
    not pixels.any(other => are_neighbors(pixel, other))
  }
}

// What lies beside a cell is just what was measured there, so a gap passes nothing on.
pub proof fn only_measured_pixels_are_beside(nearby: Neighbors, pixels: [Pixel], cell: Pixel) {
  require nearby.come_from(pixels)
  claim if nearby.beside(cell.place()) returns found {
    (every pixel in found { pixels.has(pixel) and are_neighbors(cell, pixel) })
      and every other in pixels {
        if are_neighbors(cell, other) {
          found.any(pixel => pixel.x == other.x and pixel.y == other.y)
        }
      }
  }
}
