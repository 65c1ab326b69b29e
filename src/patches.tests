import ./model
import ./picture { PixelPlace }
import ./regions { Ground }

const rich = Goal { kind: :rich, element: 0, weight: 1, threshold: 100 }
const edge = Goal { kind: :edge, element: 0, weight: 3, threshold: 100 }

fn cell(column: u32, reading: u32) -> Pixel { Pixel { x: column * 8, y: 0, step: 8, reading } }

// Searches a sample of one row of six cells. Those that aren't given are gaps.
fn search(wanted: [Goal], step: Step, pixels: [Pixel]) -> List<Patch> {
  sample = Rect { left: 0, top: 0, right: 48, bottom: 8 }
  find(
    sample,
    [8, 4, 1],
    wanted,
    step,
    _ => Scope { ground: Ground { area: sample } },
    _ => copy pixels,
  )
}

fn promises(found: [Patch]) -> List<(Int, F64)> {
  found.map(patch => (patch.area.left, patch.promise))
}

test "goals add up, by their weights and the strength of their signals" {
  pixels = [cell(0, 0), cell(1, 99), cell(2, 100), cell(3, 200)]
  expect promises(search([rich], 4, pixels)) == [(16, 1.0), (24, 2.0), (32, 2.0)]
  expect promises(search([rich, edge], 4, pixels)) == [(16, 4.0), (24, 5.0), (32, 5.0)]
}

test "an unmeasured cell makes no boundary, where a zero would" {
  expect search([edge], 4, [cell(0, 100), cell(2, 100)]) == []
  expect promises(search([edge], 4, [cell(0, 100), cell(1, 0), cell(2, 100)]))
    == [(0, 3.0), (8, 3.0), (16, 3.0), (24, 3.0)]
}

test "a finer reading takes the place of the survey's" {
  pixels = [
    cell(0, 100),
    Pixel { x: 0, y: 0, step: 4, reading: 0 },
    Pixel { x: 4, y: 0, step: 4, reading: 400 },
  ]
  unscanned = Patch { area: Rect { left: 0, top: 4, right: 8, bottom: 8 }, promise: 1.0 }
  grain = Patch { area: Rect { left: 4, top: 0, right: 8, bottom: 4 }, promise: 3.0 }
  gap = Patch { area: Rect { left: 8, top: 0, right: 16, bottom: 8 }, promise: 1.0 }
  expect search([rich], 4, pixels) == [unscanned, gap]
  expect search([rich], 1, pixels) == [grain, unscanned, gap]
}

// ## Drawn samples

// These make signals of 1, 2 and 4 times the threshold, and some in between.
table Shade | reading: u32? {
  gap       | none
  zero      | 0
  faint     | 99
  plain     | 100
  bright    | 200
  brightest | 400
}

// The drawn sample has 5 by 5 cells, and its steps are 4, 2 and 1.
const side = 20
type Spot = u32 where it < side
type Fineness = Int where 0 <= it <= 2
type Reported = Int where 0 <= it <= 25

fn latest_at(pixels: [Pixel], x: Int, y: Int, step: Int) -> Int? {
  found = try pixels.last_where(pixel => {
    pixel.step == step and pixel.x <= x < pixel.x + step and pixel.y <= y < pixel.y + step
  })

  Int(found.reading)
}

fn beside(x: Int, y: Int, step: Int) -> [(Int, Int); 4] {
  [(x - step, y), (x + step, y), (x, y - step), (x, y + step)]
}

// The third element's goals have a condition, which these readings fail.
fn meets(goal: Goal, reading: Int) -> Bool { goal.element != 2 or reading is not (0 | 200) }

// What a spot's pixel of one step is worth to a goal, in the words of NOTES.md.
fn own_worth(goal: Goal, pixels: [Pixel], x: Int, y: Int, step: Int) -> F64 {
  own = latest_at(pixels, x, y, step) else return 0.0
  if goal.kind is :rich and not meets(goal, own) { return 0.0 }
  jumps = beside(x, y, step)
    .filter_map(((other_x, other_y)) => latest_at(pixels, other_x, other_y, step))
    .filter(other => meets(goal, own) or meets(goal, other))
    .map(other => (other - own).abs())
  signal = if goal.kind is :rich { own } else { jumps.max() else 0 }
  if signal < goal.threshold { return 0.0 }
  F64(goal.weight) * (1.0 + (F64(signal) / F64(goal.threshold)).log2())
}

fn spot_worth(goal: Goal, pixels: [Pixel], x: Int, y: Int, step: Int) -> F64 {
  if [1, 2, 4].first_where(each => latest_at(pixels, x, y, each) is not none) is some(finest) {
    return if finest > step { own_worth(goal, pixels, x, y, finest) } else { 0.0 }
  }

  var best = 0.0
  for (other_x, other_y) in model.around_cell(x, y, 4) {
    is_surveyed = latest_at(pixels, other_x, other_y, 4) is not none
    for each in [1, 2, 4] {
      if is_surveyed and each < 4 { continue }
      best = max(best, own_worth(goal, pixels, other_x, other_y, each))
    }
  }

  best
}

fn misfits(goal: Goal, pixels: [Pixel]) -> Set<PixelPlace> {
  failing = pixels.filter(pixel => {
    latest_at(pixels, pixel.x, pixel.y, pixel.step) is some(reading) and not meets(goal, reading)
  })

  Set.of(failing.map(pixel => pixel.place()))
}

test "a spot is worth its own reading, or without one, the best beside its cell for each goal" (
  survey: [Shade; 25],
  reported: Reported,
  later: List<(Spot, Spot, Fineness, Shade)>,
  fineness: Fineness,
) {
  var pixels = List<Pixel>()
  for at, shade in survey[..reported] {
    reading = shade.reading else continue
    pixels.push(Pixel { x: u32(at % 5 * 4), y: u32(at / 5 * 4), step: 4, reading })
  }

  for (x, y, halvings, shade) in later {
    size = u32(4 >> halvings)
    reading = shade.reading else continue
    pixels.push(Pixel { x: x / size * size, y: y / size * size, step: size, reading })
  }

  // The second element is rich where the first is poor.
  others = pixels.map(pixel => Pixel { ..pixel, reading: 400 - pixel.reading })
  elements = [pixels, others, pixels]
  wanted = [
    rich,
    edge,
    Goal { kind: :rich, element: 1, weight: 2, threshold: 301 },
    Goal { ..rich, element: 2, weight: 5 },
    Goal { ..edge, element: 2, weight: 7 },
  ]
  step = 4 >> fineness
  sample = Rect { left: 0, top: 0, right: side, bottom: side }
  found = find(
    sample,
    [4, 2, 1],
    wanted,
    step,
    goal => Scope { ground: Ground { area: sample }, misfits: misfits(goal, pixels) },
    element => copy elements[element],
  )
  expect found.all(patch => sample.covers(patch.area) and patch.area.is_on_grid(step))

  // A patch grows to whole pixels of the step, so this goes a pixel at a time.
  for left in 0..side by step {
    for top in 0..side by step {
      var expected = List<F64>()
      for at in 0..step * step {
        (x, y) = (left + at % step, top + at / step)
        var worth = 0.0
        for goal in wanted {
          worth += spot_worth(goal, elements[goal.element], x, y, step)
        }

        if worth > 0.0 { expected.push_unique(worth) }
      }

      given = found.filter(patch => patch.area.has(left, top)).map(patch => patch.promise)
      expect given.all(promise => expected.has(promise))
      expect expected.all(promise => given.has(promise))

      is_settled = pixels.any(pixel => {
        pixel.step <= step and pixel.x / step == left / step and pixel.y / step == top / step
      })

      expect is_settled or given.size <= 1
    }
  }
}

type Line = Int where 0 <= it < 5

// Each spot's patches, by what they're worth.
fn promises_by_spot(found: [Patch]) -> List<List<F64>> {
  List.filled_by(side * side, at => {
    found.filter(patch => patch.area.has(at % side, at / side)).map(patch => patch.promise)
  })
}

test "whatever is measured outside a goal's ground, it finds the same, and nothing out there" (
  surveys: [[Shade; 25]; 2],
  skipped_row: Line,
  last_column: Line,
) {
  sample = Rect { left: 0, top: 0, right: side, bottom: side }
  ground = Ground {
    area: Rect { ..sample, right: last_column * 4 + 4 },
    skipped: [Rect { left: 4, top: skipped_row * 4, right: 12, bottom: skipped_row * 4 + 4 }],
  }

  is_inside = List.filled_by(25, at => {
    at % 5 <= last_column and not (at / 5 == skipped_row and 1 <= at % 5 <= 2)
  })

  // Both have the first survey's readings in the ground.
  goal = each(rich, edge)
  outcomes = surveys.map(outside => {
    var pixels = List<Pixel>()
    for at in 0..25 {
      reading = (if is_inside[at] { surveys[0][at] } else { outside[at] }).reading else continue
      pixels.push(Pixel { x: u32(at % 5 * 4), y: u32(at / 5 * 4), step: 4, reading })
    }

    promises_by_spot(find(sample, [4, 2, 1], [goal], 2, _ => Scope { ground }, _ => copy pixels))
  })

  expect outcomes[0] == outcomes[1]
  for at, found in outcomes[0] {
    expect found.is_empty() or is_inside[at / side / 4 * 5 + at % side / 4]
  }
}

test "goals for two minerals add up where a pixel is of both" {
  pixels = [cell(0, 100), cell(1, 100), cell(2, 100)]
  sample = Rect { left: 0, top: 0, right: 24, bottom: 8 }
  found = find(
    sample,
    [8, 4],
    [rich, Goal { ..rich, weight: 2 }],
    4,
    goal => Scope {
      ground: Ground { area: sample },
      misfits: Set.of([pixels[if goal.weight == 1 { 2 } else { 0 }].place()]),
    },
    _ => copy pixels,
  )
  expect promises(found) == [(0, 1.0), (8, 3.0), (16, 2.0)]
}

// ## Settled ground

// The settled ground of a sample of two cells, whose steps are 8, 4, 2 and 1.
fn settled_by(pixels: [Pixel], step: Step) -> List<Rect> {
  sample = Rect { left: 0, top: 0, right: 16, bottom: 8 }
  settled(sample, [8, 4, 2, 1], pixels, step)
}

fn zero_at(x: u32, y: u32, step: u32) -> Pixel { Pixel { x, y, step, reading: 0 } }

test "a zero settles its ground, and a coarser or a missing reading doesn't" {
  expect settled_by([zero_at(0, 0, 8), zero_at(4, 0, 4)], 4)
    == [Rect { left: 4, top: 0, right: 8, bottom: 4 }]
}

test "a cell is settled when two finer steps have measured it between them" {
  quarters = [zero_at(0, 0, 2), zero_at(2, 0, 2), zero_at(0, 2, 2)]
  last_quarter = [zero_at(2, 2, 1), zero_at(3, 2, 1), zero_at(2, 3, 1), zero_at(3, 3, 1)]
  expect settled_by(quarters[..] + last_quarter, 4)
    .has(Rect { left: 0, top: 0, right: 4, bottom: 4 })
}

type Across = u32 where it < 16
type Down = u32 where it < 8
type Level = Int where 0 <= it <= 3

test "a cell is settled exactly when it holds a pixel of its step or a finer one" (
  dots: List<(Across, Down, Level)>,
  level: Level,
) {
  pixels = dots.map(((x, y, halvings)) => {
    size = u32(8 >> halvings)
    zero_at(x / size * size, y / size * size, size)
  })

  step = 8 >> level
  ground = settled_by(pixels, step)
  for x in 0..16 {
    for y in 0..8 {
      is_known = pixels.any(pixel => {
        pixel.step <= step and pixel.x / step == x / step and pixel.y / step == y / step
      })

      expect ground.any(area => area.has(x, y)) == is_known
    }
  }
}
