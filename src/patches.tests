const rich = Goal { kind: :rich, element: 0, weight: 1, threshold: 100 }
const edge = Goal { kind: :edge, element: 0, weight: 3, threshold: 100 }

fn cell(column: u32, reading: u32) -> Pixel { Pixel { x: column * 8, y: 0, step: 8, reading } }

// Searches a sample of one row of six cells.
fn search(wanted: [Goal], step: Step, pixels: [Pixel]) -> List<Patch> {
  find(Rect { left: 0, top: 0, right: 48, bottom: 8 }, [8, 4, 1], wanted, step, _ => copy pixels)
}

fn promises(found: [Patch]) -> List<(Int, F64)> {
  found.map(patch => (patch.area.left, patch.promise))
}

test "goals add up, by their weights and the strength of their signals" {
  pixels = [cell(0, 0), cell(1, 99), cell(2, 100), cell(3, 200)]
  expect promises(search([rich], 4, pixels)) == [(16, 1.0), (24, 2.0)]
  expect promises(search([rich, edge], 4, pixels)) == [(16, 4.0), (24, 5.0)]
}

test "an unmeasured cell makes no boundary, where a zero would" {
  expect search([edge], 4, [cell(0, 100), cell(2, 100)]) == []
  expect promises(search([edge], 4, [cell(0, 100), cell(1, 0), cell(2, 100)]))
    == [(0, 3.0), (8, 3.0), (16, 3.0)]
}

test "a finer reading takes the place of the survey's" {
  pixels = [
    cell(0, 100),
    Pixel { x: 0, y: 0, step: 4, reading: 0 },
    Pixel { x: 4, y: 0, step: 4, reading: 400 },
  ]
  unscanned = Patch { area: Rect { left: 0, top: 4, right: 8, bottom: 8 }, promise: 1.0 }
  grain = Patch { area: Rect { left: 4, top: 0, right: 8, bottom: 4 }, promise: 3.0 }
  expect search([rich], 4, pixels) == [unscanned]
  expect search([rich], 1, pixels) == [grain, unscanned]
}

// ## Settled ground

// The settled ground of a sample of two cells, whose steps are 8, 4, 2 and 1.
fn settled_by(pixels: [Pixel], step: Step) -> List<Rect> {
  sample = Rect { left: 0, top: 0, right: 16, bottom: 8 }
  settled(sample, [8, 4, 2, 1], pixels, step)
}

fn zero_at(x: u32, y: u32, step: u32) -> Pixel { Pixel { x, y, step, reading: 0 } }

test "a zero settles its ground, and a coarser or a missing reading doesn't" {
  expect settled_by([zero_at(0, 0, 8), zero_at(4, 0, 4)], 4)
    == [Rect { left: 4, top: 0, right: 8, bottom: 4 }]
}

test "a cell is settled when two finer steps have measured it between them" {
  quarters = [zero_at(0, 0, 2), zero_at(2, 0, 2), zero_at(0, 2, 2)]
  last_quarter = [zero_at(2, 2, 1), zero_at(3, 2, 1), zero_at(2, 3, 1), zero_at(3, 3, 1)]
  expect settled_by(quarters[..] + last_quarter, 4)
    .has(Rect { left: 0, top: 0, right: 4, bottom: 4 })
}

type Across = u32 where it < 16
type Down = u32 where it < 8
type Level = Int where 0 <= it <= 3

test "a cell is settled exactly when it holds a pixel of its step or a finer one" (
  dots: List<(Across, Down, Level)>,
  level: Level,
) {
  pixels = dots.map(((x, y, halvings)) => {
    size = u32(8 >> halvings)
    zero_at(x / size * size, y / size * size, size)
  })

  step = 8 >> level
  ground = settled_by(pixels, step)
  for x in 0..16 {
    for y in 0..8 {
      is_known = pixels.any(pixel => {
        pixel.step <= step and pixel.x / step == x / step and pixel.y / step == y / step
      })

      expect ground.any(area => area.has(x, y)) == is_known
    }
  }
}
