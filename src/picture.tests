type Place = u32 where it < 12
type Level = Int where 0 <= it <= 2
data Dot { x: Place, y: Place, level: Level, reading: u8 }

const sample = Rect { left: 0, top: 0, right: 12, bottom: 12 }
const steps: List<Step> = [6, 2, 1]

// Checks that just one tile has the spot, and returns its label.
fn label_at<T: Copy + Owned>(map: [Tile<T>], x: Int, y: Int) -> T? {
  holders = map.filter(tile => tile.area.has(x, y))
  expect holders.size == 1
  holders[0].label
}

test "every spot is in one tile, which has its finest and latest measurement" (dots: List<Dot>) {
  pixels = dots.map(dot => {
    step = u32(steps[dot.level])
    Pixel { x: dot.x / step * step, y: dot.y / step * step, step, reading: dot.reading }
  })

  measured = tiles(sample, steps, pixels)
  joined = resolution(measured)
  expect measured.all(tile => sample.covers(tile.area) and not tile.area.is_empty())
  expect joined.all(tile => sample.covers(tile.area) and not tile.area.is_empty())

  for x in 0..12 {
    for y in 0..12 {
      var best: Measurement? = none
      for Pixel { x: left, y: top, step, reading } in pixels {
        is_inside = left <= x < left + step and top <= y < top + step
        if is_inside and step <= (best?.step else 6) { best = Measurement { step, reading } }
      }

      expect label_at(measured, x, y) == best
      expect label_at(joined, x, y) == best?.step
    }
  }
}

test "a reading of zero is a measurement, and a missing one isn't" {
  expect tiles(sample, steps, [Pixel { x: 0, y: 0, step: 6, reading: 0 }]).map(tile => tile.label)
    == [Measurement { step: 6, reading: 0 }, none, none]
}

test "a scan that crosses several survey cells is one tile" {
  pixels = List.filled_by(16, i => {
    Pixel { x: u32(2 + i % 4 * 2), y: u32(2 + i / 4 * 2), step: 2, reading: u32(i) }
  })

  scanned = resolution(tiles(sample, steps, pixels)).filter(tile => tile.label is not none)
  expect scanned.map(tile => tile.area) == [Rect { left: 2, top: 2, right: 10, bottom: 10 }]
}

test "a pixel that's off its grid or outside the sample isn't laid on the map" {
  pixel = Pixel { x: 2, y: 10, step: 2, reading: 0 }
  expect fits_grid(sample, steps, [pixel])
  for stray in [
    Pixel { ..pixel, x: 3 },
    Pixel { ..pixel, y: 12 },
    Pixel { ..pixel, x: 0, y: 0, step: 3 },
  ] {
    expect not fits_grid(sample, steps, [stray])
  }
}
