// Why the tiles show the best measurement of every spot.
part of picture

// `after` has each spot of the area once more than `before` does, with its best measurement.
spec fn adds(
  before: [Tile<Measurement>],
  after: [Tile<Measurement>],
  area: Rect,
  pixels: [Pixel],
  beneath: Measurement?,
) -> Bool {
  (if before.all(tile => not tile.area.is_empty()) {
    after.all(tile => not tile.area.is_empty())
  } else {
    true
  })
    and every x: Int, y: Int {
      labels_at(after, x, y)
        == labels_at(before, x, y)
          + if area.has(x, y) { [best_at(pixels, x, y) else beneath] } else { [] }
    }
}

spec fn is_band(band: Rect, steps: [Step], pixels: [Pixel]) -> Bool {
  steps.size > 0
    and not band.is_empty()
    and band.bottom == band.top + steps[0]
    and fits_grid(band, steps, pixels)
    and pixels.sorted((a, b) => a.x / steps[0] < b.x / steps[0])
}

spec fn is_cell(cell: Rect, steps: [Step], pixels: [Pixel]) -> Bool {
  steps.size > 0
    and cell.right == cell.left + steps[0]
    and cell.bottom == cell.top + steps[0]
    and fits_grid(cell, steps, pixels)
}

// ## Grids

// The start of the cell that a coordinate is in.
spec fn floor(at: Int, step: Step) -> Int { at / step * step }

// A cell's start is at least a step from any other multiple of the step.
proof fn floor_is_nearest(at: Int, step: Step, edge: Int) {
  require at >= 0, edge % step == 0
  claim 0 <= floor(at, step) <= at < floor(at, step) + step
  claim if edge <= at { edge <= floor(at, step) } else { floor(at, step) + step <= edge }
}

proof fn multiples_nest(count: Int, step: Step, finer: Step) {
  require step % finer == 0
  claim count * step % finer == 0 and (count * step + step) % finer == 0
}

proof fn stays_in_its_cell(at: Int, finer: Step, step: Step) {
  require at >= 0, at % finer == 0, step % finer == 0
  claim floor(at, step) <= at and at + finer <= floor(at, step) + step

  multiples_nest(at / step, step, finer)
}

spec fn Pixel.is_in_one_cell(self, step: Step) -> Bool {
  floor(@x, step) <= @x
    and @x + @step <= floor(@x, step) + step
    and floor(@y, step) <= @y
    and @y + @step <= floor(@y, step) + step
}

proof fn pixels_stay_in_their_cells(pixels: [Pixel], area: Rect, steps: [Step]) {
  require steps.size > 0, fits_grid(area, steps, pixels)
  claim every pixel in pixels { pixel.is_in_one_cell(steps[0]) }

  prove every pixel in pixels { pixel.is_in_one_cell(steps[0]) } by {
    prove 1 <= pixel.step <= steps[0] and steps[0] % pixel.step == 0
    stays_in_its_cell(pixel.x, pixel.step, steps[0])
    stays_in_its_cell(pixel.y, pixel.step, steps[0])
  }
}

// ## Sorting

// The positions of some keys, in the order that a stable sort leaves them.
spec fn stable_order(keys: [Int]) -> List<Int> {
  claim result.size == keys.size
  claim every at in result { 0 <= at < keys.size }
  claim every at in 0..keys.size { result.has(at) }
  claim every j in 0..result.size {
    every i in 0..j {
      keys[result[i]] < keys[result[j]]
        or (keys[result[i]] == keys[result[j]] and result[i] < result[j])
    }
  }

  last = keys.last() else return []
  earlier = stable_order(keys[..keys.size - 1])
  place = earlier.find_where(at => keys[at] > last) else earlier.size
  earlier[..place] + [keys.size - 1] + earlier[place..]
}

proof fn filter_by_position(pixels: [Pixel], order: [Int], keep: fn(Pixel) -> Bool) {
  require every at in order { 0 <= at < pixels.size }
  claim order.map(at => pixels[at]).filter(keep)
    == order.filter(at => keep(pixels[at])).map(at => pixels[at])
}

proof fn ties_keep_their_order(
  sorted: [Pixel],
  pixels: [Pixel],
  key: fn(Pixel) -> Int,
  keep: fn(Pixel) -> Bool,
) {
  require sorted.sorted((a, b) => key(a) < key(b))
  require keeps_ties(sorted, pixels, (a, b) => key(a) < key(b))
  require every a in pixels {
    every b in pixels { not (keep(a) and keep(b)) or key(a) == key(b) }
  }

  claim sorted.filter(keep) == pixels.filter(keep)

  order = stable_order(pixels.map(key))
  arranged = order.map(at => pixels[at])
  keeps_ties_by_indexes(arranged, pixels, order, (a, b) => key(a) < key(b))
  stable_sorts_agree(sorted, arranged, pixels, (a, b) => key(a) < key(b))

  unsorted = range_list(0, pixels.size)
  prove unsorted.map(at => pixels[at]) == pixels
  prove every at in unsorted.filter(at => keep(pixels[at])) { order.has(at) and keep(pixels[at]) }
  filter_is(order, at => keep(pixels[at]))
  same_members_sorted(
    order.filter(at => keep(pixels[at])),
    unsorted.filter(at => keep(pixels[at])),
    (a, b) => a < b,
  )
  filter_by_position(pixels, order, keep)
  filter_by_position(pixels, unsorted, keep)
}

// The pixels that have a spot are all in one cell, so they stay in their order.
proof fn sorting_keeps_the_best(
  sorted: [Pixel],
  pixels: [Pixel],
  area: Rect,
  steps: [Step],
  step: Step,
) {
  require steps.first() == step, fits_grid(area, steps, pixels)
  require sorted.sorted((a, b) => cell_key(a, step) < cell_key(b, step))
  require keeps_ties(sorted, pixels, (a, b) => cell_key(a, step) < cell_key(b, step))
  claim every x: Int, y: Int { best_at(sorted, x, y) == best_at(pixels, x, y) }
  claim fits_grid(area, steps, sorted)

  prove every pixel in sorted { pixels.has(pixel) }

  pixels_stay_in_their_cells(pixels, area, steps)
  prove every x: Int, y: Int { best_at(sorted, x, y) == best_at(pixels, x, y) } by {
    prove every pixel in pixels {
      if pixel.has(x, y) { pixel.x / step == x / step and pixel.y / step == y / step }
    }

    ties_keep_their_order(sorted, pixels, pixel => cell_key(pixel, step), pixel => pixel.has(x, y))
  }
}

// In a sorted list, each run has all the pixels of its key.
proof fn runs_are_whole(pixels: [Pixel], key: fn(Pixel) -> Int) {
  require pixels.sorted((a, b) => key(a) < key(b))
  decreases pixels.size

  spec runs = pixels.chunks_by(key)
  claim every run in runs { run == pixels.filter(pixel => key(pixel) == key(run[0])) }
  claim every j in 0..runs.size {
    every i in 0..j { key(runs[i][0]) < key(runs[j][0]) }
  }

  claim every pixel in pixels {
    any run in runs { key(run[0]) == key(pixel) }
  }

  if pixels.size == 0 { return }
  first = runs[0]
  rest = pixels[first.size..]
  prove pixels == first + rest
  prove runs == [first] + rest.chunks_by(key)
  prove every pixel in first { key(pixel) == key(first[0]) }
  prove every pixel in rest { key(pixel) > key(first[0]) }
  runs_are_whole(rest, key)
  prove every run in rest.chunks_by(key) { key(run[0]) > key(first[0]) }
  prove every run in runs { run == pixels.filter(pixel => key(pixel) == key(run[0])) } by {
    filter_join(first, rest, pixel => key(pixel) == key(run[0]))
    if key(run[0]) == key(first[0]) {
      filter_all(first, pixel => key(pixel) == key(run[0]))
      filter_none(rest, pixel => key(pixel) == key(run[0]))
    }
  }
}

// ## Bands and cells

// Says where the row of cells at a position starts, and that no pixel lies between it and the one
// before. At the end of the rows, that's the rest of the area.
proof fn rows_fill_bands(pixels: [Pixel], area: Rect, steps: [Step], step: Step, at: Int) {
  require steps.first() == step, not area.is_empty(), fits_grid(area, steps, pixels)
  require pixels.sorted((a, b) => cell_key(a, step) < cell_key(b, step))

  spec rows = pixels.chunks_by(pixel => pixel.y / step)

  require 0 <= at <= rows.size

  spec done = if at == 0 { area.top } else { floor(rows[at - 1][0].y, step) + step }
  spec top = if at == rows.size { area.bottom } else { floor(rows[at][0].y, step) }
  claim area.top <= done <= top
  claim every x: Int, y: Int {
    if done <= y < top { best_at(pixels, x, y) is none }
  }

  claim if at < rows.size {
    top + step <= area.bottom and is_band(Rect { ..area, top, bottom: top + step }, steps, rows[at])
  }

  claim if at < rows.size {
    every x: Int, y: Int {
      if top <= y < top + step { best_at(rows[at], x, y) == best_at(pixels, x, y) }
    }
  }

  prove every pixel in pixels { 0 <= pixel.x / step < 1 << 32 }
  prove pixels.sorted((a, b) => a.y / step < b.y / step)
  runs_are_whole(pixels, pixel => pixel.y / step)
  pixels_stay_in_their_cells(pixels, area, steps)
  prove every pixel in pixels {
    area.top <= floor(pixel.y, step) and floor(pixel.y, step) + step <= area.bottom
  } by {
    floor_is_nearest(pixel.y, step, area.top)
    floor_is_nearest(pixel.y, step, area.bottom)
  }

  prove every row in rows { pixels.has(row[0]) }
  if 0 < at < rows.size {
    scaling_keeps_order(rows[at - 1][0].y / step, rows[at][0].y / step, step)
  }

  prove every pixel in pixels { pixel.y + pixel.step <= done or top <= pixel.y } by {
    if at > 0 {
      scaling_keeps_order(pixel.y / step, rows[at - 1][0].y / step, step)
    }

    if at < rows.size {
      scaling_keeps_order(pixel.y / step, rows[at][0].y / step, step)
    }
  }

  if at < rows.size {
    number = rows[at][0].y / step
    prove rows[at] == pixels.filter(pixel => pixel.y / step == number)
    prove every finer in steps { top % finer == 0 and (top + step) % finer == 0 } by {
      multiples_nest(number, step, finer)
    }

    prove every pixel in rows[at] { pixels.has(pixel) and floor(pixel.y, step) == top }
    prove pixels
      .filter(pixel => pixel.y / step == number)
      .sorted((a, b) => cell_key(a, step) < cell_key(b, step))
    prove every pixel in rows[at] {
      cell_key(pixel, step) == (number - (1 << 31)) * (1 << 32) + pixel.x / step
    }

    prove rows[at].sorted((a, b) => a.x / step < b.x / step)
    prove every x: Int, y: Int {
      if top <= y < top + step { best_at(rows[at], x, y) == best_at(pixels, x, y) }
    } by {
      prove every pixel in pixels {
        if pixel.has(x, y) { pixel.y / step == number }
      } by {
        scaling_keeps_order(pixel.y / step, number, step)
      }

      others_make_no_difference(pixels, pixel => pixel.y / step == number, x, y)
    }
  }
}

proof fn others_make_no_difference(pixels: [Pixel], keep: fn(Pixel) -> Bool, x: Int, y: Int) {
  require every pixel in pixels { keep(pixel) or not pixel.has(x, y) }
  claim best_at(pixels.filter(keep), x, y) == best_at(pixels, x, y)

  prove pixels.filter(keep).filter(pixel => pixel.has(x, y))
    == pixels.filter(pixel => pixel.has(x, y))
}

// The same for the cells of one row.
proof fn runs_fill_cells(pixels: [Pixel], band: Rect, steps: [Step], step: Step, at: Int) {
  require steps.first() == step, is_band(band, steps, pixels)

  spec cells = pixels.chunks_by(pixel => pixel.x / step)

  require 0 <= at <= cells.size

  spec done = if at == 0 { band.left } else { floor(cells[at - 1][0].x, step) + step }
  spec left = if at == cells.size { band.right } else { floor(cells[at][0].x, step) }
  claim band.left <= done <= left
  claim every x: Int, y: Int {
    if done <= x < left { best_at(pixels, x, y) is none }
  }

  claim if at < cells.size {
    left + step <= band.right
      and floor(cells[at][0].y, step) == band.top
      and is_cell(Rect { ..band, left, right: left + step }, steps, cells[at])
  }

  claim if at < cells.size {
    every x: Int, y: Int {
      if left <= x < left + step { best_at(cells[at], x, y) == best_at(pixels, x, y) }
    }
  }

  runs_are_whole(pixels, pixel => pixel.x / step)
  pixels_stay_in_their_cells(pixels, band, steps)
  prove every pixel in pixels {
    band.left <= floor(pixel.x, step) and floor(pixel.x, step) + step <= band.right
  } by {
    floor_is_nearest(pixel.x, step, band.right)
  }

  if 0 < at < cells.size {
    scaling_keeps_order(cells[at - 1][0].x / step, cells[at][0].x / step, step)
  }

  prove every pixel in pixels { pixel.x + pixel.step <= done or left <= pixel.x } by {
    if at > 0 {
      scaling_keeps_order(pixel.x / step, cells[at - 1][0].x / step, step)
    }

    if at < cells.size {
      scaling_keeps_order(pixel.x / step, cells[at][0].x / step, step)
    }
  }

  if at < cells.size {
    number = cells[at][0].x / step
    prove cells[at] == pixels.filter(pixel => pixel.x / step == number)
    floor_is_nearest(cells[at][0].y, step, band.top)
    floor_is_nearest(band.top, step, floor(cells[at][0].y, step))

    prove every pixel in cells[at] { pixels.has(pixel) and floor(pixel.x, step) == left }
    prove every x: Int, y: Int {
      if left <= x < left + step { best_at(cells[at], x, y) == best_at(pixels, x, y) }
    } by {
      prove every pixel in pixels {
        if pixel.has(x, y) { pixel.x / step == number }
      } by {
        scaling_keeps_order(pixel.x / step, number, step)
      }

      others_make_no_difference(pixels, pixel => pixel.x / step == number, x, y)
    }
  }
}

// The last pixel of a step.
spec fn last_of(pixels: [Pixel], step: Int) -> Measurement? {
  at = try pixels.find_last_where(pixel => pixel.step == step)
  Measurement { step: pixels[at].step, reading: pixels[at].reading }
}

proof fn best_is_finer_or_last(pixels: [Pixel], step: Int, x: Int, y: Int) {
  require every pixel in pixels {
    pixel.step < step or (pixel.step == step and pixel.has(x, y))
  }

  decreases pixels.size
  claim best_at(pixels, x, y)
    == (best_at(pixels.filter(pixel => pixel.step < step), x, y) else last_of(pixels, step))

  if pixels.size > 0 { best_is_finer_or_last(pixels[..pixels.size - 1], step, x, y) }
}

// A cell's own pixel covers all of it, and shows wherever no finer one does.
proof fn finer_pixels_come_first(pixels: [Pixel], cell: Rect, steps: [Step]) {
  require is_cell(cell, steps, pixels)

  spec step = steps[0]
  spec finer = pixels.filter(pixel => pixel.step < step)
  claim fits_grid(cell, steps[1..], finer)
  claim every x: Int, y: Int {
    if cell.has(x, y) {
      best_at(pixels, x, y) == (best_at(finer, x, y) else last_of(pixels, step))
    }
  }

  prove every pixel in pixels {
    pixel.step < step or (pixel.step == step and pixel.x == cell.left and pixel.y == cell.top)
  }

  prove every x: Int, y: Int {
    if cell.has(x, y) {
      best_at(pixels, x, y) == (best_at(finer, x, y) else last_of(pixels, step))
    }
  } by {
    best_is_finer_or_last(pixels, step, x, y)
  }
}

// ## Joining

// The two maps have each spot as often as each other, and with the same steps.
spec fn are_alike(joined: [Tile<u32>], unjoined: [Tile<u32>]) -> Bool {
  (every tile in joined { not tile.area.is_empty() })
    and (every x: Int, y: Int {
      joined.count(tile => tile.area.has(x, y)) == unjoined.count(tile => tile.area.has(x, y))
    })
    and every x: Int, y: Int, step: u32? {
      joined.count(tile => tile.area.has(x, y) and tile.label == step)
        == unjoined.count(tile => tile.area.has(x, y) and tile.label == step)
    }
}

proof fn alike_maps_agree(joined: [Tile<u32>], unjoined: [Tile<u32>]) {
  require are_alike(joined, unjoined)
  claim every x: Int, y: Int {
    labels_at(joined, x, y).size == labels_at(unjoined, x, y).size
  }

  claim every x: Int, y: Int {
    if labels_at(unjoined, x, y) is [step] { labels_at(joined, x, y) == [step] }
  }
}

proof fn steps_stay_in_place(measured: [Tile<Measurement>]) {
  spec unjoined = measured.map(tile => Tile { area: tile.area, label: tile.label?.step })
  claim every x: Int, y: Int {
    labels_at(unjoined, x, y) == labels_at(measured, x, y).map(best => best?.step)
  }
}
