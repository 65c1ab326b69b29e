// Lays all the measured pixels of one element over each other, with the finest on top.
part proofs/picture

import ./rect { Rect }
import ./units { Step }

const join_rounds = 3

// A pixel that was measured. Its x and y are multiples of its step.
pub data Pixel { x: u32, y: u32, step: u32, reading: u32 }

pub data PixelPlace { x: u32, y: u32, step: u32 }

// The place of the pixel of a coarser step that holds this one.
pub fn PixelPlace.within(self, step: Step) -> PixelPlace {
  PixelPlace { x: u32(@x - @x % step), y: u32(@y - @y % step), step: u32(step) }
}

pub fn Pixel.place(self) -> PixelPlace { PixelPlace { x: @x, y: @y, step: @step } }

pub fn Pixel.area(self) -> Rect {
  Rect { left: @x, top: @y, right: Int(@x) + @step, bottom: Int(@y) + @step }
}

pub data Measurement { step: u32, reading: u32 }

// A part of the sample. The label is none where nothing was ever measured.
pub data Tile<T> { area: Rect, label: T? }

// ## What the claims mean

pub spec fn Pixel.has(self, x: Int, y: Int) -> Bool {
  @x <= x < @x + @step and @y <= y < @y + @step
}

// The finest measurement of a spot, and between equals, the last.
pub spec fn best_at(pixels: [Pixel], x: Int, y: Int) -> Measurement? {
  best_of(pixels.filter(pixel => pixel.has(x, y)))
}

spec fn best_of(pixels: [Pixel]) -> Measurement? {
  claim (result is none) == (pixels.size == 0)
  claim if result is some(best) {
    (every pixel in pixels { best.step <= pixel.step })
      and any pixel in pixels { pixel.step == best.step and pixel.reading == best.reading }
  }

  last = pixels.last() else return none
  if best_of(pixels[..pixels.size - 1]) is some(best) and best.step < last.step { return best }
  Measurement { step: last.step, reading: last.reading }
}

// The label of each tile that has a spot.
pub spec fn labels_at<T: Copy + Owned>(map: [Tile<T>], x: Int, y: Int) -> List<T?> {
  map.filter(tile => tile.area.has(x, y)).map(tile => tile.label)
}

// ## Overlaying

// Divides the sample into tiles, each with the best measurement of its spots. That's the finest,
// and between equals, the last in `pixels`.
pub fn tiles(sample: Rect, steps: [Step], pixels: [Pixel]) -> List<Tile<Measurement>> {
  require not sample.is_empty(), fits_grid(sample, steps, pixels)

  // Each spot of the sample is in one tile, and no other spot is in any.
  claim every x: Int, y: Int {
    labels_at(result, x, y) == if sample.has(x, y) { [best_at(pixels, x, y)] } else { [] }
  }

  claim every tile in result { not tile.area.is_empty() }

  var found = List<Tile<Measurement>>()
  add_tiles(edit found, sample, none, steps, copy pixels)
  found
}

// Whether the steps nest, the area is made of whole cells, and each pixel is on its grid inside it.
fn fits_grid(area: Rect, steps: [Step], pixels: [Pixel]) -> Bool {
  (every j in 0..steps.size {
    every i in 0..j { steps[j] < steps[i] and steps[i] % steps[j] == 0 }
  })
    and steps.all(step => area.is_on_grid(step))
    and pixels.all(pixel => {
      steps.any(step => step == pixel.step)
        and pixel.x % pixel.step == 0
        and pixel.y % pixel.step == 0
        and area.has(pixel.x, pixel.y)
    })
}

// `pixels` are those in the area whose steps are in `steps`, and `beneath` shows between them. This
// visits only the cells that hold a pixel, since one cell can have room for billions of finer ones.
// allow(deep-input): there's one level for each of the session's few steps.
fn add_tiles(
  edit found: List<Tile<Measurement>>,
  area: Rect,
  beneath: Measurement?,
  steps: [Step],
  take pixels: List<Pixel>,
) {
  proved require not area.is_empty(), fits_grid(area, steps, pixels)
  decreases (steps.size, 2)
  claim adds(old found, found, area, old pixels, beneath)

  if pixels.is_empty() { return found.push(Tile { area, label: beneath }) }
  step = steps[0]
  pixels.sort_by_int(pixel => cell_key(pixel, step))
  proof sorting_keeps_the_best(pixels, old pixels, area, steps, step)

  var done_to_y = area.top
  rows = pixels.chunks_by(pixel => pixel.y / step)
  for at, row in rows {
    invariant done_to_y == if at == 0 { area.top } else { rows[at - 1][0].y / step * step + step }
    invariant area.top <= done_to_y <= area.bottom
    invariant adds(old found, found, Rect { ..area, bottom: done_to_y }, pixels, beneath)

    band = Rect { ..cell_around(row[0], step), left: area.left, right: area.right }
    proof rows_fill_bands(pixels, area, steps, step, at)
    add_gap(edit found, Rect { ..area, top: done_to_y, bottom: band.top }, beneath)
    add_band(edit found, band, beneath, steps, row)
    done_to_y = band.bottom
  }

  proof rows_fill_bands(pixels, area, steps, step, rows.size)
  add_gap(edit found, Rect { ..area, top: done_to_y }, beneath)
}

// The same for one row of cells, whose pixels are in the order of their cells.
fn add_band(
  edit found: List<Tile<Measurement>>,
  band: Rect,
  beneath: Measurement?,
  steps: [Step],
  pixels: [Pixel],
) {
  proved require is_band(band, steps, pixels)
  decreases (steps.size, 1)
  claim adds(old found, found, band, pixels, beneath)

  step = steps[0]
  var done_to_x = band.left
  cells = pixels.chunks_by(pixel => pixel.x / step)
  for at, inside in cells {
    invariant done_to_x == if at == 0 { band.left } else { cells[at - 1][0].x / step * step + step }
    invariant band.left <= done_to_x <= band.right
    invariant adds(old found, found, Rect { ..band, right: done_to_x }, pixels, beneath)

    cell = cell_around(inside[0], step)
    proof runs_fill_cells(pixels, band, steps, step, at)
    add_gap(edit found, Rect { ..band, left: done_to_x, right: cell.left }, beneath)
    add_cell(edit found, cell, beneath, steps, inside)
    done_to_x = cell.right
  }

  proof runs_fill_cells(pixels, band, steps, step, cells.size)
  add_gap(edit found, Rect { ..band, left: done_to_x }, beneath)
}

// The same for one cell, whose own reading shows between the finer ones.
fn add_cell(
  edit found: List<Tile<Measurement>>,
  cell: Rect,
  beneath: Measurement?,
  steps: [Step],
  pixels: [Pixel],
) {
  proved require is_cell(cell, steps, pixels)
  decreases (steps.size, 0)
  claim adds(old found, found, cell, pixels, beneath)

  step = steps[0]
  own = pixels.last_where(pixel => pixel.step == step)
  best = own.map(pixel => Measurement { step: pixel.step, reading: pixel.reading }) else beneath
  proof finer_pixels_come_first(pixels, cell, steps)
  add_tiles(edit found, cell, best, steps[1..], pixels.filter(pixel => pixel.step < step))
}

// Orders cells by row, and then by column. The offset makes the key of any pixel fit an Int.
fn cell_key(pixel: Pixel, step: Step) -> Int {
  (pixel.y / step - (1 << 31)) * (1 << 32) + pixel.x / step
}

fn cell_around(pixel: Pixel, step: Step) -> Rect {
  left = pixel.x / step * step
  top = pixel.y / step * step
  Rect { left, top, right: left + step, bottom: top + step }
}

fn add_gap(edit found: List<Tile<Measurement>>, area: Rect, label: Measurement?) {
  claim adds(old found, found, area, [], label)

  if not area.is_empty() { found.push(Tile { area, label }) }
}

// ## Joining

// Returns the step that was achieved everywhere, in large tiles and in reading order.
pub fn resolution(measured: [Tile<Measurement>]) -> List<Tile<u32>> {
  proved require every tile in measured { not tile.area.is_empty() }

  // Joining moves no spot to another step, and neither loses nor repeats one.
  claim every x: Int, y: Int {
    if labels_at(measured, x, y) is [best] { labels_at(result, x, y) == [best?.step] }
  }

  claim every x: Int, y: Int {
    labels_at(result, x, y).size == labels_at(measured, x, y).size
  }

  var joined = measured.map(tile => Tile { area: tile.area, label: tile.label?.step })
  spec unjoined = joined

  // Joining in one direction can line up tiles to join in the other.
  for _ in 0..join_rounds {
    invariant are_alike(joined, unjoined)

    joined.sort_by(tile => (tile.area.top, tile.area.left))
    joined = join_neighbors(joined)
    joined.sort_by(tile => (tile.area.left, tile.area.top))
    joined = join_neighbors(joined)
  }

  joined.sort_by(tile => (tile.area.top, tile.area.left))
  proof alike_maps_agree(joined, unjoined)
  proof steps_stay_in_place(measured)
  joined
}

// Joins each tile to the one before it, if they have the same label and share a whole side.
fn join_neighbors(sorted: [Tile<u32>]) -> List<Tile<u32>> {
  proved require every tile in sorted { not tile.area.is_empty() }
  claim are_alike(result, sorted)

  var joined = List<Tile<u32>>()
  for done, tile in sorted {
    invariant are_alike(joined, sorted[..done])

    if joined.last() is some(last) and last.label == tile.label and last.area.adjoins(tile.area) {
      joined[joined.size - 1].area = last.area.bounds_with(tile.area)
    } else {
      joined.push(tile)
    }
  }

  joined
}
