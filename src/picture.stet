// Lays all the measured pixels of one element over each other, with the finest on top.
import ./rect { Rect }
import ./units { Step }

const join_rounds = 3

// A pixel that was measured. Its x and y are multiples of its step.
pub data Pixel { x: u32, y: u32, step: u32, reading: u32 }

pub data Measurement { step: u32, reading: u32 }

// A part of the sample. The label is none where nothing was ever measured.
pub data Tile<T> { area: Rect, label: T? }

// Divides the sample into tiles, each with the best measurement of its spots. That's the finest,
// and between equals, the last in `pixels`.
pub fn tiles(sample: Rect, steps: [Step], pixels: [Pixel]) -> List<Tile<Measurement>> {
  var found = List<Tile<Measurement>>()
  add_tiles(edit found, sample, none, steps, copy pixels)
  found
}

// `pixels` are those in the area whose steps are in `steps`, and `beneath` shows between them. This
// visits only the cells that hold a pixel, since one cell can have room for billions of finer ones.
// allow(deep-input): there's one level for each of the session's few steps.
fn add_tiles(
  edit found: List<Tile<Measurement>>,
  area: Rect,
  beneath: Measurement?,
  steps: [Step],
  take pixels: List<Pixel>,
) {
  decreases steps.size

  if pixels.is_empty() { return found.push(Tile { area, label: beneath }) }
  step = steps[0]
  pixels.sort_by_int(pixel => ((pixel.y / step) << 32) + pixel.x / step)

  var done_to_y = area.top
  for row in pixels.chunks_by(pixel => pixel.y / step) {
    band = Rect { ..cell_around(row[0], step), left: area.left, right: area.right }
    add_gap(edit found, Rect { ..area, top: done_to_y, bottom: band.top }, beneath)
    var done_to_x = area.left
    for inside in row.chunks_by(pixel => pixel.x / step) {
      cell = cell_around(inside[0], step)
      add_gap(edit found, Rect { ..band, left: done_to_x, right: cell.left }, beneath)
      own = inside.last_where(pixel => pixel.step == step)
      best = own.map(pixel => Measurement { step: pixel.step, reading: pixel.reading }) else beneath
      add_tiles(edit found, cell, best, steps[1..], inside.filter(pixel => pixel.step < step))
      done_to_x = cell.right
    }

    add_gap(edit found, Rect { ..band, left: done_to_x }, beneath)
    done_to_y = band.bottom
  }

  add_gap(edit found, Rect { ..area, top: done_to_y }, beneath)
}

fn cell_around(pixel: Pixel, step: Step) -> Rect {
  left = pixel.x / step * step
  top = pixel.y / step * step
  Rect { left, top, right: left + step, bottom: top + step }
}

fn add_gap(edit found: List<Tile<Measurement>>, area: Rect, label: Measurement?) {
  if not area.is_empty() { found.push(Tile { area, label }) }
}

// Returns the step that was achieved everywhere, in large tiles and in reading order.
pub fn resolution(measured: [Tile<Measurement>]) -> List<Tile<u32>> {
  var regions = measured.map(tile => Tile { area: tile.area, label: tile.label?.step })

  // Joining in one direction can line up tiles to join in the other.
  for _ in 0..join_rounds {
    regions.sort_by(tile => (tile.area.top, tile.area.left))
    regions = join_neighbors(regions)
    regions.sort_by(tile => (tile.area.left, tile.area.top))
    regions = join_neighbors(regions)
  }

  regions.sort_by(tile => (tile.area.top, tile.area.left))
  regions
}

// Joins each tile to the one before it, if they have the same label and share a whole side.
fn join_neighbors(sorted: [Tile<u32>]) -> List<Tile<u32>> {
  var joined = List<Tile<u32>>()
  for tile in sorted {
    if joined.last() is some(last) and last.label == tile.label and last.area.adjoins(tile.area) {
      joined[joined.size - 1].area = last.area.bounds_with(tile.area)
    } else {
      joined.push(tile)
    }
  }

  joined
}
