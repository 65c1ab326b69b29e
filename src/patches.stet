// Finds the parts of a sample that deserve a finer scan.
import ./goals { Goal, Scope }
import ./neighbors { Neighbors }
import ./picture { Measurement, Pixel, PixelPlace, Tile, labels_at }
import ./rect { Rect }
import ./refusal { Refusal }
import ./units { Step }

// `promise` is what scanning each of its spots is worth.
pub data Patch { area: Rect, promise: F64 }

pub fn Patch.worth(self) -> F64 { @promise * F64(@area.spot_count()) }

pub spec fn are_inside(patches: [Patch], area: Rect) -> Bool {
  every patch in patches { area.covers(patch.area) }
}

// The smallest rectangle that holds all of the patches.
pub fn bounds(members: [Patch]) -> Rect {
  claim are_inside(members, result)
  claim every outer: Rect {
    if are_inside(members, outer) { outer.covers(result) }
  }

  var area = members[0].area
  for patch in members { area = area.bounds_with(patch.area) }
  area
}

// Returns the parts of the patches that are inside an area.
pub fn clip(patches: [Patch], area: Rect) -> List<Patch> {
  claim every patch in result { area.covers(patch.area) }
  claim every outer: Rect {
    if are_inside(patches, outer) { are_inside(result, outer) }
  }

  patches.filter_map(patch => {
    inside = patch.area.intersection(area)
    if inside.is_empty() { none } else { Patch { ..patch, area: inside } }
  })
}

// Returns the promising places that are unmeasured, or only known more coarsely than `step`, on
// that step's grid. `pixels_for` gives an element's measured pixels, oldest first.
pub fn find(
  sample: Rect,
  steps: [Step],
  wanted: [Goal],
  step: Step,
  scope_for: fn(Goal) -> Scope fails Refusal,
  pixels_for: fn(Size) -> List<Pixel>,
) -> List<Patch> {
  var candidates = List<Patch>()
  for goal_number, goal in wanted {
    // Every element is measured in the same pixels, so each goal sees the same places.
    var at = 0
    scope = scope_for(goal)
    rate_places(sample, steps, goal, scope, step, pixels_for(goal.element), (area, promise) => {
      if goal_number == 0 {
        candidates.push(Patch { area: area.snap_out(step), promise: 0.0 })
      }

      candidates[at].promise += promise
      at += 1
    })
  }

  candidates.retain(patch => patch.promise > 0.0)
  candidates
}

// Passes `note` each place that a scan at `step` could add to, and what it's worth to one goal.
fn rate_places(
  sample: Rect,
  steps: [Step],
  goal: Goal,
  scope: Scope,
  step: Step,
  pixels: [Pixel],
  note: fn(Rect, F64),
) {
  survey_step = steps[0]
  tiles = picture.tiles(sample, steps, pixels)
  has_gaps = tiles.any(tile => tile.label is none)
  nearby = Neighbors(if goal.kind is :edge or has_gaps { scope.ground.select(pixels) } else { [] })
  stand_ins = if has_gaps { best_stand_ins(goal, scope, survey_step, nearby) } else { Map() }
  for tile in tiles {
    if tile.label is some(best) {
      if best.step <= step { continue }
      note(tile.area, promise_for(goal, scope, pixel_under(tile.area, best), nearby))
    } else {
      for cell in outer_cells(tile.area, survey_step) {
        place = PixelPlace { x: u32(cell.left), y: u32(cell.top), step: u32(survey_step) }
        var beside = nearby.beside(place)
        if stand_ins.get(cell) is some(finer) { beside.push(finer.pixel) }
        note(cell.intersection(tile.area), promise_for_gap(goal, scope, cell, beside, nearby))
      }
    }
  }
}

data StandIn { pixel: Pixel, promise: F64 }

// Where a cell has no reading at the survey's step, its finer pixels stand in for it. This returns
// the best of those that touch each cell, since one side can have thousands of them.
fn best_stand_ins(goal: Goal, scope: Scope, step: Step, nearby: Neighbors) -> Map<Rect, StandIn> {
  proved require nearby.lie_in(scope.ground)
  claim every cell, best in result {
    nearby.have(best.pixel) and cell.shares_a_side_with(best.pixel.area())
  }

  var found = Map<Rect, StandIn>()
  for pixel in nearby.stand_ins(step) {
    promise = promise_for(goal, scope, pixel, nearby)
    if promise == 0.0 { continue }
    own = pixel.area().snap_out(step)
    for (across, down) in neighbors.sides {
      cell = own.moved(across * step, down * step)
      if cell.shares_a_side_with(pixel.area()) and promise > (found.get(cell)?.promise else 0.0) {
        found[cell] = StandIn { pixel, promise }
      }
    }
  }

  found
}

// Returns the cells of the step's grid in which any spot is already known at that step or a finer
// one. Crossing them again might save time, but would spend exposure that a finer scan may need.
pub fn settled(sample: Rect, steps: [Step], pixels: [Pixel], step: Step) -> List<Rect> {
  claim every pixel in pixels {
    every x: Int, y: Int {
      if pixel.step <= step and pixel.has(x, y) and sample.has(x, y) {
        result.any(area => area.has(x, y))
      }
    }
  }

  fine_tiles = picture.tiles(sample, steps, pixels.filter(pixel => pixel.step <= step))
  proof gaps_can_be_left_out(fine_tiles)
  picture.resolution(fine_tiles.filter(tile => tile.label is not none))
    .map(tile => tile.area.snap_out(step))
}

proof fn gaps_can_be_left_out(tiles: [Tile<Measurement>]) {
  decreases tiles.size
  claim every x: Int, y: Int {
    labels_at(tiles.filter(tile => tile.label is not none), x, y)
      == labels_at(tiles, x, y).filter(label => label is not none)
  }

  if tiles.size > 0 { gaps_can_be_left_out(tiles[..tiles.size - 1]) }
}

// A tile can be just what shows of a pixel, between finer ones.
fn pixel_under(area: Rect, best: Measurement) -> Pixel {
  corner = area.snap_out(best.step)
  Pixel { x: u32(corner.left), y: u32(corner.top), step: best.step, reading: best.reading }
}

// The cells around the rim of an unmeasured area. Those further in have only gaps beside them.
fn outer_cells(area: Rect, step: Step) -> List<Rect> {
  whole = area.snap_out(step)
  var cells = List<Rect>()
  for top in whole.top..whole.bottom by step {
    is_inner_row = whole.top < top < whole.bottom - step
    stride = if is_inner_row { max(whole.width() - step, step) } else { step }
    for left in whole.left..whole.right by stride {
      cells.push(Rect { left, top, right: left + step, bottom: top + step })
    }
  }

  cells
}

// Whether a pixel is in the ground and reaches the threshold, and either it or the pixel across its
// boundary meets the conditions.
spec fn is_promising(goal: Goal, scope: Scope, pixel: Pixel, nearby: Neighbors) -> Bool {
  scope.ground.covers(pixel.area()) and match goal.kind {
    :rich => scope.admits(pixel) and pixel.reading >= goal.threshold
    :edge => scope.admits_a_jump(pixel, goal.threshold, nearby)
      or (scope.admits(pixel)
        and nearby.largest_jump(pixel) is some(jump)
        and jump >= goal.threshold)
  }
}

// What each spot of a measured pixel is worth to a goal.
fn promise_for(goal: Goal, scope: Scope, pixel: Pixel, nearby: Neighbors) -> F64 {
  // So no reading from outside the ground is a side of a boundary, or beside a gap.
  proved require nearby.lie_in(scope.ground)
  claim result == 0.0 or is_promising(goal, scope, pixel, nearby)

  signal = goal.kind.signal(pixel, nearby) else return 0.0
  if signal < goal.threshold { return 0.0 }  // This comes first because the scope is slow to ask.
  if scope.admits(pixel) { return goal.promise_of(signal) }
  match goal.kind {
    :rich => 0.0
    :edge => promise_for_far_side(goal, scope, pixel, nearby)
  }
}

// A pixel that fails the conditions can still be the far side of a boundary, so it goes by its
// jumps to the neighbors that meet them.
fn promise_for_far_side(goal: Goal, scope: Scope, pixel: Pixel, nearby: Neighbors) -> F64 {
  if not scope.ground.covers(pixel.area()) { return 0.0 }
  goal.promise_of(scope.largest_admitted_jump(pixel, nearby) else return 0.0)
}

// A gap in the ground is worth as much as the best of the measured pixels beside it.
fn promise_for_gap(goal: Goal, scope: Scope, gap: Rect, beside: [Pixel], nearby: Neighbors) -> F64 {
  proved require nearby.lie_in(scope.ground)
  claim result == 0.0 or scope.ground.covers(gap)
  claim result == 0.0 or any pixel in beside { is_promising(goal, scope, pixel, nearby) }

  if not scope.ground.covers(gap) { return 0.0 }
  var best = 0.0
  for pixel in beside { best = max(best, promise_for(goal, scope, pixel, nearby)) }
  best
}
