// The ways to cut an area of patches in two, so that each side can be covered by itself.
import ./patches { Patch, bounds }
import ./rect { Rect }
import ./sweep { Prices, Sweep, far }
import ./units { Step }

pub type Sides = (Rect, Rect)

// Tries a few cuts each way, and takes the one whose sides would cost least as one scan each.
// Returns none if no patch or obstacle has an edge inside the area.
pub fn cheapest(
  area: Rect,
  members: [Patch],
  obstacles: [Rect],
  sweep: Sweep,
  prices: Prices,
) -> Sides? {
  var across = Edges(area.left, area.right), down = Edges(area.top, area.bottom)
  for patch in members { consider_edges(patch.area, edit across, edit down) }
  for obstacle in obstacles { consider_edges(obstacle, edit across, edit down) }

  cuts = across.places().map(x => area.cut_at_x(x)) + down.places().map(y => area.cut_at_y(y))
  cuts.min_by(
    sides => rough_cost(members, sides.0, sweep, prices)
      + rough_cost(members, sides.1, sweep, prices)
  )
}

// Edges as if only the richer patches were there. Returns none if none is far richer than another.
pub fn around_the_rich(area: Rect, members: [Patch], sweep: Sweep, prices: Prices) -> Sides? {
  var lowest = members[0].promise, highest = lowest
  for patch in members {
    lowest = min(lowest, patch.promise)
    highest = max(highest, patch.promise)
  }

  if highest <= far * lowest { return none }

  // A power of two keeps this from creeping up with each cut, which could make thousands of levels.
  middle = 2.0.pow((lowest * highest).sqrt().log2().round())
  rich = members.filter(patch => patch.promise > middle)
  around = bounds(rich)
  if around == area { return cheapest(area, rich, [], sweep, prices) }

  // Whole rows come off first, which leaves the poorer ground with the fewest turnarounds.
  rows = Rect { ..area, top: around.top, bottom: around.bottom }
  area.cut_along(if rows == area { around } else { rows })
}

// For one patch that's too large for a scan.
pub fn in_half(area: Rect, step: Step) -> Sides {
  if area.width() > area.height() {
    area.cut_at_x(area.left + area.width() / step / 2 * step)
  } else {
    area.cut_at_y(area.top + area.height() / step / 2 * step)
  }
}

// The edges between `low` and `high` that are nearest to the middle and to each quarter.
type Edges { low: Int, high: Int, targets: [Int; 3], nearest: [Int?; 3] }

fn Edges.new(low: Int, high: Int) -> Edges {
  span = high - low
  targets = [low + span / 2, low + span / 4, low + span * 3 / 4]
  Edges { low, high, targets, nearest: [none, none, none] }
}

fn Edges.consider(edit self, edge: Int) {
  if not (@low < edge < @high) { return }
  for i, target in @targets {
    if @nearest[i] is some(best) and (best - target).abs() <= (edge - target).abs() { continue }
    @nearest[i] = edge
  }
}

fn Edges.places(self) -> List<Int> {
  var places = List<Int>()
  for place in @nearest {
    if place is some(edge) { places.push_unique(edge) }
  }

  places
}

fn consider_edges(shape: Rect, edit across: Edges, edit down: Edges) {
  across.consider(shape.left)
  across.consider(shape.right)
  down.consider(shape.top)
  down.consider(shape.bottom)
}

// The cost of the rows that hold all the patches on one side of a cut, which may be far too many
// for one scan.
fn rough_cost(members: [Patch], side: Rect, sweep: Sweep, prices: Prices) -> F64 {
  var around: Rect? = none
  for patch in members {
    inside = patch.area.intersection(side)
    if not inside.is_empty() { around = inside.bounds_with(around else inside) }
  }

  area = around else return 0.0
  pixel_cost = F64(sweep.dwell) + prices.pixel
  row_cost = F64(area.width() / sweep.step) * pixel_cost + F64(sweep.overheads.turnaround)
  F64(area.height() / sweep.step) * row_cost
}
