// Combines patches into rectangles that are quick to scan. One rectangle wastes time on the ground
// between its patches, and two pay twice for setup and for the turnarounds of the rows they share.
import ./patches { Patch, are_inside, bounds }
import ./rect { Rect }
import ./scan { Scan }
import ./sweep { Group, Prices, Sweep, far }
import ./units { Step }

// Joining looks at every pair, so only this many of the best groups go on to it.
const max_groups = 64

// What may share a scan. By default, anything may if that's quicker.
pub data Policy {
  prices: Prices = Prices {},
  poor_ground: PoorGround = :shares_scans,
  may_cross_dull_rock: Bool = true,
}

// What becomes of promising ground that lies beside far better ground.
pub type PoorGround =
  | shares_scans
  | kept_apart
  | kept_apart_below(bar: F64)  // Only if it's worth less than this for its cost.

// The least that ground has to be worth for its cost, to count in full beside the best.
fn PoorGround.least_beside(self, best: F64) -> F64 {
  match self {
    :shares_scans => 0.0
    :kept_apart => best / far
    :kept_apart_below(bar) => min(best / far, bar)
  }
}

// Whether one scan is better than those of the groups that it covers. A group that's to be kept
// apart counts for just the cost that it's worth.
fn Policy.prefers(self, joined: Scan, groups: [Group], sweep: Sweep) -> Bool {
  area = joined.area()
  var best = 0.0, pixels = 0
  for group in groups {
    if not area.covers(group.scan.area()) { continue }
    best = max(best, group.worth_per_cost())
    pixels += group.scan.pixel_count()
  }

  if not @may_cross_dull_rock and joined.pixel_count() > pixels { return false }
  least = @poor_ground.least_beside(best)
  var separately = 0.0
  for group in groups {
    if not area.covers(group.scan.area()) { continue }
    separately += if group.worth_per_cost() < least { group.worth / least } else { group.cost }
  }

  sweep.cost(joined, @prices) <= separately
}

pub spec fn avoid(groups: [Group], obstacles: [Rect]) -> Bool {
  every group in groups {
    every obstacle in obstacles { not obstacle.overlaps(group.scan.area()) }
  }
}

// Returns groups that don't overlap. Patches and obstacles have to be on the step's grid.
pub fn all_groups(found: [Patch], obstacles: [Rect], sweep: Sweep, policy: Policy) -> List<Group> {
  claim avoid(result, obstacles)

  divide(copy found, obstacles, sweep, policy)
}

// The same, with one group for each grain that has its rectangle to itself.
pub fn by_grain(grains: [List<Patch>], obstacles: [Rect], sweep: Sweep) -> List<Group> {
  claim avoid(result, obstacles)

  areas = grains.map(grain => bounds(grain))
  var groups = List<Group>()
  for grain in grains {
    area = bounds(grain)
    is_alone = areas.count(other => other.overlaps(area)) == 1
    is_clear = is_alone and not obstacles.any(obstacle => obstacle.overlaps(area))
    if is_clear and sweep.group(grain, Prices {}) is some(whole) {
      groups.push(whole)
    } else {
      groups.append(divide(grain, obstacles, sweep, Policy { may_cross_dull_rock: is_alone }))
    }
  }

  groups
}

// The scans for all of the promising ground.
pub data Cover {
  groups: List<Group>,  // Best first, and cut off somewhere past the most that a session can scan.
  ready: Size,          // Only this many can be offered, since they may overlap the rest.
  pixels: Int,          // This counts the groups that were cut off too.
  prices: Prices,
} where ready <= groups.size

// Ranks the groups, and joins the best of them where that's worthwhile.
pub fn Cover.new(
  take groups: List<Group>,
  obstacles: [Rect],
  sweep: Sweep,
  policy: Policy,
) -> Cover {
  claim if avoid(old groups, obstacles) { avoid(result.groups, obstacles) }

  groups.sort_by(group => -group.worth_per_cost())
  var rest = groups.split_off(min(max_groups, groups.size))
  var in_the_way = Obstacles { all: obstacles, recent: [] }
  while join_a_pair(edit groups, edit in_the_way, sweep, policy) {}
  groups.sort_by(group => -group.worth_per_cost())
  pixels = pixels_in(groups) + pixels_in(rest)
  Cover {
    ready: groups.size,
    groups: groups + rest.first_items(units.max_scans),
    pixels,
    prices: policy.prices,
  }
}

// The scans that the rest of a cover would take, once these have been made.
pub fn Cover.left_by(self, made: [Scan], sweep: Sweep) -> List<Scan> {
  var areas = @groups.map(group => group.scan.area())
  for each in made { areas = areas.flat_map(area => area.without(each.area())) }
  areas.map(area => sweep.scan(area) else panic("it only got smaller"))
}

pub fn pixels_in(groups: [Group]) -> Int { groups.sum(group => Int(group.scan.pixel_count())) }

// ## Dividing

// Covers each side of a cut, and keeps that unless one rectangle around them all is as good.
// allow(deep-input): cuts are well inside, so the depth is a logarithm of the sample's size.
// allow(may-not-terminate): each cut makes the area smaller.
fn divide(
  take members: List<Patch>,
  all_obstacles: [Rect],
  sweep: Sweep,
  policy: Policy,
) -> List<Group> {
  claim avoid(result, all_obstacles)
  claim every outer: Rect {
    if are_inside(old members, outer) { result.all(group => outer.covers(group.scan.area())) }
  }

  if members.is_empty() { return [] }
  area = bounds(members)
  obstacles = all_obstacles.filter(obstacle => obstacle.overlaps(area))
  if obstacles.any(obstacle => obstacle.covers(area)) { return [] }

  whole = if obstacles.is_empty() { sweep.scan(area) } else { none }
  is_solid = members.sum(patch => patch.area.spot_count()) >= area.spot_count()
  rich_cut = if policy.poor_ground is :shares_scans {
    none
  } else {
    cut_out_the_rich(area, members, sweep, policy.prices)
  }

  if whole is none or not is_solid or rich_cut is not none {
    (first, second) = rich_cut
      else best_cut(area, members, obstacles, sweep, policy.prices)
      else cut_in_half(area, sweep.step)
    var sooner = patches.clip(members, first), later = patches.clip(members, second)
    if best_oversized(later, sweep.step) > best_oversized(sooner, sweep.step) {
      swap(edit sooner, edit later)
    }

    var parts = divide(sooner, obstacles, sweep, policy)

    // An oversized patch can make a thousand groups, so it's left out if it could never be used.
    promise = best_oversized(later, sweep.step)
    if promise > 0.0 and fills_a_session(parts, promise, sweep.step) {
      later.retain(patch => not is_oversized(patch, sweep.step))
    }

    parts.append(divide(later, obstacles, sweep, policy))
    single = whole else return parts
    if not policy.prefers(single, parts, sweep) { return parts }
  }

  [sweep.group(members, policy.prices) else panic("they fit one scan")]
}

fn is_oversized(patch: Patch, step: Step) -> Bool {
  max(patch.area.width(), patch.area.height()) > units.max_side * step
}

// The highest promise of the patches that are too large for one scan, or 0 if there are none.
fn best_oversized(members: [Patch], step: Step) -> F64 {
  var best = 0.0
  for patch in members {
    if is_oversized(patch, step) { best = max(best, patch.promise) }
  }

  best
}

// Whether the groups have as many pixels as a session may scan, all with at least this promise.
fn fills_a_session(groups: [Group], promise: F64, step: Step) -> Bool {
  spots = groups.sum(group => {
    group.members.sum(patch => if patch.promise >= promise { patch.area.spot_count() } else { 0 })
  })

  spots >= units.max_pixels * step * step
}

// Cuts as if only the richer patches were there. Returns none if none is far richer than another.
fn cut_out_the_rich(area: Rect, members: [Patch], sweep: Sweep, prices: Prices) -> (Rect, Rect)? {
  var lowest = members[0].promise, highest = lowest
  for patch in members {
    lowest = min(lowest, patch.promise)
    highest = max(highest, patch.promise)
  }

  if highest <= far * lowest { return none }

  // A power of two keeps this from creeping up with each cut, which could make thousands of levels.
  middle = 2.0.pow((lowest * highest).sqrt().log2().round())
  rich = members.filter(patch => patch.promise > middle)
  around = bounds(rich)
  if around == area { return best_cut(area, rich, [], sweep, prices) }

  // Whole rows come off first, which leaves the poorer ground with the fewest turnarounds.
  rows = Rect { ..area, top: around.top, bottom: around.bottom }
  area.cut_along(if rows == area { around } else { rows })
}

// Tries a few cuts each way, and takes the one whose sides would cost least as one scan each.
fn best_cut(
  area: Rect,
  members: [Patch],
  obstacles: [Rect],
  sweep: Sweep,
  prices: Prices,
) -> (Rect, Rect)? {
  var across = Cuts(area.left, area.right), down = Cuts(area.top, area.bottom)
  for patch in members { consider_edges(patch.area, edit across, edit down) }
  for obstacle in obstacles { consider_edges(obstacle, edit across, edit down) }

  cuts = across.places().map(x => area.cut_at_x(x)) + down.places().map(y => area.cut_at_y(y))
  cuts.min_by(
    sides => rough_cost(members, sides.0, sweep, prices)
      + rough_cost(members, sides.1, sweep, prices)
  )
}

// The edges between `low` and `high` that are nearest to the middle and to each quarter.
type Cuts { low: Int, high: Int, targets: [Int; 3], nearest: [Int?; 3] }

fn Cuts.new(low: Int, high: Int) -> Cuts {
  span = high - low
  targets = [low + span / 2, low + span / 4, low + span * 3 / 4]
  Cuts { low, high, targets, nearest: [none, none, none] }
}

fn Cuts.consider(edit self, edge: Int) {
  if not (@low < edge < @high) { return }
  for i, target in @targets {
    if @nearest[i] is some(best) and (best - target).abs() <= (edge - target).abs() { continue }
    @nearest[i] = edge
  }
}

fn Cuts.places(self) -> List<Int> {
  var places = List<Int>()
  for place in @nearest {
    if place is some(edge) { places.push_unique(edge) }
  }

  places
}

fn consider_edges(shape: Rect, edit across: Cuts, edit down: Cuts) {
  across.consider(shape.left)
  across.consider(shape.right)
  down.consider(shape.top)
  down.consider(shape.bottom)
}

// The cost of the rows that hold all the patches on one side of a cut, which may be far too many
// for one scan.
fn rough_cost(members: [Patch], side: Rect, sweep: Sweep, prices: Prices) -> F64 {
  var around: Rect? = none
  for patch in members {
    inside = patch.area.intersection(side)
    if not inside.is_empty() { around = inside.bounds_with(around else inside) }
  }

  area = around else return 0.0
  pixel_cost = F64(sweep.dwell) + prices.pixel
  row_cost = F64(area.width() / sweep.step) * pixel_cost + F64(sweep.overheads.turnaround)
  F64(area.height() / sweep.step) * row_cost
}

// For one patch that's too large for a scan.
fn cut_in_half(area: Rect, step: Step) -> (Rect, Rect) {
  if area.width() > area.height() {
    area.cut_at_x(area.left + area.width() / step / 2 * step)
  } else {
    area.cut_at_y(area.top + area.height() / step / 2 * step)
  }
}

// ## Joining

// There can be a million obstacles, and the same few stop most joins, so those are tried first.
type Obstacles { all: [Rect], recent: List<Rect> }

fn Obstacles.block(edit self, area: Rect) -> Bool {
  claim result or not @all.any(obstacle => obstacle.overlaps(area))

  if @recent.any(obstacle => obstacle.overlaps(area)) { return true }
  @recent.push(@all.first_where(obstacle => obstacle.overlaps(area)) else return false)
  true
}

// Mends a cut that went through the middle of a patch. Returns false if no join is worthwhile.
fn join_a_pair(
  edit groups: List<Group>,
  edit obstacles: Obstacles,
  sweep: Sweep,
  policy: Policy,
) -> Bool {
  claim obstacles.all == (old obstacles).all
  claim if avoid(old groups, obstacles.all) { avoid(groups, obstacles.all) }

  for i in 0..groups.size {
    for j in 0..i {
      area = swallow_overlaps(groups[i].scan.area().bounds_with(groups[j].scan.area()), groups)
      joined = sweep.scan(area) else continue
      if not policy.prefers(joined, groups, sweep) or obstacles.block(area) { continue }

      var members = List<Patch>()
      for group in groups {
        invariant are_inside(members, area)

        if area.covers(group.scan.area()) { members.append(patches.clip(group.members, area)) }
      }

      groups.retain(group => not area.covers(group.scan.area()))
      combined = sweep.group(members, policy.prices) else panic("they fit one scan")
      prove area.covers(combined.scan.area())
      groups.push(combined)
      return true
    }
  }

  false
}

// Grows an area until every group is wholly inside it or wholly outside.
fn swallow_overlaps(start: Rect, groups: [Group]) -> Rect {
  var area = start
  loop {
    before = area
    for group in groups {
      if area.overlaps(group.scan.area()) { area = area.bounds_with(group.scan.area()) }
    }

    if area == before { return area }
  }
}
