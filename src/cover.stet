// Combines patches into rectangles that are quick to scan. One rectangle wastes time on the ground
// between its patches, and two pay twice for setup and for the turnarounds of the rows they share.
import ./cuts { Sides }
import ./oversized
import ./patches { Patch, are_inside, bounds }
import ./rect { Rect }
import ./scan { Scan }
import ./sweep { Group, Prices, Sweep, far }
import ./units

// Joining looks at every pair, so only this many of the best groups go on to it.
const max_groups = 64

// What may share a scan. By default, anything may if that's quicker.
pub data Policy {
  prices: Prices = Prices {},
  poor_ground: PoorGround = :shares_scans,
  may_cross_dull_rock: Bool = true,
}

// What becomes of promising ground that lies beside far better ground.
pub type PoorGround =
  | shares_scans
  | kept_apart
  | kept_apart_below(bar: F64)  // Only if it's worth less than this for its cost.

// The least that ground has to be worth for its cost, to count in full beside the best.
fn PoorGround.least_beside(self, best: F64) -> F64 {
  match self {
    :shares_scans => 0.0
    :kept_apart => best / far
    :kept_apart_below(bar) => min(best / far, bar)
  }
}

// Whether one scan is better than those of the groups that it covers. A group that's to be kept
// apart counts for just the cost that it's worth.
fn Policy.prefers(self, joined: Scan, groups: [Group], sweep: Sweep) -> Bool {
  area = joined.area()
  var best = 0.0, pixels = 0
  for group in groups {
    if not area.covers(group.scan.area()) { continue }
    best = max(best, group.worth_per_cost())
    pixels += group.scan.pixel_count()
  }

  if not @may_cross_dull_rock and joined.pixel_count() > pixels { return false }
  least = @poor_ground.least_beside(best)
  var separately = 0.0
  for group in groups {
    if not area.covers(group.scan.area()) { continue }
    separately += if group.worth_per_cost() < least { group.worth / least } else { group.cost }
  }

  sweep.cost(joined, @prices) <= separately
}

pub spec fn avoid(groups: [Group], obstacles: [Rect]) -> Bool {
  every group in groups {
    every obstacle in obstacles { not obstacle.overlaps(group.scan.area()) }
  }
}

// Returns groups that don't overlap. Patches and obstacles have to be on the step's grid.
pub fn all_groups(found: [Patch], obstacles: [Rect], sweep: Sweep, policy: Policy) -> List<Group> {
  claim avoid(result, obstacles)

  divide(copy found, obstacles, sweep, policy)
}

// The same, with one group for each grain that has its rectangle to itself.
pub fn by_grain(grains: [List<Patch>], obstacles: [Rect], sweep: Sweep) -> List<Group> {
  claim avoid(result, obstacles)

  areas = grains.map(grain => bounds(grain))
  var groups = List<Group>()
  for grain in grains {
    area = bounds(grain)
    is_alone = areas.count(other => other.overlaps(area)) == 1
    is_clear = is_alone and not obstacles.any(obstacle => obstacle.overlaps(area))
    if is_clear and sweep.group(grain, Prices {}) is some(whole) {
      groups.push(whole)
    } else {
      groups.append(divide(grain, obstacles, sweep, Policy { may_cross_dull_rock: is_alone }))
    }
  }

  groups
}

// The scans for all of the promising ground.
pub data Cover {
  groups: List<Group>,  // Best first, and cut off somewhere past the most that a session can scan.
  ready: Size,          // Only this many can be offered, since they may overlap the rest.
  pixels: Int,          // This counts the groups that were cut off too.
  prices: Prices,
} where ready <= groups.size

// Ranks the groups, and joins the best of them where that's worthwhile.
pub fn Cover.new(
  take groups: List<Group>,
  obstacles: [Rect],
  sweep: Sweep,
  policy: Policy,
) -> Cover {
  claim if avoid(old groups, obstacles) { avoid(result.groups, obstacles) }

  groups.sort_by(group => -group.worth_per_cost())
  var rest = groups.split_off(min(max_groups, groups.size))
  var in_the_way = Obstacles { all: obstacles, recent: [] }
  while join_a_pair(edit groups, edit in_the_way, sweep, policy) {}
  groups.sort_by(group => -group.worth_per_cost())
  pixels = scanned_pixels(groups) + scanned_pixels(rest)
  Cover {
    ready: groups.size,
    groups: groups + rest.first_items(units.max_scans),
    pixels,
    prices: policy.prices,
  }
}

// The scans that the rest of a cover would take, once these have been made.
pub fn Cover.left_by(self, made: [Scan], sweep: Sweep) -> List<Scan> {
  var areas = @groups.map(group => group.scan.area())
  for each in made { areas = areas.flat_map(area => area.without(each.area())) }
  areas.map(area => sweep.scan(area) else panic("it only got smaller"))
}

// The pixels in the groups' scans, including any dull rock between their patches.
pub fn scanned_pixels(groups: [Group]) -> Int { groups.sum(group => Int(group.scan.pixel_count())) }

// ## Dividing

// Covers each side of a cut, and keeps that unless one rectangle around them all is as good.
// allow(deep-input): cuts are well inside, so the depth is a logarithm of the sample's size.
// allow(may-not-terminate): each cut makes the area smaller.
fn divide(
  take members: List<Patch>,
  all_obstacles: [Rect],
  sweep: Sweep,
  policy: Policy,
) -> List<Group> {
  claim avoid(result, all_obstacles)
  claim every outer: Rect {
    if are_inside(old members, outer) { result.all(group => outer.covers(group.scan.area())) }
  }

  if members.is_empty() { return [] }
  area = bounds(members)
  obstacles = all_obstacles.filter(obstacle => obstacle.overlaps(area))
  if obstacles.any(obstacle => obstacle.covers(area)) { return [] }

  if choose_cut(area, members, obstacles, sweep, policy) is some((first, second)) {
    var (sooner, later) =
      oversized.best_first(patches.clip(members, first), patches.clip(members, second), sweep.step)
    var parts = divide(sooner, obstacles, sweep, policy)
    oversized.drop_unreachable(edit later, parts, sweep.step)
    parts.append(divide(later, obstacles, sweep, policy))
    whole = one_scan(area, obstacles, sweep) else return parts
    if not policy.prefers(whole, parts, sweep) { return parts }
  }

  [sweep.group(members, policy.prices) else panic("they fit one scan")]
}

// Returns none if there's no reason to cut, since one scan can take the area and its patches fill
// it.
fn choose_cut(
  area: Rect,
  members: [Patch],
  obstacles: [Rect],
  sweep: Sweep,
  policy: Policy,
) -> Sides? {
  if policy.poor_ground is not :shares_scans
      and cuts.around_the_rich(area, members, sweep, policy.prices) is some(sides) {
    return sides
  }

  is_solid = members.sum(patch => patch.area.spot_count()) >= area.spot_count()
  if is_solid and one_scan(area, obstacles, sweep) is not none { return none }
  cuts.cheapest(area, members, obstacles, sweep, policy.prices) else cuts.in_half(area, sweep.step)
}

// `obstacles` are those in the area. Returns none if there are any, or the area is too large.
fn one_scan(area: Rect, obstacles: [Rect], sweep: Sweep) -> Scan? {
  if obstacles.is_empty() { sweep.scan(area) } else { none }
}

// ## Joining

// There can be a million obstacles, and the same few stop most joins, so those are tried first.
type Obstacles { all: [Rect], recent: List<Rect> }

fn Obstacles.block(edit self, area: Rect) -> Bool {
  claim result or not @all.any(obstacle => obstacle.overlaps(area))

  if @recent.any(obstacle => obstacle.overlaps(area)) { return true }
  @recent.push(@all.first_where(obstacle => obstacle.overlaps(area)) else return false)
  true
}

// Mends a cut that went through the middle of a patch. Returns false if no join is worthwhile.
fn join_a_pair(
  edit groups: List<Group>,
  edit obstacles: Obstacles,
  sweep: Sweep,
  policy: Policy,
) -> Bool {
  claim obstacles.all == (old obstacles).all
  claim if avoid(old groups, obstacles.all) { avoid(groups, obstacles.all) }

  for i in 0..groups.size {
    for j in 0..i {
      area = swallow_overlaps(groups[i].scan.area().bounds_with(groups[j].scan.area()), groups)
      joined = sweep.scan(area) else continue
      if not policy.prefers(joined, groups, sweep) or obstacles.block(area) { continue }

      var members = List<Patch>()
      for group in groups {
        invariant are_inside(members, area)

        if area.covers(group.scan.area()) { members.append(patches.clip(group.members, area)) }
      }

      groups.retain(group => not area.covers(group.scan.area()))
      combined = sweep.group(members, policy.prices) else panic("they fit one scan")
      prove area.covers(combined.scan.area())
      groups.push(combined)
      return true
    }
  }

  false
}

// Grows an area until every group is wholly inside it or wholly outside.
fn swallow_overlaps(start: Rect, groups: [Group]) -> Rect {
  var area = start
  loop {
    before = area
    for group in groups {
      if area.overlaps(group.scan.area()) { area = area.bounds_with(group.scan.area()) }
    }

    if area == before { return area }
  }
}
