// Chooses how to cover all of the promising ground, given what the session has left.
import ./cover { Cover, Policy, PoorGround }
import ./grains
import ./patches { Patch }
import ./rect { Rect }
import ./room { Resource, Room }
import ./sweep { Group, Prices, Sweep, far }
import ./units

// Each try looks at every patch and obstacle, so a search has fewer tries when there are many.
const min_tries = 2
const max_tries = 12
const shapes_in_a_search = 1_000_000

// With this many, a search is down to its fewest tries, and has none to spare for mending.
const shapes_in_a_huge_sample = shapes_in_a_search / (min_tries + 1)

// A price changes by this factor at first, and by less as the search closes in.
const first_stride = 4.0

// Sums of the same worth can differ by this fraction.
const rounding_error = 1e-9

// Returns the first cover that fits the session, if it fits `round` too, which is the part of that
// room that this proposal may take. Otherwise it returns one that has the far better ground by
// itself.
pub fn cover_for(
  session: Room,
  round: Room,
  found: [Patch],
  obstacles: [Rect],
  sweep: Sweep,
) -> Cover {
  claim cover.avoid(result.groups, obstacles)

  search = Search { found, obstacles, sweep, session }
  match take search.first_that_fits() {
    :fits(whole) if round.holds_all(whole, sweep) => whole
    :fits(_) => search.best_ground_first(round, :all_ground)
    :none_fits(target) => search.best_ground_first(round, target)
  }
}

data Search { found: [Patch], obstacles: [Rect], sweep: Sweep, session: Room }

// What the session can hope to scan. While that's all of the ground, a cover mustn't take more
// pixels than the session has, however much worth it would reach before they ran out.
type Target = all_ground | most_worth

fn Search.cover(self, policy: Policy) -> Cover {
  claim cover.avoid(result.groups, @obstacles)

  Cover(cover.all_groups(@found, @obstacles, @sweep, policy), @obstacles, @sweep, policy)
}

fn Search.wastes_pixels(self, all: Cover, target: Target) -> Bool {
  target is :all_ground and all.pixels > @session.pixels
}

fn Search.shape_count(self) -> Int { @found.size + @obstacles.size }

fn Search.tries(self) -> Int {
  (shapes_in_a_search / (@shape_count() + 1)).clamp(min_tries, max_tries)
}

fn Search.is_huge(self) -> Bool { @shape_count() >= shapes_in_a_huge_sample }

// ## Fitting everything

type Fit = fits(Cover) | none_fits(Target)

// Tries the three covers that README.md lists, in turn.
fn Search.first_that_fits(self) -> Fit {
  claim if result is :fits(whole) { cover.avoid(whole.groups, @obstacles) }

  // 1. The quickest scans.
  groups = cover.all_groups(@found, @obstacles, @sweep, Policy {})
  reachable = groups.flat_map(group => group.members)
  quickest = Cover(groups, @obstacles, @sweep, Policy {})
  if @session.holds_all(quickest, @sweep) { return :fits(quickest) }

  // No cover has fewer pixels than the ground itself.
  if wanted_pixels(reachable, @sweep) > F64(@session.pixels) { return :none_fits(:most_worth) }

  // 2. A scan for each grain.
  each = grains.find(reachable)
  target = @target_for(each)
  if target is :all_ground {
    one_each = @cover_by_grain(each)
    if @session.holds_all(one_each, @sweep) { return :fits(one_each) }
  }

  // 3. Scans that pay for their pixels, or for themselves.
  priced = @by_prices(quickest, :shares_scans, target)
  if @session.holds_all(priced, @sweep) { :fits(priced) } else { :none_fits(target) }
}

// All of the ground is the target unless a scan for each grain is sure not to fit.
fn Search.target_for(self, each: [List<Patch>]) -> Target {
  may_fit = each.size <= @session.scans and least_time(each, @sweep) <= F64(@session.time)
  if may_fit { :all_ground } else { :most_worth }
}

fn Search.cover_by_grain(self, each: [List<Patch>]) -> Cover {
  claim cover.avoid(result.groups, @obstacles)

  groups = cover.by_grain(each, @obstacles, @sweep)
  Cover(groups, @obstacles, @sweep, Policy { may_cross_dull_rock: false })
}

// The pixels in the patches themselves. It's a float because there can be far too many for a
// session.
fn wanted_pixels(found: [Patch], sweep: Sweep) -> F64 {
  var spots = 0.0
  for patch in found { spots += F64(patch.area.spot_count()) }
  spots / F64(sweep.step * sweep.step)
}

// A scan for each grain couldn't take less than this, even if the grains were cut up differently.
fn least_time(each: [List<Patch>], sweep: Sweep) -> F64 {
  var time = 0.0
  for grain in each {
    rows = patches.bounds(grain).height() / sweep.step
    time += F64(sweep.overheads.setup) + F64(rows) * F64(sweep.overheads.turnaround)
    time += wanted_pixels(grain, sweep) * F64(sweep.dwell)
  }

  time
}

// ## Pricing pixels and scans

// Starts from a cover that has no prices, and makes whatever runs out first dearer until one fits.
// Failing that, it returns the one that reaches the most worth.
fn Search.by_prices(self, take first: Cover, poor_ground: PoorGround, target: Target) -> Cover {
  claim if cover.avoid((old first).groups, @obstacles) { cover.avoid(result.groups, @obstacles) }

  var best = copy first, latest = first
  var stride = first_stride, ran_out: Resource? = none
  for _ in 1..@tries() {
    scarce = @scarcest(latest, target) else break
    if scarce is :time and latest.prices == Prices {} { break }
    if ran_out is some(other) and other != scarce { stride = stride.sqrt() }
    ran_out = scarce
    latest = @cover(Policy { prices: dearer(scarce, latest, stride), poor_ground })

    // A tie goes to the later prices, since those also rank the scans that have to be trimmed.
    if @merit(latest, target) >= @merit(best, target) * (1.0 - rounding_error) { best = latest }
  }

  best
}

fn Search.scarcest(self, all: Cover, target: Target) -> Resource? {
  if @wastes_pixels(all, target) { :pixels } else { @session.reach(all, @sweep).runs_out }
}

fn Search.merit(self, all: Cover, target: Target) -> F64 {
  if @wastes_pixels(all, target) { 0.0 } else { @session.reach(all, @sweep).worth }
}

// The first price of pixels or scans makes them cost as much as all the rest of a cover does.
fn dearer(scarce: Resource, all: Cover, stride: F64) -> Prices {
  var cost = 0.0
  for group in all.groups { cost += group.cost }

  (pixel, scan) = (all.prices.pixel, all.prices.scan)
  match scarce {
    :time => Prices { pixel: pixel / stride, scan: scan / stride }
    :pixels if pixel == 0.0 => Prices { pixel: cost / F64(cover.scanned_pixels(all.groups)), scan }
    :pixels => Prices { pixel: pixel * stride, scan }
    :scans if scan == 0.0 => Prices { pixel, scan: cost / F64(all.groups.size) }
    :scans => Prices { pixel, scan: scan * stride }
  }
}

// ## When not everything fits

// Keeps far better ground in scans of its own, so that the room goes to that first.
fn Search.best_ground_first(self, round: Room, target: Target) -> Cover {
  claim cover.avoid(result.groups, @obstacles)

  apart = Policy { poor_ground: :kept_apart }
  best = @by_prices(@cover(apart), apart.poor_ground, target)

  // If the prices that were tried all waste pixels, some grain would be left without any. A cover
  // that stays off dull rock may be slow, but takes just the ground's own pixels, which the session
  // has.
  if @wastes_pixels(best, target) {
    return @cover(Policy { ..apart, may_cross_dull_rock: false })
  }

  if @is_huge() { best } else { @mend(best, round, target) }
}

// The first ground that a cover leaves out may be a grain's host or a piece of its rim, so there's
// a mend with a bar on each side of it. The last keeps nothing apart, since cutting around rich
// patches that aren't far better can be a loss.
type Mend = bar_above | bar_below | no_bar

fn Mend.poor_ground(self, left_out: Group) -> PoorGround {
  match self {
    :bar_above => :kept_apart_below(left_out.worth_per_cost() * far)
    :bar_below => :kept_apart_below(left_out.worth_per_cost() / far)
    :no_bar => :shares_scans
  }
}

// Parting a grain's core from its rim is a waste if there's room for both, so this tries to put
// them together again.
fn Search.mend(self, take apart: Cover, round: Room, target: Target) -> Cover {
  claim if cover.avoid((old apart).groups, @obstacles) { cover.avoid(result.groups, @obstacles) }

  var best = apart
  for each in Mend.all {
    before = round.reach(best, @sweep)
    left_out = best.groups.get(before.count) else break
    mended = @cover(Policy { prices: best.prices, poor_ground: each.poor_ground(left_out) })
    after = round.reach(mended, @sweep)
    if after.worth <= before.worth or @wastes_pixels(mended, target) { continue }
    if gains_on(mended.groups[..after.count], best.groups[..before.count], left_out) {
      best = mended
    }
  }

  best
}

// Whether the groups make a better first proposal than the others, and lose no patch of theirs
// unless it's poorer than the ground that those left out.
fn gains_on(groups: [Group], others: [Group], left_out: Group) -> Bool {
  areas = groups.map(group => group.scan.area())
  poor = left_out.worth / F64(left_out.scan.area().spot_count())
  first_round_worth(groups) > first_round_worth(others) and others.all(other => {
    other.members.all(patch => patch.promise < poor or areas.any(area => area.covers(patch.area)))
  })
}

fn first_round_worth(groups: [Group]) -> F64 {
  var worth = 0.0
  for group in groups.first_items(units.max_offers) { worth += group.worth }
  worth
}
