// Chooses how to cover all of the promising ground, given what the session has left.
import ./cover { Cover, Policy, PoorGround }
import ./grains
import ./patches { Patch }
import ./rect { Rect }
import ./scan { Scan }
import ./sweep { Group, Prices, Sweep, far }
import ./units

// Each try looks at every patch and obstacle, so a search has fewer tries when there are many.
const min_tries = 2
const max_tries = 12
const shapes_in_a_search = 1_000_000

// A price changes by this factor at first, and by less as the search closes in.
const first_stride = 4.0

// Sums of the same worth can differ by this fraction.
const rounding_error = 1e-9

// What a session or a proposal still has room for.
pub data Room { time: Int, pixels: Int, scans: Int }

type Resource = time | pixels | scans

pub fn Room.holds(self, scan: Scan, sweep: Sweep) -> Bool {
  scan.time(sweep.overheads) <= @time and scan.pixel_count() <= @pixels and @scans >= 1
}

pub fn Room.after(self, scan: Scan, sweep: Sweep) -> Room {
  Room {
    time: @time - scan.time(sweep.overheads),
    pixels: @pixels - scan.pixel_count(),
    scans: @scans - 1,
  }
}

// How far a cover gets, if its groups are taken in order. `worth` includes a share of the first one
// that doesn't fit.
data Reach { count: Size, worth: F64, runs_out: Resource? }

fn Room.reach(self, all: Cover, sweep: Sweep) -> Reach {
  var left = self, worth = 0.0
  for count, group in all.groups {
    if left.scans == 0 { return Reach { count, worth, runs_out: :scans } }
    if not left.holds(group.scan, sweep) {
      by_time = F64(left.time) / F64(group.time)
      by_pixels = F64(left.pixels) / F64(group.scan.pixel_count())
      worth += group.worth * min(by_time, by_pixels)
      return Reach { count, worth, runs_out: if by_time <= by_pixels { :time } else { :pixels } }
    }

    left = left.after(group.scan, sweep)
    worth += group.worth
  }

  Reach { count: all.groups.size, worth, runs_out: none }
}

pub fn Room.holds_all(self, all: Cover, sweep: Sweep) -> Bool {
  @reach(all, sweep).runs_out is none
}

// Returns the quickest cover if that fits, or else another that does. If none fits `round`, which
// is the room for this proposal, it returns one that has the far better ground by itself.
pub fn cover_for(
  session: Room,
  round: Room,
  found: [Patch],
  obstacles: [Rect],
  sweep: Sweep,
) -> Cover {
  claim cover.avoid(result.groups, obstacles)

  var search = Search { found, obstacles, sweep, session }
  (whole, must_fit_pixels) = search.for_everything()
  if round.holds_all(whole, sweep) { return whole }

  search.must_fit_pixels = must_fit_pixels
  best = search.by_prices(search.cover(Policy { poor_ground: :kept_apart }), :kept_apart)
  if search.is_wasteful(best) {
    return search.cover(Policy { poor_ground: :kept_apart, may_cross_dull_rock: false })
  }

  if search.tries() > min_tries { search.mend(best, round) } else { best }
}

data Search {
  found: [Patch],
  obstacles: [Rect],
  sweep: Sweep,
  session: Room,
  must_fit_pixels: Bool = false,  // Whether all of the ground could be scanned, and so needs them.
}

fn Search.cover(self, policy: Policy) -> Cover {
  claim cover.avoid(result.groups, @obstacles)

  Cover(cover.all_groups(@found, @obstacles, @sweep, policy), @obstacles, @sweep, policy)
}

fn Search.is_wasteful(self, all: Cover) -> Bool {
  @must_fit_pixels and all.pixels > @session.pixels
}

fn Search.tries(self) -> Int {
  (shapes_in_a_search / (@found.size + @obstacles.size + 1)).clamp(min_tries, max_tries)
}

// ## Fitting everything

// Looks for a cover that fits the session. Also returns whether there is one, or there may be one
// that has a scan for each grain.
fn Search.for_everything(self) -> (Cover, Bool) {
  claim cover.avoid(result.0.groups, @obstacles)

  groups = cover.all_groups(@found, @obstacles, @sweep, Policy {})
  reachable = groups.flat_map(group => group.members)
  quickest = Cover(groups, @obstacles, @sweep, Policy {})
  if @session.holds_all(quickest, @sweep) { return (quickest, true) }
  if pixels_of(reachable, @sweep) > F64(@session.pixels) { return (quickest, false) }

  each = grains.find(reachable)
  may_fit = each.size <= @session.scans and least_time(each, @sweep) <= F64(@session.time)
  if may_fit {
    tight = Policy { may_cross_dull_rock: false }
    one_each = Cover(cover.by_grain(each, @obstacles, @sweep), @obstacles, @sweep, tight)
    if @session.holds_all(one_each, @sweep) { return (one_each, true) }
  }

  priced = Search { ..self, must_fit_pixels: may_fit }.by_prices(quickest, :shares_scans)
  (priced, may_fit or @session.holds_all(priced, @sweep))
}

// It's a float because there can be far too many for a session.
fn pixels_of(found: [Patch], sweep: Sweep) -> F64 {
  var spots = 0.0
  for patch in found { spots += F64(patch.area.spot_count()) }
  spots / F64(sweep.step * sweep.step)
}

// A scan for each grain couldn't take less than this, even if the grains were cut up differently.
fn least_time(each: [List<Patch>], sweep: Sweep) -> F64 {
  var time = 0.0
  for grain in each {
    rows = patches.bounds(grain).height() / sweep.step
    time += F64(sweep.overheads.setup) + F64(rows) * F64(sweep.overheads.turnaround)
    time += pixels_of(grain, sweep) * F64(sweep.dwell)
  }

  time
}

// ## Pricing pixels and scans

// Starts from a cover that has no prices, and makes whatever runs out first dearer until one fits.
// Failing that, it returns the one that reaches the most worth.
fn Search.by_prices(self, take first: Cover, poor_ground: PoorGround) -> Cover {
  claim if cover.avoid((old first).groups, @obstacles) { cover.avoid(result.groups, @obstacles) }

  var best = copy first, latest = first
  var stride = first_stride, ran_out: Resource? = none
  for _ in 1..@tries() {
    scarce = @scarcest(latest) else break
    if scarce is :time and latest.prices == Prices {} { break }
    if ran_out is some(other) and other != scarce { stride = stride.sqrt() }
    ran_out = scarce
    latest = @cover(Policy { prices: dearer(scarce, latest, stride), poor_ground })

    // A tie goes to the later prices, since those also rank the scans that have to be trimmed.
    if @merit(latest) >= @merit(best) * (1.0 - rounding_error) { best = latest }
  }

  best
}

fn Search.scarcest(self, all: Cover) -> Resource? {
  if @is_wasteful(all) { :pixels } else { @session.reach(all, @sweep).runs_out }
}

fn Search.merit(self, all: Cover) -> F64 {
  if @is_wasteful(all) { 0.0 } else { @session.reach(all, @sweep).worth }
}

// The first price of pixels or scans makes them cost as much as all the rest of a cover does.
fn dearer(scarce: Resource, all: Cover, stride: F64) -> Prices {
  var cost = 0.0
  for group in all.groups { cost += group.cost }

  (pixel, scan) = (all.prices.pixel, all.prices.scan)
  match scarce {
    :time => Prices { pixel: pixel / stride, scan: scan / stride }
    :pixels if pixel == 0.0 => Prices { pixel: cost / F64(cover.pixels_in(all.groups)), scan }
    :pixels => Prices { pixel: pixel * stride, scan }
    :scans if scan == 0.0 => Prices { pixel, scan: cost / F64(all.groups.size) }
    :scans => Prices { pixel, scan: scan * stride }
  }
}

// ## Mending

// The first ground that a cover leaves out may be a grain's host or a piece of its rim, so there's
// a mend with a bar on each side of it. The last keeps nothing apart, since cutting around rich
// patches that aren't far better can be a loss.
type Mend = bar_above | bar_below | no_bar

fn Mend.poor_ground(self, left_out: Group) -> PoorGround {
  match self {
    :bar_above => :kept_apart_below(left_out.worth_per_cost() * far)
    :bar_below => :kept_apart_below(left_out.worth_per_cost() / far)
    :no_bar => :shares_scans
  }
}

// Parting a grain's core from its rim is a waste if there's room for both, so this tries to put
// them together again.
fn Search.mend(self, take apart: Cover, room: Room) -> Cover {
  claim if cover.avoid((old apart).groups, @obstacles) { cover.avoid(result.groups, @obstacles) }

  var best = apart
  for each in Mend.all {
    before = room.reach(best, @sweep)
    left_out = best.groups.get(before.count) else break
    mended = @cover(Policy { prices: best.prices, poor_ground: each.poor_ground(left_out) })
    after = room.reach(mended, @sweep)
    if after.worth <= before.worth or @is_wasteful(mended) { continue }
    if gains_on(mended.groups[..after.count], best.groups[..before.count], left_out) {
      best = mended
    }
  }

  best
}

// Whether the groups make a better first proposal than the others, and lose no patch of theirs
// unless it's poorer than the ground that those left out.
fn gains_on(groups: [Group], others: [Group], left_out: Group) -> Bool {
  areas = groups.map(group => group.scan.area())
  poor = left_out.worth / F64(left_out.scan.area().spot_count())
  first_round_worth(groups) > first_round_worth(others) and others.all(other => {
    other.members.all(patch => patch.promise < poor or areas.any(area => area.covers(patch.area)))
  })
}

fn first_round_worth(groups: [Group]) -> F64 {
  var worth = 0.0
  for group in groups.first_items(units.max_offers) { worth += group.worth }
  worth
}
