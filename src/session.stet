// One visitor's work on one sample.
import server/store
import ./goals { Aim, Goal, Kind }
import ./logbook { Logbook, Zone }
import ./rect { Rect }
import ./refusal { Refusal }
import ./regions { Ground, Region }
import ./scan { Scan, ScanId, survey_id }
import ./setup { Setup }
import ./units { RowCount }

// A scan that the caller may approve. Its id is never used again, so a late approval can't start a
// different scan.
pub data Offer { id: ScanId, scan: Scan }

pub type Session {
  pub readonly logbook: Logbook,
  pub readonly goals: List<Goal> = [],
  pub readonly offers: List<Offer> = [],
  pub readonly is_finished: Bool = false,
  last_id: ScanId = survey_id,
  pub readonly regions: List<Region> = [],
}
  claim every method {
    if (old self).numbers_scans_once() { @numbers_scans_once() }
  }

pub Session is store.Row

// No two scans or offers have the same number, so an offer can be charged only once, and only the
// survey is free.
pub spec fn Session.numbers_scans_once(self) -> Bool {
  runs = @logbook.runs
  runs[0].id == survey_id
    and runs.all_distinct(run => run.id)
    and @offers.all_distinct(offer => offer.id)
    and runs.all(run => run.id <= @last_id)
    and every offer in @offers { offer.id <= @last_id and runs.all(run => run.id != offer.id) }
}

pub spec fn Session.skips(self, x: Int, y: Int) -> Bool {
  any region in @regions { region.is_skipped and region.area.has(x, y) }
}

// Whether a scan stays off every spot that's skipped.
pub spec fn Session.keeps_clear(self, scan: Scan) -> Bool {
  every x: Int, y: Int { not (scan.area().has(x, y) and @skips(x, y)) }
}

pub fn Session.new(setup: Setup) -> Session { Session { logbook: Logbook(setup) } }

// Fails unless the session is between scans, which is when the next ones can be planned.
pub fn Session.check_ready(self) {
  if @is_finished { fail Refusal.finished }
  @logbook.check_idle()
}

// Replaces any goal of the same kind, element and aim. A weight of 0 just removes that.
pub fn Session.want(edit self, goal: Goal) {
  @drop_goal(goal.kind, goal.element, goal.aim)
  if goal.weight == 0 { return }
  if @goals.size >= units.max_goals { fail Refusal.quota("goals") }
  @goals.push(goal)
}

pub fn Session.drop_goal(edit self, kind: Kind, element: Size, aim: Aim) {
  @check_ready()
  if aim.region is some(name) { _ = @find_region(name) }
  @goals.retain(
    each => each.kind != kind or each.element != element or not each.aim.is_same_as(aim)
  )
}

pub fn Session.protect(edit self, zone: Zone) {
  @check_ready()
  @logbook.protect(zone)
}

// Replaces any region of the same name. Skipping one withdraws the offers that overlap it.
pub fn Session.set_region(edit self, region: Region) {
  claim if succeeds { @regions.has(region) }
  claim if succeeds {
    every offer: Offer {
      is_withdrawn = region.is_skipped and region.area.overlaps(offer.scan.area())
      @offers.has(offer) == ((old @offers).has(offer) and not is_withdrawn)
    }
  }

  // An offer that was clear of the skipped ground is never left on it.
  claim every offer in @offers {
    if (old self).keeps_clear(offer.scan) { @keeps_clear(offer.scan) }
  }

  @check_ready()
  if not @logbook.sample().covers(region.area) {
    fail Refusal.bad("that reaches outside the sample")
  }

  if not region.area.is_on_grid(@logbook.setup.steps[0]) {
    fail Refusal.bad("a region's edges must be on the survey's grid")
  }

  if @regions.find_where(each => each.name == region.name) is some(at) {
    @regions[at] = region
  } else {
    if @regions.size >= units.max_regions { fail Refusal.quota("regions") }
    @regions.push(region)
  }

  if region.is_skipped {
    @offers.retain(offer => not region.area.overlaps(offer.scan.area()))
  }
}

pub fn Session.forget_region(edit self, name: Str) {
  @check_ready()
  if @goals.any(goal => goal.aim.region == name) { fail Refusal.region_in_use }
  _ = @regions.remove(@find_region(name))
}

fn Session.find_region(self, name: Str) -> Size {
  @regions.find_where(each => each.name == name) else fail Refusal.bad("there's no such region")
}

pub fn Session.skipped(self) -> List<Rect> {
  claim every x: Int, y: Int { result.any(area => area.has(x, y)) == @skips(x, y) }

  @regions.filter(region => region.is_skipped).map(region => region.area)
}

// The ground of a goal in that region, or of one that has none. Fails if there's no such region.
pub fn Session.ground(self, region: Text?) -> Ground {
  claim if succeeds {
    if region is some(name) {
      @regions.any(each => each.name == name and each.area == result.area)
    } else {
      result.area == @logbook.sample()
    }
  }

  claim if succeeds {
    every x: Int, y: Int {
      result.has(x, y) == (result.area.has(x, y) and not @skips(x, y))
    }
  }

  area = if region is some(name) { @regions[@find_region(name)].area } else { @logbook.sample() }
  Ground { area, skipped: @skipped() }
}

// Replaces the scans on offer.
pub fn Session.offer(edit self, scans: [Scan]) {
  claim @logbook == old @logbook and @offers.map(offer => offer.scan) == scans

  @offers.clear()
  for each in scans {
    @last_id += 1
    @offers.push(Offer { id: @last_id, scan: each })
  }
}

pub fn Session.approve(edit self, id: ScanId, now: Moment) {
  @check_ready()
  at = @offers.find_where(offer => offer.id == id) else fail Refusal.no_offer(id)
  @logbook.approve(id, @offers[at].scan, now)
  _ = @offers.remove(at)
}

pub fn Session.report_row(edit self, id: ScanId, row: Int, pixel_count: Size) {
  @logbook.report_row(id, row, pixel_count)
}

pub fn Session.abort(edit self, id: ScanId, exposed_rows: RowCount) {
  @logbook.abort(id, exposed_rows)
}

// Finishing again does no harm, so a caller who lost the reply can retry.
pub fn Session.finish(edit self) {
  @logbook.check_idle()
  @offers.clear()
  @is_finished = true
}
