// The record of every scan that the beam has been committed to, and the rules on time and exposure.
// A scan is charged in full when it's approved, so a lost connection can't hide any exposure.
import server/store
import ./exposure { Exposure }
import ./rect { Rect }
import ./refusal { Refusal }
import ./scan { Scan, ScanId, survey_id }
import ./setup { Overheads, Setup }
import ./units { Dwell, Micros, RowCount, Step }

pub type Status = running | done | aborted

// The survey, or a scan that was approved.
pub data Run {
  id: ScanId,
  scan: Scan,
  exposed_rows: RowCount,  // The rows that are charged, which is all of them unless it's aborted.
  reported_rows: RowCount = 0,
  status: Status = :running,
}
  where reported_rows <= exposed_rows <= scan.rows
    and (status is :aborted or exposed_rows == scan.rows)
    and (status is :done) == (reported_rows == scan.rows)

fn Run.new(id: ScanId, scan: Scan) -> Run { Run { id, scan, exposed_rows: scan.rows } }

// A fragile part of the sample, with an exposure limit of its own.
pub data Zone { area: Rect, limit: Micros }

pub type Logbook {
  pub readonly setup: Setup,
  pub readonly runs: List<Run>,  // The survey is first, and only the last can be running.
  pub readonly zones: List<Zone> = [],
} where runs.size >= 1
  claim every method {
    if (old self).is_within_limits() { @is_within_limits() }
  }
  claim every method { @respects_zones_of(old self) }
  claim every method { @setup == old @setup }

pub Logbook is store.Row

// ## What the claims mean
// These work from a scan's own numbers, and share no helper with the code.

spec fn is_swept(scan: Scan, rows: Int, x: Int, y: Int) -> Bool {
  scan.x <= x < scan.x + scan.columns * scan.step and scan.y <= y < scan.y + rows * scan.step
}

spec fn sweep_time(scan: Scan, rows: Int, overheads: Overheads) -> Int {
  overheads.setup + rows * scan.columns * scan.dwell + rows * overheads.turnaround
}

spec fn Logbook.exposure_at(self, x: Int, y: Int) -> Int {
  @runs.sum(run => if is_swept(run.scan, run.exposed_rows, x, y) { run.scan.dwell } else { 0 })
}

spec fn Logbook.time_used(self) -> Int {
  @runs.sum(run => {
    if run.id == survey_id { 0 } else { sweep_time(run.scan, run.exposed_rows, @setup.overheads) }
  })
}

pub spec fn Logbook.has_time_for(self, scan: Scan, now: Moment) -> Bool {
  needed = sweep_time(scan, scan.rows, @setup.overheads)
  @time_used() + needed <= @setup.beam_time
    and if @setup.shift_end is some(end) { now.micros() + needed <= end.micros() } else { true }
}

pub spec fn Logbook.has_room_for(self, scan: Scan) -> Bool {
  every x: Int, y: Int {
    if is_swept(scan, scan.rows, x, y) { @has_room_at(x, y, scan.dwell) }
  }
}

spec fn Logbook.is_on_grid(self, scan: Scan) -> Bool {
  survey = @runs[0].scan
  @setup.steps.has(scan.step)
    and scan.x % scan.step == 0
    and scan.y % scan.step == 0
    and survey.x <= scan.x
    and survey.y <= scan.y
    and scan.x + scan.columns * scan.step <= survey.x + survey.columns * survey.step
    and scan.y + scan.rows * scan.step <= survey.y + survey.rows * survey.step
}

// All that a scan needs in order to be approved.
pub spec fn Logbook.allows(self, scan: Scan, now: Moment) -> Bool {
  pixels = @runs.sum(run => run.scan.columns * run.exposed_rows) + scan.columns * scan.rows
  @runs[@runs.size - 1].status is not :running
    and @runs.size <= units.max_scans
    and pixels <= units.max_pixels
    and @is_on_grid(scan)
    and @has_time_for(scan, now)
    and @has_room_for(scan)
}

pub spec fn Logbook.is_within_limits(self) -> Bool {
  @time_used() <= @setup.beam_time
    and every x: Int, y: Int { @exposure_at(x, y) <= @setup.exposure_limit }
}

spec fn Zone.allows(self, x: Int, y: Int, total: Int) -> Bool {
  total <= @limit or not (@area.left <= x < @area.right and @area.top <= y < @area.bottom)
}

spec fn Logbook.has_room_at(self, x: Int, y: Int, dwell: Int) -> Bool {
  total = @exposure_at(x, y) + dwell
  total <= @setup.exposure_limit and every zone in @zones { zone.allows(x, y, total) }
}

// No zone is lost, and no spot gets more beam if that leaves it over a zone's limit. It may be over
// already, if the zone came after the damage.
spec fn Logbook.respects_zones_of(self, before: Logbook) -> Bool {
  every zone in before.zones {
    @zones.has(zone) and every x: Int, y: Int {
      @exposure_at(x, y) <= before.exposure_at(x, y) or zone.allows(x, y, @exposure_at(x, y))
    }
  }
}

// ## Reading the record

pub fn Logbook.new(setup: Setup) -> Logbook {
  claim if succeeds { result.setup == setup and result.is_within_limits() }

  // The survey has exposed the whole sample, and cost no beam time.
  claim if succeeds { result.time_used() == 0 }
  claim if succeeds {
    every x in 0..setup.columns * setup.steps[0] {
      every y in 0..setup.rows * setup.steps[0] { result.exposure_at(x, y) == setup.survey_dwell }
    }
  }

  survey = Scan {
    x: 0,
    y: 0,
    columns: setup.columns,
    rows: setup.rows,
    step: setup.steps[0],
    dwell: setup.survey_dwell,
  }

  if survey.pixel_count() > units.max_pixels { fail Refusal.quota("pixels") }
  if survey.dwell > setup.exposure_limit {
    fail Refusal.bad("the survey's dwell is already over the limit")
  }

  Logbook { setup, runs: [Run(survey_id, survey)] }
}

pub fn Logbook.latest(self) -> Run { @runs[@runs.size - 1] }

pub fn Logbook.running(self) -> Run? {
  if @latest().status is :running { @latest() } else { none }
}

pub fn Logbook.survey(self) -> Run { @runs[0] }

pub fn Logbook.sample(self) -> Rect { @survey().scan.area() }

pub fn Logbook.time_left(self, now: Moment) -> Int {
  unspent = @setup.beam_time - @runs.sum(run => run.charge(@setup.overheads))
  end = @setup.shift_end else return unspent
  if now >= end { 0 } else { min(unspent, (end - now).micros()) }
}

// The survey was taken before the session, so it costs no beam time.
pub fn Run.charge(self, overheads: Overheads) -> Int {
  if @id == survey_id { 0 } else { @scan.time_for_rows(@exposed_rows, overheads) }
}

pub fn Logbook.scans_left(self) -> Int { units.max_scans - (@runs.size - 1) }

pub fn Logbook.pixels_left(self) -> Int {
  units.max_pixels - @runs.sum(run => run.scan.columns * run.exposed_rows)
}

fn Logbook.exposures(self) -> List<Exposure> {
  claim every x: Int, y: Int { exposure.total_at(result, x, y) == @exposure_at(x, y) }

  @runs.map(run => Exposure {
    area: run.scan.area_of_rows(run.exposed_rows),
    dwell: run.scan.dwell,
  })
}

// Returns the parts of an area that one more dwell would take past their limit.
pub fn Logbook.parts_without_room(self, area: Rect, dwell: Dwell) -> List<Rect> {
  require not area.is_empty()
  claim if result.is_empty() {
    every x: Int, y: Int {
      if area.has(x, y) { @has_room_at(x, y, dwell) }
    }
  }

  claim if result.first() is some(part) {
    area.has(part.left, part.top) and not @has_room_at(part.left, part.top, dwell)
  }

  exposures = @exposures()
  var parts = exposure.parts_over(area, @setup.exposure_limit - dwell, exposures)
  for done, zone in @zones {
    invariant if parts.is_empty() {
      every x: Int, y: Int {
        if area.has(x, y) {
          @exposure_at(x, y) + dwell <= @setup.exposure_limit
            and every i in 0..done { @zones[i].allows(x, y, @exposure_at(x, y) + dwell) }
        }
      }
    }

    inside = area.intersection(zone.area)
    if not inside.is_empty() {
      parts.append(exposure.parts_over(inside, zone.limit - dwell, exposures))
    }
  }

  parts
}

// ## Approval

pub fn Logbook.check_idle(self) {
  if @running() is some(run) { fail Refusal.running(run.id) }
}

pub fn Logbook.check_step(self, step: Step) {
  if not @setup.steps.has(step) { fail Refusal.bad("step must be one of the session's steps") }
}

// Checks all but time and exposure.
fn Logbook.check_possible(self, scan: Scan) {
  @check_idle()
  @check_step(scan.step)
  if scan.x % scan.step != 0 or scan.y % scan.step != 0 {
    fail Refusal.bad("x and y must be multiples of the step")
  }

  if not @sample().covers(scan.area()) { fail Refusal.bad("that reaches outside the sample") }
  if @scans_left() < 1 { fail Refusal.quota("scans") }
  if @pixels_left() < scan.pixel_count() { fail Refusal.quota("pixels") }
}

// Fails unless the scan could be approved now.
pub fn Logbook.check(self, scan: Scan, now: Moment) {
  claim if succeeds { @has_time_for(scan, now) and @has_room_for(scan) }
  claim succeeds == @allows(scan, now)

  // A refusal for time or for exposure is never a false alarm.
  claim if fails :time(_, _) { not @has_time_for(scan, now) }
  claim if fails :exposure(x, y) {
    is_swept(scan, scan.rows, x, y) and not @has_room_at(x, y, scan.dwell)
  }

  @check_possible(scan)
  needed = scan.time(@setup.overheads)
  left = @time_left(now)
  if needed > left { fail Refusal.time(needed, left) }
  if @parts_without_room(scan.area(), scan.dwell).first() is some(part) {
    fail Refusal.exposure(part.left, part.top)
  }
}

pub fn Logbook.approve(edit self, id: ScanId, scan: Scan, now: Moment) {
  require id != survey_id
  claim succeeds == (old self).allows(scan, now)
  claim if succeeds {
    (old self).has_time_for(scan, now) and (old self).has_room_for(scan)
  }

  claim if succeeds {
    @runs == old @runs + [Run { id, scan, exposed_rows: scan.rows }]
  }

  claim if fails { identical(self, old self) }

  @check(scan, now)
  @runs.push(Run(id, scan))
}

// This has to wait for a running scan, which was approved without it.
pub fn Logbook.protect(edit self, zone: Zone) {
  claim if succeeds { @zones.has(zone) }
  claim @runs == old @runs

  @check_idle()
  if not @sample().covers(zone.area) { fail Refusal.bad("that reaches outside the sample") }
  if @zones.has(zone) { return }
  if @zones.size >= units.max_zones { fail Refusal.quota("zones") }
  @zones.push(zone)
}

// ## Results

fn Logbook.find_running(self, id: ScanId) -> Run {
  if @running() is some(run) and run.id == id { run } else { fail Refusal.not_running(id) }
}

// Records that a row's readings have arrived. The last row ends the scan.
pub fn Logbook.report_row(edit self, id: ScanId, row: Int, pixel_count: Size) {
  // Readings don't change what has been charged.
  claim @time_used() == (old self).time_used()
  claim every x: Int, y: Int { @exposure_at(x, y) == (old self).exposure_at(x, y) }

  run = @find_running(id)
  if row != run.reported_rows { fail Refusal.order(next_row: run.reported_rows) }
  if pixel_count != run.scan.columns {
    fail Refusal.bad("a row needs {run.scan.columns.with_noun("pixel", "pixels")}")
  }

  status: Status = if row + 1 == run.scan.rows { :done } else { :running }
  @runs[@runs.size - 1] = Run { ..run, status, reported_rows: row + 1 }
}

// Ends a scan early. `exposed_rows` counts every row that the beam began, whether or not it gave
// readings.
pub fn Logbook.abort(edit self, id: ScanId, exposed_rows: RowCount) {
  spec before = old self
  spec scan = before.latest().scan

  // Only the rows that the beam never reached are given back.
  claim if succeeds {
    every x: Int, y: Int {
      spared = is_swept(scan, scan.rows, x, y) and not is_swept(scan, exposed_rows, x, y)
      @exposure_at(x, y) == before.exposure_at(x, y) - if spared { scan.dwell } else { 0 }
    }
  }

  claim if succeeds and id != survey_id {
    row_time = scan.columns * scan.dwell + @setup.overheads.turnaround
    @time_used() == before.time_used() - (scan.rows - exposed_rows) * row_time
  }

  // A row that gave readings is never given back.
  claim if succeeds { exposed_rows >= before.latest().reported_rows }
  claim if fails { identical(self, before) }

  run = @find_running(id)
  if not (run.reported_rows <= exposed_rows <= run.scan.rows) {
    fail Refusal.bad("exposed must be from {run.reported_rows} to {run.scan.rows}")
  }

  @runs[@runs.size - 1] = Run { ..run, status: :aborted, exposed_rows }
}
