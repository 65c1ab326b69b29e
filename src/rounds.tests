// Plays whole visits on the planner, round after round. The sample's cells are 100 micrometers
// across, and are scanned at a step of 10, so each has 100 pixels.
import ./logbook { Logbook }
import ./patches { Patch }
import ./planner { Order, areas, now, plan }
import ./rect { Rect }
import ./scan { Scan, survey_id }
import ./setup { Overheads, Setup }
import ./units

// In microseconds.
table Beamline | dwell: Int | setup: Int | turnaround: Int {
  ordinary     | 10_000     | 1_000_000  | 500_000
  quick_dwell  | 100        | 1_000_000  | 500_000
  slow_setup   | 1_000      | 30_000_000 | 100_000
  quick_turns  | 20_000     | 1_000_000  | 10_000
}

fn Beamline.order(self) -> Order { Order { step: 10, dwell: @dwell, time: none } }

fn Beamline.time_for(self, area: Rect) -> Int {
  @setup + area.height() / 10 * (area.width() / 10 * @dwell + @turnaround)
}

// A session with just this much left. A logbook's quotas can't be set, so this uses up the rest of
// them:
// - The survey takes the pixels a thousand at a time.
// - A filler scan of one row takes the 1 to 1,000 that remain. Its dwell is too brief to matter.
// - Before that, each further scan goes to a filler that's aborted at once, and pays just its
//   setup.
// The beam time has those charges added to it.
fn Beamline.session(self, time: Int, pixels: Int, scans: Int) -> Logbook {
  used_pixels = units.max_pixels - pixels
  survey_rows = (used_pixels - 1) / 1_000
  odd_pixels = used_pixels - survey_rows * 1_000
  filler = Scan { x: 0, y: 90_000, columns: odd_pixels, rows: 1, step: 10, dwell: 1 }
  empty_scans = units.max_scans - scans - 1
  overheads = Overheads { setup: @setup, turnaround: @turnaround }
  var logbook = Logbook(Setup {
    elements: ["Fe"],
    steps: [100, 10],
    columns: 1_000,
    rows: survey_rows,
    survey_dwell: 1,
    exposure_limit: units.second,
    beam_time: time + empty_scans * @setup + filler.time(overheads),
    overheads,
  })

  logbook.abort(survey_id, exposed_rows: survey_rows)
  for _ in 0..empty_scans { charge(edit logbook, filler, exposed_rows: 0) }
  charge(edit logbook, filler, exposed_rows: 1)
  expect (logbook.time_left(now), logbook.pixels_left(), logbook.scans_left())
    == (time, pixels, scans)
  logbook
}

// Approves a scan and ends it, which needs no readings.
fn charge(edit logbook: Logbook, scan: Scan, exposed_rows: Int) {
  id = logbook.runs.size
  logbook.approve(id, scan, now)
  logbook.abort(id, exposed_rows)
}

// A rectangle of cells.
fn block(column: Int, row: Int, columns: Int, rows: Int) -> Rect {
  (left, top) = (column * 100, row * 100)
  Rect { left, top, right: left + columns * 100, bottom: top + rows * 100 }
}

// What's left of the patches once an area has been scanned.
fn outside(found: [Patch], area: Rect) -> List<Patch> {
  found.flat_map(patch => {
    if area.covers(patch.area) { return [] }
    if not area.overlaps(patch.area) { return [patch] }
    (first, second) = patch.area.cut_along(area)
    outside([Patch { ..patch, area: first }, Patch { ..patch, area: second }], area)
  })
}

// A session, with the promising ground that's left and the ground that's been scanned.
type Visit { logbook: Logbook, found: List<Patch>, scanned: List<Rect> = [] }

// Runs every scan of a proposal. Returns false if there were none.
fn Visit.play_round(edit self, wanted: Order) -> Bool {
  :scans(scans) = plan(@logbook, @found, @scanned, wanted, now) else return false
  for each in scans {
    charge(edit @logbook, each, exposed_rows: each.rows)
    @found = outside(@found, each.area())
    @scanned.push(each.area())
  }

  true
}

fn Visit.play_out(edit self, wanted: Order) {
  while @play_round(wanted) {}
}

type Shift = Int where 0 <= it <= 1
type Length = Int where 1 <= it <= 3

// A rectangle of cells. Each has a plot of 5 by 5 cells to itself, so no two touch.
data Grain { across: Shift, down: Shift, columns: Length, rows: Length }

// The grains of a sample that has so many plots on a side.
fn grain_areas(plots: [Grain?], side: Int) -> List<Rect> {
  List.filled_by(plots.size, at => at).filter_map(at => {
    grain = try plots[at]
    block(at % side * 5 + grain.across, at / side * 5 + grain.down, grain.columns, grain.rows)
  })
}

// A patch for each cell of a square sample that has any promise.
fn by_cell(side: Int, promise_of: fn(Rect) -> F64) -> List<Patch> {
  List
    .filled_by(side * side, at => block(at % side, at / side, 1, 1))
    .map(area => Patch { area, promise: promise_of(area) })
    .filter(patch => patch.promise > 0.0)
}

// ## Grains in a host

const best_host = 3

// A sample of 20 by 20 cells, numbered in reading order. Those outside the grains take their
// promise from `host`, which repeats.
fn in_host(grains: [Rect], host: [Int], is_richer: fn(Int) -> Bool) -> List<Patch> {
  by_cell(20, area => {
    at = area.left / 100 + area.top / 100 * 20
    if not grains.any(grain => grain.covers(area)) { return F64(host[at % host.size]) }
    if is_richer(at) { 50_000.0 } else { 10_000.0 }
  })
}

fn Visit.has_only_host_left(self) -> Bool { @found.all(patch => patch.promise <= F64(best_host)) }

// How far a host's cell falls short of the best. Drawn numbers lean toward 0, so most hosts are
// rich.
type Dimming = Int where 0 <= it <= best_host
type SpareTenths = Int where 0 <= it <= 30

test "with time for a scan of each grain, no far poorer ground pushes one out" (
  plots: [Grain?; 16],
  dimming: [Dimming; 7],
  is_richer: [Bool; 11],
  spare: SpareTenths,
  beamline: Beamline,
  is_held_back: Bool,
) {
  set_time_limit(120s)
  grains = grain_areas(plots, 4)
  host = dimming[..].map(less => best_host - less)
  found = in_host(grains, host, at => is_richer[at % 11])

  // The limit is the session's, or one that the caller keeps to with `time=`. It has at least a
  // fifth to spare, since the planner can miss the quickest scans for the grains.
  time = grains.sum(grain => beamline.time_for(grain)) * (12 + spare) / 10
  logbook = beamline.session(if is_held_back { 100 * time } else { time }, 1_000_000, 499)
  var visit = Visit { logbook, found }
  loop {
    left = time - visit.scanned.sum(area => beamline.time_for(area))
    wanted = Order { ..beamline.order(), time: if is_held_back { left } else { none } }
    if not visit.play_round(wanted) { break }
  }

  expect visit.has_only_host_left()
}

test "grains that a streaky host has cut into rows are put together again for one proposal" {
  grains = [block(15, 5, 1, 1), block(0, 10, 1, 1), block(5, 10, 1, 2), block(0, 16, 3, 3)][..]
    + [(10, 10), (15, 10), (5, 15), (10, 15), (15, 15)].map(((x, y)) => block(x, y, 3, 3))
  found = in_host(grains, [3, 0, 3, 0, 3, 3, 0], _ => false)

  beamline = Beamline.quick_turns
  time = 3 * grains.sum(grain => beamline.time_for(grain))
  var visit = Visit { logbook: beamline.session(100 * time, 1_000_000, 499), found }
  expect visit.play_round(Order { ..beamline.order(), time })
  expect visit.has_only_host_left()
}

test "two grains with richer cells are scanned whole when there's just the time for that" {
  grains = [block(0, 5, 1, 2), block(5, 6, 1, 3)]
  found = in_host(grains, [3, 3, 3, 0, 0, 3, 3], at => at is 120 | 145)

  beamline = Beamline.ordinary
  logbook = beamline.session(grains.sum(grain => beamline.time_for(grain)), 1_000_000, 499)
  expect areas(plan(logbook, found, [], beamline.order(), now)) == grains
}

test "ground that takes far less time for its worth comes first, even in a patch of one promise" {
  // Two wide veins and a narrow one make an I. At this dwell, each row takes about as long.
  veins = [block(0, 0, 40, 1), block(0, 39, 40, 1)]
  found = (veins[..] + [block(20, 1, 1, 38)]).map(area => Patch { area, promise: 1.0 })
  beamline = Beamline.quick_dwell
  logbook = beamline.session(veins.sum(vein => beamline.time_for(vein)), 1_000_000, 499)
  expect areas(plan(logbook, found, [], beamline.order(), now)) == veins
}

// ## Pixels and scans

fn pixel_count(area: Rect) -> Int { area.spot_count() / 100 }

// How much more there is than what's needed.
table Slack | percent: Int {
  exact     | 0
  little    | 5
  half      | 50
  ample     | 400
}

fn Slack.on(self, needed: Int) -> Int { needed * (100 + @percent) / 100 }

data Slacks { time: Slack, pixels: Slack, scans: Slack }

// A session with room for a scan of each of the areas, and some slack.
fn Beamline.session_for(self, wanted: [Rect], slack: Slacks) -> Logbook {
  @session(
    slack.time.on(wanted.sum(area => @time_for(area))),
    slack.pixels.on(wanted.sum(pixel_count)),
    min(slack.scans.on(wanted.size), units.max_scans - 1),
  )
}

// A sample of 10 by 10 plots. A grain that's 3 by 3 has no corners, and a richer middle.
fn grains_by_cell(grains: [Rect]) -> List<Patch> {
  by_cell(50, area => {
    grain = grains.first_where(each => each.covers(area)) else return 0.0
    if grain.spot_count() < 9 * area.spot_count() { return 1.0 }
    [0.0, 1.0, 9.0][Int(area.left == grain.left + 100) + Int(area.top == grain.top + 100)]
  })
}

test "if a scan for each grain would fit, every grain gets scanned" (
  plots: [Grain?; 100],
  slack: Slacks,
  beamline: Beamline,
) {
  set_time_limit(120s)
  grains = grain_areas(plots, 10)
  var visit = Visit { logbook: beamline.session_for(grains, slack), found: grains_by_cell(grains) }
  visit.play_out(beamline.order())
  expect visit.found.is_empty()
}

// Half of the cells are dull.
table Grade | promise: F64 {
  dull      | 0.0
  also_dull | 0.0
  modest    | 1.0
  rich      | 50.0
}

type CellIndex = Int where 0 <= it < 8  // A column or a row.
type CellCount = Int where 0 <= it < 60
type NarrowMargin = Int where 0 <= it < 60

// These grains may touch, and each cell counts as one.
test "no round takes the pixels that the ground still needs, however it's limited" (
  grades: [Grade; 144],
  measured: [(CellIndex, CellIndex); 3],
  slack: Slacks,
  beamline: Beamline,
  cells_in_a_round: CellCount?,
  margin: NarrowMargin,
) {
  set_time_limit(120s)
  scanned = measured[..].map(((column, row)) => block(column, row, 1, 1))
  found = by_cell(12, area => {
    grade = grades[area.left / 100 + area.top / 100 * 12]
    if scanned.has(area) { 0.0 } else { grade.promise }
  })

  logbook = beamline.session_for(found.map(patch => patch.area), slack)
  time = cells_in_a_round.map(count => count * beamline.time_for(block(0, 0, 1, 1)))
  var visit = Visit { logbook, found, scanned }
  expect visit.play_round(Order { ..beamline.order(), time, margin })
    or found.is_empty()
    or time == 0
  expect visit.logbook.pixels_left() >= visit.found.sum(patch => pixel_count(patch.area))
}

type Share = Int where 1 <= it <= 9

test "with time to spare and too few pixels for every grain, none goes to dull rock" (
  plots: [Grain?; 100],
  tenths: Share,
  beamline: Beamline,
) {
  set_time_limit(120s)
  grains = grain_areas(plots, 10)
  time = 2 * grains.sum(grain => beamline.time_for(grain))
  pixels = grains.sum(pixel_count) * tenths / 10
  found = grains.map(area => Patch { area, promise: 1.0 })
  var visit = Visit { logbook: beamline.session(time, pixels, 499), found }
  visit.play_out(beamline.order())
  expect visit.scanned.all(area => grains.any(grain => grain.covers(area)))
}

test "the last few pixels don't go to dull rock, though that would be quicker" {
  grains = [block(0, 0, 3, 30), block(0, 50, 2, 1), block(3, 50, 2, 1)]
  beamline = Beamline.ordinary
  logbook = beamline.session(3_600 * units.second, 50, 499)
  found = grains[..].map(area => Patch { area, promise: 1.0 })
  planned = areas(plan(logbook, found, [], beamline.order(), now))
  expect not planned.is_empty() and planned.all(area => grains.any(grain => grain.covers(area)))
}

type FewScans = Int where 1 <= it <= 30

test "with too few scans for one each, grains share them" (
  plots: [Grain?; 100],
  scans: FewScans,
  beamline: Beamline,
) {
  set_time_limit(120s)
  everything = block(0, 0, 50, 50)
  logbook = beamline.session(2 * beamline.time_for(everything), 2 * pixel_count(everything), scans)
  var visit = Visit { logbook, found: grains_by_cell(grain_areas(plots, 10)) }
  visit.play_out(beamline.order())
  expect visit.found.is_empty()
}

// ## Margins and later rounds

type WideMargin = Int where 1 <= it <= 600

// The widest of these margins reach into the grains that wait, and cut them up.
test "whatever the margin, every grain gets scanned if a scan for each would fit" (
  plots: [Grain?; 100],
  slack: Slacks,
  beamline: Beamline,
  margin: WideMargin,
) {
  set_time_limit(120s)
  grains = grain_areas(plots, 10)
  var visit = Visit { logbook: beamline.session_for(grains, slack), found: grains_by_cell(grains) }
  visit.play_out(Order { ..beamline.order(), margin })
  expect visit.found.is_empty()
}

// Twenty grains for the first round, far apart, and a poorer one that's left for the second.
fn one_waiting(waiting: Rect) -> List<Patch> {
  List.filled_by(20, at => Patch { area: block(5, at * 20 + 5, 1, 1), promise: 3.0 })
    + [Patch { area: waiting, promise: 1.0 }]
}

// What a margin of one cell makes of the first scan, with this much left.
fn first_widened(waiting: Rect, time: Int, pixels: Int, scans: Int) -> Rect {
  logbook = Beamline.ordinary.session(time, pixels, scans)
  wanted = Order { ..Beamline.ordinary.order(), margin: 100 }
  areas(plan(logbook, one_waiting(waiting), [], wanted, now))[0]
}

test "a margin leaves a quarter more than the waiting ground needs, or there's no margin" {
  far_off = block(50, 900, 1, 1)
  (plain, wide) = (block(5, 5, 1, 1), block(4, 4, 3, 3))
  hour = 3_600 * units.second

  // A grain takes 7s and 100 pixels, and its margin takes 18s and 800 more.
  expect first_widened(far_off, 148_750_000 + 18_000_000, 9_999, 99) == wide
  expect first_widened(far_off, each(140_000_000, 147_000_000, 148_750_000), 9_999, 99) == plain
  expect first_widened(far_off, hour, 2_125 + 800, 99) == wide
  expect first_widened(far_off, hour, each(2_000, 2_100, 2_125), 99) == plain
}

test "a margin only cuts into waiting ground if there are scans for the pieces" {
  vein = block(4, 6, 1, 10).moved(-50, 0)
  hour = 3_600 * units.second
  expect first_widened(vein, hour, 99_999, 22) == block(4, 4, 3, 3)
  expect not first_widened(vein, hour, 99_999, 21).overlaps(vein)
}

test "a margin leaves a later round its minute before the shift ends" {
  roomy = Beamline.ordinary.session(3_600 * units.second, 99_999, 99).setup
  spare = each(0s, 18s)
  var logbook = Logbook(Setup { ..roomy, shift_end: now + 2m + 148_750ms + spare })
  logbook.abort(0, roomy.rows)
  wanted = Order { ..Beamline.ordinary.order(), margin: 100 }
  first = areas(plan(logbook, one_waiting(block(50, 900, 1, 1)), [], wanted, now))[0]
  expect first == if spare == 0s { block(5, 5, 1, 1) } else { block(4, 4, 3, 3) }
}
