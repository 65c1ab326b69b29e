// Single proposals, on a sample that's small enough to work out by hand. rounds.tests plays whole
// visits.
import ./logbook { Zone }
import ./setup { Overheads, Setup }

pub const now = Moment.epoch()

// A sample of 8 by 8 cells, each of which takes 4 by 4 pixels at the finer step.
fn surveyed(beam_time: Int, shift_end: Moment? = none) -> Logbook {
  var logbook = Logbook(Setup {
    elements: ["Fe"],
    steps: [8, 2],
    columns: 8,
    rows: 8,
    survey_dwell: 1,
    exposure_limit: 6,
    beam_time,
    shift_end,
    overheads: Overheads { setup: 10, turnaround: 3 },
  })

  for row in 0..8 { logbook.report_row(0, row, 8) }
  logbook
}

// The patch for one of its cells.
fn patch_at(column: Int, row: Int, promise: F64) -> Patch {
  area = Rect { left: column * 8, top: row * 8, right: column * 8 + 8, bottom: row * 8 + 8 }
  Patch { area, promise }
}

// At this dwell, one cell takes 10 + 4 * (4 + 3), which is 38.
const order = Order { step: 2, dwell: 1, time: none }

pub fn areas(planned: Plan) -> List<Rect> {
  :scans(scans) = planned else return []
  scans.map(scan => scan.area())
}

test "the most promising patch comes first, and is the one kept when time is short" {
  weak = patch_at(0, 0, 1.0)
  strong = patch_at(7, 7, 2.0)
  expect areas(plan(surveyed(76), [weak, strong], [], order, now)) == [strong.area, weak.area]
  expect areas(plan(surveyed(38), [weak, strong], [], order, now)) == [strong.area]
  expect areas(plan(surveyed(76), [weak, strong], [], Order { ..order, time: 38 }, now))
    == [strong.area]
}

test "a patch that's too large is trimmed down to its richest part" {
  found = List.filled_by(8, column => patch_at(column, 0, if column == 5 { 9.0 } else { 1.0 }))
  expect areas(plan(surveyed(38), found, [], order, now)) == [found[5].area]
}

test "a patch that's trimmed to a richer part than the others comes first" {
  modest = patch_at(0, 0, 5.0)
  strip = List.filled_by(8, column => patch_at(column, 7, if column == 5 { 6.0 } else { 1.0 }))
  expect areas(plan(surveyed(76), strip + [modest], [], order, now)) == [strip[5].area, modest.area]
}

test "a proposal leaves a minute to answer before the shift ends" {
  found = [patch_at(0, 0, 1.0), patch_at(7, 7, 2.0)]
  expect areas(plan(surveyed(999, shift_end: now + 1m + 38us), found, [], order, now)).size == 1
}

test "a margin leaves that minute too" {
  logbook = surveyed(999, shift_end: now + 1m + 42us)
  expect areas(plan(logbook, [patch_at(0, 0, 1.0)], [], Order { ..order, margin: 8 }, now))
    == [Rect { left: 0, top: 0, right: 10, bottom: 8 }]
}

test "there's no margin when the ground that waits would take longer than can be counted" {
  var logbook = Logbook(Setup {
    ..surveyed(units.max_time).setup,
    steps: [4_096, 1],
    columns: 40,
    rows: 40,
    exposure_limit: units.max_time,
  })

  logbook.abort(0, 40)
  found = List.filled_by(400, at => Patch {
    area: Rect { left: 0, top: 0, right: 4_096, bottom: 4_096 }.moved(
      at % 20 * 8_192,
      at / 20 * 8_192,
    ),
    promise: 1.0,
  })

  slowest = Order { step: 1, dwell: units.max_dwell, time: none }
  expect plan(logbook, found, [], Order { ..slowest, margin: 1 }, now)
    == plan(logbook, found, [], slowest, now)
}

test "an empty proposal says why" {
  found = [patch_at(0, 0, 1.0)]
  expect plan(surveyed(99), [], [], order, now) == :nothing(:patches)
  expect plan(surveyed(99), found, [], Order { ..order, dwell: 6 }, now) == :nothing(:exposure)
  expect plan(surveyed(99), found, [found[0].area], Order { ..order, dwell: each(1, 6) }, now)
    == :nothing(:step)
  expect plan(surveyed(13), found, [], order, now) == :nothing(:time)
  expect areas(plan(surveyed(14), found, [], order, now)).map(area => area.spot_count()) == [4]
}

test "a proposal has no more scans than the session has left" {
  var logbook = surveyed(10_000)
  for id in 1..units.max_scans {
    logbook.approve(id, Scan { x: 0, y: 0, columns: 1, rows: 1, step: 2, dwell: 1 }, now)
    logbook.abort(id, 0)
  }

  expect areas(plan(logbook, [patch_at(0, 0, 1.0), patch_at(7, 7, 2.0)], [], order, now)).size == 1
}

test "a proposal's scans together have no more pixels than the session has left" {
  // This leaves 20 pixels, and a cell has 16.
  var logbook = Logbook(Setup { ..surveyed(999).setup, columns: 2_020, rows: 990 })
  logbook.abort(0, 990)
  logbook.approve(1, Scan { x: 800, y: 0, columns: 180, rows: 1, step: 2, dwell: 1 }, now)
  logbook.abort(1, 1)
  expect logbook.pixels_left() == 20

  planned = areas(plan(logbook, [patch_at(0, 0, 1.0), patch_at(7, 7, 2.0)], [], order, now))
  expect planned.map(area => area.spot_count() / 4) == [16, 4]

  widened = areas(plan(logbook, [patch_at(0, 0, 1.0)], [], Order { ..order, margin: 8 }, now))
  expect widened.map(area => area.spot_count() / 4) == [20]
}

type CellIndex = Int where 0 <= it < 8  // A column or a row.
type Position = Int where 0 <= it < 60  // In micrometers.
type Richness = Int where 0 <= it < 8
type Width = Int where 1 <= it <= 8
type Budget = Int where 0 <= it <= 3_000

test "round after round, a proposal can be approved, and overlaps nothing of its own or settled" (
  cells: List<(CellIndex, CellIndex, Richness)>,
  fragile: [(Position, Position); 3],
  measured: List<(Position, Position, Width)>,
  beam_time: Budget,
) {
  var logbook = surveyed(beam_time)
  for (left, top) in fragile {
    logbook.protect(Zone { area: Rect { left, top, right: left + 3, bottom: top + 5 }, limit: 3 })
  }

  found = cells.map(((column, row, richness)) => patch_at(column, row, F64(richness + 1)))
  settled = measured.map(((left, top, width)) => {
    Rect { left, top, right: left + width, bottom: top + 9 - width }.snap_out(order.step)
  })

  for _ in 0..4 {
    :scans(scans) = plan(logbook, found, settled, Order { ..order, dwell: 2 }, now) else return
    for each in scans {
      expect scans.count(other => other.area().overlaps(each.area())) == 1
      expect found.any(patch => patch.area.overlaps(each.area()))
      expect not settled.any(area => area.overlaps(each.area()))
      id = logbook.runs.size
      logbook.approve(id, each, now)
      logbook.abort(id, each.rows)
    }
  }
}

// What a scan is worth, for each microsecond that it takes.
fn worth_per_time(scan: Scan, found: [Patch], logbook: Logbook) -> F64 {
  var worth = 0.0
  for patch in patches.clip(found, scan.area()) { worth += patch.worth() }
  worth / F64(scan.time(logbook.setup.overheads))
}

type ShortBudget = Int where 0 <= it <= 300

test "however they were trimmed, the scans come best first" (
  richness: [Richness; 32],
  beam_time: ShortBudget,
) {
  logbook = surveyed(beam_time)
  found = List.filled_by(32, at => patch_at(at % 8, at / 8 * 2, F64(1 << richness[at])))
  :scans(scans) = plan(logbook, found, [], order, now) else return
  expect scans.map(scan => -worth_per_time(scan, found, logbook)).is_sorted()
}
