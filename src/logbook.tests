// Compares a Logbook with a model that keeps a number for every spot of a tiny sample.

const side = 8
const limit = 9
const now = Moment.epoch()

fn tiny_logbook() -> Logbook {
  var logbook = Logbook(Setup {
    elements: ["Fe"],
    steps: [4, 2, 1],
    columns: 2,
    rows: 2,
    survey_dwell: 1,
    exposure_limit: limit,
    beam_time: 300,
    overheads: Overheads { setup: 5, turnaround: 3 },
  })

  for row in 0..2 { logbook.report_row(0, row, 2) }
  logbook
}

type Place = Int where 0 <= it < side
type Amount = Int where 1 <= it <= 8

data Attempt {
  x: Place,
  y: Place,
  columns: Amount,
  rows: Amount,
  is_fine: Bool,
  dwell: Amount,
  aborted_after: Place?,
  then_protect_to: Amount?,
}

// Shrinks an attempt to fit the sample, so that most of them get as far as the rules.
fn Attempt.scan(self) -> Scan {
  step = if @is_fine { 1 } else { 2 }
  columns = min(@columns, side / step - @x / step)
  rows = min(@rows, side / step - @y / step)
  Scan { x: @x / step * step, y: @y / step * step, columns, rows, step, dwell: @dwell }
}

type Model {
  exposure: List<Int> = List.filled(side * side, 1),
  limits: List<Int> = List.filled(side * side, limit),
  time_left: Int = 300,
  has_harmed: Bool = false,
}

// Moves the beam over a scan's first rows, a pixel at a time.
fn Model.sweep(edit self, scan: Scan, rows: Int) {
  @time_left -= 5
  for row in 0..rows {
    for column in 0..scan.columns {
      @time_left -= scan.dwell
      for i in 0..scan.step * scan.step {
        x = scan.x + column * scan.step + i % scan.step
        y = scan.y + row * scan.step + i / scan.step
        @exposure[y * side + x] += scan.dwell
        if @exposure[y * side + x] > @limits[y * side + x] { @has_harmed = true }
      }
    }

    @time_left -= 3
  }
}

test "a scan is approved exactly when the model says that it's safe" (attempts: List<Attempt>) {
  var logbook = tiny_logbook(), model = Model {}
  for index, attempt in attempts {
    id = index + 1
    scan = attempt.scan()
    var trial = copy model
    trial.sweep(scan, scan.rows)
    if trial.time_left < 0 {
      expect logbook.approve(id, scan, now) fails :time(_, _)
    } else if trial.has_harmed {
      expect logbook.approve(id, scan, now) fails :exposure(_, _)
    } else {
      logbook.approve(id, scan, now)
      rows = min(attempt.aborted_after else scan.rows, scan.rows)
      model.sweep(scan, rows)
      if attempt.aborted_after is none {
        for row in 0..rows { logbook.report_row(id, row, scan.columns) }
      } else {
        logbook.abort(id, rows)
      }
    }

    expect logbook.time_left(now) == model.time_left

    if attempt.then_protect_to is some(lower) and logbook.zones.size < units.max_zones {
      area = Rect { left: attempt.y, top: attempt.x, right: side, bottom: attempt.x + 1 }
      logbook.protect(Zone { area, limit: lower })
      for at in area.top * side + area.left..area.bottom * side {
        model.limits[at] = min(model.limits[at], lower)
      }
    }
  }
}

test "a session has room for so many scans and pixels, and no more" {
  setup = Setup { ..tiny_logbook().setup, columns: 1_000, rows: 1_000, beam_time: units.max_time }
  var logbook = Logbook(setup)
  logbook.abort(0, 1_000)
  scan = Scan { x: 0, y: 0, columns: 1_000, rows: 1_000, step: 1, dwell: 1 }
  expect logbook.check(Scan { ..scan, rows: 1_001 }, now) fails :quota("pixels")
  for id in 1..=units.max_scans {
    logbook.approve(id, scan, now)
    logbook.abort(id, 0)
  }

  expect logbook.check(scan, now) fails :quota("scans")
}

test "a scan has to end by the end of the shift" {
  var logbook = Logbook(Setup { ..tiny_logbook().setup, shift_end: now + 100us })
  logbook.abort(0, 2)
  scan = Scan { x: 0, y: 0, columns: 2, rows: 1, step: 1, dwell: 1 }
  logbook.check(scan, now + 90us)
  expect logbook.check(scan, now + 91us) fails :time(10, 9)
  expect logbook.check(scan, now + 24h * 365_000) fails :time(10, 0)
  expect logbook.time_left(now - 24h * 365_000) == 300
}
