// The record of every scan that the beam has been committed to.
import server/store
import ./refusal { Refusal }
import ./scan { Scan, ScanId, survey_id }
import ./setup { Setup }
import ./units { RowCount }

pub type Status = running | done

// The survey, or a scan that was approved.
pub data Run { id: ScanId, scan: Scan, status: Status = :running, reported_rows: RowCount = 0 }
  where reported_rows <= scan.rows and (status is :done) == (reported_rows == scan.rows)

// The first run is the survey. There's one beam, so only the last can be running.
pub type Logbook { pub readonly setup: Setup, pub readonly runs: List<Run> } where runs.size >= 1

pub Logbook is store.Row

pub fn Logbook.new(setup: Setup) -> Logbook {
  survey = Scan {
    x: 0,
    y: 0,
    columns: setup.columns,
    rows: setup.rows,
    step: setup.steps[0],
    dwell: setup.survey_dwell,
  }

  if survey.pixel_count() > units.max_pixels { fail Refusal.quota("pixels") }
  if survey.dwell > setup.exposure_limit {
    fail Refusal.bad("the survey's dwell is already over the limit")
  }

  Logbook { setup, runs: [Run { id: survey_id, scan: survey }] }
}

pub fn Logbook.latest(self) -> Run { @runs[@runs.size - 1] }

pub fn Logbook.running(self) -> Run? {
  if @latest().status is :running { @latest() } else { none }
}

fn Logbook.find_running(self, id: ScanId) -> Run {
  if @running() is some(run) and run.id == id { run } else { fail Refusal.not_running(id) }
}

// Records that a row's readings have arrived. The last row ends the scan.
pub fn Logbook.report_row(edit self, id: ScanId, row: Int, pixel_count: Size) {
  run = @find_running(id)
  if row != run.reported_rows { fail Refusal.order(next_row: run.reported_rows) }
  if pixel_count != run.scan.columns {
    fail Refusal.bad("a row needs {run.scan.columns.with_noun("pixel", "pixels")}")
  }

  status: Status = if row + 1 == run.scan.rows { :done } else { :running }
  @runs[@runs.size - 1] = Run { ..run, status, reported_rows: row + 1 }
}
