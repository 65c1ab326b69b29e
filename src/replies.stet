// How sessions and scans are written in replies.
import ./logbook { Run }
import ./scan { Scan }
import ./session { Session }
import ./units { time_text }

// What the server is waiting for.
pub fn progress(session: Session) -> Text {
  run = session.logbook.running() else return "state=ready"
  "state=scanning scan={run.id} next={run.reported_rows}"
}

// All that a caller needs in order to carry on after losing a connection.
pub fn status(session: Session) -> Text {
  var lines = List<Text>()
  for run in session.logbook.runs { lines.push(run_line(run)) }
  lines.push("OK {progress(session)}")
  lines.join("\n")
}

fn run_line(run: Run) -> Text {
  "SCAN {run.id} {scan_fields(run.scan)} status={run.status.name} reported={run.reported_rows}"
}

fn scan_fields(scan: Scan) -> Text {
  "x={scan.x} y={scan.y} columns={scan.columns} rows={scan.rows} step={scan.step}"
    + " dwell={time_text(scan.dwell)}"
}
