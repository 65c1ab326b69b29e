// How sessions, scans and maps are written in replies.
import ./conditions
import ./picture { Measurement, Tile }
import ./rect { Rect }
import ./scan { Scan }
import ./session { Session }
import ./units { time_text }

// The time that's left, and what the server is waiting for.
pub fn progress(session: Session, now: Moment) -> Text {
  left = "left={time_text(session.logbook.time_left(now))}"
  if session.is_finished { return "{left} state=finished" }
  run = session.logbook.running() else return "{left} state=ready"
  "{left} state=scanning scan={run.id} next={run.reported_rows}"
}

// All that a caller needs in order to carry on after losing a connection.
pub fn status(session: Session, now: Moment) -> Text {
  wishes = goal_lines(session) + zone_lines(session) + region_lines(session)
  "{wishes}{run_lines(session)}{offer_lines(session)}OK {progress(session, now)}"
}

pub fn proposal(session: Session) -> Text {
  total = session.offers.sum(offer => offer.scan.time(session.logbook.setup.overheads))
  "{offer_lines(session)}OK offers={session.offers.size} time={time_text(total)}"
}

pub fn resolution_line(tile: Tile<u32>) -> Text {
  step = tile.label else return unmeasured_line(tile.area)
  "AREA {area_fields(tile.area)} step={step}\n"
}

pub fn reading_line(tile: Tile<Measurement>) -> Text {
  best = tile.label else return unmeasured_line(tile.area)
  "AREA {area_fields(tile.area)} step={best.step} reading={best.reading}\n"
}

fn unmeasured_line(area: Rect) -> Text { "AREA {area_fields(area)} unmeasured\n" }

fn goal_lines(session: Session) -> Text {
  var lines = ""
  for goal in session.goals {
    element = session.logbook.setup.elements[goal.element]
    lines.add("GOAL {goal.kind.name} {element} weight={goal.weight} threshold={goal.threshold}")
    if goal.aim.region is some(name) { lines.add(" in={name}") }
    if not goal.aim.conditions.is_empty() {
      lines.add(" where={conditions.text(goal.aim.conditions, session.logbook.setup)}")
    }

    lines.add("\n")
  }

  lines
}

fn zone_lines(session: Session) -> Text {
  session.logbook.zones
    .map(zone => "ZONE {area_fields(zone.area)} limit={time_text(zone.limit)}\n")
    .join("")
}

fn region_lines(session: Session) -> Text {
  var lines = ""
  for region in session.regions {
    skip = if region.is_skipped { " skip=yes" } else { "" }
    lines.add("REGION {region.name} {area_fields(region.area)}{skip}\n")
  }

  lines
}

fn area_fields(area: Rect) -> Text {
  "x={area.left} y={area.top} width={area.width()} height={area.height()}"
}

fn run_lines(session: Session) -> Text {
  var lines = ""
  for run in session.logbook.runs {
    lines.add(scan_line("SCAN", run.id, run.scan, run.charge(session.logbook.setup.overheads)))
    lines.add(" status={run.status.name} exposed={run.exposed_rows} reported={run.reported_rows}\n")
  }

  lines
}

fn offer_lines(session: Session) -> Text {
  var lines = ""
  for offer in session.offers {
    time = offer.scan.time(session.logbook.setup.overheads)
    lines.add("{scan_line("OFFER", offer.id, offer.scan, time)}\n")
  }

  lines
}

fn scan_line(tag: Str, id: Int, scan: Scan, time: Int) -> Text {
  "{tag} {id} x={scan.x} y={scan.y} columns={scan.columns} rows={scan.rows} step={scan.step}"
    + " dwell={time_text(scan.dwell)} time={time_text(time)}"
}
