// How a saved session may change. State.rules applies these to every change. They read only the
// session's fields, so that a slip in one of its methods can't be repeated here.
import ./logbook { Run }
import ./session { Offer, Session }

pub fn keeps_limits(before: Session, after: Session) -> Bool {
  after.logbook.setup == before.logbook.setup
    and before.logbook.zones.all(zone => after.logbook.zones.has(zone))
}

// Run's own `where` adds that only an abort gives rows back, and never one that was reported.
pub fn keeps_charges(before: Session, after: Session) -> Bool {
  before.logbook.runs.size <= after.logbook.runs.size
    and every at, run in before.logbook.runs { continues(run, after.logbook.runs[at]) }
}

fn continues(before: Run, after: Run) -> Bool {
  if before.status is not :running { return after == before }
  after.id == before.id
    and after.scan == before.scan
    and after.reported_rows >= before.reported_rows
}

// A new charge is for a scan that was on offer, and is for all of its rows.
pub fn charges_only_an_offer(before: Session, after: Session) -> Bool {
  count = before.logbook.runs.size
  if after.logbook.runs.size <= count { return true }
  added = after.logbook.runs[count]
  after.logbook.runs.size == count + 1
    and added.exposed_rows == added.scan.rows
    and before.offers.has(Offer { id: added.id, scan: added.scan })
}

// A new charge had the time and the room when it was saved, by the shift's end and the zones too.
pub spec fn charges_only_what_fits(before: Session, after: Session, now: Moment) -> Bool {
  every at in before.logbook.runs.size..after.logbook.runs.size {
    added = after.logbook.runs[at].scan
    before.logbook.has_time_for(added, now) and before.logbook.has_room_for(added)
  }
}
