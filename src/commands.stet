// The commands that change a session. Each edits a draft of the State, which is discarded if the
// command is refused.
import ./logbook { Run }
import ./protocol { Command }
import ./readings { Row }
import ./replies
import ./scan { ScanId }
import ./session { Offer, Session }
import ./state { SessionKey, State }

// Returns the reply.
pub fn run(edit draft: State, key: SessionKey, command: Command, now: Moment) -> Text {
  spec before = (old draft).saved_session(key)
  claim if succeeds {
    before is some(was) and draft.saved_session(key) is some(saved) and charges(command, was, saved)
  }

  claim if succeeds and command is :row(id, number, pixels) and before is some(was) {
    draft.saved_row(key, id, number) is some(row)
      and row.records(pixels, was.logbook.setup.elements.size)
  }

  claim draft.differs_only_under(old draft, key)

  // A server that refused everything would keep its other rules.
  claim if command is :approve(id) and before is some(was) and can_approve(was, id, now) {
    succeeds
  }

  var session = draft.session(key)
  reply = match command {
    :protect(zone) => {
      session.protect(zone)
      "OK"
    }
    :region(region) => {
      session.set_region(region)
      "OK"
    }
    :forget(name) => {
      session.forget_region(name)
      "OK"
    }
    :quote(scan) => {
      session.check_ready()
      session.logbook.check(scan, now)
      session.offer([scan])
      replies.proposal(session)
    }
    :approve(id) => {
      session.approve(id, now)
      "OK {replies.progress(session, now)}"
    }
    :row(id, number, pixels) => {
      session.report_row(id, number, pixels.size)
      draft.add_row(key, id, number, Row(pixels, session.logbook.setup.elements.size))
      "OK {replies.progress(session, now)}"
    }
    :abort(id, exposed_rows) => {
      session.abort(id, exposed_rows)
      "OK {replies.progress(session, now)}"
    }
  }

  draft.save_session(key, session)
  reply
}

// What a command that succeeds does to the record of scans.
spec fn charges(command: Command, before: Session, after: Session) -> Bool {
  runs = before.logbook.runs
  last = runs[runs.size - 1]
  saved = after.logbook.runs
  latest = saved[saved.size - 1]
  keeps_the_rest = saved.size == runs.size and saved[..runs.size - 1] == runs[..runs.size - 1]
  match command {
    :protect(zone) => saved == runs and after.logbook.zones.has(zone)
    :region(_) | :forget(_) => after.logbook == before.logbook
    :quote(_) => saved == runs
    :approve(id) => {
      saved == runs + [Run { id, scan: latest.scan, exposed_rows: latest.scan.rows }]
        and before.offers.has(Offer { id, scan: latest.scan })
    }
    :row(id, number, _) => {
      keeps_the_rest
        and last.id == id
        and last.reported_rows == number
        and latest.scan == last.scan
        and latest.reported_rows == number + 1
        and latest.exposed_rows == last.exposed_rows
    }
    :abort(id, exposed_rows) => {
      keeps_the_rest
        and last.id == id
        and latest.scan == last.scan
        and latest.status is :aborted
        and latest.exposed_rows == exposed_rows
    }
  }
}

spec fn can_approve(saved: Session, id: ScanId, now: Moment) -> Bool {
  not saved.is_finished
    and saved.offers.first_where(offer => offer.id == id) is some(offer)
    and saved.logbook.allows(offer.scan, now)
}
