import ./logbook { Zone }
import ./rect { Rect }
import ./scan { Scan }
import ./setup { Overheads }

test "a sweep takes all the rows of one session, a batch at a time, and no others" {
  var saved = State {}
  (gone, kept) = (key_for("gone"), key_for("kept"))
  saved.add_row(kept, 0, 0, Row([none], 1))
  for i in 0..=rows_per_sweep { saved.add_row(gone, i / 4_000, i % 4_000, Row([none], 1)) }
  saved.discarded.insert(gone, true)

  expect saved.sweep_some(gone) and saved.discarded.has(gone)
  expect not saved.sweep_some(gone) and not saved.discarded.has(gone)
  expect saved.rows.all().keys() == [(kept, 0, 0)]
}

// ## The rules
// No command breaks them, so only these tests would notice if one were weakened.

const now = Moment.epoch()
const small_scan = Scan { x: 0, y: 0, columns: 2, rows: 2, step: 1, dwell: 1 }

fn surveyed(beam_time: Int = 100) -> Session {
  var made = Session(Setup {
    elements: ["Fe"],
    steps: [2, 1],
    columns: 1,
    rows: 1,
    survey_dwell: 1,
    exposure_limit: 9,
    beam_time,
    overheads: Overheads { setup: 1, turnaround: 1 },
  })

  made.report_row(0, 0, 1)
  made
}

fn after(take start: Session, step: fn(edit Session) fails Refusal) -> Session {
  step(edit start)
  start
}

fn offered(offer: Scan = small_scan) -> Session {
  after(surveyed(), it => it.offer([offer, offer]))
}

fn scanning(offer: Scan = small_scan) -> Session { after(offered(offer), it => it.approve(1, now)) }

fn aborted(exposed: Int) -> Session { after(scanning(), it => it.abort(1, exposed)) }

// Whether a change may be saved, when the session and one row of it are there already.
fn allows(saved: Session, change: fn(edit State, SessionKey)) -> Bool {
  key = key_for("token")
  var before = State {}, tx = saved_state.fake_tx("", now)
  before.sessions.insert(key, saved)
  before.rows.insert((key, 0, 0), Row([[7]], 1))
  var changed = copy before
  change(edit changed, key)
  saved_state.run_rules(before, changed, edit tx)
  tx.broken_rule is none
}

fn may_become(saved: Session, next: Session) -> Bool {
  allows(saved, (draft, key) => draft.sessions.put(key, next))
}

test "a session's setup and zones stay as they are" {
  zone = Zone { area: Rect { left: 0, top: 0, right: 1, bottom: 1 }, limit: 1 }
  protected = after(surveyed(), it => it.protect(zone))
  expect may_become(surveyed(), protected)
  expect not may_become(protected, surveyed())
  expect not may_become(surveyed(), surveyed(beam_time: 101))
}

test "a charge is never lost" {
  reporting = after(scanning(), it => it.report_row(1, 0, 2))
  expect may_become(scanning(), reporting)
  expect not may_become(reporting, aborted(0))
  expect may_become(scanning(), aborted(0))
  expect not may_become(scanning(), offered())
  expect not may_become(scanning(Scan { ..small_scan, dwell: 2 }), scanning())
  expect not may_become(scanning(), after(offered(), it => it.approve(2, now)))
  expect not may_become(aborted(2), aborted(1))
}

test "only a scan that's on offer is charged" {
  expect may_become(offered(), scanning())
  expect not may_become(surveyed(), scanning())
  expect not may_become(offered(), scanning(Scan { ..small_scan, dwell: 2 }))
  expect not may_become(offered(), aborted(1))
  expect not may_become(offered(), after(aborted(2), it => it.approve(2, now)))
}

test "only a finished session is deleted" {
  finished = after(surveyed(), it => it.finish())
  expect allows(finished, (draft, key) => draft.sessions.remove(key))
  expect not allows(surveyed(), (draft, key) => draft.sessions.remove(key))
}

test "a row stays as it is for as long as its session does" {
  finished = after(surveyed(), it => it.finish())
  expect not allows(finished, (draft, key) => draft.rows.remove((key, 0, 0)))
  expect not allows(finished, (draft, key) => draft.rows.put((key, 0, 0), Row([[0]], 1)))
  expect allows(finished, (draft, key) => {
    draft.sessions.remove(key)
    draft.rows.remove((key, 0, 0))
  })
}
