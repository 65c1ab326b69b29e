// The stored data, and the rules that every change to it has to follow.
import sha256
import tasks
import server/rules
import server/saved_state
import server/store
import ./audit
import ./logbook { Run }
import ./readings { Row }
import ./refusal { Refusal }
import ./scan { ScanId }
import ./session { Session }
import ./setup { Setup }
import ./snapshot { Snapshot }

const max_sessions = 100_000
const rows_per_sweep = 10_000
const time_between_sweeps = 1m

// A session is stored under its token's hash, so that the data folder holds no tokens.
pub type SessionKey = [u8; 32]

pub fn key_for(token: Str) -> SessionKey { sha256.sha256(token) }

pub type State {
  sessions: store.Table<SessionKey, Session> = store.Table(max_rows: max_sessions),
  rows: store.Table<(SessionKey, Int, Int), Row> = store.Table(),  // By scan, and then row number.
  discarded: store.Table<SessionKey, Bool> = store.Table(),  // Sessions that may have rows left.
}

pub State is store.Tables

pub State is saved_state.Stored {
  // These guard every change, and are proved for every command, including any that's added later.
  fn rules(before: State, after: State, edit tx: saved_state.Tx) {
    limits_stay = after.all_edits(before, audit.keeps_limits)
    kept_limits = tx.keeps_rule("a session's setup and zones stay as they are", limits_stay)
    proved require kept_limits

    charges_stay = after.all_edits(before, audit.keeps_charges)
    kept_charges = tx.keeps_rule("a charge is never lost", charges_stay)
    proved require kept_charges

    only_offers = after.all_edits(before, audit.charges_only_an_offer)
    kept_only_offers = tx.keeps_rule("only a scan that's on offer is charged", only_offers)
    proved require kept_only_offers

    only_finished = after.sessions.all_changes(before.sessions, (_, was, now) => {
      now is not none or was?.is_finished == true
    })

    kept_only_finished = tx.keeps_rule("only a finished session is deleted", only_finished)
    proved require kept_only_finished

    rows_stay = after.rows.all_changes(before.rows, (place, was, _) => {
      was is none or not after.sessions.has(place.0)
    })

    kept_rows = tx.keeps_rule("a row stays as it is for as long as its session does", rows_stay)
    proved require kept_rows

    // These are about every spot of a sample, so they're proved and never run.
    if not tx.skips_proof {
      proved require if before.is_valid() { after.is_valid() }
      proved require every key: SessionKey {
        if before.sessions.row(key) is some(was) and after.sessions.row(key) is some(now) {
          audit.charges_only_what_fits(was, now, tx.now)
        }
      }
    }
  }
}

// What's true of a new server's data, and stays true after every change.
spec fn State.is_valid(self) -> Bool {
  every key: SessionKey {
    if @sessions.row(key) is some(saved) {
      saved.logbook.is_within_limits() and saved.numbers_scans_once()
    }
  }
}

pub proof fn new_state_is_valid() { claim State {}.is_valid() }

// Tests each session that was edited, and not one that was added or deleted.
inline fn State.all_edits(self, before: State, rule: fn(Session, Session) -> Bool) -> Bool {
  @sessions.all_changes(before.sessions, (_, was, now) => {
    if was is some(earlier) and now is some(later) { rule(earlier, later) } else { true }
  })
}

pub const database = saved_state.Database<State>.new()

pub spec fn State.saved_session(self, key: SessionKey) -> Session? { @sessions.row(key) }

pub spec fn State.saved_row(self, key: SessionKey, id: Int, number: Int) -> Row? {
  @rows.row((key, id, number))
}

// Whether the two have the same session and rows under a key.
pub spec fn State.agrees_with(self, other: State, key: SessionKey) -> Bool {
  identical(@saved_session(key), other.saved_session(key)) and every id: Int, number: Int {
    identical(@saved_row(key, id, number), other.saved_row(key, id, number))
  }
}

pub spec fn State.differs_only_under(self, before: State, key: SessionKey) -> Bool {
  every other: SessionKey { other == key or @agrees_with(before, other) }
}

pub fn State.add_session(edit self, key: SessionKey, setup: Setup) -> Session {
  // It doesn't replace a session, even by the same key.
  claim @differs_only_under(old self, key)
  claim if succeeds { (old self).saved_session(key) is none }

  added = Session(setup)
  if @sessions.size() >= max_sessions { fail Refusal.quota("sessions") }
  @sessions.insert(key, added)
  added
}

pub fn State.session(self, key: SessionKey) -> Session {
  @sessions.get(key) else fail Refusal.no_session
}

pub fn State.save_session(edit self, key: SessionKey, take changed: Session) {
  claim @differs_only_under(old self, key)

  @sessions.put(key, changed)
}

pub fn State.add_row(edit self, key: SessionKey, id: ScanId, number: Int, take row: Row) {
  @rows.insert((key, id, number), row)
}

pub fn State.snapshot(self, key: SessionKey) -> Snapshot {
  claim succeeds == (@saved_session(key) is not none)
  claim if succeeds {
    @saved_session(key) == result.session
      and every at, run in result.session.logbook.runs { @has_rows(key, run, result.rows[at]) }
  }

  saved = @session(key)
  var rows = List<List<Row>>()
  for run in saved.logbook.runs { rows.push(@rows_of(key, run)) }
  Snapshot { session: saved, rows }
}

// Whether these are all the rows that were reported for a run.
spec fn State.has_rows(self, key: SessionKey, run: Run, rows: [Row]) -> Bool {
  rows.size == run.reported_rows
    and every number, row in rows { @saved_row(key, run.id, number) == row }
}

fn State.rows_of(self, key: SessionKey, run: Run) -> List<Row> {
  claim @has_rows(key, run, result)

  var found = List<Row>()
  for number in 0..run.reported_rows {
    found.push(@rows.get((key, run.id, number)) else panic("every reported row is stored"))
  }

  found
}

// Runs long work on a snapshot of a session, in a task of its own.
pub fn read_session<T: Copy + Owned>(
  key: SessionKey,
  work: pure fn(Snapshot) -> T fails Refusal uses nothing,
) -> T {
  store.read_state(database.state(), saved => work(saved.snapshot(key)))
}

// Reads see only what's on disk. This waits for the changes that are on their way there, by queuing
// one that edits nothing. If the store can't take changes, reads still go on.
pub fn wait_for_saves() {
  database.change(rules.no_caller(), (_, _) => {}) catch e {
    Log.line("couldn't wait for earlier changes: {e}")
  }
}

// Edits a session, and returns the result once that's on disk.
pub fn change_session<T: Copy + Owned>(
  key: SessionKey,
  apply: pure fn(edit Session) -> T fails Refusal uses nothing,
) -> T {
  database.change(rules.no_caller(), (draft, _) => {
    var changed = draft.session(key)
    outcome = apply(edit changed)
    draft.save_session(key, changed)
    outcome
  })
}

// ## Discarding

// The session is gone at once. It can have too many rows for one change, so those go in batches.
pub fn discard_session(key: SessionKey) {
  database.change(rules.no_caller(), (draft, tx) => {
    tx.allow_when_full()
    draft.discard(key)
  })

  try_sweep()  // The session is already gone, so the caller mustn't hear that nothing was saved.
}

// Takes the rows that a crash or a failed write left behind. It runs until it's canceled.
pub fn keep_sweeping() {
  try_sweep()
  while tasks.sleep(time_between_sweeps) is :woke { try_sweep() }
}

fn try_sweep() {
  sweep() catch e {
    Log.line("some discarded rows will stay until the next sweep: {e}")
  }
}

fn State.discard(edit self, key: SessionKey) {
  claim @differs_only_under(old self, key)

  if not @session(key).is_finished { fail Refusal.unfinished }
  @sessions.remove(key)
  @discarded.insert(key, true)
}

fn sweep() {
  for key in database.state().discarded.all().keys() {
    while database.change(rules.no_caller(), (draft, _) => draft.sweep_some(key)) {}
  }
}

// Returns true if there may be more.
fn State.sweep_some(edit self, key: SessionKey) -> Bool {
  claim every place: (SessionKey, Int, Int) {
    place.0 == key or identical(@rows.row(place), (old @rows).row(place))
  }

  if @sessions.has(key) { panic("a discarded session's token is never used again") }
  places = @rows.all().under(key).limit(rows_per_sweep).keys()
  for place in places {
    if place.0 != key { panic("the store finds only that session's rows") }
    @rows.remove(place)
  }

  if places.size == rows_per_sweep { return true }
  @discarded.remove(key)
  false
}
