// Proves that what a visitor is told doesn't depend on anyone else's session. Nothing calls this.
// Each function takes two servers' data, which agree on one session and may differ in all the rest.
import ./commands
import ./protocol { Command }
import ./refusal { Refusal }
import ./state { SessionKey, State }

// A refusal could give something away too, so those are compared as well.
type Outcome<T> = replied(T) | refused(Refusal)

fn outcome<T: Owned>(work: fn() -> T fails Refusal) -> Outcome<T> {
  :replied(work() catch reason { return :refused(reason) })
}

// RESUME and STATUS reply from the session. MAP, WANT, PROPOSE and FINISH reply from that and its
// snapshot.
pub fn others_change_no_read(first: State, second: State, key: SessionKey) -> ProofOnly<Bool>
    fails nothing {
  proved require first.agrees_with(second, key)
  claim result

  sessions = (outcome(() => first.session(key)), outcome(() => second.session(key)))
  snapshots = (outcome(() => first.snapshot(key)), outcome(() => second.snapshot(key)))
  proof_only(identical(sessions.0, sessions.1) and identical(snapshots.0, snapshots.1))
}

// The two still agree afterward, so this holds for any number of commands.
pub fn others_change_no_command(
  edit first: State,
  edit second: State,
  key: SessionKey,
  command: Command,
  now: Moment,
) -> ProofOnly<Bool> fails nothing {
  proved require first.agrees_with(second, key)
  claim result

  first_reply = outcome(() => commands.run(edit first, key, command, now))
  second_reply = outcome(() => commands.run(edit second, key, command, now))
  proof_only(identical(first_reply, second_reply) and first.agrees_with(second, key))
}
