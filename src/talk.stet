// Handles one connection. A change gets its reply only once it's on disk.
import codec
import error
import net
import server/listener
import server/rules
import server/saved_state
import ./commands
import ./maps
import ./planning
import ./protocol
import ./refusal { Refusal }
import ./replies
import ./state { SessionKey, State, database }

const max_line_size = 512 << 10  // The widest row, with the largest readings, takes 352 KiB.

pub const options: listener.Options = listener.Options {
  idle_timeout: 1h,  // A row can take a long time to scan.
  request_read_timeout: 1m,
  shutdown_timeout: 4s,
  files_per_connection: 0,
  memory_per_connection: 2 * max_line_size,
}

pub fn handle_connection(edit connection: listener.Connection) {
  var current: SessionKey? = none
  loop {
    connection.mark_idle()  // A shutdown doesn't wait for a connection that is between requests.
    line = connection.read_line(max_line_size)

    // A caller who lost a reply has to hear how that change ended, even if it's still being saved.
    if protocol.asks_for_progress(line) { state.wait_for_saves() }

    reply = respond(edit connection, line, edit current) catch e {
      match e {
        // The client may be speaking another protocol, so its later lines mustn't run as commands.
        Refusal(:unknown) => return connection.send("ERR {Refusal.unknown.reply()}\n")
        Refusal(reason) => "ERR {reason.reply()}"
        listener.EndReason(reason) => fail reason
        error.Error(failure) => {
          Log.line("the store failed: {failure}")
          if failure.had_no_effect() {
            "ERR down nothing was saved"
          } else {
            "ERR unsure the change may have been saved"
          }
        }
      }
    }

    connection.send("{reply}\n")
    connection.flush()  // The next request may have arrived already, and may take a minute.
  }
}

pub fn send_goodbye(socket: net.Conn, reason: listener.EndReason) {
  match reason {
    :full => _ = Net.write(socket, "ERR down the server is full\n")
    :too_long => _ = Net.write(socket, "ERR bad the line is too long\n")
    :draining | :idle | :stopped(_) | :closed | :aborted => {}
  }
}

// Returns the reply, or the rest of it. `current` is the session that this connection has opened or
// resumed.
fn respond(edit connection: listener.Connection, line: [u8], edit current: SessionKey?) -> Text {
  // A connection only gets a session by giving its token, or by being given a new one.
  claim if current is some(key) and current != old current { state.key_for(_) returned key }

  claim before state.key_for(token) {
    (last protocol.parse returned :resume(given) and token == given) or new_token returned token
  }

  // It reads and changes no other.
  claim before State.session(_, key) { old current == key or state.key_for(_) returned key }
  claim before State.snapshot(_, key) { old current == key }
  claim before State.save_session(_, key, _) { old current == key }
  claim before State.add_row(_, key, _, _, _) { old current == key }
  claim before State.discard(_, key) { old current == key }

  // Once a change is saved, the caller is never told that the request was refused or not saved.
  claim if fails Refusal(_) or fails error.Error(_) { saved_state.Database.change never returned _ }

  // If an OPEN or a RESUME fails, the rows that follow it mustn't go to the previous sample.
  if protocol.picks_a_session(line) { current = none }

  match protocol.parse(line) {
    :open(given) => {
      token = new_token()
      key = state.key_for(token)
      opened = database.change(rules.no_caller(), (draft, _) => draft.add_session(key, given))
      current = key
      "OK token={token} {replies.progress(opened, Clock.now())}"
    }
    :resume(token) => {
      key = state.key_for(token)
      resumed = database.state().session(key)
      current = key
      "OK {replies.progress(resumed, Clock.now())}"
    }
    :status => replies.status(database.state().session(key_of(current)), Clock.now())
    :map(element) => maps.send(edit connection, key_of(current), element)
    :finish => finish(edit connection, key_of(current))
    :discard => {
      state.discard_session(key_of(current))
      "OK"
    }
    :want(wish) => planning.want(key_of(current), wish)
    :propose(order) => planning.propose(key_of(current), order)
    :command(command) => {
      key = key_of(current)
      database.change(
        rules.no_caller(),
        (draft, tx) => commands.run(edit draft, key, command, tx.now),
      )
    }
  }
}

// The map comes second, so that a server with no room for it can still finish a session.
fn finish(edit connection: listener.Connection, key: SessionKey) -> Text {
  state.change_session(key, changed => changed.finish())
  maps.send(edit connection, key, none) catch e {
    match e {
      listener.EndReason(reason) => fail reason
      Refusal(_) | error.Error(_) => "ERR unsure the session is finished, but ask for its MAP again"
    }
  }
}

fn new_token() -> Text { codec.hex(Random.bytes(16)) }

fn key_of(current: SessionKey?) -> SessionKey { current else fail Refusal.no_session }
