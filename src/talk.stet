// Handles one connection. A change gets its reply only once it's on disk.
import codec
import error
import net
import server/listener
import server/rules
import ./protocol
import ./refusal { Refusal }
import ./session { Session }
import ./setup { Setup }
import ./state { database }

const max_line_size = 4_096

pub const options: listener.Options = listener.Options {
  idle_timeout: 1h,  // A row can take a long time to scan.
  request_read_timeout: 1m,
  shutdown_timeout: 4s,
  files_per_connection: 0,
}

pub fn handle_connection(edit connection: listener.Connection) {
  loop {
    connection.mark_idle()  // A shutdown doesn't wait for a connection that is between requests.
    line = connection.read_line(max_line_size)
    reply = respond(line) catch e {
      match e {
        // The client may be speaking another protocol, so its later lines mustn't run as commands.
        Refusal(:unknown) => return connection.send("ERR {Refusal.unknown.reply()}\n")
        Refusal(reason) => "ERR {reason.reply()}"
        error.Error(failure) => {
          Log.line("can't save a change: {failure}")
          if failure.had_no_effect() {
            "ERR down nothing was saved"
          } else {
            "ERR unsure the change may have been saved"
          }
        }
      }
    }

    connection.send("{reply}\n")
  }
}

pub fn send_goodbye(socket: net.Conn, reason: listener.EndReason) {
  match reason {
    :full => _ = Net.write(socket, "ERR down the server is full\n")
    :too_long => _ = Net.write(socket, "ERR bad the line is too long\n")
    :draining | :idle | :stopped(_) | :closed | :aborted => {}
  }
}

fn respond(line: [u8]) -> Text {
  match protocol.parse(line) {
    :open(given) => open(given)
  }
}

fn open(given: Setup) -> Text {
  token = codec.hex(Random.bytes(16))
  key = state.key_for(token)
  opened = Session(given)
  database.change(rules.no_caller(), (draft, _) => draft.add_session(key, opened))
  "OK token={token}"
}
