// Sends a session's map, which can have millions of lines.
import tasks
import server/listener
import server/slots
import ./picture { Tile }
import ./refusal { Refusal }
import ./replies
import ./state { SessionKey }

// A large map holds a lot of memory until its reader has taken all of it.
const max_maps_at_once = 4
const max_maps_per_address = 2
const max_wait_for_turn = 1m
const max_time_to_send = 10m

const batch_size = 1_000

// Sends the step that was achieved everywhere, or with an element, its best readings too. Returns
// the reply's last line.
pub fn send(edit connection: listener.Connection, key: SessionKey, element: Text?) -> Text {
  count = slots.run_when_free(
    "maps",
    () => max_maps_at_once,
    max_wait_for_turn,
    max_per_tenant: max_maps_per_address,
    () => tasks.limit_waits(max_time_to_send, () => send_tiles(edit connection, key, element)),
  ) else fail Refusal.busy
  "OK areas={count}"
}

fn send_tiles(edit connection: listener.Connection, key: SessionKey, element: Text?) -> Size {
  if element is some(name) {
    tiles =
      state.read_session(key, saved => saved.tiles(saved.session.logbook.setup.find_element(name)))
    return send_lines(edit connection, tiles, replies.reading_line)
  }

  tiles = state.read_session(key, saved => saved.resolution())
  send_lines(edit connection, tiles, replies.resolution_line)
}

fn send_lines<T: Copy + Owned>(
  edit connection: listener.Connection,
  tiles: [Tile<T>],
  line_for: fn(Tile<T>) -> Text,
) -> Size {
  for batch in tiles.chunks(batch_size) { connection.send(batch.map(line_for).join("")) }
  tiles.size
}
