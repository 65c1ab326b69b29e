// What one connection can and can't learn of another's requests.
import tasks
import server/scenarios { close, set_disk_fault, write_bytes }
import ../main { with_server }
import ./client { open_request, quote_request, send, send_on, with_sample }

with scenarios

// ## Other visitors

// Both visitors use the same scan and row numbers, so only the token tells their data apart.
table Line   | request: Str {
  first_row  | "ROW 1 0 1,1 - 3,3 MARK,4"
  second_row | "ROW 1 1 MARK,1 2,2 - -"
  quote      | "QUOTE x=100 y=100 columns=4 rows=2 step=50 dwell=50ms"
  approve    | "APPROVE 1"
  again      | "APPROVE 2"
  abort      | "ABORT 1 exposed=1"
  protect    | "PROTECT x=100 y=100 width=1 height=1 limit=20ms"
  skip       | "REGION a x=100 y=100 width=100 height=100 skip=yes"
  forget     | "FORGET a"
  want       | "WANT edge Cu threshold=400"
  default    | "WANT edge Cu"
  propose    | "PROPOSE step=50 dwell=20ms"
  status     | "STATUS"
  map        | "MAP Fe"
  guess      | "RESUME 00000000000000000000000000000000"
  finish     | "FINISH"
  discard    | "DISCARD"
}

type Turns = List<(Line, Line)> where it.size <= 12

// Opens a session whose readings are told by `mark`, and leaves scan 1 on offer.
fn begin_visit(connection: Str, mark: Int) -> List<Text> {
  expect send_on(connection, open_request).starts_with("OK token=")
  rows = List.filled_by(3, row => "ROW 0 {row} 10,5 {mark},{mark} {mark + row},5 -")
  (rows + ["WANT rich Fe", "PROPOSE step=50 dwell=20ms"]).map(line => send_on(connection, line))
}

fn take_turn(connection: Str, line: Line, mark: Int) -> Text {
  send_on(connection, line.request.replace("MARK", "{mark}"))
}

// Plays Ann's side of the turns, and with `has_company`, Bo's at the same time. Returns all that
// Ann and a stranger are told.
fn told_to_ann(turns: Turns, has_company: Bool) -> List<Text> {
  if has_company { _ = begin_visit("bo", 7_000) }
  var told = begin_visit("ann", 900)
  for (anns, bos) in turns {
    (reply, _) = tasks.all(
      () => take_turn("ann", anns, 900),
      () => if has_company { take_turn("bo", bos, 7_000) } else { "" },
    )
    told.append([reply, take_turn("stranger", bos, 1)])
  }

  told + [send_on("ann", "STATUS"), send_on("ann", "MAP Cu")]
}

test "no reply depends on what another visitor does" (turns: Turns) {
  set_time_limit(120s)
  with_server(() => {
    alone = told_to_ann(turns, has_company: false)
    expect alone[4].starts_with("OFFER 1 ")

    // Her first session is still there, so it mustn't show either.
    expect told_to_ann(turns, has_company: true) == alone
  })
}

// ## Lost replies

test "whichever change lost its reply, the next RESUME or STATUS tells how it ended" {
  with_sample(token => {
    _ = send("WANT rich Fe")
    _ = send(quote_request)
    _ = send(each("STATUS", "APPROVE 1", "FINISH"))
    _ = send_on("colleague", "RESUME {token}")
    set_disk_fault(:slow(2s), optional: true)  // Some of the requests save nothing.
    request = each(Line.all).request.replace("MARK", "1")
    _ = write_bytes("visitor", "{request}\n", 100ms)
    close("visitor")

    question = each("RESUME {token}", "STATUS")
    told = send_on("colleague", question)
    _ = tasks.sleep(10s)
    expect told != "" and send_on("colleague", question) == told
  })
}
