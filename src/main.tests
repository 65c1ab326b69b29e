// Runs the real main on a simulated network, disk and clock, for the tests here and in scenes/.
import tasks
import server/scenarios { close, set_disk_fault, wait, write_bytes }
import server/slots
import ./model
import ./scenes/client {
  lacking, last_line, open_request, open_session, quote_request, report_sample, send, send_on,
  with_sample,
}

with scenarios

pub fn with_server(scenario: fn()) {
  scenarios.run(main, settings: ["--listen", "127.0.0.1:8090"], scenario)
}

// ## A busy server

// Keeps this address's turns at maps taken for the next minute and more, by readers who stall.
fn stall_the_maps() {
  wide = open_request.replace("columns=4 rows=3", "columns=4096 rows=1")
  token = send_on("owner", wide).trim_prefix("OK token=").cut(' ').0
  expect send_on("owner", "ROW 0 0{" 1,1".repeat(4_096)}").starts_with("OK")
  for reader in 0..4 {
    if reader == 2 { wait(30s, jumps: 1) }
    _ = send_on("reader-{reader}", "RESUME {token}")
    _ = write_bytes("reader-{reader}", "MAP Fe\n", 0s)
  }
}

fn send_patiently(request: Str) -> Text {
  write_bytes("visitor", "{request}\n", 2m).bytes().utf8_lossy().trim_end()
}

test "a FINISH whose map can't be sent doesn't say that it was refused" {
  with_sample(_ => {
    stall_the_maps()
    reply = send_patiently("FINISH")
    expect last_line(send("STATUS")) == "OK left=1m0s state=finished"
    expect reply == "ERR unsure the session is finished, but ask for its MAP again"
  })
}

test "a reply isn't held back while the next request waits its turn" {
  with_sample(_ => {
    _ = send(quote_request)
    stall_the_maps()
    expect send("APPROVE 1\nMAP") == "OK left=56.6s state=scanning scan=1 next=0"
  })
}

// Work takes no time in a scene, so this stands in for other visitors' large proposals.
fn hold_the_studies() {
  _ = tasks.sleep(10s)
  _ = tasks.map_index(2, _ => slots.run_when_free("studies", () => 2, 1s, () => tasks.sleep(55s)))
}

// This can't call main, which would get turns of its own.
fn main_with_studies() -> u8 {
  options = cli.read<Options>("xray") catch _ { return 2 }
  with saved_state.Store = database.open_in("data", saved_state.Options {}) {
    database.upkeep().run(() => {
      _ = tasks.all(() => run_listener(options.listen), hold_the_studies)
    })
  } catch _ {
    return 1
  }

  0
}

// Runs `scenario` with a goal set, just before the turns are taken, and passes it the shift's end.
fn with_shift(length: Duration, scenario: fn(Moment)) {
  scenarios.run(main_with_studies, settings: ["--listen", "127.0.0.1:8090"], () => {
    end = Clock.now() + length
    _ = open_session("{open_request} until={end}")
    report_sample()
    _ = send("WANT rich Fe")
    scenario(end)
  })
}

test "a proposal that waited for its turn still stops a minute short of the shift's end" {
  with_shift(2m, _ => {
    expect send("PROPOSE step=50 dwell=20ms").starts_with("OFFER 1 ")
    wait(10s, jumps: 1)
    expect send_patiently("PROPOSE step=50 dwell=20ms") == lacking("time")
  })
}

test "however long a proposal waits, it arrives with a minute to spare" {
  with_shift(each(135s, 145s, 5m), end => {
    _ = tasks.sleep(each(1s, 15s, 40s, 70s))
    reply = send_patiently("PROPOSE step=10 dwell=90ms")
    arrived = Clock.now() - 100ms  // A scene listens this long for more.
    expect reply.starts_with("OFFER")
    expect arrived + model.micros(last_line(reply), "time") * 1us + 1m <= end
  })
}

// ## Other visitors

// Both visitors use the same scan and row numbers, so only the token tells their data apart.
table Line   | request: Str {
  first_row  | "ROW 1 0 1,1 - 3,3 MARK,4"
  second_row | "ROW 1 1 MARK,1 2,2 - -"
  quote      | "QUOTE x=100 y=100 columns=4 rows=2 step=50 dwell=50ms"
  approve    | "APPROVE 1"
  again      | "APPROVE 2"
  abort      | "ABORT 1 exposed=1"
  protect    | "PROTECT x=100 y=100 width=1 height=1 limit=20ms"
  skip       | "REGION a x=100 y=100 width=100 height=100 skip=yes"
  forget     | "FORGET a"
  want       | "WANT edge Cu threshold=400"
  default    | "WANT edge Cu"
  propose    | "PROPOSE step=50 dwell=20ms"
  status     | "STATUS"
  map        | "MAP Fe"
  guess      | "RESUME 00000000000000000000000000000000"
  finish     | "FINISH"
  discard    | "DISCARD"
}

type Turns = List<(Line, Line)> where it.size <= 12

// Opens a session whose readings are told by `mark`, and leaves scan 1 on offer.
fn begin_visit(connection: Str, mark: Int) -> List<Text> {
  expect send_on(connection, open_request).starts_with("OK token=")
  rows = List.filled_by(3, row => "ROW 0 {row} 10,5 {mark},{mark} {mark + row},5 -")
  (rows + ["WANT rich Fe", "PROPOSE step=50 dwell=20ms"]).map(line => send_on(connection, line))
}

fn take_turn(connection: Str, line: Line, mark: Int) -> Text {
  send_on(connection, line.request.replace("MARK", "{mark}"))
}

// Plays Ann's side of the turns, and with `has_company`, Bo's at the same time. Returns all that
// Ann and a stranger are told.
fn told_to_ann(turns: Turns, has_company: Bool) -> List<Text> {
  if has_company { _ = begin_visit("bo", 7_000) }
  var told = begin_visit("ann", 900)
  for (anns, bos) in turns {
    (reply, _) = tasks.all(
      () => take_turn("ann", anns, 900),
      () => if has_company { take_turn("bo", bos, 7_000) } else { "" },
    )
    told.append([reply, take_turn("stranger", bos, 1)])
  }

  told + [send_on("ann", "STATUS"), send_on("ann", "MAP Cu")]
}

test "no reply depends on what another visitor does" (turns: Turns) {
  set_time_limit(120s)
  with_server(() => {
    alone = told_to_ann(turns, has_company: false)
    expect alone[4].starts_with("OFFER 1 ")

    // Her first session is still there, so it mustn't show either.
    expect told_to_ann(turns, has_company: true) == alone
  })
}

// ## Lost replies

test "whichever change lost its reply, the next RESUME or STATUS tells how it ended" {
  with_sample(token => {
    _ = send("WANT rich Fe")
    _ = send(quote_request)
    _ = send(each("STATUS", "APPROVE 1", "FINISH"))
    _ = send_on("colleague", "RESUME {token}")
    set_disk_fault(:slow(2s), optional: true)  // Some of the requests save nothing.
    request = each(Line.all).request.replace("MARK", "1")
    _ = write_bytes("visitor", "{request}\n", 100ms)
    close("visitor")

    question = each("RESUME {token}", "STATUS")
    told = send_on("colleague", question)
    _ = tasks.sleep(10s)
    expect told != "" and send_on("colleague", question) == told
  })
}
