// A server whose turns at maps and proposals are taken.
import tasks
import server/scenarios { wait, write_bytes }
import ../main { with_busy_server }
import ../model
import ./client {
  lacking, last_line, open_request, open_session, quote_request, report_sample, send, send_on,
  with_sample,
}

with scenarios

// Keeps this address's turns at maps taken for the next minute and more, by readers who stall.
fn stall_the_maps() {
  wide = open_request.replace("columns=4 rows=3", "columns=4096 rows=1")
  token = send_on("owner", wide).trim_prefix("OK token=").cut(' ').0
  expect send_on("owner", "ROW 0 0{" 1,1".repeat(4_096)}").starts_with("OK")
  for reader in 0..4 {
    if reader == 2 { wait(30s, jumps: 1) }
    _ = send_on("reader-{reader}", "RESUME {token}")
    _ = write_bytes("reader-{reader}", "MAP Fe\n", 0s)
  }
}

fn send_patiently(request: Str) -> Text {
  write_bytes("visitor", "{request}\n", 2m).bytes().utf8_lossy().trim_end()
}

test "a FINISH whose map can't be sent doesn't say that it was refused" {
  with_sample(_ => {
    stall_the_maps()
    reply = send_patiently("FINISH")
    expect last_line(send("STATUS")) == "OK left=1m0s state=finished"
    expect reply == "ERR unsure the session is finished, but ask for its MAP again"
  })
}

test "a reply isn't held back while the next request waits its turn" {
  with_sample(_ => {
    _ = send(quote_request)
    stall_the_maps()
    expect send("APPROVE 1\nMAP") == "OK left=56.6s state=scanning scan=1 next=0"
  })
}

// Runs `scenario` with a goal set, just before the turns are taken, and passes it the shift's end.
fn with_shift(length: Duration, scenario: fn(Moment)) {
  with_busy_server(() => {
    end = Clock.now() + length
    _ = open_session("{open_request} until={end}")
    report_sample()
    _ = send("WANT rich Fe")
    scenario(end)
  })
}

test "a proposal that waited for its turn still stops a minute short of the shift's end" {
  with_shift(2m, _ => {
    expect send("PROPOSE step=50 dwell=20ms").starts_with("OFFER 1 ")
    wait(10s, jumps: 1)
    expect send_patiently("PROPOSE step=50 dwell=20ms") == lacking("time")
  })
}

test "however long a proposal waits, it arrives with a minute to spare" {
  with_shift(each(135s, 145s, 5m), end => {
    _ = tasks.sleep(each(1s, 15s, 40s, 70s))
    reply = send_patiently("PROPOSE step=10 dwell=90ms")
    arrived = Clock.now() - 100ms  // A scene listens this long for more.
    expect reply.starts_with("OFFER")
    expect arrived + model.micros(last_line(reply), "time") * 1us + 1m <= end
  })
}
