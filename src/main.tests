// These tests run the real main on a simulated network, disk and clock.
import server/scenarios { set_disk_fault, write_bytes }

with scenarios

fn with_server(scenario: fn()) {
  scenarios.run(main, settings: ["--listen", "127.0.0.1:8090"], scenario)
}

// Sends a request on the named connection, which stays open. Returns the reply, which is empty if
// there wasn't one.
fn send_on(connection: Str, request: Str) -> Text {
  write_bytes(connection, "{request}\n", 10s).bytes().utf8_lossy().trim_end()
}

fn send(request: Str) -> Text { send_on("visitor", request) }

// A sample of 400 by 300 micrometers.
const open_request = "OPEN elements=Fe,Cu columns=4 rows=3 steps=100,50,10 dwell=10ms limit=100ms"
  + " time=1m setup=2s turnaround=500ms"

test "each session gets a token of its own" {
  with_server(() => {
    first = send(open_request)
    expect first.starts_with("OK token=") and first.size == "OK token=".size + 32
    expect send(open_request) != first
  })
}

test "a setup that makes no sense is refused with the reason" {
  with_server(() => {
    cases = [
      (" time=1m", "", "bad time= is missing"),
      ("time=1m", "time=1m time=2m", "bad a field is given twice"),
      ("time=1m", "time=1m color=red", "bad a field doesn't belong to this command"),
      ("time=1m", "1m", "bad expected name=value"),
      ("rows=3", "rows=0", "bad rows must be a whole number from 1 to 4096"),
      ("10ms", "1500ns", "bad dwell must be a time from 1us to 1h0m0s, in whole microseconds"),
      ("1m", "-1m", "bad time must be a time from 0s to 1000h0m0s, in whole microseconds"),
      ("10ms", "101ms", "bad the survey's dwell is already over the limit"),
      ("50,10", "50,20", "bad each step must be finer than the one before, and divide it"),
      ("Fe,Cu", "Fe,Fe", "bad Fe is listed twice"),
      ("Fe,Cu", "Fe,", "bad an element's name is 1 to 16 letters or digits"),
      ("Fe,Cu", "a,b,c,d,e,f,g,h,i", "quota too many elements"),
      ("100,50,10", "64,32,16,8,4,2,1", "quota too many steps"),
      ("columns=4 rows=3", "columns=2000 rows=1001", "quota too many pixels"),
    ]
    for (good, bad, reason) in cases {
      expect send(open_request.replace(good, bad)) == "ERR {reason}"
    }
  })
}

test "a line that isn't a command closes the connection, and the lines after it aren't run" {
  with_server(() => {
    reply = write_bytes("stranger", "HELLO\n{open_request}\n", 1s)
    expect reply.bytes() == "ERR unknown there's no such command\n"
    expect reply.is_closed()
  })
}

test "a session that can't be saved isn't confirmed" {
  with_server(() => {
    set_disk_fault(:full)
    expect send(open_request) == "ERR down nothing was saved"
  })
}
