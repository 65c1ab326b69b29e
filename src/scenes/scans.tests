// Reporting, approving and aborting scans, and what they're charged.
import tasks
import server/scenarios { close, power_loss, set_disk_fault, start, wait, write_bytes }
import ../main { with_server }
import ./client {
  lacking, last_line, open_request, open_session, opening, pixel_quote, propose, quote_request,
  report, report_sample, send, send_on, want_copper, with_sample,
}

with scenarios

// ## The survey

test "rows have to come in order and fit the scan" {
  with_server(() => {
    _ = open_session()
    expect send("ROW 0 1 - - - -") == "ERR order the next row is 0"
    expect send("ROW 1 0 - - - -") == "ERR state scan 1 isn't running"
    expect send("ROW 0 0 - - -") == "ERR bad a row needs 4 pixels"
    expect send("ROW 0 0 1,2 - - 3") == "ERR bad a pixel needs 2 readings, or -"
    expect send("ROW 0 0 1,2 - - 3,-")
      == "ERR bad a reading must be a whole number from 0 to 1000000000"
    report_sample()
    expect send("ROW 0 3 - - - -") == "ERR state scan 0 isn't running"
  })
}

test "a survey carries on after a power failure" {
  with_server(() => {
    token = open_session()
    expect send("ROW 0 0 - - - -") == "OK left=1m0s state=scanning scan=0 next=1"
    power_loss()
    start([])
    expect send_on("later", "RESUME {token}") == "OK left=1m0s state=scanning scan=0 next=1"
    expect send_on("later", "ROW 0 0 - - - -") == "ERR order the next row is 1"
  })
}

// ## Approval

fn send_results(id: Int) {
  for row in 0..2 {
    expect send("ROW {id} {row} 1,1 2,2 3,3 4,4").starts_with("OK")
  }
}

test "a scan is charged when it's approved, and only once" {
  with_sample(_ => {
    offer = "OFFER 1 x=100 y=100 columns=4 rows=2 step=50 dwell=50ms time=3.4s"
    expect send(quote_request) == "{offer}\nOK offers=1 time=3.4s"
    expect send("STATUS").ends_with("\n{offer}\nOK left=1m0s state=ready")
    expect send("ROW 1 0 - - - -") == "ERR state scan 1 isn't running"

    expect send("APPROVE 1") == "OK left=56.6s state=scanning scan=1 next=0"
    expect send("APPROVE 1") == "ERR state scan 1 is still running"
    expect send(quote_request) == "ERR state scan 1 is still running"
    send_results(1)
    expect send("APPROVE 1") == "ERR offer scan 1 isn't on offer"
    expect send("STATUS").lines() == [
      "SCAN 0 x=0 y=0 columns=4 rows=3 step=100 dwell=10ms time=0s"
        + " status=done exposed=3 reported=3",
      "SCAN 1 x=100 y=100 columns=4 rows=2 step=50 dwell=50ms time=3.4s"
        + " status=done exposed=2 reported=2",
      "OK left=56.6s state=ready",
    ]
  })
}

test "an offer that has been replaced can't be approved" {
  with_sample(_ => {
    expect send(quote_request).starts_with("OFFER 1 ")
    expect send(quote_request).starts_with("OFFER 2 ")
    expect send("APPROVE 1") == "ERR offer scan 1 isn't on offer"
    expect send("APPROVE 0") == "ERR offer scan 0 isn't on offer"
  })
}

test "a scan has to lie on its step's grid, inside the sample" {
  with_sample(_ => {
    cases = [
      ("step=50", "step=25", "step must be one of the session's steps"),
      ("x=100", "x=110", "x and y must be multiples of the step"),
      ("y=100", "y=250", "that reaches outside the sample"),
    ]
    for (good, bad, reason) in cases {
      expect send(quote_request.replace(good, bad)) == "ERR bad {reason}"
    }
  })
}

test "a scan may use the last of the time, and no more" {
  with_sample(_ => {
    expect send("QUOTE x=0 y=0 columns=40 rows=25 step=10 dwell=45.501ms")
      == "ERR time it needs 1m0.001s, and 1m0s is left"
    expect send("QUOTE x=0 y=0 columns=40 rows=25 step=10 dwell=45.5ms").ends_with("time=1m0s")
    expect send("APPROVE 1") == "OK left=0s state=scanning scan=1 next=0"
  })
}

test "an offer can't be approved once the shift has too little left" {
  with_server(() => {
    _ = open_session("{open_request} until={Clock.now() + 10m}")
    report_sample()
    expect send(quote_request).starts_with("OFFER 1")
    wait(9m + 57s, jumps: 2)
    expect send("APPROVE 1").starts_with("ERR time it needs 3.4s, and 2.")
  })
}

test "a shift that has already ended leaves no time, and its end has to be a whole date" {
  with_server(() => {
    _ = open_session(opening(1, 1, "until=1960-01-01T00:00:00Z"))
    report(0, "900", left: 0s)
    want_copper()
    expect last_line(send("STATUS")) == "OK left=0s state=ready"
    expect propose(50) == lacking("time")
    expect send(pixel_quote) == "ERR time it needs 1.51s, and 0s is left"
    expect send(opening(1, 1, "until=18:00")) == "ERR bad until must be like 2027-01-09T18:00:00Z"
  })
}

test "exposure adds up over the survey and overlapping scans" {
  with_sample(_ => {
    _ = send(quote_request)
    _ = send("APPROVE 1")
    send_results(1)
    expect send("QUOTE x=290 y=190 columns=2 rows=2 step=10 dwell=40.001ms")
      == "ERR exposure the spot at x=290 y=190 would go over its limit"
    expect send("QUOTE x=290 y=190 columns=2 rows=2 step=10 dwell=40ms").starts_with("OFFER")
    expect send("QUOTE x=300 y=190 columns=2 rows=2 step=10 dwell=90ms").starts_with("OFFER")
  })
}

test "when several connections approve at once, only one starts the scan" {
  with_sample(token => {
    _ = send(quote_request)
    for i in 0..3 { _ = send_on("client-{i}", "RESUME {token}") }
    replies = simulate(only: [], () => tasks.map_index(3, i => send_on("client-{i}", "APPROVE 1")))
    expect replies.sorted() == [
      "ERR state scan 1 is still running",
      "ERR state scan 1 is still running",
      "OK left=56.6s state=scanning scan=1 next=0",
    ]
  })
}

// This runs many times, with a crash, a power loss or a disk fault at each write in turn.
test "whatever fails, a confirmed approval is kept, and a retry isn't charged again" {
  with_sample(token => {
    approved = "OK left=56.6s state=scanning scan=1 next=0"
    _ = send(quote_request)
    reply = simulate(() => send("APPROVE 1"))

    resumed = send_on("later", "RESUME {token}")
    expect resumed == approved or (resumed == "OK left=1m0s state=ready" and reply != approved)
    _ = send_on("later", "APPROVE 1")
    expect last_line(send_on("later", "STATUS")) == approved
  })
}

test "a caller who comes back while an approval is being saved is told of it" {
  with_sample(token => {
    _ = send(quote_request)
    set_disk_fault(:slow(2s))
    _ = write_bytes("visitor", "APPROVE 1\n", 100ms)
    close("visitor")
    expect send_on("later", "RESUME {token}") == "OK left=56.6s state=scanning scan=1 next=0"
  })
}

// ## Aborts

test "an aborted scan counts for the rows that it exposed, even those with no readings" {
  with_sample(_ => {
    _ = send(quote_request)
    _ = send("APPROVE 1")
    expect send("ABORT 1 exposed=1") == "OK left=57.3s state=ready"
    expect send("ABORT 1 exposed=0") == "ERR state scan 1 isn't running"
    expect send("QUOTE x=100 y=140 columns=1 rows=1 step=10 dwell=41ms").starts_with("ERR exposure")
    expect send("QUOTE x=100 y=150 columns=1 rows=1 step=10 dwell=90ms").starts_with("OFFER")
  })
}

test "an abort can't disown a row that gave readings" {
  with_sample(_ => {
    _ = send(quote_request)
    _ = send("APPROVE 1")
    _ = send("ROW 1 0 - - - 1,1")
    expect send("ABORT 1 exposed={each(0, 3)}") == "ERR bad exposed must be from 1 to 2"
    expect send("ABORT 1") == "ERR bad exposed= is missing"
  })
}

test "a scan whose connection is lost stays charged in full" {
  with_sample(token => {
    _ = send(quote_request)
    _ = send("APPROVE 1")
    close("visitor")
    expect send("RESUME {token}") == "OK left=56.6s state=scanning scan=1 next=0"
  })
}

test "whatever fails, a confirmed abort is kept, and a retry gives nothing more back" {
  with_sample(token => {
    aborted = "OK left=57.3s state=ready"
    _ = send(quote_request)
    running = send("APPROVE 1")
    reply = simulate(() => send("ABORT 1 exposed=1"))

    resumed = send_on("later", "RESUME {token}")
    expect resumed == aborted or (resumed == running and reply != aborted)
    _ = send_on("later", "ABORT 1 exposed=1")
    expect last_line(send_on("later", "STATUS")) == aborted
  })
}

test "whatever fails, a row is on the map exactly when it's counted as reported" {
  with_sample(token => {
    _ = send(quote_request)
    running = send("APPROVE 1")
    unscanned = send("MAP Fe")
    reply = simulate(() => send("ROW 1 0 - 0,1 - -"))

    resumed = send_on("later", "RESUME {token}")
    map = send_on("later", "MAP Fe")
    if resumed == running {
      expect not reply.starts_with("OK") and map == unscanned
    } else {
      expect resumed == "OK left=56.6s state=scanning scan=1 next=1"
      expect map.lines().filter(line => line.contains("step=50"))
        == ["AREA x=150 y=100 width=50 height=50 step=50 reading=0"]
    }
  })
}

test "when a row races with an abort, a row that's kept is charged" {
  with_sample(token => {
    _ = send(quote_request)
    _ = send("APPROVE 1")
    _ = send_on("colleague", "RESUME {token}")
    replies = simulate(
      only: [],
      () => tasks.all(
        () => send("ROW 1 0 1,1 - - -"),
        () => send_on("colleague", "ABORT 1 exposed=0"),
      ),
    )
    row_won = "OK left=56.6s state=scanning scan=1 next=1"
    if send("MAP").contains("step=50") {
      expect replies == (row_won, "ERR bad exposed must be from 1 to 2")
    } else {
      expect replies == ("ERR state scan 1 isn't running", "OK left=58s state=ready")
    }
  })
}

// ## Fragile zones

test "a zone's limit stops a scan that was already on offer, and can't be raised" {
  with_sample(_ => {
    _ = send(quote_request)
    expect send("PROTECT x=299 y=199 width=5 height=5 limit=59ms") == "OK"
    expect send("PROTECT x=299 y=199 width=5 height=5 limit=1s") == "OK"
    expect send("APPROVE 1") == "ERR exposure the spot at x=299 y=199 would go over its limit"
    expect send("STATUS").starts_with("ZONE x=299 y=199 width=5 height=5 limit=59ms\n")
    expect send(quote_request.replace("50ms", "49ms")).starts_with("OFFER")
  })
}

test "zones lie inside the sample, and there's room for 32" {
  with_sample(_ => {
    expect send("PROTECT x=399 y=0 width=2 height=1 limit=0s")
      == "ERR bad that reaches outside the sample"
    for x in 0..32 {
      expect send("PROTECT x={x} y=0 width=1 height=1 limit=0s") == "OK"
    }

    expect send("PROTECT x=0 y=0 width=1 height=1 limit=0s") == "OK"
    expect send("PROTECT x=32 y=0 width=1 height=1 limit=0s") == "ERR quota too many zones"
  })
}
