// Opening, resuming and discarding a session.
import server/scenarios {
  becomes_true, power_loss, set_disk_fault, start, stored_rows, wait, write_bytes,
}
import ../main { with_server }
import ./client {
  last_line, open_request, open_session, quote_request, send, send_on, want_copper, with_sample,
  with_survey,
}

with scenarios

// ## Opening and resuming

test "each session gets a token of its own" {
  with_server(() => {
    first = open_session()
    expect first.size == 32
    expect open_session() != first
  })
}

test "a setup that makes no sense is refused with the reason" {
  with_server(() => {
    cases = [
      (" time=1m", "", "bad time= is missing"),
      ("time=1m", "time=1m time=2m", "bad a field is given twice"),
      ("time=1m", "time=1m color=red", "bad a field doesn't belong to this command"),
      ("time=1m", "1m", "bad expected name=value"),
      ("rows=3", "rows=0", "bad rows must be a whole number from 1 to 4096"),
      ("10ms", "1500ns", "bad dwell must be a time from 1us to 1h0m0s, in whole microseconds"),
      ("1m", "-1m", "bad time must be a time from 0s to 1000h0m0s, in whole microseconds"),
      ("10ms", "101ms", "bad the survey's dwell is already over the limit"),
      ("50,10", "50,20", "bad each step must be finer than the one before, and divide it"),
      ("Fe,Cu", "Fe,Fe", "bad Fe is listed twice"),
      ("Fe,Cu", "Fe,", "bad an element's name is 1 to 16 letters or digits"),
      ("Fe,Cu", "a,b,c,d,e,f,g,h,i", "quota too many elements"),
      ("100,50,10", "64,32,16,8,4,2,1", "quota too many steps"),
      ("columns=4 rows=3", "columns=2000 rows=1001", "quota too many pixels"),
    ]
    for (good, bad, reason) in cases {
      expect send(open_request.replace(good, bad)) == "ERR {reason}"
    }
  })
}

test "a session that can't be saved isn't confirmed" {
  with_server(() => {
    set_disk_fault(:full)
    expect send(open_request) == "ERR down nothing was saved"
  })
}

test "a session can only be reached by its token" {
  with_sample(token => {
    no_session = "ERR session OPEN a session, or RESUME one by its token"
    for request in [
      "MAP",
      "FINISH",
      "ROW 0 0 - - - -",
      "RESUME {token.first_bytes(31)}",
      "STATUS",
    ] {
      expect send_on("stranger", request) == no_session
    }

    expect send_on("colleague", "RESUME {token}") == "OK left=1m0s state=ready"
  })
}

test "after a failed OPEN or RESUME, rows don't go to the previous session" {
  with_server(() => {
    _ = open_session()
    expect send(each("OPEN rows=0", "RESUME wrong", "RESUME")).starts_with("ERR")
    expect send("ROW 0 0 - - - -").starts_with("ERR session")
  })
}

test "a session can still be resumed and read while the disk is full" {
  with_sample(token => {
    status = send("STATUS")
    set_disk_fault(:full)
    expect send(quote_request) == "ERR down nothing was saved"
    expect send_on("later", "RESUME {token}") == "OK left=1m0s state=ready"
    expect send_on("later", "STATUS") == status
  })
}

// ## Lines

test "a line that isn't a command closes the connection, and the lines after it aren't run" {
  with_server(() => {
    reply = write_bytes("stranger", "HELLO\n{open_request}\n", 1s)
    expect reply.bytes() == "ERR unknown there's no such command\n"
    expect reply.is_closed()
  })
}

test "a line may end in a carriage return and a line feed" {
  with_survey("900", _ => {
    want_copper()
    status = send("STATUS")
    expect last_line(status) == "OK left=1h0m0s state=ready"
    expect send("STATUS\r") == status
  })
}

test "an empty, lowercase or overlong line closes the connection, and the session can be resumed" {
  with_survey("900", token => {
    want_copper()
    (line, reason) = each(
      ("", "unknown there's no such command"),
      ("status", "unknown there's no such command"),
      ("STATUS{" ".repeat(600_000)}", "bad the line is too long"),
    )
    reply = write_bytes("visitor", "{line}\n", 10s)
    expect reply.bytes() == "ERR {reason}\n"
    expect reply.is_closed()
    expect send_on("later", "RESUME {token}") == "OK left=1h0m0s state=ready"
  })
}

// ## Discarding

test "only a finished session can be discarded, and then it's gone for everyone" {
  with_sample(token => {
    _ = send_on("colleague", "RESUME {token}")
    expect send("DISCARD") == "ERR state FINISH the session first"
    _ = send("FINISH")
    expect send("DISCARD") == "OK"
    for request in ["MAP", "DISCARD", "RESUME {token}"] {
      expect send_on("colleague", request).starts_with("ERR session")
    }
  })
}

test "whatever fails during a discard, the session is either whole or gone" {
  with_sample(token => {
    map = send("FINISH")
    reply = simulate(() => send("DISCARD"))
    _ = send_on("later", "RESUME {token}")
    after = send_on("later", "MAP")
    expect after.starts_with("ERR session") or (after == map and reply != "OK")

    // Gone means that its readings leave the store too, with no further request.
    expect becomes_true(2m, () => stored_rows("rows").size == if after == map { 3 } else { 0 })
  })
}

test "a discard that's cut short by a power failure is finished after the restart" {
  with_sample(token => {
    _ = send("FINISH")
    set_disk_fault(:slow(2s))
    _ = write_bytes("visitor", "DISCARD\n", 3s)
    power_loss()
    set_disk_fault(:ok)
    start([])
    expect send_on("later", "RESUME {token}").starts_with("ERR session")
    wait(10s, jumps: 1)
    expect stored_rows("rows").size == 0
  })
}
