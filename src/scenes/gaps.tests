// The survey's cells that have no reading.
import server/scenarios
import ../main { with_server }
import ./client {
  grid, lacking, offered, open_session, propose, run_offer, send, send_region, want_copper,
  with_survey,
}

with scenarios

// ## Filling gaps

test "a lost survey row through a vein is scanned with it, and a row of zeros isn't" {
  middle = each("-", "0")
  survey = grid(60, 30, (column, row) => {
    if row == 10 { return middle }
    if 5 <= row <= 14 and 10 <= column <= 49 { "900" } else { "10" }
  })

  with_survey(survey, "elements=Fe steps=50,10,2 time=4h setup=10s turnaround=400ms", _ => {
    expect send("WANT rich Fe") == "OK threshold=15"
    offers = offered(send("PROPOSE step=10 dwell=20ms"))
    if middle == "-" {
      expect offers == ["x=500 y=250 columns=200 rows=50 time=3m50s"]
    } else {
      expect offers == [
        "x=500 y=250 columns=200 rows=25 time=2m0s",
        "x=500 y=550 columns=200 rows=20 time=1m38s",
      ]
    }
  })
}

test "a gap beside a rich cell is proposed, passes nothing on, and stays unmeasured" {
  with_survey("10 900 - - 10", _ => {
    want_copper()
    expect offered(propose(50)) == ["x=100 y=0 columns=4 rows=2 time=2.08s"]
    expect send("MAP Cu").lines().has("AREA x=200 y=0 width=200 height=100 unmeasured")
  })
}

test "a gap can be filled at the survey's step, and its reading then decides the next gap" {
  with_survey("10 900 - - 10", _ => {
    want_copper()
    reply = propose(100)
    expect offered(reply) == ["x=200 y=0 columns=1 rows=1 time=1.51s"]

    reading = each(900, 10)
    run_offer(reply.lines()[0], (_, _) => "{reading}")
    if reading == 900 {
      expect offered(propose(100)) == ["x=300 y=0 columns=1 rows=1 time=1.51s"]
    } else {
      expect propose(100) == lacking("patches")
    }
  })
}

test "a finer scan of its neighbor doesn't change a gap's promise, and a zone still protects it" {
  with_survey("900 -", _ => {
    want_copper()
    run_offer(send("QUOTE x=0 y=0 columns=2 rows=2 step=50 dwell=10ms").lines()[0], (_, _) => "10")
    expect offered(propose(50)) == ["x=100 y=0 columns=2 rows=2 time=2.04s"]
    expect send("PROTECT x=100 y=0 width=100 height=100 limit=15ms") == "OK"
    expect propose(50) == lacking("exposure")
  })
}

test "a wide gap fills in at a finer step than the survey's" {
  with_survey("900 - - - - -", _ => {
    want_copper()
    var reply = propose(50)
    expect offered(reply) == ["x=0 y=0 columns=4 rows=2 time=2.08s"]
    for x in 200..600 by 100 {
      run_offer(reply.lines()[0], (_, _) => "900")
      reply = propose(50)
      expect offered(reply) == ["x={x} y=0 columns=2 rows=2 time=2.04s"]
    }

    run_offer(reply.lines()[0], (_, _) => "900")
    expect propose(50) == lacking("patches")
    expect send("MAP") == "AREA x=0 y=0 width=600 height=100 step=50\nOK areas=1"
  })
}

test "a finer pixel only gives promise to a gap that it touches" {
  with_survey("900 - - - - -", _ => {
    want_copper()
    _ = propose(50)
    _ = send("APPROVE 1")
    for row in 0..2 { expect send("ROW 1 {row} 900 900 900 10").starts_with("OK") }
    expect propose(50) == lacking("patches")
  })
}

test "the rows that an aborted survey never reported are gaps" {
  with_server(() => {
    _ = open_session()
    _ = send("ROW 0 0 10,5 900,5 10,5 10,5")
    _ = send("ABORT 0 exposed={each(1, 3)}")
    _ = send("WANT rich Fe threshold=100")
    expect offered(propose(100)) == ["x=100 y=100 columns=1 rows=1 time=2.51s"]
  })
}

test "a gap that a finer scan has partly measured needs a finer step than the survey's" {
  with_survey("900 -", _ => {
    want_copper()
    run_offer(
      send("QUOTE x=100 y=0 columns=2 rows=1 step=50 dwell=10ms").lines()[0],
      (_, _) => "10",
    )
    expect propose(100) == lacking("step")
  })
}

// ## Gaps and boundaries

test "a hole in an even sample isn't proposed as a boundary" {
  with_survey("500,0 - 500,0 500,0", "elements=Fe,Cu", _ => {
    _ = send("WANT edge Fe threshold=1")
    expect send("PROPOSE step=50 dwell=1ms") == lacking("patches")
  })
}

test "a gap between a dull cell and a rich one makes no boundary" {
  with_survey("10 - 900", _ => {
    _ = send("WANT edge Cu threshold=100")
    expect propose(50) == lacking("patches")
  })
}

test "a gap beside a boundary is proposed with it" {
  with_survey("10 900 - 900", _ => {
    _ = send("WANT edge Cu threshold=100")
    expect offered(propose(50)) == ["x=0 y=0 columns=6 rows=2 time=2.12s"]
  })
}

test "the far side of a boundary gives its promise to a gap, if the near side meets the conditions" {
  with_survey("900 10 - -", _ => {
    least = each(500, 901)
    _ = send("WANT edge Cu threshold=100 where=Cu>={least}")
    if least == 500 {
      expect offered(propose(50)) == ["x=0 y=0 columns=6 rows=2 time=2.12s"]
    } else {
      expect propose(50) == lacking("patches")
    }
  })
}

// ## Gaps in regions

test "a skipped pixel gives no promise to a gap, and a skipped gap takes none" {
  with_survey("900,0 -", "elements=Cu,S", _ => {
    want_copper()
    _ = send_region("clip x={each(0, 100)} width=100 skip=yes")
    expect propose(100) == lacking("patches")
  })
}

test "a gap in the ground takes promise only from a neighbor there that meets the conditions" {
  with_survey("900,900 - 10,10 - 900,10 -", "elements=Cu,S", _ => {
    _ = send_region("a x=0 width=500")
    _ = send("WANT rich Cu threshold=100 in=a where=S<100")
    expect offered(propose(50)) == ["x=300 y=0 columns=4 rows=2 time=2.08s"]
    _ = send_region("a x=0 width=400")
    expect propose(50) == lacking("patches")
  })
}
