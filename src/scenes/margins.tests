// Margins around proposed scans. drawn.tests also compares them with a model.
import server/scenarios
import ./client {
  grid, lacking, last_line, offered, passes_in, play_out, propose, quote_request, run_offer, send,
  status_lines, want_copper, whole_cells, with_survey,
}

with scenarios

// ## One proposal

const middle_grain = """
  10 10 10 10 10
  10 10 900 10 10
  10 10 10 10 10
  """

const corner_grain = """
  900 10 10 10 10
  10 10 10 10 10
  10 10 10 10 10
  """

const two_grains = """
  10 10 500 10 10
  10 10 10 10 10
  10 10 900 10 10
  """

test "a margin is rounded up to whole pixels, and holds for one request" {
  with_survey(middle_grain, _ => {
    want_copper()
    expect offered(propose(50, each("margin=50", "margin=1")))
      == ["x=150 y=50 columns=4 rows=4 time=3.16s"]
    expect offered(propose(50, each("margin=0", ""))) == ["x=200 y=100 columns=2 rows=2 time=2.04s"]
    expect offered(propose(10, "margin=25")) == ["x=170 y=70 columns=16 rows=16 time=11.56s"]
  })
}

test "a margin stops at the sample's edge, and the other sides still get theirs" {
  with_survey(corner_grain, _ => {
    want_copper()
    expect offered(propose(50, "margin=50")) == ["x=0 y=0 columns=3 rows=3 time=2.59s"]
    expect offered(propose(50, "margin=100000")) == ["x=0 y=0 columns=10 rows=6 time=4.6s"]
  })
}

test "a margin may leave a goal's region, and is charged, reported and mapped like the rest" {
  with_survey(middle_grain, _ => {
    want_copper()
    _ = send("WANT rich Cu weight=0")
    _ = send("REGION a x=200 y=100 width=100 height=100")
    _ = send("WANT rich Cu threshold=100 in=a")
    expect status_lines("GOAL") == ["GOAL rich Cu weight=1 threshold=100 in=a"]
    expect offered(propose(50, "margin=50")) == ["x=150 y=50 columns=4 rows=4 time=3.16s"]
    expect send("APPROVE 1") == "OK left=59m56.84s state=scanning scan=1 next=0"
    expect send("ROW 1 0 900 10 10 10").starts_with("OK")
    for row in 1..4 { expect send("ROW 1 {row} 10 10 10 10").starts_with("OK") }
    expect send("MAP").contains("AREA x=150 y=50 width=200 height=200 step=50\n")
    want_copper()
    expect offered(propose(10)) == ["x=150 y=50 columns=5 rows=5 time=3.75s"]
  })
}

test "where two margins would meet, the earlier scan is served first" {
  with_survey(two_grains, _ => {
    want_copper()
    reply = propose(50, "margin=100")
    expect offered(reply)
      == ["x=100 y=100 columns=6 rows=4 time=3.24s", "x=100 y=0 columns=6 rows=2 time=2.12s"]
    expect last_line(reply) == "OK offers=2 time=5.36s"
  })
}

test "margins only get the time that's spare, and the earlier scan gets it first" {
  with_survey(two_grains, _ => {
    want_copper()
    later = "x=200 y=0 columns=2 rows=2 time=2.04s"
    expect offered(propose(50, "margin=50 time=4.66s"))
      == ["x=150 y=150 columns=4 rows=3 time=2.62s", later]
    expect offered(propose(50, "margin=50 time=4.08s"))
      == ["x=200 y=200 columns=2 rows=2 time=2.04s", later]
    expect propose(50, "margin=50 time=1s") == lacking("time")
  })
}

test "a margin changes nothing that's lacking, and one that makes no sense is refused" {
  with_survey(grid(5, 3, (_, _) => "10"), _ => {
    want_copper()
    expect propose(50, "margin=50") == lacking("patches")
    for value in ["100001", "-1", "2.5", ""] {
      expect propose(50, "margin={value}")
        == "ERR bad margin must be a whole number from 0 to 100000"
    }

    expect send("{quote_request} margin=50") == "ERR bad a field doesn't belong to this command"
  })
}

test "a margin stops at ground that's skipped, out of exposure or already measured" {
  with_survey(middle_grain, _ => {
    want_copper()
    _ = send("REGION clip x=100 y=100 width=100 height=100 skip=yes")
    _ = send("PROTECT x=399 y=150 width=1 height=1 limit=19ms")
    run_offer(
      send("QUOTE x=250 y=0 columns=1 rows=1 step={each(50, 10)} dwell=10ms"),
      (_, _) => "10",
    )
    expect offered(propose(50, "margin=100")) == ["x=200 y=50 columns=3 rows=5 time=3.65s"]
    expect send("APPROVE 2").starts_with("OK")
  })
}

// ## Later rounds

fn thirty_grains(column: Int, row: Int) -> Text {
  if column % 20 == 10 and row % 15 == 10 { "900" } else { "10" }
}

test "margins leave the time for the grains that wait for a later round" {
  set_time_limit(120s)
  time = each("5m", "1h")
  with_survey(grid(100, 100, thirty_grains), "steps=100,10 time={time}", _ => {
    want_copper()
    (passes, last_reply) = play_out(thirty_grains, "margin=100")
    expect (whole_cells(passes, "900", thirty_grains), last_reply) == (30, lacking("patches"))
    expect (passes[0].columns, passes[0].rows) == (30, 30)
    if time == "1h" {
      expect passes.all(pass => (pass.columns, pass.rows) == (30, 30))
    }
  })
}

test "time= limits a proposal's margins, and isn't what the later rounds have to fit" {
  with_survey(grid(100, 100, thirty_grains), "steps=100,10 time=1h", _ => {
    want_copper()
    passes = passes_in(propose(10, "margin=100 time=158s"))
    expect passes.map(pass => pass.columns * pass.rows)
      == List.filled(1, 900) + List.filled(19, 100)
  })
}
