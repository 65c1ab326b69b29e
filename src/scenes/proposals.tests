// Which scans are proposed, and in what order.
import tasks
import server/scenarios { set_disk_fault, write_bytes }
import ../main { with_server }
import ./client {
  grid, id_of, lacking, last_line, offer_lines, offered, open_session, opening, passes_in,
  pixel_quote, play_out, propose, run_offer, send, send_on, send_region, status_lines, want_copper,
  whole_cells, with_sample, with_survey,
}

with scenarios

// ## Rounds

test "each round of results steers the next proposal" {
  with_sample(_ => {
    expect send("PROPOSE step=50 dwell=20ms") == "ERR state say what matters first, with WANT"
    _ = send("WANT rich Fe")
    expect send("PROPOSE step=50 dwell=20ms").lines() == [
      "OFFER 1 x=100 y=100 columns=4 rows=2 step=50 dwell=20ms time=3.16s",
      "OK offers=1 time=3.16s",
    ]
    _ = send("APPROVE 1")
    expect send("PROPOSE step=10 dwell=20ms") == "ERR state scan 1 is still running"
    _ = send("ROW 1 0 10,5 3000,5 3000,5 10,5")
    _ = send("ROW 1 1 10,5 10,5 10,5 10,5")

    expect send("PROPOSE step=50 dwell=20ms") == lacking("patches")
    expect send("PROPOSE step=10 dwell=71ms") == lacking("exposure")
    expect send("PROPOSE step=10 dwell=70ms time=2s") == lacking("time")
    expect send("PROPOSE step=10 dwell=70ms").lines()
      == ["OFFER 2 x=150 y=100 columns=10 rows=5 step=10 dwell=70ms time=8s", "OK offers=1 time=8s"]
  })
}

test "after an abort, the rows without readings are proposed again if they have room" {
  with_sample(_ => {
    _ = send("WANT rich Fe")
    _ = send("PROPOSE step=50 dwell=50ms")
    _ = send("APPROVE 1")
    _ = send("ABORT 1 exposed=1")
    expect send("PROPOSE step=50 dwell=40ms").starts_with("OFFER 2 x=100 y=100 columns=4 rows=2 ")
    expect send("PROPOSE step=50 dwell=50ms").starts_with("OFFER 3 x=100 y=150 columns=4 rows=1 ")
  })
}

test "lost pixels are proposed again without exposing the measured ones between them" {
  with_sample(_ => {
    _ = send("WANT rich Fe")
    _ = send("PROPOSE step=50 dwell=20ms")
    _ = send("APPROVE 1")
    _ = send("ROW 1 0 - 900,5 900,5 -")
    _ = send("ROW 1 1 900,5 900,5 900,5 900,5")
    expect send("PROPOSE step=50 dwell=20ms").lines() == [
      "OFFER 2 x=100 y=100 columns=1 rows=1 step=50 dwell=20ms time=2.52s",
      "OFFER 3 x=250 y=100 columns=1 rows=1 step=50 dwell=20ms time=2.52s",
      "OK offers=2 time=5.04s",
    ]
  })
}

test "a proposal goes around a cell of which a finer scan has measured a part" {
  with_sample(_ => {
    _ = send("WANT rich Fe")
    _ = send("QUOTE x=100 y=100 columns=1 rows=1 step=10 dwell=1ms")
    _ = send("APPROVE 1")
    _ = send("ROW 1 0 900,5")
    expect send("PROPOSE step=50 dwell=20ms").lines() == [
      "OFFER 2 x=100 y=150 columns=4 rows=1 step=50 dwell=20ms time=2.58s",
      "OFFER 3 x=150 y=100 columns=3 rows=1 step=50 dwell=20ms time=2.56s",
      "OK offers=2 time=5.14s",
    ]
  })
}

test "a proposal that races with a new zone can't be approved over it" {
  with_sample(token => {
    _ = send("WANT rich Fe")
    _ = send_on("colleague", "RESUME {token}")
    (_, protected) = simulate(
      only: [],
      () => tasks.all(
        () => send("PROPOSE step=50 dwell=20ms"),
        () => send_on("colleague", "PROTECT x=0 y=0 width=400 height=300 limit=10ms"),
      ),
    )
    expect protected == "OK"
    expect send("APPROVE 1").starts_with("ERR")
    expect last_line(send("STATUS")) == "OK left=1m0s state=ready"
  })
}

test "a proposal isn't offered if a zone was saved while it was being planned" {
  with_sample(token => {
    _ = send("WANT rich Fe")
    _ = send_on("colleague", "RESUME {token}")
    set_disk_fault(:slow(2s))
    _ = write_bytes("colleague", "PROTECT x=0 y=0 width=400 height=300 limit=10ms\n", 1s)
    expect send("PROPOSE step=50 dwell=20ms")
      == "ERR busy the session changed while this was being planned"
  })
}

// Runs `scenario` on two rich cells. The cell between them is skipped, so each needs its own scan.
fn with_two_grains(scenario: fn()) {
  with_survey("900 10 900", _ => {
    expect send_region("middle x=100 width=100 skip=yes") == "OK"
    want_copper()
    scenario()
  })
}

const middle_quote = "QUOTE x=100 y=0 columns=1 rows=1 step=50 dwell=10ms"

test "a quote replaces all of a proposal's offers" {
  with_two_grains(() => {
    expect offer_lines(propose(50)).map(id_of) == [1, 2]
    expect offer_lines(send(middle_quote)).map(id_of) == [3]
    expect offer_lines(send("STATUS")).map(id_of) == [3]
    expect send("APPROVE 1") == "ERR offer scan 1 isn't on offer"
    expect send("APPROVE 3") == "OK left=59m58.49s state=scanning scan=3 next=0"
  })
}

test "a proposal replaces a quoted offer" {
  with_two_grains(() => {
    expect offer_lines(send(middle_quote)).map(id_of) == [1]
    expect offer_lines(propose(50)).map(id_of) == [2, 3]
    expect send("APPROVE 1") == "ERR offer scan 1 isn't on offer"
  })
}

test "a refused request leaves the offers, and a proposal with no scans withdraws them" {
  with_survey("900", _ => {
    want_copper()
    offers = offer_lines(propose(50)).map(line => Text(line))
    expect offers == ["OFFER 1 x=0 y=0 columns=2 rows=2 step=50 dwell=10ms time=2.04s"]
    expect propose(25) == "ERR bad step must be one of the session's steps"
    expect send(pixel_quote.replace("10ms", "91ms")).starts_with("ERR exposure ")
    expect status_lines("OFFER") == offers

    expect propose(50, "time=1s") == lacking("time")
    expect send("APPROVE 1") == "ERR offer scan 1 isn't on offer"
    expect propose(50).starts_with("OFFER 2 ")
  })
}

test "a survey's exposed rows use up the session's pixels, even those with no readings" {
  with_server(() => {
    _ = open_session(opening(2_000, 1_000))
    _ = send("ROW 0 0 900{" 10".repeat(1_999)}")
    exposed = each(1_000, 999)
    _ = send("ABORT 0 exposed={exposed}")
    want_copper()
    if exposed == 1_000 {
      expect propose(50) == lacking("quota")
      expect send(pixel_quote) == "ERR quota too many pixels"
    } else {
      expect offered(propose(50)) == ["x=0 y=0 columns=2 rows=4 time=3.08s"]
    }
  })
}

test "the weights decide which element comes first" {
  with_sample(_ => {
    copper = each(99, 100)
    _ = send("WANT rich Fe threshold=900 weight={199 - copper}")
    _ = send("WANT rich Cu threshold=400 weight={copper}")
    place = if copper == 100 { "x=0 y=200" } else { "x=100 y=100" }
    expect send("PROPOSE step=10 dwell=50ms").starts_with("OFFER 1 {place} columns=10 rows=10 ")
  })
}

test "when a thin scan rules out a rich cell, the reply says that a finer step is needed" {
  with_survey("10 900 10", _ => {
    want_copper()
    run_offer(
      send("QUOTE x=100 y=40 columns=10 rows=2 step=10 dwell=10ms").lines()[0],
      (_, _) => "900",
    )
    expect propose(50) == lacking("step")

    reply = propose(10)
    expect offered(reply)
      == ["x=100 y=0 columns=10 rows=4 time=3.4s", "x=100 y=60 columns=10 rows=4 time=3.4s"]
    for offer in reply.lines()[..2] { run_offer(offer, (_, _) => "900") }
    expect propose(50) == lacking("patches")
  })
}

// ## Rich ground in a poorer host

const gold = "500,900"

// Runs `scenario` on a square survey, with a weighty goal for gold and a light one for its iron
// host.
fn with_gold_in_iron(time: Str, side: Int, cell_at: fn(Int, Int) -> Text, scenario: fn()) {
  with_survey(grid(side, side, cell_at), "elements=Fe,Au steps=100,10 time={time}", _ => {
    expect send("WANT rich Au weight=100 threshold=100") == "OK threshold=100"
    expect send("WANT rich Fe weight=1 threshold=500") == "OK threshold=500"
    scenario()
  })
}

fn gold_in_corners(column: Int, row: Int) -> Text {
  if column == row and row is 0 | 9 { gold } else { "500,0" }
}

test "when time is short, a light goal doesn't push out a weighty one's grains" {
  (time, option) = each(("20s", ""), ("2m30s", ""), ("1h", "time=20s"), ("2m31s", "time=14s"))
  with_gold_in_iron(time, 10, gold_in_corners, () => {
    expect whole_cells(passes_in(propose(10, option)), gold, gold_in_corners) == 2
  })
}

test "with time for it all, grains are scanned along with their host" {
  with_gold_in_iron(each("1h", "2m31s"), 10, gold_in_corners, () => {
    expect offered(propose(10)) == ["x=0 y=0 columns=100 rows=100 time=2m31s"]
  })
}

fn twenty_grains(column: Int, row: Int) -> Text {
  if column % 20 == 10 and row % 25 == 12 { gold } else { "500,0" }
}

test "every weighty grain is scanned, and the rest of the time goes to its host" {
  set_time_limit(120s)
  with_gold_in_iron(each("5m", "30m", "1h"), 100, twenty_grains, () => {
    (passes, last_reply) = play_out(twenty_grains)
    expect whole_cells(passes, gold, twenty_grains) == 20
    expect last_reply == lacking("time")
  })
}

fn gold_above_specks(column: Int, row: Int) -> Text {
  if row < 25 {
    return if (column, row) == (50, 10) { gold } else { "500,0" }
  }

  if column % 10 == 5 and 40 <= row <= 88 and row % 8 == 0 { "500000,0" } else { "0,0" }
}

test "a grain inside its host comes before lesser specks that stand alone" {
  with_gold_in_iron("2m", 100, gold_above_specks, () => {
    expect whole_cells(passes_in(propose(10)), gold, gold_above_specks) == 1
  })
}
