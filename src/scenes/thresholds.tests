// The threshold that a goal gets if the caller gives none.
import server/scenarios { set_disk_fault, write_bytes }
import ./client {
  grid, lacking, offered, propose, send, send_on, send_region, status_lines, want_copper,
  with_survey,
}

with scenarios

fn too_noisy(strongest: Int) -> Text {
  "ERR threshold nothing stands out from the noise, so give threshold= yourself."
    + " The survey's strongest signal is {strongest}"
}

const no_signal = "ERR threshold the survey has no signal, so give threshold= yourself"

test "a survey of noise gets no default threshold, and its goals and offers stay" {
  with_survey("40 46 38 44 41 52 43", _ => {
    expect send("WANT rich Cu threshold=50") == "OK threshold=50"
    expect propose(50).starts_with("OFFER 1 ")
    status = send("STATUS")
    expect status.starts_with("GOAL rich Cu weight=1 threshold=50\nSCAN 0 ")

    expect send("WANT rich Cu") == too_noisy(52)
    expect send("WANT edge Cu") == too_noisy(11)
    expect send("STATUS") == status
    expect send("WANT rich Cu weight=0") == "OK"
    expect send("STATUS").starts_with("SCAN 0 ")
  })
}

test "a default threshold is five times the noise, and a signal has to reach it" {
  (survey, reply) = each(
    ("10 11 10 11 10 11 15", "OK threshold=15"),
    ("10 11 10 11 10 11 14", too_noisy(14)),
    ("900 900 900 10 900 900 900", too_noisy(900)),
    ("0 1000000000 0", too_noisy(1_000_000_000)),
    ("0 0", too_noisy(0)),
    ("- -", Text(no_signal)),
  )
  with_survey(survey, _ => { expect send("WANT rich Cu") == reply })
}

test "readings with no measured neighbor give no signal for a boundary" {
  with_survey("10 - 900", _ => { expect send("WANT edge Cu") == no_signal })
}

test "a goal with its own threshold or no weight isn't refused, whatever the survey" {
  with_survey(each("- -", "0 1000000000 0"), _ => {
    kind = each("rich", "edge")
    expect send("WANT {kind} Cu threshold=1000000001") == "OK threshold=1000000001"
    expect send("WANT {kind} Cu weight=0") == "OK"
    expect send("STATUS").starts_with("SCAN 0 ")
    expect send("WANT {kind} Zn weight=0") == "ERR bad there's no such element"
  })
}

// ## Regions and conditions

const slice_in_resin = "1,0 1,0 1,0 1,0 150,0 152,0 150,0 152,0 900,0"

test "skipped ground has no part in a default threshold, but a saved goal keeps its own" {
  with_survey(slice_in_resin, "elements=Cu,S", _ => {
    expect send("WANT rich Cu") == "OK threshold=11"
    _ = send_region("resin x=0 width=400 skip=yes")
    expect status_lines("GOAL") == ["GOAL rich Cu weight=1 threshold=11"]
    expect send("WANT rich Cu") == "OK threshold=160"
    _ = send_region("resin x=0 width=900 skip=yes")
    expect send("WANT {each("rich", "edge")} Cu") == no_signal
  })
}

test "a goal in a region takes its threshold and its patches from there" {
  with_survey(slice_in_resin, "elements=Cu,S", _ => {
    _ = send_region("slice x=400 width=500")
    expect send("WANT rich Cu in=slice") == "OK threshold=160"
    expect offered(propose(50)) == ["x=800 y=0 columns=2 rows=2 time=2.04s"]
    expect send("WANT rich Cu") == "OK threshold=11"
    both: List<Text> = [
      "GOAL rich Cu weight=1 threshold=160 in=slice",
      "GOAL rich Cu weight=1 threshold=11",
    ]
    expect status_lines("GOAL") == both

    _ = send_region("resin x=0 width=400 skip=yes")
    expect status_lines("GOAL") == both
    expect send("WANT rich Cu") == "OK threshold=160"
  })
}

test "a pixel that's measured again goes by its later readings, but not for a default" {
  with_survey("10,0 11,0 10,0 11,0 10,0 900,900", "elements=Cu,S", _ => {
    _ = send("QUOTE x=500 y=0 columns=1 rows=1 step=100 dwell=10ms")
    _ = send("APPROVE 1")
    _ = send("ROW 1 0 900,0")
    expect send("WANT rich Cu where=S>=100") == "OK threshold=15"
    expect propose(50) == lacking("patches")
    expect send("WANT rich Cu where=S<100") == too_noisy(11)
    _ = send("WANT rich Cu threshold=100 where=S<100")
    expect offered(propose(50)) == ["x=500 y=0 columns=2 rows=2 time=2.04s"]
  })
}

test "a default comes from all of the ground, and a pixel that meets the conditions has to reach it" {
  with_survey("10,0 11,0 10,0 11,0 10,0 11,0 900,900", "elements=Cu,S", _ => {
    expect send("WANT rich Cu where=S>=100") == "OK threshold=15"
    expect send("WANT rich Cu where=S<100") == too_noisy(11)
    expect send("WANT rich Cu where=S>=901") == no_signal
    expect send("WANT edge Cu where={each("S<100", "S>=100")}") == "OK threshold=5"
    expect send("WANT edge Cu where=Cu<11") == too_noisy(1)
  })
}

test "a proposal or a default isn't saved if ground was skipped while it was being worked out" {
  with_survey(slice_in_resin, "elements=Cu,S", token => {
    want_copper()
    _ = send_on("colleague", "RESUME {token}")
    set_disk_fault(:slow(2s))
    _ = write_bytes("colleague", "REGION resin x=0 y=0 width=400 height=100 skip=yes\n", 1s)
    changed = "ERR busy the session changed while this was being planned"
    (request, reply) = each(
      ("PROPOSE step=50 dwell=10ms", changed),
      ("WANT rich Cu", changed),
      ("WANT rich Cu threshold=7", "OK threshold=7"),
    )
    expect send(request) == reply
  })
}

// ## Drawn surveys

// Most of these are close together, so that a signal is often just above or below the threshold.
table Cell | reading: Int? {
  lost     | none
  low      | 10
  lowish   | 11
  near     | 14
  at       | 15
  over     | 16
  strong   | 20
  highest  | 1_000_000_000
}

// Three rows of four cells. The drawn readings are of copper, and iron reads 1 or 0.
fn drawn_survey(cells: [Cell], has_iron: [Bool]) -> Text {
  grid(4, 3, (column, row) => {
    at = row * 4 + column
    if cells[at].reading is some(reading) { "{Int(has_iron[at])},{reading}" } else { "-" }
  })
}

// The reply that README.md gives for such a survey. `meets` tells which of
// them meet the goal's conditions.
fn default_reply(is_edge: Bool, cells: [Cell], meets: [Bool]) -> Text {
  var jumps = List<Int>(), signals = List<Int>()
  for at, cell in cells {
    if not is_edge and meets[at] and cell.reading is some(own) { signals.push(own) }
    for other in if at % 4 == 3 { List.filled(1, at + 4) } else { [at + 1, at + 4] } {
      if cell.reading is some(own) and cells.get(other)?.reading is some(beside) {
        jumps.push((own - beside).abs())
        if is_edge and (meets[at] or meets[other]) { signals.push((own - beside).abs()) }
      }
    }
  }

  levels = cells.filter_map(cell => cell.reading).sorted()
  strongest = signals.max() else return no_signal
  noise = max(jumps.sorted().get(jumps.size / 2) else 1, 1)
  threshold = 5 * noise + if is_edge { 0 } else { levels[(levels.size - 1) / 4] }
  if strongest >= threshold { "OK threshold={threshold}" } else { too_noisy(strongest) }
}

test "on any survey, a default stands clear of the noise and is reached, or it's refused" (
  cells: [Cell; 12],
) {
  set_time_limit(120s)
  with_survey(drawn_survey(cells, [false; 12]), "elements=Fe,Cu", _ => {
    expect send("WANT rich Cu") == default_reply(is_edge: false, cells, [true; 12])
    expect send("WANT edge Cu") == default_reply(is_edge: true, cells, [true; 12])
  })
}

type Column = Int where 0 <= it <= 2
type CellNumber = Int where 0 <= it < 12

test "an aimed goal's default is as if the survey had no readings outside its ground" (
  cells: [Cell; 12],
  meets: [Bool; 12],
  first_column: Column,
  skipped: CellNumber,
) {
  set_time_limit(120s)
  with_survey(drawn_survey(cells, meets), "elements=Fe,Cu", _ => {
    _ = send("REGION a x={first_column * 100} y=0 width={400 - first_column * 100} height=300")
    _ = send("REGION b x={skipped % 4 * 100} y={skipped / 4 * 100} width=100 height=100 skip=yes")
    ground = List.filled_by(12, at => {
      if at % 4 >= first_column and at != skipped { cells[at] } else { Cell.lost }
    })

    expect send("WANT rich Cu in=a where=Fe>=1") == default_reply(is_edge: false, ground, meets)
    expect send("WANT edge Cu in=a where=Fe>=1") == default_reply(is_edge: true, ground, meets)
  })
}
