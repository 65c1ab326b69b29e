// What the scenes in this folder share: a visitor's side of the dialogue.
import time
import server/scenarios { write_bytes }
import ../main { with_server }
import ../model { Pass }

// Sends a request on the named connection, which stays open. Returns the reply, which is empty if
// there wasn't one.
pub fn send_on(connection: Str, request: Str) -> Text {
  write_bytes(connection, "{request}\n", 10s).bytes().utf8_lossy().trim_end()
}

pub fn send(request: Str) -> Text { send_on("visitor", request) }

pub fn last_line(reply: Str) -> Text { reply.lines().last() else "" }

pub fn status_lines(tag: Str) -> List<Text> {
  send("STATUS").lines().filter(line => line.starts_with("{tag} ")).map(line => Text(line))
}

// ## Sending a survey

// Returns the token.
pub fn open_session(request: Str = open_request) -> Text {
  reply = send(request)
  expect reply.ends_with(" state=scanning scan=0 next=0")
  reply.trim_prefix("OK token=").cut(' ').0
}

// Reports the whole of the running scan, whose rows are the lines of `readings`. Each reply has to
// give this much time as left.
pub fn report(id: Int, readings: Str, left: Duration) {
  rows = readings.lines()
  for at, row in rows {
    state = if at + 1 < rows.size { "scanning scan={id} next={at + 1}" } else { "ready" }
    expect send("ROW {id} {at} {row}") == "OK left={time.format_duration(left)} state={state}"
  }
}

// Readings with a line for each row, given the pixel in each column and row.
pub fn grid(columns: Int, rows: Int, pixel_at: fn(Int, Int) -> Text) -> Text {
  List
    .filled_by(rows, row => List.filled_by(columns, column => pixel_at(column, row)).join(" "))
    .join("\n")
}

const usual_fields =
  "elements=Cu steps=100,50,10 dwell=10ms limit=100ms time=1h setup=1s turnaround=500ms"

// An OPEN with the usual fields, except those that `changes` gives.
pub fn opening(columns: Int, rows: Int, changes: Str = "") -> Text {
  kept = usual_fields.words().filter(word => model.field(changes, word.cut('=').0) is none)
  "OPEN columns={columns} rows={rows} {kept.join(" ")} {changes}"
}

// Runs `scenario` in a session whose survey has a row for each line, and passes it the token.
pub fn with_survey(survey: Str, changes: Str = "", scenario: fn(Text)) {
  rows = survey.lines()
  request = opening(rows[0].words().count(), rows.size, changes)
  with_server(() => {
    token = open_session(request)
    report(0, survey, left: model.micros(request, "time") * 1us)
    scenario(token)
  })
}

// ## The sample that most tests use

// It's 400 by 300 micrometers.
pub const open_request =
  "OPEN elements=Fe,Cu columns=4 rows=3 steps=100,50,10 dwell=10ms limit=100ms"
    + " time=1m setup=2s turnaround=500ms"

// Two cells are rich in iron, one is rich in copper, and one wasn't measured.
const sample_survey = """
  10,5 10,5 10,5 10,5
  10,5 900,5 800,5 10,5
  10,400 10,5 10,5 -
  """

pub fn report_sample() { report(0, sample_survey, left: 1m) }

// Runs `scenario` in a session that has that survey, and passes it the token.
pub fn with_sample(scenario: fn(Text)) {
  with_server(() => {
    token = open_session()
    report_sample()
    scenario(token)
  })
}

// This takes 2s + 2 * (4 * 50ms + 500ms), which is 3.4s.
pub const quote_request = "QUOTE x=100 y=100 columns=4 rows=2 step=50 dwell=50ms"

// This takes 1.51s where the setup is 1s.
pub const pixel_quote = "QUOTE x=0 y=0 columns=1 rows=1 step=50 dwell=10ms"

// ## Goals and regions

pub fn want_copper() {
  expect send("WANT rich Cu threshold=100") == "OK threshold=100"
}

// Names a region of a survey that has one row.
pub fn send_region(fields: Str) -> Text { send("REGION {fields} y=0 height=100") }

// ## Proposals

pub fn propose(step: Int, options: Str = "") -> Text {
  send("PROPOSE step={step} dwell=10ms {options}")
}

// The reply to a proposal that has no scans.
pub fn lacking(reason: Str) -> Text { "OK offers=0 time=0s lacking={reason}" }

pub fn offer_lines(reply: Str) -> List<Str> {
  reply.lines().filter(line => line.starts_with("OFFER"))
}

// Each offer's rectangle and time.
pub fn offered(reply: Str) -> List<Text> {
  offer_lines(reply).map(line => {
    words = line.words().list()
    "{words[2..6].join(" ")} {words[8]}"
  })
}

pub fn passes_in(reply: Str) -> List<Pass> { offer_lines(reply).map(Pass.of_offer) }

pub fn id_of(offer: Str) -> Int {
  offer.words().get(1)?.to_int() else panic("an offer has a number")
}

// Approves an offer and reports its rows, given the pixel at each x and y.
pub fn run_offer(offer: Str, pixel_at: fn(Int, Int) -> Text) {
  pass = Pass.of_offer(offer)
  approved = send("APPROVE {id_of(offer)}")
  expect approved.starts_with("OK")
  readings = grid(pass.columns, pass.rows, (column, row) => {
    pixel_at(pass.x + column * pass.step, pass.y + row * pass.step)
  })

  report(id_of(offer), readings, left: model.micros(approved, "left") * 1us)
}

// ## Playing proposals out

// Runs every offer at step 10, with its cell's reading in each pixel, until nothing is offered.
// Returns the scans, and the last reply.
pub fn play_out(cell_at: fn(Int, Int) -> Text, options: Str = "") -> (List<Pass>, Text) {
  var passes = List<Pass>()
  loop {
    reply = propose(10, options)
    if not reply.starts_with("OFFER") { return (passes, reply) }
    for offer in offer_lines(reply) { run_offer(offer, (x, y) => cell_at(x / 100, y / 100)) }
    passes.append(passes_in(reply))
  }
}

// How many of the survey's cells the passes hold the whole of, among those that read `grain`.
pub fn whole_cells(passes: [Pass], grain: Str, cell_at: fn(Int, Int) -> Text) -> Int {
  var spots = Map<(Int, Int), Int>()
  for pass in passes {
    for y in pass.y..pass.y + pass.rows * pass.step by pass.step {
      for x in pass.x..pass.x + pass.columns * pass.step by pass.step {
        spots.get_or_insert((x / 100, y / 100), 0) += pass.step * pass.step
      }
    }
  }

  spots.count((cell, count) => count == 100 * 100 and cell_at(cell.0, cell.1) == grain)
}
