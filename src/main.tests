// Runs the real main on a simulated network, disk and clock, for the tests here and in scenes/.
import tasks
import server/scenarios { close, power_loss, set_disk_fault, start, wait, write_bytes }
import server/slots
import ./model { Mineral, Model, Pass }
import ./scenes/client {
  id_of, lacking, last_line, offer_lines, open_request, open_session, passes_in, propose,
  quote_request, report_sample, send, send_on, with_sample,
}

with scenarios

pub fn with_server(scenario: fn()) {
  scenarios.run(main, settings: ["--listen", "127.0.0.1:8090"], scenario)
}

// ## A busy server

// Keeps this address's turns at maps taken for the next minute and more, by readers who stall.
fn stall_the_maps() {
  wide = open_request.replace("columns=4 rows=3", "columns=4096 rows=1")
  token = send_on("owner", wide).trim_prefix("OK token=").cut(' ').0
  expect send_on("owner", "ROW 0 0{" 1,1".repeat(4_096)}").starts_with("OK")
  for reader in 0..4 {
    if reader == 2 { wait(30s, jumps: 1) }
    _ = send_on("reader-{reader}", "RESUME {token}")
    _ = write_bytes("reader-{reader}", "MAP Fe\n", 0s)
  }
}

fn send_patiently(request: Str) -> Text {
  write_bytes("visitor", "{request}\n", 2m).bytes().utf8_lossy().trim_end()
}

test "a FINISH whose map can't be sent doesn't say that it was refused" {
  with_sample(_ => {
    stall_the_maps()
    reply = send_patiently("FINISH")
    expect last_line(send("STATUS")) == "OK left=1m0s state=finished"
    expect reply == "ERR unsure the session is finished, but ask for its MAP again"
  })
}

test "a reply isn't held back while the next request waits its turn" {
  with_sample(_ => {
    _ = send(quote_request)
    stall_the_maps()
    expect send("APPROVE 1\nMAP") == "OK left=56.6s state=scanning scan=1 next=0"
  })
}

// Work takes no time in a scene, so this stands in for other visitors' large proposals.
fn hold_the_studies() {
  _ = tasks.sleep(10s)
  _ = tasks.map_index(2, _ => slots.run_when_free("studies", () => 2, 1s, () => tasks.sleep(55s)))
}

// This can't call main, which would get turns of its own.
fn main_with_studies() -> u8 {
  options = cli.read<Options>("xray") catch _ { return 2 }
  with saved_state.Store = database.open_in("data", saved_state.Options {}) {
    database.upkeep().run(() => {
      _ = tasks.all(() => run_listener(options.listen), hold_the_studies)
    })
  } catch _ {
    return 1
  }

  0
}

// Runs `scenario` with a goal set, just before the turns are taken, and passes it the shift's end.
fn with_shift(length: Duration, scenario: fn(Moment)) {
  scenarios.run(main_with_studies, settings: ["--listen", "127.0.0.1:8090"], () => {
    end = Clock.now() + length
    _ = open_session("{open_request} until={end}")
    report_sample()
    _ = send("WANT rich Fe")
    scenario(end)
  })
}

test "a proposal that waited for its turn still stops a minute short of the shift's end" {
  with_shift(2m, _ => {
    expect send("PROPOSE step=50 dwell=20ms").starts_with("OFFER 1 ")
    wait(10s, jumps: 1)
    expect send_patiently("PROPOSE step=50 dwell=20ms") == lacking("time")
  })
}

test "however long a proposal waits, it arrives with a minute to spare" {
  with_shift(each(135s, 145s, 5m), end => {
    _ = tasks.sleep(each(1s, 15s, 40s, 70s))
    reply = send_patiently("PROPOSE step=10 dwell=90ms")
    arrived = Clock.now() - 100ms  // A scene listens this long for more.
    expect reply.starts_with("OFFER")
    expect arrived + model.micros(last_line(reply), "time") * 1us + 1m <= end
  })
}

// ## Drawn visits

// Beside a gap, a high reading would make a boundary if the gap were taken for a zero.
table Drawn | readings: List<Int> {
  gap       | []
  zeros     | [0, 0]
  iron      | [500, 0]
  copper    | [99, 100]
  both      | [500, 199]
}

type Small = Int where 0 <= it < 12
type Level = Int where 0 <= it <= 2
type Brief = Int where 1 <= it <= 4
type Allowance = Int where 0 <= it <= 150

// How a scan goes. Its pixels repeat, and an abort comes after so many rows with readings and so
// many more without.
data Outcome { pixels: [Drawn; 7], abort: (Level, Level)? }

type Name = a | b

// A rectangle of the survey's cells, which is cut off at the sample's edge.
data Cells { column: Level, is_low: Bool, columns: Brief, is_tall: Bool }

fn Cells.pass(self) -> Pass {
  Pass {
    ..model.survey,
    x: @column * model.survey.step,
    y: Int(@is_low) * model.survey.step,
    columns: min(@columns, model.survey.columns - @column),
    rows: if @is_tall and not @is_low { 2 } else { 1 },
  }
}

fn region_request(name: Str, cells: Pass, is_skipped: Bool) -> Text {
  "REGION {name} x={cells.x} y={cells.y} width={cells.columns * cells.step}"
    + " height={cells.rows * cells.step}{if is_skipped { " skip=yes" } else { "" }}"
}

type Action =
  | quote(x: Small, y: Small, columns: Brief, rows: Brief, level: Level, dwell: Brief, Outcome)
  | propose(level: Level, dwell: Brief, Outcome)
  | widen(level: Level, dwell: Brief, margin: Small, time: Allowance?, Outcome)
  | want(is_edge: Bool, is_copper: Bool, region: Name?, Mineral)
  | region(Name, Cells, is_skipped: Bool)
  | forget(Name)
  | protect(x: Small, y: Small, limit: Small)
  | lose_power

type Actions = List<Action> where it.size <= 10

// Plays a session on the server and on the model, and compares them.
type Visitor { token: Text, model: Model = Model {} }

fn Visitor.new(survey: Outcome) -> Visitor {
  var visitor = Visitor { token: open_session(model.open_request) }
  _ = visitor.report(0, model.survey, survey)
  visitor.act(:want(is_edge: true, is_copper: false, region: none, :anything))
  visitor
}

// Returns the part of the scan that was exposed.
fn Visitor.report(edit self, id: Int, pass: Pass, outcome: Outcome) -> Pass {
  reported = min(outcome.abort?.0 else pass.rows, pass.rows)
  for row in 0..reported {
    var request = "ROW {id} {row}"
    for column in 0..pass.columns {
      readings = outcome.pixels[(row * pass.columns + column) % outcome.pixels.size].readings
      request.add(if readings.is_empty() { " -" } else { " {readings[0]},{readings[1]}" })
      if not readings.is_empty() { @model.measure(pass, column, row, readings) }
    }

    expect send(request).starts_with("OK")
  }

  exposed = Pass { ..pass, rows: min(reported + (outcome.abort?.1 else 0), pass.rows) }
  if reported < pass.rows {
    expect send("ABORT {id} exposed={exposed.rows}").starts_with("OK")
  }

  @model.expose(exposed)
  exposed
}

fn Visitor.run(edit self, offer: Str, outcome: Outcome) {
  id = id_of(offer)
  expect send("APPROVE {id}").starts_with("OK")
  exposed = @report(id, Pass.of_offer(offer), outcome)
  @model.time_left -= exposed.time()
  expect send("APPROVE {id}") == "ERR offer scan {id} isn't on offer"
}

fn Visitor.quote(edit self, pass: Pass, outcome: Outcome) {
  reply = send(
    "QUOTE x={pass.x} y={pass.y} columns={pass.columns} rows={pass.rows} step={pass.step}"
      + " dwell={pass.dwell}us"
  )
  if pass.time() > @model.time_left {
    expect reply.starts_with("ERR time")
  } else if not @model.has_room_for(pass) {
    expect reply.starts_with("ERR exposure")
  } else {
    expect Pass.of_offer(reply.lines()[0]) == pass
    @run(reply.lines()[0], outcome)
  }
}

// Checks a proposal, and runs its first two scans.
fn Visitor.propose(edit self, step: Int, dwell: Int, outcome: Outcome) {
  reply = send("PROPOSE step={step} dwell={dwell}us")
  offers = offer_lines(reply)
  passes = offers.map(Pass.of_offer)
  wanted = @model.wanted_pixels(step, dwell)
  possible = wanted.filter(pixel => @model.has_room_for(pixel))
  for pass in passes {
    expect pass.step == step and pass.dwell == dwell
    expect possible.any(pixel => pass.has(pixel.x, pixel.y))
    expect @model.has_room_for(pass) and not @model.crosses_settled_ground(pass)
    expect not @model.crosses_skipped_ground(pass)
  }

  expect model.all_spots().all(((x, y)) => passes.count(pass => pass.has(x, y)) <= 1)
  expect passes.sum(pass => pass.time()) <= @model.time_left

  // With time for a scan of each pixel, none that's wanted is left out.
  if possible.sum(pixel => pixel.time()) <= @model.time_left and passes.size < 20 {
    expect possible.all(pixel => passes.any(pass => pass.has(pixel.x, pixel.y)))
  }

  if passes.is_empty() {
    reason = if not @model.has_ground_to_refine(step) {
      "patches"
    } else if wanted.is_empty() {
      "step"
    } else if possible.is_empty() {
      "exposure"
    } else {
      "time"
    }

    expect reply == lacking(reason)
  }

  for offer in offers.first_items(2) { @run(offer, outcome) }
}

// Checks a proposal with a margin against the one without, and runs its first two scans.
fn Visitor.widen(edit self, step: Int, dwell: Int, margin: Int, time: Int?, outcome: Outcome) {
  request = "PROPOSE step={step} dwell={dwell}us {time.map(micros => "time={micros}us") else ""}"
  plain_reply = send(request)
  plain = passes_in(plain_reply)
  reply = send("{request} margin={margin}")
  if plain.is_empty() { expect reply == plain_reply }

  offers = offer_lines(reply)
  passes = offers.map(Pass.of_offer)
  time_allowed = min(@model.time_left, time else @model.time_left)
  expect passes.size == plain.size
  @model.check_margins(passes, plain, margin, time_allowed)
  expect model.micros(last_line(reply), "time") == passes.sum(pass => pass.time())
  for offer in offers.first_items(2) { @run(offer, outcome) }
}

fn Visitor.want(edit self, goal: model.Goal) {
  region = if goal.region is some(name) { "in={name}" } else { "" }
  reply = send(
    "WANT {goal.kind} {model.elements[goal.element]} threshold={model.threshold} {region}"
      + " {goal.mineral.option}"
  )
  if goal.region is some(name) and not @model.regions.has(name) {
    expect reply.starts_with("ERR bad")
  } else {
    expect reply == "OK threshold={model.threshold}"
    @model.goals.push_unique(goal)
  }
}

fn Visitor.forget(edit self, name: Str) {
  reply = send("FORGET {name}")
  if @model.goals.any(goal => goal.region == name) {
    expect reply.starts_with("ERR state")
  } else if @model.regions.swap_remove(name) is none {
    expect reply.starts_with("ERR bad")
  } else {
    expect reply == "OK"
  }
}

fn Visitor.act(edit self, action: Action) {
  match action {
    :quote(x, y, columns, rows, level, dwell, outcome) => {
      step = model.steps[level]
      (left, top) = (x / step * step, y % model.height / step * step)
      pass = Pass {
        x: left,
        y: top,
        columns: min(columns, (model.width - left) / step),
        rows: min(rows, (model.height - top) / step),
        step,
        dwell,
      }

      @quote(pass, outcome)
    }
    :propose(level, dwell, outcome) => @propose(model.steps[level], dwell, outcome)
    :widen(level, dwell, margin, time, outcome) => {
      @widen(model.steps[level], dwell, margin, time, outcome)
    }
    :want(is_edge, is_copper, region, mineral) => {
      kind = if is_edge { "edge" } else { "rich" }
      @want(model.Goal {
        kind,
        element: Int(is_copper),
        region: region.map(each => Text(each.name)),
        mineral,
      })
    }
    :region(name, cells, is_skipped) => {
      expect send(region_request(name.name, cells.pass(), is_skipped)) == "OK"
      @model.regions[name.name] = model.Region { cells: cells.pass(), is_skipped }
    }
    :forget(name) => @forget(name.name)
    :protect(x, y, limit) => {
      expect send("PROTECT x={x} y={y % model.height} width=1 height=1 limit={limit}us") == "OK"
      @model.protect(x, y % model.height, limit)
    }
    :lose_power => {
      power_loss()
      close("visitor")
      start([])
      expect send("RESUME {@token}").starts_with("OK")
    }
  }
}

fn Visitor.check(self) {
  expect model.micros(last_line(send("STATUS")), "left") == @model.time_left
  @model.check_map(send("MAP"), none)
  for at, element in model.elements { @model.check_map(send("MAP {element}"), at) }
}

test "through gaps, aborts and power cuts, the maps and proposals agree with a plain model" (
  survey: Outcome,
  actions: Actions,
) {
  set_time_limit(120s)
  with_server(() => {
    var visitor = Visitor(survey)
    for action in actions {
      visitor.act(action)
      visitor.check()
    }

    for level in 1..=2 { visitor.act(:propose(level, dwell: 1, survey)) }
    visitor.check()
    visitor.model.check_map(send("FINISH"), none)
  })
}

// ## Drawn aims

// A goal in a region, with another region skipped.
data Aimed { is_edge: Bool, is_copper: Bool, mineral: Mineral, region: Cells, skipped: Cells? }

// The visits above always have a goal for the whole sample, which can hide what an aimed one finds.
test "with only an aimed goal, each round's proposal agrees with the model" (
  aimed: Aimed,
  survey: [Drawn; 7],
  rounds: [(Level, Outcome); 3],
) {
  set_time_limit(120s)
  with_server(() => {
    var visitor = Visitor { token: open_session(model.open_request) }
    _ = visitor.report(0, model.survey, Outcome { pixels: survey, abort: none })
    visitor.act(:region(:a, aimed.region, is_skipped: false))
    if aimed.skipped is some(cells) { visitor.act(:region(:b, cells, is_skipped: true)) }
    visitor.act(:want(aimed.is_edge, aimed.is_copper, region: :a, aimed.mineral))
    for (level, outcome) in rounds { visitor.act(:propose(level, dwell: 1, outcome)) }
  })
}

// A goal in a small region leaves its margins the most ground to run into.
test "round after round, margins agree with the model" (
  region: Cells,
  skipped: Cells?,
  fragile: (Small, Small, Small),
  survey: [Drawn; 7],
  rounds: [(Level, Brief, Small, Allowance?, Outcome); 3],
) {
  set_time_limit(120s)
  with_server(() => {
    var visitor = Visitor { token: open_session(model.open_request) }
    _ = visitor.report(0, model.survey, Outcome { pixels: survey, abort: none })
    visitor.act(:region(:a, region, is_skipped: false))
    if skipped is some(cells) { visitor.act(:region(:b, cells, is_skipped: true)) }
    visitor.act(:protect(fragile.0, fragile.1, fragile.2))
    visitor.act(:want(is_edge: false, is_copper: false, region: :a, :anything))
    for (level, dwell, margin, time, outcome) in rounds {
      visitor.act(:widen(level, dwell, margin, time, outcome))
    }

    visitor.check()
  })
}

// ## Other visitors

// Both visitors use the same scan and row numbers, so only the token tells their data apart.
table Line   | request: Str {
  first_row  | "ROW 1 0 1,1 - 3,3 MARK,4"
  second_row | "ROW 1 1 MARK,1 2,2 - -"
  quote      | "QUOTE x=100 y=100 columns=4 rows=2 step=50 dwell=50ms"
  approve    | "APPROVE 1"
  again      | "APPROVE 2"
  abort      | "ABORT 1 exposed=1"
  protect    | "PROTECT x=100 y=100 width=1 height=1 limit=20ms"
  skip       | "REGION a x=100 y=100 width=100 height=100 skip=yes"
  forget     | "FORGET a"
  want       | "WANT edge Cu threshold=400"
  default    | "WANT edge Cu"
  propose    | "PROPOSE step=50 dwell=20ms"
  status     | "STATUS"
  map        | "MAP Fe"
  guess      | "RESUME 00000000000000000000000000000000"
  finish     | "FINISH"
  discard    | "DISCARD"
}

type Turns = List<(Line, Line)> where it.size <= 12

// Opens a session whose readings are told by `mark`, and leaves scan 1 on offer.
fn begin_visit(connection: Str, mark: Int) -> List<Text> {
  expect send_on(connection, open_request).starts_with("OK token=")
  rows = List.filled_by(3, row => "ROW 0 {row} 10,5 {mark},{mark} {mark + row},5 -")
  (rows + ["WANT rich Fe", "PROPOSE step=50 dwell=20ms"]).map(line => send_on(connection, line))
}

fn take_turn(connection: Str, line: Line, mark: Int) -> Text {
  send_on(connection, line.request.replace("MARK", "{mark}"))
}

// Plays Ann's side of the turns, and with `has_company`, Bo's at the same time. Returns all that
// Ann and a stranger are told.
fn told_to_ann(turns: Turns, has_company: Bool) -> List<Text> {
  if has_company { _ = begin_visit("bo", 7_000) }
  var told = begin_visit("ann", 900)
  for (anns, bos) in turns {
    (reply, _) = tasks.all(
      () => take_turn("ann", anns, 900),
      () => if has_company { take_turn("bo", bos, 7_000) } else { "" },
    )
    told.append([reply, take_turn("stranger", bos, 1)])
  }

  told + [send_on("ann", "STATUS"), send_on("ann", "MAP Cu")]
}

test "no reply depends on what another visitor does" (turns: Turns) {
  set_time_limit(120s)
  with_server(() => {
    alone = told_to_ann(turns, has_company: false)
    expect alone[4].starts_with("OFFER 1 ")

    // Her first session is still there, so it mustn't show either.
    expect told_to_ann(turns, has_company: true) == alone
  })
}

// ## Lost replies

test "whichever change lost its reply, the next RESUME or STATUS tells how it ended" {
  with_sample(token => {
    _ = send("WANT rich Fe")
    _ = send(quote_request)
    _ = send(each("STATUS", "APPROVE 1", "FINISH"))
    _ = send_on("colleague", "RESUME {token}")
    set_disk_fault(:slow(2s), optional: true)  // Some of the requests save nothing.
    request = each(Line.all).request.replace("MARK", "1")
    _ = write_bytes("visitor", "{request}\n", 100ms)
    close("visitor")

    question = each("RESUME {token}", "STATUS")
    told = send_on("colleague", question)
    _ = tasks.sleep(10s)
    expect told != "" and send_on("colleague", question) == told
  })
}
