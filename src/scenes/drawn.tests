// Drawn visits, which are played on the server and on the model, and compared.
import server/scenarios { close, power_loss, start }
import ../main { with_server }
import ../model { Mineral, Model, Pass }
import ./client { id_of, lacking, last_line, offer_lines, open_session, passes_in, propose, send }

with scenarios

// Beside a gap, a high reading would make a boundary if the gap were taken for a zero.
table Drawn | readings: List<Int> {
  gap       | []
  zeros     | [0, 0]
  iron      | [500, 0]
  copper    | [99, 100]
  both      | [500, 199]
}

type Small = Int where 0 <= it < 12
type Level = Int where 0 <= it <= 2
type Brief = Int where 1 <= it <= 4
type Allowance = Int where 0 <= it <= 150

// How a scan goes. Its pixels repeat, and an abort comes after so many rows with readings and so
// many more without.
data Outcome { pixels: [Drawn; 7], abort: (Level, Level)? }

type Name = a | b

// A rectangle of the survey's cells, which is cut off at the sample's edge.
data Cells { column: Level, is_low: Bool, columns: Brief, is_tall: Bool }

fn Cells.pass(self) -> Pass {
  Pass {
    ..model.survey,
    x: @column * model.survey.step,
    y: Int(@is_low) * model.survey.step,
    columns: min(@columns, model.survey.columns - @column),
    rows: if @is_tall and not @is_low { 2 } else { 1 },
  }
}

fn region_request(name: Str, cells: Pass, is_skipped: Bool) -> Text {
  "REGION {name} x={cells.x} y={cells.y} width={cells.columns * cells.step}"
    + " height={cells.rows * cells.step}{if is_skipped { " skip=yes" } else { "" }}"
}

type Action =
  | quote(x: Small, y: Small, columns: Brief, rows: Brief, level: Level, dwell: Brief, Outcome)
  | propose(level: Level, dwell: Brief, Outcome)
  | widen(level: Level, dwell: Brief, margin: Small, time: Allowance?, Outcome)
  | want(is_edge: Bool, is_copper: Bool, region: Name?, Mineral)
  | region(Name, Cells, is_skipped: Bool)
  | forget(Name)
  | protect(x: Small, y: Small, limit: Small)
  | lose_power

type Actions = List<Action> where it.size <= 10

// Plays a session on the server and on the model, and compares them.
type Visitor { token: Text, model: Model = Model {} }

fn Visitor.new(survey: Outcome) -> Visitor {
  var visitor = Visitor { token: open_session(model.open_request) }
  _ = visitor.report(0, model.survey, survey)
  visitor.act(:want(is_edge: true, is_copper: false, region: none, :anything))
  visitor
}

// Returns the part of the scan that was exposed.
fn Visitor.report(edit self, id: Int, pass: Pass, outcome: Outcome) -> Pass {
  reported = min(outcome.abort?.0 else pass.rows, pass.rows)
  for row in 0..reported {
    var request = "ROW {id} {row}"
    for column in 0..pass.columns {
      readings = outcome.pixels[(row * pass.columns + column) % outcome.pixels.size].readings
      request.add(if readings.is_empty() { " -" } else { " {readings[0]},{readings[1]}" })
      if not readings.is_empty() { @model.measure(pass, column, row, readings) }
    }

    expect send(request).starts_with("OK")
  }

  exposed = Pass { ..pass, rows: min(reported + (outcome.abort?.1 else 0), pass.rows) }
  if reported < pass.rows {
    expect send("ABORT {id} exposed={exposed.rows}").starts_with("OK")
  }

  @model.expose(exposed)
  exposed
}

fn Visitor.run(edit self, offer: Str, outcome: Outcome) {
  id = id_of(offer)
  expect send("APPROVE {id}").starts_with("OK")
  exposed = @report(id, Pass.of_offer(offer), outcome)
  @model.time_left -= exposed.time()
  expect send("APPROVE {id}") == "ERR offer scan {id} isn't on offer"
}

fn Visitor.quote(edit self, pass: Pass, outcome: Outcome) {
  reply = send(
    "QUOTE x={pass.x} y={pass.y} columns={pass.columns} rows={pass.rows} step={pass.step}"
      + " dwell={pass.dwell}us"
  )
  if pass.time() > @model.time_left {
    expect reply.starts_with("ERR time")
  } else if not @model.has_room_for(pass) {
    expect reply.starts_with("ERR exposure")
  } else {
    expect Pass.of_offer(reply.lines()[0]) == pass
    @run(reply.lines()[0], outcome)
  }
}

// Checks a proposal, and runs its first two scans.
fn Visitor.propose(edit self, step: Int, dwell: Int, outcome: Outcome) {
  reply = send("PROPOSE step={step} dwell={dwell}us")
  offers = offer_lines(reply)
  passes = offers.map(Pass.of_offer)
  wanted = @model.wanted_pixels(step, dwell)
  possible = wanted.filter(pixel => @model.has_room_for(pixel))
  for pass in passes {
    expect pass.step == step and pass.dwell == dwell
    expect possible.any(pixel => pass.has(pixel.x, pixel.y))
    expect @model.has_room_for(pass) and not @model.crosses_settled_ground(pass)
    expect not @model.crosses_skipped_ground(pass)
  }

  expect model.all_spots().all(((x, y)) => passes.count(pass => pass.has(x, y)) <= 1)
  expect passes.sum(pass => pass.time()) <= @model.time_left

  // With time for a scan of each pixel, none that's wanted is left out.
  if possible.sum(pixel => pixel.time()) <= @model.time_left and passes.size < 20 {
    expect possible.all(pixel => passes.any(pass => pass.has(pixel.x, pixel.y)))
  }

  if passes.is_empty() {
    reason = if not @model.has_ground_to_refine(step) {
      "patches"
    } else if wanted.is_empty() {
      "step"
    } else if possible.is_empty() {
      "exposure"
    } else {
      "time"
    }

    expect reply == lacking(reason)
  }

  for offer in offers.first_items(2) { @run(offer, outcome) }
}

// Checks a proposal with a margin against the one without, and runs its first two scans.
fn Visitor.widen(edit self, step: Int, dwell: Int, margin: Int, time: Int?, outcome: Outcome) {
  request = "PROPOSE step={step} dwell={dwell}us {time.map(micros => "time={micros}us") else ""}"
  plain_reply = send(request)
  plain = passes_in(plain_reply)
  reply = send("{request} margin={margin}")
  if plain.is_empty() { expect reply == plain_reply }

  offers = offer_lines(reply)
  passes = offers.map(Pass.of_offer)
  time_allowed = min(@model.time_left, time else @model.time_left)
  expect passes.size == plain.size
  @model.check_margins(passes, plain, margin, time_allowed)
  expect model.micros(last_line(reply), "time") == passes.sum(pass => pass.time())
  for offer in offers.first_items(2) { @run(offer, outcome) }
}

fn Visitor.want(edit self, goal: model.Goal) {
  region = if goal.region is some(name) { "in={name}" } else { "" }
  reply = send(
    "WANT {goal.kind} {model.elements[goal.element]} threshold={model.threshold} {region}"
      + " {goal.mineral.option}"
  )
  if goal.region is some(name) and not @model.regions.has(name) {
    expect reply.starts_with("ERR bad")
  } else {
    expect reply == "OK threshold={model.threshold}"
    @model.goals.push_unique(goal)
  }
}

fn Visitor.forget(edit self, name: Str) {
  reply = send("FORGET {name}")
  if @model.goals.any(goal => goal.region == name) {
    expect reply.starts_with("ERR state")
  } else if @model.regions.swap_remove(name) is none {
    expect reply.starts_with("ERR bad")
  } else {
    expect reply == "OK"
  }
}

fn Visitor.act(edit self, action: Action) {
  match action {
    :quote(x, y, columns, rows, level, dwell, outcome) => {
      step = model.steps[level]
      (left, top) = (x / step * step, y % model.height / step * step)
      pass = Pass {
        x: left,
        y: top,
        columns: min(columns, (model.width - left) / step),
        rows: min(rows, (model.height - top) / step),
        step,
        dwell,
      }

      @quote(pass, outcome)
    }
    :propose(level, dwell, outcome) => @propose(model.steps[level], dwell, outcome)
    :widen(level, dwell, margin, time, outcome) => {
      @widen(model.steps[level], dwell, margin, time, outcome)
    }
    :want(is_edge, is_copper, region, mineral) => {
      kind = if is_edge { "edge" } else { "rich" }
      @want(model.Goal {
        kind,
        element: Int(is_copper),
        region: region.map(each => Text(each.name)),
        mineral,
      })
    }
    :region(name, cells, is_skipped) => {
      expect send(region_request(name.name, cells.pass(), is_skipped)) == "OK"
      @model.regions[name.name] = model.Region { cells: cells.pass(), is_skipped }
    }
    :forget(name) => @forget(name.name)
    :protect(x, y, limit) => {
      expect send("PROTECT x={x} y={y % model.height} width=1 height=1 limit={limit}us") == "OK"
      @model.protect(x, y % model.height, limit)
    }
    :lose_power => {
      power_loss()
      close("visitor")
      start([])
      expect send("RESUME {@token}").starts_with("OK")
    }
  }
}

fn Visitor.check(self) {
  expect model.micros(last_line(send("STATUS")), "left") == @model.time_left
  @model.check_map(send("MAP"), none)
  for at, element in model.elements { @model.check_map(send("MAP {element}"), at) }
}

test "through gaps, aborts and power cuts, the maps and proposals agree with a plain model" (
  survey: Outcome,
  actions: Actions,
) {
  set_time_limit(120s)
  with_server(() => {
    var visitor = Visitor(survey)
    for action in actions {
      visitor.act(action)
      visitor.check()
    }

    for level in 1..=2 { visitor.act(:propose(level, dwell: 1, survey)) }
    visitor.check()
    visitor.model.check_map(send("FINISH"), none)
  })
}

// ## Drawn aims

// A goal in a region, with another region skipped.
data Aimed { is_edge: Bool, is_copper: Bool, mineral: Mineral, region: Cells, skipped: Cells? }

// The visits above always have a goal for the whole sample, which can hide what an aimed one finds.
test "with only an aimed goal, each round's proposal agrees with the model" (
  aimed: Aimed,
  survey: [Drawn; 7],
  rounds: [(Level, Outcome); 3],
) {
  set_time_limit(120s)
  with_server(() => {
    var visitor = Visitor { token: open_session(model.open_request) }
    _ = visitor.report(0, model.survey, Outcome { pixels: survey, abort: none })
    visitor.act(:region(:a, aimed.region, is_skipped: false))
    if aimed.skipped is some(cells) { visitor.act(:region(:b, cells, is_skipped: true)) }
    visitor.act(:want(aimed.is_edge, aimed.is_copper, region: :a, aimed.mineral))
    for (level, outcome) in rounds { visitor.act(:propose(level, dwell: 1, outcome)) }
  })
}

// A goal in a small region leaves its margins the most ground to run into.
test "round after round, margins agree with the model" (
  region: Cells,
  skipped: Cells?,
  fragile: (Small, Small, Small),
  survey: [Drawn; 7],
  rounds: [(Level, Brief, Small, Allowance?, Outcome); 3],
) {
  set_time_limit(120s)
  with_server(() => {
    var visitor = Visitor { token: open_session(model.open_request) }
    _ = visitor.report(0, model.survey, Outcome { pixels: survey, abort: none })
    visitor.act(:region(:a, region, is_skipped: false))
    if skipped is some(cells) { visitor.act(:region(:b, cells, is_skipped: true)) }
    visitor.act(:protect(fragile.0, fragile.1, fragile.2))
    visitor.act(:want(is_edge: false, is_copper: false, region: :a, :anything))
    for (level, dwell, margin, time, outcome) in rounds {
      visitor.act(:widen(level, dwell, margin, time, outcome))
    }

    visitor.check()
  })
}
