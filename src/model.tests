// A plain model of one session, written from README.md and NOTES.md. It keeps every spot of a tiny
// sample, and shares no code with the server. Its times are in microseconds.
import time

pub const width = 12
pub const height = 8
pub const steps: List<Int> = [4, 2, 1]
pub const elements: List<Text> = ["Fe", "Cu"]
pub const threshold = 100

const limit = 9
const beam_time = 1_500
const setup_time = 5
const turnaround = 3

pub const open_request: Text = "OPEN elements=Fe,Cu columns=3 rows=2 steps=4,2,1 dwell=1us"
  + " limit={limit}us time={beam_time}us setup={setup_time}us turnaround={turnaround}us"

pub data Pass { x: Int, y: Int, columns: Int, rows: Int, step: Int, dwell: Int }

pub const survey: Pass = Pass { x: 0, y: 0, columns: 3, rows: 2, step: 4, dwell: 1 }

pub fn Pass.has(self, x: Int, y: Int) -> Bool {
  @x <= x < @x + @columns * @step and @y <= y < @y + @rows * @step
}

pub fn Pass.time(self) -> Int { setup_time + @rows * (@columns * @dwell + turnaround) }

// Reads a reply's `name=value` word.
pub fn field(line: Str, name: Str) -> Str? {
  word = try line.words().first_where(each => each.starts_with("{name}="))
  word.cut('=').1
}

pub fn number(line: Str, name: Str) -> Int? { (try field(line, name)).to_int() }

pub fn micros(line: Str, name: Str) -> Int {
  (time.NanoDuration.read(field(line, name) else "") else panic("no {name} in {line}")).ns / 1_000
}

fn needed(line: Str, name: Str) -> Int { number(line, name) else panic("no {name} in {line}") }

pub fn Pass.of_offer(line: Str) -> Pass {
  Pass {
    x: needed(line, "x"),
    y: needed(line, "y"),
    columns: needed(line, "columns"),
    rows: needed(line, "rows"),
    step: needed(line, "step"),
    dwell: micros(line, "dwell"),
  }
}

pub data Spot {
  exposure: Int = 0,
  limit: Int = limit,
  latest: Map<Int, List<Int>> = Map(),  // The latest readings at each step that has any.
}

fn Spot.finest_step(self) -> Int? { @latest.keys().min() }

// A rectangle of the survey's cells.
pub data Region { cells: Pass, is_skipped: Bool }

// Each of these is a `where=` option.
pub table Mineral | option: Str {
  anything        | ""
  pure_iron       | "where=Cu<100"
  iron_rich       | "where=Fe/Cu>=2.513"
  copper_rich     | "where=Fe/Cu<2.513,Cu>=1"
}

fn Mineral.is_in(self, iron: Int, copper: Int) -> Bool {
  match self {
    :anything => true
    :pure_iron => copper < 100
    :iron_rich => iron > 0 and iron * 1_000 >= 2_513 * copper
    :copper_rich => iron * 1_000 < 2_513 * copper and copper >= 1
  }
}

pub data Goal { kind: Text, element: Size, region: Text?, mineral: Mineral }

pub data Model {
  spots: List<Spot> = List.filled(width * height, Spot {}),
  time_left: Int = beam_time,
  goals: List<Goal> = [],
  regions: Map<Text, Region> = Map(),
}

pub fn all_spots() -> List<(Int, Int)> {
  List.filled_by(width * height, at => (at % width, at / width))
}

// ## What happens to the sample

pub fn Model.expose(edit self, pass: Pass) {
  for at, (x, y) in all_spots() {
    if pass.has(x, y) { @spots[at].exposure += pass.dwell }
  }
}

pub fn Model.measure(edit self, pass: Pass, column: Int, row: Int, readings: [Int]) {
  for at, (x, y) in all_spots() {
    if x / pass.step == pass.x / pass.step + column and y / pass.step == pass.y / pass.step + row {
      @spots[at].latest[pass.step] = copy readings
    }
  }
}

pub fn Model.protect(edit self, x: Int, y: Int, lower: Int) {
  @spots[y * width + x].limit = min(@spots[y * width + x].limit, lower)
}

// ## What the server should say

pub fn Model.has_room_for(self, pass: Pass) -> Bool {
  all_spots().all(((x, y)) => {
    spot = @spots[y * width + x]
    not pass.has(x, y) or spot.exposure + pass.dwell <= spot.limit
  })
}

pub fn Model.crosses_settled_ground(self, pass: Pass) -> Bool {
  all_spots().any(((x, y)) => {
    pass.has(x, y) and @spots[y * width + x].finest_step() is some(step) and step <= pass.step
  })
}

fn Model.is_skipped(self, x: Int, y: Int) -> Bool {
  @regions.any((_, region) => region.is_skipped and region.cells.has(x, y))
}

pub fn Model.crosses_skipped_ground(self, pass: Pass) -> Bool {
  all_spots().any(((x, y)) => pass.has(x, y) and @is_skipped(x, y))
}

fn Model.is_in_ground(self, goal: Goal, x: Int, y: Int) -> Bool {
  cells = if goal.region is some(name) { @regions[name].cells } else { survey }
  cells.has(x, y) and not @is_skipped(x, y)
}

fn Model.reading(self, x: Int, y: Int, step: Int, element: Size) -> Int? {
  if not (0 <= x < width and 0 <= y < height) { return none }
  (try @spots[y * width + x].latest.get(step))[element]
}

fn beside(x: Int, y: Int, step: Int) -> [(Int, Int); 4] {
  [(x - step, y), (x + step, y), (x, y - step), (x, y + step)]
}

fn Model.is_of(self, mineral: Mineral, x: Int, y: Int, step: Int) -> Bool {
  readings = @spots[y * width + x].latest.get(step) else return false
  mineral.is_in(readings[0], readings[1])
}

// Whether a spot's pixel of this step was measured in a goal's ground, and is either a rich one of
// its mineral, or at a boundary there that has its mineral on either side.
fn Model.stands_out(self, goal: Goal, x: Int, y: Int, step: Int) -> Bool {
  if not @is_in_ground(goal, x, y) { return false }
  own = @reading(x, y, step, goal.element) else return false
  if goal.kind == "rich" { return own >= threshold and @is_of(goal.mineral, x, y, step) }
  beside(x, y, step).any(((beside_x, beside_y)) => {
    @is_in_ground(goal, beside_x, beside_y)
      and @reading(beside_x, beside_y, step, goal.element) is some(other)
      and (other - own).abs() >= threshold
      and (@is_of(goal.mineral, x, y, step) or @is_of(goal.mineral, beside_x, beside_y, step))
  })
}

fn Model.is_promising(self, x: Int, y: Int) -> Bool {
  @goals.any(goal => {
    if @spots[y * width + x].finest_step() is some(step) { return @stands_out(goal, x, y, step) }
    @is_in_ground(goal, x, y) and around_cell(x, y, survey.step).any(((other_x, other_y)) => {
      is_surveyed = @reading(other_x, other_y, survey.step, 0) is not none
      steps.any(step => {
        (step == survey.step or not is_surveyed) and @stands_out(goal, other_x, other_y, step)
      })
    })
  })
}

// The spots just outside the four sides of the cell that has this spot.
pub fn around_cell(x: Int, y: Int, step: Int) -> List<(Int, Int)> {
  (left, top) = (x / step * step, y / step * step)
  var found = List<(Int, Int)>()
  for along in 0..step {
    found.append([(left - 1, top + along), (left + step, top + along)])
    found.append([(left + along, top - 1), (left + along, top + step)])
  }

  found
}

// Whether any promising spot hasn't been measured as finely as this, whatever is around it.
pub fn Model.has_ground_to_refine(self, step: Int) -> Bool {
  all_spots().any(((x, y)) => {
    is_known = @spots[y * width + x].finest_step() is some(finest) and finest <= step
    not is_known and @is_promising(x, y)
  })
}

// The pixels of a step that a goal asks for, and that haven't been measured as finely.
pub fn Model.wanted_pixels(self, step: Int, dwell: Int) -> List<Pass> {
  all_spots()
    .filter(((x, y)) => x % step == 0 and y % step == 0 and @is_promising(x, y))
    .map(((x, y)) => Pass { x, y, columns: 1, rows: 1, step, dwell })
    .filter(pixel => not @crosses_settled_ground(pixel))
}

// Whether the passes could all be offered in one proposal that may take this long.
fn Model.can_propose(self, passes: [Pass], time_allowed: Int) -> Bool {
  passes.sum(pass => pass.time()) <= time_allowed
    and all_spots().all(((x, y)) => passes.count(pass => pass.has(x, y)) <= 1)
    and passes.all(pass => {
      survey.has(pass.x, pass.y)
        and survey.has(pass.x + pass.columns * pass.step - 1, pass.y + pass.rows * pass.step - 1)
        and @has_room_for(pass)
        and not @crosses_settled_ground(pass)
        and not @crosses_skipped_ground(pass)
    })
}

// A pass with one more pixel on its left, right, top or bottom.
fn Pass.wider(self, side: Int) -> Pass {
  match side {
    0 => Pass { ..self, x: @x - @step, columns: @columns + 1 }
    1 => Pass { ..self, columns: @columns + 1 }
    2 => Pass { ..self, y: @y - @step, rows: @rows + 1 }
    else => Pass { ..self, rows: @rows + 1 }
  }
}

// What a margin makes of a proposal, if nothing has to be kept for a later round.
fn Model.with_margin(self, plain: [Pass], margin: Int, time_allowed: Int) -> List<Pass> {
  var passes = copy plain
  for at, pass in plain {
    for _ in 0..margin by pass.step {
      for side in 0..4 {
        before = passes[at]
        passes[at] = before.wider(side)
        if not @can_propose(passes, time_allowed) { passes[at] = before }
      }
    }
  }

  passes
}

// Checks the margins of a proposal. They're whole unless promising ground waits, and the time that
// they'd leave might be too little for it.
pub fn Model.check_margins(self, passes: [Pass], plain: [Pass], margin: Int, time_allowed: Int) {
  widest = @with_margin(plain, margin, time_allowed)
  first = plain.first() else return
  waiting = @wanted_pixels(first.step, first.dwell)
    .filter(pixel => @has_room_for(pixel) and not plain.any(pass => pass.has(pixel.x, pixel.y)))
  one_by_one =
    width * height / (first.step * first.step) * Pass { ..first, columns: 1, rows: 1 }.time()
  if waiting.is_empty() or @time_left - widest.sum(pass => pass.time()) >= one_by_one * 5 / 4 {
    expect passes == widest
    return
  }

  expect passes.size == plain.size and @can_propose(passes, time_allowed)
  reach = margin.round_up(first.step)
  for at, pass in passes {
    gains = [
      plain[at].x - pass.x,
      plain[at].y - pass.y,
      pass.x - plain[at].x + (pass.columns - plain[at].columns) * pass.step,
      pass.y - plain[at].y + (pass.rows - plain[at].rows) * pass.step,
    ]
    expect gains.all(gain => 0 <= gain <= reach)
  }

  left_out = waiting.count(pixel => not passes.any(pass => pass.has(pixel.x, pixel.y)))
  least = if left_out == 0 { 0 } else { setup_time + turnaround + left_out * first.dwell }
  expect passes == plain or passes.sum(pass => pass.time()) + least <= @time_left
}

// Checks that a map has each spot once, with its finest step and, for an element, its reading.
pub fn Model.check_map(self, reply: Str, element: Size?) {
  lines = reply.lines()
  expect lines.last() == "OK areas={lines.size - 1}"
  var mapped = Set<(Int, Int)>()
  for line in lines[..lines.size - 1] {
    left = needed(line, "x")
    top = needed(line, "y")
    area = "AREA x={left} y={top} width={needed(line, "width")} height={needed(line, "height")}"
    for x in left..left + needed(line, "width") {
      for y in top..top + needed(line, "height") {
        expect 0 <= x < width and 0 <= y < height and mapped.add((x, y))
        expect line == "{area} {@label(x, y, element)}"
      }
    }
  }

  expect mapped.size == width * height
}

fn Model.label(self, x: Int, y: Int, element: Size?) -> Text {
  spot = @spots[y * width + x]
  step = spot.finest_step() else return "unmeasured"
  if element is some(at) { "step={step} reading={spot.latest[step][at]}" } else { "step={step}" }
}
