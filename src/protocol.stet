// Parses a line into a request. README.md lists the commands.
import ./conditions { Wording }
import ./fields { Fields, parse_number, read_all }
import ./goals { Threshold, Weight, max_threshold, max_weight }
import ./logbook { Zone }
import ./planner { Order }
import ./readings { max_reading }
import ./rect { Rect }
import ./refusal { Refusal }
import ./regions { Region }
import ./scan { Scan, ScanId }
import ./setup { Overheads, Setup }
import ./units {
  RowCount, Step, max_coordinate, max_dwell, max_margin, max_side, max_step, max_time,
}

const max_name_size = 16

pub type Request =
  | open(Setup)
  | resume(token: Text)
  | status
  | map(element: Text?)
  | finish
  | discard
  | want(Wish)
  | propose(Order)
  | command(Command)

// A goal as the caller words it.
pub data Wish {
  kind: goals.Kind,
  element: Text,
  weight: Weight,
  threshold: Threshold?,
  region: Text?,
  conditions: List<Wording>,
}

// A request that changes the connection's session.
pub type Command =
  | protect(Zone)
  | region(Region)
  | forget(name: Text)
  | quote(Scan)
  | approve(ScanId)
  | row(id: ScanId, number: Int, pixels: List<List<u32>?>)
  | abort(id: ScanId, exposed_rows: RowCount)

pub fn parse(line: [u8]) -> Request {
  text = line.utf8() else fail Refusal.unknown
  words = text.words().list()
  command = words.first() else fail Refusal.unknown
  arguments = words[1..]
  match command {
    "OPEN" => :open(read_all(arguments, read_setup))
    "RESUME" => {
      [token] = arguments else fail Refusal.bad("expected RESUME token")
      :resume(token)
    }
    "STATUS" => without_arguments(arguments, :status)
    "MAP" => match arguments {
      [] => :map(none)
      [element] => :map(element)
      else => fail Refusal.bad("expected MAP, or MAP element")
    }
    "FINISH" => without_arguments(arguments, :finish)
    "DISCARD" => without_arguments(arguments, :discard)
    "WANT" => :want(parse_wish(arguments))
    "PROPOSE" => :propose(read_all(arguments, read_order))
    "PROTECT" => :command(:protect(read_all(arguments, read_zone)))
    "REGION" => :command(:region(parse_region(arguments)))
    "FORGET" => {
      [name] = arguments else fail Refusal.bad("expected FORGET name")
      :command(:forget(parse_name(name, "a region")))
    }
    "QUOTE" => :command(:quote(read_all(arguments, read_scan)))
    "APPROVE" => {
      [id] = arguments else fail Refusal.bad("expected APPROVE scan")
      :command(:approve(parse_scan_id(id)))
    }
    "ROW" => :command(parse_row(arguments))
    "ABORT" => :command(parse_abort(arguments))
    else => fail Refusal.unknown
  }
}

// True of an OPEN or a RESUME, even one that doesn't parse.
pub fn picks_a_session(line: [u8]) -> Bool {
  line.words().first() is some(word) and (word == "OPEN" or word == "RESUME")
}

pub fn asks_for_progress(line: [u8]) -> Bool {
  line.words().first() is some(word) and (word == "RESUME" or word == "STATUS")
}

fn without_arguments(arguments: [Str], take request: Request) -> Request {
  if not arguments.is_empty() { fail Refusal.bad("this command takes no arguments") }
  request
}

// ## Setup

fn read_setup(edit given: Fields) -> Setup {
  Setup {
    elements: parse_elements(given.text("elements")),
    steps: parse_steps(given.text("steps")),
    columns: given.number("columns", 1, max_side),
    rows: given.number("rows", 1, max_side),
    survey_dwell: given.micros("dwell", 1, max_dwell),
    exposure_limit: given.micros("limit", 0, max_time),
    beam_time: given.micros("time", 0, max_time),
    shift_end: if given.has("until") { given.moment("until") } else { none },
    overheads: Overheads {
      setup: given.micros("setup", 0, max_time),
      turnaround: given.micros("turnaround", 0, max_time),
    },
  }
}

fn parse_elements(list: Str) -> List<Text> {
  var names = List<Text>()
  for word in list.split(',') {
    name = parse_name(word, "an element")
    if names.has(name) { fail Refusal.bad("{name} is listed twice") }
    if names.size == units.max_elements { fail Refusal.quota("elements") }
    names.push(name)
  }

  names
}

fn parse_name(word: Str, owner: Str) -> Text {
  if 1 <= word.size <= max_name_size and word.bytes.all(b => b.is_letter() or b.is_digit()) {
    return word
  }

  fail Refusal.bad("{owner}'s name is 1 to {max_name_size} letters or digits")
}

fn parse_steps(list: Str) -> List<Step> {
  var steps = List<Step>()
  for word in list.split(',') { steps.push(parse_number(word, "a step", 1, max_step)) }
  if steps.size > units.max_steps { fail Refusal.quota("steps") }
  if not setup.steps_nest(steps) {
    fail Refusal.bad("each step must be finer than the one before, and divide it")
  }

  steps
}

fn read_area(edit given: Fields) -> Rect {
  left = given.number("x", 0, max_coordinate)
  top = given.number("y", 0, max_coordinate)
  right = left + given.number("width", 1, max_coordinate)
  bottom = top + given.number("height", 1, max_coordinate)
  Rect { left, top, right, bottom }
}

fn read_zone(edit given: Fields) -> Zone {
  Zone { area: read_area(edit given), limit: given.micros("limit", 0, max_time) }
}

fn parse_region(arguments: [Str]) -> Region {
  name = parse_name(arguments.first() else "", "a region")
  read_all(arguments[1..], given => {
    is_skipped = given.has("skip")
    if is_skipped and given.text("skip") != "yes" { fail Refusal.bad("skip can only be yes") }
    Region { name, area: read_area(edit given), is_skipped }
  })
}

// ## Scans

fn parse_wish(arguments: [Str]) -> Wish {
  usage = Refusal.bad("expected WANT rich element, or WANT edge element")
  [kind, element, ..] = arguments else fail usage
  read_all(arguments[2..], given => Wish {
    kind: goals.Kind.from_name(kind) else fail usage,
    element,
    weight: if given.has("weight") { given.number("weight", 0, max_weight) } else { 1 },
    threshold: if given.has("threshold") {
      given.number("threshold", 1, max_threshold)
    } else {
      none
    },
    region: if given.has("in") { parse_name(given.text("in"), "a region") } else { none },
    conditions: if given.has("where") { conditions.parse(given.text("where")) } else { [] },
  })
}

fn read_order(edit given: Fields) -> Order {
  Order {
    step: given.number("step", 1, max_step),
    dwell: given.micros("dwell", 1, max_dwell),
    time: if given.has("time") { given.micros("time", 0, max_time) } else { none },
    margin: if given.has("margin") { given.number("margin", 0, max_margin) } else { 0 },
  }
}

fn read_scan(edit given: Fields) -> Scan {
  Scan {
    x: given.number("x", 0, max_coordinate),
    y: given.number("y", 0, max_coordinate),
    columns: given.number("columns", 1, max_side),
    rows: given.number("rows", 1, max_side),
    step: given.number("step", 1, max_step),
    dwell: given.micros("dwell", 1, max_dwell),
  }
}

fn parse_scan_id(word: Str) -> ScanId {
  if word.parse_digits(10) is some(number) and ScanId.of(number) is some(id) { return id }
  fail Refusal.bad("expected a scan's number")
}

fn parse_row(arguments: [Str]) -> Command {
  // A gap keeps its place in the row.
  claim if succeeds {
    result is :row(_, _, pixels)
      and pixels.size == arguments.size - 2
      and every at, pixel in pixels { (pixel is none) == (arguments[at + 2] == "-") }
  }

  [id, number, ..] = arguments else fail Refusal.bad("expected ROW scan row pixels")
  :row(
    parse_scan_id(id),
    parse_number(number, "the row", 0, max_side - 1),
    arguments[2..].map(parse_pixel),
  )
}

fn parse_pixel(word: Str) -> List<u32>? {
  claim if succeeds { (result is none) == (word == "-") }

  if word == "-" { return none }
  word.split(',').map(reading => u32(parse_number(reading, "a reading", 0, max_reading)))
}

fn parse_abort(arguments: [Str]) -> Command {
  id = arguments.first() else fail Refusal.bad("expected ABORT scan exposed=rows")
  :abort(parse_scan_id(id), read_all(arguments[1..], given => given.number("exposed", 0, max_side)))
}
