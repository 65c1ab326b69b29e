import ./setup { Overheads }

fn copper_and_sulfur() -> Setup {
  Setup {
    elements: ["Cu", "S"],
    steps: [1],
    columns: 1,
    rows: 1,
    survey_dwell: 1,
    exposure_limit: 1,
    beam_time: 1,
    overheads: Overheads { setup: 0, turnaround: 0 },
  }
}

fn given(list: Str) -> List<Condition> {
  parse(list).map(each => each.resolve(copper_and_sulfur()))
}

fn meets(condition: Str, copper: u32, sulfur: u32) -> Bool {
  given(condition)[0].is_met_by([copper, sulfur])
}

test "a reading at the bound is at least that, and isn't below it" {
  expect meets("S>=900", 0, 900) and not meets("S<900", 0, 900)
  expect meets("S<900", 900, 899) and not meets("S>=900", 900, 899)
  expect meets("S>=0", 0, 0) and not meets("S<0", 0, 0)
}

test "a ratio is compared exactly, up to the largest numbers" {
  (bound, copper, sulfur) = each(
    ("1.1", 110, 100),
    ("0.334", 334, 1_000),
    ("0.001", 1_000_000, 1_000_000_000),
    ("1", 1_000_000_000, 1_000_000_000),
    ("333333333.333", 1_000_000_000, 3),
    ("1000000000", 1_000_000_000, 1),
  )
  expect meets("Cu/S>={bound}", u32(copper), u32(sulfur))
  expect not meets("Cu/S<{bound}", u32(copper), u32(sulfur))
  expect meets("Cu/S<{bound}", u32(copper - 1), u32(sulfur))
  expect not meets("Cu/S>={bound}", u32(copper - 1), u32(sulfur))
}

test "a reading over zero is above every number, and zero over zero meets nothing" {
  bound = each("0", "1", "1000000000")
  expect meets("Cu/S>={bound}", 1, 0) and not meets("Cu/S<{bound}", 1, 0)
  expect not meets("Cu/S>={bound}", 0, 0) and not meets("Cu/S<{bound}", 0, 0)
}

test "conditions are written once each, without trailing zeros" {
  list = given("Cu/S>=2.50,S<0100,Cu/S>=2.5,S/Cu<010.000")
  expect text(list, copper_and_sulfur()) == "Cu/S>=2.5,S<100,S/Cu<10"
}

test "any ratio's number reads back as it was written" (bound: Bound, comparison: Comparison) {
  condition = Condition { element: 1, divisor: 0, comparison, bound }
  expect given(text([condition], copper_and_sulfur())) == [condition]
}

test "anything else is refused" {
  lists = """
    S S< <5 S>5 S<=5 S=5 S>=<5 S<5<6 S<5, ,S<5 S<1,S<2,S<3,S<4,S<5 Au<5 Cu/Au<5 Cu/<5 /S<5 Cu/S/S<5
    S<1.5 S<1.0 S<-1 S<+1 S<1000000001 Cu/S<1000000000.001 Cu/S<99999999999999999999999 Cu/S<1.0000
    Cu/S<.5 Cu/S<1. Cu/S<1.2.3 Cu/S<-0 Cu/S<+1 Cu/S<1e3 Cu/S<1.e3 Cu/S<1_0 Cu/S<
    """
  expect given("") fails :bad(_)
  for list in lists.words() { expect given(list) fails :bad(_) }
}
