// The conditions of a goal's `where=`, which tell one mineral from another.
import ./fields { parse_number }
import ./readings { max_reading }
import ./refusal { Refusal }
import ./setup { Setup }

const max_conditions = 4
const max_decimals = 3
const thousandths_in_one = 1_000

pub type Thousandths = Decimal(3)
pub type Bound = Thousandths where 0 <= it <= 1_000_000_000

pub table Comparison | sign: Str {
  at_least           | ">="
  below              | "<"
}

// Compares an element's reading, or its ratio to the divisor's, with the bound.
pub data Condition { element: Size, divisor: Size?, comparison: Comparison, bound: Bound }

// A condition as the caller words it.
pub data Wording { element: Text, divisor: Text?, comparison: Comparison, bound: Bound }

// ## Comparing

// Whether `over / under` is on the right side of the bound, with no rounding.
pub spec fn Condition.holds_of(self, over: Int, under: Int) -> Bool {
  match @comparison {
    :at_least => (over > 0 or under > 0) and over * 1_000 >= @bound.units * under
    :below => over * 1_000 < @bound.units * under
  }
}

// `own` is one pixel's readings, with one for each element.
pub fn Condition.is_met_by(self, own: [u32]) -> Bool {
  claim result == @holds_of(own[@element], if @divisor is some(at) { own[at] } else { 1 })

  reading = Int(own[@element])
  divisor = if @divisor is some(at) { Int(own[at]) } else { 1 }
  if divisor == 0 { return reading > 0 and @comparison is :at_least }

  // Rounding down to thousandths never takes a ratio past a bound, which is whole thousandths.
  thousandths = reading * thousandths_in_one / divisor
  match @comparison {
    :at_least => thousandths >= @bound.units
    :below => thousandths < @bound.units
  }
}

// ## Reading and writing

// Reads a list such as `S<2000,Cu/Fe>=2.5`. A condition that's repeated is kept once.
pub fn parse(list: Str) -> List<Wording> {
  if list.split(',').count() > max_conditions {
    fail Refusal.bad("where has at most {max_conditions} conditions")
  }

  var found = List<Wording>()
  for word in list.split(',') { found.push_unique(parse_one(word)) }
  found
}

fn parse_one(word: Str) -> Wording {
  for comparison in Comparison.all {
    (subject, rest) = word.cut_text(comparison.sign)
    number = rest else continue
    (element, divisor) = subject.cut('/')
    bound = parse_bound(number, is_ratio: divisor is not none)
    return Wording { element, divisor, comparison, bound }
  }

  fail Refusal.bad("a condition must be like S<2000 or Cu/Fe>=2.5")
}

fn parse_bound(word: Str, is_ratio: Bool) -> Bound {
  if not is_ratio {
    return Thousandths.units(
      parse_number(word, "a condition's number", 0, max_reading) * thousandths_in_one
    )
  }

  // Reading a Decimal would also take a sign or an exponent.
  (whole, rest) = word.cut('.')
  decimals = rest else "0"
  is_plain = [whole, decimals].all(digits => digits.parse_digits(10) is not none)
  if is_plain
      and decimals.size <= max_decimals
      and Thousandths.read(word) is some(number)
      and Bound.of(number) is some(bound) {
    return bound
  }

  fail Refusal.bad(
    "a ratio's number must be from 0 to {max_reading}, with up to {max_decimals} decimals"
  )
}

// Fails if the session has no such element.
pub fn Wording.resolve(self, setup: Setup) -> Condition {
  Condition {
    element: setup.find_element(@element),
    divisor: if @divisor is some(name) { setup.find_element(name) } else { none },
    comparison: @comparison,
    bound: @bound,
  }
}

// Writes a list as `parse` reads it.
pub fn text(list: [Condition], setup: Setup) -> Text {
  list
    .map(each => {
      divisor = if each.divisor is some(at) { "/{setup.elements[at]}" } else { "" }
      bound = each.bound.text().without_trailing_zeros()
      "{setup.elements[each.element]}{divisor}{each.comparison.sign}{bound}"
    })
    .join(",")
}
