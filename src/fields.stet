// Reads a request's `name=value` words, and checks each value's range.
import time
import ./refusal { Refusal }
import ./units

pub type Fields { unread: Map<Text, Text> }

// Passes the fields to `read`, and refuses any that it didn't ask for.
pub fn read_all<T: Owned>(words: [Str], read: fn(edit Fields) -> T fails Refusal) -> T {
  var fields = Fields { unread: Map() }
  for word in words {
    (name, rest) = word.cut('=')
    value = rest else fail Refusal.bad("expected name=value")
    if fields.has(name) { fail Refusal.bad("a field is given twice") }
    fields.unread[name] = value
  }

  request = read(edit fields)
  if not fields.unread.is_empty() { fail Refusal.bad("a field doesn't belong to this command") }
  request
}

pub fn Fields.has(self, name: Str) -> Bool { @unread.has(name) }

pub fn Fields.text(edit self, name: Str) -> Text {
  @unread.swap_remove(name) else fail Refusal.bad("{name}= is missing")
}

pub fn Fields.number(edit self, name: Str, low: Int, high: Int) -> Int {
  claim if succeeds { low <= result <= high }

  parse_number(@text(name), name, low, high)
}

// Returns microseconds. A finer time is refused, since rounding it would miscount exposure.
pub fn Fields.micros(edit self, name: Str, low: Int, high: Int) -> Int {
  claim if succeeds { low <= result <= high }

  if time.NanoDuration.read(@text(name)) is some(length) and length.ns % 1_000 == 0 {
    micros = length.ns / 1_000
    if low <= micros <= high { return micros }
  }

  range = "from {units.time_text(low)} to {units.time_text(high)}"
  fail Refusal.bad("{name} must be a time {range}, in whole microseconds")
}

pub fn Fields.moment(edit self, name: Str) -> Moment {
  time.parse(@text(name)) else fail Refusal.bad("{name} must be like 2027-01-09T18:00:00Z")
}

pub fn parse_number(word: Str, name: Str, low: Int, high: Int) -> Int {
  claim if succeeds { low <= result <= high }

  if word.parse_digits(10) is some(number) and low <= number <= high { return number }
  fail Refusal.bad("{name} must be a whole number from {low} to {high}")
}
