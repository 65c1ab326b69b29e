// The readings of one row of a scan.
import ./refusal { Refusal }

pub const max_reading = 1_000_000_000

// Only the measured pixels are here, so there's no placeholder that could be taken for a zero.
pub data Row {
  measured_columns: List<u16>,
  readings: List<u32>,  // One for each element, for each measured column in turn.
}

// A pixel has a reading for every element, or is none if it wasn't measured.
pub fn Row.new(pixels: [List<u32>?], element_count: Size) -> Row {
  var row = Row { measured_columns: [], readings: [] }
  for column, pixel in pixels {
    measured = pixel else continue
    if measured.size != element_count {
      fail Refusal.bad("a pixel needs {element_count.with_noun("reading", "readings")}, or -")
    }

    row.measured_columns.push(u16(column))
    row.readings.extend(measured)
  }

  row
}

expect Row([[0, 0], none, [7, 8]], 2) == Row { measured_columns: [0, 2], readings: [0, 0, 7, 8] }
