// The readings of one row of a scan.
import ./picture { Pixel }
import ./refusal { Refusal }
import ./scan { Scan }

pub const max_reading = 1_000_000_000

// Only the measured pixels are here, so there's no placeholder that could be taken for a zero.
pub data Row {
  measured_columns: List<u16>,
  readings: List<u32>,  // One for each element, for each measured column in turn.
}

// A pixel has a reading for every element, or is none if it wasn't measured.
pub fn Row.new(pixels: [List<u32>?], element_count: Size) -> Row {
  var row = Row { measured_columns: [], readings: [] }
  for column, pixel in pixels {
    measured = pixel else continue
    if measured.size != element_count {
      fail Refusal.bad("a pixel needs {element_count.with_noun("reading", "readings")}, or -")
    }

    row.measured_columns.push(u16(column))
    row.readings.extend(measured)
  }

  row
}

// Returns one element's measured pixels, given that this is the scan's row of that number.
pub fn Row.pixels(self, scan: Scan, number: Int, element: Size) -> List<Pixel> {
  List.filled_by(@measured_columns.size, at => Pixel {
    x: u32(scan.x + @measured_columns[at] * scan.step),
    y: u32(scan.y + number * scan.step),
    step: u32(scan.step),
    reading: @readings[at * (@readings.size / @measured_columns.size) + element],
  })
}

expect Row([[0, 0], none, [7, 8]], 2) == Row { measured_columns: [0, 2], readings: [0, 0, 7, 8] }
