// The readings of one row of a scan.
import ./conditions { Condition }
import ./picture { Pixel, PixelPlace }
import ./refusal { Refusal }
import ./scan { Scan }

pub const max_reading = 1_000_000_000

// Only the measured pixels are here, so there's no placeholder that could be taken for a zero.
pub data Row {
  measured_columns: List<u16>,
  readings: List<u32>,  // One for each element, for each measured column in turn.
}

// Whether this has just the columns that were given readings, each with those readings.
pub spec fn Row.records(self, given: [List<u32>?], element_count: Int) -> Bool {
  @measured_columns.size == given.count(pixel => pixel is not none)
    and @readings.size == @measured_columns.size * element_count
    and (every column, pixel in given {
      pixel is none or @measured_columns.any(each => each == column)
    })
    and every at, column in @measured_columns {
      column < given.size
        and given[column] is some(readings)
        and readings.size == element_count
        and @readings.size >= at * element_count + element_count
        and readings == @readings[at * element_count..at * element_count + element_count]
    }
}

// A pixel has a reading for every element, or is none if it wasn't measured.
pub fn Row.new(pixels: [List<u32>?], element_count: Size) -> Row {
  claim if succeeds { result.records(pixels, element_count) }
  claim succeeds == pixels.all(pixel => (pixel?.size else element_count) == element_count)

  var row = Row { measured_columns: [], readings: [] }
  for column, pixel in pixels {
    measured = pixel else continue
    if measured.size != element_count {
      fail Refusal.bad("a pixel needs {element_count.with_noun("reading", "readings")}, or -")
    }

    row.measured_columns.push(u16(column))
    row.readings.extend(measured)
  }

  row
}

// Whether this row, as a scan's row of that number, measured a pixel with an element's reading.
pub spec fn Row.has_pixel(self, pixel: Pixel, scan: Scan, number: Int, element: Int) -> Bool {
  any at, column in @measured_columns {
    is_pixel_at(pixel, scan, column, number)
      and @readings.get(at * (@readings.size / @measured_columns.size) + element) == pixel.reading
  }
}

// Returns one element's measured pixels, given that this is the scan's row of that number.
pub fn Row.pixels(self, scan: Scan, number: Int, element: Size) -> List<Pixel> {
  claim every pixel: Pixel {
    result.has(pixel) == @has_pixel(pixel, scan, number, element)
  }

  claim result.size == @measured_columns.size
  claim every at, pixel in result {
    is_pixel_at(pixel, scan, @measured_columns[at], number)
      and @readings.get(at * (@readings.size / result.size) + element) == pixel.reading
  }

  List.filled_by(@measured_columns.size, at => Pixel {
    x: u32(scan.x + @measured_columns[at] * scan.step),
    y: u32(scan.y + number * scan.step),
    step: u32(scan.step),
    reading: @readings[at * (@readings.size / @measured_columns.size) + element],
  })
}

// An element's reading in the measured pixel at a position.
spec fn Row.reading_at(self, at: Int, element: Int) -> Int {
  if @measured_columns.size == 0 { return 0 }
  @readings.get(at * (@readings.size / @measured_columns.size) + element) else 0
}

spec fn Row.satisfies(self, at: Int, wanted: [Condition]) -> Bool {
  every condition in wanted {
    under = if condition.divisor is some(element) { @reading_at(at, element) } else { 1 }
    condition.holds_of(@reading_at(at, condition.element), under)
  }
}

// Whether this row, as a scan's row of that number, measured a pixel there that fails a condition.
pub spec fn Row.has_misfit(
  self,
  place: PixelPlace,
  scan: Scan,
  number: Int,
  wanted: [Condition],
) -> Bool {
  any at, column in @measured_columns {
    place.x == scan.x + column * scan.step
      and place.y == scan.y + number * scan.step
      and place.step == scan.step
      and not @satisfies(at, wanted)
  }
}

// Returns the places of the measured pixels whose own readings fail a condition.
pub fn Row.misfits(self, scan: Scan, number: Int, wanted: [Condition]) -> List<PixelPlace> {
  claim every place: PixelPlace {
    result.has(place) == @has_misfit(place, scan, number, wanted)
  }

  var found = List<PixelPlace>()
  for at, pixel in @pixels(scan, number, 0) {
    if not @meets(at, wanted) { found.push(pixel.place()) }
  }

  found
}

fn Row.meets(self, at: Size, wanted: [Condition]) -> Bool {
  claim result == @satisfies(at, wanted)

  count = @readings.size / @measured_columns.size
  own = @readings[at * count..at * count + count]
  wanted.all(condition => condition.is_met_by(own))
}

// What comes out of a row is what went in. A gap gives no pixel at all, and a zero gives one.
pub proof fn only_readings_become_pixels(
  row: Row,
  given: [List<u32>?],
  element_count: Size,
  scan: Scan,
  number: Size,
  element: Size,
) {
  require row.records(given, element_count), element < element_count
  claim if row.pixels(scan, number, element) returns found {
    found.size == given.count(pixel => pixel is not none)
      and every at, column in row.measured_columns {
        is_pixel_at(found[at], scan, column, number)
          and given[column] is some(readings)
          and found[at].reading == readings[element]
      }
  }
}

spec fn is_pixel_at(pixel: Pixel, scan: Scan, column: Int, number: Int) -> Bool {
  pixel.x == scan.x + column * scan.step
    and pixel.y == scan.y + number * scan.step
    and pixel.step == scan.step
}

expect Row([[0, 0], none, [7, 8]], 2) == Row { measured_columns: [0, 2], readings: [0, 0, 7, 8] }
