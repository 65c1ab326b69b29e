// One session and its readings. Maps and proposals are worked out from this alone, so they can't
// depend on another visitor's session.
import ./conditions { Condition }
import ./goals { Aim, Scope }
import ./picture { Measurement, Pixel, PixelPlace, Tile, best_at, labels_at }
import ./readings { Row }
import ./session { Session }

// The rows are in the order of the logbook's runs.
pub data Snapshot { session: Session, rows: List<List<Row>> }
  where rows.size == session.logbook.runs.size

spec fn Snapshot.run_has_pixel(self, at: Int, pixel: Pixel, element: Int) -> Bool {
  0 <= at < @rows.size and any number, row in @rows[at] {
    row.has_pixel(pixel, @session.logbook.runs[at].scan, number, element)
  }
}

// One element's measured pixels in the run at a position.
fn Snapshot.pixels_of(self, at: Size, element: Size) -> List<Pixel> {
  require at < @rows.size
  claim every pixel: Pixel { result.has(pixel) == @run_has_pixel(at, pixel, element) }

  scan = @session.logbook.runs[at].scan
  var found = List<Pixel>()
  for number, row in @rows[at] { found.append(row.pixels(scan, number, element)) }

  found
}

pub fn Snapshot.survey_pixels(self, element: Size) -> List<Pixel> { @pixels_of(0, element) }

// One element's measured pixels, oldest first.
pub fn Snapshot.pixels(self, element: Size) -> List<Pixel> {
  // They're just those that the rows recorded.
  claim every pixel: Pixel {
    result.has(pixel) == any at in 0..@rows.size { @run_has_pixel(at, pixel, element) }
  }

  var found = List<Pixel>()
  for at in 0..@rows.size { found.append(@pixels_of(at, element)) }

  found
}

// What an aim leaves of the measured pixels. Fails if there's no such region.
pub fn Snapshot.scope(self, aim: Aim) -> Scope {
  Scope { ground: @session.ground(aim.region), misfits: @misfits(aim.conditions, @rows.size) }
}

// The same, going by the survey's own readings.
pub fn Snapshot.survey_scope(self, aim: Aim) -> Scope {
  Scope { ground: @session.ground(aim.region), misfits: @misfits(aim.conditions, 1) }
}

spec fn Snapshot.run_has_misfit(self, at: Int, place: PixelPlace, wanted: [Condition]) -> Bool {
  0 <= at < @rows.size and any number, row in @rows[at] {
    row.has_misfit(place, @session.logbook.runs[at].scan, number, wanted)
  }
}

spec fn Snapshot.run_has_place(self, at: Int, place: PixelPlace) -> Bool {
  any pixel: Pixel { @run_has_pixel(at, pixel, 0) and pixel.place() == place }
}

// Whether the last of the first runs to measure a place found that it fails a condition.
spec fn Snapshot.is_misfit(self, place: PixelPlace, wanted: [Condition], run_count: Int) -> Bool {
  if run_count <= 0 { return false }
  @run_has_misfit(run_count - 1, place, wanted)
    or (not @run_has_place(run_count - 1, place) and @is_misfit(place, wanted, run_count - 1))
}

fn Snapshot.misfits_of(self, at: Size, wanted: [Condition]) -> List<PixelPlace> {
  require at < @rows.size
  claim every place: PixelPlace { result.has(place) == @run_has_misfit(at, place, wanted) }

  scan = @session.logbook.runs[at].scan
  var found = List<PixelPlace>()
  for number, row in @rows[at] { found.append(row.misfits(scan, number, wanted)) }

  found
}

// The places whose latest readings in the first runs fail a condition.
fn Snapshot.misfits(self, wanted: [Condition], run_count: Size) -> Set<PixelPlace> {
  require run_count <= @rows.size
  claim if not wanted.is_empty() {
    every place: PixelPlace { result.has(place) == @is_misfit(place, wanted, run_count) }
  }

  var found = Set<PixelPlace>()
  if wanted.is_empty() { return found }
  for at in 0..run_count {
    invariant every place: PixelPlace { found.has(place) == @is_misfit(place, wanted, at) }

    remove_places(edit found, @pixels_of(at, 0))
    found.extend(@misfits_of(at, wanted))
  }

  found
}

fn remove_places(edit places: Set<PixelPlace>, pixels: [Pixel]) {
  claim every place: PixelPlace {
    places.has(place)
      == ((old places).has(place) and not pixels.any(pixel => pixel.place() == place))
  }

  for pixel in pixels { places.swap_remove(pixel.place()) }
}

pub spec fn Snapshot.has_spot(self, x: Int, y: Int) -> Bool {
  survey = @session.logbook.runs[0].scan
  survey.x <= x < survey.x + survey.columns * survey.step
    and survey.y <= y < survey.y + survey.rows * survey.step
}

pub fn Snapshot.tiles(self, element: Size) -> List<Tile<Measurement>> {
  claim every x: Int, y: Int {
    labels_at(result, x, y) == if @has_spot(x, y) { [best_at(@pixels(element), x, y)] } else { [] }
  }

  picture.tiles(@session.logbook.sample(), @session.logbook.setup.steps, @pixels(element))
}

// A pixel is measured for every element or for none, so any of them shows the resolution.
pub fn Snapshot.resolution(self) -> List<Tile<u32>> {
  claim every x: Int, y: Int {
    labels_at(result, x, y) == if @has_spot(x, y) { [best_at(@pixels(0), x, y)?.step] } else { [] }
  }

  picture.resolution(@tiles(0))
}
