// One session and its readings. Maps and proposals are worked out from this alone, so they can't
// depend on another visitor's session.
import ./picture { Measurement, Pixel, Tile }
import ./readings { Row }
import ./session { Session }

// The rows are in the order of the logbook's runs.
pub data Snapshot { session: Session, rows: List<List<Row>> }
  where rows.size == session.logbook.runs.size

// One element's measured pixels in the run at a position.
fn Snapshot.pixels_of(self, at: Size, element: Size) -> List<Pixel> {
  var found = List<Pixel>()
  for number, row in @rows[at] {
    found.append(row.pixels(@session.logbook.runs[at].scan, number, element))
  }

  found
}

pub fn Snapshot.survey_pixels(self, element: Size) -> List<Pixel> { @pixels_of(0, element) }

// One element's measured pixels, oldest first.
pub fn Snapshot.pixels(self, element: Size) -> List<Pixel> {
  var found = List<Pixel>()
  for at in 0..@rows.size { found.append(@pixels_of(at, element)) }
  found
}

pub fn Snapshot.tiles(self, element: Size) -> List<Tile<Measurement>> {
  picture.tiles(@session.logbook.sample(), @session.logbook.setup.steps, @pixels(element))
}

// A pixel is measured for every element or for none, so any of them shows the resolution.
pub fn Snapshot.resolution(self) -> List<Tile<u32>> { picture.resolution(@tiles(0)) }
