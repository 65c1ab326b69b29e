// A rectangular scan, which the beam sweeps a row at a time from the top.
import ./units { Coordinate, Dwell, Side, Step }

pub data Scan {
  x: Coordinate,
  y: Coordinate,
  columns: Side,
  rows: Side,
  step: Step,    // The side of one pixel.
  dwell: Dwell,  // How long the beam stays on each pixel.
}

pub type ScanId = Size

pub const survey_id = 0

pub fn Scan.pixel_count(self) -> Size { @columns * @rows }
