// A rectangular scan, which the beam sweeps a row at a time from the top.
import ./rect { Rect }
import ./setup { Overheads }
import ./units { Coordinate, Dwell, RowCount, Side, Step }

pub data Scan {
  x: Coordinate,
  y: Coordinate,
  columns: Side,
  rows: Side,
  step: Step,    // The side of one pixel.
  dwell: Dwell,  // How long the beam stays on each pixel.
}

pub type ScanId = Size

pub const survey_id = 0

pub fn Scan.pixel_count(self) -> Size { @columns * @rows }

pub fn Scan.area(self) -> Rect { @area_of_rows(@rows) }

// The area of the first rows.
pub fn Scan.area_of_rows(self, rows: RowCount) -> Rect {
  Rect { left: @x, top: @y, right: @x + @columns * @step, bottom: @y + rows * @step }
}

pub fn Scan.time(self, overheads: Overheads) -> Int { @time_for_rows(@rows, overheads) }

// The beam time that it takes to set up and sweep the first rows.
pub fn Scan.time_for_rows(self, rows: RowCount, overheads: Overheads) -> Int {
  overheads.setup + rows * (@columns * @dwell + overheads.turnaround)
}
