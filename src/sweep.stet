// How the beam sweeps the scans of one proposal, and what a scan of some patches costs and is
// worth.
import ./patches { Patch, are_inside, bounds }
import ./rect { Rect }
import ./scan { Scan }
import ./setup { Overheads }
import ./units { Dwell, Side, Step }

pub data Sweep { step: Step, dwell: Dwell, overheads: Overheads }

// A scan's *cost* is its time, and these many microseconds for each pixel and for the scan itself.
// They're zero unless the session would run out of those.
pub data Prices { pixel: F64 = 0.0, scan: F64 = 0.0 }

// Ground is *far* better than other ground if it's worth over this many times as much for its cost.
pub const far = 4.0

pub fn Sweep.cost(self, made: Scan, prices: Prices) -> F64 {
  F64(made.time(@overheads)) + prices.pixel * F64(made.pixel_count()) + prices.scan
}

// The area has to be on the step's grid. Returns none if it has too many pixels on a side.
pub fn Sweep.scan(self, area: Rect) -> Scan? {
  claim if result is some(made) {
    area.covers(made.area()) and made.step == @step and made.dwell == @dwell
  }

  columns = try Side.of(area.width() / @step)
  rows = try Side.of(area.height() / @step)
  Scan { x: area.left, y: area.top, columns, rows, step: @step, dwell: @dwell }
}

// Patches that are scanned together, in the smallest rectangle that holds them.
pub type Group {
  pub readonly scan: Scan,
  pub readonly time: Int,
  pub readonly cost: F64,
  pub readonly worth: F64,
  pub readonly members: List<Patch>,
}

// Returns none if they're too far apart for one scan.
pub fn Sweep.group(self, take members: List<Patch>, prices: Prices) -> Group? {
  claim if result is some(group) {
    every outer: Rect {
      if are_inside(old members, outer) { outer.covers(group.scan.area()) }
    }
  }

  scan = try @scan(bounds(members))
  var worth = 0.0
  for patch in members { worth += patch.worth() }
  Group { scan, time: scan.time(@overheads), cost: @cost(scan, prices), worth, members }
}

pub fn Group.worth_per_time(self) -> F64 { @worth / F64(@time) }

pub fn Group.worth_per_cost(self) -> F64 { @worth / @cost }
