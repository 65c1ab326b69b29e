// Widens a proposal's scans, so that they take in the rock around what's promising.
import ./rect { Rect }
import ./scan { Scan }
import ./setup { Overheads }
import ./units { Coordinate, Margin, Side, max_side }

// Where some scans may lie, and the time and pixels that they may take together.
pub data Limits { area: Rect, obstacles: [Rect], time: Int, pixels: Int, overheads: Overheads }

// Gives each scan in turn as much of the margin as the limits and the other scans leave it.
pub fn widen(scans: [Scan], margin: Margin, limits: Limits) -> List<Scan> {
  var widened = copy scans
  if margin == 0 { return widened }
  for at, scan in scans {
    others = widened[..at] + widened[at + 1..]
    own = Limits {
      ..limits,
      area: limits.area.intersection(scan.area().padded(margin.round_up(scan.step))),
      time: limits.time - others.sum(other => other.time(limits.overheads)),
      pixels: limits.pixels - others.sum(other => other.pixel_count()),
    }

    widened[at] = fill(scan, own, others)
  }

  widened
}

type Edge = left | right | top | bottom

// Grows a scan until none of its edges can move. They move together for as long as they can, so
// that a shortfall still leaves a margin all around.
fn fill(start: Scan, limits: Limits, others: [Scan]) -> Scan {
  var scan = start, moving: List<Edge> = Edge.all
  while not moving.is_empty() {
    // There can be a million obstacles, which is too many to look through for each pixel.
    var stride = max_side
    while stride > 0 {
      scan = limits.grow(scan, moving, stride, others) else scan
      stride /= 2
    }

    // They can't all take another pixel, so this stops at least one.
    var still_moving = List<Edge>()
    for edge in moving {
      scan = limits.grow(scan, [edge], 1, others) else continue
      still_moving.push(edge)
    }

    moving = still_moving
  }

  scan
}

// Moves each of the edges out by some pixels. Returns none if there's no room for that.
fn Limits.grow(self, scan: Scan, edges: [Edge], pixels: Int, others: [Scan]) -> Scan? {
  left = if edges.has(:left) { pixels } else { 0 }
  right = if edges.has(:right) { pixels } else { 0 }
  top = if edges.has(:top) { pixels } else { 0 }
  bottom = if edges.has(:bottom) { pixels } else { 0 }
  grown = Scan {
    ..scan,
    x: try Coordinate.of(scan.x - left * scan.step),
    y: try Coordinate.of(scan.y - top * scan.step),
    columns: try Side.of(left + scan.columns + right),
    rows: try Side.of(top + scan.rows + bottom),
  }

  if @allow(grown, others) { grown } else { none }
}

fn Limits.allow(self, scan: Scan, others: [Scan]) -> Bool {
  area = scan.area()
  @area.covers(area)
    and scan.time(@overheads) <= @time
    and scan.pixel_count() <= @pixels
    and not others.any(other => other.area().overlaps(area))
    and not @obstacles.any(obstacle => obstacle.overlaps(area))
}
