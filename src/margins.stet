// Widens a proposal's scans, so that they take in the rock around what's promising.
import ./cover { Cover }
import ./logbook { Logbook }
import ./rect { Rect }
import ./room { Room, time_to_answer }
import ./scan { Scan }
import ./setup { Overheads }
import ./sweep { Sweep }
import ./units { Coordinate, Margin, Side, max_side }

// A later round is planned afresh, so margins leave it an extra fraction of what it seems to need.
const reserve_divisor = 4

// Where some scans may lie, and the room that they may take together.
pub data Limits { area: Rect, obstacles: [Rect], room: Room, overheads: Overheads }

// All of the promising ground, and the session that has to scan what one proposal leaves of it.
pub data Later { all: Cover, sweep: Sweep, logbook: read Logbook, now: Moment }

type Edge = left | right | top | bottom

// ## What the claims mean

spec fn holds(wide: Scan, plain: Scan) -> Bool {
  wide.area().covers(plain.area()) and wide.step == plain.step and wide.dwell == plain.dwell
}

// Whether `wide` holds all of `plain`, and reaches no farther past it than the rounded margin.
pub spec fn is_widening(wide: Scan, plain: Scan, margin: Int) -> Bool {
  reach = (margin + plain.step - 1) / plain.step * plain.step
  (outer, inner) = (wide.area(), plain.area())
  wide.step == plain.step
    and wide.dwell == plain.dwell
    and 0 <= inner.left - outer.left <= reach
    and 0 <= inner.top - outer.top <= reach
    and 0 <= outer.right - inner.right <= reach
    and 0 <= outer.bottom - inner.bottom <= reach
}

// Whether `wider` is the scan with one more column or row at that edge.
spec fn is_next(wider: Scan, scan: Scan, edge: Edge) -> Bool {
  wider.step == scan.step
    and wider.dwell == scan.dwell
    and wider.x == scan.x - (if edge is :left { scan.step } else { 0 })
    and wider.y == scan.y - (if edge is :top { scan.step } else { 0 })
    and wider.columns == scan.columns + (if edge is :left | :right { 1 } else { 0 })
    and wider.rows == scan.rows + (if edge is :top | :bottom { 1 } else { 0 })
}

spec fn are_apart(scans: [Scan]) -> Bool {
  every j in 0..scans.size {
    every i in 0..j { not scans[i].area().overlaps(scans[j].area()) }
  }
}

pub spec fn total_time(scans: [Scan], overheads: Overheads) -> Int {
  scans.sum(scan => scan.time(overheads))
}

spec fn total_pixels(scans: [Scan]) -> Int { scans.sum(scan => scan.pixel_count()) }

spec fn Limits.have_ground_for(self, scan: Scan) -> Bool {
  @area.covers(scan.area()) and every obstacle in @obstacles { not obstacle.overlaps(scan.area()) }
}

spec fn Limits.have_room_for(self, scan: Scan, others: [Scan]) -> Bool {
  @have_ground_for(scan)
    and scan.time(@overheads) + total_time(others, @overheads) <= @room.time
    and scan.pixel_count() + total_pixels(others) <= @room.pixels
    and every other in others { not other.area().overlaps(scan.area()) }
}

spec fn Limits.stop(self, scan: Scan, edge: Edge, others: [Scan]) -> Bool {
  every wider: Scan {
    not (is_next(wider, scan, edge) and @have_room_for(wider, others))
  }
}

// Whether each side of `wide` has its whole margin, or no room for another pixel.
spec fn Limits.are_filled_by(self, wide: Scan, plain: Scan, margin: Int, others: [Scan]) -> Bool {
  every edge: Edge, wider: Scan {
    if is_next(wider, wide, edge) and is_widening(wider, plain, margin) {
      not @have_room_for(wider, others)
    }
  }
}

// Whether the session has the time and the pixels for both lists of scans.
spec fn Later.fits(self, scans: [Scan], waiting: [Scan]) -> Bool {
  time = total_time(scans, @sweep.overheads) + total_time(waiting, @sweep.overheads)
  pixels = total_pixels(scans) + total_pixels(waiting)
  time <= @logbook.time_left(@now) and pixels <= @logbook.pixels_left()
}

// ## Leaving room for later rounds

// Widens a proposal's scans within its limits, and as far as the ground that waits can spare.
pub fn add(plain: [Scan], margin: Margin, limits: Limits, later: Later) -> List<Scan> {
  proved require limits.overheads == later.sweep.overheads
  claim if margin == 0 { result == plain }
  claim result.size == plain.size
  claim every at, scan in result { is_widening(scan, plain[at], margin) }

  // A margin leaves time and pixels for the rest of the cover, or for what it leaves of that.
  claim result == plain
    or later.fits(result, later.all.left_by(plain, later.sweep))
    or later.fits(result, later.all.left_by(result, later.sweep))

  // Testing the whole cover first also keeps the totals below from overflowing.
  if margin == 0
      or not Room.left_in(later.logbook, later.now).holds_all(later.all, later.sweep)
      or not later.has_room_after(plain) {
    return copy plain
  }

  widest = widen(plain, margin, limits)
  if later.has_room_after(widest) { return widest }

  // A margin that reached into the ground that waits could leave it in more pieces.
  waiting = later.all.left_by(plain, later.sweep)
  room = later.room_before(waiting).within(limits.room.time)
  obstacles = waiting.map(each => each.area()) + limits.obstacles
  widen(plain, margin, Limits { ..limits, obstacles, room })
}

// The room that a proposal may take, if these scans have to fit after it.
fn Later.room_before(self, waiting: [Scan]) -> Room {
  claim result.time + total_time(waiting, @sweep.overheads) <= max(@logbook.time_left(@now), 0)
  claim result.pixels + total_pixels(waiting) <= @logbook.pixels_left()

  rounds = 1 + waiting.size.ceil_div(units.max_offers)
  var room = Room.left_in(@logbook, @now + time_to_answer * rounds)
  for each in waiting {
    room = room.after(each, @sweep)
    room.time -= each.time(@sweep.overheads) / reserve_divisor
    room.pixels -= each.pixel_count() / reserve_divisor
  }

  room
}

fn Later.has_room_after(self, scans: [Scan]) -> Bool {
  claim if result and not scans.is_empty() { @fits(scans, @all.left_by(scans, @sweep)) }

  var room = @room_before(@all.left_by(scans, @sweep))
  for each in scans {
    if not room.holds(each, @sweep) { return false }
    room = room.after(each, @sweep)
  }

  true
}

// ## Widening

// Gives each scan in turn as much of the margin as the limits and the other scans leave it.
fn widen(scans: [Scan], margin: Margin, limits: Limits) -> List<Scan> {
  claim result.size == scans.size
  claim every at, scan in result { is_widening(scan, scans[at], margin) }
  claim if margin == 0 { result == scans }

  // No margin takes a proposal out of its limits, or makes its scans overlap.
  claim every at, scan in result { scan == scans[at] or limits.have_ground_for(scan) }
  claim if are_apart(scans) { are_apart(result) }
  claim total_time(result, limits.overheads)
    <= max(limits.room.time, total_time(scans, limits.overheads))
  claim total_pixels(result) <= max(limits.room.pixels, total_pixels(scans))

  // A side never stops short for the sake of a later scan's margin.
  claim every at, scan in result {
    limits.are_filled_by(scan, scans[at], margin, result[..at] + scans[at + 1..])
  }

  var widened = copy scans
  if margin == 0 { return widened }
  for at, scan in scans {
    invariant widened.size == scans.size and widened[at..] == scans[at..]
    invariant every i, each in widened { is_widening(each, scans[i], margin) }
    invariant if are_apart(scans) { are_apart(widened) }
    invariant total_time(widened, limits.overheads)
      <= max(limits.room.time, total_time(scans, limits.overheads))
    invariant total_pixels(widened) <= max(limits.room.pixels, total_pixels(scans))
    invariant every i in 0..at {
      limits.are_filled_by(widened[i], scans[i], margin, widened[..i] + scans[i + 1..])
    }

    reach = scan.area().padded(margin.round_up(scan.step))
    own = Limits { ..limits, area: limits.area.intersection(reach) }
    others = widened[..at] + widened[at + 1..]
    prove others == widened[..at] + scans[at + 1..]
    widened[at] = fill(scan, own, others)
  }

  widened
}

// Grows a scan until none of its edges can move. They move together for as long as they can, so
// that a shortfall still leaves a margin all around.
fn fill(start: Scan, limits: Limits, others: [Scan]) -> Scan {
  claim result == start or limits.have_room_for(result, others)
  claim holds(result, start)
  claim every edge: Edge { limits.stop(result, edge, others) }

  var scan = start, moving: List<Edge> = Edge.all
  while not moving.is_empty() {
    invariant every edge: Edge { moving.has(edge) or limits.stop(scan, edge, others) }

    // There can be a million obstacles, which is too many to look through for each pixel.
    var stride = max_side
    while stride > 0 {
      scan = limits.grow(scan, moving, stride, others) else scan
      stride /= 2
    }

    // They can't all take another pixel, so this stops at least one.
    var still_moving = List<Edge>()
    for done, edge in moving {
      invariant every each: Edge {
        still_moving.has(each) or moving[done..].has(each) or limits.stop(scan, each, others)
      }

      scan = limits.grow(scan, [edge], 1, others) else continue
      still_moving.push(edge)
    }

    moving = still_moving
  }

  scan
}

// Moves each of the edges out by some pixels. Returns none if there's no room for that.
fn Limits.grow(self, scan: Scan, edges: [Edge], pixels: Size, others: [Scan]) -> Scan? {
  claim if result is some(grown) { @have_room_for(grown, others) and holds(grown, scan) }
  claim if result is none and edges is [edge] and pixels == 1 { @stop(scan, edge, others) }

  // An edge that had to stop is never freed by moving another.
  claim if result is some(grown) {
    every edge: Edge {
      if @stop(scan, edge, others) { @stop(grown, edge, others) }
    }
  }

  left = if edges.has(:left) { pixels } else { 0 }
  right = if edges.has(:right) { pixels } else { 0 }
  top = if edges.has(:top) { pixels } else { 0 }
  bottom = if edges.has(:bottom) { pixels } else { 0 }
  grown = Scan {
    ..scan,
    x: try Coordinate.of(scan.x - left * scan.step),
    y: try Coordinate.of(scan.y - top * scan.step),
    columns: try Side.of(left + scan.columns + right),
    rows: try Side.of(top + scan.rows + bottom),
  }

  proof stopped_edges_stay(self, scan, grown, others)
  if @allow(grown, others) { grown } else { none }
}

fn Limits.allow(self, scan: Scan, others: [Scan]) -> Bool {
  claim result == @have_room_for(scan, others)

  area = scan.area()
  @area.covers(area)
    and scan.time(@overheads) + others.sum(other => other.time(@overheads)) <= @room.time
    and scan.pixel_count() + others.sum(other => other.pixel_count()) <= @room.pixels
    and not others.any(other => other.area().overlaps(area))
    and not @obstacles.any(obstacle => obstacle.overlaps(area))
}

// ## Lemmas

proof fn stopped_edges_stay(limits: Limits, scan: Scan, grown: Scan, others: [Scan]) {
  require holds(grown, scan)
  claim every edge: Edge, wider: Scan {
    if is_next(wider, grown, edge) and limits.have_room_for(wider, others) {
      not limits.stop(scan, edge, others)
    }
  } by {
    narrower_fits(limits, scan, grown, wider, edge, others)
  }
}

// If a larger scan can take another pixel at an edge, so can one inside it.
proof fn narrower_fits(
  limits: Limits,
  scan: Scan,
  grown: Scan,
  wider: Scan,
  edge: Edge,
  others: [Scan],
) {
  require holds(grown, scan)
  claim if is_next(wider, grown, edge) and limits.have_room_for(wider, others) {
    not limits.stop(scan, edge, others)
  }

  if is_next(wider, grown, edge) and limits.have_room_for(wider, others) {
    prove scan.columns <= grown.columns and scan.rows <= grown.rows
    next = Scan {
      ..scan,
      x: scan.x - (wider.x - grown.x).abs(),
      y: scan.y - (wider.y - grown.y).abs(),
      columns: scan.columns + wider.columns - grown.columns,
      rows: scan.rows + wider.rows - grown.rows,
    }

    prove holds(wider, next)
    prove is_next(next, scan, edge) and limits.have_room_for(next, others)
  }
}
