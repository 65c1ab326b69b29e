// Chooses the scans to propose. It's a heuristic, and safety doesn't rest on it, since the logbook
// checks each scan again when it's approved.
import ./budget
import ./cover { Policy }
import ./logbook { Logbook }
import ./margins { Later, Limits }
import ./patches { Patch }
import ./rect { Rect }
import ./room { Room, time_to_answer }
import ./scan { Scan }
import ./sweep { Group, Prices, Sweep }
import ./units { Dwell, Margin, Step }

// A group that's too large loses this fraction of a side at a time.
const trim_divisor = 16

// `time` is the most that the proposal may take, if the caller wants to keep some back.
pub data Order { step: Step, dwell: Dwell, time: Int?, margin: Margin = 0 }

// Why there's nothing to propose. With `step`, every patch lies in settled ground.
pub type Shortage = patches | step | exposure | time | quota

pub type Plan = scans(List<Scan>) | nothing(Shortage)

// The scans don't overlap each other or what's `barred`, which is the settled and the skipped
// ground, and they fit the time together. Each is chosen as the best use of the room that's left,
// and they're listed best first. Margins come last, and only get what no promising ground needs.
pub fn plan(logbook: Logbook, found: [Patch], barred: [Rect], order: Order, now: Moment) -> Plan {
  claim if result is :scans(scans) {
    every each in scans { not barred.any(area => area.overlaps(each.area())) }
  }

  // With their margins, they fit both the time that's left and the time that the caller allows.
  claim if result is :scans(scans) {
    needed = margins.total_time(scans, logbook.setup.overheads)
    needed <= logbook.time_left(now + time_to_answer) and needed <= (order.time else needed)
  }

  // A caller who hears that there are no patches will stop looking.
  claim (result is :nothing(:patches)) == found.is_empty()

  if found.is_empty() { return :nothing(:patches) }
  if logbook.scans_left() == 0 or logbook.pixels_left() == 0 { return :nothing(:quota) }

  sweep = Sweep { step: order.step, dwell: order.dwell, overheads: logbook.setup.overheads }
  spent =
    logbook.parts_without_room(logbook.sample(), order.dwell).map(part => part.snap_out(order.step))
  obstacles = spent + barred
  session = Room.left_in(logbook, now + time_to_answer)
  round = session.within(order.time)
  all = budget.cover_for(session, round, found, obstacles, sweep)
  if all.groups.is_empty() {
    // No patch is in skipped ground, so only settled ground can bar one.
    is_all_settled = cover.all_groups(found, barred, sweep, Policy {}).is_empty()
    return :nothing(if is_all_settled { :step } else { :exposure })
  }

  chosen = choose(copy all.groups[..all.ready], round, sweep, all.prices)
  if chosen.is_empty() { return :nothing(:time) }
  limits = Limits { area: logbook.sample(), obstacles, room: round, overheads: sweep.overheads }
  :scans(margins.add(chosen, order.margin, limits, Later { all, sweep, logbook, now }))
}

// A margin only widens the scans that there would have been without it, and keeps their order.
pub fn a_margin_costs_no_ground(
  logbook: Logbook,
  found: [Patch],
  barred: [Rect],
  order: Order,
  now: Moment,
) -> ProofOnly<Bool> {
  claim result

  wide = plan(logbook, found, barred, order, now)
  plain = plan(logbook, found, barred, Order { ..order, margin: 0 }, now)
  :scans(scans) = plain else return proof_only(wide == plain)
  proof_only(
    wide is :scans(widened)
      and widened.size == scans.size
      and every at, scan in widened { margins.is_widening(scan, scans[at], order.margin) },
  )
}

spec fn lie_in(parts: [Group], groups: [Group]) -> Bool {
  every part in parts {
    groups.any(whole => whole.scan.area().covers(part.scan.area()))
  }
}

fn choose(take groups: List<Group>, start: Room, sweep: Sweep, prices: Prices) -> List<Scan> {
  claim every each in result {
    (old groups).any(whole => whole.scan.area().covers(each.area()))
  }

  claim result.is_empty() or margins.total_time(result, sweep.overheads) <= start.time

  var room = start, chosen = List<Group>()
  while chosen.size < min(units.max_offers, start.scans) {
    invariant lie_in(groups, old groups) and lie_in(chosen, old groups)
    invariant chosen.sum(group => group.scan.time(sweep.overheads)) + room.time == start.time
    invariant chosen.is_empty() or room.time >= 0

    groups = trim_all(groups, room, sweep, prices)
    best = groups.remove(groups.find_max_by(group => group.worth_per_cost()) else break)
    room = room.after(best.scan, sweep)
    chosen.push(best)
  }

  // A later choice can be trimmed to a richer part than those before it.
  chosen.sort_by(group => -group.worth_per_time())
  chosen.map(group => group.scan)
}

fn trim_all(take groups: List<Group>, room: Room, sweep: Sweep, prices: Prices) -> List<Group> {
  claim lie_in(result, old groups)
  claim every group in result { room.holds(group.scan, sweep) }

  var kept = List<Group>()
  for group in take groups {
    if trim(group, room, sweep, prices) is some(trimmed) { kept.push(trimmed) }
  }

  kept
}

// Cuts strips off a group until it fits, each from the side that loses the least for the time that
// it saves. Returns none if not even one pixel fits.
fn trim(take whole: Group, room: Room, sweep: Sweep, prices: Prices) -> Group? {
  claim if result is some(trimmed) { (old whole).scan.area().covers(trimmed.scan.area()) }
  claim if result is some(trimmed) { room.holds(trimmed.scan, sweep) }

  var group = whole
  while not room.holds(group.scan, sweep) {
    group = try without_a_strip(group.scan)
      .map(area => {
        sweep.group(patches.clip(group.members, area), prices) else panic("it only got smaller")
      })
      .min_by(smaller => (group.worth - smaller.worth) / F64(group.time - smaller.time))
  }

  group
}

// A scan's area without a strip from each side in turn.
fn without_a_strip(scan: Scan) -> List<Rect> {
  claim every smaller in result { scan.area().covers(smaller) }

  area = scan.area()
  var choices = List<Rect>()
  if scan.rows > 1 {
    strip = scan.rows.ceil_div(trim_divisor) * scan.step
    choices.append([area.cut_at_y(area.bottom - strip).0, area.cut_at_y(area.top + strip).1])
  }

  if scan.columns > 1 {
    strip = scan.columns.ceil_div(trim_divisor) * scan.step
    choices.append([area.cut_at_x(area.right - strip).0, area.cut_at_x(area.left + strip).1])
  }

  choices
}
