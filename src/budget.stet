// Chooses how to cover all of the promising ground, given what the session has left.
import ./cover { Cover, Group, Sweep }
import ./patches { Patch }
import ./rect { Rect }
import ./scan { Scan }
import ./units

// What a session or a proposal still has room for.
pub data Room { time: Int, pixels: Int, scans: Int }

pub fn Room.holds(self, scan: Scan, sweep: Sweep) -> Bool {
  scan.time(sweep.overheads) <= @time and scan.pixel_count() <= @pixels and @scans >= 1
}

pub fn Room.after(self, scan: Scan, sweep: Sweep) -> Room {
  Room {
    time: @time - scan.time(sweep.overheads),
    pixels: @pixels - scan.pixel_count(),
    scans: @scans - 1,
  }
}

// How many of a cover's groups fit, if they're taken in order.
fn Room.reach(self, all: Cover, sweep: Sweep) -> Size {
  var left = self
  for at, group in all.groups {
    if not left.holds(group.scan, sweep) { return at }
    left = left.after(group.scan, sweep)
  }

  all.groups.size
}

// Returns the quickest cover if that fits, and otherwise one that has the best ground by itself.
pub fn cover_within(room: Room, found: [Patch], obstacles: [Rect], sweep: Sweep) -> Cover {
  claim cover.avoid(result.groups, obstacles)

  whole = Cover(found, obstacles, sweep)
  if room.reach(whole, sweep) == whole.groups.size { return whole }

  var best = Cover(found, obstacles, Sweep { ..sweep, bar: F64.infinity() })

  // Parting a grain's core from its rim is a waste if there's room for both. The first ground
  // that's left out may be the grain's host or a piece of its rim, so this tries a bar on each side
  // of it.
  for factor in [cover.far, 1.0 / cover.far] {
    reached = room.reach(best, sweep)
    left_out = best.groups.get(reached) else break
    bar = left_out.worth_per_time() * factor
    mended = Cover(found, obstacles, Sweep { ..sweep, bar })
    if gains_on(mended.groups[..room.reach(mended, sweep)], best.groups[..reached]) {
      best = mended
    }
  }

  best
}

// Whether the groups hold every patch of the others, and would make a better first proposal.
fn gains_on(groups: [Group], others: [Group]) -> Bool {
  areas = groups.map(group => group.scan.area())
  worth_of(groups.first_items(units.max_offers)) > worth_of(others.first_items(units.max_offers))
    and others.all(other => other.members.all(patch => areas.any(area => area.covers(patch.area))))
}

fn worth_of(groups: [Group]) -> F64 {
  var worth = 0.0
  for group in groups { worth += group.worth }
  worth
}
