// The time, pixels and scans that a session has left, or that one proposal may take.
import ./cover { Cover }
import ./logbook { Logbook }
import ./scan { Scan }
import ./sweep { Sweep }

// A proposal that ran right up to the end of the shift would be too long by the time it was read.
pub const time_to_answer = 1m

pub data Room { time: Int, pixels: Int, scans: Int }

pub type Resource = time | pixels | scans

pub fn Room.left_in(logbook: Logbook, when: Moment) -> Room {
  Room { time: logbook.time_left(when), pixels: logbook.pixels_left(), scans: logbook.scans_left() }
}

// The same room, with no more time than the limit, if there is one.
pub fn Room.within(self, limit: Int?) -> Room {
  Room { ..self, time: min(@time, limit else @time) }
}

pub fn Room.holds(self, scan: Scan, sweep: Sweep) -> Bool {
  scan.time(sweep.overheads) <= @time and scan.pixel_count() <= @pixels and @scans >= 1
}

pub fn Room.after(self, scan: Scan, sweep: Sweep) -> Room {
  Room {
    time: @time - scan.time(sweep.overheads),
    pixels: @pixels - scan.pixel_count(),
    scans: @scans - 1,
  }
}

// How far a cover gets, if its groups are taken in order. `worth` includes a share of the first one
// that doesn't fit.
pub data Reach { count: Size, worth: F64, runs_out: Resource? }

pub fn Room.reach(self, all: Cover, sweep: Sweep) -> Reach {
  var left = self, worth = 0.0
  for count, group in all.groups {
    if left.scans == 0 { return Reach { count, worth, runs_out: :scans } }
    if not left.holds(group.scan, sweep) {
      by_time = F64(left.time) / F64(group.time)
      by_pixels = F64(left.pixels) / F64(group.scan.pixel_count())
      worth += group.worth * min(by_time, by_pixels)
      return Reach { count, worth, runs_out: if by_time <= by_pixels { :time } else { :pixels } }
    }

    left = left.after(group.scan, sweep)
    worth += group.worth
  }

  Reach { count: all.groups.size, worth, runs_out: none }
}

pub fn Room.holds_all(self, all: Cover, sweep: Sweep) -> Bool {
  @reach(all, sweep).runs_out is none
}
