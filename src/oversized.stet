// A patch is *oversized* if it's too large for one scan. One can make a thousand groups, so the
// best are divided first, and those that a session could never reach are left out.
import ./patches { Patch }
import ./sweep { Group }
import ./units { Step }

// Returns both lists, with the one that has the best oversized patch first.
pub fn best_first(
  take first: List<Patch>,
  take second: List<Patch>,
  step: Step,
) -> (List<Patch>, List<Patch>) {
  if best_promise(second, step) > best_promise(first, step) {
    (second, first)
  } else {
    (first, second)
  }
}

// Drops the oversized patches if `sooner` already has all that a session can scan, and none of that
// is poorer.
pub fn drop_unreachable(edit later: List<Patch>, sooner: [Group], step: Step) {
  promise = best_promise(later, step)
  if promise > 0.0 and fills_a_session(sooner, promise, step) {
    later.retain(patch => not is_oversized(patch, step))
  }
}

fn is_oversized(patch: Patch, step: Step) -> Bool {
  max(patch.area.width(), patch.area.height()) > units.max_side * step
}

// The highest promise of the oversized patches, or 0 if there are none.
fn best_promise(members: [Patch], step: Step) -> F64 {
  var best = 0.0
  for patch in members {
    if is_oversized(patch, step) { best = max(best, patch.promise) }
  }

  best
}

// Whether the groups have as many pixels as a session may scan, all with at least this promise.
fn fills_a_session(groups: [Group], promise: F64, step: Step) -> Bool {
  spots = groups.sum(group => {
    group.members.sum(patch => if patch.promise >= promise { patch.area.spot_count() } else { 0 })
  })

  spots >= units.max_pixels * step * step
}
