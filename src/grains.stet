// Tells one grain from another. A *grain* is promising ground that hangs together, if only by a
// corner.
import graph { UnionFind }
import ./patches { Patch }

// Returns each grain's patches.
pub fn find(found: [Patch]) -> List<List<Patch>> {
  var touching = UnionFind(), upright = List<Side>(), level = List<Side>()
  for at, patch in found {
    area = patch.area
    for x in [area.left, area.right] {
      upright.push(Side { line: x, from: area.top, to: area.bottom, at })
    }

    for y in [area.top, area.bottom] {
      level.push(Side { line: y, from: area.left, to: area.right, at })
    }
  }

  join_along(upright, edit touching)
  join_along(level, edit touching)
  var grains = Map<Size, List<Patch>>()
  for at, patch in found { grains.get_or_insert(touching.find(at), []).push(patch) }
  grains.values()
}

// One side of the patch at a position.
data Side { line: Int, from: Int, to: Int, at: Size }

// Joins the patches whose sides meet on the same line.
fn join_along(take sides: List<Side>, edit touching: UnionFind) {
  sides.sort_by(side => (side.line, side.from))
  var farthest = sides.first() else return
  for side in sides {
    meets = side.line == farthest.line and side.from <= farthest.to
    if meets { _ = touching.union(side.at, farthest.at) }
    if not meets or side.to > farthest.to { farthest = side }
  }
}
