import ./rect { Rect }

type Place = Int where 0 <= it < 12
type Length = Int where 1 <= it <= 4

fn touch(a: Patch, b: Patch) -> Bool { a.area.padded(1).overlaps(b.area) }

test "patches are in one grain exactly when a chain of touching ones links them" (
  drawn: List<(Place, Place, Length, Length)>,
) {
  var found = List<Patch>()
  for (left, top, width, height) in drawn {
    area = Rect { left, top, right: left + width, bottom: top + height }
    if not found.any(other => other.area.overlaps(area)) {
      found.push(Patch { area, promise: 1.0 })
    }
  }

  all = find(found)
  expect all.sum(grain => grain.size) == found.size
  for grain in all {
    var linked: List<Patch> = [grain[0]]
    for _ in found {
      linked = found.filter(patch => linked.any(other => touch(patch, other)))
    }

    expect grain == linked
  }
}
