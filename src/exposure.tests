import tasks

type Small = Int where 0 <= it <= 6
data Stamp { x: Small, y: Small, width: Small, height: Small, dwell: Small }

test "the parts hold each spot that's over once, and no others" (
  stamps: List<Stamp>,
  limit: Small,
) {
  var exposures = List<Exposure>(), totals = Map<(Int, Int), Int>()
  for Stamp { x, y, width, height, dwell } in stamps {
    area = Rect { left: x, top: y, right: x + width, bottom: y + height }
    exposures.push(Exposure { area, dwell: dwell + 1 })
    for i in 0..width * height {
      totals.get_or_insert((x + i % width, y + i / width), 0) += dwell + 1
    }
  }

  parts = parts_over(Rect { left: 1, top: 2, right: 9, bottom: 8 }, limit, exposures)
  for x in 0..12 {
    for y in 0..12 {
      is_over = 1 <= x < 9 and 2 <= y < 8 and (totals.get((x, y)) else 0) > limit
      expect parts.count(part => part.has(x, y)) == if is_over { 1 } else { 0 }
    }
  }
}

test "two scans add up only where they cross" {
  across = Exposure { area: Rect { left: 0, top: 4, right: 9, bottom: 5 }, dwell: 6 }
  down = Exposure { area: Rect { left: 2, top: 0, right: 3, bottom: 9 }, dwell: 5 }
  sample = Rect { left: 0, top: 0, right: 9, bottom: 9 }
  expect parts_over(sample, 11, [across, down]) == []
  expect parts_over(sample, 10, [across, down]) == [Rect { left: 2, top: 4, right: 3, bottom: 5 }]
}

// ## Work
// A check holds up every other visitor's changes. Tests count work, and don't time it.

const grid = Rect { left: 0, top: 0, right: 1_000, bottom: 1_000 }

// Strips down the grid, and as many across it.
fn crossed_strips(count: Size) -> List<Exposure> {
  down = List.filled_by(count, i => Rect { ..grid, left: i * 4, right: i * 4 + 2 })
  across = List.filled_by(count, i => Rect { ..grid, top: i * 4, bottom: i * 4 + 2 })
  (down + across).map(area => Exposure { area, dwell: 1 })
}

type Place = front | middle | back

// Builds the list again from its last item, putting each in the pattern's next place.
fn reordered(exposures: [Exposure], pattern: [Place]) -> List<Exposure> {
  var ordered = List<Exposure>()
  for at, each in reverse exposures {
    place = match pattern[at % pattern.size] {
      :front => 0
      :middle => (ordered.size + 1) / 2
      :back => ordered.size
    }

    ordered.insert(place, each)
  }

  ordered
}

// A test fails if its work is stopped at a limit.
fn check_quickly(exposures: [Exposure]) {
  limits = tasks.Limits { cpu: :total(400ms) }
  expect tasks.isolated(limits: limits, () => parts_over(grid, 2, exposures)) == []
}

test "scans that were made in order are checked quickly" { check_quickly(crossed_strips(250)) }

test "so are scans that were made from the middle of the list outward" {
  check_quickly(reordered(crossed_strips(250), [:middle]))
}

test "so are scans in each other such order, whichever way the first ones lie" {
  set_time_limit(120s)
  strips = each(crossed_strips(250), crossed_strips(250).reversed())
  check_quickly(reordered(strips, [each(Place.all), each(Place.all)]))
}
