type Small = Int where 0 <= it <= 6
data Stamp { x: Small, y: Small, width: Small, height: Small, dwell: Small }

test "the parts hold each spot that's over once, and no others" (
  stamps: List<Stamp>,
  limit: Small,
) {
  var exposures = List<Exposure>(), totals = Map<(Int, Int), Int>()
  for Stamp { x, y, width, height, dwell } in stamps {
    area = Rect { left: x, top: y, right: x + width, bottom: y + height }
    exposures.push(Exposure { area, dwell: dwell + 1 })
    for i in 0..width * height {
      totals.get_or_insert((x + i % width, y + i / width), 0) += dwell + 1
    }
  }

  parts = parts_over(Rect { left: 1, top: 2, right: 9, bottom: 8 }, limit, exposures)
  for x in 0..12 {
    for y in 0..12 {
      is_over = 1 <= x < 9 and 2 <= y < 8 and (totals.get((x, y)) else 0) > limit
      expect parts.count(part => part.has(x, y)) == if is_over { 1 } else { 0 }
    }
  }
}

test "two scans add up only where they cross" {
  across = Exposure { area: Rect { left: 0, top: 4, right: 9, bottom: 5 }, dwell: 6 }
  down = Exposure { area: Rect { left: 2, top: 0, right: 3, bottom: 9 }, dwell: 5 }
  sample = Rect { left: 0, top: 0, right: 9, bottom: 9 }
  expect parts_over(sample, 11, [across, down]) == []
  expect parts_over(sample, 10, [across, down]) == [Rect { left: 2, top: 4, right: 3, bottom: 5 }]
}
