// A scan whose pixels are single spots.
fn block(x: Int, y: Int, columns: Int, rows: Int) -> Scan {
  Scan { x, y, columns, rows, step: 1, dwell: 1 }
}

const ample = Room { time: 1_000_000, pixels: 1_000_000, scans: 20 }

// A sample of 100 by 100 spots, where a scan takes 10 + rows * (columns + 3).
fn roomy(obstacles: [Rect]) -> Limits {
  Limits {
    area: block(0, 0, 100, 100).area(),
    obstacles,
    room: ample,
    overheads: Overheads { setup: 10, turnaround: 3 },
  }
}

const grain = block(50, 50, 2, 2)

test "a margin is rounded up to whole pixels" {
  coarse = Scan { ..grain, step: 10 }
  expect widen([coarse], each(11, 19, 20), roomy([]))
    == [Scan { ..coarse, x: 30, y: 30, columns: 6, rows: 6 }]
  expect widen([coarse], 0, roomy([])) == [coarse]
}

test "a side stops at the sample's edge or an obstacle, and the others get their margin" {
  expect widen([block(1, 97, 2, 2)], 5, roomy([])) == [block(0, 92, 8, 8)]
  expect widen([grain], 5, roomy([block(54, 51, 1, 1).area()])) == [block(45, 45, 9, 12)]
}

test "an obstacle off a corner stops only the side that loses less" {
  expect widen([grain], 5, roomy([block(48, 46, 1, 1).area()])) == [block(45, 47, 12, 10)]
  expect widen([grain], 5, roomy([block(46, 48, 1, 1).area()])) == [block(47, 45, 10, 12)]
}

test "the earlier scan gets the ground between two, and none of the later one's own" {
  next = block(55, 50, 2, 2)
  expect widen([grain, next], 5, roomy([])) == [block(45, 45, 10, 12), block(55, 45, 7, 12)]
  expect widen([next, grain], 5, roomy([])) == [block(52, 45, 10, 12), block(45, 45, 7, 12)]
}

test "too little time or too few pixels go to the earlier scan, on all of its sides" {
  far = block(10, 10, 2, 2)
  room = each(Room { ..ample, time: 64 + 20 }, Room { ..ample, pixels: 36 + 4 })
  expect widen([grain, far], 5, Limits { ..roomy([]), room }) == [block(48, 48, 6, 6), far]
}

test "time that's too little for another row still buys columns" {
  strip = block(40, 50, 20, 1)
  expect widen([strip], 5, Limits { ..roomy([]), room: ample.within(33 + 7) })
    == [block(36, 50, 27, 1)]
}

test "a margin stops at the most pixels that a scan can have on a side" {
  limits = Limits { ..roomy([]), area: Rect { left: 0, top: 0, right: 300_000, bottom: 3 } }
  expect widen([block(150_000, 1, 2, 1)], units.max_margin, limits)
    == [block(150_000 - 2_047, 0, max_side, 3)]
}

// ## Drawn proposals

type Place = Int where 0 <= it < 12
type Length = Int where 1 <= it <= 3
type Spare = Int where 0 <= it <= 300
type Reach = Int where 0 <= it <= 40

// Some pixels of a sample that has 12 by 12, at a step of 3.
data Block { column: Place, row: Place, columns: Length, rows: Length }

fn Block.scan(self) -> Scan {
  columns = min(@columns, 12 - @column)
  Scan { x: @column * 3, y: @row * 3, columns, rows: min(@rows, 12 - @row), step: 3, dwell: 2 }
}

fn time_of(area: Rect) -> Int { 10 + area.height() / 3 * (area.width() / 3 * 2 + 3) }

// Whether the areas make a proposal that's within the limits.
fn is_proposal(areas: [Rect], limits: Limits) -> Bool {
  areas.sum(time_of) <= limits.room.time
    and areas.sum(area => area.spot_count() / 9) <= limits.room.pixels
    and areas.all(area => {
      limits.area.covers(area)
        and areas.count(other => other.overlaps(area)) == 1
        and not limits.obstacles.any(obstacle => obstacle.overlaps(area))
    })
}

// Tries each side in turn, a pixel at a time.
fn widen_plainly(scans: [Scan], margin: Int, limits: Limits) -> List<Rect> {
  var areas = scans.map(scan => scan.area())
  for at in 0..areas.size {
    for _ in 0..margin by 3 {
      for (left, right, top, bottom) in [(3, 0, 0, 0), (0, 3, 0, 0), (0, 0, 3, 0), (0, 0, 0, 3)] {
        before = areas[at]
        areas[at].left -= left
        areas[at].right += right
        areas[at].top -= top
        areas[at].bottom += bottom
        if not is_proposal(areas, limits) { areas[at] = before }
      }
    }
  }

  areas
}

test "margins are those that a pixel at a time would give" (
  drawn: [Block; 4],
  in_the_way: [Block; 3],
  margin: Reach,
  spare_time: Spare,
  spare_pixels: Spare,
) {
  sample = Rect { left: 0, top: 0, right: 36, bottom: 36 }
  obstacles = in_the_way.map(each => each.scan().area())
  open = Limits { ..roomy(obstacles), area: sample }
  var scans = List<Scan>()
  for each in drawn {
    if is_proposal((scans + [each.scan()]).map(scan => scan.area()), open) {
      scans.push(each.scan())
    }
  }

  room = Room {
    ..ample,
    time: scans.sum(scan => time_of(scan.area())) + spare_time,
    pixels: scans.sum(scan => scan.pixel_count()) + spare_pixels,
  }

  limits = Limits { ..open, room }
  areas = widen(scans, margin, limits).map(scan => scan.area())
  expect is_proposal(areas, limits)
  expect areas == widen_plainly(scans, margin, limits)
}
