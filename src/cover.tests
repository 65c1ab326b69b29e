import ./setup { Overheads }

// Covers the #s of a drawing and avoids its Xs, at a microsecond a pixel. Returns the drawing with
// a letter for each scan.
fn covered(drawing: [Str], setup: Int, turnaround: Int) -> List<Text> {
  var found = List<Patch>(), obstacles = List<Rect>()
  for y, line in drawing {
    for x, mark in line.bytes {
      area = Rect { left: x, top: y, right: x + 1, bottom: y + 1 }
      if mark == '#' { found.push(Patch { area, promise: 1.0 }) }
      if mark == 'X' { obstacles.push(area) }
    }
  }

  sweep = Sweep { step: 1, dwell: 1, overheads: Overheads { setup, turnaround } }
  areas = Cover(all_groups(found, obstacles, sweep, Policy {}), obstacles, sweep, Policy {}).groups
    .map(group => group.scan.area())
    .sorted_by(area => (area.top, area.left))
  List.filled_by(drawing.size, y => {
    var line = ""
    for x in 0..drawing[y].size {
      expect areas.count(area => area.has(x, y)) <= 1
      line.push(areas.find_where(area => area.has(x, y)).map(at => u8('a' + at)) else '.')
    }

    line
  })
}

test "patches side by side share their rows when turning around costs more than the gap" {
  drawing: List<Str> = ["##....##", "##....##"]
  expect covered(drawing, setup: 0, turnaround: 3) == ["aa....bb", "aa....bb"]
  expect covered(drawing, setup: 0, turnaround: 5) == ["aaaaaaaa", "aaaaaaaa"]
}

test "patches above each other stay apart when the rows between would cost more than a setup" {
  drawing: List<Str> = ["##", "..", "##"]
  expect covered(drawing, setup: 5, turnaround: 0) == ["aa", "aa", "aa"]
  expect covered(drawing, setup: 5, turnaround: 4) == ["aa", "..", "bb"]
}

test "a ring is scanned around the middle of its hole" {
  ring: List<Str> = ["########", "#......#", "#......#", "#......#", "########"]
  for line in covered(ring, setup: 1, turnaround: 0)[1..4] { expect line[2..6] == "...." }
}

test "a stray grain isn't scanned along with half of its neighbor" {
  drawing: List<Str> = ["######..", "######..", "######..", ".......#"]
  expect covered(drawing, setup: 2, turnaround: 1)
    == ["aaaaaa..", "aaaaaa..", "aaaaaa..", ".......b"]
}

test "no scan crosses an obstacle, however much that would save" {
  expect covered(["##X##"], setup: 1_000, turnaround: 1_000) == ["aa.bb"]
}

test "a patch that's too wide for one scan is shared between several" {
  patch = Patch { area: Rect { left: 0, top: 0, right: 10_000, bottom: 3 }, promise: 1.0 }
  sweep = Sweep { step: 1, dwell: 1, overheads: Overheads { setup: 1, turnaround: 1 } }
  expect all_groups([patch], [], sweep, Policy {}).sum(group => group.scan.pixel_count()) == 30_000
}

test "a vast patch isn't divided into more scans than could ever be made" {
  patch = Patch { area: Rect { left: 0, top: 0, right: 400_000, bottom: 400_000 }, promise: 1.0 }
  sweep = Sweep { step: 1, dwell: 1, overheads: Overheads { setup: 1, turnaround: 1 } }
  count = divide([patch], [], sweep, Policy {}).size
  expect 1 <= count <= max_groups
}

type Mark = empty | wanted | obstacle

test "every patch is covered and no obstacle is" (marks: [Mark; 36], setup: u8, turnaround: u8) {
  drawing = marks.chunks(6).map(row => row.map(mark => [".", "#", "X"][Int(mark)]).join(""))
  result = covered(drawing.map(line => line[..]), setup % 8, turnaround % 8).join("")
  for at, mark in marks {
    if mark is :wanted { expect result[at] != '.' }
    if mark is :obstacle { expect result[at] == '.' }
  }
}

// ## Patches that are too large for a scan

// In pixels. A scan is at most 4,096 on a side.
table Span | pixels: Int {
  thin     | 1
  small    | 300
  over     | 4_097
  wide     | 17_000
  vast     | 100_000
}

type Promise = Int where 1 <= it <= 3
data Block { width: Span, height: Span, promise: Promise, is_blocked: Bool }
type Blocks = List<Block> where it.size <= 6

// The pixels in the patches that have at least this promise.
fn pixels_as_good(found: [Patch], promise: F64, step: Int) -> Int {
  found
    .filter(patch => patch.promise >= promise)
    .sum(patch => patch.area.spot_count() / step / step)
}

test "however large the patches, they make few groups, which hold the best that a session can scan" (
  blocks: Blocks,
) {
  step = each(1, 3)
  var found = List<Patch>(), free = List<Patch>(), obstacles = List<Rect>(), top = 0
  for block in blocks {
    bottom = top + block.height.pixels * step
    area = Rect { left: 0, top, right: block.width.pixels * step, bottom }
    patch = Patch { area, promise: F64(block.promise) }
    found.push(patch)
    if block.is_blocked { obstacles.push(area) } else { free.push(patch) }
    top = bottom
  }

  sweep = Sweep { step, dwell: 1, overheads: Overheads { setup: 1, turnaround: 1 } }
  groups = divide(found, obstacles, sweep, Policy {})
  count = groups.size
  expect count <= 64 * blocks.size

  kept = groups.flat_map(group => group.members)
  for promise in [1.0, 2.0, 3.0] {
    usable = min(pixels_as_good(free, promise, step), units.max_pixels)
    expect pixels_as_good(kept, promise, step) >= usable
  }
}
