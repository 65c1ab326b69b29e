// Covers the #s of a drawing and avoids its Xs, at a microsecond a pixel. Returns the drawing with
// a letter for each scan.
fn covered(drawing: [Str], setup: Int, turnaround: Int) -> List<Text> {
  var found = List<Patch>(), obstacles = List<Rect>()
  for y, line in drawing {
    for x, mark in line.bytes {
      area = Rect { left: x, top: y, right: x + 1, bottom: y + 1 }
      if mark == '#' { found.push(Patch { area, promise: 1.0 }) }
      if mark == 'X' { obstacles.push(area) }
    }
  }

  sweep = Sweep { step: 1, dwell: 1, overheads: Overheads { setup, turnaround } }
  areas = best_groups(found, obstacles, sweep)
    .map(group => group.scan.area())
    .sorted_by(area => (area.top, area.left))
  List.filled_by(drawing.size, y => {
    var line = ""
    for x in 0..drawing[y].size {
      expect areas.count(area => area.has(x, y)) <= 1
      line.push(areas.find_where(area => area.has(x, y)).map(at => u8('a' + at)) else '.')
    }

    line
  })
}

test "patches side by side share their rows when turning around costs more than the gap" {
  drawing: List<Str> = ["##....##", "##....##"]
  expect covered(drawing, setup: 0, turnaround: 3) == ["aa....bb", "aa....bb"]
  expect covered(drawing, setup: 0, turnaround: 5) == ["aaaaaaaa", "aaaaaaaa"]
}

test "patches above each other stay apart when the rows between would cost more than a setup" {
  drawing: List<Str> = ["##", "..", "##"]
  expect covered(drawing, setup: 5, turnaround: 0) == ["aa", "aa", "aa"]
  expect covered(drawing, setup: 5, turnaround: 4) == ["aa", "..", "bb"]
}

test "a ring is scanned around the middle of its hole" {
  ring: List<Str> = ["########", "#......#", "#......#", "#......#", "########"]
  for line in covered(ring, setup: 1, turnaround: 0)[1..4] { expect line[2..6] == "...." }
}

test "a stray grain isn't scanned along with half of its neighbor" {
  drawing: List<Str> = ["######..", "######..", "######..", ".......#"]
  expect covered(drawing, setup: 2, turnaround: 1)
    == ["aaaaaa..", "aaaaaa..", "aaaaaa..", ".......b"]
}

test "no scan crosses an obstacle, however much that would save" {
  expect covered(["##X##"], setup: 1_000, turnaround: 1_000) == ["aa.bb"]
}

test "a patch that's too wide for one scan is shared between several" {
  patch = Patch { area: Rect { left: 0, top: 0, right: 10_000, bottom: 3 }, promise: 1.0 }
  sweep = Sweep { step: 1, dwell: 1, overheads: Overheads { setup: 1, turnaround: 1 } }
  expect best_groups([patch], [], sweep).sum(group => group.scan.pixel_count()) == 30_000
}

test "a vast patch isn't divided into more scans than could ever be made" {
  patch = Patch { area: Rect { left: 0, top: 0, right: 400_000, bottom: 400_000 }, promise: 1.0 }
  sweep = Sweep { step: 1, dwell: 1, overheads: Overheads { setup: 1, turnaround: 1 } }
  count = divide([patch], [], sweep).size
  expect 1 <= count <= max_groups
}

type Mark = empty | wanted | obstacle

test "every patch is covered and no obstacle is" (marks: [Mark; 36], setup: u8, turnaround: u8) {
  drawing = marks.chunks(6).map(row => row.map(mark => [".", "#", "X"][Int(mark)]).join(""))
  result = covered(drawing.map(line => line[..]), setup % 8, turnaround % 8).join("")
  for at, mark in marks {
    if mark is :wanted { expect result[at] != '.' }
    if mark is :obstacle { expect result[at] == '.' }
  }
}
