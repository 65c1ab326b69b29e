import ./rect { Rect }

// One row of a survey.
fn survey(cells: [u32?]) -> List<Pixel> {
  var pixels = List<Pixel>()
  for at, cell in cells {
    if cell is some(reading) {
      pixels.push(Pixel { x: u32(at * 10), y: 0, step: 10, reading })
    }
  }

  pixels
}

fn everywhere() -> Scope {
  Scope { ground: Ground { area: Rect { left: 0, top: 0, right: 1_000, bottom: 10 } } }
}

test "the default threshold clears the noise, and one huge grain doesn't hide a small one" {
  pixels = survey([100, 104, 100, 104, 100, 300, 100, 104, 100, 90_000, 100, 104, 100, 104])
  expect default_threshold(:rich, pixels, everywhere()) == 120
  expect default_threshold(:edge, pixels, everywhere()) == 20
}

test "a tiny survey's one feature can't be told from noise" {
  expect default_threshold(each(Kind.all), survey([0, 900, 0]), everywhere()) fails :threshold(
    some(900)
  )
}

test "nothing stands out in a flat or an empty survey" {
  expect default_threshold(:rich, survey([7, 7, 7]), everywhere()) fails :threshold(some(7))
  expect default_threshold(:rich, survey([1_000_000_000]), everywhere()) fails :threshold(
    some(1_000_000_000)
  )
  expect default_threshold(each(Kind.all), survey([none, none]), everywhere()) fails :threshold(
    none
  )
}

test "unmeasured cells don't lower the background" {
  expect default_threshold(
    :rich,
    survey([none, none, none, 500, 500, 500, 505, none, none]),
    everywhere(),
  ) == 505
}

test "a gap makes no boundary, and a zero does" {
  pixels = survey([500, none, 500, 0])
  expect Neighbors(pixels).largest_jump(pixels[0]) is none
  expect Neighbors(pixels).largest_jump(pixels[1]) == 500
}
