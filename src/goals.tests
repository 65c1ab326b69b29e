// One row of a survey.
fn survey(cells: [u32?]) -> List<Pixel> {
  var pixels = List<Pixel>()
  for at, cell in cells {
    if cell is some(reading) {
      pixels.push(Pixel { x: u32(at * 10), y: 0, step: 10, reading })
    }
  }

  pixels
}

test "the default threshold clears the noise, and one huge grain doesn't hide a small one" {
  pixels = survey([100, 104, 100, 104, 100, 300, 100, 104, 100, 90_000, 100, 104, 100, 104])
  expect default_threshold(:rich, pixels) == 120
  expect default_threshold(:edge, pixels) == 20
}

test "a tiny survey's one feature isn't taken for noise" {
  expect default_threshold(:rich, survey([0, 900, 0])) == 450
  expect default_threshold(:edge, survey([0, 900, 0])) == 450
}

test "nothing stands out in a flat or an empty survey" {
  expect default_threshold(:rich, survey([7, 7, 7])) == 8
  expect default_threshold(:rich, survey([1_000_000_000])) == 1_000_000_001
  expect default_threshold(each(Kind.all), survey([none, none])) == 1
}

test "unmeasured cells don't lower the background" {
  expect default_threshold(:rich, survey([none, none, none, 500, 500, none, none])) == 501
}

test "a gap makes no boundary, and a zero does" {
  pixels = survey([500, none, 500, 0])
  expect Readings(pixels).largest_jump(pixels[0]) is none
  expect Readings(pixels).largest_jump(pixels[1]) == 500
}
