// The parts of a sample that the caller has named, and the ground that they leave a goal.
import ./picture { Pixel }
import ./rect { Rect }

// Its edges are on the survey's grid, so each pixel is wholly inside it or wholly outside.
pub data Region { name: Text, area: Rect, is_skipped: Bool }

// Where a goal looks, which is an area less all that's skipped.
pub data Ground { area: Rect, skipped: List<Rect> = [] }

pub spec fn Ground.has(self, x: Int, y: Int) -> Bool {
  @area.has(x, y) and not @skipped.any(area => area.has(x, y))
}

pub fn Ground.covers(self, part: Rect) -> Bool {
  claim if result {
    every x: Int, y: Int { not part.has(x, y) or @has(x, y) }
  }

  @area.covers(part) and not @skipped.any(area => area.overlaps(part))
}

// Returns the pixels that are in this ground, in their order.
pub fn Ground.select(self, pixels: [Pixel]) -> List<Pixel> {
  pixels.filter(pixel => @covers(pixel.area()))
}
