// A rectangle of spots. It includes its left and top edges, and not its right and bottom ones.

pub data Rect { left: Int, top: Int, right: Int, bottom: Int }

pub fn Rect.width(self) -> Int { @right - @left }

pub fn Rect.height(self) -> Int { @bottom - @top }

pub fn Rect.spot_count(self) -> Int { @width() * @height() }

pub fn Rect.is_empty(self) -> Bool { @left >= @right or @top >= @bottom }

pub fn Rect.has(self, x: Int, y: Int) -> Bool { @left <= x < @right and @top <= y < @bottom }

pub fn Rect.covers(self, other: Rect) -> Bool {
  @left <= other.left and other.right <= @right and @top <= other.top and other.bottom <= @bottom
}

// This is empty if they share no spot.
pub fn Rect.intersection(self, other: Rect) -> Rect {
  Rect {
    left: max(@left, other.left),
    top: max(@top, other.top),
    right: min(@right, other.right),
    bottom: min(@bottom, other.bottom),
  }
}

pub fn Rect.overlaps(self, other: Rect) -> Bool { not @intersection(other).is_empty() }

// The smallest rectangle that covers both.
pub fn Rect.bounds_with(self, other: Rect) -> Rect {
  Rect {
    left: min(@left, other.left),
    top: min(@top, other.top),
    right: max(@right, other.right),
    bottom: max(@bottom, other.bottom),
  }
}

// Grows this by the same length on every side.
pub fn Rect.padded(self, length: Int) -> Rect {
  Rect {
    left: @left - length,
    top: @top - length,
    right: @right + length,
    bottom: @bottom + length,
  }
}

pub fn Rect.moved(self, across: Int, down: Int) -> Rect {
  Rect { left: @left + across, top: @top + down, right: @right + across, bottom: @bottom + down }
}

// Whether they touch along more than a corner, without overlapping.
pub fn Rect.shares_a_side_with(self, other: Rect) -> Bool {
  contact = @intersection(other)
  min(contact.width(), contact.height()) == 0 and max(contact.width(), contact.height()) > 0
}

pub fn Rect.is_on_grid(self, step: Int) -> Bool {
  @left % step == 0 and @top % step == 0 and @right % step == 0 and @bottom % step == 0
}

// Grows this until its edges are multiples of the step.
pub fn Rect.snap_out(self, step: Int) -> Rect {
  Rect {
    left: @left - @left.floor_mod(step),
    top: @top - @top.floor_mod(step),
    right: @right.round_up(step),
    bottom: @bottom.round_up(step),
  }
}

// Whether `next` shares the whole of this one's right side, or the whole of its bottom.
pub fn Rect.adjoins(self, next: Rect) -> Bool {
  (next.left == @right and next.top == @top and next.bottom == @bottom)
    or (next.top == @bottom and next.left == @left and next.right == @right)
}

pub fn Rect.cut_at_x(self, x: Int) -> (Rect, Rect) {
  (Rect { ..self, right: x }, Rect { ..self, left: x })
}

pub fn Rect.cut_at_y(self, y: Int) -> (Rect, Rect) {
  (Rect { ..self, bottom: y }, Rect { ..self, top: y })
}

// What's left of this outside another, with its rows as long as they can be.
pub fn Rect.without(self, other: Rect) -> List<Rect> {
  hole = @intersection(other)
  if hole.is_empty() { return [self] }
  around = [
    Rect { ..self, bottom: hole.top },
    Rect { ..hole, left: @left, right: hole.left },
    Rect { ..hole, left: hole.right, right: @right },
    Rect { ..self, top: hole.bottom },
  ]
  around.filter(part => not part.is_empty())
}

// Cuts this in two along an edge of a rectangle that covers only part of it.
pub fn Rect.cut_along(self, other: Rect) -> (Rect, Rect) {
  require @overlaps(other) and not other.covers(self)

  if other.left > @left { return @cut_at_x(other.left) }
  if other.right < @right { return @cut_at_x(other.right) }
  @cut_at_y(if other.top > @top { other.top } else { other.bottom })
}
