// Rectangles of pixels, which are all that the planner knows about where a layer paints.
import ./visibility

// The right and bottom edges are outside the area. It's empty unless they're past the other two.
pub data Area { left: Int, top: Int, right: Int, bottom: Int }

pub const nowhere = Area { left: 0, top: 0, right: 0, bottom: 0 }

pub spec fn Area.has_pixel(self, x: Int, y: Int) -> Bool {
  @left <= x < @right and @top <= y < @bottom
}

spec fn Area.holds(self, other: Area) -> Bool {
  other.is_empty()
    or (@left <= other.left
      and @top <= other.top
      and other.right <= @right
      and other.bottom <= @bottom)
}

pub fn Area.is_empty(self) -> Bool { @left >= @right or @top >= @bottom }

pub fn Area.intersection(self, other: Area) -> Area {
  claim every x: Int, y: Int {
    result.has_pixel(x, y) == (@has_pixel(x, y) and other.has_pixel(x, y))
  }

  Area {
    left: max(@left, other.left),
    top: max(@top, other.top),
    right: min(@right, other.right),
    bottom: min(@bottom, other.bottom),
  }
}

// Returns the smallest area that holds both.
pub fn Area.hull(self, other: Area) -> Area {
  claim every x: Int, y: Int {
    if @has_pixel(x, y) or other.has_pixel(x, y) { result.has_pixel(x, y) }
  }

  claim every box: Area {
    if box.holds(self) and box.holds(other) { box.holds(result) }
  }

  if other.is_empty() { return self }
  if @is_empty() { return other }

  Area {
    left: min(@left, other.left),
    top: min(@top, other.top),
    right: max(@right, other.right),
    bottom: max(@bottom, other.bottom),
  }
}

pub fn hull_of(areas: [Area]) -> Area {
  claim result == visibility.box_around(areas)
  claim every part in areas {
    every x: Int, y: Int {
      if part.has_pixel(x, y) { result.has_pixel(x, y) }
    }
  }

  var hull = nowhere
  for part in areas { hull = hull.hull(part) }

  hull
}

pub fn Area.overlaps(self, other: Area) -> Bool {
  claim result == any x: Int, y: Int { @has_pixel(x, y) and other.has_pixel(x, y) }

  common = @intersection(other)
  prove common.is_empty()
    or (@has_pixel(common.left, common.top) and other.has_pixel(common.left, common.top))
  not common.is_empty()
}

pub fn Area.covers(self, other: Area) -> Bool {
  claim if result {
    every x: Int, y: Int {
      if other.has_pixel(x, y) { @has_pixel(x, y) }
    }
  }

  @intersection(other) == other
}

// Whether this area is partly on the other and partly off it.
pub fn Area.straddles(self, other: Area) -> Bool {
  claim result
    == ((any x: Int, y: Int { @has_pixel(x, y) and other.has_pixel(x, y) })
      and any x: Int, y: Int { @has_pixel(x, y) and not other.has_pixel(x, y) })

  prove not @overlaps(other)
    or other.covers(self)
    or (@has_pixel(@left, @top) and not other.has_pixel(@left, @top))
    or (@has_pixel(@right - 1, @bottom - 1) and not other.has_pixel(@right - 1, @bottom - 1))
  @overlaps(other) and not other.covers(self)
}

pub spec fn Area.shows_through(self, covers: [Area], x: Int, y: Int) -> Bool {
  @has_pixel(x, y) and every cover in covers { not cover.has_pixel(x, y) }
}

// Whether the covers hide every pixel of this area between them.
pub fn Area.is_hidden_by(self, covers: [Area]) -> Bool {
  claim result == not any x: Int, y: Int { @shows_through(covers, x, y) }

  if @is_empty() or covers.any(cover => cover.covers(self)) { return true }

  touching = covers.filter(cover => cover.overlaps(self))
  if touching.is_empty() {
    prove @shows_through(covers, @left, @top)
    return false
  }

  // Cutting out the middle one halves a row of tiles, which keeps the recursion shallow.
  for part in @parts_outside(touching[touching.size / 2]) {
    if not part.is_hidden_by(touching) { return false }
  }

  true
}

// Returns what's above, below, left of and right of the hole. Any of them may be empty.
fn Area.parts_outside(self, hole: Area) -> [Area; 4] {
  beside = Area { ..self, top: max(@top, hole.top), bottom: min(@bottom, hole.bottom) }
  [
    Area { ..self, bottom: min(@bottom, hole.top) },
    Area { ..self, top: max(@top, hole.bottom) },
    Area { ..beside, right: min(@right, hole.left) },
    Area { ..beside, left: max(@left, hole.right) },
  ]
}
