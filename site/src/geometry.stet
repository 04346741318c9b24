// The rules measure the floor in whole millimeters, so that rounding can't bend them.

// A kilometer is far beyond the walls, and is still small enough to square.
pub const furthest = 1_000_000
pub type Coordinate = Int where -furthest <= it <= furthest

// A spot on the floor, with y pointing down the page.
pub data Point { x: Coordinate, y: Coordinate }

// A rectangle, which includes its edges.
pub data Area { left: Int, top: Int, right: Int, bottom: Int }

pub fn Point.squared_distance(self, other: Point) -> Int {
  (across, down) = (@x - other.x, @y - other.y)
  across * across + down * down
}

pub fn Point.is_within(self, distance: Int, other: Point) -> Bool {
  @squared_distance(other) <= distance * distance
}

pub fn Area.width(self) -> Int { @right - @left }
pub fn Area.height(self) -> Int { @bottom - @top }

pub fn Area.has(self, point: Point) -> Bool {
  @left <= point.x <= @right and @top <= point.y <= @bottom
}

pub fn Area.touches(self, other: Area) -> Bool {
  @left <= other.right and other.left <= @right and @top <= other.bottom and other.top <= @bottom
}

// Areas that only meet along an edge don't overlap.
pub fn Area.overlaps(self, other: Area) -> Bool {
  @left < other.right and other.left < @right and @top < other.bottom and other.top < @bottom
}

pub fn Area.holds(self, other: Area) -> Bool {
  @left <= other.left and other.right <= @right and @top <= other.top and other.bottom <= @bottom
}

// The smallest area that holds both points, and so the whole line between them.
pub fn Area.spanning(a: Point, b: Point) -> Area {
  Area { left: min(a.x, b.x), top: min(a.y, b.y), right: max(a.x, b.x), bottom: max(a.y, b.y) }
}

// Whether any of the straight line between two points is in the area.
pub fn Area.meets_line(self, from: Point, to: Point) -> Bool {
  swept = Area.spanning(from, to)
  (left, right) = (max(@left, swept.left), min(@right, swept.right))
  (top, bottom) = (max(@top, swept.top), min(@bottom, swept.bottom))
  if left > right or top > bottom { return false }

  // The line misses that part of the area if it has all four corners on one side.
  (across, down) = (to.x - from.x, to.y - from.y)
  (by_top, by_bottom) = (across * (top - from.y), across * (bottom - from.y))
  (by_left, by_right) = (down * (left - from.x), down * (right - from.x))
  min(by_top, by_bottom) <= max(by_left, by_right)
    and min(by_left, by_right) <= max(by_top, by_bottom)
}

// However far along a line we look, as `part` out of `whole`, a point in the area isn't missed.
pub proof fn no_point_is_missed(area: Area, from: Point, to: Point, part: Int, whole: Int) {
  require 0 <= part <= whole and whole > 0
  require area.left * whole <= from.x * whole + (to.x - from.x) * part <= area.right * whole
  require area.top * whole <= from.y * whole + (to.y - from.y) * part <= area.bottom * whole
  claim area.meets_line(from, to)

  (across, down) = (to.x - from.x, to.y - from.y)
  stays_between(area.left, area.right, from.x, to.x, part, whole, down)
  stays_between(area.top, area.bottom, from.y, to.y, part, whole, across)
}

// On one axis, the point is in the part of the area that's swept, whatever that's multiplied by.
proof fn stays_between(
  low: Int,
  high: Int,
  from: Int,
  to: Int,
  part: Int,
  whole: Int,
  factor: Int,
) {
  require 0 <= part <= whole and whole > 0
  require low * whole <= from * whole + (to - from) * part <= high * whole

  spec first = max(low, min(from, to)) - from
  spec last = min(high, max(from, to)) - from
  claim first <= last
  claim min(factor * first, factor * last) * whole <= factor * (to - from) * part
  claim factor * (to - from) * part <= max(factor * first, factor * last) * whole

  prove first * whole <= (to - from) * part <= last * whole
}
