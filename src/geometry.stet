// Points on the page. They're whole numbers, which go into the SVG unchanged, so the positions
// that are checked for overlaps are exactly the ones that are drawn.
import vectors { Vec2, vec2 }

pub const units_per_pixel = 10

// The page's edge, which keeps squared distances far from overflowing.
pub const max_pixels = 100_000
const max_units = max_pixels * units_per_pixel

// A billionth of a pixel, so that floating point can't turn a touch into an overlap.
pub const touch_tolerance = 1e-8

// Rounding can move a point by 0.71 units, so a slow traveler's distance can wobble by twice that.
pub const wobble = 1.5

pub type Coordinate = Int where -max_units <= it <= max_units
pub type Length = Int where 1 <= it <= 2 * max_units
pub data Point { x: Coordinate, y: Coordinate }

// Returns none if the position is off the page.
pub fn Point.nearest(position: Vec2<F64>) -> Point? {
  x = try position.x.round().to_int(-max_units, max_units)
  y = try position.y.round().to_int(-max_units, max_units)
  Point { x, y }
}

pub fn Point.vector(self) -> Vec2<F64> { vec2(F64(@x), F64(@y)) }

// In radians, clockwise from the right, since y runs down the page.
pub fn angle_of(direction: Vec2<F64>) -> F64 { direction.y.atan2(direction.x) }

pub fn rotated(vector: Vec2<F64>, angle: F64) -> Vec2<F64> {
  vector.rotate(vec2(angle.cos(), angle.sin()))
}

// Two discs of one diameter overlap just when their centers are within that diameter. Discs that
// only touch don't overlap.
pub fn Point.is_within(self, distance: Length, other: Point) -> Bool {
  across = @x - other.x
  down = @y - other.y
  across * across + down * down < distance * distance
}

// Its radius is in quarters of a unit, so that one of 1.25 travelers is exact.
pub data Circle { center: Point, quarters: Size } where quarters >= 1

// A point on the rim is outside.
pub type Side = inside | outside

pub spec fn squared_distance(a: Point, b: Point) -> Int {
  (a.x - b.x) * (a.x - b.x) + (a.y - b.y) * (a.y - b.y)
}

pub spec fn Circle.is_on(self, side: Side, point: Point) -> Bool {
  (side == :inside) == (16 * squared_distance(point, @center) < @quarters * @quarters)
}

pub fn Circle.side_of(self, point: Point) -> Side {
  claim @is_on(result, point)

  across = point.x - @center.x
  down = point.y - @center.y
  if 16 * (across * across + down * down) < @quarters * @quarters { :inside } else { :outside }
}

// A straight line, which may be a single point.
pub data Segment { from: Vec2<F64>, to: Vec2<F64> }

pub fn Segment.at(position: Vec2<F64>) -> Segment { Segment { from: position, to: position } }

pub fn Segment.reversed(self) -> Segment { Segment { from: @to, to: @from } }

pub fn Segment.distance_to(self, position: Vec2<F64>) -> F64 {
  along = @to - @from
  fraction = if @from == @to { 0.0 } else { (position - @from).dot(along) / along.length_squared() }
  (position - @from.mix(@to, fraction.clamp(0, 1))).length()
}

// Whether the other's ends are on opposite sides of this one's line.
fn Segment.splits(self, other: Segment) -> Bool {
  along = @to - @from
  along.cross(other.from - @from) * along.cross(other.to - @from) < 0
}

// How close two segments come. Unless they cross, that's at one of their ends.
pub fn Segment.gap_to(self, other: Segment) -> F64 {
  if @splits(other) and other.splits(self) { return 0.0 }
  min(
    min(@distance_to(other.from), @distance_to(other.to)),
    min(other.distance_to(@from), other.distance_to(@to)),
  )
}

// A solid rectangle that's square to the axes.
pub data Rect { low: Vec2<F64>, high: Vec2<F64> }

pub fn Segment.is_within(self, distance: F64, rect: Rect) -> Bool {
  // Most segments are too far off on one axis alone.
  apart = (rect.low - @from.max(@to)).max(@from.min(@to) - rect.high)
  if apart.x >= distance or apart.y >= distance { return false }

  starts_inside = @from.max(rect.low).min(rect.high) == @from
  corners = [rect.low, vec2(rect.high.x, rect.low.y), rect.high, vec2(rect.low.x, rect.high.y)]
  starts_inside or [0, 1, 2, 3].any(k => {
    @gap_to(Segment { from: corners[k], to: corners[(k + 1) % 4] }) < distance
  })
}

test "the gap between segments that cross, fall short, lie in line or are points" {
  level = Segment { from: vec2(0.0, 0.0), to: vec2(8.0, 0.0) }
  (from, to, gap) = each(
    (vec2(4.0, -9.0), vec2(4.0, 9.0), 0.0),
    (vec2(4.0, 2.0), vec2(4.0, 9.0), 2.0),
    (vec2(11.0, -9.0), vec2(11.0, 9.0), 3.0),
    (vec2(20.0, 0.0), vec2(9.0, 0.0), 1.0),
    (vec2(-4.0, 0.0), vec2(12.0, 0.0), 0.0),
    (vec2(-3.0, 4.0), vec2(-3.0, 4.0), 5.0),
  )

  other = each(Segment { from, to }, Segment { from: to, to: from })
  expect level.gap_to(other) == gap and other.gap_to(level) == gap
}

test "the gap from a rectangle to a segment that's through it, in it, beside it or off a corner" {
  rect = Rect { low: vec2(0.0, 0.0), high: vec2(8.0, 6.0) }
  (from, to, gap) = each(
    (vec2(4.0, -9.0), vec2(4.0, 9.0), 0.0),
    (vec2(3.0, 3.0), vec2(5.0, 3.0), 0.0),
    (vec2(-9.0, 8.0), vec2(19.0, 8.0), 2.0),
    (vec2(-3.0, 3.0), vec2(-9.0, 4.0), 3.0),
    (vec2(19.0, 4.0), vec2(3.0, 16.0), 5.0),
  )

  segment = each(Segment { from, to }, Segment { from: to, to: from })
  expect segment.is_within(gap + 0.01, rect)
  if gap > 0 { expect not segment.is_within(gap, rect) }
}

test "discs that touch don't overlap" {
  origin = Point { x: 0, y: 0 }
  expect not origin.is_within(50, Point { x: 30, y: -40 })
  expect origin.is_within(50, Point { x: 30, y: -39 })
  expect origin.is_within(1, origin)
}

test "a position is rounded to the nearest point, if it's on the page" {
  expect Point.nearest(vec2(1.4, -2.6)) == Point { x: 1, y: -3 }
  expect Point.nearest(vec2(0.0, 1_000_001.0)) is none
}
