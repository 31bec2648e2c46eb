// A run of points with a box round it, halved again and again. A search can skip any stretch whose
// whole box is on the wrong side of a circle, however closely the road winds.
import ./geometry { Circle, Coordinate, Point, Side }

// A stretch of this many points is quicker to look through than to halve.
const most_unhalved = 8

// The points from `first` up to `end`, which all lie between the corners `low` and `high`.
pub type Stretch {
  pub readonly first: Size,
  pub readonly end: Size,
  low: Point,
  high: Point,
  halves: List<Stretch>,
}

spec fn Stretch.boxes(self, point: Point) -> Bool {
  @low.x <= point.x <= @high.x and @low.y <= point.y <= @high.y
}

pub spec fn Stretch.is_span_of(self, points: [Point], first: Int, end: Int) -> Bool {
  @first == first
    and @end == end
    and 0 <= first <= end <= points.size
    and (every at in first..end { @boxes(points[at]) })
    and if @halves is [early, late] {
      early.is_span_of(points, first, early.end) and late.is_span_of(points, early.end, end)
    } else {
      true
    }
}

fn Stretch.between(points: [Point], first: Size, end: Size) -> Stretch {
  require first < end <= points.size
  claim result.is_span_of(points, first, end)

  var low = points[first], high = points[first]
  for at in first..end {
    low = Point { x: min(low.x, points[at].x), y: min(low.y, points[at].y) }
    high = Point { x: max(high.x, points[at].x), y: max(high.y, points[at].y) }
  }

  if end - first <= most_unhalved { return Stretch { first, end, low, high, halves: [] } }
  middle = (first + end) / 2
  halves: List<Stretch> = [
    Stretch.between(points, first, middle),
    Stretch.between(points, middle, end),
  ]
  Stretch { first, end, low, high, halves }
}

pub fn Stretch.new(points: [Point]) -> Stretch {
  require points.size > 0
  claim result.is_span_of(points, 0, points.size)

  Stretch.between(points, 0, points.size)
}

fn further_of(low: Coordinate, high: Coordinate, from: Coordinate) -> Coordinate {
  if from - low > high - from { low } else { high }
}

// Whether any part of the box is on that side of the circle.
fn Stretch.reaches(self, side: Side, circle: Circle) -> Bool {
  claim every point: Point {
    if @boxes(point) and circle.is_on(side, point) { result }
  }

  Point { x, y } = circle.center
  extreme = match side {
    :inside => Point { x: max(@low.x, min(x, @high.x)), y: max(@low.y, min(y, @high.y)) }
    :outside => Point { x: further_of(@low.x, @high.x, x), y: further_of(@low.y, @high.y, y) }
  }

  prove every point: Point {
    if @boxes(point) and circle.is_on(side, point) { circle.is_on(side, extreme) }
  } by {
    (nearer, further) = if side is :inside { (extreme, point) } else { (point, extreme) }
    squares_rise(nearer.x - x, further.x - x)
    squares_rise(nearer.y - y, further.y - y)
  }

  circle.side_of(extreme) == side
}

proof fn squares_rise(small: Int, large: Int) {
  require small.abs() <= large.abs()
  claim small * small <= large * large
}

// Returns the first of the stretch's points, from `from` on, that's on one side of a circle.
pub fn Stretch.first_on(self, points: [Point], side: Side, circle: Circle, from: Size) -> Size? {
  proved require @is_span_of(points, @first, @end)
  claim if result is some(at) {
    max(@first, from) <= at < @end and circle.is_on(side, points[at])
  }

  claim every at in max(@first, from)..(result else @end) { not circle.is_on(side, points[at]) }

  if @end <= from or not @reaches(side, circle) { return none }
  if @halves is [early, late] {
    return early.first_on(points, side, circle, from) else late.first_on(points, side, circle, from)
  }

  for at in max(@first, from)..@end {
    if circle.side_of(points[at]) == side { return at }
  }

  none
}

test "finds the first point on each side of a circle, with the rim outside it" {
  points = List.filled_by(1001, k => Point { x: k, y: 0 })
  road = Stretch.new(points)
  circle = Circle { center: Point { x: 500, y: 30 }, quarters: 4 * 50 }
  expect road.first_on(points, :inside, circle, 0) == 461
  expect road.first_on(points, :outside, circle, 461) == 540
  expect road.first_on(points, :inside, circle, 540) is none
}
