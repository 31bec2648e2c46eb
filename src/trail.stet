// A run of points in which each is close to the last. So if two are far apart, their neighbors are
// too, and a search for overlaps can skip them.
import ./geometry { Length, Point }

// `stride` is the most that either coordinate changes in one step.
pub type Trail { pub readonly points: List<Point>, stride: Size }
  claim @stride >= 1 and every k in 1..@points.size { is_near(@points[k - 1], @points[k], @stride) }

spec fn is_near(a: Point, b: Point, most: Int) -> Bool {
  -most <= a.x - b.x <= most and -most <= a.y - b.y <= most
}

pub fn Trail.new(take points: List<Point>) -> Trail {
  claim result.points == old points

  var stride: Size = 1
  for k in 1..points.size {
    (a, b) = (points[k - 1], points[k])
    stride = max(stride, max((a.x - b.x).abs(), (a.y - b.y).abs()))
  }

  Trail { points, stride }
}

// Returns how many steps two travelers that don't overlap can each take, either way, and be sure
// that they still don't.
pub fn Trail.safe_steps(self, diameter: Length, one: Size, other: Size) -> Size {
  require one < @points.size, other < @points.size
  require not @points[one].is_within(diameter, @points[other])
  claim every a in 0..@points.size {
    every b in 0..@points.size {
      if (a - one).abs() <= result and (b - other).abs() <= result {
        not @points[a].is_within(diameter, @points[b])
      }
    }
  }

  across = (@points[one].x - @points[other].x).abs()
  down = (@points[one].y - @points[other].y).abs()

  // Closing in by 1 on each axis takes at most 2 * (across + down) from the squared distance.
  room = (across * across + down * down - diameter * diameter) / (2 * (across + down))
  steps = room / (2 * @stride)
  prove every a in 0..@points.size {
    every b in 0..@points.size {
      if (a - one).abs() <= steps and (b - other).abs() <= steps {
        not @points[a].is_within(diameter, @points[b])
      }
    }
  } by {
    stays_near(self, min(a, one), max(a, one), steps)
    stays_near(self, min(b, other), max(b, other), steps)
    square_falls_slowly(across, @points[a].x - @points[b].x, room)
    square_falls_slowly(down, @points[a].y - @points[b].y, room)
  }

  steps
}

// Looks back from a point, a lap at a time, and returns the first number of laps from `least_laps`
// at which another traveler would overlap one there.
pub fn Trail.laps_to_overlap(
  self,
  diameter: Length,
  from: Size,
  lap: Size,
  least_laps: Size = 1,
) -> Size? {
  require from < @points.size, lap >= 1
  claim if result is some(laps) {
    least_laps <= laps <= from / lap
      and @points[from - laps * lap].is_within(diameter, @points[from])
  }

  claim every laps in least_laps..(result else (from / lap + 1)) {
    not @points[from - laps * lap].is_within(diameter, @points[from])
  }

  var laps = least_laps
  while laps <= from / lap {
    invariant every done in least_laps..min(laps, from / lap + 1) {
      not @points[from - done * lap].is_within(diameter, @points[from])
    }

    behind = from - laps * lap
    if @points[behind].is_within(diameter, @points[from]) { return laps }
    laps += 1 + @safe_steps(diameter, behind, from) / lap
  }

  none
}

proof fn stays_near(trail: Trail, from: Int, to: Int, steps: Int) {
  require 0 <= from <= to < trail.points.size, to - from <= steps
  claim is_near(trail.points[from], trail.points[to], steps * trail.stride)

  if from < to { stays_near(trail, from, to - 1, steps - 1) }
}

proof fn square_falls_slowly(before: Int, after: Int, most: Int) {
  require before >= 0, after.abs() >= before - most
  claim after * after >= before * before - 2 * before * most
}

test "two travelers on a straight road can each cover about a quarter of the gap" {
  road = Trail.new(List.filled_by(101, k => Point { x: k * 10, y: 0 }))
  expect road.safe_steps(50, 0, 100) == 24
  expect road.safe_steps(50, 0, 5) == 0
}
