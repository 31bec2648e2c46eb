import random
import ./geometry { Point }
import ./layout
import ./route

// A slow model, from the ticket's words. It looks along the journey each way from a spot.
fn model_is_on_crossing(track: Track, place: Size) -> Bool {
  here = track.points[place].vector()
  size = F64(track.diameter)
  for onward in [copy track.points[place..], track.points[..place].reversed()] {
    var has_been_away = false
    for other in onward {
      distance = (other.vector() - here).length()
      if distance < 1.25 * size and has_been_away { return true }
      if distance >= 2 * size { has_been_away = true }
    }
  }

  false
}

// A track that wanders about, and may crawl, stand still or hop by more than its size.
fn wander(seed: u64) -> Track {
  var rng = random.new(seed)
  stride = [1, 1, 3, 20][rng.below(4)]
  var points: List<Point> = [Point { x: 0, y: 0 }]
  for _ in 0..rng.below(12) {
    (across, down) = (rng.below(2 * stride + 1) - stride, rng.below(2 * stride + 1) - stride)
    for _ in 0..rng.below(25) {
      last = points[points.size - 1]
      points.push(Point { x: last.x + across, y: last.y + down })
    }
  }

  Track { diameter: 1 + rng.below(16), points, waits: [] }
}

test "the places on a crossing are those of a slow model" {
  var marked = 0, clear = 0
  for seed in 0..1500 {
    track = wander(u64(seed))
    marks = mark_crossings(track)
    expect marks == List.filled_by(track.points.size, place => model_is_on_crossing(track, place))
    marked += marks.count(mark => mark)
    clear += marks.count(mark => not mark)
  }

  expect marked > 10_000 and clear > 10_000
}

fn marks_along(diameter: Length, positions: [Int]) -> List<Bool> {
  mark_crossings(Track { diameter, points: positions.map(x => Point { x, y: 0 }), waits: [] })
}

test "a crossing is less than 1.25 travelers off, with at least 2 from the spot itself between" {
  expect marks_along(40, [0, 200, 49]) == [true, false, true]
  expect marks_along(40, [0, 200, 50]) == [false, false, false]
  expect marks_along(10, [0, 200, 12]) == [true, false, true]
  expect marks_along(10, [0, 200, 13]) == [false, false, false]
  expect marks_along(40, [0, 80, 1]) == [true, false, false]
  expect marks_along(40, [1, 80, 0]) == [false, false, true]
}

fn crossing_count(steps: Str) -> Int {
  mark_crossings(layout.lay_out(route.parse("start 0 0\n{steps}")).track).count(mark => mark)
}

test "a corner or a wide turn is no crossing, but a road that doubles back is" {
  expect crossing_count("walk 200 0\nwalk 200 200") == 0
  expect crossing_count("walk 200 0\nbend 200 30\nwalk 0 30") == 0
  expect crossing_count("walk 200 0\nwalk 0 0") == 2 * 39
}
