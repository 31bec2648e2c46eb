import vectors { vec2 }
import ./helpers { layout_of, mistake_in }

test "a walk has a place for each frame, and a wait marks the place before it" {
  layout = layout_of("start 0 0\nwalk 8 0\nwait 7\nwalk 8 -1")
  expect layout.track.points.map(point => (point.x, point.y))
    == [(0, 0), (40, 0), (80, 0), (80, -10)]
  expect layout.track.waits == [Wait { place: 2, longest: 7 }]
  expect layout.wait_lines == [3]
}

fn positions_along(step: Str) -> List<Int> {
  layout_of("size 4\nstart 0 0\n{step}").track.points.map(point => Int(point.x))
}

test "a lift eases at twice the pace, a turnstile slows it to 0.7, and a door doesn't" {
  expect positions_along("lift 32 0") == [0, 47, 160, 273, 320]
  expect positions_along("turnstile 14 0") == [0, 23, 47, 70, 93, 117, 140]
  expect positions_along("turnstile 28 0")[..3] == [0, 28, 56]
  expect positions_along("door 12 0") == [0, 40, 80, 120]
}

test "a bend carries on from the last heading, round a circle, at walking speed" {
  side = each(-1, 1)
  points = layout_of("start -4 0\nwalk 0 0\nbend 0 {side * 100}\nbend 0 0").track.points
  center = vec2(0.0, F64(side * 500))
  expect points.size == 2 + 2 * 39
  expect points[20].x > 490 and points[60].x < -490
  for place in 2..points.size {
    expect ((points[place].vector() - center).length() - 500).abs() < 1
    expect ((points[place].vector() - points[place - 1].vector()).length() - 40).abs() < 2
  }
}

test "a bend to a point straight ahead is a walk" {
  expect layout_of("start 0 0\nwalk 30 40\nbend 90 120").track
    == layout_of("start 0 0\nwalk 30 40\nwalk 90 120").track
}

test "every bend ends exactly on its point" (x: i8, y: i8) {
  if y == 0 { return }  // These points are in line with the walk, and have tests of their own.
  points = layout_of("speed 2000\nstart -9 0\nwalk 0 0\nbend {x} {y}").track.points
  expect points.last() == Point { x: Int(x) * 10, y: Int(y) * 10 }
}

test "refuses a step that can't be taken" {
  expect mistake_in("start 5 5\nwalk 5 5") == "2: the traveler is already there"
  expect mistake_in("start 0 0\nwait 1\nwait 2\nwalk 5 5") == "3: there's already a wait here"
  expect mistake_in("start 0 0\nbend 5 5") == "2: a bend needs a step before it, to aim it"
  expect mistake_in("start 0 0\nwalk 9 0\nbend 5 0")
    == "3: a bend can't reach a point that's straight behind"
  expect mistake_in("start 99990 0\nwalk 99999 0\nbend 99999 50")
    == "3: the bend swings off the page"
}

test "a crawling traveler that wobbles at the edge of a machine's reach isn't running through it" {
  steps =
    each("size 5\nturnstile -1 16", "size 1\nturnstile -4 -1", "size 5\nlift -1 11\nwalk 12 4")
  expect mistake_in("speed 1\nstart 0 0\n{steps}") == "no mistake"
}

test "refuses a route that hops through a machine between two frames" {
  expect mistake_in("start 0 0\nlift 0 200\nwalk 50 100\nwalk -50 100\nfps 12\nsize 10\nspeed 400")
    == "2: another part of the route runs through this lift"
  expect mistake_in("start 0 0\nturnstile 100 0\nwalk 0 0\n{each("fps 1", "size 1")}")
    == "2: another part of the route runs through this turnstile"
}

test "of several machines that are run through, the first in the route is named" {
  (first, part) = each(("door", "door's post"), ("lift", "lift"), ("turnstile", "turnstile"))
  machines = "start 0 0\n{first} 200 0\nwalk 300 0\n{each("door", "lift", "turnstile")} 500 0"
  expect mistake_in("{machines}\nwalk 500 99\nwalk 400 99\nwalk 400 -99\nwalk 100 -99\nwalk 100 99")
    == "2: another part of the route runs through this {part}"
}

const too_long = "the journey would be longer than 1,000,000 frames"

test "any kind of step may end in the millionth frame, but no later, whatever the waits" {
  (way, frames) =
    each(("walk", 208), ("bend", 327), ("door", 208), ("lift", 104), ("turnstile", 298))

  // At a pixel a frame, a million frames from the top left corner to the middle.
  turns = [(1, -1), (-1, -1), (-1, 1), (1, 1), (1, 0), (0, 0)]
  walks = turns.map(((x, y)) => "walk {x * 100_000} {y * 100_000}").join("\n")
  steps = "{walks}\nwait 100000\n{way} 0 208\nwait 100000\nfps 100"
  longest = "start {frames - 99_999} -100000\n{steps}"
  expect layout_of(longest).track.points.size == 1_000_000
  expect mistake_in("{longest}\nwalk 0 209") == "12: {too_long}"
  expect mistake_in("start {frames - 100_000} -100000\n{steps}\nwalk 0 209") == "9: {too_long}"
}

test "the longest step of each kind is refused" {
  crawl = "fps 100000\nspeed 1\nstart -99999 -99999\nwalk -100000 -100000"
  expect mistake_in("{crawl}\n{each(Way.all).name} 100000 99300") == "5: {too_long}"
}
