fn layout_of(text: Str) -> Layout { lay_out(route.parse(text)) }

fn mistake_in(text: Str) -> Text {
  _ = layout_of(text) catch e { return "{e.line else 0}: {e.message}" }
  "no mistake"
}

test "a walk has a place for each frame, and a wait marks the place before it" {
  layout = layout_of("start 0 0\nwalk 8 0\nwait 7\nwalk 8 -1")
  expect layout.track.points.map(point => (point.x, point.y))
    == [(0, 0), (40, 0), (80, 0), (80, -10)]
  expect layout.track.waits == [Wait { place: 2, longest: 7 }]
  expect layout.wait_lines == [3]
}

fn positions_along(step: Str) -> List<Int> {
  layout_of("size 4\nstart 0 0\n{step}").track.points.map(point => Int(point.x))
}

test "a lift eases at twice the pace, a turnstile slows it to 0.7, and a door doesn't" {
  expect positions_along("lift 32 0") == [0, 47, 160, 273, 320]
  expect positions_along("turnstile 14 0") == [0, 23, 47, 70, 93, 117, 140]
  expect positions_along("turnstile 28 0")[..3] == [0, 28, 56]
  expect positions_along("door 12 0") == [0, 40, 80, 120]
}

test "a bend carries on from the last heading, round a circle, at walking speed" {
  side = each(-1, 1)
  points = layout_of("start -4 0\nwalk 0 0\nbend 0 {side * 100}\nbend 0 0").track.points
  center = vec2(0.0, F64(side * 500))
  expect points.size == 2 + 2 * 39
  expect points[20].x > 490 and points[60].x < -490
  for place in 2..points.size {
    expect ((points[place].vector() - center).length() - 500).abs() < 1
    expect ((points[place].vector() - points[place - 1].vector()).length() - 40).abs() < 2
  }
}

test "a bend to a point straight ahead is a walk" {
  expect layout_of("start 0 0\nwalk 30 40\nbend 90 120").track
    == layout_of("start 0 0\nwalk 30 40\nwalk 90 120").track
}

test "every bend ends exactly on its point" (x: i8, y: i8) {
  if y == 0 { return }  // These points are in line with the walk, and have tests of their own.
  points = layout_of("speed 2000\nstart -9 0\nwalk 0 0\nbend {x} {y}").track.points
  expect points.last() == Point { x: Int(x) * 10, y: Int(y) * 10 }
}

test "refuses a step that can't be taken" {
  expect mistake_in("start 5 5\nwalk 5 5") == "2: the traveler is already there"
  expect mistake_in("start 0 0\nwait 1\nwait 2\nwalk 5 5") == "3: there's already a wait here"
  expect mistake_in("start 0 0\nbend 5 5") == "2: a bend needs a step before it, to aim it"
  expect mistake_in("start 0 0\nwalk 9 0\nbend 5 0")
    == "3: a bend can't reach a point that's straight behind"
  expect mistake_in("start 99990 0\nwalk 99999 0\nbend 99999 50")
    == "3: the bend swings off the page"
}

test "refuses a route that runs through a lift's shaft, before or after the ride" {
  expect mistake_in("start 0 0\nlift 0 200\nwalk 90 100\nwalk -90 100")
    == "2: another part of the route runs through this lift"
  expect mistake_in("start -90 100\nwalk 90 100\nwalk 0 200\nlift 0 0")
    == "4: another part of the route runs through this lift"
}

test "refuses a route that turns back along a lift's shaft" {
  expect mistake_in("start 0 0\nlift 0 200\n{each("walk", "lift")} 0 -50")
    == "2: another part of the route runs through this lift"
}

test "refuses a route that steps clear of a lift, and then comes back through its landing" {
  expect mistake_in("start 0 0\nlift 0 200\nwalk 31 200\nwalk -90 200")
    == "2: another part of the route runs through this lift"
}

test "refuses a turnstile with too little road, or with the route through its rotor" {
  expect mistake_in("start 0 0\nturnstile 71 0") == "2: a turnstile needs 72 pixels of road"
  expect mistake_in("start 0 0\nturnstile 72 0\nwalk 72 40\nwalk 0 40") == "no mistake"
  expect mistake_in("start 0 0\nturnstile 72 0\nwalk 72 -40\nwalk 0 -40")
    == "2: another part of the route runs through this turnstile"
}

test "a crawling traveler that wobbles at the edge of a machine's reach isn't running through it" {
  steps =
    each("size 5\nturnstile -1 16", "size 1\nturnstile -4 -1", "size 5\nlift -1 11\nwalk 12 4")
  expect mistake_in("speed 1\nstart 0 0\n{steps}") == "no mistake"
}

test "refuses a route that turns back through a turnstile, however small" {
  size = each(1, 2, 24)
  expect mistake_in("start 0 0\nturnstile {3 * size} 0\nwalk 0 0\nsize {size}\nspeed 5")
    == "2: another part of the route runs through this turnstile"
}

test "refuses a route that hops through a machine between two frames" {
  expect mistake_in("start 0 0\nlift 0 200\nwalk 50 100\nwalk -50 100\nfps 12\nsize 10\nspeed 400")
    == "2: another part of the route runs through this lift"
  expect mistake_in("start 0 0\nturnstile 100 0\nwalk 0 0\n{each("fps 1", "size 1")}")
    == "2: another part of the route runs through this turnstile"
}

test "refuses a step on or off a lift that goes through the open shaft" {
  steps = each(
    "lift 0 40\nwalk 0 0",
    "lift 0 40\nlift 0 0",
    "lift 0 16\nwalk 0 -100",
    "lift 0 200\nwalk 28 170\nwalk -100 170",
    "lift 0 100\nwalk 0 -40\nfps 1",
  )

  expect mistake_in("start 0 0\n{steps}") == "2: another part of the route runs through this lift"
  expect mistake_in("start 0 40\nwalk 0 0\nlift 0 40")
    == "3: another part of the route runs through this lift"
}

test "a road may meet a lift of any length at 45 degrees or more, at any speed" {
  settings = "speed {each(10, 100, 100_000)}\nsize {each(1, 24)}"
  (length, rise) = (each(1, 16, 40, 200), each(100, 0, -100))
  steps = "start -100 {rise}\nwalk 0 0\nlift 0 {length}\n{each("walk", "lift")} 100 {length - rise}"
  expect mistake_in("{settings}\n{steps}") == "no mistake"
}
