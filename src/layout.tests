import random
import vectors { vec2 }
import ./geometry { Segment, rotated }

fn layout_of(text: Str) -> Layout { lay_out(route.parse(text)) }

fn mistake_in(text: Str) -> Text {
  _ = layout_of(text) catch e { return "{e.line else 0}: {e.message}" }
  "no mistake"
}

test "a walk has a place for each frame, and a wait marks the place before it" {
  layout = layout_of("start 0 0\nwalk 8 0\nwait 7\nwalk 8 -1")
  expect layout.track.points.map(point => (point.x, point.y))
    == [(0, 0), (40, 0), (80, 0), (80, -10)]
  expect layout.track.waits == [Wait { place: 2, longest: 7 }]
  expect layout.wait_lines == [3]
}

fn positions_along(step: Str) -> List<Int> {
  layout_of("size 4\nstart 0 0\n{step}").track.points.map(point => Int(point.x))
}

test "a lift eases at twice the pace, a turnstile slows it to 0.7, and a door doesn't" {
  expect positions_along("lift 32 0") == [0, 47, 160, 273, 320]
  expect positions_along("turnstile 14 0") == [0, 23, 47, 70, 93, 117, 140]
  expect positions_along("turnstile 28 0")[..3] == [0, 28, 56]
  expect positions_along("door 12 0") == [0, 40, 80, 120]
}

test "a bend carries on from the last heading, round a circle, at walking speed" {
  side = each(-1, 1)
  points = layout_of("start -4 0\nwalk 0 0\nbend 0 {side * 100}\nbend 0 0").track.points
  center = vec2(0.0, F64(side * 500))
  expect points.size == 2 + 2 * 39
  expect points[20].x > 490 and points[60].x < -490
  for place in 2..points.size {
    expect ((points[place].vector() - center).length() - 500).abs() < 1
    expect ((points[place].vector() - points[place - 1].vector()).length() - 40).abs() < 2
  }
}

test "a bend to a point straight ahead is a walk" {
  expect layout_of("start 0 0\nwalk 30 40\nbend 90 120").track
    == layout_of("start 0 0\nwalk 30 40\nwalk 90 120").track
}

test "every bend ends exactly on its point" (x: i8, y: i8) {
  if y == 0 { return }  // These points are in line with the walk, and have tests of their own.
  points = layout_of("speed 2000\nstart -9 0\nwalk 0 0\nbend {x} {y}").track.points
  expect points.last() == Point { x: Int(x) * 10, y: Int(y) * 10 }
}

test "refuses a step that can't be taken" {
  expect mistake_in("start 5 5\nwalk 5 5") == "2: the traveler is already there"
  expect mistake_in("start 0 0\nwait 1\nwait 2\nwalk 5 5") == "3: there's already a wait here"
  expect mistake_in("start 0 0\nbend 5 5") == "2: a bend needs a step before it, to aim it"
  expect mistake_in("start 0 0\nwalk 9 0\nbend 5 0")
    == "3: a bend can't reach a point that's straight behind"
  expect mistake_in("start 99990 0\nwalk 99999 0\nbend 99999 50")
    == "3: the bend swings off the page"
}

test "refuses a route that runs through a lift's shaft, before or after the ride" {
  expect mistake_in("start 0 0\nlift 0 200\nwalk 90 100\nwalk -90 100")
    == "2: another part of the route runs through this lift"
  expect mistake_in("start -90 100\nwalk 90 100\nwalk 0 200\nlift 0 0")
    == "4: another part of the route runs through this lift"
}

test "refuses a route that turns back along a lift's shaft" {
  expect mistake_in("start 0 0\nlift 0 200\n{each("walk", "lift")} 0 -50")
    == "2: another part of the route runs through this lift"
}

test "refuses a route that steps clear of a lift, and then comes back through its landing" {
  expect mistake_in("start 0 0\nlift 0 200\nwalk 31 200\nwalk -90 200")
    == "2: another part of the route runs through this lift"
}

test "refuses a turnstile with too little road, or with the route through its rotor" {
  expect mistake_in("start 0 0\nturnstile 71 0") == "2: a turnstile needs 72 pixels of road"
  expect mistake_in("start 0 0\nturnstile 72 0\nwalk 72 40\nwalk 0 40") == "no mistake"
  expect mistake_in("start 0 0\nturnstile 72 0\nwalk 72 -40\nwalk 0 -40")
    == "2: another part of the route runs through this turnstile"
}

test "a crawling traveler that wobbles at the edge of a machine's reach isn't running through it" {
  steps =
    each("size 5\nturnstile -1 16", "size 1\nturnstile -4 -1", "size 5\nlift -1 11\nwalk 12 4")
  expect mistake_in("speed 1\nstart 0 0\n{steps}") == "no mistake"
}

test "refuses a route that turns back through a turnstile, however small" {
  size = each(1, 2, 24)
  expect mistake_in("start 0 0\nturnstile {3 * size} 0\nwalk 0 0\nsize {size}\nspeed 5")
    == "2: another part of the route runs through this turnstile"
}

test "refuses a route that hops through a machine between two frames" {
  expect mistake_in("start 0 0\nlift 0 200\nwalk 50 100\nwalk -50 100\nfps 12\nsize 10\nspeed 400")
    == "2: another part of the route runs through this lift"
  expect mistake_in("start 0 0\nturnstile 100 0\nwalk 0 0\n{each("fps 1", "size 1")}")
    == "2: another part of the route runs through this turnstile"
}

test "refuses a step on or off a lift that goes through the open shaft" {
  steps = each(
    "lift 0 40\nwalk 0 0",
    "lift 0 40\nlift 0 0",
    "lift 0 16\nwalk 0 -100",
    "lift 0 200\nwalk 28 170\nwalk -100 170",
    "lift 0 100\nwalk 0 -40\nfps 1",
  )

  expect mistake_in("start 0 0\n{steps}") == "2: another part of the route runs through this lift"
  expect mistake_in("start 0 40\nwalk 0 0\nlift 0 40")
    == "3: another part of the route runs through this lift"
}

test "a road may meet a lift of any length at 45 degrees or more, at any speed" {
  settings = "speed {each(10, 100, 100_000)}\nsize {each(1, 24)}"
  (length, rise) = (each(1, 16, 40, 200), each(100, 0, -100))
  steps = "start -100 {rise}\nwalk 0 0\nlift 0 {length}\n{each("walk", "lift")} 100 {length - rise}"
  expect mistake_in("{settings}\n{steps}") == "no mistake"
}

const through_post = "another part of the route runs through this door's post"

// The least value from 0 to 1 of a convex function.
fn least_of(convex: fn(F64) -> F64) -> F64 {
  var low = 0.0, high = 1.0
  for _ in 0..80 {
    third = (high - low) / 3
    if convex(low + third) < convex(high - third) { high -= third } else { low += third }
  }

  convex(low)
}

// A slow model, which searches each move for the spot that's nearest to each post of a door.
fn overlaps_post(track: Track, from: Vec2<F64>, to: Vec2<F64>) -> Bool {
  ahead = (to - from).normalize_or_zero()
  offsets = track.points.map(point => (point.vector() - (from + to) / 2.0) / F64(track.diameter))
  for place in 1..offsets.size {
    for side in [-1.0, 1.0] {
      gap = least_of(time => {
        offset = offsets[place - 1].mix(offsets[place], time)
        (along, out) = (ahead.dot(offset), side * ahead.cross(offset))
        vec2(along - along.clamp(-0.26, 0.26), out - out.clamp(0.6, 1.02)).length()
      })

      if gap < 0.499_999_999 { return true }
    }
  }

  false
}

test "a route is refused just if it overlaps a post, and the first such door is named" {
  var drawn = 0, refused = 0
  for seed in 0..2000 {
    var rng = random.new(u64(seed))
    size = [1, 7, 24, 50, 10_000][rng.below(5)]
    speed = size * [1, 3, 10][rng.below(3)]
    stops = List.filled_by(3 + rng.below(3), _ => (rng.below(6 * size), rng.below(6 * size)))
    if Set.of(stops).size < stops.size { continue }

    words = List.filled_by(stops.size, at => if at == 0 {
      "start"
    } else {
      ["door", "walk"][rng.below(2)]
    })

    var text = ""
    for at, (x, y) in stops { text += "{words[at]} {x} {y}\n" }
    text += "size {size}\nspeed {speed}\nfps {1 + rng.below(4)}"

    // A door doesn't change the traveler's positions.
    track = layout_of(text.replace("door", "walk")).track
    ends = stops.map(((x, y)) => vec2(F64(x), F64(y)) * 10.0)
    var expected = "no mistake"
    for at in reverse 1..stops.size {
      if words[at] == "door" and overlaps_post(track, ends[at - 1], ends[at]) {
        expected = "{at + 1}: {through_post}"
      }
    }

    expect (text, mistake_in(text)) == (text, expected)
    if expected == "no mistake" { drawn += 1 } else { refused += 1 }
  }

  expect drawn > 500 and refused > 500
}

// Directions in which five pixels along, or to the side, is a whole number of pixels on each axis.
const slants: List<(Int, Int)> = [
  (5, 0),
  (0, 5),
  (-5, 0),
  (0, -5),
  (3, 4),
  (-4, 3),
  (-3, -4),
  (4, -3),
]

test "a traveler may touch a post's side or corner at any slant, but no more than touch" {
  (x, y) = each(slants)
  (scale, middle) = each((1, 0), (1, -99_000), (100, 7))
  side = each(-1, 1)

  // The stops are in fiftieths of the size. A pixel's change of size turns each touch into an
  // overlap.
  (stops, change) = each(
    ([(38, 0), (38, 150)], 1),     // Along the face that's ahead.
    ([(-38, 0), (-38, 150)], 1),   // Along the one behind.
    ([(60, 5), (-150, 5)], -1),    // Through the doorway, which shrinks with the traveler.
    ([(60, 76), (-150, 76)], 1),   // Round the back.
    ([(60, 47), (-100, 167)], 1),  // Past the corner.
    ([(88, 151), (28, 71)], 1),    // Up to the corner.
  )

  // At these speeds, no position has to be rounded.
  var text = "fps 1\nspeed {each(5 * scale, 100_000)}\n"
  for at, (along, out) in [(-60, 0), (60, 0), stops[0], stops[1]] {
    word = if at == 0 { "start" } else if at == 1 { "door" } else { "walk" }
    (across, down) = (along * x - side * out * y, along * y + side * out * x)
    text += "{word} {middle + scale * across} {middle + scale * down}\n"
  }

  expect mistake_in("{text}size {250 * scale}") == "no mistake"
  expect mistake_in("{text}size {250 * scale + change}") == "4: {through_post}"
}

test "a door's own step never meets its posts" (x: i8, y: i8, size: route.Amount) {
  if x == 0 and y == 0 { return }  // That isn't a step.
  for settings in ["size 1\nspeed 1", "size {size}"] {
    expect mistake_in("{settings}\nstart 0 0\ndoor {x} {y}") == "no mistake"
  }
}

test "any kind of step can run through a post" {
  way = each(Way.all)
  expect mistake_in("start 0 0\ndoor 200 0\nwalk 100 200\nwalk 100 100\n{way.name} 110 -100")
    == "2: {through_post}"
}

const through_lift = "another part of the route runs through this lift"

// A slow model, which searches a move for its least distance from the rectangle that reaches
// `margin` beyond a shaft on every side.
fn gap_from_shaft(move: Segment, shaft: Segment, margin: F64) -> F64 {
  ahead = (shaft.to - shaft.from).normalize_or_zero()
  end = (shaft.to - shaft.from).length() + margin
  least_of(time => {
    offset = move.from.mix(move.to, time) - shaft.from
    (along, out) = (ahead.dot(offset), ahead.cross(offset))
    vec2(along - along.clamp(-margin, end), out - out.clamp(-margin, margin)).length()
  })
}

// A route through some stops, with a lift to one of them.
fn with_lift_to(landing: Size, stops: [Vec2<F64>]) -> Text {
  var text = ""
  for at, stop in stops {
    word = if at == 0 { "start" } else if at == landing { "lift" } else { "walk" }
    text += "{word} {stop.x.round()} {stop.y.round()}\n"
  }

  text
}

test "a road past a car's corner is refused just if it overlaps it, before or after the ride" {
  var drawn = 0, refused = 0
  for seed in 0..1500 {
    var rng = random.new(u64(seed))
    size = [7, 24, 50, 5000][rng.below(4)]
    settings = "size {size}\nspeed {size * [1, 4, 20][rng.below(3)]}\nfps {1 + rng.below(9)}"

    // In travelers, for a shaft along the x axis. The last step passes the boarding end.
    (length, side) = (0.5 + 4 * rng.float(), [-1.0, 1.0][rng.below(2)])
    outward = rotated(vec2(0.0, 1.0), rng.float() * pi / 2)
    (nearest, onward) = (outward * (1.25 + rng.float() / 4), rotated(outward, pi / 2))
    var stops: List<Vec2<F64>> = [vec2(0.0, -4.0), vec2(0.0, 0.0), vec2(length, 0.0)]
    stops += [vec2(length, 6.0), nearest - onward * 3.0, nearest + onward * rng.float()]
    slant = rng.float() * 2 * pi
    for edit stop in stops {
      stop = (rotated(vec2(stop.x, stop.y * side), slant) * F64(size)).map(x => x.round())
    }

    shaft = Segment { from: stops[1] * 10.0, to: stops[2] * 10.0 }
    (landing, passing) = [(2, 4), (4, 0)][rng.below(2)]
    if passing == 0 { stops.reverse() }
    pass = layout_of(with_lift_to(0, stops[passing..passing + 2]) + settings).track
    moves = List.filled_by(pass.points.size - 1, at => pass.move_to(at + 1))
    diameter = F64(pass.diameter)
    overlaps = moves.any(move => gap_from_shaft(move, shaft, 0.46 * diameter) < 0.76 * diameter)

    // One that misses the car is still refused if it's in the lift's reach, which has its own
    // tests.
    if not overlaps and moves.any(move => move.gap_to(shaft) < 1.25 * diameter) { continue }

    text = with_lift_to(landing, stops) + settings
    expected: Text = if overlaps { "{landing + 1}: {through_lift}" } else { "no mistake" }
    expect (text, mistake_in(text)) == (text, expected)
    if overlaps { refused += 1 } else { drawn += 1 }
  }

  expect drawn > 400 and refused > 400
}

test "a traveler may touch a car's corner at any slant, but no more than touch" {
  (x, y) = each(slants)
  side = each(-1, 1)

  // In 250ths of the size. The last step ends at, or passes, a spot that touches the corner.
  pass = each([(-529, 667), (-229, 267)], [(171, 567), (-629, -33)])
  stops = [(0, -500), (0, 0), (500, 0), (500, 900), pass[0], pass[1]].map(((along, out)) => {
    vec2(F64(along * x - side * out * y), F64(along * y + side * out * x))
  })

  text = "{with_lift_to(2, stops)}fps 1\nspeed {each(25, 100_000)}\n"
  expect mistake_in("{text}size 1250") == "no mistake"
  expect mistake_in("{text}size 1251") == "3: {through_lift}"
}

test "a crawling traveler may step on or off a lift over any part of the car's edge" {
  for seed in 0..400 {
    var rng = random.new(u64(seed))
    (size, slant) = (1 + rng.below(5), rng.float() * 2 * pi)
    ahead = rotated(vec2(12.0, 0.0), slant)
    (on, off) = (rotated(ahead, 4 * rng.float() - 2), rotated(ahead, 4 * rng.float() - 2))
    steps = with_lift_to(2, [on * -1.0, vec2(0.0, 0.0), ahead, ahead + off])
    text = "{steps}size {size}\nspeed 1\nfps {[25, 100][rng.below(2)]}"
    expect (text, mistake_in(text)) == (text, "no mistake")
  }
}

test "a traveler that has stepped off a car's corner, however slightly, may not step back on" {
  // The first turn is 0.07 pixels short of leaving the car, and the second is 0.06 clear of it.
  ride = "start 0 -100\nlift 0 0"
  settings = "speed {each(1, 100, 100_000)}\nsize 100"
  expect mistake_in("{ride}\nwalk 104 95\nwalk 95 95\n{settings}") == "no mistake"
  expect mistake_in("{ride}\nwalk 105 94\nwalk 95 95\n{settings}") == "2: {through_lift}"
}

test "of several machines that are run through, the first in the route is named" {
  (first, part) = each(("door", "door's post"), ("lift", "lift"), ("turnstile", "turnstile"))
  machines = "start 0 0\n{first} 200 0\nwalk 300 0\n{each("door", "lift", "turnstile")} 500 0"
  expect mistake_in("{machines}\nwalk 500 99\nwalk 400 99\nwalk 400 -99\nwalk 100 -99\nwalk 100 99")
    == "2: another part of the route runs through this {part}"
}

const too_long = "the journey would be longer than 1,000,000 frames"

test "any kind of step may end in the millionth frame, but no later, whatever the waits" {
  (way, frames) =
    each(("walk", 208), ("bend", 327), ("door", 208), ("lift", 104), ("turnstile", 298))

  // At a pixel a frame, a million frames from the top left corner to the middle.
  turns = [(1, -1), (-1, -1), (-1, 1), (1, 1), (1, 0), (0, 0)]
  walks = turns.map(((x, y)) => "walk {x * 100_000} {y * 100_000}").join("\n")
  steps = "{walks}\nwait 100000\n{way} 0 208\nwait 100000\nfps 100"
  longest = "start {frames - 99_999} -100000\n{steps}"
  expect layout_of(longest).track.points.size == 1_000_000
  expect mistake_in("{longest}\nwalk 0 209") == "12: {too_long}"
  expect mistake_in("start {frames - 100_000} -100000\n{steps}\nwalk 0 209") == "9: {too_long}"
}

test "the longest step of each kind is refused" {
  crawl = "fps 100000\nspeed 1\nstart -99999 -99999\nwalk -100000 -100000"
  expect mistake_in("{crawl}\n{each(Way.all).name} 100000 99300") == "5: {too_long}"
}
