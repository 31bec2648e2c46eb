import math { pi }
import random
import ./geometry { rotated }
import ./helpers { fold_route, layout_of, least_of, mistake_in, slants }

// Places 5 to 10 are the ride, and places 2 to 13 are close enough to touch the car.
const short_ride = "size 10\nstart 0 0\nwalk 20 0\nlift 20 40\nwalk 40 40"

test "the car waits, carries the copy, lets it off and goes back the way it came" {
  (laid_out, animation) = fold_route("loop 20\n{short_ride}")
  expect List.filled_by(20, frame => laid_out.lifts[0].car_in(animation, frame))
    == [5, 5, 5, 5, 5, 5, 6, 7, 8, 9, 10, 10, 10, 10, 9, 8, 7, 6, 5, 5]
}

test "the loop is lengthened until the car can get back in time" {
  expect fold_route("loop 4\n{short_ride}").1.loop_frames == 12 + 4
}

test "a loop that's just long enough for the ride and the trip back is kept" {
  expect fold_route("loop 50\nstart 0 0\nlift 0 200").1.loop_frames == 25 + 25
}

test "every copy finds the car there, and the car never jumps, however the pauses fall" {
  // A wait in the car is the only way to settle the crossing that follows.
  steps = "start 0 0\nwalk 100 0\nwait 30\nlift 100 60\nwait 4\nwalk 50 60\nwalk 50 -50"
  (laid_out, animation) = fold_route("size 16\nloop {each(25..60)}\n{steps}")
  lift = laid_out.lifts[0]
  for age, place in animation.journey {
    frame = age + 3 * animation.loop_frames
    car = lift.car_in(animation, frame)
    expect (lift.car_in(animation, frame + 1) - car).abs() <= 1
    if lift.hold.first <= place <= lift.hold.last {
      expect car == place.clamp(lift.boarding, lift.landing)
    }
  }
}

const through_lift = "another part of the route runs through this lift"

test "refuses a route that runs through a lift's shaft, before or after the ride" {
  expect mistake_in("start 0 0\nlift 0 200\nwalk 90 100\nwalk -90 100") == "2: {through_lift}"
  expect mistake_in("start -90 100\nwalk 90 100\nwalk 0 200\nlift 0 0") == "4: {through_lift}"
}

test "refuses a route that turns back along a lift's shaft" {
  expect mistake_in("start 0 0\nlift 0 200\n{each("walk", "lift")} 0 -50") == "2: {through_lift}"
}

test "refuses a route that steps clear of a lift, and then comes back through its landing" {
  expect mistake_in("start 0 0\nlift 0 200\nwalk 31 200\nwalk -90 200") == "2: {through_lift}"
}

test "refuses a step on or off a lift that goes through the open shaft" {
  steps = each(
    "lift 0 40\nwalk 0 0",
    "lift 0 40\nlift 0 0",
    "lift 0 16\nwalk 0 -100",
    "lift 0 200\nwalk 28 170\nwalk -100 170",
    "lift 0 100\nwalk 0 -40\nfps 1",
  )

  expect mistake_in("start 0 0\n{steps}") == "2: {through_lift}"
  expect mistake_in("start 0 40\nwalk 0 0\nlift 0 40") == "3: {through_lift}"
}

test "a road may meet a lift of any length at 45 degrees or more, at any speed" {
  settings = "speed {each(10, 100, 100_000)}\nsize {each(1, 24)}"
  (length, rise) = (each(1, 16, 40, 200), each(100, 0, -100))
  steps = "start -100 {rise}\nwalk 0 0\nlift 0 {length}\n{each("walk", "lift")} 100 {length - rise}"
  expect mistake_in("{settings}\n{steps}") == "no mistake"
}

// A slow model, which searches a move for its least distance from the rectangle that reaches
// `margin` beyond a shaft on every side.
fn gap_from_shaft(move: Segment, shaft: Segment, margin: F64) -> F64 {
  ahead = (shaft.to - shaft.from).normalize_or_zero()
  end = (shaft.to - shaft.from).length() + margin
  least_of(time => {
    offset = move.from.mix(move.to, time) - shaft.from
    (along, out) = (ahead.dot(offset), ahead.cross(offset))
    vec2(along - along.clamp(-margin, end), out - out.clamp(-margin, margin)).length()
  })
}

// A route through some stops, with a lift to one of them.
fn with_lift_to(landing: Size, stops: [Vec2<F64>]) -> Text {
  var text = ""
  for at, stop in stops {
    word = if at == 0 { "start" } else if at == landing { "lift" } else { "walk" }
    text += "{word} {stop.x.round()} {stop.y.round()}\n"
  }

  text
}

test "a road past a car's corner is refused just if it overlaps it, before or after the ride" {
  var drawn = 0, refused = 0
  for seed in 0..1500 {
    var rng = random.new(u64(seed))
    size = [7, 24, 50, 5000][rng.below(4)]
    settings = "size {size}\nspeed {size * [1, 4, 20][rng.below(3)]}\nfps {1 + rng.below(9)}"

    // In travelers, for a shaft along the x axis. The last step passes the boarding end.
    (length, side) = (0.5 + 4 * rng.float(), [-1.0, 1.0][rng.below(2)])
    outward = rotated(vec2(0.0, 1.0), rng.float() * pi / 2)
    (nearest, onward) = (outward * (1.25 + rng.float() / 4), rotated(outward, pi / 2))
    var stops: List<Vec2<F64>> = [vec2(0.0, -4.0), vec2(0.0, 0.0), vec2(length, 0.0)]
    stops += [vec2(length, 6.0), nearest - onward * 3.0, nearest + onward * rng.float()]
    slant = rng.float() * 2 * pi
    for edit stop in stops {
      stop = (rotated(vec2(stop.x, stop.y * side), slant) * F64(size)).map(x => x.round())
    }

    shaft = Segment { from: stops[1] * 10.0, to: stops[2] * 10.0 }
    (landing, passing) = [(2, 4), (4, 0)][rng.below(2)]
    if passing == 0 { stops.reverse() }
    pass = layout_of(with_lift_to(0, stops[passing..passing + 2]) + settings).track
    moves = List.filled_by(pass.points.size - 1, at => pass.move_to(at + 1))
    diameter = F64(pass.diameter)
    overlaps = moves.any(move => gap_from_shaft(move, shaft, 0.46 * diameter) < 0.76 * diameter)

    // One that misses the car is still refused if it's in the lift's reach, which has its own
    // tests.
    if not overlaps and moves.any(move => move.gap_to(shaft) < 1.25 * diameter) { continue }

    text = with_lift_to(landing, stops) + settings
    expected: Text = if overlaps { "{landing + 1}: {through_lift}" } else { "no mistake" }
    expect (text, mistake_in(text)) == (text, expected)
    if overlaps { refused += 1 } else { drawn += 1 }
  }

  expect drawn > 400 and refused > 400
}

test "a traveler may touch a car's corner at any slant, but no more than touch" {
  (x, y) = each(slants)
  side = each(-1, 1)

  // In 250ths of the size. The last step ends at, or passes, a spot that touches the corner.
  pass = each([(-529, 667), (-229, 267)], [(171, 567), (-629, -33)])
  stops = [(0, -500), (0, 0), (500, 0), (500, 900), pass[0], pass[1]].map(((along, out)) => {
    vec2(F64(along * x - side * out * y), F64(along * y + side * out * x))
  })

  text = "{with_lift_to(2, stops)}fps 1\nspeed {each(25, 100_000)}\n"
  expect mistake_in("{text}size 1250") == "no mistake"
  expect mistake_in("{text}size 1251") == "3: {through_lift}"
}

test "a crawling traveler may step on or off a lift over any part of the car's edge" {
  for seed in 0..400 {
    var rng = random.new(u64(seed))
    (size, slant) = (1 + rng.below(5), rng.float() * 2 * pi)
    ahead = rotated(vec2(12.0, 0.0), slant)
    (on, off) = (rotated(ahead, 4 * rng.float() - 2), rotated(ahead, 4 * rng.float() - 2))
    steps = with_lift_to(2, [on * -1.0, vec2(0.0, 0.0), ahead, ahead + off])
    text = "{steps}size {size}\nspeed 1\nfps {[25, 100][rng.below(2)]}"
    expect (text, mistake_in(text)) == (text, "no mistake")
  }
}

test "a traveler that has stepped off a car's corner, however slightly, may not step back on" {
  // The first turn is 0.07 pixels short of leaving the car, and the second is 0.06 clear of it.
  ride = "start 0 -100\nlift 0 0"
  settings = "speed {each(1, 100, 100_000)}\nsize 100"
  expect mistake_in("{ride}\nwalk 104 95\nwalk 95 95\n{settings}") == "no mistake"
  expect mistake_in("{ride}\nwalk 105 94\nwalk 95 95\n{settings}") == "2: {through_lift}"
}
