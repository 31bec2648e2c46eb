import random
import vectors { Vec2 }
import ./helpers { fold_route, layout_of, least_of, mistake_in, slants }
import ./route { Way }

fn openings(text: Str) -> Text {
  (laid_out, animation) = fold_route(text)
  door = laid_out.doors[0]
  List.filled_by(animation.loop_frames, frame => "{door.opening_in(animation, frame)}").join("")
}

test "a door slides open just before a copy comes, and shuts behind it" {
  expect openings("size 10\nloop 30\nstart 0 0\ndoor 80 0") == "000012345555543210000000000000"
}

test "a door that's closing as the loop ends carries on as it starts" {
  expect openings("size 10\nloop 20\nstart 0 0\ndoor 144 0") == "54321000000012345555"
}

test "a door opens again when the route comes back past it" {
  text = "size 10\nloop 50\nstart 0 0\ndoor 80 0\nwalk 48 40\nwalk 48 -40"
  expect openings(text) == "00001234555554321000000000000000000001234555554321"
}

test "a door opens for the longest hop that there can be" {
  steps = "start -100000 -100000\ndoor 100000 100000"
  expect openings("fps 1\nspeed 100000\nloop 6\nsize {each(1, 100)}\n{steps}") == "011000"
}

const through_post = "another part of the route runs through this door's post"

// A slow model, which searches each move for the spot that's nearest to each post of a door.
fn overlaps_post(track: Track, from: Vec2<F64>, to: Vec2<F64>) -> Bool {
  ahead = (to - from).normalize_or_zero()
  offsets = track.points.map(point => (point.vector() - (from + to) / 2.0) / F64(track.diameter))
  for place in 1..offsets.size {
    for side in [-1.0, 1.0] {
      gap = least_of(time => {
        offset = offsets[place - 1].mix(offsets[place], time)
        (along, out) = (ahead.dot(offset), side * ahead.cross(offset))
        vec2(along - along.clamp(-0.26, 0.26), out - out.clamp(0.6, 1.02)).length()
      })

      if gap < 0.499_999_999 { return true }
    }
  }

  false
}

test "a route is refused just if it overlaps a post, and the first such door is named" {
  var drawn = 0, refused = 0
  for seed in 0..2000 {
    var rng = random.new(u64(seed))
    size = [1, 7, 24, 50, 10_000][rng.below(5)]
    speed = size * [1, 3, 10][rng.below(3)]
    stops = List.filled_by(3 + rng.below(3), _ => (rng.below(6 * size), rng.below(6 * size)))
    if Set.of(stops).size < stops.size { continue }

    words = List.filled_by(stops.size, at => if at == 0 {
      "start"
    } else {
      ["door", "walk"][rng.below(2)]
    })

    var text = ""
    for at, (x, y) in stops { text += "{words[at]} {x} {y}\n" }
    text += "size {size}\nspeed {speed}\nfps {1 + rng.below(4)}"

    // A door doesn't change the traveler's positions.
    track = layout_of(text.replace("door", "walk")).track
    ends = stops.map(((x, y)) => vec2(F64(x), F64(y)) * 10.0)
    var expected = "no mistake"
    for at in reverse 1..stops.size {
      if words[at] == "door" and overlaps_post(track, ends[at - 1], ends[at]) {
        expected = "{at + 1}: {through_post}"
      }
    }

    expect (text, mistake_in(text)) == (text, expected)
    if expected == "no mistake" { drawn += 1 } else { refused += 1 }
  }

  expect drawn > 500 and refused > 500
}

test "a traveler may touch a post's side or corner at any slant, but no more than touch" {
  (x, y) = each(slants)
  (scale, middle) = each((1, 0), (1, -99_000), (100, 7))
  side = each(-1, 1)

  // The stops are in fiftieths of the size. A pixel's change of size turns each touch into an
  // overlap.
  (stops, change) = each(
    ([(38, 0), (38, 150)], 1),     // Along the face that's ahead.
    ([(-38, 0), (-38, 150)], 1),   // Along the one behind.
    ([(60, 5), (-150, 5)], -1),    // Through the doorway, which shrinks with the traveler.
    ([(60, 76), (-150, 76)], 1),   // Round the back.
    ([(60, 47), (-100, 167)], 1),  // Past the corner.
    ([(88, 151), (28, 71)], 1),    // Up to the corner.
  )

  // At these speeds, no position has to be rounded.
  var text = "fps 1\nspeed {each(5 * scale, 100_000)}\n"
  for at, (along, out) in [(-60, 0), (60, 0), stops[0], stops[1]] {
    word = if at == 0 { "start" } else if at == 1 { "door" } else { "walk" }
    (across, down) = (along * x - side * out * y, along * y + side * out * x)
    text += "{word} {middle + scale * across} {middle + scale * down}\n"
  }

  expect mistake_in("{text}size {250 * scale}") == "no mistake"
  expect mistake_in("{text}size {250 * scale + change}") == "4: {through_post}"
}

test "a door's own step never meets its posts" (x: i8, y: i8, size: route.Amount) {
  if x == 0 and y == 0 { return }  // That isn't a step.
  for settings in ["size 1\nspeed 1", "size {size}"] {
    expect mistake_in("{settings}\nstart 0 0\ndoor {x} {y}") == "no mistake"
  }
}

test "any kind of step can run through a post" {
  way = each(Way.all)
  expect mistake_in("start 0 0\ndoor 200 0\nwalk 100 200\nwalk 100 100\n{way.name} 110 -100")
    == "2: {through_post}"
}
