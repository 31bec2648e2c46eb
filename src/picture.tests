import ./audience { Show }
import ./helpers { fold_route }
import ./route
import ./samples { crossroads_with_wait }

fn between(text: Str, opening: Str, closing: Str) -> Str {
  rest = text.cut_text(opening).1 else panic("there's no {opening}")
  rest.cut_text(closing).0
}

// Reads a group's value in one frame back out of the markup, as a player would.
fn value_in(group: Str, first_value: Str, frame: Int) -> Text {
  after_tag = group.cut('>').1 else panic("the tag isn't closed")
  if not after_tag.starts_with("<animate") { return first_value }
  values = between(after_tag, "values='", "'").split(';').list()
  values[frame % values.size]
}

// Returns where the visible travelers are in one frame of an SVG.
fn travelers_in(svg: Str, frame: Int) -> List<Text> {
  var points = List<Text>()
  for markup in svg.split_text("<g class='traveler'>").list()[1..] {
    if value_in(markup, between(markup, "visibility='", "'"), frame) == "hidden" { continue }
    mover = markup.cut_text("<g transform='translate(").1 else panic("the traveler has no place")
    points.push(value_in(mover, mover.cut(')').0, frame))
  }

  points
}

test "each frame of the loop, and each still, shows every copy where its journey has it" {
  steps = "start 0 0\nwalk 200 0\ndoor 200 100\nwait 9\nwalk 100 100\nwalk 100 -100"
  (laid_out, animation) = fold_route("loop {each(50, 51, 200)}\n{steps}")
  period = animation.loop_frames
  svg = draw(laid_out, animation, Reel.looping(period, 25))
  for frame in 400..400 + 2 * period {
    var expected = List<Text>()
    for sent in 0..=frame by period {
      if animation.journey.get(frame - sent) is some(place) {
        expected.insert(0, coordinates(animation.track.points[place]))
      }
    }

    expect travelers_in(svg, frame) == expected
    if frame % 7 == 0 {
      expect travelers_in(draw(laid_out, animation, Reel.still(frame)), 0) == expected
    }
  }
}

test "the page fits the route, with a margin of two travelers" {
  track = fold_route("size 10\nstart 5 0\nwalk -95 30").0.track
  expect page(track, "").contains("width='140' height='70' viewBox='-1150 -200 1400 700'")
}

fn show_of(text: Str) -> Show {
  (laid_out, animation) = fold_route(text)
  reel = Reel.looping(animation.loop_frames, laid_out.settings.fps)
  audience.watch(text, draw(laid_out, animation, reel))
}

test "copies that are as close as they may be are drawn touching, and no larger" {
  size = each(4, 24, 36)
  show = show_of("size {size}\nloop 1\nstart 0 0\nwalk 100 0\nbend 100 200\nwalk 0 200")
  expect show.film.sprites_of("traveler").size > 10
  show.check_copies()
  show.check_journey()
}

test "a capture gets each frame in turn, at any rate" (fps: route.Amount) {
  show_of("fps {fps}\nspeed {fps}\nsize 1\nloop 7\nstart 0 0\nwalk 20 0").check_capture()
}

// Steps of 100 pixels or so from 0 0, in each direction.
const headings: List<(Int, Int)> = [
  (100, 0),
  (0, 100),
  (-100, 0),
  (0, -100),
  (90, 40),
  (-30, 95),
  (-70, -70),
  (60, -85),
]

// A straight road, with a machine in the middle of it.
fn road_through(way: Str, heading: (Int, Int)) -> Text {
  (x, y) = heading
  "start {-x} {-y}\nwalk 0 0\n{way} {x} {y}\nwalk {2 * x} {2 * y}"
}

test "a door is drawn across its road, and opens for each copy, whichever way the road runs" {
  settings = each("loop 40", "loop 1", "size 60\nfps 12")
  show_of("{settings}\n{road_through("door", each(headings))}").check_doors()
}

test "a door is drawn open for a copy that crosses its road, or that comes back through it" {
  onward = each("walk 69 60\nwalk 69 -60", "walk 0 0")
  show_of("loop 90\nstart 0 0\ndoor 100 0\n{onward}").check_doors()
}

test "a door opens for a copy that's so fast that it hops through between two frames" {
  show_of(
    each(
      "fps 12\nsize 10\nspeed 300\nstart 0 0\ndoor 125 0",
      "size 1\nstart 0 0\ndoor 100 0",
      "fps 1\nstart 0 0\ndoor 0 100",
      // It stops in the doorway on the way out, and hops through on the way back.
      "fps 1\nstart 0 0\ndoor 200 0\nwalk 140 0\nwalk 60 0",
      "fps 1\nspeed 100000\nstart -100000 -100000\ndoor 100000 100000",
    )
  ).check_doors()
}

test "a turnstile is drawn on the left and turns with each copy, whichever way the road runs" {
  settings = each("loop 40", "loop 1", "size 30\nfps 12", "speed 5000")
  show_of("{settings}\n{road_through("turnstile", each(headings))}").check_turnstiles()
}

test "a turnstile isn't drawn through a road that runs as close behind it as it may" {
  show_of("size 20\nstart 0 0\nturnstile 60 0\nwalk 90 -46\nwalk -30 -46").check_turnstiles()
}

test "a car is drawn under each copy that rides it, whichever way the shaft runs" {
  settings = each("loop 60", "loop 1", "size 50\nfps 12", "speed 5000")
  show_of("{settings}\n{road_through("lift", each(headings))}").check_lifts()
}

test "a copy shuts its eyes just while it pauses" {
  show = show_of(crossroads_with_wait)
  var squinting = List<Int>()
  for age, shapes in show.film.sprites_of("traveler").flat_map(sprite => sprite.frames) {
    if shapes is [_disc, eye, ..] and (eye.corners[1] - eye.corners[0]).length() < 1 {
      squinting.push(age)
    }
  }

  expect squinting == [76, 77, 78, 79, 80, 81, 82, 83, 84]
}

test "a copy's color follows its way along the route, with no jump at the seam" {
  show = show_of("loop 20\nstart 0 0\nwalk 396 0")
  colors = show.film.sprites_of("traveler")
    .flat_map(sprite => { sprite.frames.map(shapes => shapes[0].fill) })

  expect colors.size == 100 and Set.of(colors).size == 100
  expect [0, 10, 20, 40, 60, 80].map(age => colors[age])
    == ["#ffe066", "#ffbb61", "#ff965c", "#ff6ea0", "#be8cff", "#60beff"]
}

const commute: [u8] = embed "../examples/commute.route"

test "the example is drawn by all the rules" {
  show = show_of(commute.utf8() else panic("the example is text"))
  expect show.film.frames == 50 and show.journey().size == 1536
  show.check_all()
}

test "the example keeps its loop with one autowait in place of all its waits" {
  text = commute.utf8() else panic("the example is text")
  show = show_of("autowait 30\n{text.replace("wait 30\n", "")}")
  expect show.film.frames == 50 and show.film.sprites_of("wait").size == 4
  show.check_all()
}
