import random
import ./geometry { Length, Point }
import ./helpers { layout_of }
import ./layout
import ./samples { crossroads, crossroads_with, scribble }

// A slow model of README.md's rule for a crossing. It looks along the journey each way from a spot.
fn model_is_on_crossing(track: Track, place: Size) -> Bool {
  here = track.points[place].vector()
  size = F64(track.diameter)
  for onward in [copy track.points[place..], track.points[..place].reversed()] {
    var has_been_away = false
    for other in onward {
      distance = (other.vector() - here).length()
      if distance < 1.25 * size and has_been_away { return true }
      if distance >= 2 * size { has_been_away = true }
    }
  }

  false
}

// A track that wanders about, and may crawl, stand still or hop by more than its size.
fn wander(seed: u64) -> Track {
  var rng = random.new(seed)
  stride = [1, 1, 3, 20][rng.below(4)]
  var points: List<Point> = [Point { x: 0, y: 0 }]
  for _ in 0..rng.below(12) {
    (across, down) = (rng.below(2 * stride + 1) - stride, rng.below(2 * stride + 1) - stride)
    for _ in 0..rng.below(25) {
      last = points[points.size - 1]
      points.push(Point { x: last.x + across, y: last.y + down })
    }
  }

  Track { diameter: 1 + rng.below(16), points, waits: [] }
}

test "the places on a crossing are those of a slow model" {
  var marked = 0, clear = 0
  for seed in 0..1500 {
    track = wander(u64(seed))
    marks = mark_crossings(track)
    expect marks == List.filled_by(track.points.size, place => model_is_on_crossing(track, place))
    marked += marks.count(mark => mark)
    clear += marks.count(mark => not mark)
  }

  expect marked > 10_000 and clear > 10_000
}

fn marks_along(diameter: Length, positions: [Int]) -> List<Bool> {
  mark_crossings(Track { diameter, points: positions.map(x => Point { x, y: 0 }), waits: [] })
}

test "a crossing is less than 1.25 travelers off, with at least 2 from the spot itself between" {
  expect marks_along(40, [0, 200, 49]) == [true, false, true]
  expect marks_along(40, [0, 200, 50]) == [false, false, false]
  expect marks_along(10, [0, 200, 12]) == [true, false, true]
  expect marks_along(10, [0, 200, 13]) == [false, false, false]
  expect marks_along(40, [0, 80, 1]) == [true, false, false]
  expect marks_along(40, [1, 80, 0]) == [false, false, true]
}

fn crossing_count(steps: Str) -> Int {
  mark_crossings(layout_of("start 0 0\n{steps}").track).count(mark => mark)
}

test "a corner or a wide turn is no crossing, but a road that doubles back is" {
  expect crossing_count("walk 200 0\nwalk 200 200") == 0
  expect crossing_count("walk 200 0\nbend 200 30\nwalk 0 30") == 0
  expect crossing_count("walk 200 0\nwalk 0 0") == 2 * 39
}

// Each automatic wait's position in pixels, and its limit.
fn waits_in(text: Str) -> List<(Int, Int, Int)> {
  laid_out = layout_of(text)
  laid_out.automatic_waits.map(wait => {
    point = laid_out.track.points[wait.place]
    (point.x / 10, point.y / 10, Int(wait.longest))
  })
}

test "a wait goes just short of a crossing on each pass, with the limit of its own step" {
  expect waits_in("autowait 30\n{crossroads}") == [(68, 0, 30), (100, 32, 30)]
  expect waits_in(crossroads_with(start: "start 0 0\nautowait 3", approach: "autowait 7"))
    == [(68, 0, 3), (100, 32, 7)]
}

test "a route that isn't covered, or that never comes back, has none" {
  expect waits_in("{crossroads}autowait 9") == []
  expect waits_in("autowait 9\nautowait 0\n{crossroads}") == []
  expect waits_in("autowait 9\nstart 0 0\nwalk 200 0\nwalk 200 100\nwalk 100 100") == []
}

test "a wait goes back to the last step that's covered, and runs that lead there share it" {
  text = crossroads_with(start: "start 0 0\nautowait 9\nwalk 20 0\nautowait 0")
  expect waits_in(text) == [(20, 0, 9)]
}

test "the start is never free" {
  expect waits_in(crossroads_with(start: "autowait 9\nstart 68 0")) == [(100, 32, 9)]
  expect waits_in(crossroads_with(start: "autowait 9\nstart 64 0")) == [(68, 0, 9), (100, 32, 9)]
}

test "a wait of her own takes the place of an automatic one, but only on the same spot" {
  on_the_spot = crossroads_with(approach: "walk 100 32\nwait 8")
  expect waits_in("autowait 30\n{on_the_spot}") == [(68, 0, 30)]

  beside_it = crossroads_with(approach: "walk 100 {each(28, 36)}\nwait 8")
  expect waits_in("autowait 30\n{beside_it}") == [(68, 0, 30), (100, 32, 30)]
}

test "a wait keeps out of each machine's reach" {
  before = "autowait 9\nstart 0 0\nwalk 200 0\nwalk 200 140\nwalk 100 140"
  over = "walk 100 -100"
  expect waits_in("{before}\nwalk 100 100\ndoor 100 -20\n{over}")[1] == (100, 72, 9)
  expect waits_in("{before}\nlift 100 44\n{over}")[1] == (132, 140, 9)
  expect waits_in("{before}\nwalk 100 100\nturnstile 100 20\n{over}")[1] == (100, 94, 9)
}

// A slow model of README.md's rules for where automatic waits go. It reads the autowait lines from
// the route's own text.
fn model_waits(text: Str, laid_out: layout.Layout) -> List<Wait> {
  track = laid_out.track
  var covering = List<Size>(), limit: Size = 0
  for line in text.lines() {
    if line.strip_prefix("autowait ") is some(number) { limit = number.to_int() else panic("no N") }
    covering.push(limit)
  }

  limits = laid_out.point_lines.map(line => covering[line - 1])
  crossing = List.filled_by(track.points.size, place => model_is_on_crossing(track, place))
  free = List.filled_by(track.points.size, place => {
    here = track.points[place].vector()
    place != 0
      and not crossing[place]
      and laid_out.doors.all(door => (here - door.center.vector()).length() >= F64(door.reach))
      and laid_out.lifts.all(lift => place < lift.hold.first or place > lift.hold.last)
      and laid_out.turnstiles.all(stile => place < stile.hold.first or place > stile.hold.last)
      and limits[place] > 0
  })

  var waits = List<Wait>()
  for run in 1..track.points.size {
    if crossing[run - 1] or not crossing[run] { continue }
    place = free[..run].find_last_where(is_free => is_free) else continue
    if track.waits.all(own => own.place != place) {
      waits.push_unique(Wait { place, longest: limits[place] })
    }
  }

  waits
}

test "the waits are those of a slow model" {
  var waits = 0, with_machines = 0
  for seed in 0..1500 {
    text = scribble(u64(seed))
    laid_out = layout_of(text) catch _ { continue }
    expect (text, laid_out.automatic_waits) == (text, model_waits(text, laid_out))
    waits += laid_out.automatic_waits.size
    if laid_out.doors.size + laid_out.track.holds.size > 0 {
      with_machines += laid_out.automatic_waits.size
    }
  }

  expect waits > 1500 and with_machines > 300
}
