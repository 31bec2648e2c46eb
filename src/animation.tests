import ./track { Wait }

// Places 1 and 4 are the same point, and no others are close.
fn knot() -> Track {
  points = [0, 10, 20, 30, 10, 40].map(x => Point { x, y: 0 })
  Track { diameter: 10, points, waits: [Wait { place: 2, longest: 3 }] }
}

fn Animation.ages_in(self, frame: Int) -> List<Size> {
  List.filled_by(@most_copies(), laps => @age_in(frame, laps)).filter_map(age => age)
}

test "a pause repeats its place, and nothing else changes" {
  expect Animation.of(knot(), 9, [2])?.journey == [0, 1, 2, 2, 2, 3, 4, 5]
}

test "a route that meets itself a loop later is refused, until a pause parts the copies" {
  expect overlapping_ages(knot(), knot().journey([0]), 3) == [(1, 4)]
  expect Animation.of(knot(), 3, [0]) is none
  expect Animation.of(knot(), 3, [1]) is not none
}

test "a meeting several loops later is refused too" { expect Animation.of(knot(), 2, [1]) is none }

test "a pause of a whole loop is refused, as the next copy would walk into it" {
  expect overlapping_ages(knot(), knot().journey([2]), 2) == [(2, 4)]
}

test "a machine that would be late is refused, and a pause inside it counts" {
  track = Track { ..knot(), holds: [Hold { first: 1, last: 2, reset_frames: 7 }] }
  expect Animation.of(track, 9, [0]) is not none
  expect Animation.of(track, 9, [1]) is none
  expect Animation.of(track, 8, [0]) is none
}

test "pauses that weren't permitted are refused" {
  expect Animation.of(knot(), 99, [4]) is none
  expect Animation.of(knot(), 99, []) is none
}

test "each frame has a copy from every loop so far that hasn't finished" {
  folded = Animation.of(knot(), 4, [0]) else panic("the knot is clear")
  expect [-1, 0, 1, 2, 4].map(frame => folded.ages_in(frame)) == [[3], [0, 4], [1, 5], [2], [0, 4]]
}

test "a loop that's longer than the journey has empty frames" {
  folded = Animation.of(knot(), 9, [0]) else panic("the knot is clear")
  expect folded.ages_in(5) == [5] and folded.ages_in(6).is_empty()
}
