import random
import ./geometry { Point }
import ./helpers
import ./samples { crossroads, crossroads_with, scribble }
import ./track { Hold, Wait }

// A slow model, from the spec's words: send in copies, and look at every frame.
fn model_works(track: Track, loop_frames: Int, pauses: [Size]) -> Bool {
  var journey = List<Point>(), busy_frames = track.holds.map(hold => Int(hold.reset_frames))
  for place, point in track.points {
    var frames = 1
    for k, wait in track.waits {
      if wait.place == place { frames += pauses[k] }
    }

    journey.grow_by(frames, point)
    for k, hold in track.holds {
      if hold.first <= place <= hold.last { busy_frames[k] += frames }
    }
  }

  if busy_frames.any(frames => frames > loop_frames) { return false }
  for frame in 0..journey.size {
    var copies = List<Point>()
    for sent in 0..=frame by loop_frames {
      here = journey[frame - sent]
      if copies.any(other => (other.vector() - here.vector()).length() < F64(track.diameter)) {
        return false
      }

      copies.push(here)
    }
  }

  true
}

// Tries every way to go on from the pauses that are chosen so far.
fn model_can_work(track: Track, loop_frames: Int, chosen: List<Size>) -> Bool {
  wait = track.waits.get(chosen.size) else return model_works(track, loop_frames, chosen)
  for pause in 0..=wait.longest {
    if model_can_work(track, loop_frames, chosen + [pause]) { return true }
  }

  false
}

// A short track that jumps about on a small page, so that it often meets itself.
fn tangle(seed: u64) -> Track {
  var rng = random.new(seed)
  points = List.filled_by(1 + rng.below(16), _ => Point { x: rng.below(9), y: rng.below(9) })
  var waits = List<Wait>()
  for place in 0..points.size {
    if waits.size < 4 and rng.below(3) == 0 { waits.push(Wait { place, longest: rng.below(5) }) }
  }

  diameter = 1 + rng.below(3)
  var holds = List<Hold>()
  if rng.below(3) == 0 {
    first = rng.below(points.size)
    last = min(first + rng.below(3), points.size - 1)
    holds.push(Hold { first, last, reset_frames: rng.below(3) })
  }

  Track { diameter, points, waits, holds }
}

test "takes the first loop in which any permitted pauses work" {
  for seed in 0..1500 {
    track = tangle(u64(seed))
    asked = 1 + seed % 5
    folded = fold(track, asked)
    expect folded.loop_frames >= asked
    expect model_works(track, folded.loop_frames, folded.pauses)
    for k, wait in track.waits { expect folded.pauses[k] <= wait.longest }
    for shorter in asked..folded.loop_frames { expect not model_can_work(track, shorter, []) }
  }
}

fn loop_and_pauses(text: Str) -> (Int, List<Size>) {
  (_, folded) = helpers.fold_route(text)
  (folded.loop_frames, folded.pauses)
}

test "a crossing is settled by a pause if that's permitted, and else by a longer loop" {
  expect loop_and_pauses(crossroads_with(corner: "wait 9")) == (50, [9])
  expect loop_and_pauses(crossroads_with(corner: "wait 100000")) == (50, [9])
  expect loop_and_pauses(crossroads_with(corner: "wait 8")) == (55, [0])
  expect loop_and_pauses(crossroads) == (55, [])
}

test "copies on a straight road follow each other no closer than touching" {
  expect loop_and_pauses("loop 1\nstart 0 0\nwalk 400 0") == (6, [])
}

test "a dead end has room for only one copy at a time" {
  expect loop_and_pauses("start 0 0\nwalk 400 0\nwait 40\nwalk 0 0") == (201, [0])
}

// A change of one frame is too small to alter which copy goes first at any crossing.
test "pauses only if it has to, and no frame of a pause could be dropped or taken later" {
  for seed in 0..1500 {
    track = tangle(u64(seed))
    folded = fold(track, 1 + seed % 5)
    if model_works(track, folded.loop_frames, List.filled(track.waits.size, 0)) {
      expect folded.pauses.sum() == 0
    }

    for early, pause in folded.pauses {
      if pause == 0 { continue }
      var shorter = copy folded.pauses
      shorter[early] -= 1
      expect not model_works(track, folded.loop_frames, shorter)
      for late in early + 1..track.waits.size {
        if shorter[late] == track.waits[late].longest { continue }
        var moved = copy shorter
        moved[late] += 1
        expect not model_works(track, folded.loop_frames, moved)
      }
    }
  }
}

// A tangle with some of its waits made automatic: the track with the rest, and those.
fn split_waits(whole: Track, seed: Int) -> (Track, List<Wait>) {
  own = whole.waits.filter(wait => (wait.place + seed) % 3 == 0)
  (Track { ..whole, waits: own }, whole.waits.filter(wait => not own.has(wait)))
}

test "takes the first loop that both kinds of wait can give, and her own alone if they can" {
  var helped = 0
  for seed in 0..1500 {
    whole = tangle(u64(seed))
    (own, automatic) = split_waits(whole, seed)
    asked = 1 + seed % 5
    folded = fold(own, asked, automatic)
    for shorter in asked..folded.loop_frames { expect not model_can_work(whole, shorter, []) }
    if model_can_work(own, folded.loop_frames, []) {
      before = fold(own, asked)
      expect folded.track == own
      expect (folded.loop_frames, folded.pauses) == (before.loop_frames, before.pauses)
    } else {
      expect folded.track == whole and model_works(whole, folded.loop_frames, folded.pauses)
      helped += 1
    }
  }

  expect helped > 100
}

test "a beat rounds the loop up, and on by whole beats until some permitted pauses work" {
  var rounded_up = 0, passed_over = 0
  for seed in 0..1500 {
    whole = tangle(u64(seed))
    (own, automatic) = split_waits(whole, seed)
    (asked, beat_frames) = (1 + seed % 5, 1 + seed % 7)
    unrounded = fold(own, asked, automatic).loop_frames
    var expected = unrounded
    while expected % beat_frames != 0 { expected += 1 }
    if expected > unrounded { rounded_up += 1 }
    while not model_can_work(whole, expected, []) {
      expected += beat_frames
      passed_over += 1
    }

    folded = fold(own, asked, automatic, beat_frames)
    expect folded.loop_frames == expected
    expect folded == fold(own, expected, automatic)
  }

  expect rounded_up > 500 and passed_over > 50
}

// No frame of the pauses could be taken later, and no pauses that are no longer would do.
fn check_nothing_to_spare(folded: Animation) {
  track = folded.track
  for early, pause in folded.pauses {
    if pause == 0 { continue }
    var shorter = copy folded.pauses
    shorter[early] -= 1
    waits = List.filled_by(shorter.size, k => Wait { ..track.waits[k], longest: shorter[k] })
    expect fold(Track { ..track, waits }, folded.loop_frames).loop_frames > folded.loop_frames
    for late in early + 1..track.waits.size {
      var moved = copy shorter
      moved[late] += 1
      expect Animation.of(track, folded.loop_frames, moved) is none
    }
  }
}

// The search's first pauses for these scribbles could be cut, though not one at a time.
const wasteful: List<Int> = [
  115, 4382, 8809, 12_077, 18_486, 19_225, 26_480, 33_408, 34_186, 38_481, 46_621,
]

test "no pause is needless when automatic ones are taken" {
  var helped = 0
  for seed in wasteful + List.filled_by(1000, seed => seed) {
    (laid_out, folded) = helpers.fold_route(scribble(u64(seed))) catch _ { continue }
    if folded.track == laid_out.track { continue }
    expect not folded.may_pause_needlessly
    check_nothing_to_spare(folded)
    helped += 1
  }

  expect helped > 100
}

test "wherever trimming is stopped, the loop is the same, the pauses work, and it's admitted" {
  laid_out = helpers.fold_route(scribble(u64(each(wasteful)))).0
  (track, asked) = (laid_out.track, laid_out.settings.loop_frames)
  trimmed = fold(track, asked, laid_out.automatic_waits)
  var trim_work: Size = 0
  loop {
    folded = fold(track, asked, laid_out.automatic_waits, trim_work: trim_work)
    expect folded.loop_frames == trimmed.loop_frames
    expect model_works(folded.track, folded.loop_frames, folded.pauses)
    if not folded.may_pause_needlessly {
      expect trim_work > 0 and folded == trimmed
      return
    }

    trim_work += 100 + trim_work / 4
  }
}

// The count decides the pauses of any route whose trimming is stopped, so it mustn't drift.
test "trimming takes exactly this much work" {
  least_work = [10_408, 3001, 2295, 6889, 1490, 5591, 715, 2014, 975, 7065, 2291]
  for at, seed in wasteful {
    laid_out = helpers.fold_route(scribble(u64(seed))).0
    (track, asked) = (laid_out.track, laid_out.settings.loop_frames)
    for trim_work in [least_work[at] - 1, least_work[at]] {
      folded = fold(track, asked, laid_out.automatic_waits, trim_work: trim_work)
      expect folded.may_pause_needlessly == (trim_work < least_work[at])
    }
  }
}
