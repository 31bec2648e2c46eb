// Finds the shortest loop, from the one that was asked for, in which permitted pauses keep all the
// copies apart.
import ./animation { Animation, LoopFrames }
import ./crossings { Crossing, find_crossings }
import ./search { Choice, Limit, find_pauses }
import ./track { Hold, Track }

// The pauses inside a machine have to fit in the part of the loop that it has to spare. There's no
// other way, so both sides of the choice are the same.
fn choice_for(track: Track, hold: Hold, loop_frames: LoopFrames) -> Choice {
  spare = loop_frames - hold.least_frames()
  limit = Limit { from: track.stage(hold.first), to: track.stage(hold.last + 1), most: spare }
  Choice { first: limit, second: limit }
}

fn pauses_for(track: Track, crossings: [Crossing], loop_frames: LoopFrames) -> List<Size>? {
  // A copy that paused for a whole loop would be run into by the next, so there's no use trying.
  longest = track.waits.map(wait => Size(min(wait.longest, loop_frames - 1)))
  var choices = track.holds.map(hold => choice_for(track, hold, loop_frames))
  for crossing in crossings { choices.append(crossing.choices(loop_frames, longest)) }
  find_pauses(longest, choices)
}

// This always ends, since a long enough loop has only one copy on the route at a time.
pub fn fold(track: Track, asked: LoopFrames) -> Animation {
  crossings = find_crossings(track)
  var loop_frames = asked
  loop {
    if pauses_for(track, crossings, loop_frames) is some(pauses) {
      return Animation.of(track, loop_frames, pauses) else panic("the search found bad pauses")
    }

    loop_frames += 1
  }
}
