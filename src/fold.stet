// Finds the shortest loop, from the one that was asked for, in which permitted pauses keep all the
// copies apart.
import ./animation { Animation, LoopFrames }
import ./crossings { Crossing, find_crossings }
import ./search { Choice, Limit, find_pauses, keeps_all }
import ./track { Hold, Track }

// The pauses inside a machine have to fit in the part of the loop that it has to spare. There's no
// other way, so both sides of the choice are the same.
fn choice_for(track: Track, hold: Hold, loop_frames: LoopFrames) -> Choice {
  claim every working: Animation {
    if working.track == track and working.loop_frames == loop_frames and track.holds.has(hold) {
      result.is_kept(working.pauses)
    }
  }

  spare = loop_frames - hold.least_frames()
  limit = Limit { from: track.stage(hold.first), to: track.stage(hold.last + 1), most: spare }
  Choice { first: limit, second: limit }
}

fn pauses_for(track: Track, crossings: [Crossing], loop_frames: LoopFrames) -> List<Size>? {
  proved require every crossing in crossings { crossing.is_on(track) }
  claim every working: Animation {
    if working.track == track and working.loop_frames == loop_frames { result is not none }
  }

  // A copy that paused for a whole loop would be run into by the next, so there's no use trying.
  longest = track.waits.map(wait => Size(min(wait.longest, loop_frames - 1)))
  prove every working: Animation {
    every k in 0..longest.size {
      if working.track == track and working.loop_frames == loop_frames {
        working.pauses[k] <= longest[k]
      }
    }
  } by {
    animation.pause_is_under_a_loop(working, k)
  }

  var choices = track.holds.map(hold => choice_for(track, hold, loop_frames))
  for crossing in crossings {
    invariant every working: Animation {
      if working.track == track and working.loop_frames == loop_frames {
        keeps_all(working.pauses, choices)
      }
    }

    choices.append(crossing.choices(loop_frames, longest))
  }

  find_pauses(longest, choices)
}

// This always ends, since a long enough loop has only one copy on the route at a time.
pub fn fold(track: Track, asked: LoopFrames) -> Animation {
  claim result.track == track and result.is_shortest_from(asked)

  crossings = find_crossings(track)
  var loop_frames = asked
  loop {
    // Every loop that has been given up is one in which nothing works.
    invariant every other: Animation {
      if other.track == track and other.loop_frames >= asked { loop_frames <= other.loop_frames }
    }

    if pauses_for(track, crossings, loop_frames) is some(pauses) {
      return Animation.of(track, loop_frames, pauses) else panic("the search found bad pauses")
    }

    loop_frames += 1
  }
}
