// Finds the shortest loop of whole beats, from the one that was asked for, in which permitted
// pauses keep all the copies apart.
import ./animation { Animation, LoopFrames, is_clear, keeps_the_rules }
import ./crossings { Crossing, find_crossings, has_every_overlap, passes_all, passing_is_enough }
import ./layout { Layout }
import ./search { Choice, Limit, Plan, find_pauses, fits, keeps_all, trim }
import ./track { Hold, Track, Wait, busy_frames, is_journey, same_waits_are_equal }

// A second or two of trimming, at the costs in budget.stet. Changing it changes the pauses of any
// route that runs out.
const most_trim_work = 8_000_000_000

// The pauses inside a machine have to fit in the part of the loop that it has to spare.
fn choice_for(track: Track, hold: Hold, loop_frames: LoopFrames) -> Choice {
  claim every working: Animation {
    if working.track == track and working.loop_frames == loop_frames and track.holds.has(hold) {
      result.is_kept(working.pauses)
    }
  }

  claim every pauses: List<Size> {
    if result.is_kept(pauses) { busy_frames(track, pauses, hold) <= loop_frames }
  }

  spare = loop_frames - hold.least_frames()
  Choice.only(Limit { from: track.stage(hold.first), to: track.stage(hold.last + 1), most: spare })
}

// No pause could be dropped or shortened, alone or with others, without lengthening another.
spec fn has_none_to_spare(track: Track, loop_frames: LoopFrames, pauses: [Size]) -> Bool {
  every other: Animation {
    if other.track == track and other.loop_frames == loop_frames and fits(other.pauses, pauses) {
      other.pauses == pauses
    }
  }
}

// Whether to trim the pauses that the search finds first, and for how much work at most.
type Trimming = skip | up_to(Size)

fn pauses_for(
  track: Track,
  crossings: [Crossing],
  loop_frames: LoopFrames,
  trimming: Trimming,
) -> Plan? {
  proved require every crossing in crossings { crossing.is_on(track) }
  proved require has_every_overlap(track, crossings)
  claim if result is some(found) { keeps_the_rules(track, loop_frames, found.pauses) }
  claim if trimming is not :skip and result is some(found) {
    found.may_pause_needlessly or has_none_to_spare(track, loop_frames, found.pauses)
  }

  claim every working: Animation {
    if working.track == track and working.loop_frames == loop_frames { result is not none }
  }

  // A copy that paused for a whole loop would be run into by the next, so there's no use trying.
  longest = track.waits.map(wait => Size(min(wait.longest, loop_frames - 1)))
  prove every working: Animation {
    every k in 0..longest.size {
      if working.track == track and working.loop_frames == loop_frames {
        working.pauses[k] <= longest[k]
      }
    }
  } by {
    animation.pause_is_under_a_loop(working, k)
  }

  var choices = track.holds.map(hold => choice_for(track, hold, loop_frames))
  for at, crossing in crossings {
    invariant every pauses: List<Size> {
      if fits(pauses, longest) and keeps_all(pauses, choices) {
        passes_all(pauses, crossings[..at], loop_frames)
          and every hold in track.holds { busy_frames(track, pauses, hold) <= loop_frames }
      }
    }

    invariant every working: Animation {
      if working.track == track and working.loop_frames == loop_frames {
        keeps_all(working.pauses, choices)
      }
    }

    choices.append(crossing.choices(loop_frames, longest))
  }

  var found = Plan { pauses: try find_pauses(longest, choices) }
  if trimming is :up_to(most_work) { found = trim(longest, choices, found.pauses, most_work) }
  prove every journey: List<Size> {
    if is_journey(track, found.pauses, journey) { is_clear(track, journey, loop_frames) }
  } by {
    passing_is_enough(track, crossings, found.pauses, journey, loop_frames)
  }

  found
}

fn animate(
  track: Track,
  crossings: [Crossing],
  loop_frames: LoopFrames,
  trimming: Trimming,
) -> Animation? {
  proved require every crossing in crossings { crossing.is_on(track) }
  proved require has_every_overlap(track, crossings)
  claim if result is some(made) { made.track == track and made.loop_frames == loop_frames }
  claim if trimming is not :skip and result is some(made) {
    made.may_pause_needlessly or has_none_to_spare(track, loop_frames, made.pauses)
  }

  claim every working: Animation {
    if working.track == track and working.loop_frames == loop_frames { result is not none }
  }

  plan = try pauses_for(track, crossings, loop_frames, trimming)
  checked = Animation.of(track, loop_frames, plan.pauses, plan.may_pause_needlessly)

  // The search's pauses always pass the check, so no route reaches this panic.
  prove checked is not none
  checked else panic("the search found bad pauses")
}

// The animation's track only has the automatic waits if its own can't give that loop.
// This always ends, since a long enough loop has only one copy on the route at a time.
pub fn fold(
  track: Track,
  asked: LoopFrames,
  automatic: [Wait] = [],
  beat_frames: LoopFrames = 1,
  trim_work: Size = most_trim_work,
) -> Animation {
  claim result.is_best_for(track, automatic, asked, beat_frames)
  claim result.track == track
    or result.may_pause_needlessly
    or has_none_to_spare(result.track, result.loop_frames, result.pauses)

  crossings = find_crossings(track)
  helped = track.with_waits(automatic)
  prove every other: Track {
    if other.adds_waits(track, automatic) { other == helped }
  } by {
    same_waits_are_equal(other.waits, helped.waits)
  }

  var helped_crossings = List<Crossing>()
  shortest: LoopFrames = asked.round_up(beat_frames)
  var loop_frames = shortest
  loop {
    invariant loop_frames % beat_frames == 0

    // Every loop that has been given up is one in which nothing works.
    invariant every other: Animation {
      if other.is_of(track, automatic) and other.suits(asked, beat_frames) {
        loop_frames <= other.loop_frames
      }
    }

    // Her own waits aren't trimmed, so that a route keeps the picture that it's always had.
    if animate(track, crossings, loop_frames, trimming: :skip) is some(unhelped) { return unhelped }

    if not automatic.is_empty() {
      // These take seconds to find on a very long route, so that's left until they're needed.
      if loop_frames == shortest { helped_crossings = find_crossings(helped) }
      if animate(helped, helped_crossings, loop_frames, :up_to(trim_work)) is some(made) {
        return made
      }
    }

    loop_frames += beat_frames
  }
}

// Folds a route as its own settings ask.
pub fn fold_layout(layout: Layout) -> Animation {
  claim result.is_best_for(
    layout.track,
    layout.automatic_waits,
    layout.settings.loop_frames,
    layout.settings.beat_frames(),
  )

  claim result.track == layout.track
    or result.may_pause_needlessly
    or has_none_to_spare(result.track, result.loop_frames, result.pauses)

  settings = layout.settings
  fold(layout.track, settings.loop_frames, layout.automatic_waits, settings.beat_frames())
}
