// Finds where a track comes close to itself, and turns each such crossing into choices of which
// copy goes first. The crossings are the same for every loop, so they're only found once.
import ./animation { Animation, LoopFrames }
import ./search { Choice, Limit, keeps_all }
import ./track { Track, delay, stage_of }

// The stages in which the traveler reaches and leaves a place. They differ only at a wait.
data Stay { reached: Size, left: Size }

// For each gap from `least_gap` to `most_gap`, a place with the stay `early` overlaps one with the
// stay `late` that's so many places further on.
pub type Crossing { early: Stay, late: Stay, least_gap: Size, most_gap: Size }

spec fn Stay.is_at(self, track: Track, place: Int) -> Bool {
  @reached == stage_of(track, place) and @left == stage_of(track, place + 1)
}

spec fn overlaps_at(track: Track, early: Stay, late: Stay, place: Int, gap: Int) -> Bool {
  0 <= place <= place + gap < track.points.size
    and track.overlaps(place, place + gap)
    and early.is_at(track, place)
    and late.is_at(track, place + gap)
}

spec fn has_gap(track: Track, early: Stay, late: Stay, gap: Int) -> Bool {
  any place in 0..track.points.size { overlaps_at(track, early, late, place, gap) }
}

pub spec fn Crossing.is_on(self, track: Track) -> Bool {
  @least_gap <= @most_gap
    and every gap in @least_gap..=@most_gap { has_gap(track, @early, @late, gap) }
}

spec fn is_index(latest: Map<(Stay, Stay), Size>, crossings: [Crossing]) -> Bool {
  every stays, index in latest {
    index < crossings.size and stays == (crossings[index].early, crossings[index].late)
  }
}

pub fn find_crossings(track: Track) -> List<Crossing> {
  claim every crossing in result { crossing.is_on(track) }

  places = track.points.size
  stays = List.filled_by(places, place => {
    Stay { reached: track.stage(place), left: track.stage(place + 1) }
  })

  var crossings = List<Crossing>(), latest = Map<(Stay, Stay), Size>()
  for gap in 0..places {
    invariant is_index(latest, crossings)

    for place in 0..places - gap {
      invariant every crossing in crossings { crossing.is_on(track) and crossing.most_gap <= gap }
      invariant is_index(latest, crossings)

      if not track.overlaps(place, place + gap) { continue }
      early = stays[place]
      late = stays[place + gap]
      if latest.get((early, late)) is some(index) and gap <= crossings[index].most_gap + 1 {
        crossings[index].most_gap = gap
      } else {
        latest[(early, late)] = crossings.size
        crossings.push(Crossing { early, late, least_gap: gap, most_gap: gap })
      }
    }
  }

  crossings
}

// Two copies whose ages differ by `lead` miss each other here if the older one is gone before the
// younger one comes, or if it only comes after the younger one is gone.
fn Crossing.choice(self, lead: Int) -> Choice {
  Choice {
    first: Limit { from: @early.reached, to: @late.left, most: lead - @most_gap - 1 },
    second: Limit { from: @late.reached, to: @early.left, most: @least_gap - lead - 1 },
  }
}

// Returns a choice for each number of loops by which pauses up to `longest` could bring two copies
// together here.
pub fn Crossing.choices(self, loop_frames: LoopFrames, longest: [Size]) -> List<Choice> {
  // Every animation that works makes one side of each choice true.
  claim every working: Animation {
    if @is_on(working.track) and working.loop_frames == loop_frames {
      keeps_all(working.pauses, result)
    }
  }

  fewest_laps = max(@least_gap.ceil_div(loop_frames), 1)
  most_laps = (@most_gap + longest[@early.reached..@late.left].sum()) / loop_frames
  var choices = List<Choice>()
  for laps in fewest_laps..most_laps + 1 {
    choice = @choice(laps * loop_frames)
    prove every working: Animation {
      if @is_on(working.track) and working.loop_frames == loop_frames {
        choice.is_kept(working.pauses)
      }
    } by {
      one_goes_first(self, working, laps)
    }

    choices.push(choice)
  }

  choices
}

// If neither side of a choice held, the two copies would be at some overlapping places together.
proof fn one_goes_first(crossing: Crossing, working: Animation, laps: Int) {
  require crossing.is_on(working.track), laps >= 1

  spec lead = laps * working.loop_frames
  spec outer =
    delay(working.pauses, crossing.late.left) - delay(working.pauses, crossing.early.reached)
  spec inner =
    delay(working.pauses, crossing.late.reached) - delay(working.pauses, crossing.early.left)
  claim crossing.most_gap + outer < lead or crossing.least_gap + inner > lead

  if crossing.most_gap + outer < lead { return }
  gap = max(crossing.least_gap, lead - outer)
  prove every place in 0..working.track.points.size {
    if overlaps_at(working.track, crossing.early, crossing.late, place, gap) {
      crossing.least_gap + inner > lead
    }
  } by {
    animation.stays_are_apart(working, place, place + gap, laps)
    track.arrivals_rise(working.track, working.pauses, place, place + 1)
    track.arrivals_rise(working.track, working.pauses, place + gap, place + gap + 1)
  }
}
