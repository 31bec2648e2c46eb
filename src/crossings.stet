// Finds where a track comes close to itself, and turns each such crossing into choices of which
// copy goes first. The crossings are the same for every loop, so they're only found once.
import ./animation { Animation, LoopFrames, is_clear, meets }
import ./search { Choice, Limit, fits, keeps_all }
import ./track { Track, arrivals_rise, delay, is_journey, stage_of, stage_splits_waits }
import ./trail { Trail }

// The stages in which the traveler reaches and leaves a place. They differ only at a wait.
data Stay { reached: Size, left: Size }

// For each gap from `least_gap` to `most_gap`, a place with the stay `early` overlaps one with the
// stay `late` that's so many places further on.
pub type Crossing { early: Stay, late: Stay, least_gap: Size, most_gap: Size }
  claim @least_gap == 0 or @early.left <= @late.reached <= @late.left

spec fn Stay.is_at(self, track: Track, place: Int) -> Bool {
  @reached == stage_of(track, place) and @left == stage_of(track, place + 1)
}

spec fn overlaps_at(track: Track, early: Stay, late: Stay, place: Int, gap: Int) -> Bool {
  0 <= place <= place + gap < track.points.size
    and track.overlaps(place, place + gap)
    and early.is_at(track, place)
    and late.is_at(track, place + gap)
}

spec fn has_gap(track: Track, early: Stay, late: Stay, gap: Int) -> Bool {
  any place in 0..track.points.size { overlaps_at(track, early, late, place, gap) }
}

pub spec fn Crossing.is_on(self, track: Track) -> Bool {
  @least_gap <= @most_gap
    and every gap in @least_gap..=@most_gap { has_gap(track, @early, @late, gap) }
}

pub spec fn Crossing.covers(self, track: Track, place: Int, gap: Int) -> Bool {
  @least_gap <= gap <= @most_gap and @early.is_at(track, place) and @late.is_at(track, place + gap)
}

// If this place overlaps the one that's `gap` further on, one of the crossings says so.
spec fn is_found(track: Track, crossings: [Crossing], place: Int, gap: Int) -> Bool {
  if 0 <= place <= place + gap < track.points.size and track.overlaps(place, place + gap) {
    any k in 0..crossings.size { crossings[k].covers(track, place, gap) }
  } else {
    true
  }
}

spec fn has_gaps_below(track: Track, crossings: [Crossing], end: Int) -> Bool {
  every gap in 0..end {
    every place in 0..track.points.size { is_found(track, crossings, place, gap) }
  }
}

pub spec fn has_every_overlap(track: Track, crossings: [Crossing]) -> Bool {
  has_gaps_below(track, crossings, track.points.size)
}

spec fn is_index(latest: Map<(Stay, Stay), Size>, crossings: [Crossing]) -> Bool {
  every stays, index in latest {
    index < crossings.size and stays == (crossings[index].early, crossings[index].late)
  }
}

// Returns the end of the run of places, from this one, that all have its stay.
fn Stay.end(self, track: Track, place: Size) -> Size {
  proved require place < track.points.size and @is_at(track, place)
  claim result > place and every later in place..result { @is_at(track, later) }

  end = if track.waits.get(@reached) is some(next) {
    max(next.place, place + 1)
  } else {
    track.points.size
  }

  prove every later in place..end { @is_at(track, later) } by { stage_splits_waits(track, place) }

  end
}

pub fn find_crossings(track: Track) -> List<Crossing> {
  claim every crossing in result { crossing.is_on(track) }
  claim has_every_overlap(track, result)

  places = track.points.size
  stays = List.filled_by(places, place => {
    Stay { reached: track.stage(place), left: track.stage(place + 1) }
  })

  trail = Trail.new(track.points)
  var crossings = List<Crossing>(), latest = Map<(Stay, Stay), Size>()
  for gap in 0..places {
    invariant is_index(latest, crossings)
    invariant has_gaps_below(track, crossings, gap)

    var place: Size = 0
    while place < places - gap {
      invariant every crossing in crossings { crossing.is_on(track) and crossing.most_gap <= gap }
      invariant is_index(latest, crossings)
      invariant has_gaps_below(track, crossings, gap)
      invariant every done in 0..place { is_found(track, crossings, done, gap) }

      if not track.overlaps(place, place + gap) {
        place += 1 + trail.safe_steps(track.diameter, place, place + gap)
        continue
      }

      early = stays[place]
      late = stays[place + gap]
      if latest.get((early, late)) is some(index) and gap <= crossings[index].most_gap + 1 {
        crossings[index].most_gap = gap
      } else {
        latest[(early, late)] = crossings.size
        crossings.push(Crossing { early, late, least_gap: gap, most_gap: gap })
      }

      // Until one of the stays changes, any more overlaps at this gap are the same crossing.
      place = min(early.end(track, place), late.end(track, place + gap) - gap)
    }
  }

  crossings
}

// Two copies whose ages differ by `lead` miss each other here if the older one is gone before the
// younger one comes, or if it only comes after the younger one is gone.
fn Crossing.choice(self, lead: Int) -> Choice {
  Choice {
    first: Limit { from: @early.reached, to: @late.left, most: lead - @most_gap - 1 },
    second: Limit { from: @late.reached, to: @early.left, most: @least_gap - lead - 1 },
  }
}

// Of two copies whose ages differ by `lead`, one is gone from here before the other comes.
pub spec fn Crossing.is_passed(self, pauses: [Size], lead: Int) -> Bool {
  @most_gap + delay(pauses, @late.left) - delay(pauses, @early.reached) < lead
    or @least_gap + delay(pauses, @late.reached) - delay(pauses, @early.left) > lead
}

// Returns a choice for each number of loops by which pauses up to `longest` could bring two copies
// together here.
pub fn Crossing.choices(self, loop_frames: LoopFrames, longest: [Size]) -> List<Choice> {
  // Every animation that works makes one side of each choice true.
  claim every working: Animation {
    if @is_on(working.track) and working.loop_frames == loop_frames {
      keeps_all(working.pauses, result)
    }
  }

  // And no others are needed, however many loops apart the two copies are.
  claim every pauses: List<Size> {
    every laps: Size {
      if fits(pauses, longest) and keeps_all(pauses, result) and laps >= 1 {
        @is_passed(pauses, laps * loop_frames)
      }
    }
  }

  fewest_laps = max(@least_gap.ceil_div(loop_frames), 1)
  most_laps = (@most_gap + longest[@early.reached..@late.left].sum()) / loop_frames
  var choices = List<Choice>()
  for laps in fewest_laps..most_laps + 1 {
    choice = @choice(laps * loop_frames)
    prove every working: Animation {
      if @is_on(working.track) and working.loop_frames == loop_frames {
        choice.is_kept(working.pauses)
      }
    } by {
      one_goes_first(self, working, laps)
    }

    choices.push(choice)
  }

  prove every pauses: List<Size> {
    every laps: Size {
      if fits(pauses, longest) and laps >= 1 and not (fewest_laps <= laps <= most_laps) {
        @is_passed(pauses, laps * loop_frames)
      }
    }
  } by {
    out_of_reach(self, pauses, longest, loop_frames, laps)
  }

  choices
}

// Pauses can't bring together two copies that are too few loops apart, or too many.
proof fn out_of_reach(
  crossing: Crossing,
  pauses: [Size],
  longest: [Size],
  loop_frames: LoopFrames,
  laps: Size,
) {
  require fits(pauses, longest), laps >= 1
  require crossing.early.reached <= crossing.late.left <= longest.size
  require crossing.least_gap == 0 or crossing.early.left <= crossing.late.reached <= longest.size
  require laps < crossing.least_gap.ceil_div(loop_frames)
    or laps
      > (crossing.most_gap + longest[crossing.early.reached..crossing.late.left].sum())
        / loop_frames
  claim crossing.is_passed(pauses, laps * loop_frames)
}

// If neither side of a choice held, the two copies would be at some overlapping places together.
proof fn one_goes_first(crossing: Crossing, working: Animation, laps: Int) {
  require crossing.is_on(working.track), laps >= 1

  spec lead = laps * working.loop_frames
  spec outer =
    delay(working.pauses, crossing.late.left) - delay(working.pauses, crossing.early.reached)
  spec inner =
    delay(working.pauses, crossing.late.reached) - delay(working.pauses, crossing.early.left)
  claim crossing.most_gap + outer < lead or crossing.least_gap + inner > lead

  if crossing.most_gap + outer < lead { return }
  gap = max(crossing.least_gap, lead - outer)
  prove every place in 0..working.track.points.size {
    if overlaps_at(working.track, crossing.early, crossing.late, place, gap) {
      crossing.least_gap + inner > lead
    }
  } by {
    animation.stays_are_apart(working, place, place + gap, laps)
    arrivals_rise(working.track, working.pauses, place, place + 1)
    arrivals_rise(working.track, working.pauses, place + gap, place + gap + 1)
  }
}

pub spec fn passes_all(pauses: [Size], crossings: [Crossing], loop_frames: LoopFrames) -> Bool {
  every crossing in crossings {
    every laps: Size {
      if laps >= 1 { crossing.is_passed(pauses, laps * loop_frames) }
    }
  }
}

// Copies can only meet at a crossing, so pauses that get them past each one keep them apart.
pub proof fn passing_is_enough(
  track: Track,
  crossings: [Crossing],
  pauses: [Size],
  journey: [Size],
  loop_frames: LoopFrames,
) {
  require pauses.size == track.waits.size, is_journey(track, pauses, journey)
  require has_every_overlap(track, crossings), passes_all(pauses, crossings, loop_frames)
  claim is_clear(track, journey, loop_frames)

  prove every older in 0..journey.size {
    every laps in 1..older / loop_frames + 1 {
      not meets(track, journey, older - laps * loop_frames, older)
    }
  } by {
    younger = older - laps * loop_frames
    place = journey[younger]
    other = journey[older]
    if other < place { arrivals_rise(track, pauses, other + 1, place) }
    prove is_found(track, crossings, place, other - place)
  }
}
