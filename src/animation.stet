// A journey folded into a loop. A new copy sets out in frame 0 of every loop, and always has.
import ./geometry { Point }
import ./track { Hold, Track, Wait, arrival_at, busy_frames, is_at, is_journey }
import ./trail { Trail }

pub type LoopFrames = Size where it >= 1

pub type Animation {
  pub readonly track: Track,
  pub readonly loop_frames: LoopFrames,
  pub readonly pauses: List<Size>,
  pub readonly journey: List<Size>,         // The place of a copy of each age.
  pub readonly may_pause_needlessly: Bool,  // Trimming the pauses was stopped before it was done.
}
  claim @track.permits(@pauses) and is_journey(@track, @pauses, @journey)
  claim every hold in @track.holds { busy_frames(@track, @pauses, hold) <= @loop_frames }
  claim is_clear(@track, @journey, @loop_frames)

// No two copies whose ages differ by whole loops overlap.
pub spec fn is_clear(track: Track, journey: [Size], loop_frames: LoopFrames) -> Bool {
  every older in 0..journey.size {
    every laps in 1..older / loop_frames + 1 {
      not meets(track, journey, older - laps * loop_frames, older)
    }
  }
}

// It's an animation of this track, with or without the automatic waits.
pub spec fn Animation.is_of(self, own: Track, automatic: [Wait]) -> Bool {
  @track == own or (automatic.size > 0 and @track.adds_waits(own, automatic))
}

// Its loop is a whole number of beats, and no shorter than the one that was asked for.
pub spec fn Animation.suits(self, asked: Int, beat_frames: LoopFrames) -> Bool {
  @loop_frames % beat_frames == 0 and @loop_frames >= asked
}

// No animation of this track works in a shorter loop that suits, whatever its pauses. And it has no
// automatic waits if the track's own can give its loop.
pub spec fn Animation.is_best_for(
  self,
  own: Track,
  automatic: [Wait],
  asked: Int,
  beat_frames: LoopFrames,
) -> Bool {
  @is_of(own, automatic) and @suits(asked, beat_frames) and every other: Animation {
    (if other.is_of(own, automatic) and other.suits(asked, beat_frames) {
      @loop_frames <= other.loop_frames
    }) and if other.track == own and other.loop_frames == @loop_frames { @track == own }
  }
}

pub spec fn meets(track: Track, journey: [Size], age: Int, other: Int) -> Bool {
  0 <= age < journey.size
    and 0 <= other < journey.size
    and journey[age] < track.points.size
    and journey[other] < track.points.size
    and track.overlaps(journey[age], journey[other])
}

pub spec fn keeps_the_rules(track: Track, loop_frames: LoopFrames, pauses: [Size]) -> Bool {
  track.permits(pauses)
    and (every hold in track.holds { busy_frames(track, pauses, hold) <= loop_frames })
    and every journey: List<Size> {
      if is_journey(track, pauses, journey) { is_clear(track, journey, loop_frames) }
    }
}

// Returns none if the pauses aren't permitted, if a machine would be late, or if two copies would
// overlap in some frame.
pub fn Animation.of(
  track: Track,
  loop_frames: LoopFrames,
  pauses: [Size],
  may_pause_needlessly: Bool = false,
) -> Animation? {
  claim if result is some(made) { made.track == track and made.loop_frames == loop_frames }
  claim if result is some(made) { made.pauses == pauses }
  claim if result is some(made) { made.may_pause_needlessly == may_pause_needlessly }

  // It refuses no plan that keeps the rules.
  claim if result is none { not keeps_the_rules(track, loop_frames, pauses) }

  if not track.permits(pauses) { return none }
  if not track.holds.all(hold => track.is_ready_in_time(hold, pauses, loop_frames)) { return none }
  journey = track.journey(pauses)
  if not overlapping_ages(track, journey, loop_frames).is_empty() { return none }
  Animation { track, loop_frames, pauses, journey, may_pause_needlessly }
}

// For each age at which a copy overlaps a younger one, returns the nearest such age and its own.
pub fn overlapping_ages(
  track: Track,
  journey: [Size],
  loop_frames: LoopFrames,
) -> List<(Size, Size)> {
  claim result.is_empty() == is_clear(track, journey, loop_frames)

  trail = Trail.new(journey.map(place => track.points[place]))
  var pairs = List<(Size, Size)>()
  for older in 0..journey.size {
    if trail.laps_to_overlap(track.diameter, older, loop_frames) is some(laps) {
      pairs.push((older - laps * loop_frames, older))
    }
  }

  pairs
}

// The most copies that are on the route at once.
pub fn Animation.most_copies(self) -> Size { @journey.size.ceil_div(@loop_frames) }

// Returns the age of the copy that set out `laps` loops before the newest one in a frame, or none
// if it has finished.
pub fn Animation.age_in(self, frame: Int, laps: Size) -> Size? {
  age = frame.floor_mod(@loop_frames) + laps * @loop_frames
  if age < @journey.size { age } else { none }
}

// Returns where that copy is.
pub fn Animation.point_in(self, frame: Int, laps: Size) -> Point? {
  claim (result is none) == (@age_in(frame, laps) is none)
  claim if @age_in(frame, laps) is some(age) { result == @track.points[@journey[age]] }

  @track.points[@journey[try @age_in(frame, laps)]]
}

// Returns the age of the copy that most recently entered a machine.
pub fn Animation.latest_age_at(self, hold: Hold, frame: Int) -> Size {
  claim result == age_since(arrival_at(@track, @pauses, hold.first), @loop_frames, frame)

  entered = @track.arrival(@pauses, hold.first)
  entered + (frame.floor_mod(@loop_frames) - entered).floor_mod(@loop_frames)
}

// The age in a frame of the youngest copy that's at least `least_age` old.
pub spec fn age_since(least_age: Int, loop_frames: LoopFrames, frame: Int) -> Int {
  claim least_age <= result < least_age + loop_frames

  least_age + (frame.floor_mod(loop_frames) - least_age).floor_mod(loop_frames)
}

// Returns the place of the copy that's in a machine, or none if it's empty.
pub fn Animation.place_in_hold(self, hold: Hold, frame: Int) -> Size? {
  // The loop only leaves time for the track's own machines.
  proved require @track.holds.has(hold)

  age = @latest_age_at(hold, frame)
  if age < @track.arrival(@pauses, hold.last + 1) { @journey[age] } else { none }
}

// A beat rounds up the loop that there'd be without it, and only goes further if nothing works in
// that length.
pub proof fn beat_rounds_up(
  unrounded: Animation,
  on_beat: Animation,
  own: Track,
  automatic: [Wait],
  asked: Int,
  beat_frames: LoopFrames,
) {
  require unrounded.is_best_for(own, automatic, asked, 1)
  require on_beat.is_best_for(own, automatic, asked, beat_frames)

  spec rounded = unrounded.loop_frames.ceil_div(beat_frames) * beat_frames
  claim on_beat.loop_frames >= rounded
  claim every working: Animation {
    if working.is_of(own, automatic) and working.loop_frames == rounded {
      on_beat.loop_frames == rounded
    }
  }
}

// Every copy is where another was a loop before.
pub proof fn repeats(animation: Animation, frame: Int, next: Int, laps: Size) {
  require frame <= Int.max_value() - animation.loop_frames, next == frame + animation.loop_frames
  claim animation.age_in(next, laps) == animation.age_in(frame, laps)
  claim animation.point_in(next, laps) == animation.point_in(frame, laps)
}

// Whichever loop a copy sets out in, it's shown at each age of the one journey in turn.
pub proof fn every_copy_makes_the_journey(
  animation: Animation,
  sent: Int,
  frame: Int,
  age: Size,
  laps: Size,
) {
  require age < animation.journey.size, frame == sent * animation.loop_frames + age
  require laps == age / animation.loop_frames
  claim laps < animation.most_copies() and animation.age_in(frame, laps) == age

  prove frame.floor_mod(animation.loop_frames) == age % animation.loop_frames
}

// In any frame, the centers of any two copies are at least a diameter apart.
pub proof fn no_two_copies_overlap(animation: Animation, frame: Int, laps: Size, more_laps: Size) {
  require laps < more_laps
  claim if animation.point_in(frame, laps) is some(a)
      and animation.point_in(frame, more_laps) is some(b) {
    (a.x - b.x) * (a.x - b.x) + (a.y - b.y) * (a.y - b.y)
      >= animation.track.diameter * animation.track.diameter
  }

  period = animation.loop_frames
  older = frame.floor_mod(period) + more_laps * period
  prove not meets(animation.track, animation.journey, older - (more_laps - laps) * period, older)
}

// Any copy that's in a machine is the one that the machine is serving.
pub proof fn hold_finds_its_copy(
  animation: Animation,
  hold: Hold,
  frame: Int,
  laps: Size,
  age: Size,
) {
  require animation.track.holds.has(hold), animation.age_in(frame, laps) == age
  require hold.first <= animation.journey[age] <= hold.last
  claim if animation.place_in_hold(hold, frame) returns found { found == animation.journey[age] }

  place = animation.journey[age]
  track.arrivals_rise(animation.track, animation.pauses, hold.first, place)
  track.arrivals_rise(animation.track, animation.pauses, place + 1, hold.last + 1)
  entered = arrival_at(animation.track, animation.pauses, hold.first)
  prove (frame.floor_mod(animation.loop_frames) - entered).floor_mod(animation.loop_frames)
    == age - entered
}

// In the next frame that copy is a frame older, unless the one behind it has come of age.
pub proof fn age_since_advances(least_age: Int, loop_frames: LoopFrames, frame: Int) {
  spec older = age_since(least_age, loop_frames, frame) + 1
  claim age_since(least_age, loop_frames, frame + 1)
    == if older < least_age + loop_frames { older } else { least_age }

  spec now = frame.floor_mod(loop_frames)
  prove (frame + 1).floor_mod(loop_frames) == if now + 1 < loop_frames { now + 1 } else { 0 }
  spec since = (now - least_age).floor_mod(loop_frames)
  prove (now + 1 - least_age).floor_mod(loop_frames)
    == if since + 1 < loop_frames { since + 1 } else { 0 }
}

pub proof fn journey_has(animation: Animation, place: Int, age: Int) {
  require is_at(animation.track, animation.pauses, place, age)
  claim 0 <= age < animation.journey.size and animation.journey[age] == place

  track.arrivals_rise(animation.track, animation.pauses, place + 1, animation.track.points.size)
  found = animation.journey[age]
  if found < place {
    track.arrivals_rise(animation.track, animation.pauses, found + 1, place)
  }

  if found > place {
    track.arrivals_rise(animation.track, animation.pauses, place + 1, found)
  }
}

// If two places overlap, one copy has left its place before a copy `laps` loops apart reaches the
// other.
pub proof fn stays_are_apart(animation: Animation, place: Size, other: Size, laps: Int) {
  require place < animation.track.points.size, other < animation.track.points.size
  require animation.track.overlaps(place, other), laps >= 1

  spec lead = laps * animation.loop_frames
  spec reached = arrival_at(animation.track, animation.pauses, place)
  spec gone = arrival_at(animation.track, animation.pauses, place + 1)
  spec other_reached = arrival_at(animation.track, animation.pauses, other) - lead
  spec other_gone = arrival_at(animation.track, animation.pauses, other + 1) - lead
  claim other_gone <= reached or gone <= other_reached

  if other_gone <= reached or gone <= other_reached { return }
  track.arrivals_rise(animation.track, animation.pauses, place, place + 1)
  track.arrivals_rise(animation.track, animation.pauses, other, other + 1)
  age = max(reached, other_reached)
  journey_has(animation, place, age)
  journey_has(animation, other, age + lead)
}

// A copy that paused for a whole loop would be run into by the next.
pub proof fn pause_is_under_a_loop(animation: Animation, wait: Int) {
  require 0 <= wait < animation.pauses.size
  claim animation.pauses[wait] < animation.loop_frames

  place = animation.track.waits[wait].place
  track.stage_splits_waits(animation.track, place)
  stays_are_apart(animation, place, place, 1)
}
