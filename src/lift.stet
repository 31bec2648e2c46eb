// A lift with one car, which carries a copy along its shaft and then goes back empty for the next.
import vectors { vec2 }
import ./animation { Animation }
import ./geometry { Length, Rect, Segment }
import ./track { Hold, arrival_at, busy_frames }

// In the traveler's diameters. The car is square to its shaft, and reaches this far each way.
const car_reach = 0.72
const corner_radius = 0.26

// Whether a traveler goes more than `depth` into the ground that a car sweeps, anywhere along a
// move. A negative depth asks whether it comes that close.
pub fn is_swept(move: Segment, shaft: Segment, diameter: Length, depth: F64) -> Bool {
  along = shaft.to - shaft.from
  turn = vec2(along.x, -along.y) / along.length()
  from = (move.from - shaft.from).rotate(turn)
  to = (move.to - shaft.from).rotate(turn)

  // The ground is all that's within a corner's radius of this.
  half = (car_reach - corner_radius) * F64(diameter)
  core = Rect { low: vec2(-half, -half), high: vec2(along.length() + half, half) }
  Segment { from, to }.is_within((corner_radius + 0.5) * F64(diameter) - depth, core)
}

// The ride runs from the place `boarding` to the place `landing`. The hold also covers the steps on
// and off, and the frames in which the car is on its way back. In the frame that it gets there, the
// next copy may come.
pub data Lift { boarding: Size, landing: Size, hold: Hold }
  where hold.first <= boarding <= landing <= hold.last
    and hold.reset_frames == landing - boarding - 1

// Returns the place on the ride where the car is.
pub fn Lift.car_in(self, animation: Animation, frame: Int) -> Size {
  proved require animation.track.holds.has(@hold)
  claim @boarding <= result <= @landing

  if animation.place_in_hold(@hold, frame) is some(place) {
    return place.clamp(@boarding, @landing)
  }

  gone = animation.track.arrival(animation.pauses, @hold.last + 1)
  frames_back = animation.latest_age_at(@hold, frame) - gone + 1
  max(@landing - frames_back, @boarding)
}

// A copy on the ride is always in the car. One that's stepping on or off has the car at its end.
pub proof fn car_is_there(lift: Lift, folded: Animation, frame: Int, laps: Size, age: Size) {
  require folded.track.holds.has(lift.hold), folded.age_in(frame, laps) == age
  require lift.hold.first <= folded.journey[age] <= lift.hold.last
  claim if lift.car_in(folded, frame) returns car {
    car == max(lift.boarding, min(folded.journey[age], lift.landing))
  }

  animation.hold_finds_its_copy(folded, lift.hold, frame, laps, age)
}

// The car never jumps, so it really does get back for each copy, and across the loop's seam too.
pub proof fn car_never_jumps(lift: Lift, folded: Animation, frame: Int, next: Int) {
  require folded.track.holds.has(lift.hold), next == frame + 1
  claim if lift.car_in(folded, frame) returns car and lift.car_in(folded, next) returns later {
    -1 <= later - car <= 1
  }

  hold = lift.hold
  entered = arrival_at(folded.track, folded.pauses, hold.first)
  gone = arrival_at(folded.track, folded.pauses, hold.last + 1)
  animation.age_since_advances(entered, folded.loop_frames, frame)
  track.journey_is_whole(folded.track, folded.pauses, folded.journey)

  // A copy is at the hold's first place as it enters, and at its last place as it leaves.
  track.arrivals_rise(folded.track, folded.pauses, hold.first, hold.first + 1)
  track.arrivals_rise(folded.track, folded.pauses, hold.last, hold.last + 1)
  animation.journey_has(folded, hold.first, entered)
  animation.journey_has(folded, hold.last, gone - 1)
}

// The loop is never lengthened for a car that's only standing by. If the lift's busy time fills the
// loop, then in every frame it has a copy or isn't back yet.
pub proof fn no_frame_is_wasted(lift: Lift, folded: Animation, frame: Int) {
  require folded.track.holds.has(lift.hold)
  require busy_frames(folded.track, folded.pauses, lift.hold) == folded.loop_frames
  claim if lift.car_in(folded, frame) returns car
      and folded.place_in_hold(lift.hold, frame) returns rider {
    rider is not none or car > lift.boarding
  }
}
