// A lift with one car, which carries a copy along its shaft and then goes back empty for the next.
import vectors { Vec2, vec2 }
import ./animation { Animation }
import ./geometry { Length, Rect, Segment, touch_tolerance, wobble }
import ./leg { Leg }
import ./track { Hold, Track, arrival_at, busy_frames }

// These are in the traveler's diameters. The car is a rounded square, in line with its shaft.
pub const car_half_width = 0.72
pub const corner_radius = 0.26

// A traveler whose center is this close to the line of the ride keeps the lift busy.
const reach = 1.25

// The ride runs from the place `boarding` to the place `landing`. The hold also covers the steps on
// and off, and the frames in which the car is on its way back. In the frame that it gets there, the
// next copy may come.
pub data Lift { boarding: Size, landing: Size, hold: Hold }
  where hold.first <= boarding <= landing <= hold.last
    and hold.reset_frames == landing - boarding - 1

// Returns the lift that runs along a leg. It fails if the rest of the route runs through it.
// `point_lines` has the line of the step that leads to each place.
pub fn Lift.on(leg: Leg, track: Track, point_lines: [Int]) -> Lift {
  ride = Segment { from: leg.arc.from, to: leg.arc.to }
  hold = leg.hold(track, ride, reach * F64(track.diameter), reset_frames: leg.last - leg.first - 1)
  lift = Lift { boarding: leg.first, landing: leg.last, hold }

  // The hold only keeps the road from coming back within reach. That leaves the steps on and off,
  // and the car's corners, which stick out of its reach.
  ground = SweptGround.new(ride, track.diameter)
  for end in End.all {
    if lift.crosses_open_shaft(end, ride, track)
        or returns_to_car(ground, lift.places_away_from(end, track), track, point_lines) {
      fail leg.obstructed()
    }
  }

  lift
}

// The road has to keep the same rules at both ends of a ride.
type End = boarding | landing

// The steps on and off may only use the end of the shaft where the car is waiting.
fn Lift.crosses_open_shaft(self, end: End, ride: Segment, track: Track) -> Bool {
  (from_car, first, last) = match end {
    :boarding => (ride, max(@hold.first, 1), @boarding)
    :landing => (ride.reversed(), @landing + 1, min(@hold.last + 1, track.points.size - 1))
  }

  open = open_shaft(from_car, track.diameter)
  for place in first..=last {
    if track.move_to(place).gap_to(open) < reach * F64(track.diameter) { return true }
  }

  false
}

// The core of what's left open when the car is at a shaft's start. It begins two travelers along,
// so its reach ends at the car's edge. In a shorter shaft, it's just that point.
fn open_shaft(shaft: Segment, diameter: Length) -> Segment {
  fraction = 2 * F64(diameter) / (shaft.to - shaft.from).length()
  from = shaft.from.mix(shaft.to, fraction)
  Segment { from, to: if fraction < 1 { shaft.to } else { from } }
}

// Returns the places from one end of the ride to that end of the journey, nearest first.
fn Lift.places_away_from(self, end: End, track: Track) -> List<Size> {
  match end {
    :boarding => List.filled_by(@boarding + 1, back => Size(@boarding - back))
    :landing => List.filled_by(track.points.size - @landing, onward => Size(@landing + onward))
  }
}

// The ground that a car sweeps, which is all that's within a corner's radius of `core`.
data SweptGround {
  origin: Vec2<F64>,
  turn: Vec2<F64>,  // The rotation about `origin` that lays the ride along the x axis.
  core: Rect,       // Measured from `origin`, after that rotation.
  // A traveler whose center is this far from the core just touches the ground.
  touch_distance: F64,
}

fn SweptGround.new(ride: Segment, diameter: Length) -> SweptGround {
  along = ride.to - ride.from
  half = (car_half_width - corner_radius) * F64(diameter)
  SweptGround {
    origin: ride.from,
    turn: vec2(along.x, -along.y) / along.length(),
    core: Rect { low: vec2(-half, -half), high: vec2(along.length() + half, half) },
    touch_distance: (corner_radius + 0.5) * F64(diameter),
  }
}

fn SweptGround.aligned(self, move: Segment) -> Segment {
  Segment { from: (move.from - @origin).rotate(@turn), to: (move.to - @origin).rotate(@turn) }
}

// Whether a traveler goes more than `depth` into it, anywhere along a move.
fn SweptGround.is_entered(self, move: Segment, depth: F64) -> Bool {
  @aligned(move).is_within(@touch_distance - depth, @core)
}

// Whether a traveler is too far off it for rounding to matter.
fn SweptGround.is_well_clear(self, position: Vec2<F64>) -> Bool {
  not @aligned(Segment.at(position)).is_within(@touch_distance + wobble, @core)
}

// How far a traveler has got in leaving the swept ground.
type Footing = on_it | just_off | well_clear

// Follows the road away from one end of a ride, and returns whether it leaves the ground that the
// car sweeps and then comes back onto it.
fn returns_to_car(ground: SweptGround, places: [Size], track: Track, point_lines: [Int]) -> Bool {
  var footing = Footing.on_it
  for k in 1..places.size {
    place = places[k]
    here = track.points[place].vector()
    move = Segment { from: track.points[places[k - 1]].vector(), to: here }
    has_returned = match footing {
      :on_it => false
      :just_off => ground.is_entered(move, wobble / 2)  // Rounding may put it a little way in.
      :well_clear => ground.is_entered(move, touch_tolerance)
    }

    if has_returned { return true }
    if footing is :well_clear { continue }

    // Near the edge, only the end of a step is sure to be off the ground, since it isn't rounded.
    ends_step = point_lines.get(place + 1) != point_lines[place]
    if ground.is_well_clear(here) {
      footing = :well_clear
    } else if ends_step and not ground.is_entered(Segment.at(here), touch_tolerance) {
      footing = :just_off
    }
  }

  false
}

// Returns the place on the ride where the car is.
pub fn Lift.car_in(self, animation: Animation, frame: Int) -> Size {
  proved require animation.track.holds.has(@hold)
  claim @boarding <= result <= @landing

  if animation.place_in_hold(@hold, frame) is some(place) {
    return place.clamp(@boarding, @landing)
  }

  gone = animation.track.arrival(animation.pauses, @hold.last + 1)
  frames_back = animation.latest_age_at(@hold, frame) - gone + 1
  max(@landing - frames_back, @boarding)
}

// A copy on the ride is always in the car. One that's stepping on or off has the car at its end.
pub proof fn car_is_there(lift: Lift, folded: Animation, frame: Int, laps: Size, age: Size) {
  require folded.track.holds.has(lift.hold), folded.age_in(frame, laps) == age
  require lift.hold.first <= folded.journey[age] <= lift.hold.last
  claim if lift.car_in(folded, frame) returns car {
    car == max(lift.boarding, min(folded.journey[age], lift.landing))
  }

  animation.hold_finds_its_copy(folded, lift.hold, frame, laps, age)
}

// The car never jumps, so it really does get back for each copy, and across the loop's seam too.
pub proof fn car_never_jumps(lift: Lift, folded: Animation, frame: Int, next: Int) {
  require folded.track.holds.has(lift.hold), next == frame + 1
  claim if lift.car_in(folded, frame) returns car and lift.car_in(folded, next) returns later {
    -1 <= later - car <= 1
  }

  hold = lift.hold
  entered = arrival_at(folded.track, folded.pauses, hold.first)
  gone = arrival_at(folded.track, folded.pauses, hold.last + 1)
  animation.age_since_advances(entered, folded.loop_frames, frame)
  track.journey_is_whole(folded.track, folded.pauses, folded.journey)

  // A copy is at the hold's first place as it enters, and at its last place as it leaves.
  track.arrivals_rise(folded.track, folded.pauses, hold.first, hold.first + 1)
  track.arrivals_rise(folded.track, folded.pauses, hold.last, hold.last + 1)
  animation.journey_has(folded, hold.first, entered)
  animation.journey_has(folded, hold.last, gone - 1)
}

// The loop is never lengthened for a car that's only standing by. If the lift's busy time fills the
// loop, then in every frame it has a copy or isn't back yet.
pub proof fn no_frame_is_wasted(lift: Lift, folded: Animation, frame: Int) {
  require folded.track.holds.has(lift.hold)
  require busy_frames(folded.track, folded.pauses, lift.hold) == folded.loop_frames
  claim if lift.car_in(folded, frame) returns car
      and folded.place_in_hold(lift.hold, frame) returns rider {
    rider is not none or car > lift.boarding
  }
}
