// A rotor with three arms, beside a straight piece of road. Each copy turns it by a third, which
// leaves it looking as it did. Lengths here are in the traveler's diameters.
import math { pi }
import vectors { Vec2 }
import ./animation { Animation }
import ./geometry { Segment, rotated, units_per_pixel }
import ./leg { Leg }
import ./route { Mistake }
import ./track { Hold, Track }

// At this distance from the road's middle, a traveler just fits between two arms.
pub const hub_offset = 0.7
pub const arm_length = 1.1

// A traveler whose center is this close to the hub could touch an arm.
const reach = arm_length + 0.5

// With this much road, both of its ends are out of reach.
const least_road = 3

// The hub is level with the place `middle`, on the traveler's left. `ahead` has a length of 1.
pub data Turnstile { middle: Size, ahead: Vec2<F64>, hold: Hold }
  where hold.first <= middle <= hold.last

// Returns the turnstile in the middle of a leg. It fails if the leg is too short, or if any other
// part of the route comes within its reach.
pub fn Turnstile.on(leg: Leg, track: Track) -> Turnstile {
  least = least_road * track.diameter
  if leg.arc.length() < F64(least) {
    fail Mistake {
      line: leg.line,
      message: "a turnstile needs {least / units_per_pixel} pixels of road",
    }
  }

  diameter = F64(track.diameter)
  ahead = leg.arc.final_heading().normalize() else panic("a step has some length")
  hub = leg.arc.position(0.5) + rotated(ahead, -pi / 2) * (hub_offset * diameter)
  hold = leg.hold(track, Segment.at(hub), reach * diameter, reset_frames: 0)
  if hold.first < leg.first or hold.last > leg.last { fail leg.obstructed() }

  Turnstile { middle: (leg.first + leg.last) / 2, ahead, hold }
}

// Returns how far the rotor has turned, in radians. At 0, one arm bars the road.
pub fn Turnstile.turn_in(self, animation: Animation, frame: Int) -> F64 {
  proved require animation.track.holds.has(@hold)

  track = animation.track
  place = animation.place_in_hold(@hold, frame) else return 0.0
  offset = track.points[place].vector() - track.points[@middle].vector()
  bearing = (offset.dot(@ahead) / F64(track.diameter)).atan2(hub_offset)

  // The traveler stays halfway between two arms, from when it enters until it leaves.
  bearing.clamp(-pi / 3, pi / 3) + pi / 3
}
