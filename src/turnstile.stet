// A rotor with three arms, beside a straight piece of road. Each copy turns it by a third, which
// leaves it looking as it did. Lengths here are in the traveler's diameters.
import math { pi }
import vectors { Vec2 }
import ./animation { Animation }
import ./track { Hold }

// At this distance from the road's middle, a traveler just fits between two arms.
pub const hub_offset = 0.7
pub const arm_length = 1.1

// A traveler whose center is this close to the hub could touch an arm.
pub const reach = arm_length + 0.5

// With this much road, both of its ends are out of reach.
pub const least_road = 3

// The hub is level with the place `middle`, on the traveler's left. `ahead` has a length of 1.
pub data Turnstile { middle: Size, ahead: Vec2<F64>, hold: Hold }
  where hold.first <= middle <= hold.last

// Returns how far the rotor has turned, in radians. At 0, one arm bars the road.
pub fn Turnstile.turn_in(self, animation: Animation, frame: Int) -> F64 {
  proved require animation.track.holds.has(@hold)

  track = animation.track
  place = animation.place_in_hold(@hold, frame) else return 0.0
  offset = track.points[place].vector() - track.points[@middle].vector()
  bearing = (offset.dot(@ahead) / F64(track.diameter)).atan2(hub_offset)

  // The traveler stays halfway between two arms, from when it enters until it leaves.
  bearing.clamp(-pi / 3, pi / 3) + pi / 3
}
