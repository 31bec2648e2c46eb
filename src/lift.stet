// A lift with one car, which carries a copy along its shaft and then goes back empty for the next.
import ./animation { Animation }
import ./track { Hold }

// The ride runs from the place `boarding` to the place `landing`. The hold also covers the steps on
// and off, and the trip back.
pub data Lift { boarding: Size, landing: Size, hold: Hold }

// Returns the place on the ride where the car is.
pub fn Lift.car_in(self, animation: Animation, frame: Int) -> Size {
  if animation.place_in_hold(@hold, frame) is some(place) {
    return place.clamp(@boarding, @landing)
  }

  gone = animation.track.arrival(animation.pauses, @hold.last + 1)
  frames_back = animation.latest_age_at(@hold, frame) - gone + 1
  max(@landing - frames_back, @boarding)
}

// A copy on the ride is always in the car. One that's stepping on or off has the car at its end.
pub proof fn car_is_there(lift: Lift, folded: Animation, frame: Int, laps: Size, age: Size) {
  require folded.track.holds.has(lift.hold), folded.age_in(frame, laps) == age
  require lift.hold.first <= folded.journey[age] <= lift.hold.last
  claim if lift.car_in(folded, frame) returns car {
    car == max(lift.boarding, min(folded.journey[age], lift.landing))
  }

  animation.hold_finds_its_copy(folded, lift.hold, frame, laps, age)
}
