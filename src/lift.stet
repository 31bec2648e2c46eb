// A lift with one car, which carries a copy along its shaft and then goes back empty for the next.
import ./animation { Animation }
import ./track { Hold }

// The ride runs from the place `boarding` to the place `landing`. The hold also covers the steps on
// and off, and the trip back.
pub data Lift { boarding: Size, landing: Size, hold: Hold }

// Returns the place on the ride where the car is.
pub fn Lift.car_in(self, animation: Animation, frame: Int) -> Size {
  entered = animation.track.arrival(animation.pauses, @hold.first)
  gone = animation.track.arrival(animation.pauses, @hold.last + 1)

  // This is the age of the copy that entered most recently.
  age = entered
    + (frame.floor_mod(animation.loop_frames) - entered).floor_mod(animation.loop_frames)
  if age < gone {
    animation.journey[age].clamp(@boarding, @landing)
  } else {
    max(@landing - (age - gone + 1), @boarding)
  }
}
