// A sliding door. It opens for any copy that comes near, from any side, so it never holds one up.
import ./animation { Animation }
import ./geometry { Length, Point }
import ./route { Amount }

pub data Door {
  center: Point,
  heading: F64,          // The direction of the road through it, in radians.
  reach: Length,         // It opens for a traveler whose center is this close.
  slide_frames: Amount,  // How long it takes to open or close.
}

fn Door.is_needed(self, animation: Animation, frame: Int) -> Bool {
  claim every laps in 0..animation.most_copies() {
    if animation.point_in(frame, laps) is some(point) and point.is_within(@reach, @center) {
      result
    }
  }

  for laps in 0..animation.most_copies() {
    if animation.point_in(frame, laps) is some(point) and point.is_within(@reach, @center) {
      return true
    }
  }

  false
}

// Returns how far open the door is, from 0 for shut to `slide_frames` for wide open.
pub fn Door.opening_in(self, animation: Animation, frame: Int) -> Size {
  // It's wide open whenever any copy is within its reach.
  claim every laps in 0..animation.most_copies() {
    if animation.point_in(frame, laps) is some(point) and point.is_within(@reach, @center) {
      result == @slide_frames
    }
  }

  now = frame.floor_mod(animation.loop_frames)

  // The copies in this frame are those of the same frame in the first loop.
  prove every laps in 0..animation.most_copies() {
    animation.age_in(now, laps) == animation.age_in(frame, laps)
  }

  for away in 0..@slide_frames {
    if @is_needed(animation, now - away) or @is_needed(animation, now + away) {
      return @slide_frames - away
    }
  }

  0
}
