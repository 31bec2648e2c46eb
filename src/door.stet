// A sliding door. It opens for any copy that comes near, from any side, so it never holds one up.
import vectors { vec2 }
import ./animation { Animation }
import ./geometry { Length, Point, Rect, Segment, touch_tolerance }
import ./route { Amount }

// In the traveler's diameters from the door's middle, with x along the road and y across it.
const posts = [
  Rect { low: vec2(-0.26, -1.02), high: vec2(0.26, -0.6) },
  Rect { low: vec2(-0.26, 0.6), high: vec2(0.26, 1.02) },
]

pub data Door {
  center: Point,
  heading: F64,          // The direction of the road through it, in radians.
  reach: Length,         // It opens for a traveler whose center is this close.
  slide_frames: Amount,  // How long it takes to open or close.
}

// Whether a traveler would overlap a post anywhere along one of these moves.
pub fn Door.has_post_on(self, moves: [Segment], diameter: Length) -> Bool {
  radius = 0.5 - touch_tolerance / F64(diameter)
  turn_and_scale = vec2(@heading.cos(), -@heading.sin()) / F64(diameter)
  moves.any(move => {
    from = (move.from - @center.vector()).rotate(turn_and_scale)
    to = (move.to - @center.vector()).rotate(turn_and_scale)
    posts.any(post => Segment { from, to }.is_within(radius, post))
  })
}

fn Door.is_needed(self, animation: Animation, frame: Int) -> Bool {
  claim every laps in 0..animation.most_copies() {
    if animation.point_in(frame, laps) is some(point) and point.is_within(@reach, @center) {
      result
    }
  }

  for laps in 0..animation.most_copies() {
    if animation.point_in(frame, laps) is some(point) and point.is_within(@reach, @center) {
      return true
    }
  }

  false
}

// Returns how far open the door is, from 0 for shut to `slide_frames` for wide open.
pub fn Door.opening_in(self, animation: Animation, frame: Int) -> Size {
  // It's wide open whenever any copy is within its reach.
  claim every laps in 0..animation.most_copies() {
    if animation.point_in(frame, laps) is some(point) and point.is_within(@reach, @center) {
      result == @slide_frames
    }
  }

  now = frame.floor_mod(animation.loop_frames)

  // The copies in this frame are those of the same frame in the first loop.
  prove every laps in 0..animation.most_copies() {
    animation.age_in(now, laps) == animation.age_in(frame, laps)
  }

  for away in 0..@slide_frames {
    if @is_needed(animation, now - away) or @is_needed(animation, now + away) {
      return @slide_frames - away
    }
  }

  0
}
