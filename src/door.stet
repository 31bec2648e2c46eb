// A sliding door. It opens for any copy that comes near, from any side, so it never holds one up.
import vectors { vec2 }
import ./animation { Animation }
import ./geometry { Length, Point, Rect, Segment, angle_of, touch_tolerance }
import ./leg { Leg }
import ./route { Amount }
import ./track { Track }

// These are in the traveler's diameters, from the door's middle.
pub const doorway_half_width = 0.6
pub const post_outer_edge = 1.02
pub const post_half_depth = 0.26  // Along the road.

// From any further off, a traveler can't touch any part of the door.
const clear_distance = 2.0

// In tenths of a diameter, so that it's exact. From further off, a traveler can't touch a leaf.
const least_reach_tenths = 12

// With x along the road and y across it.
const posts = [
  Rect {
    low: vec2(-post_half_depth, -post_outer_edge),
    high: vec2(post_half_depth, -doorway_half_width),
  },
  Rect {
    low: vec2(-post_half_depth, doorway_half_width),
    high: vec2(post_half_depth, post_outer_edge),
  },
]

pub data Door {
  center: Point,
  heading: F64,          // The direction of the road through it, in radians.
  reach: Length,         // It opens for a traveler whose center is this close.
  slide_frames: Amount,  // How long it takes to open or close.
}

// Returns the door in the middle of a leg. It fails if the route runs through a post.
pub fn Door.on(leg: Leg, track: Track, fps: Amount) -> Door {
  center = Point.nearest(leg.arc.position(0.5)) else panic("both ends are on the page")
  nearby = moves_within(track, clear_distance * F64(track.diameter), center)
  door = Door {
    center,
    heading: angle_of(leg.arc.final_heading()),
    reach: reach_for(nearby, track.diameter, center),
    slide_frames: fps.ceil_div(5),  // A fifth of a second.
  }

  if door.has_post_on(nearby, track.diameter) { fail leg.obstructed() }
  door
}

fn moves_within(track: Track, distance: F64, center: Point) -> List<Segment> {
  var moves = List<Segment>()
  for place in 1..track.points.size {
    move = track.move_to(place)
    if move.distance_to(center.vector()) < distance { moves.push(move) }
  }

  moves
}

// A door opens for a copy that could touch a leaf. A fast one could hop through the doorway without
// ever coming that close, so the reach also takes in the nearer end of each such move.
fn reach_for(moves: [Segment], diameter: Length, center: Point) -> Length {
  var reach = diameter * least_reach_tenths / 10
  for move in moves {
    if move.distance_to(center.vector()) < F64(diameter) * doorway_half_width {
      nearer = min((move.from - center.vector()).length(), (move.to - center.vector()).length())
      reach = max(reach, 1 + (nearer.floor().to_int() else panic("both ends are on the page")))
    }
  }

  reach
}

// Whether a traveler would overlap a post anywhere along one of these moves.
fn Door.has_post_on(self, moves: [Segment], diameter: Length) -> Bool {
  radius = 0.5 - touch_tolerance / F64(diameter)
  turn_and_scale = vec2(@heading.cos(), -@heading.sin()) / F64(diameter)
  moves.any(move => {
    from = (move.from - @center.vector()).rotate(turn_and_scale)
    to = (move.to - @center.vector()).rotate(turn_and_scale)
    posts.any(post => Segment { from, to }.is_within(radius, post))
  })
}

fn Door.is_needed(self, animation: Animation, frame: Int) -> Bool {
  claim every laps in 0..animation.most_copies() {
    if animation.point_in(frame, laps) is some(point) and point.is_within(@reach, @center) {
      result
    }
  }

  for laps in 0..animation.most_copies() {
    if animation.point_in(frame, laps) is some(point) and point.is_within(@reach, @center) {
      return true
    }
  }

  false
}

// Returns how far open the door is, from 0 for shut to `slide_frames` for wide open.
pub fn Door.opening_in(self, animation: Animation, frame: Int) -> Size {
  // It's wide open whenever any copy is within its reach.
  claim every laps in 0..animation.most_copies() {
    if animation.point_in(frame, laps) is some(point) and point.is_within(@reach, @center) {
      result == @slide_frames
    }
  }

  now = frame.floor_mod(animation.loop_frames)

  // The copies in this frame are those of the same frame in the first loop.
  prove every laps in 0..animation.most_copies() {
    animation.age_in(now, laps) == animation.age_in(frame, laps)
  }

  for away in 0..@slide_frames {
    if @is_needed(animation, now - away) or @is_needed(animation, now + away) {
      return @slide_frames - away
    }
  }

  0
}
