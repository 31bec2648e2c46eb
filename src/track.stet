// A route as the planner sees it: where the traveler is in each frame if it never pauses.
//
// A "place" is an index into the track's points. An "age" is the number of frames since a copy set
// out. A list of "pauses" has a number of frames for each of the track's waits.
import ./geometry { Length, Point }

// A place where the traveler may pause, and for how many frames at most.
pub data Wait { place: Size, longest: Size }

// A machine that serves one copy at a time. A copy holds it from the place `first` to the place
// `last`, and it then needs `reset_frames` to get ready for the next.
pub data Hold { first: Size, last: Size, reset_frames: Size }

// For how many frames of each loop the machine is busy, if the copy doesn't pause in it.
pub fn Hold.least_frames(self) -> Int { @last + 1 - @first + @reset_frames }

// The waits are in the order of their places.
pub data Track { diameter: Length, points: List<Point>, waits: List<Wait>, holds: List<Hold> = [] }

// Whether travelers at these two places would overlap.
pub fn Track.overlaps(self, place: Size, other: Size) -> Bool {
  @points[place].is_within(@diameter, @points[other])
}

pub fn Track.permits(self, pauses: [Size]) -> Bool {
  pauses.size == @waits.size and every k in 0..pauses.size { pauses[k] <= @waits[k].longest }
}

// A place's stage is the number of waits before it. Pauses delay all of one stage alike.
pub fn Track.stage(self, place: Size) -> Size { @waits.count(wait => wait.place < place) }

// The age at which the traveler reaches a place. It stays there until it reaches the next one.
pub fn Track.arrival(self, pauses: [Size], place: Size) -> Size {
  place + pauses[..@stage(place)].sum()
}

// Whether a machine is ready again by the time that the next copy comes.
pub fn Track.is_ready_in_time(self, hold: Hold, pauses: [Size], loop_frames: Size) -> Bool {
  @arrival(pauses, hold.last + 1) + hold.reset_frames <= @arrival(pauses, hold.first) + loop_frames
}

// Returns the traveler's place at each age.
pub fn Track.journey(self, pauses: [Size]) -> List<Size> {
  var places = List<Size>()
  for place in 0..@points.size { places.grow_to(@arrival(pauses, place + 1), place) }
  places
}
