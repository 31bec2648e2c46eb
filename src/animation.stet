// A journey folded into a loop. A new copy sets out in frame 0 of every loop, and always has.
import ./geometry { Point }
import ./track { Hold, Track }

pub type LoopFrames = Size where it >= 1

pub type Animation {
  pub readonly track: Track,
  pub readonly loop_frames: LoopFrames,
  pub readonly pauses: List<Size>,
  pub readonly journey: List<Size>,  // The place of a copy of each age.
}

// Returns none if the pauses aren't permitted, if a machine would be late, or if two copies would
// overlap in some frame.
pub fn Animation.of(track: Track, loop_frames: LoopFrames, pauses: [Size]) -> Animation? {
  if not track.permits(pauses) { return none }
  if not track.holds.all(hold => track.is_ready_in_time(hold, pauses, loop_frames)) { return none }
  journey = track.journey(pauses)
  if not overlapping_ages(track, journey, loop_frames).is_empty() { return none }
  Animation { track, loop_frames, pauses, journey }
}

// Returns the ages of every two copies that overlap, the younger first.
pub fn overlapping_ages(
  track: Track,
  journey: [Size],
  loop_frames: LoopFrames,
) -> List<(Size, Size)> {
  var pairs = List<(Size, Size)>()
  for older in 0..journey.size {
    for laps in 1..older / loop_frames + 1 {
      younger = older - laps * loop_frames
      if track.overlaps(journey[younger], journey[older]) { pairs.push((younger, older)) }
    }
  }

  pairs
}

// The most copies that are on the route at once.
pub fn Animation.most_copies(self) -> Size { @journey.size.ceil_div(@loop_frames) }

// Returns the age of the copy that set out `laps` loops before the newest one in a frame, or none
// if it has finished.
pub fn Animation.age_in(self, frame: Int, laps: Size) -> Size? {
  age = frame.floor_mod(@loop_frames) + laps * @loop_frames
  if age < @journey.size { age } else { none }
}

// Returns where that copy is.
pub fn Animation.point_in(self, frame: Int, laps: Size) -> Point? {
  @track.points[@journey[try @age_in(frame, laps)]]
}

// Returns the age of the copy that most recently entered a machine.
pub fn Animation.latest_age_at(self, hold: Hold, frame: Int) -> Size {
  entered = @track.arrival(@pauses, hold.first)
  entered + (frame.floor_mod(@loop_frames) - entered).floor_mod(@loop_frames)
}

// Returns the place of the copy that's in a machine, or none if it's empty.
pub fn Animation.place_in_hold(self, hold: Hold, frame: Int) -> Size? {
  age = @latest_age_at(hold, frame)
  if age < @track.arrival(@pauses, hold.last + 1) { @journey[age] } else { none }
}
