// A journey folded into a loop. A new copy sets out in frame 0 of every loop, and always has.
import ./track { Track }

pub type LoopFrames = Size where it >= 1

pub type Animation {
  pub readonly track: Track,
  pub readonly loop_frames: LoopFrames,
  pub readonly pauses: List<Size>,
  pub readonly journey: List<Size>,  // The place of a copy of each age.
}

// Returns none if the pauses aren't permitted, or if two copies would overlap in some frame.
pub fn Animation.of(track: Track, loop_frames: LoopFrames, pauses: [Size]) -> Animation? {
  if not track.permits(pauses) { return none }
  journey = track.journey(pauses)
  if not overlapping_ages(track, journey, loop_frames).is_empty() { return none }
  Animation { track, loop_frames, pauses, journey }
}

// Returns the ages of every two copies that overlap, the younger first.
pub fn overlapping_ages(
  track: Track,
  journey: [Size],
  loop_frames: LoopFrames,
) -> List<(Size, Size)> {
  var pairs = List<(Size, Size)>()
  for older in 0..journey.size {
    for laps in 1..older / loop_frames + 1 {
      younger = older - laps * loop_frames
      if track.overlaps(journey[younger], journey[older]) { pairs.push((younger, older)) }
    }
  }

  pairs
}

// Returns the ages of the copies that are on the route in a frame, the youngest first.
pub fn Animation.ages_in(self, frame: Int) -> List<Size> {
  youngest = frame.floor_mod(@loop_frames)
  copies = (@journey.size - youngest).ceil_div(@loop_frames)
  List.filled_by(copies, laps => youngest + laps * @loop_frames)
}
