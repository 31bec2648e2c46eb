// Finds where a track comes close to itself, and turns each such crossing into choices of which
// copy goes first. The crossings are the same for every loop, so they're only found once.
import ./animation { LoopFrames }
import ./search { Choice, Limit }
import ./track { Track }

// The stages in which the traveler reaches and leaves a place. They differ only at a wait.
data Stay { reached: Size, left: Size }

// For each gap from `least_gap` to `most_gap`, a place with the stay `early` overlaps one with the
// stay `late` that's so many places further on.
pub type Crossing { early: Stay, late: Stay, least_gap: Size, most_gap: Size }

pub fn find_crossings(track: Track) -> List<Crossing> {
  places = track.points.size
  stays = List.filled_by(places, place => {
    Stay { reached: track.stage(place), left: track.stage(place + 1) }
  })

  var crossings = List<Crossing>(), latest = Map<(Stay, Stay), Size>()
  for gap in 0..places {
    for place in 0..places - gap {
      if not track.overlaps(place, place + gap) { continue }
      early = stays[place]
      late = stays[place + gap]
      if latest.get((early, late)) is some(index) and gap <= crossings[index].most_gap + 1 {
        crossings[index].most_gap = gap
      } else {
        latest[(early, late)] = crossings.size
        crossings.push(Crossing { early, late, least_gap: gap, most_gap: gap })
      }
    }
  }

  crossings
}

// Two copies whose ages differ by `lead` miss each other here if the older one is gone before the
// younger one comes, or if it only comes after the younger one is gone.
fn Crossing.choice(self, lead: Int) -> Choice {
  Choice {
    first: Limit { from: @early.reached, to: @late.left, most: lead - @most_gap - 1 },
    second: Limit { from: @late.reached, to: @early.left, most: @least_gap - lead - 1 },
  }
}

// Returns a choice for each number of loops by which pauses up to `longest` could bring two copies
// together here.
pub fn Crossing.choices(self, loop_frames: LoopFrames, longest: [Size]) -> List<Choice> {
  fewest_laps = max(@least_gap.ceil_div(loop_frames), 1)
  most_laps = (@most_gap + longest[@early.reached..@late.left].sum()) / loop_frames
  var choices = List<Choice>()
  for laps in fewest_laps..most_laps + 1 { choices.push(@choice(laps * loop_frames)) }
  choices
}
