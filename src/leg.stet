// One step of a route as it lies on the page, which is where a machine can stand.
import vectors { Vec2 }
import ./geometry { Point, Segment, rotated, wobble }
import ./route { Mistake, Way }
import ./track { Hold, Track }

// A straight line or a circular arc. `turn` is how far the heading changes along it, in radians.
pub data Arc { from: Vec2<F64>, to: Vec2<F64>, turn: F64 }

pub fn Arc.length(self) -> F64 {
  chord = (@to - @from).length()
  if @turn == 0.0 { chord } else { chord * (@turn / 2) / (@turn / 2).sin() }
}

pub fn Arc.position(self, fraction: F64) -> Vec2<F64> {
  if @turn == 0.0 { return @from.mix(@to, fraction) }

  // The chord to a point on the way is the whole chord, turned back and shortened.
  half = @turn / 2
  @from + rotated(@to - @from, half * (fraction - 1)) * ((half * fraction).sin() / half.sin())
}

pub fn Arc.final_heading(self) -> Vec2<F64> { rotated(@to - @from, @turn / 2) }

// Returns the arc that a step follows. `heading` is none before the first step.
pub fn arc_for(way: Way, from: Point, to: Point, heading: Vec2<F64>?, line: Int) -> Arc {
  if from == to {
    fail Mistake { line, message: "the traveler is already there" }
  }

  straight = Arc { from: from.vector(), to: to.vector(), turn: 0.0 }
  if way is not :bend { return straight }

  ahead = heading else fail Mistake { line, message: "a bend needs a step before it, to aim it" }
  chord = straight.to - straight.from
  angle = ahead.cross(chord).atan2(ahead.dot(chord))
  if angle.abs() > 179.9.to_radians() {
    fail Mistake { line, message: "a bend can't reach a point that's straight behind" }
  }

  Arc { ..straight, turn: 2 * angle }
}

// A step that has been laid out, from the place `first` to the place `last`.
pub data Leg { way: Way, arc: Arc, line: Int, first: Size, last: Size }

pub fn Leg.obstructed(self) -> Mistake {
  obstacle = if @way is :door { "door's post" } else { @way.name }
  Mistake { line: @line, message: "another part of the route runs through this {obstacle}" }
}

// Returns the run of places that are within reach of the core of this leg's machine. The rest of
// the road has to stay out of reach, even between two places.
pub fn Leg.hold(self, track: Track, core: Segment, reach: F64, reset_frames: Size) -> Hold {
  distances = track.points.map(point => core.distance_to(point.vector()))
  first = distances.find_where(away => away < reach) else panic("the leg is in reach")
  last = distances.find_last_where(away => away < reach) else panic("the leg is in reach")
  if not distances[first..=last].all(away => away < reach + wobble) { fail @obstructed() }
  for place in 1..track.points.size {
    if first <= place <= last + 1 { continue }
    if track.move_to(place).gap_to(core) < reach - wobble { fail @obstructed() }
  }

  Hold { first, last, reset_frames }
}
