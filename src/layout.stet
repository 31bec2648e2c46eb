// Follows a route's steps, and works out the traveler's place for each frame.
import math { pi }
import vectors { Vec2 }
import ./autowait
import ./door { Door }
import ./geometry { Point, units_per_pixel }
import ./leg { Arc, Leg, arc_for }
import ./lift { Lift }
import ./route { Mistake, Route, Settings, Step, Way }
import ./track { Hold, Track, Wait, max_places }
import ./turnstile { Turnstile }

pub data Layout {
  settings: Settings,
  track: Track,
  point_lines: List<Int>,      // The line of the step that leads to each of the track's points.
  wait_lines: List<Int> = [],  // The line of each of the track's waits.
  hold_lines: List<Int> = [],  // The line of each of the track's holds.
  doors: List<Door> = [],
  lifts: List<Lift> = [],
  turnstiles: List<Turnstile> = [],
  automatic_waits: List<Wait> = [],  // These aren't in the track, which has only the `wait` lines.
  paced_length: F64 = 0.0,           // The sum of each step's length divided by its pace.
}

// The planner knows of every lift and turnstile, and so leaves time for it.
pub spec fn Layout.holds_its_machines(self) -> Bool {
  (every lift in @lifts { @track.holds.has(lift.hold) })
    and every stile in @turnstiles { @track.holds.has(stile.hold) }
}

spec fn limits_of(waits: [Wait]) -> [Int] { waits.map(wait => Int(wait.longest)) }

spec fn limits_in(steps: [Step]) -> [Int] {
  steps.filter_map(step => if step.action is :wait(longest) { Int(longest) } else { none })
}

spec fn count_of(steps: [Step], way: Way) -> Int {
  steps.count(step => step.action is :go(taken, _) and taken == way)
}

// At walking speed, to the nearest frame.
fn frames_to_cover(length: F64, settings: Settings) -> Size {
  frames = length * F64(settings.fps) / F64(settings.pixels_per_second * units_per_pixel)
  frames.round().to_int() else panic("an arc's length is finite")
}

// How long the steps would take if they weren't each rounded.
pub fn Layout.unrounded_frames(self) -> Size { frames_to_cover(@paced_length, @settings) }

fn Layout.last_place(self) -> Size { @track.points.size - 1 }

fn Layout.follow(edit self, way: Way, arc: Arc, line: Int) -> Leg {
  first = @last_place()
  paced_length = arc.length() / way.pace
  @paced_length += paced_length

  // A step takes a whole number of frames, so that it ends exactly on its point.
  var frames = max(frames_to_cover(paced_length, @settings), 1)
  if way is :turnstile { frames = frames.round_up(2) }  // So that one place is in the middle.
  if @track.points.size + frames > max_places {
    fail Mistake {
      line,
      message: "the journey would be longer than {max_places.with_commas()} frames",
    }
  }

  for frame in 1..=frames {
    time = F64(frame) / F64(frames)
    fraction = if way is :lift { (1 - (time * pi).cos()) / 2 } else { time }  // A lift eases.
    point = Point.nearest(arc.position(fraction))
      else fail Mistake { line, message: "the bend swings off the page" }
    @track.points.push(point)
    @point_lines.push(line)
  }

  Leg { way, arc, line, first, last: @last_place() }
}

fn Layout.add_hold(edit self, hold: Hold, line: Int) {
  require hold.last < @track.points.size

  @track.holds.push(hold)
  @hold_lines.push(line)
}

fn Layout.add_lift(edit self, leg: Leg) {
  lift = Lift.on(leg, @track, @point_lines)
  @add_hold(lift.hold, leg.line)
  @lifts.push(lift)
}

fn Layout.add_turnstile(edit self, leg: Leg) {
  stile = Turnstile.on(leg, @track)
  @add_hold(stile.hold, leg.line)
  @turnstiles.push(stile)
}

fn Layout.add_wait(edit self, longest: Size, line: Int) {
  place = @last_place()
  if @track.waits.last()?.place == place {
    fail Mistake { line, message: "there's already a wait here" }
  }

  @track.waits.push(Wait { place, longest })
  @wait_lines.push(line)
}

pub fn lay_out(route: Route) -> Layout {
  // The size that's kept apart is the route's.
  claim if succeeds {
    result.settings == route.settings and result.track.diameter == route.settings.diameter
  }

  // None of the route's machines is left out, and the planner leaves time for nothing else.
  claim if succeeds {
    result.doors.size == count_of(route.steps, :door)
      and result.lifts.size == count_of(route.steps, :lift)
      and result.turnstiles.size == count_of(route.steps, :turnstile)
  }

  claim if succeeds {
    result.holds_its_machines()
      and result.track.holds.size == result.lifts.size + result.turnstiles.size
  }

  // The planner is given each of the route's waits, with its own limit, and no others.
  claim if succeeds { limits_of(result.track.waits) == limits_in(route.steps) }

  // The automatic waits are the ones that this layout is due.
  claim if succeeds {
    autowait.are_due(
      result.track,
      result.doors,
      result.point_lines.map(line => route.autowait_at(line)),
      result.automatic_waits,
      result.track.points.size,
    )
  }

  track = Track { diameter: route.settings.diameter, points: [route.start], waits: [] }
  var layout = Layout { settings: route.settings, track, point_lines: [route.start_line] }
  var here = route.start, heading: Vec2<F64>? = none, legs = List<Leg>()
  for at, step in route.steps {
    invariant limits_of(layout.track.waits) == limits_in(route.steps[..at])
    invariant every way: Way {
      legs.count(leg => leg.way == way) == count_of(route.steps[..at], way)
    }

    match step.action {
      :wait(longest) => layout.add_wait(longest, step.line)
      :go(way, target) => {
        arc = arc_for(way, here, target, heading, step.line)
        legs.push(layout.follow(way, arc, step.line))
        here = target
        heading = arc.final_heading()
      }
    }
  }

  // These come last, because a machine has to be clear of the later steps too.
  for at, leg in legs {
    invariant layout.doors.size == legs[..at].count(done => done.way == :door)
    invariant layout.lifts.size == legs[..at].count(done => done.way == :lift)
    invariant layout.turnstiles.size == legs[..at].count(done => done.way == :turnstile)
    invariant layout.track.holds.size == layout.lifts.size + layout.turnstiles.size

    match leg.way {
      :walk | :bend => {}
      :door => layout.doors.push(Door.on(leg, layout.track, route.settings.fps))
      :lift => layout.add_lift(leg)
      :turnstile => layout.add_turnstile(leg)
    }
  }

  limits = layout.point_lines.map(line => route.autowait_at(line))
  layout.automatic_waits = autowait.find_waits(layout.track, layout.doors, limits)
  layout
}
