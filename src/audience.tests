// Checks the rules in NOTES.md on a picture as it's drawn. All that it knows is the route's steps
// and what the player shows, so it doesn't share the layout's or the drawing's mistakes.
import vectors { Vec2, vec2 }
import ./geometry { Point }
import ./player { Film, Shape, Sprite }
import ./route { Route, Step, Way }

// Allows for floating point alone.
const epsilon = 0.000001

// A route, and the picture that was made of it.
pub type Show { route: Route, pub readonly film: Film }

pub fn watch(route_text: Str, svg: Str) -> Show {
  Show { route: route.parse(route_text), film: player.play(svg) }
}

fn Show.diameter(self) -> F64 { F64(@route.settings.diameter) / 10 }

fn in_pixels(point: Point) -> Vec2<F64> { point.vector() / 10.0 }

// The picture's positions are whole tenths of a pixel.
fn spot(position: Vec2<F64>) -> Vec2<F64> { (position * 10.0).map(tenths => tenths.round()) }

// A copy is its disc, and whatever else is drawn with it.
data Figure { center: Vec2<F64>, radius: F64 }

fn figure_of(shapes: [Shape]) -> Figure? {
  disc = try shapes.first()
  radius = shapes.map(shape => shape.extent_from(disc.center())).max_by(extent => extent)
  Figure { center: disc.center(), radius: try radius }
}

fn Show.copies_in(self, frame: Size) -> List<Figure> {
  @film.sprites.filter_map(sprite => {
    if sprite.class == "traveler" { figure_of(sprite.frames[frame]) } else { none }
  })
}

// Every copy is drawn at the route's size, and so no two overlap.
pub fn Show.check_copies(self) {
  for frame in 0..@film.frames {
    copies = @copies_in(frame)
    for index, one in copies {
      expect (2 * one.radius - @diameter()).abs() < epsilon
      for other in copies[..index] {
        expect (one.center - other.center).length() > one.radius + other.radius - epsilon
      }
    }
  }
}

// Follows one copy for as long as it's seen. When the loop comes round, the eye passes from one
// traveler's drawing to the next, so the copy is at index `age` in the frame `age % frames`.
pub fn Show.journey(self) -> List<Vec2<F64>> {
  figures = @film.sprites_of("traveler").flat_map(sprite => sprite.frames.map(figure_of))
  seen = figures.find_where(figure => figure is none) else figures.size
  expect figures[seen..].all(figure => figure is none)
  figures[..seen].filter_map(figure => figure?.center)
}

// One of the route's steps, with the indexes of the spots where it begins and ends. A wait begins
// and ends on one spot.
data MatchedStep { step: Step, first: Size, last: Size }

// Finds each step's point in turn among the spots that a copy was seen at.
fn Show.match_steps(self, spots: [Vec2<F64>]) -> List<MatchedStep> {
  var matched = List<MatchedStep>(), last: Size = 0
  for step in @route.steps {
    first = last
    if step.action is :go(_, to) {
      last += spots[first..].find(spot(in_pixels(to))) else panic("it's missed")
    }

    matched.push(MatchedStep { step, first, last })
  }

  matched
}

// A copy goes along the whole road with no jump at the seam, passes each step's point in turn, and
// pauses only as the route allows. The loop plays at the route's rate.
pub fn Show.check_journey(self) {
  if @film.frames > 1 {
    expect @film.seconds == F64(@film.frames) / F64(@route.settings.fps)
  }

  // At a crawl, neighboring places on the road are the same spot, and that isn't a pause.
  journey = @journey()
  stays = journey.chunks_by(spot)
  unpaused = @film.road.chunks_by(spot)
  spots = stays.map(stay => spot(stay[0]))
  expect spots == unpaused.map(stay => spot(stay[0]))
  expect spots[0] == spot(in_pixels(@route.start))

  matched = @match_steps(spots)
  expect matched.last()?.last == stays.size - 1

  var longest = List.filled(stays.size, 0)
  for MatchedStep { step, first, last } in matched {
    match step.action {
      :wait(frames) => longest[last] = frames
      :go(_, _) => {
        covering = @route.autowaits.last_where(autowait => autowait.line < step.line)
        for index in first + 1..=last { longest[index] = covering?.longest else 0 }
      }
    }
  }

  for index, stay in stays {
    expect 0 <= stay.size - unpaused[index].size <= longest[index]
  }
}

// A capture at the start or the middle of each frame's time gets that frame, in any loop, even if
// the viewer's clock is a fifth of a frame out.
pub fn Show.check_capture(self) {
  for frame in 0..3 * @film.frames {
    for offset in [-0.2, 0.0, 0.5, 0.7] {
      time = (F64(frame) + offset) / F64(@route.settings.fps)
      expect @film.frame_at(time) == frame % @film.frames
    }
  }
}

// The spots that should have a mark, in order: each `wait` line's, and any other where a copy
// pauses.
fn Show.spots_to_mark(self) -> List<Vec2<F64>> {
  stays = @journey().chunks_by(spot)
  spots = stays.map(stay => spot(stay[0]))
  own = @match_steps(spots)
    .filter(matched => matched.step.action is :wait(_))
    .map(wait => wait.last)
  var marked = List<Vec2<F64>>()
  for index, unpaused in @film.road.chunks_by(spot) {
    if own.has(index) or stays[index].size > unpaused.size { marked.push(spots[index]) }
  }

  marked
}

// A straight step of the route, and the sprite that was drawn for it.
data Machine {
  from: Vec2<F64>,
  to: Vec2<F64>,
  entered: Size,  // A copy's age when it reaches `from`.
  left: Size,     // Its age when it reaches `to`.
  diameter: F64,
  sprite: Sprite,
}

fn Show.machines(self, way: Way, class: Str) -> List<Machine> {
  sprites = @film.sprites_of(class)
  var machines = List<Machine>(), from = in_pixels(@route.start)
  for MatchedStep { step, first: entered, last: left } in @match_steps(@journey().map(spot)) {
    :go(step_way, point) = step.action else continue
    to = in_pixels(point)
    if step_way == way {
      sprite = sprites[machines.size]
      machines.push(Machine { from, to, entered, left, diameter: @diameter(), sprite })
    }

    from = to
  }

  expect machines.size == sprites.size
  machines
}

// Returns the point that's so many diameters ahead of the step's middle, and to its left.
fn Machine.at(self, ahead: F64, left: F64) -> Vec2<F64> {
  heading = (@to - @from).normalize_or_zero() * @diameter
  (@from + @to) / 2.0 + heading * ahead + vec2(heading.y, -heading.x) * left
}

// A position is rounded to a tenth of a pixel on each axis, and an angle to a tenth of a degree.
fn Machine.rounding(self) -> F64 { 0.071 + 0.002 * @diameter }

// The road is 1.2 diameters wide.
fn Machine.doorway(self) -> Shape { Shape.line(@at(0.0, 0.6), @at(0.0, -0.6)) }

// Its leaves have slid out of sight, and so have no length.
fn Machine.is_wide_open(self, frame: Int) -> Bool {
  @sprite.parts("leaf", frame).all(leaf => (leaf.corners[2] - leaf.corners[1]).length() < epsilon)
}

// Its leaves bar the road from edge to edge, but for a seam in the middle.
fn Machine.is_shut(self, frame: Int) -> Bool {
  leaves = @sprite.parts("leaf", frame)
  [-0.6, -0.3, -0.02, 0.02, 0.3, 0.6].all(left => {
    leaves.any(leaf => leaf.distance_to(@at(0.0, left)) < @rounding())
  })
}

// Each door stands across the middle of its step. It's wide open whenever a copy would touch a shut
// one, and on one side or the other of each move through it. It's shut unless a copy is near within
// a fifth of a second.
pub fn Show.check_doors(self) {
  journey = @journey()
  slide_frames = @route.settings.fps.ceil_div(5)
  var near = 1.2 * @diameter()
  for age in 1..journey.size {
    near = max(near, 0.6 * @diameter() + (journey[age] - journey[age - 1]).length() / 2 + 0.1)
  }

  for door in @machines(:door, "door") {
    doorway = door.doorway()
    var may_be_open = List.filled(@film.frames, false)
    for age, position in journey {
      if doorway.distance_to(position) < 0.6 * @diameter() - door.rounding() {
        expect door.is_wide_open(age)
      }

      move = Shape.line(journey[max(age - 1, 0)], position)
      if move.distance_to(doorway.center()) < 0.6 * @diameter() - door.rounding() {
        expect door.is_wide_open(age - 1) or door.is_wide_open(age)
      }

      if (position - doorway.center()).length() < near + door.rounding() {
        for frame in age + 1 - slide_frames..age + slide_frames {
          may_be_open[frame.floor_mod(@film.frames)] = true
        }
      }
    }

    for frame in 0..@film.frames {
      expect may_be_open[frame] or door.is_shut(frame)
      for leaf in door.sprite.parts("leaf", frame) {
        for corner in leaf.corners {
          expect doorway.distance_to(corner) < 0.1 * @diameter() + door.rounding()
        }
      }

      // Nothing else of the door stands in the road.
      for part in door.sprite.parts("door", frame) + door.sprite.parts("light", frame) {
        expect part.distance_to(doorway.center()) > 0.6 * @diameter() - door.rounding()
      }

      color: Text = if door.is_wide_open(frame) { "#5df2a0" } else { "#ff5a68" }
      expect door.sprite.parts("light", frame).map(light => light.fill) == [color, color]
    }
  }
}

// How far the arm that barred the road has been pushed along it, in degrees.
fn Machine.turn_in(self, frame: Int) -> F64 {
  [hub, tip] = @sprite.parts("arm", frame)[0].corners else panic("an arm is a line")
  (ahead, right) = (@at(1.0, 0.0) - @at(0.0, 0.0), @at(0.0, -1.0) - @at(0.0, 0.0))
  (tip - hub).dot(ahead).atan2((tip - hub).dot(right)).to_degrees()
}

// Each turnstile stands to the left of its step's middle, and bars the road when nobody is near. A
// copy only ever pushes it forward, and never touches it.
pub fn Show.check_turnstiles(self) {
  journey = @journey()
  for stile in @machines(:turnstile, "turnstile") {
    hub = stile.at(0.0, 0.7)
    for frame in 0..@film.frames {
      (hubs, arms) = (stile.sprite.parts("hub", frame), stile.sprite.parts("arm", frame))
      expect hubs.size == 1 and (hubs[0].center() - hub).length() < stile.rounding()
      expect arms.size == 3
      for arm in arms {
        expect (arm.extent_from(hub) - 1.1 * @diameter()).abs() < stile.rounding()
      }

      copies = @copies_in(frame)
      for figure in copies {
        for part in hubs + arms {
          expect part.distance_to(figure.center) > figure.radius - 2 * stile.rounding()
        }
      }

      if copies.all(figure => (figure.center - hub).length() > 1.6 * @diameter() + epsilon) {
        for left in [0.5, 0.0, -0.35] {
          expect arms.any(arm => arm.distance_to(stile.at(0.0, left)) < stile.rounding())
        }
      }
    }

    var turns = List<F64>()
    for age, position in journey {
      if (position - hub).length() < 1.5 * @diameter() { turns.push(stile.turn_in(age)) }
    }

    // As the copy passes the hub, it's halfway between two arms.
    expect turns.any(turn => (turn - 60).abs() < 0.15)
    expect every k in 1..turns.size { turns[k - 1] <= turns[k] }
  }
}

// Each lift's car carries every copy from one end of its step to the other, and waits while the
// copy steps on and off. It stays in its shaft, and goes back no faster than it came.
pub fn Show.check_lifts(self) {
  journey = @journey()
  shafts = @film.sprites_of("shaft")
  for index, lift in @machines(:lift, "car") {
    ride = Shape.line(lift.from, lift.to)
    cars = lift.sprite.frames.map(shapes => shapes[0])
    var fastest = 0.0
    for age, position in journey {
      if ride.distance_to(position) > 1.2 * @diameter() { continue }
      car = cars[age % cars.size]
      expect car.distance_to(car.center()) < -@diameter() / 2
      expect spot(car.center()) == spot(journey[age.clamp(lift.entered, lift.left)])
      if lift.entered < age <= lift.left {
        fastest = max(fastest, (position - journey[age - 1]).length())
      }
    }

    // The shaft's angle is rounded, which shows more in a long one.
    shaft = shafts[index].frames[0][0]
    rounding = 2 * lift.rounding() + 0.001 * (lift.to - lift.from).length()
    for frame, car in cars {
      expect ride.distance_to(car.center()) < lift.rounding()
      expect car.corners.all(corner => shaft.distance_to(corner) < rounding - car.radius)
      expect (cars[(frame + 1) % cars.size].center() - car.center()).length() < fastest + epsilon
    }
  }
}

// Returns points all along a move, at most `spacing` apart.
fn points_along(from: Vec2<F64>, to: Vec2<F64>, spacing: F64) -> List<Vec2<F64>> {
  parts = 1 + (((to - from).length() / spacing).floor().to_int() else panic("a move is finite"))
  List.filled_by(parts + 1, part => from.mix(to, F64(part) / F64(parts)))
}

// Even between two frames, a copy only goes under a turnstile's arms on that turnstile's own step.
// And it's only over a shaft if it's riding, or has some part of itself on the car.
fn Show.check_trespassing(self) {
  journey = @journey()
  for stile in @machines(:turnstile, "turnstile") {
    for age in 1..journey.size {
      move = Shape.line(journey[age - 1], journey[age])
      if move.distance_to(stile.at(0.0, 0.7)) < 1.4 * @diameter() {
        expect stile.entered < age <= stile.left
      }
    }
  }

  half_shaft = 0.76 * @diameter()
  for lift in @machines(:lift, "car") {
    ride = Shape.line(lift.from, lift.to)
    for age in 1..journey.size {
      if lift.entered < age <= lift.left { continue }
      cars = [age - 1, age].map(frame => lift.sprite.frames[frame % @film.frames][0])
      for point in points_along(journey[age - 1], journey[age], @diameter() / 4) {
        if ride.distance_to(point) < half_shaft {
          expect cars.any(car => car.distance_to(point) < @diameter() / 2)
        }
      }
    }
  }
}

// Even between two frames, a copy overlaps the ground that a car sweeps in one unbroken stretch.
fn Show.check_swept_ground(self) {
  journey = @journey()
  for lift in @machines(:lift, "car") {
    first = lift.sprite.frames[lift.entered % @film.frames][0]
    last = lift.sprite.frames[lift.left % @film.frames][0]
    expect (first.distance_to(first.center()) + 0.72 * @diameter()).abs() < epsilon
    expect (first.radius - 0.26 * @diameter()).abs() < epsilon

    corners = [first.corners[0], last.corners[1], last.corners[2], first.corners[3]]
    ground = Shape { ..first, corners: corners[..] }
    var gaps = List<F64>()
    for age in 1..journey.size {
      for point in points_along(journey[age - 1], journey[age], @diameter() / 4) {
        gaps.push(ground.distance_to(point) - @diameter() / 2)
      }
    }

    on = gaps.find_where(gap => gap < -lift.rounding()) else panic("nobody rides")
    off = gaps.find_last_where(gap => gap < -lift.rounding()) else panic("nobody rides")
    expect gaps[on..=off].all(gap => gap < 3 * lift.rounding())
  }
}

// A door's posts reach 0.26 diameters either way along the road, and from 0.6 to 1.02 out to each
// side. No copy overlaps one, even between two frames.
fn Show.check_posts(self) {
  journey = @journey()
  for door in @machines(:door, "door") {
    [left, right] = door.sprite.parts("door", 0) else panic("a door has two posts")
    for (post, side) in [(left, 1.0), (right, -1.0)] {
      for (ahead, out) in [(-0.26, 0.81), (0.26, 0.81), (0.0, 0.6), (0.0, 1.02)] {
        expect post.distance_to(door.at(ahead, side * out)).abs() < door.rounding()
      }

      for age in 1..journey.size {
        for point in points_along(journey[age - 1], journey[age], @diameter() / 4) {
          expect post.distance_to(point) > @diameter() / 2 - door.rounding()
        }
      }
    }
  }
}

// Only a roof is painted over a copy, and one hides it as it appears and as it vanishes. Each wait
// is marked, unless it's automatic and unused, and nothing runs off the page.
pub fn Show.check_scenery(self) {
  var layers = @film.sprites.map(sprite => sprite.class)
  layers.dedup()
  order: List<Text> = ["wait", "shaft", "car", "door", "turnstile", "traveler", "roof"]
  expect layers == order.filter(class => layers.has(class))

  journey = @journey()
  [first, last] = @film.sprites_of("roof") else panic("there should be two roofs")
  expect first.frames[0][0].distance_to(journey[0]) < -@diameter() / 2
  expect last.frames[0][0].distance_to(journey[journey.size - 1]) < -@diameter() / 2

  expect @film.sprites_of("wait").map(mark => spot(mark.frames[0][0].center())) == @spots_to_mark()

  (low, high) = (@film.page.corners[0], @film.page.corners[2])
  for sprite in @film.sprites {
    for shape in sprite.frames[0] {
      for corner in shape.corners {
        margins = (corner - low).min(high - corner)
        expect min(margins.x, margins.y) >= shape.radius
      }
    }
  }
}

pub fn Show.check_all(self) {
  @check_copies()
  @check_journey()
  @check_capture()
  @check_doors()
  @check_turnstiles()
  @check_lifts()
  @check_trespassing()
  @check_swept_ground()
  @check_posts()
  @check_scenery()
}
