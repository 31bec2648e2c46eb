// Draws an animation as an SVG. Sprites are drawn at a scale where the traveler's diameter is 100.
import math { pi }
import ./animation { Animation }
import ./door { Door, doorway_half_width, post_half_depth, post_outer_edge }
import ./geometry { Point, angle_of, units_per_pixel }
import ./layout { Layout }
import ./lift { Lift, car_half_width, corner_radius }
import ./reel { Reel, coordinates }
import ./track { Track }
import ./turnstile { Turnstile }

const night = "#171a2e"
const curb = "#454d7c"
const paving = "#272c4b"
const chalk = "#8f98cc"
const steel = "#e9edff"
const brass = "#d9a94e"
const go_light = "#5df2a0"
const stop_light = "#ff5a68"

// A traveler changes color slowly along the route, which helps the eye to stay with one copy.
const journey_colors: List<[Int; 3]> = [
  [255, 224, 102],
  [255, 150, 92],
  [255, 110, 160],
  [190, 140, 255],
  [96, 190, 255],
  [104, 232, 180],
]

const disc = "<circle r='47' stroke='{night}' stroke-width='6'/>"

const eyes = """
  <path d='M-15-6v6M15-6v6' stroke='#fff' stroke-width='25'/>
  <path d='M-15-5v5M15-5v5' stroke='{night}' stroke-width='13'/>
  """

const wait_mark = """
  <circle r='52' fill='{paving}' stroke='{chalk}' stroke-width='6'/>
  <path d='M-13-18v36M13-18v36' stroke='{chalk}' stroke-width='12'/>
  """

// A copy appears and vanishes under a roof, so that nothing pops when the loop comes round.
fn roof(color: Str) -> Text {
  """
    <rect x='-78' y='-78' width='156' height='156' rx='12' fill='{color}' stroke='{night}' stroke-width='8'/>
    <path d='M0 0L74-74V74z' opacity='.2'/><path d='M0 0L74 74H-74z' opacity='.36'/>
    <path d='M0 0L-74-74H74z' fill='#fff' opacity='.3'/>
    """
}

fn color_at(track: Track, place: Size) -> Text {
  steps = track.points.size
  progress = place * (journey_colors.size - 1)
  from = journey_colors[progress / steps]
  to = journey_colors[progress / steps + 1]
  channels = [0, 1, 2].map(c => (from[c] + (to[c] - from[c]) * (progress % steps) / steps).hex(2))
  "#{channels.join("")}"
}

// Converts one of a machine's sizes, which are in the traveler's diameters, to a sprite's scale.
fn sprite_size(diameters: F64) -> Int {
  (diameters * 100).round().to_int() else panic("a machine's size is finite")
}

fn scaled(track: Track, sprite: Str) -> Text {
  "<g transform='scale({F64(track.diameter) / 100})'>{sprite}</g>"
}

fn placed(track: Track, point: Point, sprite: Str) -> Text {
  "<g transform='translate({coordinates(point)})'>{scaled(track, sprite)}</g>\n"
}

// Names a part of the picture, so that the tests can find it.
fn named(class: Str, content: Str) -> Text { "<g class='{class}'>{content}</g>" }

fn road(track: Track) -> Text {
  size = track.diameter
  points = track.points.map(point => coordinates(point)).join(" ")
  """
    <defs><polyline id='road' fill='none' points='{points}'/></defs>
    <use href='#road' stroke='{curb}' stroke-width='{size * 14 / 10}'/>
    <use href='#road' stroke='{paving}' stroke-width='{size * 12 / 10}'/>
    <use href='#road' stroke='{curb}' stroke-width='{size / 10}' stroke-dasharray='0 {size / 2}'/>

    """
}

// Where the face is turned: the way that the traveler is about to go.
fn gaze(track: Track, place: Size) -> Text {
  behind = track.points[max(place - 1, 0)]
  ahead = track.points[min(place + 2, track.points.size - 1)]
  toward = (ahead.vector() - behind.vector()).normalize_or_zero() * 14
  "{toward.x.to_fixed(0)},{toward.y.to_fixed(0)}"
}

data Pose { place: Size, is_visible: Bool, is_pausing: Bool }

fn pose_in(animation: Animation, frame: Int, laps: Size) -> Pose {
  age = animation.age_in(frame, laps) else return Pose {
    place: animation.track.points.size - 1,
    is_visible: false,
    is_pausing: false,
  }

  place = animation.journey[age]
  Pose { place, is_visible: true, is_pausing: age > 0 and animation.journey[age - 1] == place }
}

// Draws the copy that set out `laps` loops ago. As the loop ends, the next lap's drawing takes it
// over. All of it lies within the traveler's diameter.
fn traveler(animation: Animation, reel: Reel, laps: Size) -> Text {
  track = animation.track
  poses = reel.frames.map(frame => pose_in(animation, frame, laps))
  eyelids: List<Text> = poses.map(pose => if pose.is_pausing { "1,.3" } else { "1,1" })
  gazes = poses.map(pose => gaze(track, pose.place))
  colors = poses.map(pose => color_at(track, pose.place))
  positions = poses.map(pose => coordinates(track.points[pose.place]))
  visibility: List<Text> = poses.map(pose => if pose.is_visible { "visible" } else { "hidden" })

  face = reel.moved(:translate, gazes, reel.moved(:scale, eyelids, eyes))
  body = reel.styled("fill", colors, scaled(track, disc + face))
  reel.styled("visibility", visibility, reel.moved(:translate, positions, body))
}

fn degrees(radians: F64) -> Text { radians.to_degrees().to_fixed(1) }

// Each leaf slides into its post, and the light on the post turns green once it's wide open.
fn door_sprite(door: Door, animation: Animation, reel: Reel) -> Text {
  openings = reel.frames.map(frame => door.opening_in(animation, frame))
  lengths = openings.map(open => "1,{(1 - F64(open) / F64(door.slide_frames)).to_fixed(2)}")
  lights: List<Text> =
    openings.map(open => if open == door.slide_frames { go_light } else { stop_light })

  doorway = sprite_size(doorway_half_width)
  half_depth = sprite_size(post_half_depth)
  width = sprite_size(post_outer_edge) - doorway
  shut = doorway - 2  // This leaves a seam between the leaves.
  leaf = reel.moved(:scale, lengths, "<rect x='-10' width='20' height='{shut}' fill='{steel}'/>")
  post = "<rect x='-{half_depth}' y='-{width}' width='{2 * half_depth}' height='{width}' rx='9' "
    + "fill='{steel}'/>"
  bulb = "<circle cy='-{width / 2}' r='13' stroke='{night}' stroke-width='5'/>"
  light = reel.styled("fill", lights, bulb)
  [door.heading, door.heading + pi]
    .map(angle => {
      parts = named("leaf", leaf) + post + named("light", light)
      "<g transform='rotate({degrees(angle)}) translate(0,-{doorway})'>{parts}</g>"
    })
    .join("")
}

// The shaft covers the road, so that the car is plainly the only way across.
fn shaft(track: Track, lift: Lift) -> Text {
  from = track.points[lift.boarding]
  along = track.points[lift.landing].vector() - from.vector()
  length = along.length() * 100 / F64(track.diameter)

  // The inside of its wall just fits the car.
  wall = 8
  half = sprite_size(car_half_width) + wall / 2
  size = "width='{(length + F64(2 * half)).to_fixed(0)}' height='{2 * half}'"
  placed(track, from, """
    <g transform='rotate({degrees(angle_of(along))})'>
    <rect x='-{half}' y='-{half}' {size} rx='{sprite_size(corner_radius)}' fill='#0c0e1c' stroke='{curb}' stroke-width='{wall}'/>
    <path d='M0-36h{length.to_fixed(0)}M0 36h{length.to_fixed(0)}' stroke='{brass}' stroke-width='7' opacity='.55'/></g>
    """)
}

fn car_sprite() -> Text {
  // Half of the rim lies outside the rectangle, and brings the car up to its full size.
  rim = 12
  half = sprite_size(car_half_width) - rim / 2
  corner = sprite_size(corner_radius) - rim / 2
  """
    <rect x='-{half}' y='-{half}' width='{2 * half}' height='{2 * half}' rx='{corner}' fill='#4a4030' stroke='{brass}' stroke-width='{rim}'/>
    <path d='M-34-34L34 34M34-34L-34 34' stroke='{brass}' stroke-width='6' opacity='.5'/>
    """
}

fn moving_car(lift: Lift, animation: Animation, reel: Reel) -> Text {
  proved require animation.track.holds.has(lift.hold)

  track = animation.track
  along = track.points[lift.landing].vector() - track.points[lift.boarding].vector()
  car = scaled(track, "<g transform='rotate({degrees(angle_of(along))})'>{car_sprite()}</g>")
  positions = reel.frames.map(frame => coordinates(track.points[lift.car_in(animation, frame)]))
  "<g class='car'>{reel.moved(:translate, positions, car)}</g>\n"
}

fn turnstile_sprite(stile: Turnstile, animation: Animation, reel: Reel) -> Text {
  proved require animation.track.holds.has(stile.hold)

  tip = sprite_size(turnstile.arm_length) - 6  // The round cap adds the other 6.
  arms = [0, 120, 240].map(angle => "<path d='M0 0v{tip}' transform='rotate({angle})'/>").join("")
  turns = reel.frames.map(frame => degrees(-stile.turn_in(animation, frame)))
  offset = sprite_size(turnstile.hub_offset)
  """
    <g transform='rotate({degrees(angle_of(stile.ahead))}) translate(0,-{offset})'>
    <circle r='{tip}' fill='{chalk}' fill-opacity='.16' stroke='{curb}' stroke-width='5'/>
    <g class='arm' stroke='{steel}' stroke-width='12'>{reel.moved(:rotate, turns, arms)}</g>
    <circle class='hub' r='19' fill='{brass}'/></g>
    """
}

// Wraps the drawing in an SVG that's just large enough for the route, with a margin.
fn page(track: Track, drawing: Str) -> Text {
  margin = track.diameter * 2
  var low = track.points[0], high = track.points[0]
  for point in track.points {
    low = Point { x: min(low.x, point.x), y: min(low.y, point.y) }
    high = Point { x: max(high.x, point.x), y: max(high.y, point.y) }
  }

  (left, top) = (low.x - margin, low.y - margin)
  width = (high.x + margin - left).round_up(units_per_pixel)
  height = (high.y + margin - top).round_up(units_per_pixel)
  size = "width='{width / units_per_pixel}' height='{height / units_per_pixel}'"
  """
    <svg xmlns='http://www.w3.org/2000/svg' {size} viewBox='{left} {top} {width} {height}'>
    <rect x='{left}' y='{top}' width='{width}' height='{height}' fill='{night}'/>
    <g stroke-linecap='round' stroke-linejoin='round'>
    {drawing}</g></svg>

    """
}

pub fn draw(layout: Layout, animation: Animation, reel: Reel) -> Text {
  // What's drawn is this layout's shortest loop of whole beats, and either all of it or a still.
  proved require layout.holds_its_machines()
  proved require animation.is_best_for(
    layout.track,
    layout.automatic_waits,
    layout.settings.loop_frames,
    layout.settings.beat_frames(),
  )
  proved require reel.is_still() or reel.is_loop(animation.loop_frames, layout.settings.fps)

  // The frames that are played never drift off her music, or fall short of what she asked for.
  proved require if not reel.is_still() and layout.settings.beat is some(beat) {
    reel.frames.size % beat == 0 and reel.frames.size >= layout.settings.loop_frames
  }

  track = animation.track
  var drawing = road(track)
  for index, wait in track.waits {
    if animation.pauses[index] == 0 and layout.automatic_waits.has(wait) { continue }
    drawing += named("wait", placed(track, track.points[wait.place], wait_mark))
  }

  for lift in layout.lifts { drawing += named("shaft", shaft(track, lift)) }
  for lift in layout.lifts { drawing += moving_car(lift, animation, reel) }
  for door in layout.doors {
    drawing += named("door", placed(track, door.center, door_sprite(door, animation, reel)))
  }

  for stile in layout.turnstiles {
    rotor = turnstile_sprite(stile, animation, reel)
    drawing += named("turnstile", placed(track, track.points[stile.middle], rotor))
  }

  for laps in 0..animation.most_copies() {
    drawing += "<g class='traveler'>{traveler(animation, reel, laps)}</g>\n"
  }

  for place in [0, track.points.size - 1] {
    drawing += named("roof", placed(track, track.points[place], roof(color_at(track, place))))
  }

  page(track, drawing)
}
