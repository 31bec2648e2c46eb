// Tells the artist what became of her loop, and why.
import ./animation { Animation }
import ./geometry { Point, units_per_pixel }
import ./layout { Layout }
import ./route { Amount }
import ./trail { Trail }

fn frames(count: Int) -> Text { count.with_noun("frame", "frames") }

fn duration(count: Int, fps: Int) -> Text {
  "{frames(count)} ({(F64(count) / F64(fps)).to_fixed(2)} s)"
}

fn near(point: Point) -> Text {
  "near {point.x / units_per_pixel} {point.y / units_per_pixel}"
}

// Only a change of more than a fifth, and of at least a second, is worth a warning.
fn speed_change(layout: Layout) -> Text? {
  taken = layout.track.points.size - 1
  unrounded = layout.unrounded_frames()
  change = (taken - unrounded).abs()
  if 5 * change <= unrounded or change < layout.settings.fps { return none }
  "short steps take {frames(taken)} in place of {unrounded.with_commas()}"
}

// What would go wrong in the loop that she asked for, if the traveler never paused.
fn troubles(layout: Layout) -> List<Text> {
  track = layout.track
  asked = layout.settings.loop_frames
  trail = Trail.new(track.points)
  var found = List<Text>(), seen = Set<(Int, Int)>()
  for older, point in track.points {
    var least_laps: Size = 1
    while trail.laps_to_overlap(track.diameter, older, asked, least_laps) is some(laps) {
      (line, met) = (layout.point_lines[older], layout.point_lines[older - laps * asked])
      if not seen.has((line, met)) {
        seen.add((line, met))
        found.push("line {line} would meet line {met}, {near(point)}")
      }

      // Any other copies on that line would add nothing.
      line_start = layout.point_lines.partition_point(earlier => earlier < met)
      least_laps = (older - line_start) / asked + 1
    }
  }

  for index, hold in track.holds {
    if hold.least_frames() > asked {
      found.push(
        "line {layout.hold_lines[index]} needs {frames(hold.least_frames())} for each copy"
      )
    }
  }

  found
}

fn pauses(layout: Layout, animation: Animation) -> List<Text> {
  var found = List<Text>()
  for index, pause in animation.pauses {
    if pause == 0 { continue }
    wait = animation.track.waits[index]
    source = if layout.track.waits.find(wait) is some(own) {
      "line {layout.wait_lines[own]}"
    } else {
      "line {layout.point_lines[wait.place]}, {near(layout.track.points[wait.place])}"
    }

    found.push("{source}: {frames(pause)}")
  }

  found
}

// An empty section is left out.
fn section(title: Str, items: [Text]) -> List<Text> {
  if items.is_empty() { return [] }
  ["{title}:"] + items.map(item => "  {item}")
}

fn verdict(asked: Int, given: Int, beat: Amount? = none) -> Text {
  if beat is some(beat_frames) {
    return "{(given / beat_frames).with_noun("beat", "beats")} of {frames(beat_frames)}"
  }

  if given == asked { return "as asked" }
  first: Text = if given == asked + 1 { "" } else { "{asked.with_commas()} to " }
  "since no permitted pauses work in {first}{frames(given - 1)}"
}

pub fn describe(layout: Layout, animation: Animation) -> Text {
  fps = layout.settings.fps
  asked = layout.settings.loop_frames
  reason = verdict(asked, animation.loop_frames, layout.settings.beat)
  copies = animation.most_copies().with_noun("copy", "copies")
  var lines: List<Text> = [
    "Loop: {duration(animation.loop_frames, fps)}, {reason}",
    "Journey: {duration(animation.journey.size, fps)}, with up to {copies} at once",
  ]

  if speed_change(layout) is some(change) { lines.push("Speed: {change}") }
  lines += section("In {frames(asked)}, with no pauses", troubles(layout))
  lines += section("Pauses", pauses(layout, animation))
  if animation.may_pause_needlessly { lines.push("Some pauses may be needless") }
  lines.join("\n")
}
