// Tells the artist what became of her loop, and why.
import ./animation { Animation, overlapping_ages }
import ./geometry { units_per_pixel }
import ./layout { Layout }

fn frames(count: Int) -> Text { count.with_noun("frame", "frames") }

fn duration(count: Int, fps: Int) -> Text {
  "{frames(count)} ({(F64(count) / F64(fps)).to_fixed(2)} s)"
}

// What would go wrong in the loop that she asked for, if the traveler never paused.
fn troubles(layout: Layout) -> List<Text> {
  track = layout.track
  asked = layout.settings.loop_frames
  unpaused: List<Size> = List.filled_by(track.points.size, place => place)
  var found = List<Text>(), seen = Set<(Int, Int)>()
  for (younger, older) in overlapping_ages(track, unpaused, asked) {
    lines = (layout.point_lines[younger], layout.point_lines[older])
    if seen.has(lines) { continue }
    seen.add(lines)
    point = track.points[older]
    near = "{point.x / units_per_pixel} {point.y / units_per_pixel}"
    found.push("line {lines.1} would meet line {lines.0}, near {near}")
  }

  for index, hold in track.holds {
    if hold.least_frames() > asked {
      found.push(
        "line {layout.hold_lines[index]} needs {frames(hold.least_frames())} for each copy"
      )
    }
  }

  found
}

fn pauses(layout: Layout, animation: Animation) -> List<Text> {
  var found = List<Text>()
  for index, pause in animation.pauses {
    if pause > 0 {
      found.push("line {layout.wait_lines[index]}: {frames(pause)}")
    }
  }

  found
}

// An empty section is left out.
fn section(title: Str, items: [Text]) -> List<Text> {
  if items.is_empty() { return [] }
  ["{title}:"] + items.map(item => "  {item}")
}

fn verdict(asked: Int, given: Int) -> Text {
  if given == asked { return "as asked" }
  first: Text = if given == asked + 1 { "" } else { "{asked.with_commas()} to " }
  "since no permitted pauses work in {first}{frames(given - 1)}"
}

pub fn describe(layout: Layout, animation: Animation) -> Text {
  fps = layout.settings.fps
  asked = layout.settings.loop_frames
  copies = animation.most_copies().with_noun("copy", "copies")
  var lines: List<Text> = [
    "Loop: {duration(animation.loop_frames, fps)}, {verdict(asked, animation.loop_frames)}",
    "Journey: {duration(animation.journey.size, fps)}, with up to {copies} at once",
  ]

  lines += section("In {frames(asked)}, with no pauses", troubles(layout))
  lines += section("Pauses", pauses(layout, animation))
  lines.join("\n")
}
