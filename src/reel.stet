// Writes the parts of an SVG that change from frame to frame. Only numbers and the program's own
// words go into the markup, so nothing needs escaping.
import ./geometry { Point }

// The frames to show, which are a whole loop or a single still.
pub type Reel { pub readonly frames: List<Int>, pub readonly fps: Size? }

pub fn Reel.looping(loop_frames: Size, fps: Size) -> Reel {
  Reel { frames: List.filled_by(loop_frames, frame => frame), fps }
}

pub fn Reel.still(frame: Int) -> Reel { Reel { frames: [frame], fps: none } }

pub spec fn Reel.is_still(self) -> Bool { @fps is none and @frames.size == 1 }

// It shows each frame of a loop once, in order, at this rate.
pub spec fn Reel.is_loop(self, loop_frames: Int, fps: Int) -> Bool {
  @fps == fps and @frames.size == loop_frames and every k in 0..loop_frames { @frames[k] == k }
}

// Discrete values show only the frames that were checked, and nothing in between. Every part has
// the same duration and number of values, so that none can drift from the others.
fn Reel.animate(self, element: Str, values: [Text]) -> Text {
  if values.all(value => value == values[0]) { return "" }
  fps = F64(@fps else panic("a still has only one value"))
  seconds = F64(@frames.size) / fps

  // A quarter of a frame early, so that a viewer that's set to exactly a frame's time can't round
  // down to the one before.
  begin = -0.25 / fps
  timing = "calcMode='discrete' dur='{seconds}s' begin='{begin}s' repeatCount='indefinite'"
  "<{element} {timing} values='{values.join(";")}'/>\n"
}

// Puts `content` in a group whose attribute has a value for each frame.
pub fn Reel.styled(self, attribute: Str, values: [Text], content: Str) -> Text {
  require values.size == @frames.size

  animation = @animate("animate attributeName='{attribute}'", values)
  "<g {attribute}='{values[0]}'>{animation}{content}</g>"
}

pub type Transform = translate | rotate | scale

// Puts `content` in a group whose transform has a value for each frame.
pub fn Reel.moved(self, kind: Transform, values: [Text], content: Str) -> Text {
  require values.size == @frames.size

  animation = @animate("animateTransform attributeName='transform' type='{kind.name}'", values)
  "<g transform='{kind.name}({values[0]})'>{animation}{content}</g>"
}

pub fn coordinates(point: Point) -> Text { "{point.x},{point.y}" }

test "a changing value is animated, and starts as the first frame's" {
  expect Reel.looping(3, 2).moved(:rotate, ["0", "10", "20"], "<a/>")
    == "<g transform='rotate(0)'><animateTransform attributeName='transform' type='rotate' "
      + "calcMode='discrete' dur='1.5s' begin='-0.125s' repeatCount='indefinite' "
      + "values='0;10;20'/>\n<a/></g>"
}

test "a constant value and a still aren't animated" {
  expect Reel.looping(3, 2).styled("fill", ["red", "red", "red"], "") == "<g fill='red'></g>"
  expect Reel.still(7).styled("opacity", ["1"], "") == "<g opacity='1'></g>"
}
