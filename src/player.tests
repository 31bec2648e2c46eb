// Plays an SVG as a viewer would, and says what's drawn where in each frame. It works from the
// markup alone, and shares no code with the program. Lengths are in pixels, as in a route file.
import vectors { Vec2, vec2 }
import ./elements { Element, number, numbers }

// All that's within `radius` of a point, a line or a convex polygon. That includes the stroke.
pub data Shape { class: Text, fill: Text, corners: List<Vec2<F64>>, radius: F64 }

pub fn Shape.center(self) -> Vec2<F64> {
  var total = vec2(0.0, 0.0)
  for corner in @corners { total += corner }
  total / F64(@corners.size)
}

// How far the shape's farthest part is from a point.
pub fn Shape.extent_from(self, point: Vec2<F64>) -> F64 {
  var farthest = 0.0
  for corner in @corners { farthest = max(farthest, (corner - point).length()) }
  farthest + @radius
}

// A line with no width.
pub fn Shape.line(from: Vec2<F64>, to: Vec2<F64>) -> Shape {
  Shape { class: "", fill: "", corners: [from, to], radius: 0.0 }
}

// How far a point is outside the shape. It's negative if the point is inside.
pub fn Shape.distance_to(self, point: Vec2<F64>) -> F64 {
  var nearest = F64.infinity(), turns = 0
  for index, from in @corners {
    edge = @corners[(index + 1) % @corners.size] - from
    toward = point - from
    fraction = if edge.length() > 0 { toward.dot(edge) / edge.length_squared() } else { 0.0 }
    nearest = min(nearest, (toward - edge * fraction.clamp(0, 1)).length())
    if edge.cross(toward) > 0 { turns += 1 } else if edge.cross(toward) < 0 { turns -= 1 }
  }

  is_inside = @corners.size > 2 and turns.abs() == @corners.size
  (if is_inside { -nearest } else { nearest }) - @radius
}

// One thing in the picture, such as a door or a traveler, and its visible shapes in each frame.
pub data Sprite { class: Text, frames: List<List<Shape>> }

pub fn Sprite.parts(self, class: Str, frame: Int) -> List<Shape> {
  @frames[frame.floor_mod(@frames.size)].filter(shape => shape.class == class)
}

// The sprites are in the order that they're painted. A still has one frame, and no duration.
pub data Film {
  frames: Size,
  seconds: F64?,
  begin: F64,
  page: Shape,
  road: List<Vec2<F64>>,
  sprites: List<Sprite>,
}

// Returns the frame that's shown at a time, in seconds.
pub fn Film.frame_at(self, time: F64) -> Size {
  seconds = @seconds else return 0
  played = max(time - @begin, 0.0) / seconds * F64(@frames)
  (played.floor().to_int() else panic("the time is finite")) % @frames
}

pub fn Film.sprites_of(self, class: Str) -> List<Sprite> {
  @sprites.filter(sprite => sprite.class == class)
}

// What an element inherits. `origin`, `right` and `down` are its axes on the page.
data Pen {
  origin: Vec2<F64> = vec2(0.0, 0.0),
  right: Vec2<F64>,
  down: Vec2<F64>,
  class: Text = "",
  fill: Text = "black",
  has_stroke: Bool = false,
  stroke_width: F64 = 1.0,
  is_visible: Bool = true,
}

fn Pen.on_page(self, point: Vec2<F64>) -> Vec2<F64> { @origin + @right * point.x + @down * point.y }

fn Pen.transform(edit self, transforms: Str) {
  for transform in transforms.split(')').filter(part => not part.is_blank()) {
    (name, arguments) = transform.trim().cut('(')
    values = numbers(arguments else "")
    if name == "translate" and values is [x, y] {
      @origin = @on_page(vec2(x, y))
    } else if name == "scale" and values.size is 1 | 2 {
      @right *= values[0]
      @down *= values[values.size - 1]
    } else if name == "rotate" and values is [degrees] {
      (cos, sin) = (degrees.to_radians().cos(), degrees.to_radians().sin())
      right = @right * cos + @down * sin
      @down = @down * cos - @right * sin
      @right = right
    } else {
      panic("unknown transform {transform}")
    }
  }
}

fn Pen.inside(self, element: Element, frame: Size) -> Pen {
  var pen = copy self
  for attribute, values in element.attributes {
    value = values[frame % values.size]
    match attribute {
      "transform" => pen.transform(value)
      "class" => pen.class = value
      "fill" => pen.fill = value
      "stroke" => pen.has_stroke = value != "none"
      "stroke-width" => pen.stroke_width = number(value)
      "visibility" => pen.is_visible = value == "visible"
      "stroke-linecap" | "stroke-linejoin" => expect value == "round"
      "opacity" | "fill-opacity" => expect number(value) > 0 and element.children.is_empty()
      "x" | "y" | "width" | "height" | "rx" | "cx" | "cy" | "r" | "d" => expect values.size == 1
      else => panic("unknown attribute {attribute}")
    }
  }

  pen
}

fn Pen.shape(self, corners: [Vec2<F64>], rounding: F64) -> Shape {
  stroke = if @has_stroke { @stroke_width / 2 } else { 0.0 }
  radius = (rounding + stroke) * max(@right.length(), @down.length())
  Shape { class: @class, fill: @fill, corners: corners.map(corner => @on_page(corner)), radius }
}

// Returns the ends of each straight line in a path.
fn lines_of(path: Str) -> List<[Vec2<F64>; 2]> {
  var spaced = ""
  for c in path.chars {
    spaced += if c == '-' { " -" } else if c is 'A'..='z' { ";{c}" } else { "{c}" }
  }

  var lines = List<[Vec2<F64>; 2]>(), start = vec2(0.0, 0.0), here = start
  for command in spaced.split(';').list()[1..] {
    values = numbers(command[1..])
    next = match command[0] {
      'M' | 'L' => vec2(values[0], values[1])
      'H' => vec2(values[0], here.y)
      'V' => vec2(here.x, values[0])
      'h' => here + vec2(values[0], 0.0)
      'v' => here + vec2(0.0, values[0])
      'z' => start
      else => panic("unknown path command {command}")
    }

    if command[0] == 'M' { start = next } else { lines.push([here, next]) }
    here = next
  }

  lines
}

fn corners_of(low: Vec2<F64>, high: Vec2<F64>) -> [Vec2<F64>; 4] {
  [low, vec2(high.x, low.y), high, vec2(low.x, high.y)]
}

fn length_of(element: Element, attribute: Str) -> F64 { number(element.get(attribute) else "0") }

fn shapes_of(element: Element, frame: Size, outer: Pen) -> List<Shape> {
  pen = outer.inside(element, frame)
  if element.name == "g" {
    return element.children.flat_map(child => shapes_of(child, frame, pen))
  }

  has_fill = pen.fill != "none" and (element.name != "path" or element.value("d").ends_with("z"))
  if not pen.is_visible or not (has_fill or pen.has_stroke) { return [] }

  match element.name {
    "circle" => {
      center = vec2(length_of(element, "cx"), length_of(element, "cy"))
      [pen.shape([center], length_of(element, "r"))]
    }
    "rect" => {
      rounding = length_of(element, "rx")
      low = vec2(length_of(element, "x") + rounding, length_of(element, "y") + rounding)
      size = vec2(length_of(element, "width"), length_of(element, "height"))
      high = low + size - vec2(2 * rounding, 2 * rounding)
      [pen.shape(corners_of(low, high), rounding)]
    }
    "path" => lines_of(element.value("d")).map(line => pen.shape(line, 0.0))
    else => panic("unknown element {element.name}")
  }
}

pub fn play(svg: Str) -> Film {
  (root, timing) = elements.parse(svg)
  [_background, drawing] = root.children else panic("there's more than a page and a drawing")
  view = numbers(root.value("viewBox"))
  scale = length_of(root, "width") / view[2]
  expect length_of(root, "height") / view[3] == scale
  page_pen = Pen { right: vec2(scale, 0.0), down: vec2(0.0, scale) }
  pen = page_pen.inside(drawing, 0)

  frames = timing?.frames else 1
  var road = List<Vec2<F64>>(), sprites = List<Sprite>()
  for element in drawing.children {
    if element.name == "defs" {
      pairs = numbers(element.children[0].value("points"))
      road = pairs.chunks(2).map(pair => pen.on_page(vec2(pair[0], pair[1])))
    } else if element.name != "use" {
      shapes = List.filled_by(frames, frame => shapes_of(element, frame, pen))
      sprites.push(Sprite { class: element.get("class") else "", frames: shapes })
    }
  }

  (low, high) = (vec2(view[0], view[1]), vec2(view[0] + view[2], view[1] + view[3]))
  Film {
    frames,
    seconds: timing?.seconds,
    begin: timing?.begin else 0.0,
    page: page_pen.shape(corners_of(low, high), 0.0),
    road,
    sprites,
  }
}
