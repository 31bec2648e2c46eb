// Reads an SVG's markup into a tree, for the player. It panics at anything that it doesn't know.

// An attribute has one value, or one for each frame if it's animated.
pub data Element { name: Text, attributes: Map<Text, List<Text>>, children: List<Element> = [] }

// The loop that all of the animations share.
pub data Timing { frames: Size, seconds: F64, begin: F64 }

pub fn number(text: Str) -> F64 { text.to_float() else panic("{text} isn't a number") }

pub fn numbers(text: Str) -> List<F64> { text.replace(",", " ").words().map(word => number(word)) }

pub fn Element.get(self, attribute: Str, frame: Size = 0) -> Str? {
  values = try @attributes.get(attribute)
  values[frame % values.size]
}

pub fn Element.value(self, attribute: Str) -> Str {
  @get(attribute) else panic("<{@name}> has no {attribute}")
}

// Reads the inside of a tag, such as `circle r='47'`.
fn read_tag(tag: Str) -> Element {
  (name, rest) = tag.cut(' ')
  var element = Element { name, attributes: Map() }
  parts = (rest else "").split('\'').list()
  for at in 1..parts.size by 2 {
    element.attributes[parts[at - 1].trim().trim_suffix("=")] = [parts[at]]
  }

  element
}

// A time in an SVG can't have an exponent.
fn seconds_in(time: Str) -> F64 {
  expect not time.contains("e")
  number(time.strip_suffix("s") else panic("{time} isn't in seconds"))
}

// Gives an attribute the values of an <animate> or an <animateTransform>.
fn Element.animate(edit self, animation: Element) -> Timing {
  expect animation.value("calcMode") == "discrete"
  expect animation.value("repeatCount") == "indefinite"
  expect animation.attributes.keys().all(key => {
    key is "attributeName" | "type" | "calcMode" | "dur" | "begin" | "repeatCount" | "values"
  })

  var values: List<Text> = animation.value("values").split(';').map(value => "{value}")
  if animation.name == "animateTransform" {
    values = values.map(value => "{animation.value("type")}({value})")
  }

  // A viewer that doesn't animate has to show the first frame.
  attribute = animation.value("attributeName")
  expect @value(attribute) == values[0]
  @attributes[attribute] = values
  Timing {
    frames: values.size,
    seconds: seconds_in(animation.value("dur")),
    begin: seconds_in(animation.get("begin") else "0s"),
  }
}

// Returns the root, and its timing if anything moves.
pub fn parse(svg: Str) -> (Element, Timing?) {
  var open: List<Element> = [Element { name: "document", attributes: Map() }]
  var timing: Timing? = none
  for piece in svg.split('<').list()[1..] {
    tag = piece.trim_end().strip_suffix(">") else panic("there's text after <{piece}")
    if not tag.starts_with("/") { open.push(read_tag(tag.trim_suffix("/"))) }
    if not tag.starts_with("/") and not tag.ends_with("/") { continue }

    element = open.pop() else panic("<{tag}> closes nothing")
    expect tag.ends_with("/") or tag == "/{element.name}"
    edit parent = open[open.size - 1]
    if element.name.starts_with("animate") {
      own_timing = parent.animate(element)
      expect timing is none or timing == own_timing
      timing = own_timing
    } else {
      parent.children.push(element)
    }
  }

  expect open.size == 1 and open[0].children.size == 1
  (open[0].children[0], timing)
}
