// Reads a route file: some settings, a start, and then a line for each step.
import ./geometry { Length, Point, max_pixels, units_per_pixel }

const max_setting = 100_000

pub type Amount = Int where 1 <= it <= max_setting

pub data Settings {
  fps: Amount = 25,
  loop_frames: Amount = 50,
  diameter: Length = 24 * units_per_pixel,
  pixels_per_second: Amount = 100,
  beat: Amount? = none,
}

// With no `beat` line, any whole number of frames will do.
pub fn Settings.beat_frames(self) -> Amount { @beat else 1 }

// The ways to get from one point to the next. `pace` is the speed, as a multiple of a walk's.
pub table Way | pace: F64 {
  walk        | 1.0
  bend        | 1.0
  door        | 1.0
  lift        | 2.0
  turnstile   | 0.7
}

pub type Action = go(Way, Point) | wait(Amount)
pub data Step { line: Int, action: Action }

// Permits automatic pauses of up to `longest` frames on the steps below it, until the next one.
pub data Autowait { line: Int, longest: Size }

pub data Route {
  settings: Settings,
  start: Point,
  start_line: Int,
  steps: List<Step>,
  autowaits: List<Autowait>,  // In the order of their lines.
}

// Returns the limit on an automatic pause that covers a step's line. It's 0 if they're off there.
pub fn Route.autowait_at(self, line: Int) -> Size {
  above = @autowaits.partition_point(autowait => autowait.line < line)
  if above == 0 { 0 } else { @autowaits[above - 1].longest }
}

// Something wrong in a route file. `line` is none if no one line is at fault.
pub data Mistake { line: Int?, message: Text }

type Setting = fps | loop | beat | size | speed

data Line { number: Int, word: Str, values: List<Str> }

fn Line.mistake(self, message: Str) -> Mistake { Mistake { line: @number, message } }

fn Line.whole_number(self, least: Size) -> Size {
  if @values is [value] and value.to_int() is some(number) and least <= number <= max_setting {
    return number
  }

  fail @mistake("{@word} takes one whole number, from {least} to {max_setting}")
}

fn Line.amount(self) -> Amount { @whole_number(least: 1) }

fn Line.point(self) -> Point {
  if @values is [across, down]
      and across.to_int() is some(x)
      and -max_pixels <= x <= max_pixels
      and down.to_int() is some(y)
      and -max_pixels <= y <= max_pixels {
    return Point { x: x * units_per_pixel, y: y * units_per_pixel }
  }

  fail @mistake("{@word} takes X and Y, as whole numbers from -{max_pixels} to {max_pixels}")
}

fn Line.action(self) -> Action {
  if @word == "wait" { return :wait(@amount()) }
  way = Way.from_name(@word) else fail @mistake("unknown word \"{@word}\"")
  :go(way, @point())
}

fn Settings.set(edit self, setting: Setting, amount: Amount) {
  match setting {
    :fps => @fps = amount
    :loop => @loop_frames = amount
    :beat => @beat = amount
    :size => @diameter = amount * units_per_pixel
    :speed => @pixels_per_second = amount
  }
}

pub fn parse(text: Str) -> Route {
  var settings = Settings {}
  var given = List<Setting>()
  var start: (Point, Int)? = none
  var steps = List<Step>(), autowaits = List<Autowait>()
  for index, content in text.trim_prefix("\u{feff}").lines() {
    words = content.cut('#').0.words().list()
    word = words.first() else continue
    line = Line { number: index + 1, word, values: words[1..] }

    if Setting.from_name(word) is some(setting) {
      if given.has(setting) { fail line.mistake("{word} is set twice") }
      given.push(setting)
      settings.set(setting, line.amount())
    } else if word == "autowait" {
      autowaits.push(Autowait { line: line.number, longest: line.whole_number(least: 0) })
    } else if word == "start" {
      if start is not none { fail line.mistake("a route has only one start") }
      start = (line.point(), line.number)
    } else {
      steps.push(Step { line: line.number, action: line.action() })
      if start is none { fail line.mistake("{word} has to come after the start") }
    }
  }

  if start is some((point, start_line)) and steps.any(step => step.action is :go(_, _)) {
    return Route { settings, start: point, start_line, steps, autowaits }
  }

  fail Mistake { line: none, message: "a route needs a start and somewhere to go" }
}
