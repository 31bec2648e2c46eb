fn mistake_in(text: Str) -> Text {
  _ = parse(text) catch e { return "{e.line else 0}: {e.message}" }
  "no mistake"
}

test "reads settings, steps, comments and blank lines" {
  route =
    parse("\u{feff}fps 30\r\nloop 60 # two seconds\n\nstart 1 -2\n  wait 9\n\tbend 3 4\nsize 8")
  expect route.settings == Settings { fps: 30, loop_frames: 60, diameter: 80 }
  expect route.start == Point { x: 10, y: -20 }
  expect route.steps == [
    Step { line: 5, action: :wait(9) },
    Step { line: 6, action: :go(:bend, Point { x: 30, y: 40 }) },
  ]
}

test "names the line of a mistake" {
  expect mistake_in("start 0 0\nhop 1 1") == "2: unknown word \"hop\""
  expect mistake_in("walk 1 1") == "1: walk has to come after the start"
  expect mistake_in("start 0 0\nstart 1 1") == "2: a route has only one start"
  expect mistake_in("speed 9\nspeed 9") == "2: speed is set twice"
}

test "refuses a route that goes nowhere" {
  expect mistake_in(each("", "start 0 0", "start 0 0\nwait 5", "start 0 0\nautowait 5"))
    == "0: a route needs a start and somewhere to go"
}

test "refuses an amount that's out of range or isn't one whole number" {
  value = each("", "0", "-1", "100001", "2.5", "1 2", "99999999999999999999")
  expect mistake_in("loop {value}") == "1: loop takes one whole number, from 1 to 100000"
}

test "refuses a point that's off the page or isn't two whole numbers" {
  values = each("1", "1 2 3", "1 y", "100001 0", "0 -100001")
  expect mistake_in("start {values}")
    == "1: start takes X and Y, as whole numbers from -100000 to 100000"
}

test "an autowait covers the steps below it, until the next one" {
  route = parse("""
    start 0 0
    walk 1 0
    autowait 100000
    walk 2 0
    walk 3 0
    autowait 5
    autowait 7
    walk 4 0
    autowait 0
    walk 5 0
    autowait 9
    """)

  expect route.steps.map(step => route.autowait_at(step.line)) == [0, 100_000, 100_000, 7, 0]
}

test "an autowait may come before the start" {
  expect parse("autowait 3\nstart 0 0\nwalk 1 0").autowait_at(3) == 3
}

test "refuses an autowait that's out of range or isn't one whole number" {
  value = each("", "-1", "100001", "2.5", "1 2", "on", "99999999999999999999")
  expect mistake_in("autowait {value}") == "1: autowait takes one whole number, from 0 to 100000"
}

test "a beat may be set on any line, but only once" {
  expect parse("start 0 0\nwalk 200 0").settings.beat is none
  expect parse("beat 1\nstart 0 0\nwalk 200 0").settings == Settings { beat: 1 }
  expect parse("start 0 0\nwalk 200 0\nbeat 100000").settings == Settings { beat: 100_000 }
  expect mistake_in("beat 12\nstart 0 0\nwalk 200 0\nbeat 12") == "4: beat is set twice"
}

test "refuses a beat that's out of range or isn't one whole number" {
  value = each("", "0", "-1", "100001", "2.5", "1 2", "99999999999999999999")
  expect mistake_in("beat {value}\nstart 0 0\nwalk 200 0")
    == "1: beat takes one whole number, from 1 to 100000"
}
