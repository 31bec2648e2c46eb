// These tests run the real main on a simulated machine.
import server/scenarios { CommandResult, read_file, run_command, write_file }
import ./audience
import ./player
import ./samples {
  crossroads, crossroads_with, crossroads_with_wait, huddle, random_route, scribble,
}

fn with_tool(scene: fn()) {
  scenarios.run(main, autostart: false, files: [("in", crossroads_with_wait)], scene)
}

fn refusal(exit_code: u8, message: Str) -> CommandResult {
  CommandResult { exit_code, stderr: "queueing: {message}\n" }
}

test "prints or saves the same SVG, from a file or from standard input" with scenarios {
  with_tool(() => {
    printed = run_command("in")
    expect printed.exit_code == 0
    expect printed.stdout.starts_with("<svg ") and printed.stdout.contains("dur='2s'")
    expect printed.stderr.starts_with("Loop: 50 frames (2.00 s), as asked\n")
    expect run_command("-", input: crossroads_with_wait) == printed
    expect run_command("in -o out.svg") == CommandResult { ..printed, stdout: "" }
    expect read_file("out.svg") == printed.stdout
  })
}

const curl: [u8] = embed "../examples/curl.route"
const curl_picture: [u8] = embed "../test/golden/curl.svg"
const slanting_picture: [u8] = embed "../test/golden/slanting_machines.svg"

test "the README's example gives just this picture and report" with scenarios {
  with_tool(() => {
    write_file("a.route", curl)
    printed = run_command("a.route")
    expect printed.exit_code == 0 and printed.stdout == curl_picture.utf8()
    expect printed.stderr == """
      Loop: 50 frames (2.00 s), as asked
      Journey: 219 frames (8.76 s), with up to 5 copies at once
      In 50 frames, with no pauses:
        line 7 would meet line 3, near 140 16
      Pauses:
        line 6: 8 frames

      """
  })
}

test "a still of slanting machines gives just this picture and report" with scenarios {
  text = "size 35\nfps 12\nloop 10\nstart 0 0\ndoor 120 50\nwalk 160 60\nlift 190 150\n"
    + "walk 270 160\nturnstile 380 90\nwalk 420 90\n"
  with_tool(() => {
    printed = run_command("- --frame 8", input: text)
    expect printed.exit_code == 0 and printed.stdout == slanting_picture.utf8()
    expect printed.stderr == """
      Loop: 22 frames (1.83 s), since no permitted pauses work in 10 to 21 frames
      Journey: 65 frames (5.42 s), with up to 3 copies at once
      In 10 frames, with no pauses:
        line 7 needs 22 frames for each copy
        line 9 needs 17 frames for each copy

      """
  })
}

test "every animated part begins a quarter of a frame early" with scenarios {
  with_tool(() => {
    svg = run_command("-", input: "loop 10\nbeat 4\nstart 0 0\nwalk 80 0\n").stdout
    expect svg.count("<animate") == 5
    expect svg.count(" dur='0.48s' begin='-0.01s' repeatCount='indefinite' ") == 5
  })
}

test "a still is the same a loop later, and not a frame later" with scenarios {
  with_tool(() => {
    still = run_command("in --frame 7").stdout
    expect still.starts_with("<svg ") and not still.contains("<animate")
    expect run_command("in --frame 57").stdout == still
    expect run_command("in --frame 8").stdout != still
  })
}

// Saves a route's picture, checks its copies, and returns its loop and its journey's length.
fn saved_timing(text: Str) -> (Int, F64?, Int) {
  expect run_command("- -o out.svg", input: text).exit_code == 0
  show = audience.watch(text, read_file("out.svg") else panic("nothing was saved"))
  show.check_copies()
  show.check_journey()
  (show.film.frames, show.film.seconds, show.journey().size)
}

test "the saved picture has the loop that was found, with no jump at the seam" with scenarios {
  with_tool(() => {
    expect saved_timing(crossroads_with_wait) == (50, 2.0, 160)
    expect saved_timing(crossroads) == (55, 2.2, 151)
  })
}

test "the saved picture follows the route's settings" with scenarios {
  with_tool(() => {
    expect saved_timing("fps 10\nloop 30\n{crossroads}") == (30, 3.0, 61)
    expect saved_timing("fps 50\nspeed 200\n{crossroads}") == (55, 1.1, 151)
    expect saved_timing("size 4\n{crossroads}") == (51, 2.04, 151)
  })
}

test "a still is that frame of the loop, even if the loop was lengthened" with scenarios {
  with_tool(() => {
    text = "{crossroads}door 200 -100\nturnstile 300 -100\nlift 360 -100"
    looping = player.play(run_command("-", input: text).stdout)
    expect looping.frames == 55
    for frame in [0, 7, 30, 54, 55, 100_000_000_003] {
      still = player.play(run_command("- --frame {frame}", input: text).stdout)
      expect still.sprites.map(sprite => sprite.frames[0])
        == looping.sprites.map(sprite => sprite.frames[frame % 55])
    }
  })
}

test "a mistake in the route exits with 1, and leaves the old picture alone" with scenarios {
  with_tool(() => {
    write_file("out.svg", "old")
    expect run_command("- -o out.svg", input: "start 0 0\nhop 1 1")
      == refusal(1, "line 2: unknown word \"hop\"")
    expect read_file("out.svg") == "old"
    expect run_command("-", input: "") == refusal(1, "a route needs a start and somewhere to go")
    write_file("binary", [u8(255)])
    expect run_command("binary") == refusal(1, "the route isn't UTF-8")
  })
}

test "a file that can't be read exits with 2, and one that can't be written with 3" with scenarios {
  with_tool(() => {
    expect run_command("x") == refusal(2, "\"x\": no such file or folder")
    expect run_command("in -o x/y") == refusal(3, "\"x/y\": no such file or folder")
  })
}

test "the route is never overwritten" with scenarios {
  with_tool(() => {
    expect run_command("in -o ./in") == refusal(2, "--out would overwrite the route")
    expect read_file("in") == crossroads_with_wait
  })
}

test "a piped route isn't overwritten" with scenarios {
  text = "start 0 0\nwalk 200 0\n"
  with_tool(() => {
    write_file("a.route", text)
    expect run_command("- -o a.route", input: text) == refusal(2, "--out would overwrite the route")
    expect read_file("a.route") == text
  })
}

test "--out is spared just if it holds what came on standard input" (comment: Text) with scenarios {
  text = "{each("", "\u{feff}")}start 0 0\r\nwalk 8 0 # {comment.replace("\n", "\n#")}\n"
  held = each(text, "", text.trim_end(), "{text}\n", text.replace("\r", ""), text.replace("8", "9"))
  with_tool(() => {
    write_file("out", held)
    saved = run_command("- -o out", input: text)
    if held == text {
      expect saved == refusal(2, "--out would overwrite the route") and read_file("out") == text
    } else {
      expect saved.exit_code == 0 and read_file("out") == run_command("-", input: text).stdout
    }
  })
}

test "an empty --out isn't taken for an empty route" with scenarios {
  with_tool(() => {
    write_file("out", "")
    expect run_command("- -o out", input: "")
      == refusal(1, "a route needs a start and somewhere to go")
  })
}

// The route is refused as a loop and as a still, and --out is neither created nor changed.
fn check_refused(text: Str, message: Str) {
  write_file("old.svg", "old")
  for options in ["", "-o new.svg", "-o old.svg", "--frame 0", "--frame 0 -o old.svg"] {
    expect run_command("- {options}", input: text) == refusal(1, message)
  }

  expect read_file("new.svg") is none and read_file("old.svg") == "old"
}

test "a route through a door's post is refused, however fast it goes" with scenarios {
  across = "start 0 0\ndoor 200 0\nwalk 200 100\nwalk 100 100\nwalk 100 -100\n"
  message = "another part of the route runs through this door's post"
  with_tool(() => {
    check_refused(across, "line 2: {message}")
    check_refused("fps 1\nspeed 200\n{across}", "line 4: {message}")
    check_refused("size 50\nstart 0 0\ndoor 74 0\nwalk 74 200\n", "line 3: {message}")
    check_refused("size 50\nstart 0 -200\nwalk 0 0\ndoor 74 0\n", "line 4: {message}")
  })
}

test "a route that just touches a post, or uses the doorway again, is drawn" with scenarios {
  touching = "size 50\nstart 0 0\ndoor 76 0\nwalk 76 200\n"
  twice = "start 0 0\ndoor 200 0\nwalk 200 100\nwalk 40 100\nwalk 40 0\nwalk 160 0\nwalk 160 -100\n"
  with_tool(() => {
    expect saved_timing(touching).2 == 70 and checked_show(touching) is not none
    expect saved_timing(twice).2 == 196 and checked_show(twice) is not none
  })
}

test "a route that clips a lift's car is refused, however fast it goes" with scenarios {
  ride = "walk 0 0\nlift 0 100"
  message = "another part of the route runs through this lift"
  with_tool(() => {
    check_refused("start -100 0\n{ride}\nwalk 143 100\nwalk -27 -70\n", "line 3: {message}")
    check_refused("fps 1\nstart -100 0\n{ride}\nwalk 147 100\nwalk -23 -70\n", "line 4: {message}")

    // This steps on over one corner, and just misses another.
    clear = "start -70 -70\n{ride}\nwalk 148 100\nwalk -22 -70\n"
    expect saved_timing(clear) == (50, 2.0, 136) and checked_show(clear) is not none
  })
}

test "a route through an open shaft or a rotor is refused, and so is a short turnstile"
    with scenarios {
  through = "line 2: another part of the route runs through this"
  with_tool(() => {
    check_refused("start 0 0\nlift 0 200\nwalk 60 60\n", "{through} lift")
    check_refused("start 0 0\nturnstile 100 0\nwalk 100 -50\nwalk 0 -50\n", "{through} turnstile")
    check_refused(
      "size 30\nstart 0 0\nturnstile 89 0\n",
      "line 3: a turnstile needs 90 pixels of road",
    )
  })
}

test "a journey that's too long is refused at the first step that takes it over" with scenarios {
  message = "the journey would be longer than 1,000,000 frames"
  with_tool(() => {
    crawl = "fps 100000\nspeed 1\n"
    check_refused("{crawl}start 0 0\nwalk 5 0\nwalk 10 0\nwalk 11 0\n", "line 5: {message}")
    check_refused("{crawl}start -100000 0\nwalk 100000 0\n", "line 4: {message}")
  })
}

// Returns the report from its pauses on, and the position of each wait's mark. A still has the same
// marks as the loop.
fn pauses_and_marks(text: Str) -> (Text, List<(F64, F64)>) {
  saved = run_command("- -o out.svg", input: text)
  expect saved.exit_code == 0 and saved.stdout == ""
  marks = marks_in(read_file("out.svg") else panic("nothing was saved"))
  expect marks_in(run_command("- --frame 20", input: text).stdout) == marks
  (saved.stderr.cut_text("Pauses:\n").1 else "", marks)
}

fn marks_in(svg: Str) -> List<(F64, F64)> {
  player.play(svg).sprites_of("wait").map(mark => {
    center = mark.frames[0][0].center()
    (center.x, center.y)
  })
}

test "an automatic pause is reported, and only a wait that's used is marked" with scenarios {
  with_tool(() => {
    expect pauses_and_marks("autowait 30\n{crossroads}")
      == ("  line 6, near 100 32: 9 frames\n", [(100.0, 32.0)])

    one_step = crossroads_with(corner: "autowait 9", approach: "autowait 0")
    expect pauses_and_marks(one_step) == ("  line 5, near 100 100: 9 frames\n", [(100.0, 100.0)])
  })
}

test "her own waits come first, and automatic ones make up what they lack" with scenarios {
  with_tool(() => {
    expect pauses_and_marks("autowait 30\n{crossroads_with_wait}")
      == ("  line 5: 9 frames\n", [(200.0, 100.0)])

    too_short = crossroads_with(corner: "wait 2")
    expect pauses_and_marks("autowait 4\n{too_short}size 16\n")
      == ("  line 5: 2 frames\n  line 7, near 100 20: 4 frames\n", [(200.0, 100.0), (100.0, 20.0)])
  })
}

test "her own wait is marked even if only an automatic one is used" with scenarios {
  with_tool(() => {
    expect pauses_and_marks("autowait 30\n{crossroads}wait 5\n")
      == ("  line 6, near 100 32: 9 frames\n", [(100.0, 32.0), (100.0, -100.0)])
  })
}

test "an automatic pause is taken short of a door or a lift" with scenarios {
  with_tool(() => {
    with_door = crossroads_with(approach: "door 100 -20")
    expect pauses_and_marks("autowait 12\n{with_door}")
      == ("  line 6, near 100 72: 9 frames\n", [(100.0, 72.0)])

    ride = "walk 200 140\nwalk 100 140\nlift 100 44\nwalk 100 -100\n"
    expect pauses_and_marks("autowait 20\nstart 0 0\nwalk 200 0\n{ride}")
      == ("  line 5, near 132 140: 1 frame\n", [(132.0, 140.0)])
  })
}

test "her own wait keeps its limit on an automatic one's spot" with scenarios {
  with_tool(() => {
    text = "autowait 30\n" + crossroads_with(approach: "walk 100 32\nwait 8")
    expect run_command("-", input: text).stderr
      .starts_with("Loop: 55 frames (2.20 s), since no permitted pauses work in 50 to 54 frames\n")
  })
}

test "a bad autowait is refused" with scenarios {
  with_tool(
    () => check_refused(
      "start 0 0\nautowait -1\nwalk 200 0\n",
      "line 2: autowait takes one whole number, from 0 to 100000",
    )
  )
}

type Offset = Int where -150 <= it <= 150
type Pause = Int where 1 <= it <= 40
type Move = go(route.Way, Offset, Offset) | wait(Pause) | autowait(Pause)
type Moves = List<Move> where it.size <= 6

table Extreme | setting: Str {
  usual       | ""
  tiny        | "size 1"
  huge        | "size 100000"
  fast        | "speed 100000"
  jerky       | "fps 1"
  short       | "loop 1"
}

fn check_still(laid_out: layout.Layout) {
  animation = fold.fold_layout(laid_out)
  svg = picture.draw(laid_out, animation, Reel.still(3))
  expect svg.ends_with("</svg>\n") and not svg.contains("NaN") and not svg.contains("inf")
  expect report.describe(laid_out, animation).starts_with("Loop: ")
}

test "any route is drawn, or is refused with a message" (extreme: Extreme, moves: Moves) {
  var text = "{extreme.setting}\nstart 0 0\nwalk 0 9\n"
  for move in moves {
    text += match move {
      :go(way, x, y) => "{way.name} {x} {y}\n"
      :wait(frames) => "wait {frames}\n"
      :autowait(frames) => "autowait {frames}\n"
    }
  }

  laid_out = layout.lay_out(route.parse(text)) catch e {
    expect e.line is not none
    return
  }

  check_still(laid_out)
}

test "a bend that swings out for most of an hour is drawn in good time" {
  text = "{each("size 100000", "loop 1")}\nstart 0 0\nwalk 1 150\nbend 0 -150"
  laid_out = layout.lay_out(route.parse(text))
  expect laid_out.track.points.size > 70_000
  check_still(laid_out)
}

// Checks a route's picture and its report, or returns none if the route is refused.
fn checked_show(text: Str) -> audience.Show? {
  printed = run_command("-", input: text)
  if printed.exit_code == 1 and printed.stderr.starts_with("queueing: line ") { return none }
  expect printed.exit_code == 0
  show = audience.watch(text, printed.stdout)
  show.check_all()
  expect printed.stderr.starts_with("Loop: {show.film.frames.with_commas()} frame")
  expect printed.stderr.contains("\nJourney: {show.journey().size.with_commas()} frame")
  show
}

test "any route that's accepted is drawn by all the rules" (seed: u64) with scenarios {
  with_tool(() => _ = checked_show(random_route(seed)))
}

// The test above would pass if every route were refused, or if none had a machine.
test "many random routes are accepted, with each kind of machine" with scenarios {
  with_tool(() => {
    var accepted = 0, with_sprite = Map<Text, Int>()
    for seed in 0..300 {
      show = checked_show(random_route(u64(seed))) else continue
      accepted += 1
      for class in Set.of(show.film.sprites.map(sprite => sprite.class)) {
        with_sprite.increment(class)
      }
    }

    expect accepted > 100
    expect ["door", "car", "turnstile", "wait"].all(class => (with_sprite.get(class) else 0) > 30)
  })
}

fn loop_of(printed: CommandResult) -> Int {
  printed.stderr.words().get(1)?.to_int() else panic("the report begins with the loop")
}

test "autowait shortens the loop, or changes nothing at all" with scenarios {
  with_tool(() => {
    var shortened = 0, unchanged = 0
    for seed in 0..400 {
      text = scribble(u64(seed))
      printed = run_command("-", input: text)

      // Comments keep the line numbers.
      before = run_command("-", input: text.replace("autowait", "#"))
      if printed == before {
        if printed.stderr.contains("Pauses:") { unchanged += 1 }
        continue
      }

      expect loop_of(printed) < loop_of(before) and checked_show(text) is not none
      shortened += 1
    }

    expect shortened > 30 and unchanged > 10
  })
}

// The two routes give the same picture, as a loop and as a still.
fn check_same_picture(text: Str, other: Str) {
  for command in ["-", "- --frame 57"] {
    printed = run_command(command, input: text)
    expect printed.exit_code == 0 and printed.stdout == run_command(command, input: other).stdout
  }
}

test "a beat gives the picture that asking for the rounded loop would" with scenarios {
  with_tool(() => {
    expect saved_timing("beat 12\n{crossroads}") == (60, 2.4, 151)
    check_same_picture("beat 12\n{crossroads}", "loop 60\n{crossroads}")
    check_same_picture("loop 10\nbeat 4\nstart 0 0\nwalk 80 0", "loop 12\nstart 0 0\nwalk 80 0")
    check_same_picture("beat 11\n{crossroads}", crossroads)
  })
}

test "the pauses are those that the rounded loop needs" with scenarios {
  with_tool(() => {
    expect pauses_and_marks("beat 12\nautowait 30\n{crossroads}") == ("", [])
    expect pauses_and_marks("autowait 30\n{crossroads}loop 60\nbeat 50")
      == ("  line 6, near 100 32: 9 frames\n", [(100.0, 32.0)])
  })
}

test "a rounded loop in which copies would collide goes on by whole beats" with scenarios {
  with_tool(() => {
    // The route works in 55 frames, but in none from 92 to 108.
    expect saved_timing("beat 48\n{crossroads}") == (144, 5.76, 151)
    expect run_command("-", input: "beat 48\n{crossroads}").stderr.starts_with("""
      Loop: 144 frames (5.76 s), 3 beats of 48 frames
      Journey: 151 frames (6.04 s), with up to 2 copies at once
      """)
    check_same_picture("beat 100\n{crossroads}", "loop 200\n{crossroads}")
    expect run_command("-", input: "beat 100\n{crossroads}").stderr
      .starts_with("Loop: 200 frames (8.00 s), 2 beats of 100 frames\n")
  })
}

test "a random route with a beat gets the first whole beats that `loop` can give" with scenarios {
  with_tool(() => {
    var drawn = 0, passed_over = 0
    for seed in 0..150 {
      text = scribble(u64(seed))
      unrounded = run_command("-", input: text)
      if unrounded.exit_code == 1 { continue }

      beat = 1 + seed % 13
      loop_line = "loop {route.parse(text).settings.loop_frames}\n"
      var frames = loop_of(unrounded).round_up(beat)
      while loop_of(run_command("-", input: text.replace(loop_line, "loop {frames}\n"))) > frames {
        frames += beat
        passed_over += 1
      }

      check_same_picture("{text}beat {beat}", text.replace(loop_line, "loop {frames}\n"))
      expect checked_show("{text}beat {beat}")?.film.frames == frames
      drawn += 1
    }

    expect drawn > 80 and passed_over > 10
  })
}

test "a route that crowds round a machine is only drawn if it stays out of it" with scenarios {
  way = each("door", "lift", "turnstile")
  with_tool(() => {
    var accepted = 0
    for seed in 0..300 {
      if checked_show(huddle(way, u64(seed))) is not none { accepted += 1 }
    }

    expect accepted > 60
  })
}
