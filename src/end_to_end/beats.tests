// What `beat` does to the command's picture and report.
import server/scenarios { run_command }
import ../route
import ../samples { crossroads, scribble }
import ./tool { checked_show, loop_of, pauses_and_marks, saved_timing, with_tool }

// The two routes give the same picture, as a loop and as a still.
fn check_same_picture(text: Str, other: Str) {
  for command in ["-", "- --frame 57"] {
    printed = run_command(command, input: text)
    expect printed.exit_code == 0 and printed.stdout == run_command(command, input: other).stdout
  }
}

test "a beat gives the picture that asking for the rounded loop would" with scenarios {
  with_tool(() => {
    expect saved_timing("beat 12\n{crossroads}") == (60, 2.4, 151)
    check_same_picture("beat 12\n{crossroads}", "loop 60\n{crossroads}")
    check_same_picture("loop 10\nbeat 4\nstart 0 0\nwalk 80 0", "loop 12\nstart 0 0\nwalk 80 0")
    check_same_picture("beat 11\n{crossroads}", crossroads)
  })
}

test "the pauses are those that the rounded loop needs" with scenarios {
  with_tool(() => {
    expect pauses_and_marks("beat 12\nautowait 30\n{crossroads}") == ("", [])
    expect pauses_and_marks("autowait 30\n{crossroads}loop 60\nbeat 50")
      == ("  line 6, near 100 32: 9 frames\n", [(100.0, 32.0)])
  })
}

test "a rounded loop in which copies would collide goes on by whole beats" with scenarios {
  with_tool(() => {
    // The route works in 55 frames, but in none from 92 to 108.
    expect saved_timing("beat 48\n{crossroads}") == (144, 5.76, 151)
    expect run_command("-", input: "beat 48\n{crossroads}").stderr.starts_with("""
      Loop: 144 frames (5.76 s), 3 beats of 48 frames
      Journey: 151 frames (6.04 s), with up to 2 copies at once
      """)
    check_same_picture("beat 100\n{crossroads}", "loop 200\n{crossroads}")
    expect run_command("-", input: "beat 100\n{crossroads}").stderr
      .starts_with("Loop: 200 frames (8.00 s), 2 beats of 100 frames\n")
  })
}

test "a random route with a beat gets the first whole beats that `loop` can give" with scenarios {
  with_tool(() => {
    var drawn = 0, passed_over = 0
    for seed in 0..150 {
      text = scribble(u64(seed))
      unrounded = run_command("-", input: text)
      if unrounded.exit_code == 1 { continue }

      beat = 1 + seed % 13
      loop_line = "loop {route.parse(text).settings.loop_frames}\n"
      var frames = loop_of(unrounded).round_up(beat)
      while loop_of(run_command("-", input: text.replace(loop_line, "loop {frames}\n"))) > frames {
        frames += beat
        passed_over += 1
      }

      check_same_picture("{text}beat {beat}", text.replace(loop_line, "loop {frames}\n"))
      expect checked_show("{text}beat {beat}")?.film.frames == frames
      drawn += 1
    }

    expect drawn > 80 and passed_over > 10
  })
}
