// What `autowait` does to the command's picture and report.
import server/scenarios { run_command }
import ../samples { crossroads, crossroads_with, crossroads_with_wait, scribble }
import ./tool { checked_show, loop_of, pauses_and_marks, with_tool }

test "an automatic pause is reported, and only a wait that's used is marked" with scenarios {
  with_tool(() => {
    expect pauses_and_marks("autowait 30\n{crossroads}")
      == ("  line 6, near 100 32: 9 frames\n", [(100.0, 32.0)])

    one_step = crossroads_with(corner: "autowait 9", approach: "autowait 0")
    expect pauses_and_marks(one_step) == ("  line 5, near 100 100: 9 frames\n", [(100.0, 100.0)])
  })
}

test "her own waits come first, and automatic ones make up what they lack" with scenarios {
  with_tool(() => {
    expect pauses_and_marks("autowait 30\n{crossroads_with_wait}")
      == ("  line 5: 9 frames\n", [(200.0, 100.0)])

    too_short = crossroads_with(corner: "wait 2")
    expect pauses_and_marks("autowait 4\n{too_short}size 16\n")
      == ("  line 5: 2 frames\n  line 7, near 100 20: 4 frames\n", [(200.0, 100.0), (100.0, 20.0)])
  })
}

test "her own wait is marked even if only an automatic one is used" with scenarios {
  with_tool(() => {
    expect pauses_and_marks("autowait 30\n{crossroads}wait 5\n")
      == ("  line 6, near 100 32: 9 frames\n", [(100.0, 32.0), (100.0, -100.0)])
  })
}

test "an automatic pause is taken short of a door or a lift" with scenarios {
  with_tool(() => {
    with_door = crossroads_with(approach: "door 100 -20")
    expect pauses_and_marks("autowait 12\n{with_door}")
      == ("  line 6, near 100 72: 9 frames\n", [(100.0, 72.0)])

    ride = "walk 200 140\nwalk 100 140\nlift 100 44\nwalk 100 -100\n"
    expect pauses_and_marks("autowait 20\nstart 0 0\nwalk 200 0\n{ride}")
      == ("  line 5, near 132 140: 1 frame\n", [(132.0, 140.0)])
  })
}

test "her own wait keeps its limit on an automatic one's spot" with scenarios {
  with_tool(() => {
    text = "autowait 30\n" + crossroads_with(approach: "walk 100 32\nwait 8")
    expect run_command("-", input: text).stderr
      .starts_with("Loop: 55 frames (2.20 s), since no permitted pauses work in 50 to 54 frames\n")
  })
}

test "autowait shortens the loop, or changes nothing at all" with scenarios {
  with_tool(() => {
    var shortened = 0, unchanged = 0
    for seed in 0..400 {
      text = scribble(u64(seed))
      printed = run_command("-", input: text)

      // Comments keep the line numbers.
      before = run_command("-", input: text.replace("autowait", "#"))
      if printed == before {
        if printed.stderr.contains("Pauses:") { unchanged += 1 }
        continue
      }

      expect loop_of(printed) < loop_of(before) and checked_show(text) is not none
      shortened += 1
    }

    expect shortened > 30 and unchanged > 10
  })
}
