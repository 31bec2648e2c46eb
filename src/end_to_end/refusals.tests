// Routes that the command refuses, and near misses that it draws.
import server/scenarios { read_file, run_command, write_file }
import ./tool { checked_show, refusal, saved_timing, with_tool }

// The route is refused as a loop and as a still, and --out is neither created nor changed.
fn check_refused(text: Str, message: Str) {
  write_file("old.svg", "old")
  for options in ["", "-o new.svg", "-o old.svg", "--frame 0", "--frame 0 -o old.svg"] {
    expect run_command("- {options}", input: text) == refusal(1, message)
  }

  expect read_file("new.svg") is none and read_file("old.svg") == "old"
}

test "a route through a door's post is refused, however fast it goes" with scenarios {
  across = "start 0 0\ndoor 200 0\nwalk 200 100\nwalk 100 100\nwalk 100 -100\n"
  message = "another part of the route runs through this door's post"
  with_tool(() => {
    check_refused(across, "line 2: {message}")
    check_refused("fps 1\nspeed 200\n{across}", "line 4: {message}")
    check_refused("size 50\nstart 0 0\ndoor 74 0\nwalk 74 200\n", "line 3: {message}")
    check_refused("size 50\nstart 0 -200\nwalk 0 0\ndoor 74 0\n", "line 4: {message}")
  })
}

test "a route that just touches a post, or uses the doorway again, is drawn" with scenarios {
  touching = "size 50\nstart 0 0\ndoor 76 0\nwalk 76 200\n"
  twice = "start 0 0\ndoor 200 0\nwalk 200 100\nwalk 40 100\nwalk 40 0\nwalk 160 0\nwalk 160 -100\n"
  with_tool(() => {
    expect saved_timing(touching).2 == 70 and checked_show(touching) is not none
    expect saved_timing(twice).2 == 196 and checked_show(twice) is not none
  })
}

test "a route that clips a lift's car is refused, however fast it goes" with scenarios {
  ride = "walk 0 0\nlift 0 100"
  message = "another part of the route runs through this lift"
  with_tool(() => {
    check_refused("start -100 0\n{ride}\nwalk 143 100\nwalk -27 -70\n", "line 3: {message}")
    check_refused("fps 1\nstart -100 0\n{ride}\nwalk 147 100\nwalk -23 -70\n", "line 4: {message}")

    // This steps on over one corner, and just misses another.
    clear = "start -70 -70\n{ride}\nwalk 148 100\nwalk -22 -70\n"
    expect saved_timing(clear) == (50, 2.0, 136) and checked_show(clear) is not none
  })
}

test "a route through an open shaft or a rotor is refused, and so is a short turnstile"
    with scenarios {
  through = "line 2: another part of the route runs through this"
  with_tool(() => {
    check_refused("start 0 0\nlift 0 200\nwalk 60 60\n", "{through} lift")
    check_refused("start 0 0\nturnstile 100 0\nwalk 100 -50\nwalk 0 -50\n", "{through} turnstile")
    check_refused(
      "size 30\nstart 0 0\nturnstile 89 0\n",
      "line 3: a turnstile needs 90 pixels of road",
    )
  })
}

test "a journey that's too long is refused at the first step that takes it over" with scenarios {
  message = "the journey would be longer than 1,000,000 frames"
  with_tool(() => {
    crawl = "fps 100000\nspeed 1\n"
    check_refused("{crawl}start 0 0\nwalk 5 0\nwalk 10 0\nwalk 11 0\n", "line 5: {message}")
    check_refused("{crawl}start -100000 0\nwalk 100000 0\n", "line 4: {message}")
  })
}

test "a bad autowait is refused" with scenarios {
  with_tool(
    () => check_refused(
      "start 0 0\nautowait -1\nwalk 200 0\n",
      "line 2: autowait takes one whole number, from 0 to 100000",
    )
  )
}
