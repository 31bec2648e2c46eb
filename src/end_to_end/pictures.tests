// The loops and stills that the command draws.
import server/scenarios { run_command, write_file }
import ../player
import ../samples { crossroads, crossroads_with_wait }
import ./tool { saved_timing, with_tool }

const curl: [u8] = embed "../../examples/curl.route"
const curl_picture: [u8] = embed "../../test/golden/curl.svg"
const slanting_picture: [u8] = embed "../../test/golden/slanting_machines.svg"

test "the README's example gives just this picture and report" with scenarios {
  with_tool(() => {
    write_file("a.route", curl)
    printed = run_command("a.route")
    expect printed.exit_code == 0 and printed.stdout == curl_picture.utf8()
    expect printed.stderr == """
      Loop: 50 frames (2.00 s), as asked
      Journey: 219 frames (8.76 s), with up to 5 copies at once
      In 50 frames, with no pauses:
        line 7 would meet line 3, near 140 16
      Pauses:
        line 6: 8 frames

      """
  })
}

test "a still of slanting machines gives just this picture and report" with scenarios {
  text = "size 35\nfps 12\nloop 10\nstart 0 0\ndoor 120 50\nwalk 160 60\nlift 190 150\n"
    + "walk 270 160\nturnstile 380 90\nwalk 420 90\n"
  with_tool(() => {
    printed = run_command("- --frame 8", input: text)
    expect printed.exit_code == 0 and printed.stdout == slanting_picture.utf8()
    expect printed.stderr == """
      Loop: 22 frames (1.83 s), since no permitted pauses work in 10 to 21 frames
      Journey: 65 frames (5.42 s), with up to 3 copies at once
      In 10 frames, with no pauses:
        line 7 needs 22 frames for each copy
        line 9 needs 17 frames for each copy

      """
  })
}

test "every animated part begins a quarter of a frame early" with scenarios {
  with_tool(() => {
    svg = run_command("-", input: "loop 10\nbeat 4\nstart 0 0\nwalk 80 0\n").stdout
    expect svg.count("<animate") == 5
    expect svg.count(" dur='0.48s' begin='-0.01s' repeatCount='indefinite' ") == 5
  })
}

test "the saved picture has the loop that was found, with no jump at the seam" with scenarios {
  with_tool(() => {
    expect saved_timing(crossroads_with_wait) == (50, 2.0, 160)
    expect saved_timing(crossroads) == (55, 2.2, 151)
  })
}

test "the saved picture follows the route's settings" with scenarios {
  with_tool(() => {
    expect saved_timing("fps 10\nloop 30\n{crossroads}") == (30, 3.0, 61)
    expect saved_timing("fps 50\nspeed 200\n{crossroads}") == (55, 1.1, 151)
    expect saved_timing("size 4\n{crossroads}") == (51, 2.04, 151)
  })
}

test "a still is the same a loop later, and not a frame later" with scenarios {
  with_tool(() => {
    still = run_command("in --frame 7").stdout
    expect still.starts_with("<svg ") and not still.contains("<animate")
    expect run_command("in --frame 57").stdout == still
    expect run_command("in --frame 8").stdout != still
  })
}

test "a still is that frame of the loop, even if the loop was lengthened" with scenarios {
  with_tool(() => {
    text = "{crossroads}door 200 -100\nturnstile 300 -100\nlift 360 -100"
    looping = player.play(run_command("-", input: text).stdout)
    expect looping.frames == 55
    for frame in [0, 7, 30, 54, 55, 100_000_000_003] {
      still = player.play(run_command("- --frame {frame}", input: text).stdout)
      expect still.sprites.map(sprite => sprite.frames[0])
        == looping.sprites.map(sprite => sprite.frames[frame % 55])
    }
  })
}
