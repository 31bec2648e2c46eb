import ./fold
import ./helpers { fold_route }

fn report_for(text: Str) -> Text {
  (laid_out, animation) = fold_route(text)
  describe(laid_out, animation)
}

test "a clear road needs no more than two lines" {
  expect report_for("start 0 0\nwait 5\nwalk 96 0") == """
    Loop: 50 frames (2.00 s), as asked
    Journey: 25 frames (1.00 s), with up to 1 copy at once
    """
}

test "times are at the route's own rate" {
  expect report_for("fps 10\nloop 15\nstart 0 0\nwalk 200 0") == """
    Loop: 15 frames (1.50 s), as asked
    Journey: 21 frames (2.10 s), with up to 2 copies at once
    """
}

test "names the lines that would meet, and the pause that parts them" {
  expect report_for("start 0 0\nwalk 200 0\nwalk 200 100\nwait 9\nwalk 100 100\nwalk 100 -100")
    == """
      Loop: 50 frames (2.00 s), as asked
      Journey: 160 frames (6.40 s), with up to 4 copies at once
      In 50 frames, with no pauses:
        line 6 would meet line 2, near 100 16
      Pauses:
        line 4: 9 frames
      """
}

test "names each two lines that would meet just once, however many copies are on them" {
  expect troubles(fold_route("loop 1\nstart 0 0\nwalk 8 0\nwalk 16 0").0) == [
    "line 3 would meet line 2, near 4 0",
    "line 3 would meet line 3, near 8 0",
    "line 4 would meet line 3, near 12 0",
    "line 4 would meet line 2, near 12 0",
    "line 4 would meet line 4, near 16 0",
  ]
}

test "names a machine that's too slow for the loop" {
  expect report_for("start 0 0\nlift 0 208") == """
    Loop: 52 frames (2.08 s), since no permitted pauses work in 50 to 51 frames
    Journey: 27 frames (1.08 s), with up to 1 copy at once
    In 50 frames, with no pauses:
      line 2 needs 52 frames for each copy
    """
}

expect verdict(50, 51) == "since no permitted pauses work in 50 frames"
expect verdict(1000, 1200) == "since no permitted pauses work in 1,000 to 1,199 frames"

test "gives the beats in place of saying that the loop is as asked" {
  expect report_for("loop 10\nbeat 4\nstart 0 0\nwalk 80 0") == """
    Loop: 12 frames (0.48 s), 3 beats of 4 frames
    Journey: 21 frames (0.84 s), with up to 2 copies at once
    """
  expect report_for("beat 1000\nstart 0 0\ndoor 200 0") == """
    Loop: 1,000 frames (40.00 s), 1 beat of 1,000 frames
    Journey: 51 frames (2.04 s), with up to 1 copy at once
    """
}

const crossroads = "start 0 0\nwalk 200 0\nwalk 200 100\nwalk 100 100\nwalk 100 -100"

test "with a beat, the troubles are still those of the loop that she asked for" {
  expect report_for("beat 12\n{crossroads}") == """
    Loop: 60 frames (2.40 s), 5 beats of 12 frames
    Journey: 151 frames (6.04 s), with up to 3 copies at once
    In 50 frames, with no pauses:
      line 6 would meet line 3, near 100 16
    """
  expect report_for("start 0 0\nwalk 100 0\nlift 100 200\nwalk 200 200\nbeat 25") == """
    Loop: 75 frames (3.00 s), 3 beats of 25 frames
    Journey: 76 frames (3.04 s), with up to 2 copies at once
    In 50 frames, with no pauses:
      line 3 needs 64 frames for each copy
    """
}

test "gives the beats even if the loop didn't need rounding" {
  expect report_for("beat 1\n{crossroads}") == """
    Loop: 55 frames (2.20 s), 55 beats of 1 frame
    Journey: 151 frames (6.04 s), with up to 3 copies at once
    In 50 frames, with no pauses:
      line 6 would meet line 3, near 100 16
    """
  expect report_for("beat 10\nautowait 30\n{crossroads}") == """
    Loop: 50 frames (2.00 s), 5 beats of 10 frames
    Journey: 160 frames (6.40 s), with up to 4 copies at once
    In 50 frames, with no pauses:
      line 7 would meet line 4, near 100 16
    Pauses:
      line 7, near 100 32: 9 frames
    """
}

test "ends by saying that trimming was stopped, which is never so of her own waits alone" {
  (wait, ending) = each(
    ("", "Pauses:\n  line 6, near 100 32: 9 frames\nSome pauses may be needless"),
    ("wait 9\n", "Pauses:\n  line 5: 9 frames"),
  )

  laid_out = fold_route("autowait 30\n{crossroads.replace("walk 100 100", "{wait}walk 100 100")}").0
  animation = fold.fold(laid_out.track, 50, laid_out.automatic_waits, trim_work: 0)
  expect describe(laid_out, animation).ends_with(ending)
}

// A straight road of equal steps.
fn steps_of(pixels: Int, count: Size) -> Text {
  "start 0 0\n" + List.filled_by(count, step => "walk {(step + 1) * pixels} 0\n").join("")
}

test "warns that short steps have changed the speed" {
  expect report_for(steps_of(1, count: 600)) == """
    Loop: 50 frames (2.00 s), as asked
    Journey: 601 frames (24.04 s), with up to 13 copies at once
    Speed: short steps take 600 frames in place of 150
    """
}
