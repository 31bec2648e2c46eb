import random
import ./fold
import ./helpers { fold_route }
import ./samples { crossroads, crossroads_with_wait }

fn report_for(text: Str) -> Text {
  (laid_out, animation) = fold_route(text)
  describe(laid_out, animation)
}

test "a clear road needs no more than two lines" {
  expect report_for("start 0 0\nwait 5\nwalk 96 0") == """
    Loop: 50 frames (2.00 s), as asked
    Journey: 25 frames (1.00 s), with up to 1 copy at once
    """
}

test "times are at the route's own rate" {
  expect report_for("fps 10\nloop 15\nstart 0 0\nwalk 200 0") == """
    Loop: 15 frames (1.50 s), as asked
    Journey: 21 frames (2.10 s), with up to 2 copies at once
    """
}

test "names the lines that would meet, and the pause that parts them" {
  expect report_for(crossroads_with_wait) == """
    Loop: 50 frames (2.00 s), as asked
    Journey: 160 frames (6.40 s), with up to 4 copies at once
    In 50 frames, with no pauses:
      line 6 would meet line 2, near 100 16
    Pauses:
      line 4: 9 frames
    """
}

test "names each two lines that would meet just once, however many copies are on them" {
  expect troubles(fold_route("loop 1\nstart 0 0\nwalk 8 0\nwalk 16 0").0) == [
    "line 3 would meet line 2, near 4 0",
    "line 3 would meet line 3, near 8 0",
    "line 4 would meet line 3, near 12 0",
    "line 4 would meet line 2, near 12 0",
    "line 4 would meet line 4, near 16 0",
  ]
}

test "names a machine that's too slow for the loop" {
  expect report_for("start 0 0\nlift 0 208") == """
    Loop: 52 frames (2.08 s), since no permitted pauses work in 50 to 51 frames
    Journey: 27 frames (1.08 s), with up to 1 copy at once
    In 50 frames, with no pauses:
      line 2 needs 52 frames for each copy
    """
}

expect verdict(50, 51) == "since no permitted pauses work in 50 frames"
expect verdict(1000, 1200) == "since no permitted pauses work in 1,000 to 1,199 frames"

test "gives the beats in place of saying that the loop is as asked" {
  expect report_for("loop 10\nbeat 4\nstart 0 0\nwalk 80 0") == """
    Loop: 12 frames (0.48 s), 3 beats of 4 frames
    Journey: 21 frames (0.84 s), with up to 2 copies at once
    """
  expect report_for("beat 1000\nstart 0 0\ndoor 200 0") == """
    Loop: 1,000 frames (40.00 s), 1 beat of 1,000 frames
    Journey: 51 frames (2.04 s), with up to 1 copy at once
    """
}

test "with a beat, the troubles are still those of the loop that she asked for" {
  expect report_for("beat 12\n{crossroads}") == """
    Loop: 60 frames (2.40 s), 5 beats of 12 frames
    Journey: 151 frames (6.04 s), with up to 3 copies at once
    In 50 frames, with no pauses:
      line 6 would meet line 3, near 100 16
    """
  expect report_for("start 0 0\nwalk 100 0\nlift 100 200\nwalk 200 200\nbeat 25") == """
    Loop: 75 frames (3.00 s), 3 beats of 25 frames
    Journey: 76 frames (3.04 s), with up to 2 copies at once
    In 50 frames, with no pauses:
      line 3 needs 64 frames for each copy
    """
}

test "gives the beats even if the loop didn't need rounding" {
  expect report_for("beat 1\n{crossroads}") == """
    Loop: 55 frames (2.20 s), 55 beats of 1 frame
    Journey: 151 frames (6.04 s), with up to 3 copies at once
    In 50 frames, with no pauses:
      line 6 would meet line 3, near 100 16
    """
  expect report_for("beat 10\nautowait 30\n{crossroads}") == """
    Loop: 50 frames (2.00 s), 5 beats of 10 frames
    Journey: 160 frames (6.40 s), with up to 4 copies at once
    In 50 frames, with no pauses:
      line 7 would meet line 4, near 100 16
    Pauses:
      line 7, near 100 32: 9 frames
    """
}

test "ends by saying that trimming was stopped, which is never so of her own waits alone" {
  (road, ending) = each(
    (crossroads, "Pauses:\n  line 6, near 100 32: 9 frames\nSome pauses may be needless"),
    (crossroads_with_wait, "Pauses:\n  line 5: 9 frames"),
  )

  laid_out = fold_route("autowait 30\n{road}").0
  animation = fold.fold(laid_out.track, 50, laid_out.automatic_waits, trim_work: 0)
  expect describe(laid_out, animation).ends_with(ending)
}

// A straight road of equal steps.
fn steps_of(pixels: Int, count: Size) -> Text {
  "start 0 0\n" + List.filled_by(count, step => "walk {(step + 1) * pixels} 0\n").join("")
}

test "warns that short steps have changed the speed" {
  expect report_for(steps_of(1, count: 600)) == """
    Loop: 50 frames (2.00 s), as asked
    Journey: 601 frames (24.04 s), with up to 13 copies at once
    Speed: short steps take 600 frames in place of 150
    """
}

// Returns the report's third line if it's about the speed, which no other line may be.
fn speed_warning(text: Str) -> Text? {
  report = report_for(text)
  at = try report.lines().find_where(line => line.starts_with("Speed: "))
  expect at == 2
  report.lines()[at].trim_prefix("Speed: short steps take ")
}

test "only warns of a change of more than a fifth, and of at least a second" {
  expect speed_warning(steps_of(5, count: 120)) is none
  expect speed_warning("speed 99\n{steps_of(5, count: 120)}") == "120 frames in place of 152"
  expect speed_warning(steps_of(10, count: 60)) is none
  expect speed_warning("{steps_of(10, count: 60)}walk 601 0") == "181 frames in place of 150"
  expect speed_warning(steps_of(1, count: 32)) is none
  expect speed_warning(steps_of(1, count: 33)) == "33 frames in place of 8"
  expect speed_warning(steps_of(1, count: 4002)) == "4,002 frames in place of 1,001"
  expect speed_warning("fps 1\n{steps_of(1, count: 1)}") == "1 frame in place of 0"
}

test "a crossroads in steps of five pixels is just a fifth too quick, so there's no warning" {
  var text = "loop 40\nstart 0 0\n", x = 0, y = 0
  for (across, down, count) in [(5, 0, 40), (0, 5, 20), (-5, 0, 20), (0, -5, 40)] {
    for _ in 0..count {
      (x, y) = (x + across, y + down)
      text += "walk {x} {y}\n"
    }
  }

  expect report_for(text)
    .contains("Journey: 121 frames (4.84 s), with up to 3 copies at once\nIn 40 frames, with no")
}

test "a bend's time is that of its arc" {
  expect speed_warning("fps 1\nstart -1 0\nwalk 0 0\nbend 0 200") == "4 frames in place of 3"
}

test "warns just if the steps are far from their own paces" {
  var warned = 0, quiet = 0
  for seed in 0..500 {
    var rng = random.new(u64(seed))
    (fps, speed) = (1 + rng.below(12), 1 + rng.below(150))
    var text = "size 1\nloop 1\nfps {fps}\nspeed {speed}\nstart 0 0\n", x = 0
    var time = 0  // In fourteenths of the time to walk a pixel, so that it's exact.
    for _ in 0..1 + rng.below(30) {
      (way, slowness) = [("walk", 14), ("door", 14), ("lift", 7), ("turnstile", 20)][rng.below(4)]
      pixels = 3 + rng.below(12)
      x += pixels
      time += pixels * slowness
      text += "{way} {x} 0\n"
    }

    taken = fold_route(text).0.track.points.size - 1
    unrounded = (time * fps + 7 * speed) / (14 * speed)
    change = (taken - unrounded).abs()
    if F64(change) > F64(unrounded) / 5 and change >= fps {
      expect speed_warning(text) == "{frames(taken)} in place of {unrounded}"
      warned += 1
    } else {
      expect speed_warning(text) is none
      quiet += 1
    }
  }

  expect warned > 100 and quiet > 100
}

test "pauses don't count toward a change of speed" {
  text =
    "autowait 30\n{crossroads}\n" + List.filled_by(100, step => "walk 100 {-101 - step}\n").join("")
  expect fold_route(text).1.pauses.sum() == 9
  expect speed_warning(text) == "250 frames in place of 175"
}
