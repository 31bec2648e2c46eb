import vectors { vec2 }
import ./helpers { fold_route, mistake_in }

test "each copy turns the rotor forward by a third" {
  (laid_out, animation) = fold_route("start 0 0\nturnstile 100 0")
  turns = List.filled_by(50, frame => laid_out.turnstiles[0].turn_in(animation, frame))
  expect turns[0] == 0.0 and turns[49] == 0.0
  last = turns.find_last_where(turn => turn > 0) else panic("it never turned")
  expect every frame in 0..last { turns[frame] <= turns[frame + 1] }
  expect (turns[last].to_degrees() - 120).abs() < 0.001
}

test "no arm ever cuts through a copy, even in the shortest loop" {
  settings = "size 20\nloop {each(1, 50)}\nspeed {each(30, 100, 5000)}"
  (laid_out, animation) =
    fold_route("{settings}\nstart -90 0\nwalk -30 0\nturnstile 30 0\nwalk 90 0")
  hub = vec2(0.0, -140.0)
  for frame in 0..animation.loop_frames {
    turn = laid_out.turnstiles[0].turn_in(animation, frame)
    for laps in 0..animation.most_copies() {
      point = animation.point_in(frame, laps) else continue
      for arm in 0..3 {
        angle = turn + F64(arm) * 2 * pi / 3
        for length in 0..=220 by 10 {
          on_arm = hub + vec2(angle.sin(), angle.cos()) * F64(length)
          expect (on_arm - point.vector()).length() >= 100
        }
      }
    }
  }
}

test "the loop is lengthened only while a copy could touch an arm" {
  // That's within 34.5 pixels of the middle, which takes in 25 places that are 2.8 pixels apart.
  expect fold_route("loop 1\nstart 0 0\nturnstile 140 0").1.loop_frames == 25
}

test "refuses a turnstile with too little road, or with the route through its rotor" {
  expect mistake_in("start 0 0\nturnstile 71 0") == "2: a turnstile needs 72 pixels of road"
  expect mistake_in("start 0 0\nturnstile 72 0\nwalk 72 40\nwalk 0 40") == "no mistake"
  expect mistake_in("start 0 0\nturnstile 72 0\nwalk 72 -40\nwalk 0 -40")
    == "2: another part of the route runs through this turnstile"
}

test "refuses a route that turns back through a turnstile, however small" {
  size = each(1, 2, 24)
  expect mistake_in("start 0 0\nturnstile {3 * size} 0\nwalk 0 0\nsize {size}\nspeed 5")
    == "2: another part of the route runs through this turnstile"
}
