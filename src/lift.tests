import ./helpers { fold_route }

// Places 5 to 10 are the ride, and places 2 to 13 are close enough to touch the car.
const shaft = "size 10\nstart 0 0\nwalk 20 0\nlift 20 40\nwalk 40 40"

test "the car waits, carries the copy, lets it off and goes back the way it came" {
  (laid_out, animation) = fold_route("loop 20\n{shaft}")
  expect List.filled_by(20, frame => laid_out.lifts[0].car_in(animation, frame))
    == [5, 5, 5, 5, 5, 5, 6, 7, 8, 9, 10, 10, 10, 10, 9, 8, 7, 6, 5, 5]
}

test "the loop is lengthened until the car can get back in time" {
  expect fold_route("loop 4\n{shaft}").1.loop_frames == 12 + 4
}

test "a loop that's just long enough for the ride and the trip back is kept" {
  expect fold_route("loop 50\nstart 0 0\nlift 0 200").1.loop_frames == 25 + 25
}

test "every copy finds the car there, and the car never jumps, however the pauses fall" {
  // A wait in the car is the only way to settle the crossing that follows.
  steps = "start 0 0\nwalk 100 0\nwait 30\nlift 100 60\nwait 4\nwalk 50 60\nwalk 50 -50"
  (laid_out, animation) = fold_route("size 16\nloop {each(25..60)}\n{steps}")
  lift = laid_out.lifts[0]
  for age, place in animation.journey {
    frame = age + 3 * animation.loop_frames
    car = lift.car_in(animation, frame)
    expect (lift.car_in(animation, frame + 1) - car).abs() <= 1
    if lift.hold.first <= place <= lift.hold.last {
      expect car == place.clamp(lift.boarding, lift.landing)
    }
  }
}
