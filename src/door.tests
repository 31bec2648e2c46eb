import ./helpers { fold_route }

fn openings(text: Str) -> Text {
  (laid_out, animation) = fold_route(text)
  door = laid_out.doors[0]
  List.filled_by(animation.loop_frames, frame => "{door.opening_in(animation, frame)}").join("")
}

test "a door slides open just before a copy comes, and shuts behind it" {
  expect openings("size 10\nloop 30\nstart 0 0\ndoor 80 0") == "000012345555543210000000000000"
}

test "a door that's closing as the loop ends carries on as it starts" {
  expect openings("size 10\nloop 20\nstart 0 0\ndoor 144 0") == "54321000000012345555"
}

test "a door opens again when the route comes back past it" {
  text = "size 10\nloop 50\nstart 0 0\ndoor 80 0\nwalk 48 40\nwalk 48 -40"
  expect openings(text) == "00001234555554321000000000000000000001234555554321"
}

test "a door opens for the longest hop that there can be" {
  steps = "start -100000 -100000\ndoor 100000 100000"
  expect openings("fps 1\nspeed 100000\nloop 6\nsize {each(1, 100)}\n{steps}") == "011000"
}
