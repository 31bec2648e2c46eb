// Routes that tests share, each as the text of its file.
import random
import ./route

// The last step crosses the first at right angles, at 100 0, just two loops after it. With no wait,
// the loop has to be 55 frames.
pub const crossroads = crossroads_with()

// A pause of 9 frames keeps the loop at 50.
pub const crossroads_with_wait = crossroads_with(corner: "wait 9")

// The same road, with other lines in place of its start, or with more lines at its far corner,
// 200 100, or at 100 100, where its approach to the crossing begins.
pub fn crossroads_with(start: Str = "start 0 0", corner: Str = "", approach: Str = "") -> Text {
  lines = [start, "walk 200 0", "walk 200 100", corner, "walk 100 100", approach, "walk 100 -100"]
  lines.filter(line => not line.is_empty()).join("\n") + "\n"
}

// A route that often crosses itself, with waits of both kinds and a few machines.
pub fn scribble(seed: u64) -> Text {
  var rng = random.new(seed)
  var text = "size {5 + rng.below(12)}\nspeed {[100, 150, 400][rng.below(3)]}\n"
  text += "loop {8 + rng.below(25)}\nautowait {rng.below(20)}\nstart 0 0\n"
  for _ in 0..4 + rng.below(6) {
    if rng.below(4) == 0 { text += "autowait {rng.below(3) * rng.below(12)}\n" }
    if rng.below(4) == 0 { text += "wait {1 + rng.below(15)}\n" }
    way: Str = if rng.below(8) == 0 { ["door", "lift", "turnstile"][rng.below(3)] } else { "walk" }
    text += "{way} {rng.below(240) - 120} {rng.below(240) - 120}\n"
  }

  text
}

// A route of a few steps, with any settings that keep its picture small. The lengths follow the
// speed, so the traveler may crawl by less than the rounding, or hop by far more than its size.
pub fn random_route(seed: u64) -> Text {
  var rng = random.new(seed)
  fps = [1, 12, 25, 25, 60][rng.below(5)]
  span = [5, 30, 200, 200, 3000][rng.below(5)]
  size = 1 + rng.below(span / 4)
  speed = max(span * fps / [1, 4, 15, 30, 60][rng.below(5)], 1)
  var text = "fps {fps}\nsize {size}\nspeed {speed}\nloop {1 + rng.below(40)}\nstart 0 0\n"
  var x = 0, y = 0
  for _ in 0..1 + rng.below(6) {
    if rng.below(2) == 0 { text += "wait {1 + rng.below(30)}\n" }
    x += rng.below(2 * span + 1) - span
    y += rng.below(2 * span + 1) - span
    text += "{route.Way.all[rng.below(route.Way.all.size)].name} {x} {y}\n"
  }

  text
}

// A machine with a few steps before and after it, which all stay close by.
pub fn huddle(way: Str, seed: u64) -> Text {
  var rng = random.new(seed)
  var text = "size 20\nloop 1\nspeed {[200, 800, 5000][rng.below(3)]}\n"
  for word in ["start", "walk", way, "walk", "walk"] {
    if word == "walk" and rng.below(3) == 0 { continue }
    text += "{word} {rng.below(140)} {rng.below(140)}\n"
  }

  text
}
