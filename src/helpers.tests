import random
import ./animation { Animation }
import ./fold
import ./layout { Layout }
import ./route

pub fn fold_route(text: Str) -> (Layout, Animation) {
  laid_out = layout.lay_out(route.parse(text))
  (laid_out, fold.fold_layout(laid_out))
}

// A route that often crosses itself, with waits of both kinds and a few machines.
pub fn scribble(seed: u64) -> Text {
  var rng = random.new(seed)
  var text = "size {5 + rng.below(12)}\nspeed {[100, 150, 400][rng.below(3)]}\n"
  text += "loop {8 + rng.below(25)}\nautowait {rng.below(20)}\nstart 0 0\n"
  for _ in 0..4 + rng.below(6) {
    if rng.below(4) == 0 { text += "autowait {rng.below(3) * rng.below(12)}\n" }
    if rng.below(4) == 0 { text += "wait {1 + rng.below(15)}\n" }
    way: Str = if rng.below(8) == 0 { ["door", "lift", "turnstile"][rng.below(3)] } else { "walk" }
    text += "{way} {rng.below(240) - 120} {rng.below(240) - 120}\n"
  }

  text
}
