import ./animation { Animation }
import ./fold
import ./layout { Layout }
import ./route

pub fn fold_route(text: Str) -> (Layout, Animation) {
  laid_out = layout_of(text)
  (laid_out, fold.fold_layout(laid_out))
}

pub fn layout_of(text: Str) -> Layout { layout.lay_out(route.parse(text)) }

pub fn mistake_in(text: Str) -> Text {
  _ = layout_of(text) catch e { return "{e.line else 0}: {e.message}" }
  "no mistake"
}

// The least value from 0 to 1 of a convex function.
pub fn least_of(convex: fn(F64) -> F64) -> F64 {
  var low = 0.0, high = 1.0
  for _ in 0..80 {
    third = (high - low) / 3
    if convex(low + third) < convex(high - third) { high -= third } else { low += third }
  }

  convex(low)
}

// Directions in which five pixels along, or to the side, is a whole number of pixels on each axis.
pub const slants: List<(Int, Int)> = [
  (5, 0),
  (0, 5),
  (-5, 0),
  (0, -5),
  (3, 4),
  (-4, 3),
  (-3, -4),
  (4, -3),
]
