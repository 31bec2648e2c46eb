import ./animation { Animation }
import ./fold
import ./layout { Layout }
import ./route

pub fn fold_route(text: Str) -> (Layout, Animation) {
  laid_out = layout.lay_out(route.parse(text))
  (laid_out, fold.fold_layout(laid_out))
}
