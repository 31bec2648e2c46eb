import ./animation { Animation }
import ./fold
import ./layout { Layout }
import ./route

pub fn fold_route(text: Str) -> (Layout, Animation) {
  laid_out = layout.lay_out(route.parse(text))
  animation = fold.fold(laid_out.track, laid_out.settings.loop_frames)
  (laid_out, animation)
}
