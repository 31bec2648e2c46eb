// Generated routes, each of which has to be drawn by the rules or refused.
import server/scenarios
import ../fold
import ../helpers { layout_of }
import ../layout
import ../picture
import ../reel { Reel }
import ../report
import ../route
import ../samples { huddle, random_route }
import ./tool { checked_show, with_tool }

test "any route that's accepted is drawn by all the rules" (seed: u64) with scenarios {
  with_tool(() => _ = checked_show(random_route(seed)))
}

// The test above would pass if every route were refused, or if none had a machine.
test "many random routes are accepted, with each kind of machine" with scenarios {
  with_tool(() => {
    var accepted = 0, with_sprite = Map<Text, Int>()
    for seed in 0..300 {
      show = checked_show(random_route(u64(seed))) else continue
      accepted += 1
      for class in Set.of(show.film.sprites.map(sprite => sprite.class)) {
        with_sprite.increment(class)
      }
    }

    expect accepted > 100
    expect ["door", "car", "turnstile", "wait"].all(class => (with_sprite.get(class) else 0) > 30)
  })
}

test "a route that crowds round a machine is only drawn if it stays out of it" with scenarios {
  way = each("door", "lift", "turnstile")
  with_tool(() => {
    var accepted = 0
    for seed in 0..300 {
      if checked_show(huddle(way, u64(seed))) is not none { accepted += 1 }
    }

    expect accepted > 60
  })
}

type Offset = Int where -150 <= it <= 150
type Pause = Int where 1 <= it <= 40
type Move = go(route.Way, Offset, Offset) | wait(Pause) | autowait(Pause)
type Moves = List<Move> where it.size <= 6

table Extreme | setting: Str {
  usual       | ""
  tiny        | "size 1"
  huge        | "size 100000"
  fast        | "speed 100000"
  jerky       | "fps 1"
  short       | "loop 1"
}

fn check_still(laid_out: layout.Layout) {
  animation = fold.fold_layout(laid_out)
  svg = picture.draw(laid_out, animation, Reel.still(3))
  expect svg.ends_with("</svg>\n") and not svg.contains("NaN") and not svg.contains("inf")
  expect report.describe(laid_out, animation).starts_with("Loop: ")
}

test "any route is drawn, or is refused with a message" (extreme: Extreme, moves: Moves) {
  var text = "{extreme.setting}\nstart 0 0\nwalk 0 9\n"
  for move in moves {
    text += match move {
      :go(way, x, y) => "{way.name} {x} {y}\n"
      :wait(frames) => "wait {frames}\n"
      :autowait(frames) => "autowait {frames}\n"
    }
  }

  laid_out = layout_of(text) catch e {
    expect e.line is not none
    return
  }

  check_still(laid_out)
}

test "a bend that swings out for most of an hour is drawn in good time" {
  text = "{each("size 100000", "loop 1")}\nstart 0 0\nwalk 1 150\nbend 0 -150"
  laid_out = layout_of(text)
  expect laid_out.track.points.size > 70_000
  check_still(laid_out)
}
