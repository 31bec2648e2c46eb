// Checks the rules in NOTES.md on a picture as it's drawn. All that it knows is the route's steps
// and what the player shows, so it doesn't share the layout's or the drawing's mistakes.
import vectors { Vec2 }
import ./player { Film, Shape }
import ./route { Route }

// Allows for floating point alone.
const epsilon = 0.000001

// A route, and the picture that was made of it.
pub type Show { route: Route, pub readonly film: Film }

pub fn watch(route_text: Str, svg: Str) -> Show {
  Show { route: route.parse(route_text), film: player.play(svg) }
}

fn Show.diameter(self) -> F64 { F64(@route.settings.diameter) / 10 }

// A copy is its disc, and whatever else is drawn with it.
data Figure { center: Vec2<F64>, radius: F64 }

fn figure_of(shapes: [Shape]) -> Figure? {
  disc = try shapes.first()
  radius = shapes.map(shape => shape.extent_from(disc.center())).max_by(extent => extent)
  Figure { center: disc.center(), radius: try radius }
}

fn Show.copies_in(self, frame: Size) -> List<Figure> {
  @film.sprites.filter_map(sprite => {
    if sprite.class == "traveler" { figure_of(sprite.frames[frame]) } else { none }
  })
}

// Every copy is drawn at the route's size, and so no two overlap.
pub fn Show.check_copies(self) {
  for frame in 0..@film.frames {
    copies = @copies_in(frame)
    for index, one in copies {
      expect (2 * one.radius - @diameter()).abs() < epsilon
      for other in copies[..index] {
        expect (one.center - other.center).length() > one.radius + other.radius - epsilon
      }
    }
  }
}
