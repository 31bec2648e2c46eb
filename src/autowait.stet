// Finds where a route's automatic waits go: just short of each place where it comes back to itself.
import ./geometry { Circle, Length }
import ./track { Track }
import ./trail { Trail }

// Whether the journey comes within 1.25 travelers of a place, goes at least 2 away, and comes back.
// The place is near itself, so one of those two visits can always be its own.
fn is_revisited(trail: Trail, diameter: Length, place: Size) -> Bool {
  near = Circle { center: trail.points[place], quarters: 5 * diameter }
  far = Circle { center: trail.points[place], quarters: 8 * diameter }
  came = trail.first_on(:inside, near, 0) else panic("a place is near itself")
  left = trail.first_on(:outside, far, came) else return false
  trail.first_on(:inside, near, left) is not none
}

// Returns whether each place is on a crossing.
fn mark_crossings(track: Track) -> List<Bool> {
  trail = Trail.new(track.points)
  var marks = List<Bool>()
  for place, point in track.points {
    // At a crawl, thousands of places in a row are one point, and have one answer.
    is_repeat = place > 0 and point == track.points[place - 1]
    marks.push(
      if is_repeat { marks[place - 1] } else { is_revisited(trail, track.diameter, place) }
    )
  }

  marks
}
