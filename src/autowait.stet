// Finds where a route's automatic waits go: just short of each place where it comes back to itself.
import ./door { Door }
import ./geometry { Circle }
import ./stretch { Stretch }
import ./track { Track, Wait }

// Whether the journey comes within 1.25 travelers of a place, goes at least 2 away, and comes back.
// The place is near itself, so one of those two visits can always be its own.
fn is_revisited(track: Track, road: Stretch, place: Size) -> Bool {
  near = Circle { center: track.points[place], quarters: 5 * track.diameter }
  far = Circle { center: track.points[place], quarters: 8 * track.diameter }
  came = road.first_on(track.points, :inside, near, 0) else panic("a place is near itself")
  left = road.first_on(track.points, :outside, far, came) else return false
  road.first_on(track.points, :inside, near, left) is not none
}

// Returns whether each place is on a crossing.
fn mark_crossings(track: Track) -> List<Bool> {
  road = Stretch.new(track.points)
  List.filled_by(track.points.size, place => is_revisited(track, road, place))
}

fn is_in_reach(track: Track, doors: [Door], place: Size) -> Bool {
  track.holds.any(hold => hold.first <= place <= hold.last)
    or doors.any(door => track.points[place].is_within(door.reach, door.center))
}

// Returns the waits to add to the track's own. `limits` has the limit that covers each place's
// step.
pub fn find_waits(track: Track, doors: [Door], limits: [Size]) -> List<Wait> {
  require limits.size == track.points.size

  if limits.all(limit => limit == 0) { return [] }
  var waits = List<Wait>()
  var last_free: Size? = none  // Only if no crossing has led back to it yet.
  for place, is_crossing in mark_crossings(track) {
    if is_crossing {
      free = last_free.take() else continue
      if not track.waits.any(own => own.place == free) {
        waits.push(Wait { place: free, longest: limits[free] })
      }
    } else if place > 0 and limits[place] > 0 and not is_in_reach(track, doors, place) {
      last_free = place  // It's never the start, which belongs to no step.
    }
  }

  waits
}
