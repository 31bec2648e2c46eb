// Finds where a route's automatic waits go: just short of each place where it comes back to itself.
import ./door { Door }
import ./geometry { Circle, squared_distance }
import ./stretch { Stretch }
import ./track { Track, Wait }

// Another place is less than 1.25 travelers from this one, and one between them is at least 2.
spec fn is_on_crossing(track: Track, place: Int) -> Bool {
  0 <= place < track.points.size and any other in 0..track.points.size {
    16 * squared_distance(track.points[other], track.points[place])
        < 25 * track.diameter * track.diameter
      and any between in min(place, other) + 1..max(place, other) {
        squared_distance(track.points[between], track.points[place])
          >= 4 * track.diameter * track.diameter
      }
  }
}

spec fn is_free(track: Track, doors: [Door], limits: [Size], place: Int) -> Bool {
  0 < place < min(track.points.size, limits.size)
    and limits[place] > 0
    and not is_on_crossing(track, place)
    and (every hold in track.holds { place < hold.first or place > hold.last })
    and every door in doors {
      squared_distance(track.points[place], door.center) >= door.reach * door.reach
    }
}

spec fn is_last_free(track: Track, doors: [Door], limits: [Size], place: Int, end: Int) -> Bool {
  place < end
    and is_free(track, doors, limits, place)
    and every later in place + 1..end { not is_free(track, doors, limits, later) }
}

// It's the last free place before a crossing that comes before `end`, and has no wait of her own.
spec fn is_due(track: Track, doors: [Door], limits: [Size], place: Int, end: Int) -> Bool {
  (every own in track.waits { own.place != place }) and any crossing in 0..end {
    is_on_crossing(track, crossing) and is_last_free(track, doors, limits, place, crossing)
  }
}

// Each place that's due a wait has one, with its own step's limit, and there are no others.
pub spec fn are_due(track: Track, doors: [Door], limits: [Size], waits: [Wait], end: Int) -> Bool {
  every wait: Wait {
    waits.has(wait)
      == (is_due(track, doors, limits, wait.place, end) and limits.get(wait.place) == wait.longest)
  }
}

// Whether the journey comes within 1.25 travelers of a place, goes at least 2 away, and comes back.
// The place is near itself, so one of those two visits can always be its own.
fn is_revisited(track: Track, road: Stretch, place: Size) -> Bool {
  proved require road.is_span_of(track.points, 0, track.points.size)
  claim result == is_on_crossing(track, place)

  near = Circle { center: track.points[place], quarters: 5 * track.diameter }
  far = Circle { center: track.points[place], quarters: 8 * track.diameter }
  came = road.first_on(track.points, :inside, near, 0) else panic("a place is near itself")
  left = road.first_on(track.points, :outside, far, came) else return false
  road.first_on(track.points, :inside, near, left) is not none
}

// Returns whether each place is on a crossing.
fn mark_crossings(track: Track) -> List<Bool> {
  claim result.size == track.points.size
  claim every place in 0..result.size { result[place] == is_on_crossing(track, place) }

  road = Stretch.new(track.points)
  List.filled_by(track.points.size, place => is_revisited(track, road, place))
}

fn is_in_reach(track: Track, doors: [Door], place: Size) -> Bool {
  track.holds.any(hold => hold.first <= place <= hold.last)
    or doors.any(door => track.points[place].is_within(door.reach, door.center))
}

// Returns the waits to add to the track's own. `limits` has the limit that covers each place's
// step.
pub fn find_waits(track: Track, doors: [Door], limits: [Size]) -> List<Wait> {
  require limits.size == track.points.size
  claim are_due(track, doors, limits, result, track.points.size)

  if limits.all(limit => limit == 0) { return [] }
  var waits = List<Wait>()
  var last_free: Size? = none  // Only if no crossing has led back to it yet.
  for place, is_crossing in mark_crossings(track) {
    invariant are_due(track, doors, limits, waits, place)
    invariant if last_free is some(free) { is_last_free(track, doors, limits, free, place) }
    invariant every free in 0..place {
      if is_last_free(track, doors, limits, free, place) and last_free != free {
        any crossing in free + 1..place { is_on_crossing(track, crossing) }
      }
    }

    if is_crossing {
      free = last_free.take() else continue
      if not track.waits.any(own => own.place == free) {
        waits.push(Wait { place: free, longest: limits[free] })
      }
    } else if place > 0 and limits[place] > 0 and not is_in_reach(track, doors, place) {
      last_free = place  // It's never the start, which belongs to no step.
    }
  }

  waits
}
