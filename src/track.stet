// A route as the planner sees it: where the traveler is in each frame if it never pauses.
import ./geometry { Length, Point }

// A place where the traveler may pause, and for how many frames at most.
pub data Wait { place: Size, longest: Size }

// Elsewhere, a "place" is an index into `points`.
pub data Track { diameter: Length, points: List<Point>, waits: List<Wait> }

// Whether travelers at these two places would overlap.
pub fn Track.overlaps(self, place: Size, other: Size) -> Bool {
  @points[place].is_within(@diameter, @points[other])
}
