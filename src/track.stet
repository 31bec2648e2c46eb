// A route as the planner sees it: where the traveler is in each frame if it never pauses.
//
// A "place" is an index into the track's points. An "age" is the number of frames since a copy set
// out. A list of "pauses" has a number of frames for each of the track's waits.
import ./geometry { Length, Point, Segment }

// A place where the traveler may pause, and for how many frames at most.
pub data Wait { place: Size, longest: Size }

// A machine that serves one copy at a time. A copy holds it from the place `first` to the place
// `last`, and it then needs `reset_frames` to get ready for the next.
pub data Hold { first: Size, last: Size, reset_frames: Size }

// For how many frames of each loop the machine is busy, if the copy doesn't pause in it.
pub fn Hold.least_frames(self) -> Int { @last + 1 - @first + @reset_frames }

pub type Waits = List<Wait> where every k in 1..it.size { it[k - 1].place < it[k].place }

// The longest journey, in frames before any pauses.
pub const max_places = 1_000_000

pub type Points = List<Point> where it.size <= max_places

pub data Track { diameter: Length, points: Points, waits: Waits, holds: List<Hold> = [] }
  where every wait in waits { wait.place < points.size }
    and every hold in holds { hold.last < points.size }

// Returns the track with more waits, which have to be at places that have none.
pub fn Track.with_waits(self, more: [Wait]) -> Track {
  claim result.adds_waits(self, more)

  Track { ..self, waits: (@waits + more).sorted_by(wait => wait.place) }
}

// The piece of road that leads to a place, which a copy covers between two frames.
pub fn Track.move_to(self, place: Size) -> Segment {
  Segment { from: @points[place - 1].vector(), to: @points[place].vector() }
}

// Whether travelers at these two places would overlap.
pub fn Track.overlaps(self, place: Size, other: Size) -> Bool {
  spec across = @points[place].x - @points[other].x
  spec down = @points[place].y - @points[other].y
  claim result == (across * across + down * down < @diameter * @diameter)

  @points[place].is_within(@diameter, @points[other])
}

pub fn Track.permits(self, pauses: [Size]) -> Bool {
  pauses.size == @waits.size and every k in 0..pauses.size { pauses[k] <= @waits[k].longest }
}

// A place's stage is the number of waits before it. Pauses delay all of one stage alike.
pub fn Track.stage(self, place: Size) -> Size {
  claim result == stage_of(self, place)

  @waits.count(wait => wait.place < place)
}

// The age at which the traveler reaches a place. It stays there until it reaches the next one.
pub fn Track.arrival(self, pauses: [Size], place: Size) -> Size {
  claim result == arrival_at(self, pauses, place)

  place + pauses[..@stage(place)].sum()
}

// Whether a machine is ready again by the time that the next copy comes.
pub fn Track.is_ready_in_time(self, hold: Hold, pauses: [Size], loop_frames: Size) -> Bool {
  claim result == (busy_frames(self, pauses, hold) <= loop_frames)

  @arrival(pauses, hold.last + 1) + hold.reset_frames <= @arrival(pauses, hold.first) + loop_frames
}

// Returns the traveler's place at each age.
pub fn Track.journey(self, pauses: [Size]) -> List<Size> {
  require pauses.size == @waits.size
  claim is_journey(self, pauses, result)

  var places = List<Size>()
  for place in 0..@points.size {
    invariant places.size == arrival_at(self, pauses, place)

    places.grow_to(@arrival(pauses, place + 1), place)
  }

  places
}

// The terms that claims use.

// It's the other track, with just these waits added.
pub spec fn Track.adds_waits(self, other: Track, more: [Wait]) -> Bool {
  @diameter == other.diameter
    and @points == other.points
    and @holds == other.holds
    and every wait: Wait {
      @waits.has(wait) == (other.waits.has(wait) or more.has(wait))
    }
}

pub spec fn stage_of(track: Track, place: Int) -> Int {
  claim 0 <= result <= track.waits.size

  track.waits.count(wait => wait.place < place)
}

pub spec fn delay(pauses: [Size], stage: Int) -> Int {
  if 0 <= stage <= pauses.size { pauses[..stage].sum() } else { 0 }
}

pub spec fn arrival_at(track: Track, pauses: [Size], place: Int) -> Int {
  place + delay(pauses, stage_of(track, place))
}

pub spec fn is_at(track: Track, pauses: [Size], place: Int, age: Int) -> Bool {
  0 <= place < track.points.size
    and arrival_at(track, pauses, place) <= age < arrival_at(track, pauses, place + 1)
}

pub spec fn busy_frames(track: Track, pauses: [Size], hold: Hold) -> Int {
  arrival_at(track, pauses, hold.last + 1)
    - arrival_at(track, pauses, hold.first)
    + hold.reset_frames
}

pub spec fn is_journey(track: Track, pauses: [Size], places: [Size]) -> Bool {
  places.size == arrival_at(track, pauses, track.points.size)
    and every age in 0..places.size { is_at(track, pauses, places[age], age) }
}

// Waits are in order, so there's only one way to add some to a track.
pub proof fn same_waits_are_equal(waits: [Wait], others: [Wait]) {
  require every k in 1..waits.size { waits[k - 1].place < waits[k].place }
  require every k in 1..others.size { others[k - 1].place < others[k].place }
  require every wait: Wait { waits.has(wait) == others.has(wait) }
  claim waits == others

  if waits.size == 0 { return }
  same_waits_are_equal(waits[1..], others[1..])
}

pub proof fn arrivals_rise(track: Track, pauses: [Size], place: Int, later: Int) {
  require pauses.size == track.waits.size, place <= later
  claim arrival_at(track, pauses, later) - arrival_at(track, pauses, place) >= later - place
}

// The journey runs from the first place to the last, and never skips one or goes back.
pub proof fn journey_is_whole(track: Track, pauses: [Size], places: [Size]) {
  require pauses.size == track.waits.size, is_journey(track, pauses, places), track.points.size > 0
  claim places.size > 0 and places[0] == 0 and places[places.size - 1] == track.points.size - 1
  claim every age in 1..places.size { 0 <= places[age] - places[age - 1] <= 1 }

  prove every a in 0..=track.points.size {
    every b in a..=track.points.size {
      arrival_at(track, pauses, b) - arrival_at(track, pauses, a) >= b - a
    }
  } by {
    arrivals_rise(track, pauses, a, b)
  }
}

pub proof fn stage_splits_waits(track: Track, place: Int) {
  claim every k in 0..track.waits.size {
    (k < stage_of(track, place)) == (track.waits[k].place < place)
  }
}

// The traveler only stays in one place if there's a wait there that's long enough.
pub proof fn pauses_only_as_permitted(
  track: Track,
  pauses: [Size],
  place: Int,
  age: Int,
  later: Int,
) {
  require track.permits(pauses), age < later
  require is_at(track, pauses, place, age), is_at(track, pauses, place, later)
  claim any wait in track.waits { wait.place == place and later - age <= wait.longest }

  stage_splits_waits(track, place)
  stage_splits_waits(track, place + 1)
}
