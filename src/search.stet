// Looks for pauses that satisfy a list of either-or choices, and only gives up if there are none.
// Trimming them afterwards also stops if its budget runs out.
//
// A stage's delay is the sum of the pauses before it. The search doesn't try pauses one frame at a
// time. It keeps the tightest known limit between every two delays, takes the earliest delays that
// those limits allow, and then branches on a choice that they break.
import ./budget { Budget }
import ./track { delay }

// Stage `to` is delayed by at most `most` frames more than stage `from`.
pub data Limit { from: Size, to: Size, most: Int }

// At least one of the two limits has to hold.
pub data Choice { first: Limit, second: Limit }

// There's no other way, so both sides of the choice are the same.
pub fn Choice.only(limit: Limit) -> Choice { Choice { first: limit, second: limit } }

pub spec fn Limit.is_kept(self, pauses: [Size]) -> Bool {
  delay(pauses, @to) - delay(pauses, @from) <= @most
}

pub spec fn Choice.is_kept(self, pauses: [Size]) -> Bool {
  @first.is_kept(pauses) or @second.is_kept(pauses)
}

pub spec fn keeps_all(pauses: [Size], choices: [Choice]) -> Bool {
  every choice in choices { choice.is_kept(pauses) }
}

pub spec fn fits(pauses: [Size], longest: [Size]) -> Bool {
  pauses.size == longest.size and every k in 0..pauses.size { pauses[k] <= longest[k] }
}

// `most[from][to]` is the tightest limit that follows from all those added so far.
type Bounds { most: List<List<Int>> }
  claim is_tight(@most)

spec fn is_square(most: [List<Int>]) -> Bool {
  most.size > 0 and every from in 0..most.size { most[from].size == most.size }
}

// No limit can be improved by going through another stage, and none contradicts the others.
spec fn is_tight(most: [List<Int>]) -> Bool {
  is_square(most) and every from in 0..most.size {
    most[from][from] == 0 and every via in 0..most.size {
      every to in 0..most.size { most[from][to] <= most[from][via] + most[via][to] }
    }
  }
}

spec fn row_admits(row: [Int], from: Int, pauses: [Size]) -> Bool {
  every to in 0..row.size { delay(pauses, to) - delay(pauses, from) <= row[to] }
}

spec fn Bounds.admits(self, pauses: [Size]) -> Bool {
  pauses.size + 1 == @most.size
    and every from in 0..@most.size { row_admits(@most[from], from, pauses) }
}

spec fn Bounds.has_room_for(self, limit: Limit) -> Bool {
  limit.from < @most.size
    and limit.to < @most.size
    and @most[limit.to][limit.from] + limit.most >= 0
}

fn Bounds.new(longest: [Size]) -> Bounds {
  claim every pauses: List<Size> { result.admits(pauses) == fits(pauses, longest) }

  stages = longest.size + 1
  latest = List.filled_by(stages, stage => longest[..stage].sum())
  most = List.filled_by(stages, from => {
    List.filled_by(stages, to => if from <= to { latest[to] - latest[from] } else { 0 })
  })

  prove every pauses: List<Size> {
    every k in 0..longest.size {
      if pauses.size == longest.size and row_admits(most[k], k, pauses) { pauses[k] <= longest[k] }
    }
  } by {
    prove delay(pauses, k + 1) - delay(pauses, k) <= most[k][k + 1]
  }

  Bounds { most }
}

fn Bounds.allows(self, limit: Limit) -> Bool { @most[limit.to][limit.from] + limit.most >= 0 }
fn Bounds.implies(self, limit: Limit) -> Bool { @most[limit.from][limit.to] <= limit.most }

// Most of a long search is spent here.
simd fn tighten(edit row: [Int], through: Int, onward: [Int]) {
  require row.size == onward.size
  claim every to in 0..row.size { row[to] == min((old row)[to], through + onward[to]) }

  for to in 0..row.size { row[to] = min(row[to], through + onward[to]) }
}

// Returns the first and the end of a run of columns, outside which a new limit tightens nothing.
fn Bounds.columns_tightened_by(self, limit: Limit) -> (Size, Size) {
  proved require @has_room_for(limit)
  claim result.0 <= result.1 <= @most.size
  claim every to in 0..@most.size {
    result.0 <= to < result.1 or @most[limit.from][to] <= limit.most + @most[limit.to][to]
  }

  direct = @most[limit.from]
  onward = @most[limit.to]
  var first: Size = 0, end: Size = @most.size
  while first < end and direct[first] <= limit.most + onward[first] { first += 1 }
  while first < end and direct[end - 1] <= limit.most + onward[end - 1] { end -= 1 }
  (first, end)
}

fn Bounds.add(edit self, limit: Limit, edit budget: Budget) {
  proved require @has_room_for(limit)
  claim every pauses: List<Size> {
    @admits(pauses) == ((old self).admits(pauses) and limit.is_kept(pauses))
  }

  (first, end) = @columns_tightened_by(limit)
  onward = copy @most[limit.to][first..end]
  var tightened_rows = 0
  for from, edit row in @most {
    invariant every done in 0..from { is_row_with(@most[done], old @most, done, limit) }
    invariant every rest in from..@most.size { @most[rest] == (old @most)[rest] }

    through = row[limit.from] + limit.most
    if through >= row[limit.to] { continue }
    tighten(edit row[first..end], through, onward)
    tightened_rows += 1
  }

  // A row is paid for in full, though only some of its columns were touched. The cost only has to
  // bound the time, and a closer count would move the point at which trimming stops.
  budget.spend(:test_row, @most.size)
  budget.spend(:write_entry, tightened_rows * @most.size)

  // One pass is enough, since no tightest way goes through the new limit twice.
  proof adding_keeps_tight(old @most, @most, limit)
}

// Each entry is the old one, or the way through the new limit if that's tighter.
spec fn is_row_with(row: [Int], most: [List<Int>], from: Int, limit: Limit) -> Bool {
  is_square(most)
    and 0 <= from < most.size
    and limit.from < most.size
    and limit.to < most.size
    and row.size == most.size
    and every to in 0..row.size {
      row[to] == min(most[from][to], most[from][limit.from] + limit.most + most[limit.to][to])
    }
}

proof fn adding_keeps_tight(before: [List<Int>], most: [List<Int>], limit: Limit) {
  require is_tight(before), most.size == before.size
  require every from in 0..most.size { is_row_with(most[from], before, from, limit) }
  require before[limit.to][limit.from] + limit.most >= 0
  claim is_tight(most)
}

// The least delay that a stage can have. Every stage can have its least delay at once.
fn Bounds.earliest(self, stage: Size) -> Int { -@most[stage][0] }

// By how many frames the earliest delays break a limit. It's 0 or less if they keep it.
fn Bounds.excess(self, limit: Limit) -> Int {
  @earliest(limit.to) - @earliest(limit.from) - limit.most
}

fn Bounds.earliest_pauses(self) -> List<Size> {
  claim @admits(result)
  claim every stage in 0..@most.size { delay(result, stage) == -@most[stage][0] }

  pauses: List<Size> = List.filled_by(@most.size - 1, wait => @earliest(wait + 1) - @earliest(wait))
  prove every stage in 0..@most.size { delay(pauses, stage) == -@most[stage][0] }
  pauses
}

// `dead_ends` counts how often both sides of each choice have failed. Branching on the worst
// choices first keeps a hopeless knot from being tried again for every way through the rest of the
// route.
type Search { choices: [Choice], dead_ends: List<Int> }

spec fn keeps_open(pauses: [Size], choices: [Choice], open: [Size]) -> Bool {
  every index in open { index < choices.size and choices[index].is_kept(pauses) }
}

// Takes the remaining side of every open choice that has only one. Returns the choices that are
// still open, or none if one of them has no side left.
fn Search.settle(self, edit bounds: Bounds, open: [Size], edit budget: Budget) -> List<Size>? {
  claim every pauses: List<Size> {
    if (old bounds).admits(pauses) and keeps_all(pauses, @choices) {
      result is not none and bounds.admits(pauses)
    }
  }

  // What's left to satisfy is enough, and both sides of each of those choices can be taken.
  claim if result is some(left) {
    every pauses: List<Size> {
      if bounds.admits(pauses) and keeps_open(pauses, @choices, left) {
        (old bounds).admits(pauses) and keeps_open(pauses, @choices, open)
      }
    }
  }

  claim if result is some(left) {
    every index in left {
      index < @choices.size
        and bounds.has_room_for(@choices[index].first)
        and bounds.has_room_for(@choices[index].second)
    }
  }

  var pending = copy open
  loop {
    invariant every pauses: List<Size> {
      if (old bounds).admits(pauses) and keeps_all(pauses, @choices) { bounds.admits(pauses) }
    }

    var still_open = List<Size>(), has_tightened = false
    budget.spend(:test_choice, pending.size)
    spec before = bounds
    for at, index in pending {
      invariant every pauses: List<Size> {
        if bounds.admits(pauses) and keeps_open(pauses, @choices, still_open) {
          before.admits(pauses) and keeps_open(pauses, @choices, pending[..at])
        }
      }

      invariant has_tightened or every left in still_open {
        left < @choices.size
          and bounds.has_room_for(@choices[left].first)
          and bounds.has_room_for(@choices[left].second)
      }

      Choice { first, second } = @choices[index]
      if bounds.implies(first) or bounds.implies(second) { continue }
      if bounds.allows(first) and bounds.allows(second) {
        still_open.push(index)
      } else if bounds.allows(first) or bounds.allows(second) {
        bounds.add(if bounds.allows(first) { first } else { second }, edit budget)
        has_tightened = true
      } else {
        return none
      }
    }

    if not has_tightened { return still_open }
    pending = still_open
  }
}

// Returns the open choice to branch on, or none if the earliest delays satisfy them all.
fn Search.worst_broken(self, bounds: Bounds, open: [Size]) -> Size? {
  broken = open.filter(index => {
    bounds.excess(@choices[index].first) > 0 and bounds.excess(@choices[index].second) > 0
  })

  broken.max_by(index => @dead_ends[index])
}

fn Search.explore(
  edit self,
  take bounds: Bounds,
  open: [Size],
  edit budget: Budget,
) -> List<Size>? {
  claim @choices == old @choices
  claim if old budget is :unlimited { budget is :unlimited }
  claim if old budget is :run_out { budget is :run_out }
  claim every pauses: List<Size> {
    if (old bounds).admits(pauses) and keeps_all(pauses, @choices) {
      result is not none or budget is :run_out
    }
  }

  claim if result is some(found) {
    (old bounds).admits(found) and keeps_open(found, @choices, open)
  }

  if not budget.ask_for_more() { return none }
  still_open = try @settle(edit bounds, open, edit budget)
  index = @worst_broken(bounds, still_open) else return bounds.earliest_pauses()
  Choice { first, second } = @choices[index]

  // The side that needs less waiting is tried first.
  is_first_cheaper = bounds.excess(first) <= bounds.excess(second)
  var cheaper = copy bounds
  budget.spend(:write_entry, bounds.most.size * bounds.most.size)
  cheaper.add(if is_first_cheaper { first } else { second }, edit budget)
  if @explore(cheaper, still_open, edit budget) is some(pauses) { return pauses }

  bounds.add(if is_first_cheaper { second } else { first }, edit budget)
  if @explore(bounds, still_open, edit budget) is some(pauses) { return pauses }

  @dead_ends[index] += 1
  none
}

fn find_within(longest: [Size], choices: [Choice], edit budget: Budget) -> List<Size>? {
  claim if old budget is :unlimited { budget is :unlimited }
  claim every pauses: List<Size> {
    if fits(pauses, longest) and keeps_all(pauses, choices) {
      result is not none or budget is :run_out
    }
  }

  claim if result is some(found) { fits(found, longest) and keeps_all(found, choices) }

  var search = Search { choices, dead_ends: List.filled(choices.size, 0) }
  search.explore(Bounds.new(longest), List.filled_by(choices.size, index => index), edit budget)
}

// Returns a pause for each wait, up to its `longest`, or none if no such pauses satisfy the
// choices.
pub fn find_pauses(longest: [Size], choices: [Choice]) -> List<Size>? {
  claim every pauses: List<Size> {
    if fits(pauses, longest) and keeps_all(pauses, choices) { result is not none }
  }

  claim if result is some(found) { fits(found, longest) and keeps_all(found, choices) }

  var budget = Budget.unlimited
  find_within(longest, choices, edit budget)
}

// The side of a choice that these pauses take.
fn Choice.taken_by(self, pauses: [Size]) -> Limit {
  if pauses[..@first.to].sum() - pauses[..@first.from].sum() <= @first.most {
    @first
  } else {
    @second
  }
}

// Returns the pauses with the earliest delays that keep some limits, which mustn't contradict each
// other. There's nothing to choose, and a search would keep a copy of the bounds for each limit.
fn earliest_keeping(longest: [Size], limits: [Limit], edit budget: Budget) -> List<Size> {
  claim fits(result, longest) and every limit in limits { limit.is_kept(result) }

  var bounds = Bounds.new(longest), open = copy limits
  while open.max_by(limit => bounds.excess(limit)) is some(worst) and bounds.excess(worst) > 0 {
    invariant every pauses: List<Size> {
      if bounds.admits(pauses) {
        fits(pauses, longest) and every limit in limits { open.has(limit) or limit.is_kept(pauses) }
      }
    }

    if not bounds.allows(worst) { panic("some pauses keep all the limits") }
    bounds.add(worst, edit budget)
    budget.spend(:test_choice, open.size)
    open.retain(limit => not bounds.implies(limit))
  }

  bounds.earliest_pauses()
}

// `may_pause_needlessly` says that trimming the pauses was stopped before it was done.
pub data Plan { pauses: List<Size>, may_pause_needlessly: Bool = false }

// The side that needs less waiting at one choice may need much more at the next, so the first
// pauses that are found can have some to spare. Returns pauses that can't be cut without
// lengthening another, or the best so far if making sure of that takes more than `most_work`.
pub fn trim(longest: [Size], choices: [Choice], found: [Size], most_work: Size) -> Plan {
  proved require fits(found, longest) and keeps_all(found, choices)
  claim fits(result.pauses, longest) and keeps_all(result.pauses, choices)
  claim result.may_pause_needlessly or every pauses: List<Size> {
    if fits(pauses, result.pauses) and keeps_all(pauses, choices) { pauses == result.pauses }
  }

  var best = copy found, budget = Budget.left(most_work)
  loop {
    less_in_all = Choice.only(Limit { from: 0, to: best.size, most: best.sum() - 1 })
    shorter = find_within(best, choices + [less_in_all], edit budget)
      else return Plan { pauses: best, may_pause_needlessly: budget is :run_out }

    // With the full limits again, so that each pause is as late as it can be for those sides.
    best = earliest_keeping(longest, choices.map(choice => choice.taken_by(shorter)), edit budget)
  }
}
