type Stage = Size where it <= 3
type Pause = Size where it <= 4
type Most = Int where -5 <= it <= 5
data SmallLimit { from: Stage, to: Stage, most: Most }

fn SmallLimit.limit(self) -> Limit { Limit { from: @from, to: @to, most: @most } }

fn satisfies(pauses: [Size], choices: [Choice]) -> Bool {
  choices.all(choice => {
    [choice.first, choice.second].any(limit => {
      pauses[..limit.to].sum() - pauses[..limit.from].sum() <= limit.most
    })
  })
}

// The pauses between two stages add up to at most `low`, or at least `high`.
fn outside(from: Size, to: Size, low: Int, high: Int) -> Choice {
  Choice { first: Limit { from, to, most: low }, second: Limit { from: to, to: from, most: -high } }
}

test "finds pauses just when trying every combination does" (
  longest: [Pause; 3],
  sides: [(SmallLimit, SmallLimit)],
) {
  choices = sides.map(((first, second)) => Choice { first: first.limit(), second: second.limit() })
  if find_pauses(longest.map(pause => Size(pause)), choices) is some(pauses) {
    expect satisfies(pauses, choices)
    expect pauses.size == 3 and every k in 0..3 { pauses[k] <= longest[k] }
    return
  }

  for a in 0..=longest[0] {
    for b in 0..=longest[1] {
      for c in 0..=longest[2] { expect not satisfies([a, b, c], choices) }
    }
  }
}

test "pauses no more than it has to, and as late as it can" {
  expect find_pauses([9, 9], []) == [0, 0]
  expect find_pauses([9, 9], [outside(0, 2, -1, 4)]) == [0, 4]
  expect find_pauses([9, 9], [outside(0, 2, -1, 12)]) == [3, 9]
  expect find_pauses([9, 9], [outside(0, 2, -1, 19)]) is none
}

test "a hopeless knot at the end isn't tried for each of 2^40 ways through the rest" {
  var choices = List<Choice>()
  for wait in 0..80 by 2 {
    // One of two neighboring waits has to pause.
    choices.push(Choice {
      first: Limit { from: wait + 1, to: wait, most: -1 },
      second: Limit { from: wait + 2, to: wait + 1, most: -1 },
    })
  }

  // Each of two pauses is 0 or 5, and yet they add up to 1 to 4, or 6 to 9.
  choices.extend([outside(80, 81, 0, 5), outside(81, 82, 0, 5)])
  choices.extend([outside(80, 82, -1, 1), outside(80, 82, 4, 6), outside(80, 82, 9, 11)])
  expect find_pauses(List.filled(82, 5), choices) is none
}

test "trims pauses that can only be cut together, and takes what's left late" {
  // The first wait's pause is 0 or at least 5, and all three add up to 2 or at least 9.
  choices = [outside(0, 1, 0, 5), outside(0, 3, -1, 2), outside(0, 3, 2, 9)]
  expect trim([9, 9, 9], choices, [5, 4, 0], most_work: 10_000) == Plan { pauses: [0, 0, 2] }
  expect trim([9, 9, 9], choices, [5, 4, 0], most_work: 0)
    == Plan { pauses: [5, 4, 0], may_pause_needlessly: true }
}
