// How much more work a search may do. Work is counted and not timed, so that every run gives the
// same picture.
//
// The count decides where trimming stops. So changing a cost here, or what the search pays for,
// changes the pauses of any route that runs out.

pub table Work | cost: Int {
  test_choice  | 16  // Testing a choice, or one side of it, against the bounds.
  test_row     | 4   // Seeing whether a row of the bounds needs tightening.
  write_entry  | 1   // Tightening or copying one entry of the bounds.
}

// What's left may go below 0, since work that has begun is finished. A budget has only run out once
// it has turned some work away, so a search that ends before then has missed nothing.
pub type Budget = unlimited | left(Int) | run_out

pub fn Budget.spend(edit self, work: Work, times: Int) {
  if self is :left(left) { self = :left(left - work.cost * times) }
}

// Returns whether more work may begin. If it may not, the budget has run out for good.
pub fn Budget.ask_for_more(edit self) -> Bool {
  if self is :left(left) and left <= 0 { self = :run_out }
  self is not :run_out
}
