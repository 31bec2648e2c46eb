// Runs the real main on a simulated machine, and checks what it draws.
import server/scenarios { CommandResult, read_file, run_command }
import ../audience
import ../main
import ../player
import ../samples { crossroads_with_wait }

// The machine has one file, `in`, which holds a route.
pub fn with_tool(scene: fn()) {
  scenarios.run(main.main, autostart: false, files: [("in", crossroads_with_wait)], scene)
}

pub fn refusal(exit_code: u8, message: Str) -> CommandResult {
  CommandResult { exit_code, stderr: "queueing: {message}\n" }
}

pub fn loop_of(printed: CommandResult) -> Int {
  printed.stderr.words().get(1)?.to_int() else panic("the report begins with the loop")
}

// Checks a route's picture and its report, or returns none if the route is refused.
pub fn checked_show(text: Str) -> audience.Show? {
  printed = run_command("-", input: text)
  if printed.exit_code == 1 and printed.stderr.starts_with("queueing: line ") { return none }
  expect printed.exit_code == 0
  show = audience.watch(text, printed.stdout)
  show.check_all()
  expect printed.stderr.starts_with("Loop: {show.film.frames.with_commas()} frame")
  expect printed.stderr.contains("\nJourney: {show.journey().size.with_commas()} frame")
  show
}

// Saves a route's picture, checks its copies, and returns its loop and its journey's length.
pub fn saved_timing(text: Str) -> (Int, F64?, Int) {
  expect run_command("- -o out.svg", input: text).exit_code == 0
  show = audience.watch(text, read_file("out.svg") else panic("nothing was saved"))
  show.check_copies()
  show.check_journey()
  (show.film.frames, show.film.seconds, show.journey().size)
}

// Returns the report from its pauses on, and the position of each wait's mark. A still has the same
// marks as the loop.
pub fn pauses_and_marks(text: Str) -> (Text, List<(F64, F64)>) {
  saved = run_command("- -o out.svg", input: text)
  expect saved.exit_code == 0 and saved.stdout == ""
  marks = marks_in(read_file("out.svg") else panic("nothing was saved"))
  expect marks_in(run_command("- --frame 20", input: text).stdout) == marks
  (saved.stderr.cut_text("Pauses:\n").1 else "", marks)
}

fn marks_in(svg: Str) -> List<(F64, F64)> {
  player.play(svg).sprites_of("wait").map(mark => {
    center = mark.frames[0][0].center()
    (center.x, center.y)
  })
}
