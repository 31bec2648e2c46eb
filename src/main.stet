// The command: reads a route file, folds its journey into a loop, and prints or saves the SVG.
import cli
import io
import system
import ./fold
import ./layout
import ./picture
import ./reel { Reel }
import ./report
import ./route { Mistake }
import ./source { Source }

// Folds one long journey into a short seamless loop, and writes it as an animated SVG.
data Options {
  route: cli.FileOrDash,  // the route file, or - for standard input
  out: cli.File?,         // save the SVG here, in place of printing it
  frame: Size?,           // draw only this frame, as a still
}

Options is cli.Cli {
  route as "ROUTE", out as "-o --out FILE", frame as "--frame N"
}

// The ways that a run can fail, apart from a mistake in the route.
type Failure = read_failed(Text) | would_overwrite | write_failed(Text)

// Reads the route, unless it's in the file that the picture would replace.
fn read_route(options: Options) -> List<u8> {
  replaced = replaced_file(options)
  input = Source.open(options.route.path())
  if replaced is some(out) and input.is_same_file(out) { fail Failure.would_overwrite }

  // A pipe doesn't say which file it came from, so only the bytes can tell.
  bytes = input.read_all()
  if not input.is_named_file() and out_holds(options, bytes) { fail Failure.would_overwrite }
  bytes
}

fn replaced_file(options: Options) -> io.Stat? {
  out = try options.out
  io.stat(out.path()) catch e { fail Failure.write_failed("{e}") }
}

// This looks at the file afresh, since whatever fills a pipe may have been writing it too.
fn out_holds(options: Options, bytes: [u8]) -> Bool {
  out = options.out else return false
  replaced = replaced_file(options) else return false
  if replaced.kind is not :file or replaced.size != bytes.size or bytes.is_empty() { return false }
  held = io.read(out.path()) catch e { fail Failure.write_failed("{e}") }
  held == bytes
}

fn run(options: Options) {
  bytes = read_route(options) catch io.Error(e) { fail Failure.read_failed("{e}") }

  text = bytes.utf8() else fail Mistake { line: none, message: "the route isn't UTF-8" }
  laid_out = layout.lay_out(route.parse(text))
  animation = fold.fold_layout(laid_out)
  reel = if options.frame is some(frame) {
    Reel.still(frame)
  } else {
    Reel.looping(animation.loop_frames, laid_out.settings.fps)
  }

  svg = picture.draw(laid_out, animation, reel)
  io.save_or_print(options.out?.path(), add => add(svg)) catch e {
    fail Failure.write_failed("{e}")
  }

  io.print_error(report.describe(laid_out, animation))
}

// Prints the message on standard error, with any control characters escaped, and returns the code.
fn report_error(exit_code: u8, message: Str) -> u8 {
  io.report(exit_code, "queueing: {system.unquoted_line(message)}")
}

fn main() -> u8 {
  options = cli.read<Options>("queueing") catch e { return cli.report(e) }
  run(options) catch e {
    return match e {
      Mistake { line: some(line), message } => report_error(1, "line {line}: {message}")
      Mistake { line: none, message } => report_error(1, message)
      Failure(:read_failed(message)) => report_error(2, message)
      Failure(:would_overwrite) => report_error(2, "--out would overwrite the route")
      Failure(:write_failed(message)) => report_error(3, message)
    }
  }

  0
}
