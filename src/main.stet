// The command: reads a route file, folds its journey into a loop, and prints or saves the SVG.
import cli
import io
import system
import ./fold
import ./layout
import ./picture
import ./reel { Reel }
import ./report
import ./route { Mistake }

// Folds one long journey into a short seamless loop, and writes it as an animated SVG.
data Options {
  route: cli.FileOrDash,  // the route file, or - for standard input
  out: cli.File?,         // save the SVG here, in place of printing it
  frame: Size?,           // draw only this frame, as a still
}

Options is cli.Cli {
  route as "ROUTE", out as "-o --out FILE", frame as "--frame N"
}

// The ways that a run can fail, apart from a mistake in the route. Each holds its message.
type Failure = bad_input(Text) | write_failed(Text)

// Reads the route from a file or standard input, unless it's the file that the picture replaces.
fn read_route(path: Path?, replaced: io.Stat?) -> List<u8> {
  if replaced is some(out) {
    overwrite = Failure.bad_input("--out would overwrite the route")
    if path is some(input) {
      if io.stat(input) is some(named) and named.is_same_file(out) { fail overwrite }
    } else if io.open_stdin() is some(redirected) {
      if redirected.stat().is_same_file(out) { fail overwrite }
      return redirected.read_all()
    }
  }

  reader = io.reader_or_stdin(path)
  reader.read_all()
}

fn replaced_file(options: Options) -> io.Stat? {
  out = try options.out
  io.stat(out.path()) catch e { fail Failure.write_failed("{e}") }
}

fn run(options: Options) {
  bytes = read_route(options.route.path(), replaced_file(options)) catch io.Error(e) {
    fail Failure.bad_input("{e}")
  }

  text = bytes.utf8() else fail Mistake { line: none, message: "the route isn't UTF-8" }
  laid_out = layout.lay_out(route.parse(text))
  settings = laid_out.settings
  animation = fold.fold(
    laid_out.track,
    settings.loop_frames,
    laid_out.automatic_waits,
    settings.beat_frames(),
  )
  reel = if options.frame is some(frame) {
    Reel.still(frame)
  } else {
    Reel.looping(animation.loop_frames, settings.fps)
  }

  svg = picture.draw(laid_out, animation, reel)
  io.save_or_print(options.out?.path(), add => add(svg)) catch e {
    fail Failure.write_failed("{e}")
  }

  io.print_error(report.describe(laid_out, animation))
}

// Prints the message on standard error, with any control characters escaped, and returns the code.
fn report_error(exit_code: u8, message: Str) -> u8 {
  io.report(exit_code, "queueing: {system.unquoted_line(message)}")
}

fn main() -> u8 {
  options = cli.read<Options>("queueing") catch e { return cli.report(e) }
  run(options) catch e {
    return match e {
      Mistake { line: some(line), message } => report_error(1, "line {line}: {message}")
      Mistake { line: none, message } => report_error(1, message)
      Failure(:bad_input(message)) => report_error(2, message)
      Failure(:write_failed(message)) => report_error(3, message)
    }
  }

  0
}
