// How the command reads and writes files. What it draws and refuses is tested in end_to_end/.
import server/scenarios { CommandResult, read_file, run_command, write_file }
import ./end_to_end/tool { refusal, with_tool }
import ./samples { crossroads_with_wait }

test "prints or saves the same SVG, from a file or from standard input" with scenarios {
  with_tool(() => {
    printed = run_command("in")
    expect printed.exit_code == 0
    expect printed.stdout.starts_with("<svg ") and printed.stdout.contains("dur='2s'")
    expect printed.stderr.starts_with("Loop: 50 frames (2.00 s), as asked\n")
    expect run_command("-", input: crossroads_with_wait) == printed
    expect run_command("in -o out.svg") == CommandResult { ..printed, stdout: "" }
    expect read_file("out.svg") == printed.stdout
  })
}

test "a mistake in the route exits with 1, and leaves the old picture alone" with scenarios {
  with_tool(() => {
    write_file("out.svg", "old")
    expect run_command("- -o out.svg", input: "start 0 0\nhop 1 1")
      == refusal(1, "line 2: unknown word \"hop\"")
    expect read_file("out.svg") == "old"
    expect run_command("-", input: "") == refusal(1, "a route needs a start and somewhere to go")
    write_file("binary", [u8(255)])
    expect run_command("binary") == refusal(1, "the route isn't UTF-8")
  })
}

test "a file that can't be read exits with 2, and one that can't be written with 3" with scenarios {
  with_tool(() => {
    expect run_command("x") == refusal(2, "\"x\": no such file or folder")
    expect run_command("in -o x/y") == refusal(3, "\"x/y\": no such file or folder")
  })
}

test "the route is never overwritten" with scenarios {
  with_tool(() => {
    expect run_command("in -o ./in") == refusal(2, "--out would overwrite the route")
    expect read_file("in") == crossroads_with_wait
  })
}

test "a piped route isn't overwritten" with scenarios {
  text = "start 0 0\nwalk 200 0\n"
  with_tool(() => {
    write_file("a.route", text)
    expect run_command("- -o a.route", input: text) == refusal(2, "--out would overwrite the route")
    expect read_file("a.route") == text
  })
}

test "--out is spared just if it holds what came on standard input" (comment: Text) with scenarios {
  text = "{each("", "\u{feff}")}start 0 0\r\nwalk 8 0 # {comment.replace("\n", "\n#")}\n"
  held = each(text, "", text.trim_end(), "{text}\n", text.replace("\r", ""), text.replace("8", "9"))
  with_tool(() => {
    write_file("out", held)
    saved = run_command("- -o out", input: text)
    if held == text {
      expect saved == refusal(2, "--out would overwrite the route") and read_file("out") == text
    } else {
      expect saved.exit_code == 0 and read_file("out") == run_command("-", input: text).stdout
    }
  })
}

test "an empty --out isn't taken for an empty route" with scenarios {
  with_tool(() => {
    write_file("out", "")
    expect run_command("- -o out", input: "")
      == refusal(1, "a route needs a start and somewhere to go")
  })
}
