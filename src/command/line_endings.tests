// The three line endings, and the warning about a log whose last line has none.
import random { Rng }
import server/scenarios { CommandResult, run_command, write_file }
import ../main { as_lines, success, with_tool, write_log }
import ./samples {
  desk_and_booth, desk_log, first_run_trips, restart_log, scenario_text, studio_log, truck_log,
}

const booth_markers_report = """
  Clocks
  from   run  to    run  drift (ppm)         offset (samples)
  booth    1  desk    1  -27.500 to +27.501  -14 to 14

  Marker cough, placed on booth in run 1 at sample 500000
  machine  run   first    last  width
  booth      1  500000  500000      1
  desk       1  499989  500011     23

  Marker outro, placed on booth in run 1 at sample 800000
  machine  run   first    last  width
  booth      1  800000  800000      1
  desk       1  799989  800011     23
  """

test "a lone CR ends a comment in a log" with scenarios {
  with_tool(() => {
    write_file("desk.log", as_lines([desk_and_booth, first_run_trips]).replace("\n", "\r\n"))
    write_file(
      "booth.log",
      "# The booth's markers\rmarker cough booth 1 500000 # loud\rmarker outro booth 1 800000\r",
    )
    expect run_command("--log desk.log booth.log") == success(booth_markers_report)
  })
}

const clap_report = """
  After 10ms: 0 messages sent, 0 received

  Marker clap, placed on desk at 5ms
  machine  true run  true sample  run  first  last  width
  desk            1          240    1    240   240      1
  """

test "a lone CR ends a comment in a scenario" with scenarios {
  with_tool(() => {
    input =
      "session 10ms --interval 1us\nmachine desk\n# One marker\rmarker clap --on desk --at 5ms\r"
    expect run_command("", input: input) == success(clap_report)
  })
}

table LineEnding | text: Str {
  lf             | "\n"
  crlf           | "\r\n"
  cr             | "\r"
}

// Adds comments and blank lines, and returns the text with LFs and with a mix of endings.
fn with_any_endings(text: Str, edit rng: Rng) -> (Text, Text) {
  var plain = "", mixed = ""
  for line in text.lines() {
    ending = LineEnding.all[rng.below(3)].text
    padded = ["{line}\n", "{line} # Why\n", "# Next\n{line}\n", "{line}\n\n"][rng.below(4)]
    plain.add(padded)
    mixed.add(padded.replace("\n", ending))
  }

  (plain, mixed)
}

test "line endings never change a report, or the lines that it names" (seed: Int) with scenarios {
  var rng = random.new(seed)
  (arguments, text) = each(
    ("", Text(scenario_text)),
    ("", "{scenario_text}\nlink desk stage"),
    ("--log", Text(restart_log)),
    ("--log", "{studio_log}\n{truck_log}"),
    ("--log", "{desk_log}\nstop stage 1 5"),
  )

  (plain, mixed) = with_any_endings(text, edit rng)
  with_tool(() => {
    expect run_command(arguments, input: mixed) == run_command(arguments, input: plain)
  })
}

const cut_report = """
  Clocks
  from   run  to    run  drift (ppm)         offset (samples)
  booth    1  desk    1  -27.500 to +27.501  -14 to 14

  Marker outro, placed on booth in run 1 at sample 9500
  machine  run  first  last  width
  booth      1   9500  9500      1
  desk       1   9486  9514     29

  Marker intro, placed on booth in run 1 at sample 500000
  machine  run   first    last  width
  booth      1  500000  500000      1
  desk       1  499989  500011     23
  """

fn cut_warning(place: Str) -> Text {
  "lineup: {place}: warning: this last line has no line ending, so it may be cut short\n"
}

test "a last line that may be cut short is used, with a warning" with scenarios {
  with_tool(() => {
    write_log("desk.log", [desk_and_booth, first_run_trips])
    write_file(
      "booth.log",
      "# The booth's markers\nmarker intro booth 1 500000\nmarker outro booth 1 9500",
    )
    expect run_command("--log desk.log booth.log")
      == CommandResult { stdout: "{cut_report}\n", stderr: cut_warning("booth.log line 3") }
  })
}

// Each line is in three parts: all that's before any statement, the rest of it, and its ending.
const lines_to_cut: List<(Text, Text, Text)> = [
  ("", "machine a", "\r\n"),
  (" \t", "", "\n"),
  (" # é", "", "\r"),
  (" ", "marker é a 1 95 # x", "\r"),
]

// Gives the log to standard input, unless the command names cut.log.
fn run_on(arguments: Str, log: [u8]) -> CommandResult {
  write_file("cut.log", log)
  run_command(arguments, input: if arguments.contains("cut.log") { "" } else { log.utf8_lossy() })
}

test "wherever a log is cut, a statement that's left unended is warned of, and nothing else changes"
    with scenarios {
  with_tool(() => {
    (arguments, name) = each(("--log", "standard input"), ("--log - cut.log", "cut.log"))
    var done = List<u8>()
    for index, (before, statement, ending) in lines_to_cut {
      line = concat([before, statement, ending])
      for size in 0..=line.size {
        is_cut = before.size < size <= before.size + statement.size
        warning: Text = if is_cut { cut_warning("{name} line {index + 1}") } else { "" }
        ended = run_on(arguments, concat([done, line[..size], "\n"]))
        expect run_on(arguments, concat([done, line[..size]]))
          == CommandResult { ..ended, stderr: warning + ended.stderr }
      }

      done.extend(line)
    }
  })
}

test "each file that may be cut short gets its own warning, but a byte-order mark is blank"
    with scenarios {
  with_tool(() => {
    write_file("a.log", "machine a")
    write_file("b.log", "\u{feff}")
    expect run_command("--log a.log b.log -", input: "\rmachine c") == CommandResult {
      stderr: cut_warning("a.log line 1") + cut_warning("standard input line 2"),
    }
  })
}
