// Runs the real main on a simulated machine. This file has the helpers for that, and the tests of
// the command line. The command's other tests are in command/, with a file for each subject.
import server/scenarios { CommandResult, run_command, write_file }
import ./command/samples { desk_log, restart_log, scenario_text }

pub fn with_tool(scene: fn()) { scenarios.run(main, autostart: false, scene) }

// Joins the pieces, each of which is a line or several, and gives each one a line ending.
pub fn as_lines(pieces: [Str]) -> Text { pieces.map(piece => "{piece}\n").join("") }

pub fn write_log(name: Str, pieces: [Str]) { write_file(name, as_lines(pieces)) }

// Runs --log with these pieces of a log on standard input.
pub fn line_up(pieces: [Str], options: Str = "") -> CommandResult {
  run_command("--log {options}", input: as_lines(pieces))
}

pub fn success(report: Str) -> CommandResult { CommandResult { stdout: "{report}\n" } }

pub fn failure(exit_code: u8, message: Str) -> CommandResult {
  CommandResult { exit_code, stderr: "lineup: {message}\n" }
}

test "a mistake in the scenario exits with 1, and one in the command with 2" with scenarios {
  with_tool(() => {
    write_file("session.txt", scenario_text)
    write_file("binary", [u8(255)])
    expect run_command("binary") == failure(1, "the scenario isn't UTF-8 text")
    expect run_command("", input: "session 1m\nlink a b")
      == failure(1, "line 2: there's no machine a")
    expect run_command("x") == failure(2, "\"x\": no such file or folder")
    expect run_command("session.txt --seed many").exit_code == 2
    expect run_command("session.txt --until 61s")
      == failure(2, "--until is after the session's end, at 60s")
  })
}

const booth_log = """
  machine booth --rate 48000
  message desk 1 480000 booth 1 384034
  message desk 1 4800000 booth 1 4704250
  marker cough booth 1 1000000
  """

const two_logs_report = """
  Clocks
  from   run  to    run  drift (ppm)         offset (samples)
  booth    1  desk    1  -55.090 to -44.905  95982 to 96009

  Marker cough, placed on booth in run 1 at sample 1000000
  machine  run    first     last  width
  booth      1  1000000  1000000      1
  desk       1  1095934  1095957     24

  Marker chorus, placed on desk in run 1 at sample 2400000
  machine  run    first     last  width
  booth      1  2304108  2304132     25
  desk       1  2400000  2400000      1
  """

test "--log reads its files, or standard input, as one log" with scenarios {
  with_tool(() => {
    write_file("desk.log", "{desk_log}\n")
    write_file("booth.log", "{booth_log}\n")
    expected = CommandResult { stdout: "{two_logs_report}\n" }
    expect run_command(each("--log desk.log booth.log", "booth.log desk.log booth.log --log"))
      == expected
    expect run_command("--log", input: "{desk_log}\n{booth_log}\n") == expected
    expect run_command("--log - desk.log -", input: "{booth_log}\n") == expected
    expect run_command("--log") == CommandResult {}
  })
}

const restart_report = """
  Clocks
  from   run  to     run  drift (ppm)         offset (samples)
  booth    1  desk     1  -27.500 to +27.501  -14 to 14
  booth    2  desk     1  -14.667 to +14.667  1479988 to 1480012
  desk     1  stage    1  -7.414 to +7.414    -20024 to -19976

  Marker edge, placed on desk in run 1 at sample 999995
  machine  run    first     last  width
  booth      1   999981  1000000     20  if this run was recording
  desk       1   999995   999995      1
  stage      1  1979968  1980012     45
  van        1        ?        ?      ?  no exchanges bound it

  Marker late, placed on desk in run 1 at sample 2000000
  machine  run    first     last  width
  booth      2   519989   520011     23
  desk       1  2000000  2000000      1
  stage      1  3979978  3980022     45
  van        1        ?        ?      ?  no exchanges bound it

  Marker solo, placed on stage in run 1 at sample 980000
  machine  run   first    last  width
  booth      1  499978  500022     45
  desk       1  499989  500011     23
  stage      1  980000  980000      1
  van        1       ?       ?      ?  no exchanges bound it

  Marker gap, placed on stage in run 1 at sample 2380000
  machine  run    first     last  width
  booth      -        -        -      -  not recording
  desk       1  1199989  1200011     23
  stage      1  2380000  2380000      1
  van        1        ?        ?      ?  no exchanges bound it
  """

test "a log may have restarts, repeats and machines that nothing reaches" with scenarios {
  with_tool(() => {
    expect run_command("--log", input: "{restart_log}\n")
      == CommandResult { stdout: "{restart_report}\n" }
  })
}

const night_log = """
  machine desk
  machine booth
  message desk 1 100000 booth 1 100010
  message desk 1 1500000 booth 2 20010
  marker late desk 1 2000000
  """

test "a mistake in a log exits with 1, and one in the command with 2" with scenarios {
  with_tool(() => {
    skipping_log = night_log.replace("booth 2", "booth 3")
    write_file("night.log", "{skipping_log}\n")
    mistake = "line 4: booth has a run 3, but no line names its run 2"
    expect run_command("--log night.log") == failure(1, "night.log {mistake}")
    expect run_command(each("--log", "--log -"), input: "{skipping_log}\n")
      == failure(1, "standard input {mistake}")
    expect run_command("--log night.log x") == failure(2, "\"x\": no such file or folder")
    write_file("session.txt", scenario_text)
    for arguments in ["--log --until 5s", "--log --seed 1", "session.txt session.txt"] {
      result = run_command(arguments, input: "machine desk\nmarker intro desk 1 500000\n")
      expect result.exit_code == 2 and result.stdout == ""
    }
  })
}

const first_run_log = """
  machine desk
  machine booth
  message desk 1 100000 booth 1 100010
  message booth 1 100010 desk 1 100020
  message desk 1 900000 booth 1 900010
  message booth 1 900010 desk 1 900020
  """

test "a skipped run is a mistake, however high the next one is" with scenarios {
  with_tool(() => {
    (lines, run) = each(
      (
        "message desk 1 1500000 booth 3 20010\nmessage booth 3 20010 desk 1 1500020\n"
          + "marker late desk 1 2000000",
        3,
      ),
      (Text("marker late booth 99999999999999 5"), 99_999_999_999_999),
    )
    write_file("night.log", "{first_run_log}\n{lines}\n")
    expect run_command("--log night.log")
      == failure(1, "night.log line 7: booth has a run {run}, but no line names its run 2")
  })
}
