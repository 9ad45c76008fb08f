// Runs the real main on a simulated machine. This file has the helpers for that, and the tests of
// the command line. The command's other tests are in command/, with a file for each subject.
import server/scenarios { CommandResult, run_command, write_file }
import ./command/samples { scenario_text }

pub fn with_tool(scene: fn()) { scenarios.run(main, autostart: false, scene) }

// Joins the pieces, each of which is a line or several, and gives each one a line ending.
pub fn as_lines(pieces: [Str]) -> Text { pieces.map(piece => "{piece}\n").join("") }

pub fn write_log(name: Str, pieces: [Str]) { write_file(name, as_lines(pieces)) }

// Runs --log with these pieces of a log on standard input.
pub fn line_up(pieces: [Str], options: Str = "") -> CommandResult {
  run_command("--log {options}", input: as_lines(pieces))
}

pub fn success(report: Str) -> CommandResult { CommandResult { stdout: "{report}\n" } }

pub fn failure(exit_code: u8, message: Str) -> CommandResult {
  CommandResult { exit_code, stderr: "lineup: {message}\n" }
}

test "a mistake in the scenario exits with 1, and one in the command with 2" with scenarios {
  with_tool(() => {
    write_file("session.txt", scenario_text)
    write_file("binary", [u8(255)])
    expect run_command("binary") == failure(1, "the scenario isn't UTF-8 text")
    expect run_command("", input: "session 1m\nlink a b")
      == failure(1, "line 2: there's no machine a")
    expect run_command("x") == failure(2, "\"x\": no such file or folder")
    expect run_command("session.txt --seed many").exit_code == 2
    expect run_command("session.txt --until 61s")
      == failure(2, "--until is after the session's end, at 60s")
  })
}

// No line names the booth's second run.
const skipping_log = """
  machine desk
  machine booth
  message desk 1 100000 booth 1 100010
  message desk 1 1500000 booth 3 20010
  marker late desk 1 2000000
  """

test "a mistake in a log exits with 1, and one in the command with 2" with scenarios {
  with_tool(() => {
    write_log("studio.log", [skipping_log])
    mistake = "line 4: booth has a run 3, but no line names its run 2"
    expect run_command("--log studio.log") == failure(1, "studio.log {mistake}")
    expect run_command(each("--log", "--log -"), input: as_lines([skipping_log]))
      == failure(1, "standard input {mistake}")
    expect run_command("--log studio.log x") == failure(2, "\"x\": no such file or folder")

    write_file("session.txt", scenario_text)
    for arguments in ["--log --until 5s", "--log --seed 1", "session.txt session.txt"] {
      result = run_command(arguments, input: "machine desk\nmarker intro desk 1 500000\n")
      expect result.exit_code == 2 and result.stdout == ""
    }
  })
}
