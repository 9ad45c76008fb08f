// These tests run the real main on a simulated machine.
import server/scenarios { CommandResult, run_command, write_file }

// With no drift or jitter, a delay of 1 ms is 48 samples each way. Rounding adds a little, and so
// does reaching past a run's first or last exchange.
const session = """
  session 1m
  machine desk
  machine booth --start 2s
  machine attic
  link desk booth --delay 1ms
  restart booth --at 30s
  marker early --on desk --at 1s
  marker verse --on booth --at 12s
  marker glitch --on desk --at 30s
  """

const whole_report = """
  After 60s: 234 messages sent, 232 received

  Clocks
  from  run  to     run  drift (ppm)         offset (samples)
  desk    1  booth    1  -74.426 to +74.432  -96058 to -95942
  desk    1  booth    2  -69.369 to +69.374  -1440150 to -1439850

  Marker early, placed on desk at 1s
  machine  true run  true sample  run  first   last  width
  desk            1        48000    1  48000  48000      1
  booth         off            -    -      -      -      -  not recording
  attic           1        48000    1      ?      ?      ?  no exchanges bound it

  Marker verse, placed on booth at 12s
  machine  true run  true sample  run   first    last  width
  desk            1       576000    1  575951  576049     99
  booth           1       480000    1  480000  480000      1
  attic           1       576000    1       ?       ?      ?  no exchanges bound it

  Marker glitch, placed on desk at 30s
  machine  true run  true sample  run    first     last  width
  desk            1      1440000    1  1440000  1440000      1
  booth           2            0    1  1343949  1344000     52  if this run was recording
  booth           2            0    2        0       50     51  if this run was recording
  attic           1      1440000    1        ?        ?      ?  no exchanges bound it
  """

fn with_tool(scene: fn()) {
  scenarios.run(main, autostart: false, files: [("session.txt", session)], scene)
}

test "a report has every marker on every machine, from a file or standard input" with scenarios {
  with_tool(() => {
    expect run_command("session.txt") == CommandResult { stdout: "{whole_report}\n" }
    expect run_command(each("", "-"), input: session)
      == CommandResult { stdout: "{whole_report}\n" }
  })
}

test "--until may be the session's very end" with scenarios {
  with_tool(() => {
    expect run_command("session.txt --until 1m") == CommandResult { stdout: "{whole_report}\n" }
  })
}

test "--until leaves out the markers that haven't been placed yet" with scenarios {
  with_tool(() => {
    stdout = run_command("session.txt --until 12s").stdout
    expect stdout.starts_with("After 12s:") and stdout.contains("verse")
    expect not stdout.contains("glitch")
  })
}

test "a link that has carried nothing has no drift or offset" with scenarios {
  with_tool(() => {
    expect run_command("session.txt --until 1s").stdout.contains("desk    -  booth    -  ?  ")
  })
}

test "--seed changes the network's luck" with scenarios {
  with_tool(() => {
    write_file("noisy.txt", session.replace("--delay 1ms", "--jitter 50ms"))
    expect run_command("noisy.txt") == run_command("noisy.txt --seed 1")
    expect run_command("noisy.txt") != run_command("noisy.txt --seed 2")
  })
}

fn failure(exit_code: u8, message: Str) -> CommandResult {
  CommandResult { exit_code, stderr: "lineup: {message}\n" }
}

test "a mistake in the scenario exits with 1, and one in the command with 2" with scenarios {
  with_tool(() => {
    write_file("binary", [u8(255)])
    expect run_command("binary") == failure(1, "the scenario isn't UTF-8 text")
    expect run_command("", input: "session 1m\nlink a b")
      == failure(1, "line 2: there's no machine a")
    expect run_command("x") == failure(2, "\"x\": no such file or folder")
    expect run_command("session.txt --seed many").exit_code == 2
    expect run_command("session.txt --until 61s")
      == failure(2, "--until is after the session's end, at 60s")
  })
}

test "an empty studio has nothing to report" with scenarios {
  with_tool(() => {
    expect run_command("", input: "session 0s")
      == CommandResult { stdout: "After 0s: 0 messages sent, 0 received\n" }
  })
}
