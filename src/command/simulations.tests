// A simulation's report, and what --until and --seed do to it.
import server/scenarios { CommandResult, run_command, write_file }
import ../main { success, with_tool }
import ./samples { scenario_text }

const whole_report = """
  After 60s: 234 messages sent, 232 received

  Clocks
  from  run  to     run  drift (ppm)         offset (samples)
  desk    1  booth    1  -74.426 to +74.432  -96058 to -95942
  desk    1  booth    2  -69.369 to +69.374  -1440150 to -1439850

  Marker early, placed on desk at 1s
  machine  true run  true sample  run  first   last  width
  desk            1        48000    1  48000  48000      1
  booth         off            -    -      -      -      -  not recording
  attic           1        48000    1      ?      ?      ?  no exchanges bound it

  Marker verse, placed on booth at 12s
  machine  true run  true sample  run   first    last  width
  desk            1       576000    1  575951  576049     99
  booth           1       480000    1  480000  480000      1
  attic           1       576000    1       ?       ?      ?  no exchanges bound it

  Marker glitch, placed on desk at 30s
  machine  true run  true sample  run    first     last  width
  desk            1      1440000    1  1440000  1440000      1
  booth           2            0    1  1343949  1344000     52  if this run was recording
  booth           2            0    2        0       50     51  if this run was recording
  attic           1      1440000    1        ?        ?      ?  no exchanges bound it
  """

test "a report has every marker on every machine, from a file or standard input" with scenarios {
  with_tool(() => {
    write_file("session.txt", scenario_text)
    expect run_command("session.txt") == success(whole_report)
    expect run_command(each("", "-"), input: scenario_text) == success(whole_report)
  })
}

test "an empty studio has nothing to report" with scenarios {
  with_tool(() => {
    expect run_command("", input: "session 0s") == success("After 0s: 0 messages sent, 0 received")
  })
}

fn run_until(time: Str) -> CommandResult {
  write_file("session.txt", scenario_text)
  run_command("session.txt --until {time}")
}

test "--until may be the session's very end" with scenarios {
  with_tool(() => { expect run_until("1m") == success(whole_report) })
}

test "--until leaves out the markers that haven't been placed yet" with scenarios {
  with_tool(() => {
    stdout = run_until("12s").stdout
    expect stdout.starts_with("After 12s:") and stdout.contains("verse")
    expect not stdout.contains("glitch")
  })
}

test "a link that has carried nothing has no drift or offset" with scenarios {
  with_tool(() => {
    expect run_until("1s").stdout.contains("desk    -  booth    -  ?  ")
  })
}

test "--seed changes the network's luck" with scenarios {
  with_tool(() => {
    write_file("noisy.txt", scenario_text.replace("--delay 1ms", "--jitter 50ms"))
    expect run_command("noisy.txt") == run_command("noisy.txt --seed 1")
    expect run_command("noisy.txt") != run_command("noisy.txt --seed 2")
  })
}
