// A simulation's report, and what --until and --seed do to it.
import server/scenarios { CommandResult, run_command, write_file }
import ../main { as_lines, failure, success, with_tool }
import ./samples { scenario_text }

const whole_report = """
  After 60s: 234 messages sent, 232 received

  Clocks
  from  run  to     run  drift (ppm)         offset (samples)
  desk    1  booth    1  -74.426 to +74.432  -96058 to -95942
  desk    1  booth    2  -69.369 to +69.374  -1440150 to -1439850

  Marker early, placed on desk at 1s
  machine  true run  true sample  run  first   last  width
  desk            1        48000    1  48000  48000      1
  booth         off            -    -      -      -      -  not recording
  attic           1        48000    1      ?      ?      ?  no exchanges bound it

  Marker verse, placed on booth at 12s
  machine  true run  true sample  run   first    last  width
  desk            1       576000    1  575951  576049     99
  booth           1       480000    1  480000  480000      1
  attic           1       576000    1       ?       ?      ?  no exchanges bound it

  Marker glitch, placed on desk at 30s
  machine  true run  true sample  run    first     last  width
  desk            1      1440000    1  1440000  1440000      1
  booth           2            0    1  1343949  1344000     52  if this run was recording
  booth           2            0    2        0       50     51  if this run was recording
  attic           1      1440000    1        ?        ?      ?  no exchanges bound it
  """

test "a report has every marker on every machine, from a file or standard input" with scenarios {
  with_tool(() => {
    write_file("session.txt", scenario_text)
    expect run_command("session.txt") == success(whole_report)
    expect run_command(each("", "-"), input: scenario_text) == success(whole_report)
  })
}

test "an empty studio has nothing to report" with scenarios {
  with_tool(() => {
    expect run_command("", input: "session 0s") == success("After 0s: 0 messages sent, 0 received")
  })
}

fn run_until(time: Str) -> CommandResult {
  write_file("session.txt", scenario_text)
  run_command("session.txt --until {time}")
}

test "--until may be the session's very end" with scenarios {
  with_tool(() => { expect run_until("1m") == success(whole_report) })
}

test "--until leaves out the markers that haven't been placed yet" with scenarios {
  with_tool(() => {
    stdout = run_until("12s").stdout
    expect stdout.starts_with("After 12s:") and stdout.contains("verse")
    expect not stdout.contains("glitch")
  })
}

test "a link that has carried nothing has no drift or offset" with scenarios {
  with_tool(() => {
    expect run_until("1s").stdout.contains("desk    -  booth    -  ?  ")
  })
}

test "--seed changes the network's luck" with scenarios {
  with_tool(() => {
    write_file("noisy.txt", scenario_text.replace("--delay 1ms", "--jitter 50ms"))
    expect run_command("noisy.txt") == run_command("noisy.txt --seed 1")
    expect run_command("noisy.txt") != run_command("noisy.txt --seed 2")
  })
}

// Four rates, uneven delays and a link that loses everything. `edge` is just before the booth's
// restart, and `gap` is while it's down.
const uneven_studio = """
  session 600us --interval 1us
  machine desk --rate 10000000 --drift 12.500 --start 0us
  machine booth --rate 9600000 --drift -31.000 --start 20us
  restart booth --at 300us --down 40us
  machine stage --rate 4410000 --drift 48.200 --start 0us
  machine truck --rate 1000000 --drift 0.000 --start 0us
  link desk booth --delay 2us --return-delay 3us --jitter 0us --loss 0
  link desk stage --delay 4us --return-delay 4us --jitter 0us --loss 0
  link stage truck --delay 1us --return-delay 1us --jitter 0us --loss 100
  marker verse --on booth --at 150us
  marker edge --on stage --at 299us
  marker gap --on desk --at 320us
  marker outro --on stage --at 500us
  """

const uneven_report = """
  After 0.6ms: 5,819 messages sent, 4,528 received

  Clocks
  from   run  to     run  drift (ppm)               offset (samples)
  desk     1  booth    1  -18309.196 to +18764.505  -226 to -169
  desk     1  booth    2  -19772.118 to +20408.164  -3361 to -3180
  desk     1  stage    1  -13618.757 to +13980.977  -19 to 18
  stage    -  truck    -  ?                         ?

  Marker verse, placed on booth at 0.15ms
  machine  true run  true sample  run  first  last  width
  desk            1         1500    1   1478  1531     54
  booth           1         1247    1   1247  1247      1
  stage           1          661    1    633   693     61
  truck           1          150    1      ?     ?      ?  no exchanges bound it

  Marker edge, placed on stage at 0.299ms
  machine  true run  true sample  run  first  last  width
  desk            1         2990    1   2948  3031     84
  booth           1         2678    1   2608  2687     80  if this run was recording
  stage           1         1318    1   1318  1318      1
  truck           1          299    1      ?     ?      ?  no exchanges bound it

  Marker gap, placed on desk at 0.32ms
  machine  true run  true sample  run  first  last  width
  desk            1         3200    1   3200  3200      1
  booth         off            -    -      -     -      -  not recording
  stage           1         1411    1   1393  1429     37
  truck           1          320    1      ?     ?      ?  no exchanges bound it

  Marker outro, placed on stage at 0.5ms
  machine  true run  true sample  run  first  last  width
  desk            1         5000    1   4959  5043     85
  booth           2         1535    2   1466  1597    132
  stage           1         2205    1   2205  2205      1
  truck           1          500    1      ?     ?      ?  no exchanges bound it
  """

test "markers are placed around a machine's downtime, whatever the rates" with scenarios {
  with_tool(() => {
    write_file("studio.txt", as_lines([uneven_studio]))
    expect run_command("studio.txt") == success(uneven_report)
  })
}

const early_report = """
  After 0.2ms: 1,939 messages sent, 1,493 received

  Clocks
  from   run  to     run  drift (ppm)               offset (samples)
  desk     1  booth    1  -28506.351 to +30017.658  -229 to -167
  desk     1  stage    1  -41295.679 to +43399.347  -19 to 18
  stage    -  truck    -  ?                         ?

  Marker verse, placed on booth at 0.15ms
  machine  true run  true sample  run  first  last  width
  desk            1         1500    1   1478  1531     54
  booth           1         1247    1   1247  1247      1
  stage           1          661    1    633   693     61
  truck           1          150    1      ?     ?      ?  no exchanges bound it
  """

test "--until leaves out the runs that haven't begun yet" with scenarios {
  with_tool(() => {
    expect run_command("--until 200us", input: as_lines([uneven_studio])) == success(early_report)
  })
}

test "a marker can't be placed at the instant that its machine goes down" with scenarios {
  with_tool(() => {
    input = as_lines([
      "session 1m",
      "machine desk",
      "marker cough --on desk --at 30s",
      "restart desk --at 30s --down 1s",
    ])
    expect run_command("", input: input) == failure(1, "line 3: desk is off at 30s")
  })
}
