// Where --log reads from, the report of an ordinary log, and the mistakes that it refuses.
import server/scenarios { CommandResult, run_command }
import ../main { as_lines, failure, line_up, success, with_tool, write_log }
import ./samples { desk_and_booth, desk_log, first_run_trips, restart_log }

// The other half of `desk_log`.
const booth_log = """
  machine booth --rate 48000
  message desk 1 480000 booth 1 384034
  message desk 1 4800000 booth 1 4704250
  marker cough booth 1 1000000
  """

const two_logs_report = """
  Clocks
  from   run  to    run  drift (ppm)         offset (samples)
  booth    1  desk    1  -55.090 to -44.905  95982 to 96009

  Marker cough, placed on booth in run 1 at sample 1000000
  machine  run    first     last  width
  booth      1  1000000  1000000      1
  desk       1  1095934  1095957     24

  Marker chorus, placed on desk in run 1 at sample 2400000
  machine  run    first     last  width
  booth      1  2304108  2304132     25
  desk       1  2400000  2400000      1
  """

test "--log reads its files, or standard input, as one log" with scenarios {
  with_tool(() => {
    write_log("desk.log", [desk_log])
    write_log("booth.log", [booth_log])
    expected = success(two_logs_report)
    expect run_command(each("--log desk.log booth.log", "booth.log desk.log booth.log --log"))
      == expected
    expect line_up([desk_log, booth_log]) == expected
    expect run_command("--log - desk.log -", input: as_lines([booth_log])) == expected
    expect run_command("--log") == CommandResult {}
  })
}

const restart_report = """
  Clocks
  from   run  to     run  drift (ppm)         offset (samples)
  booth    1  desk     1  -27.500 to +27.501  -14 to 14
  booth    2  desk     1  -14.667 to +14.667  1479988 to 1480012
  desk     1  stage    1  -7.414 to +7.414    -20024 to -19976

  Marker edge, placed on desk in run 1 at sample 999995
  machine  run    first     last  width
  booth      1   999981  1000000     20  if this run was recording
  desk       1   999995   999995      1
  stage      1  1979968  1980012     45
  van        1        ?        ?      ?  no exchanges bound it

  Marker late, placed on desk in run 1 at sample 2000000
  machine  run    first     last  width
  booth      2   519989   520011     23
  desk       1  2000000  2000000      1
  stage      1  3979978  3980022     45
  van        1        ?        ?      ?  no exchanges bound it

  Marker solo, placed on stage in run 1 at sample 980000
  machine  run   first    last  width
  booth      1  499978  500022     45
  desk       1  499989  500011     23
  stage      1  980000  980000      1
  van        1       ?       ?      ?  no exchanges bound it

  Marker gap, placed on stage in run 1 at sample 2380000
  machine  run    first     last  width
  booth      -        -        -      -  not recording
  desk       1  1199989  1200011     23
  stage      1  2380000  2380000      1
  van        1        ?        ?      ?  no exchanges bound it
  """

test "a log may have restarts, repeats and machines that nothing reaches" with scenarios {
  with_tool(() => { expect line_up([restart_log]) == success(restart_report) })
}

const third_run = """
  message desk 1 1500000 booth 3 20010
  message booth 3 20010 desk 1 1500020
  marker late desk 1 2000000
  """

test "a skipped run is a mistake, however high the next one is" with scenarios {
  with_tool(() => {
    (lines, run) = each((third_run, 3), ("marker late booth 99999999999999 5", 99_999_999_999_999))
    write_log("studio.log", [desk_and_booth, first_run_trips, lines])
    expect run_command("--log studio.log")
      == failure(1, "studio.log line 7: booth has a run {run}, but no line names its run 2")
  })
}
