// A log whose runs have no stops: how far each one got, and where markers fall around its crash.
import server/scenarios { run_command }
import ../main { line_up, success, with_tool, write_log }
import ./samples { desk_and_booth, first_run_trips, power_cut_log, second_run_trips }

const unbounded_report = """
  Clocks
  from   run  to    run  drift (ppm)  offset (samples)
  booth    1  desk    1  ?            ?
  booth    2  desk    1  ?            ?

  Marker late, placed on desk in run 1 at sample 2000000
  machine  run    first     last  width
  booth      1        ?        ?      ?  no exchanges bound it
  booth      2        ?        ?      ?  no exchanges bound it
  desk       1  2000000  2000000      1
  """

test "a missing stop is a crash, and not a mistake" with scenarios {
  with_tool(() => {
    write_log("studio.log", [
      desk_and_booth,
      "message desk 1 100000 booth 1 100010",
      "message desk 1 1500000 booth 2 20010",
      "marker late desk 1 2000000",
    ])
    expect run_command("--log studio.log") == success(unbounded_report)
  })
}

// These two have the messages of `power_cut_log`, each in the log of the machine that received it.
const crash_desk_log = """
  machine desk
  machine booth
  message booth 1 100010 desk 1 100020
  message booth 1 900010 desk 1 900020
  message booth 2 20010 desk 1 1500020
  message booth 2 1520010 desk 1 3000020
  marker verse desk 1 500000
  marker chorus desk 1 2000000
  """

const crash_booth_log = """
  machine booth
  message desk 1 100000 booth 1 100010
  message desk 1 900000 booth 1 900010
  # The power failed here
  message desk 1 1500000 booth 2 20010
  message desk 1 3000000 booth 2 1520010
  """

const crash_report = """
  Clocks
  from   run  to    run  drift (ppm)         offset (samples)
  booth    1  desk    1  -27.500 to +27.501  -14 to 14
  booth    2  desk    1  -14.667 to +14.667  1479988 to 1480012

  Marker verse, placed on desk in run 1 at sample 500000
  machine  run   first    last  width
  booth      1  499989  500011     23
  desk       1  500000  500000      1

  Marker chorus, placed on desk in run 1 at sample 2000000
  machine  run    first     last  width
  booth      2   519989   520011     23
  desk       1  2000000  2000000      1
  """

test "markers are placed before and after a crash" with scenarios {
  with_tool(() => {
    write_log("desk.log", [crash_desk_log])
    write_log("booth.log", [crash_booth_log])
    expect run_command(each("--log desk.log booth.log", "--log booth.log desk.log booth.log"))
      == success(crash_report)
  })
}

const tail_rows = """
  Marker tail, placed on desk in run 1 at sample 1200000
  machine  run    first     last  width
  booth      1  1199980  1200020     41  if this run was recording
  desk       1  1200000  1200000      1
  """

test "a marker past a crashed run's highest sample keeps its whole range" with scenarios {
  with_tool(() => {
    result = line_up([power_cut_log, "marker tail desk 1 1200000"])
    expect result.exit_code == 0 and result.stderr == ""
    expect result.stdout.split_text("\n\n").last() == "{tail_rows}\n"
  })
}

const cough_report = """
  Clocks
  from   run  to    run  drift (ppm)         offset (samples)
  booth    1  desk    1  -27.500 to +27.501  -14 to 14
  booth    2  desk    1  -14.667 to +14.667  1479988 to 1480012

  Marker cough, placed on booth in run 1 at sample 990000
  machine  run   first    last  width
  booth      1  990000  990000      1
  desk       1  989986  990014     29

  Marker bridge, placed on desk in run 1 at sample 950000
  machine  run   first    last  width
  booth      1  949987  950013     27
  desk       1  950000  950000      1
  """

// The bridge is after the first run's last message, so only the cough shows that it was recorded.
test "a marker shows how far a crashed run got" with scenarios {
  with_tool(() => {
    (cough, bridge) = ("marker cough booth 1 990000", "marker bridge desk 1 950000")
    expect line_up([desk_and_booth, cough, second_run_trips, first_run_trips, bridge])
      == success(cough_report)
  })
}

// The booth's second run gets to 1,720,000 and crashes. Its third begins at the desk's 3,990,000.
const crash_and_third_run = """
  message booth 2 1720000 desk 1 3200010
  message desk 1 4000000 booth 3 10010
  message booth 3 10010 desk 1 4000020
  message desk 1 5000000 booth 3 1010010
  message booth 3 1010010 desk 1 5000020
  """

const mixed_report = """
  Clocks
  from   run  to    run  drift (ppm)         offset (samples)
  booth    1  desk    1  -27.500 to +27.501  -14 to 14
  booth    2  desk    1  -14.667 to +12.942  1479988 to 1480012
  booth    3  desk    1  -22.000 to +22.001  3989988 to 3990012

  Marker gap, placed on desk in run 1 at sample 1200000
  machine  run    first     last  width
  booth      -        -        -      -  not recording
  desk       1  1200000  1200000      1

  Marker solo, placed on desk in run 1 at sample 3100000
  machine  run    first     last  width
  booth      2  1619989  1620013     25
  desk       1  3100000  3100000      1

  Marker outro, placed on desk in run 1 at sample 4500000
  machine  run    first     last  width
  booth      3   509989   510011     23
  desk       1  4500000  4500000      1
  """

test "a machine may stop once and crash once" with scenarios {
  with_tool(() => {
    result = line_up([
      desk_and_booth,
      first_run_trips,
      "stop booth 1 1000000",
      second_run_trips,
      crash_and_third_run,
      "marker gap desk 1 1200000",
      "marker solo desk 1 3100000",
      "marker outro desk 1 4500000",
    ])
    expect result == success(mixed_report)
  })
}

const three_endings_report = """
  Clocks
  from   run  to     run  drift (ppm)         offset (samples)
  booth    1  desk     1  -27.500 to +27.501  -14 to 14
  booth    2  desk     1  -14.667 to +14.667  1479988 to 1480012
  desk     1  stage    1  -27.500 to +27.501  -14 to 14
  desk     1  truck    1  -27.500 to +27.501  -14 to 14

  Marker tail, placed on desk in run 1 at sample 1200000
  machine  run    first     last  width
  booth      1  1199980  1200020     41  if this run was recording
  desk       1  1200000  1200000      1
  stage      1  1199980  1200020     41
  truck      -        -        -      -  not recording
  """

// The first runs have the same messages, but the booth's crashed and the truck's stopped.
test "past its last message, a run's row depends on whether it crashed, stopped or went on"
    with scenarios {
  with_tool(() => {
    result = line_up([
      desk_and_booth,
      "machine stage",
      "machine truck",
      first_run_trips,
      second_run_trips,
      first_run_trips.replace("booth", "stage"),
      first_run_trips.replace("booth", "truck"),
      "stop truck 1 1000000",
      "marker tail desk 1 1200000",
    ])
    expect result == success(three_endings_report)
  })
}
