// Logs that can't be true, because a clock wandered or a marker is in two runs of one machine.
// Loops that disagree are in loops.tests.
import server/scenarios { CommandResult, run_command }
import ../main { as_lines, line_up, success, with_tool, write_log }
import ./samples { desk_and_booth, first_run_trips, power_cut_log, studio_log, truck_log }

const truck_report = """
  Clocks
  from   run  to     run  drift (ppm)         offset (samples)
  booth    1  desk     1  -27.500 to +27.501  -14 to 14
  desk     1  truck    1  contradicted        contradicted
  hall     1  loft     1  -15.000 to +15.001  -50008 to -49992

  Marker verse, placed on booth in run 1 at sample 500000
  machine  run   first    last  width
  booth      1  500000  500000      1
  desk       -       ?       ?      ?  exchanges contradict
  hall       -       ?       ?      ?  exchanges contradict
  loft       -       ?       ?      ?  exchanges contradict
  truck      -       ?       ?      ?  exchanges contradict

  Marker bell, placed on hall in run 1 at sample 500000
  machine  run   first    last  width
  booth      1       ?       ?      ?  no exchanges bound it
  desk       1       ?       ?      ?  no exchanges bound it
  hall       1  500000  500000      1
  loft       1  449994  450006     13
  truck      1       ?       ?      ?  no exchanges bound it
  """

const misfit = "no steady speeds fit run 1 of desk and run 1 of truck"

const truck_complaint = "lineup: {misfit}, as these can't all be true: "
  + "truck.log line 2, truck.log line 5, truck.log line 6\n"

test "a clock that wanders is blamed by its lines, and silences the markers that reach it"
    with scenarios {
  with_tool(() => {
    write_log("studio.log", [studio_log])
    write_log("truck.log", [truck_log])
    expect run_command("--log studio.log truck.log") == CommandResult {
      exit_code: 4,
      stdout: "{truck_report}\n",
      stderr: truck_complaint
        + "lineup: marker verse, placed on booth in run 1 at sample 500000: {misfit}\n",
    }

    no_markers = run_command("--log truck.log -", input: as_lines(["machine desk"]))
    expect no_markers.exit_code == 4 and no_markers.stderr == truck_complaint
  })
}

// The result when this marker is in both of the booth's runs. `end` is "stop" or "crash".
fn in_both_runs(report: Str, marker: Str, end: Str) -> CommandResult {
  why = "it's before the {end} of run 1 of booth, and yet in or after its run 2"
  CommandResult { exit_code: 4, stdout: "{report}\n", stderr: "lineup: marker {marker}: {why}\n" }
}

// The booth's second run begins at the desk's 800,000, while its first is still sending messages.
const early_second_run = """
  message desk 1 1500000 booth 2 700010
  message booth 2 700010 desk 1 1500020
  message desk 1 3000000 booth 2 2200010
  message booth 2 2200010 desk 1 3000020
  marker intro desk 1 500000
  marker overlap desk 1 850000
  """

const overlap_marker = "overlap, placed on desk in run 1 at sample 850000"

const overlap_report = """
  Clocks
  from   run  to    run  drift (ppm)         offset (samples)
  booth    1  desk    1  -27.500 to +27.501  -14 to 14
  booth    2  desk    1  -14.667 to +14.667  799978 to 800022

  Marker intro, placed on desk in run 1 at sample 500000
  machine  run   first    last  width
  booth      1  499989  500011     23
  desk       1  500000  500000      1

  Marker overlap, placed on desk in run 1 at sample 850000
  machine  run   first    last  width
  booth      -       ?       ?      ?  exchanges contradict
  desk       1  850000  850000      1
  """

test "a marker that's surely in two runs is contradicted, and exits with 4" with scenarios {
  with_tool(() => {
    expect line_up([desk_and_booth, first_run_trips, "stop booth 1 1000000", early_second_run])
      == in_both_runs(overlap_report, overlap_marker, "stop")
  })
}

test "a marker that's surely both before a crash and in a later run is contradicted"
    with scenarios {
  with_tool(() => {
    expect line_up([desk_and_booth, first_run_trips, early_second_run])
      == in_both_runs(overlap_report, overlap_marker, "crash")
  })
}

// This marker has the wrong run. By then, the booth's second had surely begun.
const slip = "marker slip booth 1 2000000"

const slip_report = """
  Clocks
  from   run  to    run  drift (ppm)         offset (samples)
  booth    1  desk    1  -27.500 to +27.501  -14 to 14
  booth    2  desk    1  -14.667 to +14.667  1479988 to 1480012

  Marker slip, placed on booth in run 1 at sample 2000000
  machine  run    first     last  width
  booth      1  2000000  2000000      1
  desk       -        ?        ?      ?  exchanges contradict

  Marker intro, placed on desk in run 1 at sample 500000
  machine  run   first    last  width
  booth      1  499989  500011     23
  desk       1  500000  500000      1
  """

test "a marker in a run that was surely over is contradicted, even at its highest sample or stop"
    with scenarios {
  with_tool(() => {
    (stop, end) = each(("", "crash"), ("stop booth 1 2000000", "stop"))
    expect line_up([power_cut_log, stop, "marker intro desk 1 500000", slip])
      == in_both_runs(slip_report, "slip, placed on booth in run 1 at sample 2000000", end)
  })
}

test "a contradicted marker still shows how far its crashed run got" with scenarios {
  with_tool(() => {
    stderr = line_up([power_cut_log, "marker good desk 1 1800000", slip]).stderr
    expect stderr.contains("marker slip,") and stderr.contains("marker good,")
  })
}

const bang_report = """
  Clocks
  from   run  to    run  drift (ppm)         offset (samples)
  booth    1  desk    1  -27.500 to +27.501  -14 to 14
  booth    2  desk    1  -14.667 to +14.667  1479988 to 1480012

  Marker bang, placed on booth in run 1 at sample 1479990
  machine  run    first     last  width
  booth      1  1479990  1479990      1
  desk       1  1479963  1480017     55
  """

test "a marker keeps its range if the next run may not have begun" with scenarios {
  with_tool(() => {
    expect line_up([power_cut_log, "marker bang booth 1 1479990"]) == success(bang_report)
  })
}
