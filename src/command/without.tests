// What --without ignores of a machine, and what it keeps.
import server/scenarios { run_command, write_file }
import ../main { failure, line_up, success, with_tool, write_log }
import ./samples { desk_and_booth, power_cut_log, scenario_text, studio_log, truck_log }

const truckless_report = """
  Clocks
  from   run  to    run  drift (ppm)         offset (samples)
  booth    1  desk    1  -27.500 to +27.501  -14 to 14
  hall     1  loft    1  -15.000 to +15.001  -50008 to -49992

  Marker verse, placed on booth in run 1 at sample 500000
  machine  run   first    last  width
  booth      1  500000  500000      1
  desk       1  499989  500011     23
  hall       1       ?       ?      ?  no exchanges bound it
  loft       1       ?       ?      ?  no exchanges bound it
  truck      1       ?       ?      ?  no exchanges bound it

  Marker bell, placed on hall in run 1 at sample 500000
  machine  run   first    last  width
  booth      1       ?       ?      ?  no exchanges bound it
  desk       1       ?       ?      ?  no exchanges bound it
  hall       1  500000  500000      1
  loft       1  449994  450006     13
  truck      1       ?       ?      ?  no exchanges bound it
  """

test "--without keeps one bad clock from silencing the rest" with scenarios {
  with_tool(() => {
    write_log("studio.log", [studio_log])
    write_log("truck.log", [truck_log])
    expect run_command("--log studio.log truck.log --without truck") == success(truckless_report)
  })
}

// Without a and c, no message is left, although only a message names the second run of a.
const ignored_log = """
  machine a
  machine b
  machine c
  stop a 1 50
  message a 2 5 b 1 100
  message b 1 100 c 1 5
  marker m c 1 7
  """

const ignored_report = """
  Marker m, placed on c in run 1 at sample 7
  machine  run  first  last  width
  a          1      ?     ?      ?  no exchanges bound it
  a          2      ?     ?      ?  no exchanges bound it
  b          1      ?     ?      ?  no exchanges bound it
  c          1      7     7      1
  """

test "a machine that's left out keeps its runs and markers, and is still checked" with scenarios {
  with_tool(() => {
    expect line_up([ignored_log], "--without a --without c --without a") == success(ignored_report)
    expect line_up([ignored_log, "message a 1 51 b 1 0"], "--without a")
      == failure(1, "standard input line 8: sample 51 is past the stop of run 1 of a, at 50")
  })
}

test "a message that --without ignores still names a crashed run" with scenarios {
  with_tool(() => {
    log = ignored_log.replace("stop a 1 50", "message a 1 50 b 1 0")
    expect line_up([log], "--without a --without c") == success(ignored_report)
  })
}

const chorus_report = """
  Clocks
  from   run  to    run  drift (ppm)         offset (samples)
  booth    1  desk    1  -27.500 to +27.501  -14 to 14
  booth    2  desk    1  -14.667 to +14.667  1479988 to 1480012

  Marker chorus, placed on desk in run 1 at sample 2000000
  machine  run    first     last  width
  booth      2   519989   520011     23
  desk       1  2000000  2000000      1
  truck      1        ?        ?      ?  no exchanges bound it
  """

test "a message that --without ignores doesn't show how far a crashed run got" with scenarios {
  with_tool(() => {
    write_log("studio.log", [power_cut_log, "marker chorus desk 1 2000000"])
    write_log("truck.log", ["machine truck", "message booth 1 9000000 truck 1 900020"])
    expect run_command("--log studio.log truck.log --without truck") == success(chorus_report)
    expect run_command("--log studio.log truck.log").exit_code == 4
  })
}

test "--without needs --log, and a machine that's in the log" with scenarios {
  with_tool(() => {
    expect line_up([ignored_log], "--without d") == failure(2, "--without: there's no machine d")

    write_file("session.txt", scenario_text)
    result = run_command("session.txt --without desk")
    expect result.exit_code == 2 and result.stderr.contains("--without needs --log")
  })
}

test "a mistake in the log is reported before an unknown name in --without" with scenarios {
  with_tool(() => {
    log = [desk_and_booth, "machine stage", "stop desk 1 5", "marker slate desk 1 6"]
    expect line_up(log, "--without attic")
      == failure(1, "standard input line 5: sample 6 is past the stop of run 1 of desk, at 5")
  })
}
