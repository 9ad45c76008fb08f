// Loops of links in a log: which are contradicted, and which aren't checked.
import server/scenarios { CommandResult, run_command }
import ../main { line_up, success, with_tool }
import ./samples { desk_and_booth, first_run_trips }

// The booth, desk and stage have perfect links, but the one from the stage to the booth is 10
// samples out. The van's link is so slow that its marker's ranges are billions of samples wide.
const loop_log = """
  machine booth
  machine desk
  machine stage
  machine van
  message booth 1 0 desk 1 0
  message desk 1 0 booth 1 0
  message booth 1 10000000000 desk 1 10000000000
  message desk 1 10000000000 booth 1 10000000000
  message desk 1 0 stage 1 0
  message stage 1 0 desk 1 0
  message desk 1 10000000000 stage 1 10000000000
  message stage 1 10000000000 desk 1 10000000000
  message stage 1 0 booth 1 10
  message booth 1 10 stage 1 0
  message stage 1 10000000000 booth 1 10000000010
  message booth 1 10000000010 stage 1 10000000000
  message desk 1 0 van 1 2000000000
  message van 1 2000000000 desk 1 4000000000
  message desk 1 6000000000 van 1 8000000000
  message van 1 8000000000 desk 1 10000000000
  marker slate van 1 5000000000
  """

const loop_report = """
  Clocks
  from   run  to     run  drift (ppm)                  offset (samples)
  booth    1  desk     1  -0.001 to +0.001             -2 to 1
  booth    1  stage    1  -0.001 to +0.001             -12 to -8
  desk     1  stage    1  -0.001 to +0.001             -2 to 1
  desk     1  van      1  -400000.001 to +2000000.003  -10000000012 to 2000000001

  Marker slate, placed on van in run 1 at sample 5000000000
  machine  run       first        last  width
  booth      -           ?           ?      ?  exchanges contradict
  desk       -           ?           ?      ?  exchanges contradict
  stage      -           ?           ?      ?  exchanges contradict
  van        1  5000000000  5000000000      1
  """

test "a loop that disagrees by a few samples is reported, however wide the range" with scenarios {
  with_tool(() => {
    expect run_command("--log", input: "{loop_log}\n") == CommandResult {
      exit_code: 4,
      stdout: "{loop_report}\n",
      stderr: "lineup: marker slate, placed on van in run 1 at sample 5000000000: "
        + "a loop of links through run 1 of stage disagrees\n",
    }
  })
}

// A row of drifting machines with perfect links, which one more link makes into a ring.
const row_of_eight = """
  machine m0
  machine m1
  machine m2
  machine m3
  machine m4
  machine m5
  machine m6
  machine m7
  message m0 1 129160165 m1 1 129161107
  message m0 1 849161092 m1 1 849167290
  message m1 1 27400234 m0 1 27400033
  message m1 1 747406417 m0 1 747400960
  message m1 1 488204191 m2 1 488207754
  message m1 1 960528247 m2 1 960535258
  message m2 1 149322371 m1 1 149321280
  message m2 1 810292872 m1 1 810286956
  message m2 1 141642249 m3 1 141643282
  message m2 1 680690813 m3 1 680695781
  message m3 1 226605253 m2 1 226603598
  message m3 1 824699121 m2 1 824693100
  message m3 1 23560545 m4 1 23560716
  message m3 1 861659978 m4 1 861666267
  message m4 1 97002956 m3 1 97002247
  message m4 1 636059390 m3 1 636054746
  message m4 1 263568034 m5 1 263569957
  message m4 1 802624468 m5 1 802630326
  message m5 1 93163519 m4 1 93162838
  message m5 1 872232957 m4 1 872226589
  message m5 1 16840635 m6 1 16840757
  message m5 1 795910073 m6 1 795915882
  message m6 1 211249523 m5 1 211247980
  message m6 1 750313827 m5 1 750308349
  message m6 1 197808917 m7 1 197810360
  message m6 1 503582703 m7 1 503586378
  message m7 1 30281585 m6 1 30281363
  message m7 1 569349824 m6 1 569345667
  """

// These make it a row of 16.
const eight_more = """
  machine m8
  machine m9
  machine m10
  machine m11
  machine m12
  machine m13
  machine m14
  machine m15
  message m7 1 138767268 m8 1 138768280
  message m7 1 618792414 m8 1 618796930
  message m8 1 89325330 m7 1 89324677
  message m8 1 868411829 m7 1 868405489
  message m8 1 319739082 m9 1 319741415
  message m8 1 858811256 m9 1 858817524
  message m9 1 388386014 m8 1 388383178
  message m9 1 628402091 m8 1 628397503
  message m9 1 20681384 m10 1 20681534
  message m9 1 743609808 m10 1 743615235
  message m10 1 148371020 m9 1 148369936
  message m10 1 687451064 m9 1 687446045
  message m10 1 260699364 m11 1 260701266
  message m10 1 500717193 m11 1 500720847
  message m11 1 447436501 m10 1 447433234
  message m11 1 930355898 m10 1 930349106
  message m11 1 12040981 m12 1 12041068
  message m11 1 740740429 m12 1 740745835
  message m12 1 207418434 m11 1 207416919
  message m12 1 936123201 m11 1 936116367
  message m12 1 438798999 m13 1 438802201
  message m12 1 910200897 m13 1 910207540
  message m13 1 210300225 m12 1 210298689
  message m13 1 746511797 m12 1 746506347
  message m13 1 441682479 m14 1 441685702
  message m13 1 915968095 m14 1 915974780
  message m14 1 269347870 m13 1 269345903
  message m14 1 509372707 m13 1 509368988
  message m14 1 139734458 m15 1 139735477
  message m14 1 681710540 m15 1 681715515
  message m15 1 29323247 m14 1 29323032
  message m15 1 506496106 m14 1 506492408
  """

// This closes the ring of 16.
const true_link = """
  message m15 1 352879089 m0 1 352840452
  message m15 1 576583870 m0 1 576520740
  message m0 1 428200550 m15 1 428247437
  message m0 1 891881147 m15 1 891978807
  """

// The same link, with 12 added to each reading of m0.
const link_12_out = """
  message m15 1 352879089 m0 1 352840464
  message m15 1 576583870 m0 1 576520752
  message m0 1 428200562 m15 1 428247437
  message m0 1 891881159 m15 1 891978807
  """

fn ring_of_16(last_link: Str) -> CommandResult {
  line_up([row_of_eight, eight_more, last_link, "marker chorus m0 1 500000000"])
}

const true_ring_report = """
  Clocks
  from  run  to   run  drift (ppm)           offset (samples)
  m0      1  m1     1  +7.299 to +7.301      -1 to 1
  m0      1  m15    1  +109.499 to +109.501  -1 to 1
  m1      1  m2     1  +7.299 to +7.301      -1 to 1
  m10     1  m11    1  +7.299 to +7.301      -1 to 1
  m10     1  m9     1  -7.300 to -7.299      -1 to 1
  m11     1  m12    1  +7.299 to +7.300      -1 to 1
  m12     1  m13    1  +7.299 to +7.300      -1 to 1
  m13     1  m14    1  +7.298 to +7.300      -1 to 1
  m14     1  m15    1  +7.299 to +7.300      -1 to 1
  m2      1  m3     1  +7.299 to +7.301      -1 to 1
  m3      1  m4     1  +7.299 to +7.300      -1 to 1
  m4      1  m5     1  +7.299 to +7.300      -1 to 1
  m5      1  m6     1  +7.299 to +7.300      -1 to 1
  m6      1  m7     1  +7.299 to +7.300      -1 to 1
  m7      1  m8     1  +7.299 to +7.300      -1 to 1
  m8      1  m9     1  +7.299 to +7.300      -1 to 1

  Marker chorus, placed on m0 in run 1 at sample 500000000
  machine  run      first       last  width
  m0         1  500000000  500000000      1
  m1         1  500003649  500003651      3
  m10        1  500036494  500036506     13
  m11        1  500040145  500040155     11
  m12        1  500043796  500043804      9
  m13        1  500047447  500047453      7
  m14        1  500051098  500051102      5
  m15        1  500054749  500054751      3
  m2         1  500007298  500007302      5
  m3         1  500010947  500010953      7
  m4         1  500014596  500014604      9
  m5         1  500018245  500018255     11
  m6         1  500021894  500021906     13
  m7         1  500025543  500025557     15
  m8         1  500029192  500029208     17
  m9         1  500032843  500032857     15
  """

test "a long loop that's true keeps its ranges" with scenarios {
  with_tool(() => { expect ring_of_16(true_link) == success(true_ring_report) })
}

const bad_ring_report = """
  Clocks
  from  run  to   run  drift (ppm)           offset (samples)
  m0      1  m1     1  +7.299 to +7.301      -1 to 1
  m0      1  m15    1  +109.499 to +109.501  -13 to -11
  m1      1  m2     1  +7.299 to +7.301      -1 to 1
  m10     1  m11    1  +7.299 to +7.301      -1 to 1
  m10     1  m9     1  -7.300 to -7.299      -1 to 1
  m11     1  m12    1  +7.299 to +7.300      -1 to 1
  m12     1  m13    1  +7.299 to +7.300      -1 to 1
  m13     1  m14    1  +7.298 to +7.300      -1 to 1
  m14     1  m15    1  +7.299 to +7.300      -1 to 1
  m2      1  m3     1  +7.299 to +7.301      -1 to 1
  m3      1  m4     1  +7.299 to +7.300      -1 to 1
  m4      1  m5     1  +7.299 to +7.300      -1 to 1
  m5      1  m6     1  +7.299 to +7.300      -1 to 1
  m6      1  m7     1  +7.299 to +7.300      -1 to 1
  m7      1  m8     1  +7.299 to +7.300      -1 to 1
  m8      1  m9     1  +7.299 to +7.300      -1 to 1

  Marker chorus, placed on m0 in run 1 at sample 500000000
  machine  run      first       last  width
  m0         1  500000000  500000000      1
  m1         -          ?          ?      ?  exchanges contradict
  m10        -          ?          ?      ?  exchanges contradict
  m11        -          ?          ?      ?  exchanges contradict
  m12        -          ?          ?      ?  exchanges contradict
  m13        -          ?          ?      ?  exchanges contradict
  m14        -          ?          ?      ?  exchanges contradict
  m15        -          ?          ?      ?  exchanges contradict
  m2         -          ?          ?      ?  exchanges contradict
  m3         -          ?          ?      ?  exchanges contradict
  m4         -          ?          ?      ?  exchanges contradict
  m5         -          ?          ?      ?  exchanges contradict
  m6         -          ?          ?      ?  exchanges contradict
  m7         -          ?          ?      ?  exchanges contradict
  m8         -          ?          ?      ?  exchanges contradict
  m9         -          ?          ?      ?  exchanges contradict
  """

test "a long loop that's out by less than a sample for each link is contradicted" with scenarios {
  with_tool(() => {
    result = ring_of_16(link_12_out)
    expect result.exit_code == 4 and result.stdout == "{bad_ring_report}\n"
    expect result.stderr.starts_with("lineup: marker chorus,")
  })
}

// This closes the ring of eight, with its readings of m0 four samples too low.
const link_4_out = """
  message m7 1 198290386 m0 1 198280249
  message m7 1 918328105 m0 1 918281176
  message m0 1 7240004 m7 1 7240377
  message m0 1 914441172 m7 1 914487903
  """

// The van is off the ring, and its messages take 1,000 samples each way.
const van_log = """
  machine van
  message van 1 99999000 m0 1 100000000
  message m0 1 100000000 van 1 100001000
  message van 1 899999000 m0 1 900000000
  message m0 1 900000000 van 1 900001000
  marker siren van 1 500000000
  """

const van_report = """
  Clocks
  from  run  to   run  drift (ppm)         offset (samples)
  m0      1  m1     1  +7.299 to +7.301    -1 to 1
  m0      1  m7     1  +51.099 to +51.101  3 to 5
  m0      1  van    1  -2.503 to +2.503    -1252 to 1252
  m1      1  m2     1  +7.299 to +7.301    -1 to 1
  m2      1  m3     1  +7.299 to +7.301    -1 to 1
  m3      1  m4     1  +7.299 to +7.300    -1 to 1
  m4      1  m5     1  +7.299 to +7.300    -1 to 1
  m5      1  m6     1  +7.299 to +7.300    -1 to 1
  m6      1  m7     1  +7.299 to +7.300    -1 to 1

  Marker siren, placed on van in run 1 at sample 500000000
  machine  run      first       last  width
  m0         -          ?          ?      ?  exchanges contradict
  m1         -          ?          ?      ?  exchanges contradict
  m2         -          ?          ?      ?  exchanges contradict
  m3         -          ?          ?      ?  exchanges contradict
  m4         -          ?          ?      ?  exchanges contradict
  m5         -          ?          ?      ?  exchanges contradict
  m6         -          ?          ?      ?  exchanges contradict
  m7         -          ?          ?      ?  exchanges contradict
  van        1  500000000  500000000      1
  """

test "a loop is contradicted although the marker's own machine isn't on it" with scenarios {
  with_tool(() => {
    result = line_up([row_of_eight, link_4_out, van_log])
    expect result.exit_code == 4 and result.stdout == "{van_report}\n"
    expect result.stderr.starts_with("lineup: marker siren,")
  })
}

// A message comes back around 500 samples before it left, but the marker has no range on b or c.
const one_way_log = """
  machine a
  machine b
  machine c
  message a 1 1000 b 1 1000
  message b 1 1000 c 1 1000
  message c 1 1000 a 1 500
  marker x a 1 1000
  """

test "a ring of one-way links isn't checked" with scenarios {
  with_tool(() => {
    result = line_up([one_way_log])
    expect result.exit_code == 0 and result.stderr == ""
    expect result.stdout.lines().count(line => line.ends_with("no exchanges bound it")) == 2
  })
}

// The link from the stage to the desk is one-way, and its messages arrive 500 samples too early.
fn ring_of_3(booth_to_stage: Str) -> CommandResult {
  line_up([
    desk_and_booth,
    "machine stage",
    first_run_trips,
    booth_to_stage,
    "message stage 1 100000 desk 1 99500",
    "message stage 1 900000 desk 1 899500",
    "marker slate desk 1 500000",
  ])
}

const two_way_link = """
  message booth 1 100000 stage 1 100010
  message stage 1 100010 booth 1 100020
  message booth 1 900000 stage 1 900010
  message stage 1 900010 booth 1 900020
  """

const checked_report = """
  Clocks
  from   run  to     run  drift (ppm)         offset (samples)
  booth    1  desk     1  -27.500 to +27.501  -14 to 14
  booth    1  stage    1  -27.500 to +27.501  -14 to 14
  desk     1  stage    1  ?                   ?

  Marker slate, placed on desk in run 1 at sample 500000
  machine  run   first    last  width
  booth      -       ?       ?      ?  exchanges contradict
  desk       1  500000  500000      1
  stage      -       ?       ?      ?  exchanges contradict
  """

test "a loop with a one-way link is checked if the marker has a range in each of its runs"
    with scenarios {
  with_tool(() => {
    result = ring_of_3(two_way_link)
    expect result.exit_code == 4 and result.stdout == "{checked_report}\n"
    expect result.stderr.starts_with("lineup: marker slate,")
  })
}

const one_way_link = """
  message booth 1 100000 stage 1 100010
  message booth 1 900000 stage 1 900010
  """

const unchecked_report = """
  Clocks
  from   run  to     run  drift (ppm)         offset (samples)
  booth    1  desk     1  -27.500 to +27.501  -14 to 14
  booth    1  stage    1  ?                   ?
  desk     1  stage    1  ?                   ?

  Marker slate, placed on desk in run 1 at sample 500000
  machine  run   first    last  width
  booth      1  499989  500011     23
  desk       1  500000  500000      1
  stage      1       ?       ?      ?  no exchanges bound it
  """

test "a loop isn't checked if two one-way links leave one of its runs with no range"
    with scenarios {
  with_tool(() => { expect ring_of_3(one_way_link) == success(unchecked_report) })
}
