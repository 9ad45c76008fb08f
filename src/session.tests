import ./helpers { trip }
import ./placement { Ending }

const sample = """
  marker take#2 desk 1 70  # Lines can come in any order.
  message desk 1 50 booth 2 5
  marker intro booth 1 100
  marker cough desk 1 70

  # The studio
  machine desk
  stop booth 1 100
  machine booth --rate 44100
  machine Van
  message booth 1 20 desk 1 30
  """

fn file(name: Str, text: Str) -> LogFile { LogFile { name, bytes: copy text.bytes } }

const booth = Counter { machine: 1, run: 1 }
const desk = Counter { machine: 2, run: 1 }

test "every kind of line is read, and sorted" {
  first = trip(booth, 20, desk, 30)
  second = trip(desk, 50, Counter { ..booth, run: 2 }, 5)
  expect read_session([file("a", sample)]) == Session {
    machines: [
      Workstation("Van", 48_000, stops: [none]),
      Workstation("booth", 44_100, stops: [100, none]),
      Workstation("desk", 48_000, stops: [none]),
    ],
    trips: [first, second],
    markers: [
      Marker { reading: Reading { counter: booth, sample: 100 }, name: "intro" },
      Marker { reading: Reading { counter: desk, sample: 70 }, name: "cough" },
      Marker { reading: Reading { counter: desk, sample: 70 }, name: "take#2" },
    ],
    sources: Map.of_pairs([
      (first, Source { file: 0, line: 11 }),
      (second, Source { file: 0, line: 2 }),
    ]),
  }
}

test "saying it all again, as Windows would, changes nothing" {
  again = "\u{feff}{sample.replace("\n", "\r\n")}"
  expect read_session([file("a", sample), file("b", again)]) == read_session([file("a", sample)])
}

fn endings_after(lines: Str) -> List<Ending> {
  read_session([file("a", "machine a\nmachine b\n{lines}")]).machines[0].endings
}

test endings_after {
  ""                                    => [:still_recording]
  "stop a 1 5"                          => [:stopped(5)]
  "stop a 2 0\nstop a 1 5"              => [:stopped(5), :stopped(0)]
  "stop a 1 5\nmarker m a 2 9"          => [:stopped(5), :still_recording]
  "stop a 1 5\nmessage a 2 9 b 1 9"     => [:stopped(5), :still_recording]
  "stop a 1 5\nmessage b 1 9 a 2 9"     => [:stopped(5), :still_recording]
  "stop a 2 5\nmarker m a 1 9"          => [:crashed(0), :stopped(5)]
  "marker m a 2 9\nmessage a 1 9 b 1 9" => [:crashed(0), :still_recording]
  "marker m a 3 9\nstop a 2 5\nmessage b 1 9 a 1 9" => [:crashed(0), :stopped(5), :still_recording]
}

fn mistake_in(bytes: [u8]) -> Text {
  files = [file("a", sample), LogFile { name: "b", bytes }]
  _ = read_session(files) catch e { return "{e.source.describe(files)}: {e.message}" }
  "none"
}

test mistake_in {
  "\nlink desk booth"               => "b line 2: unknown command link"
  "machine a --drift 5"             => "b line 1: unknown option --drift"
  "machine a --rate 0"              => "b line 1: --rate must be 1 to 10000000"
  "machine a\u{1b}b"                => "b line 1: NAME: has to be printable"
  "machine desk --rate 48000"       => "none"
  "machine booth"                   => "b line 1: booth already has a rate of 44100"
  "message desk 1 5 booth 1"        => "b line 1: too few arguments for FROM FROM-RUN SENT TO TO-RUN RECEIVED: expected 6"
  "message desk 1 5 attic 1 5"      => "b line 1: there's no machine attic"
  "message booth 1 5 booth 2 5"     => "b line 1: booth can't send a message to itself"
  "message desk 1 5 booth 1 100"    => "none"
  "message desk 1 5 booth 1 101"    => "b line 1: sample 101 is past the stop of run 1 of booth, at 100"
  "message booth 3 5 desk 1 5"      => "none"
  "message booth 4 5 desk 1 5"      => "b line 1: booth has a run 4, but no line names its run 3"
  "message desk 1 5 Van 2 5"        => "b line 1: Van has a run 2, but no line names its run 1"
  "stop attic 1 5"                  => "b line 1: there's no machine attic"
  "stop booth 1 99"                 => "b line 1: run 1 of booth already has a stop, at 100"
  "stop desk 2 5"                   => "none"
  "stop desk 3 5"                   => "b line 1: desk has a run 3, but no line names its run 2"
  "stop desk 1 69"                  => "a line 1: sample 70 is past the stop of run 1 of desk, at 69"
  "marker m attic 1 5"              => "b line 1: there's no machine attic"
  "marker m desk 0 5"               => "b line 1: RUN must be at least 1, and not too large"
  "marker m desk 9000000000000 5"   => "b line 1: desk has a run 9000000000000, but no line names its run 2"
  "marker m desk 1 -1"              => "b line 1: SAMPLE must be 0 to 281474976710656"
  "marker m desk 1 281474976710656" => "none"
  "marker m desk 1 281474976710657" => "b line 1: SAMPLE must be 0 to 281474976710656"
  "marker m desk 1 5 6"             => "b line 1: too many arguments for NAME MACHINE RUN SAMPLE: expected 4"
}

test "a skipped run is blamed on the first line that names a later one, in its turn" {
  expect mistake_in("stop desk 2 5\nmarker m desk 5 0\nstop desk 4 5\nmarker m attic 1 5")
    == "b line 2: desk has a run 5, but no line names its run 3"
  expect mistake_in("stop desk 2 5\nmarker m attic 1 5\nmarker m desk 5 0")
    == "b line 2: there's no machine attic"
}

expect mistake_in([10, 255]) == "b line 2: this isn't UTF-8 text"

test "the quick way of reading a message agrees with the general one" {
  var words: List<Str> = ["message", "a", "1", "2", "b", "3", "4"]
  expect plain_message(words) == :message("a", 1, 2, "b", 3, 4)

  words[each(1..7)] =
    each("0", "007", "+1", "-1", "1_0", "1.0", "281474976710657", "--", "-x", "é", "a\u{1b}")
  if plain_message(words) is some(statement) {
    expect statement == cli.parse<Statement>("log", words)
  }
}
