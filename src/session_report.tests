// These tests write the log of a random studio, and compare the printed report with its truth.
import random { Rng }
import ./helpers { PrintedTable, printed_tables, random_scenario, whole }
import ./machine { Machine, Time }
import ./scenario { Scenario, parse }
import ./session { read_session }

fn report_of(texts: [Text]) -> Report {
  files = texts.map(text => LogFile { name: "log", bytes: copy text.bytes })
  report_session(read_session(files), files)
}

fn reading_at(machine: Machine, time: Time) -> Text? {
  position = try machine.position(time)
  "{machine.name} {position.run} {position.sample}"
}

// Each marker is named for its time. One at the start of each run with no stop shows that the run
// exists. A run that took no time can't have a marker, so it never crashes.
fn setup_lines(studio: Scenario, edit rng: Rng) -> List<Text> {
  crash_percent = each(0, 70)
  var lines = List<Text>(), marks = studio.markers.map(marker => (marker.machine, marker.time))
  for index, machine in studio.machines {
    lines.push("machine {machine.name} --rate {machine.rate}")
    for at, run in machine.runs {
      match run.end {
        some(end) if end > run.start and rng.below(100) < crash_percent => {
          marks.push((index, run.start))
        }
        some(end) => lines.push("stop {machine.name} {at + 1} {machine.count(end - run.start)}")
        none => marks.push((index, run.start))
      }
    }
  }

  for (index, time) in marks {
    reading = reading_at(studio.machines[index], time) else panic("a marker's machine is on")
    lines.push("marker {time.micros()} {reading}")
  }

  lines
}

// A message arrives up to `slip` before it left, which makes the log untrue.
fn message_lines(studio: Scenario, edit rng: Rng, slip: Duration = 0s) -> List<Text> {
  var lines = List<Text>()
  for link in studio.links {
    for _ in 0..rng.below(20) {
      lane = if rng.below(2) == 0 { link.out } else { link.back }
      time = rng.between(1000, 20_000) * 1ms
      arrival = time + lane.delay + lane.jitter * rng.below(10) / 10 - slip * rng.below(10) / 9
      sent = reading_at(studio.machines[lane.from], time) else continue
      received = reading_at(studio.machines[lane.to], arrival) else continue
      lines.push("message {sent} {received}")
    }
  }

  lines
}

fn marker_tables(report: Report) -> List<PrintedTable> { printed_tables(report.text, "Marker") }

// A title begins "Marker NAME, placed on MACHINE".
fn marker_name(marker: PrintedTable) -> Text { marker.title[1].trim_suffix(",") }
fn own_machine(marker: PrintedTable) -> Text { marker.title[4] }

fn includes(row: [Text], run: Int, first: Int, last: Int) -> Bool {
  row[1] == "{run}" and (row[2] == "?" or (whole(row[2]) <= first and last <= whole(row[3])))
}

test "a true log has no contradiction, and each of its rows is true" (seed: Int) {
  var rng = random.new(seed)
  studio = parse(random_scenario(edit rng))
  report = report_of([(setup_lines(studio, edit rng) + message_lines(studio, edit rng)).join("\n")])
  expect report.contradictions.is_empty() and not report.text.contains("contradict")
  for marker in marker_tables(report) {
    for machine in studio.machines {
      rows = marker.rows.filter(row => row[0] == machine.name)
      is_certain = rows.any(row => row.size == 5)
      expect rows.size == 1 or (rows.size > 1 and not is_certain)
      match machine.position(whole(marker_name(marker)) * 1us) {
        some(truth) => expect rows.any(row => includes(row, truth.run, truth.sample, truth.sample))
        none => expect not is_certain
      }
    }
  }
}

test "more true messages never widen a row" (seed: Int) {
  var rng = random.new(seed)
  studio = parse(random_scenario(edit rng))
  fewer = (setup_lines(studio, edit rng) + message_lines(studio, edit rng)).join("\n")
  before = marker_tables(report_of([fewer]))
  for at, marker in marker_tables(report_of([fewer, message_lines(studio, edit rng).join("\n")])) {
    for row in marker.rows {
      wider = before[at].rows.filter(other => other[0] == row[0])
      if row[2] == "?" {
        expect wider.has(row)
      } else if row[2] != "-" {
        expect wider.any(other => includes(other, whole(row[1]), whole(row[2]), whole(row[3])))
      }
    }
  }
}

fn doubtful_lines(edit rng: Rng) -> List<Text> {
  studio = parse(random_scenario(edit rng))
  slip = [0s, 50us, 5ms, 1s][rng.below(4)]
  setup_lines(studio, edit rng) + message_lines(studio, edit rng, slip)
}

test "the order of files and lines, and any repeats, never change the report" (seed: Int) {
  var rng = random.new(seed)
  lines = doubtful_lines(edit rng)
  var mixed = lines + List.filled_by(rng.below(30), _ => lines[rng.below(lines.size)])
  rng.shuffle(edit mixed)
  files = mixed.chunks(rng.between(1, mixed.size)).map(chunk => chunk.join("\n"))
  expect report_of(files).text == report_of([lines.join("\n")]).text
}

test "each contradiction is told, and leaves a marker only its own machine's range" (seed: Int) {
  var rng = random.new(seed)
  report = report_of([doubtful_lines(edit rng).join("\n")])
  markers = marker_tables(report).filter(marker => marker.rows.any(row => row.has("contradict")))
  misfits = report.text.lines().count(line => line.ends_with("contradicted"))
  expect report.contradictions.size == misfits + markers.size
  for at, marker in markers {
    expect report.contradictions[misfits + at].starts_with("marker {marker_name(marker)},")
    for row in marker.rows {
      if row[0] == own_machine(marker) {
        expect row.size == 5 and row[4] == "1"
      } else {
        expect row[1..].join(" ") == "- ? ? ? exchanges contradict"
      }
    }
  }
}

// The highest sample of each run that crashed, by machine and run, as a person would look it up.
fn search_for_stops(lines: [Text]) -> Map<(Text, Int), Int> {
  var highest = Map<(Text, Int), Int>(), stopped = Set<(Text, Int)>()
  for line in lines {
    words = line.words().list()
    readings: List<Int> = match words[0] {
      "message" => [1, 4]
      "marker" => [2]
      "stop" => [1]
      else => []
    }

    for at in readings {
      run = (Text(words[at]), whole(words[at + 1]))
      highest[run] = max(highest.get(run) else 0, whole(words[at + 2]))
      if words[0] == "stop" { stopped.add(run) }
    }
  }

  runs = highest.keys()
  highest.retain((run, _) => not stopped.has(run) and runs.has((run.0, run.1 + 1)))
  highest
}

// What's left of a row once the samples past its run's stop are cut off.
fn cut_off(take row: List<Text>, stops: Map<(Text, Int), Int>) -> List<Text>? {
  if row.has("not") { return none }
  last = row[3].to_int() else return row
  stop = stops.get((row[0], whole(row[1]))) else return row
  if last <= stop { return row }

  expect row[5..].join(" ") == "if this run was recording"
  if whole(row[2]) > stop { return none }
  row[3] = "{stop}"
  row[4] = "{stop - whole(row[2]) + 1}"
  row
}

test "a crash is like a typed-in stop, except that it cuts no range off" (seed: Int) {
  var rng = random.new(seed)
  lines = doubtful_lines(edit rng)
  stops = search_for_stops(lines)
  found = report_of([lines.join("\n")])
  typed = report_of(lines + stops.map((run, sample) => "stop {run.0} {run.1} {sample}"))
  expect found.contradictions.size == typed.contradictions.size
  expect marker_tables(found).map(marker => marker.rows.filter_map(row => cut_off(row, stops)))
    == marker_tables(typed).map(marker => marker.rows.filter(row => not row.has("not")))
}
