// Reads the logs of a real session. Each line is written like a command, in any order.
import cli
import ./counters { Counter, Rate, Reading, Trip }
import ./lines { Name, split_lines, words_before_comment }
import ./placement { Count }
import ./workstation { Marker, Workstation }

pub data LogFile { name: Text, bytes: List<u8> }

// Where something was said. The file is given by its place among those that were read.
pub data Source { file: Size, line: Size }

pub fn Source.describe(self, files: [LogFile]) -> Text { "{files[@file].name} line {@line}" }

// All but `sources` is sorted and has no repeats, so it doesn't depend on the order of the lines.
pub data Session {
  machines: List<Workstation>,  // Their crashes aren't measured, since trips may yet be left out.
  trips: List<Trip>,
  markers: List<Marker>,
  sources: Map<Trip, Source>,  // the first line that gave each trip
}

// Ignores the messages to and from a machine. Returns false if there's no such machine.
pub fn Session.leave_out(edit self, name: Str) -> Bool {
  machine = @machines.find_where(one => one.name == name) else return false
  @trips.retain(
    trip => trip.sent.counter.machine != machine and trip.received.counter.machine != machine
  )
  true
}

pub data Mistake { source: Source, message: Text }

type RunNumber = Int where 1 <= it <= 1 << 56

// This has the same values as a Count, but gives both limits so that a mistake's message does too.
type SampleNumber = Int where 0 <= it <= 1 << 48

type Statement =
  | machine(name: Name, MachineOptions)
  | message(
    from: Name,
    from_run: RunNumber,
    sent: SampleNumber,
    to: Name,
    to_run: RunNumber,
    received: SampleNumber,
  )
  | stop(machine: Name, run: RunNumber, sample: SampleNumber)
  | marker(name: Name, machine: Name, run: RunNumber, sample: SampleNumber)

data MachineOptions { rate: Rate = 48_000 }

Statement is cli.Cli

// A line of a log that says something.
data Entry { source: Source, statement: Statement }

pub fn read_session(files: [LogFile]) -> Session {
  entries = read_entries(files)
  roster = Roster.of(entries)
  var sources = Map<Trip, Source>(), markers = List<Marker>()
  for Entry { source, statement } in entries {
    match statement {
      :machine(_, _) => {}
      :message(from, from_run, sent, to, to_run, received) => {
        departure = roster.reading(from, from_run, sent, source)
        arrival = roster.reading(to, to_run, received, source)
        if from == to { refuse(source, "{from} can't send a message to itself") }
        _ = sources.get_or_insert(Trip { sent: departure, received: arrival }, source)
      }
      :stop(machine, run, sample) => _ = roster.reading(machine, run, sample, source)
      :marker(name, machine, run, sample) => {
        markers.push(Marker { reading: roster.reading(machine, run, sample, source), name })
      }
    }
  }

  markers.sort_by(marker => (order(marker.reading), marker.name[..]))
  markers.dedup()
  trips = sources.keys().sorted_by(trip => (order(trip.sent), order(trip.received)))
  Session { machines: roster.workstations(), trips, markers, sources }
}

fn order(reading: Reading) -> (Int, Int, Int) {
  (reading.counter.machine, reading.counter.run, reading.sample)
}

fn read_entries(files: [LogFile]) -> List<Entry> {
  var entries = List<Entry>()
  for index, file in files {
    var source = Source { file: index, line: 0 }
    for bytes in split_lines(file.bytes) {
      source.line += 1
      text = bytes.utf8() else refuse(source, "this isn't UTF-8 text")
      words = words_of(text)
      if words.is_empty() { continue }
      statement = plain_message(words)
        else (cli.parse<Statement>("log", words) catch e { refuse(source, "{e}") })
      entries.push(Entry { source, statement })
    }
  }

  entries
}

fn words_of(line: Str) -> List<Str> { words_before_comment(line.trim_prefix("\u{feff}")) }

// The last line of each file that says something and has no line ending. A crash may have cut it.
pub fn unended_lines(files: [LogFile]) -> List<Source> {
  var sources = List<Source>()
  for index, file in files {
    if file.bytes.ends_with("\n") { continue }
    lines = split_lines(file.bytes)
    last = lines[lines.size - 1].utf8_lossy()
    if not words_of(last).is_empty() { sources.push(Source { file: index, line: lines.size }) }
  }

  sources
}

// Nearly every line is a message, and this reads the usual kind several times faster than `cli`.
fn plain_message(words: [Str]) -> Statement? {
  ["message", from, from_run, sent, to, to_run, received] = words else return none
  if from.starts_with("-") or to.starts_with("-") { return none }
  :message(
    try Name.of(from),
    try RunNumber.of(try from_run.parse_digits(10)),
    try SampleNumber.of(try sent.parse_digits(10)),
    try Name.of(to),
    try RunNumber.of(try to_run.parse_digits(10)),
    try SampleNumber.of(try received.parse_digits(10)),
  )
}

// The machines, their runs and their stops, which every line is checked against.
type Roster { numbers: Map<Text, Size>, members: List<Member> }

data Member {
  name: Text,
  rate: Rate,
  stops: List<Count?>,  // one for each run, until the first that no line names
}

// Each run of a machine that some line names, with its stop if it has one.
type NamedRuns = Map<Size, Count?>

fn Roster.of(entries: [Entry]) -> Roster {
  rates = declared_rates(entries)
  names = rates.keys().sorted()
  var numbers = Map<Text, Size>()
  for number, name in names { numbers[name] = number }

  runs = named_runs(entries, numbers)
  members = names.map(name => {
    Member { name, rate: rates[name], stops: stops_before_gap(runs[numbers[name]]) }
  })

  Roster { numbers, members }
}

fn declared_rates(entries: [Entry]) -> Map<Text, Rate> {
  var rates = Map<Text, Rate>()
  for entry in entries {
    :machine(name, options) = entry.statement else continue
    rate = rates.get_or_insert(name, options.rate)
    if rate != options.rate { refuse(entry.source, "{name} already has a rate of {rate}") }
  }

  rates
}

// Returns each machine's runs, by its number. This refuses a bad stop. A message or a marker on an
// unknown machine is refused later, when its line's turn comes.
fn named_runs(entries: [Entry], numbers: Map<Text, Size>) -> List<NamedRuns> {
  var runs = List.filled(numbers.size, NamedRuns())
  for Entry { source, statement } in entries {
    match statement {
      :machine(_, _) => {}
      :message(from, from_run, _, to, to_run, _) => {
        add_run(edit runs, numbers.get(from), from_run)
        add_run(edit runs, numbers.get(to), to_run)
      }
      :stop(name, run, sample) => {
        edit known = runs[machine_number(numbers, name, source)].get_or_insert(run, none)
        if known is some(stop) and stop != sample {
          refuse(source, "run {run} of {name} already has a stop, at {stop}")
        }

        known = sample
      }
      :marker(_, name, run, _) => add_run(edit runs, numbers.get(name), run)
    }
  }

  runs
}

fn add_run(edit runs: [NamedRuns], machine: Size?, run: RunNumber) {
  if machine is some(number) { _ = runs[number].get_or_insert(run, none) }
}

fn stops_before_gap(runs: NamedRuns) -> List<Count?> {
  var stops = List<Count?>()
  while runs.get(stops.size + 1) is some(stop) { stops.push(stop) }
  stops
}

fn machine_number(numbers: Map<Text, Size>, name: Str, source: Source) -> Size {
  numbers.get(name) else refuse(source, "there's no machine {name}")
}

// This is inline because it's called twice for each message.
inline fn Roster.reading(
  self,
  name: Str,
  run: RunNumber,
  sample: SampleNumber,
  source: Source,
) -> Reading {
  machine = machine_number(@numbers, name, source)
  stops = @members[machine].stops
  if run > stops.size {
    refuse(source, "{name} has a run {run}, but no line names its run {stops.size + 1}")
  }

  if stops[run - 1] is some(stop) and sample > stop {
    refuse(source, "sample {sample} is past the stop of run {run} of {name}, at {stop}")
  }

  Reading { counter: Counter { machine, run }, sample }
}

// A machine that's given no runs has one, with no stop.
fn Roster.workstations(self) -> List<Workstation> {
  @members.map(member => {
    stops: List<Count?> = if member.stops.is_empty() { [none] } else { member.stops }
    Workstation(member.name, member.rate, stops)
  })
}

fn refuse(source: Source, message: Str) -> never { fail Mistake { source, message } }
