// Reads the logs of a real session. Each line is written like a command, in any order.
import cli
import ./counters { Counter, Reading, Trip }
import ./lines { split_lines, words_before_comment }
import ./machine { Rate }
import ./placement { Count }
import ./scenario { Name }
import ./workstation { Marker, Workstation }

pub data LogFile { name: Text, bytes: List<u8> }

// Where something was said. The file is given by its place among those that were read.
pub data Source { file: Size, line: Size }

pub fn Source.describe(self, files: [LogFile]) -> Text { "{files[@file].name} line {@line}" }

// All but `sources` is sorted and has no repeats, so it doesn't depend on the order of the lines.
pub data Session {
  machines: List<Workstation>,  // Their crashes aren't measured, since trips may yet be left out.
  trips: List<Trip>,
  markers: List<Marker>,
  sources: Map<Trip, Source>,  // the first line that gave each trip
}

// Ignores the messages to and from a machine. Returns false if there's no such machine.
pub fn Session.leave_out(edit self, name: Str) -> Bool {
  machine = @machines.find_where(one => one.name == name) else return false
  @trips.retain(
    trip => trip.sent.counter.machine != machine and trip.received.counter.machine != machine
  )
  true
}

pub data Mistake { source: Source, message: Text }

type Run = Int where 1 <= it <= 1 << 56
type Sample = Int where 0 <= it <= 1 << 48

type Statement =
  | machine(name: Name, MachineOptions)
  | message(from: Name, from_run: Run, sent: Sample, to: Name, to_run: Run, received: Sample)
  | stop(machine: Name, run: Run, sample: Sample)
  | marker(name: Name, machine: Name, run: Run, sample: Sample)

data MachineOptions { rate: Rate = 48_000 }

Statement is cli.Cli

data Line { source: Source, statement: Statement }

pub fn read_session(files: [LogFile]) -> Session {
  lines = read_lines(files)
  var roster = Roster.of(lines)
  var sources = Map<Trip, Source>(), markers = List<Marker>()
  for Line { source, statement } in lines {
    match statement {
      :machine(_, _) => {}
      :message(from, from_run, sent, to, to_run, received) => {
        departure = roster.reading(from, from_run, sent, source)
        arrival = roster.reading(to, to_run, received, source)
        if from == to { refuse(source, "{from} can't send a message to itself") }
        _ = sources.get_or_insert(Trip { sent: departure, received: arrival }, source)
      }
      :stop(machine, run, sample) => _ = roster.reading(machine, run, sample, source)
      :marker(name, machine, run, sample) => {
        markers.push(Marker { reading: roster.reading(machine, run, sample, source), name })
      }
    }
  }

  // This comes first, so that the lines are freed before the sort.
  machines = roster.workstations()
  markers.sort_by(marker => (order(marker.reading), marker.name[..]))
  markers.dedup()
  trips = sources.keys().sorted_by(trip => (order(trip.sent), order(trip.received)))
  Session { machines, trips, markers, sources }
}

fn order(reading: Reading) -> (Int, Int, Int) {
  (reading.counter.machine, reading.counter.run, reading.sample)
}

fn read_lines(files: [LogFile]) -> List<Line> {
  var lines = List<Line>()
  for index, file in files {
    var source = Source { file: index, line: 0 }
    for bytes in split_lines(file.bytes) {
      source.line += 1
      text = bytes.utf8() else refuse(source, "this isn't UTF-8 text")
      words = words_of(text)
      if words.is_empty() { continue }
      statement = plain_message(words)
        else (cli.parse<Statement>("log", words) catch e { refuse(source, "{e}") })
      lines.push(Line { source, statement })
    }
  }

  lines
}

fn words_of(line: Str) -> List<Str> { words_before_comment(line.trim_prefix("\u{feff}")) }

// The last line of each file that says something and has no line ending. A crash may have cut it.
pub fn unended_lines(files: [LogFile]) -> List<Source> {
  var sources = List<Source>()
  for index, file in files {
    if file.bytes.ends_with("\n") { continue }
    lines = split_lines(file.bytes)
    last = lines[lines.size - 1].utf8_lossy()
    if not words_of(last).is_empty() { sources.push(Source { file: index, line: lines.size }) }
  }

  sources
}

// Nearly every line is a message, and this reads the usual kind several times faster than `cli`.
fn plain_message(words: [Str]) -> Statement? {
  ["message", from, from_run, sent, to, to_run, received] = words else return none
  if from.starts_with("-") or to.starts_with("-") { return none }
  :message(
    try Name.of(from),
    try Run.of(try from_run.parse_digits(10)),
    try Sample.of(try sent.parse_digits(10)),
    try Name.of(to),
    try Run.of(try to_run.parse_digits(10)),
    try Sample.of(try received.parse_digits(10)),
  )
}

// The machines, their runs and their stops, which every line is checked against.
type Roster {
  lines: [Line],
  numbers: Map<Text, Size> = Map(),
  entries: List<Entry> = [],
  has_all_runs: Bool = false,  // Until it's true, only the runs that have stops are known.
}

data Entry {
  name: Text,
  rate: Rate,
  stops: Map<Size, Count> = Map(),  // by run
  runs: Set<Size> = Set(),          // those that a line is known to name
  first_unnamed: Size = 1,          // the first that isn't among them
  last_run: Size = 1,               // the highest that's been read so far
}

fn Entry.add_run(edit self, run: Run) {
  @runs.add(run)
  while @runs.has(@first_unnamed) { @first_unnamed += 1 }
}

fn Roster.of(lines: [Line]) -> Roster {
  var rates = Map<Text, Rate>()
  for line in lines {
    :machine(name, options) = line.statement else continue
    rate = rates.get_or_insert(name, options.rate)
    if rate != options.rate { refuse(line.source, "{name} already has a rate of {rate}") }
  }

  var roster = Roster { lines }
  for name in rates.keys().sorted() {
    roster.numbers[name] = roster.entries.size
    roster.entries.push(Entry { name, rate: rates[name] })
  }

  for line in lines {
    :stop(name, run, sample) = line.statement else continue
    edit entry = roster.entries[roster.number(name, line.source)]
    stop = entry.stops.get_or_insert(run, sample)
    if stop != sample {
      refuse(line.source, "run {run} of {name} already has a stop, at {stop}")
    }

    entry.add_run(run)
  }

  roster
}

// This takes another pass over the lines, which a log with all of its stops never needs.
fn Roster.add_all_runs(edit self) {
  lines = @lines
  for line in lines {
    match line.statement {
      :machine(_, _) | :stop(_, _, _) => {}
      :message(from, from_run, _, to, to_run, _) => {
        @add_run(from, from_run)
        @add_run(to, to_run)
      }
      :marker(_, machine, run, _) => @add_run(machine, run)
    }
  }

  @has_all_runs = true
}

// A machine that wasn't declared is refused later, when its line's turn comes.
fn Roster.add_run(edit self, name: Str, run: Run) {
  if @numbers.get(name) is some(machine) { @entries[machine].add_run(run) }
}

fn Roster.number(self, name: Str, source: Source) -> Size {
  @numbers.get(name) else refuse(source, "there's no machine {name}")
}

// This is inline because it's called twice for each message.
inline fn Roster.reading(
  edit self,
  name: Str,
  run: Run,
  sample: Sample,
  source: Source,
) -> Reading {
  machine = @number(name, source)
  if run > @entries[machine].first_unnamed and not @has_all_runs { @add_all_runs() }
  edit entry = @entries[machine]
  if run > entry.first_unnamed {
    refuse(source, "{name} has a run {run}, but no line names its run {entry.first_unnamed}")
  }

  if entry.stops.get(run) is some(stop) and sample > stop {
    refuse(source, "sample {sample} is past the stop of run {run} of {name}, at {stop}")
  }

  entry.last_run = max(entry.last_run, run)
  Reading { counter: Counter { machine, run }, sample }
}

fn Roster.workstations(self) -> List<Workstation> {
  @entries.map(entry => {
    stops = List.filled_by(entry.last_run, at => entry.stops.get(at + 1))
    Workstation(entry.name, entry.rate, stops)
  })
}

fn refuse(source: Source, message: Str) -> never { fail Mistake { source, message } }
