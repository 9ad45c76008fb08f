// Writes what a real session's logs show.
import unicode
import ./atlas { Atlas, Pair, ordered_pair }
import ./blame { blame }
import ./counters { Counter }
import ./placement { place_exactly }
import ./session { LogFile, Session, Source }
import ./survey { Conflict, Finding, survey }
import ./tables { drift_and_offset, format_clocks, placement_rows }
import ./workstation { Marker, Workstation, measure_crashes }

pub data Report {
  text: Text,
  contradictions: List<Text>,  // a line about each one that the text shows
}

pub fn report_session(session: Session, files: [LogFile]) -> Report {
  machines = measure_crashes(session.machines, session.trips, session.markers)
  atlas = Atlas.of(session.trips)
  var tables = List<Text>()

  pairs = atlas.fits.keys()
    .filter(pair => pair.from.machine < pair.to.machine)
    .sorted_by(pair => (pair.from.machine, pair.to.machine, pair.from.run, pair.to.run))
  if not pairs.is_empty() { tables.push(clock_table(machines, atlas, pairs)) }

  misfits = pairs.filter(pair => atlas.fits[pair].is_contradicted())
  var contradictions = blame_misfits(session, misfits, files)
  for marker in session.markers {
    finding = survey(machines, atlas, marker.reading)
    tables.push(marker_table(machines, marker, finding))
    if finding is :contradicted(conflict) {
      why = describe_conflict(machines, conflict)
      contradictions.push("marker {describe_marker(machines, marker)}: {why}")
    }
  }

  Report { text: tables.join("\n"), contradictions }
}

// A line about each pair of runs that no steady speeds fit.
fn blame_misfits(session: Session, misfits: [Pair], files: [LogFile]) -> List<Text> {
  // Most logs have none, and grouping their trips would take time.
  if misfits.is_empty() { return [] }

  var trips = session.trips.group_by(trip => ordered_pair(trip))
  misfits.map(pair => {
    between = trips.swap_remove(pair) else panic("a pair with a fit has trips")
    lines = describe_lines(blame(pair, between).map(trip => session.sources[trip]), files)
    "{describe_misfit(session.machines, pair)}, as these can't all be true: {lines}"
  })
}

fn clock_table(machines: [Workstation], atlas: Atlas, pairs: [Pair]) -> Text {
  format_clocks(pairs.map(pair => {
    from = machines[pair.from.machine]
    to = machines[pair.to.machine]
    runs: List<Text> = [from.name, "{pair.from.run}", to.name, "{pair.to.run}"]
    runs + drift_and_offset(atlas.fits[pair], from.rate, to.rate)
  }))
}

fn marker_table(machines: [Workstation], marker: Marker, finding: Finding) -> Text {
  var rows: List<List<Text>> = [["machine", "run", "first", "last", "width"]]
  for index, machine in machines {
    name: List<Text> = [machine.name]
    for cells in machine_rows(index, marker, finding) { rows.push(name + cells) }
  }

  table = unicode.format_table(rows, [:left, :right, :right, :right, :right])
  "Marker {describe_marker(machines, marker)}\n{table}"
}

fn machine_rows(index: Size, marker: Marker, finding: Finding) -> List<List<Text>> {
  origin = marker.reading
  match finding {
    :placed(placements) => placement_rows(placements[index])
    :contradicted(_) if index == origin.counter.machine => {
      placement_rows(place_exactly(origin.counter.run, origin.sample))
    }
    :contradicted(_) => [["-", "?", "?", "?", "exchanges contradict"]]
  }
}

fn describe_marker(machines: [Workstation], marker: Marker) -> Text {
  counter = marker.reading.counter
  place = "{machines[counter.machine].name} in run {counter.run} at sample {marker.reading.sample}"
  "{marker.name}, placed on {place}"
}

fn describe_conflict(machines: [Workstation], conflict: Conflict) -> Text {
  match conflict {
    :links(:exchanges(pair)) => describe_misfit(machines, pair)
    :links(:routes(counter)) => "its routes to {describe_run(machines, counter)} disagree"
    :links(:circuit(counter)) =>
      "a loop of links through {describe_run(machines, counter)} disagrees"
    :runs(machine, overlap) => {
      earlier = describe_run(machines, Counter { machine, run: overlap.earlier })
      ending = machines[machine].endings[overlap.earlier - 1]
      end = if ending is :crashed(_) { "crash" } else { "stop" }
      "it's before the {end} of {earlier}, and yet in or after its run {overlap.later}"
    }
  }
}

fn describe_misfit(machines: [Workstation], pair: Pair) -> Text {
  "no steady speeds fit {describe_run(machines, pair.from)} and {describe_run(machines, pair.to)}"
}

fn describe_lines(sources: [Source], files: [LogFile]) -> Text {
  in_order = sources.sorted_by(source => (source.file, source.line))
  in_order.map(source => source.describe(files)).join(", ")
}

fn describe_run(machines: [Workstation], counter: Counter) -> Text {
  "run {counter.run} of {machines[counter.machine].name}"
}
