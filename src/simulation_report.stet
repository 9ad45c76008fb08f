// Writes what the nodes worked out, beside the truth that only the simulation knows.
import unicode
import ./findings { find }
import ./simulation { Placed, Simulation }
import ./tables { drift_and_offset, format_clocks, placement_rows }

pub fn report_simulation(simulation: Simulation) -> Text {
  var text = "After {simulation.now}: {simulation.sent.with_noun("message", "messages")} sent, "
  text.add("{simulation.received.with_commas()} received\n")
  if not simulation.scenario.links.is_empty() { text.add("\n{clock_table(simulation)}") }
  for placed in simulation.placed { text.add("\n{marker_table(simulation, placed)}") }
  text
}

fn clock_table(simulation: Simulation) -> Text {
  var rows = List<List<Text>>()
  for link in simulation.scenario.links {
    rows.append(link_rows(simulation, link.out.from, link.out.to))
  }

  format_clocks(rows)
}

// What one end of a link knows of the other's clock, with a row for each pair of their runs.
fn link_rows(simulation: Simulation, from_index: Size, to_index: Size) -> List<List<Text>> {
  from = simulation.scenario.machines[from_index]
  to = simulation.scenario.machines[to_index]
  fits = simulation.nodes[from_index].atlas.fits
  pairs =
    fits.keys().filter(pair => pair.from.machine == from_index and pair.to.machine == to_index)
  if pairs.is_empty() { return [[from.name, "-", to.name, "-", "?", "?"]] }

  pairs.sorted_by(pair => (pair.from.run, pair.to.run)).map(pair => {
    runs: List<Text> = [from.name, "{pair.from.run}", to.name, "{pair.to.run}"]
    runs + drift_and_offset(fits[pair], from.rate, to.rate)
  })
}

fn marker_table(simulation: Simulation, placed: Placed) -> Text {
  machines = simulation.scenario.machines
  marker = placed.marker
  var rows: List<List<Text>> = [
    ["machine", "true run", "true sample", "run", "first", "last", "width"],
  ]
  for index, placement in find(simulation, placed) {
    machine = machines[index]
    truth: List<Text> = match machine.position(marker.time) {
      some(position) => [machine.name, "{position.run}", "{position.sample}"]
      none => [machine.name, "off", "-"]
    }

    for cells in placement_rows(placement) { rows.push(truth + cells) }
  }

  heading = "Marker {marker.name}, placed on {machines[marker.machine].name} at {marker.time}"
  "{heading}\n{unicode.format_table(rows, [:left, :right, :right, :right, :right, :right, :right])}"
}
