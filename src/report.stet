// Writes what the nodes worked out, beside the truth that only the simulation knows.
import unicode
import ./findings { find }
import ./placement { Placement }
import ./simulation { Placed, Simulation }

pub fn report(simulation: Simulation) -> Text {
  var text = "After {simulation.now}: {simulation.sent.with_noun("message", "messages")} sent, "
  text.add("{simulation.received.with_commas()} received\n")
  for placed in simulation.placed { text.add("\n{marker_table(simulation, placed)}") }
  text
}

fn marker_table(simulation: Simulation, placed: Placed) -> Text {
  machines = simulation.scenario.machines
  marker = placed.marker
  var rows: List<List<Text>> = [
    ["machine", "true run", "true sample", "run", "first", "last", "width"],
  ]
  for index, placement in find(simulation, placed) {
    machine = machines[index]
    truth: List<Text> = match machine.position(marker.time) {
      some(position) => [machine.name, "{position.run}", "{position.sample}"]
      none => [machine.name, "off", "-"]
    }

    for cells in placement_rows(placement) { rows.push(truth + cells) }
  }

  heading = "Marker {marker.name}, placed on {machines[marker.machine].name} at {marker.time}"
  "{heading}\n{unicode.format_table(rows, [:left, :right, :right, :right, :right, :right, :right])}"
}

fn placement_rows(placement: Placement) -> List<List<Text>> {
  if placement.candidates.is_empty() { return [["-", "-", "-", "-", "not recording"]] }

  var rows = List<List<Text>>()
  for candidate in placement.candidates {
    span = candidate.span else {
      rows.push(["{candidate.run}", "?", "?", "?", "no exchanges bound it"])
      continue
    }

    note = if placement.is_certain { "" } else { "if this run was recording" }
    width = span.last - span.first + 1
    rows.push(["{candidate.run}", "{span.first}", "{span.last}", "{width}", note])
  }

  rows
}
