// Formats the parts of a report that are the same for a simulation and for a log.
import unicode
import ./counters { Rate }
import ./fit { Fit, Span, any_speed }
import ./placement { Placement }
import ./speeds { drift_range }

pub fn format_clocks(rows: [List<Text>]) -> Text {
  heading: List<Text> = ["from", "run", "to", "run", "drift (ppm)", "offset (samples)"]
  "Clocks\n{unicode.format_table([heading] + rows, [:left, :right, :left, :right])}"
}

pub fn drift_and_offset(fit: Fit, from_rate: Rate, to_rate: Rate) -> List<Text> {
  slopes = fit.slopes else return ["contradicted", "contradicted"]
  drift = if slopes == any_speed { "?" } else { drift_range(slopes, from_rate, to_rate) }
  offset = fit.translate(Span { first: 0, last: 0 }).map(span => "{span.first} to {span.last}")
  [drift, offset else "?"]
}

pub fn placement_rows(placement: Placement) -> List<List<Text>> {
  if placement.candidates.is_empty() { return [["-", "-", "-", "-", "not recording"]] }

  var rows = List<List<Text>>()
  for candidate in placement.candidates {
    span = candidate.span else {
      rows.push(["{candidate.run}", "?", "?", "?", "no exchanges bound it"])
      continue
    }

    note = if placement.is_certain { "" } else { "if this run was recording" }
    width = span.last - span.first + 1
    rows.push(["{candidate.run}", "{span.first}", "{span.last}", "{width}", note])
  }

  rows
}
