fn only(sample: Sample) -> Span { Span { first: sample, last: sample } }

// y is 1000 ahead of x, and each message takes 10 samples.
fn round_trip(edit fit: Fit, at: Sample) {
  _ = fit.add_outbound(at, at + 1010)
  _ = fit.add_inbound(at + 1010, at + 20)
}

test "two round trips bound a position between them by the delay" {
  var fit = Fit.new()
  round_trip(edit fit, 0)
  round_trip(edit fit, 48_000)
  expect fit.translate(only(24_000)) == Span { first: 24_989, last: 25_011 }
}

test "the range widens with the distance from the round trips" {
  var fit = Fit.new()
  round_trip(edit fit, 0)
  round_trip(edit fit, 48_000)
  expect fit.translate(only(480_000)) == Span { first: 480_791, last: 481_210 }
}

test "messages in one direction bound nothing" {
  var fit = Fit.new()
  expect fit.add_outbound(0, 1010) and fit.add_outbound(500, 1505)
  expect fit.translate(only(100)) is none
}

test "a message that's repeated, or slower than the others, isn't news" {
  var fit = Fit.new()
  round_trip(edit fit, 0)
  round_trip(edit fit, 48_000)
  expect not fit.add_outbound(0, 1010)
  expect not fit.add_outbound(24_000, 25_500)
  expect fit.add_outbound(24_000, 25_005)
}

test "after a change of speed, the fit gives no answer" {
  var fit = Fit.new()
  round_trip(edit fit, 0)
  round_trip(edit fit, 48_000)
  _ = fit.add_outbound(96_000, 96_500)
  expect fit.slopes is none and fit.translate(only(24_000)) is none
}

test "a position too far off to count is unknown" {
  var fit = Fit.new()
  round_trip(edit fit, 0)
  expect fit.translate(only(each(1 << 48, -(1 << 48)))) is none
}

test "a position in parts of a sample doesn't overflow, however far off it is" {
  var fit = Fit.new()
  round_trip(edit fit, 0)
  expect fit.earliest(-(1 << 110)) is some(found) and found < -(1 << 110)
}

test "a long quiet take keeps only a few points" {
  var fit = Fit.new()
  for second in 0..5000 { round_trip(edit fit, second * 48_000) }
  expect fit.ceilings.points.size + fit.floors.points.size == 4
}

// The model keeps every message, and tries each line that two constraints pin down.
data Limit { x: Int, y: Int, is_ceiling: Bool }
data Candidate { x: Int, y: Int, rise: Int, run: Int }

fn Candidate.scaled_height(self, x: Int) -> Int { @y * @run + @rise * (x - @x) }

fn Candidate.obeys(self, limit: Limit) -> Bool {
  excess = @scaled_height(limit.x) - limit.y * @run
  if limit.is_ceiling { excess <= 0 } else { excess >= 0 }
}

fn model_lines(limits: [Limit]) -> List<Candidate> {
  var lines = List<Candidate>()
  for a in limits {
    lines.push(Candidate { x: a.x, y: a.y, rise: 1, run: 1 << 32 })
    lines.push(Candidate { x: a.x, y: a.y, rise: 1 << 32, run: 1 })
    for b in limits {
      if a.x < b.x and a.y < b.y {
        lines.push(Candidate { x: a.x, y: a.y, rise: b.y - a.y, run: b.x - a.x })
      }
    }
  }

  lines.filter(line => limits.all(limit => line.obeys(limit)))
}

fn model_translation(limits: [Limit], span: Span) -> Span? {
  if limits.all(limit => limit.is_ceiling) or limits.all(limit => not limit.is_ceiling) {
    return none
  }

  lines = model_lines(limits)
  Span {
    first: try lines.map(line => line.scaled_height(span.first).floor_div(line.run)).min(),
    last: try lines.map(line => line.scaled_height(span.last + 1).ceil_div(line.run) - 1).max(),
  }
}

fn model_earliest(limits: [Limit], position: Fine) -> i128? {
  if limits.all(limit => limit.is_ceiling) { return none }
  model_lines(limits)
    .map(line => {
      rise = (position - i128(line.x) * parts) * line.rise
      i128(line.y) * parts + rise.floor_div(line.run)
    })
    .min()
}

// A delay that's below zero makes contradictions likely.
type Delay = Int where -2 <= it <= 12
data Message { is_outbound: Bool, sent: u8, delay: Delay }
type Messages = List<Message> where it.size <= 24

test "a fit agrees with a search of every line" (messages: Messages, first: i16, extra: u8) {
  span = Span { first, last: Int(first) + extra }
  position = i128(first) * parts + parts / 255 * Int(extra)
  var fit = Fit.new(), limits = List<Limit>()
  var outbound = List<Point>(), inbound = List<Point>()
  for message in messages {
    sent = Int(message.sent)
    if message.is_outbound {
      received = sent * 3 / 2 + message.delay
      _ = fit.add_outbound(sent, received)
      outbound.push(outbound_point(sent, received))
      limits.push(Limit { x: sent, y: received + 1, is_ceiling: true })
    } else {
      received = sent * 2 / 3 + message.delay
      _ = fit.add_inbound(sent, received)
      inbound.push(inbound_point(sent, received))
      limits.push(Limit { x: received + 1, y: sent, is_ceiling: false })
    }

    expect fit.is_contradicted() == model_lines(limits).is_empty()
    expect fit.translate(span) == model_translation(limits, span)
    expect fit.earliest(position) == model_earliest(limits, position)

    at_once = Fit.of(outbound, inbound)
    expect at_once.is_contradicted() == fit.is_contradicted()
    expect at_once.translate(span) == fit.translate(span)
  }
}
