part of counters

// The true line between two counters obeys every trip between them, in both directions.
pub proof fn true_lines_obey(world: World, trip: Trip) {
  spec forward = world.relation(trip.sent.counter, trip.received.counter)
  spec backward = world.relation(trip.received.counter, trip.sent.counter)

  require world.permits(trip)

  claim any_speed.has(forward.slope) and any_speed.has(backward.slope)
  claim forward.is_at_most(trip.sent.sample, trip.received.sample + 1)
  claim is_at_least(backward, trip.received.sample + 1, trip.sent.sample)

  prove every sending: Instant {
    every arrival: Instant {
      if sending.ticks <= arrival.ticks
          and world.shows(trip.sent, sending)
          and world.shows(trip.received, arrival) {
        forward.is_at_most(trip.sent.sample, trip.received.sample + 1)
          and is_at_least(backward, trip.received.sample + 1, trip.sent.sample)
      }
    }
  } by {
    prove lead(world, trip.sent.counter, sending, trip.sent.sample) >= 0
    prove lead(world, trip.received.counter, arrival, trip.received.sample + 1) < 0

    // Counters only go forward, so the receiver was no further on when the message left.
    prove lead(world, trip.received.counter, sending, trip.received.sample + 1) < 0
  }
}

// A span that covers the true line carries the truth from one counter to the other.
pub proof fn truth_is_carried(
  world: World,
  instant: Instant,
  from: Counter,
  to: Counter,
  source: Span,
  target: Span,
) {
  require world.is_in(from, source, instant), maps_into(world.relation(from, to), source, target)
  claim world.is_in(to, target, instant)

  prove lead(world, from, instant, source.first) >= 0
    and lead(world, from, instant, source.last + 1) < 0

  relation_compares(world, from, to, instant, source.last + 1, target.last + 1)
}

// Two true spans share the true sample.
pub proof fn true_spans_overlap(
  world: World,
  instant: Instant,
  counter: Counter,
  a: Span,
  b: Span,
) {
  require world.is_in(counter, a, instant), world.is_in(counter, b, instant)
  claim a.first <= b.last and b.first <= a.last
  claim world.is_in(
    counter,
    Span { first: max(a.first, b.first), last: min(a.last, b.last) },
    instant,
  )
}

// How far a counter is past a position, in its line's own units.
spec fn lead(world: World, counter: Counter, instant: Instant, position: Int) -> Int {
  line = world.motion(counter).line
  line.slope.rise * instant.ticks + line.lift - line.slope.run * position
}

proof fn relation_compares(
  world: World,
  from: Counter,
  to: Counter,
  instant: Instant,
  x: Int,
  y: Int,
) {
  spec line = world.relation(from, to)
  spec x_lead = lead(world, from, instant, x)
  spec y_lead = lead(world, to, instant, y)
  claim if x_lead >= 0 and y_lead < 0 { line.is_at_most(x, y) and not is_at_least(line, x, y) }
  claim if x_lead < 0 and y_lead >= 0 { is_at_least(line, x, y) and not line.is_at_most(x, y) }

  // Time cancels out, so the line's height above (x, y) depends only on the two leads.
  prove line.slope.rise * x + line.lift - line.slope.run * y
    == y_lead * world.motion(from).line.slope.rise - x_lead * world.motion(to).line.slope.rise
}

pub proof fn later_positions_take_longer(world: World, counter: Counter, a: Int, b: Int) {
  claim is_at_most(world.time_at(counter, a), world.time_at(counter, b)) == (a <= b)
}

// The true line compares the times at which two counters reach their positions.
pub proof fn relation_orders_times(world: World, from: Counter, to: Counter, x: Int, y: Int) {
  spec line = world.relation(from, to)
  claim line.is_at_most(x, y) == is_at_most(world.time_at(from, x), world.time_at(to, y))
  claim is_at_least(line, x, y) == is_at_most(world.time_at(to, y), world.time_at(from, x))
}
