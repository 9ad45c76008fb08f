// Counters, their readings, and what it means for those to be true.
part proofs/counters

import ./ceilings { Line }
import ./fit { Sample, Span, any_speed, is_at_least, maps_into }
import ./slopes { Ratio, is_at_most }

// A machine's counter from one reset to the next. Each run has a counter of its own, which is
// what keeps the readings from before and after a reset apart.
pub data Counter { machine: Size, run: Size }

pub data Reading { counter: Counter, sample: Sample }

// Where one machine is in its recordings. Runs are numbered from 1.
pub data Position { run: Size, sample: Sample }

// The samples a second that a counter is meant to count.
pub type Rate = Int where 1 <= it <= 10_000_000

// One message's way from one machine to another.
pub data Trip { sent: Reading, received: Reading }
  where sent.counter.machine != received.counter.machine

// The rest describes the real world, which no node can see, for claims to compare answers with.

// True time, in units as fine as you like.
pub spec data Instant { ticks: Int }

// A counter's position over time, which is a rising straight line.
pub spec data Motion { line: Line } where line.slope.rise > 0

// Any steady speeds and offsets at all. One run of a machine has nothing to do with the next.
pub spec data World { motions: SpecMap<Counter, Motion>, otherwise: Motion }

pub spec fn World.motion(self, counter: Counter) -> Motion { @motions.get(counter) else @otherwise }

// Whether the counter is at one of the span's samples at that instant.
pub spec fn World.is_in(self, counter: Counter, span: Span, instant: Instant) -> Bool {
  opaque
  line = @motion(counter).line
  is_at_least(line, instant.ticks, span.first)
    and not is_at_least(line, instant.ticks, span.last + 1)
}

pub spec fn World.shows(self, reading: Reading, instant: Instant) -> Bool {
  @is_in(reading.counter, Span { first: reading.sample, last: reading.sample }, instant)
}

// The line that really takes one counter's positions to another's.
pub spec fn World.relation(self, from: Counter, to: Counter) -> Line {
  opaque
  x = @motion(from).line
  y = @motion(to).line
  Line {
    slope: Ratio { rise: y.slope.rise * x.slope.run, run: y.slope.run * x.slope.rise },
    lift: y.lift * x.slope.rise - y.slope.rise * x.lift,
  }
}

// When a counter reaches a position, in ticks.
pub spec fn World.time_at(self, counter: Counter, position: Int) -> Ratio {
  opaque
  line = @motion(counter).line
  Ratio { rise: line.slope.run * position - line.lift, run: line.slope.rise }
}

// Whether both readings are true and the message took no less than no time, however long that
// was. Neither counter may be over 2^32 times as fast as the other.
pub spec fn World.permits(self, trip: Trip) -> Bool {
  opaque
  any_speed.has(@relation(trip.sent.counter, trip.received.counter).slope)
    and any_speed.has(@relation(trip.received.counter, trip.sent.counter).slope)
    and any sending: Instant {
      any arrival: Instant {
        sending.ticks <= arrival.ticks
          and @shows(trip.sent, sending)
          and @shows(trip.received, arrival)
      }
    }
}
