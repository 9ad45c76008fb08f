import random
import ./chain { locate }
import ./counters { Counter }
import ./fit { Span }
import ./helpers { random_scenario }
import ./scenario { parse }

fn played(text: Str, seed: Int = 1) -> Simulation {
  var simulation = Simulation.new(parse(text), seed)
  simulation.run_until(simulation.scenario.length)
  simulation
}

fn Simulation.first_marker_on(self, machine: Size, run: Size) -> Span? {
  origin = @placed[0].reading
  locate(@nodes[origin.counter.machine].atlas, origin).get(Counter { machine, run })
}

const pair = "session 100s\nmachine a\nmachine b --drift 100\nmarker m --on a --at 50s\n"

test "each end pings once an interval, and each ping is answered" {
  simulation = played("{pair}link a b --delay 0s")
  expect simulation.sent == 400 and simulation.received == 400
}

test "a link that loses everything relates nothing" {
  simulation = played("{pair}link a b --loss 100")
  expect simulation.sent == 200 and simulation.received == 0
  expect simulation.first_marker_on(1, run: 1) is none
}

test "a machine that's off neither sends nor receives" {
  simulation = played("{pair}link a b --delay 0s\nrestart b --at 10s --down 20s")
  expect simulation.sent == 400 - 3 * 20 and simulation.received == 400 - 4 * 20
  expect simulation.nodes[1].counter == Counter { machine: 1, run: 2 }
}

test "a marker placed as its machine restarts is in the new run" {
  expect played("{pair}restart a --at 50s").placed[0].reading
    == Reading { counter: Counter { machine: 0, run: 2 }, sample: 0 }
}

test "the range is about as wide as the quickest round trip, and not the jitter" {
  span = played("{pair}link a b --delay 1ms --jitter 5ms", each(1..4)).first_marker_on(1, run: 1)
    else panic("they're linked")

  // b is at 2,400,240, and 1 ms is 48 samples.
  expect 2_400_240 - 60 <= span.first <= 2_400_240 - 48
  expect 2_400_240 + 48 <= span.last <= 2_400_240 + 60
}

test "the seed decides the jitter" {
  text = "{pair}link a b --jitter 500ms"
  expect played(text, 1).first_marker_on(1, 1) == played(text, 1).first_marker_on(1, 1)
  expect played(text, 1).first_marker_on(1, 1) != played(text, 2).first_marker_on(1, 1)
}

test "a link loses about its share of the messages" {
  simulation = played("session 1h\nmachine a\nmachine b\nlink a b --loss 25", each(1..4))

  // About 12,600 are sent, so luck accounts for 0.4% either way.
  expect 735 <= simulation.received * 1000 / simulation.sent <= 765
}

test "a message takes its own direction's delay, and anything up to the jitter more" {
  text = "{pair}link a b --delay 10s --return-delay 20s --jitter 3us"
  var simulation = Simulation.new(parse(text), seed: 1)
  wire = each(0, 1)
  for _ in 0..100 {
    simulation.send(wire, simulation.nodes[wire].ping(1 - wire, 0))
  }

  var times = Set<Int>()
  while simulation.queue.pop(is_sooner) is some(next) {
    if next.event is :arrival(_, _) { times.add(next.time.micros()) }
  }

  expect times == Set.of([0, 1, 2, 3].map(jitter => (wire + 1) * 10_000_000 + jitter))
}

// With no drift and no jitter, every exchange narrows the speed a little, so each one is news.
test "the pings to a machine that's off don't grow with the session" {
  simulation = played("""
    session 10m
    machine a
    machine b
    machine late --start 10m
    link a b
    link a late
    """)

  expect simulation.nodes[0].ping(2, 0).news.size <= 50
}

// A machine that has acknowledged nothing is sent all that a node has stored. Each link here
// carries up to 800 messages, and a pair of runs has two fits.
test "what a node stores and sends is limited by the runs that it knows of" (seed: Int) {
  var rng = random.new(seed)
  var simulation =
    Simulation.new(Scenario { ..parse(random_scenario(edit rng)), interval: 100ms }, seed)
  simulation.run_until(20s)
  stranger = simulation.nodes.size
  for node in simulation.nodes {
    expect node.ping(stranger, 0).news.size <= 30 * node.atlas.fits.size
  }
}
