// Runs one node on each machine of a scenario, over a network that delays and loses messages.
// The nodes are given only their own counter's readings, and never the true time.
part proofs/simulation

import random { Rng }
import ./counters { Position, Reading, Trip }
import ./fit { Sample }
import ./machine { Machine, Time }
import ./node { Message, Node }
import ./scenario { Lane, Marker, Scenario }
import ./truth { instant, position_is_shown, trip_is_permitted, was_read_by, world_of }

// Each lane has its own random numbers, so that editing one link leaves the others' luck alone.
type Wire { lane: Lane, opposite: Size, rng: Rng }

type Event =
  | restart(machine: Size)
  | mark(marker: Size)
  | ping(wire: Size)
  | arrival(wire: Size, message: Message)

// Events at the same time happen in the order that they were scheduled.
type Scheduled { time: Time, order: Int, event: Event }

fn is_sooner(a: Scheduled, b: Scheduled) -> Bool { (a.time, a.order) < (b.time, b.order) }

pub data Placed { marker: Marker, reading: Reading }

// Whether the reading is what the marker's machine really showed as it was placed.
pub spec fn Placed.is_true_of(self, machines: [Machine]) -> Bool {
  @reading.counter.machine == @marker.machine
    and machines.get(@marker.machine) is some(machine)
    and machine.position(@marker.time)
      == Position { run: @reading.counter.run, sample: @reading.sample }
}

pub type Simulation {
  pub readonly scenario: Scenario,
  pub readonly now: Time = 0s,
  pub readonly nodes: List<Node>,
  pub readonly placed: List<Placed> = [],
  pub readonly sent: Int = 0,
  pub readonly received: Int = 0,
  wires: List<Wire> = [],
  queue: Heap<Scheduled> = Heap(),
  scheduled: Int = 0,
}
  // Each machine has its own node, which believes only what's true.
  claim @nodes.size == @scenario.machines.size
  claim every index, node in @nodes {
    node.counter.machine == index and node.is_true_of(world_of(@scenario.machines))
  }

  // Each marker was truly read, and has already been placed.
  claim every placed in @placed {
    placed.is_true_of(@scenario.machines) and placed.marker.time <= @now
  }

  // Time never goes back, and no message arrives before it's sent.
  claim is_heap(@queue.items(), is_sooner)
  claim every next in @queue.items() {
    @now <= next.time and next.event.can_happen(@scenario, next.time)
  }

// Whether this is a later stage of `earlier`, in which no node has forgotten anything.
pub spec fn Simulation.follows(self, earlier: Simulation) -> Bool {
  identical(@scenario, earlier.scenario)
    and @now >= earlier.now
    and earlier.placed.is_prefix_of(@placed)
    and every index, node in @nodes { node.atlas.refines(earlier.nodes[index].atlas) }
}

pub fn Simulation.new(take scenario: Scenario, seed: Int) -> Simulation {
  claim identical(result.scenario, old scenario)

  nodes = List.filled_by(scenario.machines.size, machine => Node.new(machine))
  var simulation = Simulation { scenario: copy scenario, nodes }

  // Restarts go first, so that no reading of a new run is ever labeled with the old one.
  for index, machine in scenario.machines {
    for run in machine.runs[1..] { simulation.schedule(run.start, :restart(index)) }
  }

  for index, marker in scenario.markers { simulation.schedule(marker.time, :mark(index)) }
  for index, link in scenario.links {
    simulation.add_wire(link.out, opposite: 2 * index + 1, seed)
    simulation.add_wire(link.back, opposite: 2 * index, seed)
  }

  simulation
}

fn Simulation.add_wire(edit self, lane: Lane, opposite: Size, seed: Int) {
  proved require @now == 0s
  claim @has_only_scheduled(old self)

  var rng = random.stream(seed, @wires.size)
  @schedule(rng.below(@scenario.interval.micros()) * 1us, :ping(@wires.size))
  @wires.push(Wire { lane, opposite, rng })
}

// Plays everything up to and including `time`.
pub fn Simulation.run_until(edit self, time: Time) {
  require @now <= time <= @scenario.length
  claim @now == time and @follows(old self)

  while @queue.peek() is some(first) and first.time <= time {
    invariant @now <= time and @follows(old self)

    next = @queue.pop(is_sooner) else panic("the queue isn't empty")
    @now = next.time
    @play(next.event)
  }

  @now = time
}

fn Simulation.play(edit self, event: Event) {
  proved require event.can_happen(@scenario, @now)
  claim @now == (old self).now and @follows(old self)

  match event {
    :restart(machine) => @nodes[machine].restart()
    :mark(index) => {
      marker = @scenario.markers[index]
      sample = @sample_on(marker.machine) else panic("a marker's machine is on")
      @placed.push(Placed { marker, reading: @nodes[marker.machine].reading(sample) })
    }
    :ping(wire) => {
      Lane { from, to, .. } = @wires[wire].lane
      if @sample_on(from) is some(sample) { @send(wire, @nodes[from].ping(to, sample)) }
      @schedule(@now + @scenario.interval, :ping(wire))
    }
    :arrival(wire, message) => {
      to = @wires[wire].lane.to
      sample = @sample_on(to) else return
      @received += 1
      proof if message.sent.counter.machine != to {
        trip_is_permitted(
          @scenario.machines,
          Trip { sent: message.sent, received: @nodes[to].reading(sample) },
          @now,
        )
      }

      if @nodes[to].receive(message, sample) is some(reply) { @send(@wires[wire].opposite, reply) }
    }
  }
}

// What a machine's counter reads now, or none if it's off.
fn Simulation.sample_on(self, machine: Size) -> Sample? {
  claim if result is some(sample) {
    reading = @nodes[machine].reading(sample)
    @scenario.machines[machine].position(@now) == Position { run: reading.counter.run, sample }
      and world_of(@scenario.machines).shows(reading, instant(@now))
  }

  position = try @scenario.machines[machine].position(@now)
  if position.run != @nodes[machine].counter.run { panic("a node is told of each restart first") }
  proof position_is_shown(@scenario.machines, @nodes[machine].reading(position.sample), @now)
  position.sample
}

fn Simulation.send(edit self, index: Size, take message: Message) {
  proved require was_sent_by(message, @scenario, @now)
  claim @has_only_scheduled(old self)

  @sent += 1
  edit wire = @wires[index]
  if wire.rng.below(100_000) < wire.lane.loss.units { return }  // A unit is 0.001%.
  delay = wire.lane.delay + wire.rng.between(0, wire.lane.jitter.micros()) * 1us
  @schedule(@now + delay, :arrival(index, message))
}

fn Simulation.schedule(edit self, time: Duration, take event: Event) {
  proved require @now <= time and event.can_happen(@scenario, time)
  claim @has_only_scheduled(old self)

  if time > @scenario.length { return }
  @queue.push(Scheduled { time, order: @scheduled, event }, is_sooner)
  @scheduled += 1
}
