// Runs one node on each machine of a scenario, over a network that delays and loses messages.
// The nodes are given only their own counter's readings, and never the true time.
import random { Rng }
import ./counters { Reading }
import ./machine { Machine, Position, Time }
import ./node { Message, Node }
import ./scenario { Lane, Marker, Scenario }

// Each lane has its own random numbers, so that editing one link leaves the others' luck alone.
type Wire { lane: Lane, opposite: Size, rng: Rng }

type Event =
  | restart(machine: Size)
  | mark(marker: Size)
  | ping(wire: Size)
  | arrival(wire: Size, message: Message)

// Events at the same time happen in the order that they were scheduled.
type Scheduled { time: Time, order: Int, event: Event }

fn is_sooner(a: Scheduled, b: Scheduled) -> Bool { (a.time, a.order) < (b.time, b.order) }

pub data Placed { marker: Marker, reading: Reading }

// Whether the reading is what the marker's machine really showed as it was placed.
pub spec fn Placed.is_true_of(self, machines: [Machine]) -> Bool {
  @reading.counter.machine == @marker.machine
    and machines.get(@marker.machine) is some(machine)
    and machine.position(@marker.time)
      == Position { run: @reading.counter.run, sample: @reading.sample }
}

pub type Simulation {
  pub readonly scenario: Scenario,
  pub readonly now: Time = 0s,
  pub readonly nodes: List<Node>,
  pub readonly placed: List<Placed> = [],
  pub readonly sent: Int = 0,
  pub readonly received: Int = 0,
  wires: List<Wire> = [],
  queue: Heap<Scheduled> = Heap(),
  scheduled: Int = 0,
}

pub fn Simulation.new(take scenario: Scenario, seed: Int) -> Simulation {
  nodes = List.filled_by(scenario.machines.size, machine => Node.new(machine))
  var simulation = Simulation { scenario: copy scenario, nodes }

  // Restarts go first, so that no reading of a new run is ever labeled with the old one.
  for index, machine in scenario.machines {
    for run in machine.runs[1..] { simulation.schedule(run.start, :restart(index)) }
  }

  for index, marker in scenario.markers { simulation.schedule(marker.time, :mark(index)) }
  for index, link in scenario.links {
    simulation.add_wire(link.out, opposite: 2 * index + 1, seed)
    simulation.add_wire(link.back, opposite: 2 * index, seed)
  }

  simulation
}

fn Simulation.add_wire(edit self, lane: Lane, opposite: Size, seed: Int) {
  var rng = random.stream(seed, @wires.size)
  @schedule(rng.below(@scenario.interval.micros()) * 1us, :ping(@wires.size))
  @wires.push(Wire { lane, opposite, rng })
}

// Plays everything up to and including `time`.
pub fn Simulation.run_until(edit self, time: Time) {
  require @now <= time <= @scenario.length

  while @queue.peek() is some(first) and first.time <= time {
    next = @queue.pop(is_sooner) else panic("the queue isn't empty")
    @now = next.time
    @play(next.event)
  }

  @now = time
}

fn Simulation.play(edit self, event: Event) {
  match event {
    :restart(machine) => @nodes[machine].restart()
    :mark(index) => {
      marker = @scenario.markers[index]
      sample = @sample_on(marker.machine) else panic("a marker's machine is on")
      @placed.push(Placed { marker, reading: @nodes[marker.machine].reading(sample) })
    }
    :ping(wire) => {
      Lane { from, to, .. } = @wires[wire].lane
      if @sample_on(from) is some(sample) { @send(wire, @nodes[from].ping(to, sample)) }
      @schedule(@now + @scenario.interval, :ping(wire))
    }
    :arrival(wire, message) => {
      to = @wires[wire].lane.to
      sample = @sample_on(to) else return
      @received += 1
      if @nodes[to].receive(message, sample) is some(reply) { @send(@wires[wire].opposite, reply) }
    }
  }
}

// What a machine's counter reads now, or none if it's off.
fn Simulation.sample_on(self, machine: Size) -> Int? {
  @scenario.machines[machine].position(@now)?.sample
}

fn Simulation.send(edit self, index: Size, take message: Message) {
  @sent += 1
  edit wire = @wires[index]
  if wire.rng.below(100_000) < wire.lane.loss.units { return }  // A unit is 0.001%.
  delay = wire.lane.delay + wire.rng.between(0, wire.lane.jitter.micros()) * 1us
  @schedule(@now + delay, :arrival(index, message))
}

fn Simulation.schedule(edit self, time: Duration, take event: Event) {
  if time > @scenario.length { return }
  @queue.push(Scheduled { time, order: @scheduled, event }, is_sooner)
  @scheduled += 1
}
