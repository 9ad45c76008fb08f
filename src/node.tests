import ./chain { Contradiction, Spans, locate }
import ./fit { Span }

// Three machines with fixed speeds, whose messages wait until a test delivers them.
table Machine | speed: Int {
  desk        | 1000
  booth       | 1001
  stage       | 919
}

data Parcel { to: Machine, message: Message }

// `truth` has the marker's sample on every counter that was running when it was placed.
data Marker { on: Machine, reading: Reading, truth: List<Reading>, last_answer: Spans = Map() }

type Studio {
  now: Int = 0,
  nodes: List<Node> = [Node.new(0), Node.new(1), Node.new(2)],
  started: List<Int> = [0, -700, -31],
  in_flight: List<Parcel> = [],
  everything: Atlas = Atlas.new(),  // what someone who saw every trip would know
}

fn Studio.sample(self, machine: Machine) -> Sample {
  (@now - @started[Int(machine)]) * machine.speed / 1000
}

fn Studio.reading(self, machine: Machine) -> Reading {
  @nodes[Int(machine)].reading(@sample(machine))
}

fn Studio.ping(edit self, from: Machine, to: Machine) {
  @in_flight.push(Parcel { to, message: @nodes[Int(from)].ping(Int(to), @sample(from)) })
}

fn Studio.deliver(edit self, parcel: Parcel) {
  _ = @everything.learn(Trip { sent: parcel.message.sent, received: @reading(parcel.to) })
  now = @sample(parcel.to)
  if @nodes[Int(parcel.to)].receive(parcel.message, now) is some(reply) {
    @in_flight.push(Parcel { to: Machine.all[parcel.message.sent.counter.machine], message: reply })
  }
}

fn Studio.exchange(edit self, from: Machine, to: Machine, delay: Int) {
  @ping(from, to)
  for _ in 0..2 {
    @now += delay
    @deliver(@in_flight.pop() else panic("a ping is always answered"))
  }
}

// Every neighbor in the row desk, booth, stage pings the others, with plenty of delay.
fn Studio.spread_news(edit self) {
  for (from, to) in [(Machine.desk, Machine.booth), (:booth, :stage), (:booth, :desk)] {
    @exchange(from, to, delay: 50)
  }
}

fn is_no_wider(narrow: Spans, wide: Spans) -> Bool {
  wide.all((counter, before) => narrow.get(counter) is some(after) and after.is_within(before))
}

test "a node learns of a machine that it never talks to" {
  var studio = Studio {}
  studio.spread_news()
  studio.now = 10_000
  marker = studio.reading(:desk)
  truth = studio.reading(:stage)
  studio.now = 20_000
  studio.spread_news()
  studio.spread_news()
  expect truth.sample == 9218

  // Two delays of 50 are 92 of the stage's samples each way, and rounding adds up to 2 a hop.
  expect locate(studio.nodes[0].atlas, marker)[truth.counter] == Span { first: 9124, last: 9313 }
}

test "news is sent until it's acknowledged, and then no more" {
  var studio = Studio {}
  studio.exchange(:desk, :booth, delay: 5)
  expect studio.nodes[0].ping(1, 10).news.size == 2
  studio.ping(:desk, :booth)  // This one is never delivered.
  expect studio.nodes[0].ping(1, 10).news.size == 2

  before = studio.nodes[0].log.added
  studio.exchange(:desk, :booth, delay: 5)
  expect studio.nodes[0].ping(1, 20).news == studio.nodes[0].log.since(before)
}

test "a late message doesn't take back an acknowledgment" {
  var studio = Studio {}
  studio.ping(:booth, :desk)
  studio.exchange(:desk, :booth, delay: 5)
  studio.exchange(:desk, :booth, delay: 5)
  acknowledged = studio.nodes[0].neighbors[1].acknowledged
  studio.deliver(studio.in_flight.remove(0))
  expect acknowledged > 0
  expect studio.nodes[0].ping(1, 20).news == studio.nodes[0].log.since(acknowledged)
}

test "a ping from before a restart is filed under the run that sent it" {
  var studio = Studio {}
  studio.ping(:desk, :booth)
  studio.nodes[0].restart()
  studio.started[0] = 0
  for _ in 0..2 { studio.deliver(studio.in_flight.remove(0)) }
  expect studio.nodes[0].log.since(0)
      .map(trip => (trip.sent.counter, trip.received.counter))
      .sorted_by(pair => pair.0.machine)
    == [
      (Counter { machine: 0, run: 1 }, Counter { machine: 1, run: 1 }),
      (Counter { machine: 1, run: 1 }, Counter { machine: 0, run: 2 }),
    ]
}

test "every node hears of a counter that jumped" {
  var studio = Studio {}
  for time in [0, 10_000] {
    studio.now = time
    studio.spread_news()
  }

  studio.started[Int(Machine.stage)] -= 5000
  studio.now = 11_000
  for _ in 0..2 { studio.spread_news() }
  for machine in Machine.all {
    expect locate(
      studio.nodes[Int(machine)].atlas,
      studio.reading(machine),
    ) fails Contradiction.exchanges(_)
  }
}

type Step =
  | wait(u8)
  | ping(Machine, Machine)
  | exchange(Machine, Machine, u8)
  | deliver(u8)
  | repeat(u8)
  | lose(u8)
  | restart(Machine)
  | mark(Machine)

type Steps = List<Step> where it.size <= 40

fn Studio.take_step(edit self, step: Step, edit markers: List<Marker>) {
  match step {
    :wait(time) => @now += Int(time) * Int(time)
    :ping(from, to) => if from != to { @ping(from, to) }
    :exchange(from, to, delay) => if from != to { @exchange(from, to, delay) }
    :deliver(pick) | :repeat(pick) | :lose(pick) => if not @in_flight.is_empty() {
      at = Int(pick) % @in_flight.size
      parcel = if step is :repeat(_) { copy @in_flight[at] } else { @in_flight.remove(at) }
      if step is not :lose(_) { @deliver(parcel) }
    }
    :restart(machine) => {
      @nodes[Int(machine)].restart()
      @started[Int(machine)] = @now
    }
    :mark(on) => markers.push(Marker {
      on,
      reading: @reading(on),
      truth: Machine.all.map(machine => @reading(machine)),
    })
  }
}

test "whatever the network does, ranges hold the truth and never widen" (steps: Steps) {
  var studio = Studio {}, markers = List<Marker>()
  studio.spread_news()
  studio.take_step(:mark(:desk), edit markers)
  for step in steps {
    studio.take_step(step, edit markers)
    for edit marker in markers {
      spans = locate(studio.nodes[Int(marker.on)].atlas, marker.reading)
      expect is_no_wider(spans, marker.last_answer)
      for truth in marker.truth {
        if spans.get(truth.counter) is some(span) { expect span.first <= truth.sample <= span.last }
      }

      marker.last_answer = spans
    }
  }
}

test "once news has spread, each node knows all that the earlier trips showed" (steps: Steps) {
  var studio = Studio {}, markers = List<Marker>()
  studio.take_step(:mark(:stage), edit markers)
  for step in steps { studio.take_step(step, edit markers) }
  everything = copy studio.everything
  studio.spread_news()
  for node in studio.nodes {
    for marker in markers {
      expect is_no_wider(locate(node.atlas, marker.reading), locate(everything, marker.reading))
    }
  }
}
