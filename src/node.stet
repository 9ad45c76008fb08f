// The rules that each workstation follows. A node sees only its own counter and its messages.
//
// It pings its neighbors now and then, and answers their pings. Each message that arrives is a
// trip. A trip that rules out a line is news, and news is passed on until every node has it, so
// any node can translate a position to any machine. Messages may be lost, repeated or reordered.
import ./atlas { Atlas, Pair, is_left_by }
import ./ceilings { Line }
import ./chain { locate }
import ./counters { Counter, Reading, Trip, World }
import ./fit { Fit, Sample, Span, limits_need_both_ways, maps_into }
import ./logbook { Logbook }

pub type Kind = ping | reply

pub data Message {
  kind: Kind,
  sent: Reading,
  news: List<Trip>,  // the end of the sender's log, from where the receiver last acknowledged
  logged: Size,      // how many trips the sender has ever logged
  heard: Size,       // how far the sender has got in the receiver's log
}

data Neighbor {
  acknowledged: Size = 0,  // how far it's known to have got in our log
  heard: Size = 0,         // how far we've got in its log
}

// All of this is saved with the recordings, so it survives a restart.
pub type Node {
  pub readonly counter: Counter,
  pub readonly atlas: Atlas,
  log: Logbook,
  neighbors: Map<Size, Neighbor> = Map(),
  // Every trip that it has seen or been told of, whether or not it was news.
  pub readonly history: ProofOnly<List<Trip>> = proof_only([]),
}
  // No trip is ignored, and none is fitted to runs that it wasn't read in.
  claim @atlas.reflects(@history)
  // The log, which is what it passes on, leaves out nothing that it knows.
  claim @atlas.reflects(@log.trips())

pub spec fn Message.is_true_of(self, world: World) -> Bool {
  every trip in @news { world.permits(trip) }
}

// Whether the message's news is true, and so is its own trip.
pub spec fn Message.is_valid(self, world: World, received: Reading) -> Bool {
  @is_true_of(world)
    and @sent.counter.machine != received.counter.machine
    and world.permits(Trip { sent: @sent, received })
}

pub spec fn Node.is_true_of(self, world: World) -> Bool {
  @atlas.is_true_of(world) and every trip in @log.trips() { world.permits(trip) }
}

// Whether the message has all of this node's log that `machine` hasn't acknowledged.
pub spec fn Node.is_news_for(self, machine: Size, message: Message) -> Bool {
  acknowledged = @neighbors.get(machine)?.acknowledged else 0
  message.logged == @log.added and @log.ends_with(acknowledged, message.news)
}

pub fn Node.new(machine: Size) -> Node {
  claim result.counter == Counter { machine, run: 1 } and result.history.is_empty()
  claim every world: World { result.is_true_of(world) }

  Node { counter: Counter { machine, run: 1 }, atlas: Atlas.new(), log: Logbook.new() }
}

// The counter was reset, so from now on its readings belong to a counter that's never been used.
pub fn Node.restart(edit self) {
  claim @counter.machine == (old self).counter.machine and @counter.run > (old self).counter.run
  claim identical(self, Node { ..old self, counter: @counter })

  @counter.run += 1
}

pub fn Node.reading(self, sample: Sample) -> Reading { Reading { counter: @counter, sample } }

// Starts an exchange with a neighbor. `now` is this node's counter as the message leaves.
pub fn Node.ping(self, machine: Size, now: Sample) -> Message {
  claim result.kind is :ping and result.sent == Reading { counter: @counter, sample: now }
  claim @is_news_for(machine, result)
  claim every world: World {
    if @is_true_of(world) { result.is_true_of(world) }
  }

  @message(:ping, machine, now)
}

// Takes in a message, and returns the reply if it was a ping. `now` is this node's counter.
pub fn Node.receive(edit self, message: Message, now: Sample) -> Message? {
  require message.sent.counter.machine != @counter.machine
  require message.heard <= @log.added  // A neighbor can't have got past the end of the log.
  claim @counter == (old self).counter

  // It takes in the message's own trip, and all of its news.
  claim @history
    == (old self).history + [Trip { sent: message.sent, received: @reading(now) }] + message.news

  // Each ping is answered, and no reply is.
  claim (result is not none) == (message.kind is :ping)
  claim if result is some(reply) {
    reply.kind is :reply
      and reply.sent == Reading { counter: @counter, sample: now }
      and @is_news_for(message.sent.counter.machine, reply)
  }

  // After a valid message, a node still believes and says only what's true, and knows no less.
  claim every world: World {
    if (old self).is_true_of(world) and message.is_valid(world, @reading(now)) {
      @is_true_of(world)
        and @atlas.refines((old self).atlas)
        and if result is some(reply) { reply.is_true_of(world) }
    }
  }

  @learn([Trip { sent: message.sent, received: @reading(now) }] + message.news)

  sender = message.sent.counter.machine
  edit neighbor = @neighbors.get_or_insert(sender, Neighbor {})
  neighbor.heard = max(neighbor.heard, message.logged)
  neighbor.acknowledged = max(neighbor.acknowledged, message.heard)

  if message.kind is :ping { @message(:reply, sender, now) } else { none }
}

fn Node.learn(edit self, trips: [Trip]) {
  claim @counter == (old self).counter and @history == (old self).history + trips
  claim every world: World {
    if (old self).is_true_of(world) and every trip in trips { world.permits(trip) } {
      @is_true_of(world) and @atlas.refines((old self).atlas)
    }
  }

  for trip in trips {
    invariant @atlas.reflects(@history) and @atlas.reflects(@log.trips())

    if @atlas.learn(trip) { @log.add(trip) }
    @history = proof_only(@history + [trip])
  }

  @log.trim(hint: @atlas)
}

fn Node.message(self, kind: Kind, machine: Size, now: Sample) -> Message {
  neighbor = @neighbors.get(machine) else Neighbor {}
  Message {
    kind,
    sent: @reading(now),
    news: @log.since(neighbor.acknowledged),
    logged: @log.added,
    heard: neighbor.heard,
  }
}

// A node's range on a neighbor is no wider than their exchanges force it to be. If every line that
// its trips leave possible puts the position within `limit`, then so does the node.
pub proof fn range_is_narrowest(node: Node, origin: Reading, neighbor: Counter, limit: Span) {
  spec pair = Pair { from: origin.counter, to: neighbor }
  spec position = Span { first: origin.sample, last: origin.sample }

  require every line: Line {
    if is_left_by(node.history, pair, line) { maps_into(line, position, limit) }
  }

  claim if locate(node.atlas, origin) returns spans {
    spans.get(neighbor) is some(span) and span.is_within(limit)
  }

  if locate(node.atlas, origin) returns spans {
    spec fit = node.atlas.fits.get(pair) else Fit.new()
    limits_need_both_ways(fit, position, limit)
    prove spans.get(origin.counter) == position
  }
}
