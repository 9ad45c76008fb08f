// All that some messages show about how a studio's counters relate. Each simulated node has an
// atlas of those that it has heard of, and a real session has one for its whole log.
import ./ceilings { Line }
import ./counters { Counter, Trip, World, true_lines_obey }
import ./fit {
  Fit, any_speed, fewer_lines_refine, inbound_point, is_at_least, is_between, outbound_point,
}
import ./slopes { Point }

pub data Pair { from: Counter, to: Counter }

// A trip's two counters, starting with the earlier machine's.
pub fn ordered_pair(trip: Trip) -> Pair {
  from = trip.sent.counter
  to = trip.received.counter
  if from.machine < to.machine { Pair { from, to } } else { Pair { from: to, to: from } }
}

// A trip goes into two fits, one for translating in each direction.
pub type Atlas { pub readonly fits: Map<Pair, Fit> = Map() }
  // A machine's counter is never fitted against itself from another run.
  claim every pair, _ in @fits { pair.from.machine != pair.to.machine }

pub fn Atlas.new() -> Atlas {
  claim result.fits.is_empty()

  Atlas {}
}

// Takes in a whole log's trips at once.
pub fn Atlas.of(trips: [Trip]) -> Atlas {
  // Every trip counts, but only for its own two runs, and nothing else does.
  claim result.reflects(trips)
  claim every pair: Pair {
    result.fits.has(pair) == any trip in trips { joins(trip, pair) }
  }

  var fits = Map<Pair, Fit>()
  groups = trips.group_by(trip => ordered_pair(trip))
  for pair, between in groups {
    invariant every done, fit in fits {
      (any trip in trips { joins(trip, done) })
        and every line: Line { fit.allows(line) == is_left_by(trips, done, line) }
    }

    invariant every trip in trips {
      _rest.has(ordered_pair(trip))
        or (fits.has(Pair { from: trip.sent.counter, to: trip.received.counter })
          and fits.has(Pair { from: trip.received.counter, to: trip.sent.counter }))
    }

    prove every trip in trips { between.has(trip) == (ordered_pair(trip) == pair) }
    prove every trip in between { trips.has(trip) }
    prove trips.has(between[0]) and ordered_pair(between[0]) == pair
    backward = Pair { from: pair.to, to: pair.from }
    fits[pair] = fit_between(pair, between)
    fits[backward] = fit_between(backward, between)
  }

  Atlas { fits }
}

pub spec fn joins(trip: Trip, pair: Pair) -> Bool {
  pair == Pair { from: trip.sent.counter, to: trip.received.counter }
    or pair == Pair { from: trip.received.counter, to: trip.sent.counter }
}

pub fn fit_between(pair: Pair, trips: [Trip]) -> Fit {
  claim every line: Line { result.allows(line) == is_left_by(trips, pair, line) }

  var outbound = List<Point>(), inbound = List<Point>()
  for at, trip in trips {
    invariant every line: Line {
      is_between(line, any_speed, outbound, inbound) == is_left_by(trips[..at], pair, line)
    }

    Trip { sent, received } = trip
    if pair == Pair { from: sent.counter, to: received.counter } {
      outbound.push(outbound_point(sent.sample, received.sample))
    } else if pair == Pair { from: received.counter, to: sent.counter } {
      inbound.push(inbound_point(sent.sample, received.sample))
    }
  }

  Fit.of(outbound, inbound)
}

// Whether every fit still allows the true line.
pub spec fn Atlas.is_true_of(self, world: World) -> Bool {
  every pair, fit in @fits { fit.allows(world.relation(pair.from, pair.to)) }
}

// Whether this atlas knows all that `earlier` did.
pub spec fn Atlas.refines(self, earlier: Atlas) -> Bool {
  every pair, before in earlier.fits { @fits.get(pair) is some(after) and after.refines(before) }
}

// Whether this line between a pair of counters has the trip arrive no sooner than it was sent. A
// trip between any other counters, even other runs of the same machines, says nothing about it.
pub spec fn obeys(line: Line, pair: Pair, trip: Trip) -> Bool {
  Trip { sent, received } = trip
  if pair == Pair { from: sent.counter, to: received.counter } {
    line.is_at_most(sent.sample, received.sample + 1)
  } else if pair == Pair { from: received.counter, to: sent.counter } {
    is_at_least(line, received.sample + 1, sent.sample)
  } else {
    true
  }
}

// Whether the trips leave it possible that this line relates the pair.
pub spec fn is_left_by(trips: [Trip], pair: Pair, line: Line) -> Bool {
  any_speed.has(line.slope) and every trip in trips { obeys(line, pair, trip) }
}

pub spec fn Atlas.allows(self, pair: Pair, line: Line) -> Bool {
  if @fits.get(pair) is some(fit) { fit.allows(line) } else { any_speed.has(line.slope) }
}

// Whether this atlas knows all that the trips show, and nothing more.
pub spec fn Atlas.reflects(self, trips: [Trip]) -> Bool {
  every pair: Pair {
    every line: Line { @allows(pair, line) == is_left_by(trips, pair, line) }
  }
}

// Takes in a trip, and returns whether it ruled out any line.
pub fn Atlas.learn(edit self, trip: Trip) -> Bool {
  // A valid trip never rules out the truth, and nothing is forgotten.
  claim every world: World {
    if (old self).is_true_of(world) and world.permits(trip) {
      @is_true_of(world) and @refines(old self)
    }
  } by {
    true_lines_obey(world, trip)
  }

  // It rules out just the lines that break the trip, and only returns false if there were none.
  claim every pair: Pair {
    every line: Line {
      @allows(pair, line) == ((old self).allows(pair, line) and obeys(line, pair, trip))
        and (result or @allows(pair, line) == (old self).allows(pair, line))
    }
  }

  // A reading only affects the fits of the very run that it was taken in.
  claim every pair: Pair {
    pair == Pair { from: trip.sent.counter, to: trip.received.counter }
      or pair == Pair { from: trip.received.counter, to: trip.sent.counter }
      or @fits.get(pair) == (old self).fits.get(pair)
  }

  Trip { sent, received } = trip
  forward = Pair { from: sent.counter, to: received.counter }
  backward = Pair { from: received.counter, to: sent.counter }
  narrowed_forward =
    @fits.get_or_insert(forward, Fit.new()).add_outbound(sent.sample, received.sample)
  narrowed_backward =
    @fits.get_or_insert(backward, Fit.new()).add_inbound(sent.sample, received.sample)
  narrowed_forward or narrowed_backward
}

// Whether the trip gave one of the few points that its fit still keeps.
pub fn Atlas.keeps(self, trip: Trip) -> Bool {
  Trip { sent, received } = trip
  @fits.get(Pair { from: sent.counter, to: received.counter }) is some(fit)
    and fit.keeps_outbound(sent.sample, received.sample)
}

// The pairs that have a fit, by the counter that they translate from.
pub fn Atlas.pairs_from(self) -> Map<Counter, List<Pair>> {
  claim every pair, _ in @fits { result.get(pair.from) is some(pairs) and pairs.has(pair) }
  claim every _, pairs in result {
    every pair in pairs { @fits.has(pair) }
  }

  @fits.keys().group_by(pair => pair.from)
}

// True trips never contradict each other, and never rule out the true lines.
pub proof fn true_trips_fit(world: World, trips: [Trip]) {
  require every trip in trips { world.permits(trip) }
  claim if Atlas.of(trips) returns atlas {
    atlas.is_true_of(world) and every _, fit in atlas.fits { not fit.is_contradicted() }
  }

  if Atlas.of(trips) returns atlas {
    prove every pair, fit in atlas.fits { fit.allows(world.relation(pair.from, pair.to)) } by {
      spec line = world.relation(pair.from, pair.to)
      prove every trip in trips {
        obeys(line, pair, trip) and if joins(trip, pair) { any_speed.has(line.slope) }
      } by {
        true_lines_obey(world, trip)
      }
    }
  }
}

pub proof fn more_trips_refine(world: World, fewer: [Trip], more: [Trip]) {
  require every trip in more { world.permits(trip) }, every trip in fewer { more.has(trip) }
  claim if Atlas.of(fewer) returns earlier and Atlas.of(more) returns later {
    later.refines(earlier)
  }

  true_trips_fit(world, more)
  if Atlas.of(fewer) returns earlier and Atlas.of(more) returns later {
    prove every pair, before in earlier.fits {
      later.fits.get(pair) is some(after) and after.refines(before)
    } by {
      fewer_lines_refine(before, later.fits[pair])
    }
  }
}
