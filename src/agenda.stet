// Chooses which counter's position to carry on to its neighbors next. Any order gives the same
// ranges in the end, but a poor one can take a hundred times as long.
//
// A span only gets longer in time as it's carried, so the briefest one is the likeliest to be
// final, and it goes first. That's Dijkstra's method. But a span's two ends can come by different
// routes, so a counter may need another visit. That waits for the next round, which limits how many
// it gets.
import ./counters { Counter }
import ./fit { Fit, Span }

// The numbers are rough, and only set the order. Time is in samples of the first counter.
pub type Visit { pub readonly counter: Counter, speed: F64, duration: F64 }

pub fn Visit.new(counter: Counter) -> Visit { Visit { counter, speed: 1.0, duration: 1.0 } }

// The visit to a counter that this one has a fit to, and whose span is now `span`.
pub fn Visit.onward(self, fit: Fit, counter: Counter, span: Span) -> Visit {
  claim result.counter == counter

  slopes = fit.slopes else return Visit { ..self, counter }
  speed = @speed * F64(slopes.low.rise) / F64(slopes.low.run)
  Visit { counter, speed, duration: F64(span.last - span.first + 1) / speed }
}

fn is_briefer(a: Visit, b: Visit) -> Bool { a.duration < b.duration }

pub type Agenda {
  pub readonly waiting: Map<Counter, Visit> = Map(),
  round: Heap<Visit> = Heap(),    // A counter is listed again each time that it's added.
  visited: Set<Counter> = Set(),  // in this round
}
  claim every counter, visit in @waiting { visit.counter == counter }

pub fn Agenda.new(first: Counter) -> Agenda {
  claim every counter: Counter { result.waiting.has(counter) == (counter == first) }

  var agenda = Agenda {}
  agenda.add(Visit.new(first))
  agenda
}

pub fn Agenda.add(edit self, visit: Visit) {
  claim every counter: Counter {
    @waiting.has(counter) == (counter == visit.counter or (old @waiting).has(counter))
  }

  @waiting[visit.counter] = visit
  if not @visited.has(visit.counter) { @round.push(visit, is_briefer) }
}

// Takes a counter off the agenda, unless none is waiting.
pub fn Agenda.next(edit self) -> Visit? {
  claim terminates
  claim (result is none) == (old @waiting).is_empty()
  claim if result is some(visit) {
    (old @waiting).has(visit.counter) and @waiting.size < (old @waiting).size
  }

  claim every counter: Counter {
    @waiting.has(counter) == ((old @waiting).has(counter) and result?.counter != counter)
  }

  while @round.pop(is_briefer) is some(listed) {
    decreases @round.size
    invariant identical(@waiting, old @waiting)

    if @visited.add(listed.counter) and @waiting.swap_remove(listed.counter) is some(visit) {
      return visit
    }
  }

  @round = Heap.of(@waiting.values(), is_briefer)
  first = try @round.pop(is_briefer)
  @visited = Set.of([first.counter])
  @waiting.swap_remove(first.counter)
}
