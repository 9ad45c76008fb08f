import ./atlas { Atlas, Pair }
import ./helpers { trip }

fn visit_to(machine: Size, duration: F64) -> Visit {
  Visit { counter: Counter { machine, run: 1 }, speed: 1.0, duration }
}

fn Agenda.next_machine(edit self) -> Size? { @next()?.counter.machine }

test "the briefest goes first, and a counter that's been visited waits for the next round" {
  var agenda = Agenda.new(Counter { machine: 0, run: 1 })
  expect agenda.next_machine() == 0
  for visit in [visit_to(1, 9.0), visit_to(2, 5.0), visit_to(3, 7.0), visit_to(1, 4.0)] {
    agenda.add(visit)
  }

  expect agenda.next_machine() == 1
  agenda.add(visit_to(1, 2.0))
  expect List.filled_by(4, _ => agenda.next_machine()) == [2, 3, 1, none]
}

test "a span on a faster counter is briefer" {
  slow = Counter { machine: 0, run: 1 }
  fast = Counter { machine: 1, run: 1 }
  atlas = Atlas.of([0, 48_000].flat_map(at => [
    trip(slow, at, fast, 4 * at),
    trip(fast, 4 * at, slow, at),
  ]))

  fit = atlas.fits[Pair { from: slow, to: fast }]
  expect 9.9 < visit_to(0, 1.0).onward(fit, fast, Span { first: 1, last: 40 }).duration < 10.1
}
