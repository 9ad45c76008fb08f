import ./counters { Counter }
import ./helpers { trip }

const desk = Counter { machine: 0, run: 1 }
const booth = Counter { machine: 1, run: 1 }

// Round trips at a steady speed, of which only the first and the last matter.
fn round_trip(second: Int) -> List<Trip> {
  at = second * 48_000
  [trip(desk, at, booth, at + 10), trip(booth, at + 10, desk, at + 20)]
}

fn five_round_trips(edit atlas: Atlas) -> Logbook {
  var log = Logbook.new()
  for second in 0..5 {
    for news in round_trip(second) {
      expect atlas.learn(news)
      log.add(news)
    }
  }

  log
}

test "trimming drops the needless trips, and the rest keep their numbers" {
  var atlas = Atlas.new()
  var log = five_round_trips(edit atlas)
  log.trim(hint: atlas)
  expect log.added == 10
  expect log.since(0) == round_trip(0) + round_trip(4)
  expect log.since(each(2..=8)) == round_trip(4)
  expect log.since(9) == round_trip(4)[1..]
  expect log.since(10).is_empty()
}

test "a hint that's no help loses nothing" {
  var atlas = Atlas.new()
  var log = five_round_trips(edit atlas)
  log.trim(hint: Atlas.new())
  expect log.since(0).size == 10
}
