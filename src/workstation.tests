import ./helpers { trip }

const desk = Counter { machine: 0, run: 1 }
const booth = Counter { machine: 1, run: 1 }

// The booth's first and third runs crashed, and its fourth is still recording.
const machines: List<Workstation> = [
  Workstation("desk", 48_000, stops: [none]),
  Workstation("booth", 48_000, stops: [none, 500, none, none]),
]

test "a crashed run's highest sample may be sent, received or marked, and is otherwise 0" {
  (sent, received, marked) = each((90, 20, 30), (10, 90, 30), (10, 20, 90))
  trips = [
    trip(booth, sent, desk, 1000),
    trip(desk, 2000, booth, received),
    trip(desk, 3000, booth, 5),
    trip(desk, 4000, Counter { ..booth, run: 2 }, 400),
    trip(desk, 5000, Counter { ..booth, run: 4 }, 400),
  ]
  markers = [Marker { reading: Reading { counter: booth, sample: marked }, name: "cough" }]
  measured = measure_crashes(machines, trips, markers)
  expect measured[0] == machines[0]
  expect measured[1].endings == [:crashed(90), :stopped(500), :crashed(0), :still_recording]
}
