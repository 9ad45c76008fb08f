const desk = Machine {
  name: "desk",
  rate: 48_000,
  drift: 12.5,
  runs: [Run { start: 1s, end: 10s }, Run { start: 12s }],
}

test "a fast counter gains on a long take" {
  expect desk.count(1h) == 172_802_160
  expect Machine { ..desk, drift: -12.5 }.count(1h) == 172_797_840
  expect Machine { ..desk, rate: 10_000_000, drift: 500_000 }.count(2400h) == 129_600_000_000_000
}

test "each run counts from zero, and there's no position between runs" {
  expect desk.position(each(0s, 10s, 11s)) is none
  expect desk.position(1s) == Position { run: 1, sample: 0 }
  expect desk.position(2s) == Position { run: 1, sample: 48_000 }
  expect desk.position(12s + 42us) == Position { run: 2, sample: 2 }
}
