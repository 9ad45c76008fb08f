// These tests read the printed report, and compare it with a truth that they work out themselves.
import random
import ./helpers { random_scenario }
import ./machine { Machine, Time }
import ./scenario { Scenario, parse }

fn report_until(scenario: Scenario, time: Time, seed: Int = 1) -> Text {
  var simulation = Simulation.new(scenario, seed)
  simulation.run_until(time)
  report(simulation)
}

// The words of each row, for each table whose title begins with `title`.
fn tables(printed: Str, title: Str) -> List<List<List<Text>>> {
  printed.split_text("\n\n").filter(part => part.starts_with(title)).map(part => {
    part.lines()[2..].map(line => line.words().map(word => Text(word)))
  })
}

fn clock_rows(printed: Str) -> List<List<Text>> { tables(printed, "Clocks").first() else [] }

fn whole(word: Str) -> Int { word.to_int() else panic("expected a whole number") }

// Reads a drift such as -12.500, which may be too large for an Int.
fn billionths(word: Str) -> i128 {
  var size: i128 = 0
  for byte in word[1..].replace(".", "").bytes { size = size * 10 + (byte - '0') }
  if word.starts_with("-") { -size } else { size }
}

fn Scenario.named(self, name: Str) -> Machine {
  @machines.first_where(machine => machine.name == name) else panic("expected a machine's name")
}

// How many samples a machine counts for each billion that it should.
fn pace(machine: Machine) -> i128 { 1_000_000_000 + machine.drift.units }

// The sample of a run at `time`, which is negative if the run starts later.
fn true_sample(machine: Machine, run: Int, time: Duration) -> i128 {
  elapsed = (time - machine.runs[run - 1].start).micros()
  (pace(machine) * machine.rate * elapsed).floor_div(1_000_000_000_000_000)
}

test "the Clocks table has the true drift and offset within its limits" (seed: Int) {
  var rng = random.new(seed)
  scenario = parse(random_scenario(edit rng))
  for row in clock_rows(report_until(scenario, rng.between(1, 20) * 1s, seed)) {
    from = scenario.named(row[0])
    to = scenario.named(row[2])
    if row[4] != "?" {
      expect (1_000_000_000 + billionths(row[4])) * pace(from) <= 1_000_000_000 * pace(to)
      expect (1_000_000_000 + billionths(row[6])) * pace(from) >= 1_000_000_000 * pace(to)
    }

    if row.last_items(3) is [first, "to", last] {
      offset = true_sample(to, whole(row[3]), from.runs[whole(row[1]) - 1].start)
      expect whole(first) <= offset <= whole(last)
    }
  }
}

// The true drifts are -42.499 and -67.495. The true offsets are -191,995, -28,895,134 and -48,001.
test "machines of different rates are compared by their drifts alone" {
  scenario = parse("""
    session 10m
    machine desk --drift 12.5 --start 1s
    machine stage --rate 96000 --drift -30 --start 3s
    machine truck --rate 44100 --drift 80
    link desk stage --delay 1ms
    link truck desk --delay 1ms
    restart stage --at 5m --down 2s
    """)

  expect clock_rows(report_until(scenario, 10m)).map(row => row.join(" ")) == [
    "desk 1 stage 1 -49.380 to -35.702 -192093 to -191893",
    "desk 1 stage 2 -49.311 to -35.683 -28895428 to -28894837",
    "truck 1 desk 1 -70.877 to -64.088 -48050 to -47951",
  ]
}

test "messages that only go one way give no drift and no offset" {
  scenario = parse("session 10s\nmachine a\nmachine b\nlink a b --delay 1m --return-delay 1ms")
  expect clock_rows(report_until(scenario, 10s)) == [["a", "1", "b", "1", "?", "?"]]
}

test "a link's rows are for its own two machines, in order of their runs" {
  scenario = parse("""
    session 30s
    machine a
    machine b
    machine c
    link a b --delay 4s
    link b c
    restart a --at 10s
    restart b --at 11s
    """)

  expect clock_rows(report_until(scenario, 30s)).map(row => row[..4].join(" "))
    == ["a 1 b 1", "a 1 b 2", "a 2 b 1", "a 2 b 2", "b 1 c 1", "b 2 c 1"]
}
