// These tests read the printed report, and compare it with a truth that they work out themselves.
import random
import ./helpers { printed_tables, random_scenario, whole }
import ./machine { Machine, Time }
import ./scenario { Scenario, parse }

fn report_until(scenario: Scenario, time: Time, seed: Int = 1) -> Text {
  var simulation = Simulation.new(scenario, seed)
  simulation.run_until(time)
  report_simulation(simulation)
}

fn clock_rows(printed: Str) -> List<List<Text>> {
  printed_tables(printed, "Clocks").first()?.rows else []
}

// Reads a drift such as -12.500, which may be too large for an Int.
fn billionths(word: Str) -> i128 {
  var size: i128 = 0
  for byte in word[1..].replace(".", "").bytes { size = size * 10 + (byte - '0') }
  if word.starts_with("-") { -size } else { size }
}

fn Scenario.named(self, name: Str) -> Machine {
  @machines.first_where(machine => machine.name == name) else panic("expected a machine's name")
}

// How many samples a machine counts for each billion that it should.
fn pace(machine: Machine) -> i128 { 1_000_000_000 + machine.drift.units }

// The sample of a run at `time`, which is negative if the run starts later.
fn true_sample(machine: Machine, run: Int, time: Duration) -> i128 {
  elapsed = (time - machine.runs[run - 1].start).micros()
  (pace(machine) * machine.rate * elapsed).floor_div(1_000_000_000_000_000)
}

test "the Clocks table has the true drift and offset within its limits" (seed: Int) {
  var rng = random.new(seed)
  scenario = parse(random_scenario(edit rng))
  for row in clock_rows(report_until(scenario, rng.between(1, 20) * 1s, seed)) {
    from = scenario.named(row[0])
    to = scenario.named(row[2])
    if row[4] != "?" {
      expect (1_000_000_000 + billionths(row[4])) * pace(from) <= 1_000_000_000 * pace(to)
      expect (1_000_000_000 + billionths(row[6])) * pace(from) >= 1_000_000_000 * pace(to)
    }

    if row.last_items(3) is [first, "to", last] {
      offset = true_sample(to, whole(row[3]), from.runs[whole(row[1]) - 1].start)
      expect whole(first) <= offset <= whole(last)
    }
  }
}

// The true drifts are -42.499 and -67.495. The true offsets are -191,995, -28,895,134 and -48,001.
test "machines of different rates are compared by their drifts alone" {
  scenario = parse("""
    session 10m
    machine desk --drift 12.5 --start 1s
    machine stage --rate 96000 --drift -30 --start 3s
    machine truck --rate 44100 --drift 80
    link desk stage --delay 1ms
    link truck desk --delay 1ms
    restart stage --at 5m --down 2s
    """)

  expect clock_rows(report_until(scenario, 10m)).map(row => row.join(" ")) == [
    "desk 1 stage 1 -49.380 to -35.702 -192093 to -191893",
    "desk 1 stage 2 -49.311 to -35.683 -28895428 to -28894837",
    "truck 1 desk 1 -70.877 to -64.088 -48050 to -47951",
  ]
}

test "messages that only go one way give no drift and no offset" {
  scenario = parse("session 10s\nmachine a\nmachine b\nlink a b --delay 1m --return-delay 1ms")
  expect clock_rows(report_until(scenario, 10s)) == [["a", "1", "b", "1", "?", "?"]]
}

test "a limit that rests only on the greatest speed is printed in full" {
  scenario = parse("session 10s\nmachine a\nmachine b\nlink a b --loss 50")
  expect clock_rows(report_until(scenario, 1s, seed: 2))[0][4..].join(" ")
    == "-989.120 to +4294967295000000.000 -112248970254835 to 16"
}

test "a link's rows are for its own two machines, in order of their runs" {
  scenario = parse("""
    session 30s
    machine a
    machine b
    machine c
    link a b --delay 4s
    link b c
    restart a --at 10s
    restart b --at 11s
    """)

  expect clock_rows(report_until(scenario, 30s)).map(row => row[..4].join(" "))
    == ["a 1 b 1", "a 1 b 2", "a 2 b 1", "a 2 b 2", "b 1 c 1", "b 2 c 1"]
}

test "each printed row of a marker is true, whenever the session is stopped" (seed: Int) {
  var rng = random.new(seed)
  scenario = parse(random_scenario(edit rng))
  until = rng.between(1, 20) * 1s
  markers = scenario.markers.filter(marker => marker.time <= until)
  printed = printed_tables(report_until(scenario, until, seed), "Marker")
  expect printed.size == markers.size
  for at, marker in markers {
    for machine in scenario.machines {
      check_rows(printed[at].rows.filter(row => row[0] == machine.name), machine, marker.time)
    }
  }
}

// Checks one machine's rows, for a marker that was placed at `time`.
fn check_rows(rows: [List<Text>], machine: Machine, time: Duration) {
  expect not rows.is_empty()
  for row in rows {
    if row[4] is not "?" | "-" { expect whole(row[6]) == whole(row[5]) - whole(row[4]) + 1 }
  }

  has_bare_row = rows.any(row => row.size == 7)
  at = machine.runs.find_where(run => run.start <= time and time < (run.end else 1h)) else {
    expect rows.all(row => row[1..3] == ["off", "-"]) and not has_bare_row
    return
  }

  sample = true_sample(machine, at + 1, time)
  expect rows.all(row => row[1..3] == ["{at + 1}", "{sample}"])
  expect not has_bare_row or rows.size == 1
  expect rows.any(row => {
    row[3] == "{at + 1}" and (row[4] == "?" or whole(row[4]) <= sample <= whole(row[5]))
  })
}

// The same random scenario up to `second`, with another future: a longer session, no more restarts
// or markers, and a later start for each machine that's off.
fn with_other_future(text: Str, second: Int) -> Text {
  var lines = List<Text>()
  for line in text.lines() {
    lines.push(match line.words().list() {
      ["session", ..] => line.replace("session 20s", "session 1m")
      ["machine", .., start] if seconds(start) > second => "{line} --start 50s"
      ["restart", _, _, at, ..] if seconds(at) > second => ""
      ["restart", _, _, at, _, down] if seconds(at) + seconds(down) > second => "{line} --down 30s"
      ["marker", .., at] if whole(at.trim_suffix("ms")) > second * 1000 => ""
      else => line
    })
  }

  lines.join("\n")
}

fn seconds(word: Str) -> Int { whole(word.trim_suffix("s")) }

test "a report that stops early is the same whatever was going to happen next" (seed: Int) {
  var rng = random.new(seed)
  text = random_scenario(edit rng)
  for second in [1, rng.between(2, 9), rng.between(10, 19)] {
    expect report_until(parse(text), second * 1s, seed)
      == report_until(parse(with_other_future(text, second)), second * 1s, seed)
  }
}

test "a restart only shows in a report once it has happened" {
  scenario = parse("""
    session 20s
    machine a
    machine b
    link a b --delay 400ms
    marker m --on a --at 9.9s
    restart b --at 10s --down 1s
    """)

  rows_of_b = [9999ms, 10s, 10999ms, 11s].map(time => {
    printed_tables(report_until(scenario, time), "Marker")[0].rows[1..]
      .map(row => row[3..].join(" "))
  })

  // The true sample is 475,200, and the first run stops at 480,000.
  stopped = "1 455024 480000 24977 if this run was recording"
  expect rows_of_b
    == [["1 455024 500126 45103"], [stopped], [stopped], [stopped, "2 ? ? ? no exchanges bound it"]]
}
