import random
import ./machine { Run }

const sample = """
  marker take#2 --on booth --at 1m30s  # Lines can come in any order.
  marker intro --on desk --at 5s
  restart booth --at 2m
  restart booth --at 1m --down 10s

  # The studio
  session 10m --interval 250ms
  machine desk
  machine booth --rate 44100 --drift -12.5 --start 3s
  link desk booth --delay 1ms --return-delay 2ms --jitter 50us --loss 2.5
  """

test "every kind of line is read" {
  out = Lane { from: 0, to: 1, delay: 1ms, jitter: 50us, loss: 2.5 }
  var booth = Machine.new("booth", rate: 44_100, drift: -12.5, start: 3s)
  booth.restart(1m, down: 10s)
  booth.restart(2m, down: 0s)
  expect booth.runs == [Run { start: 3s, end: 1m }, Run { start: 70s, end: 2m }, Run { start: 2m }]

  expect parse(sample) == Scenario {
    length: 10m,
    interval: 250ms,
    machines: [Machine.new("desk", rate: 48_000, drift: 0, start: 0s), booth],
    links: [Link { out, back: Lane { ..out, from: 1, to: 0, delay: 2ms } }],
    markers: [
      Marker { name: "intro", machine: 0, time: 5s },
      Marker { name: "take#2", machine: 1, time: 90s },
    ],
  }
}

fn mistake_in(line: Str) -> Text {
  _ = parse("{sample}\n{line}") catch e { return "{e}" }
  "none"
}

test mistake_in {
  "session 1m"                   => "line 11: there's already a session line"
  "machine desk"                 => "line 11: there's already a machine desk"
  "machine late --start 11m"     => "line 11: 660s is after the session's end, at 600s"
  "machine a --rate 0"           => "line 11: --rate must be 1 to 10000000"
  "machine a --drift 500001"     => "line 11: --drift must be -500000 to 500000"
  "machine a\u{1b}b"             => "line 11: NAME: has to be printable"
  "link desk desk"               => "line 11: desk can't be linked to itself"
  "link booth desk"              => "line 11: booth and desk are already linked"
  "link desk stage"              => "line 11: there's no machine stage"
  "restart booth --at 65s"       => "line 11: booth is off at 65s"
  "restart booth --at 2401h"     => "line 11: --at: must be at most 100 days"
  "marker m --on booth --at 2s"  => "line 11: booth is off at 2s"
  "marker m --on desk --at 601s" => "line 11: 601s is after the session's end, at 600s"
  "marker m --on desk"           => "line 11: --at is needed"
  "marker m --on desk --at 10m"  => "none"
  "mixer a"                      => "line 11: unknown command mixer"
}

test "a session line is needed, and its interval can't be zero" {
  expect parse(each("", "machine desk")) fails Mistake { line: none, .. }
  expect parse("session 1m --interval 0s") fails Mistake { line: 1, .. }
}

test "a machine is off from the instant it stops, even for a marker on an earlier line" {
  expect parse(
    "marker m --on a --at 5s\nrestart a --at 5s --down 1s\nmachine a\nsession 9s"
  ) fails Mistake { line: 1, message: "a is off at 5s" }
}

test "the last of a repeated option counts" {
  expect parse("session 1m --interval 2s --interval 3s").interval == 3s
}

test "two restarts at the same instant may come in either order" {
  quick = "restart a --at 5s"
  slow = "restart a --at 5s --down 1s"
  restarts = each("{quick}\n{slow}", "{slow}\n{quick}")
  expect parse("session 9s\nmachine a\n{restarts}").machines[0].runs
    == [Run { start: 0s, end: 5s }, Run { start: 5s, end: 5s }, Run { start: 6s }]
}

// What the lines describe, with machines given by name. It's none if they're refused.
fn meaning(lines: [Text]) -> Set<Text>? {
  scenario = parse(lines.join("\n")) catch _ { return none }
  names = scenario.machines.map(machine => machine.name)
  var facts = Set<Text>()
  for machine in scenario.machines {
    for at, run in machine.runs {
      facts.add("{machine.name} run {at}: {run.start} {run.end else 1h}")
    }
  }

  for link in scenario.links {
    facts.add("link {names[link.out.from]} {names[link.out.to]}")
  }

  for marker in scenario.markers { facts.add("marker {names[marker.machine]} {marker.time}") }
  facts
}

// There are so few times and machines that lines often tie or clash.
test "the order of a scenario's lines doesn't change what it means" (seed: Int) {
  var rng = random.new(seed)
  var lines: List<Text> = ["session 2s", "machine m0", "machine m1 --start {rng.below(2)}s"]
  for _ in 0..rng.below(6) {
    lines.push(match rng.below(5) {
      0 => "link m{rng.below(2)} m{rng.below(2)}"
      1 => "marker x --on m{rng.below(2)} --at {rng.below(3)}s"
      else => "restart m{rng.below(2)} --at {rng.below(3)}s --down {rng.below(3)}s"
    })
  }

  expected = meaning(lines)
  rng.shuffle(edit lines)
  expect meaning(lines) == expected
}
