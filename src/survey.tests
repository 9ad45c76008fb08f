import random { Rng }
import ./atlas { Pair }
import ./fit { Sample, Span }
import ./helpers { Stretch, add_round_trips, pin_both_ways, pin_one_way, trip }
import ./placement { Candidate }

const desk = Counter { machine: 0, run: 1 }
const booth = Counter { machine: 1, run: 1 }
const booth_again = Counter { machine: 1, run: 2 }

const machines: List<Workstation> = [
  Workstation("desk", 48_000, stops: [none]),
  Workstation("booth", 48_000, stops: [30_000, none]),
]

// The booth's first run stops at the desk's 30,000, and its second starts at the desk's `restart`.
fn studio(restart: Int) -> Atlas {
  var atlas = Atlas.new()
  add_round_trips(edit atlas, desk, booth, offset: 0, delay: 10)
  add_round_trips(edit atlas, desk, booth_again, offset: -restart, delay: 10)
  atlas
}

fn find(atlas: Atlas, counter: Counter, sample: Sample) -> Finding {
  survey(machines, atlas, Reading { counter, sample })
}

test "a marker is exact on its own machine, and in the right run of another" {
  candidate = Candidate { run: 2, span: Span { first: 4989, last: 5011 } }
  expect find(studio(35_000), desk, 40_000)
    == :placed([place_exactly(1, 40_000), Placement { candidates: [candidate], is_certain: true }])
}

test "runs that overlap only contradict a marker that's in both" {
  atlas = studio(20_000)
  expect find(atlas, desk, each(19_000, 31_000)) is :placed(_)
  expect find(atlas, desk, 25_000) == :contradicted(:runs(1, Overlap { earlier: 1, later: 2 }))
}

test "a marker's own machine can have runs that overlap" {
  (counter, sample) = each((booth, 25_000), (booth_again, 5000))
  expect find(studio(20_000), counter, sample)
    == :contradicted(:runs(1, Overlap { earlier: 1, later: 2 }))
}

test "a marker that reaches contradicted exchanges isn't placed" {
  var atlas = studio(35_000)
  _ = atlas.learn(trip(desk, 24_000, booth, 23_000))
  expect find(atlas, booth_again, 5)
    == :contradicted(:links(:exchanges(Pair { from: desk, to: booth })))
}

// The booth's first run has no stop, but is known to have reached 30,000.
fn find_with_crash(atlas: Atlas, sample: Sample) -> Finding {
  crashed = [machines[0], Workstation("booth", 48_000, stops: [none, none])]
  last = Marker { reading: Reading { counter: booth, sample: 30_000 }, name: "last" }
  survey(measure_crashes(crashed, [], [last]), atlas, Reading { counter: desk, sample })
}

test "a crash is like a stop for a marker that's surely before it, or in a later run" {
  atlas = studio(each(20_000, 35_000))
  sample = each(19_000, 25_000, 40_000)
  expect find_with_crash(atlas, sample) == find(atlas, desk, sample)
}

test "a marker between a crashed run's highest sample and the next run may be in the first" {
  candidate = Candidate { run: 1, span: Span { first: 31_989, last: 32_011 } }
  expect find_with_crash(studio(35_000), 32_000)
    == :placed([place_exactly(1, 32_000), Placement { candidates: [candidate], is_certain: false }])
}

// Counters that drift apart, and in some studios count at very different rates.
fn random_stretches(count: Int, edit rng: Rng) -> List<Stretch> {
  rates: List<Int> = if rng.below(2) == 0 { [48_000] } else { [1, 44_100, 192_000, 10_000_000] }
  List.filled_by(count, machine => {
    start = rng.below(1000)
    length = rates[rng.below(rates.size)] * 100_000 + rng.below(10_000)
    Stretch { counter: Counter { machine, run: 1 }, start, end: start + length }
  })
}

data RingSurvey { finding: Finding, is_range_in_gap: Bool }

// Surveys a marker in or near a ring, which takes the positions of one counter back to exactly
// `gap` samples from where they set out.
fn survey_ring(seed: Int, gap: Int) -> RingSurvey {
  var rng = random.new(seed), atlas = Atlas.new()
  stretches = random_stretches(rng.between(4, 60), edit rng)
  (van, ring) = (stretches[0], stretches[1..])
  for at in 1..ring.size { pin_both_ways(edit atlas, ring[at - 1], ring[at]) }

  // The last link may only work in the direction that shows the gap.
  last = ring[ring.size - 1]
  shifted = Stretch { ..ring[0], start: ring[0].start + gap, end: ring[0].end + gap }
  is_one_way = rng.below(4) == 0
  if gap <= 0 or not is_one_way { pin_one_way(edit atlas, last, shifted) }
  if gap >= 0 or not is_one_way { pin_one_way(edit atlas, shifted, last) }

  // A shortcut makes more loops, and the van makes the marker's range wide.
  if ring.size > 3 {
    pin_both_ways(edit atlas, ring[0], ring[2], slack: rng.between(1, 5))
  }

  pin_both_ways(
    edit atlas,
    van,
    ring[rng.below(ring.size)],
    slack: [0, 3, 1000, 10_000_000][rng.below(4)],
  )

  own = if rng.below(2) == 0 { van } else { ring[rng.below(ring.size)] }
  quarter = (own.end - own.start) / 4
  origin = Reading { counter: own.counter, sample: rng.between(quarter, 3 * quarter) }
  studio = stretches.map(_ => Workstation("m", 48_000, stops: [none]))
  finding = survey(studio, atlas, origin)
  spans = locate(atlas, origin) catch _ { return RingSurvey { finding, is_range_in_gap: true } }

  // A very slow van may give no range, or one that goes past all that a one-way link says.
  is_range_in_gap = spans.get(shifted.counter) is some(span)
    and (not is_one_way or span.is_within(Span { first: shifted.start, last: shifted.end }))
  RingSurvey { finding, is_range_in_gap }
}

test "no loop can hide two samples, whatever its length, its speeds and the range" (seed: Int) {
  expect survey_ring(seed, gap: 0).finding is :placed(_)
  RingSurvey { finding, is_range_in_gap } = survey_ring(seed, gap: each(-2, 2, 7))
  if is_range_in_gap { expect finding is :contradicted(:links(_)) }
}

test "a gap isn't held against a marker that has no range there, or may be beyond it" {
  expect survey_ring(each(-3, 4_294_836_285), gap: -2)
    is RingSurvey { finding: :placed(_), is_range_in_gap: false }
}

// A ring of drifting machines that's out by `-gap` samples at first and by `gap` at last, and a van
// whose link to it leaves 1,000 samples of doubt each way.
fn twisted_ring(gap: Int) -> Atlas {
  stretches = List.filled_by(9, machine => {
    Stretch { counter: Counter { machine, run: 1 }, start: 0, end: 1_000_000 + 7 * machine }
  })

  var atlas = Atlas.new()
  pin_both_ways(edit atlas, stretches[0], stretches[1], slack: 1000)
  for at in 2..9 { pin_both_ways(edit atlas, stretches[at - 1], stretches[at]) }
  pin_both_ways(edit atlas, stretches[8], Stretch {
    ..stretches[1],
    start: -gap,
    end: stretches[1].end + gap,
  })

  atlas
}

test "a loop that agrees somewhere in a range leaves it alone, however slowly it would settle" {
  atlas = twisted_ring(each(-50_000, -500, -5, 5, 500, 50_000))
  studio = List.filled(9, Workstation("m", 48_000, stops: [none]))
  origin = Reading { counter: desk, sample: each(499_100, 500_000, 500_900) }
  :placed(placements) = survey(studio, atlas, origin) else panic("it's contradicted")
  expect placements[1].candidates[0].span == locate(atlas, origin)[booth]
}
