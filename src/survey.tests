import ./atlas { Pair }
import ./fit { Sample, Span }
import ./helpers { link, trip }
import ./placement { Candidate }

const desk = Counter { machine: 0, run: 1 }
const booth = Counter { machine: 1, run: 1 }
const booth_again = Counter { machine: 1, run: 2 }

const machines: List<Workstation> = [
  Workstation { name: "desk", rate: 48_000, stops: [none] },
  Workstation { name: "booth", rate: 48_000, stops: [30_000, none] },
]

// The booth's first run stops at the desk's 30,000, and its second starts at the desk's `restart`.
fn studio(restart: Int) -> Atlas {
  var atlas = Atlas.new()
  link(edit atlas, desk, booth, offset: 0, delay: 10)
  link(edit atlas, desk, booth_again, offset: -restart, delay: 10)
  atlas
}

fn find(atlas: Atlas, counter: Counter, sample: Sample) -> Finding {
  survey(machines, Crashes(), atlas, Reading { counter, sample })
}

test "a marker is exact on its own machine, and in the right run of another" {
  candidate = Candidate { run: 2, span: Span { first: 4989, last: 5011 } }
  expect find(studio(35_000), desk, 40_000)
    == :placed([place_exactly(1, 40_000), Placement { candidates: [candidate], is_certain: true }])
}

test "runs that overlap only contradict a marker that's in both" {
  atlas = studio(20_000)
  expect find(atlas, desk, each(19_000, 31_000)) is :placed(_)
  expect find(atlas, desk, 25_000) == :contradicted(:runs(1, Overlap { earlier: 1, later: 2 }))
}

test "a marker's own machine can have runs that overlap" {
  (counter, sample) = each((booth, 25_000), (booth_again, 5000))
  expect find(studio(20_000), counter, sample)
    == :contradicted(:runs(1, Overlap { earlier: 1, later: 2 }))
}

test "a marker that reaches contradicted exchanges isn't placed" {
  var atlas = studio(35_000)
  _ = atlas.learn(trip(desk, 24_000, booth, 23_000))
  expect find(atlas, booth_again, 5)
    == :contradicted(:links(:exchanges(Pair { from: desk, to: booth })))
}

// The booth's first run has no stop, but is known to have reached 30,000.
fn find_with_crash(atlas: Atlas, sample: Sample) -> Finding {
  crashed = [machines[0], Workstation { ..machines[1], stops: [none, none] }]
  survey(crashed, Map.of_pairs([(booth, 30_000)]), atlas, Reading { counter: desk, sample })
}

test "a crash is like a stop for a marker that's surely before it, or in a later run" {
  atlas = studio(each(20_000, 35_000))
  sample = each(19_000, 25_000, 40_000)
  expect find_with_crash(atlas, sample) == find(atlas, desk, sample)
}

test "a marker between a crashed run's highest sample and the next run may be in the first" {
  candidate = Candidate { run: 1, span: Span { first: 31_989, last: 32_011 } }
  expect find_with_crash(studio(35_000), 32_000)
    == :placed([place_exactly(1, 32_000), Placement { candidates: [candidate], is_certain: false }])
}
