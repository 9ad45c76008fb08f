// A simulated workstation's hardware: when it's on, and what its counter really reads.
import ./counters { Position, Rate }
import ./fit { Sample }

// With a Rate's, these limits keep every reading inside a Sample, and every pair of speeds inside
// `any_speed`.
pub type Time = Duration where 0s <= it <= 2400h, "must be at most 100 days"
pub type Ppm = Decimal(3)
pub type Drift = Ppm where -500_000 <= it <= 500_000

// The counter is 0 at `start`, and the machine is off again from `end` on.
pub data Run { start: Duration, end: Duration? = none }

pub type Machine {
  pub name: Text,
  pub rate: Rate,    // the samples a second that it's meant to count
  pub drift: Drift,  // how much faster it really counts
  pub readonly runs: List<Run>,
}
  // Each run ends before the next one starts.
  claim not @runs.is_empty()
  claim every run in @runs { 0s <= run.start <= (run.end else run.start) }
  claim every at, later in @runs {
    every before in 0..at { @runs[before].end is some(end) and end <= later.start }
  }

pub fn Machine.new(take name: Text, rate: Rate, drift: Drift, start: Time) -> Machine {
  Machine { name, rate, drift, runs: [Run { start }] }
}

// Ends the latest run at `time`, and starts another once the machine has been down for `down`.
pub fn Machine.restart(edit self, time: Time, down: Time) {
  require @runs[@runs.size - 1].start <= time

  @runs[@runs.size - 1].end = time
  @runs.push(Run { start: time + down })
}

pub spec fn Machine.runs_begun_by(self, time: Duration) -> Int {
  @runs.find_where(run => run.start > time) else @runs.size
}

pub spec fn Run.includes(self, time: Duration) -> Bool {
  @start <= time and if @end is some(end) { time < end }
}

// The counter's reading once it has been going for `elapsed`.
pub fn Machine.count(self, elapsed: Time) -> Sample {
  claim never panics

  samples_per_billion_seconds = @rate * (1_000_000_000 + @drift.units)
  Sample(i128(elapsed.micros()) * samples_per_billion_seconds / 1_000_000_000_000_000)
}

// Where the machine really is at `time`, or none if it's off.
pub fn Machine.position(self, time: Time) -> Position? {
  claim (result is none) == every run in @runs { not run.includes(time) }
  claim if result is some(position) {
    1 <= position.run <= @runs.size
      and @runs[position.run - 1].includes(time)
      and position.sample == @count(time - @runs[position.run - 1].start)
  }

  started = @runs.partition_point(run => run.start <= time)
  run = try @runs.get(started - 1)
  if run.end is some(end) and end <= time { return none }
  Position { run: started, sample: @count(time - run.start) }
}
