// A simulated workstation's hardware: when it's on, and what its counter really reads.
import ./fit { Sample }

// These limits keep every reading inside a Sample, and every pair of speeds inside `any_speed`.
pub type Time = Duration where 0s <= it <= 2400h, "must be at most 100 days"
pub type Rate = Int where 1 <= it <= 10_000_000
pub type Ppm = Decimal(3)
pub type Drift = Ppm where -500_000 <= it <= 500_000

// The counter is 0 at `start`, and the machine is off again from `end` on.
pub data Run { start: Duration, end: Duration? = none }

pub data Machine {
  name: Text,
  rate: Rate,       // the samples a second that it's meant to count
  drift: Drift,     // how much faster it really counts
  runs: List<Run>,  // in order of time
}

// Runs are numbered from 1.
pub data Position { run: Size, sample: Sample }

// The counter's reading once it has been going for `elapsed`.
pub fn Machine.count(self, elapsed: Time) -> Sample {
  claim never panics

  samples_per_billion_seconds = @rate * (1_000_000_000 + @drift.units)
  Sample(i128(elapsed.micros()) * samples_per_billion_seconds / 1_000_000_000_000_000)
}

// Where the machine really is at `time`, or none if it's off.
pub fn Machine.position(self, time: Time) -> Position? {
  started = @runs.partition_point(run => run.start <= time)
  run = try @runs.get(started - 1)
  if run.end is some(end) and end <= time { return none }
  Position { run: started, sample: @count(time - run.start) }
}
