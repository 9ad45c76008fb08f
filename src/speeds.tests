import ./fit { any_speed }

fn exactly(rise: Int, run: Int) -> Slopes {
  Slopes { low: Slope { rise, run }, high: Slope { rise, run } }
}

test drift_range {
  exactly(2, 1), 48_000, 96_000                 => "+0.000 to +0.000"
  exactly(3_000_001, 3_000_000), 48_000, 48_000 => "+0.333 to +0.334"
  exactly(2_999_999, 3_000_000), 48_000, 48_000 => "-0.334 to -0.333"
  any_speed, 10_000_000, 1                      => "-997671.694 to +42949672959999999000000.000"
}
