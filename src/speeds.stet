// Turns a fit's slopes into parts per million, as people give a clock's drift.
import ./counters { Rate }
import ./slopes { Slope, Slopes }

// How much faster the second counter is than the first, beyond what their rates explain. The
// limits are rounded outward, to three places.
pub fn drift_range(slopes: Slopes, from_rate: Rate, to_rate: Rate) -> Text {
  low = parts_per_billion(slopes.low, from_rate, to_rate, :floor)
  high = parts_per_billion(slopes.high, from_rate, to_rate, :ceiling)
  "{as_ppm(low)} to {as_ppm(high)}"
}

fn parts_per_billion(slope: Slope, from_rate: Rate, to_rate: Rate, rounding: Round) -> i128 {
  // The slope is `actual / nominal` times the one that the rates would give.
  spec actual = slope.rise * from_rate * 1_000_000_000
  spec nominal = slope.run * to_rate
  claim if rounding is :floor { 0 <= actual - (1_000_000_000 + result) * nominal < nominal }
  claim if rounding is :ceiling { 0 <= (1_000_000_000 + result) * nominal - actual < nominal }

  scaled = i128(slope.rise) * from_rate * 1_000_000_000
  ratio = scaled.div_round(i128(slope.run) * to_rate, rounding) else panic("the divisor isn't 0")
  ratio - 1_000_000_000
}

// A Decimal isn't wide enough for the limits after just one round trip.
fn as_ppm(parts_per_billion: i128) -> Text {
  sign = if parts_per_billion < 0 { "-" } else { "+" }
  size = parts_per_billion.abs()
  "{sign}{size / 1000}.{Int(size % 1000).zero_pad(3)}"
}
