// Heights in parts of a sample, which are so small that rounding to them can hide next to nothing.
// Each function whose name ends in `_finely` has a twin in ceilings.stet, for whole samples.
part of ceilings

const part_bits = 60
pub const parts = 1 << part_bits  // in one sample

// A coordinate in parts of a sample.
pub type Fine = i128 where -(1 << 110) <= it <= 1 << 110

// Rounds down to a whole sample.
fn whole_samples(x: Fine) -> Coordinate { Coordinate(x >> part_bits) }

// The same line, with both of its coordinates in parts.
pub spec fn Line.finely(self) -> Line { Line { slope: @slope, lift: @lift * parts } }

// The same as `is_exceeded`, in parts of a sample.
pub spec fn is_exceeded_finely(ceilings: [Point], slopes: Slopes, x: Int, y: Int) -> Bool {
  any slope: Ratio {
    any pivot in ceilings {
      slopes.has(slope)
        and through(pivot, slope).is_under(ceilings)
        and not through(pivot, slope).finely().is_at_most(x, y)
    }
  }
}

// The same as `highest`, in parts of a sample. A height that's too large to be a Fine is only
// roughly right.
pub fn Hull.highest_finely(self, slopes: Slopes, x: Fine) -> i128? {
  claim (result is none) == @points.is_empty()
  claim if result is some(height) { -(1 << 121) <= height <= 1 << 121 }

  // No line is higher.
  claim every line: Line {
    every y: Fine {
      if result is some(height)
          and height <= y
          and slopes.has(line.slope)
          and line.is_under(@points) {
        line.finely().is_at_most(x, y)
      }
    }
  } by {
    if result is some(height) and height <= y and slopes.has(line.slope) {
      spec (top, _) = @find_top(slopes, whole_samples(x))
      turning_raises(@points, slopes, whole_samples(x), top, line, x, y)
    }
  }

  // No lower answer would be true.
  claim every y: Fine {
    if result is some(height) and y < height { is_exceeded_finely(@points, slopes, x, y) }
  }

  if @points.is_empty() { return none }
  (at, touching) = @find_top(slopes, whole_samples(x))
  highest_through_finely(@points[at], touching, x)
}

// The same as `highest_through`, in parts of a sample.
fn highest_through_finely(pivot: Point, slopes: Slopes, x: Fine) -> i128 {
  claim -(1 << 121) <= result <= 1 << 121
  claim every slope: Ratio {
    every y: Fine {
      if slopes.has(slope) and result <= y { through(pivot, slope).finely().is_at_most(x, y) }
    }
  } by {
    steeper_is_higher(slopes.low.ratio(), slope, x - pivot.x * parts, y - pivot.y * parts)
    steeper_is_higher(slope, slopes.high.ratio(), x - pivot.x * parts, y - pivot.y * parts)
  }

  claim every y: Fine {
    if y < result {
      any slope: Ratio {
        slopes.has(slope) and not through(pivot, slope).finely().is_at_most(x, y)
      }
    }
  }

  whole = whole_samples(x)
  steepest = if whole >= pivot.x { slopes.high } else { slopes.low }
  rise = rise_over(steepest, whole - pivot.x, Int(x - i128(whole) * parts))
  height = i128(pivot.y) * parts + rise
  prove every y: Fine {
    through(pivot, steepest.ratio()).finely().is_at_most(x, y) == (height <= y)
  } by {
    prove (rise <= y - pivot.y * parts)
      == (steepest.rise * (x - pivot.x * parts) <= steepest.run * (y - pivot.y * parts))
  }

  height
}

// How many parts a line rises over some whole samples and `rest` parts more, rounded up. The whole
// samples are divided first, so that nothing overflows, and a rise of over 2^60 of them is cut
// short.
fn rise_over(slope: Slope, whole: Int, rest: Int) -> i128 {
  proved require -(1 << 51) <= whole <= 1 << 51, 0 <= rest < parts
  claim -(1 << 120) - (1 << 112) <= result <= (1 << 120) + (1 << 112)
  claim every limit: Int {
    if -(1 << 111) <= limit <= 1 << 111 {
      (result <= limit) == (slope.rise * (whole * parts + rest) <= slope.run * limit)
    }
  }

  product = i128(slope.rise) * whole
  samples = product.floor_div(slope.run)
  left_over = (product - samples * slope.run) * parts + i128(slope.rise) * rest
  samples.clamp(-(1 << 60), 1 << 60) * parts - (-left_over).floor_div(slope.run)
}
