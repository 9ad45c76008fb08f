// The lines that pass at or under every one of some points, which are called ceilings.
import ./slopes { Coordinate, Point, Ratio, Slope, Slopes, lift, steeper_is_higher }

// The line y = (slope.rise * x + lift) / slope.run.
pub spec data Line { slope: Ratio, lift: Int }

pub spec fn through(pivot: Point, slope: Ratio) -> Line { Line { slope, lift: lift(slope, pivot) } }

pub spec fn Line.is_under(self, ceilings: [Point]) -> Bool {
  every ceiling in ceilings { @lift <= lift(@slope, ceiling) }
}

// Whether the line's height at `x` is at most `y`.
pub spec fn Line.is_at_most(self, x: Int, y: Int) -> Bool {
  opaque
  @slope.rise * x + @lift <= @slope.run * y
}

// Keeps the slopes at which a line through `pivot` is under every ceiling, if there are any.
pub fn slopes_under(ceilings: [Point], slopes: Slopes, pivot: Point) -> Slopes? {
  claim every slope: Ratio {
    (result is some(kept) and kept.has(slope))
      == (slopes.has(slope) and through(pivot, slope).is_under(ceilings))
  }

  var left = slopes
  for at, ceiling in ceilings {
    invariant every slope: Ratio {
      left.has(slope) == (slopes.has(slope) and through(pivot, slope).is_under(ceilings[..at]))
    }

    left = try left.under(pivot, ceiling)
  }

  left
}

// Whether the other ceilings already keep every line under `ceiling`.
pub fn is_redundant(ceiling: Point, others: [Point], slopes: Slopes) -> Bool {
  claim if result { not others.is_empty() }
  claim every line: Line {
    if result and slopes.has(line.slope) and line.is_under(others) {
      line.lift <= lift(line.slope, ceiling)
    }
  }

  touching = slopes_under(others, slopes, ceiling) else return true

  // Ties have to go too. Two clocks of one speed on a quiet network make endless points in a row.
  others.any(other => touching.all_pass_under(other, ceiling))
}

// Drops the ceilings that rule out no line of their own. Only a handful are usually left.
pub fn prune(edit ceilings: List<Point>, slopes: Slopes) {
  claim every line: Line {
    if slopes.has(line.slope) { line.is_under(ceilings) == line.is_under(old ceilings) }
  }

  claim every ceiling in ceilings { (old ceilings).has(ceiling) }
  claim ceilings.is_empty() == (old ceilings).is_empty()

  for at in reverse 0..ceilings.size {
    ceiling = ceilings.swap_remove(at)
    if not is_redundant(ceiling, ceilings, slopes) { ceilings.push(ceiling) }
  }
}

// The greatest height at `x` of a line through `pivot`, rounded up.
fn highest_through(pivot: Point, slopes: Slopes, x: Coordinate) -> i128 {
  claim every slope: Ratio {
    if slopes.has(slope) { through(pivot, slope).is_at_most(x, result) }
  } by {
    steeper_is_higher(slopes.low.ratio(), slope, x - pivot.x, result - pivot.y)
  }

  claim any slope: Ratio {
    slopes.has(slope) and not through(pivot, slope).is_at_most(x, result - 1)
  }

  steepest = if x >= pivot.x { slopes.high } else { slopes.low }
  height = pivot.y - (i128(steepest.rise) * (pivot.x - x)).floor_div(steepest.run)
  prove not through(pivot, steepest.ratio()).is_at_most(x, height - 1)
  height
}

// The greatest height at `x` of a line under the ceilings, rounded up. With no ceilings, there's
// no limit. The highest line touches a ceiling, or it could be raised, so this tries each of them.
pub fn highest(ceilings: [Point], slopes: Slopes, x: Coordinate) -> i128? {
  claim (result is none) == ceilings.is_empty()

  // No line is higher.
  claim every line: Line {
    if result is some(height) and slopes.has(line.slope) and line.is_under(ceilings) {
      line.is_at_most(x, height)
    }
  } by {
    if not ceilings.is_empty() {
      spec pivot = ceilings[first_touched(ceilings, line.slope)]
      if result is some(height) { prove through(pivot, line.slope).is_at_most(x, height) }
    }
  }

  // No lower answer would be true.
  claim if result is some(height) { is_exceeded(ceilings, slopes, x, height - 1) }

  var best: i128? = none
  for at, pivot in ceilings {
    invariant every slope: Ratio {
      every index in 0..at {
        if slopes.has(slope) and through(ceilings[index], slope).is_under(ceilings) {
          best is some(height) and through(ceilings[index], slope).is_at_most(x, height)
        }
      }
    }

    touching = slopes_under(ceilings, slopes, pivot) else continue
    height = highest_through(pivot, touching, x)
    best = max(height, best else height)
  }

  prove if not ceilings.is_empty() {
    through(ceilings[first_touched(ceilings, slopes.low.ratio())], slopes.low.ratio())
      .is_under(ceilings)
  }

  best
}

// Whether a line that rests against the ceilings from below is above `y` at `x`.
pub spec fn is_exceeded(ceilings: [Point], slopes: Slopes, x: Int, y: Int) -> Bool {
  any slope: Ratio {
    any pivot in ceilings {
      slopes.has(slope)
        and through(pivot, slope).is_under(ceilings)
        and not through(pivot, slope).is_at_most(x, y)
    }
  }
}

// The position of the ceiling that a line touches first as it's raised.
pub spec fn first_touched(ceilings: [Point], slope: Ratio) -> Int {
  claim if not ceilings.is_empty() {
    0 <= result < ceilings.size and through(ceilings[result], slope).is_under(ceilings)
  }

  last = ceilings.size - 1
  if last <= 0 { return 0 }
  earlier = first_touched(ceilings[..last], slope)
  if lift(slope, ceilings[last]) < lift(slope, ceilings[earlier]) { last } else { earlier }
}

pub proof fn higher_limit_holds(line: Line, x: Int, y: Int, higher: Int) {
  about line.is_at_most(x, y), line.is_at_most(x, higher)
  claim if line.is_at_most(x, y) and y <= higher { line.is_at_most(x, higher) }
}
