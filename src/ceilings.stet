// The lines that pass at or under every one of some points, which are called ceilings.
part fine_ceilings, proofs/ceilings

import ./slopes {
  chord, compares_with_chord, is_at_most, order_is_transitive, Coordinate, Point, Ratio, Slope,
  Slopes, bends_up, lift, steeper_is_higher,
}

// The line y = (slope.rise * x + lift) / slope.run.
pub spec data Line { slope: Ratio, lift: Int }

pub spec fn through(pivot: Point, slope: Ratio) -> Line { Line { slope, lift: lift(slope, pivot) } }

pub spec fn Line.is_under(self, ceilings: [Point]) -> Bool {
  every ceiling in ceilings { @lift <= lift(@slope, ceiling) }
}

// Whether the line's height at `x` is at most `y`.
pub spec fn Line.is_at_most(self, x: Int, y: Int) -> Bool {
  opaque
  @slope.rise * x + @lift <= @slope.run * y
}

// Keeps the slopes at which a line through `pivot` is under every ceiling, if there are any.
pub fn slopes_under(ceilings: [Point], slopes: Slopes, pivot: Point) -> Slopes? {
  claim every slope: Ratio {
    (result is some(kept) and kept.has(slope))
      == (slopes.has(slope) and through(pivot, slope).is_under(ceilings))
  }

  var left = slopes
  for at, ceiling in ceilings {
    invariant every slope: Ratio {
      left.has(slope) == (slopes.has(slope) and through(pivot, slope).is_under(ceilings[..at]))
    }

    left = try left.under(pivot, ceiling)
  }

  left
}

// The ceiling that a line of this slope touches first as it's raised.
pub fn lowest(ceilings: [Point], slope: Slope) -> Point? {
  claim (result is none) == ceilings.is_empty()
  claim if result is some(point) {
    ceilings.has(point) and through(point, slope.ratio()).is_under(ceilings)
  }

  var found = try ceilings.first()
  for ceiling in ceilings {
    if not slope.passes_under(found, ceiling) { found = ceiling }
  }

  found
}

// Whether the other ceilings already keep every line under `ceiling`.
pub fn is_redundant(ceiling: Point, others: [Point], slopes: Slopes) -> Bool {
  claim if result { not others.is_empty() }
  claim every line: Line {
    if result and slopes.has(line.slope) and line.is_under(others) {
      line.lift <= lift(line.slope, ceiling)
    }
  }

  touching = slopes_under(others, slopes, ceiling) else return true

  // Ties have to go too. Two clocks of one speed on a quiet network make endless points in a row.
  others.any(other => touching.all_pass_under(other, ceiling))
}

// The ceilings that some line can touch, from left to right. They bend up all the way, like a bowl.
pub type Hull { pub readonly points: List<Point> = [] }
  claim is_bowl(@points)

spec fn is_bowl(points: [Point]) -> Bool {
  (every at in 1..points.size { points[at - 1].x < points[at].x }) and every at in 2..points.size {
    is_at_most(chord(points[at - 2], points[at - 1]), chord(points[at - 1], points[at]))
  }
}

pub fn Hull.of(take ceilings: List<Point>) -> Hull {
  claim every line: Line { line.is_under(result.points) == line.is_under(old ceilings) }
  claim every point in result.points { (old ceilings).has(point) }
  claim result.points.is_empty() == (old ceilings).is_empty()

  ceilings.sort_by_int(ceiling => ceiling.x)
  var points = List<Point>()
  for at, ceiling in ceilings {
    invariant every line: Line { line.is_under(points) == line.is_under(ceilings[..at]) }

    extend_bowl(edit points, ceiling)
  }

  Hull { points }
}

// Adds a ceiling at the right, and drops those that it hides.
fn extend_bowl(edit points: List<Point>, ceiling: Point) {
  proved require is_bowl(points), points.is_empty() or points[points.size - 1].x <= ceiling.x
  claim is_bowl(points) and not points.is_empty() and points[points.size - 1].x == ceiling.x
  claim every point in points { point == ceiling or (old points).has(point) }
  claim every line: Line {
    line.is_under(points) == (line.is_under(old points) and line.lift <= lift(line.slope, ceiling))
  }

  if points.last() is some(last) and last.x == ceiling.x {
    if last.y <= ceiling.y { return }
    _ = points.pop()
  }

  while points is [.., left, middle] and not bends_up(left, middle, ceiling) {
    invariant is_bowl(points) and (points.is_empty() or points[points.size - 1].x < ceiling.x)

    proof middle_is_hidden(left, middle, ceiling)
    _ = points.pop()
  }

  proof if points is [.., left, middle] {
    order_is_transitive(chord(left, middle), chord(middle, ceiling), chord(middle, ceiling))
  }

  points.push(ceiling)
}

// Drops the ceilings that rule out no line of their own. Only a handful are usually left.
pub fn Hull.prune(edit self, slopes: Slopes) {
  claim every line: Line {
    if slopes.has(line.slope) { line.is_under(@points) == line.is_under(old @points) }
  }

  claim every ceiling in @points { (old @points).has(ceiling) }
  claim @points.is_empty() == (old @points).is_empty()

  while @points is [.., inner, end] and slopes.all_pass_under(inner, end) { _ = @points.pop() }
  while @points is [end, inner, ..] and slopes.all_pass_under(inner, end) { _ = @points.remove(0) }
}

// The greatest height at `x` of a line through `pivot`, rounded up.
fn highest_through(pivot: Point, slopes: Slopes, x: Coordinate) -> i128 {
  claim every slope: Ratio {
    if slopes.has(slope) { through(pivot, slope).is_at_most(x, result) }
  } by {
    steeper_is_higher(slopes.low.ratio(), slope, x - pivot.x, result - pivot.y)
  }

  claim any slope: Ratio {
    slopes.has(slope) and not through(pivot, slope).is_at_most(x, result - 1)
  }

  steepest = if x >= pivot.x { slopes.high } else { slopes.low }
  height = pivot.y - (i128(steepest.rise) * (pivot.x - x)).floor_div(steepest.run)
  prove not through(pivot, steepest.ratio()).is_at_most(x, height - 1)
  height
}

// The greatest height at `x` of a line under the ceilings, rounded up. With no ceilings, there's
// no limit. The highest line touches a ceiling, or it could be raised.
pub fn Hull.highest(self, slopes: Slopes, x: Coordinate) -> i128? {
  claim (result is none) == @points.is_empty()
  claim if result is some(height) { -(1 << 110) <= height <= 1 << 110 }

  // No line is higher.
  claim every line: Line {
    if result is some(height) and slopes.has(line.slope) and line.is_under(@points) {
      line.is_at_most(x, height)
    }
  }

  // No lower answer would be true.
  claim if result is some(height) { is_exceeded(@points, slopes, x, height - 1) }

  if @points.is_empty() { return none }
  (at, touching) = @find_top(slopes, x)
  height = highest_through(@points[at], touching, x)
  prove every line: Line {
    if slopes.has(line.slope) and line.is_under(@points) { line.is_at_most(x, height) }
  } by {
    turning_raises(@points, slopes, x, at, line, x * parts, height * parts)
  }

  height
}

// The position of the ceiling that the highest line touches, anywhere from `x` to `x + 1`, and the
// slopes of the lines that touch it.
fn Hull.find_top(self, slopes: Slopes, x: Coordinate) -> (Size, Slopes) {
  proved require not @points.is_empty()
  claim is_turning_point(@points, slopes, x, result.0)
  claim every slope: Ratio {
    result.1.has(slope) == (slopes.has(slope) and touches(@points, result.0, slope))
      and through(@points[result.0], slope).is_under(@points) == touches(@points, result.0, slope)
  }

  var at = 0, last = @points.size - 1
  while at < last {
    invariant at == 0 or is_passed(@points[at - 1], @points[at], slopes, x)
    invariant last == @points.size - 1 or not is_passed(@points[last], @points[last + 1], slopes, x)

    middle = (at + last) / 2
    if is_passed(@points[middle], @points[middle + 1], slopes, x) {
      at = middle + 1
    } else {
      last = middle
    }
  }

  neighbors = @points[max(at - 1, 0)..min(at + 2, @points.size)]
  prove every slope: Ratio {
    line = through(@points[at], slope)
    line.is_under(neighbors) == touches(@points, at, slope)
      and line.is_under(@points) == touches(@points, at, slope)
  } by {
    neighbors_are_enough(@points, at, slope)
  }

  proof turning_point_is_touched(@points, slopes, x, at, slopes.low.ratio())
  (at, slopes_under(neighbors, slopes, @points[at]) else panic("some line touches it"))
}

// Whether the highest line at `x` touches `next` or a later ceiling, and so needn't touch
// `ceiling`.
fn is_passed(ceiling: Point, next: Point, slopes: Slopes, x: Coordinate) -> Bool {
  not slopes.low.passes_under(ceiling, next)
    or (next.x <= x and slopes.high.passes_under(next, ceiling))
}

// Whether a line that rests against the ceilings from below is above `y` at `x`.
pub spec fn is_exceeded(ceilings: [Point], slopes: Slopes, x: Int, y: Int) -> Bool {
  any slope: Ratio {
    any pivot in ceilings {
      slopes.has(slope)
        and through(pivot, slope).is_under(ceilings)
        and not through(pivot, slope).is_at_most(x, y)
    }
  }
}

// The position of the ceiling that a line touches first as it's raised.
pub spec fn first_touched(ceilings: [Point], slope: Ratio) -> Int {
  claim if not ceilings.is_empty() {
    0 <= result < ceilings.size and through(ceilings[result], slope).is_under(ceilings)
  }

  last = ceilings.size - 1
  if last <= 0 { return 0 }
  earlier = first_touched(ceilings[..last], slope)
  if lift(slope, ceilings[last]) < lift(slope, ceilings[earlier]) { last } else { earlier }
}

pub proof fn higher_limit_holds(line: Line, x: Int, y: Int, higher: Int) {
  about line.is_at_most(x, y), line.is_at_most(x, higher)
  claim if line.is_at_most(x, y) and y <= higher { line.is_at_most(x, higher) }
}
