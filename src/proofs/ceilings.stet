part of ceilings

// A line that's under the outer two of these points is under the middle one.
proof fn middle_is_hidden(left: Point, middle: Point, right: Point) {
  require left.x < middle.x < right.x, is_at_most(chord(middle, right), chord(left, middle))
  claim every slope: Ratio {
    lift(slope, left) <= lift(slope, middle) or lift(slope, right) <= lift(slope, middle)
  } by {
    compares_with_chord(slope, left, middle)
  }
}

// Whether the line of this slope through a point of the bowl is under the points on either side.
spec fn touches(points: [Point], at: Int, slope: Ratio) -> Bool {
  (at == 0 or is_at_most(chord(points[at - 1], points[at]), slope))
    and (at == points.size - 1 or is_at_most(slope, chord(points[at], points[at + 1])))
}

proof fn rises_to_the_right(points: [Point], at: Int, slope: Ratio) {
  require is_bowl(points), 0 <= at < points.size
  require at == points.size - 1 or is_at_most(slope, chord(points[at], points[at + 1]))
  claim every later in at..points.size { lift(slope, points[at]) <= lift(slope, points[later]) }
  decreases points.size - at

  if at < points.size - 1 { rises_to_the_right(points, at + 1, slope) }
}

proof fn rises_to_the_left(points: [Point], at: Int, slope: Ratio) {
  require is_bowl(points), 0 <= at < points.size
  require at == 0 or is_at_most(chord(points[at - 1], points[at]), slope)
  claim every earlier in 0..=at { lift(slope, points[at]) <= lift(slope, points[earlier]) }

  if at > 0 { rises_to_the_left(points, at - 1, slope) }
}

// A line through a point of a bowl is under all of it if it's under that point's neighbors.
proof fn neighbors_are_enough(points: [Point], at: Int, slope: Ratio) {
  require is_bowl(points), 0 <= at < points.size

  spec line = through(points[at], slope)
  claim line.is_under(points[max(at - 1, 0)..min(at + 2, points.size)])
    == touches(points, at, slope)
  claim line.is_under(points) == touches(points, at, slope)

  if touches(points, at, slope) {
    rises_to_the_left(points, at, slope)
    rises_to_the_right(points, at, slope)
  }
}

// Whether the search for the highest line at `x` may end at this point.
spec fn is_turning_point(points: [Point], slopes: Slopes, x: Coordinate, at: Int) -> Bool {
  is_bowl(points)
    and 0 <= at < points.size
    and (at == 0 or is_passed(points[at - 1], points[at], slopes, x))
    and (at == points.size - 1 or not is_passed(points[at], points[at + 1], slopes, x))
}

// The slope that's nearest to `slope`, of those that touch the bowl at this point.
spec fn nearest_touching(points: [Point], at: Int, slope: Ratio) -> Ratio {
  if at > 0 and not is_at_most(chord(points[at - 1], points[at]), slope) {
    chord(points[at - 1], points[at])
  } else if at < points.size - 1 and not is_at_most(slope, chord(points[at], points[at + 1])) {
    chord(points[at], points[at + 1])
  } else {
    slope
  }
}

// Any slope in the range can be turned to touch the turning point, without leaving the range. So
// `find_top` always has some slopes to return.
proof fn turning_point_is_touched(
  points: [Point],
  slopes: Slopes,
  x: Coordinate,
  at: Int,
  slope: Ratio,
) {
  require is_turning_point(points, slopes, x, at), slopes.has(slope)

  spec turned = nearest_touching(points, at, slope)
  claim slopes.has(turned) and touches(points, at, turned)

  // It turns to the chord on one side, which `is_passed` compared with both ends of the range.
  spec (low, high, pivot) = (slopes.low.ratio(), slopes.high.ratio(), points[at])
  if at > 0 and not is_at_most(chord(points[at - 1], pivot), slope) {
    compares_with_chord(low, points[at - 1], pivot)
    compares_with_chord(high, pivot, points[at - 1])
  } else if at < points.size - 1 and not is_at_most(slope, chord(pivot, points[at + 1])) {
    compares_with_chord(low, pivot, points[at + 1])
    compares_with_chord(high, points[at + 1], pivot)
  }
}

// Any line under the bowl can be turned to touch the turning point, and be no lower from `x` to
// `x + 1`.
proof fn turning_raises(
  points: [Point],
  slopes: Slopes,
  x: Coordinate,
  at: Int,
  line: Line,
  fine_x: Int,
  fine_y: Int,
) {
  require is_turning_point(points, slopes, x, at), slopes.has(line.slope)
  require x * parts <= fine_x <= (x + 1) * parts

  spec turned = nearest_touching(points, at, line.slope)
  claim slopes.has(turned) and touches(points, at, turned)
  claim if line.is_under(points)
      and through(points[at], turned).finely().is_at_most(fine_x, fine_y) {
    line.finely().is_at_most(fine_x, fine_y)
  }

  turning_point_is_touched(points, slopes, x, at, line.slope)

  // A line that's too flat turns about this point, and one that's too steep about the next.
  spec (low, high, slope, pivot) = (slopes.low.ratio(), slopes.high.ratio(), line.slope, points[at])
  if at > 0 and not is_at_most(chord(points[at - 1], pivot), slope) {
    compares_with_chord(low, points[at - 1], pivot)
    steeper_is_higher(slope, turned, fine_x - pivot.x * parts, fine_y - pivot.y * parts)
  } else if at < points.size - 1 and not is_at_most(slope, chord(pivot, points[at + 1])) {
    spec next = points[at + 1]
    compares_with_chord(high, next, pivot)
    line_is_below(line, next, fine_x, fine_y)
  }
}

proof fn line_is_below(line: Line, pivot: Point, x: Int, y: Int) {
  claim if line.lift <= lift(line.slope, pivot)
      and line.slope.rise * (x - pivot.x * parts) <= line.slope.run * (y - pivot.y * parts) {
    line.finely().is_at_most(x, y)
  }
}
