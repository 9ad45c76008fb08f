part of ceilings

proof fn higher_is_higher(a: Point, b: Point) {
  require a.x == b.x
  claim every slope: Ratio { (lift(slope, a) <= lift(slope, b)) == (a.y <= b.y) } by {
    compares_with_chord(slope, a, b)
  }
}

// A line that's under the outer two of these points is under the middle one.
proof fn middle_is_hidden(left: Point, middle: Point, right: Point) {
  require left.x < middle.x < right.x, is_at_most(chord(middle, right), chord(left, middle))
  claim every slope: Ratio {
    lift(slope, left) <= lift(slope, middle) or lift(slope, right) <= lift(slope, middle)
  } by {
    compares_with_chord(slope, left, middle)
    compares_with_chord(slope, right, middle)
    order_is_transitive(chord(middle, right), chord(left, middle), slope)
  }
}

// Whether the line of this slope through a point of the bowl is under the points on either side.
spec fn touches(points: [Point], at: Int, slope: Ratio) -> Bool {
  (at == 0 or is_at_most(chord(points[at - 1], points[at]), slope))
    and (at == points.size - 1 or is_at_most(slope, chord(points[at], points[at + 1])))
}

proof fn rises_to_the_right(points: [Point], at: Int, slope: Ratio) {
  require is_bowl(points), 0 <= at < points.size
  require at == points.size - 1 or is_at_most(slope, chord(points[at], points[at + 1]))
  claim every later in at..points.size { lift(slope, points[at]) <= lift(slope, points[later]) }
  decreases points.size - at

  if at < points.size - 1 {
    compares_with_chord(slope, points[at], points[at + 1])
    if at < points.size - 2 {
      order_is_transitive(
        slope,
        chord(points[at], points[at + 1]),
        chord(points[at + 1], points[at + 2]),
      )
    }

    rises_to_the_right(points, at + 1, slope)
  }
}

proof fn rises_to_the_left(points: [Point], at: Int, slope: Ratio) {
  require is_bowl(points), 0 <= at < points.size
  require at == 0 or is_at_most(chord(points[at - 1], points[at]), slope)
  claim every earlier in 0..=at { lift(slope, points[at]) <= lift(slope, points[earlier]) }

  if at > 0 {
    compares_with_chord(slope, points[at], points[at - 1])
    if at > 1 {
      order_is_transitive(
        chord(points[at - 2], points[at - 1]),
        chord(points[at - 1], points[at]),
        slope,
      )
    }

    rises_to_the_left(points, at - 1, slope)
  }
}

// A line through a point of a bowl is under all of it if it's under that point's neighbors.
proof fn neighbors_are_enough(points: [Point], at: Int, slope: Ratio) {
  require is_bowl(points), 0 <= at < points.size

  spec line = through(points[at], slope)
  claim line.is_under(points[max(at - 1, 0)..min(at + 2, points.size)])
    == touches(points, at, slope)
  claim line.is_under(points) == touches(points, at, slope)

  spec first = max(at - 1, 0)
  spec neighbors = points[first..min(at + 2, points.size)]
  if at > 0 {
    prove neighbors[0] == points[at - 1]
    compares_with_chord(slope, points[at], points[at - 1])
  }

  if at < points.size - 1 {
    prove neighbors[at + 1 - first] == points[at + 1]
    compares_with_chord(slope, points[at], points[at + 1])
  }

  if touches(points, at, slope) {
    rises_to_the_left(points, at, slope)
    rises_to_the_right(points, at, slope)
  }
}

// Whether the search for the highest line at `x` may end at this point.
spec fn is_turning_point(points: [Point], slopes: Slopes, x: Coordinate, at: Int) -> Bool {
  is_bowl(points)
    and 0 <= at < points.size
    and (at == 0 or is_passed(points[at - 1], points[at], slopes, x))
    and (at == points.size - 1 or not is_passed(points[at], points[at + 1], slopes, x))
}

// The slope that's nearest to `slope`, of those that touch the bowl at this point.
spec fn nearest_touching(points: [Point], at: Int, slope: Ratio) -> Ratio {
  if at > 0 and not is_at_most(chord(points[at - 1], points[at]), slope) {
    chord(points[at - 1], points[at])
  } else if at < points.size - 1 and not is_at_most(slope, chord(points[at], points[at + 1])) {
    chord(points[at], points[at + 1])
  } else {
    slope
  }
}

// Any line under the bowl can be turned to touch the turning point, and be no lower at `x`.
proof fn turning_raises(
  points: [Point],
  slopes: Slopes,
  x: Coordinate,
  at: Int,
  line: Line,
  y: Int,
) {
  require is_turning_point(points, slopes, x, at), slopes.has(line.slope)

  spec turned = nearest_touching(points, at, line.slope)
  claim slopes.has(turned) and touches(points, at, turned)
  claim if line.is_under(points) and through(points[at], turned).is_at_most(x, y) {
    line.is_at_most(x, y)
  }

  spec (low, high, slope, pivot) = (slopes.low.ratio(), slopes.high.ratio(), line.slope, points[at])
  order_is_transitive(turned, turned, turned)
  if at > 0 and not is_at_most(chord(points[at - 1], pivot), slope) {
    compares_with_chord(low, points[at - 1], pivot)
    compares_with_chord(high, pivot, points[at - 1])
    order_is_transitive(low, slope, turned)
    prove pivot.x <= x by { order_is_transitive(turned, low, slope) }
    steeper_is_higher(slope, turned, x - pivot.x, y - pivot.y)
    line_is_below(line, pivot, x, y)
    height_through(pivot, turned, x, y)
  } else if at < points.size - 1 and not is_at_most(slope, chord(pivot, points[at + 1])) {
    spec next = points[at + 1]
    compares_with_chord(low, pivot, next)
    compares_with_chord(high, next, pivot)
    order_is_transitive(turned, slope, high)
    prove x < next.x
    steeper_is_higher(turned, slope, x - next.x, y - next.y)
    line_is_below(line, next, x, y)
    prove through(pivot, turned) == through(next, turned)
    height_through(next, turned, x, y)
  } else {
    line_is_below(line, pivot, x, y)
    height_through(pivot, turned, x, y)
  }
}

proof fn height_through(pivot: Point, slope: Ratio, x: Int, y: Int) {
  claim through(pivot, slope).is_at_most(x, y)
    == (slope.rise * (x - pivot.x) <= slope.run * (y - pivot.y))
}

proof fn line_is_below(line: Line, pivot: Point, x: Int, y: Int) {
  claim if line.lift <= lift(line.slope, pivot)
      and line.slope.rise * (x - pivot.x) <= line.slope.run * (y - pivot.y) {
    line.is_at_most(x, y)
  }
}
