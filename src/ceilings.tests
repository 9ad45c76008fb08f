const gentle = Slopes { low: Slope { rise: 1, run: 2 }, high: Slope { rise: 2, run: 1 } }

fn points(pairs: [(Coordinate, Coordinate)]) -> List<Point> {
  pairs.map(((x, y)) => Point { x, y })
}

test "between two ceilings, the highest line joins them" {
  ceilings = Hull.of(points([(0, 10), (10, 21)]))
  expect ceilings.highest(gentle, 0) == 10
  expect ceilings.highest(gentle, 5) == 16  // This is 15.5, rounded up.
}

test "past the last ceiling, the highest line is as steep or as flat as it may be" {
  ceilings = Hull.of(points([(0, 10), (10, 21)]))
  expect ceilings.highest(gentle, 20) == 41
  expect ceilings.highest(gentle, -21) == 0
}

test "nothing limits a line with no ceilings" { expect Hull.of([]).highest(gentle, 0) is none }

test "pruning drops ceilings that are too high, repeated or in a row" {
  var ceilings = Hull.of(points([(0, 0), (5, 9), (10, 10), (10, 10), (7, 7), (11, 50)]))
  ceilings.prune(gentle)
  expect ceilings.points == points([(0, 0), (10, 10)])
}

test "one ceiling is enough for one slope" {
  var ceilings = Hull.of(points([(0, 0), (2, 1), (4, 2)]))
  ceilings.prune(Slopes { low: gentle.low, high: gentle.low })
  expect ceilings.points.size == 1
}

// The model tries every ceiling, against all of the others.
fn highest_of_all(ceilings: [Point], slopes: Slopes, x: Coordinate) -> i128? {
  ceilings
    .filter_map(pivot => highest_through(pivot, try slopes_under(ceilings, slopes, pivot), x))
    .max()
}

type Small = Int where -12 <= it <= 12

test "searching a hull agrees with trying every ceiling" (
  cells: List<(Small, Small)>,
  a: Small,
  b: Small,
  x: i8,
) {
  ceilings = cells.map(((along, up)) => Point { x: along, y: along * along / 2 + up / 4 })
  slopes = Slopes {
    low: Slope { rise: min(a, b), run: 2 },
    high: Slope { rise: max(a, b), run: 2 },
  }

  var hull = Hull.of(ceilings)
  expect hull.highest(slopes, x / 8) == highest_of_all(ceilings, slopes, x / 8)
  hull.prune(slopes)
  expect hull.highest(slopes, x / 8) == highest_of_all(ceilings, slopes, x / 8)
}
