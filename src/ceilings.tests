const gentle = Slopes { low: Slope { rise: 1, run: 2 }, high: Slope { rise: 2, run: 1 } }

fn points(pairs: [(Coordinate, Coordinate)]) -> List<Point> {
  pairs.map(((x, y)) => Point { x, y })
}

test "between two ceilings, the highest line joins them" {
  ceilings = points([(0, 10), (10, 21)])
  expect highest(ceilings, gentle, 0) == 10
  expect highest(ceilings, gentle, 5) == 16  // This is 15.5, rounded up.
}

test "past the last ceiling, the highest line is as steep or as flat as it may be" {
  ceilings = points([(0, 10), (10, 21)])
  expect highest(ceilings, gentle, 20) == 41
  expect highest(ceilings, gentle, -21) == 0
}

test "nothing limits a line with no ceilings" { expect highest([], gentle, 0) is none }

test "pruning drops ceilings that are too high, repeated or in a row" {
  var ceilings = points([(0, 0), (5, 9), (10, 10), (10, 10), (7, 7), (11, 50)])
  prune(edit ceilings, gentle)
  expect ceilings.sorted_by(point => point.x) == points([(0, 0), (10, 10)])
}

test "one ceiling is enough for one slope" {
  var ceilings = points([(0, 0), (2, 1), (4, 2)])
  prune(edit ceilings, Slopes { low: gentle.low, high: gentle.low })
  expect ceilings.size == 1
}
