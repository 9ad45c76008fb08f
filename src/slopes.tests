const gentle = Slopes { low: Slope { rise: 1, run: 2 }, high: Slope { rise: 2, run: 1 } }
const origin = Point { x: 0, y: 0 }

test "a point to the right limits how steep a line can be" {
  expect gentle.under(origin, Point { x: 4, y: 5 })
    == Slopes { low: gentle.low, high: Slope { rise: 5, run: 4 } }
}

test "a point to the left limits how flat a line can be" {
  expect gentle.under(origin, Point { x: -4, y: -5 })
    == Slopes { low: Slope { rise: 5, run: 4 }, high: gentle.high }
}

test "a point straight above or below allows every slope or none" {
  expect gentle.under(origin, Point { x: 0, y: each(0, 1) }) == gentle
  expect gentle.under(origin, Point { x: 0, y: -1 }) is none
}

test "a line may touch the point" {
  expect gentle.under(origin, Point { x: 2, y: 1 }) == Slopes { low: gentle.low, high: gentle.low }
  expect gentle.all_pass_under(origin, Point { x: 1, y: 2 })
  expect not gentle.all_pass_under(origin, Point { x: 2, y: 3 })
}
