// Straight lines, and ranges of their slopes. All of it is exact, with no floating point.

// These are wide enough for any counter, and narrow enough that a product fits in an i128.
pub type Coordinate = Int where -(1 << 50) <= it <= 1 << 50
type Rise = Int where -(1 << 51) <= it <= 1 << 51
type Run = Int where 1 <= it <= 1 << 51

pub data Point { x: Coordinate, y: Coordinate }

// Turns the plane by half a turn. That keeps every slope, and swaps "under" and "over".
pub fn Point.turned(self) -> Point { Point { x: -@x, y: -@y } }

pub data Slope { rise: Rise, run: Run }

// The slopes from `low` to `high`, including both.
pub data Slopes { low: Slope, high: Slope }
  where i128(low.rise) * high.run <= i128(high.rise) * low.run

// Any slope at all, as a fraction whose numbers have no limit.
pub spec data Ratio { rise: Int, run: Int } where run > 0

pub spec fn Slope.ratio(self) -> Ratio { Ratio { rise: @rise, run: @run } }

pub spec fn is_at_most(a: Ratio, b: Ratio) -> Bool {
  opaque
  a.rise * b.run <= b.rise * a.run
}

pub spec fn Slopes.has(self, slope: Ratio) -> Bool {
  is_at_most(@low.ratio(), slope) and is_at_most(slope, @high.ratio())
}

// Where the line through `point` crosses x = 0, times the slope's run. It orders parallel lines.
pub spec fn lift(slope: Ratio, point: Point) -> Int {
  opaque
  slope.run * point.y - slope.rise * point.x
}

// Whether the line through `pivot` passes at or under `point`.
pub fn Slope.passes_under(self, pivot: Point, point: Point) -> Bool {
  claim result == (lift(@ratio(), pivot) <= lift(@ratio(), point))

  i128(@rise) * (point.x - pivot.x) <= i128(@run) * (point.y - pivot.y)
}

// Keeps the slopes at which a line through `pivot` passes at or under `point`, if there are any.
pub fn Slopes.under(self, pivot: Point, point: Point) -> Slopes? {
  claim every slope: Ratio {
    (result is some(kept) and kept.has(slope))
      == (@has(slope) and lift(slope, pivot) <= lift(slope, point))
  } by {
    compares_with_chord(slope, pivot, point)
    order_is_transitive(@low.ratio(), slope, chord(pivot, point))
    order_is_transitive(chord(pivot, point), slope, @high.ratio())
  }

  proof compares_with_chord(@low.ratio(), pivot, point)
  proof order_is_transitive(@low.ratio(), @high.ratio(), chord(pivot, point))

  run = point.x - pivot.x
  rise = point.y - pivot.y
  match (@low.passes_under(pivot, point), @high.passes_under(pivot, point)) {
    (true, true) => self
    (true, false) => Slopes { low: @low, high: Slope { rise, run } }
    (false, true) => Slopes { low: Slope { rise: -rise, run: -run }, high: @high }
    (false, false) => none
  }
}

// Whether the line through `pivot` passes at or under `point`, at every one of these slopes.
pub fn Slopes.all_pass_under(self, pivot: Point, point: Point) -> Bool {
  claim every slope: Ratio {
    if result and @has(slope) { lift(slope, pivot) <= lift(slope, point) }
  } by {
    compares_with_chord(slope, pivot, point)
    compares_with_chord(@low.ratio(), pivot, point)
    compares_with_chord(@high.ratio(), pivot, point)
  }

  @low.passes_under(pivot, point) and @high.passes_under(pivot, point)
}

// Whether `middle` is under the line between two points on either side of it.
pub fn bends_up(left: Point, middle: Point, right: Point) -> Bool {
  claim if left.x < middle.x < right.x {
    result == not is_at_most(chord(middle, right), chord(left, middle))
  }

  i128(middle.y - left.y) * (right.x - middle.x) < i128(right.y - middle.y) * (middle.x - left.x)
}

// The slope from one point to another. It means nothing if one is straight above the other.
pub spec fn chord(from: Point, to: Point) -> Ratio {
  if from.x < to.x { return Ratio { rise: to.y - from.y, run: to.x - from.x } }
  Ratio { rise: from.y - to.y, run: max(from.x - to.x, 1) }
}

pub proof fn compares_with_chord(slope: Ratio, pivot: Point, point: Point) {
  spec is_under = lift(slope, pivot) <= lift(slope, point)
  claim if pivot.x < point.x { is_under == is_at_most(slope, chord(pivot, point)) }
  claim if pivot.x > point.x { is_under == is_at_most(chord(pivot, point), slope) }
  claim if pivot.x == point.x { is_under == (pivot.y <= point.y) }
}

pub proof fn order_is_transitive(a: Ratio, b: Ratio, c: Ratio) {
  claim if is_at_most(a, b) and is_at_most(b, c) { is_at_most(a, c) }
  claim is_at_most(a, b) or is_at_most(b, a)
  claim is_at_most(b, c) or is_at_most(c, b)
}

pub proof fn Slopes.has_its_ends(self) { claim @has(@low.ratio()) and @has(@high.ratio()) }

// To the right of a pivot the steeper of two lines is higher, and to the left the flatter one is.
pub proof fn steeper_is_higher(flat: Ratio, steep: Ratio, run: Int, rise: Int) {
  claim if is_at_most(flat, steep) and run >= 0 and steep.rise * run <= steep.run * rise {
    flat.rise * run <= flat.run * rise
  }

  claim if is_at_most(flat, steep) and run <= 0 and flat.rise * run <= flat.run * rise {
    steep.rise * run <= steep.run * rise
  }
}
