// The straight lines that could relate two sample counters, given the messages between them.
//
// A line takes a position on one counter (x) to the other's position at the same instant (y).
// Positions are continuous, and a counter that reads n is somewhere from n up to n + 1. All that's
// assumed about the network is that no message arrives before it's sent.
part proofs/fit

import ./ceilings {
  Fine, Hull, Line, first_touched, is_exceeded, is_exceeded_finely, parts, is_redundant, lowest,
  slopes_under, through,
}
import ./slopes { Point, Ratio, Slope, Slopes, lift }

// A negative sample is one from before its counter started. 2^48 is 46 years at 192 kHz.
pub type Sample = Int where -(1 << 48) <= it <= 1 << 48

// The samples from `first` to `last`, including both.
pub data Span { first: Sample, last: Sample } where first <= last

pub fn Span.is_within(self, other: Span) -> Bool { other.first <= @first and @last <= other.last }

// The samples that are in both spans, if there are any.
pub fn Span.overlap(self, other: Span) -> Span? {
  first = max(@first, other.first)
  last = min(@last, other.last)
  if first <= last { Span { first, last } } else { none }
}

// Nothing is assumed about speeds, except that counters go forward and none is absurdly fast.
pub const any_speed = Slopes {
  low: Slope { rise: 1, run: 1 << 32 },
  high: Slope { rise: 1 << 32, run: 1 },
}

pub type Fit {
  // The speed of y relative to x. It's none once the messages have contradicted each other.
  pub readonly slopes: Slopes? = any_speed,
  ceilings: Hull = Hull.of([]),
  // The points that a line has to pass over. They're stored turned, which makes them ceilings too.
  floors: Hull = Hull.of([]),
}
  claim if @slopes is some(slopes) { has_room(slopes, @ceilings.points, @floors.points) }

spec fn has_gap(slope: Ratio, near: [Point], far: [Point]) -> Bool {
  every ceiling in near {
    every floor in far { lift(slope, ceiling.turned()) <= lift(slope, floor) }
  }
}

// Whether each of these slopes rises, and has a line that fits between the ceilings and the floors.
spec fn has_room(slopes: Slopes, near: [Point], far: [Point]) -> Bool {
  every slope: Ratio {
    if slopes.has(slope) {
      slope.rise > 0 and every point in near { turned(through(point, slope)).is_under(far) }
    }
  }
}

spec fn turned(line: Line) -> Line { Line { slope: line.slope, lift: -line.lift } }

pub spec fn Fit.allows(self, line: Line) -> Bool {
  @slopes is some(slopes)
    and slopes.has(line.slope)
    and line.is_under(@ceilings.points)
    and turned(line).is_under(@floors.points)
}

// Whether messages have gone both ways. Until then, the lines can be as high or as low as they
// like.
pub spec fn Fit.is_two_way(self) -> Bool {
  not @ceilings.points.is_empty() and not @floors.points.is_empty()
}

pub spec fn is_at_least(line: Line, x: Int, y: Int) -> Bool { turned(line).is_at_most(-x, -y) }

pub fn Fit.new() -> Fit {
  claim every line: Line { result.allows(line) == any_speed.has(line.slope) }

  Fit {}
}

// The point that a line has to pass under, for a message from x to y.
pub fn outbound_point(sent: Sample, received: Sample) -> Point {
  Point { x: sent, y: received + 1 }
}

// The point that a line has to pass over, for a message from y to x. It's turned, as floors are.
pub fn inbound_point(sent: Sample, received: Sample) -> Point {
  Point { x: received + 1, y: sent }.turned()
}

// Takes in many messages at once, which is quick whatever their order and however many matter.
pub fn Fit.of(take outbound: List<Point>, take inbound: List<Point>) -> Fit {
  claim every line: Line {
    result.allows(line) == is_between(line, any_speed, old outbound, old inbound)
  }

  claim result.is_two_way() == (not (old outbound).is_empty() and not (old inbound).is_empty())

  ceilings = Hull.of(outbound)
  floors = Hull.of(inbound)
  Fit { slopes: slopes_between(ceilings.points, floors.points), ceilings, floors }
}

// The slopes that have a line between the ceilings and the floors. Each end is moved in past the
// two points that block it most. That's Newton's method, so it takes few steps.
fn slopes_between(near: [Point], far: [Point]) -> Slopes? {
  claim if result is some(slopes) { has_room(slopes, near, far) }
  claim every line: Line {
    is_between(line, result, near, far) == is_between(line, any_speed, near, far)
  }

  var slopes = any_speed
  loop {
    invariant every line: Line {
      is_between(line, slopes, near, far) == is_between(line, any_speed, near, far)
    }

    blocked = blockers(near, far, slopes.low) else blockers(near, far, slopes.high)
    proof if blocked is none { room_at_both_ends(slopes, near, far) }
    (ceiling, floor) = blocked else return slopes
    slopes = try slopes.under(ceiling.turned(), floor)
  }
}

// A ceiling and a floor that no line of this slope passes between, if there are any.
fn blockers(near: [Point], far: [Point], slope: Slope) -> (Point, Point)? {
  claim if result is some((ceiling, floor)) { near.has(ceiling) and far.has(floor) }
  claim if result is none { has_gap(slope.ratio(), near, far) }

  ceiling = try lowest(near, slope)
  floor = try lowest(far, slope)
  if slope.passes_under(ceiling.turned(), floor) { none } else { (ceiling, floor) }
}

// Whether no straight line fits the messages, so that one of the counters can't have been steady.
pub fn Fit.is_contradicted(self) -> Bool {
  claim result == not any line: Line { @allows(line) }

  proof if @slopes is some(slopes) { some_line_fits(self, slopes) }
  @slopes is none
}

// Takes in a message from x to y. Returns false, and changes nothing, if it rules out no line.
pub fn Fit.add_outbound(edit self, sent: Sample, received: Sample) -> Bool {
  claim every line: Line {
    @allows(line) == ((old self).allows(line) and line.is_at_most(sent, received + 1))
  }

  claim if (old self).is_two_way() { @is_two_way() }
  claim if not result { identical(self, old self) }

  narrow(edit @slopes, edit @ceilings, edit @floors, outbound_point(sent, received))
}

// The same, for a message from y to x.
pub fn Fit.add_inbound(edit self, sent: Sample, received: Sample) -> Bool {
  claim every line: Line {
    @allows(line) == ((old self).allows(line) and is_at_least(line, received + 1, sent))
  }

  claim if (old self).is_two_way() { @is_two_way() }
  claim if not result { identical(self, old self) }

  narrow(edit @slopes, edit @floors, edit @ceilings, inbound_point(sent, received))
}

// Whether a message from x to y gave one of the few points that this fit still keeps.
pub fn Fit.keeps_outbound(self, sent: Sample, received: Sample) -> Bool {
  @ceilings.points.has(outbound_point(sent, received))
}

pub spec fn is_between(line: Line, slopes: Slopes?, near: [Point], far: [Point]) -> Bool {
  slopes is some(range)
    and range.has(line.slope)
    and line.is_under(near)
    and turned(line).is_under(far)
}

// Adds `point` to `near`, which is the ceilings or the floors. `far` is the other.
fn narrow(edit slopes: Slopes?, edit near: Hull, edit far: Hull, point: Point) -> Bool {
  proved require if slopes is some(range) { has_room(range, near.points, far.points) }
  claim if slopes is some(range) { has_room(range, near.points, far.points) }
  claim every line: Line {
    is_between(line, slopes, near.points, far.points)
      == (is_between(line, old slopes, old near.points, old far.points)
        and line.lift <= lift(line.slope, point))
  }

  claim if not (old near.points).is_empty() { not near.points.is_empty() }
  claim far.points.is_empty() == (old far.points).is_empty()
  claim if not result { slopes == old slopes and near == old near and far == old far }

  before = slopes else return false
  if is_redundant(point, near.points, before) { return false }

  slopes = slopes_under(far.points, before, point.turned())
  after = slopes else return true
  near = Hull.of(near.points + [point])
  near.prune(after)
  far.prune(after)
  true
}

// Whether `line` takes every position in the samples of `from` to one in the samples of `to`.
pub spec fn maps_into(line: Line, from: Span, to: Span) -> Bool {
  is_at_least(line, from.first, to.first) and line.is_at_most(from.last + 1, to.last + 1)
}

// The samples that y could be at while x is in `span`. It's none if the messages set no limit that
// a Sample can hold, or contradict each other.
pub fn Fit.translate(self, span: Span) -> Span? {
  claim never panics

  // It covers every line that's still possible.
  claim every line: Line {
    if result is some(found) and @allows(line) { maps_into(line, span, found) }
  }

  // No narrower span does.
  claim every other: Span {
    if @slopes is not none and @is_two_way() and @covers(span, other) {
      result is some(found) and found.is_within(other)
    }
  }

  claim if result is not none { @slopes is not none and @is_two_way() }

  slopes = try @slopes
  first = -(try @floors.highest(slopes, -span.first))
  last = (try @ceilings.highest(slopes, span.last + 1)) - 1
  proof answer_is_tight(self, slopes, span, first, last)
  Span { first: try Sample.of(first), last: try Sample.of(last) }
}

// The earliest that y could be once x has reached `position`. Both are in parts of a sample. It
// only takes messages from y to x, and is none if there are none, or the messages contradict each
// other.
pub fn Fit.earliest(self, position: Fine) -> i128? {
  claim never panics

  // It's no earlier than the lines force it to be, and no later.
  claim every y: Fine {
    if @slopes is not none {
      (result is some(found) and y <= found) == @forces(position, y)
    }
  } by {
    if @slopes is some(slopes) { earliest_is_tight(self, slopes, position, y) }
  }

  -(try @floors.highest_finely(try @slopes, -position))
}

// Whether every line that's still possible is at least `y` at `x`, in parts of a sample.
pub spec fn Fit.forces(self, x: Int, y: Int) -> Bool {
  every line: Line {
    if @allows(line) { is_at_least(line.finely(), x, y) }
  }
}

pub spec fn Fit.covers(self, from: Span, to: Span) -> Bool {
  every line: Line {
    if @allows(line) { maps_into(line, from, to) }
  }
}

// Whether this fit knows all that `earlier` did, and its messages don't contradict each other.
pub spec fn Fit.refines(self, earlier: Fit) -> Bool {
  @slopes is not none and (@is_two_way() or not earlier.is_two_way()) and every line: Line {
    if @allows(line) { earlier.allows(line) }
  }
}

// Knowing more about the counters, or about the position, never widens the answer.
pub proof fn knowing_more_never_widens(earlier: Fit, later: Fit, wide: Span, narrow: Span) {
  require later.refines(earlier), narrow.is_within(wide)
  claim if earlier.translate(wide) is some(before) {
    later.translate(narrow) is some(after) and after.is_within(before)
  }

  if earlier.translate(wide) is some(before) {
    prove every line: Line {
      if later.allows(line) { maps_into(line, narrow, before) }
    }
  }
}
