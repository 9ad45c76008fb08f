part of fit

// The lines that reach furthest against the ceilings and the floors are lines that the fit allows.
proof fn answer_is_tight(fit: Fit, slopes: Slopes, span: Span, first: Int, last: Int) {
  require fit.slopes == slopes
  require is_exceeded(fit.floors.points, slopes, -span.first, -first - 1)
  require is_exceeded(fit.ceilings.points, slopes, span.last + 1, last)
  require every line: Line {
    if fit.allows(line) {
      is_at_least(line, span.first, first) and line.is_at_most(span.last + 1, last + 1)
    }
  }

  claim first <= last
  claim every other: Span {
    if fit.covers(span, other) { other.first <= first and last <= other.last }
  }

  // Some allowed line reaches the last sample.
  prove any line: Line {
    fit.allows(line) and not line.is_at_most(span.last + 1, last)
  }

  // And some allowed line reaches the first.
  prove any line: Line {
    fit.allows(line) and not is_at_least(line, span.first, first + 1)
  } by {
    prove every slope: Ratio {
      every pivot in fit.floors.points {
        if slopes.has(slope) and through(pivot, slope).is_under(fit.floors.points) {
          fit.allows(turned(through(pivot, slope)))
        }
      }
    }
  }

  prove every line: Line {
    if fit.allows(line) { first <= last }
  }
}

// A line that rests against the floors is one that the fit allows. With no floors, any line can be
// lowered.
proof fn earliest_is_tight(fit: Fit, slopes: Slopes, x: Int, y: Int) {
  require fit.slopes == slopes
  claim if fit.floors.points.is_empty() or is_exceeded_finely(fit.floors.points, slopes, -x, -y) {
    not fit.forces(x, y)
  }

  prove every slope: Ratio {
    every pivot in fit.floors.points {
      if slopes.has(slope) and through(pivot, slope).is_under(fit.floors.points) {
        fit.allows(turned(through(pivot, slope)))
      }
    }
  }

  some_line_fits(fit, slopes)
  prove every line: Line {
    if fit.allows(line) and fit.floors.points.is_empty() { not fit.forces(x, y) }
  } by {
    spec lowered = Line {
      ..line,
      lift: min(min(line.lift, 0), line.slope.run * y - line.slope.rise * x - 1),
    }

    prove not is_at_least(lowered.finely(), x, y)
  }
}

// The flattest slope has a line that rests against the ceilings, or else against the floors.
proof fn some_line_fits(fit: Fit, slopes: Slopes) {
  require fit.slopes == slopes
  claim any line: Line { fit.allows(line) }

  spec slope = slopes.low.ratio()
  if not fit.ceilings.points.is_empty() {
    prove fit.allows(through(fit.ceilings.points[first_touched(fit.ceilings.points, slope)], slope))
  } else if not fit.floors.points.is_empty() {
    prove fit.allows(
      turned(through(fit.floors.points[first_touched(fit.floors.points, slope)], slope))
    )
  } else {
    prove fit.allows(Line { slope, lift: 0 })
  }
}

// With no ceilings a line can be raised past any limit, and with no floors it can be lowered.
pub proof fn limits_need_both_ways(fit: Fit, from: Span, to: Span) {
  require not fit.is_contradicted(), fit.covers(from, to)
  claim fit.is_two_way()

  prove every line: Line {
    if fit.allows(line) { fit.is_two_way() }
  } by {
    spec (rise, run) = (line.slope.rise, line.slope.run)
    spec raised = Line {
      ..line,
      lift: max(line.lift, run * (to.last + 1) - rise * (from.last + 1) + 1),
    }

    spec lowered = Line { ..line, lift: min(line.lift, run * to.first - rise * from.first - 1) }
    prove not maps_into(raised, from, to) and not maps_into(lowered, from, to)
  }
}

// If the flattest and the steepest lines can pass between the points, so can those in between.
proof fn room_at_both_ends(slopes: Slopes, near: [Point], far: [Point]) {
  require has_gap(slopes.low.ratio(), near, far), has_gap(slopes.high.ratio(), near, far)
  require every slope: Ratio {
    if slopes.has(slope) { any_speed.has(slope) }
  }

  claim has_room(slopes, near, far)

  prove every ceiling in near {
    every floor in far { slopes.all_pass_under(ceiling.turned(), floor) }
  }
}

// A fit that's missing either direction allows lines as high or as low as you like.
pub proof fn fewer_lines_refine(earlier: Fit, later: Fit) {
  require not later.is_contradicted(),
    every line: Line {
      if later.allows(line) { earlier.allows(line) }
    }

  claim later.refines(earlier)

  prove every line: Line {
    if later.allows(line) and earlier.is_two_way() { later.is_two_way() }
  } by {
    if earlier.is_two_way() {
      spec raised = Line {
        ..line,
        lift: max(line.lift, lift(line.slope, earlier.ceilings.points[0]) + 1),
      }

      spec lowered = Line {
        ..line,
        lift: min(line.lift, -lift(line.slope, earlier.floors.points[0]) - 1),
      }

      prove not later.allows(raised) and not later.allows(lowered)
    }
  }
}
