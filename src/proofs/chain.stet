part of chain

// How far a span can still narrow. An unknown one is wider than any other.
spec fn slack(span: Span?) -> Int {
  claim result >= 0

  if span is some(known) { known.last - known.first } else { 1 << 50 }
}

// The slack at the far ends of these fits. It can't shrink forever, which is why `locate` ends.
spec fn total_slack(fits: [MapEntry<Pair, Fit>], spans: Spans) -> Int {
  claim result >= 0

  last = fits.last() else return 0
  total_slack(fits[..fits.size - 1], spans) + slack(spans.get(last.key.to))
}

proof fn narrowing_takes_up_slack(
  fits: [MapEntry<Pair, Fit>],
  wide: Spans,
  narrow: Spans,
  pair: Pair,
) {
  require are_within(narrow, wide)
  claim total_slack(fits, narrow) <= total_slack(fits, wide)
  claim if narrow.get(pair.to) != wide.get(pair.to) and any fit in fits { fit.key == pair } {
    total_slack(fits, narrow) < total_slack(fits, wide)
  }

  if not fits.is_empty() {
    narrowing_takes_up_slack(fits[..fits.size - 1], wide, narrow, pair)
  }
}
