// When the runs took place that have been counted in a rating, so that a log which repeats itself
// doesn't count one again. A repeat may lack a line or two, so any overlap is taken for the same
// run.

pub data Span { from: Moment, to: Moment } where from <= to

pub spec fn overlap(one: Span, other: Span) -> Bool {
  one.from <= other.to and other.from <= one.to
}

pub type Tally { pub readonly spans: List<Span> = [] }
  // They're in order of time, and no moment is counted twice.
  claim every later in 0..@spans.size {
    every earlier in 0..later { @spans[earlier].to < @spans[later].from }
  }

pub fn Tally.new() -> Tally { Tally {} }

// Returns false if the span overlaps one that has been counted.
pub fn Tally.add(edit self, span: Span) -> Bool {
  claim result == not (old @spans).any(counted => overlap(counted, span))
  claim every counted in old @spans { @spans.has(counted) }
  claim if result { @spans.has(span) }

  at = @spans.partition_point(counted => counted.to < span.from)
  if at < @spans.size and @spans[at].from <= span.to { return false }
  @spans.insert(at, span)
  true
}
