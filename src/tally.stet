// Stretches of time that don't overlap. `add` refuses one that would, and `merge` joins it on.

pub data Span { from: Moment, to: Moment } where from <= to

pub spec fn overlap(one: Span, other: Span) -> Bool {
  one.from <= other.to and other.from <= one.to
}

pub type Tally { pub readonly spans: List<Span> = [] }
  // They're in order of time, and no moment is counted twice.
  claim every later in 0..@spans.size {
    every earlier in 0..later { @spans[earlier].to < @spans[later].from }
  }

pub fn Tally.new() -> Tally { Tally {} }

pub spec fn Tally.covers(self, time: Moment) -> Bool {
  any span in @spans { span.from <= time <= span.to }
}

pub fn Tally.has(self, time: Moment) -> Bool {
  claim result == @covers(time)

  at = @spans.partition_point(counted => counted.to < time)
  at < @spans.size and @spans[at].from <= time
}

// Returns false if the span overlaps one that has been counted.
pub fn Tally.add(edit self, span: Span) -> Bool {
  claim result == not (old @spans).any(counted => overlap(counted, span))
  claim every counted in old @spans { @spans.has(counted) }
  claim if result { @spans.has(span) }

  at = @spans.partition_point(counted => counted.to < span.from)
  if at < @spans.size and @spans[at].from <= span.to { return false }
  @spans.insert(at, span)
  true
}

// Counts the span, and joins it to any that it overlaps.
pub fn Tally.merge(edit self, span: Span) {
  claim every time: Moment {
    @covers(time) == ((old self).covers(time) or span.from <= time <= span.to)
  }

  first = @spans.partition_point(counted => counted.to < span.from)
  end = @spans.partition_point(counted => counted.from <= span.to)
  if first == end { return @spans.insert(first, span) }

  @spans[first] = Span {
    from: min(span.from, @spans[first].from),
    to: max(span.to, @spans[end - 1].to),
  }

  @spans.remove_range(first + 1, end)
}
