// A set of ticks, kept as ranges so that a long one costs no more than a short one.

pub data Span { first: Int, last: Int }  // It includes both.

// The spans are in order of their first ticks, and each has been stretched to end no sooner than
// those before it. So the last one to have begun by a tick says whether that's in the set.
pub type Spans { spans: List<Span> }

// The spans may overlap, and come in any order.
pub fn Spans.of(take spans: List<Span>) -> Spans {
  spans.sort_by_int(span => span.first)
  for at in 1..spans.size { spans[at].last = max(spans[at].last, spans[at - 1].last) }
  Spans { spans }
}

pub fn Spans.has(self, tick: Int) -> Bool {
  begun = @spans.partition_point(span => span.first <= tick)
  begun > 0 and tick <= @spans[begun - 1].last
}
