// A set of ticks, kept as ranges so that a long one costs no more than a short one.

pub data Span { first: Int, last: Int }  // It includes both.

// Each span has been stretched to end no sooner than those before it. So the last one to have begun
// by a tick says whether that's in the set.
pub type Spans { spans: List<Span> }
  claim every j in 0..@spans.size {
    every i in 0..j {
      @spans[i].first <= @spans[j].first and @spans[i].last <= @spans[j].last
    }
  }

spec fn any_covers(spans: [Span], tick: Int) -> Bool {
  any span in spans { span.first <= tick <= span.last }
}

pub spec fn Spans.covers(self, tick: Int) -> Bool { any_covers(@spans, tick) }

// The spans may overlap, and come in any order.
pub fn Spans.of(take spans: List<Span>) -> Spans {
  claim every tick: Int { result.covers(tick) == any_covers(old spans, tick) }

  spans.sort_by_int(span => span.first)
  for at in 1..spans.size { spans[at].last = max(spans[at].last, spans[at - 1].last) }
  Spans { spans }
}

pub fn Spans.has(self, tick: Int) -> Bool {
  claim result == @covers(tick)

  begun = @spans.partition_point(span => span.first <= tick)
  begun > 0 and tick <= @spans[begun - 1].last
}
