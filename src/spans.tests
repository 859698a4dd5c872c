test "a short span inside a long one doesn't end it" {
  spans =
    Spans.of([Span { first: 8, last: 8 }, Span { first: 3, last: 3 }, Span { first: 2, last: 5 }])
  expect List.filled_by(10, tick => tick).filter(tick => spans.has(tick)) == [2, 3, 4, 5, 8]
}

test "it has just the ticks that a span covers" (ends: List<(u8, u8)>) {
  spans = Spans.of(ends.map(((first, last)) => Span { first, last }))
  for tick in 0..=256 {
    expect spans.has(tick) == ends.any(((first, last)) => first <= tick <= last)
  }
}
