fn span(start: Int, end: Int) -> Span { Span { start, end } }

test "a span that ends as another starts doesn't touch it" {
  set = SpanSet.of([span(10, 20)])
  expect not set.touches(each(span(0, 10), span(20, 30)))
  expect set.touches(each(span(0, 11), span(19, 30), span(12, 13), span(0, 30)))
}

test "spans cover what's between them only if they meet" {
  expect SpanSet.of([span(15, 20), span(10, 15)]).covers(span(10, 20))
  expect not SpanSet.of([span(16, 20), span(10, 15)]).covers(span(10, 20))
}

test "a short span doesn't cut off the long one that it's in" {
  expect SpanSet.of([span(0, 100), span(10, 20)]).covers(span(50, 100))
}

type Small = Int where 0 <= it < 30
data Draw { start: Small, extra: Small }

fn Draw.span(self) -> Span { span(@start, @start + 1 + @extra / 4) }

test "it agrees with a look at each instant" (draws: List<Draw>, asked: Draw) {
  spans = draws.map(draw => draw.span())
  period = asked.span()
  included = List.filled_by(period.end - period.start, i => {
    spans.any(other => other.start <= period.start + i < other.end)
  })

  expect SpanSet.of(spans).touches(period) == included.has(true)
  expect SpanSet.of(spans).covers(period) == not included.has(false)
}

test "each period gets the lowest number that overlaps it" (
  draws: List<(Draw, u8)>,
  starts: List<Small>,
) {
  spans = draws.map(((draw, number)) => Numbered { span: draw.span(), number })
  periods = starts.sorted().map(start => span(start, start + 3))
  expect lowest_numbers(spans, periods) == periods.map(period => {
    near = spans.filter(other => other.span.start < period.end and period.start < other.span.end)
    near.map(other => other.number).min()
  })
}
