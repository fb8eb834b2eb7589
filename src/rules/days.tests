fn date(text: Str) -> Date { Date.read(text) else panic("that's a date") }

test "a span includes both of its ends" {
  span = Span.of(date("1970-01-03"), date("1970-01-05"))
  expect [1, 2, 3, 4, 5].filter(day => span.has(day)) == [2, 3, 4]
}

test "a span with no last date reaches the end of the calendar" {
  expect Span.of(date("2027-03-02"), none).has(date("9999-12-31").day_number())
}

test "a change holds from its own day until the next one's" {
  var timeline = Timeline { initial: 'a' }
  timeline.add(2, 'b')
  timeline.add(4, 'c')
  expect [1, 2, 3, 4, 5].map(day => timeline.on(day)) == ['a', 'b', 'b', 'c', 'c']
}
