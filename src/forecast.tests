import ./drift { Drift, SpanDays }
import ./reading { max_units }

fn year(drift: Drift) -> Span {
  Span { days: 365, points: [Movement { drift, uncertainty: 4 }] }
}

// The forecast for a tool with one test point, in thousandths of a unit a year.
fn trend(own: [Span], others: [Span]) -> Trend {
  forecast(own, others)?.points[0] else panic("there's a span")
}

expect forecast([], []) is none

test "steady wear is as uncertain as its measurements" {
  expect trend([year(20)], []) == Trend { low: 16_000, likely: 20_000, high: 24_000 }
  expect trend(List.filled(4, year(-20)), [])
    == Trend { low: -22_000, likely: -20_000, high: -18_000 }
}

test "uneven wear widens the range" {
  expect trend([year(10), year(30), year(10), year(30)], [])
    == Trend { low: 0, likely: 20_000, high: 40_000 }
}

test "a long span counts for more than a short one" {
  short = Span { days: 73, points: [Movement { drift: 0, uncertainty: 4 }] }
  expect trend([short, year(60)], []).likely == 50_000
}

test "a tool borrows less as its history grows, and nothing from its third span" {
  others = List.filled(4, year(60))
  expect List.filled_by(5, count => trend(List.filled(count, year(30)), others).likely)
    == [60_000, 50_000, 40_000, 30_000, 30_000]
}

test "one other tool counts for one span" { expect trend([year(30)], [year(60)]).likely == 45_000 }

test "steady tools of its model don't hide a tool's own wear" {
  expect trend([year(90)], List.filled(50, year(0))).high == 90_000
  expect trend([year(-90)], List.filled(50, year(0))).low == -90_000
}

test "a quiet past doesn't hide wear that has just begun" {
  expect trend([year(80)] + List.filled(7, year(0)), []).high == 76_000
}

fn spans(drawn: [(SpanDays, Movement)]) -> List<Span> {
  drawn.map(((days, moved)) => Span { days, points: [moved] })
}

test "the likely rate is within the range" (
  own: List<(SpanDays, Movement)>,
  others: List<(SpanDays, Movement)>,
) {
  made =
    forecast(spans(own.first_items(max_own_spans)), spans(others.first_items(max_borrowed_tools)))
  if made?.points[0] is some(it) { expect it.low <= it.likely <= it.high }
}

test "the largest drifts don't overflow" {
  moved = Movement { drift: each(-2, 2) * max_units, uncertainty: 2 * max_units }
  others = spans([(each(1, 7_000_000), moved)] + List.filled(max_borrowed_tools - 1, (1, moved)))
  it = trend(others[..each(0, 1, 2, max_own_spans)], others)
  expect it.low < it.likely < it.high
}
