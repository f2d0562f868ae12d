// These follow a simulated tool whose true wear is known, to see whether the advice is any good.
import ./drift { Movement }
import ./reading { Deviation }
import ./samples { visit }

// No test here looks at which span is which.
const any_id: SpanId = SpanId { high: 0, low: 0 }

fn as_sources(spans: [Span]) -> List<Source> { spans.map(span => Source { id: any_id, span }) }

// Brings a tool back each time that it's due, and adjusts it to zero. It wears by `wear` units in a
// thousand days, and each of `noise` is the measuring error of one visit. Returns whether each
// visit passed on arrival, and the last interval.
fn follow(wear: Int, noise: [Int], others: [Span] = []) -> (List<Bool>, Int) {
  var known = Background {
    intervals: Intervals { current: 365, first: 365, longest: 1000 },
    last_visit: none,
    last_forecast: none,
    own_spans: [],
    others_spans: as_sources(others),
  }

  var today = 0, true_error = 0, verdicts = List<Bool>()
  for off_by in noise {
    now = visit(today, true_error + off_by, off_by)
    verdicts.push(arrived_in_tolerance(now.readings))
    made = assess(any_id, now, known).assessment
    if made.span is some(span) { known.own_spans.insert(0, Source { id: any_id, span }) }
    known.last_visit = now
    known.intervals.current = made.interval.days
    if not arrived_in_tolerance(now.readings) { known.intervals.failure_cap = made.interval.days }
    today += made.interval.days
    true_error = wear * made.interval.days / 1000
  }

  (verdicts, known.intervals.current)
}

type Wear = Int where -3000 <= it <= 3000

test "once its wear has been seen, a steady tool passes each time that it's due" (wear: Wear) {
  (verdicts, _) = follow(wear, List.filled(12, 0))
  expect verdicts[2..].all(passed => passed)
}

test "the interval settles close to the time that the tool really holds for" {
  // At a unit in two days, it passes for 190 days.
  (_, days) = follow(each(500, -500), [2, -2, 1, 0, -1, 2, -2, 0, 1, -1])
  expect 170 <= days <= 190
}

test "a tool that doesn't wear reaches its model's longest interval" {
  expect follow(0, [2, -2, 1, 0, -1]).1 == 1000
}

test "borrowing saves a new tool of a fast-wearing model from failing its first year" {
  other = Span { days: 365, points: [Movement { drift: 182, uncertainty: 10 }] }
  expect follow(500, [0, 0]).0 == [true, false]
  expect follow(500, [0, 0], [other]).0 == [true, true]
}

// ## Quick rechecks

// A span of a tool with two test points, which only moved at the second.
fn span_of(days: drift.SpanDays, moved: drift.Drift = 0) -> Span {
  Span {
    days,
    points: [Movement { drift: 0, uncertainty: 10 }, Movement { drift: moved, uncertainty: 10 }],
  }
}

// The numbers of its own spans and of other tools' that a tool's forecast uses. It arrives with an
// interval of 100 days, and this visit adds no span.
fn spans_used(own_spans: [Span], others_spans: [Span]) -> (Int, Int) {
  known = Background {
    intervals: Intervals { current: 100, first: 365, longest: 1000 },
    last_visit: none,
    last_forecast: none,
    own_spans: as_sources(own_spans),
    others_spans: as_sources(others_spans),
  }

  one_point = visit(0, 0, 0)
  two_points = Visit { ..one_point, readings: one_point.readings + one_point.readings }
  made = assess(any_id, two_points, known).assessment
  (made.forecast?.own_spans else 0, made.forecast?.borrowed_tools else 0)
}

test "own and borrowed spans are each set aside as a whole, and apart from each other" {
  (spans, count) = each(
    ([span_of(12), span_of(12, -10)], 0),
    ([span_of(12), span_of(13)], 2),
    ([span_of(1), span_of(1, -11)], 2),
  )

  expect spans_used(spans, [span_of(1)]) == (count, 0)
  expect spans_used(spans, [span_of(365)]) == (count, 1)
  expect spans_used([span_of(1)], spans) == (0, count)
  expect spans_used([span_of(365)], spans) == (1, count)
}

test "a tool whose spans are set aside borrows, and doesn't reach back past its latest eight" {
  expect spans_used(List.filled(8, span_of(1)) + [span_of(365)], [span_of(365)]) == (0, 1)
  expect spans_used(List.filled(7, span_of(1)) + [span_of(365)], [span_of(365)]) == (8, 0)
}
