// These follow a simulated tool whose true wear is known, to see whether the advice is any good.
import ./drift { Movement }
import ./reading { Deviation }
import ./samples { visit }

// Brings a tool back each time that it's due, and adjusts it to zero. It wears by `wear` units in a
// thousand days, and each of `noise` is the measuring error of one visit. Returns whether each
// visit passed on arrival, and the last interval.
fn follow(wear: Int, noise: [Int], others: [Span] = []) -> (List<Bool>, Int) {
  var known = Background {
    intervals: Intervals { current: 365, first: 365, longest: 1000 },
    last_visit: none,
    last_forecast: none,
    own_spans: [],
    others_spans: others,
  }

  var today = 0, true_error = 0, verdicts = List<Bool>()
  for off_by in noise {
    now = visit(today, true_error + off_by, off_by)
    verdicts.push(arrived_in_tolerance(now.readings))
    made = assess(now, known)
    if made.span is some(span) { known.own_spans.insert(0, span) }
    known.last_visit = now
    known.intervals.current = made.interval.days
    if not arrived_in_tolerance(now.readings) { known.intervals.at_failure = made.interval.days }
    today += made.interval.days
    true_error = wear * made.interval.days / 1000
  }

  (verdicts, known.intervals.current)
}

type Wear = Int where -3000 <= it <= 3000

test "once its wear has been seen, a steady tool passes each time that it's due" (wear: Wear) {
  (verdicts, _) = follow(wear, List.filled(12, 0))
  expect verdicts[2..].all(passed => passed)
}

test "the interval settles close to the time that the tool really holds for" {
  // At a unit in two days, it passes for 190 days.
  (_, days) = follow(each(500, -500), [2, -2, 1, 0, -1, 2, -2, 0, 1, -1])
  expect 170 <= days <= 190
}

test "a tool that doesn't wear reaches its model's longest interval" {
  expect follow(0, [2, -2, 1, 0, -1]).1 == 1000
}

test "borrowing saves a new tool of a fast-wearing model from failing its first year" {
  other = Span { days: 365, points: [Movement { drift: 182, uncertainty: 10 }] }
  expect follow(500, [0, 0]).0 == [true, false]
  expect follow(500, [0, 0], [other]).0 == [true, true]
}
