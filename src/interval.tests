import ./reading { Deviation }
import ./samples { visit }

const yearly: Intervals = Intervals { current: 365, first: 365, longest: 1000 }

// A forecast of between `low` and `high` units a year.
fn wearing(low: Int, high: Int) -> Forecast {
  trend = Trend { low: low * 1000, likely: (low + high) * 500, high: high * 1000 }
  Forecast { own_spans: 1, borrowed_tools: 0, points: [trend] }
}

// These readings pass up to an error of 95.
fn advice(
  as_found: Deviation,
  as_left: Deviation,
  expected: Forecast?,
  intervals: Intervals = yearly,
  observed_days: SpanDays? = 365,
) -> (Int, Limit) {
  it = recommend(intervals, visit(0, as_found, as_left).readings, observed_days, expected)
  (it.days, it.limited_by)
}

test "the interval ends when wear would use up the room on that side" {
  expect advice(0, 0, wearing(50, 190)) == (182, :forecast_drift)
  expect advice(0, 57, wearing(50, 190)) == (73, :forecast_drift)
  expect advice(0, 57, wearing(-190, -50)) == (292, :forecast_drift)
  expect advice(0, 95, wearing(0, 1)) == (1, :forecast_drift)
}

test "the test point with the least time decides" {
  readings = visit(0, 0, 0).readings + visit(0, 0, 57).readings
  expected = Forecast { ..wearing(0, 190), points: wearing(0, 190).points + wearing(0, 95).points }
  expect recommend(yearly, readings, 365, expected).days == 146
}

test "a steady tool's interval grows gradually, up to its model's longest" {
  steady = wearing(-1, 1)
  expect advice(0, 0, steady) == (547, :gradual_growth)
  expect advice(0, 0, steady, observed_days: 800) == (1000, :model_maximum)
  expect advice(0, 0, steady, observed_days: each(some(1), none)) == (365, :gradual_growth)
  expect advice(0, 0, steady, Intervals { ..yearly, current: 10 }, 10) == (365, :gradual_growth)
}

test "a tool that arrived out of tolerance keeps its interval or gets a shorter one" {
  failed = each(96, -96)
  expect advice(failed, 0, wearing(-1, 1)) == (365, :arrived_out_of_tolerance)
  expect advice(failed, 0, wearing(0, 190)) == (182, :forecast_drift)
  expect advice(failed, 0, wearing(0, 0), Intervals { ..yearly, current: 10 }).0 == 10
}

test "after a failure, it only returns to what that failure left it at" {
  (steady, failed) = (wearing(-1, 1), Intervals { ..yearly, current: 10, failure_cap: 90 })
  expect advice(0, 0, steady, failed, each(some(1), none)) == (90, :gradual_growth)
  expect advice(0, 0, steady, failed, 90) == (135, :gradual_growth)
  expect advice(0, 0, steady, Intervals { ..failed, failure_cap: 500 }, 1).0 == 365
}

test "the interval stays as it was with no forecast, or for a tool that can't be used" {
  expect advice(0, 0, none) == (365, :no_history)
  expect advice(0, 96, wearing(-1, 1)) == (365, :left_out_of_tolerance)
}
