// How long a tool can go before its next check.
import ./drift { SpanDays }
import ./forecast { Forecast, Trend, unit_per_day }
import ./model { IntervalDays }
import ./reading { Reading, arrived_in_tolerance, left_in_tolerance }

// The intervals that a tool has as it arrives: the one in force, the one that it was registered
// with, and its model's longest.
pub data Intervals {
  current: IntervalDays,
  first: IntervalDays,
  longest: IntervalDays,
  // The cap from its latest sound failure, if it has one. That's the interval that the failure
  // gave, or after a repair the one with which the tool went back into use, if that's shorter.
  failure_cap: IntervalDays? = none,
}

// What kept an interval from being longer.
pub type Limit =
  | forecast_drift
  | arrived_out_of_tolerance
  | left_out_of_tolerance
  | no_history
  | gradual_growth
  | model_maximum

pub data Recommendation { days: IntervalDays, limited_by: Limit }

// `observed_days` is how long the tool has just been left to wear, if that's known.
pub fn recommend(
  intervals: Intervals,
  readings: [Reading],
  observed_days: SpanDays?,
  expected: Forecast?,
) -> Recommendation {
  require if expected is some(it) { it.points.size == readings.size }

  claim if not arrived_in_tolerance(readings) { result.days <= intervals.current }
  claim result.days <= max(intervals.current, intervals.longest)

  // A tool that wears as forecast still passes on the day that it's due.
  claim if expected is some(it) and left_in_tolerance(readings) and result.days > 1 {
    every at, reading in readings { still_passes(reading, it.points[at], result.days) }
  }

  // The forecast only cuts an interval short where one more day would be too many.
  claim if result.limited_by is :forecast_drift {
    expected is some(it)
      and any at, reading in readings { not still_passes(reading, it.points[at], result.days + 1) }
  }

  // It grows no faster than the tool has earned, and only the forecast holds it below that.
  spec restored = min(intervals.first, intervals.failure_cap else intervals.first)
  spec grown = max(max(intervals.current, restored), (observed_days else 0) * 3 / 2)
  spec allowed = if arrived_in_tolerance(readings) {
    min(grown, intervals.longest)
  } else {
    intervals.current
  }

  claim if expected is none or not left_in_tolerance(readings) {
    result.days == intervals.current
  } else {
    result.days == allowed or (result.days < allowed and result.limited_by is :forecast_drift)
  }

  if not left_in_tolerance(readings) {
    return Recommendation { days: intervals.current, limited_by: :left_out_of_tolerance }
  }

  trends = expected?.points
    else return Recommendation { days: intervals.current, limited_by: :no_history }

  ceiling = longest_allowed(intervals, arrived_in_tolerance(readings), observed_days)
  days = days_all_pass(readings, trends, ceiling.days)
  if days == ceiling.days { return ceiling }

  // A tool that left on the very edge of its tolerance still passed, so it gets the day.
  Recommendation { days: max(days, 1), limited_by: :forecast_drift }
}

// An interval may return to what it first was, though not past a failure's cap, or grow to half as
// much again as the tool has just been seen to hold for. So checking a tool often doesn't earn it a
// long interval.
fn longest_allowed(
  intervals: Intervals,
  arrived_well: Bool,
  observed_days: SpanDays?,
) -> Recommendation {
  Intervals { current, first, longest, failure_cap } = intervals
  if not arrived_well {
    return Recommendation { days: current, limited_by: :arrived_out_of_tolerance }
  }

  earned = if observed_days is some(days) { days * 3 / 2 } else { 0 }
  restored = if failure_cap is some(days) { min(first, days) } else { first }
  grown = max(max(current, restored), earned)
  if grown >= longest {
    return Recommendation { days: longest, limited_by: :model_maximum }
  }

  Recommendation { days: grown, limited_by: :gradual_growth }
}

// Whether the reading would pass after this many days at either end of the trend's range.
spec fn still_passes(reading: Reading, trend: Trend, days: Int) -> Bool {
  limit = (reading.tolerance - reading.uncertainty) * unit_per_day
  start = reading.as_left * unit_per_day
  start + trend.high * days <= limit and -limit <= start + trend.low * days
}

// Returns how many days, up to `at_most`, every test point keeps passing for.
fn days_all_pass(readings: [Reading], trends: [Trend], at_most: IntervalDays) -> Int {
  require trends.size == readings.size, left_in_tolerance(readings)

  claim 0 <= result <= at_most
  claim every at, reading in readings { still_passes(reading, trends[at], result) }
  claim result == at_most
    or any at, reading in readings { not still_passes(reading, trends[at], result + 1) }

  var days: Int = at_most
  for at, reading in readings {
    limit = reading.tolerance - reading.uncertainty
    days = days_to_use_up(limit - reading.as_left, trends[at].high, days)
    days = days_to_use_up(limit + reading.as_left, -trends[at].low, days)
  }

  days
}

// Returns how many days, up to `at_most`, wear at this rate takes to use up `room` units.
fn days_to_use_up(room: Int, rate: Int, at_most: Int) -> Int {
  if rate <= 0 { at_most } else { min(at_most, room * unit_per_day / rate) }
}
