// Separating wear from adjustment. Drift is what happens to a tool between two visits to the
// laboratory, and an adjustment is what's done to it during one.
import time { Date }
import ./reading { Reading, max_units }

// The readings are in the order of the model's test points.
pub data Visit {
  date: Date,
  readings: List<Reading>,
  // The tool may have been adjusted since its last visit, by an amount that nobody recorded.
  adjusted_between: Bool = false,
}

pub type Drift = Int where -2 * max_units <= it <= 2 * max_units
pub type SpanDays = Int where 1 <= it <= 7_000_000  // Any two dates are this close.

// A drift is the difference of two readings, so it has the uncertainty of both.
pub data Movement { drift: Drift, uncertainty: Int where 0 <= it <= 2 * max_units }

// How a tool wore between two visits, at each test point.
pub data Span { days: SpanDays, points: List<Movement> }

pub fn can_follow(earlier: Visit, later: Visit) -> Bool {
  time.days_between(earlier.date, later.date) > 0 and earlier.readings.size == later.readings.size
}

// The drift runs from how the tool left to how it arrived. There's none just when it may have been
// adjusted in between.
pub spec fn is_span_of(found: Span?, earlier: Visit, later: Visit) -> Bool {
  span = found else return later.adjusted_between
  not later.adjusted_between
    and span.days == time.days_between(earlier.date, later.date)
    and span.points.size == earlier.readings.size
    and span.points.size == later.readings.size
    and every at, point in span.points {
      point.drift == later.readings[at].as_found - earlier.readings[at].as_left
        and point.uncertainty == earlier.readings[at].uncertainty + later.readings[at].uncertainty
    }
}

// Returns none if the wear can't be told from an adjustment.
pub fn span_between(earlier: Visit, later: Visit) -> Span? {
  require can_follow(earlier, later)

  claim is_span_of(result, earlier, later)

  if later.adjusted_between { return none }

  Span {
    days: time.days_between(earlier.date, later.date),
    points: List.filled_by(later.readings.size, at => {
      movement(earlier.readings[at], later.readings[at])
    }),
  }
}

fn movement(earlier: Reading, later: Reading) -> Movement {
  Movement {
    drift: later.as_found - earlier.as_left,
    uncertainty: earlier.uncertainty + later.uncertainty,
  }
}

// Say that a tool arrives with some error, is adjusted, wears, and is adjusted again. Whatever the
// two adjustments were, the drift is the wear.
pub proof fn adjustments_are_not_drift(earlier: Visit, later: Visit, at: Size, wear: Int) {
  require can_follow(earlier, later), at < later.readings.size
  require later.readings[at].as_found
    == earlier.readings[at].as_found + earlier.readings[at].adjustment() + wear

  claim if span_between(earlier, later) is some(span) { span.points[at].drift == wear }
}
