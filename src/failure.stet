// When a tool that arrived out of tolerance was wrong.
import json { Json }
import time { Date }
import ./drift { SpanDays, Visit }
import ./reading { Deviation, Reading, arrived_in_tolerance, left_in_tolerance }

pub type Basis =
  | steady_drift
  | left_out_of_tolerance
  | adjusted_between
  | no_earlier_calibration
  | recalled

// It may have been wrong ever since `possibly_from`, and probably was since `likely_from`. Those
// are none if it was never seen before.
pub data WrongPeriod { possibly_from: Date?, likely_from: Date?, through: Date, basis: Basis }
pub WrongPeriod is Json { writes_null = true }

// The span that a visit ends has a recalled calibration at either end. `last_sound` is the date of
// the latest one before the visit that isn't recalled.
pub data Taint { last_sound: Date? }

pub fn wrong_period(last: Visit?, visit: Visit, taint: Taint? = none) -> WrongPeriod? {
  require if last is some(it) { drift.can_follow(it, visit) }

  claim (result is none) == arrived_in_tolerance(visit.readings)
  claim if result is some(it) { it.through == visit.date }
  claim if result is some(it) {
    match taint {
      none => it.possibly_from == last?.date
      some(Taint { last_sound }) =>
        it.basis is :recalled and it.possibly_from == last_sound and it.likely_from == last_sound
    }
  }

  // With no taint, the likely period begins between the two visits.
  claim if result is some(it) and taint is none and last is some(earlier) {
    it.likely_from is some(from)
      and time.days_between(earlier.date, from) >= 0
      and time.days_between(from, visit.date) > 0
  }

  claim if result is some(it) and taint is none {
    match last {
      none => it.basis is :no_earlier_calibration and it.likely_from is none
      some(earlier) => if not left_in_tolerance(earlier.readings) {
        it.basis is :left_out_of_tolerance and it.likely_from == earlier.date
      } else if visit.adjusted_between {
        it.basis is :adjusted_between and it.likely_from == earlier.date
      } else {
        it.basis is :steady_drift
          and it.likely_from is some(from)
          and is_last_good_day(earlier, visit, time.days_between(earlier.date, from))
      }
    }
  }

  if arrived_in_tolerance(visit.readings) { return none }
  if taint is some(Taint { last_sound: from }) {
    return WrongPeriod {
      possibly_from: from,
      likely_from: from,
      through: visit.date,
      basis: :recalled,
    }
  }

  unknown = WrongPeriod {
    possibly_from: last?.date,
    likely_from: last?.date,
    through: visit.date,
    basis: :no_earlier_calibration,
  }

  earlier = last else return unknown
  if not left_in_tolerance(earlier.readings) {
    return WrongPeriod { ..unknown, basis: :left_out_of_tolerance }
  }

  if visit.adjusted_between { return WrongPeriod { ..unknown, basis: :adjusted_between } }

  good_days = last_good_day(earlier, visit)
  likely_from = earlier.date.plus_days(good_days) else panic("it's between two dates")
  WrongPeriod { ..unknown, likely_from, basis: :steady_drift }
}

// The first point to fail decides: up to this day of the span, no point was beyond the limit that
// it failed at, and on the next, one was. It's day 0 if one was beyond it from the start.
spec fn is_last_good_day(earlier: Visit, later: Visit, day: Int) -> Bool {
  days = time.days_between(earlier.date, later.date)
  earlier.readings.size == later.readings.size
    and every at, now in later.readings {
      day == 0
        or now.passes_as_found()
        or holds_through(earlier.readings[at].as_left, now, days, day)
    }
    and any at, now in later.readings {
      not now.passes_as_found() and has_crossed(earlier.readings[at].as_left, now, days, day + 1)
    }
}

fn last_good_day(earlier: Visit, later: Visit) -> Int {
  require drift.can_follow(earlier, later), not arrived_in_tolerance(later.readings)

  claim 0 <= result < time.days_between(earlier.date, later.date)
  claim is_last_good_day(earlier, later, result)

  days = time.days_between(earlier.date, later.date)
  var good_days = days - 1
  for at, now in later.readings {
    if not now.passes_as_found() {
      good_days = min(good_days, days_still_passing(earlier.readings[at].as_left, now, days))
    }
  }

  good_days
}

// If the error moved at a steady rate from `start` to the failed reading `now`, returns the last
// day before it crossed the limit on that side, or 0 if it was beyond that to begin with.
fn days_still_passing(start: Deviation, now: Reading, days: SpanDays) -> Int {
  require not now.passes_as_found()

  claim 0 <= result < days
  claim if passes_on_day(start, now, days, 0) {
    passes_on_day(start, now, days, result) and not passes_on_day(start, now, days, result + 1)
  }

  claim result == 0 or holds_through(start, now, days, result)
  claim has_crossed(start, now, days, result + 1)

  // Mirror a tool that reads low, so that the error rises to its limit.
  (from, to) = if now.as_found < 0 { (-start, -now.as_found) } else { (start, now.as_found) }
  limit = now.tolerance - now.uncertainty
  if limit < 0 or from > limit { return 0 }

  (limit - from) * days / (to - from)
}

spec fn passes_on_day(start: Int, now: Reading, days: Int, day: Int) -> Bool {
  (start * days + (now.as_found - start) * day).abs() <= (now.tolerance - now.uncertainty) * days
}

spec fn holds_through(start: Int, now: Reading, days: Int, last_day: Int) -> Bool {
  every day in 0..=last_day { not has_crossed(start, now, days, day) }
}

// Whether the error is beyond the limit on the side where it was found. An uncertainty that's over
// the tolerance leaves no room on either side.
spec fn has_crossed(start: Int, now: Reading, days: Int, day: Int) -> Bool {
  limit = (now.tolerance - now.uncertainty) * days
  error = start * days + (now.as_found - start) * day
  limit < 0 or if now.as_found < 0 { error < -limit } else { error > limit }
}
