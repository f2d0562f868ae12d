// What the laboratory concludes from a visit. It's worked out once, as the visit is posted, so
// nothing that's learned later changes what a customer was told.
import ./drift { Span, Visit }
import ./failure { Taint, WrongPeriod }
import ./forecast { Forecast, max_own_spans }
import ./interval { Intervals, Recommendation }
import ./model { IntervalDays }
import ./reading { arrived_in_tolerance }
import ./shift { Departure }
import ./sources { SpanId }

pub data Assessment {
  span: Span?,
  forecast: Forecast?,
  interval: Recommendation,
  wrong_period: WrongPeriod?,
  departure: Departure?,  // This is none unless there was a forecast to compare the span with.
}

// What's known before the visit. `own_spans` has the latest first, and none that's tainted.
pub data Background {
  intervals: Intervals,
  last_visit: Visit?,
  last_forecast: Forecast?,
  own_spans: List<Span>,
  others_spans: List<Span>,
  taint: Taint? = none,
  own_ids: List<SpanId> = [],
  others_ids: List<SpanId> = [],
}

// The spans that went into the forecast. `ended` is the id of the one that the visit ends.
pub fn Background.used_by(self, made: Assessment, ended: SpanId) -> List<SpanId> {
  expected = made.forecast else return []
  var own = copy @own_ids
  if made.span is not none and @taint is none { own.insert(0, ended) }
  own[..expected.own_spans] + @others_ids[..expected.borrowed_tools]
}

pub fn assess(visit: Visit, known: Background) -> Assessment {
  claim if known.last_visit is some(last) {
    drift.is_span_of(result.span, last, visit)
  } else {
    result.span is none
  }

  claim result.wrong_period == failure.wrong_period(known.last_visit, visit, known.taint)

  // A tainted span is kept as it was measured, but gives no forecast and earns no growth.
  spec ended = if known.taint is none { result.span } else { none }

  // The forecast is from the span that has just ended, and those before it, up to 8 in all. These
  // and the other tools' are each set aside if they say too little.
  spec all_own = if ended is some(span) { [span] + known.own_spans } else { known.own_spans }
  spec recent = all_own.first_items(8)
  spec uses_own = says_enough(recent, known.intervals.current)
  spec uses_others = says_enough(known.others_spans, known.intervals.current)
  claim result.forecast == forecast.forecast(
    if uses_own { recent } else { recent[..0] },
    if uses_others { known.others_spans } else { known.others_spans[..0] },
  )

  claim result.interval
    == interval.recommend(known.intervals, visit.readings, ended?.days, result.forecast)

  claim arrived_in_tolerance(visit.readings) or result.interval.days <= known.intervals.current

  // Quick checks that found no wear never cost a tool any of its interval.
  claim if result.interval.days < known.intervals.current { uses_own or uses_others }

  // A span is compared with the forecast from before it, and not with one that it's a part of. A
  // tainted one is too, since its recall may be lifted.
  claim if known.last_forecast is some(last) and result.span is some(span) {
    result.departure == shift.departure(last, span)
  } else {
    result.departure is none
  }

  span = if known.last_visit is some(last) { drift.span_between(last, visit) } else { none }

  trusted = if known.taint is none { span } else { none }
  var own = copy known.own_spans
  if trusted is some(latest) { own.insert(0, latest) }
  expected = forecast_from(own, known.others_spans, known.intervals.current)

  departure: Departure? = if known.last_forecast is some(last) and span is some(seen) {
    shift.departure(last, seen)
  } else {
    none
  }

  Assessment {
    interval: interval.recommend(known.intervals, visit.readings, trusted?.days, expected),
    span,
    forecast: expected,
    wrong_period: failure.wrong_period(known.last_visit, visit, known.taint),
    departure,
  }
}

// `own` has the latest first, and `interval_days` is what the tool arrived with.
pub fn forecast_from(own: [Span], others: [Span], interval_days: IntervalDays) -> Forecast? {
  forecast.forecast(
    usable(own.first_items(max_own_spans), interval_days),
    usable(others, interval_days),
  )
}

// Returns all of the spans or none. A few days without wear say little about a whole interval, and
// their uncertainty would be taken for a fast rate.
fn usable(spans: [Span], interval_days: IntervalDays) -> [Span] {
  claim result == if says_enough(spans, interval_days) { spans } else { spans[..0] }

  is_brief = 4 * spans.sum(span => span.days) < interval_days
  is_still = spans.all(span => span.points.all(it => it.drift.abs() <= it.uncertainty))
  if is_brief and is_still { spans[..0] } else { spans }
}

// Whether the spans cover a quarter of the interval, or show wear that measuring can't account for.
spec fn says_enough(spans: [Span], interval_days: Int) -> Bool {
  4 * spans.sum(span => span.days) >= interval_days or any span in spans {
    any point in span.points { not -point.uncertainty <= point.drift <= point.uncertainty }
  }
}
