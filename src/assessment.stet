// What the laboratory concludes from a visit. It's worked out once, as the visit is posted, so
// nothing that's learned later changes what a customer was told.
import ./drift { Span, Visit }
import ./failure { Taint, WrongPeriod }
import ./forecast { Forecast }
import ./interval { Intervals, Recommendation }
import ./reading { arrived_in_tolerance }
import ./shift { Departure }
import ./sources { Source, SpanId }

pub data Assessment {
  span: Span?,
  forecast: Forecast?,
  interval: Recommendation,
  wrong_period: WrongPeriod?,
  departure: Departure?,  // This is none unless there was a forecast to compare the span with.
}

// What's known before the visit. `own_spans` has the latest first, and no span here is tainted.
pub data Background {
  intervals: Intervals,
  last_visit: Visit?,
  last_forecast: Forecast?,
  own_spans: List<Source>,
  others_spans: List<Source>,
  taint: Taint? = none,
}

// `used` is the spans that went into the forecast.
pub data Assessed { assessment: Assessment, used: List<SpanId> }

// `id` is for the span that this visit ends.
pub fn assess(id: SpanId, visit: Visit, known: Background) -> Assessed {
  spec made = result.assessment

  claim if known.last_visit is some(last) {
    drift.is_span_of(made.span, last, visit)
  } else {
    made.span is none
  }

  claim made.wrong_period == failure.wrong_period(known.last_visit, visit, known.taint)

  // A tainted span is kept as it was measured, but gives no forecast and earns no growth.
  spec ended = if known.taint is none { made.span } else { none }

  // The forecast is from the span that has just ended, and those before it, up to 8 in all. These
  // and the other tools' are each set aside if they say too little, and with 3 it borrows nothing.
  spec earlier = sources.spans_of(known.own_spans)
  spec others = sources.spans_of(known.others_spans)
  spec all_own = if ended is some(span) { [span] + earlier } else { earlier }
  spec recent = all_own.first_items(8)
  spec uses_own = sources.says_enough(recent, known.intervals.current)
  spec uses_others = sources.says_enough(others, known.intervals.current)
  spec mine = if uses_own { recent } else { recent[..0] }
  spec borrowed = if uses_others and mine.size < 3 { others } else { others[..0] }
  claim made.forecast == forecast.forecast(mine, borrowed)

  // What's saved as used is just those spans.
  spec earlier_ids = known.own_spans.map(it => it.id)
  spec all_own_ids = if ended is none { earlier_ids } else { [id] + earlier_ids }
  claim result.used
    == all_own_ids.first_items(mine.size)
      + known.others_spans.map(it => it.id).first_items(borrowed.size)

  claim made.interval
    == interval.recommend(known.intervals, visit.readings, ended?.days, made.forecast)

  claim arrived_in_tolerance(visit.readings) or made.interval.days <= known.intervals.current

  // Quick checks that found no wear never cost a tool any of its interval.
  claim if made.interval.days < known.intervals.current { uses_own or uses_others }

  // A span is compared with the forecast from before it, and not with one that it's a part of. A
  // tainted one is too, since its recall may be lifted.
  claim if known.last_forecast is some(last) and made.span is some(span) {
    made.departure == shift.departure(last, span)
  } else {
    made.departure is none
  }

  span = if known.last_visit is some(last) { drift.span_between(last, visit) } else { none }

  trusted = if known.taint is none { span } else { none }
  var own = copy known.own_spans
  if trusted is some(latest) { own.insert(0, Source { id, span: latest }) }
  chosen = sources.choose(own, known.others_spans, known.intervals.current)
  expected = chosen.forecast()

  departure: Departure? = if known.last_forecast is some(last) and span is some(seen) {
    shift.departure(last, seen)
  } else {
    none
  }

  assessment = Assessment {
    interval: interval.recommend(known.intervals, visit.readings, trusted?.days, expected),
    span,
    forecast: expected,
    wrong_period: failure.wrong_period(known.last_visit, visit, known.taint),
    departure,
  }

  Assessed { assessment, used: chosen.ids() }
}
