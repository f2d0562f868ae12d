// Choosing the spans that a forecast is made from. The forecast and the saved list of what it used
// both come from that one choice.
import codec
import ./drift { Span }
import ./forecast { Forecast, enough_spans, max_own_spans }
import ./model { IntervalDays }

// The id of the calibration that ends the span. A forecast can use over fifty, so it's kept as two
// numbers, which take far less memory than its text.
pub data SpanId { high: u64, low: u64 }

pub fn span_id(calibration_id: Str) -> SpanId {
  from_hex(calibration_id) else panic("the store's ids are 32 hex digits")
}

fn from_hex(digits: Str) -> SpanId? {
  bytes = try codec.from_hex(digits)
  SpanId { high: try bytes.be64(0), low: try bytes.be64(8) }
}

expect span_id("0000000000000010ffffffffffffffff") == SpanId { high: 16, low: u64.max_value() }

// A span that a forecast could use.
pub data Source { id: SpanId, span: Span }

// `own` has the latest first.
pub data Chosen { own: [Source], borrowed: [Source] }

// `own` has the latest first, and `interval_days` is what the tool arrived with.
pub fn choose(own: [Source], others: [Source], interval_days: IntervalDays) -> Chosen {
  // It uses the tool's latest 8, and borrows if that comes to fewer than 3. Each group is set aside
  // if it says too little.
  spec recent = own.first_items(8)
  claim result.own
    == if says_enough(spans_of(recent), interval_days) { recent } else { recent[..0] }
  claim result.borrowed
    == if result.own.size < 3 and says_enough(spans_of(others), interval_days) {
      others
    } else {
      others[..0]
    }

  mine = usable(own.first_items(max_own_spans), interval_days)
  borrowed = if mine.size < enough_spans { usable(others, interval_days) } else { others[..0] }
  Chosen { own: mine, borrowed }
}

pub fn Chosen.forecast(self) -> Forecast? {
  forecast.forecast(@own.map(it => it.span), @borrowed.map(it => it.span))
}

pub fn Chosen.ids(self) -> List<SpanId> { @own.map(it => it.id) + @borrowed.map(it => it.id) }

// Returns all of the spans or none. A few days without wear say little about a whole interval, and
// their uncertainty would be taken for a fast rate.
fn usable(sources: [Source], interval_days: IntervalDays) -> [Source] {
  claim result == if says_enough(spans_of(sources), interval_days) { sources } else { sources[..0] }

  is_brief = 4 * sources.sum(it => it.span.days) < interval_days
  is_still = sources.all(it => it.span.points.all(point => point.drift.abs() <= point.uncertainty))
  if is_brief and is_still { sources[..0] } else { sources }
}

pub spec fn spans_of(sources: [Source]) -> [Span] { sources.map(it => it.span) }

// Whether the spans cover a quarter of the interval, or show wear that measuring can't account for.
pub spec fn says_enough(spans: [Span], interval_days: Int) -> Bool {
  4 * spans.sum(span => span.days) >= interval_days or any span in spans {
    any point in span.points { not -point.uncertainty <= point.drift <= point.uncertainty }
  }
}
