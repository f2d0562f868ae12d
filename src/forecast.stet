// How fast a tool is expected to wear, from its own spans and, while those are few, from other
// tools of its model.
import ./drift { Movement, Span }

// A rate is in thousandths of a unit a year, so a drift of one unit a day is this.
pub const unit_per_day = 365_000

// A history with fewer spans than this is short.
pub const enough_spans = 3

// Wear changes as a tool ages, so only its latest spans count.
pub const max_own_spans = 8
pub const max_borrowed_tools = 50

// The rate at one test point, and the range that it's likely to stay in.
pub data Trend { low: Int, likely: Int, high: Int }

pub data Forecast { own_spans: Size, borrowed_tools: Size, points: List<Trend> }

// `own` is the tool's spans, latest first, and `borrowed` has one span from each of some other
// tools of its model, as sources.stet chose them. Returns none if there's nothing to go on.
pub fn forecast(own: [Span], borrowed: [Span]) -> Forecast? {
  require own.size <= max_own_spans, borrowed.size <= max_borrowed_tools

  claim (result is none) == (own.is_empty() and borrowed.is_empty())
  claim if result is some(it) {
    it.own_spans == own.size and it.borrowed_tools == borrowed.size
  }

  // However well the other tools hold, they don't hide the wear that this one has just shown.
  claim if result is some(it) and own.first() is some(latest) {
    it.points.size == latest.points.size
      and every at, trend in it.points { trend.allows(latest.points[at], latest.days) }
  }

  // With nothing to borrow, the likely rate is the tool's total drift over its total time, and with
  // no spans of its own, it's the other tools'.
  claim if result is some(it) and (it.borrowed_tools == 0 or own.is_empty()) {
    every at, trend in it.points {
      trend.likely == mean_rate(at, if own.is_empty() { borrowed } else { own })
    }
  }

  point_count = try (own.first()?.points.size else borrowed.first()?.points.size)
  Forecast {
    own_spans: own.size,
    borrowed_tools: borrowed.size,
    points: List.filled_by(point_count, at => trend_at(at, own, borrowed)),
  }
}

// Whether some rate in the range would give this drift, to within its uncertainty.
spec fn Trend.allows(self, moved: Movement, days: Int) -> Bool {
  (moved.drift - moved.uncertainty) * unit_per_day <= @high * days
    and @low * days <= (moved.drift + moved.uncertainty) * unit_per_day
}

spec fn mean_rate(at: Int, spans: [Span]) -> Int {
  drift = spans.sum(span => span.points.get(at)?.drift else 0)
  drift * 365_000 / max(spans.sum(span => span.days), 1)
}

fn trend_at(at: Size, own: [Span], borrowed: [Span]) -> Trend {
  claim if own.first() is some(latest) { result.allows(latest.points[at], latest.days) }
  claim if own.is_empty() {
    result.likely == mean_rate(at, borrowed)
  } else if borrowed.is_empty() {
    result.likely == mean_rate(at, own)
  }

  latest = own.first() else return pooled(at, borrowed)
  mine = pooled(at, own)

  // Each other tool stands in for one of the spans that this one lacks.
  stand_ins = min(enough_spans - own.size, borrowed.size)
  blend = if stand_ins > 0 {
    weighted(mine, own.size, pooled(at, borrowed), stand_ins)
  } else {
    mine
  }

  Movement { drift, uncertainty } = latest.points[at]
  at_least = ((drift - uncertainty) * unit_per_day).ceil_div(latest.days)
  at_most = ((drift + uncertainty) * unit_per_day).floor_div(latest.days)
  Trend {
    low: min(blend.low, min(mine.likely, at_most)),
    likely: blend.likely,
    high: max(blend.high, max(mine.likely, at_least)),
  }
}

// The total drift over the total time. The range around that is twice the spans' mean distance from
// it, or what the measurements' uncertainty leaves open if that's more.
fn pooled(at: Size, spans: [Span]) -> Trend {
  require not spans.is_empty()

  claim result.likely == mean_rate(at, spans)

  days = spans.sum(span => span.days)
  likely = spans.sum(span => span.points[at].drift) * unit_per_day / days
  scatter = spans.sum(span => (span.points[at].drift * unit_per_day - likely * span.days).abs())

  // Independent uncertainties add as squares, which can be too large for an Int.
  squares = spans.sum(span => F64(span.points[at].uncertainty).powi(2))
  noise = squares.sqrt().ceil().to_int() else panic("it's at most the uncertainties' sum")

  spread = max(2 * scatter, noise * unit_per_day).ceil_div(days)
  Trend { low: likely - spread, likely, high: likely + spread }
}

fn weighted(a: Trend, a_weight: Int, b: Trend, b_weight: Int) -> Trend {
  total = a_weight + b_weight
  Trend {
    low: (a.low * a_weight + b.low * b_weight).floor_div(total),
    likely: (a.likely * a_weight + b.likely * b_weight).floor_div(total),
    high: (a.high * a_weight + b.high * b_weight).ceil_div(total),
  }
}
