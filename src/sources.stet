// Which spans a forecast used, and whether any of them has since been tainted or withdrawn.
import codec
import time { Date }
import ./forecast { Forecast }

// The id of the calibration that ends the span. A forecast can use over fifty, so it's kept as two
// numbers, which take far less memory than its text.
pub data SpanId { high: u64, low: u64 }

pub fn span_id(calibration_id: Str) -> SpanId {
  from_hex(calibration_id) else panic("the store's ids are 32 hex digits")
}

fn from_hex(digits: Str) -> SpanId? {
  bytes = try codec.from_hex(digits)
  SpanId { high: try bytes.be64(0), low: try bytes.be64(8) }
}

expect span_id("0000000000000010ffffffffffffffff") == SpanId { high: 16, low: u64.max_value() }

// A span could go into forecasts that were dated from `ended` on, and made between these times.
pub data Offer { ended: Date, from: Moment, until: Moment }

// The spans that are now tainted or withdrawn.
pub type Spoiled {
  ids: Set<SpanId> = Set(),
  by_tool: Map<Text, List<Offer>> = Map(),
  by_model: Map<Text, List<Offer>> = Map(),
}

pub fn Spoiled.new() -> Spoiled { Spoiled {} }

pub fn Spoiled.add(edit self, calibration_id: Str, tool: Str, model: Str, offer: Offer) {
  @ids.add(span_id(calibration_id))
  add_offer(edit @by_tool.get_or_insert(tool, []), offer)
  add_offer(edit @by_model.get_or_insert(model, []), offer)
}

// One recall's spans share an offer that covers them all, so that the list stays short.
fn add_offer(edit offers: List<Offer>, new: Offer) {
  if edit offers.last() is some(last) and last.until == new.until {
    last.ended = min(last.ended, new.ended)
    last.from = min(last.from, new.from)
  } else {
    offers.push(new)
  }
}

pub fn Spoiled.has_any(self, used: [SpanId]) -> Bool {
  not @ids.is_empty() and used.any(id => @ids.has(id))
}

// For a forecast that was saved without the spans that it used. It's taken to have used any that it
// could have.
pub fn Spoiled.may_be_in(
  self,
  issued: Forecast,
  tool: Str,
  model: Str,
  date: Date,
  made_at: Moment,
) -> Bool {
  (issued.own_spans > 0 and @by_tool.get(tool) is some(own) and any_open(own, date, made_at))
    or (issued.borrowed_tools > 0
      and @by_model.get(model) is some(others)
      and any_open(others, date, made_at))
}

fn any_open(offers: [Offer], date: Date, made_at: Moment) -> Bool {
  offers.any(it => it.ended <= date and it.from <= made_at <= it.until)
}
