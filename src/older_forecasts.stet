// An earlier release didn't save which spans a forecast used. This guesses, from dates and saved
// times, whether such a forecast used a span that's now tainted or withdrawn. It's never asked
// about a forecast that has its spans' ids.
import time { Date }
import ./forecast { Forecast }

// A span could go into forecasts that were dated from `ended` on, and made between these times.
pub data Availability { ended: Date, from: Moment, until: Moment }

// When the spans that are now tainted or withdrawn were available, to their own tools and to others
// of their models.
pub type Guess {
  by_tool: Map<Text, List<Availability>> = Map(),
  by_model: Map<Text, List<Availability>> = Map(),
}

pub fn Guess.new() -> Guess { Guess {} }

pub fn Guess.add(edit self, tool: Str, model: Str, available: Availability) {
  add_or_widen(edit @by_tool.get_or_insert(tool, []), available)
  add_or_widen(edit @by_model.get_or_insert(model, []), available)
}

// One recall's spans share an entry that covers them all, so that the list stays short.
fn add_or_widen(edit entries: List<Availability>, new: Availability) {
  if edit entries.last() is some(last) and last.until == new.until {
    last.ended = min(last.ended, new.ended)
    last.from = min(last.from, new.from)
  } else {
    entries.push(new)
  }
}

// A forecast is taken to have used any of those spans that it could have.
pub fn Guess.may_have_used(
  self,
  issued: Forecast,
  tool: Str,
  model: Str,
  date: Date,
  made_at: Moment,
) -> Bool {
  (issued.own_spans > 0 and @by_tool.get(tool) is some(own) and any_available(own, date, made_at))
    or (issued.borrowed_tools > 0
      and @by_model.get(model) is some(others)
      and any_available(others, date, made_at))
}

fn any_available(entries: [Availability], date: Date, made_at: Moment) -> Bool {
  entries.any(it => it.ended <= date and it.from <= made_at <= it.until)
}
