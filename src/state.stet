// The stored data. The tables are private, so only this module's parts can read or change them.
// Every change has to pass rules.stet, and access.stet says who may see a row.
part access, agreement, background, capping, comparing, extending, recalling, recording
part registering, revising, rules, standing, valid, vocabulary

import error
import time { Date }
import server/http { SignedIn, Staff }
import server/saved_state { Tx }
import server/store
import ./assessment { Assessment, Background }
import ./drift { Span, Visit }
import ./failure { Taint, WrongPeriod }
import ./forecast { Forecast, max_borrowed_tools, max_own_spans }
import ./interval { Intervals }
import ./model { IntervalDays, Model, Name }
import ./older_forecasts { Availability, Guess }
import ./paging { Wanted }
import ./reading { arrived_in_tolerance, left_in_tolerance }
import ./shift { Comparison }
import ./sources { Source, SpanId }

// A reference that the laboratory measures tools against.
pub data Standard { name: Name }

pub data StandardIndexes { name: store.Index<Text> }

pub StandardIndexes is store.Indexes<Text, Standard> {
  fn add_keys(edit self, _id: Text, standard: Standard) { @name.add_unique(standard.name) }
}

pub data ModelIndexes { name: store.Index<Text> }

pub ModelIndexes is store.Indexes<Text, Model> {
  fn add_keys(edit self, _id: Text, model: Model) { @name.add_unique(model.name) }
}

// `customer` is the id of its owner's account.
pub data Tool { customer: Text, model: Text, serial: Name, first_interval_days: IntervalDays }

// The same for any two registrations of one tool, however its serial number was typed.
fn Tool.identity(self) -> (Text, Text, Text) {
  (@customer, @model, @serial.trim_chars(" ").lower_ascii())
}

// `identity` isn't unique, since an earlier release let some tools be registered twice.
pub data ToolIndexes { customer: store.Index<Text>, identity: store.Index<(Text, Text, Text)> }

pub ToolIndexes is store.Indexes<Text, Tool> {
  fn add_keys(edit self, _id: Text, tool: Tool) {
    @customer.add(tool.customer)
    @identity.add(tool.identity())
  }
}

pub data Calibration {
  id: Text,
  model: Text,
  standard: Text,
  technician: Text,
  posted_at: Moment,
  visit: Visit,
  assessment: Assessment,
  // The spans that its forecast used. An earlier release didn't save these.
  used: List<SpanId>? = none,
}

// A tool that left out of tolerance mustn't be used, so it has no date to be used until.
pub fn Calibration.due(self) -> Date? {
  claim (result is not none) == left_in_tolerance(@visit.readings)
  claim if result is some(due) {
    time.days_between(@visit.date, due) == @assessment.interval.days
  }

  if not left_in_tolerance(@visit.readings) { return none }
  @visit.date.plus_days(@assessment.interval.days) else panic("a visit isn't in the future")
}

// A tool's id, and the calibration's place in its history, counting from 1.
type CalibrationKey = (Text, Int)

// `with_span` finds the calibrations that other tools of a model can borrow from. It has the
// date as a day's number, since a proof doesn't know the order of dates in a key.
pub data CalibrationIndexes {
  standard: store.Index<(Text, Date)>,
  with_span: store.Index<(Text, Int)>,
}

pub CalibrationIndexes is store.Indexes<CalibrationKey, Calibration> {
  fn add_keys(edit self, _key: CalibrationKey, it: Calibration) {
    @standard.add((it.standard, it.visit.date))
    if it.assessment.span is not none {
      @with_span.add((it.model, Int(it.visit.date.day_number())))
    }
  }
}

pub type Reason = Text
  where not it.is_blank() and it.char_count() <= 1000, "must be 1 to 1,000 characters"

// A calibration that was posted by mistake. It's no longer part of its tool's history.
pub data Withdrawal {
  calibration: Calibration,
  reason: Reason,
  by: Text,
  at: Moment,
  // The tool wasn't here on that date. Otherwise the visit is taken to have really happened.
  no_visit: Bool = false,
}

// A tool's id, and the calibration's date and id.
type WithdrawalKey = (Text, Date, Text)

// A standard was faulty from one date through another.
pub data Recall {
  standard: Text,
  from: Date,
  through: Date,
  reason: Reason,
  by: Text,
  at: Moment,
  lifted: Lift? = none,
}

// Undoes a recall that was a mistake.
pub data Lift { reason: Reason, by: Text, at: Moment }

// The recalls that aren't lifted, by standard and by the number of their last day. So a recent date
// is checked without reading those that ended before it.
pub data RecallIndexes { in_force: store.Index<(Text, Int)> }

pub RecallIndexes is store.Indexes<Text, Recall> {
  fn add_keys(edit self, _id: Text, it: Recall) {
    if it.lifted is none { @in_force.add((it.standard, Int(it.through.day_number()))) }
  }
}

pub type ExtraDays = Int where 1 <= it <= 60

// A manager has let a tool stay in use for longer than its calibration gave it.
pub data Extension { days: ExtraDays, reason: Reason, by: Text, at: Moment }

// A tool's id, and the calibration's. A withdrawn calibration's number and date can be used again.
type ExtensionKey = (Text, Text)

pub type State {
  standards: store.Table<Text, Standard, store.InMemory, StandardIndexes> = store.Table(),
  models: store.Table<Text, Model, store.InMemory, ModelIndexes> = store.Table(),
  tools: store.Table<Text, Tool, store.InMemory, ToolIndexes> = store.Table(),
  calibrations: store.Table<CalibrationKey, Calibration, store.InMemory, CalibrationIndexes> =
    store.Table(),
  withdrawals: store.Table<WithdrawalKey, Withdrawal> = store.Table(),
  recalls: store.Table<Text, Recall, store.InMemory, RecallIndexes> = store.Table(),
  extensions: store.Table<ExtensionKey, Extension> = store.Table(),
}

pub State is store.Tables

pub const database = saved_state.Database<State>.new()

fn State.latest(self, tool_id: Str) -> Calibration? {
  claim result == @saved(tool_id, @saved_count(tool_id))

  // The rules rely on this function, so it's also held to the dates: none of the tool's is later.
  claim if @is_valid() {
    every number: Int {
      if @saved(tool_id, number) is some(other) {
        result is some(it) and (other == it or other.visit.date < it.visit.date)
      }
    }
  }

  @calibrations.get((tool_id, @calibrations.count_under(tool_id)))
}
