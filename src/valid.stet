// What's true of all the saved rows together. `State.rules` has every change prove that it keeps
// these true, so claims about reading the rows can rely on them. None of this runs.
part of state

pub spec fn State.is_valid(self) -> Bool {
  @is_numbered()
    and @is_in_date_order()
    and @has_true_spans()
    and @has_no_longer_interval_after_failing()
}

pub proof fn new_state_is_valid() { claim State {}.is_valid() }

pub spec fn State.registered(self, tool_id: Str) -> Tool? { @tools.row(tool_id) }

// The calibration at this place in a tool's history.
pub spec fn State.saved(self, tool_id: Str, number: Int) -> Calibration? {
  @calibrations.row((tool_id, number))
}

pub spec fn State.saved_count(self, tool_id: Str) -> Int { @calibrations.count_in(:under(tool_id)) }

pub spec fn State.last_saved(self, tool_id: Str) -> Calibration? {
  count = @saved_count(tool_id)
  if 0 <= count <= Int.max_value() { @saved(tool_id, count) } else { none }
}

// Whether the tool was here between these dates, for a calibration that has been withdrawn.
pub spec fn State.had_withdrawn_visit(self, tool_id: Str, after: Date, before: Date) -> Bool {
  any date: Date {
    any id: Text {
      after < date < before
        and @withdrawals.row((tool_id, date, id)) is some(it)
        and not it.no_visit
    }
  }
}

// Whether the tool really left out of tolerance on this date, even if that has been withdrawn.
pub spec fn State.left_unfit_on(self, tool_id: Str, date: Date) -> Bool {
  @withdrew_unfit_on(tool_id, date) or any number: Int {
    @saved(tool_id, number) is some(it)
      and it.visit.date == date
      and not left_in_tolerance(it.visit.readings)
  }
}

spec fn State.withdrew_unfit_on(self, tool_id: Str, date: Date) -> Bool {
  any id: Text {
    @withdrawals.row((tool_id, date, id)) is some(it)
      and not it.no_visit
      and not left_in_tolerance(it.calibration.visit.readings)
  }
}

// Whether the tool left out of tolerance at a withdrawn visit that's after all of its calibrations.
pub spec fn State.has_unfit_withdrawal(self, tool_id: Str) -> Bool {
  any date: Date {
    @withdrew_unfit_on(tool_id, date)
      and if @last_saved(tool_id) is some(last) { last.visit.date < date }
  }
}

// Whether a recall that isn't lifted covers this standard and date.
pub spec fn State.has_recall_of(self, standard: Str, date: Date) -> Bool {
  any id: Text {
    @recalls.row(id) is some(it) and it.lifted is none and it.covers(standard, date)
  }
}

spec fn Recall.covers(self, standard: Str, date: Date) -> Bool {
  @standard == standard and @from <= date <= @through
}

spec fn State.has_recall_at(self, tool_id: Str, number: Int) -> Bool {
  @saved(tool_id, number) is some(it) and @has_recall_of(it.standard, it.visit.date)
}

spec fn State.has_recall_in_span(self, tool_id: Str, number: Int) -> Bool {
  number > 1 and (@has_recall_at(tool_id, number - 1) or @has_recall_at(tool_id, number))
}

// Whether this is the number of the tool's latest sound calibration up to number `last`, or is 0
// and it has none.
spec fn State.is_latest_sound(self, tool_id: Str, last: Int, number: Int) -> Bool {
  0 <= number <= last
    and (number == 0 or not @has_recall_at(tool_id, number))
    and every later: Int {
      if number < later <= last { @has_recall_at(tool_id, later) }
    }
}

// The interval from this calibration, or for number 0 the tool's first.
spec fn State.interval_from(self, tool_id: Str, number: Int) -> IntervalDays? {
  @saved(tool_id, number)?.assessment.interval.days else @registered(tool_id)?.first_interval_days
}

// Whether this is the interval that's in force.
pub spec fn State.has_interval(self, tool_id: Str, days: Int) -> Bool {
  any number: Int {
    @is_latest_sound(tool_id, @saved_count(tool_id), number)
      and @interval_from(tool_id, number) == days
  }
}

spec fn State.withdrew_recalled_on(self, tool_id: Str, date: Date) -> Bool {
  any id: Text {
    @withdrawals.row((tool_id, date, id)) is some(it)
      and not it.no_visit
      and @has_recall_of(it.calibration.standard, it.calibration.visit.date)
  }
}

// Whether the tool's latest calibration is recalled, or a withdrawn visit that's after all of them.
pub spec fn State.is_tool_recalled(self, tool_id: Str) -> Bool {
  (@last_saved(tool_id) is some(it) and @has_recall_of(it.standard, it.visit.date))
    or any date: Date {
      @withdrew_recalled_on(tool_id, date)
        and if @last_saved(tool_id) is some(last) { last.visit.date < date }
    }
}

spec fn State.has_failure_at(self, tool_id: Str, number: Int) -> Bool {
  @saved(tool_id, number) is some(it)
    and not arrived_in_tolerance(it.visit.readings)
    and not @has_recall_at(tool_id, number)
}

// Whether this is the number of the tool's latest sound failure, or is 0 and it has none.
pub spec fn State.is_latest_failure(self, tool_id: Str, number: Int) -> Bool {
  0 <= number <= @saved_count(tool_id)
    and (number == 0 or @has_failure_at(tool_id, number))
    and every later: Int {
      if number < later <= @saved_count(tool_id) { not @has_failure_at(tool_id, later) }
    }
}

// The interval of the first sound calibration, from this number on, that left the tool in
// tolerance.
spec fn State.interval_once_fit(self, tool_id: Str, number: Int) -> IntervalDays? {
  decreases @saved_count(tool_id) - number

  if not 1 <= number <= @saved_count(tool_id) <= Int.max_value() { return none }
  if @saved(tool_id, number) is some(it)
      and left_in_tolerance(it.visit.readings)
      and not @has_recall_at(tool_id, number) {
    return it.assessment.interval.days
  }

  @interval_once_fit(tool_id, number + 1)
}

// The interval from a failure is its own, or the one with which the tool went back into use if
// that's shorter.
pub spec fn State.limit_of_failure(self, tool_id: Str, failed: Int) -> IntervalDays? {
  own = @saved(tool_id, failed)?.assessment.interval.days else return none
  min(own, @interval_once_fit(tool_id, failed) else own)
}

// Whether this calibration ends an untainted span of known drift, one and a half times which is at
// least this many days.
pub spec fn State.has_held_for(self, tool_id: Str, number: Int, days: Int) -> Bool {
  @saved(tool_id, number)?.assessment.span is some(held)
    and 2 * days <= 3 * held.days
    and not @has_recall_in_span(tool_id, number)
}

spec fn State.has_earned_at(self, tool_id: Str, number: Int, at_failure: Int, days: Int) -> Bool {
  given = @saved(tool_id, number)?.assessment.interval.days else return false
  @has_held_for(tool_id, number, days)
    or (given > at_failure and @has_held_for(tool_id, number, given))
}

// Whether the tool's latest failure, if it has one, lets an extension give it this interval.
spec fn State.may_be_extended_to(self, tool_id: Str, days: Int) -> Bool {
  every failed: Int {
    if failed > 0
        and @is_latest_failure(tool_id, failed)
        and @limit_of_failure(tool_id, failed) is some(limit) {
      days <= limit or any later: Int {
        failed < later <= @saved_count(tool_id) and @has_earned_at(tool_id, later, limit, days)
      }
    }
  }
}

spec fn State.has_due_date(self, tool_id: Str) -> Bool {
  @last_saved(tool_id) is some(last)
    and left_in_tolerance(last.visit.readings)
    and not @has_unfit_withdrawal(tool_id)
    and not @is_tool_recalled(tool_id)
}

// The extension that's in force.
pub spec fn State.extension_of(self, tool_id: Str) -> Extension? {
  last = @last_saved(tool_id) else return none
  it = @extensions.row((tool_id, last.id)) else return none
  days = last.assessment.interval.days + it.days
  if @has_due_date(tool_id) and @may_be_extended_to(tool_id, days) { it } else { none }
}

// Whether two states have the same models, and the same tools, calibrations, withdrawals and
// extensions for this customer, of which the same are recalled. Anything else may differ, including
// which other tools exist and what the recalls say.
pub spec fn State.agrees_for(self, other: State, customer: Str) -> Bool {
  identical(@models, other.models) and every id: Text {
    if @registered(id)?.customer == customer or other.registered(id)?.customer == customer {
      identical(@registered(id), other.registered(id))
        and @saved_count(id) == other.saved_count(id)
        and every number: Int { identical(@saved(id, number), other.saved(id, number)) }
        and every key: WithdrawalKey {
          if key.0 == id { identical(@withdrawals.row(key), other.withdrawals.row(key)) }
        }
        and every key: ExtensionKey {
          if key.0 == id { identical(@extensions.row(key), other.extensions.row(key)) }
        }
        and every number: Int {
          if @saved(id, number) is some(it) { @agrees_on_recall(other, it) }
        }
        and every key: WithdrawalKey {
          if key.0 == id and @withdrawals.row(key) is some(it) {
            @agrees_on_recall(other, it.calibration)
          }
        }
    }
  }
}

spec fn State.agrees_on_recall(self, other: State, it: Calibration) -> Bool {
  @has_recall_of(it.standard, it.visit.date) == other.has_recall_of(it.standard, it.visit.date)
}

// Which extension is in force only depends on the tool's own rows, and which of them are recalled.
pub proof fn agrees_on_extension(one: State, other: State, customer: Str, id: Str) {
  claim if one.agrees_for(other, customer) and one.registered(id)?.customer == customer {
    one.extension_of(id) == other.extension_of(id)
  }

  if one.agrees_for(other, customer) and one.registered(id)?.customer == customer {
    prove every number: Int {
      one.has_recall_at(id, number) == other.has_recall_at(id, number)
    }

    prove every number: Int {
      one.is_latest_failure(id, number) == other.is_latest_failure(id, number)
    }

    prove every number: Int {
      one.interval_once_fit(id, number) == other.interval_once_fit(id, number)
    } by {
      agrees_on_interval_once_fit(one, other, customer, id, number)
    }

    prove every days: Int {
      one.may_be_extended_to(id, days) == other.may_be_extended_to(id, days)
    }

    prove one.has_unfit_withdrawal(id) == other.has_unfit_withdrawal(id)
    prove one.is_tool_recalled(id) == other.is_tool_recalled(id)
  }
}

proof fn agrees_on_interval_once_fit(
  one: State,
  other: State,
  customer: Str,
  id: Str,
  number: Int,
) {
  require one.agrees_for(other, customer) and one.registered(id)?.customer == customer
  decreases one.saved_count(id) - number

  claim one.interval_once_fit(id, number) == other.interval_once_fit(id, number)

  if 1 <= number <= one.saved_count(id) {
    agrees_on_interval_once_fit(one, other, customer, id, number + 1)
  }
}

// A tool's calibrations are numbered from 1, without gaps.
spec fn State.is_numbered(self) -> Bool {
  every tool_id: Text {
    every number: Int {
      (@saved(tool_id, number) is not none) == (1 <= number <= @saved_count(tool_id))
    }
  }
}

spec fn State.is_in_date_order(self) -> Bool {
  every tool_id: Text {
    every first: Int {
      every second: Int {
        if first < second
            and @saved(tool_id, first) is some(earlier)
            and @saved(tool_id, second) is some(later) {
          earlier.visit.date < later.visit.date
        }
      }
    }
  }
}

// Each span runs from the calibration before its own, and no withdrawn visit falls inside it, even
// one that was withdrawn later.
spec fn State.has_true_spans(self) -> Bool {
  every tool_id: Text {
    every number: Int {
      if @saved(tool_id, number) is some(later) {
        if number > 1 and @saved(tool_id, number - 1) is some(earlier) {
          drift.is_span_of(later.assessment.span, earlier.visit, later.visit)
            and (later.visit.adjusted_between
              or not @had_withdrawn_visit(tool_id, earlier.visit.date, later.visit.date))
        } else {
          later.assessment.span is none
        }
      }
    }
  }
}

// Unlike the rule in rules.stet, this doesn't go through `latest` or `interval_of`.
spec fn State.has_no_longer_interval_after_failing(self) -> Bool {
  every tool_id: Text {
    every number: Int {
      if @saved(tool_id, number) is some(it) and not arrived_in_tolerance(it.visit.readings) {
        @may_have_arrived_with(tool_id, number, it.assessment.interval.days)
      }
    }
  }
}

// Whether the tool had at least this interval before this calibration, passing over only those that
// a recall has covered. What's saved doesn't say which recalls were in force at the time.
spec fn State.may_have_arrived_with(self, tool_id: Str, number: Int, days: Int) -> Bool {
  any earlier: Int {
    0 <= earlier < number
      and @interval_from(tool_id, earlier) is some(had)
      and days <= had
      and every between: Int {
        if earlier < between < number { @was_ever_recalled(tool_id, between) }
      }
  }
}

spec fn State.was_ever_recalled(self, tool_id: Str, number: Int) -> Bool {
  @saved(tool_id, number) is some(saved) and any id: Text {
    @recalls.row(id) is some(it) and it.covers(saved.standard, saved.visit.date)
  }
}

// All of the above stays true when a calibration that follows on from a tool's last one is added.
proof fn adding_keeps_valid(before: State, after: State, tool_id: Str, new: Calibration) {
  spec count = before.saved_count(tool_id)

  require identical(after, State { ..before, calibrations: after.calibrations })
  require 0 <= count < 1000 and after.saved_count(tool_id) == count + 1
  require after.calibrations.differs_only_at(before.calibrations, (tool_id, count + 1))
  require after.saved(tool_id, count + 1) == new
  require if before.saved(tool_id, count) is some(last) {
    last.visit.date < new.visit.date
      and drift.is_span_of(new.assessment.span, last.visit, new.visit)
      and (new.visit.adjusted_between
        or not before.had_withdrawn_visit(tool_id, last.visit.date, new.visit.date))
  } else {
    new.assessment.span is none
  }

  require arrived_in_tolerance(new.visit.readings)
    or before.may_have_arrived_with(tool_id, count + 1, new.assessment.interval.days)

  claim if before.is_valid() { after.is_valid() }

  keeps_arrivals(before, after, tool_id, count + 1)
}

// And when a recall is made or lifted, since what it has covered stays covered.
proof fn recalling_keeps_valid(before: State, after: State, id: Str) {
  require identical(after, State { ..before, recalls: after.recalls })
  require after.recalls.differs_only_at(before.recalls, id)
  require if before.recalls.row(id) is some(was) {
    after.recalls.row(id) is some(now) and now == Recall { ..was, lifted: now.lifted }
  }

  claim if before.is_valid() { after.is_valid() }

  keeps_arrivals(before, after, "", Int.max_value())
}

// And when a tool's last calibration is withdrawn.
proof fn withdrawing_keeps_intervals(before: State, after: State, tool_id: Str) {
  spec count = before.saved_count(tool_id)

  require identical(after, State {
    ..before,
    calibrations: after.calibrations,
    withdrawals: after.withdrawals,
  })

  require 0 <= count <= Int.max_value()
  require after.calibrations.differs_only_at(before.calibrations, (tool_id, count))
  require after.saved(tool_id, count) is none

  claim if before.is_valid() { after.has_no_longer_interval_after_failing() }

  keeps_arrivals(before, after, tool_id, count)
}

// What a tool arrived with only depends on the calibrations before that one.
proof fn keeps_arrivals(before: State, after: State, changed_tool: Str, changed_from: Int) {
  require identical(after.tools, before.tools)
  require every tool_id: Text {
    every number: Int {
      if tool_id != changed_tool or number < changed_from {
        identical(after.saved(tool_id, number), before.saved(tool_id, number))
      }
    }
  }

  require every id: Text {
    if before.recalls.row(id) is some(was) {
      after.recalls.row(id) is some(now) and now == Recall { ..was, lifted: now.lifted }
    }
  }

  claim every tool_id: Text {
    every number: Int {
      every days: Int {
        if (tool_id != changed_tool or number <= changed_from)
            and before.may_have_arrived_with(tool_id, number, days) {
          after.may_have_arrived_with(tool_id, number, days)
        }
      }
    }
  }
}

// A new calibration becomes the latest sound one, unless it's recalled.
proof fn adding_moves_latest_sound(before: State, after: State, tool_id: Str, new: Calibration) {
  spec count = before.saved_count(tool_id)

  require identical(after, State { ..before, calibrations: after.calibrations })
  require 0 <= count < 1000 and after.saved_count(tool_id) == count + 1
  require after.calibrations.differs_only_at(before.calibrations, (tool_id, count + 1))
  require after.saved(tool_id, count + 1) == new

  claim after.latest_sound(tool_id, count + 1)
    == if after.has_recall_of(new.standard, new.visit.date) {
      before.latest_sound(tool_id, count)
    } else {
      count + 1
    }

  prove every number: Int {
    if number <= count {
      after.has_recall_at(tool_id, number) == before.has_recall_at(tool_id, number)
    }
  }
}
