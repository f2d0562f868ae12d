// The terms in which claims speak of the saved rows. None of this runs. Each term is worked out
// apart from the code that it checks, so that one slip can't change both. Those that give an
// interval begin with `spec_`, to tell them from the code that gives the same one.
part of state

// ## Rows

pub spec fn State.registered(self, tool_id: Str) -> Tool? { @tools.row(tool_id) }

// The calibration at this place in a tool's history.
pub spec fn State.saved(self, tool_id: Str, number: Int) -> Calibration? {
  @calibrations.row((tool_id, number))
}

pub spec fn State.saved_count(self, tool_id: Str) -> Int { @calibrations.count_in(:under(tool_id)) }

pub spec fn State.last_saved(self, tool_id: Str) -> Calibration? {
  count = @saved_count(tool_id)
  if 0 <= count <= Int.max_value() { @saved(tool_id, count) } else { none }
}

// Whether the tool was here between these dates, for a calibration that has been withdrawn.
pub spec fn State.had_withdrawn_visit(self, tool_id: Str, after: Date, before: Date) -> Bool {
  any date: Date {
    any id: Text {
      after < date < before
        and @withdrawals.row((tool_id, date, id)) is some(it)
        and not it.no_visit
    }
  }
}

// ## Recalls

spec fn Recall.covers(self, standard: Str, date: Date) -> Bool {
  @standard == standard and @from <= date <= @through
}

// Whether a recall that isn't lifted covers this standard and date.
pub spec fn State.has_recall_of(self, standard: Str, date: Date) -> Bool {
  any id: Text {
    @recalls.row(id) is some(it) and it.lifted is none and it.covers(standard, date)
  }
}

spec fn State.has_recall_at(self, tool_id: Str, number: Int) -> Bool {
  @saved(tool_id, number) is some(it) and @has_recall_of(it.standard, it.visit.date)
}

spec fn State.has_recall_in_span(self, tool_id: Str, number: Int) -> Bool {
  number > 1 and (@has_recall_at(tool_id, number - 1) or @has_recall_at(tool_id, number))
}

// Whether this is the number of the tool's latest sound calibration up to number `last`, or is 0
// and it has none.
spec fn State.is_latest_sound(self, tool_id: Str, last: Int, number: Int) -> Bool {
  0 <= number <= last
    and (number == 0 or not @has_recall_at(tool_id, number))
    and every later: Int {
      if number < later <= last { @has_recall_at(tool_id, later) }
    }
}

// ## Where a tool stands

spec fn State.withdrew_unfit_on(self, tool_id: Str, date: Date) -> Bool {
  any id: Text {
    @withdrawals.row((tool_id, date, id)) is some(it)
      and not it.no_visit
      and not left_in_tolerance(it.calibration.visit.readings)
  }
}

// Whether the tool really left out of tolerance on this date, even if that has been withdrawn.
pub spec fn State.left_unfit_on(self, tool_id: Str, date: Date) -> Bool {
  @withdrew_unfit_on(tool_id, date) or any number: Int {
    @saved(tool_id, number) is some(it)
      and it.visit.date == date
      and not left_in_tolerance(it.visit.readings)
  }
}

// Whether the tool left out of tolerance at a withdrawn visit that's after all of its calibrations.
pub spec fn State.has_unfit_withdrawal(self, tool_id: Str) -> Bool {
  any date: Date {
    @withdrew_unfit_on(tool_id, date)
      and if @last_saved(tool_id) is some(last) { last.visit.date < date }
  }
}

// Whether the tool left out of tolerance at such a visit, or at its latest calibration.
pub spec fn State.is_tool_barred(self, tool_id: Str) -> Bool {
  @has_unfit_withdrawal(tool_id)
    or (@last_saved(tool_id) is some(last) and not left_in_tolerance(last.visit.readings))
}

spec fn State.withdrew_recalled_on(self, tool_id: Str, date: Date) -> Bool {
  any id: Text {
    @withdrawals.row((tool_id, date, id)) is some(it)
      and not it.no_visit
      and @has_recall_of(it.calibration.standard, it.calibration.visit.date)
  }
}

// Whether the tool's latest calibration is recalled, or a withdrawn visit that's after all of them.
pub spec fn State.is_tool_recalled(self, tool_id: Str) -> Bool {
  (@last_saved(tool_id) is some(it) and @has_recall_of(it.standard, it.visit.date))
    or any date: Date {
      @withdrew_recalled_on(tool_id, date)
        and if @last_saved(tool_id) is some(last) { last.visit.date < date }
    }
}

spec fn State.has_due_date(self, tool_id: Str) -> Bool {
  @last_saved(tool_id) is some(last)
    and left_in_tolerance(last.visit.readings)
    and not @has_unfit_withdrawal(tool_id)
    and not @is_tool_recalled(tool_id)
}

// ## Intervals

// The interval that this calibration gave, or for number 0 the tool's first.
spec fn State.spec_issued_interval(self, tool_id: Str, number: Int) -> IntervalDays? {
  @saved(tool_id, number)?.assessment.interval.days else @registered(tool_id)?.first_interval_days
}

// Whether this is the interval that's in force.
pub spec fn State.has_interval(self, tool_id: Str, days: Int) -> Bool {
  any number: Int {
    @is_latest_sound(tool_id, @saved_count(tool_id), number)
      and @spec_issued_interval(tool_id, number) == days
  }
}

// ## After a failure

spec fn State.has_failure_at(self, tool_id: Str, number: Int) -> Bool {
  @saved(tool_id, number) is some(it)
    and not arrived_in_tolerance(it.visit.readings)
    and not @has_recall_at(tool_id, number)
}

// Whether this is the number of the tool's latest sound failure, or is 0 and it has none.
pub spec fn State.is_latest_failure(self, tool_id: Str, number: Int) -> Bool {
  0 <= number <= @saved_count(tool_id)
    and (number == 0 or @has_failure_at(tool_id, number))
    and every later: Int {
      if number < later <= @saved_count(tool_id) { not @has_failure_at(tool_id, later) }
    }
}

// The interval of the first sound calibration, from this number on, that left the tool in
// tolerance.
spec fn State.spec_interval_once_fit(self, tool_id: Str, number: Int) -> IntervalDays? {
  decreases @saved_count(tool_id) - number

  if not 1 <= number <= @saved_count(tool_id) <= Int.max_value() { return none }
  if @saved(tool_id, number) is some(it)
      and left_in_tolerance(it.visit.readings)
      and not @has_recall_at(tool_id, number) {
    return it.assessment.interval.days
  }

  @spec_interval_once_fit(tool_id, number + 1)
}

// A failure's cap is its own interval, or the one with which the tool went back into use if that's
// shorter.
pub spec fn State.spec_failure_cap(self, tool_id: Str, failed: Int) -> IntervalDays? {
  own = @saved(tool_id, failed)?.assessment.interval.days else return none
  min(own, @spec_interval_once_fit(tool_id, failed) else own)
}

// The cap from the latest sound failure among the calibrations up to this number.
spec fn State.spec_latest_failure_cap(self, tool_id: Str, number: Int) -> IntervalDays? {
  if not 1 <= number <= Int.max_value() { return none }
  if @saved(tool_id, number) is some(it)
      and not arrived_in_tolerance(it.visit.readings)
      and not @has_recall_at(tool_id, number) {
    return @spec_failure_cap(tool_id, number)
  }

  @spec_latest_failure_cap(tool_id, number - 1)
}

// Whether this calibration ends an untainted span of known drift, one and a half times which is at
// least this many days.
pub spec fn State.has_held_for(self, tool_id: Str, number: Int, days: Int) -> Bool {
  @saved(tool_id, number)?.assessment.span is some(held)
    and 2 * days <= 3 * held.days
    and not @has_recall_in_span(tool_id, number)
}

spec fn State.has_earned_at(self, tool_id: Str, number: Int, cap: Int, days: Int) -> Bool {
  given = @saved(tool_id, number)?.assessment.interval.days else return false
  @has_held_for(tool_id, number, days) or (given > cap and @has_held_for(tool_id, number, given))
}

// ## Extensions

// Whether the tool's latest failure, if it has one, lets an extension give it this interval.
spec fn State.may_be_extended_to(self, tool_id: Str, days: Int) -> Bool {
  every failed: Int {
    if failed > 0
        and @is_latest_failure(tool_id, failed)
        and @spec_failure_cap(tool_id, failed) is some(cap) {
      days <= cap or any later: Int {
        failed < later <= @saved_count(tool_id) and @has_earned_at(tool_id, later, cap, days)
      }
    }
  }
}

// The extension that's in force.
pub spec fn State.extension_of(self, tool_id: Str) -> Extension? {
  last = @last_saved(tool_id) else return none
  it = @extensions.row((tool_id, last.id)) else return none
  days = last.assessment.interval.days + it.days
  if @has_due_date(tool_id) and @may_be_extended_to(tool_id, days) { it } else { none }
}
