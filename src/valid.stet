// What's true of all the saved rows together. `State.rules` has every change prove that it keeps
// these true, so claims about reading the rows can rely on them. None of this runs.
part of state

pub spec fn State.is_valid(self) -> Bool {
  @is_numbered()
    and @is_in_date_order()
    and @has_true_spans()
    and @has_no_longer_interval_after_failing()
}

pub proof fn new_state_is_valid() { claim State {}.is_valid() }

// A tool's calibrations are numbered from 1, without gaps.
spec fn State.is_numbered(self) -> Bool {
  every tool_id: Text {
    every number: Int {
      (@saved(tool_id, number) is not none) == (1 <= number <= @saved_count(tool_id))
    }
  }
}

spec fn State.is_in_date_order(self) -> Bool {
  every tool_id: Text {
    every first: Int {
      every second: Int {
        if first < second
            and @saved(tool_id, first) is some(earlier)
            and @saved(tool_id, second) is some(later) {
          earlier.visit.date < later.visit.date
        }
      }
    }
  }
}

// Each span runs from the calibration before its own, and no withdrawn visit falls inside it, even
// one that was withdrawn later.
spec fn State.has_true_spans(self) -> Bool {
  every tool_id: Text {
    every number: Int {
      if @saved(tool_id, number) is some(later) {
        if number > 1 and @saved(tool_id, number - 1) is some(earlier) {
          drift.is_span_of(later.assessment.span, earlier.visit, later.visit)
            and (later.visit.adjusted_between
              or not @had_withdrawn_visit(tool_id, earlier.visit.date, later.visit.date))
        } else {
          later.assessment.span is none
        }
      }
    }
  }
}

// Unlike the rule in rules.stet, this doesn't go through `latest` or `current_interval`.
spec fn State.has_no_longer_interval_after_failing(self) -> Bool {
  every tool_id: Text {
    every number: Int {
      if @saved(tool_id, number) is some(it) and not arrived_in_tolerance(it.visit.readings) {
        @may_have_arrived_with(tool_id, number, it.assessment.interval.days)
      }
    }
  }
}

// Whether the tool had at least this interval before this calibration, passing over only those that
// a recall has covered. What's saved doesn't say which recalls were in force at the time.
spec fn State.may_have_arrived_with(self, tool_id: Str, number: Int, days: Int) -> Bool {
  any earlier: Int {
    0 <= earlier < number
      and @spec_issued_interval(tool_id, earlier) is some(had)
      and days <= had
      and every between: Int {
        if earlier < between < number { @was_ever_recalled(tool_id, between) }
      }
  }
}

spec fn State.was_ever_recalled(self, tool_id: Str, number: Int) -> Bool {
  @saved(tool_id, number) is some(saved) and any id: Text {
    @recalls.row(id) is some(it) and it.covers(saved.standard, saved.visit.date)
  }
}

// ## Each change keeps it true

// All of the above stays true when a calibration that follows on from a tool's last one is added.
proof fn adding_keeps_valid(before: State, after: State, tool_id: Str, new: Calibration) {
  spec count = before.saved_count(tool_id)

  require identical(after, State { ..before, calibrations: after.calibrations })
  require 0 <= count < 1000 and after.saved_count(tool_id) == count + 1
  require after.calibrations.differs_only_at(before.calibrations, (tool_id, count + 1))
  require after.saved(tool_id, count + 1) == new
  require if before.saved(tool_id, count) is some(last) {
    last.visit.date < new.visit.date
      and drift.is_span_of(new.assessment.span, last.visit, new.visit)
      and (new.visit.adjusted_between
        or not before.had_withdrawn_visit(tool_id, last.visit.date, new.visit.date))
  } else {
    new.assessment.span is none
  }

  require arrived_in_tolerance(new.visit.readings)
    or before.may_have_arrived_with(tool_id, count + 1, new.assessment.interval.days)

  claim if before.is_valid() { after.is_valid() }

  keeps_arrivals(before, after, changed: (tool_id, count + 1))
}

// And when a recall is made or lifted, since what it has covered stays covered.
proof fn recalling_keeps_valid(before: State, after: State, id: Str) {
  require identical(after, State { ..before, recalls: after.recalls })
  require after.recalls.differs_only_at(before.recalls, id)
  require if before.recalls.row(id) is some(was) {
    after.recalls.row(id) is some(now) and now == Recall { ..was, lifted: now.lifted }
  }

  claim if before.is_valid() { after.is_valid() }

  keeps_arrivals(before, after, changed: none)
}

// And when a tool's last calibration is withdrawn.
proof fn withdrawing_keeps_intervals(before: State, after: State, tool_id: Str) {
  spec count = before.saved_count(tool_id)

  require identical(after, State {
    ..before,
    calibrations: after.calibrations,
    withdrawals: after.withdrawals,
  })

  require 0 <= count <= Int.max_value()
  require after.calibrations.differs_only_at(before.calibrations, (tool_id, count))
  require after.saved(tool_id, count) is none

  claim if before.is_valid() { after.has_no_longer_interval_after_failing() }

  keeps_arrivals(before, after, changed: (tool_id, count))
}

// What a tool arrived with only depends on the calibrations before that one. So it stays the same,
// except after the calibration that was added or removed, if there is one.
proof fn keeps_arrivals(before: State, after: State, changed: CalibrationKey?) {
  require identical(after.tools, before.tools)
  require every tool_id: Text {
    every number: Int {
      if not (changed is some(key) and key.0 == tool_id and key.1 <= number) {
        identical(after.saved(tool_id, number), before.saved(tool_id, number))
      }
    }
  }

  require every id: Text {
    if before.recalls.row(id) is some(was) {
      after.recalls.row(id) is some(now) and now == Recall { ..was, lifted: now.lifted }
    }
  }

  claim every tool_id: Text {
    every number: Int {
      every days: Int {
        if not (changed is some(key) and key.0 == tool_id and key.1 < number)
            and before.may_have_arrived_with(tool_id, number, days) {
          after.may_have_arrived_with(tool_id, number, days)
        }
      }
    }
  }
}

// A new calibration becomes the latest sound one, unless it's recalled.
proof fn adding_moves_latest_sound(before: State, after: State, tool_id: Str, new: Calibration) {
  spec count = before.saved_count(tool_id)

  require identical(after, State { ..before, calibrations: after.calibrations })
  require 0 <= count < 1000 and after.saved_count(tool_id) == count + 1
  require after.calibrations.differs_only_at(before.calibrations, (tool_id, count + 1))
  require after.saved(tool_id, count + 1) == new

  claim after.latest_sound(tool_id, count + 1)
    == if after.has_recall_of(new.standard, new.visit.date) {
      before.latest_sound(tool_id, count)
    } else {
      count + 1
    }

  // The earlier ones still give the intervals that they did.
  claim every number: Int {
    if number <= count {
      after.spec_issued_interval(tool_id, number) == before.spec_issued_interval(tool_id, number)
    }
  }

  prove every number: Int {
    if number <= count {
      after.has_recall_at(tool_id, number) == before.has_recall_at(tool_id, number)
    }
  }
}
