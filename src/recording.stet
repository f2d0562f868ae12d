// Adding to a tool's history, and taking a mistake out of it.
part of state

// A whole history is sent in one reply. This is nineteen years of weekly checks.
const max_calibrations = 1000

pub fn State.add_calibration(
  edit self,
  edit tx: Tx,
  tool_id: Str,
  standard: Str,
  posted: Visit,
) -> Calibration {
  spec count_before = old @saved_count(tool_id)
  spec previous = old @saved(tool_id, count_before)

  // What's saved is what was posted, and what's returned.
  claim identical(self, State { ..old self, calibrations: @calibrations })
  claim if succeeds {
    old @saved(tool_id, count_before + 1) is none
      and @saved(tool_id, count_before + 1) == result
      and @calibrations.differs_only_at(old @calibrations, (tool_id, count_before + 1))
      and result.standard == standard
      and result.technician == tx.user_id
      and @registered(tool_id)?.model == result.model
      and result.visit.date == posted.date
      and result.visit.readings == posted.readings
  }

  claim if succeeds {
    known = old @background(tool_id, standard, posted.date)
    made = assessment.assess(sources.span_id(result.id), result.visit, known)
    result.assessment == made.assessment and result.used == made.used
  }

  // The store's rules need these two of the assessment.
  claim if succeeds {
    match previous {
      some(last) => drift.is_span_of(result.assessment.span, last.visit, result.visit)
      none => result.assessment.span is none
    }
  }

  claim if succeeds and not arrived_in_tolerance(posted.readings) {
    old @current_interval(tool_id) is some(was) and result.assessment.interval.days <= was
  }

  // Its drift is only given up for a reason.
  claim if succeeds {
    result.visit.adjusted_between
      == (posted.adjusted_between
        or (previous is some(last) and not left_in_tolerance(last.visit.readings))
        or (previous is some(last) and @had_withdrawn_visit(tool_id, last.visit.date, posted.date)))
  }

  // Only a sound calibration changes the tool's interval.
  claim if succeeds {
    @current_interval(tool_id)
      == if @has_recall_of(standard, posted.date) {
        old @current_interval(tool_id)
      } else {
        some(result.assessment.interval.days)
      }
  }

  // A tool that has failed only earns a longer interval by a span that isn't tainted.
  claim if succeeds and old @latest_failure_cap(tool_id) is some(cap) {
    days = result.assessment.interval.days
    (old @current_interval(tool_id) is some(was) and days <= max(was, cap))
      or (result.assessment.span is some(held)
        and 2 * days <= 3 * held.days
        and not @has_recall_in_span(tool_id, count_before + 1))
  }

  // A calibration that's in order is never refused.
  claim succeeds
    == (@tools.row(tool_id) is not none
      and @standards.row(standard) is not none
      and count_before < 1000
      and if previous is some(last) { last.visit.date < posted.date })

  claim if succeeds and old @is_valid() { @is_valid() }

  tool = error.found(@tools.get(tool_id))
  if not @standards.has(standard) {
    fail error.with_field(error.bad_request("no standard has that id"), "standard")
  }

  last_visit = @latest(tool_id)?.visit
  if last_visit is some(last) and posted.date <= last.date {
    fail error.conflict("the tool has a calibration on or after that date", code: "out_of_order")
  }

  count = @calibrations.count_under(tool_id)
  if count >= max_calibrations {
    fail error.conflict("the tool has too many calibrations", code: "history_full")
  }

  // Nothing records what's done to a tool that's barred from use, or at a withdrawn visit.
  is_unrecorded = last_visit is some(last)
    and (not left_in_tolerance(last.readings) or @skips_visit(tool_id, last.date, posted.date))
  visit = Visit { ..posted, adjusted_between: posted.adjusted_between or is_unrecorded }

  (id, known) = (tx.new_id(), @background(tool_id, standard, visit.date))
  made = assessment.assess(sources.span_id(id), visit, known)
  calibration = Calibration {
    id,
    model: tool.model,
    standard,
    technician: tx.user_id,
    posted_at: tx.now,
    visit,
    assessment: made.assessment,
    used: made.used,
  }

  @calibrations.insert((tool_id, count + 1), calibration)
  proof adding_keeps_valid(old self, self, tool_id, calibration)
  proof adding_moves_latest_sound(old self, self, tool_id, calibration)

  // This keeps the proof about the tool's interval quick.
  prove @spec_issued_interval(tool_id, @latest_sound(tool_id, count + 1))
    == if @has_recall_of(standard, posted.date) {
      (old self).spec_issued_interval(tool_id, (old self).latest_sound(tool_id, count))
    } else {
      some(calibration.assessment.interval.days)
    }

  calibration
}

// Only the latest calibration can be withdrawn, since each was assessed against the one before.
pub fn State.withdraw(
  edit self,
  tx: Tx,
  tool_id: Str,
  id: Str,
  reason: Reason,
  no_visit: Bool,
) -> Withdrawal {
  // The calibration that was named is kept as a withdrawal, with what was said of it.
  claim if succeeds {
    result.calibration.id == id
      and old @last_saved(tool_id) == result.calibration
      and result.no_visit == no_visit
      and @withdrawals.row((tool_id, result.calibration.visit.date, id)) == result
  }

  claim if succeeds and old @is_valid() { @is_valid() }

  calibration = error.found(@latest(tool_id))
  if calibration.id != id {
    fail error.conflict("only a tool's latest calibration can be withdrawn", code: "not_latest")
  }

  withdrawal = Withdrawal { calibration, reason, by: tx.user_id, at: tx.now, no_visit }
  @withdrawals.insert((tool_id, calibration.visit.date, id), withdrawal)
  @calibrations.remove((tool_id, @calibrations.count_under(tool_id)))
  proof withdrawing_keeps_intervals(old self, self, tool_id)
  withdrawal
}

fn State.skips_visit(self, tool_id: Str, after: Date, before: Date) -> Bool {
  claim result == @had_withdrawn_visit(tool_id, after, before)

  // A tool has few withdrawals, and a proof can't follow a range of keys that's cut by dates.
  @withdrawals.keys_in(:under(tool_id))
    .any(key => after < key.1 < before and @withdrawals.read(key, it => it.no_visit) == false)
}
