// Adding to a tool's history, and taking a mistake out of it.
part of state

// A whole history is sent in one reply. This is nineteen years of weekly checks.
const max_calibrations = 1000

pub fn State.add_calibration(
  edit self,
  edit tx: Tx,
  tool_id: Str,
  standard: Str,
  posted: Visit,
) -> Calibration {
  spec count_before = old @saved_count(tool_id)
  spec previous = old @saved(tool_id, count_before)

  // What's saved is what was posted, and what's returned.
  claim if succeeds {
    @saved(tool_id, count_before + 1) == result
      and @calibrations.differs_only_at(old @calibrations, (tool_id, count_before + 1))
      and result.standard == standard
      and result.visit.date == posted.date
      and result.visit.readings == posted.readings
  }

  // Its drift is only given up for a reason.
  claim if succeeds {
    result.visit.adjusted_between
      == (posted.adjusted_between
        or (previous is some(last)
          and @was_withdrawn_between(tool_id, last.visit.date, posted.date)))
  }

  // A calibration that's in order is never refused.
  claim succeeds
    == (@tools.row(tool_id) is not none
      and @standards.row(standard) is not none
      and count_before < 1000
      and if previous is some(last) { last.visit.date < posted.date })

  tool = error.found(@tools.get(tool_id))
  if not @standards.has(standard) {
    fail error.with_field(error.bad_request("no standard has that id"), "standard")
  }

  latest = @latest(tool_id)
  last_visit = latest?.visit
  if last_visit is some(last) and posted.date <= last.date {
    fail error.conflict("the tool has a calibration on or after that date", code: "out_of_order")
  }

  count = @calibrations.count_under(tool_id)
  if count >= max_calibrations {
    fail error.conflict("the tool has too many calibrations", code: "history_full")
  }

  // A withdrawn visit may really have happened, and whatever was adjusted at it is now unrecorded.
  skips_a_visit =
    last_visit is some(last) and @has_withdrawal_between(tool_id, last.date, posted.date)
  visit = Visit { ..posted, adjusted_between: posted.adjusted_between or skips_a_visit }

  known = Background {
    intervals: Intervals {
      current: @interval_of(tool_id) else panic("the tool was just found"),
      first: tool.first_interval_days,
      longest: @models.get(tool.model)?.max_interval_days else panic("a model is never removed"),
    },
    last_visit,
    last_forecast: latest?.assessment.forecast,
    own_spans: @own_spans(tool_id),
    others_spans: @others_spans(tool_id, tool.model, visit.date),
  }

  calibration = Calibration {
    id: tx.new_id(),
    model: tool.model,
    standard,
    technician: tx.user_id,
    posted_at: tx.now,
    visit,
    assessment: assessment.assess(visit, known),
  }

  @calibrations.insert((tool_id, count + 1), calibration)
  calibration
}

// Only the latest calibration can be withdrawn, since each was assessed against the one before.
pub fn State.withdraw(edit self, tx: Tx, tool_id: Str, id: Str, reason: Reason) -> Withdrawal {
  calibration = error.found(@latest(tool_id))
  if calibration.id != id {
    fail error.conflict("only a tool's latest calibration can be withdrawn", code: "not_latest")
  }

  withdrawal = Withdrawal { calibration, reason, by: tx.user_id, at: tx.now }
  @withdrawals.insert((tool_id, calibration.visit.date, id), withdrawal)
  @calibrations.remove((tool_id, @calibrations.count_under(tool_id)))
  withdrawal
}

fn State.has_withdrawal_between(self, tool_id: Str, after: Date, before: Date) -> Bool {
  claim result == @was_withdrawn_between(tool_id, after, before)

  // A tool has few withdrawals, and a proof can't follow a range of keys that's cut by dates.
  @withdrawals.keys_in(:under(tool_id)).any(((_, date, _)) => after < date < before)
}

// The latest first.
fn State.own_spans(self, tool_id: Str) -> List<Span> {
  var spans = List<Span>()
  for row in @calibrations.all().under(tool_id).reversed() {
    if spans.size == max_own_spans { break }
    if row.value().assessment.span is some(span) { spans.push(span) }
  }

  spans
}

// One span from each of the model's other tools that were calibrated most recently, up to `date`.
// Taking only one keeps a tool that's checked often from speaking for the whole model.
fn State.others_spans(self, tool_id: Str, model_id: Str, date: Date) -> List<Span> {
  var spans = List<Span>(), seen = Set<Text>()
  seen.add(tool_id)
  for row in @calibrations
      .all_by(it => it.with_span)
      .under(model_id)
      .through((model_id, date))
      .reversed() {
    if spans.size == max_borrowed_tools { break }
    (other, _) = row.key()
    if seen.has(other) { continue }
    seen.add(other)
    spans.push(row.value().assessment.span else panic("the index only has rows with a span"))
  }

  spans
}
