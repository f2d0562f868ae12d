// Where a tool stands now: its interval, its due date or why it has none, and its status.
part of state

// A tool that's never been calibrated has no `latest`.
pub data Standing {
  interval_days: IntervalDays,  // This is without any extension.
  latest: Calibration?,
  // It left out of tolerance at its latest calibration, or at a withdrawn visit since then.
  is_barred: Bool,
  // Its latest calibration is recalled, or a withdrawn visit since then is.
  is_recalled: Bool,
  // The one that's in force.
  extension: Extension? = none,
}

type NoDueDate = barred | recalled | uncalibrated

// Returns none if it has one.
fn Standing.why_no_due_date(self) -> NoDueDate? {
  if @is_barred { return :barred }
  if @is_recalled { return :recalled }
  if @latest is none { :uncalibrated } else { none }
}

pub fn Standing.extra_days(self) -> Int { @extension?.days else 0 }

pub fn Standing.due(self) -> Date? {
  if @why_no_due_date() is not none { return none }
  issued = try @latest?.due()
  issued.plus_days(@extra_days()) else panic("a visit isn't in the future")
}

pub type Status = uncalibrated | in_service | overdue | recalled | do_not_use

pub fn Standing.status(self, today: Date) -> Status {
  claim (result is :do_not_use) == @is_barred
  claim (result is :in_service) == (@due() is some(due) and today <= due)

  match @why_no_due_date() {
    some(:barred) => :do_not_use
    some(:recalled) => :recalled
    some(:uncalibrated) => :uncalibrated
    none => if @due() is some(due) and today <= due { :in_service } else { :overdue }
  }
}

pub fn State.standing_of(self, visible: VisibleTool) -> Standing {
  claim identical(result.latest, @last_saved(visible.id))
  claim @has_interval(visible.id, result.interval_days)
  claim match result.latest {
    some(it) => @is_recalled(it) or result.interval_days == it.assessment.interval.days
    none => @registered(visible.id)?.first_interval_days == result.interval_days
  }

  claim result.is_barred == @is_tool_barred(visible.id)
  claim result.is_recalled == @is_tool_recalled(visible.id)
  claim result.extension == @extension_of(visible.id)

  var standing = @standing_unextended(visible.id)
  if standing.why_no_due_date() is none and standing.latest is some(it) {
    standing.extension = @extension_in_force(visible.id, it)
  }

  standing
}

fn State.standing_unextended(self, tool_id: Str) -> Standing {
  claim result.is_barred == @is_tool_barred(tool_id)
  claim result.is_recalled == @is_tool_recalled(tool_id)

  latest = @latest(tool_id)
  since = @withdrawals_after(tool_id, latest?.visit.date)
  Standing {
    interval_days: @current_interval(tool_id) else panic("a tool is never removed"),
    is_barred: (latest is some(it) and not left_in_tolerance(it.visit.readings))
      or @any_left_unfit(since),
    is_recalled: (latest is some(it) and @is_recalled(it)) or @any_recalled_visit(since),
    latest,
  }
}

// The latest calibration's extension, for a tool that has a due date. A failure may have come to
// count since it was granted, as when a recall is lifted.
fn State.extension_in_force(self, tool_id: Str, latest: Calibration) -> Extension? {
  extension = try @extensions.get((tool_id, latest.id))
  days = latest.assessment.interval.days + extension.days
  if @failure_allows(tool_id, days) { extension } else { none }
}

// ## Its interval

// The interval that's in force, or none if there's no such tool.
fn State.current_interval(self, tool_id: Str) -> IntervalDays? {
  claim result == @spec_issued_interval(tool_id, @latest_sound(tool_id, @saved_count(tool_id)))
  claim if result is some(days) { @has_interval(tool_id, days) }

  @interval_as_of(tool_id, @calibrations.count_under(tool_id))
}

// The same, going only by the calibrations up to number `last`.
fn State.interval_as_of(self, tool_id: Str, last: Size) -> IntervalDays? {
  claim result == @spec_issued_interval(tool_id, @latest_sound(tool_id, last))

  @calibrations.read((tool_id, @latest_sound(tool_id, last)), it => it.assessment.interval.days)
    else @tools.get(tool_id)?.first_interval_days
}

// ## Withdrawn visits
// The tool was really here for each, so one that's after all of its calibrations still counts.

// With no date, returns all of the tool's.
fn State.withdrawals_after(self, tool_id: Str, after: Date?) -> List<WithdrawalKey> {
  claim every key: WithdrawalKey {
    result.has(key)
      == (key.0 == tool_id
        and @withdrawals.row(key) is not none
        and if after is some(last) { last < key.1 })
  }

  var keys = @withdrawals.keys_in(:under(tool_id))
  if after is some(last) { keys.retain(key => last < key.1) }
  keys
}

fn State.any_left_unfit(self, keys: [WithdrawalKey]) -> Bool {
  claim result == any key: WithdrawalKey {
    keys.has(key) and @withdrawals.row(key) is some(it) and it.left_unfit()
  }

  keys.any(key => @withdrawals.read(key, it => it.left_unfit()) == true)
}

fn Withdrawal.left_unfit(self) -> Bool {
  not @no_visit and not left_in_tolerance(@calibration.visit.readings)
}

fn State.any_recalled_visit(self, keys: [WithdrawalKey]) -> Bool {
  claim result == any key: WithdrawalKey {
    keys.has(key)
      and @withdrawals.row(key) is some(it)
      and not it.no_visit
      and @has_recall_of(it.calibration.standard, it.calibration.visit.date)
  }

  keys.any(key => @withdrawals.read(key, it => @is_recalled_visit(it)) == true)
}

fn State.is_recalled_visit(self, withdrawal: Withdrawal) -> Bool {
  not withdrawal.no_visit and @is_recalled(withdrawal.calibration)
}
