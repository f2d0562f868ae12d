// The interval after a failure. A tool's latest sound failure sets a *cap*, and neither a recheck
// nor an extension takes the tool past that until it has earned more by holding in use.
part of state

// Returns the number of the tool's latest sound failure, or 0.
fn State.latest_failure(self, tool_id: Str) -> Int {
  claim @is_latest_failure(tool_id, result)
  claim @spec_latest_failure_cap(tool_id, @saved_count(tool_id))
    == if result == 0 { none } else { @spec_failure_cap(tool_id, result) }

  var number = @calibrations.count_under(tool_id)
  while number > 0 {
    invariant @spec_latest_failure_cap(tool_id, number)
      == @spec_latest_failure_cap(tool_id, @saved_count(tool_id))

    if @calibrations.read((tool_id, number), it => arrived_in_tolerance(it.visit.readings)) == false
        and not @is_recalled_at(tool_id, number) {
      return number
    }

    number -= 1
  }

  0
}

// The cap is the interval that this failure gave, unless the tool needed a repair. Such a failure
// just kept the interval that it arrived with, and the cut only shows once the tool is fit again.
// So the cap is then the shorter of that and the interval with which it went back into use.
fn State.failure_cap(self, tool_id: Str, failed: Int) -> IntervalDays {
  require failed >= 1

  claim @spec_failure_cap(tool_id, failed) == result

  own = @calibrations.read((tool_id, failed), it => it.assessment.interval.days)
    else panic("the caller has found the failure")
  for number in failed..@calibrations.count_under(tool_id) + 1 {
    invariant @spec_interval_once_fit(tool_id, number) == @spec_interval_once_fit(tool_id, failed)

    (is_fit, days) = @calibrations.read((tool_id, number), it => {
      (left_in_tolerance(it.visit.readings), it.assessment.interval.days)
    }) else panic("they're numbered without gaps")

    if is_fit and not @is_recalled_at(tool_id, number) { return min(own, days) }
  }

  own
}

// Returns none if the tool has no sound failure.
fn State.latest_failure_cap(self, tool_id: Str) -> IntervalDays? {
  claim result == @spec_latest_failure_cap(tool_id, @saved_count(tool_id))

  number = @latest_failure(tool_id)
  if number == 0 { return none }
  @failure_cap(tool_id, number)
}

// Whether the tool may be extended to this interval. One that has arrived out of tolerance is held
// to that failure's cap, until it has earned more by holding in use.
fn State.failure_allows(self, tool_id: Str, days: Int) -> Bool {
  claim result == @may_be_extended_to(tool_id, days)

  failed = @latest_failure(tool_id)
  if failed == 0 { return true }
  cap = @failure_cap(tool_id, failed)
  if days <= cap { return true }

  var number = @calibrations.count_under(tool_id)
  while number > failed {
    invariant every later: Int {
      if number < later <= @saved_count(tool_id) { not @has_earned_at(tool_id, later, cap, days) }
    }

    if @calibrations.read((tool_id, number), it => it.earns(cap, days)) == true
        and not @is_tainted(tool_id, number) {
      return true
    }

    number -= 1
  }

  false
}

// Whether the span that this ends earns that many days, or has already earned the tool a longer
// interval than its cap. A span earns one and a half times its length.
fn Calibration.earns(self, cap: IntervalDays, days: Int) -> Bool {
  earned = (@assessment.span?.days else return false) * 3 / 2
  days <= earned or cap < @assessment.interval.days <= earned
}
