// The wrong period that a failure would get under the recalls in force now. It's worked out as a
// certificate is read, so the issued one stays, and a lift has nothing to undo.
part of state

// Returns none if it's the same as the issued one, or the tool didn't fail.
pub fn State.revised_wrong_period(self, visible: VisibleTool, number: Size) -> WrongPeriod? {
  require number >= 1

  claim @saved(visible.id, number) is some(it)
    and result == it.revised(
      @saved(visible.id, number - 1)?.visit,
      @taint_after(visible.id, number - 1, it.standard, it.visit.date),
    )

  // A customer is never told that their failed tool was right on a recalled calibration's word, or
  // to recheck work from before a sound one.
  claim if @saved(visible.id, number) is some(it)
      and not arrived_in_tolerance(it.visit.readings)
      and @is_valid() {
    (result else it.assessment.wrong_period) is some(period) and every sound: Int {
      if @is_latest_sound(visible.id, number - 1, sound) {
        period.possibly_from == @saved(visible.id, sound)?.visit.date
      }
    }
  }

  calibration = @calibrations.get((visible.id, number)) else panic("the caller has found it")
  @revised_after(visible.id, number - 1, calibration)
}

// The same for a calibration that followed the one with this number.
fn State.revised_after(self, tool_id: Str, number: Size, calibration: Calibration) -> WrongPeriod? {
  if arrived_in_tolerance(calibration.visit.readings) { return none }
  calibration.revised(
    @calibrations.get((tool_id, number))?.visit,
    @taint_after(tool_id, number, calibration.standard, calibration.visit.date),
  )
}

// A withdrawn calibration goes by those that it followed, some of which may be withdrawn too.
pub fn State.revised_for_withdrawn(
  self,
  _: Staff<Text>,
  visible: VisibleTool,
  withdrawal: Withdrawal,
) -> WrongPeriod? {
  (tool_id, calibration) = (visible.id, withdrawal.calibration)
  if arrived_in_tolerance(calibration.visit.readings) { return none }

  var kept = @calibrations.count_under(tool_id)
  while @calibrations.read((tool_id, kept), it => it.id > calibration.id) == true { kept -= 1 }

  var last: Calibration? = none, last_sound: Date? = none
  for row in @withdrawals.all()
      .under(tool_id)
      .before((tool_id, calibration.visit.date))
      .reversed() {
    if not row.read(it => withdrawal.followed(it)) { continue }
    if last is none { last = row.value().calibration }
    if row.read(it => not @is_recalled(it.calibration)) {
      last_sound = row.key().1
      break
    }
  }

  previous = last else return @revised_after(tool_id, kept, calibration)
  taint: Taint? = if @is_recalled(previous) or @is_recalled(calibration) {
    Taint { last_sound: last_sound else @last_sound_date(tool_id, kept) }
  } else {
    none
  }

  calibration.revised(previous.visit, taint)
}

// Whether the other calibration was still in the tool's history when this one was posted. Ids are
// in order of posting, and only the latest can be withdrawn, so it then outlasted this one.
fn Withdrawal.followed(self, other: Withdrawal) -> Bool {
  other.calibration.id < @calibration.id and other.at >= @at
}

fn Calibration.revised(self, last: Visit?, taint: Taint?) -> WrongPeriod? {
  now = failure.wrong_period(last, @visit, taint)
  if now == @assessment.wrong_period { none } else { now }
}
