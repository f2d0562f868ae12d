// What the recalls in force now do to a certificate. It's worked out as the certificate is read, so
// the issued one stays, and a lift has nothing to undo.
part of state

// `revised_wrong_period` is none if it's the same as the issued one, or the tool didn't fail.
pub data RecallEffect { recalled: Bool, revised_wrong_period: WrongPeriod? }

// Where a calibration is in its tool's history, which says what it followed. Only staff may see one
// that's withdrawn.
pub type Place = just_posted | numbered(Size) | withdrawn(read Staff<Text>, Moment)

pub fn State.recall_effect(
  self,
  visible: VisibleTool,
  calibration: Calibration,
  place: Place,
) -> RecallEffect {
  claim result.recalled == @has_recall_of(calibration.standard, calibration.visit.date)
  claim if place is :numbered(number) {
    number >= 1 and result.revised_wrong_period == @revised_wrong_period(visible, number)
  }

  RecallEffect {
    recalled: @is_recalled(calibration),
    revised_wrong_period: match place {
      :just_posted => none  // It was assessed under these same recalls.
      :numbered(number) => @revised_wrong_period(visible, number)
      :withdrawn(_, at) => @revised_for_withdrawn(visible.id, calibration, at)
    },
  }
}

pub fn State.revised_wrong_period(self, visible: VisibleTool, number: Size) -> WrongPeriod? {
  require number >= 1

  claim @saved(visible.id, number) is some(it)
    and result == it.revised(
      @saved(visible.id, number - 1)?.visit,
      @taint_after(visible.id, number - 1, it.standard, it.visit.date),
    )

  // A customer is never told that their failed tool was right on a recalled calibration's word, or
  // to recheck work from before a sound one.
  claim if @saved(visible.id, number) is some(it)
      and not arrived_in_tolerance(it.visit.readings)
      and @is_valid() {
    (result else it.assessment.wrong_period) is some(period) and every sound: Int {
      if @is_latest_sound(visible.id, number - 1, sound) {
        period.possibly_from == @saved(visible.id, sound)?.visit.date
      }
    }
  }

  calibration = @calibrations.get((visible.id, number)) else panic("the caller has found it")
  @revised_after(visible.id, number - 1, calibration)
}

// The same for a calibration that followed the one with this number.
fn State.revised_after(self, tool_id: Str, number: Size, calibration: Calibration) -> WrongPeriod? {
  if arrived_in_tolerance(calibration.visit.readings) { return none }
  calibration.revised(
    @calibrations.get((tool_id, number))?.visit,
    @taint_after(tool_id, number, calibration.standard, calibration.visit.date),
  )
}

fn Calibration.revised(self, last: Visit?, taint: Taint?) -> WrongPeriod? {
  now = failure.wrong_period(last, @visit, taint)
  if now == @assessment.wrong_period { none } else { now }
}

// ## Withdrawn calibrations
// One goes by the calibrations that it followed. The earlier of those are still in the tool's
// history, and the later ones may have been withdrawn too.

fn State.revised_for_withdrawn(
  self,
  tool_id: Str,
  calibration: Calibration,
  withdrawn_at: Moment,
) -> WrongPeriod? {
  if arrived_in_tolerance(calibration.visit.readings) { return none }

  kept = @count_kept_before(tool_id, calibration)
  gone = @withdrawn_predecessors(tool_id, calibration, withdrawn_at)
    else return @revised_after(tool_id, kept, calibration)
  taint = @taint_from(gone.last, calibration.standard, calibration.visit.date, () => {
    gone.last_sound else @last_sound_date(tool_id, kept)
  })

  calibration.revised(gone.last.visit, taint)
}

// Ids are in order of posting. Dates aren't, since what's posted after a withdrawal may be earlier.
fn Calibration.was_posted_before(self, other: Calibration) -> Bool { @id < other.id }

// How many of the calibrations in the tool's history were posted before this withdrawn one.
fn State.count_kept_before(self, tool_id: Str, withdrawn: Calibration) -> Size {
  var count = @calibrations.count_under(tool_id)
  while @calibrations.read((tool_id, count), it => withdrawn.was_posted_before(it)) == true {
    count -= 1
  }

  count
}

// Of the calibrations that one followed and that are withdrawn too, the latest, and the date of the
// latest that's sound.
data WithdrawnPredecessors { last: Calibration, last_sound: Date? }

fn State.withdrawn_predecessors(
  self,
  tool_id: Str,
  calibration: Calibration,
  withdrawn_at: Moment,
) -> WithdrawnPredecessors? {
  var last: Calibration? = none, last_sound: Date? = none
  for row in @withdrawals.all()
      .under(tool_id)
      .before((tool_id, calibration.visit.date))
      .reversed() {
    if not row.read(it => it.preceded(calibration, withdrawn_at)) { continue }
    if last is none { last = row.value().calibration }
    if row.read(it => not @is_recalled(it.calibration)) {
      last_sound = row.key().1
      break
    }
  }

  WithdrawnPredecessors { last: try last, last_sound }
}

// Whether this was still in the tool's history when the later one was posted. Only the latest can
// be withdrawn, so it then outlasted that one.
fn Withdrawal.preceded(self, later: Calibration, later_withdrawn_at: Moment) -> Bool {
  @calibration.was_posted_before(later) and @at >= later_withdrawn_at
}
