// Giving a tool a few more days. An extension is kept apart from its calibration, and is only
// looked up to say where the tool stands, so no certificate or assessment ever sees it.
part of state

pub fn State.extend(edit self, tx: Tx, visible: VisibleTool, days: ExtraDays, reason: Reason) {
  check_is_manager_rank(tx.role)
  standing = @standing_of(visible)
  if standing.due() is none { fail no_due_date(standing) }
  latest = standing.latest else panic("a due date comes from a calibration")
  if @extensions.has((visible.id, latest.id)) {
    fail error.conflict("its latest calibration already has an extension", code: "already_extended")
  }

  @extensions.insert((visible.id, latest.id), Extension {
    days,
    reason,
    by: tx.user_id,
    at: tx.now,
  })
}

fn no_due_date(standing: Standing) -> error.Error {
  if standing.is_barred or (standing.latest is some(it) and it.due() is none) {
    error.conflict("it has no due date, since it left out of tolerance", code: "not_extendable")
  } else if standing.is_recalled {
    error.conflict("it has no due date, since it's recalled", code: "not_extendable")
  } else {
    error.conflict("it has no due date, since it has no calibration", code: "not_extendable")
  }
}
