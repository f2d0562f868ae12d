// Giving a tool a few more days. An extension is kept apart from its calibration, and is only
// looked up to say where the tool stands, so no certificate or assessment ever sees it.
part of state

pub fn State.extend(edit self, tx: Tx, visible: VisibleTool, days: ExtraDays, reason: Reason) {
  spec id = visible.id

  claim identical(self, State { ..old self, extensions: @extensions })
  claim succeeds
    == (tx.role >= 2
      and old @has_due_date(id)
      and old @last_saved(id) is some(last)
      and old @extensions.row((id, last.id)) is none
      and old @may_be_extended_to(id, last.assessment.interval.days + days))
  claim if succeeds {
    @extension_of(id) == Extension { days, reason, by: tx.user_id, at: tx.now }
      and @last_saved(id) is some(last)
      and @extensions.differs_only_at(old @extensions, (id, last.id))
  }

  claim if succeeds and old @is_valid() { @is_valid() }

  check_is_manager_rank(tx.role)
  standing = @standing_of(visible)
  if standing.why_no_due_date() is some(why) {
    fail error.conflict(refusal_for(why), code: "not_extendable")
  }

  latest = standing.latest else panic("a due date comes from a calibration")
  if @extensions.has((visible.id, latest.id)) {
    fail error.conflict("its latest calibration already has an extension", code: "already_extended")
  }

  if not @failure_allows(visible.id, latest.assessment.interval.days + days) {
    fail error.conflict(
      "it has arrived out of tolerance, and hasn't since earned so long an interval",
      code: "not_extendable",
    )
  }

  @extensions.insert((visible.id, latest.id), Extension {
    days,
    reason,
    by: tx.user_id,
    at: tx.now,
  })
}

table refusal_for(why: NoDueDate) -> error.Sentence {
  :barred       => "it has no due date, since it left out of tolerance"
  :recalled     => "it has no due date, since it's recalled"
  :uncalibrated => "it has no due date, since it has no calibration"
}

// A calibration is assessed from its visit and its background alone, as `add_calibration` claims,
// and no extension reaches that. Nothing calls this.
pub fn extensions_change_no_assessment(
  one: State,
  other: State,
  tool_id: Str,
  standard: Str,
  date: Date,
) -> ProofOnly<Bool> {
  claim if identical(other, State { ..one, extensions: other.extensions }) { result }

  (first, second) =
    (one.background(tool_id, standard, date), other.background(tool_id, standard, date))
  proof_only(first == second)
}
