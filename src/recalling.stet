// Recalling a standard that was faulty for a time. A recall is only ever looked up, and is never
// written into a calibration, so lifting it has nothing to undo.
part of state

pub fn State.add_recall(
  edit self,
  tx: Tx,
  id: Str,
  standard: Str,
  from: Date,
  through: Date,
  reason: Reason,
) -> Recall {
  claim identical(self, State { ..old self, recalls: @recalls })
  claim succeeds == (tx.role >= 2 and @standards.row(standard) is not none and from <= through)
  claim if succeeds {
    @recalls.row(id) == result
      and @recalls.differs_only_at(old @recalls, id)
      and result == Recall { standard, from, through, reason, by: tx.user_id, at: tx.now }
  }

  claim if succeeds and old @is_valid() { @is_valid() }

  check_is_manager_rank(tx.role)
  if not @standards.has(standard) {
    fail error.with_field(error.bad_request("no standard has that id"), "standard")
  }

  if through < from {
    fail error.with_field(error.bad_request("it's before `from`"), "through")
  }

  recall = Recall { standard, from, through, reason, by: tx.user_id, at: tx.now }
  @recalls.insert(id, recall)
  proof recalling_keeps_valid(old self, self, id)
  recall
}

pub fn State.lift_recall(edit self, tx: Tx, id: Str, reason: Reason) -> Recall {
  claim identical(self, State { ..old self, recalls: @recalls })
  claim succeeds == (tx.role >= 2 and old @recalls.row(id) is some(it) and it.lifted is none)
  claim if succeeds {
    @recalls.row(id) == result
      and @recalls.differs_only_at(old @recalls, id)
      and result.lifted == Lift { reason, by: tx.user_id, at: tx.now }
  }

  claim if succeeds and old @is_valid() { @is_valid() }

  check_is_manager_rank(tx.role)
  var recall = error.found(@recalls.get(id))
  if recall.lifted is not none {
    fail error.conflict("that recall has already been lifted", code: "already_lifted")
  }

  recall.lifted = Lift { reason, by: tx.user_id, at: tx.now }
  @recalls.put(id, recall)
  proof recalling_keeps_valid(old self, self, id)
  recall
}

// This is all that a customer may learn of the recalls.
pub fn State.is_recalled(self, calibration: Calibration) -> Bool {
  claim result == @has_recall_of(calibration.standard, calibration.visit.date)

  @is_recalled_on(calibration.standard, calibration.visit.date)
}

// Whether either end is recalled, of the span that this calibration ends.
fn State.is_tainted(self, tool_id: Str, number: Int) -> Bool {
  claim result == @has_recall_in_span(tool_id, number)

  number > 1 and (@is_recalled_at(tool_id, number) or @is_recalled_at(tool_id, number - 1))
}

// This doesn't copy the calibration.
fn State.is_recalled_at(self, tool_id: Str, number: Int) -> Bool {
  claim result == @has_recall_at(tool_id, number)

  @calibrations.read((tool_id, number), it => @is_recalled(it)) == true
}

fn State.is_recalled_on(self, standard: Str, date: Date) -> Bool {
  claim result == @has_recall_of(standard, date)

  day = Int(date.day_number())
  for row in @recalls.all_by(it => it.in_force).under(standard).from((standard, day)) {
    invariant every id: Text {
      if @recalls.row(id) is some(it) and it.lifted is none and it.covers(standard, date) {
        _rest.rows_left().has(id)
      }
    }

    if row.read(it => it.from <= date) { return true }
  }

  false
}

// Returns the number of the tool's latest sound calibration up to number `last`, or 0 if it has
// none.
fn State.latest_sound(self, tool_id: Str, last: Size) -> Int {
  claim @is_latest_sound(tool_id, last, result)

  var number: Int = last
  while number > 0 and @is_recalled_at(tool_id, number) { number -= 1 }
  number
}

fn State.last_sound_date(self, tool_id: Str, last: Size) -> Date? {
  @calibrations.read((tool_id, @latest_sound(tool_id, last)), it => it.visit.date)
}

// The taint of the span from the calibration with this number to one with this standard and date.
fn State.taint_after(self, tool_id: Str, number: Size, standard: Str, date: Date) -> Taint? {
  claim (result is not none)
    == (@saved(tool_id, number) is not none
      and (@has_recall_at(tool_id, number) or @has_recall_of(standard, date)))
  claim if result is some(it) {
    it.last_sound == @saved(tool_id, @latest_sound(tool_id, number))?.visit.date
  }

  try @calibrations.read((tool_id, number), start => {
    @taint_from(start, standard, date, () => @last_sound_date(tool_id, number))
  })
}

// The same from any calibration. `last_sound` may search far back, so it's only asked if need be.
fn State.taint_from(
  self,
  start: Calibration,
  standard: Str,
  date: Date,
  last_sound: fn() -> Date?,
) -> Taint? {
  if not @is_recalled(start) and not @is_recalled_on(standard, date) { return none }
  Taint { last_sound: last_sound() }
}
