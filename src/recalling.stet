// Recalling a standard that was faulty for a time.
part of state

pub fn State.add_recall(
  edit self,
  tx: Tx,
  id: Str,
  standard: Str,
  from: Date,
  through: Date,
  reason: Reason,
) -> Recall {
  claim identical(self, State { ..old self, recalls: @recalls })
  claim succeeds == (@standards.row(standard) is not none and from <= through)
  claim if succeeds {
    @recalls.row(id) == result
      and @recalls.differs_only_at(old @recalls, id)
      and result == Recall { standard, from, through, reason, by: tx.user_id, at: tx.now }
  }

  if not @standards.has(standard) {
    fail error.with_field(error.bad_request("no standard has that id"), "standard")
  }

  if through < from {
    fail error.with_field(error.bad_request("it's before `from`"), "through")
  }

  recall = Recall { standard, from, through, reason, by: tx.user_id, at: tx.now }
  @recalls.insert(id, recall)
  recall
}

pub fn State.lift_recall(edit self, tx: Tx, id: Str, reason: Reason) -> Recall {
  claim identical(self, State { ..old self, recalls: @recalls })
  claim succeeds == (old @recalls.row(id) is some(it) and it.lifted is none)
  claim if succeeds {
    @recalls.row(id) == result
      and @recalls.differs_only_at(old @recalls, id)
      and result.lifted == Lift { reason, by: tx.user_id, at: tx.now }
  }

  var recall = error.found(@recalls.get(id))
  if recall.lifted is not none {
    fail error.conflict("that recall has already been lifted", code: "already_lifted")
  }

  recall.lifted = Lift { reason, by: tx.user_id, at: tx.now }
  @recalls.put(id, recall)
  recall
}
