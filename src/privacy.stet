// Proves that other customers' tools make no difference to what a customer reads, except through
// the forecast that was saved with a calibration. Nor do the recalls, except by which of the
// customer's own calibrations they cover. Nothing calls this code.
//
// A proof can't compare two runs of a list, so `tools.listing` and `calibrations.certificates`
// claim that each item shows the caller's own rows, and scenes/privacy.tests compares whole pages.
import error
import server/http { SignedIn }
import ./assessment { assess, Background }
import ./certificate { Certificate }
import ./drift { Visit }
import ./history
import ./model { Model }
import ./sources { SpanId }
import ./state { Calibration, RecallEffect, State }
import ./tools

// ## Reading

type Outcome<T> = replied(T) | refused(error.Error)

fn tool_outcome(
  state: State,
  caller: SignedIn<Text>,
  id: Str,
  now: Moment,
) -> Outcome<tools.ToolView> {
  :replied(tools.reply(state, caller, id, now) catch refusal { return :refused(refusal) })
}

fn history_outcome(state: State, caller: SignedIn<Text>, id: Str) -> Outcome<history.History> {
  :replied(history.reply(state, caller, id) catch refusal { return :refused(refusal) })
}

// A refusal is compared too, so another customer's tool can't be told from one that doesn't exist.
pub fn others_change_no_tool(
  one: State,
  other: State,
  caller: SignedIn<Text>,
  id: Str,
  now: Moment,
) -> ProofOnly<Bool> fails nothing {
  claim if caller.role < 1 and one.agrees_for(other, caller.id) { result }

  proof state.agrees_on_extension(one, other, caller.id, id)
  (first, second) = (tool_outcome(one, caller, id, now), tool_outcome(other, caller, id, now))
  proof_only(identical(first, second))
}

pub fn others_change_no_history(
  one: State,
  other: State,
  caller: SignedIn<Text>,
  id: Str,
) -> ProofOnly<Bool> fails nothing {
  claim if caller.role < 1 and one.agrees_for(other, caller.id) { result }

  (first, second) = (history_outcome(one, caller, id), history_outcome(other, caller, id))
  proof_only(identical(first, second))
}

// ## Posting
// `State.add_calibration` claims that what it accepts and saves follows from the tool's own rows
// and a Background. Other tools reach that through `others_spans`, and through the last forecast
// and interval, which may have borrowed from them. These proofs let all three differ.

pub fn borrowing_changes_only_advice(
  its_model: Model,
  posted: Calibration,
  id: SpanId,
  effect: RecallEffect,
  known: Background,
  other: Background,
) -> ProofOnly<Bool> {
  claim if known.last_visit == other.last_visit and known.taint == other.taint { result }

  first = Calibration { ..posted, assessment: assess(id, posted.visit, known).assessment }
  second = Calibration { ..posted, assessment: assess(id, posted.visit, other).assessment }
  shown = certificate.of(its_model, first, effect)
  other_shown = certificate.of(its_model, second, effect)

  // The span is all of an assessment that a drift history shows.
  proof_only(
    first.assessment.span == second.assessment.span and agree_but_for_advice(shown, other_shown)
  )
}

// Any field that's added to a certificate is compared too.
spec fn agree_but_for_advice(first: Certificate, second: Certificate) -> Bool {
  first == Certificate { ..second, readings: first.readings, recommendation: first.recommendation }
    and first.readings.size == second.readings.size
    and every at, line in first.readings {
      line == certificate.Line { ..second.readings[at], forecast_per_year: line.forecast_per_year }
    }
}

pub fn long_history_borrows_nothing(
  id: SpanId,
  visit: Visit,
  known: Background,
  other: Background,
) -> Bool {
  claim if known.last_visit == other.last_visit
      and sources.spans_of(known.own_spans) == sources.spans_of(other.own_spans)
      and known.taint == other.taint {
    result
  }

  (first, second) = (assess(id, visit, known).assessment, assess(id, visit, other).assessment)
  made = first.forecast else return true

  // Whether its own spans are set aside depends on its interval, which may have borrowed.
  may_set_aside =
    known.intervals.current < other.intervals.current and (second.forecast?.own_spans else 0) == 0
  made.own_spans < 3 or second.forecast == made or may_set_aside
}
