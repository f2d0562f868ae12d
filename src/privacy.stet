// Proves that other customers' tools make no difference to what a customer reads, except through
// the forecast that was saved with a calibration. Nothing calls this code.
//
// A proof can't compare two runs of a list, so `tools.listing` and `calibrations.certificates`
// claim that each item shows the caller's own rows, and main.tests compares whole pages.
import error
import server/http { SignedIn }
import ./history
import ./state { State }
import ./tools

type Outcome<T> = replied(T) | refused(error.Error)

fn tool_outcome(
  state: State,
  caller: SignedIn<Text>,
  id: Str,
  now: Moment,
) -> Outcome<tools.ToolView> {
  :replied(tools.reply(state, caller, id, now) catch refusal { return :refused(refusal) })
}

fn history_outcome(state: State, caller: SignedIn<Text>, id: Str) -> Outcome<history.History> {
  :replied(history.reply(state, caller, id) catch refusal { return :refused(refusal) })
}

// A refusal is compared too, so another customer's tool can't be told from one that doesn't exist.
pub fn others_change_no_tool(
  one: State,
  other: State,
  caller: SignedIn<Text>,
  id: Str,
  now: Moment,
) -> ProofOnly<Bool> fails nothing {
  claim if caller.role < 1 and one.agrees_for(other, caller.id) { result }

  (first, second) = (tool_outcome(one, caller, id, now), tool_outcome(other, caller, id, now))
  proof_only(identical(first, second))
}

pub fn others_change_no_history(
  one: State,
  other: State,
  caller: SignedIn<Text>,
  id: Str,
) -> ProofOnly<Bool> fails nothing {
  claim if caller.role < 1 and one.agrees_for(other, caller.id) { result }

  (first, second) = (history_outcome(one, caller, id), history_outcome(other, caller, id))
  proof_only(identical(first, second))
}
