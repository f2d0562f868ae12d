// The routes for posting a tool's calibrations, reading them back and withdrawing a mistake.
import error
import json { Json }
import time { Date }
import server/http { Created, Reply, Request, Response, SignedIn, Staff }
import server/verbs { Verbs }
import ./certificate { Certificate }
import ./drift { Visit }
import ./model { Model, Name }
import ./paging { Listing, Wanted }
import ./reading { Deviation, Reading, Uncertainty }
import ./state { Calibration, database, Reason, State, VisibleTool, Withdrawal }

pub fn add_routes(edit router: http.Router<Text>) {
  router.write("POST /tools/:id/calibrations", post)
  router.read("GET /tools/:id/calibrations", list)
  router.write("POST /tools/:id/withdrawals", withdraw)
  router.read("GET /tools/:id/withdrawals", list_withdrawals)
}

// `as_left` has no default, since an adjustment that was left out would be taken for drift.
data NewReading is Json {
  point: Name,
  as_found: Deviation,
  as_left: Deviation,
  uncertainty: Uncertainty,
}

data NewCalibration is Json {
  date: Date,
  standard: Text,
  readings: List<NewReading>,
  adjusted_between: Bool = false,
}

fn post(caller: Staff<Text>, request: Request, id: Str, new: NewCalibration) -> Response {
  database.write(request, caller, (state, tx) => {
    tool = state.tool_for(http.caller_of_staff(caller), id)

    // It may already be tomorrow where the laboratory is.
    if time.days_between(time.date(tx.now), new.date) > 1 {
      fail error.with_field(error.bad_request("it's in the future"), "date")
    }

    its_model = state.model_of(tool)
    visit = visit_of(its_model, new)
    added = state.add_calibration(edit tx, id, new.standard, visit)
    effect = state.recall_effect(tool, added, :just_posted)
    Created(certificate.of(its_model, added, effect)).respond()
  })
}

fn visit_of(its_model: Model, new: NewCalibration) -> Visit {
  claim if succeeds {
    result.date == new.date
      and result.adjusted_between == new.adjusted_between
      and result.readings == in_model_order(its_model, new.readings)
  }

  Visit {
    date: new.date,
    readings: in_model_order(its_model, new.readings),
    adjusted_between: new.adjusted_between,
  }
}

// Fails unless there's exactly one reading for each of the model's points.
fn in_model_order(its_model: Model, posted: [NewReading]) -> List<Reading> {
  claim if succeeds {
    result.size == its_model.points.size and every at, point in its_model.points {
      result[at].tolerance == point.tolerance
        and any it in posted { it.point == point.name and is_copy(result[at], it) }
    }
  }

  claim succeeds
    == (posted.size == its_model.points.size and every point in its_model.points {
      any it in posted { it.point == point.name }
    })

  if posted.size != its_model.points.size { fail wrong_points() }

  var readings = List<Reading>()
  for point in its_model.points {
    found = posted.first_where(it => it.point == point.name) else fail wrong_points()
    NewReading { as_found, as_left, uncertainty, .. } = found
    readings.push(Reading { as_found, as_left, uncertainty, tolerance: point.tolerance })
  }

  readings
}

spec fn is_copy(kept: Reading, posted: NewReading) -> Bool {
  kept.as_found == posted.as_found
    and kept.as_left == posted.as_left
    and kept.uncertainty == posted.uncertainty
}

fn wrong_points() -> error.Error {
  error.with_field(error.bad_request("give one for each of the model's points"), "readings")
}

fn list(caller: SignedIn<Text>, request: Request, id: Str, wanted: Wanted) -> Listing<Certificate> {
  database.read(request, state => certificates(state, state.tool_for(caller, id), wanted))
}

fn certificates(state: State, tool: VisibleTool, wanted: Wanted) -> Listing<Certificate> {
  claim every item in result.items {
    any number: Size {
      number >= 1
        and state.saved(tool.id, number) is some(saved)
        and item.shows(state.model_of(tool), saved)
        and item.recalled == state.has_recall_of(saved.standard, saved.visit.date)
        and item.revised_wrong_period == state.revised_wrong_period(tool, number)
    }
  }

  its_model = state.model_of(tool)
  page = state.calibrations_page(tool, wanted)
  items = page.items.map(((number, it)) => {
    certificate.of(its_model, it, state.recall_effect(tool, it, :numbered(number)))
  })

  Listing { items, next: page.next }
}

data NewWithdrawal is Json { calibration: Text, reason: Reason, no_visit: Bool = false }

data WithdrawalView is Json {
  reason: Text,
  no_visit: Bool,
  by: Text,
  at: Moment,
  calibration: Certificate,
}

fn withdrawal_view(
  state: State,
  caller: Staff<Text>,
  tool: VisibleTool,
  its_model: Model,
  withdrawal: Withdrawal,
) -> WithdrawalView {
  Withdrawal { reason, no_visit, by, at, calibration } = withdrawal
  effect = state.recall_effect(tool, calibration, :withdrawn(caller, at))
  shown = certificate.of(its_model, calibration, effect)
  WithdrawalView { reason, no_visit, by, at, calibration: shown }
}

fn withdraw(caller: Staff<Text>, request: Request, id: Str, new: NewWithdrawal) -> Response {
  database.write(request, caller, (state, tx) => {
    tool = state.tool_for(http.caller_of_staff(caller), id)
    withdrawal = state.withdraw(tx, id, new.calibration, new.reason, new.no_visit)
    Created(withdrawal_view(state, caller, tool, state.model_of(tool), withdrawal)).respond()
  })
}

fn list_withdrawals(
  caller: Staff<Text>,
  request: Request,
  id: Str,
  wanted: Wanted,
) -> Listing<WithdrawalView> {
  database.read(request, state => {
    tool = state.tool_for(http.caller_of_staff(caller), id)
    its_model = state.model_of(tool)
    paging.listing(
      state.withdrawals_page(
        caller,
        tool,
        wanted,
        it => withdrawal_view(state, caller, tool, its_model, it),
      )
    )
  })
}
