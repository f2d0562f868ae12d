// The routes for customers' tools.
import error
import json { Json }
import time { Date }
import server/http { Created, Reply, Request, Response, SignedIn, Staff }
import server/verbs { Verbs }
import ./model { IntervalDays, Model, Name }
import ./paging { Listing, Wanted }
import ./reading
import ./state {
  Calibration, database, ExtraDays, Reason, Role, Standing, State, Status, Tool, VisibleTool,
}

pub fn add_routes(edit router: http.Router<Text>) {
  router.write("POST /tools", add)
  router.read("GET /tools", list)
  router.read("GET /tools/:id", show)
  router.write("POST /tools/:id/extension", extend)
}

pub data ToolView {
  id: Text,
  customer: Text,
  model: Text,
  model_name: Text,
  serial: Text,
  status: Status,
  interval_days: Int,
  last_calibrated: Date?,
  due: Date?,
  extension: ExtensionView?,
}

pub ToolView is Json { writes_null = true }

pub data ExtensionView is Json { days: Int, reason: Text, by: Text, at: Moment }

fn view(state: State, visible: VisibleTool, now: Moment) -> ToolView {
  claim if state.registered(visible.id) == visible.tool {
    result.shows(state, visible.id, time.date(now))
  }

  view_of(visible, state.model_of(visible), state.standing_of(visible), now)
}

// This isn't given the State, so it has nothing of any other tool's to show.
fn view_of(visible: VisibleTool, its_model: Model, standing: Standing, now: Moment) -> ToolView {
  Tool { customer, model, serial, .. } = visible.tool
  ToolView {
    id: visible.id,
    customer,
    model,
    model_name: its_model.name,
    serial,
    status: standing.status(time.date(now)),
    interval_days: standing.interval_days + standing.extra_days(),
    last_calibrated: standing.latest?.visit.date,
    due: standing.due(),
    extension: standing.extension.map(it => {
      ExtensionView { days: it.days, reason: it.reason, by: it.by, at: it.at }
    }),
  }
}

// Whether this is how the tool stands today, going by its own saved rows.
spec fn ToolView.shows(self, state: State, id: Str, today: Date) -> Bool {
  tool = state.registered(id) else return false
  withdrew_unfit = state.has_unfit_withdrawal(id)
  is_recalled = state.is_tool_recalled(id)
  extra_days = state.extension_of(id)?.days else 0
  @id == id
    and @customer == tool.customer
    and @model == tool.model
    and @serial == tool.serial
    and state.has_interval(id, @interval_days - extra_days)
    and match state.extension_of(id) {
      none => @extension is none
      some(granted) => @extension is some(it)
        and it.days == granted.days
        and it.reason == granted.reason
        and it.by == granted.by
        and it.at == granted.at
    }
    and match state.last_saved(id) {
      some(latest) => @follows_from(latest, withdrew_unfit, is_recalled, extra_days, today)
      none => @status
          == (if withdrew_unfit {
            :do_not_use
          } else if is_recalled {
            :recalled
          } else {
            :uncalibrated
          })
        and @interval_days == tool.first_interval_days
        and @last_calibrated is none
        and @due is none
    }
}

spec fn ToolView.follows_from(
  self,
  latest: Calibration,
  withdrew_unfit: Bool,
  is_recalled: Bool,
  extra_days: Int,
  today: Date,
) -> Bool {
  is_fit = every it in latest.visit.readings { it.as_left.abs() + it.uncertainty <= it.tolerance }
  @last_calibrated == latest.visit.date
    and if withdrew_unfit or not is_fit {
      @due is none and @status is :do_not_use
    } else if is_recalled {
      @due is none and @status is :recalled
    } else {
      @due is some(due)
        and @interval_days == latest.assessment.interval.days + extra_days
        and time.days_between(latest.visit.date, due) == @interval_days
        and @status == if today <= due { :in_service } else { :overdue }
    }
}

data NewTool is Json { customer: Text, model: Text, serial: Name, interval_days: IntervalDays? }

fn add(caller: Staff<Text>, request: Request, new: NewTool) -> Response {
  database.write(request, caller, (state, tx) => {
    if tx.members.get(new.customer)?.role != Role.customer.rank {
      fail error.with_field(error.bad_request("no customer has that id"), "customer")
    }

    id = tx.new_id()
    state.add_tool(id, new.customer, new.model, new.serial, new.interval_days)
    Created(view(state, state.tool_for(http.caller_of_staff(caller), id), tx.now)).respond()
  })
}

data NewExtension is Json { days: ExtraDays, reason: Reason }

fn extend(
  caller: Staff<Text>,
  request: Request,
  id: Str,
  later: http.Later<NewExtension>,
) -> Response {
  state.check_is_manager(caller)
  new = later.read()
  database.write(request, caller, (state, tx) => {
    tool = state.tool_for(http.caller_of_staff(caller), id)
    state.extend(tx, tool, new.days, new.reason)
    http.json_of(200, view(state, tool, tx.now))
  })
}

data Filter is http.Query { customer: Text?, status: Status? }

fn list(
  caller: SignedIn<Text>,
  request: Request,
  filter: Filter,
  wanted: Wanted,
) -> Listing<ToolView> {
  now = Clock.now()
  database.read(request, state => listing(state, caller, filter, wanted, now))
}

fn listing(
  state: State,
  caller: SignedIn<Text>,
  filter: Filter,
  wanted: Wanted,
  now: Moment,
) -> Listing<ToolView> {
  claim if succeeds {
    every it in result.items {
      it.shows(state, it.id, time.date(now)) and (caller.role >= 1 or it.customer == caller.id)
    }
  }

  page = state.tool_ids_page(caller, filter.customer, wanted, tool => {
    filter.status is none or filter.status == state.standing_of(tool).status(time.date(now))
  })

  Listing { items: page.items.map(id => reply(state, caller, id, now)), next: page.next }
}

fn show(caller: SignedIn<Text>, request: Request, id: Str) -> ToolView {
  now = Clock.now()
  database.read(request, state => reply(state, caller, id, now))
}

pub fn reply(state: State, caller: SignedIn<Text>, id: Str, now: Moment) -> ToolView {
  claim if succeeds { result.shows(state, id, time.date(now)) }
  claim if succeeds { caller.role >= 1 or result.customer == caller.id }

  // Once a tool has left out of tolerance, it isn't to be used until a calibration says so.
  claim if succeeds and state.is_valid() {
    every date: Date {
      if state.left_unfit_on(id, date) {
        (result.status is :do_not_use and result.due is none)
          or (state.last_saved(id) is some(it)
            and date <= it.visit.date
            and reading.left_in_tolerance(it.visit.readings))
      }
    }
  }

  // It's only ever shown as fit, or as fit until some date, on the word of a sound calibration.
  claim if succeeds and (result.status is :in_service | :overdue or result.due is not none) {
    state.last_saved(id) is some(it) and not state.has_recall_of(it.standard, it.visit.date)
  }

  // One that has just arrived out of tolerance gets not a day more than its certificate says.
  claim if succeeds and result.due is some(due) and state.last_saved(id) is some(it) {
    reading.arrived_in_tolerance(it.visit.readings)
      or time.days_between(it.visit.date, due) == it.assessment.interval.days
  }

  // Nor is it later extended past that, or past the interval with which it went back into use,
  // unless it has since held for long enough to earn more.
  claim if succeeds and result.extension is not none {
    every failed: Int {
      if failed > 0
          and state.is_latest_failure(id, failed)
          and state.spec_failure_cap(id, failed) is some(cap) {
        result.interval_days <= cap
          or any later: Int { later > failed and state.has_held_for(id, later, cap + 1) }
      }
    }
  }

  // A sound failure at the latest calibration is the one that limits an extension.
  prove if state.last_saved(id) is some(it)
      and not reading.arrived_in_tolerance(it.visit.readings)
      and not state.has_recall_of(it.standard, it.visit.date) {
    state.is_latest_failure(id, state.saved_count(id))
      and state.spec_failure_cap(id, state.saved_count(id)) is some(cap)
      and cap <= it.assessment.interval.days
  }

  view(state, state.tool_for(caller, id), now)
}
