// The routes for customers' tools.
import error
import json { Json }
import server/http { Created, Reply, Request, Response, SignedIn, Staff }
import server/verbs { Verbs }
import ./model { IntervalDays, Name }
import ./paging { Listing, Wanted }
import ./state { database, Role, State, Tool, VisibleTool }

pub fn add_routes(edit router: http.Router<Text>) {
  router.write("POST /tools", add)
  router.read("GET /tools", list)
  router.read("GET /tools/:id", show)
}

data ToolView {
  id: Text,
  customer: Text,
  model: Text,
  model_name: Text,
  serial: Text,
  interval_days: Int,
}

ToolView is Json { writes_null = true }

fn view(state: State, visible: VisibleTool) -> ToolView {
  Tool { customer, model, serial, first_interval_days } = visible.tool
  ToolView {
    id: visible.id,
    customer,
    model,
    model_name: state.model_of(visible).name,
    serial,
    interval_days: first_interval_days,
  }
}

data NewTool is Json { customer: Text, model: Text, serial: Name, interval_days: IntervalDays? }

fn add(caller: Staff<Text>, request: Request, new: NewTool) -> Response {
  database.write(request, caller, (state, tx) => {
    if tx.members.get(new.customer)?.role != Role.customer.rank {
      fail error.with_field(error.bad_request("no customer has that id"), "customer")
    }

    id = tx.new_id()
    state.add_tool(id, new.customer, new.model, new.serial, new.interval_days)
    Created(view(state, state.tool_for(http.caller_of_staff(caller), id))).respond()
  })
}

data Filter is http.Query { customer: Text? }

fn list(
  caller: SignedIn<Text>,
  request: Request,
  filter: Filter,
  wanted: Wanted,
) -> Listing<ToolView> {
  database.read(request, state => {
    paging.listing(state.tools_page(caller, filter.customer, wanted, tool => view(state, tool)))
  })
}

fn show(caller: SignedIn<Text>, request: Request, id: Str) -> ToolView {
  database.read(request, state => view(state, state.tool_for(caller, id)))
}
