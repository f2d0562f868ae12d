// The routes for recalling a faulty standard. Only staff see a recall itself.
import json { Json }
import time { Date }
import server/http { Created, Reply, Request, Response, Staff }
import server/verbs { Verbs }
import ./paging { Listing, Wanted }
import ./state { database, Reason, Recall }

pub fn add_routes(edit router: http.Router<Text>) {
  router.write("POST /recalls", add)
  router.read("GET /recalls", list)
  router.write("POST /recalls/:id/lift", lift)
}

data RecallView {
  id: Text,
  standard: Text,
  from: Date,
  through: Date,
  reason: Text,
  by: Text,
  at: Moment,
  lifted: LiftView?,
}

RecallView is Json { writes_null = true }

data LiftView is Json { reason: Text, by: Text, at: Moment }

fn view(id: Str, recall: Recall) -> RecallView {
  Recall { standard, from, through, reason, by, at, .. } = recall
  lifted = recall.lifted.map(it => LiftView { reason: it.reason, by: it.by, at: it.at })
  RecallView { id, standard, from, through, reason, by, at, lifted }
}

data NewRecall is Json { standard: Text, from: Date, through: Date, reason: Reason }

fn add(caller: Staff<Text>, request: Request, later: http.Later<NewRecall>) -> Response {
  state.check_is_manager(caller)
  NewRecall { standard, from, through, reason } = later.read()
  database.write(request, caller, (state, tx) => {
    id = tx.new_id()
    Created(view(id, state.add_recall(tx, id, standard, from, through, reason))).respond()
  })
}

fn list(caller: Staff<Text>, request: Request, wanted: Wanted) -> Listing<RecallView> {
  database.read(request, state => paging.listing(state.recalls_page(caller, wanted, view)))
}

data NewLift is Json { reason: Reason }

fn lift(caller: Staff<Text>, request: Request, id: Str, later: http.Later<NewLift>) -> Response {
  state.check_is_manager(caller)
  new = later.read()
  database.write(request, caller, (state, tx) => {
    http.json_of(200, view(id, state.lift_recall(tx, id, new.reason)))
  })
}
