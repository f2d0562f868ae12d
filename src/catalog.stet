// The routes for what the laboratory works with: its standards.
import json { Json }
import server/http { Created, Reply, Request, Response, Staff }
import server/verbs { Verbs }
import ./paging { Listing, Wanted }
import ./state { database, Name, Standard }

pub fn add_routes(edit router: http.Router<Text>) {
  router.write("POST /standards", add_standard)
  router.read("GET /standards", list_standards)
}

data NewStandard is Json { name: Name }
data StandardView is Json { id: Text, name: Text }

fn add_standard(caller: Staff<Text>, request: Request, new: NewStandard) -> Response {
  database.write(request, caller, (state, tx) => {
    id = tx.new_id()
    state.add_standard(id, Standard { name: new.name })
    Created(StandardView { id, name: new.name }).respond()
  })
}

fn list_standards(caller: Staff<Text>, request: Request, wanted: Wanted) -> Listing<StandardView> {
  database.read(request, state => {
    paging.listing(state.standards_page(caller, wanted, (id, standard) => {
      StandardView { id, name: standard.name }
    }))
  })
}
