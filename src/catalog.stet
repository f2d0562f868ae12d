// The routes for what the laboratory works with: its standards, and the models of tool.
import format
import json { Json }
import server/http { Created, Reply, Request, Response, Staff }
import server/verbs { Verbs }
import ./model { Model, Name }
import ./paging { Listing, Wanted }
import ./state { database, Standard }

pub fn add_routes(edit router: http.Router<Text>) {
  router.write("POST /standards", add_standard)
  router.read("GET /standards", list_standards)

  // allow(mass-assignment): staff give every field of a model.
  router.write("POST /models", add_model)
  router.read("GET /models", list_models)
}

data NewStandard is Json { name: Name }
data StandardView is Json { id: Text, name: Text }

fn add_standard(caller: Staff<Text>, request: Request, new: NewStandard) -> Response {
  database.write(request, caller, (state, tx) => {
    id = tx.new_id()
    state.add_standard(id, Standard { name: new.name })
    Created(StandardView { id, name: new.name }).respond()
  })
}

fn list_standards(caller: Staff<Text>, request: Request, wanted: Wanted) -> Listing<StandardView> {
  database.read(request, state => {
    paging.listing(state.standards_page(caller, wanted, (id, standard) => {
      StandardView { id, name: standard.name }
    }))
  })
}

data ModelView is Json { id: Text, model: format.Flat<Model> }

fn add_model(caller: Staff<Text>, request: Request, model: Model) -> Response {
  database.write(request, caller, (state, tx) => {
    id = tx.new_id()
    state.add_model(id, model)
    Created(ModelView { id, model: format.Flat(model) }).respond()
  })
}

fn list_models(caller: Staff<Text>, request: Request, wanted: Wanted) -> Listing<ModelView> {
  database.read(request, state => {
    paging.listing(state.models_page(caller, wanted, (id, model) => {
      ModelView { id, model: format.Flat(model) }
    }))
  })
}
