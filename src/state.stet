// The stored data, and the rules that every change has to follow. The tables are private, so the
// routes can read them only through access.stet.
part access

import error
import server/http { SignedIn, Staff }
import server/saved_state { Tx }
import server/store
import ./model { IntervalDays, Model, Name }
import ./paging { Wanted }

// A reference that the laboratory measures tools against.
pub data Standard { name: Name }

pub data StandardIndexes { name: store.Index<Text> }

pub StandardIndexes is store.Indexes<Text, Standard> {
  fn add_keys(edit self, _id: Text, standard: Standard) { @name.add_unique(standard.name) }
}

pub data ModelIndexes { name: store.Index<Text> }

pub ModelIndexes is store.Indexes<Text, Model> {
  fn add_keys(edit self, _id: Text, model: Model) { @name.add_unique(model.name) }
}

// `customer` is the id of its owner's account.
pub data Tool { customer: Text, model: Text, serial: Name, first_interval_days: IntervalDays }

pub data ToolIndexes { customer: store.Index<Text>, serial: store.Index<(Text, Text, Text)> }

pub ToolIndexes is store.Indexes<Text, Tool> {
  fn add_keys(edit self, _id: Text, tool: Tool) {
    @customer.add(tool.customer)
    @serial.add_unique((tool.customer, tool.model, tool.serial))
  }
}

pub type State {
  standards: store.Table<Text, Standard, store.InMemory, StandardIndexes> = store.Table(),
  models: store.Table<Text, Model, store.InMemory, ModelIndexes> = store.Table(),
  tools: store.Table<Text, Tool, store.InMemory, ToolIndexes> = store.Table(),
}

pub State is store.Tables

pub const database = saved_state.Database<State>.new()

pub State is saved_state.Stored {
  keeps_members = true

  // This runs after every change. If a rule is broken, nothing is saved.
  fn rules(before: State, after: State, edit tx: Tx) {
    State { standards, models, tools } = after

    is_untouched = standards.all_changes(before.standards, (_, _, _) => false)
      and models.all_changes(before.models, (_, _, _) => false)
      and tools.all_changes(before.tools, (_, _, _) => false)
    tx.guard_rule("only staff record anything", is_staff(tx.role) or is_untouched)

    is_fixed = standards.all_old_rows(before.standards, _ => false)
      and models.all_old_rows(before.models, _ => false)
      and tools.all_old_rows(before.tools, _ => false)
    kept_is_fixed = tx.keeps_rule("what is registered never changes", is_fixed)
    proved require kept_is_fixed
  }
}

pub fn State.add_standard(edit self, id: Str, take standard: Standard) {
  if @standards.has_conflict(id, standard) {
    fail error.conflict("another standard has that name", code: "taken")
  }

  @standards.insert(id, standard)
}

pub fn State.add_model(edit self, id: Str, take model: Model) {
  if @models.has_conflict(id, model) {
    fail error.conflict("another model has that name", code: "taken")
  }

  @models.insert(id, model)
}

pub fn State.add_tool(
  edit self,
  id: Str,
  customer: Str,
  model_id: Str,
  serial: Name,
  interval_days: IntervalDays?,
) {
  its_model = @models.get(model_id)
    else fail error.with_field(error.bad_request("no model has that id"), "model")
  first_interval_days = interval_days else its_model.interval_days
  if first_interval_days > its_model.max_interval_days {
    fail error.with_field(error.bad_request("it's over the model's longest"), "interval_days")
  }

  tool = Tool { customer, model: model_id, serial, first_interval_days }
  if @tools.has_conflict(id, tool) {
    fail error.conflict("that tool is already registered", code: "taken")
  }

  @tools.insert(id, tool)
}
