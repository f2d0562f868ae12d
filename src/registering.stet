// Adding standards, models and tools. None of them can be changed afterwards.
part of state

pub fn State.add_standard(edit self, id: Str, take standard: Standard) {
  if @standards.has_conflict(id, standard) {
    fail error.conflict("another standard has that name", code: "taken")
  }

  @standards.insert(id, standard)
}

pub fn State.add_model(edit self, id: Str, take model: Model) {
  if @models.has_conflict(id, model) {
    fail error.conflict("another model has that name", code: "taken")
  }

  @models.insert(id, model)
}

pub fn State.add_tool(
  edit self,
  id: Str,
  customer: Str,
  model_id: Str,
  serial: Name,
  interval_days: IntervalDays?,
) {
  its_model = @models.get(model_id)
    else fail error.with_field(error.bad_request("no model has that id"), "model")
  first_interval_days = interval_days else its_model.interval_days
  if first_interval_days > its_model.max_interval_days {
    fail error.with_field(error.bad_request("it's over the model's longest"), "interval_days")
  }

  tool = Tool { customer, model: model_id, serial, first_interval_days }
  if @tools.count_by(it => it.identity, tool.identity()) > 0 {
    fail error.conflict("that tool is already registered", code: "taken")
  }

  @tools.insert(id, tool)
}
