// Who may see what.
part of state

// `rank` is the role as server/members stores it. A higher one includes those below it.
pub table Role | rank: Int {
  customer     | 0
  technician   | 1
  manager      | 2
}

fn is_staff(rank: Int) -> Bool { rank >= Role.technician.rank }

pub fn Role.of_rank(rank: Int) -> Role {
  Role.all.first_where(role => role.rank == rank) else panic("accounts only get these ranks")
}

pub fn check_is_manager(caller: Staff<Text>) { check_is_manager_rank(caller.role) }

fn check_is_manager_rank(rank: Int) {
  if rank < Role.manager.rank { fail error.forbidden("only a manager may do that") }
}

// ## What a tool's owner sees, and staff too

// A tool that the caller may see. Anything about a tool is read with one of these.
pub check VisibleTool { pub readonly id: Text, pub readonly tool: Tool }

fn visible_to(caller: SignedIn<Text>, id: Str, tool: Tool) -> VisibleTool? {
  claim (result is not none) == (caller.role >= 1 or tool.customer == caller.id)

  if is_staff(caller.role) or tool.customer == caller.id { VisibleTool { id, tool } } else { none }
}

// Another customer's tool gets 404, as if it didn't exist.
pub fn State.tool_for(self, caller: SignedIn<Text>, id: Str) -> VisibleTool {
  claim succeeds == (@tools.row(id) is some(it) and (caller.role >= 1 or it.customer == caller.id))
  claim if succeeds { result.id == id and @tools.row(id) == result.tool }

  error.found(visible_to(caller, id, error.found(@tools.get(id))))
}

// Staff may ask for one customer's tools, or for everyone's. A customer gets their own.
pub fn State.tool_ids_page(
  self,
  caller: SignedIn<Text>,
  customer: Text?,
  wanted: Wanted,
  matches: fn(VisibleTool) -> Bool,
) -> store.Page<Text> {
  owner: Text? = if is_staff(caller.role) { customer } else { caller.id }
  Wanted { cursor, limit } = wanted
  match owner {
    none => @tools.all().page(cursor, limit, (id, tool) => id_if_listed(caller, id, tool, matches))
    some(owner_id) => @tools
      .all_with_key(it => it.customer, owner_id)
      .page(cursor, limit, (id, tool) => id_if_listed(caller, id, tool, matches))
  }
}

fn id_if_listed(
  caller: SignedIn<Text>,
  id: Str,
  tool: Tool,
  matches: fn(VisibleTool) -> Bool,
) -> Text? {
  visible = try visible_to(caller, id, tool)
  if matches(visible) { visible.id } else { none }
}

pub fn State.model_of(self, visible: VisibleTool) -> Model {
  claim @models.row(visible.tool.model) == result

  @models.get(visible.tool.model) else panic("a tool's model is never removed")
}

// The earliest first.
pub fn State.calibrations_of(self, visible: VisibleTool) -> List<Calibration> {
  claim result.size == @saved_count(visible.id)
  claim every at, calibration in result { @saved(visible.id, at + 1) == calibration }

  List.filled_by(@calibrations.count_under(visible.id), at => {
    @calibrations.get((visible.id, at + 1)) else panic("they're numbered without gaps")
  })
}

// Whether each of those is recalled.
pub fn State.which_are_recalled(self, visible: VisibleTool) -> List<Bool> {
  claim result.size == @saved_count(visible.id)
  claim every at, it in result { it == @has_recall_at(visible.id, at + 1) }

  List.filled_by(@calibrations.count_under(visible.id), at => @is_recalled_at(visible.id, at + 1))
}

// The latest first, each with its number.
pub fn State.calibrations_page(
  self,
  visible: VisibleTool,
  wanted: Wanted,
) -> store.Page<(Int, Calibration)> {
  claim every item in result.items { identical(@saved(visible.id, item.0), some(item.1)) }

  rows = @calibrations.all().under(visible.id).reversed()

  // Each becomes a certificate, which can be several times as large.
  rows.page(wanted.cursor, wanted.limit, (key, it) => (key.1, it), max_bytes: 256 << 10)
}

// ## What staff see

pub fn State.standards_page<T: Owned>(
  self,
  _: Staff<Text>,
  wanted: Wanted,
  view: fn(Str, Standard) -> T,
) -> store.Page<T> {
  @standards.all().page(wanted.cursor, wanted.limit, (id, standard) => view(id, standard))
}

pub fn State.models_page<T: Owned>(
  self,
  _: Staff<Text>,
  wanted: Wanted,
  view: fn(Str, Model) -> T,
) -> store.Page<T> {
  @models.all().page(wanted.cursor, wanted.limit, (id, model) => view(id, model))
}

pub fn State.withdrawals_page<T: Owned>(
  self,
  _: Staff<Text>,
  visible: VisibleTool,
  wanted: Wanted,
  view: fn(Withdrawal) -> T,
) -> store.Page<T> {
  @withdrawals.all().under(visible.id).page(wanted.cursor, wanted.limit, (_, it) => view(it))
}

// The newest first.
pub fn State.recalls_page<T: Owned>(
  self,
  _: Staff<Text>,
  wanted: Wanted,
  view: fn(Str, Recall) -> T,
) -> store.Page<T> {
  @recalls.all().reversed().page(wanted.cursor, wanted.limit, (id, recall) => view(id, recall))
}

pub fn State.all_standards(self, _: Staff<Text>) -> List<(Text, Standard)> {
  @standards.all().to_list()
}

// The calibrations against a standard, in order of date. `view` is also given the tool's id.
pub fn State.uses_page<T: Owned>(
  self,
  _: Staff<Text>,
  standard: Str,
  from: Date,
  through: Date,
  wanted: Wanted,
  view: fn(Str, Calibration) -> T,
) -> store.Page<T> {
  if not @standards.has(standard) { fail error.not_found() }
  rows = @calibrations.all_by(it => it.standard).from((standard, from)).through((standard, through))
  rows.page(wanted.cursor, wanted.limit, ((tool, _), calibration) => view(tool, calibration))
}

pub fn State.spoiled_spans(self, _: Staff<Text>) -> Spoiled { @find_spoiled() }

// A standard's calibrations that can be compared with a forecast, and whose spans aren't tainted.
pub fn State.comparisons(
  self,
  _: Staff<Text>,
  standard: Str,
  from: Date,
  through: Date,
  spoiled: Spoiled,
) -> List<Comparison> {
  @compare(standard, from, through, spoiled)
}
