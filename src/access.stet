// Who may see what.
part of state

// `rank` is the role as server/members stores it. A higher one includes those below it.
pub table Role | rank: Int {
  customer     | 0
  technician   | 1
  manager      | 2
}

fn is_staff(rank: Int) -> Bool { rank >= Role.technician.rank }

pub fn Role.of_rank(rank: Int) -> Role {
  Role.all.first_where(role => role.rank == rank) else panic("accounts only get these ranks")
}

pub fn check_is_manager(caller: Staff<Text>) { check_is_manager_rank(caller.role) }

fn check_is_manager_rank(rank: Int) {
  if rank < Role.manager.rank { fail error.forbidden("only a manager may do that") }
}

// ## What a tool's owner sees, and staff too

// A tool that the caller may see. Anything about a tool is read with one of these.
pub check VisibleTool { pub readonly id: Text, pub readonly tool: Tool }

fn visible_to(caller: SignedIn<Text>, id: Str, tool: Tool) -> VisibleTool? {
  claim (result is not none) == (caller.role >= 1 or tool.customer == caller.id)

  if is_staff(caller.role) or tool.customer == caller.id { VisibleTool { id, tool } } else { none }
}

// Another customer's tool gets 404, as if it didn't exist.
pub fn State.tool_for(self, caller: SignedIn<Text>, id: Str) -> VisibleTool {
  claim succeeds == (@tools.row(id) is some(it) and (caller.role >= 1 or it.customer == caller.id))
  claim if succeeds { result.id == id and @tools.row(id) == result.tool }

  error.found(visible_to(caller, id, error.found(@tools.get(id))))
}

// Staff may ask for one customer's tools, or for everyone's. A customer gets their own.
pub fn State.tool_ids_page(
  self,
  caller: SignedIn<Text>,
  customer: Text?,
  wanted: Wanted,
  matches: fn(VisibleTool) -> Bool,
) -> store.Page<Text> {
  owner: Text? = if is_staff(caller.role) { customer } else { caller.id }
  Wanted { cursor, limit } = wanted
  match owner {
    none => @tools.all().page(cursor, limit, (id, tool) => id_if_listed(caller, id, tool, matches))
    some(owner_id) => @tools
      .all_with_key(it => it.customer, owner_id)
      .page(cursor, limit, (id, tool) => id_if_listed(caller, id, tool, matches))
  }
}

fn id_if_listed(
  caller: SignedIn<Text>,
  id: Str,
  tool: Tool,
  matches: fn(VisibleTool) -> Bool,
) -> Text? {
  visible = try visible_to(caller, id, tool)
  if matches(visible) { visible.id } else { none }
}

pub fn State.model_of(self, visible: VisibleTool) -> Model {
  claim @models.row(visible.tool.model) == result

  @models.get(visible.tool.model) else panic("a tool's model is never removed")
}

// Where a tool stands now. A tool that's never been calibrated has no `latest`.
pub data Standing {
  interval_days: IntervalDays,  // This is without any extension.
  latest: Calibration?,
  // It has since left out of tolerance, at a visit that was withdrawn.
  is_barred: Bool,
  // Its latest calibration is recalled, or a withdrawn visit since then is.
  is_recalled: Bool,
  // The one that's in force.
  extension: Extension? = none,
}

pub fn Standing.extra_days(self) -> Int { @extension?.days else 0 }

pub fn Standing.due(self) -> Date? {
  if @is_barred or @is_recalled { return none }
  issued = try @latest?.due()
  issued.plus_days(@extra_days()) else panic("a visit isn't in the future")
}

pub fn State.standing_of(self, visible: VisibleTool) -> Standing {
  claim identical(result.latest, @last_saved(visible.id))
  claim @has_interval(visible.id, result.interval_days)
  claim match result.latest {
    some(it) => @is_recalled(it) or result.interval_days == it.assessment.interval.days
    none => @registered(visible.id)?.first_interval_days == result.interval_days
  }

  claim result.is_barred == @has_unfit_withdrawal(visible.id)
  claim result.is_recalled == @is_tool_recalled(visible.id)
  claim result.extension == @extension_of(visible.id)

  var standing = @standing_unextended(visible.id)
  if standing.due() is not none and standing.latest is some(it) {
    standing.extension = @extension_in_force(visible.id, it)
  }

  standing
}

fn State.standing_unextended(self, tool_id: Str) -> Standing {
  claim result.is_barred == @has_unfit_withdrawal(tool_id)
  claim result.is_recalled == @is_tool_recalled(tool_id)

  latest = @latest(tool_id)
  since = @withdrawals_after(tool_id, latest?.visit.date)
  Standing {
    interval_days: @current_interval(tool_id) else panic("a tool is never removed"),
    is_barred: @any_left_unfit(since),
    is_recalled: (latest is some(it) and @is_recalled(it)) or @any_recalled_visit(since),
    latest,
  }
}

fn State.any_left_unfit(self, keys: [WithdrawalKey]) -> Bool {
  claim result == any key: WithdrawalKey {
    keys.has(key) and @withdrawals.row(key) is some(it) and it.left_unfit()
  }

  keys.any(key => @withdrawals.read(key, it => it.left_unfit()) == true)
}

fn State.any_recalled_visit(self, keys: [WithdrawalKey]) -> Bool {
  claim result == any key: WithdrawalKey {
    keys.has(key)
      and @withdrawals.row(key) is some(it)
      and not it.no_visit
      and @has_recall_of(it.calibration.standard, it.calibration.visit.date)
  }

  keys.any(key => @withdrawals.read(key, it => @is_recalled_visit(it)) == true)
}

// The earliest first.
pub fn State.calibrations_of(self, visible: VisibleTool) -> List<Calibration> {
  claim result.size == @saved_count(visible.id)
  claim every at, calibration in result { @saved(visible.id, at + 1) == calibration }

  List.filled_by(@calibrations.count_under(visible.id), at => {
    @calibrations.get((visible.id, at + 1)) else panic("they're numbered without gaps")
  })
}

// Whether each of those is recalled.
pub fn State.which_are_recalled(self, visible: VisibleTool) -> List<Bool> {
  claim result.size == @saved_count(visible.id)
  claim every at, it in result { it == @has_recall_at(visible.id, at + 1) }

  List.filled_by(@calibrations.count_under(visible.id), at => @is_recalled_at(visible.id, at + 1))
}

// The latest first, each with its number.
pub fn State.calibrations_page(
  self,
  visible: VisibleTool,
  wanted: Wanted,
) -> store.Page<(Int, Calibration)> {
  claim every item in result.items { identical(@saved(visible.id, item.0), some(item.1)) }

  rows = @calibrations.all().under(visible.id).reversed()

  // Each becomes a certificate, which can be several times as large.
  rows.page(wanted.cursor, wanted.limit, (key, it) => (key.1, it), max_bytes: 256 << 10)
}

// ## What staff see

pub fn State.standards_page<T: Owned>(
  self,
  _: Staff<Text>,
  wanted: Wanted,
  view: fn(Str, Standard) -> T,
) -> store.Page<T> {
  @standards.all().page(wanted.cursor, wanted.limit, (id, standard) => view(id, standard))
}

pub fn State.models_page<T: Owned>(
  self,
  _: Staff<Text>,
  wanted: Wanted,
  view: fn(Str, Model) -> T,
) -> store.Page<T> {
  @models.all().page(wanted.cursor, wanted.limit, (id, model) => view(id, model))
}

pub fn State.withdrawals_page<T: Owned>(
  self,
  _: Staff<Text>,
  visible: VisibleTool,
  wanted: Wanted,
  view: fn(Withdrawal) -> T,
) -> store.Page<T> {
  @withdrawals.all().under(visible.id).page(wanted.cursor, wanted.limit, (_, it) => view(it))
}

// The newest first.
pub fn State.recalls_page<T: Owned>(
  self,
  _: Staff<Text>,
  wanted: Wanted,
  view: fn(Str, Recall) -> T,
) -> store.Page<T> {
  @recalls.all().reversed().page(wanted.cursor, wanted.limit, (id, recall) => view(id, recall))
}

pub fn State.all_standards(self, _: Staff<Text>) -> List<(Text, Standard)> {
  @standards.all().to_list()
}

// The calibrations against a standard, in order of date. `view` is also given the tool's id.
pub fn State.uses_page<T: Owned>(
  self,
  _: Staff<Text>,
  standard: Str,
  from: Date,
  through: Date,
  wanted: Wanted,
  view: fn(Str, Calibration) -> T,
) -> store.Page<T> {
  if not @standards.has(standard) { fail error.not_found() }
  rows = @calibrations.all_by(it => it.standard).from((standard, from)).through((standard, through))
  rows.page(wanted.cursor, wanted.limit, ((tool, _), calibration) => view(tool, calibration))
}

pub fn State.spoiled_spans(self, _: Staff<Text>) -> Spoiled { @find_spoiled() }

// A standard's calibrations that can be compared with a forecast, and whose spans aren't tainted.
pub fn State.comparisons(
  self,
  _: Staff<Text>,
  standard: Str,
  from: Date,
  through: Date,
  spoiled: Spoiled,
) -> List<Comparison> {
  @compare(standard, from, through, spoiled)
}
