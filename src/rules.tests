// These tests break each rule in `State.rules` on purpose. The routes never do, so nothing else
// would notice if a rule were weakened or removed.
import ./samples { day, visit }

fn rule_broken_by(role: Role, before: State, after: State) -> Text? {
  var tx = new_tx(role: role)
  saved_state.run_rules(before, after, edit tx)
  tx.broken_rule.map(rule => "{rule}")
}

// Returns the name of the rule that this edit of the sample breaks, if any.
fn broken_rule(role: Role, make_edit: fn(edit State)) -> Text? {
  before = sample_state()
  var after = copy before
  make_edit(edit after)
  rule_broken_by(role, before, after)
}

fn withdraw_latest(edit state: State, no_visit: Bool = false) {
  id = state.latest("tool")?.id else panic("the sample has a calibration")
  _ = state.withdraw(new_tx(), "tool", id, "a mistake", no_visit)
}

// ## Edits that no route would make

// Saves a tool without asking whether its serial number is taken.
fn put_tool(edit state: State, id: Str, serial: Name) {
  state.tools.put(id, Tool { customer: "acme", model: "gauge", serial, first_interval_days: 100 })
}

// Saves a copy of the first calibration at this place and day.
fn put_copy(edit state: State, number: Int, on_day: Int) {
  var again = state.calibrations.get(("tool", 1)) else panic("the sample has a calibration")
  again.visit = Visit { ..visit(on_day, 0, 0), adjusted_between: true }
  state.calibrations.put(("tool", number), again)
}

// Adds a second calibration as the routes would, and then tampers with it.
fn add_tampered(edit state: State, as_found: reading.Deviation, tamper: fn(edit Calibration)) {
  var tx = new_tx()
  var added = state.add_calibration(edit tx, "tool", "blocks", visit(100, as_found, 0))
  tamper(edit added)
  state.calibrations.put(("tool", 2), added)
}

// Saves an extension of the latest calibration without asking whether it may have one.
fn put_extension(edit state: State, days: ExtraDays, by: Str = "tess") {
  id = state.latest("tool")?.id else panic("the sample has a calibration")
  state.extensions.put(("tool", id), Extension { days, reason: "a job", by, at: Moment.epoch() })
}

// ## Who may write

test "only staff record anything" {
  ring = Standard { name: "Ring" }
  expect broken_rule(:technician, state => state.standards.put("ring", ring)) is none
  expect broken_rule(:customer, state => state.standards.put("ring", ring))
    == "only staff record anything"

  other_table = each(0..4)
  expect broken_rule(:customer, state => match other_table {
    0 => state.add_model("twin", Model { ..gauge, name: "Twin" })
    1 => state.add_tool("another", "acme", "gauge", "2", none)
    2 => put_copy(edit state, 2, 1)
    else => {
      calibration = state.latest("tool") else panic("the sample has a calibration")
      withdrawal = Withdrawal { calibration, reason: "no reason", by: "tess", at: Moment.epoch() }
      state.withdrawals.put(("tool", day(0), "id"), withdrawal)
    }
  }) == "only staff record anything"
}

test "only a manager makes a recall, and under their own name" {
  expect broken_rule(:manager, state => recall_blocks(edit state, 0, 9)) is none
  expect broken_rule(each(Role.customer, Role.technician), state => recall_blocks(edit state, 0, 9))
    == "only a manager makes or lifts a recall"
  expect broken_rule(:manager, state => recall_blocks(edit state, 0, 9, by: "boss"))
    == "a record names whoever made it"
}

test "only a manager lifts a recall, and under their own name" {
  (role, by, rule) = each<(Role, Text, Text?)>(
    (Role.manager, "tess", none),
    (Role.manager, "boss", "a record names whoever made it"),
    (Role.technician, "tess", "only a manager makes or lifts a recall"),
  )

  var before = sample_state()
  recall_blocks(edit before, 0, 9)
  var after = copy before
  lift(edit after, by)
  expect rule_broken_by(role, before, after) == rule
}

test "only a manager grants an extension, and under their own name" {
  expect broken_rule(:manager, state => put_extension(edit state, 30)) is none
  expect broken_rule(each(Role.customer, Role.technician), state => put_extension(edit state, 30))
    == "only a manager grants an extension"
  expect broken_rule(:manager, state => put_extension(edit state, 30, by: "boss"))
    == "a record names whoever made it"
}

test "a record names whoever made it" {
  rule = "a record names whoever made it"
  expect broken_rule(:technician, state => {
    add_tampered(edit state, 30, it => { it.technician = "boss" })
  }) == rule

  expect broken_rule(:technician, state => {
    id = state.latest("tool")?.id else panic("the sample has a calibration")
    _ = state.withdraw(new_tx("boss"), "tool", id, "a mistake", false)
  }) == rule
}

// ## Nothing is rewritten

test "what is registered never changes" {
  rule = "what is registered never changes"
  expect broken_rule(:manager, state => state.standards.remove("blocks")) == rule
  changed = Model { ..gauge, unit: "mm" }
  expect broken_rule(:manager, state => state.models.put("gauge", changed)) == rule
  expect broken_rule(:manager, state => {
    _ = state.tools.update("tool", tool => { tool.customer = "rival" })
  }) == rule
}

test "a calibration is never lost or rewritten" {
  rule = "a calibration is never lost or rewritten"
  expect broken_rule(:technician, state => withdraw_latest(edit state)) is none
  expect broken_rule(:technician, state => {
    withdraw_latest(edit state)
    for key in state.withdrawals.all().keys() {
      _ = state.withdrawals.update(key, it => { it.calibration.visit = visit(0, 0, 0) })
    }
  }) == rule

  expect broken_rule(:manager, state => state.calibrations.remove(("tool", 1))) == rule
  expect broken_rule(:manager, state => {
    _ = state.calibrations.update(("tool", 1), it => { it.visit = visit(0, 0, 0) })
  }) == rule
}

test "a withdrawal is never lost or rewritten" {
  var before = sample_state()
  withdraw_latest(edit before)
  var after = copy before
  key = before.withdrawals.all().keys()[0]
  if each(true, false) {
    after.withdrawals.remove(key)
  } else {
    _ = after.withdrawals.update(key, it => { it.reason = "another reason" })
  }

  expect rule_broken_by(:manager, before, after) == "a calibration is never lost or rewritten"
}

test "a recall is never lost or rewritten" {
  var before = sample_state()
  recall_blocks(edit before, 0, 9)
  var after = copy before
  if each(true, false) { lift(edit after) }
  if each(true, false) {
    after.recalls.remove("recall")
  } else {
    _ = after.recalls.update("recall", it => { it.through = day(8) })
  }

  expect rule_broken_by(:manager, before, after) == "a recall is never lost or rewritten"
}

test "a recall's lift is never lost or rewritten" {
  var before = sample_state()
  recall_blocks(edit before, 0, 9)
  lift(edit before)
  var after = copy before
  _ = after.recalls.update("recall", it => { it.lifted = none })
  if each(true, false) { _ = after.lift_recall(new_tx(), "recall", "another reason") }

  expect rule_broken_by(:manager, before, after) == "a recall is never lost or rewritten"
}

test "an extension is never lost or rewritten" {
  var before = sample_state()
  put_extension(edit before, 30)
  var after = copy before
  if each(true, false) {
    after.extensions.remove(before.extensions.all().keys()[0])
  } else {
    put_extension(edit after, 31)
  }

  expect rule_broken_by(:manager, before, after) == "an extension is never lost or rewritten"
}

// ## New rows fit

test "a tool is registered only once" {
  rule = "a tool is registered only once"
  expect broken_rule(:technician, state => put_tool(edit state, "new", "2")) is none
  expect broken_rule(:technician, state => put_tool(edit state, "new", each("1", " 1 "))) == rule
  expect broken_rule(:technician, state => {
    put_tool(edit state, "new", "a")
    put_tool(edit state, "newer", "A")
  }) == rule
}

test "tools that were registered twice before that rule still work" {
  var before = sample_state(), tx = new_tx()
  put_tool(edit before, "twin", "1 ")

  var after = copy before
  for id in ["tool", "twin"] {
    _ = after.add_calibration(edit tx, id, "blocks", visit(9, 0, 0))
  }

  after.add_tool("new", "acme", "gauge", "2", none)
  expect rule_broken_by(:technician, before, after) is none
  expect after.add_tool("third", "acme", "gauge", " 1", none) fails error.Error { status: 409, .. }
}

test "a tool is judged by its own model's tolerances" {
  mistake = each(0..3)
  expect broken_rule(:technician, state => {
    state.add_model("twin", Model { ..gauge, name: "Twin" })
    add_tampered(edit state, 30, it => match mistake {
      0 => it.visit.readings[0].tolerance = 101
      1 => it.visit.readings.clear()
      else => it.model = "twin"
    })
  }) == "a tool is judged by its own model's tolerances"
}

// ## Failures hold intervals back

fn rule_on_interval(as_found: reading.Deviation, days: IntervalDays) -> Text? {
  broken_rule(:technician, state => {
    add_tampered(edit state, as_found, it => { it.assessment.interval.days = days })
  })
}

test "a tool that failed never gets a longer interval" {
  expect rule_on_interval(95, 101) is none and rule_on_interval(96, 100) is none
  expect rule_on_interval(96, 101) == "a tool that failed never gets a longer interval"
}

test "a failure is held to the interval that it arrived with, even if it's recalled" {
  var before = sample_state()
  recall_blocks(edit before, 100, 100)
  var after = copy before
  add_tampered(edit after, 96, it => { it.assessment.interval.days = 101 })
  expect rule_broken_by(:technician, before, after)
    == "a tool that failed never gets a longer interval"
}

test "after a failure, a longer interval has to be earned" {
  var before = sample_state(), tx = new_tx()
  add_tampered(edit before, 96, it => { it.assessment.interval.days = 60 })

  // A pass in between doesn't clear the failure, whether it had a shorter interval or a longer one.
  (in_force, held_for, most) = each((20, 1, 60), (70, 1, 70), (20, 50, 75))
  var passed = before.add_calibration(edit tx, "tool", "blocks", visit(200, 0, 0))
  passed.assessment.interval.days = in_force
  before.calibrations.put(("tool", 3), passed)

  var after = copy before
  var added = after.add_calibration(edit tx, "tool", "blocks", visit(200 + held_for, 0, 0))
  too_many = each(0, 1)
  added.assessment.interval.days = most + too_many
  after.calibrations.put(("tool", 4), added)
  expect rule_broken_by(:technician, before, after)
    == if too_many > 0 { some("after a failure, a longer interval has to be earned") } else { none }
}

test "a tainted span doesn't earn a failed tool a longer interval" {
  var before = sample_state(), tx = new_tx()
  add_tampered(edit before, 96, it => { it.assessment.interval.days = 60 })
  is_tainted = each(false, true)
  if is_tainted { recall_blocks(edit before, 200, 200) }

  var after = copy before
  var added = after.add_calibration(edit tx, "tool", "blocks", visit(200, 0, 0))
  added.assessment.interval.days = 61
  after.calibrations.put(("tool", 3), added)
  expect rule_broken_by(:technician, before, after)
    == if is_tainted { some("after a failure, a longer interval has to be earned") } else { none }
}

test "an extension is of the latest calibration, and after a failure has to be earned" {
  rule = "an extension is of the latest calibration, and after a failure has to be earned"
  var before = sample_state()
  as_found = each<reading.Deviation>(95, 96)
  add_tampered(edit before, as_found, _ => {})
  var after = copy before
  put_extension(edit after, 1)
  expect rule_broken_by(:manager, before, after) == if as_found > 95 { some(rule) } else { none }

  expect broken_rule(:manager, state => {
    put_extension(edit state, 1)
    withdraw_latest(edit state)
  }) == rule
}

// ## Drift is just wear

test "an adjustment is never counted as drift" {
  rule = "an adjustment is never counted as drift"

  // It arrived at 50 and left at 10, so measuring from one arrival to the next gives -20.
  wrong = Span { days: 100, points: [drift.Movement { drift: -20, uncertainty: 10 }] }
  expect broken_rule(:technician, state => {
    add_tampered(edit state, 30, it => { it.assessment.span = wrong })
  }) == rule

  expect broken_rule(:technician, state => {
    add_tampered(edit state, 30, it => { it.visit.adjusted_between = true })
  }) == rule

  too_long = Span { days: 101, points: [drift.Movement { drift: 20, uncertainty: 10 }] }
  expect broken_rule(:technician, state => {
    add_tampered(edit state, 30, it => { it.assessment.span = too_long })
  }) == rule
}

test "an adjustment at a withdrawn visit is never counted as drift" {
  (withdrawn_on, no_visit, is_inside) = each(
    (1, false, true),
    (99, false, true),
    (100, false, false),
    (101, false, false),
    (50, true, false),
  )

  var before = sample_state(), tx = new_tx()
  _ = before.add_calibration(edit tx, "tool", "blocks", visit(withdrawn_on, 20, -60))
  withdraw_latest(edit before, no_visit)

  var after = copy before
  add_tampered(edit after, 30, it => {
    expect it.visit.adjusted_between == is_inside
    it.visit.adjusted_between = false
    it.assessment.span = drift.span_between(visit(0, 50, 10), it.visit)
  })

  expect rule_broken_by(:technician, before, after)
    == if is_inside { some("an adjustment is never counted as drift") } else { none }
}

test "a tool that's barred from use has no known drift" {
  var before = sample_state(), tx = new_tx()
  as_left = each<reading.Deviation>(95, 96, -96)
  left = visit(100, each(0, 96), as_left)
  _ = before.add_calibration(edit tx, "tool", "blocks", left)

  var after = copy before
  var back = after.add_calibration(edit tx, "tool", "blocks", visit(200, 0, 0))
  back.visit.adjusted_between = false
  back.assessment.span = drift.span_between(left, back.visit)
  after.calibrations.put(("tool", 3), back)
  expect rule_broken_by(:technician, before, after)
    == if as_left == 95 { none } else { some("a tool that's barred from use has no known drift") }
}

test "drift that can be known is never left out" {
  expect broken_rule(:technician, state => {
    add_tampered(edit state, 30, it => { it.assessment.span = none })
  }) == "drift that can be known is never left out"
}

// ## Histories stay valid

test "a tool's calibrations have no gaps and are in order of date" {
  rule = "a tool's calibrations have no gaps and are in order of date"
  expect broken_rule(:technician, state => put_copy(edit state, 2, 1)) is none

  (number, on_day) = each((3, 1), (0, -1), (2, 0), (2, -1))
  expect broken_rule(:technician, state => put_copy(edit state, number, on_day)) == rule

  // The first is withdrawn, and the second stays.
  expect broken_rule(:technician, state => {
    put_copy(edit state, 2, 1)
    second = state.latest("tool") else panic("it was just put")
    state.calibrations.remove(("tool", 2))
    withdraw_latest(edit state)
    state.calibrations.put(("tool", 2), second)
  }) == rule
}
