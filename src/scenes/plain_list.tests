// The proofs end at the value that a handler returns, and don't say that a list is complete. This
// follows one tool through the real routes, and checks it against a plain list of its visits.
import json
import server/scenarios { Reply, kill, start }
import ../failure
import ../main { with_server }
import ../samples
import ../state
import ./laboratory { Lab, all_pages, column, conflict_of, extend, id_of, lift, log_in, open_lab }

with scenarios

// These are on either side of the limit of 95.
pub table Level | units: Int {
  too_low       | -96
  small         | 20
  at_limit      | 95
  too_high      | 96
}

// How many days after the tool's latest calibration a visit is.
type Gap = Int where -1 <= it <= 3

type Action =
  | post(Gap, Level, Level)
  | post_repaired(Gap, Level, Level)
  | withdraw
  | withdraw_no_visit
  | recall(Gap, Gap)
  | lift_oldest
  | extend(state.ExtraDays)
  | crash

type Actions = List<Action> where it.size <= 12

data PlainVisit {
  on_day: Int,
  has_failed: Bool,
  as_left: Int,
  drift: Int?,
  interval_days: Int,
  reply: Reply,
  earlier: List<(Int, Int)>,  // The day of each calibration that it followed, and how that left.
  extra_days: Int = 0,
}

data PlainRecall { from_day: Int, through_day: Int, reply: Reply }

data PlainTool {
  visits: List<PlainVisit> = [],
  withdrawn_visits: List<PlainVisit> = [],  // These really happened.
  withdrawals: List<PlainVisit> = [],
  recalls: List<PlainRecall> = [],  // These aren't lifted.
}

fn PlainTool.is_recalled(self, on_day: Int) -> Bool {
  @recalls.any(it => it.from_day <= on_day <= it.through_day)
}

fn PlainTool.last_sound(self) -> PlainVisit? {
  @visits.last_where(it => not @is_recalled(it.on_day))
}

// The recall reaches this far before and after the tool's latest calibration.
fn PlainTool.recall(edit self, lab: Lab, before: Gap, after: Gap) {
  last_day = @visits.last()?.on_day else 0
  (from_day, through_day) = (last_day - before, last_day + after)
  body = lab.recall_body("{samples.day(from_day)}", "{samples.day(through_day)}")
  reply = log_in("boss").post("/recalls", body)
  expect reply.status() == if from_day <= through_day { 201 } else { 400 }
  if from_day <= through_day { @recalls.push(PlainRecall { from_day, through_day, reply }) }
}

fn PlainVisit.wrong_since(self, possibly: Int?, likely: Int?, basis: failure.Basis) -> Text {
  json.encode(failure.WrongPeriod {
    possibly_from: possibly.map(it => samples.day(it)),
    likely_from: likely.map(it => samples.day(it)),
    through: samples.day(@on_day),
    basis,
  })
}

// This goes by what's recalled now.
fn PlainTool.wrong_period(self, visit: PlainVisit) -> Text {
  if not visit.has_failed { return "null" }
  (last_day, left) =
    visit.earlier.last() else return visit.wrong_since(none, none, :no_earlier_calibration)
  if @is_recalled(last_day) or @is_recalled(visit.on_day) {
    sound_day = visit.earlier.last_where(it => not @is_recalled(it.0))?.0
    return visit.wrong_since(sound_day, sound_day, :recalled)
  }

  if left.abs() > 95 {
    return visit.wrong_since(last_day, last_day, :left_out_of_tolerance)
  }

  drift = visit.drift else return visit.wrong_since(last_day, last_day, :adjusted_between)
  good_days = (95 * drift.sign() - left) * (visit.on_day - last_day) / drift
  visit.wrong_since(last_day, last_day + good_days, :steady_drift)
}

// It's as it was issued, but for `recalled` and `revised_wrong_period`.
fn PlainTool.certificate(self, visit: PlainVisit) -> Text {
  now = @wrong_period(visit)
  revised: Text = if now == visit.reply.json_at("wrong_period") { "null" } else { now }
  visit.reply.body
    .replace(
      `"recalled":` + visit.reply.json_at("recalled"),
      `"recalled":` + "{@is_recalled(visit.on_day)}",
    )
    .replace(`"revised_wrong_period":null`, `"revised_wrong_period":` + revised)
}

fn PlainTool.post(
  edit self,
  lab: Lab,
  tool: Str,
  gap: Gap,
  found: Int,
  left: Int,
  is_repaired: Bool,
) {
  last = @visits.last()
  on_day = (last?.on_day else 0) + gap
  date = "{samples.day(on_day)}"
  reply = lab.calibrate(tool, date, found, left, adjusted_between: is_repaired)

  is_in_order = last is none or gap > 0
  expect reply.status() == if is_in_order { 201 } else { 409 }
  if not is_in_order { return }

  drift: Int? = if last is some(it)
      and not is_repaired
      and it.as_left.abs() <= 95
      and not @withdrawn_visits.any(other => it.on_day < other.on_day < on_day) {
    found - it.as_left
  } else {
    none
  }

  has_failed = found.abs() > 95
  interval_days = reply.int_at("recommendation.interval_days")
  expect reply.json_at("readings.0.drift") == json.encode(drift)
  expect reply.json_at("arrived_in_tolerance") == "{not has_failed}"
  expect reply.json_at("left_in_tolerance") == "{left.abs() <= 95}"
  expect (reply.json_at("wrong_period") != "null") == has_failed
  expect reply.json_at("revised_wrong_period") == "null"
  expect not has_failed or interval_days <= (@last_sound()?.interval_days else 365)
  expect reply.json_at("recalled") == "{@is_recalled(on_day)}"
  if has_failed and last is some(it) {
    is_tainted = @is_recalled(it.on_day) or @is_recalled(on_day)
    expect (reply.text_at("wrong_period.basis") == "recalled") == is_tainted
    expect reply.json_at("wrong_period.possibly_from")
      == json.encode(@last_sound().map(sound => samples.day(sound.on_day)))
  }

  earlier = @visits.map(it => (it.on_day, it.as_left))
  @visits.push(PlainVisit {
    on_day,
    has_failed,
    as_left: left,
    drift,
    interval_days,
    reply,
    earlier,
  })
}

// Goes through the history from its start, keeping the longest interval that an extension may give.
fn PlainTool.may_have(self, days: Int) -> Bool {
  var at_failure: Int? = none, most = 0, needs_repair = false
  for at, it in @visits {
    if @is_recalled(it.on_day) { continue }
    if it.has_failed {
      at_failure = it.interval_days
      most = it.interval_days
      needs_repair = it.as_left.abs() > 95
    } else if needs_repair and it.as_left.abs() <= 95 {
      most = min(most, it.interval_days)
      at_failure = most
      needs_repair = false
    } else if at_failure is some(given)
        and it.drift is not none
        and not @is_recalled(@visits[at - 1].on_day) {
      earned = (it.on_day - @visits[at - 1].on_day) * 3 / 2
      most = max(most, earned)
      if given < it.interval_days <= earned { at_failure = none }
    }
  }

  at_failure is none or days <= most
}

fn PlainTool.extend(edit self, lab: Lab, tool: Str, days: Int) {
  has_due_date = lab.owner.get(tool).json_at("due") != "null"
  reply = extend(log_in("boss"), tool, days)
  if not has_due_date {
    expect conflict_of(reply) == "not_extendable"
    return
  }

  at = @visits.size - 1
  if @visits[at].extra_days > 0 {
    expect conflict_of(reply) == "already_extended"
  } else if @may_have(@visits[at].interval_days + days) {
    expect reply.status() == 200 and reply.body == lab.owner.get(tool).body
    @visits[at].extra_days = days
  } else {
    expect conflict_of(reply) == "not_extendable"
  }
}

// Reads them two at a time.
fn Lab.all_certificates(self, tool: Str) -> List<Text> {
  all_pages(@owner, "{tool}/calibrations?limit=2")
    .flat_map(page => List.filled_by(page.int_at("items.size"), i => page.json_at("items.{i}")))
}

fn check_against_plain_list(actions: [Action]) {
  lab = open_lab()
  tool = lab.add_tool("1")
  var plain = PlainTool {}
  for action in actions {
    match action {
      :post(gap, found, left) => plain.post(lab, tool, gap, found.units, left.units, false)
      :post_repaired(gap, found, left) => plain.post(lab, tool, gap, found.units, left.units, true)
      :withdraw | :withdraw_no_visit => if plain.visits.pop() is some(last) {
        reply = lab.withdraw(tool, id_of(last.reply), action is :withdraw_no_visit)
        expect reply.status() == 201 and reply.json_at("calibration") == plain.certificate(last)
        plain.withdrawals.push(last)
        if action is :withdraw { plain.withdrawn_visits.push(last) }
      }
      :recall(before, after) => plain.recall(lab, before, after)
      :lift_oldest => if not plain.recalls.is_empty() {
        expect lift(log_in("boss"), plain.recalls.remove(0).reply).status() == 200
      }
      :extend(days) => plain.extend(lab, tool, days)
      :crash => {
        kill()
        start([])
      }
    }

    (last, shown) = (plain.visits.last(), lab.owner.get(tool))
    is_unfit = (last is some(it) and it.as_left.abs() > 95) or plain.withdrawn_visits.any(gone => {
      gone.as_left.abs() > 95 and plain.visits.all(kept => kept.on_day < gone.on_day)
    })

    is_recalled = (last is some(it) and plain.is_recalled(it.on_day))
      or plain.withdrawn_visits.any(gone => {
        plain.is_recalled(gone.on_day) and plain.visits.all(kept => kept.on_day < gone.on_day)
      })

    var extra_days = 0
    if last is some(it) and not is_unfit and not is_recalled {
      if plain.may_have(it.interval_days + it.extra_days) { extra_days = it.extra_days }
      expect shown.text_at("due") == "{samples.day(it.on_day + it.interval_days + extra_days)}"
    }

    expect shown.int_at("interval_days")
      == (plain.last_sound()?.interval_days else 365) + extra_days
    expect (shown.json_at("extension") == "null") == (extra_days == 0)

    status = shown.text_at("status")
    expect (status == "do_not_use") == is_unfit
    expect (status == "recalled") == (is_recalled and not is_unfit)
    expect (shown.json_at("due") == "null") == (is_unfit or is_recalled or last is none)
    expect lab.owner.get("/tools?status={status}").json_at("items") == "[{shown.body}]"
    expect lab.all_certificates(tool) == plain.visits.reversed().map(it => plain.certificate(it))
    expect lab.history(tool, "recalled") == plain.visits.map(it => "{plain.is_recalled(it.on_day)}")
    expect lab.history(tool, "drift") == plain.visits.map(it => json.encode(it.drift))
    expect column(lab.tess.get("{tool}/withdrawals"), "calibration")
      == plain.withdrawals.sorted_by(it => it.on_day).map(it => plain.certificate(it))
  }
}

test "a tool's history agrees with a plain list" (actions: Actions) {
  with_server(() => check_against_plain_list(actions))
}

test "a history with withdrawals inside a span, at its ends and after it agrees with a plain list" {
  step = Action.post(2, :too_high, :small)
  with_server(() => check_against_plain_list([
    step,
    step,
    step,
    :withdraw,
    :withdraw,
    step,
    :post(3, :at_limit, :too_low),
    :crash,
    :withdraw,
    :post(1, :small, :at_limit),
    :post(1, :too_low, :small),
    step,
    step,
  ]))
}

test "a history whose recalls overlap, outlast a withdrawal and are lifted agrees with a plain list" {
  step = Action.post(2, :too_high, :small)
  with_server(() => check_against_plain_list([
    step,
    step,
    :recall(0, 2),
    step,
    :recall(2, -1),
    :withdraw,
    :crash,
    :post(3, :too_low, :too_low),
    :withdraw_no_visit,
    :lift_oldest,
    step,
    :lift_oldest,
    step,
  ]))
}

test "a history with extensions around a failure, recalled and lifted, agrees with a plain list" {
  passing = Action.post(3, :small, :small)
  with_server(() => check_against_plain_list([
    :extend(1),
    passing,
    :extend(60),
    :extend(1),
    :post(1, :too_high, :small),
    :extend(1),
    :recall(0, 0),
    :post(1, :small, :small),
    :extend(30),
    :lift_oldest,
    passing,
    :extend(60),
    :extend(1),
    :crash,
    :withdraw,
    :withdraw,
    :withdraw_no_visit,
  ]))
}

test "a history whose withdrawn failures followed what's later recalled agrees with a plain list" {
  step = Action.post(3, :too_high, :small)
  with_server(() => check_against_plain_list([
    step,
    step,
    step,
    step,
    :withdraw,
    :withdraw_no_visit,
    :withdraw,
    :post(2, :small, :small),
    step,
    :withdraw,
    step,
    :recall(-1, 1),
    :recall(2, -1),
    :withdraw,
    :recall(2, 0),
    :lift_oldest,
  ]))
}
