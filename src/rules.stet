// The rules that every change to the stored data has to follow. Each is tested on every write, and
// its `proved require` shows that no route can break it. Those lines only work in `rules` itself,
// so that lists them all, and the sections below it say what each means.
part of state

pub State is saved_state.Stored {
  keeps_members = true

  // This runs after every change. If a rule is broken, nothing is saved.
  fn rules(before: State, after: State, edit tx: Tx) {
    // Who may write.
    kept_staff =
      tx.keeps_rule("only staff record anything", only_staff_record(before, after, tx.role))
    proved require kept_staff

    kept_recaller = tx.keeps_rule(
      "only a manager makes or lifts a recall",
      only_managers_recall(before, after, tx.role),
    )
    proved require kept_recaller

    kept_extender = tx.keeps_rule(
      "only a manager grants an extension",
      only_managers_extend(before, after, tx.role),
    )
    proved require kept_extender

    kept_signed =
      tx.keeps_rule("a record names whoever made it", records_are_signed(before, after, tx.user_id))
    proved require kept_signed

    // Nothing is rewritten.
    kept_fixed =
      tx.keeps_rule("what is registered never changes", registrations_stay(before, after))
    proved require kept_fixed

    kept_calibrations =
      tx.keeps_rule("a calibration is never lost or rewritten", calibrations_stay(before, after))
    proved require kept_calibrations

    kept_recalls = tx.keeps_rule("a recall is never lost or rewritten", recalls_stay(before, after))
    proved require kept_recalls

    kept_extensions =
      tx.keeps_rule("an extension is never lost or rewritten", extensions_stay(before, after))
    proved require kept_extensions

    // New rows fit.
    kept_once = tx.keeps_rule("a tool is registered only once", tools_are_new(before, after))
    proved require kept_once

    kept_tolerances = tx.keeps_rule(
      "a tool is judged by its own model's tolerances",
      readings_fit_models(before, after),
    )
    proved require kept_tolerances

    // Failures hold intervals back.
    kept_no_longer = tx.keeps_rule(
      "a tool that failed never gets a longer interval",
      failures_get_no_longer(before, after),
    )
    proved require kept_no_longer

    kept_growth = tx.keeps_rule(
      "after a failure, a longer interval has to be earned",
      growth_is_earned(before, after),
    )
    proved require kept_growth

    kept_earned = tx.keeps_rule(
      "an extension is of the latest calibration, and after a failure has to be earned",
      extensions_are_earned(before, after),
    )
    proved require kept_earned

    // Drift is just wear.
    kept_only_wear =
      tx.keeps_rule("an adjustment is never counted as drift", drift_is_only_wear(before, after))
    proved require kept_only_wear

    kept_in_use = tx.keeps_rule(
      "a tool that's barred from use has no known drift",
      drift_is_from_use(before, after),
    )
    proved require kept_in_use

    kept_all_wear =
      tx.keeps_rule("drift that can be known is never left out", known_drift_is_kept(before, after))
    proved require kept_all_wear

    // Histories stay valid. Their order is proved from `is_valid`, in valid.stet.
    in_order = histories_are_in_order(before, after)
    tx.guard_rule("a tool's calibrations have no gaps and are in order of date", in_order)

    if not tx.skips_proof {
      proved require if before.is_valid() { after.is_valid() }
      proved require if before.is_valid() { in_order }
    }
  }
}

// ## Who may write

fn only_staff_record(before: State, after: State, rank: Int) -> Bool {
  is_untouched = after.standards.all_changes(before.standards, (_, _, _) => false)
    and after.models.all_changes(before.models, (_, _, _) => false)
    and after.tools.all_changes(before.tools, (_, _, _) => false)
    and after.calibrations.all_changes(before.calibrations, (_, _, _) => false)
    and after.withdrawals.all_changes(before.withdrawals, (_, _, _) => false)
  is_staff(rank) or is_untouched
}

fn only_managers_recall(before: State, after: State, rank: Int) -> Bool {
  after.recalls.all_changes(before.recalls, (_, _, _) => rank >= Role.manager.rank)
}

fn only_managers_extend(before: State, after: State, rank: Int) -> Bool {
  after.extensions.all_changes(before.extensions, (_, _, _) => rank >= Role.manager.rank)
}

fn records_are_signed(before: State, after: State, user_id: Str) -> Bool {
  State { calibrations, withdrawals, recalls, extensions, .. } = after
  calibrations.all_new_values(before.calibrations, it => it.technician, id => id == user_id)
    and withdrawals.all_new_values(before.withdrawals, it => it.by, id => id == user_id)
    and extensions.all_new_values(before.extensions, it => it.by, id => id == user_id)
    and recalls.all_new_values(before.recalls, it => it.by, id => id == user_id)
    and recalls.all_new_values(
      before.recalls,
      it => it.lifted,
      lifted => { (lifted else return true).by == user_id },
    )
}

// ## Nothing is rewritten

fn registrations_stay(before: State, after: State) -> Bool {
  after.standards.all_old_rows(before.standards, _ => false)
    and after.models.all_old_rows(before.models, _ => false)
    and after.tools.all_old_rows(before.tools, _ => false)
}

// One may only leave its history by becoming a withdrawal, which then stays.
fn calibrations_stay(before: State, after: State) -> Bool {
  State { calibrations, withdrawals, .. } = after
  withdrawals.all_old_rows(before.withdrawals, _ => false)
    and calibrations.all_changes(before.calibrations, ((tool_id, _), had, has) => {
      was = had else return true
      has is none and withdrawals.get((tool_id, was.visit.date, was.id))?.calibration == was
    })
}

// One may only change by being lifted, once.
fn recalls_stay(before: State, after: State) -> Bool {
  after.recalls.all_changes(before.recalls, (_, had, has) => {
    was = had else return true
    was.lifted is none and has is some(now) and now == Recall { ..was, lifted: now.lifted }
  })
}

fn extensions_stay(before: State, after: State) -> Bool {
  after.extensions.all_old_rows(before.extensions, _ => false)
}

// ## New rows fit

fn tools_are_new(before: State, after: State) -> Bool {
  after.tools.all_changes(before.tools, (_, _, added) => {
    new = added else return true
    after.tools.count_by(it => it.identity, new.identity()) == 1
  })
}

fn readings_fit_models(before: State, after: State) -> Bool {
  after.calibrations.all_changes(before.calibrations, ((tool_id, _), _, added) => {
    new = added else return true
    after.tools.get(tool_id)?.model == new.model
      and after.models.get(new.model) is some(its_model)
      and has_tolerances_of(new.visit, its_model)
  })
}

fn has_tolerances_of(visit: Visit, its_model: Model) -> Bool {
  visit.readings.size == its_model.points.size
    and every at, reading in visit.readings { reading.tolerance == its_model.points[at].tolerance }
}

// ## Failures hold intervals back

fn failures_get_no_longer(before: State, after: State) -> Bool {
  after.calibrations.all_changes(before.calibrations, ((tool_id, _), _, added) => {
    new = added else return true
    arrived_in_tolerance(new.visit.readings)
      or (before.current_interval(tool_id) is some(was)
        and after.current_interval(tool_id) is some(now)
        and now <= was
        and new.assessment.interval.days <= was)
  })
}

fn growth_is_earned(before: State, after: State) -> Bool {
  after.calibrations.all_changes(before.calibrations, ((tool_id, number), _, added) => {
    new = added else return true
    cap = before.latest_failure_cap(tool_id) else return true
    days = new.assessment.interval.days
    days <= cap
      or (before.current_interval(tool_id) is some(was) and days <= was)
      or (new.assessment.span is some(held)
        and 2 * days <= 3 * held.days
        and not after.is_tainted(tool_id, number))
  })
}

fn extensions_are_earned(before: State, after: State) -> Bool {
  after.extensions.all_changes(before.extensions, ((tool_id, id), _, added) => {
    new = added else return true
    after.latest(tool_id) is some(last)
      and last.id == id
      and after.failure_allows(tool_id, last.assessment.interval.days + new.days)
  })
}

// ## Drift is just wear

fn drift_is_only_wear(before: State, after: State) -> Bool {
  after.calibrations.all_changes(before.calibrations, ((tool_id, _), _, added) => {
    new = added else return true
    span = new.assessment.span else return true
    before.latest(tool_id) is some(last)
      and is_only_wear(span, last.visit, new.visit)
      and not before.skips_visit(tool_id, last.visit.date, new.visit.date)
  })
}

// Whether the drift accounts for just what the recorded adjustment doesn't, from one arrival to the
// next. This is kept apart from drift.stet, which it checks.
fn is_only_wear(span: Span, earlier: Visit, later: Visit) -> Bool {
  not later.adjusted_between
    and span.days == time.days_between(earlier.date, later.date)
    and span.points.size == earlier.readings.size
    and span.points.size == later.readings.size
    and every at, point in span.points {
      was = earlier.readings[at]
      was.as_found + (was.as_left - was.as_found) + point.drift == later.readings[at].as_found
    }
}

// Forecasts, growth and extensions all go by saved spans, so this keeps barred time from each.
fn drift_is_from_use(before: State, after: State) -> Bool {
  after.calibrations.all_changes(before.calibrations, ((tool_id, _), _, added) => {
    new = added else return true
    new.assessment.span is none
      or (before.latest(tool_id) is some(last) and left_in_tolerance(last.visit.readings))
  })
}

fn known_drift_is_kept(before: State, after: State) -> Bool {
  after.calibrations.all_changes(before.calibrations, ((tool_id, _), _, added) => {
    new = added else return true
    new.assessment.span is not none or new.visit.adjusted_between or before.latest(tool_id) is none
  })
}

// ## Histories stay valid

fn histories_are_in_order(before: State, after: State) -> Bool {
  after.calibrations.all_changes(before.calibrations, ((tool_id, number), _, added) => {
    new = added else return not after.calibrations.has((tool_id, number + 1))
    number == 1
      or (number > 1
        and after.calibrations.get((tool_id, number - 1)) is some(last)
        and last.visit.date < new.visit.date)
  })
}
