// Putting off a due date.
import tasks
import server/scenarios { day, kill, start, wait }
import ../main { with_server }
import ./benches { Bench, open_bench, passing_bench, usual_bench }
import ./laboratory { add_account, conflict_of, days_of, extend, id_of, lift, log_in, serials }

with scenarios

test "a manager extends a tool once, and no certificate changes" {
  with_server(() => {
    bench = passing_bench()
    Bench { boss, a, tool, .. } = bench
    ben_id = add_account(boss, "ben", "manager")
    issued = a.owner.get("{tool}/calibrations")
    extended = extend(log_in("ben"), tool, 30)
    expect extended.status() == 200 and extended.text_at("extension.reason") == "a job is running"
    expect extended.text_at("extension.by") == ben_id
    expect extended.text_at("extension.at").starts_with("2027-03-01T09")
    if each(false, true) {
      kill()
      start([])
    }

    expect bench.terms() == "577 days, overdue 2025-07-31, extended by 30"
    expect a.owner.get("{tool}/calibrations").body == issued.body
    expect issued.int_at("items.0.recommendation.interval_days") == 547
    expect issued.text_at("items.0.recommendation.due") == "2025-07-01"
    expect conflict_of(extend(boss, tool, 1)) == "already_extended"
    expect a.owner.get(tool).body == extended.body and boss.get(tool).body == extended.body
  })
}

test "an extended tool's status goes by its new date" {
  with_server(() => {
    // Today is 2027-03-01, which is 370 days on.
    Bench { boss, a, tool, .. } = open_bench()
    other = a.add_tool("2")
    for it in [tool, other] { _ = a.calibrate(it, "2026-02-24", 0, 0) }
    expect serials(a.owner, "status=overdue") == ["1", "2"]

    expect extend(boss, tool, 5).status() == 200 and extend(boss, other, 4).status() == 200
    expect a.fitness(tool) == "in_service 2027-03-01" and a.fitness(other) == "overdue 2027-02-28"
    expect serials(a.owner, "status=in_service") == ["1"]
    expect serials(a.owner, "status=overdue") == ["2"]

    wait(day)
    expect a.fitness(tool) == "overdue 2027-03-01"
  })
}

test "an extension may go past the model's maximum" {
  with_server(() => {
    bench = open_bench()
    tool = "/tools/{bench.a.register("2", 1095).text_at("id")}"
    _ = bench.a.calibrate(tool, "2025-01-01", 0, 0)
    expect extend(bench.boss, tool, 60).int_at("interval_days") == 1155
  })
}

test "the next calibration ends an extension, until it's withdrawn" {
  with_server(() => {
    bench = passing_bench()
    Bench { boss, a, tool, .. } = bench
    _ = extend(boss, tool, 30)
    next = a.calibrate(tool, "2024-07-01", 5, 0)
    expect days_of(next) == 547 and next.text_at("recommendation.due") == "2025-12-30"
    expect bench.terms() == "547 days, overdue 2025-12-30"

    // That one can have its own.
    if each(false, true) { expect extend(boss, tool, 1).int_at("interval_days") == 548 }
    _ = a.withdraw(tool, id_of(next), no_visit: each(true, false))
    expect bench.terms() == "577 days, overdue 2025-07-31, extended by 30"
  })
}

test "an extension goes with its calibration, and isn't passed to one that's posted again" {
  with_server(() => {
    bench = passing_bench()
    Bench { boss, a, tool, .. } = bench
    _ = extend(boss, tool, 30)
    a.withdraw_latest(tool)
    expect bench.terms() == "365 days, overdue 2024-01-01"

    _ = a.calibrate(tool, "2024-01-01", 10, 0)
    expect bench.terms() == "547 days, overdue 2025-07-01"
    expect extend(boss, tool, 60).status() == 200
    expect bench.terms() == "607 days, overdue 2025-08-30, extended by 60"
  })
}

test "an extension isn't in force while its tool is recalled" {
  with_server(() => {
    bench = passing_bench()
    Bench { boss, a, tool, .. } = bench
    _ = extend(boss, tool, 30)
    recall = boss.post("/recalls", a.recall_body("2024-01-01", "2024-01-01"))
    expect bench.terms() == "365 days, recalled null"
    expect conflict_of(extend(boss, tool, 30)) == "not_extendable"

    _ = lift(boss, recall)
    expect bench.terms() == "577 days, overdue 2025-07-31, extended by 30"
  })
}

test "an extension isn't in force while a withdrawn visit keeps its tool out of use" {
  with_server(() => {
    bench = passing_bench()
    Bench { boss, a, b, tool } = bench
    _ = extend(boss, tool, 30)
    _ = bench.recall()
    (as_left, status) = each((200, "do_not_use"), (0, "recalled"))
    _ = a.withdraw(tool, id_of(b.calibrate(tool, "2025-01-01", 0, as_left)))
    expect bench.terms() == "547 days, {status} null"
  })
}

test "an extension is refused unless it's whole and from a manager" {
  with_server(() => {
    Bench { boss, a, tool, .. } = passing_bench()
    before = a.owner.get("/tools").body
    for days in [30, 0] {
      expect extend(a.tess, tool, days).status() == 403
      expect extend(a.owner, tool, days).status() == 403
    }

    for days in [0, 61, -1] { expect extend(boss, tool, days).status() == 400 }
    for reason in [" ", "x".repeat(1001)] { expect extend(boss, tool, 30, reason).status() == 400 }
    for body in [`{"days":1.5,"reason":"a job"}`, `{"days":30}`, `{"reason":"a job"}`] {
      expect boss.post("{tool}/extension", body).status() == 400
    }

    expect extend(boss, "/tools/nothing", 30).status() == 404
    expect a.owner.get("/tools").body == before
  })
}

test "a tool with no due date can't be extended, and the refusal says why" {
  with_server(() => {
    bench = open_bench()
    Bench { boss, a, b, tool } = bench
    _ = bench.recall()
    (as_left, why) =
      each<(Int?, Text)>((none, "no calibration"), (200, "left out of tolerance"), (0, "recalled"))

    if as_left is some(left) {
      _ = b.calibrate(tool, "2025-01-01", 0, left)
      if each(false, true) { a.withdraw_latest(tool) }
    }

    before = a.owner.get(tool).body
    refusal = extend(boss, tool, 30)
    expect conflict_of(refusal) == "not_extendable" and refusal.text_at("message").contains(why)
    expect a.owner.get(tool).body == before
  })
}

test "when two managers extend a tool at once, one of them does" {
  with_server(() => {
    Bench { boss, a, tool, .. } = passing_bench()
    _ = add_account(boss, "ben", "manager")
    managers = [boss, log_in("ben")]
    replies = simulate(only: [], () => tasks.map_index(2, i => extend(managers[i], tool, i + 1)))

    expect replies.map(it => it.status()).sorted() == [200, 409]
    expect replies.any(it => it.body == a.owner.get(tool).body)
  })
}

test "an extension that's granted as a failure is posted doesn't lengthen what that gives" {
  with_server(() => {
    bench = passing_bench()
    statuses = simulate(only: [], () => tasks.map_index(2, i => {
      if i == 0 { return extend(bench.boss, bench.tool, 30).status() }
      bench.a.calibrate(bench.tool, "2025-01-01", 200, 0).status()
    }))

    expect statuses[1] == 201 and bench.terms() == "111 days, overdue 2025-04-22"
    bench.a.withdraw_latest(bench.tool)
    expect (statuses[0], bench.terms()) == (200, "577 days, overdue 2025-07-31, extended by 30")
      or (statuses[0], bench.terms()) == (409, "547 days, overdue 2025-07-01")
  })
}

test "a tool that arrived out of tolerance isn't extended, even after a quick recheck" {
  with_server(() => {
    // Its long span from before the failure, and the one that ended in it, earn it nothing.
    bench = usual_bench()
    expect bench.is_refused(1)
    expect days_of(bench.a.calibrate(bench.tool, "2025-01-02", 0, 0)) == 111
    expect bench.is_refused(1)
  })
}

test "a failed tool is extended once it has earned a longer interval, until it fails again" {
  with_server(() => {
    bench = usual_bench()
    Bench { a, tool, .. } = bench

    // It holds for 74 or 75 days.
    (date, days) = each(("2025-03-16", 111), ("2025-03-17", 112))
    expect days_of(a.calibrate(tool, date, 0, 0)) == days
    expect bench.is_refused(60) == (days == 111)

    // A recheck doesn't cost it what it has earned.
    _ = a.calibrate(tool, "2025-03-18", 0, 0)
    expect bench.is_refused(60) == (days == 111)

    _ = a.calibrate(tool, "2026-01-01", 91, 0)
    expect bench.is_refused(1)
  })
}

test "a failed tool that's below its failure's interval is extended to that, or what it earned" {
  with_server(() => {
    bench = usual_bench()

    // It holds for 10 or 80 days, and leaves nearer to its limit.
    (date, most) = each(("2025-01-11", 111), ("2025-03-22", 120))
    days = days_of(bench.a.calibrate(bench.tool, date, 0, 30))
    expect days < 111
    expect bench.is_refused(most - days + 1) and not bench.is_refused(most - days)
    expect bench.a.owner.get(bench.tool).int_at("interval_days") == most
  })
}

test "a failure doesn't stop an extension once it's withdrawn" {
  with_server(() => {
    bench = usual_bench()
    bench.a.withdraw_latest(bench.tool, no_visit: each(true, false))
    expect not bench.is_refused(30)
    expect bench.terms() == "577 days, overdue 2025-07-31, extended by 30"
  })
}

test "a failure doesn't stop an extension while it's recalled, but a lift then ends that" {
  with_server(() => {
    bench = usual_bench()
    recall = bench.recall()
    _ = bench.a.calibrate(bench.tool, "2025-01-02", 0, 0)
    is_extended = each(true, false)
    if is_extended {
      expect not bench.is_refused(30)
      expect bench.terms() == "577 days, overdue 2026-08-02, extended by 30"
    }

    // It keeps the interval that it didn't earn, and gets no more.
    _ = lift(bench.boss, recall)
    expect bench.terms() == "547 days, overdue 2026-07-03"
    if not is_extended { expect bench.is_refused(1) }
  })
}

test "a tainted span earns no extension" {
  with_server(() => {
    bench = usual_bench()
    Bench { boss, a, b, tool } = bench
    _ = b.calibrate(tool, "2025-06-01", 0, 0)
    _ = a.calibrate(tool, "2025-06-02", 0, 0)
    recall = bench.recall("2025-06-01", "2025-06-01")
    expect bench.is_refused(1)
    _ = lift(boss, recall)
    plain = bench.terms()
    expect not bench.is_refused(1) and bench.terms().ends_with("extended by 1")

    _ = bench.recall("2025-06-01", "2025-06-01")
    expect bench.terms() == plain
  })
}
