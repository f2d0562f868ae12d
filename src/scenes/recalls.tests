// Making and lifting recalls, and where they leave a tool.
import tasks
import server/scenarios { kill, start, wait }
import ../main { with_server }
import ../state
import ./benches { Bench, open_bench, usual_bench }
import ./laboratory {
  Lab, add_account, column, first_account, id_of, lift, log_in, open_lab, serials,
}

with scenarios

test "a manager recalls a standard, and staff list the recalls, newest first" {
  with_server(() => {
    (lab, boss) = (open_lab(), log_in("boss"))
    first = boss.post("/recalls", lab.recall_body())
    expect first.status() == 201 and first.text_at("standard") == lab.standard
    expect first.text_at("from") == "2025-01-01" and first.text_at("through") == "2025-03-31"
    expect first.text_at("reason") == "it was dropped"
    expect first.text_at("by") == first_account(boss)
    expect first.text_at("at").starts_with("2027-03-01T09") and first.json_at("lifted") == "null"

    // One may overlap another, reach into the future, or be of a single day.
    second = boss.post("/recalls", lab.recall_body("0000-01-01", "9999-12-31"))
    third = boss.post("/recalls", lab.recall_body("2030-01-01", "2030-01-01"))
    kill()
    start([])
    page = lab.tess.get("/recalls?limit=2")
    expect page.json_at("items") == "[{third.body},{second.body}]"
    rest = lab.tess.get("/recalls?cursor={page.text_at("next")}")
    expect rest.json_at("items") == "[{first.body}]" and rest.json_at("next") == "null"
  })
}

test "a recall is refused unless it's whole, in order and from a manager" {
  with_server(() => {
    (lab, boss) = (open_lab(), log_in("boss"))
    body = lab.recall_body()
    for (good, bad) in [
      ("it was dropped", " "),
      ("it was dropped", "x".repeat(1001)),
      (lab.standard, "nothing"),
      ("2025-03-31", "2024-12-31"),
      (`"from":"2025-01-01",`, ""),
    ] {
      expect boss.post("/recalls", body.replace(good, bad)).status() == 400
      expect lab.tess.post("/recalls", body.replace(good, bad)).status() == 403
    }

    expect lab.tess.post("/recalls", body).status() == 403
    expect lab.owner.post("/recalls", body).status() == 403
    expect lab.owner.get("/recalls").status() == 403
    expect lab.tess.get("/recalls").int_at("items.size") == 0
  })
}

test "a manager lifts a recall once, and it's kept with who did and why" {
  with_server(() => {
    (lab, boss) = (open_lab(), log_in("boss"))
    ben_id = add_account(boss, "ben", "manager")
    recall = boss.post("/recalls", lab.recall_body())
    expect lift(lab.tess, recall).status() == 403 and lift(lab.owner, recall).status() == 403
    expect lift(boss, recall, " ").status() == 400
    expect boss.post("/recalls/nothing/lift", `{"reason":"it was fine"}`).status() == 404
    expect lab.tess.get("/recalls").json_at("items.0") == recall.body

    wait(1h)
    lifted = lift(log_in("ben"), recall)
    expect lifted.status() == 200 and lifted.text_at("lifted.reason") == "it was fine"
    expect lifted.text_at("lifted.by") == ben_id
    expect lifted.text_at("lifted.at").starts_with("2027-03-01T10")
    expect lifted.body.replace(lifted.json_at("lifted"), "null") == recall.body

    expect lift(boss, recall, "another reason").status() == 409
    expect lab.tess.get("/recalls").json_at("items") == "[{lifted.body}]"
  })
}

test "when two managers lift a recall at once, one of them does" {
  with_server(() => {
    (lab, boss) = (open_lab(), log_in("boss"))
    _ = add_account(boss, "ben", "manager")
    recall = boss.post("/recalls", lab.recall_body())
    managers = [boss, log_in("ben")]
    replies = simulate(only: [], () => tasks.map_index(2, i => lift(managers[i], recall, "{i}")))

    expect replies.map(it => it.status()).sorted() == [200, 409]
    expect replies.any(it => it.body == lab.tess.get("/recalls").json_at("items.0"))
  })
}

test "a recall covers its own standard and dates, even in what's posted afterwards" {
  with_server(() => {
    bench = open_bench()
    _ = bench.recall()
    for (lab, date, is_recalled) in [
      (bench.b, "2024-12-31", false),
      (bench.b, "2025-01-01", true),
      (bench.b, "2025-03-31", true),
      (bench.b, "2025-04-01", false),
      (bench.a, "2025-02-01", false),
    ] {
      tool = lab.add_tool(date)
      posted = lab.calibrate(tool, date, 0, 0)
      expect posted.status() == 201 and posted.json_at("recalled") == "{is_recalled}"
      expect lab.owner.get(tool).text_at("status")
        == if is_recalled { "recalled" } else { "overdue" }
      expect lab.withdraw(tool, id_of(posted)).json_at("calibration") == posted.body
      expect lab.fitness(tool) == if is_recalled { "recalled null" } else { "uncalibrated null" }
    }

    unfit = bench.b.calibrate(bench.tool, "2025-02-01", 200, 200)
    expect unfit.json_at("recalled") == "true" and bench.a.fitness(bench.tool) == "do_not_use null"
    _ = bench.b.withdraw(bench.tool, id_of(unfit))
    expect bench.a.fitness(bench.tool) == "do_not_use null"
  })
}

test "a recalled tool has the interval of its latest sound calibration, or its first" {
  with_server(() => {
    bench = usual_bench()
    Bench { boss, a, tool, .. } = bench
    _ = bench.recall()
    if each(false, true) {
      kill()
      start([])
    }

    shown = a.owner.get(tool)
    expect a.fitness(tool) == "recalled null" and shown.int_at("interval_days") == 547
    expect shown.text_at("last_calibrated") == "2025-01-01"

    _ = boss.post("/recalls", a.recall_body("2023-01-01", "2024-01-01"))
    expect a.owner.get(tool).int_at("interval_days") == 365
  })
}

test "a customer finds their own recalled tools, and nobody else's" {
  with_server(() => {
    bench = usual_bench()
    (a, bolt) = (bench.a, bench.a.for_customer("bolt"))
    _ = bench.recall()
    expect a.owner.get("/tools?status=recalled").json_at("items")
      == "[{a.owner.get(bench.tool).body}]"
    expect a.owner.get("/tools?status=overdue").int_at("items.size") == 0
    for query in ["status=recalled", "status=overdue", "status=recalled&customer={a.customer}"] {
      expect bolt.owner.get("/tools?{query}").int_at("items.size") == 0
    }

    for query in ["status=lost", "status=recalled,overdue", "status=recalled&status=overdue"] {
      expect a.owner.get("/tools?{query}").status() == 400
    }
  })
}

test "tools are listed by any one status, with a customer and in pages" {
  with_server(() => {
    bench = open_bench()
    (acme, bolt) = (bench.a, bench.a.for_customer("bolt"))
    _ = bench.recall()
    for (lab, name) in [(acme, "A1"), (bolt, "B1"), (acme, "A2")] {
      faulty = Lab { ..lab, standard: bench.b.standard }
      _ = lab.add_tool("{name} uncalibrated")
      _ = lab.calibrate(lab.add_tool("{name} in_service"), "2027-01-01", 0, 0)
      _ = lab.calibrate(lab.add_tool("{name} overdue"), "2025-01-01", 0, 0)
      _ = faulty.calibrate(lab.add_tool("{name} recalled"), "2025-01-01", 0, 0)
      _ = faulty.calibrate(lab.add_tool("{name} do_not_use"), "2025-01-01", 200, 200)
    }

    for status in state.Status.all.map(it => it.name) {
      query = "status={status}"
      spare: List<Text> = if status == "uncalibrated" { ["1"] } else { [] }  // The bench's own.
      expect serials(acme.owner, query) == spare + ["A1 {status}", "A2 {status}"]
      expect serials(acme.tess, "{query}&customer={bolt.customer}") == ["B1 {status}"]
      expect serials(acme.tess, query) == spare + ["A1 {status}", "B1 {status}", "A2 {status}"]
    }

    expect serials(acme.owner, "status=").size == 11
  })
}

test "a tool is recalled until the last recall that covers it is lifted" {
  with_server(() => {
    bench = usual_bench()
    Bench { boss, a, tool, .. } = bench
    (first, second) = (bench.recall(), bench.recall("2024-12-01", "2025-01-01"))
    first_lifted = lift(boss, first)
    expect a.fitness(tool) == "recalled null"

    second_lifted = lift(boss, second)
    expect a.fitness(tool) == "overdue 2025-04-22"
    expect a.owner.get(tool).int_at("interval_days") == 111
    expect column(a.owner.get("{tool}/calibrations"), "recalled") == ["false", "false", "false"]
    expect lift(boss, first).status() == 409 and lift(boss, second).status() == 409
    expect a.tess.get("/recalls").json_at("items") == "[{second_lifted.body},{first_lifted.body}]"
  })
}

test "withdrawing a recalled calibration doesn't clear its tool, unless it was no visit" {
  with_server(() => {
    bench = usual_bench()
    Bench { a, tool, .. } = bench
    _ = bench.recall()
    no_visit = each(false, true)
    a.withdraw_latest(tool, no_visit)
    expect a.fitness(tool) == if no_visit { "overdue 2025-07-01" } else { "recalled null" }

    // It takes a sound calibration of that date or later.
    _ = a.calibrate(tool, "2024-12-31", 0, 0)
    expect (a.fitness(tool) == "recalled null") == not no_visit
    _ = a.calibrate(tool, "2025-01-01", 0, 0)
    expect a.fitness(tool) == "overdue 2026-07-02"
  })
}

test "a calibration that's posted as the recall is made is recalled" {
  with_server(() => {
    bench = open_bench()
    statuses = simulate(only: [], () => tasks.map_index(2, i => {
      if i == 0 { return bench.recall().status() }
      bench.b.calibrate(bench.tool, "2025-02-01", 0, 0).status()
    }))

    expect statuses == [201, 201] and bench.a.fitness(bench.tool) == "recalled null"
  })
}
