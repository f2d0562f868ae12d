// Withdrawing a calibration that was posted by mistake.
import tasks
import server/scenarios { kill, start }
import ../main { with_server }
import ./laboratory { Lab, id_of, log_in, open_lab }

with scenarios

test "a mistake is withdrawn, kept on record, and posted again" {
  with_server(() => {
    lab = open_lab()
    tool = lab.add_tool("1")
    first = lab.calibrate(tool, "2025-01-01", 0, 0)
    mistake = lab.calibrate(tool, "2026-01-01", 900, 0)
    expect lab.withdraw(tool, id_of(first)).text_at("error") == "not_latest"
    expect lab.withdraw(tool, id_of(mistake)).status() == 201
    expect lab.owner.get(tool).text_at("due") == "2026-01-01"

    expect lab.calibrate(tool, "2026-01-01", 90, 0).int_at("readings.0.drift") == 90
    expect lab.withdraw(tool, id_of(mistake)).text_at("error") == "not_latest"
    expect lab.calibrate(tool, "2027-01-01", 80, 0).int_at("readings.0.drift") == 80
    expect lab.tess.get("{tool}/withdrawals").json_at("items.0.calibration") == mistake.body
  })
}

test "an adjustment at a withdrawn calibration isn't counted as drift" {
  with_server(() => {
    lab = open_lab()
    tool = lab.add_tool("1")
    _ = lab.calibrate(tool, "2024-01-01", 0, 0)
    _ = lab.withdraw(tool, id_of(lab.calibrate(tool, "2025-01-01", 10, -60)))
    _ = lab.calibrate(tool, "2026-01-01", -50, 0)
    _ = lab.calibrate(tool, "2027-01-01", 10, 0)
    expect lab.history(tool, "drift") == ["null", "null", "10"]
  })
}

test "correcting a date keeps the tool's wear, if it wasn't here on the wrong one" {
  with_server(() => {
    (lab, tool) = open_lab().add_gauge()
    _ = lab.calibrate(tool, "2025-01-01", 0, 0)
    withdrawal =
      lab.withdraw(tool, id_of(lab.calibrate(tool, "2025-12-31", 400, 0)), no_visit: true)
    expect withdrawal.status() == 201 and withdrawal.json_at("no_visit") == "true"
    expect lab.tess.get("{tool}/withdrawals").json_at("items.0") == withdrawal.body

    corrected = lab.calibrate(tool, "2026-01-01", 400, 0)
    expect corrected.json_at("readings.0.drift") == "400"
    expect corrected.json_at("adjusted_between") == "false"
    expect corrected.int_at("recommendation.interval_days") == 78
    expect corrected.text_at("wrong_period.likely_from") == "2025-03-24"
  })
}

test "a withdrawal that doesn't say so is taken for a real visit" {
  with_server(() => {
    (lab, tool) = open_lab().add_gauge()
    _ = lab.calibrate(tool, "2025-01-01", 0, 0)
    _ = lab.withdraw(tool, id_of(lab.calibrate(tool, "2025-12-31", 400, 0)))

    next = lab.calibrate(tool, "2026-01-01", 400, 0)
    expect next.json_at("readings.0.drift") == "null" and next.json_at("adjusted_between") == "true"
    expect next.int_at("recommendation.interval_days") == 365
    expect lab.tess.get("{tool}/withdrawals").json_at("items.0.no_visit") == "false"
  })
}

test "a date that's withdrawn twice counts as a visit, unless both times it was no visit" {
  with_server(() => {
    (lab, tool) = open_lab().add_gauge()
    _ = lab.calibrate(tool, "2025-01-01", 0, 0)
    (first, second) = (each(false, true), each(false, true))
    for no_visit in [first, second] {
      _ = lab.calibrate(tool, "2025-06-01", 0, 0)
      lab.withdraw_latest(tool, no_visit)
    }

    next = lab.calibrate(tool, "2026-01-01", 10, 0)
    expect (next.json_at("adjusted_between"), next.json_at("readings.0.drift"))
      == if first and second { ("false", "10") } else { ("true", "null") }
  })
}

test "a withdrawal doesn't put a tool that left out of tolerance back in service" {
  with_server(() => {
    // Today is 2027-03-01.
    (lab, tool) = open_lab().add_gauge()
    _ = lab.calibrate(tool, "2027-01-30", 0, 0)
    _ = lab.withdraw(tool, id_of(lab.calibrate(tool, "2027-03-01", 400, 400)))
    expect lab.fitness(tool) == "do_not_use null"

    kill()
    start([])
    expect lab.fitness(tool) == "do_not_use null"
    expect lab.calibrate(tool, "2027-02-28", 0, 0).status() == 201
    expect lab.fitness(tool) == "do_not_use null"
    expect lab.calibrate(tool, "2027-03-01", 0, 0).status() == 201
    expect lab.fitness(tool) == "in_service 2028-02-29"
  })
}

test "a failure that's withdrawn as no visit doesn't keep its tool out of use" {
  with_server(() => {
    (lab, tool) = open_lab().add_gauge()
    _ = lab.calibrate(tool, "2027-01-30", 0, 0)
    _ = lab.withdraw(tool, id_of(lab.calibrate(tool, "2027-03-01", 400, 400)), no_visit: true)
    expect lab.fitness(tool) == "in_service 2028-01-30"
  })
}

test "a barred tool stays so if its only calibration, or the one that cleared it, is withdrawn" {
  with_server(() => {
    (lab, tool) = open_lab().add_gauge()
    other = lab.add_tool("2")
    _ = lab.withdraw(tool, id_of(lab.calibrate(tool, "2027-01-30", 400, 400)))
    expect lab.fitness(tool) == "do_not_use null" and lab.fitness(other) == "uncalibrated null"

    cleared = lab.calibrate(tool, each("2027-01-30", "2027-02-10"), 0, 0)
    expect lab.fitness(tool).starts_with("in_service")
    expect lab.withdraw(tool, id_of(cleared), no_visit: each(true, false)).status() == 201
    expect lab.fitness(tool) == "do_not_use null"
  })
}

test "a withdrawal and the next calibration at once leave no drift from the withdrawn one" {
  with_server(() => {
    lab = open_lab()
    (tool, boss) = (lab.add_tool("1"), Lab { ..lab, tess: log_in("boss") })
    _ = lab.calibrate(tool, "2024-01-01", 0, 0)
    doubtful = lab.calibrate(tool, "2025-01-01", 10, -60)
    statuses = simulate(only: [], () => tasks.map_index(2, i => {
      reply = if i == 0 {
        boss.withdraw(tool, id_of(doubtful))
      } else {
        lab.calibrate(tool, "2026-01-01", -50, 0)
      }

      reply.status()
    }))

    if statuses[0] == 201 {
      expect statuses[1] == 201 and lab.history(tool, "drift") == ["null", "null"]
    } else {
      expect statuses == [409, 201] and lab.history(tool, "drift") == ["null", "10", "10"]
    }
  })
}
