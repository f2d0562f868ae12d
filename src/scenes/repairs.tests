// Tools that left out of tolerance, and so were barred from use.
import server/scenarios
import ../main { with_server }
import ./benches { Bench, open_bench }
import ./laboratory { conflict_of, days_of, extend, lift, open_lab }

with scenarios

test "a failed tool earns nothing on the shelf" {
  with_server(() => {
    bench = open_bench()
    Bench { a, tool, .. } = bench
    _ = a.calibrate(tool, "2024-01-01", 80, 80)
    _ = a.calibrate(tool, "2025-01-01", 92, 92)
    back = a.calibrate(tool, "2027-01-01", 88, 0)
    expect bench.terms() == "365 days, in_service 2028-01-01" and bench.is_refused(1)
    expect back.json_at("adjusted_between") == "true" and back.json_at("readings.0.drift") == "null"
  })
}

test "a repair isn't drift, for its tool or the next, even if nobody mentions it" {
  with_server(() => {
    Bench { a, tool, .. } = open_bench()
    _ = a.calibrate(tool, "2026-12-01", 300, 300)
    back = a.calibrate(tool, "2026-12-08", 0, 0)
    expect back.json_at("adjusted_between") == "true" and back.json_at("readings.0.drift") == "null"
    expect back.json_at("readings.0.forecast_per_year") == "null" and days_of(back) == 365
    expect days_of(a.calibrate(a.add_tool("2"), "2026-12-09", 0, 0)) == 365
  })
}

test "a tool that comes back unrepaired has been wrong since it left" {
  with_server(() => {
    Bench { a, tool, .. } = open_bench()
    _ = a.calibrate(tool, "2026-12-01", 300, 300)
    expect a.calibrate(tool, "2026-12-08", 305, 0).json_at("wrong_period")
      == `{"possibly_from":"2026-12-01","likely_from":"2026-12-01","through":"2026-12-08",`
        + `"basis":"left_out_of_tolerance"}`
  })
}

test "a repaired tool is held to the interval that it came back with, until it holds in use" {
  with_server(() => {
    bench = open_bench()
    Bench { boss, a, tool, .. } = bench
    for year in 2018..=2025 { _ = a.calibrate(tool, "{year}-01-01", 0, 0) }
    failed = a.calibrate(tool, "2026-01-01", 300, 300)
    expect days_of(failed) == 549
    expect days_of(a.calibrate(tool, "2026-01-02", 0, 0, adjusted_between: true)) == 117
    expect bench.is_refused(1)
    expect days_of(a.calibrate(tool, "2026-01-03", 0, 0)) == 117 and bench.is_refused(1)
    expect days_of(a.calibrate(tool, "2026-04-30", 0, 0)) == 158
    expect extend(boss, tool, 60).int_at("interval_days") == 218
    expect a.owner.get("{tool}/calibrations").json_at("items.3") == failed.body
  })
}

test "a failure and its repair on one day are posted as one calibration" {
  with_server(() => {
    (lab, tool) = open_lab().add_gauge()
    _ = lab.calibrate(tool, "2026-01-01", 0, 0)
    _ = lab.calibrate(tool, "2027-01-01", 300, 300)
    expect conflict_of(lab.calibrate(tool, "2027-01-01", 0, 0)) == "out_of_order"

    lab.withdraw_latest(tool)
    both = lab.calibrate(tool, "2027-01-01", 300, 0)
    expect both.int_at("readings.0.drift") == 300 and days_of(both) == 102
    expect both.json_at("wrong_period")
      == `{"possibly_from":"2026-01-01","likely_from":"2026-04-20","through":"2027-01-01",`
        + `"basis":"steady_drift"}`
  })
}

test "a barred tool whose repair is recalled is recalled, and not barred again" {
  with_server(() => {
    bench = open_bench()
    Bench { boss, a, b, tool } = bench
    _ = a.calibrate(tool, "2025-01-01", 300, 300)
    _ = b.calibrate(tool, "2025-02-01", 0, 0)
    recall = bench.recall("2025-02-01", "2025-02-01")
    expect bench.terms() == "365 days, recalled null"

    _ = lift(boss, recall)
    expect bench.terms() == "365 days, overdue 2026-02-01"
  })
}

test "a recalled calibration still bars its tool, and leaves the next drift unknown" {
  with_server(() => {
    bench = open_bench()
    Bench { a, b, tool, .. } = bench
    _ = bench.recall("2025-01-01", "2025-01-01")
    _ = b.calibrate(tool, "2025-01-01", 300, 300)
    expect a.fitness(tool) == "do_not_use null"

    back = a.calibrate(tool, "2025-02-01", 0, 0)
    expect back.json_at("adjusted_between") == "true" and back.json_at("readings.0.drift") == "null"
    expect back.text_at("recommendation.due") == "2026-02-01"
    expect a.fitness(tool) == "overdue 2026-02-01"
  })
}
