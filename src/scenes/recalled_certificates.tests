// What a recall does to certificates, both those that were issued and those still to come.
import server/scenarios { kill, start }
import ../main { with_server }
import ./benches { Bench, open_bench, usual_bench }
import ./laboratory { column, days_of, lift }

with scenarios

// The text of a reply as it would be without this revised wrong period.
fn unrevised(body: Str, period: Str) -> Text {
  body.replace(`"revised_wrong_period":` + period, `"revised_wrong_period":null`)
}

const since_faulty_pass = `{"possibly_from":"2025-01-01","likely_from":"2025-08-08",`
  + `"through":"2026-01-01","basis":"steady_drift"}`

const since_sound_pass = `{"possibly_from":"2024-01-01","likely_from":"2024-01-01",`
  + `"through":"2026-01-01","basis":"recalled"}`

// The issued and the revised wrong period that the owner sees on the latest certificate.
fn Bench.wrong_periods(self) -> (Text, Text) {
  listed = @a.owner.get("{@tool}/calibrations")
  expect column(listed, "revised_wrong_period")[1..].all(it => it == "null")
  (listed.json_at("items.0.wrong_period"), listed.json_at("items.0.revised_wrong_period"))
}

// ## Issued certificates

test "a recall marks what was issued, revises its wrong period, and changes nothing else" {
  with_server(() => {
    bench = usual_bench()
    Bench { boss, a, b, tool } = bench
    paths = ["{tool}/calibrations", "{tool}/drift", "/standards/{b.standard}/calibrations"]
    issued = paths.map(path => a.tess.get(path).body)
    recall = bench.recall()
    revised = since_sound_pass.replace("2026", "2025")
    for i, path in paths {
      shown = unrevised(a.tess.get(path).body, revised)
      expect shown.replace(`"recalled":true`, `"recalled":false`) == issued[i]
    }

    listed = a.owner.get("{tool}/calibrations")
    expect listed.json_at("items.0.revised_wrong_period") == revised
    expect column(listed, "recalled") == ["true", "false", "false"]
    expect listed.int_at("items.0.readings.0.drift") == 200
    expect listed.int_at("items.0.recommendation.interval_days") == 111
    expect listed.text_at("items.0.recommendation.due") == "2025-04-22"
    expect a.history(tool, "recalled") == ["false", "false", "true"]
    expect column(a.tess.get(paths[2]), "recalled") == ["true"]

    _ = lift(boss, recall)
    expect paths.map(path => a.tess.get(path).body) == issued
  })
}

test "recalling the pass before a failure revises its wrong period, until a lift" {
  with_server(() => {
    bench = open_bench()
    Bench { boss, a, b, tool } = bench
    _ = a.calibrate(tool, "2024-01-01", 0, 0)
    _ = b.calibrate(tool, "2025-01-01", 0, 0)
    _ = a.calibrate(tool, "2026-01-01", 150, 0)
    expect bench.wrong_periods() == (since_faulty_pass, "null")

    recall = bench.recall("2025-01-01", "2025-01-01")
    expect bench.wrong_periods() == (since_faulty_pass, since_sound_pass)
    kill()
    start([])
    expect bench.wrong_periods() == (since_faulty_pass, since_sound_pass)

    _ = lift(boss, recall)
    expect bench.wrong_periods() == (since_faulty_pass, "null")
  })
}

test "a lift revises a wrong period that was issued during the recall" {
  with_server(() => {
    bench = open_bench()
    Bench { boss, a, b, tool } = bench
    _ = a.calibrate(tool, "2024-01-01", 0, 0)
    _ = b.calibrate(tool, "2025-01-01", 0, 0)
    recall = bench.recall("2025-01-01", "2025-01-01")
    _ = a.calibrate(tool, "2026-01-01", 150, 0)
    expect bench.wrong_periods() == (since_sound_pass, "null")

    _ = lift(boss, recall)
    expect bench.wrong_periods() == (since_sound_pass, since_faulty_pass)
  })
}

// ## Later certificates

test "the next calibration goes by the tool's sound history" {
  with_server(() => {
    bench = usual_bench()
    Bench { boss, a, tool, .. } = bench
    recall = bench.recall()
    next = a.calibrate(tool, "2025-05-01", -190, 0)
    expect next.int_at("readings.0.drift") == -190 and next.int_at("recommendation.own_spans") == 1
    expect next.json_at("readings.0.forecast_per_year.likely") == "10.000" and days_of(next) == 547
    expect next.text_at("recommendation.limited_by") == "arrived_out_of_tolerance"
    expect next.json_at("wrong_period")
      == `{"possibly_from":"2024-01-01","likely_from":"2024-01-01","through":"2025-05-01",`
        + `"basis":"recalled"}`
    expect a.fitness(tool) == "overdue 2026-10-30"

    // It stays as it was issued, but for its revised wrong period.
    _ = lift(boss, recall)
    shown = a.owner.get("{tool}/calibrations").json_at("items.0")
    revised = `{"possibly_from":"2025-01-01","likely_from":"2025-02-26","through":"2025-05-01",`
      + `"basis":"steady_drift"}`
    expect shown.contains(revised) and unrevised(shown, revised) == next.body
  })
}

test "the next calibration goes by the whole history if there's no recall, or it was lifted" {
  with_server(() => {
    bench = usual_bench()
    if each(false, true) { _ = lift(bench.boss, bench.recall()) }
    next = bench.a.calibrate(bench.tool, "2025-05-01", -190, 0)
    expect next.int_at("recommendation.own_spans") == 3 and days_of(next) == 63
    expect next.text_at("wrong_period.basis") == "steady_drift"
  })
}

test "a tainted span earns no growth, whichever end is recalled" {
  with_server(() => {
    bench = usual_bench()
    Bench { a, b, tool, .. } = bench
    lab = if each(true, false) {
      _ = bench.recall()
      a
    } else {
      a.withdraw_latest(tool, no_visit: true)
      _ = bench.recall("2026-06-01", "2026-06-01")
      b
    }

    next = lab.calibrate(tool, "2026-06-01", -50, 0)
    expect days_of(next) == 547 and next.text_at("recommendation.limited_by") == "gradual_growth"
    expect next.int_at("recommendation.own_spans") == 1
  })
}

test "a failure with no sound calibration before it may always have been wrong" {
  with_server(() => {
    bench = open_bench()
    _ = bench.recall()
    first = bench.b.calibrate(bench.tool, "2025-01-01", 200, 0)
    expect first.text_at("wrong_period.basis") == "no_earlier_calibration"
    expect bench.a.calibrate(bench.tool, "2025-05-01", 200, 0).json_at("wrong_period")
      == `{"possibly_from":null,"likely_from":null,"through":"2025-05-01","basis":"recalled"}`
  })
}

test "a new tool borrows an older span in place of a tainted one" {
  with_server(() => {
    bench = usual_bench()
    (is_recalled, likely, days) = each((true, "10.000", 365), (false, "199.453", 149))
    if is_recalled { _ = bench.recall() }
    new = bench.a.calibrate(bench.a.add_tool("2"), "2025-05-01", 0, 0)
    expect new.int_at("recommendation.borrowed_tools") == 1 and days_of(new) == days
    expect new.json_at("readings.0.forecast_per_year.likely") == likely
  })
}

test "the rule on quick rechecks applies to the spans that are left" {
  with_server(() => {
    bench = open_bench()
    Bench { a, b, tool, .. } = bench
    _ = a.calibrate(tool, "2024-01-01", 0, 0)
    _ = a.calibrate(tool, "2024-01-02", 0, 0)
    _ = b.calibrate(tool, "2025-01-01", 80, 0)
    _ = bench.recall()
    for it in [tool, a.add_tool("2")] {
      next = a.calibrate(it, "2025-05-01", 0, 0)
      expect next.text_at("recommendation.limited_by") == "no_history" and days_of(next) == 365
    }
  })
}
