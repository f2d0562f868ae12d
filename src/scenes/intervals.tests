// The interval that a certificate recommends, and the spans that it goes by.
import server/scenarios
import ../main { with_server }
import ./laboratory { days_of, open_lab }

with scenarios

test "a new tool borrows one span from each tool of its model, and none from the future" {
  with_server(() => {
    (lab, elsewhere) = (open_lab(), open_lab("bolt"))
    (worn, other_model) = (lab.add_tool("1"), elsewhere.add_tool("1"))
    for (date, as_found) in [
      ("2021-01-01", 0),
      ("2022-01-01", 20),
      ("2023-01-01", 180),
      ("2026-01-01", 0),
    ] {
      _ = lab.calibrate(worn, date, as_found, 0)
      _ = elsewhere.calibrate(other_model, date, 0, 0)
    }

    new = lab.calibrate(lab.add_tool("2"), "2025-01-01", 0, 0)
    expect new.int_at("recommendation.borrowed_tools") == 1
    expect new.json_at("readings.0.forecast_per_year.likely") == "180.000"
    expect new.int_at("recommendation.interval_days") == 182
  })
}

test "a quick recheck that shows no wear cuts neither its tool's interval nor the next tool's" {
  with_server(() => {
    (lab, tool) = open_lab().add_gauge()
    _ = lab.calibrate(tool, "2025-01-01", 0, 0)
    again = lab.calibrate(tool, "2025-01-02", 0, 0)
    expect again.int_at("recommendation.interval_days") == 365
    expect again.text_at("recommendation.limited_by") == "no_history"
    expect again.int_at("recommendation.own_spans") == 0
    expect again.json_at("readings.0.forecast_per_year") == "null"
    expect again.json_at("readings.0.drift") == "0" and lab.history(tool, "drift") == ["null", "0"]

    new = lab.calibrate(lab.add_tool("2"), "2025-06-01", 0, 0)
    expect new.int_at("recommendation.borrowed_tools") == 0
    expect new.int_at("recommendation.interval_days") == 365

    // A later forecast tests the same span afresh.
    expect lab.calibrate(tool, "2026-01-01", 0, 0).int_at("recommendation.own_spans") == 2
  })
}

test "a span counts from a quarter of the interval, or once its drift is over its uncertainty" {
  with_server(() => {
    lab = open_lab()
    for (date, as_found, own_spans, days) in [
      ("2025-04-02", 0, 0, 365),
      ("2025-04-03", 0, 1, 365),
      ("2025-01-02", 20, 0, 365),
      ("2025-01-02", 21, 1, 2),
      ("2025-01-02", -20, 0, 365),
      ("2025-01-02", -21, 1, 2),
    ] {
      (of_gauge, tool) = lab.add_gauge("{as_found} on {date}")
      _ = of_gauge.calibrate(tool, "2025-01-01", 0, 0)
      second = of_gauge.calibrate(tool, date, as_found, 0)
      expect second.int_at("recommendation.own_spans") == own_spans
      expect second.int_at("recommendation.interval_days") == days
    }
  })
}

test "a failed tool's interval isn't lengthened, then or by other tools' results" {
  with_server(() => {
    lab = open_lab()
    (failed, passed) = (lab.add_tool("1"), lab.add_tool("2"))

    // Both wear by one unit in four years, which takes the first over the limit.
    for (tool, at_first) in [(failed, 95), (passed, 94)] {
      _ = lab.calibrate(tool, "2020-01-01", 0, at_first)
      _ = lab.calibrate(tool, "2024-01-01", at_first + 1, 0)
    }

    expect lab.owner.get(failed).int_at("interval_days") == 365
    expect lab.owner.get(passed).int_at("interval_days") == 1000
  })
}

test "a failed tool's interval grows once it has held for long enough, and not by a recheck" {
  with_server(() => {
    lab = open_lab()
    tool = lab.add_tool("1")
    _ = lab.calibrate(tool, "2024-01-01", 0, 0)
    _ = lab.calibrate(tool, "2024-12-31", 90, 70)
    failed = lab.calibrate(tool, "2025-03-16", 96, 0)
    expect failed.int_at("recommendation.interval_days") == 91

    // It passes again, straight after its adjustment or a repair.
    again = lab.calibrate(tool, "2025-03-17", 0, 0, adjusted_between: each(false, true))
    expect again.int_at("recommendation.interval_days") == 91
    expect lab.calibrate(tool, "2025-03-18", 0, 0).int_at("recommendation.interval_days") == 91
    expect lab.calibrate(tool, "2025-06-16", 20, 0).int_at("recommendation.interval_days") == 135
  })
}

// README.md lists this among the limits.
test "a recheck the next day undoes a cut for sudden wear, if the tool passed" {
  with_server(() => {
    (lab, tool) = open_lab().add_gauge()
    for year in 2019..=2026 { _ = lab.calibrate(tool, "{year}-01-01", 0, 0) }
    expect days_of(lab.calibrate(tool, "2026-02-01", 80, 0)) == 46
    expect days_of(lab.calibrate(tool, "2026-02-02", 0, 0)) == 365
  })
}
