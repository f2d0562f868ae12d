// Posting calibrations, and what certificates, tools and drift histories then show.
import tasks
import server/scenarios { Reply, day, wait }
import ../main { with_server }
import ./laboratory { Lab, log_in, open_lab }

with scenarios

test "a certificate separates drift from adjustment, and recommends an interval" {
  with_server(() => {
    lab = open_lab()
    tool = lab.add_tool("1")
    first = lab.calibrate(tool, "2025-01-01", 80, -10)
    expect first.json_at("readings.0.drift") == "null"
      and first.int_at("readings.0.adjustment") == -90
    expect first.text_at("recommendation.limited_by") == "no_history"

    second = lab.calibrate(tool, "2026-01-01", 60, 15)
    expect second.int_at("readings.0.drift") == 70 and second.int_at("readings.0.adjustment") == -45
    expect second.json_at("readings.0.forecast_per_year.high") == "80.000"
    expect second.text_at("recommendation.due") == "2027-01-01"

    listed = lab.owner.get("{tool}/calibrations")
    expect listed.json_at("items.0") == second.body and listed.json_at("items.1") == first.body
  })
}

test "a calibration is refused unless it's whole, in order and from staff" {
  with_server(() => {
    lab = open_lab()
    tool = lab.add_tool("1")
    body = lab.calibration_body("2027-03-02", [(7, 8)])
    for (good, bad) in [
      (":7,", ":7.5,"),
      (":7,", ":1000000001,"),
      (`"as_left":8,`, ""),
      (`"uncertainty":5`, `"uncertainty":-5`),
      ("25 mm", "5 mm"),
      ("25 mm", "50 mm"),
      (`{"point":"25 mm","as_found":0,"as_left":0,"uncertainty":5},`, ""),
      (lab.standard, "nothing"),
      ("2027-03-02", "2027-03-03"),
    ] {
      expect lab.tess.post("{tool}/calibrations", body.replace(good, bad)).status() == 400
    }

    expect lab.owner.post("{tool}/calibrations", body).status() == 403
    expect lab.tess.post("/tools/nothing/calibrations", body).status() == 404
    expect lab.tess.post("{tool}/calibrations", body).status() == 201
    for date in ["2027-03-01", "2027-03-02"] {
      expect lab.calibrate(tool, date, 0, 0).text_at("error") == "out_of_order"
    }
  })
}

test "a tool is in service through its due date, unless it left out of tolerance" {
  with_server(() => {
    lab = open_lab()
    (tool, broken) = (lab.add_tool("1"), lab.add_tool("2"))
    expect lab.owner.get(tool).text_at("status") == "uncalibrated"

    _ = lab.calibrate(tool, "2026-03-01", 0, 95)
    _ = lab.calibrate(broken, "2026-03-01", 0, 96)
    expect lab.owner.get(tool).text_at("due") == "2027-03-01"
    expect lab.owner.get(tool).text_at("status") == "in_service"
    expect lab.owner.get(broken).json_at("due") == "null"
    expect lab.owner.get(broken).text_at("status") == "do_not_use"

    wait(day)
    expect lab.owner.get(tool).text_at("status") == "overdue"
  })
}

test "a customer is told when their failed tool was likely wrong" {
  with_server(() => {
    lab = open_lab()
    tool = lab.add_tool("1")
    _ = lab.calibrate(tool, "2025-01-01", 0, 0)
    _ = lab.calibrate(tool, "2026-01-01", 190, 0)

    listed = lab.owner.get("{tool}/calibrations")
    expect listed.json_at("items.0.wrong_period")
      == `{"possibly_from":"2025-01-01","likely_from":"2025-07-02","through":"2026-01-01",`
        + `"basis":"steady_drift"}`
    expect listed.json_at("items.1.wrong_period") == "null"
  })
}

test "when two technicians post the same visit at once, it's saved once" {
  with_server(() => {
    lab = open_lab()
    tool = lab.add_tool("1")
    labs = [lab, Lab { ..lab, tess: log_in("boss") }]
    statuses = simulate(only: [], () => tasks.map_index(2, i => {
      labs[i].calibrate(tool, "2026-01-01", i, 0).status()
    }))

    expect statuses.sorted() == [201, 409]
    expect lab.owner.get("{tool}/calibrations").int_at("items.size") == 1
  })
}

fn Lab.calibrate_with_key(self, tool: Str) -> Reply {
  body = @calibration_body("2026-01-01", [(9, 0)])
  @tess.with_header("idempotency-key", tool).post("{tool}/calibrations", body)
}

// This runs many times, each with a different crash, power loss or disk fault.
test "whatever fails, an accepted calibration is kept and a retry doesn't repeat it" {
  with_server(() => {
    lab = open_lab()
    paths = [lab.add_tool("1"), lab.add_tool("2")]
    replies = simulate(() => tasks.map_index(2, i => lab.calibrate_with_key(paths[i])))

    for i, tool in paths {
      if replies[i].end is :status(201) {
        expect lab.owner.get("{tool}/calibrations").json_at("items.0") == replies[i].body
      }

      expect lab.calibrate_with_key(tool).status() == 201
      expect lab.owner.get("{tool}/calibrations").int_at("items.size") == 1
    }
  })
}

test "a history adds up wear and adjustment separately" {
  with_server(() => {
    lab = open_lab()
    tool = lab.add_tool("1")
    expect lab.history(tool, "drift").is_empty()

    _ = lab.calibrate(tool, "2022-01-01", 50, 0)
    _ = lab.calibrate(tool, "2023-01-01", 20, 20)
    _ = lab.calibrate(tool, "2024-01-01", 45, -5)
    _ = lab.calibrate(tool, "2025-01-01", -80, 0, adjusted_between: true)
    _ = lab.calibrate(tool, "2026-01-01", 15, 15)
    expect lab.history(tool, "drift") == ["null", "20", "25", "null", "15"]
    expect lab.history(tool, "total_drift") == ["0", "20", "45", "45", "60"]
    expect lab.history(tool, "total_adjustment") == ["-50", "-50", "-100", "-20", "-20"]
    expect lab.owner.get("{tool}/drift").int_at("points.1.visits.4.total_drift") == 0
  })
}
