// These tests run the real server on a simulated network, disk and clock.
import json
import random
import tasks
import server/access_test { Customer }
import server/request_search
import server/scenarios { Reply, TestClient, anonymous, as_user, day, kill, start, wait }
import server/two_worlds
import ./scenes/benches { Bench, open_bench, passing_bench, usual_bench }
import ./scenes/laboratory {
  Kind, Lab, add_account, all_pages, column, conflict_of, days_of, extend, first_account, id_of,
  lift, log_in, micrometer, open_lab, serials, set_password,
}

pub fn with_server(scenario: fn()) {
  scenarios.run(main, settings: ["MANAGER_NAME=boss", "MANAGER_PASSWORD=boss password"], scenario)
}

// ## Shifts

test "tools that jump together point to their standard, and tools that wear together don't"
    with scenarios {
  with_server(() => {
    lab = open_lab()
    faulty = lab.with_standard("Dropped")
    paths = List.filled_by(10, i => lab.add_tool("{i}"))
    for (date, as_found) in [("2023-01-01", 0), ("2024-01-01", 30), ("2025-01-01", 30)] {
      for tool in paths { _ = lab.calibrate(tool, date, as_found, 0) }
    }

    // Half are measured against each standard, and they're posted out of order.
    for i in 0..5 { _ = lab.calibrate(paths[i], "2026-01-0{5 - i}", 30, 0) }
    expect lab.tess.get("/shifts").int_at("items.size") == 0
    jumps = List.filled_by(5, i => faulty.calibrate(paths[5 + i], "2026-01-0{5 - i}", -20, 0))

    found = lab.tess.get("/shifts")
    expect found.int_at("items.size") == 1 and found.text_at("items.0.standard") == faulty.standard
    expect found.text_at("items.0.direction") == "down"
      and found.int_at("items.0.tools_shifted") == 5
    expect found.text_at("items.0.from") == "2026-01-01"
      and found.text_at("items.0.through") == "2026-01-05"
    expect lab.tess.get("/shifts?from=2026-01-02").int_at("items.size") == 0

    uses =
      lab.tess.get("/standards/{faulty.standard}/calibrations?from=2026-01-02&through=2026-01-04")
    expect uses.int_at("items.size") == 3
      and uses.text_at("items.0.calibration") == jumps[3].text_at("id")
    expect lab.tess.get("/standards/nothing/calibrations").status() == 404

    _ = lab.withdraw(paths[5], id_of(jumps[0]))
    expect lab.tess.get("/shifts").int_at("items.size") == 0
  })
}

test "one tool that keeps leaving its forecast doesn't make a standard suspect" with scenarios {
  with_server(() => {
    lab = open_lab()
    tool = lab.add_tool("1")
    for i in 1..=8 { _ = lab.calibrate(tool, "2026-01-0{i}", 10.pow(i), 0) }

    uses = lab.tess.get("/standards/{lab.standard}/calibrations")
    for i in 2..8 { expect uses.json_at("items.{i}.departure.up") == "true" }
    expect lab.tess.get("/shifts").int_at("items.size") == 0
  })
}

fn Lab.shifts(self) -> List<Text> {
  found = @tess.get("/shifts")
  List.filled_by(found.int_at("items.size"), i => {
    ["standard_name", "direction", "from", "through", "tools_shifted", "tools_compared"]
      .map(field => found.json_at("items.{i}.{field}").replace("\"", ""))
      .join(" ")
  })
}

// Gives five tools the usual tool's history, and then the opposite failure against A.
fn Bench.add_fault_and_echo(self) {
  paths = @a.add_five_tools()
  for (lab, date, as_found) in [
    (@a, "2023-01-01", 0),
    (@a, "2024-01-01", 10),
    (@b, "2025-01-01", 200),
    (@a, "2025-05-01", -190),
  ] {
    for tool in paths {
      expect lab.calibrate(tool, date, as_found, 0).status() == 201
    }
  }
}

test "a recalled fault leaves the report with its echo, until the recall is lifted" with scenarios {
  with_server(() => {
    bench = open_bench()
    both: List<Text> = [
      "B up 2025-01-01 2025-01-01 5 5",
      "Blocks acme down 2025-05-01 2025-05-01 5 5",
    ]
    recall = if each(true, false) {
      bench.add_fault_and_echo()
      expect bench.a.shifts() == both
      bench.recall()
    } else {
      early = bench.recall()
      bench.add_fault_and_echo()
      early
    }

    expect bench.a.shifts().is_empty()
    _ = lift(bench.boss, recall)
    expect bench.a.shifts() == both
  })
}

test "tools with tainted spans don't hide a shift among the others" with scenarios {
  with_server(() => {
    bench = open_bench()
    Bench { a, b, .. } = bench
    paths = List.filled_by(8, i => a.add_tool("serial {i}"))
    for tool in paths { _ = a.calibrate(tool, "2024-01-01", 0, 0) }
    for i, tool in paths { _ = [a, b][i / 5].calibrate(tool, "2025-01-01", 0, 0) }
    for i, tool in paths { _ = a.calibrate(tool, "2026-01-01", [80, 0][i / 5], 0) }
    expect a.shifts().is_empty()

    _ = bench.recall()
    expect a.shifts() == ["Blocks acme up 2026-01-01 2026-01-01 5 5"]
  })
}

fn Lab.add_five_tools(self) -> List<Text> { List.filled_by(5, i => @add_tool("serial {i}")) }

// Each is found and left with this error.
fn Lab.calibrate_all(self, paths: [Text], date: Str, error: Int) {
  for tool in paths { expect @calibrate(tool, date, error, error).status() == 201 }
}

test "recalled readings don't make a good standard suspect" with scenarios {
  with_server(() => {
    bench = open_bench()
    Bench { boss, a, b, .. } = bench
    paths = a.add_five_tools()
    b.calibrate_all(paths, "2024-01-01", 60)
    a.calibrate_all(paths, "2025-01-01", 0)
    is_recalled_last = each(false, true)
    if is_recalled_last { a.calibrate_all(paths, "2026-01-01", 0) }
    recall = bench.recall("2024-01-01", "2024-01-01")
    if not is_recalled_last { a.calibrate_all(paths, "2026-01-01", 0) }
    expect a.shifts().is_empty()

    uses = a.tess.get("/standards/{a.standard}/calibrations?from=2026-01-01")
    expect column(uses, "departure.up") == ["true", "true", "true", "true", "true"]
    kill()
    start([])
    expect a.shifts().is_empty()

    _ = lift(boss, recall)
    expect a.shifts() == ["Blocks acme up 2026-01-01 2026-01-01 5 5"]
  })
}

test "recalled readings don't hide a real shift" with scenarios {
  with_server(() => {
    bench = open_bench()
    Bench { a, b, .. } = bench
    paths = a.add_five_tools()
    for date in ["2022-01-01", "2023-01-01"] { a.calibrate_all(paths, date, 0) }
    b.calibrate_all(paths, "2024-01-01", 60)
    a.calibrate_all(paths, "2025-01-01", 0)
    _ = bench.recall("2024-01-01", "2024-01-01")
    a.calibrate_all(paths, "2026-01-01", 70)
    expect a.shifts() == ["Blocks acme up 2026-01-01 2026-01-01 5 5"]
  })
}

test "a lender's withdrawn or recalled readings make no shift among its borrowers" with scenarios {
  with_server(() => {
    bench = open_bench()
    Bench { a, b, tool, .. } = bench
    _ = a.calibrate(tool, "2023-01-01", 0, 0)
    _ = b.calibrate(tool, "2024-01-01", 60, 0)
    paths = a.add_five_tools()
    a.calibrate_all(paths, "2024-02-01", 0)
    if each(true, false) {
      _ = bench.recall("2024-01-01", "2024-01-01")
    } else {
      a.withdraw_latest(tool, no_visit: each(false, true))
    }

    a.calibrate_all(paths, "2025-02-01", 0)
    expect a.shifts().is_empty()
  })
}

test "a lender's readings make no shift if they're withdrawn just as its borrowers are posted"
    with scenarios {
  with_server(() => {
    Bench { a, tool, .. } = open_bench()
    _ = a.calibrate(tool, "2023-01-01", 0, 0)
    mistake = a.calibrate(tool, "2024-01-01", 60, 0)
    paths = a.add_five_tools()
    statuses = simulate(only: [], () => tasks.map_index(6, i => {
      if i == 5 { return a.withdraw(tool, id_of(mistake)).status() }
      a.calibrate(paths[i], "2024-02-01", 0, 0).status()
    }))

    a.calibrate_all(paths, "2025-02-01", 0)
    expect statuses.all(it => it == 201) and a.shifts().is_empty()
  })
}

fn five_points(name: Str) -> Kind {
  tolerances = ["0", "1", "2", "3", "4"].map(point => (point, 100))
  Kind(name, tolerances, max_interval_days: 1000, uncertainty: 5)
}

// Adds a tool that holds still for a year, and then moves by these amounts at its points.
fn Lab.add_moved_tool(self, serial: Str, moves: [Int]) {
  tool = @add_tool(serial)
  for date in ["2024-01-01", "2025-01-01"] { expect @calibrate(tool, date, 0, 0).status() == 201 }
  moved = @calibration_body("2026-01-01", moves.map(by => (by, 0)))
  expect @tess.post("{tool}/calibrations", moved).status() == 201
}

test "tools of a model that each move at a different point haven't shifted together"
    with scenarios {
  with_server(() => {
    lab = open_lab().with_model(five_points("Caliper"))
    for i in 0..5 {
      lab.add_moved_tool("{i}", List.filled_by(5, at => if at == i { 50 } else { 0 }))
    }

    expect lab.tess.get("/shifts").int_at("items.size") == 0
  })
}

// A faulty standard moves the tools of a model at the same point, and chance moves them anywhere.
test "a shift is reported just when enough tools moved with the others of their model" (seed: u64)
    with scenarios {
  with_server(() => {
    var rng = random.new(seed), up = 0, down = 0
    lab = open_lab()
    (fault, chance) = (50 * rng.below(3) - 50, 2 + rng.below(2))
    for name in ["Caliper", "Dial"] {
      (of_model, faulty_point) = (lab.with_model(five_points(name)), rng.below(5))
      var moved = List<List<Int>>()
      for i in 0..4 {
        var moves = List.filled(5, 0)
        for edit it in moves {
          if rng.below(chance) == 0 { it = 100 * rng.below(2) - 50 }
        }

        if fault != 0 and rng.below(4) > 0 { moves[faulty_point] = fault }
        of_model.add_moved_tool("{i}", moves)
        moved.push(moves)
      }

      up += most_at_one_point(moved, 50)
      down += most_at_one_point(moved, -50)
    }

    // Two thirds of eight tools is six.
    expected = [("up", up), ("down", down)].filter(it => it.1 >= 6).map(it => "{it.0} {it.1}")
    found = lab.tess.get("/shifts")
    expect expected == List.filled_by(found.int_at("items.size"), i => {
      "{found.text_at("items.{i}.direction")} {found.int_at("items.{i}.tools_shifted")}"
    })
  })
}

fn most_at_one_point(moved: [List<Int>], by: Int) -> Int {
  List.filled_by(5, at => moved.count(moves => moves[at] == by)).max() else panic("there are five")
}

// ## Other customers' tools
// These play a scene twice, and fail if Bolt is sent anything different on any route.

// Gives Bolt two tools, so that both lists have a second page. One of them fails.
fn add_bolts_tools(edit worlds: two_worlds.Worlds, bolt: Lab) {
  tool = bolt.add_tool("1")
  _ = bolt.add_tool("2")
  _ = bolt.calibrate(tool, "2024-01-01", 0, 0)
  _ = bolt.calibrate(tool, "2025-01-01", 120, 0)
  worlds.also_get(["/tools?limit=1", "{tool}/calibrations?limit=1"])
}

test "a customer can't tell that another has tools which have nothing to lend" with scenarios {
  two_worlds.run(with_server, worlds => {
    (acme, elsewhere, boss) = (open_lab(), open_lab("cogs"), log_in("boss"))
    bolt = acme.for_customer("bolt")
    _ = worlds.secretly(owner: acme.owner, outsiders: [bolt.owner, anonymous()], () => {
      // Its spans are unknown, too late or withdrawn.
      tool = acme.add_tool("1")
      _ = acme.calibrate(tool, "2021-01-01", 0, 0)
      _ = acme.calibrate(tool, "2022-01-01", 70, 0, adjusted_between: true)
      _ = acme.withdraw(tool, id_of(acme.calibrate(tool, "2023-01-01", 70, 0)))
      _ = acme.calibrate(tool, "2023-01-01", 0, 0, adjusted_between: true)
      _ = acme.calibrate(tool, "2025-01-02", 70, 0)

      other_model = Lab { ..acme, model: elsewhere.model }.add_tool("1")
      _ = acme.calibrate(other_model, "2021-01-01", 0, 0)
      _ = acme.calibrate(other_model, "2022-01-01", 70, 0)
      expect extend(boss, other_model, 30).status() == 200
      acme.register("2")
    })

    add_bolts_tools(edit worlds, bolt)
  })
}

test "a borrowed span says nothing else about the tool that it came from" with scenarios {
  two_worlds.run(with_server, worlds => {
    acme = open_lab()
    bolt = acme.for_customer("bolt")

    // Each wears by 30 in a year, but only the second fails.
    _ = worlds.secretly_either(
      owner: acme.owner,
      outsiders: [bolt.owner],
      () => wear_by_thirty(acme, "sound", 2021, from: 0),
      () => wear_by_thirty(acme, "faulty", 2022, from: 80),
    )

    add_bolts_tools(edit worlds, bolt)
  })
}

test "a customer learns nothing of a recall but which of their own calibrations it covers"
    with scenarios {
  two_worlds.run(with_server, worlds => {
    (acme, boss) = (open_lab(), log_in("boss"))
    bolt = acme.for_customer("bolt")
    _ = acme.calibrate(acme.add_tool("1"), "2025-02-01", 0, 0)

    // Both cover Bolt's second calibration, and only one covers Acme's.
    _ = worlds.secretly_either(
      owner: boss,
      outsiders: [bolt.owner],
      () => boss.post("/recalls", acme.recall_body("2025-01-01", "2025-01-01")),
      () => boss.post("/recalls", acme.recall_body("2024-06-01").replace("dropped", "rusty")),
    )

    add_bolts_tools(edit worlds, bolt)
    worlds.also_get(["/tools?status=recalled&limit=1", "/tools?status=uncalibrated&limit=1"])
  })
}

fn wear_by_thirty(lab: Lab, serial: Str, year: Int, from: Int) -> Reply {
  tool = lab.add_tool(serial)
  _ = lab.calibrate(tool, "{year}-01-01", 0, from)
  lab.calibrate(tool, "{year + 1}-01-01", from + 30, 0)
}

// ## Every route

// The next tests find each route by themselves. If one can't make a request work, send it here.
fn set_up_customer(name: Str) -> Customer {
  lab = open_lab(name)
  same = json.object().put("old_password", "{name} password").put("new_password", "{name} password")
  _ = lab.owner.post("/password", same.finish())

  // The tests send this again, which would sign the customer out if it were their own account.
  boss = log_in("boss")
  _ = set_password(boss, add_account(boss, "forgetful-{name}", "customer"), "a new password")

  tool = lab.add_tool("{name}'s tool")
  _ = lab.calibrate(tool, "2025-01-01", 0, 0)
  _ = lab.calibrate(tool, "2026-01-01", 120, 0, adjusted_between: false)
  _ = lab.calibrate(tool, "2026-06-01", 0, 0, adjusted_between: true)
  _ = lab.withdraw(tool, id_of(lab.calibrate(tool, "2026-07-01", 0, 0)))
  _ = boss.post("/recalls", lab.recall_body("2026-01-01", "2026-01-01"))
  _ = extend(boss, tool, 30)
  spare = log_in(name)
  owner = log_in(name)

  // A lift only works once, so the access test needs it to come last.
  _ = lift(boss, boss.post("/recalls", lab.recall_body()))
  Customer {
    people: [owner],
    staff: [boss, lab.tess],
    staff_only: [
      "/accounts/*", "/standards/*", "/models", "/shifts", "POST /tools/*",
      "/tools/:id/withdrawals", "/recalls/*",
    ],
    leavers: [(spare, spare.new_request("POST", "/logout", ""))],
  }
}

test "each route keeps customers apart" with scenarios {
  set_time_limit(5m)
  access_test.run(with_server, set_up_customer)
}

// This sends thousands of generated requests, and fails if one breaks a rule in state.stet, causes
// a panic or gets a 500.
test "no sequence of requests breaks a rule" (seed: request_search.Seed) with scenarios {
  request_search.run(with_server, seed, set_up_customer)
}
