// Reporting a standard against which many tools have shifted together.
import random
import tasks
import server/scenarios { kill, start }
import ../main { with_server }
import ./benches { Bench, open_bench }
import ./laboratory { Kind, Lab, column, gauge, id_of, lift, open_lab }

with scenarios

fn Lab.shifts(self, query: Str = "") -> List<Text> {
  found = @tess.get("/shifts{query}")
  List.filled_by(found.int_at("items.size"), i => {
    ["standard_name", "direction", "from", "through", "tools_shifted", "tools_compared"]
      .map(field => found.json_at("items.{i}.{field}").replace("\"", ""))
      .join(" ")
  })
}

fn Lab.add_five_tools(self) -> List<Text> { List.filled_by(5, i => @add_tool("serial {i}")) }

// Each is found and left with this error.
fn Lab.calibrate_all(self, paths: [Text], date: Str, error: Int) {
  for tool in paths { expect @calibrate(tool, date, error, error).status() == 201 }
}

test "tools that jump together point to their standard, and tools that wear together don't" {
  with_server(() => {
    lab = open_lab()
    faulty = lab.with_standard("Dropped")
    paths = List.filled_by(10, i => lab.add_tool("{i}"))
    for (date, as_found) in [("2023-01-01", 0), ("2024-01-01", 30), ("2025-01-01", 30)] {
      for tool in paths { _ = lab.calibrate(tool, date, as_found, 0) }
    }

    // Half are measured against each standard, and they're posted out of order.
    for i in 0..5 { _ = lab.calibrate(paths[i], "2026-01-0{5 - i}", 30, 0) }
    expect lab.tess.get("/shifts").int_at("items.size") == 0
    jumps = List.filled_by(5, i => faulty.calibrate(paths[5 + i], "2026-01-0{5 - i}", -20, 0))

    found = lab.tess.get("/shifts")
    expect found.int_at("items.size") == 1 and found.text_at("items.0.standard") == faulty.standard
    expect found.text_at("items.0.direction") == "down"
      and found.int_at("items.0.tools_shifted") == 5
    expect found.text_at("items.0.from") == "2026-01-01"
      and found.text_at("items.0.through") == "2026-01-05"
    expect lab.tess.get("/shifts?from=2026-01-02").int_at("items.size") == 0

    uses =
      lab.tess.get("/standards/{faulty.standard}/calibrations?from=2026-01-02&through=2026-01-04")
    expect uses.int_at("items.size") == 3
      and uses.text_at("items.0.calibration") == jumps[3].text_at("id")
    expect lab.tess.get("/standards/nothing/calibrations").status() == 404

    _ = lab.withdraw(paths[5], id_of(jumps[0]))
    expect lab.tess.get("/shifts").int_at("items.size") == 0
  })
}

test "one tool that keeps leaving its forecast doesn't make a standard suspect" {
  with_server(() => {
    lab = open_lab()
    tool = lab.add_tool("1")
    for i in 1..=8 { _ = lab.calibrate(tool, "2026-01-0{i}", 10.pow(i), 0) }

    uses = lab.tess.get("/standards/{lab.standard}/calibrations")
    for i in 2..8 { expect uses.json_at("items.{i}.departure.up") == "true" }
    expect lab.tess.get("/shifts").int_at("items.size") == 0
  })
}

test "a report only covers the dates that are asked for, which may be none" {
  with_server(() => {
    lab = open_lab().with_model(gauge()).with_standard("B")
    paths = lab.add_five_tools()
    for (date, error) in [("2024-01-01", 0), ("2025-01-01", 0), ("2026-01-01", 70)] {
      lab.calibrate_all(paths, date, error)
    }

    expect lab.shifts("?through=2026-01-01") == ["B up 2026-01-01 2026-01-01 5 5"]
    for query in ["?through=2025-12-31", "?from=2026-01-02&through=2025-12-31"] {
      found = lab.tess.get("/shifts{query}")
      expect found.status() == 200 and found.json_at("items") == "[]"
    }
  })
}

// ## After a recall or a withdrawal

// Gives five tools the usual tool's history, and then the opposite failure against A.
fn Bench.add_fault_and_echo(self) {
  paths = @a.add_five_tools()
  for (lab, date, as_found) in [
    (@a, "2023-01-01", 0),
    (@a, "2024-01-01", 10),
    (@b, "2025-01-01", 200),
    (@a, "2025-05-01", -190),
  ] {
    for tool in paths {
      expect lab.calibrate(tool, date, as_found, 0).status() == 201
    }
  }
}

test "a recalled fault leaves the report with its echo, until the recall is lifted" {
  with_server(() => {
    bench = open_bench()
    both: List<Text> = [
      "B up 2025-01-01 2025-01-01 5 5",
      "Blocks acme down 2025-05-01 2025-05-01 5 5",
    ]
    recall = if each(true, false) {
      bench.add_fault_and_echo()
      expect bench.a.shifts() == both
      bench.recall()
    } else {
      early = bench.recall()
      bench.add_fault_and_echo()
      early
    }

    expect bench.a.shifts().is_empty()
    _ = lift(bench.boss, recall)
    expect bench.a.shifts() == both
  })
}

test "tools with tainted spans don't hide a shift among the others" {
  with_server(() => {
    bench = open_bench()
    Bench { a, b, .. } = bench
    paths = List.filled_by(8, i => a.add_tool("serial {i}"))
    for tool in paths { _ = a.calibrate(tool, "2024-01-01", 0, 0) }
    for i, tool in paths { _ = [a, b][i / 5].calibrate(tool, "2025-01-01", 0, 0) }
    for i, tool in paths { _ = a.calibrate(tool, "2026-01-01", [80, 0][i / 5], 0) }
    expect a.shifts().is_empty()

    _ = bench.recall()
    expect a.shifts() == ["Blocks acme up 2026-01-01 2026-01-01 5 5"]
  })
}

test "recalled readings don't make a good standard suspect" {
  with_server(() => {
    bench = open_bench()
    Bench { boss, a, b, .. } = bench
    paths = a.add_five_tools()
    b.calibrate_all(paths, "2024-01-01", 60)
    a.calibrate_all(paths, "2025-01-01", 0)
    is_recalled_last = each(false, true)
    if is_recalled_last { a.calibrate_all(paths, "2026-01-01", 0) }
    recall = bench.recall("2024-01-01", "2024-01-01")
    if not is_recalled_last { a.calibrate_all(paths, "2026-01-01", 0) }
    expect a.shifts().is_empty()

    uses = a.tess.get("/standards/{a.standard}/calibrations?from=2026-01-01")
    expect column(uses, "departure.up") == ["true", "true", "true", "true", "true"]
    kill()
    start([])
    expect a.shifts().is_empty()

    _ = lift(boss, recall)
    expect a.shifts() == ["Blocks acme up 2026-01-01 2026-01-01 5 5"]
  })
}

test "recalled readings don't hide a real shift" {
  with_server(() => {
    bench = open_bench()
    Bench { a, b, .. } = bench
    paths = a.add_five_tools()
    for date in ["2022-01-01", "2023-01-01"] { a.calibrate_all(paths, date, 0) }
    b.calibrate_all(paths, "2024-01-01", 60)
    a.calibrate_all(paths, "2025-01-01", 0)
    _ = bench.recall("2024-01-01", "2024-01-01")
    a.calibrate_all(paths, "2026-01-01", 70)
    expect a.shifts() == ["Blocks acme up 2026-01-01 2026-01-01 5 5"]
  })
}

test "a lender's withdrawn or recalled readings make no shift among its borrowers" {
  with_server(() => {
    bench = open_bench()
    Bench { a, b, tool, .. } = bench
    _ = a.calibrate(tool, "2023-01-01", 0, 0)
    _ = b.calibrate(tool, "2024-01-01", 60, 0)
    paths = a.add_five_tools()
    a.calibrate_all(paths, "2024-02-01", 0)
    if each(true, false) {
      _ = bench.recall("2024-01-01", "2024-01-01")
    } else {
      a.withdraw_latest(tool, no_visit: each(false, true))
    }

    a.calibrate_all(paths, "2025-02-01", 0)
    expect a.shifts().is_empty()
  })
}

test "a lender's readings make no shift if they're withdrawn just as its borrowers are posted" {
  with_server(() => {
    Bench { a, tool, .. } = open_bench()
    _ = a.calibrate(tool, "2023-01-01", 0, 0)
    mistake = a.calibrate(tool, "2024-01-01", 60, 0)
    paths = a.add_five_tools()
    statuses = simulate(only: [], () => tasks.map_index(6, i => {
      if i == 5 { return a.withdraw(tool, id_of(mistake)).status() }
      a.calibrate(paths[i], "2024-02-01", 0, 0).status()
    }))

    a.calibrate_all(paths, "2025-02-01", 0)
    expect statuses.all(it => it == 201) and a.shifts().is_empty()
  })
}

// ## Models with several points

fn five_points(name: Str) -> Kind {
  tolerances = ["0", "1", "2", "3", "4"].map(point => (point, 100))
  Kind(name, tolerances, max_interval_days: 1000, uncertainty: 5)
}

// Adds a tool that holds still for a year, and then moves by these amounts at its points.
fn Lab.add_moved_tool(self, serial: Str, moves: [Int]) {
  tool = @add_tool(serial)
  for date in ["2024-01-01", "2025-01-01"] { expect @calibrate(tool, date, 0, 0).status() == 201 }
  moved = @calibration_body("2026-01-01", moves.map(by => (by, 0)))
  expect @tess.post("{tool}/calibrations", moved).status() == 201
}

test "tools of a model that each move at a different point haven't shifted together" {
  with_server(() => {
    lab = open_lab().with_model(five_points("Caliper"))
    for i in 0..5 {
      lab.add_moved_tool("{i}", List.filled_by(5, at => if at == i { 50 } else { 0 }))
    }

    expect lab.tess.get("/shifts").int_at("items.size") == 0
  })
}

fn most_at_one_point(moved: [List<Int>], by: Int) -> Int {
  List.filled_by(5, at => moved.count(moves => moves[at] == by)).max() else panic("there are five")
}

// A faulty standard moves the tools of a model at the same point, and chance moves them anywhere.
test "a shift is reported just when enough tools moved with the others of their model" (seed: u64) {
  with_server(() => {
    var rng = random.new(seed), up = 0, down = 0
    lab = open_lab()
    (fault, chance) = (50 * rng.below(3) - 50, 2 + rng.below(2))
    for name in ["Caliper", "Dial"] {
      (of_model, faulty_point) = (lab.with_model(five_points(name)), rng.below(5))
      var moved = List<List<Int>>()
      for i in 0..4 {
        var moves = List.filled(5, 0)
        for edit it in moves {
          if rng.below(chance) == 0 { it = 100 * rng.below(2) - 50 }
        }

        if fault != 0 and rng.below(4) > 0 { moves[faulty_point] = fault }
        of_model.add_moved_tool("{i}", moves)
        moved.push(moves)
      }

      up += most_at_one_point(moved, 50)
      down += most_at_one_point(moved, -50)
    }

    // Two thirds of eight tools is six.
    expected = [("up", up), ("down", down)].filter(it => it.1 >= 6).map(it => "{it.0} {it.1}")
    found = lab.tess.get("/shifts")
    expect expected == List.filled_by(found.int_at("items.size"), i => {
      "{found.text_at("items.{i}.direction")} {found.int_at("items.{i}.tools_shifted")}"
    })
  })
}
