// A setting for the scenes that need a second standard, a manager or a tool with a past.
import server/scenarios { Reply, TestClient }
import ./laboratory { Lab, conflict_of, days_of, extend, log_in, open_lab }

// A laboratory with a gauge's model and two standards. It's `a` with the first, and `b` with the
// second, which is the one that gets recalled.
pub data Bench { boss: TestClient, a: Lab, b: Lab, tool: Text }

pub fn open_bench() -> Bench {
  (a, tool) = open_lab().add_gauge()
  Bench { boss: log_in("boss"), b: a.with_standard("B"), a, tool }
}

// Its tool has had two calibrations against A, and then failed against B.
pub fn usual_bench() -> Bench {
  bench = open_bench()
  Bench { a, b, tool, .. } = bench
  _ = a.calibrate(tool, "2023-01-01", 0, 0)
  expect days_of(a.calibrate(tool, "2024-01-01", 10, 0)) == 547
  expect days_of(b.calibrate(tool, "2025-01-01", 200, 0)) == 111
  bench
}

// Its tool has passed twice, and has 547 days.
pub fn passing_bench() -> Bench {
  bench = open_bench()
  _ = bench.a.calibrate(bench.tool, "2023-01-01", 0, 0)
  _ = bench.a.calibrate(bench.tool, "2024-01-01", 10, 0)
  expect bench.terms() == "547 days, overdue 2025-07-01"
  bench
}

pub fn Bench.recall(self, from: Str = "2025-01-01", through: Str = "2025-03-31") -> Reply {
  @boss.post("/recalls", @b.recall_body(from, through))
}

// What its owner sees of the tool's interval, status, due date and any extension.
pub fn Bench.terms(self) -> Text {
  shown = @a.owner.get(@tool)
  terms = "{shown.int_at("interval_days")} days, {@a.fitness(@tool)}"
  if shown.json_at("extension") == "null" { return terms }
  "{terms}, extended by {shown.int_at("extension.days")}"
}

// Asks for an extension, and returns whether it's refused because the tool has failed.
pub fn Bench.is_refused(self, days: Int) -> Bool {
  before = @terms()
  reply = extend(@boss, @tool, days)
  if reply.status() == 200 { return false }
  expect conflict_of(reply) == "not_extendable" and @terms() == before
  expect reply.text_at("message").contains("arrived out of tolerance")
  true
}
