// These tests find each route by themselves, and call it on the real server in a simulation. The
// scenes on particular subjects are in scenes/.
import json
import server/access_test { Customer }
import server/request_search
import server/scenarios
import ./scenes/laboratory { add_account, extend, id_of, lift, log_in, open_lab, set_password }

with scenarios

pub fn with_server(scenario: fn()) {
  scenarios.run(main, settings: ["MANAGER_NAME=boss", "MANAGER_PASSWORD=boss password"], scenario)
}

// If a test can't make a request work, send it here.
fn set_up_customer(name: Str) -> Customer {
  lab = open_lab(name)
  same = json.object().put("old_password", "{name} password").put("new_password", "{name} password")
  _ = lab.owner.post("/password", same.finish())

  // The tests send this again, which would sign the customer out if it were their own account.
  boss = log_in("boss")
  _ = set_password(boss, add_account(boss, "forgetful-{name}", "customer"), "a new password")

  tool = lab.add_tool("{name}'s tool")
  _ = lab.calibrate(tool, "2025-01-01", 0, 0)
  _ = lab.calibrate(tool, "2026-01-01", 120, 0, adjusted_between: false)
  _ = lab.calibrate(tool, "2026-06-01", 0, 0, adjusted_between: true)
  _ = lab.withdraw(tool, id_of(lab.calibrate(tool, "2026-07-01", 0, 0)))
  _ = boss.post("/recalls", lab.recall_body("2026-01-01", "2026-01-01"))
  _ = extend(boss, tool, 30)
  spare = log_in(name)
  owner = log_in(name)

  // A lift only works once, so the access test needs it to come last.
  _ = lift(boss, boss.post("/recalls", lab.recall_body()))
  Customer {
    people: [owner],
    staff: [boss, lab.tess],
    staff_only: [
      "/accounts/*", "/standards/*", "/models", "/shifts", "POST /tools/*",
      "/tools/:id/withdrawals", "/recalls/*",
    ],
    leavers: [(spare, spare.new_request("POST", "/logout", ""))],
  }
}

test "each route keeps customers apart" {
  set_time_limit(5m)
  access_test.run(with_server, set_up_customer)
}

// This sends thousands of generated requests, and fails if one breaks a rule in rules.stet, causes
// a panic or gets a 500.
test "no sequence of requests breaks a rule" (seed: request_search.Seed) {
  request_search.run(with_server, seed, set_up_customer)
}
