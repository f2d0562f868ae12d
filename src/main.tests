// These tests run the real server on a simulated network, disk and clock.
import json
import server/scenarios { TestClient, anonymous, as_user, kill, start }

fn with_server(scenario: fn()) {
  scenarios.run(main, settings: ["MANAGER_NAME=boss", "MANAGER_PASSWORD=boss password"], scenario)
}

fn log_in(name: Str) -> TestClient {
  as_user(name)
    .with_login(anonymous().post("/login", "name={name}&password={name}+password", :form))
}

// ## Accounts

// Has the manager add an account, and returns its id.
fn add_account(boss: TestClient, name: Str, role: Str) -> Text {
  body = json.object().put("name", name).put("password", "{name} password").put("role", role)
  boss.post("/accounts", body.finish()).text_at("id")
}

test "only a manager adds accounts, and only staff list them" with scenarios {
  with_server(() => {
    boss = log_in("boss")
    _ = add_account(boss, "tess", "technician")
    _ = add_account(boss, "acme", "customer")
    (tess, acme) = (log_in("tess"), log_in("acme"))

    another = `{"name":"mallory","password":"mallory password","role":"manager"}`
    expect tess.post("/accounts", another).status() == 403
    expect acme.post("/accounts", another).status() == 403
    expect acme.get("/accounts").status() == 403
    expect acme.post("/standards", `{"name":"Blocks"}`).status() == 403

    first = tess.get("/accounts?limit=2")
    expect first.text_at("items.1.role") == "technician"
    rest = tess.get("/accounts?cursor={first.text_at("next")}")
    expect rest.text_at("items.0.name") == "acme" and rest.json_at("next") == "null"
  })
}

test "a disabled technician is shut out until they're enabled" with scenarios {
  with_server(() => {
    boss = log_in("boss")
    path = "/accounts/{add_account(boss, "tess", "technician")}/disabled"
    tess = log_in("tess")
    expect tess.put(path, `{"disabled":true}`).status() == 403
    expect boss.put(path, `{"disabled":true}`).status() == 204
    expect tess.get("/standards").status() == 401
    expect boss.put(path, `{"disabled":false}`).status() == 204
    expect log_in("tess").get("/standards").status() == 200
  })
}

test "a customer replaces the password that the manager gave them" with scenarios {
  with_server(() => {
    _ = add_account(log_in("boss"), "acme", "customer")
    change = `{"old_password":"acme password","new_password":"something better"}`
    expect log_in("acme").post("/password", change).status() == 200
    expect anonymous().post("/login", "name=acme&password=acme+password", :form).status() == 401
    expect anonymous().post("/login", "name=acme&password=something+better", :form).status() == 200
  })
}

// ## Standards and models

test "a standard needs a login and a name of its own, and survives a crash" with scenarios {
  with_server(() => {
    boss = log_in("boss")
    expect anonymous().post("/standards", `{"name":"Blocks"}`).status() == 401
    expect boss.post("/standards", `{"name":" "}`).status() == 400
    expect boss.post("/standards", `{"name":"Blocks"}`).status() == 201

    kill()
    start([])
    expect boss.get("/standards").text_at("items.0.name") == "Blocks"
    expect boss.post("/standards", `{"name":"Blocks"}`).text_at("error") == "taken"
  })
}

const micrometer = `{"name":"Micrometer","unit":"um","interval_days":365,"max_interval_days":1000,`
  + `"points":[{"name":"5 mm","tolerance":100},{"name":"25 mm","tolerance":200}]}`

test "a model has distinct points, whole tolerances and intervals that agree" with scenarios {
  with_server(() => {
    boss = log_in("boss")
    for (good, bad) in [
      ("25 mm", "5 mm"),
      (":200", ":0"),
      (":200", ":200.5"),
      (":365", ":1001"),
      (`{"name":"5 mm","tolerance":100},{"name":"25 mm","tolerance":200}`, ""),
    ] {
      expect boss.post("/models", micrometer.replace(good, bad)).status() == 400
    }

    expect boss.post("/models", micrometer).status() == 201
    expect boss.post("/models", micrometer).text_at("error") == "taken"
    expect boss.get("/models").int_at("items.0.points.1.tolerance") == 200
  })
}
