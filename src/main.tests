// These tests run the real server on a simulated network, disk and clock.
import server/scenarios { TestClient, anonymous, as_user, kill, start }

fn with_server(scenario: fn()) {
  scenarios.run(main, settings: ["MANAGER_NAME=boss", "MANAGER_PASSWORD=boss password"], scenario)
}

fn log_in(name: Str) -> TestClient {
  as_user(name)
    .with_login(anonymous().post("/login", "name={name}&password={name}+password", :form))
}

test "a standard needs a login and a name of its own, and survives a crash" with scenarios {
  with_server(() => {
    boss = log_in("boss")
    expect anonymous().post("/standards", `{"name":"Blocks"}`).status() == 401
    expect boss.post("/standards", `{"name":" "}`).status() == 400
    expect boss.post("/standards", `{"name":"Blocks"}`).status() == 201

    kill()
    start([])
    expect boss.post("/standards", `{"name":"Blocks"}`).text_at("error") == "taken"
  })
}
