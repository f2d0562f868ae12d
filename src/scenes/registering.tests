// Registering standards, models and tools.
import json
import tasks
import server/scenarios { anonymous, kill, start }
import ../main { with_server }
import ./laboratory { Lab, conflict_of, log_in, micrometer, open_lab }

with scenarios

test "a standard needs a login and a name of its own, and survives a crash" {
  with_server(() => {
    boss = log_in("boss")
    expect anonymous().post("/standards", `{"name":"Blocks"}`).status() == 401
    expect boss.post("/standards", `{"name":" "}`).status() == 400
    expect boss.post("/standards", `{"name":"Blocks"}`).status() == 201

    kill()
    start([])
    expect boss.get("/standards").text_at("items.0.name") == "Blocks"
    expect boss.post("/standards", `{"name":"Blocks"}`).text_at("error") == "taken"
  })
}

test "standards' names are compared exactly" {
  with_server(() => {
    boss = log_in("boss")
    for body in [`{"name":"A"}`, `{"name":"a"}`, `{"name":"A "}`] {
      expect boss.post("/standards", body).status() == 201
    }

    expect conflict_of(boss.post("/standards", `{"name":"A"}`)) == "taken"
  })
}

test "a page of standards has a limit from 1 to 200" {
  with_server(() => {
    lab = open_lab()
    for (limit, status) in [(0, 400), (1, 200), (200, 200), (201, 400)] {
      expect lab.tess.get("/standards?limit={limit}").status() == status
    }
  })
}

test "a model has distinct points, whole tolerances and intervals that agree" {
  with_server(() => {
    (boss, body) = (log_in("boss"), json.encode(micrometer().posted))
    for (good, bad) in [
      ("25 mm", "5 mm"),
      (":200", ":0"),
      (":200", ":200.5"),
      (":365", ":1001"),
      (`{"name":"5 mm","tolerance":100},{"name":"25 mm","tolerance":200}`, ""),
    ] {
      expect boss.post("/models", body.replace(good, bad)).status() == 400
    }

    expect boss.post("/models", body).status() == 201
    expect boss.post("/models", body).text_at("error") == "taken"
    expect boss.get("/models").int_at("items.0.points.1.tolerance") == 200
  })
}

test "a tool is registered once, to a customer and a model that exist" {
  with_server(() => {
    lab = open_lab()
    expect lab.register("1").int_at("interval_days") == 365
    expect lab.register("2", 90).int_at("interval_days") == 90
    expect lab.register("1").text_at("error") == "taken"
    expect lab.register("3", 1001).text_at("field") == "interval_days"
    expect Lab { ..lab, model: "nothing" }.register("3").text_at("field") == "model"
    expect Lab { ..lab, customer: "nobody" }.register("3").text_at("field") == "customer"
    manager = lab.tess.get("/accounts").text_at("items.0.id")
    expect Lab { ..lab, customer: manager }.register("3").text_at("field") == "customer"
  })
}

test "a serial number isn't new for its case or outer spaces, and is kept as typed" {
  with_server(() => {
    lab = open_lab()
    expect lab.register("A-17").status() == 201
    again = lab.register("a-17 ")
    expect again.status() == 409 and again.text_at("error") == "taken"
    expect lab.register("A -17").status() == 201

    bolt = lab.for_customer("bolt")
    expect bolt.owner.get(bolt.add_tool("a-17 ")).text_at("serial") == "a-17 "
    expect lab.add_gauge().0.register("a-17 ").status() == 201
  })
}

test "when two technicians register the same tool at once, it's saved once" {
  with_server(() => {
    lab = open_lab()
    labs = [lab, Lab { ..lab, tess: log_in("boss") }]
    statuses = simulate(only: [], () => tasks.map_index(2, i => {
      labs[i].register(["A-17", " a-17"][i]).status()
    }))

    expect statuses.sorted() == [201, 409]
  })
}

test "a customer sees their own tools, and staff see everyone's" {
  with_server(() => {
    (acme, bolt) = (open_lab("acme"), open_lab("bolt"))
    tool = acme.add_tool("A1")
    _ = bolt.add_tool("B1")

    expect acme.owner.get(tool).text_at("serial") == "A1"
    expect bolt.owner.get(tool).status() == 404
    expect not bolt.owner.get("/tools?customer={acme.customer}").contains("A1")
    expect acme.owner.get("/tools").int_at("items.size") == 1
    expect acme.tess.get("/tools").int_at("items.size") == 2
    expect acme.tess.get("/tools?customer={bolt.customer}").text_at("items.0.serial") == "B1"
  })
}
