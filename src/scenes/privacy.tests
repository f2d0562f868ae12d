// What a customer can learn of other customers' tools, and of recalls.
// These play a scene twice, and fail if Bolt is sent anything different on any route.
import server/scenarios { Reply, anonymous }
import server/two_worlds
import ../main { with_server }
import ./laboratory { Lab, extend, id_of, log_in, open_lab }

with scenarios

// Gives Bolt two tools, so that both lists have a second page. One of them fails.
fn add_bolts_tools(edit worlds: two_worlds.Worlds, bolt: Lab) {
  tool = bolt.add_tool("1")
  _ = bolt.add_tool("2")
  _ = bolt.calibrate(tool, "2024-01-01", 0, 0)
  _ = bolt.calibrate(tool, "2025-01-01", 120, 0)
  worlds.also_get(["/tools?limit=1", "{tool}/calibrations?limit=1"])
}

test "a customer can't tell that another has tools which have nothing to lend" {
  two_worlds.run(with_server, worlds => {
    (acme, elsewhere, boss) = (open_lab(), open_lab("cogs"), log_in("boss"))
    bolt = acme.for_customer("bolt")
    _ = worlds.secretly(owner: acme.owner, outsiders: [bolt.owner, anonymous()], () => {
      // Its spans are unknown, too late or withdrawn.
      tool = acme.add_tool("1")
      _ = acme.calibrate(tool, "2021-01-01", 0, 0)
      _ = acme.calibrate(tool, "2022-01-01", 70, 0, adjusted_between: true)
      _ = acme.withdraw(tool, id_of(acme.calibrate(tool, "2023-01-01", 70, 0)))
      _ = acme.calibrate(tool, "2023-01-01", 0, 0, adjusted_between: true)
      _ = acme.calibrate(tool, "2025-01-02", 70, 0)

      other_model = Lab { ..acme, model: elsewhere.model }.add_tool("1")
      _ = acme.calibrate(other_model, "2021-01-01", 0, 0)
      _ = acme.calibrate(other_model, "2022-01-01", 70, 0)
      expect extend(boss, other_model, 30).status() == 200
      acme.register("2")
    })

    add_bolts_tools(edit worlds, bolt)
  })
}

fn wear_by_thirty(lab: Lab, serial: Str, year: Int, from: Int) -> Reply {
  tool = lab.add_tool(serial)
  _ = lab.calibrate(tool, "{year}-01-01", 0, from)
  lab.calibrate(tool, "{year + 1}-01-01", from + 30, 0)
}

test "a borrowed span says nothing else about the tool that it came from" {
  two_worlds.run(with_server, worlds => {
    acme = open_lab()
    bolt = acme.for_customer("bolt")

    // Each wears by 30 in a year, but only the second fails.
    _ = worlds.secretly_either(
      owner: acme.owner,
      outsiders: [bolt.owner],
      () => wear_by_thirty(acme, "sound", 2021, from: 0),
      () => wear_by_thirty(acme, "faulty", 2022, from: 80),
    )

    add_bolts_tools(edit worlds, bolt)
  })
}

test "a customer learns nothing of a recall but which of their own calibrations it covers" {
  two_worlds.run(with_server, worlds => {
    (acme, boss) = (open_lab(), log_in("boss"))
    bolt = acme.for_customer("bolt")
    _ = acme.calibrate(acme.add_tool("1"), "2025-02-01", 0, 0)

    // Both cover Bolt's second calibration, and only one covers Acme's.
    _ = worlds.secretly_either(
      owner: boss,
      outsiders: [bolt.owner],
      () => boss.post("/recalls", acme.recall_body("2025-01-01", "2025-01-01")),
      () => boss.post("/recalls", acme.recall_body("2024-06-01").replace("dropped", "rusty")),
    )

    add_bolts_tools(edit worlds, bolt)
    worlds.also_get(["/tools?status=recalled&limit=1", "/tools?status=uncalibrated&limit=1"])
  })
}
