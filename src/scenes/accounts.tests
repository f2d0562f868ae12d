// Adding accounts, shutting them out and setting their passwords.
import json
import tasks
import server/scenarios { TestClient, anonymous, as_user, kill, start, wait }
import ../main { with_server }
import ../state { Role }
import ./laboratory { add_account, first_account, log_in, set_password }

with scenarios

fn try_password(name: Str, password: Str) -> Int {
  anonymous()
    .post("/login", json.object().put("name", name).put("password", password).finish())
    .status()
}

fn set_disabled(by: TestClient, id: Str, disabled: Bool) -> Int {
  by.put("/accounts/{id}/disabled", json.object().put("disabled", disabled).finish()).status()
}

test "only a manager adds accounts, and only staff list them" {
  with_server(() => {
    boss = log_in("boss")
    _ = add_account(boss, "tess", "technician")
    _ = add_account(boss, "acme", "customer")
    (tess, acme) = (log_in("tess"), log_in("acme"))

    another = `{"name":"mallory","password":"mallory password","role":"manager"}`
    expect tess.post("/accounts", another).status() == 403
    expect acme.post("/accounts", another).status() == 403
    expect acme.get("/accounts").status() == 403
    expect acme.post("/standards", `{"name":"Blocks"}`).status() == 403

    first = tess.get("/accounts?limit=2")
    expect first.text_at("items.1.role") == "technician"
    rest = tess.get("/accounts?cursor={first.text_at("next")}")
    expect rest.text_at("items.0.name") == "acme" and rest.json_at("next") == "null"
  })
}

test "a disabled technician is shut out until they're enabled" {
  with_server(() => {
    boss = log_in("boss")
    path = "/accounts/{add_account(boss, "tess", "technician")}/disabled"
    tess = log_in("tess")
    expect tess.put(path, `{"disabled":true}`).status() == 403
    expect boss.put(path, `{"disabled":true}`).status() == 204
    expect tess.get("/standards").status() == 401
    expect boss.put(path, `{"disabled":false}`).status() == 204
    expect log_in("tess").get("/standards").status() == 200
  })
}

test "a customer replaces the password that the manager gave them" {
  with_server(() => {
    _ = add_account(log_in("boss"), "acme", "customer")
    change = `{"old_password":"acme password","new_password":"something better"}`
    expect log_in("acme").post("/password", change).status() == 200
    expect anonymous().post("/login", "name=acme&password=acme+password", :form).status() == 401
    expect anonymous().post("/login", "name=acme&password=something+better", :form).status() == 200
  })
}

test "a manager shuts out another, but not themselves" {
  with_server(() => {
    boss = log_in("boss")
    (boss_id, ben_id) = (first_account(boss), add_account(boss, "ben", "manager"))
    ben = log_in("ben")
    expect set_disabled(boss, ben_id, true) == 204
    expect ben.get("/accounts").status() == 401
    expect set_disabled(boss, boss_id, true) == 403
    expect set_disabled(boss, "nobody", true) == 404
    expect set_disabled(boss, ben_id, false) == 204

    // The settings that added the first manager don't let them back in.
    expect set_disabled(log_in("ben"), boss_id, true) == 204
    kill()
    start([])
    expect try_password("boss", "boss password") == 403
  })
}

test "a manager lets a customer back in with a new password" {
  with_server(() => {
    boss = log_in("boss")
    id = add_account(boss, "acme", "customer")
    acme = log_in("acme")
    expect set_password(boss, id, "short") == 400 and acme.get("/tools").status() == 200
    expect set_password(boss, "nobody", "a new password") == 404

    expect set_password(boss, id, "a new password") == 204
    expect acme.get("/tools").status() == 401
    expect try_password("acme", "acme password") == 401
    expect try_password("acme", "a new password") == 200

    expect set_disabled(boss, id, true) == 204 and set_password(boss, id, "a third password") == 204
    expect try_password("acme", "a third password") == 403
    expect set_disabled(boss, id, false) == 204 and try_password("acme", "a third password") == 200
  })
}

test "a customer who kept guessing can log in as soon as their password is set" {
  with_server(() => {
    boss = log_in("boss")
    id = add_account(boss, "acme", "customer")
    for i in 0..15 { expect try_password("acme", "wrong guess {i}") == 401 }
    expect set_password(boss, id, "a new password") == 204
    expect try_password("acme", "a new password") == 200
  })
}

test "each role may disable, enable and set the password of just the accounts that it should" {
  with_server(() => {
    boss = log_in("boss")
    (role, other_role) = (each(Role.all), each(Role.all))
    (own_id, other_id) =
      (add_account(boss, "ann", role.name), add_account(boss, "bob", other_role.name))
    (ann, bob) = (log_in("ann"), log_in("bob"))

    expect set_password(ann, own_id, "a new password") == 403
    expect set_disabled(ann, own_id, true) == 403 and set_disabled(ann, own_id, false) == 403
    expect ann.get("/tools").status() == 200 and try_password("ann", "ann password") == 200

    may_reset = role is :manager and other_role is :customer
    expect set_password(ann, other_id, "a new password") == if may_reset { 204 } else { 403 }
    expect bob.get("/tools").status() == if may_reset { 401 } else { 200 }
    expect try_password("bob", "a new password") == if may_reset { 200 } else { 401 }

    password = if may_reset { "a new password" } else { "bob password" }
    expect set_disabled(ann, other_id, true) == if role is :manager { 204 } else { 403 }
    expect try_password("bob", password) == if role is :manager { 403 } else { 200 }
    expect set_disabled(boss, other_id, true) == 204
    expect set_disabled(ann, other_id, false) == if role is :manager { 204 } else { 403 }
    expect try_password("bob", password) == if role is :manager { 200 } else { 403 }
  })
}

test "when each manager disables the next at once, one is left" {
  with_server(() => {
    names = ["boss", "ben", "bea"].first_items(each(2, 3)).map(name => "{name}")
    boss = log_in("boss")
    ids = [first_account(boss)].map(id => "{id}")
      + names[1..].map(name => add_account(boss, name, "manager"))
    managers = names.map(name => log_in(name))
    statuses = simulate(only: [], () => tasks.map_index(names.size, i => {
      set_disabled(managers[i], ids[(i + 1) % names.size], true)
    }))

    // Whoever is refused had already been shut out, before or during their request.
    is_enabled = names.map(name => try_password(name, "{name} password") == 200)
    expect is_enabled.has(true) and statuses.has(204)
    for i, status in statuses {
      expect is_enabled[(i + 1) % names.size] == (status != 204)
      expect status == 204 or (status is 401 | 403 and not is_enabled[i])
    }
  })
}

// The sign-in library is all that refuses this, so the race above mustn't be left to find it.
test "a manager who's shut out midway through a request can't finish it" {
  with_server(() => {
    boss = log_in("boss")
    (boss_id, ben_id) = (first_account(boss), add_account(boss, "ben", "manager"))

    // After a longer wait, the library says that nothing was done and to try again.
    (sending_time, refusal) = each((500ms, 401), (4s, 503))
    ben = log_in("ben").with_slow_body(sending_time)
    statuses = tasks.map_index(2, i => {
      if i == 0 { return set_disabled(ben, boss_id, true) }
      wait(100ms)
      set_disabled(boss, ben_id, true)
    })

    expect statuses == [refusal, 204] and set_disabled(ben.with_slow_body(0s), boss_id, true) == 401
    expect boss.get("/accounts").status() == 200
  })
}

test "the old password is no way back in, even if it's used during the reset" {
  with_server(() => {
    boss = log_in("boss")
    id = add_account(boss, "acme", "customer")
    thief = log_in("acme")
    replies = simulate(only: [], () => tasks.map_index(3, i => match i {
      0 => boss.put("/accounts/{id}/password", `{"password":"a new password"}`)
      1 => anonymous().post("/login", "name=acme&password=acme+password", :form)
      else => thief.post(
        "/password",
        `{"old_password":"acme password","new_password":"a stolen password"}`,
      )
    }))

    expect replies[0].status() == 204 and try_password("acme", "a new password") == 200
    for reply in replies[1..] {
      if reply.status() == 200 {
        expect as_user("acme").with_login(reply).get("/tools").status() == 401
      }
    }
  })
}
