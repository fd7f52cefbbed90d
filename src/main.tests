// These tests run the real server on a simulated network, disk and clock. Each scene starts on
// Monday 2027-03-01, just after 09:00 UTC.
import server/access_test { Customer }
import server/request_search
import server/scenarios { TestClient, anonymous, as_user, day, kill, start, wait }
import server/two_worlds

const nearest = `{"periods":[{"from":"07:00","rules":[{"pick":"nearest"}]}]}`
const emptiest = `{"periods":[{"from":"07:00","rules":[{"pick":"emptiest"}]}]}`

fn with_server(scenario: fn()) { scenarios.run(main, scenario) }

fn sign_up(name: Str) -> TestClient {
  as_user(name).with_login(anonymous().post("/join", "name={name}&password={name}+password", :form))
}

fn log_in(name: Str) -> TestClient {
  as_user(name)
    .with_login(anonymous().post("/login", "name={name}&password={name}+password", :form))
}

fn enter(name: Str, rulebook: Str) -> TestClient {
  player = sign_up(name)
  expect player.put("/rulebook", rulebook).status() == 200
  player
}

test "the newest rulebook is kept, and survives a crash" with scenarios {
  with_server(() => {
    ann = sign_up("ann")
    expect ann.get("/rulebook").status() == 404
    expect ann.put("/rulebook", nearest).text_at("plays_from") == "2027-03-01"
    expect ann.put("/rulebook", emptiest).status() == 200

    kill()
    start([])
    expect ann.get("/rulebook").text_at("rulebook.periods.0.rules.0.pick") == "emptiest"
  })
}

test "a rule that asks about what no sensor shows is refused, and the old rules stay"
    with scenarios {
  with_server(() => {
    ann = enter("ann", emptiest)
    peeking = nearest.replace(`"pick"`, `"calls":{"people_waiting":3},"pick"`)
    refusal = ann.put("/rulebook", peeking)
    expect refusal.status() == 400 and refusal.contains("people_waiting")
    expect ann.get("/rulebook").contains("emptiest")
  })
}

test "a practice day is the same for everyone, and submits nothing" with scenarios {
  with_server(() => {
    (ann, bo) = (sign_up("ann"), sign_up("bo"))
    house_rules = anonymous().get("/building").json_at("house_rules")
    report = ann.post("/practice?day=7", house_rules)
    expect report.int_at("waits.delivered") == report.int_at("waits.passengers")
    expect bo.post("/practice?day=7", house_rules).body == report.body
    expect bo.post("/practice?day=8", house_rules).body != report.body
    expect ann.get("/rulebook").status() == 404
    expect anonymous().post("/practice", house_rules).status() == 401
  })
}

test "a player who practices without a pause is slowed down, and nobody else is" with scenarios {
  with_server(() => {
    (ann, bo) = (sign_up("ann"), sign_up("bo"))
    for _ in 0..30 { expect ann.post("/practice", nearest).status() == 200 }
    expect ann.post("/practice", nearest).status() == 429
    expect bo.post("/practice", nearest).status() == 200
  })
}

fn set_up_customer(name: Str) -> Customer {
  titled = nearest.replace(`"periods"`, `"title":"rules of NAME","periods"`).replace("NAME", name)
  (owner, spare) = (enter(name, titled), log_in(name))
  Customer { people: [owner], leavers: [(spare, spare.new_request("POST", "/logout", ""))] }
}

test "each route keeps players apart" with scenarios {
  set_time_limit(5m)
  access_test.run(with_server, set_up_customer)
}

test "no sequence of requests breaks a rule" (seed: request_search.Seed) with scenarios {
  set_time_limit(5m)
  request_search.run(with_server, seed, set_up_customer, except: ["POST /practice"])
}

test "nobody else can tell what Ann's rules are" with scenarios {
  set_time_limit(5m)
  two_worlds.run(with_server, worlds => {
    (ann, bo) = (enter("ann", nearest), enter("bo", nearest))
    _ = worlds.secretly(
      owner: ann,
      outsiders: [bo, anonymous()],
      () => ann.put("/rulebook", emptiest),
    )
  })
}

test "an old session needs the password to delete the account" with scenarios {
  with_server(() => {
    ann = sign_up("ann")
    wait(day)
    expect ann.delete("/me").status() == 403
    expect ann.call("DELETE", "/me", `{"password":"ann password"}`).status() == 204
  })
}
