// No player can read or change what's another's, or learn a night's seed.
import json
import server/access_test { Customer }
import server/request_search
import server/scenarios { Reply, TestClient, anonymous, as_user, stored_rows, wait }
import server/two_worlds
import ../referee { Referee }
import ./helpers {
  change_password, compare_rules, emptiest, enter, first_night, first_password, leave, log_in,
  nearest, pass_night, second_password, sign_up, titled, today, with_server, wrong_password,
}
import ./quick_comparisons { QuickComparisons }

fn set_up_customer(name: Str) -> Customer {
  player = enter(name, titled("rules of {name}"))
  owner = as_user(name).with_login(change_password(player, first_password, first_password))
  spare = log_in(name)
  played = today()
  pass_night()
  expect owner.get("/nights/{played}/report").status() == 200
  expect leave(sign_up("{name}2")).status() == 204
  Customer { people: [owner], leavers: [(spare, spare.new_request("POST", "/logout", ""))] }
}

test "no sequence of requests breaks a rule" (seed: request_search.Seed)
    with scenarios, Referee = QuickComparisons {} {
  set_time_limit(5m)
  request_search.run(with_server, seed, set_up_customer, except: [
    "POST /practice", "POST /compare",
  ])
}

// These play just as `nearest` does, so the public results are the same. But a story names the rule
// and the period that sent a car, so the report isn't.
const nearest_in_disguise = """
  \{"periods":[
    \{"from":"07:00","rules":[]},
    \{"from":"07:01","rules":[
      \{"calls":\{"lit_for_at_least":46800},"pick":"emptiest"},
      \{"pick":"nearest"}
    ]}
  ]}
  """

// So that even the first customer has two nights to replay.
fn with_server_on_tuesday(scenario: fn()) {
  with_server(() => {
    wait(10s)
    pass_night()
    scenario()
  })
}

fn set_up_practicing_customer(name: Str) -> Customer {
  customer = set_up_customer(name)
  expect customer.people[0].post("/practice", nearest_in_disguise).status() == 200
  two_nights: Text = `"nights":["2027-03-01","2027-03-02"]`
  for fields in [`"days":[1,2],"against":` + nearest_in_disguise, two_nights] {
    expect compare_rules(customer.people[0], nearest_in_disguise, fields).status() == 200
  }

  customer
}

const public_routes: List<access_test.Exception> = [
  :shared("GET /building"),
  :shared("GET /healthz/nights"),
  :shared("GET /nights"),
  :shared("GET /nights/:date"),
  :shared("GET /standings"),
]

test "each route keeps players apart" with scenarios, Referee = QuickComparisons {} {
  set_time_limit(5m)
  access_test.run(with_server_on_tuesday, set_up_practicing_customer, public_routes)
}

test "nobody else can tell what Ann's rules are" with scenarios, Referee = QuickComparisons {} {
  set_time_limit(5m)
  two_worlds.run(with_server, worlds => {
    (ann, bo) = (enter("ann", nearest), enter("bo", nearest))
    _ = worlds.secretly(
      owner: ann,
      outsiders: [bo, anonymous()],
      () => ann.put("/rulebook", emptiest),
    )

    expect change_password(bo, wrong_password, second_password).status() == 403
    expect compare_rules(bo, nearest, `"days":[1]`).status() == 200
  })
}

fn report_under(player: TestClient, rulebook: Str) -> Reply {
  expect player.put("/rulebook", rulebook).status() == 200
  pass_night()
  report = player.get("/nights/2027-03-01/report")
  expect report.contains("Rule 2 of the 07:01:00 period") == (rulebook == nearest_in_disguise)
  report
}

test "nobody else can tell what Ann's report says, or which rules played her night"
    with scenarios, Referee = QuickComparisons {} {
  set_time_limit(5m)
  two_worlds.run(
    with_server,
    worlds => {
      (ann, bo) = (sign_up("ann"), enter("bo", emptiest))
      _ = worlds.secretly_either(
        owner: ann,
        outsiders: [bo, anonymous()],
        () => report_under(ann, nearest),
        () => report_under(ann, nearest_in_disguise),
      )

      expect change_password(bo, wrong_password, second_password).status() == 403
      expect compare_rules(bo, nearest, first_night).status() == 200
      worlds.also_get(["/nights/2027-03-01", "/nights/2027-03-01/report"])
    },
    except: ["POST /practice"],
  )  // It's slow, and is proved not to read the store.
}

// Practice leaves no trace even for its player, so she then submits the rules that she tried.
fn practice_and_submit(player: TestClient, path: Str, rulebook: Str) -> Reply {
  expect player.post(path, rulebook).status() == 200
  player.put("/rulebook", rulebook)
}

test "nobody else can tell what Ann has practiced" with scenarios, Referee = QuickComparisons {} {
  set_time_limit(5m)
  two_worlds.run(
    with_server,
    worlds => {
      (ann, bo) = (sign_up("ann"), enter("bo", nearest))
      _ = worlds.secretly_either(
        owner: ann,
        outsiders: [bo, anonymous()],
        () => practice_and_submit(ann, "/practice?day=7", emptiest),
        () => practice_and_submit(ann, "/practice?day=8", nearest),
      )

      // Bo tries the same days and rules himself, in place of hundreds of made-up ones.
      for path in ["/practice?day=7", "/practice?day=8"] {
        for rules in [nearest, emptiest] { expect bo.post(path, rules).status() == 200 }
      }

      expect change_password(bo, wrong_password, second_password).status() == 403
      expect compare_rules(bo, emptiest, `"days":[7,8]`).status() == 200
    },
    except: ["POST /practice"],
  )
}

test "a night's seed is in no reply" with scenarios {
  with_server(() => {
    ann = enter("ann", nearest)
    pass_night()
    seed = json.parse(stored_rows("nights")[0].value).at("seed").json()
    paths = [
      "/nights", "/nights/2027-03-01", "/nights/2027-03-01/report", "/standings", "/rulebook",
    ]
    for path in paths {
      reply = ann.get(path)
      expect reply.status() == 200 and not reply.contains(seed)
    }

    replayed = compare_rules(ann, nearest, first_night)
    expect replayed.status() == 200 and not replayed.contains(seed)
  })
}
