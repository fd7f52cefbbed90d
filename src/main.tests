// These tests run the real server on a simulated network, disk and clock. Each scene starts on
// Monday 2027-03-01, just after 09:00 UTC.
import json
import tasks
import server/scenarios {
  Reply, TestClient, anonymous, as_user, becomes_true, checkpoint, count_files_containing,
  count_writes_containing, kill, start, start_command, stored_rows, wait,
}
import ./older_nights { OlderNights, OlderRides }
import ./referee { Referee }
import ./scenes/helpers {
  Typo, column, compare_rules, credentials, doors_code, emptiest, enter, first_night,
  house_rulebook, is_wrong_code, leave, log_in, nearest, no_rules, pass_night, places, repair_rule,
  rush_hours, sign_up, skip_to_midnight, ten_days, try_join, with_join_code, with_server,
}
import ./scenes/quick_days { Hold, TurnHold }
import ./waits { Waits }

with Hold = TurnHold {}

test "the newest rulebook is kept, and survives a crash" with scenarios {
  with_server(() => {
    ann = sign_up("ann")
    expect ann.get("/rulebook").status() == 404
    expect ann.put("/rulebook", nearest).text_at("plays_from") == "2027-03-01"
    expect ann.put("/rulebook", emptiest).status() == 200

    kill()
    start([])
    expect ann.get("/rulebook").text_at("rulebook.periods.0.rules.0.pick") == "emptiest"
  })
}

test "a player can't make the server keep a reply for each submission" with scenarios {
  with_server(() => {
    ann = enter("ann", emptiest)
    wait(10s)
    rows = stored_rows().size
    for attempt in 0..20 {
      keyed = ann.with_header("idempotency-key", "attempt-{attempt}")
      expect keyed.put("/rulebook", nearest).status() == 200
    }

    expect stored_rows().size == rows
  })
}

test "a rule that asks about what no sensor shows is refused, and the old rules stay"
    with scenarios {
  with_server(() => {
    ann = enter("ann", emptiest)
    peeking = nearest.replace(`"pick"`, `"calls":{"people_waiting":3},"pick"`)
    refusal = ann.put("/rulebook", peeking)
    expect refusal.status() == 400 and refusal.contains("people_waiting")
    expect ann.get("/rulebook").contains("emptiest")
  })
}

test "a practice day is the same for everyone, and submits nothing" with scenarios {
  with_server(() => {
    (ann, bo) = (sign_up("ann"), sign_up("bo"))
    house_rules = house_rulebook()
    report = ann.post("/practice?day=7", house_rules)
    expect report.int_at("waits.delivered") == report.int_at("waits.passengers")
    expect bo.post("/practice?day=7", house_rules).body == report.body
    expect bo.post("/practice?day=8", house_rules).body != report.body
    expect ann.get("/rulebook").status() == 404
    expect anonymous().post("/practice", house_rules).status() == 401
  })
}

test "a player who practices without a pause is slowed down, and nobody else is" with scenarios {
  with_server(() => {
    (ann, bo) = (sign_up("ann"), sign_up("bo"))
    for _ in 0..30 { expect ann.post("/practice", nearest).status() == 200 }
    expect ann.post("/practice", nearest).status() == 429
    expect bo.post("/practice", nearest).status() == 200
  })
}

test "a practice reply says which day was played" with scenarios {
  with_server(() => {
    ann = sign_up("ann")
    (seventh, first) = (ann.post("/practice?day=7", nearest), ann.post("/practice", nearest))
    expect seventh.int_at("day") == 7 and seventh.int_at("waits.passengers") == 2854
    expect first.int_at("day") == 1 and first.int_at("waits.passengers") == 2924
  })
}

test "on practice days, rules are compared with those given, or else one's own, or the house's"
    with scenarios {
  with_server(() => {
    (ann, _) = (sign_up("ann"), enter("bo", emptiest))
    house = compare_rules(ann, rush_hours(), `"days":[3,1,2]`)
    expect column(house, "day") == ["3", "1", "2"]
    expect column(house, "against_rules") == List.filled(3, `"house"`)
    expect column(house, "against.penalty") == ["1690946", "1817075", "1547548"]
    expect not house.body.contains(`"rank"`) and not house.body.contains(`"date"`)

    practiced = ann.post("/practice?day=3", rush_hours())
    expect house.json_at("workdays.0.rulebook") == practiced.json_at("waits")
    expect house.json_at("workdays.0.repair") == practiced.json_at("repair")
    expect house.int_at("unluckiest.day") == 3
    expect house.json_at("unluckiest.story") == practiced.json_at("unluckiest")

    expect ann.put("/rulebook", rush_hours()).status() == 200
    own = compare_rules(ann, nearest, ten_days)
    expect column(own, "against_rules") == List.filled(10, `"own"`)
    expect own.int_at("total.against.penalty") == 16_162_271
    expect ann.get("/rulebook").text_at("rulebook.title") == "Rush hours"

    given = compare_rules(ann, nearest, `"days":[1],"against":` + nearest)
    expect column(given, "against_rules") == [`"given"`] and given.int_at("tied") == 1
    expect given.json_at("cars_sent") == "[[1734]]"
  })
}

test "with no rules, everyone on day 1 waits as long wherever its repair falls" with scenarios {
  with_server(() => {
    report = sign_up("ann").post("/practice?day=1", no_rules)
    expect report.int_at("waits.waiting") == 2924 and report.int_at("waits.median_wait") == 26_495
    expect report.int_at("waits.penalty") == 2_381_390_434_167
  })
}

test "a rule for repairs runs the cars in the morning, if that's when one is out" with scenarios {
  with_server(() => {
    ann = sign_up("ann")
    reports = List.filled_by(10, index => ann.post("/practice?day={index + 1}", repair_rule))
    report = reports.first_where(one => "08:00:00" <= one.text_at("repair.from") <= "08:30:00")
      else panic("day 10's repair starts then")

    expect report.text_at("by_hour.0.from") == "07:00:00"
    expect report.int_at("by_hour.0.waits.delivered") > 0
    expect report.text_at("by_hour.5.from") == "12:00:00"
    expect report.int_at("by_hour.5.waits.waiting") == report.int_at("by_hour.5.waits.passengers")
  })
}

test "stranding people doesn't make the rides look short" with scenarios {
  with_server(() => {
    ann = sign_up("ann")
    tenth = ann.post("/practice?day=10", repair_rule)
    expect tenth.json_at("waits.mean_ride") == "61.5"
    expect tenth.int_at("waits.waiting") == 2094 and tenth.int_at("waits.passengers") == 2778
    expect tenth.int_at("waits.penalty") == 1_103_586_205_893

    first = ann.post("/practice?day=1", repair_rule)
    expect first.json_at("waits.mean_ride") == "56.3"
    expect first.json_at("by_floor.0.waits.mean_ride") == "75.7"
    expect first.text_at("by_hour.11.from") == "18:00:00"
    expect first.json_at("by_hour.11.waits.mean_ride") == "73.8"

    compared = compare_rules(ann, repair_rule, `"days":[1,2]`)
    expect column(compared, "rulebook.mean_ride") == ["56.3", "56.4"]
    expect compared.json_at("total.rulebook.mean_ride") == "56.4"

    expect ann.post("/practice?day=1", house_rulebook()).json_at("waits.mean_ride") == "33.0"
    expect ann.post("/practice?day=1", no_rules).json_at("waits.mean_ride") == "0.0"
  })
}

test "a day has the same repair in practice and in a comparison, and after a restart"
    with scenarios {
  with_server(() => {
    (ann, bo) = (sign_up("ann"), sign_up("bo"))
    practiced = ann.post("/practice?day=7", house_rulebook())
    compared = compare_rules(bo, house_rulebook(), `"days":[7]`)
    expect column(compared, "repair") == [practiced.json_at("repair")]
    expect column(compared, "rulebook") == [practiced.json_at("waits")]

    start([])
    expect ann.post("/practice?day=7", house_rulebook()).body == practiced.body
    expect compare_rules(bo, house_rulebook(), `"days":[7]`).body == compared.body
  })
}

// Ann, Bo and Cy come third, first and second on Monday, and Ann changes her rules for Tuesday.
fn play_two_nights() -> [TestClient; 3] {
  players = [enter("ann", no_rules), enter("bo", house_rulebook()), enter("cy", nearest)]
  pass_night()
  expect places(anonymous().get("/nights/2027-03-01"), "results") == ["1 bo", "2 cy", "3 ann"]
  expect players[0].put("/rulebook", nearest).status() == 200
  pass_night()
  players
}

test "nights are replayed against the rules that played them, and nothing changes" with scenarios {
  with_server(() => {
    ann = play_two_nights()[0]
    nights = ["/nights/2027-03-02", "/nights/2027-03-01"]
    paths = nights.flat_map(night => ["{night}", "{night}/report"]) + ["/standings", "/rulebook"]
    (pages, rows) = (paths.map(path => ann.get(path).body), stored_rows())

    compared = compare_rules(ann, house_rulebook(), `"nights":["2027-03-02","2027-03-01"]`)
    expect column(compared, "date") == [`"2027-03-02"`, `"2027-03-01"`]
    expect column(compared, "against_rules") == [`"own"`, `"own"`]
    expect column(compared, "against")
      == nights.map(night => ann.get("{night}/report").json_at("report.waits"))
    expect column(compared, "rulebook")
      == nights.map(night => ann.get(night).json_at("night.house"))
    expect column(compared, "repair") == nights.map(night => ann.get(night).json_at("night.repair"))
    expect column(compared, "rank") == ["1", "1"] and not compared.body.contains(`"day"`)

    worst_night = ann.get("/nights/{compared.text_at("unluckiest.date")}")
    expect worst_night.int_at("night.house.longest_wait")
      == compared.int_at("unluckiest.story.wait")
    expect paths.map(path => ann.get(path).body) == pages and stored_rows() == rows
  })
}

test "a replay is ranked among the other players who are still there" with scenarios {
  with_server(() => {
    [_, bo, cy] = play_two_nights()
    tried = compare_rules(bo, nearest, first_night)
    expect column(tried, "rulebook")
      == [cy.get("/nights/2027-03-01/report").json_at("report.waits")]
    expect column(tried, "rank") == ["1"]

    di = enter("di", rush_hours())
    newcomer = compare_rules(di, nearest, first_night)
    expect column(newcomer, "against_rules") == [`"house"`] and column(newcomer, "rank") == ["2"]

    expect leave(bo).status() == 204
    wait(3s)  // His rows are erased in the background.
    expect column(compare_rules(di, nearest, first_night), "rank") == ["1"]
  })
}

test "replaying a night with the rules that played it gives the published waits and rank"
    with scenarios {
  with_server(() => {
    rulebooks = Map.of_pairs([
      ("ann", "{nearest}"),
      ("bo", rush_hours()),
      ("cy", "{nearest}"),
      ("di", "{emptiest}"),
      ("ed", "{repair_rule}"),
    ])
    for name, rules in rulebooks { _ = enter(name, rules) }
    pass_night()
    start([])

    night = anonymous().get("/nights/2027-03-01")
    for place in 0..rulebooks.size {
      name = night.text_at("results.{place}.name")
      player = log_in(name)
      expect player.put("/rulebook", no_rules).status() == 200
      replayed = compare_rules(player, rulebooks[name], first_night)
      expect column(replayed, "rulebook") == [night.json_at("results.{place}.waits")]
      expect column(replayed, "rank") == [night.json_at("results.{place}.rank")]
      expect column(replayed, "against") == column(replayed, "rulebook")
      expect replayed.json_at("unluckiest.story")
        == player.get("/nights/2027-03-01/report").json_at("report.unluckiest")
    }
  })
}

test "a night that was drawn with other hours keeps its repair, in a late turn and in a replay"
    with scenarios, Referee = OlderNights {} {
  with_server(() => {
    players = [enter("ann", house_rulebook()), enter("bo", house_rulebook())]
    Referee.play.answer_next(:interrupted)
    skip_to_midnight()
    path = "/nights/2027-03-01/report"
    expect becomes_true(10s, () => players.any(player => player.get(path).status() == 200))
    expect players.any(player => player.get(path).status() == 409)
    start([])
    wait(5m)

    night = anonymous().get("/nights/2027-03-01")
    (repair, house) = (night.json_at("night.repair"), night.json_at("night.house"))
    expect places(night, "results") == ["1 ann", "1 bo"]
    for player in players {
      report = player.get(path)
      expect report.json_at("report.repair") == repair and report.json_at("report.waits") == house

      replayed = compare_rules(player, house_rulebook(), first_night)
      expect column(replayed, "repair") == [repair] and column(replayed, "rulebook") == [house]
      expect column(replayed, "against") == [house] and column(replayed, "rank") == ["1"]
    }
  })
}

test "a result that was saved with the older mean ride keeps it, and its replay differs only there"
    with scenarios, Referee = OlderRides {} {
  with_server(() => {
    (ann, _) = (enter("ann", repair_rule), enter("bo", nearest))
    pass_night()
    paths = ["/nights/2027-03-01", "/nights/2027-03-01/report"]
    pages = paths.map(path => ann.get(path))
    start([])

    replayed = compare_rules(ann, repair_rule, first_night)
    published = json.decode<Waits>(pages[0].json_at("results.1.waits"))
    again = json.decode<Waits>(replayed.json_at("workdays.0.rulebook"))
    expect published.waiting > 0 and again.mean_ride > published.mean_ride
    expect Waits { ..again, mean_ride: published.mean_ride } == published
    expect column(replayed, "rank") == [pages[0].json_at("results.1.rank")]
    expect paths.map(path => ann.get(path).body) == pages.map(page => page.body)
  })
}

test "a night can't be replayed until its last turn is played, and the first bad date decides"
    with scenarios {
  with_server(() => {
    players = [enter("ann", nearest), enter("bo", nearest)]
    pass_night()
    Referee.play.answer_next(:interrupted)
    skip_to_midnight()
    path = "/nights/2027-03-02/report"
    expect becomes_true(10s, () => players.any(player => player.get(path).status() == 200))

    for player in players {
      unfinished =
        compare_rules(player, nearest, `"nights":["2027-03-01","2027-03-02","2027-03-03"]`)
      expect unfinished.status() == 409 and unfinished.text_at("error") == "not_played_yet"
      undrawn = compare_rules(player, nearest, `"nights":["2027-03-01","2027-03-03","2027-03-02"]`)
      expect undrawn.status() == 404
    }

    wait(5m)
    expect compare_rules(players[0], nearest, `"nights":["2027-03-02"]`).status() == 200
  })
}

test "each workday of a comparison uses a practice day, and a refused one uses none"
    with scenarios {
  with_server(() => {
    (ann, bo) = (sign_up("ann"), sign_up("bo"))
    for _ in 0..2 { expect compare_rules(ann, nearest, ten_days).status() == 200 }
    expect compare_rules(ann, nearest, `"days":[1,1]`).status() == 400
    expect compare_rules(ann, nearest, first_night).status() == 404
    expect ann.post("/practice", nearest).status() == 200
    expect compare_rules(ann, nearest, ten_days).status() == 429
    expect compare_rules(ann, nearest, ten_days.replace(",10", "")).status() == 200
    expect ann.post("/practice", nearest).status() == 429
    expect compare_rules(bo, nearest, `"days":[1]`).status() == 200

    expect compare_rules(ann, nearest, `"days":[]`).status() == 400
    expect compare_rules(ann, nearest, first_night).status() == 404
    wait(61s)
    expect compare_rules(ann, nearest, `"days":[0,4294967295]`).status() == 200
  })
}

test "comparisons that come at the same time share one allowance" with scenarios {
  with_server(() => {
    ann = sign_up("ann")
    statuses = tasks.map_index(4, _ => compare_rules(ann, nearest, ten_days).status())
    expect statuses.sorted() == [200, 200, 200, 429]
  })
}

test "a comparison needs a token, good rulebooks and one list of 1 to 10 different workdays"
    with scenarios {
  with_server(() => {
    ann = sign_up("ann")
    expect compare_rules(anonymous(), nearest, `"days":[1]`).status() == 401
    expect ann.post("/compare", `{"days":[1]}`).status() == 400
    bad_lists = [
      `"against":null`,
      `"days":null`,
      `"days":[]`,
      `"days":[1,2,3,4,5,6,7,8,9,10,11]`,
      `"days":[1,1]`,
      `"days":[1,2,1]`,
      `"days":[-1]`,
      `"days":[1],"nights":["2027-03-01"]`,
      `"days":[1],"nights":[]`,
      `"nights":[]`,
      `"nights":["2027-03-01","2027-03-01"]`,
      `"nights":["2027-02-30"]`,
    ]
    for fields in bad_lists { expect compare_rules(ann, nearest, fields).status() == 400 }

    eleven = json.encode(List.filled_by(11, index => "2027-03-{10 + index}"))
    expect compare_rules(ann, nearest, `"nights":` + eleven).status() == 400

    first = compare_rules(ann, `{"periods":[]}`, `"days":[1]`)
    expect first.status() == 400 and first.text_at("field") == "rulebook.periods"
    second = compare_rules(ann, nearest, first_night + `,"against":{"periods":[]}`)
    expect second.status() == 400 and second.text_at("field") == "against.periods"
  })
}

test "only the exact join code makes an account, or tells that a name is taken" with scenarios {
  with_join_code(doors_code, () => {
    expect is_wrong_code(try_join("ann"))
    for code in ["", "mind-the-doors-202", "mind-the-doors-20277", "Mind-the-doors-2027"] {
      expect is_wrong_code(try_join("ann", code))
    }

    joined = try_join("ann", doors_code)
    expect joined.status() == 200
    expect as_user("ann").with_login(joined).put("/rulebook", nearest).status() == 200

    expect is_wrong_code(try_join("ann", "mind-the-doors-2026"))
    expect try_join("ann", doors_code).status() == 409
  })
}

test "a new join code keeps out the old one, and does nothing to members" with scenarios {
  with_join_code(doors_code, () => {
    ann = as_user("ann").with_login(try_join("ann", doors_code))
    start(["JOIN_CODE=stand-clear-2028"])
    expect ann.put("/rulebook", nearest).status() == 200
    expect log_in("ann").get("/rulebook").status() == 200
    expect is_wrong_code(try_join("bo", doors_code))
    expect try_join("bo", "stand-clear-2028").status() == 200
  })
}

test "a join code of under 16 bytes stops the service before it opens its data" with scenarios {
  code = each("", "stand-clear-202", "ééééééé!")
  scenarios.run(main, autostart: false, () => {
    server = start_command("JOIN_CODE={code} DATA=data")
    expect server.wait_for_exit(10s) == 2 and server.stderr().contains("JOIN_CODE")
    expect code.is_empty() or not server.stderr().contains(code)
    expect count_files_containing("") == 0

    // These eight letters take 16 bytes.
    start(["JOIN_CODE=éééééééé"])
    expect try_join("ann", "éééééééé").status() == 200 and count_files_containing("") > 0
  })
}

test "no other code adds or changes a row" (typos: List<Typo>) with scenarios {
  with_join_code(doors_code, () => {
    expect try_join("ann", doors_code).status() == 200
    wait(10s)
    rows = stored_rows()
    for index, typo in typos {
      code = typo.made_in(doors_code)
      if code != doors_code {
        expect is_wrong_code(try_join(["bo", "ann"][index % 2], code))
      }
    }

    expect stored_rows() == rows
  })
}

// `code` is any JSON value.
fn try_join_with_value(name: Str, code: Str) -> Reply {
  anonymous().post("/join", credentials(name, "CODE").replace(`"CODE"`, code))
}

test "a code that isn't plainly the right one is wrong, whatever else is amiss" with scenarios {
  with_join_code(doors_code, () => {
    codes = [
      "null",
      "true",
      "2027",
      `["mind-the-doors-2027"]`,
      `" mind-the-doors-2027"`,
      `"mind-the-doors-2027\n"`,
      `"mind-the-doors-2027\u0000"`,
      `"mind-the-doors-２０２７"`,
    ]
    for code in codes { expect is_wrong_code(try_join_with_value("ann", code)) }

    for body in ["", "\{", "[]", `{"name":"ann"}`] {
      expect is_wrong_code(anonymous().post("/join", body))
    }

    form = credentials("ann", format: :form)
    expect is_wrong_code(anonymous().post("/join?code={doors_code}", form, :form))
    expect is_wrong_code(anonymous().post("/join", "{form}&code=%ff", :form))
    expect try_join("ann", doors_code, format: :form).status() == 200
  })
}

test "strangers who ask for a name at the same time as its owner never get it" with scenarios {
  with_join_code(doors_code, () => {
    codes = ["guess", doors_code, "", doors_code]
    replies = simulate(only: [], () => tasks.map_index(4, index => try_join("ann", codes[index])))
    expect is_wrong_code(replies[0]) and is_wrong_code(replies[2])
    expect [replies[1].status(), replies[3].status()].sorted() == [200, 409]
  })
}

test "the join code is in no reply, log line or file" with scenarios {
  scenarios.run(main, autostart: false, settings: ["JOIN_CODE={doors_code}"], () => {
    since = checkpoint()
    start([])
    keyed = anonymous().with_header("idempotency-key", "first")
    replies = [
      try_join("ann", doors_code),
      try_join("ann", doors_code),
      try_join("", doors_code),
      try_join("bo", "{doors_code}7"),
      keyed.post("/join", credentials("bo", doors_code, format: :form), :form),
      keyed.post("/join", credentials("cy", doors_code, "short", :form), :form),
      keyed.post("/join?code={doors_code}", "\{\"code\":\"{doors_code}\""),
    ]
    expect replies.map(reply => reply.status()) == [200, 409, 400, 403, 200, 400, 403]
    expect not replies.any(reply => reply.contains(doors_code))

    pass_night()
    start([])
    expect since.places_reached(doors_code).is_empty() and not since.output().contains(doors_code)
    expect count_writes_containing(doors_code) == 0
  })
}

test "without the setting, anyone may join and a code is ignored" with scenarios {
  with_server(() => {
    expect try_join("cy").status() == 200
    expect try_join("di", "anything").status() == 200
    expect try_join_with_value("ed", "7").status() == 200
  })
}
