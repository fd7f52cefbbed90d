// Comparing two rulebooks, on practice days and on finished nights.
import json
import tasks
import server/scenarios { TestClient, anonymous, becomes_true, start, stored_rows, wait }
import ../referee { Referee }
import ./helpers {
  column, compare_rules, emptiest, enter, first_night, house_rulebook, leave, log_in, names_field,
  nearest, no_rules, pass_night, places, repair_rule, rush_hours, sign_up, skip_to_midnight,
  ten_days, with_server,
}

test "on practice days, rules are compared with those given, or else one's own, or the house's"
    with scenarios {
  with_server(() => {
    (ann, _) = (sign_up("ann"), enter("bo", emptiest))
    house = compare_rules(ann, rush_hours(), `"days":[3,1,2]`)
    expect column(house, "day") == ["3", "1", "2"]
    expect column(house, "against_rules") == List.filled(3, `"house"`)
    expect column(house, "against.penalty") == ["1690946", "1817075", "1547548"]
    expect not house.body.contains(`"rank"`) and not house.body.contains(`"date"`)

    practiced = ann.post("/practice?day=3", rush_hours())
    expect house.json_at("workdays.0.rulebook") == practiced.json_at("waits")
    expect house.json_at("workdays.0.repair") == practiced.json_at("repair")
    expect house.int_at("unluckiest.day") == 3
    expect house.json_at("unluckiest.story") == practiced.json_at("unluckiest")

    expect ann.put("/rulebook", rush_hours()).status() == 200
    own = compare_rules(ann, nearest, ten_days)
    expect column(own, "against_rules") == List.filled(10, `"own"`)
    expect own.int_at("total.against.penalty") == 16_162_271
    expect ann.get("/rulebook").text_at("rulebook.title") == "Rush hours"

    given = compare_rules(ann, nearest, `"days":[1],"against":` + nearest)
    expect column(given, "against_rules") == [`"given"`] and given.int_at("tied") == 1
    expect given.json_at("cars_sent") == "[[1734]]"
  })
}

test "a null counts as left out, and a period from closing time changes nothing" with scenarios {
  with_server(() => {
    ann = enter("ann", nearest)
    same = compare_rules(ann, nearest, `"days":[1],"nights":null,"against":null`)
    expect column(same, "against_rules") == [`"own"`] and same.int_at("tied") == 1

    longer = nearest.replace("]}]}", `]},{"from":"20:00","rules":[]}]}`)
    compared = compare_rules(ann, longer, `"days":[1],"against":` + nearest)
    expect compared.int_at("tied") == 1 and compared.json_at("cars_sent") == "[[1734],[]]"
  })
}

// Ann, Bo and Cy come third, first and second on Monday, and Ann changes her rules for Tuesday.
fn play_two_nights() -> [TestClient; 3] {
  players = [enter("ann", no_rules), enter("bo", house_rulebook()), enter("cy", nearest)]
  pass_night()
  expect places(anonymous().get("/nights/2027-03-01"), "results") == ["1 bo", "2 cy", "3 ann"]
  expect players[0].put("/rulebook", nearest).status() == 200
  pass_night()
  players
}

test "nights are replayed against the rules that played them, and nothing changes" with scenarios {
  with_server(() => {
    ann = play_two_nights()[0]
    nights = ["/nights/2027-03-02", "/nights/2027-03-01"]
    paths = nights.flat_map(night => ["{night}", "{night}/report"]) + ["/standings", "/rulebook"]
    (pages, rows) = (paths.map(path => ann.get(path).body), stored_rows())

    compared = compare_rules(ann, house_rulebook(), `"nights":["2027-03-02","2027-03-01"]`)
    expect column(compared, "date") == [`"2027-03-02"`, `"2027-03-01"`]
    expect column(compared, "against_rules") == [`"own"`, `"own"`]
    expect column(compared, "against")
      == nights.map(night => ann.get("{night}/report").json_at("report.waits"))
    expect column(compared, "rulebook")
      == nights.map(night => ann.get(night).json_at("night.house"))
    expect column(compared, "repair") == nights.map(night => ann.get(night).json_at("night.repair"))
    expect column(compared, "rank") == ["1", "1"] and not compared.body.contains(`"day"`)

    worst_night = ann.get("/nights/{compared.text_at("unluckiest.date")}")
    expect worst_night.int_at("night.house.longest_wait")
      == compared.int_at("unluckiest.story.wait")
    expect paths.map(path => ann.get(path).body) == pages and stored_rows() == rows
  })
}

test "a replay is ranked among the other players who are still there" with scenarios {
  with_server(() => {
    [_, bo, cy] = play_two_nights()
    tried = compare_rules(bo, nearest, first_night)
    expect column(tried, "rulebook")
      == [cy.get("/nights/2027-03-01/report").json_at("report.waits")]
    expect column(tried, "rank") == ["1"]

    di = enter("di", rush_hours())
    newcomer = compare_rules(di, nearest, first_night)
    expect column(newcomer, "against_rules") == [`"house"`] and column(newcomer, "rank") == ["2"]

    expect leave(bo).status() == 204
    wait(3s)  // His rows are erased in the background.
    expect column(compare_rules(di, nearest, first_night), "rank") == ["1"]
  })
}

test "replaying a night with the rules that played it gives the published waits and rank"
    with scenarios {
  with_server(() => {
    rulebooks = Map.of_pairs([
      ("ann", "{nearest}"),
      ("bo", rush_hours()),
      ("cy", "{nearest}"),
      ("di", "{emptiest}"),
      ("ed", "{repair_rule}"),
    ])
    for name, rules in rulebooks { _ = enter(name, rules) }
    pass_night()
    start([])

    night = anonymous().get("/nights/2027-03-01")
    for place in 0..rulebooks.size {
      name = night.text_at("results.{place}.name")
      player = log_in(name)
      expect player.put("/rulebook", no_rules).status() == 200
      replayed = compare_rules(player, rulebooks[name], first_night)
      expect column(replayed, "rulebook") == [night.json_at("results.{place}.waits")]
      expect column(replayed, "rank") == [night.json_at("results.{place}.rank")]
      expect column(replayed, "against") == column(replayed, "rulebook")
      expect replayed.json_at("unluckiest.story")
        == player.get("/nights/2027-03-01/report").json_at("report.unluckiest")
    }
  })
}

test "a night can't be replayed until its last turn is played, and the first bad date decides"
    with scenarios {
  with_server(() => {
    players = [enter("ann", nearest), enter("bo", nearest)]
    pass_night()
    Referee.play.answer_next(:interrupted)
    skip_to_midnight()
    path = "/nights/2027-03-02/report"
    expect becomes_true(10s, () => players.any(player => player.get(path).status() == 200))

    for player in players {
      unfinished =
        compare_rules(player, nearest, `"nights":["2027-03-01","2027-03-02","2027-03-03"]`)
      expect unfinished.status() == 409 and unfinished.text_at("error") == "not_played_yet"
      undrawn = compare_rules(player, nearest, `"nights":["2027-03-01","2027-03-03","2027-03-02"]`)
      expect undrawn.status() == 404
    }

    wait(5m)
    expect compare_rules(players[0], nearest, `"nights":["2027-03-02"]`).status() == 200
  })
}

test "each workday of a comparison uses a practice day, and a refused one uses none"
    with scenarios {
  with_server(() => {
    (ann, bo) = (sign_up("ann"), sign_up("bo"))
    for _ in 0..2 { expect compare_rules(ann, nearest, ten_days).status() == 200 }
    expect compare_rules(ann, nearest, `"days":[1,1]`).status() == 400
    expect compare_rules(ann, nearest, first_night).status() == 404
    expect ann.post("/practice", nearest).status() == 200
    expect compare_rules(ann, nearest, ten_days).status() == 429
    expect compare_rules(ann, nearest, ten_days.replace(",10", "")).status() == 200
    expect ann.post("/practice", nearest).status() == 429
    expect compare_rules(bo, nearest, `"days":[1]`).status() == 200

    expect compare_rules(ann, nearest, `"days":[]`).status() == 400
    expect compare_rules(ann, nearest, first_night).status() == 404
    wait(61s)
    expect compare_rules(ann, nearest, `"days":[0,4294967295]`).status() == 200
  })
}

test "comparisons that come at the same time share one allowance" with scenarios {
  with_server(() => {
    ann = sign_up("ann")
    statuses = tasks.map_index(4, _ => compare_rules(ann, nearest, ten_days).status())
    expect statuses.sorted() == [200, 200, 200, 429]
  })
}

test "a comparison needs a token, good rulebooks and one list of 1 to 10 different workdays"
    with scenarios {
  with_server(() => {
    ann = sign_up("ann")
    expect compare_rules(anonymous(), nearest, `"days":[1]`).status() == 401
    expect ann.post("/compare", `{"days":[1]}`).status() == 400
    bad_lists = [
      `"against":null`,
      `"days":null`,
      `"days":[]`,
      `"days":[1,2,3,4,5,6,7,8,9,10,11]`,
      `"days":[1,1]`,
      `"days":[1,2,1]`,
      `"days":[-1]`,
      `"days":[1],"nights":["2027-03-01"]`,
      `"days":[1],"nights":[]`,
      `"nights":[]`,
      `"nights":["2027-03-01","2027-03-01"]`,
      `"nights":["2027-02-30"]`,
    ]
    for fields in bad_lists { expect compare_rules(ann, nearest, fields).status() == 400 }

    eleven = json.encode(List.filled_by(11, index => "2027-03-{10 + index}"))
    expect compare_rules(ann, nearest, `"nights":` + eleven).status() == 400

    first = compare_rules(ann, `{"periods":[]}`, `"days":[1]`)
    expect names_field(first, "rulebook.periods")
    second = compare_rules(ann, nearest, first_night + `,"against":{"periods":[]}`)
    expect names_field(second, "against.periods")
  })
}
