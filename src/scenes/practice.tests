// The building's figures, and playing a rulebook on a practice day.
import server/scenarios { anonymous, start }
import ./helpers {
  column, compare_rules, house_rulebook, nearest, no_rules, repair_rule, rush_hours, sign_up,
  with_server,
}

test "anyone can read the building's figures" with scenarios {
  with_server(() => {
    building = anonymous().get("/building")
    figures = [
      ("lobby", 0),
      ("cafeteria", 8),
      ("top_floor", 15),
      ("cars", 4),
      ("capacity", 12),
      ("seconds_per_floor", 2),
      ("seconds_to_open", 3),
      ("seconds_to_close", 4),
    ]
    for (name, figure) in figures { expect building.int_at(name) == figure }
    expect building.text_at("opens") == "07:00:00" and building.text_at("closes") == "20:00:00"
  })
}

test "the example rulebook gets the report that README.md shows" with scenarios {
  with_server(() => {
    report = sign_up("ann").post("/practice", rush_hours())
    expect report.int_at("day") == 1
    expect report.json_at("repair") == `{"car":"B","from":"16:55:00","until":"18:10:00"}`
    expect report.int_at("waits.delivered") == 2924 and report.int_at("waits.penalty") == 1_418_323
    expect report.json_at("waits.score") == "22.0"

    expect report.text_at("unluckiest.name") == "Hiro Patel"
    expect report.int_at("unluckiest.wait") == 119
    expect report.int_at("unluckiest.from") == 6 and report.int_at("unluckiest.to") == 8
    expect report.int_at("unluckiest.lines.size") == 8
    expect report.text_at("unluckiest.lines.0.at") == "12:41:03"
  })
}

test "a practice day is the same for everyone, and submits nothing" with scenarios {
  with_server(() => {
    (ann, bo) = (sign_up("ann"), sign_up("bo"))
    house_rules = house_rulebook()
    report = ann.post("/practice?day=7", house_rules)
    expect report.int_at("waits.delivered") == report.int_at("waits.passengers")
    expect bo.post("/practice?day=7", house_rules).body == report.body
    expect bo.post("/practice?day=8", house_rules).body != report.body
    expect ann.get("/rulebook").status() == 404
    expect anonymous().post("/practice", house_rules).status() == 401
  })
}

test "a practice reply says which day was played" with scenarios {
  with_server(() => {
    ann = sign_up("ann")
    (seventh, first) = (ann.post("/practice?day=7", nearest), ann.post("/practice", nearest))
    expect seventh.int_at("day") == 7 and seventh.int_at("waits.passengers") == 2854
    expect first.int_at("day") == 1 and first.int_at("waits.passengers") == 2924
  })
}

test "a player who practices without a pause is slowed down, and nobody else is" with scenarios {
  with_server(() => {
    (ann, bo) = (sign_up("ann"), sign_up("bo"))
    for _ in 0..30 { expect ann.post("/practice", nearest).status() == 200 }
    expect ann.post("/practice", nearest).status() == 429
    expect bo.post("/practice", nearest).status() == 200
  })
}

test "with no rules, everyone on day 1 waits as long wherever its repair falls" with scenarios {
  with_server(() => {
    report = sign_up("ann").post("/practice?day=1", no_rules)
    expect report.int_at("waits.waiting") == 2924 and report.int_at("waits.median_wait") == 26_495
    expect report.int_at("waits.penalty") == 2_381_390_434_167
  })
}

test "a rule for repairs runs the cars in the morning, if that's when one is out" with scenarios {
  with_server(() => {
    ann = sign_up("ann")
    reports = List.filled_by(10, index => ann.post("/practice?day={index + 1}", repair_rule))
    report = reports.first_where(one => "08:00:00" <= one.text_at("repair.from") <= "08:30:00")
      else panic("day 10's repair starts then")

    expect report.text_at("by_hour.0.from") == "07:00:00"
    expect report.int_at("by_hour.0.waits.delivered") > 0
    expect report.text_at("by_hour.5.from") == "12:00:00"
    expect report.int_at("by_hour.5.waits.waiting") == report.int_at("by_hour.5.waits.passengers")
  })
}

test "stranding people doesn't make the rides look short" with scenarios {
  with_server(() => {
    ann = sign_up("ann")
    tenth = ann.post("/practice?day=10", repair_rule)
    expect tenth.json_at("waits.mean_ride") == "61.5"
    expect tenth.int_at("waits.waiting") == 2094 and tenth.int_at("waits.passengers") == 2778
    expect tenth.int_at("waits.penalty") == 1_103_586_205_893

    first = ann.post("/practice?day=1", repair_rule)
    expect first.json_at("waits.mean_ride") == "56.3"
    expect first.json_at("by_floor.0.waits.mean_ride") == "75.7"
    expect first.text_at("by_hour.11.from") == "18:00:00"
    expect first.json_at("by_hour.11.waits.mean_ride") == "73.8"

    compared = compare_rules(ann, repair_rule, `"days":[1,2]`)
    expect column(compared, "rulebook.mean_ride") == ["56.3", "56.4"]
    expect compared.json_at("total.rulebook.mean_ride") == "56.4"

    expect ann.post("/practice?day=1", house_rulebook()).json_at("waits.mean_ride") == "33.0"
    expect ann.post("/practice?day=1", no_rules).json_at("waits.mean_ride") == "0.0"
  })
}

test "a day has the same repair in practice and in a comparison, and after a restart"
    with scenarios {
  with_server(() => {
    (ann, bo) = (sign_up("ann"), sign_up("bo"))
    practiced = ann.post("/practice?day=7", house_rulebook())
    compared = compare_rules(bo, house_rulebook(), `"days":[7]`)
    expect column(compared, "repair") == [practiced.json_at("repair")]
    expect column(compared, "rulebook") == [practiced.json_at("waits")]

    start([])
    expect ann.post("/practice?day=7", house_rulebook()).body == practiced.body
    expect compare_rules(bo, house_rulebook(), `"days":[7]`).body == compared.body
  })
}
