// Drawing and playing the nights, also after an outage or a change of the clock.
import server/scenarios { anonymous, day, kill, move_clock, start, wait }
import ../main
import ../referee { Referee }
import ./helpers {
  doors_code, emptiest, enter, house_rulebook, is_wrong_code, nearest, no_rules, pass_night, places,
  sign_up, today, try_join, with_server,
}
import ./quick_days { Hold, QuickDays, TurnHold }

with Hold = TurnHold {}

test "a rulebook is played every night, until a newer one takes over" with scenarios {
  with_server(() => {
    (ann, bo) = (enter("ann", nearest), sign_up("bo"))
    expect ann.get("/nights/2027-03-01/report").status() == 404
    pass_night()
    pass_night()
    expect ann.put("/rulebook", emptiest).text_at("plays_from") == "2027-03-03"
    pass_night()

    reports = [1, 2, 3].map(date => ann.get("/nights/2027-03-0{date}/report"))
    expect reports.map(report => report.text_at("rulebook.periods.0.rules.0.pick"))
      == ["nearest", "nearest", "emptiest"]
    expect reports[0].json_at("report") != reports[1].json_at("report")
    expect bo.get("/nights/2027-03-01/report").status() == 404
  })
}

test "everyone plays the same workday" with scenarios {
  with_server(() => {
    players = [enter("ann", nearest), enter("bo", nearest), enter("cy", emptiest)]
    pass_night()
    [ann, bo, cy] =
      players.map(player => player.get("/nights/2027-03-01/report")) else panic("three")
    expect ann.body == bo.body and ann.json_at("report.waits") != cy.json_at("report.waits")
    expect ann.json_at("report.repair") == cy.json_at("report.repair")
    expect ann.int_at("report.waits.passengers") == cy.int_at("report.waits.passengers")
  })
}

test "a night's results rank everyone, and equal rules tie" with scenarios {
  with_server(() => {
    house_rules = house_rulebook()
    _ = [enter("ann", no_rules), enter("cy", house_rules), enter("bo", house_rules)]
    expect anonymous().get("/nights/2027-03-01").status() == 404
    pass_night()

    night = anonymous().get("/nights/2027-03-01")
    expect places(night, "results") == ["1 bo", "1 cy", "3 ann"]
    expect night.json_at("results.0.waits") == night.json_at("night.house")
    expect night.int_at("results.2.waits.waiting") == night.int_at("night.house.passengers")
  })
}

test "nights have repairs from 07:30 to 17:30, the same in the results and in each report"
    with scenarios {
  with_server(() => {
    players = [enter("ann", nearest), enter("bo", emptiest)]
    var starts = List<Text>()
    for _ in 0..20 {
      path = "/nights/{today()}"
      pass_night()
      night = anonymous().get(path)
      starts.push(night.text_at("night.repair.from"))
      for player in players {
        expect player.get("{path}/report").json_at("report.repair") == night.json_at("night.repair")
      }
    }

    expect starts.all(from => "07:30:00" <= from <= "17:30:00")
    expect starts.any(from => from < "09:00:00" or from > "16:00:00")
  })
}

test "every player of a full league is entered and played" with scenarios, Referee = QuickDays {} {
  set_time_limit(5m)
  with_server(() => {
    for number in 0..1000 {
      if number == 500 { wait(1h, jumps: 1) }  // One address may sign up only 600 at once.
      _ = enter("player{number}", nearest)
    }

    expect try_join("late", format: :form).status() == 507
    pass_night()
    wait(10m)
    expect anonymous().get("/nights/2027-03-01").int_at("results.size") == 1000
    expect anonymous().get("/standings").int_at("standings.size") == 1000

    // Only someone with the code is told that the league is full.
    start(["JOIN_CODE={doors_code}"])
    expect is_wrong_code(try_join("late")) and is_wrong_code(try_join("late", "guess"))
    expect try_join("late", doors_code).status() == 507
  })
}

test "after an outage, the latest workday is played and the others are skipped" with scenarios {
  with_server(() => {
    ann = enter("ann", nearest)
    wait(10s)
    kill()
    move_clock(day * 3)
    start([])
    wait(10s)
    expect [1, 2, 3].map(date => ann.get("/nights/2027-03-0{date}/report").status())
      == [404, 404, 200]
  })
}

test "setting the clock back doesn't reopen a night" with scenarios {
  with_server(() => {
    ann = enter("ann", nearest)
    pass_night()
    report = ann.get("/nights/2027-03-01/report")
    move_clock(-2h)
    expect ann.put("/rulebook", emptiest).text_at("plays_from") == "2027-03-02"
    pass_night()
    expect report.status() == 200 and ann.get("/nights/2027-03-01/report").body == report.body
    pass_night()
    expect ann.get("/nights/2027-03-02/report").contains("emptiest")
  })
}

test "rules that were sent while the clock was ahead stay replaced"
    with scenarios, Referee = QuickDays {} {
  scenarios.run(main.main, autostart: false, () => {
    move_clock(day * 2)
    start([])
    ann = enter("ann", nearest)
    move_clock(day * -2)

    saved = ann.put("/rulebook", emptiest)
    expect saved.text_at("plays_from") == "2027-03-01" and ann.get("/rulebook").body == saved.body
    wait(10s)
    for date in 1..=4 {
      pass_night()
      expect ann.get("/nights/2027-03-0{date}/report").contains("emptiest")
    }
  })
}
