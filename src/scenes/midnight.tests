// What happens when a player leaves, rules arrive or something fails just as a night is drawn.
import sim
import tasks
import server/scenarios {
  Reply, TestClient, anonymous, becomes_true, power_loss, start, stored_rows, wait,
}
import ../referee { Referee }
import ./helpers { emptiest, enter, leave, nearest, places, skip_to_midnight, with_server }
import ./quick_days { Hold, QuickDays, TurnHold }

with Hold = TurnHold {}

fn check_leaving_at_midnight() {
  with_server(() => {
    (ann, _) = (enter("ann", nearest), enter("bo", nearest))
    simulate(only: [], () => {
      skip_to_midnight()
      wait(Duration.from_ms(Sim.below(2000)))
      expect leave(ann).status() == 204
      wait(10s)
    })

    expect places(anonymous().get("/nights/2027-03-01"), "results") == ["1 bo"]
    for table in ["rulebooks", "entries", "reports"] { expect stored_rows(table).size == 1 }
  })
}

test "a player who leaves as a night is played is erased, and the night still finishes"
    with scenarios {
  set_time_limit(5m)
  check_leaving_at_midnight()
}

test "leaving at midnight is tried at many more moments, on quick days"
    with scenarios, Referee = QuickDays {} {
  set_time_limit(5m)
  check_leaving_at_midnight()
}

// Two players change their rules just after midnight, as the workday is drawn.
fn submit_at_midnight(players: [TestClient]) -> List<Reply> {
  skip_to_midnight()
  replies = tasks.map_index(2, index => players[index].put("/rulebook", emptiest))
  wait(3s)
  replies
}

// Returns the `pick` that each player's Monday was played with.
fn picks_played(players: [TestClient]) -> List<Text> {
  path = "/nights/2027-03-01/report"
  expect becomes_true(5m, () => players.all(player => player.get(path).status() == 200))
  reports = players.map(player => player.get(path))
  picks = reports.map(report => report.text_at("rulebook.periods.0.rules.0.pick"))
  expect (reports[0].body == reports[1].body) == (picks[0] == picks[1])
  expect reports[0].json_at("report.repair") == reports[1].json_at("report.repair")
  picks
}

test "rules that come just after midnight wait for the next night" with scenarios {
  with_server(() => {
    players = [enter("ann", nearest), enter("bo", nearest)]
    expect submit_at_midnight(players).all(reply => reply.text_at("plays_from") == "2027-03-02")
    expect picks_played(players) == ["nearest", "nearest"]
  })
}

fn check_midnight_under_faults() {
  with_server(() => {
    players = [enter("ann", nearest), enter("bo", nearest)]
    replies = simulate(() => submit_at_midnight(players))

    for index, pick in picks_played(players) {
      saved = players[index].get("/rulebook")
      if replies[index].end is :status(200) { expect saved.body == replies[index].body }

      // If the clock jumps back to Monday before the draw, the new rules are in time after all.
      is_in_time = saved.text_at("plays_from") == "2027-03-01" and saved.contains("emptiest")
      expect pick == if is_in_time { "emptiest" } else { "nearest" }
    }

    // What's published is what each player was told, and it outlasts a power cut.
    night = anonymous().get("/nights/2027-03-01")
    expect night.int_at("results.size") == 2
    for place in 0..2 {
      player = players[Int(night.text_at("results.{place}.name") == "bo")]
      report = player.get("/nights/2027-03-01/report")
      expect report.json_at("report.waits") == night.json_at("results.{place}.waits")
      expect report.json_at("report.repair") == night.json_at("night.repair")
    }

    power_loss()
    start([])
    wait(3s)
    expect anonymous().get("/nights/2027-03-01").body == night.body
  })
}

test "whatever fails at midnight, each player is played with the rules that they had in time"
    with scenarios {
  set_time_limit(5m)
  check_midnight_under_faults()
}

// Real workdays leave time for only a tenth of the faults.
test "every single fault at midnight is tried, on quick days"
    with scenarios, Referee = QuickDays {} {
  set_time_limit(5m)
  check_midnight_under_faults()
}

test "rules are in time if the clock goes back before their workday is drawn" with scenarios {
  with_server(() => {
    players = [enter("ann", nearest), enter("bo", nearest)]
    replies = simulate(replay: "jump_back(date, 3)", () => submit_at_midnight(players))
    dates = replies.map(reply => reply.text_at("plays_from"))
    expect dates.has("2027-03-01")
    expect picks_played(players).map(pick => pick == "emptiest")
      == dates.map(date => date == "2027-03-01")
  })
}
