// Nights that an older release saved. Each referee here saves one as that release might have.
import json
import server/scenarios { anonymous, becomes_true, start, wait }
import ../clock { hour }
import ../day
import ../recipe { Recipe }
import ../referee { Referee }
import ../report
import ../rulebook { Rulebook }
import ../score { Seconds }
import ../waits { Waits }
import ../workday { Repair, RepairRecord }
import ./helpers {
  column, compare_rules, enter, first_night, house_rulebook, nearest, pass_night, places,
  repair_rule, skip_to_midnight, with_server,
}

// This draws the repair at another time than its seed now gives. Turns and comparisons are played
// as usual.
data OlderNights {}

OlderNights is Referee {
  forward play, compare

  fn play_house(self, seed: u64) -> (RepairRecord, Waits) {
    var drawn = workday.draw(seed)
    Repair { car, from, until } = drawn.repair
    moved = if from == 12 * hour { 9 * hour } else { 12 * hour }
    drawn.repair = Repair { car, from: moved, until: moved + until - from }
    (drawn.repair.record(), waits.of(day.play(rulebook.house, drawn).trips))
  }
}

test "a night that was drawn with other hours keeps its repair, in a late turn and in a replay"
    with scenarios, Referee = OlderNights {} {
  with_server(() => {
    players = [enter("ann", house_rulebook()), enter("bo", house_rulebook())]
    Referee.play.answer_next(:interrupted)
    skip_to_midnight()
    path = "/nights/2027-03-01/report"
    expect becomes_true(10s, () => players.any(player => player.get(path).status() == 200))
    expect players.any(player => player.get(path).status() == 409)
    start([])
    wait(5m)

    night = anonymous().get("/nights/2027-03-01")
    (repair, house) = (night.json_at("night.repair"), night.json_at("night.house"))
    expect places(night, "results") == ["1 ann", "1 bo"]
    for player in players {
      report = player.get(path)
      expect report.json_at("report.repair") == repair and report.json_at("report.waits") == house

      replayed = compare_rules(player, house_rulebook(), first_night)
      expect column(replayed, "repair") == [repair] and column(replayed, "rulebook") == [house]
      expect column(replayed, "against") == [house] and column(replayed, "rank") == ["1"]
    }
  })
}

// This counts everyone who was left waiting as a ride of 0 s, in a turn's result.
data OlderRides {}

OlderRides is Referee {
  forward play_house, compare

  fn play(self, rules: Rulebook, recipe: Recipe) -> Referee.play {
    played = recipe.workday()
    rides = day.play(rules, played).trips.map(trip => Int(trip.ride()))
    var made = report.make(rules, played)
    made.waits.mean_ride = Seconds.units(10 * rides.sum()).div(rides.size, :half_up)
    :played(made)
  }
}

test "a result that was saved with the older mean ride keeps it, and its replay differs only there"
    with scenarios, Referee = OlderRides {} {
  with_server(() => {
    (ann, _) = (enter("ann", repair_rule), enter("bo", nearest))
    pass_night()
    paths = ["/nights/2027-03-01", "/nights/2027-03-01/report"]
    pages = paths.map(path => ann.get(path))
    start([])

    replayed = compare_rules(ann, repair_rule, first_night)
    published = json.decode<Waits>(pages[0].json_at("results.1.waits"))
    again = json.decode<Waits>(replayed.json_at("workdays.0.rulebook"))
    expect published.waiting > 0 and again.mean_ride > published.mean_ride
    expect Waits { ..again, mean_ride: published.mean_ride } == published
    expect column(replayed, "rank") == [pages[0].json_at("results.1.rank")]
    expect paths.map(path => ann.get(path).body) == pages.map(page => page.body)
  })
}
