// Compares the server with a plain model of the league.
import time { Date }
import server/scenarios { TestClient, anonymous, day, kill, move_clock, power_loss, start, wait }
import ../referee { Referee }
import ../rulebook { Pick }
import ./helpers {
  leave, nearest, pass_night, shown, sign_up, skip_to_midnight, today, with_server,
}
import ./quick_days { Hold, QuickDays, TurnHold }

with Hold = TurnHold {}

type Who = ann | bo | cy
type Action = submit(Who, Pick) | leave(Who) | pass_nights(Nights) | outage | crash
type Nights = Int where 1 <= it <= 4
type Actions = List<Action> where it.size <= 14

// Each player's `pick`, and how long the house rules' one passenger waited.
data ModelNight { date: Date, picks: Map<Who, Pick>, house_wait: Int }

fn ModelNight.penalty(self, who: Who) -> Int {
  seconds = @house_wait + (@picks.get(who).map(pick => quick_days.handicap(pick)) else 0)
  seconds * seconds
}

// Returns a table's lines, for everyone who played on any of these nights. On a single night, they
// have all missed none, so only their penalties count.
fn ranked(nights: [ModelNight]) -> List<Text> {
  listed = Who.all.filter(who => nights.any(night => night.picks.has(who)))
  rows = listed.map(who => {
    missed = nights.count(night => not night.picks.has(who))
    (who, (missed, nights.sum(night => night.penalty(who))))
  })

  rows.sorted_by(((who, record)) => (record, Int(who))).map(((who, record)) => {
    "{1 + rows.count(other => other.1 < record)} {who.name} {record.1}"
  })
}

fn expect_league(nights: [ModelNight], clients: Map<Who, TestClient>) {
  expect anonymous().get("/nights?limit=200").int_at("nights.size") == nights.size
  for night in nights {
    expect shown(anonymous().get("/nights/{night.date}"), "results", "waits.penalty")
      == ranked([night])

    for who, client in clients {
      report = client.get("/nights/{night.date}/report")
      if night.picks.get(who) is some(pick) {
        expect report.text_at("rulebook.periods.0.rules.0.pick") == pick.name
        expect report.int_at("report.waits.penalty") == night.penalty(who)
      } else {
        expect report.status() == 404
      }
    }
  }

  expect shown(anonymous().get("/standings"), "standings", "penalty")
    == ranked(nights.last_items(7))
}

fn model_night(date: Date, picks: Map<Who, Pick>) -> ModelNight {
  house_wait = anonymous().get("/nights/{date}").int_at("night.house.longest_wait")
  ModelNight { date, picks, house_wait }
}

fn compare_with_model(actions: [Action]) {
  with_server(() => {
    var clients = Map<Who, TestClient>(), picks = Map<Who, Pick>(), nights = List<ModelNight>()
    wait(10s)
    for action in actions {
      match action {
        :submit(who, pick) => {
          if not clients.has(who) { clients[who] = sign_up(who.name) }
          reply = clients[who].put("/rulebook", nearest.replace("nearest", pick.name))
          expect reply.text_at("plays_from") == "{today()}"
          picks[who] = pick
        }
        :leave(who) => if clients.swap_remove(who) is some(client) {
          expect leave(client).status() == 204
          wait(3s)  // Their rows are erased in the background.
          _ = picks.swap_remove(who)
          for edit night in nights { _ = night.picks.swap_remove(who) }
        }
        :pass_nights(count) => for _ in 0..count {
          date = today()
          pass_night()
          nights.push(model_night(date, picks))
        }
        :outage => {
          kill()
          move_clock(day)
          date = today()
          skip_to_midnight()
          start([])
          wait(10s)
          nights.push(model_night(date, picks))
        }
        :crash => {
          power_loss()
          start([])
        }
      }

      expect_league(nights, clients)
    }
  })
}

test "the league agrees with a plain list of nights" (actions: Actions)
    with scenarios, Referee = QuickDays {} {
  set_time_limit(5m)
  compare_with_model(actions)
}

test "the league agrees with the list once nights start to drop out of the standings"
    with scenarios, Referee = QuickDays {} {
  compare_with_model([
    :submit(:ann, :emptiest),
    :submit(:bo, :nearest),
    :pass_nights(3),
    :submit(:cy, :fewest_stops),
    :submit(:ann, :nearest),
    :outage,
    :leave(:bo),
    :pass_nights(4),
    :submit(:bo, :emptiest),
    :crash,
    :pass_nights(3),
  ])
}
