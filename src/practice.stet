// The routes that help a player write rules. They save nothing.
import format { Flat }
import json { Json }
import server/http { Anyone, Request, SignedIn }
import server/rate
import server/saved_state
import server/verbs { Verbs }
import ./car
import ./clock { WallTime }
import ./query
import ./report { Report }
import ./rulebook { Rulebook }
import ./tower
import ./workday

pub fn add_routes(edit router: http.Router<Text>) {
  router.read("GET /building", describe_building)

  // This counts as a write because it spends the caller's allowance.
  // allow(mass-assignment): this rulebook is only played.
  router.write("POST /practice", practice)
}

data BuildingFacts is Json {
  lobby: Int = tower.lobby,
  cafeteria: Int = tower.cafeteria,
  top_floor: Int = tower.top_floor,
  cars: Int = tower.car_count,
  capacity: Int = tower.capacity,
  seconds_per_floor: Int = car.seconds_per_floor,
  seconds_to_open: Int = car.seconds_to_open,
  seconds_to_close: Int = car.seconds_to_close,
  opens: WallTime = WallTime { second: clock.opening },
  closes: WallTime = WallTime { second: clock.closing },
  house_rules: Rulebook = rulebook.house,
}

fn describe_building(_: Anyone) -> BuildingFacts { BuildingFacts {} }

// A day takes real work to play, so one player mustn't be able to keep the server busy with them.
pub const practice_days = rate.Rate { name: "practice_days", n: 30, per: 1m }

data PracticeDay is http.Query { day: u32 = 1 }
data Practiced is Json { day: u32, report: Flat<Report> }

fn practice(
  caller: SignedIn<Text>,
  request: Request,
  wanted: PracticeDay,
  rulebook: Rulebook,
) -> Practiced {
  // So practice can't show anything that's stored, or leave anything there.
  claim never uses saved_state.Store
  claim if succeeds {
    result.day == wanted.day
      and result.report.value == report.make(rulebook, workday.draw(wanted.day))
  }

  query.refuse_unknown(request, ["day"])
  rate.enforce(practice_days, caller.id)
  made = request.compute(() => report.make(rulebook, workday.draw(wanted.day)))
  Practiced { day: wanted.day, report: Flat(made) }
}
