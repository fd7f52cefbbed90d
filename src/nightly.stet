// The night's work. One change draws the workday and enters every player, and then a job for each
// plays their rules, so that a restart loses nothing and slow rules hold up no request.
import error
import json { Json }
import time { Date }
import server/http
import server/jobs
import server/private_rows { Private }
import server/saved_state { Tx }
import ./access
import ./recipe { Recipe }
import ./referee { Referee }
import ./report { Report }
import ./rulebook { Rulebook }
import ./state { database, Entry, Night, State }

data Turn { date: Date, player: Text }
Turn is Json { is_saved = true }

data Turns {}

Turns is jobs.Queue {
  name = "turns"
  Value = Turn
}

// A night isn't finished until every turn has been played, so none is ever given up.
const turn_options = jobs.Options { give_up: :not_ever, max_concurrent: 2 }

pub fn add_work(edit router: http.Router<Text>) {
  router.background(() => jobs.every(database, "draw the workday", 24h, draw))
  router.background(() => Turns {}.run(database, :exact, play, save, turn_options))
}

// Draws the workday of the date that has just ended. The seed doesn't exist until now, so nobody
// can have fitted their rules to it.
fn draw(edit state: State, edit tx: Tx) {
  claim every date: Date {
    if (old state).nights.row(date) is none and state.nights.row(date) is some(night) {
      last Referee.play_house(seed) returned (repair, house)
        and (night.repair, night.house) == (repair, house)
        and night.secret_recipe() == Recipe(seed, repair)
    }
  }

  // Nobody could have known the seed.
  claim before Referee.play_house(seed) {
    last Random.bytes returned bytes and bytes.le64(0) == seed
  }

  date = time.date(tx.now - 24h)
  if state.is_closed(date) { return }  // The clock has been set back.

  seed = Random.bytes(8).load_le64(0)
  (repair, house) = Referee.play_house(seed)
  state.nights.insert(date, Night(seed, repair, house))

  for member in tx.members.list().items {
    invariant every key: (Date, Text) {
      state.entries.row(key) == (old state).entries.row(key)
        or (key.0 == date
          and (old state).entries.row(key) is none
          and state.entries.row(key) is some(entry)
          and entry.waits is none)
    }

    if state.rulebooks.all().under(member.id).through((member.id, date)).count() == 0 { continue }
    state.entries.insert((date, member.id), Entry { name: member.name })
    Turns {}.add(edit tx, member.id, Turn { date, player: member.id })
  }
}

// Returns none if the player has left.
fn play(job: jobs.Job<Turn>) -> Report? {
  claim before set_up(_, turn) { turn == job.value }
  claim before Referee.play(rules, recipe) {
    last set_up returned some(setup) and setup == Setup { rules, recipe }
  }

  claim if succeeds and result is some(report) {
    last Referee.play returned :played(played) and played == report
  }

  Setup { rules, recipe } = try set_up(database.state(), job.value)
  :played(report) =
    Referee.play(rules, recipe) else fail error.unavailable("the turn was interrupted")
  report
}

// What a turn is played with.
data Setup { rules: Rulebook, recipe: Recipe }

fn set_up(state: State, turn: Turn) -> Setup? {
  claim result?.rules == access.rulebook_for(state, turn.player, turn.date)
  claim result is none or result?.recipe == state.nights.row(turn.date)?.secret_recipe()
  claim result is none or result?.recipe.repair == state.nights.row(turn.date)?.repair

  night = state.nights.get(turn.date) else panic("a night is never removed")
  rules = try access.rulebook_for(state, turn.player, turn.date)
  Setup { rules, recipe: night.secret_recipe() }
}

fn save(edit state: State, edit _tx: Tx, turn: Turn, played: Report?) {
  // The result that everyone sees is the one in the player's report.
  spec key = (turn.date, turn.player)
  claim state.entries.differs_only_at(old state.entries, key)
  claim if played is some(report)
      and (old state).entries.row(key) is some(entry)
      and entry.waits is none {
    state.entries.row(key)?.waits == report.waits
      and state.reports.row((turn.player, turn.date)) == Private(turn.player, report)
  }

  report = played else return
  entry = state.entries.get((turn.date, turn.player)) else return  // The player has left.
  if entry.waits is none {
    state.entries.put((turn.date, turn.player), Entry { name: entry.name, waits: report.waits })
    state.reports.insert((turn.player, turn.date), Private(turn.player, report))
  }
}
