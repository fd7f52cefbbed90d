// The Elevator Rules League's server. NOTES.md lists what must always hold, and README.md says what
// makes sure of each.

import cores
import settings
import system
import server/auth
import server/config
import server/http
import server/members
import server/private_rows
import server/saved_state
import ./access
import ./accounts
import ./compare
import ./health
import ./join_code
import ./nightly
import ./practice
import ./privacy  // Nothing calls it, but its claims are proved only if it's part of the program.
import ./results
import ./standings
import ./state { database }
import ./submissions

// These are the only ways to look inside a private row.
claim never uses private_rows.read_as except [
  access.own_rulebook,
  access.own_report,
  access.rulebook_for,
]

// A night's seed is read only to play a turn, or to replay a night that has finished.
claim never uses state.Night.secret_recipe except [nightly.set_up, compare.finished_workday]

// Nobody is signed up unless the join code has admitted them. package.stet rules out the library's
// other ways to add a member.
claim before members.sign_up_by_name(_, _) inside accounts.join {
  last join_code.JoinCode.admits returned true
}

const store_options = saved_state.Options {
  // Every player adds work and a report to each night, so their number has a limit.
  members: members.Options { max_members: 1_000 },

  // Every write here is safe to repeat, and keeping their replies would let one player fill memory.
  idempotency_key_ttl: 0s,
}

fn add_routes(edit router: http.Router<Text>) {
  accounts.add_routes(edit router)
  compare.add_routes(edit router)
  health.add_routes(edit router)
  practice.add_routes(edit router)
  results.add_routes(edit router)
  standings.add_routes(edit router)
  submissions.add_routes(edit router)
  nightly.add_work(edit router)
  router.health("/healthz", () => true)
}

fn sign_in(request: http.SignInRequest) -> auth.SignIn<Text> {
  members.identify_caller(request, database.members())
}

// HOSTS lists the names that the server answers to, DATA is the folder for its data, and JOIN_CODE
// is what a new member has to know.
fn main() {
  system.private_file_modes()  // so that this machine's other users can't read what it saves
  host = settings.host("HOST") else "127.0.0.1"
  port = settings.port("PORT") else 8080

  // The largest rulebook fits, even indented by two spaces.
  http_config = http.Config { max_body: 262_144 }

  // Check the settings first, since opening the data may upgrade it, and that can't be undone.
  http_config.validate(host)
  code = join_code.from_settings()
  with settings.Given = settings.give(code), saved_state.Store = database.open(store_options) {
    // Up to four cores serve requests. They share what's provided above, and each has its own
    // copy of anything that's created inside this call.
    cores.each(config.core_count(port), _ => {
      http.serve(
        host,
        port,
        http_config,
        sign_in,
        http.coded_errors,
        add_routes,
        store: database.upkeep(),
      )
    })
  }
}
