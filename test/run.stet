// Checks the built server with real sockets and files, on the largest and slowest rulebook. It runs
// in an empty folder, with the program's path in PROGRAM, a free port in PORT and its address in
// URL.
import exec
import json { Json }
import settings
import unix
import web

data Login is Json { name: Text, password: Text }
data Joined is Json { token: Text }

// Every call fits this rule and no car ever does, so each is offered to every rule every second.
const futile_rule = """
  \{
    "calls": \{"floors": \{"low": 0, "high": 15}, "lit_for_at_least": 0},
    "cars": \{"in_zone": true, "status": ["approaching", "elsewhere"], "load_at_most": 12},
    "pick": "fewest_stops"
  }
  """

fn largest_rulebook() -> Text {
  cars = List.filled(4, `{"zone": {"low": 0, "high": 15}, "parking": 15}`).join(",")
  rules = List.filled(16, futile_rule).join(",")
  periods = List.filled_by(24, index => {
    from = "{(7 + index / 2).zero_pad(2)}:{(index % 2 * 30).zero_pad(2)}"
    "\{\"from\": \"{from}\", \"cars\": [{cars}], \"rules\": [{rules}]}"
  })

  "\{\"title\": \"{"x".repeat(200)}\", \"periods\": [{periods.join(",")}]}"
}

// Starts the server, and waits until it says that it's ready.
fn start() -> exec.Child {
  program = settings.program("PROGRAM") else panic("PROGRAM isn't set")
  options = exec.Start { output: :pipe, error: :inherit, overrides: exec.any_environment() }
  :started(server) = exec.start(program, options) else panic("the server didn't start")
  if Exec.stream(server, :output)?.next() is none { panic("the server didn't start") }
  server
}

fn main() {
  url = settings.url("URL") else panic("URL isn't set")
  var api = web.Client { site: web.site(url) }, server = start()
  login = Login { name: "ann", password: "a long password" }
  token = api.post_json<Joined>("/join", json.encode(login)).token
  api.auth = web.bearer_from_secret(copy token, url)
  rulebook = largest_rulebook()

  report = api.post("/practice", :json(rulebook)).json()
  waits = report.at("waits")
  if waits.at("waiting").int() != waits.at("passengers").int() { panic("a passenger is missing") }

  // The rulebook is really on the disk.
  saved = api.request("/rulebook", web.Request { method: "PUT", body: :json(rulebook) })
  _ = exec.stop(server, :kill, 0s)
  server = start()
  if api.get("/rulebook").body != saved.body { panic("the rulebook is lost") }

  // On Windows, :term is a kill.
  stopped = exec.stop(server, :term, 10s)
  if stopped is not :exited(0) and Process.system() is not :windows {
    panic("the server didn't stop cleanly")
  }
}
