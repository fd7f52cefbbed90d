// Checks the built server with real sockets and files, on the largest and slowest rulebook. It runs
// in an empty folder, with the program's path in PROGRAM, a free port in PORT and its address in
// URL.
import exec
import json { Json }
import settings
import tasks
import unix
import web

data Login is Json { name: Text, password: Text }
data Joined is Json { token: Text }

// Every call fits this rule and no car ever does, so each is offered to every rule every second.
const futile_rule = """
  \{
    "calls": \{"floors": \{"low": 0, "high": 15}, "lit_for_at_least": 0},
    "cars": \{"in_zone": true, "status": ["approaching", "elsewhere"], "load_at_most": 12},
    "pick": "fewest_stops"
  }
  """

fn largest_rulebook() -> Text {
  cars = List.filled(4, `{"zone": {"low": 0, "high": 15}, "parking": 15}`).join(",")
  rules = List.filled(16, futile_rule).join(",")
  periods = List.filled_by(24, index => {
    from = "{(7 + index / 2).zero_pad(2)}:{(index % 2 * 30).zero_pad(2)}"
    "\{\"from\": \"{from}\", \"cars\": [{cars}], \"rules\": [{rules}]}"
  })

  "\{\"title\": \"{"x".repeat(200)}\", \"periods\": [{periods.join(",")}]}"
}

// Starts the server, and waits until it says that it's ready.
fn start() -> exec.Child {
  program = settings.program("PROGRAM") else panic("PROGRAM isn't set")
  options = exec.Start { output: :pipe, error: :inherit, overrides: exec.any_environment() }
  :started(server) = exec.start(program, options) else panic("the server didn't start")
  if Exec.stream(server, :output)?.next() is none { panic("the server didn't start") }
  server
}

fn join(url: Url, name: Str) -> web.Client {
  var api = web.Client { site: web.site(url), timeout: 5m }
  login = Login { name, password: "a long password" }
  token = api.post_json<Joined>("/join", json.encode(login)).token
  api.auth = web.bearer_from_secret(copy token, url)
  api
}

// Returns how long it took to play ten days, with 256 KiB of the slowest rules on each side.
fn compare_slowly(api: web.Client) -> Duration {
  rulebook = largest_rulebook().pad_end(256 * 1024)
  body: Text = "\{\"rulebook\":{rulebook},\"against\":{rulebook},\"days\":[1,2,3,4,5,6,7,8,9,10]}"
  started = Clock.monotonic()
  if api.post("/compare", :json(body)).json().at("tied").int() != 10 { panic("a day is missing") }
  Clock.monotonic() - started
}

// Practices for two seconds or so, and returns the longest that a reply took.
fn practice_quickly(api: web.Client) -> Duration {
  nearest = `{"periods":[{"from":"07:00","rules":[{"pick":"nearest"}]}]}`
  var longest = 0s
  for _ in 0..10 {
    _ = tasks.sleep(200ms)
    started = Clock.monotonic()
    _ = api.post("/practice", :json(nearest))
    longest = max(longest, Clock.monotonic() - started)
  }

  longest
}

fn main() {
  url = settings.url("URL") else panic("URL isn't set")
  var server = start()
  (api, other) = (join(url, "ann"), join(url, "bo"))
  rulebook = largest_rulebook()

  report = api.post("/practice", :json(rulebook)).json()
  waits = report.at("waits")
  if waits.at("waiting").int() != waits.at("passengers").int() { panic("a passenger is missing") }

  (slow, quick) = tasks.all(() => compare_slowly(api), () => practice_quickly(other))
  if quick > slow / 2 { panic("a comparison held up another player") }

  // The rulebook is really on the disk.
  saved = api.request("/rulebook", web.Request { method: "PUT", body: :json(rulebook) })
  _ = exec.stop(server, :kill, 0s)
  server = start()
  if api.get("/rulebook").body != saved.body { panic("the rulebook is lost") }

  // On Windows, :term is a kill.
  stopped = exec.stop(server, :term, 10s)
  if stopped is not :exited(0) and Process.system() is not :windows {
    panic("the server didn't stop cleanly")
  }
}
