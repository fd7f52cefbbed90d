// What the scenes in this folder share. A scene runs the real server on a simulated network, disk
// and clock, and starts on Monday 2027-03-01, just after 09:00 UTC.
import json
import time { Date }
import server/scenarios {
  BodyType, Reply, TestClient, anonymous, as_user, checkpoint, day, move_clock, wait,
}
import ../main
import ../samples { rush_hours_json }

// The server and its clock.

pub fn with_server(scenario: fn()) { scenarios.run(main.main, scenario) }

pub const doors_code = "mind-the-doors-2027"

pub fn with_join_code(code: Str, scenario: fn()) {
  scenarios.run(main.main, settings: ["JOIN_CODE={code}"], scenario)
}

pub fn now() -> Moment { Moment.from_ms(checkpoint().at) }

pub fn today() -> Date { time.date(now()) }

// Goes on to the next midnight, without waiting for what happens then.
pub fn skip_to_midnight() {
  move_clock(day - Duration.from_ms(checkpoint().at % day.ms()))
}

pub fn pass_night() {
  skip_to_midnight()
  wait(10s)
}

// Rulebooks, as JSON.

pub const nearest = `{"periods":[{"from":"07:00","rules":[{"pick":"nearest"}]}]}`
pub const emptiest = `{"periods":[{"from":"07:00","rules":[{"pick":"emptiest"}]}]}`
pub const no_rules = `{"periods":[{"from":"07:00","rules":[]}]}`

pub const repair_rule =
  `{"periods":[{"from":"07:00","rules":[{"calls":{"during_repair":true},"pick":"nearest"}]}]}`

// Returns `nearest` with a title.
pub fn titled(title: Str) -> Text {
  nearest.replace(`"periods"`, "\"title\":{json.quote(title)},\"periods\"")
}

pub fn rush_hours() -> Text { rush_hours_json.utf8_lossy() }

pub fn house_rulebook() -> Text { anonymous().get("/building").json_at("house_rules") }

// Accounts.

pub const first_password = "mind the doors"
pub const second_password = "stand well clear"
pub const wrong_password = "mind the gap"

pub fn body_of(fields: [(Str, Str)], format: BodyType = :json) -> Text {
  if format is :json {
    return json.encode(Map.of(fields, ((name, value)) => ("{name}", "{value}")))
  }

  fields.map(((name, value)) => "{name}={value.percent_encode(space_is_plus: true)}").join("&")
}

// Returns the body of a request to join or to log in.
pub fn credentials(
  name: Str,
  code: Str? = none,
  password: Str = first_password,
  format: BodyType = :json,
) -> Text {
  var fields: List<(Str, Str)> = [("name", name), ("password", password)]
  if code is some(text) { fields.push(("code", text)) }
  body_of(fields, format)
}

pub fn try_join(
  name: Str,
  code: Str? = none,
  password: Str = first_password,
  format: BodyType = :json,
) -> Reply {
  anonymous().post("/join", credentials(name, code, password, format), format)
}

pub fn try_login(name: Str, password: Str = first_password, format: BodyType = :json) -> Reply {
  anonymous().post("/login", credentials(name, none, password, format), format)
}

// These two send forms, and most other requests send JSON, so that both are tested.
pub fn sign_up(name: Str) -> TestClient { as_user(name).with_login(try_join(name, format: :form)) }

pub fn log_in(name: Str) -> TestClient { as_user(name).with_login(try_login(name, format: :form)) }

pub fn enter(name: Str, rulebook: Str) -> TestClient {
  player = sign_up(name)
  expect player.put("/rulebook", rulebook).status() == 200
  player
}

pub fn change_password(player: TestClient, password: Str, new_password: Str) -> Reply {
  player.put("/password", body_of([("password", password), ("new_password", new_password)]))
}

pub fn leave(
  player: TestClient,
  password: Str = first_password,
  format: BodyType = :json,
) -> Reply {
  player.call("DELETE", "/me", body_of([("password", password)], format), format)
}

// Comparisons.

pub const ten_days = `"days":[1,2,3,4,5,6,7,8,9,10]`
pub const first_night = `"nights":["2027-03-01"]`

// `fields` is the rest of the body.
pub fn compare_rules(player: TestClient, rulebook: Str, fields: Str) -> Reply {
  player.post("/compare", "\{\"rulebook\":{rulebook},{fields}}")
}

// Returns one field of each workday's row, as JSON.
pub fn column(compared: Reply, field: Str) -> List<Text> {
  List.filled_by(
    compared.int_at("workdays.size"),
    row => compared.json_at("workdays.{row}.{field}"),
  )
}

// Reading replies.

pub fn places(reply: Reply, list: Str) -> List<Text> {
  List.filled_by(reply.int_at("{list}.size"), index => {
    "{reply.int_at("{list}.{index}.rank")} {reply.text_at("{list}.{index}.name")}"
  })
}

// Like `places`, with one more figure from each row.
pub fn shown(reply: Reply, list: Str, figure: Str) -> List<Text> {
  lines = places(reply, list)
  List.filled_by(lines.size, index => "{lines[index]} {reply.int_at("{list}.{index}.{figure}")}")
}

pub fn is_refusal_of(reply: Reply, parameter: Str) -> Bool {
  reply.status() == 400 and reply.text_at("message").starts_with("{parameter}: ")
}

pub fn names_field(reply: Reply, field: Str) -> Bool {
  reply.status() == 400 and reply.text_at("field") == field
}

pub fn is_forbidden(reply: Reply, code: Str) -> Bool {
  reply.status() == 403 and reply.text_at("error") == code
}

pub fn is_wrong_code(reply: Reply) -> Bool { is_forbidden(reply, "wrong_code") }

// Generated mistakes.

// Replaces the bytes of a text from one place to another.
pub data Typo { from: u8, size: u8, typed: Text }

pub fn Typo.made_in(self, text: Str) -> Text {
  from = Int(@from) % (text.size + 1)
  to = min(from + Int(@size) % 3, text.size)
  "{text[..from]}{@typed}{text[to..]}"
}
