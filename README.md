# Elevator Rules League

This is an HTTP service where building engineers write dispatch rules for the same bank of
elevators. Every night it draws a workday, with its rushes, its lunch crowds and a car out for
repairs, and plays it under each player's rules. Players get their waiting times, the story of their
unluckiest passenger and a standing that punishes long waits most.

## Playing your first day

Build the service and start it.

    stet build
    tmp/main

In a second terminal, in the same folder, join the league and try the example rulebook on a practice
day.

    TOKEN=$(curl -s 127.0.0.1:8080/join --json '{"name": "ann", "password": "a long password"}' |
      sed 's/.*"token":"\([^"]*\)".*/\1/')
    curl 127.0.0.1:8080/practice --json @examples/rush-hours.json -H "Authorization: Bearer $TOKEN"

The reply is a report on the day. Here is a little of it, with `…` for what's left out.

    {
      "day": 1,
      "repair": {"car": "B", "from": "16:55:00", "until": "18:10:00"},
      "waits": {"passengers": 2924, "delivered": 2924, … "penalty": 1418323, "score": 22.0},
      "unluckiest": {"name": "Hiro Patel", "from": 6, "to": 8, "wait": 119, "lines": [
        {"at": "12:41:03", "text": "Hiro came to the elevators at floor 6, heading for the cafeteria."},
        …
        {"at": "12:43:00", "text": "By now car A had made 7 other stops."},
        {"at": "12:43:02", "text": "Hiro stepped into car A, after waiting 1 min 59 s."},
        …
      ]},
      …
    }

The `score` is in seconds, and lower is better. The house rules, which the tower came with, score
about 25. When you like your rules, submit them. They play every night, at midnight UTC, until you
replace them, so the standings are empty until the first night has been played.

    curl -X PUT 127.0.0.1:8080/rulebook --json @examples/rush-hours.json -H "Authorization: Bearer $TOKEN"
    curl 127.0.0.1:8080/standings

## Writing rules

The tower has a lobby (floor 0), a cafeteria on floor 8, offices up to floor 15, and four cars, A to
D, that hold 12 people each. A workday runs from 07:00 to 20:00, and has about 3,000 trips.

Each day one car is taken out for repairs, unannounced, for one to two hours. The repair starts on any
five-minute mark from 07:30 to 17:30, each as likely as the next, so it can fall in either rush.

A rulebook has an optional `title` and up to 24 `periods`, as in
[examples/rush-hours.json](examples/rush-hours.json). Only `periods`, `from`, `rules` and `pick` are
required.

| In a period | Meaning | If it's left out |
|-|-|-|
| `from` | When it starts. The first starts at `"07:00"` | |
| `cars` | Four objects, each with a `zone` such as `{"low": 9, "high": 15}`, and a `parking` floor to go to when idle | Every floor, and no parking |
| `rules` | Up to 16 rules, the highest ranked first | |

| In a rule | Meaning | If it's left out |
|-|-|-|
| `calls.floors`, `calls.direction` | The buttons that it answers: a `low` and a `high` floor, and `"up"` or `"down"` | All of them |
| `calls.lit_for_at_least` | How many seconds the button has been lit | 0 |
| `calls.during_repair` | Whether a car is out of service | Either |
| `cars.in_zone` | `false` lets it send a car from outside the floor's zone | `true` |
| `cars.status` | A list of `"idle"` (no other stops), `"approaching"` (coming toward the call, and going its way) and `"elsewhere"` | All three |
| `cars.load_at_most` | The most people that may be aboard | 12 |
| `pick` | Which car to send, of those that fit: `"nearest"`, `"emptiest"` or `"fewest_stops"` | |

Each second, each rule in turn is offered the calls, oldest first. A call keeps its car until it's
answered, a higher rule takes it over, the car fills up or is taken out, or a new period begins.
**A call that no rule finds a car for just stays lit.** A car keeps going one way while it has stops
that way, and passes calls that it wasn't given.

## Scoring

A passenger waits from reaching the hall until stepping into a car, or until 20:00 if they're never
picked up. A `penalty` is the sum of the squares of every passenger's wait in seconds, so a wait of
two minutes costs as much as sixteen of thirty seconds. A `score` is the same thing in seconds: the
root of the penalty per passenger.

Time in a car is reported as `mean_ride`, but costs nothing. That mean is over those who stepped into
a car, and someone who's still aboard counts until 20:00. If nobody stepped in, it's 0.

A night's results go by penalty alone. The standings add up the last seven finished nights, and on a
night that a player missed, the house rules stand in for theirs. There, whoever played more of those
nights ranks higher, and among those who played equally many, the lower penalty does. In both tables,
players who are level share a rank, and are listed by name.

**So a newcomer can need seven nights to reach the top,** however good their rules. Leaving erases a
player's results, and the service can't tell a newcomer from someone who has come back. If a missed
night cost nothing, anyone could wipe a bad one by leaving and joining again.

## Comparing rules

Good rulebooks score within about a second of each other, so one day can mislead. After the commands
above, this tries the house rules with their cars spread out against the example rulebook that Ann
submitted. They win on days 1 to 10, though they lose on days 13 to 15.

    curl 127.0.0.1:8080/compare -H "Authorization: Bearer $TOKEN" --json '{
      "days": [1, 2, 3, 4, 5, 6, 7, 8, 9, 10],
      "rulebook": {"periods": [{
        "from": "07:00",
        "cars": [{"parking": 0}, {"parking": 5}, {"parking": 8}, {"parking": 13}],
        "rules": [
          {"cars": {"status": ["idle", "approaching"]}, "pick": "nearest"},
          {"pick": "fewest_stops"}
        ]
      }]}
    }'

| In the request | Meaning |
|-|-|
| `rulebook` | The rules to try |
| `days` or `nights` | 1 to 10 different practice days, or dates of finished nights, such as `["2027-03-01"]`. A night may be from before you joined |
| `against` | A second rulebook. If it's left out, your own is used: the newest on a practice day, and on a night the one that played it for you. Where you have none, the house rules are |

| In the reply | Meaning |
|-|-|
| `workdays` | A row for each, with its `day` or `date`, its `repair`, the waits of `rulebook` and of `against`, and `against_rules`: `"given"`, `"own"` or `"house"`. A night also has the `rank` that `rulebook` would have taken among the other players |
| `won`, `lost`, `tied` | On how many workdays the penalty of `rulebook` was lower, higher and equal |
| `total` | The waits of `rulebook` and of `against`, over everyone on all these workdays |
| `by_hour`, `by_floor` | The same, for each hour (`from`) and `floor` at which anyone began to wait |
| `unluckiest` | The `story` of the longest wait under `rulebook`, and its `day` or `date`. A tie goes to the workday listed first |
| `cars_sent` | For each period of `rulebook`, how many times each rule gave a call a car. Taking a call over counts, even with the same car, and so does a car that never arrives |

A bad body gets 400. After that, the first date that can't be replayed gets 404 if it has no night,
or 409 `not_played_yet` if its night is still being played. Last, each workday uses one of your 30
practice days a minute, and if too few are left, the answer is 429. A refused comparison uses none.
Ten workdays under the slowest rules take about ten seconds, while other requests carry on.

## Routes

| Route | Who | What |
|-|-|-|
| `POST /join` | anyone | Takes a `name`, a `password` and the join `code` if there is one, and returns a `token` |
| `POST /login` | anyone | Takes a `name` and a `password`, and returns a `token` |
| `PUT /password` | a player | Takes their `password` and a `new_password`, and returns a new `token` |
| `POST /logout`, `DELETE /me` | a player | Ends the session, or [erases the account](#accounts) |
| `GET /building` | anyone | The building's figures, and the house rules to beat |
| `POST /practice?day=1` | a player | Plays the rulebook in the body on a numbered practice day, or day 1 if it's left out, and returns the report with its `day` |
| `POST /compare` | a player | [Compares two rulebooks](#comparing-rules) on up to ten practice days or finished nights |
| `PUT /rulebook`, `GET /rulebook` | a player | Their rulebook, which plays every night until they replace it |
| `GET /nights?limit=30` | anyone | The nights, newest first. `from` takes a page's `next`, or a date, which starts at the newest night on or before it |
| `GET /nights/2027-03-01` | anyone | Everyone's waiting times and rank on that workday |
| `GET /nights/2027-03-01/report` | a player | Their waits by hour and by floor, and their unluckiest passenger's story |
| `GET /standings` | anyone | The league table |
| `GET /healthz`, `GET /healthz/nights` | anyone | Whether the service is up, and whether its nights are on time |

`POST /practice` and `GET /nights` answer 400 to a query parameter that they don't take, and name it.
That uses no practice day. An empty `from` counts as left out, and any other that isn't a date or a
`next` gets 400.

## Accounts

- **A token ends 30 days after its login,** however often it's used.
- **From ten minutes after logging in, `DELETE /me` needs `{"password": "…"}`.** With none it gets 403
  `password_needed`, and with a wrong one 403 `bad_password`.
- **`PUT /password` changes a password, and ends all of the player's older tokens.** It needs no join
  code, and their rules, results, standing and remaining practice days stay. A wrong `password` gets
  403 `bad_password`. A missing field, or a `new_password` that joining would refuse, gets 400. A
  refusal changes nothing.
- **Guesses are slowed down.** Wrong passwords on those two routes are counted together. After five,
  a caller has to wait, and after ten the account gets one try every 30 seconds, and otherwise 429.
- **A forgotten password can't be reset.**
- **Names that only look alike are different names,** such as `ann` and `аnn` with a Cyrillic а.
- **The allowance of 30 practice days a minute is for each account.** Someone who leaves and joins
  again, or has a second account, gets another.

## Running the service

The service listens on `HOST`:`PORT` (127.0.0.1:8080), and keeps its data in the folder `DATA`
(data/).

- **Monitor `GET /healthz/nights`.** `/healthz` still says `ok` when the nights have stopped, since
  players can read. This one answers 200 if there's no night yet, or if the newest is yesterday's, by
  the server's clock, and every night has finished. Before 01:00 UTC, yesterday's may be unfinished,
  or undrawn if the newest is of the day before. Otherwise it answers 503 `nights_stopped`.
- **Set `JOIN_CODE` to keep strangers out.** Without it, anyone may join, a `code` is ignored, and one
  person can take all 1,000 places. With it, `POST /join` needs a `code` that equals it byte for byte,
  and otherwise gets 403 `wrong_code`, even if the name is taken or the league is full. It needs at
  least 16 bytes, and a shorter or empty one stops the service from starting. Only joining needs it,
  so changing it at a restart does nothing to those who are already members. Wrong codes aren't slowed
  down, so make a random one, and not a phrase:

      od -An -N16 -tx1 /dev/urandom | tr -d ' \n'

- **Its memory grows every night.** Reports and old rules are kept, in memory, until their player
  leaves. A full league of 1,000 adds about 4 MB a night, or 1.5 GB a year, and up to 45 MB a night
  more if everyone sends the largest rulebook every day. Once memory is full, joining and submitting
  get 507, and **the nights stop too.** With more memory they go on from yesterday's, so any earlier
  date that wasn't drawn is skipped for good.
- **Keep its clock right, even before the first start.** Night is midnight UTC, on every day. If the
  clock jumps far ahead, a night is drawn there within seconds, and can't be undone. Whenever the
  clock is set back, no night is played until it passes the last one again, unless you restore a
  backup from before the jump.

## Older nights

A night keeps what was saved with it, though two rules have changed since the first version.

- **Repairs used to start from 09:00 to 16:00.** A night that was drawn then is played and replayed
  with the repair that it had. A practice day isn't saved, so its repair may now start at another
  time than it did.
- **`mean_ride` used to count those left waiting, as rides of 0 s.** Results and reports from then
  keep their figures. So where someone was left waiting, a replay of such a night may differ from
  what was published, in `mean_ride` alone.

**Don't go back to a version from before the repair's hours were widened.** It works out each repair
from the night's seed, by the old hours, so it would replay newer nights with the wrong repair.

## What's proved, and what's only tested

It's proved, for every rulebook and workday, that no car is overloaded or moves with its doors open,
that rules see only buttons and sensors, and that every passenger's wait is counted. It's also proved
that the ranks follow from the penalties and the nights played, that a saved result is never
rewritten, and that no page depends on another player's rules or reports, beyond the public waiting
times.

It's only tested that each rule does what this page says, that stories are true, that passwords and
tokens work, and that the nights get played through crashes and outages. `stet prove --thorough`
checks the proofs, and `stet test --thorough --scripts` runs the tests. The rest of this page says
just where each proof stops.

### Proved of every workday

- **Cars.** No car holds more than 12 people. A car moves only with its doors closed, and people get
  in and out only through open doors, at their own floors.
- **Buttons and sensors.** Each second the dispatcher is given the player's rules and a panel, and
  the cars that are at a floor with their doors closed do as it says. The panel depends only on the
  time, the lit buttons, and each car's position, direction, load and whether it's in service. A hall
  button is lit exactly when someone is waiting there with no car to get into, and shows the second
  when it lit. Calls are listed oldest first, and then by floor and direction.
- **Repairs.** A repair that's drawn starts on a five-minute mark from 07:30 to 17:30, lasts one to
  two hours, and is over by 19:30. It's only tested that each mark is equally likely, and that the
  car is out of service just while the repair lasts.
- **Waits.** The day is played to closing without a panic, and each passenger is counted exactly
  once, as delivered, riding or waiting. At every second after opening, each was really where their
  trip's times say. Ignoring someone never makes their wait cost less, and one wait costs more than
  the same time spread over several people.
- **Reports.** A report's counts, penalty, score and longest wait are those of all of the day's
  trips, and the story's wait is the longest. Each floor's row has that floor's passengers, those
  left waiting and their penalty. A `mean_ride` is over those who stepped into a car, and nobody
  else. The length of each ride is only tested.

### Proved of the league

These proofs take the server library's word for its tables, jobs and sign-in, and say nothing about
a call that panics. They are about the steps that make a reply. It's only tested that a route joins
those steps up, and writes the reply as JSON.

- **Results and standings.** A finished night lists every entry. The standings count the latest
  finished nights, up to their limit of seven, with one row for each player who was entered in any.
  Their penalties, and the ranks in both tables, are as [Scoring](#scoring) says. Both are in order
  of rank, and ties in the standings are by name.
- **Coming back.** Over the same nights, a player who leaves and joins again never ranks better in
  the standings than by staying. That assumes that on each night the new account either didn't play
  or scored what the old one would have, and that nobody else's result differs. It's only tested
  that the server's nights are like that.
- **Joining.** Nobody is signed up unless the join code's check has just passed, which it does
  exactly when there's no code or it's given the same bytes. There's no code only if `JOIN_CODE`
  isn't set, and a code has at least 16 bytes. package.stet rules out, by name, the library's other
  ways to add a member.
- **Submissions.** New rules replace their player's older ones on every workday from today on that's
  later than the last one drawn, and on no earlier one.
- **Turns.** A night's seed is drawn at random as the night is saved. Each player's turn has the
  workday that the house rules played at the draw, and the player's newest rulebook that was in
  time. The published result is the one in their report. It's only tested that the draw is for the
  date that has just ended, that it enters every player who has rules, and that each turn is run.
- **Stored data.** Only a player changes their own rules, and nobody submits rules for a workday
  that's been drawn. Nights are drawn in order, entries are made only at the draw, and no night,
  result or report is rewritten. A result, its report and the rules that played it are removed only
  for their own player. These hold for every route and job, and are also checked on every change.
- **Leaving.** Erasing a player removes all of their rules, results and reports, and nobody else's.
  It's only tested that everyone who leaves is then erased.
- **Comparisons.** A comparison changes nothing that's stored. Only a finished night is replayed, on
  the workday that its turns had. For each side, a row has the waits that a report would have. A
  replay that matches your published penalty gets your published rank. Any other `rank` is only
  tested, and so is finding the workdays that you asked for, and choosing the rules for `against`.
- **The nights' health.** From 01:00, a league that has had a night passes the check only if
  yesterday's is there and finished. It never passes with a night of today or later, or an unfinished
  one from before yesterday. It always passes with no nights, or if the newest is yesterday's and all
  have finished. The rest of the rule for the hour after midnight is only tested, and so is reading
  the server's clock.
- **Privacy.** Everyone's waiting times on a night are public. Beyond those, no reply or refusal from
  the six GET routes on stored data depends on another player's rulebooks or reports. Nor does what
  a comparison reads for any one of its workdays. Practice doesn't touch the store, and a stored seed
  is read only to play a turn or to replay a finished night. This doesn't cover timing, the replies
  to writes, or a new route until it's added to src/privacy.stet.

### Only tested

- **The elevators.** Rules, zones and parking do what this page says, people board in the order they
  came, and riders are never carried the wrong way. A story is told without a panic, and its lines
  happened when it says.
- **The figures.** Tests check the crowds, the other figures in a report, the scores in the
  standings, and a comparison's wins, totals, hours, floors, story and `cars_sent`.
- **The nights.** Everyone plays the same workday, with the rules that they had in time, whatever
  fails at midnight. Every single fault that the simulator offers there is tried with a stand-in for
  the workday, and about a tenth of them with real workdays. The server agrees with a plain model of
  the league through leaving, outages and power cuts. A seed keeps its passengers, the car that's
  repaired and the repair's length, so [older nights](#older-nights) replay as this page says.
- **Requests.** Tests check the refusals of queries and comparisons, the practice days that each
  uses, and the pages of the list of nights. A submission's "today" is the server's date,
  `GET /rulebook` shows the newest rules, and the slowest comparison holds up nobody else.
- **Accounts.** Tokens end, leaving needs a password and guesses are slowed down as this page says. A
  new password is refused just when joining would refuse it, and shuts out the old one and every
  older token, even in a race or through a crash.
- **The join code.** It's read from the request's `code`, a wrong one gets 403, and a short one stops
  the service before its data is opened. It's in no reply, log line or file.
- **Privacy over HTTP.** Nobody else can tell what your rules, your report or your practice days
  were, and a night's pages and replays don't contain its seed. The tests that make up requests use a
  stand-in for playing a comparison.
