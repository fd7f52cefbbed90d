# Elevator Rules League

An HTTP service where building engineers write dispatch rules for the same bank of elevators. Every
night it draws a workday, with its rushes, its lunch crowds and a car out for repairs, and plays it
under each player's rules. Players get their waiting times, the story of their unluckiest passenger
and a standing that punishes long waits most.

## Running it

    stet build
    tmp/main

It listens on `HOST`:`PORT` (127.0.0.1:8080), and keeps its data in the folder `DATA` (data/).

    TOKEN=$(curl -s 127.0.0.1:8080/join --json '{"name": "ann", "password": "a long password"}' |
      sed 's/.*"token":"\([^"]*\)".*/\1/')
    curl 127.0.0.1:8080/practice --json @examples/rush-hours.json -H "Authorization: Bearer $TOKEN"
    curl -X PUT 127.0.0.1:8080/rulebook --json @examples/rush-hours.json -H "Authorization: Bearer $TOKEN"
    curl 127.0.0.1:8080/standings

| Route | Who | What |
|-|-|-|
| `POST /join` | anyone | Takes a `name`, a `password` and the join `code` if there is one, and returns a `token` |
| `POST /login` | anyone | Takes a `name` and a `password`, and returns a `token` |
| `PUT /password` | a player | Takes their `password` and a `new_password`, and returns a new `token` |
| `POST /logout`, `DELETE /me` | a player | Ends the session, or [erases the account](#accounts) |
| `GET /building` | anyone | The building's figures, and the house rules to beat |
| `POST /practice?day=1` | a player | Plays the rulebook in the body on a numbered practice day, or day 1 if it's left out, and returns the report with its `day` |
| `POST /compare` | a player | [Compares two rulebooks](#comparing-rules) on up to ten practice days or finished nights |
| `PUT /rulebook`, `GET /rulebook` | a player | Their rulebook, which plays every night until they replace it |
| `GET /nights?limit=30` | anyone | The nights, newest first. `from` takes a page's `next`, or a date, which starts at the newest night on or before it |
| `GET /nights/2027-03-01` | anyone | Everyone's waiting times and rank on that workday |
| `GET /nights/2027-03-01/report` | a player | Their waits by hour and by floor, and their unluckiest passenger's story |
| `GET /standings` | anyone | The league table |
| `GET /healthz`, `GET /healthz/nights` | anyone | Whether the service is up, and whether its nights are on time |

`POST /practice` and `GET /nights` answer 400 to a query parameter that they don't take, and name it.
That uses no practice day. An empty `from` counts as left out, and any other that isn't a date or a
`next` gets 400.

If you run the service:
- **Monitor `GET /healthz/nights`.** `/healthz` still says `ok` when the nights have stopped, since
  players can read. This one answers 200 if there's no night yet, or if the newest is yesterday's, by
  the server's clock, and every night has finished. Before 01:00 UTC, yesterday's may be unfinished,
  or undrawn if the newest is of the day before. Otherwise it answers 503 `nights_stopped`.
- **Set `JOIN_CODE` to keep strangers out.** Without it, anyone may join, a `code` is ignored, and one
  person can take all 1,000 places. With it, `POST /join` needs a `code` that equals it byte for byte,
  and otherwise gets 403 `wrong_code`, even if the name is taken or the league is full. It needs at
  least 16 bytes, and a shorter or empty one stops the service from starting. Only joining needs it,
  so changing it at a restart does nothing to those who are already members. Wrong codes aren't slowed
  down, so make a random one, and not a phrase:

      od -An -N16 -tx1 /dev/urandom | tr -d ' \n'

- **Its memory grows every night.** Reports and old rules are kept, in memory, until their player
  leaves. A full league of 1,000 adds about 4 MB a night, or 1.5 GB a year, and up to 45 MB a night
  more if everyone sends the largest rulebook every day. Once memory is full, joining and submitting
  get 507, and **the nights stop too.** With more memory they go on from yesterday's, so any earlier
  date that wasn't drawn is skipped for good.
- **Keep its clock right, even before the first start.** Night is midnight UTC, on every day. If the
  clock jumps far ahead, a night is drawn there within seconds, and can't be undone. After the clock
  is put right, none is played again until that date, unless you restore a backup from before the
  jump.

## Accounts

- **A token ends 30 days after its login,** however often it's used.
- **From ten minutes after logging in, `DELETE /me` needs `{"password": "…"}`.** With none it gets 403
  `password_needed`, and with a wrong one 403 `bad_password`.
- **`PUT /password` changes a password, and ends all of the player's older tokens.** It needs no join
  code, and their rules, results, standing and remaining practice days stay. A wrong `password` gets
  403 `bad_password`. A missing field, or a `new_password` that joining would refuse, gets 400. A
  refusal changes nothing.
- **Guesses are slowed down.** Wrong passwords on those two routes are counted together. After five,
  a caller has to wait, and after ten the account gets one try every 30 seconds, and otherwise 429.
- **A forgotten password can't be reset.**
- **Names that only look alike are different names,** such as `ann` and `аnn` with a Cyrillic а.
- **The allowance of 30 practice days a minute is for each account.** Someone who leaves and joins
  again, or has a second account, gets another.

## Writing rules

The tower has a lobby (floor 0), a cafeteria on floor 8, offices up to floor 15, and four cars, A to
D, that hold 12 people each. A workday runs from 07:00 to 20:00, and has about 3,000 trips.

Each day one car is taken out for repairs, unannounced, for one to two hours. The repair starts on any
five-minute mark from 07:30 to 17:30, each as likely as the next, so it can fall in either rush. A
night that was drawn when those hours were 09:00 to 16:00 is replayed with the repair that it had.

A rulebook has an optional `title` and up to 24 `periods`, as in
[examples/rush-hours.json](examples/rush-hours.json). Only `periods`, `from`, `rules` and `pick` are
required.

| In a period | Meaning | If it's left out |
|-|-|-|
| `from` | When it starts. The first starts at `"07:00"` | |
| `cars` | Four objects, each with a `zone` such as `{"low": 9, "high": 15}`, and a `parking` floor to go to when idle | Every floor, and no parking |
| `rules` | Up to 16 rules, the highest ranked first | |

| In a rule | Meaning | If it's left out |
|-|-|-|
| `calls.floors`, `calls.direction` | The buttons that it answers: a `low` and a `high` floor, and `"up"` or `"down"` | All of them |
| `calls.lit_for_at_least` | How many seconds the button has been lit | 0 |
| `calls.during_repair` | Whether a car is out of service | Either |
| `cars.in_zone` | `false` lets it send a car from outside the floor's zone | `true` |
| `cars.status` | A list of `"idle"` (no other stops), `"approaching"` (coming toward the call, and going its way) and `"elsewhere"` | All three |
| `cars.load_at_most` | The most people that may be aboard | 12 |
| `pick` | Which car to send, of those that fit: `"nearest"`, `"emptiest"` or `"fewest_stops"` | |

Each second, each rule in turn is offered the calls, oldest first. A call keeps its car until it's
answered, a higher rule takes it over, the car fills up or is taken out, or a new period begins.
**A call that no rule finds a car for just stays lit.** A car keeps going one way while it has stops
that way, and passes calls that it wasn't given.

## Comparing rules

Good rulebooks score within about a second of each other, so one day can mislead. After the commands
under "Running it", this tries the house rules with their cars spread out against the Rush hours
that Ann submitted. They win on days 1 to 10, though they lose on days 13 to 15.

    curl 127.0.0.1:8080/compare -H "Authorization: Bearer $TOKEN" --json '{
      "days": [1, 2, 3, 4, 5, 6, 7, 8, 9, 10],
      "rulebook": {"periods": [{
        "from": "07:00",
        "cars": [{"parking": 0}, {"parking": 5}, {"parking": 8}, {"parking": 13}],
        "rules": [
          {"cars": {"status": ["idle", "approaching"]}, "pick": "nearest"},
          {"pick": "fewest_stops"}
        ]
      }]}
    }'

| In the request | Meaning |
|-|-|
| `rulebook` | The rules to try |
| `days` or `nights` | 1 to 10 different practice days, or dates of finished nights, such as `["2027-03-01"]`. A night may be from before you joined |
| `against` | A second rulebook. If it's left out, your own is used: the newest on a practice day, and on a night the one that played it for you. Where you have none, the house rules are |

| In the reply | Meaning |
|-|-|
| `workdays` | A row for each, with its `day` or `date`, its `repair`, the waits of `rulebook` and of `against`, and `against_rules`: `"given"`, `"own"` or `"house"`. A night also has the `rank` that `rulebook` would have taken among the other players |
| `won`, `lost`, `tied` | On how many workdays the penalty of `rulebook` was lower, higher and equal |
| `total` | The waits of `rulebook` and of `against`, over everyone on all these workdays |
| `by_hour`, `by_floor` | The same, for each hour (`from`) and `floor` at which anyone began to wait |
| `unluckiest` | The `story` of the longest wait under `rulebook`, and its `day` or `date`. A tie goes to the workday listed first |
| `cars_sent` | For each period of `rulebook`, how many times each rule gave a call a car. Taking a call over counts, even with the same car, and so does a car that never arrives |

A bad body gets 400. After that, the first date that can't be replayed gets 404 if it has no night,
or 409 `not_played_yet` if its night is still being played. Last, each workday uses one of your 30
practice days a minute, and if too few are left, the answer is 429. A refused comparison uses none.
Ten workdays under the slowest rules take about ten seconds, while other requests carry on.

## Scoring

A `penalty` is the sum of the squares of every passenger's wait in seconds, so a wait of two minutes
costs as much as sixteen of thirty seconds. Someone who's never picked up waits until 20:00. A
`score` is the same thing in seconds: the root of the penalty per passenger. Lower is better, and the
house rules score about 25.

A `mean_ride` costs nothing. It's over those who stepped into a car, and someone who's still aboard
counts until 20:00. If nobody stepped in, it's 0. Results and reports that were saved when it also
counted those left waiting, as rides of 0 s, keep their figures. So where someone was left waiting, a
replay of such a night may differ from what was published, in `mean_ride` alone.

A night's results go by penalty alone. The standings add up the last seven finished nights, and on a
night that a player missed, the house rules stand in for theirs. There, whoever played more of those
nights ranks higher, and among those who played equally many, the lower penalty does. In both tables,
players who are level share a rank, and are listed by name.

**So a newcomer can need seven nights to reach the top,** however good their rules. Leaving erases a
player's results, and the service can't tell a newcomer from someone who has come back. If a missed
night cost nothing, anyone could wipe a bad one by leaving and joining again.

## What's proved, and what isn't

Proved, for every rulebook and workday:
- **Cars.** No car holds more than 12 people. From one second to the next, a car moves only with its
  doors closed, and people get in and out only through open doors, at their own floors.
- **Buttons and sensors.** Each second the dispatcher is given the player's rules and a panel, and
  the cars that are at a floor with their doors closed do as it says. The panel depends only on the
  time, the lit buttons, and each car's position, direction, load and whether it's in service. A hall
  button is lit exactly when someone is waiting there with no car to get into. It shows the second
  when it lit, and calls are listed oldest first, and then by floor and direction. That a car is out
  of service just while its repair lasts is only tested.
- **Repairs.** A repair that's drawn starts on a five-minute mark from 07:30 to 17:30, lasts one to
  two hours, and is over by 19:30. That each mark is equally likely is only tested.
- **Waits.** The day is played to closing, without a panic. It ends with each passenger counted
  exactly once, as delivered, riding or waiting. At every second after opening, each was really in
  the hall, in a car or at their floor just when their trip's times say so. A wait runs from reaching
  the hall to stepping in, or to closing, so ignoring someone never makes their wait cost less.
- **Reports.** A report's counts, penalty, score and longest wait are those of all of that day's
  trips, and each floor's row has the passengers, those left waiting and the penalty for that floor.
  The story's wait is the longest. A penalty is the sum of the squared waits, so one wait costs more
  than the same time spread over several people. A `mean_ride` is the mean over those who stepped
  into a car, or 0 if nobody did, so those who never did have no effect on it. The length of each
  ride is only tested.

Proved of the league:
- **Results and standings.** A finished night lists every entry. The standings count the latest
  finished nights, up to their limit of seven, and have one row for each player who was entered in
  any. Its penalty is the sum of theirs, with the house's for each night that they missed. Both
  tables are in order of rank, which is one more than the number of players ahead: by penalty on a
  night, and by nights played and then penalty in the standings. Ties in the standings are by name.
- **Coming back.** Over the same nights, a player who leaves and joins again, under any name, never
  ranks better in the standings than by staying. That takes it as given that on each night the new
  account either didn't play or scored what the old one would have, and that nobody else's result
  differs. That the server's nights are like that is only tested.
- **Joining.** Nobody is signed up unless the join code's check has just passed. It passes exactly
  when there's no code, or it's given the same bytes. There's no code only if `JOIN_CODE` isn't set,
  and a code has at least 16 bytes. The library's other functions that add a member are ruled out by
  name, in package.stet.
- **Submissions.** New rules are in time for every workday from today on that's later than the last
  one drawn. They replace their player's older rules on all of those days, and on no earlier one.
- **Turns.** A night's workday comes from a seed that's drawn at random as the night is saved. Each
  player's turn has that seed's passengers and the night's saved repair times, so it's the workday
  that the house rules played at the draw. It uses the player's newest rulebook that was in time, and
  the result that's published is the one in their report. That the draw is for the date that has just
  ended, that it enters every player who has rules, and that each turn is run, is only tested.
- **Stored data,** for every route and job, and also checked on every change. Only a player changes
  their own rules, and nobody submits rules for a workday that's been drawn. Nights are drawn in
  order, entries are made only at the draw, and no night, result or report is ever rewritten. A
  result, its report and the rules that played it are removed only for their own player.
- **Leaving.** Erasing a player removes all of their rules, results and reports, and nobody else's.
  That everyone who leaves is then erased is only tested.
- **Comparisons.** A comparison changes nothing that's stored. Only a finished night is replayed, and
  on the workday that its turns had. For each side, a row has the waits that a report on its workday
  would have. A replay that matches your published penalty gets your published rank. Any other `rank`
  is only tested, and so is finding the practice days and nights that you asked for, and choosing the
  rules for `against`.
- **The nights' health.** From 01:00, a league that has had a night passes the check only if
  yesterday's is there and finished. It never passes with a night of today or later, or an unfinished
  one from before yesterday. It always passes with no nights, or if the newest is yesterday's and all
  have finished. The rest of the rule for the hour after midnight is only tested, and so is reading
  the date and the hour from the server's clock.
- **Privacy.** Everyone's waiting times on a night are public. Beyond those, no reply or refusal from
  the six GET routes on stored data depends on another player's rulebooks or reports. Nor does what
  a comparison reads for any one of its workdays. Practice doesn't touch the store, and a stored seed
  is read only to play a turn or to replay a finished night. This doesn't cover timing, the replies
  to writes, or a new route until it's added to src/privacy.stet.

The proofs about the league take the server library's word for its tables, jobs and sign-in. They
are about the steps that make a reply. That a route joins those steps up, and writes the reply as
JSON, is only tested. Apart from playing a day, the proofs say nothing about a call that panics.

Only tested:
- That rules, zones and parking do what this page says, that people board in the order they came,
  and that riders are never carried the wrong way.
- The crowds, the other figures in a report, and the scores in the standings.
- That the repair's hours have no effect on a seed's passengers, the car that's repaired or for how
  long, and so that a night from before those hours were widened still gives its published waits,
  apart from an older `mean_ride`.
- A comparison's wins, totals, hours, floors, story and `cars_sent`, its refusals, how many practice
  days it uses, and that the slowest one holds up nobody else.
- When a token ends, and when leaving needs a password.
- That changing a password shuts out the old one and every older token, even in a race or through a
  crash, that it refuses what joining would, and that guesses are slowed down.
- That a mistaken query is refused, and which nights are on each page of the list.
- That a story is told without a panic, and that its lines happened when it says.
- That "today" for a submission is the server's date, that `GET /rulebook` shows the newest rules,
  and that the server agrees with a plain model of the league through leaving, outages and power cuts.
- That everyone plays the same workday, with the rules that they had in time, whatever fails at
  midnight. Every single fault that the simulator offers there is tried with a stand-in for the
  workday, and about a tenth of them with real workdays.
- That over HTTP nobody else can tell what your rules, your report or your practice days were, and
  that a night's pages and replays don't contain its seed. The tests that make up requests use a
  stand-in for playing a comparison.
- That the join code is read from the request's `code`, that a refusal is 403 `wrong_code`, that a
  short code stops the service before its data is opened, and that the code is in no reply, log line
  or file.
