# Elevator Rules League

An HTTP service where building engineers write dispatch rules for the same bank of elevators. Every
night it draws a workday, with its rushes, its lunch crowds and a car out for repairs, and plays it
under each player's rules. Players get their waiting times, the story of their unluckiest passenger
and a standing that punishes long waits most.

## Running it

    stet build
    tmp/main

It listens on `HOST`:`PORT` (127.0.0.1:8080), and keeps its data in the folder `DATA` (data/).

    TOKEN=$(curl -s 127.0.0.1:8080/join --json '{"name": "ann", "password": "a long password"}' |
      sed 's/.*"token":"\([^"]*\)".*/\1/')
    curl 127.0.0.1:8080/practice --json @examples/rush-hours.json -H "Authorization: Bearer $TOKEN"
    curl -X PUT 127.0.0.1:8080/rulebook --json @examples/rush-hours.json -H "Authorization: Bearer $TOKEN"
    curl 127.0.0.1:8080/standings

| Route | Who | What |
|-|-|-|
| `POST /join`, `POST /login` | anyone | Takes a `name` and a `password`, and returns a `token` |
| `POST /logout`, `DELETE /me` | a player | Ends the session, or erases the account |
| `GET /building` | anyone | The building's figures, and the house rules to beat |
| `POST /practice?day=1` | a player | Plays the rulebook in the body on a numbered practice day, and returns the report |
| `PUT /rulebook`, `GET /rulebook` | a player | Their rulebook, which plays every night until they replace it |
| `GET /nights?limit=30` | anyone | The nights, newest first. Pass a page's `next` as `from` |
| `GET /nights/2027-03-01` | anyone | Everyone's waiting times and rank on that workday |
| `GET /nights/2027-03-01/report` | a player | Their waits by hour and by floor, and their unluckiest passenger's story |
| `GET /standings` | anyone | The league table |

## Writing rules

The tower has a lobby (floor 0), a cafeteria on floor 8, offices up to floor 15, and four cars, A to
D, that hold 12 people each. A workday runs from 07:00 to 20:00, and has about 3,000 trips.

A rulebook has an optional `title` and up to 24 `periods`, as in
[examples/rush-hours.json](examples/rush-hours.json). Only `periods`, `from`, `rules` and `pick` are
required.

| In a period | Meaning | If it's left out |
|-|-|-|
| `from` | When it starts. The first starts at `"07:00"` | |
| `cars` | Four objects, each with a `zone` such as `{"low": 9, "high": 15}`, and a `parking` floor to go to when idle | Every floor, and no parking |
| `rules` | Up to 16 rules, the highest ranked first | |

| In a rule | Meaning | If it's left out |
|-|-|-|
| `calls.floors`, `calls.direction` | The buttons that it answers: a `low` and a `high` floor, and `"up"` or `"down"` | All of them |
| `calls.lit_for_at_least` | How many seconds the button has been lit | 0 |
| `calls.during_repair` | Whether a car is out of service | Either |
| `cars.in_zone` | `false` lets it send a car from outside the floor's zone | `true` |
| `cars.status` | A list of `"idle"` (no other stops), `"approaching"` (coming toward the call, and going its way) and `"elsewhere"` | All three |
| `cars.load_at_most` | The most people that may be aboard | 12 |
| `pick` | Which car to send, of those that fit: `"nearest"`, `"emptiest"` or `"fewest_stops"` | |

Each second, each rule in turn is offered the calls, oldest first. A call keeps its car until it's
answered, a higher rule takes it over, the car fills up or is taken out, or a new period begins.
**A call that no rule finds a car for just stays lit.** A car keeps going one way while it has stops
that way, and passes calls that it wasn't given.

## Scoring

A `penalty` is the sum of the squares of every passenger's wait in seconds, so a wait of two minutes
costs as much as sixteen of thirty seconds. Someone who's never picked up waits until 20:00. A
`score` is the same thing in seconds: the root of the penalty per passenger. Lower is better, and the
house rules score about 25.

The standings add up the last seven finished nights. On a night before a player entered, the house
rules stand in for theirs.

## What's proved, and what isn't

Proved, for every rulebook and workday:
- No car holds more than 12 people, or moves unless its doors are closed. People get in and out only
  through open doors, at their own floors.
- The dispatcher is shown a panel that depends only on the time, the lit buttons, and each car's
  position, direction, load and whether it's in service. When a hall button lights is only tested.
- A day ends with each passenger counted exactly once, as delivered, riding or waiting, and a
  report's totals add up to the day's crowd. Anyone left in a hall is charged a wait until closing,
  which never costs less than picking them up.
- A penalty is the sum of the squared waits, so lengthening a long wait to shorten a short one always
  costs more. A lower penalty gets a better rank. Adding up the nights is only tested.

Checked on every change to the stored data: only a player changes their own rules, nobody submits
rules for a workday that's been drawn, and no night, result or report is ever rewritten.

Only tested: that rules, zones and parking do what this page says, that riders are never carried the
wrong way, the crowds, the stories and the other figures in a report, that everyone plays the same
workday whatever crashes at midnight, and that nobody else sees your rules or reports.
