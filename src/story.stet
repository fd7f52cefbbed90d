// Tells what happened to one passenger, by playing the day again and watching from their landing.
import json { Json }
import ./car { Car }
import ./clock { Second, WallTime }
import ./day { Day }
import ./dispatch { Assignment }
import ./passenger { Passenger }
import ./rulebook { Rulebook }
import ./tower { CarIndex, Floor, Landing }
import ./trip { Trip }
import ./wording
import ./workday { Workday }

pub data Story is Json { name: Text, from: Floor, to: Floor, wait: Int, lines: List<Line> }
pub data Line { at: WallTime, text: Text }

// A wait of hours can have thousands of lines, so only its start and its end are told.
const first_lines = 14
const last_lines = 6

// The trip has to be one that this rulebook gave on this workday.
pub fn tell(trip: Trip, rulebook: Rulebook, workday: Workday) -> Story {
  claim result.wait == trip.wait()
  claim result.from == trip.passenger.from and result.to == trip.passenger.to

  passenger = trip.passenger
  var replay = Day(workday)
  while replay.building.place_in_queue(passenger) is none { replay.step(rulebook) }

  var teller = Teller { passenger, name: wording.first_name(passenger.person) }
  teller.tell_arrival(replay, rulebook)
  while replay.building.place_in_queue(passenger) is not none
      and replay.building.now < clock.closing {
    teller.watch_a_second(edit replay, rulebook)
  }

  teller.tell_ending(trip, replay)
  Story {
    name: wording.full_name(passenger.person),
    from: passenger.from,
    to: passenger.to,
    wait: trip.wait(),
    lines: abridged(teller.lines),
  }
}

// What the dispatcher has done about the passenger's button.
type Answer = button_dark | no_car | sent(Assignment)

type Teller {
  passenger: Passenger,
  name: Text,
  answer: Answer = :button_dark,
  stops_on_the_way: Size = 0,  // Those that their car has made while they've waited for it.
  has_just_come: [Bool; tower.car_count] = [false; tower.car_count],
  lines: List<Line> = [],
}

fn Teller.say(edit self, second: Second, take text: Text) {
  @lines.push(Line { at: WallTime { second }, text })
}

fn Teller.tell_arrival(edit self, replay: Day, rulebook: Rulebook) {
  ahead = replay.building.place_in_queue(@passenger) else panic("they've just arrived")
  company = if ahead == 0 { "" } else { ", behind {ahead.with_noun("person", "people")}" }
  (from, to) = (wording.floor(@passenger.from), wording.floor(@passenger.to))
  @say(@passenger.arrives, "{@name} came to the elevators at {from}{company}, heading for {to}.")

  for car in 0..tower.car_count {
    if not replay.building.is_in_service(car) {
      @say(@passenger.arrives, "Car {wording.car(car)} was out for repairs.")
    }
  }

  // Someone ahead of them may have been given a car before this story starts.
  landing = @passenger.landing()
  if is_lit(replay, landing) and replay.dispatcher.assignment(landing) is some(held) {
    rule = "Rule {held.rule + 1} of the {period_start(replay, rulebook)} period"
    sent = "car {wording.car(held.car)}, now at {whereabouts(replay.building.cars[held.car])}"
    @say(@passenger.arrives, "{rule} had already sent {sent}.")
    @answer = :sent(held)
  }
}

fn is_lit(replay: Day, landing: Landing) -> Bool {
  replay.building.calls.any(call => call.landing == landing)
}

// When the period that the dispatcher last went by began.
fn period_start(replay: Day, rulebook: Rulebook) -> WallTime {
  rulebook.periods[replay.dispatcher.period].from
}

fn whereabouts(one: Car) -> Text {
  "{wording.floor(one.height / car.seconds_per_floor)} with {wording.load(one.riders.size)}"
}

fn Teller.watch_a_second(edit self, edit replay: Day, rulebook: Rulebook) {
  landing = @passenger.landing()
  (now, cars) = (replay.building.now, replay.building.cars)
  was_lit = is_lit(replay, landing)
  replay.step(rulebook)

  answer: Answer = match replay.dispatcher.assignment(landing) {
    some(assignment) => :sent(assignment)
    none => if was_lit { :no_car } else { :button_dark }
  }

  if answer != @answer {
    @tell_answer(now, answer, cars, period_start(replay, rulebook))
    @answer = answer
  }

  ahead = replay.building.place_in_queue(@passenger) else return
  for car, after in replay.building.cars { @tell_car(now, car, cars[car], after, ahead) }

  repair = replay.building.workday.repair
  if now + 1 == repair.from {
    @say(now + 1, "Car {wording.car(repair.car)} was taken out for repairs.")
  }

  if now + 1 == repair.until {
    @say(now + 1, "Car {wording.car(repair.car)} came back into service.")
  }
}

fn Teller.tell_answer(edit self, now: Second, answer: Answer, cars: [Car], period: WallTime) {
  if @answer is :sent(earlier) {
    letter = wording.car(earlier.car)
    if answer is :sent(later) and later.car == earlier.car {
      return @say(
        now,
        "Rule {later.rule + 1} of the {period} period took over, and kept car {letter}.",
      )
    }

    stops = replace(edit @stops_on_the_way, 0)
    if answer is not :button_dark and cars[earlier.car].is_full() {
      @say(now, "Car {letter} filled up on the way, and gave the call back.")
    } else if stops > 0 {
      @say(now, "By now car {letter} had made {stops.with_noun("other stop", "other stops")}.")
    }
  }

  match answer {
    :button_dark => {}
    :no_car => @say(now, "The button was lit, but no rule of the {period} period sent a car.")
    :sent(Assignment { car: index, rule }) => {
      sent = "car {wording.car(index)}, from {whereabouts(cars[index])}"
      @say(now, "Rule {rule + 1} of the {period} period sent {sent}.")
    }
  }
}

fn Teller.tell_car(edit self, now: Second, index: CarIndex, before: Car, after: Car, ahead: Size) {
  landing = @passenger.landing()
  letter = wording.car(index)
  if before.landing_served() == landing and after.is_full() {
    place = if ahead == 0 {
      "at the front of the queue"
    } else {
      "behind {ahead.with_noun("person", "people")}"
    }

    @say(now, "Car {letter} came and filled up, leaving {@name} {place}.")
  }

  is_stopping = before.doors is :closed and after.doors is not :closed
  if @answer is :sent(sent)
      and sent.car == index
      and is_stopping
      and after.landing_served() != landing {
    @stops_on_the_way += 1
  }

  is_going_their_way = after.height != before.height and after.heading == landing.direction
  if @has_just_come[index] and is_going_their_way {
    load = if after.is_full() { "no room" } else { wording.load(after.riders.size) }
    @say(now, "Car {letter} went {landing.direction.name} past {@name} with {load}.")
  }

  @has_just_come[index] = is_going_their_way and after.floor() == landing.floor
}

fn Teller.tell_ending(edit self, trip: Trip, replay: Day) {
  wait = wording.duration(trip.wait())
  (:riding(boarded) | :delivered(boarded, _)) = trip.fate
    else return @say(clock.closing, "The building closed. {@name} was still waiting, after {wait}.")

  index = replay.building.cars.find_where(
    car => car.riders.any(rider => rider.passenger == @passenger)
  ) else panic("they've just stepped in")
  @say(boarded, "{@name} stepped into car {wording.car(index)}, after waiting {wait}.")

  if trip.fate is :delivered(_, alighted) {
    ride = wording.duration(trip.ride())
    @say(alighted, "{@name} got out at {wording.floor(@passenger.to)}, after a ride of {ride}.")
  } else {
    @say(clock.closing, "The building closed with {@name} still in the car.")
  }
}

fn abridged(lines: [Line]) -> List<Line> {
  skipped = lines.size - first_lines - last_lines
  if skipped <= 1 { return lines }
  gap = Line { at: lines[first_lines].at, text: "It went on like this, for {skipped} more lines." }
  lines[..first_lines] + [gap] + lines.last_items(last_lines)
}
