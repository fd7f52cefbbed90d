import ./clock
import ./passenger { Passenger }

fn going(from: Floor, to: Floor) -> Rider {
  passenger = Passenger { person: 0, arrives: clock.opening, from, to }
  Rider { passenger, boarded: clock.opening }
}

fn open_in_lobby() -> Car {
  var car = Car()
  for _ in 0..seconds_to_open { car.run(:open(:up)) }
  car
}

test "the thirteenth person doesn't fit" {
  var car = open_in_lobby()
  for _ in 0..12 { expect car.let_in(going(0, 5)) }
  expect not car.let_in(going(0, 5)) and car.riders.size == 12
}

test "nobody gets in through closed doors, or from another floor" {
  var car = Car()
  expect not car.let_in(going(0, 5))
  car = open_in_lobby()
  expect not car.let_in(going(1, 5))
}

test "a car that's told to go closes its doors first" {
  var car = open_in_lobby()
  for _ in 0..seconds_to_close { car.run(:go(:up)) }
  expect car.height == 0 and car.doors is :closed
  car.run(:go(:up))
  expect car.height == 1
}

test "a car between floors goes on to the next, whatever it's told" {
  var car = Car()
  car.run(:go(:up))
  car.run(each(:stay, :go(:down), :open(none)))
  expect car.floor() == 1 and car.doors is :closed
}

test "riders get out at their own floor only" {
  var car = open_in_lobby()
  expect car.let_in(going(0, 2)) and car.let_in(going(0, 1))
  for _ in 0..seconds_to_close + seconds_per_floor { car.run(:go(:up)) }
  expect car.let_out() is none
  for _ in 0..seconds_to_open { car.run(:open(:up)) }
  expect car.let_out() == going(0, 1)
  expect car.let_out() is none
}
