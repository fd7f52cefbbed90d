import ./clock
import ./samples { car_at }

fn up(floor: Floor) -> Landing { Landing { floor, direction: :up } }

fn down(floor: Floor) -> Landing { Landing { floor, direction: :down } }

test "a car stops for a call going its way, and passes one that isn't" {
  expect steer(car_at(5, :up, [9]), [up(5)], [], none) == :open(:up)
  expect steer(car_at(5, :up, [9]), [down(5)], [], none) == :go(:up)
}

test "a car passes a call that it wasn't given" {
  lit = [Call { landing: up(5), lit_since: clock.opening }]
  expect steer(car_at(5, :up, [9]), [], lit, none) == :go(:up)
}

test "a car turns round at its farthest call" {
  expect steer(car_at(5, :up), [down(5), down(7)], [], none) == :go(:up)
  expect steer(car_at(7, :up), [down(5), down(7)], [], none) == :open(:down)
}

test "a standing car sets off for its oldest call" {
  expect steer(car_at(5, none), [up(1), up(6)], [], none) == :go(:down)
  expect steer(car_at(5, none), [down(5), up(6)], [], none) == :open(:down)
}

test "a car that's emptying takes whoever is there, unless it has somewhere to go" {
  lit = [Call { landing: down(5), lit_since: clock.opening }]
  expect steer(car_at(5, :up, [5]), [], lit, none) == :open(:down)
  expect steer(car_at(5, :up, [5]), [up(9)], lit, none) == :open(:up)
  expect steer(car_at(5, :up, [5]), [], [], none) == :open(none)
}

test "an idle car parks, unless it's out for repairs" {
  expect steer(car_at(5, none), [], [], 0) == :go(:down)
  expect steer(car_at(0, :down), [], [], 0) == :stay
  expect steer(car_at(5, :up), [], [], none) == :stay
  expect steer(CarReading { ..car_at(5, none), is_in_service: false }, [], [], 0) == :stay
}

test "no call or parking place turns a rider round" (
  from: Floor,
  to: Floor,
  given: List<Landing>,
  parking: Floor?,
) {
  if from == to { return }
  heading = tower.way(from, to)
  command = steer(car_at(from, heading, [to]), given, [], parking)
  expect command == :go(heading) or command == :open(heading)
}
