import json
import ./fixtures { local }

test "a clock that's set back doesn't make a demand that was set by hand outlast a step" {
  daily = `{"steps":[{"at":"07:00","demand":750},{"at":"22:00","demand":350}]}`
  var demand = Demand.scheduled(json.decode<Schedule>(daily), none)
  demand.set_by_hand(500, local("fri 23:00"))
  expect demand.at(local("fri 22:00")) == 500 and demand.at(local("mon 12:00")) == 750
}
