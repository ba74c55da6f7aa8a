import random
import ./fixtures { local, noon, random_schedule, step_beginning }

test "every time of day reads back" {
  for minute in 0..minutes_in_day {
    expect ClockTime.read("{ClockTime { minute }}") == ClockTime { minute }
  }

  expect ClockTime.read("07:05") == ClockTime { minute: 425 }
}

expect ClockTime.read(each("24:00", "07:60", "7:00", "+7:00", "07:00:00", "07.00", "0é00", ""))
  is none

test "steps may share a time of day, but not on the same day" {
  second_day = each("sat", "sun")
  text =
    `{"steps":[{"at":"07:00","demand":1,"days":["mon","sat"]},{"at":"07:00","demand":2,"days":["`
      + second_day
      + `"]}]}`
  expect (json.try_decode<Schedule>(text) is none) == (second_day == "sat")
}

test "a schedule's only step lasts until it begins again" {
  schedule = json.decode<Schedule>(`{"steps":[{"at":"00:00","demand":1,"days":["mon"]}]}`)
  monday = local("mon 00:00")
  expect schedule.latest_step(minute_of(local("sun 23:59:59"))) == (minute_of(monday), 1)
  expect schedule.next_step(monday).at == monday + 168h
}

test "the latest step and the next are those that a walk through the calendar finds" (
  seed: u64,
  seconds: i32,
) {
  var rng = random.new(seed)
  (schedule, now) = (random_schedule(edit rng), noon + Int(seconds) * 1s)
  var last = now.round_down(1m), next = last + 1m
  while step_beginning(schedule, last) is none { last -= 1m }
  while step_beginning(schedule, next) is none { next += 1m }

  (began, demand) = schedule.latest_step(minute_of(now))
  expect began == minute_of(last) and demand == step_beginning(schedule, last)
  expect schedule.next_step(now).at == next
  expect schedule.next_step(now).demand == step_beginning(schedule, next)
}
