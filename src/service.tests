import ./bank { Bank }
import ./fixtures { noon, ready_bank, running, stopped }
import ./pump { Report }

fn Bank.outlook(self, at: Size, now: Moment) -> Outlook { outlook(@pumps, at, @demand, now) }

test "a pump is released exactly if the rest can do without their largest" {
  (at, demand) = (each(0..4), each(0..9))
  var bank = ready_bank(Amount.units(demand * 10_000), [100, 200, 300, 300])
  bank.request_service(at, "ming", noon)
  expect bank.pumps[at].is_released() == (demand <= [5, 4, 3, 3][at])
}

test "a running pump hands over first, and a later request doesn't take its place" {
  var bank = ready_bank(100, [100, 100, 100])
  expect bank.answer_report(0, running, noon) == :running
  bank.request_service(0, "ming", noon)
  now = noon + 1s
  for at in [1, 2] { bank.request_service(at, "ming", now) }
  expect bank.outlook(0, now) == :spare_at(now) and bank.outlook(2, now) == :lacks(100)
  expect bank.answer_report(1, stopped, now) == :running
  expect bank.answer_report(0, running, now) == :running
  expect bank.answer_report(1, running, now) == :running
  expect bank.answer_report(0, running, now) == :resting
  expect not bank.pumps.any(pump => pump.is_released())
  expect bank.answer_report(0, Report { ..stopped, starts: 11 }, now) == :resting
  expect bank.pumps.map(pump => pump.is_released()) == [true, false, false]
}

test "a request waits for another pump's rest, and is met at the time that it was given" {
  var bank = ready_bank(100, [100, 100, 100])
  _ = bank.answer_report(1, Report { ..stopped, starts: 11 }, noon)
  bank.request_service(2, "ming", noon)
  expect bank.outlook(2, noon) == :spare_at(noon + 2m)
  expect bank.answer_report(2, stopped, noon + 2m - 1ms) == :standby
  expect bank.answer_report(2, stopped, noon + 2m) == :resting and bank.pumps[2].is_released()
}

test "a pump with a fault is no reserve" {
  var bank = ready_bank(70, [100, 100, 100, 50])
  _ = bank.answer_report(1, Report { ..stopped, fault: "no power" }, noon)
  bank.request_service(2, "ming", noon)
  expect bank.outlook(2, noon) == :lacks(20)
}

test "a silent pump is no reserve, but can be released" {
  var bank = ready_bank(100, [100, 100, 100])
  _ = bank.answer_report(0, running, noon)
  for at in [1, 2] { _ = bank.answer_report(at, stopped, noon + 5m) }
  for at in [2, 0] { bank.request_service(at, "ming", noon + 5m) }
  expect bank.pumps.map(pump => pump.is_released()) == [true, false, false]
}

test "a pump that has just been told to start isn't released" {
  var bank = ready_bank(100, [100, 100, 100])
  expect bank.answer_report(0, stopped, noon) == :running
  bank.request_service(0, "ming", noon)
  expect not bank.pumps[0].is_released()
}

test "a released pump stays out in a shortfall, until it's returned" {
  var bank = ready_bank(0, [100])
  bank.request_service(0, "ming", noon)
  bank.set_demand(100)
  expect bank.answer_report(0, stopped, noon) == :resting and bank.planned(noon).shortfall == 100
  bank.pumps[0].return_from_service(none)
  expect bank.answer_report(0, stopped, noon) == :running
}
