// Generated sequences of calls.
import random
import server/access_test { Customer }
import server/request_search
import server/scenarios { TestClient, wait }
import ../fixtures { running, stopped }
import ../pump { Report }
import ../units { Amount, Flow }
import ./api {
  add_pump, ask_for_test, bank_in, cancel, cancel_test, confirm, crash_and_restart, daily, finish,
  maintainer, new_controller, operator, remove_schedule, request, role, send, set_demand,
  set_schedule, shown_bank, with_server,
}
import ./banks { set_up }

with scenarios

// What the callers know of a pump, from what they've sent and been answered.
data Seen {
  report: Report = stopped,
  sent_at: Moment,
  turned_at: Moment,
  starts: List<Moment> = [],
  told_to_run_at: Moment = Moment.epoch(),
  is_requested: Bool = false,
  is_confirmed: Bool = false,
  is_released: Bool = false,
}

fn Seen.is_known_stopped(self) -> Bool {
  @is_confirmed or (not @report.running and @sent_at - @told_to_run_at >= 2m)
}

fn Seen.needs_confirmation(self) -> Bool {
  @is_requested and not @is_released and Clock.now() - @sent_at >= 5m and not @is_known_stopped()
}

fn Seen.send_report(edit self, controller: TestClient, is_running: Bool, flow: Flow) {
  now = Clock.now()
  if is_running and not @report.running { @starts.push(now) }
  if is_running or @report.running { @turned_at = now }
  @report = Report { ..stopped, running: is_running, starts: stopped.starts + @starts.size, flow }
  @sent_at = now
  @is_confirmed = false
  told = role(controller, @report)
  if told == "running" { @told_to_run_at = now }
  if told == "resting" { return }

  expect not @is_released
  expect is_running or (now - @turned_at >= 2m and @starts.count(start => now - start < 1h) < 3)
}

// Checks the bank that's shown against what was sent, and notes which pumps are released.
fn check_shown(edit pumps: [Seen], demand: Flow) {
  shown = bank_in(shown_bank())
  var planned: Amount = 0, measured: Amount = 0
  for at, view in shown.pumps {
    edit pump = pumps[at]
    gives_flow = pump.report.running and Clock.now() - pump.sent_at < 5m
    if gives_flow { measured += pump.report.flow }
    if view.role is :running { planned += view.expected_flow }
    expect view.report == pump.report and (view.service is not none) == pump.is_requested
    expect (view.service?.needs_confirmation == true) == pump.needs_confirmation()

    is_released = view.service?.stage is some(:released)
    if is_released != pump.is_released {
      rest = shown.pumps.map(other => if other.hold is none { other.expected_flow } else { 0 })
      expect is_released and not gives_flow and Clock.now() - pump.told_to_run_at >= 2m
      expect pump.is_known_stopped()
      expect rest.sorted()[..rest.size - 1].sum(flow => flow) >= demand
    }

    pump.is_released = is_released
  }

  expect shown.demand == demand
  expect shown.planned.shortfall == demand - min(planned, demand)
  expect shown.measured.shortfall == demand - min(measured, demand)
}

test "the routes save and show just what they were sent" (seed: u64) {
  with_server(() => {
    var rng = random.new(seed), demand: Flow = 100
    var pumps = List.filled(4, Seen { sent_at: Clock.now(), turned_at: Clock.now() })
    controllers = set_up("{demand}", [100, 150, 200, 200])
    for _ in 0..40 {
      at = rng.below(pumps.size)
      edit pump = pumps[at]
      name = "p{at}"
      flow: Flow = Amount.units(rng.below(30_000))
      match rng.below(13) {
        0 => {
          demand = flow
          expect set_demand("{demand}").status() == 200
        }
        1 => {
          expect request(name).status() == 200
          pump.is_requested = true
        }
        2 => {
          status = if pump.is_released { 409 } else if pump.is_requested { 200 } else { 404 }
          expect cancel(name).status() == status
          pump.is_requested = pump.is_released
          if status == 200 { pump.is_confirmed = false }
        }
        3 => {
          status = finish(name).status()
          expect status == if pump.is_released { 200 } else { 409 }
          if pump.is_released {
            pump = Seen { ..pump, is_requested: false, is_confirmed: false, is_released: false }
          }
        }
        4 => crash_and_restart()
        5 | 6 => wait(70s)  // No multiple of this is near the end of a rest, or of a report's life.
        7 => {
          refusal = if pump.is_requested { 409 } else { 404 }
          status = if pump.needs_confirmation() { 200 } else { refusal }
          expect confirm(name).status() == status
          if status == 200 { pump.is_confirmed = true }
        }
        else => pump.send_report(controllers[at], rng.below(3) == 0, flow)
      }

      check_shown(edit pumps, demand)
    }
  })
}

fn set_up_search(name: Str) -> Customer {
  _ = set_demand("0")
  _ = set_schedule(daily(750, 350))
  _ = remove_schedule()
  _ = set_schedule(`{"steps":[{"at":"07:00","demand":0}]}`)
  silent = "{name}-silent"
  _ = add_pump(silent, 100)
  _ = send(new_controller(silent), running)
  _ = request(silent)
  wait(5m)
  _ = confirm(silent)
  _ = cancel(silent)
  _ = request(silent)

  _ = add_pump(name, 100)
  controller = new_controller(name)
  _ = send(controller, stopped)
  _ = ask_for_test(name)
  _ = cancel_test(name)
  _ = ask_for_test(name)
  _ = request(name, `{"minutes":60}`)
  Customer { people: [operator(), maintainer(), controller] }
}

test "no sequence of requests breaks a rule or causes a panic" (seed: request_search.Seed) {
  set_time_limit(120s)
  request_search.run(with_server, seed, set_up_search)
}
