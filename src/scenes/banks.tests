// Sets up the bank for a scene, and runs its pumps. They're named p0, p1 and so on.
import server/scenarios { TestClient, wait }
import ../fixtures { local, running, stopped }
import ../pump { Report }
import ../units { Amount, Flow }
import ./api {
  Limits, add_pump, long_rest, new_controller, role, set_clock, set_demand, short_rest, skip_to,
}

// From a pump of 100.
pub const at_capacity = Report { ..running, flow: 100 }

// Each pump reports once, stopped, and then waits out its rest. Returns their controllers.
fn add_rested_pumps(capacities: [Int], limits: Limits) -> List<TestClient> {
  var controllers = List<TestClient>()
  for at, capacity in capacities {
    expect add_pump("p{at}", capacity, limits).status() == 201
    controllers.push(new_controller("p{at}"))
    expect role(controllers[at], stopped) == "resting"
  }

  wait(limits.rest_seconds * 1s)
  controllers
}

// Sets up pumps with a `short_rest`, for a scene that sends each report itself.
pub fn set_up(demand: Str, capacities: [Int]) -> List<TestClient> {
  _ = set_demand(demand)
  add_rested_pumps(capacities, short_rest)
}

// A controller that does as it's told, and whose pump gives `output` when it runs.
pub data Controller {
  client: TestClient,
  output: Flow,
  report: Report = stopped,
  answered_at: Moment = Moment.epoch(),
}

fn Controller.report_and_obey(edit self) {
  is_to_run = role(@client, @report) == "running"
  @answered_at = Clock.now()
  if is_to_run and not @report.running { @report.starts += 1 }
  @report.running = is_to_run
  @report.flow = if is_to_run { @output } else { 0 }
}

// Sets up pumps with a `long_rest`, for `run_until`. It's then 05:00 on Monday, each has just been
// answered `standby`, and the demand has just been set.
pub fn set_up_monday(demand: Str, capacities: [Int]) -> List<Controller> {
  skip_to("mon 04:50")
  _ = set_demand("0")
  var pumps = List<Controller>()
  for at, client in add_rested_pumps(capacities, long_rest) {
    expect role(client, stopped) == "standby"
    pumps.push(Controller { client, output: Amount.units(100 * capacities[at]) })
  }

  _ = set_demand(demand)
  pumps
}

// The same for three pumps of 400, which then meet that demand for hours.
pub fn set_up_three(demand: Str, until: Str = "mon 12:00") -> List<Controller> {
  var pumps = set_up_monday(demand, [400, 400, 400])
  for when in ["mon 06:00", until] { run_until(edit pumps, when) }
  pumps
}

// The pumps report on each minute, in order, until that time. To save work, they skip all but the
// last half hour.
pub fn run_until(edit pumps: [Controller], when: Str) {
  end = local(when)
  first = max(Clock.now(), end - 31m).round_down(1m) + 1m
  for minute in 0..(end + 1m - first) / 1m {
    for edit pump in pumps {
      // A call takes a few milliseconds. Timing each report from the last answer keeps ten rounds
      // from spanning a hair less than 10 minutes.
      advance_to(max(first + minute * 1m, pump.answered_at + 1m))
      pump.report_and_obey()
    }
  }

  advance_to(end)
}

fn advance_to(time: Moment) {
  if time > Clock.now() { set_clock(time) }
}

pub fn which_run(pumps: [Controller]) -> List<Text> {
  pumps.filter(pump => pump.report.running).map(pump => pump.client.name)
}
