// The tests in this folder run the real server on a simulated network, disk and clock. This file
// starts it, and has a helper for each call. They all act on the bank "ro". A call is made by the
// usual person for the job, unless `by` names another.
import json
import time
import server/scenarios { Reply, TestClient, as_user, kill, move_clock, start }
import ../fixtures { local }
import ../main
import ../pump { Report }
import ../views { BankView }

// The server and its clock.

pub fn with_server(scene: fn()) {
  scenarios.run(
    main.main,
    settings: [
      "OPERATOR_TOKENS=olive:operator-test-token",
      "MAINTAINER_TOKENS=ming:maintainer-test-token,mala:other-maintainer-token",
    ],
    scene,
  )
}

pub fn crash_and_restart() {
  kill()
  start([])
}

// The clock moves by whole milliseconds, so this aims not to fall short.
pub fn set_clock(to: Moment) { move_clock(to - Clock.now().round_down(1ms)) }

pub fn skip_to(when: Str) { set_clock(local(when)) }

// Callers.

fn client(name: Str, token: Str) -> TestClient {
  as_user(name).with_header("authorization", "Bearer {token}")
}

pub fn operator() -> TestClient { client("olive", "operator-test-token") }
pub fn maintainer() -> TestClient { client("ming", "maintainer-test-token") }
pub fn other_maintainer() -> TestClient { client("mala", "other-maintainer-token") }

// Issues a pump's key, and returns a client who has it and is named after the pump.
pub fn new_controller(name: Str) -> TestClient {
  client(name, operator().post("{pump_path(name)}/key", "").text_at("key"))
}

// The bank.

pub fn shown_bank() -> Reply { maintainer().get("/banks/ro") }

pub fn set_demand(demand: Str, by: TestClient = operator()) -> Reply {
  by.put("/banks/ro", `{"demand":` + demand + "}")
}

pub fn set_schedule(body: Str, by: TestClient = operator()) -> Reply {
  by.put("/banks/ro/schedule", body)
}

pub fn remove_schedule(by: TestClient = operator()) -> Reply { by.delete("/banks/ro/schedule") }

// Returns a schedule whose demand changes at 07:00 and 22:00.
pub fn daily(by_day: Int, by_night: Int) -> Text {
  morning = json.object().put("at", "07:00").put("demand", by_day).finish()
  evening = json.object().put("at", "22:00").put("demand", by_night).finish()
  `{"steps":[` + morning + "," + evening + "]}"
}

// Pumps.

pub fn pump_path(name: Str) -> Text { "/banks/ro/pumps/{name}" }

pub data Limits { rest_seconds: Int, max_starts_per_hour: Int }

pub const short_rest = Limits { rest_seconds: 120, max_starts_per_hour: 3 }
pub const long_rest = Limits { rest_seconds: 600, max_starts_per_hour: 4 }

pub fn add_pump(name: Str, capacity: Int, limits: Limits = short_rest) -> Reply {
  body = json.object()
    .put("capacity", capacity)
    .put("rest_seconds", limits.rest_seconds)
    .put("max_starts_per_hour", limits.max_starts_per_hour)
    .put("overhaul_at_hours", 8000)
  operator().post(pump_path(name), body.finish())
}

pub fn change_pump(name: Str, patch: Str, by: TestClient = operator()) -> Reply {
  by.patch(pump_path(name), patch)
}

pub fn remove_pump(name: Str, by: TestClient = operator()) -> Reply { by.delete(pump_path(name)) }

// Reports.

pub fn send_json(controller: TestClient, body: Str) -> Reply {
  controller.post("{pump_path(controller.name)}/reports", body)
}

pub fn send(controller: TestClient, report: Report) -> Reply {
  send_json(controller, json.encode(report))
}

// Sends a report, and returns the role that it's answered with.
pub fn role(controller: TestClient, report: Report) -> Text {
  send(controller, report).text_at("role")
}

// Service requests.

fn service_path(name: Str) -> Text { "{pump_path(name)}/service" }

pub fn request(name: Str, terms: Str = "", by: TestClient = maintainer()) -> Reply {
  by.put(service_path(name), terms)
}

pub fn shown_request(name: Str, by: TestClient = maintainer()) -> Reply {
  by.get(service_path(name))
}

pub fn stage_of(name: Str) -> Text { shown_request(name).text_at("stage") }

pub fn cancel(name: Str, by: TestClient = maintainer()) -> Reply { by.delete(service_path(name)) }

pub fn confirm(name: Str, by: TestClient = maintainer()) -> Reply {
  by.post("{service_path(name)}/stopped", `{}`)
}

pub fn finish(name: Str, body: Str = `{}`, by: TestClient = maintainer()) -> Reply {
  by.post("{service_path(name)}/finish", body)
}

// Test runs.

pub fn ask_for_test(name: Str, body: Str = `{}`, by: TestClient = operator()) -> Reply {
  by.post("{pump_path(name)}/test", body)
}

pub fn cancel_test(name: Str, by: TestClient = operator()) -> Reply {
  by.delete("{pump_path(name)}/test")
}

// Reading replies.

pub fn bank_in(reply: Reply) -> BankView { json.decode<BankView>(reply.body) }

pub fn moment_at(reply: Reply, field: Str) -> Moment {
  time.parse(reply.text_at(field)) else panic("it isn't a time")
}

// Returns a request's stage, and its `spare_at` and `flow_lacking` as JSON.
pub fn forecast(reply: Reply) -> (Text, Text, Text) {
  (reply.text_at("stage"), reply.json_at("spare_at"), reply.json_at("flow_lacking"))
}
