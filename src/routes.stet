// The HTTP API. The decisions are all made in bank.stet and the modules that it uses.
import codec
import error
import json { Json }
import server/auth
import server/http { Request, Response, SignedIn }
import server/rules
import server/saved_state { Tx }
import server/verbs { Verbs }
import ./access { Maintainer, Operator }
import ./bank { Bank }
import ./choice { max_pumps }
import ./pump { Hold, Pump, Role, Settings, Terms }
import ./readings { SentReport }
import ./schedule { Schedule }
import ./state { State, database }
import ./units { Flow, Hours, Name }
import ./views { BankView, ServiceView }

pub fn add_routes(edit router: http.Router<Text>) {
  router.read("GET /banks", list_banks)
  router.read("GET /banks/:bank_name", show_bank)
  router.write("PUT /banks/:bank_name", set_demand)
  router.write("DELETE /banks/:bank_name", remove_bank)
  router.write("PUT /banks/:bank_name/schedule", set_schedule)
  router.write("DELETE /banks/:bank_name/schedule", remove_schedule)
  router.write("POST /banks/:bank_name/pumps/:pump_name", add_pump)
  router.write("PATCH /banks/:bank_name/pumps/:pump_name", change_pump)
  router.write("DELETE /banks/:bank_name/pumps/:pump_name", remove_pump)
  router.write("POST /banks/:bank_name/pumps/:pump_name/key", issue_key)
  router.write("POST /banks/:bank_name/pumps/:pump_name/reports", take_report)
  router.write("PUT /banks/:bank_name/pumps/:pump_name/service", request_service)
  router.read("GET /banks/:bank_name/pumps/:pump_name/service", show_service)
  router.write("DELETE /banks/:bank_name/pumps/:pump_name/service", cancel_service)
  router.write("POST /banks/:bank_name/pumps/:pump_name/service/stopped", confirm_stop)
  router.write("POST /banks/:bank_name/pumps/:pump_name/service/finish", finish_service)
  router.write("POST /banks/:bank_name/pumps/:pump_name/test", request_test)
  router.write("DELETE /banks/:bank_name/pumps/:pump_name/test", cancel_test)
}

// Returns a copy of the bank, and the pump's position in it.
fn find_pump(state: State, bank_name: Str, pump_name: Str) -> (Bank, Size) {
  bank = error.found(state.banks.get(bank_name))
  at = error.found(bank.find(pump_name))
  (bank, at)
}

// Refuses a change to the pump's request, unless it's by whoever made that, or by an operator.
fn check_maker(pump: Pump, tx: Tx) {
  request = pump.service else return
  if request.made_by != tx.user_id and tx.role < access.operator_role { fail error.forbidden() }
}

fn save_and_show(
  edit state: State,
  name: Str,
  take bank: Bank,
  now: Moment,
  status: u16 = 200,
) -> Response {
  bank.settle(now)
  state.banks.put(name, bank)
  http.json_of(status, views.of_bank(name, bank, now))
}

data Cursor is http.Query { from: Text = "" }
data BankPage { banks: List<BankView>, next: Text? }
BankPage is Json { writes_null = true }

const page_size = 20

fn list_banks(_: Maintainer, request: Request, cursor: Cursor) -> BankPage {
  now = Clock.now()
  database.read(request, state => {
    page = state.banks.all()
      .page(cursor.from, page_size, (name, bank) => some(views.of_bank(name, bank, now)))
    BankPage { banks: page.items, next: page.next }
  })
}

fn show_bank(_: Maintainer, bank_name: Name) -> BankView {
  bank = error.found(database.state().banks.get(bank_name))
  views.of_bank(bank_name, bank, Clock.now())
}

data NewDemand is Json { demand: Flow }

// Creates the bank if it's new.
fn set_demand(by: Operator, request: Request, bank_name: Name, body: NewDemand) -> Response {
  database.write(request, by.caller, (state, tx) => {
    status: u16 = if state.banks.has(bank_name) { 200 } else { 201 }
    var bank = state.banks.get(bank_name) else Bank { demand: :steady(body.demand) }
    bank.demand.set_by_hand(body.demand, tx.now)
    save_and_show(edit state, bank_name, bank, tx.now, status)
  })
}

fn set_schedule(by: Operator, request: Request, bank_name: Name, schedule: Schedule) -> Response {
  database.write(request, by.caller, (state, tx) => {
    var bank = error.found(state.banks.get(bank_name))
    bank.demand = :scheduled(schedule, none)
    save_and_show(edit state, bank_name, bank, tx.now)
  })
}

fn remove_schedule(by: Operator, request: Request, bank_name: Name) -> Response {
  database.write(request, by.caller, (state, tx) => {
    var bank = error.found(state.banks.get(bank_name))
    if bank.demand is :steady(_) { fail error.not_found() }
    bank.demand = :steady(bank.demand.at(tx.now))
    save_and_show(edit state, bank_name, bank, tx.now)
  })
}

fn remove_bank(by: Operator, request: Request, bank_name: Name) -> Response {
  database.write(request, by.caller, (state, _) => {
    bank = error.found(state.banks.get(bank_name))
    if not bank.pumps.is_empty() { fail error.conflict(code: "has_pumps") }
    state.banks.remove(bank_name)
    http.empty(204)
  })
}

fn add_pump(
  by: Operator,
  request: Request,
  bank_name: Name,
  pump_name: Name,
  settings: Settings,
) -> Response {
  database.write(request, by.caller, (state, tx) => {
    var bank = error.found(state.banks.get(bank_name))
    if bank.find(pump_name) is not none { fail error.conflict(code: "name_taken") }
    if bank.pumps.size >= max_pumps { fail error.conflict(code: "bank_full") }
    bank.pumps.push(Pump { name: pump_name, settings })
    save_and_show(edit state, bank_name, bank, tx.now, 201)
  })
}

fn change_pump(
  by: Operator,
  request: Request,
  bank_name: Name,
  pump_name: Name,
  patch: http.Patch<Settings>,
) -> Response {
  database.write(request, by.caller, (state, tx) => {
    var (bank, at) = find_pump(state, bank_name, pump_name)
    bank.set_settings(at, patch.applied_to(bank.pumps[at].settings))
    save_and_show(edit state, bank_name, bank, tx.now)
  })
}

fn remove_pump(by: Operator, request: Request, bank_name: Name, pump_name: Name) -> Response {
  database.write(request, by.caller, (state, tx) => {
    var (bank, at) = find_pump(state, bank_name, pump_name)
    pump = bank.pumps.remove(at)
    check_maker(pump, tx)  // Its request goes with it.

    // Otherwise this would be a way around the rule for releases.
    if pump.report is not none and not pump.is_released() {
      fail error.conflict(code: "not_released")
    }

    state.keys.remove((bank_name, pump_name))
    save_and_show(edit state, bank_name, bank, tx.now)
  })
}

// The pump's earlier key stops working.
fn issue_key(by: Operator, request: Request, bank_name: Name, pump_name: Name) -> Response {
  token = auth.new_token()
  database.write(request, by.caller, (state, _) => {
    _ = find_pump(state, bank_name, pump_name)
    state.keys.put((bank_name, pump_name), codec.hex(token.hash))
    http.empty(201).with_token("key", token)
  })
}

data Advice { role: Role, hold: Hold?, ready_at: Moment? }
Advice is Json { writes_null = true }

fn take_report(
  caller: SignedIn<Text>,
  request: Request,
  bank_name: Name,
  pump_name: Name,
  sent: SentReport,
) -> Response {
  if caller.id != access.controller_id(bank_name, pump_name) { fail error.forbidden() }

  // A stored answer of "running" could restart a pump that has since stopped or been released.
  database.write(request, rules.caller(caller).ignore_idempotency_key(), (state, tx) => {
    var (bank, at) = find_pump(state, bank_name, pump_name)
    role = bank.answer_report(at, sent.to_report(), tx.now)
    state.banks.put(bank_name, bank)
    pump = bank.pumps[at]
    http.json_of(200, Advice { role, hold: pump.hold(tx.now), ready_at: pump.ready_at(tx.now) })
  })
}

fn request_service(
  by: Maintainer,
  request: Request,
  bank_name: Name,
  pump_name: Name,
  body: http.Body,
  sent: http.Later<Terms>,
) -> Response {
  terms = if body.bytes.is_empty() { none } else { some(sent.read()) }

  // A stored answer of "released" could send someone to a pump that's back at work.
  database.write(request, rules.caller(by.caller).ignore_idempotency_key(), (state, tx) => {
    var (bank, at) = find_pump(state, bank_name, pump_name)
    if bank.pumps[at].service is some(earlier) and earlier.made_by != tx.user_id {
      fail error.conflict(code: "already_requested")
    }

    if bank.pumps[at].is_released()
        and terms is not none
        and terms != bank.pumps[at].service?.terms {
      fail error.conflict(code: "already_released")
    }

    bank.request_service(at, tx.user_id, tx.now, terms)
    state.banks.put(bank_name, bank)
    http.json_of(200, views.of_service(bank, at, tx.now) else panic("it was just requested"))
  })
}

fn show_service(_: Maintainer, bank_name: Name, pump_name: Name) -> ServiceView {
  (bank, at) = find_pump(database.state(), bank_name, pump_name)
  error.found(views.of_service(bank, at, Clock.now()))
}

fn cancel_service(by: Maintainer, request: Request, bank_name: Name, pump_name: Name) -> Response {
  database.write(request, by.caller, (state, tx) => {
    var (bank, at) = find_pump(state, bank_name, pump_name)
    if bank.pumps[at].service is none { fail error.not_found() }
    check_maker(bank.pumps[at], tx)

    // Someone may already be working on it.
    if bank.pumps[at].is_released() { fail error.conflict(code: "already_released") }
    bank.pumps[at].service = none
    save_and_show(edit state, bank_name, bank, tx.now)
  })
}

data Confirmation is Json {}

fn confirm_stop(
  by: Maintainer,
  request: Request,
  bank_name: Name,
  pump_name: Name,
  _: Confirmation,
) -> Response {
  // As for a request, a stored answer of "released" may no longer be true.
  database.write(request, rules.caller(by.caller).ignore_idempotency_key(), (state, tx) => {
    var (bank, at) = find_pump(state, bank_name, pump_name)
    if bank.pumps[at].service is none { fail error.not_found() }
    check_maker(bank.pumps[at], tx)
    if not bank.pumps[at].needs_confirmation(tx.now) {
      fail error.conflict(code: "nothing_to_confirm")
    }

    bank.pumps[at].confirm_stop()
    bank.settle(tx.now)
    state.banks.put(bank_name, bank)
    http.json_of(200, views.of_service(bank, at, tx.now) else panic("it has a request"))
  })
}

data Finished is Json { next_overhaul_at_hours: Hours? }

fn finish_service(
  by: Maintainer,
  request: Request,
  bank_name: Name,
  pump_name: Name,
  body: Finished,
) -> Response {
  database.write(request, by.caller, (state, tx) => {
    var (bank, at) = find_pump(state, bank_name, pump_name)
    check_maker(bank.pumps[at], tx)
    if not bank.pumps[at].is_released() { fail error.conflict(code: "not_released") }
    bank.pumps[at].return_from_service(body.next_overhaul_at_hours)
    save_and_show(edit state, bank_name, bank, tx.now)
  })
}

data NewTest is Json {}

fn request_test(
  by: Operator,
  request: Request,
  bank_name: Name,
  pump_name: Name,
  _: NewTest,
) -> Response {
  database.write(request, by.caller, (state, tx) => {
    var (bank, at) = find_pump(state, bank_name, pump_name)
    bank.pumps[at].request_test(tx.now)
    save_and_show(edit state, bank_name, bank, tx.now)
  })
}

fn cancel_test(by: Operator, request: Request, bank_name: Name, pump_name: Name) -> Response {
  database.write(request, by.caller, (state, tx) => {
    var (bank, at) = find_pump(state, bank_name, pump_name)
    if bank.pumps[at].test_requested_at is none { fail error.not_found() }
    bank.pumps[at].test_requested_at = none
    save_and_show(edit state, bank_name, bank, tx.now)
  })
}
