# Duty and Standby Pumps

An HTTP service that recommends which pumps of a water recycling plant should run. For each bank it picks a combination that meets the demand, which can follow a weekly schedule, exercises idle pumps, tests a pump on request, and steers wear so that overhauls fall in different weeks. It tells maintainers when a pump can be spared.

## Run it

    stet build
    export OPERATOR_TOKENS=olive:change-this-operator-token
    export MAINTAINER_TOKENS=ming:change-this-maintainer-token
    tmp/main

Each variable is a list of `name:token`, separated by commas. `HOST` and `PORT` default to 127.0.0.1:8080, `HOSTS` lists the names that it answers to, and it saves in `DATA`, which defaults to data/. In another shell:

    api() { curl -s -H "authorization: Bearer $1" -X "$2" "127.0.0.1:8080$3" --json "${4-}"; echo; }
    op=change-this-operator-token
    api $op PUT /banks/ro '{"demand": 450}'
    api $op POST /banks/ro/pumps/a '{"capacity": 400, "rest_seconds": 600, "max_starts_per_hour": 4, "overhaul_at_hours": 8000}'
    key=$(api $op POST /banks/ro/pumps/a/key | cut -d'"' -f4)
    api $key POST /banks/ro/pumps/a/reports '{"running": true, "hours": 5200.5, "starts": 910, "starts_last_hour": 1, "flow": 396.25}'
    api $op GET /banks/ro
    api change-this-maintainer-token PUT /banks/ro/pumps/a/service

The pump is told `running`. The bank is short by 50.00 as planned and 53.75 as measured, and the service request waits.

## The API

Flows are in m³/h. The flows and hours that staff send have at most two decimal places. Below, PUMP is `/banks/:bank/pumps/:pump`. An operator may also do all that a maintainer may.

| Route | Who | What it does |
|-|-|-|
| `PUT /banks/:bank` | operator | Sets `demand`, and creates the bank if it's new |
| `PUT`, `DELETE /banks/:bank/schedule` | operator | Sets or replaces its schedule, or removes that and keeps the present demand |
| `POST PUMP`, `PATCH PUMP` | operator | Adds a pump, or changes its settings: those above, and `exercise_after_hours` (168 by default) |
| `POST PUMP/key` | operator | Issues the controller's key, and revokes its last one |
| `POST`, `DELETE PUMP/test` | operator | Asks for a test run (send `{}`) or cancels it, and shows the bank. With nothing to cancel it's 404 |
| `DELETE PUMP`, `DELETE /banks/:bank` | operator | Removes a pump that's released or has never reported, or an empty bank |
| `POST PUMP/reports` | its controller | Takes a report, with `fault` as text while there is one, and answers with `role`, `hold` and `ready_at` |
| `GET /banks/:bank`, `GET /banks?from=NEXT` | maintainer | Shows the demand, `schedule` and `next_step`, roles, shortfalls, overhauls, tests and service requests |
| `PUT`, `GET PUMP/service` | maintainer | Makes, repeats or shows a service request. A body may give `minutes` and `not_before` |
| `DELETE PUMP/service` | its maker, or an operator | Cancels the request |
| `POST PUMP/service/stopped` | its maker, or an operator | Confirms that a silent pump has stopped, and shows its request. Send `{}` |
| `POST PUMP/service/finish` | its maker, or an operator | Returns a released pump. Send `{}`, or `next_overhaul_at_hours` after an overhaul |

**Roles.** `running` means start or keep running, `standby` means stay stopped but expect to be called, and `resting` means stop or stay stopped. A controller collects its role only by reporting, so it should report at least once a minute. It must send one report at a time, and never resend an old one: if an answer is lost, it takes fresh readings for the next. `hold` says why a pump may not run: `released`, `silent`, `faulted`, `stopping`, `rest_period`, `start_limit` or `failed_start`.

**Readings.** A report's `flow` and `hours` are rounded down to two decimal places, however many they have, and may have an exponent. A negative flow is taken as 0, and an empty `fault` means none. Any other bad report is refused whole.

**Flows.** A pump *counts for* its `expected_flow`, which is its capacity unless it has shown a lower flow. It shows one by reporting running for 2 minutes on end, even if its `starts` go up, and a failed start shows a flow of 0. So a pump can still count for flow that it can't give, if it hasn't been tried or always cuts out sooner than that. A test or an exercise takes 10 minutes from the latest start, so a pump that keeps restarting never finishes one.

A pump that hasn't reported for 5 minutes is `silent`, and is no reserve. **Setting the server's clock back can make a silent pump count again,** for up to 10 minutes around the time of its last report, and another pump can then be released on it.

**Schedules.** A schedule has 1 to 48 steps in Singapore time, no two at the same minute of the week, and repeats weekly:

    {"steps": [{"at": "07:00", "demand": 750, "days": ["mon", "tue"]}, {"at": "22:00", "demand": 350}], "lead_minutes": 5}

`days` defaults to all, and `lead_minutes` (0 to 60) to 5. The demand is that of the latest step to have begun, and one that's set by hand lasts until the next. Duty pumps are chosen, and handovers judged, for the highest demand from now through `lead_minutes` ahead.

A working pump keeps running if a coming step couldn't be met without it, and its rest or start limit would keep it from restarting when that step's lead begins. A test or an exercise then goes ahead beside it. That doesn't hold up a handover for service. Nor can it allow for a schedule or a demand that's set after the stop, a pump that fails later, or a controller that takes over 2 minutes to report its stop.

**Shortfall.** `planned` is the flow and shortfall if every pump follows its role. `measured` is what the controllers report. Both go by the present demand, as does `can_lose_largest`.

**Service.** A request is `waiting`, `releasing` while the pump hands over, and then `released`. Only the last lets work begin, and it doesn't replace isolating the pump. `spare_at` is the first moment at which the job fits, however far ahead. If there's none, `flow_lacking` says how far the demand would have to fall in the easiest stretch, once all waits have ended.

A job's *stretch* runs from its release through its `minutes` (1 to 43,200) plus `lead_minutes` later, both ends included. Without `minutes` it never ends. The job fits if the rest, as they stand and with their largest lost, can meet the highest demand in that stretch. Before its `not_before`, a timestamp, a request has no effect on the bank. Requests are met oldest first, and while one is handing over, a later one can't take flow that its stretch needs.

From the moment that a job fits until its pump is released, no working pump that the release needs is stopped, unless the request shows `needs_confirmation`. That doesn't cover a stop before the job fits, as between a step and a later `not_before`. A job can also lose its turn to an older one that had been waiting, to a fault, to a change of demand, or by ceasing to fit while its pump hands over.

Repeating a request with a body replaces both terms and keeps its place, and with no body changes nothing. Once it's released, different terms get 409 `already_released`. A released job with `minutes` shows `due_back`, and is `overdue` once that has passed. The pump stays released until it's returned, even then, or if the schedule changes.

A request belongs to the name in `requested_by`, who may repeat it, so give each person a name of their own. Anyone else's request for that pump, even an operator's, gets 409 `already_requested`. Another maintainer who tries to cancel, confirm or finish it gets 403.

**Known to be stopped.** A pump is released only if its latest report says stopped and came at least 2 minutes after any answer of `running`, or if it has never reported. If its controller falls silent before that, the request shows `needs_confirmation`, and someone who has seen the pump stopped can confirm it. That lasts until the pump next reports or the request ends, and waives no other rule. A confirmation that isn't needed gets 409 `nothing_to_confirm`.

**Faults.** A pump that reports a fault is *suspect* until it reports 10 minutes into a run with no fault or order to stop. No working pump is stopped on the strength of its flow. For 24 hours after its latest report of a fault, unless it's returned from service meanwhile, it's chosen only for a test or if the others aren't enough.

Nobody can foresee a trip, so a first one can still leave the bank short while another pump rests. So can one that comes over 10 minutes into a run, or that isn't reported as a fault. A suspect pump still counts as a reserve for a release.

**Test runs.** A test run is an exercise on request, so the pump is put on duty whatever the demand, and the bank names it in `exercising`. It waits while the pump has a `hold`, or is handing over for service. Tests go oldest first, after an exercise that has begun and before any other. Asking again changes nothing.

A test is done at the first report that's at least 10 minutes into a run and 10 minutes after the asking, with no fault or order to stop. So a running pump is tested where it stands. Its flow goes on record as in any run. Each pump shows `test_requested_at` while a test is still to be done, and `last_test`, with the `at` and `flow` of the report that completed its latest. Canceling leaves `last_test` as it was.

**Overhauls.** Each pump shows its `hours_left`, the Monday of the `earliest_week` in which it could fall due (Singapore time), and the pumps that it's `crowded_with`, whose hours left are within a week of its own.

Once a pump falls due, any other of its bank that could fall due in that week *sits out* until the week ends, even after the first is returned. It runs only for a test or exercise, or if the others aren't enough. It can still fall due in such a run, while it hands over, or while it's kept running for a step or a release. None sits out before the first falls due, so equal pumps with one standby can still fall due together.

## What's proved, and what's only tested

The proofs are about what controllers have reported, by the server's clock. They cover calls that return, and assume that the store works. It's only tested that each route checks who is calling, reads what it was sent, saves its change and replies with what was decided.

Below, a pump *could help* if it has no `hold`. It's proved that holds follow from the pump's record. It's only tested that an order to start goes on record, that `stopping` ends, and which hold is named.

**Rests and starts**
- Proved: a stopped pump is never answered `running` or `standby` within its rest period, or when the starts on record for the last hour have reached its limit. A pump that restarts between reports, and always reports running, isn't held to either rule.
- Proved for every route: until a pump is removed, its record keeps the last hour's starts (up to 60), when it last turned, when it was last told to run, and any order to stop that it may still be obeying. Only its reports change those, and each adds the starts that it reveals.
- Proved: a running pump that's told to stop isn't answered `running` within 2 minutes of the latest such answer, unless it has since reported stopped.
- Proved: a restart that's safe by the record is safe for the real motor. That supposes that the clock never goes back, and that reports are true and arrive in order.

**Faults**
- Proved: a pump with a fault, or one that's released, is never answered `running` or `standby`.
- Proved for every route: a report of a fault makes a pump suspect, and nothing ends that but a report 10 minutes into a run, with no fault or order to stop. The 24 hours for which it's avoided are only tested.

**Schedules**
- Proved: the step that's taken to be in force is the latest to have begun, and a demand that's set by hand is in force at once. It's only tested that the bank otherwise takes that step's demand, that one set by hand lasts until the next step, and that steps fall at the right times in Singapore.
- Proved: the demand that a job or the duty pumps are judged by is at least the demand at every moment of the stretch or the lead, as it's then planned. That it's no higher than it need be is only tested.

**Releases**
- Proved for every route, and also checked on every write: when a pump is released, those that could help count for enough to meet every demand that's then planned for its stretch, with any one of them lost.
- Proved and checked in the same way: a pump is released only when its `not_before` has come, it's known to be stopped, and it hasn't been answered `running` in the last 2 minutes. One that has reported can't be removed until it's released.
- Proved for every route: a stop is confirmed only while the pump is silent, and its next report ends the confirmation. Just when `needs_confirmation` is shown is only tested.
- Proved: a report or a request releases only pumps that have been requested, and changes no request's maker or place in the queue. A report changes no terms, and a repeated request changes only its own, and only before the release.
- Proved for every route, and also checked on every write: only a request's maker or an operator ends or confirms it. The 409 for someone else's request is only tested.
- Proved: once it has reported running for 2 minutes on end, whatever its `starts` do, a pump with no hold counts for no more than it reports. That flow goes on record, unless it was under an order to stop.
- Proved: a report that shows no start, 2 minutes or more after an order to start, puts a flow of 0 on record.
- Proved for every route: only a pump's own report or a higher capacity changes its recorded flow, or raises its `expected_flow`. So returning it does neither.

**Test runs**
- Proved for every route: a test stays until it's done or canceled, or its pump is removed. It's only tested that nothing but an operator's `DELETE` cancels it.
- Proved: a report completes a test just when it's 10 minutes into a run and 10 minutes after `test_requested_at`, with no fault or order to stop. That this is the time of the first asking is only tested.
- Proved for every route: `last_test` starts out null, and changes only to the time and flow of such a report. The bank shows it and `test_requested_at` as they're on record.

**Shortfalls**
- Proved: each shortfall that's shown is exactly the demand at that moment less a flow, or zero if that's enough. The planned flow is the sum of `expected_flow` over the pumps shown as `running`. The measured flow is the sum that running pumps have reported in the last 5 minutes.
- Proved: the search for a combination finds one that meets the demand whenever there is one.
- Proved: if a planned shortfall is shown, every pump that could help is shown as `running`. A measured shortfall has no such promise, and can last while a standby is idle.
- Proved: a stopped pump that could help is never answered `resting`. It's answered `standby` only if the duty pumps count for enough through the lead, though that's only tested when the same report brings about a release.

**Handovers**
- Proved: a running pump with no hold is told to stop only if other pumps, which stay on duty and aren't suspect, report enough flow for the highest demand through the lead.
- Proved: unless it's requested for a job that fits, it's also told to stop only if the others count for enough for each step whose lead begins before it could restart. Those that are suspect, or that a rest or start limit would then keep from running, aren't counted.
- It's only tested that a pump which isn't needed is stopped.

**Checked at run time,** and not proved: the limits of 1,000 banks and 16 pumps.

**Only tested**
- That the best combination is chosen, against trying them all.
- That `ready_at` and `spare_at` are the first moments at which a pump is ready or released, and that `flow_lacking` is exact. Generated pumps and banks are compared with waiting it out, while their reports stay the same.
- That no pump is stopped which a release needs. In generated working banks, each job that fits at a step is released, in any order of reports, unless an older one takes its turn.
- That requests are met oldest first, and that a later one leaves what an older one's stretch needs.
- `next_step`, `due_back` and `overdue`, and that a pump is chosen for duty as usual before its `not_before`.
- Exercise, of idle pumps and of those that are returned worn.
- That a pump is put on duty for its test, that tests go in their order, and that each is done in the end.
- The spacing of overhauls, over 26 simulated weeks. Spacing isn't guaranteed: see NOTES.md.
- Which pumps sit out when one falls due, and that a pump which sits out, or had a fault in the last 24 hours, is chosen only as a last resort.
- The rules as simulated motors experience them, with lost replies, faults, wear, switching by hand, schedules, jobs, test runs, and limits that differ and change.
- That a released pump stays released until it's returned or removed.
- That readings are rounded down exactly, however they're written.
- Simultaneous callers, crashes and disk failures.
