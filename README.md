# Duty and Standby Pumps

This is an HTTP service that recommends which pumps of a water recycling plant should run.

Pumps work in groups called *banks*. An operator sets each bank's *demand*, which is the flow that it has to give, in m³/h. The service chooses *duty pumps* that meet the demand, and if they can't, it states the *shortfall* exactly. It keeps motors from restarting too soon or too often, gives idle pumps a short run, and steers wear so that overhauls fall in different weeks. When a maintainer asks for a pump, it says when that pump can be spared.

Each pump has a *controller*, which sends the service a *report* of its readings and is answered with a *role*. `running` means start or keep running, `standby` means stay stopped but expect to be called, and `resting` means stop or stay stopped.

Try the example first. [How it decides](#how-it-decides) then explains the rules and their limits, [The API](#the-api) lists the calls, and [the last part](#whats-proved-and-whats-only-tested) says how far each rule has been checked. NOTES.md has the finer rules.

## Run it

Build the server, and start it with a token for an operator and one for a maintainer:

    stet build
    export OPERATOR_TOKENS=olive:change-this-operator-token
    export MAINTAINER_TOKENS=ming:change-this-maintainer-token
    tmp/main

Each of those variables is a list of `name:token`, separated by commas. The server listens on 127.0.0.1:8080 unless you set `HOST` or `PORT`, and `HOSTS` lists the names that it answers to. It saves its data in the folder that `DATA` names, which is data/ by default.

In another shell, set up a bank that needs a flow of 380, and give it three pumps of 400. Each must rest for 5 seconds after it stops, where a real one would need minutes. Each controller gets a key of its own.

    api() { curl -s -H "authorization: Bearer $1" -X "$2" "127.0.0.1:8080$3" --json "${4-}"; echo; }
    op=change-this-operator-token
    api $op PUT /banks/ro '{"demand": 380}'
    settings='{"capacity": 400, "rest_seconds": 5, "max_starts_per_hour": 4, "overhaul_at_hours": 8000}'
    for pump in a b c; do api $op POST /banks/ro/pumps/$pump "$settings" > /dev/null; done
    key() { api $op POST /banks/ro/pumps/$1/key | cut -d'"' -f4; }
    key_a=$(key a) key_b=$(key b) key_c=$(key c)

Now play the controllers. Pump a is running, and b and c are stopped:

    running='{"running": true, "hours": 5200.5, "starts": 910, "starts_last_hour": 1, "flow": 396.25}'
    stopped='{"running": false, "hours": 3100, "starts": 540, "starts_last_hour": 0, "flow": 0}'
    report_all() {
      api $key_a POST /banks/ro/pumps/a/reports "$running"
      api $key_b POST /banks/ro/pumps/b/reports "$stopped"
      api $key_c POST /banks/ro/pumps/c/reports "$stopped"
    }
    report_all; sleep 5; report_all

Pump a is answered `running` both times. The others are answered `resting` at first, since they may only just have stopped, and then `standby`.

Within the next 5 minutes, ask for two pumps as the maintainer, and look at the bank:

    api change-this-maintainer-token PUT /banks/ro/pumps/c/service
    api change-this-maintainer-token PUT /banks/ro/pumps/b/service
    api $op GET /banks/ro

Pump c is `released`, which means that work on it may begin. It can be spared because a or b could meet the demand alone if the other failed. The request for b is `waiting`, because nothing would be left to stand in for a, and its `flow_lacking` says that the bank would then be 380.00 short if a failed. The bank shows a shortfall of 0.00.

## How it decides

### Reports and holds
A controller gets its role only by reporting, so it should report at least once a minute. It must send one report at a time, and never resend an old one. If an answer is lost, it takes fresh readings for the next.

A *hold* is a reason that a pump may not run, and `ready_at` says when it will end, if waiting will end it.

| `hold` | What it means |
|-|-|
| `released` | The pump has been given to a maintainer. |
| `silent` | It hasn't reported for 5 minutes. |
| `faulted` | Its latest report has a fault. |
| `stopping` | It has been told to stop, and may be doing so. |
| `rest_period` | It stopped less than its `rest_seconds` ago. |
| `start_limit` | It has made its `max_starts_per_hour` in the last hour. |
| `failed_start` | It was told to start, and didn't. |

A pump with no hold *could help*, and it's *working* if it's also running. A working pump is stopped only once others have taken over its flow, which is called a *handover*.

### Flows and shortfalls
The service *counts* a pump for its `expected_flow`. That's its `capacity`, unless it has shown a lower flow. It shows one by reporting running for 2 minutes on end, even if its `starts` go up, and a failed start shows a flow of 0. So a pump can still count for flow that it can't give, if it hasn't been tried or always cuts out sooner than that.

A bank shows its flow and shortfall in two ways. `planned` supposes that every pump follows its role, and `measured` adds up what the controllers report. `can_lose_largest` says whether the pumps that could help would be enough without the largest of them. All three go by the present demand.

### Faults
A *full run* is shown by a report of running that's at least 10 minutes after the pump's latest start, with no fault or order to stop.

A pump that reports a fault is *suspect* until it has had a full run, and no working pump is stopped on the strength of its flow. For 24 hours after its latest report of a fault, it's chosen only if the others aren't enough or an operator asks to test it. Returning it from service ends those 24 hours.

Nobody can foresee a trip, so a first one can still leave the bank short while another pump rests. So can one that comes over 10 minutes into a run, or that isn't reported as a fault.

### Exercise and test runs
A pump that has been idle for its `exercise_after_hours` (168 by default) is put on duty for 10 minutes, whatever the demand. That's an *exercise*, and the bank names the pump in `exercising`.

A *test run* is an exercise that an operator asks for. It waits while the pump has a hold, or is handing over for service. Tests go oldest first, after an exercise that has begun and before any other, and asking again changes nothing.

A test is done at the first report that shows a full run and comes at least 10 minutes after the asking. So a running pump is tested where it stands, and a pump that keeps restarting never finishes a test or an exercise. Its flow goes on record as in any run. A pump shows `test_requested_at` until its test is done, and `last_test` then has the time and flow of that report. Canceling a test leaves `last_test` as it was.

### Schedules
The demand can follow a weekly schedule. That has 1 to 48 *steps* in Singapore time, no two at the same minute of the week:

    {"steps": [{"at": "07:00", "demand": 750, "days": ["mon", "tue"]}, {"at": "22:00", "demand": 350}], "lead_minutes": 5}

A step with no `days` applies every day. The demand is that of the latest step to have begun, and one that's set by hand lasts until the next step.

Pumps start a little ahead of a step, by the schedule's *lead*. That's `lead_minutes`, which may be 0 to 60 and is 5 by default. Duty pumps are chosen, and handovers are judged, for the highest demand from now through the lead.

A working pump keeps running if a coming step couldn't be met without it, and its rest or start limit would keep it from restarting when that step's lead begins. A test or an exercise then goes ahead beside it. This rule doesn't hold up a handover for service. Nor can it allow for a schedule or a demand that's set after the stop, a pump that fails later, or a controller that takes over 2 minutes to report its stop.

### Service
A maintainer's request for a pump is `waiting` at first, `releasing` while the pump hands over, and then `released`. **Only `released` lets work begin, and it doesn't replace isolating the pump.**

A request may give two *terms* for the job. `minutes` (1 to 43,200) says how long it will take. `not_before` is a timestamp, until which the request has no effect on the bank. The job's *stretch* runs from its release through its `minutes` plus the lead, with both ends included. Without `minutes`, it never ends.

The other pumps that could help are the job's *reserve*, even if they're suspect. The job *fits* if that reserve, with its largest pump lost, can meet the highest demand in the stretch. A silent pump is no reserve, but **setting the server's clock back can make it count again,** for up to 10 minutes around the time of its last report. Another pump can then be released on the strength of it.

A request's `spare_at` is the first moment at which the job fits, however far ahead. If there's none, `flow_lacking` says how far the demand would have to fall in the easiest stretch, once all waits have ended. Requests are met oldest first, and while one is handing over, a later one can't take flow that its stretch needs.

A pump is released only when it's *known to be stopped*. That means that it has never reported, or that its latest report says stopped and came at least 2 minutes after any answer of `running`. If its controller falls silent before that, the request shows `needs_confirmation`, and someone who has seen the pump stopped can confirm it. A confirmation lasts until the pump next reports or the request ends, and waives no other rule.

From the moment that a job fits until its pump is released, no working pump that the release needs is stopped, unless the request shows `needs_confirmation`. That doesn't cover a stop before the job fits, as between a step and a later `not_before`. A job can also lose its turn to an older one that had been waiting, to a fault, to a change of demand, or by ceasing to fit while its pump hands over.

A released job with `minutes` shows `due_back`, and is `overdue` once that has passed. The pump stays released until it's returned, even if the job is overdue or the schedule changes.

### Overhauls
A pump *falls due* when its hour meter reaches its `overhaul_at_hours`. Each pump shows its `hours_left`, and the Monday of the `earliest_week` in which it could fall due, in Singapore time. `crowded_with` names the pumps whose hours left are within a week of its own.

Once a pump falls due, any other of its bank that could fall due in that week *sits out* until the week ends, even after the first is returned. A pump that sits out runs only for a test or an exercise, or if the others aren't enough. It can still fall due in such a run, while it hands over, or while it's kept running for a step or a release. No pump sits out before the first falls due, so equal pumps with one standby can still fall due together.

## The API

An operator may do all that a maintainer may. Below, PUMP stands for `/banks/:bank/pumps/:pump`.

| Route | Who | What it does |
|-|-|-|
| `PUT /banks/:bank` | operator | Sets the `demand`, and creates the bank if it's new. |
| `GET /banks/:bank` | maintainer | Shows the bank and its pumps, with any `schedule` and its `next_step`. |
| `GET /banks` | maintainer | Lists the banks by name, 20 to a page. For the next page, set `?from=` to its `next`. |
| `DELETE /banks/:bank` | operator | Removes an empty bank. |
| `PUT`, `DELETE /banks/:bank/schedule` | operator | Sets or replaces the schedule, or removes it and keeps the present demand. |
| `POST`, `PATCH PUMP` | operator | Adds a pump, or changes its settings. |
| `DELETE PUMP` | operator | Removes a pump that's released or has never reported. |
| `POST PUMP/key` | operator | Issues the controller's key, and revokes its last one. |
| `POST PUMP/reports` | its controller | Takes a report, and answers with `role`, `hold` and `ready_at`. |
| `POST`, `DELETE PUMP/test` | operator | Asks for a test run (send `{}`) or cancels it, and shows the bank. With nothing to cancel, it gets 404. |
| `PUT`, `GET PUMP/service` | maintainer | Makes, repeats or shows a service request. A body may give the terms. |
| `DELETE PUMP/service` | its maker, or an operator | Cancels the request. |
| `POST PUMP/service/stopped` | its maker, or an operator | Confirms a stop (send `{}`), and shows the request. If that isn't needed, it gets 409 `nothing_to_confirm`. |
| `POST PUMP/service/finish` | its maker, or an operator | Returns a released pump. Send `{}`, or `next_overhaul_at_hours` after an overhaul. |
| `GET /healthz` | anyone | Answers 200 while the server is up. |

There may be 1,000 banks of 16 pumps each, and a name is 1 to 40 letters, digits or hyphens. The flows and hours that staff send may have at most two decimal places.

A report has `fault` as text while there is one, and an empty `fault` means none. Its `flow` and `hours` may have any number of places or an exponent, and are rounded down to two places. A negative flow is taken as 0. Any other bad report is refused whole.

A service request belongs to the name in its `requested_by`, so give each person a name of their own. Anyone else's request for that pump, even an operator's, gets 409 `already_requested`. Another maintainer who tries to cancel, confirm or finish it gets 403. Its maker may repeat it, which keeps its place. A repeat with a body replaces both terms, and one with no body changes nothing. Once the pump is released, different terms get 409 `already_released`.

## What's proved, and what's only tested

A rule that's *proved* holds for every input, and `stet prove` checks that. One that's only *tested* has held in the cases that `stet test` tries. The tests in src/scenes/ run the whole server, with a file for each subject.

The proofs are about what controllers have reported, by the server's clock. They cover calls that return, and assume that the store works. It's only tested that each route checks who is calling, reads what it was sent, saves its change and replies with what was decided.

### Rests, starts and faults
It's proved that:
- Whether a pump has a hold follows from its record.
- A stopped pump is never answered `running` or `standby` within its rest period, or when the starts on record for the last hour have reached its limit. A pump that restarts between reports, and always reports running, isn't held to either rule.
- A restart that's safe by the record is safe for the real motor. That supposes that the clock never goes back, and that reports are true and arrive in order.
- Until a pump is removed, no route loses the last hour's starts (up to 60), when it last turned, when it was last told to run, or an order to stop that it may still be obeying. Only its reports change those, and each adds the starts that it reveals.
- A running pump that's told to stop isn't answered `running` within 2 minutes of the latest such answer, unless it has since reported stopped.
- A pump that has a fault, or is released, is never answered `running` or `standby`.
- A report of a fault makes a pump suspect, and nothing but a full run ends that, on any route.

It's only tested that an order to start goes on record, that `stopping` ends, and that the right hold is named. The same goes for `ready_at`, and for the 24 hours after a fault.

### Flows and shortfalls
It's proved that:
- Each shortfall that's shown is exactly the demand at that moment less a flow, or zero if that's enough. The planned flow is the sum of `expected_flow` over the pumps shown as `running`. The measured flow is the sum that running pumps have reported in the last 5 minutes.
- The search for duty pumps finds a combination that meets the demand whenever there is one.
- If a planned shortfall is shown, every pump that could help is shown as `running`. A measured shortfall has no such promise, and can last while a standby is idle.
- A stopped pump that could help is never answered `resting`. It's answered `standby` only if the duty pumps count for enough through the lead, though that's only tested when the same report brings about a release.
- A pump with no hold that has reported running for 2 minutes on end counts for no more than it reports, whatever its `starts` do. That flow goes on record, unless it was under an order to stop.
- A report that shows no start, 2 minutes or more after an order to start, puts a flow of 0 on record.
- On any route, only a pump's own report or a higher capacity changes its recorded flow, or raises its `expected_flow`. So returning it does neither.

It's only tested that the best combination is chosen, by comparing it with all the others, and that readings are rounded down exactly, however they're written.

### Handovers and schedules
It's proved that:
- A working pump is told to stop only if other pumps, which stay on duty and aren't suspect, report enough flow for the highest demand through the lead.
- Unless it's requested for a job that fits, the others also have to count for enough for each step whose lead begins before it could restart. Those that are suspect, or that a rest or start limit would then keep from running, aren't counted.
- The step that's taken to be in force is the latest to have begun, and a demand that's set by hand is in force at once.
- A job, or the choice of duty pumps, is judged by a demand that's at least as high as any then planned in its stretch or the lead.

It's only tested that this demand is no higher than it need be, and that a pump which isn't needed is stopped. It's also only tested that the bank takes the demand of the step in force, that one set by hand lasts until the next step, that steps fall at the right times in Singapore, and that `next_step` is right.

### Service
It's proved that:
- When a pump is released, those that could help count for enough to meet every demand that's then planned for its stretch, with any one of them lost.
- A pump is released only when its `not_before` has come, it's known to be stopped, and it hasn't been answered `running` in the last 2 minutes. One that has reported can't be removed until it's released.
- Only a request's maker or an operator ends or confirms it.
- A stop is confirmed only while the pump is silent, and its next report ends the confirmation.
- A report or a request releases only pumps that have been requested, and changes no request's maker or place in the queue. A report changes no terms. A repeated request changes only its own, and only before the release.

The first four are proved for every route, and the first three are also checked on every write. It's only tested that:
- `spare_at` is the first moment at which a pump is released, and `flow_lacking` is exact. Like `ready_at`, they're compared with waiting it out in generated cases, while the reports stay the same.
- No pump is stopped that a release needs. In generated banks, each job that fits at a step is released, in any order of reports, unless an older one takes its turn.
- Requests are met oldest first, and a later one leaves what an older one's stretch needs.
- A pump is chosen for duty as usual before its `not_before`, and once it's released, it stays so until it's returned or removed.
- `needs_confirmation`, `due_back` and `overdue` are right, and someone else's request gets 409.

### Exercise and test runs
It's proved that:
- On any route, a test stays until it's done or canceled, or its pump is removed.
- A report completes a test just when it shows a full run, and comes at least 10 minutes after `test_requested_at`.
- `last_test` starts out null, and no route changes it except to the time and flow of such a report. The bank shows it and `test_requested_at` as they're on record.

It's only tested that `test_requested_at` is the time of the first asking, that nothing but an operator's `DELETE` cancels a test, that a pump is put on duty for its test, and that tests go in their order and are all done in the end. Exercise is only tested too, both of idle pumps and of those that are returned worn.

### Everything else
The limits of 1,000 banks and 16 pumps aren't proved, but are checked as the server runs.

The spacing of overhauls is only tested, over 26 simulated weeks. It isn't guaranteed, and NOTES.md says when it can fail. It's also only tested which pumps sit out, and that one which sits out or had a fault in the last 24 hours is chosen only as a last resort.

Other tests check the rules as simulated motors experience them, with lost replies, faults, wear, switching by hand, schedules, jobs, test runs, and limits that differ and change. Simultaneous callers, crashes and disk failures are only tested too.
