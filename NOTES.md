# Notes

README.md explains the terms that are used here.

## What must always hold
1. No pump is told to restart before its rest period ends, or to start beyond its hourly start limit.
2. No pump is told `running` within 2 minutes of being told to stop, unless it has since reported stopped. Only a pump that reported running counts as told to stop.
3. A pump that's released for service, or has a fault, is never told to run.
4. Any flow shortfall is stated exactly, against the demand in force at that moment.
5. A bank is never left short while a pump that could help stands idle.
6. A working pump isn't told to stop until others that aren't suspect have taken over the highest demand from now through `lead_minutes` ahead.
7. Except to hand over for service, no working pump is stopped if a planned step needs it before it could restart.
8. A pump with no hold that has reported running for 2 minutes on end counts for no more than it reports. Returning a pump never raises the flow that it counts for.
9. No pump is released unless the rest, with their largest lost, can meet every demand that's then planned for its stretch.
10. No pump is released before its `not_before`, or unless it's known to be stopped. Nor is one released within 2 minutes of being told to run, since a later answer may not have reached it.
11. Only a request's maker or an operator may cancel, confirm or finish it, and only its maker may repeat it.
12. Only an operator may ask for a test, or cancel one. A test that was accepted stays until it's done or canceled, or its pump is removed.
13. `last_test` only ever shows a flow that the pump itself reported, at least 10 minutes into a run.

## Other rules

### Reports, starts and stops
- The last report to arrive is believed, and a start or a stop is dated by the report that reveals it. Waits follow the server's clock, so setting it forward shortens them.
- The start limit covers any 60 minutes, and includes starts made by hand. A start counter that goes back uses up the hour's starts.
- A new pump that's stopped rests from its first report. Unless that report has `starts_last_hour`, all of its starts are taken to be that recent.
- A controller has 2 minutes to start its pump, from when it was first told. A pump that doesn't start is charged a start, and set aside for 15 minutes.
- It has 2 minutes to stop it, from the latest answer of `resting`. So a pump that reports each minute stays `stopping` until it reports stopped, even if it's left on by hand. One that's still running after 2 minutes with no report may be counted on again, for the flow that it reports.
- After a long outage of the service, all the pumps are silent and count for no flow. So a standby that reports first may be started.
- A report's flow and hours may be up to 10,000,000 once they're rounded. Negative hours are refused, even -0.001. Only the first 200 bytes of a fault's description are kept.
- In data from before faults were remembered, only a fault in a pump's latest report counts.

### Choosing the duty pumps
- Pumps are fixed-speed, with flows that add up. One that's throttled on purpose is read as worn.
- A flow that a pump has shown stays on record until it shows another, even through an overhaul. It shows none while it has a fault or an order to stop. Raising its capacity clears the record, which restores its full rating unless it's still running at the lower flow.
- The duty pumps are chosen again each hour, when a setting or the demand that they're chosen for changes, and when they can no longer do the job. The choice weighs overhauls that are within 336 running hours of each other, surplus flow and extra starts.
- Three kinds of pump are last resorts, which run only if the others aren't enough, apart from tests and exercise. First to run is one that's due for overhaul, or requested for service and past any `not_before`. Next is one that sits out the week, and last is one that had a fault in the last 24 hours. The last two kinds are taken off duty as soon as the others are enough. So a pump that's due and isn't serviced may run on for the rest of its week, while another sits out.
- In judging whether a step needs a pump, any that's told to stop is taken to use its 2 minutes to obey before it rests. The others count only if they could run when the step's lead begins, and not if they're suspect, faulted, silent, handing over or released, even if they're due back by then.

### Schedules
- Setting a schedule, even the same one again, ends a demand that was set by hand. One that's set by hand just as a step begins replaces that step's. If the clock is set back to an earlier step, the schedule applies.
- A step's `at` is written as two digits, a colon and two digits, and its `days` may not name a day twice. `next_step` is the next to begin, even if its demand is the same.

### Exercise and test runs
- One pump of a bank is exercised at a time, even when the demand is zero. Its exercise has begun once a report or a change names it in `exercising`, though it may not be running yet. A run of under 10 minutes doesn't end a pump's idleness.
- A pump that's returned with a recorded flow below its capacity is due for exercise at once, and until it reports 10 minutes into a run with no fault or order to stop. A change of capacity doesn't excuse it.
- While a pump is avoided for a recent fault, any exercise that it's due waits.
- A test that's waiting for a hold to end lets later tests and exercise pass. If a hold cuts its run short, it's tried again once that ends and any run that has begun meanwhile is over.
- A pump that can be spared for service is handed over and released even in mid-test. Its test waits until it's returned or the request is canceled.
- A pump that keeps running on duty completes its test even while an older test is waiting or under way. A test that's asked for during the pump's own exercise carries on from that, ahead of older tests.
- If the clock is set back to before a test was asked for, `test_requested_at` becomes the time of the pump's next report.

### Service
- A broken pump waits for its reserve like any other, though it adds no flow. If its bank has none, an operator has to lower the demand or add a pump.
- Of the requests that can be met, the oldest goes first, and one that can't be met yet doesn't hold up a later one. A later request that would take flow from an older one's stretch is `waiting`, even if its `spare_at` has come, until the bank's next report or change after that one is released. An older request that comes to fit, or stops waiting for a third, takes the turn of a later one that's handing over, and the order of reports can decide whether it does.
- Pumps are kept running for a job that fits even while it waits for an older one, and for a silent pump's job if that pump is known to be stopped, since the same report can then release it.
- A pump is released only when a report or a change reaches its bank, and its stretch is judged from then. So a job that only just fits at its `spare_at` can miss its turn while the pump hands over.
- A release can't be canceled, and isn't taken back if the demand rises or another pump fails. The bank's `can_lose_largest` then shows the loss of reserve.
- A request's body of `{}` clears both terms. A `not_before` may be in the past.
- Reports, service requests and confirmations ignore an `idempotency-key`, since an old answer wouldn't be safe. So a repeated confirmation is refused.

### Forecasts
- `ready_at` and `spare_at` suppose that the demand follows its schedule, or stays as it is without one, that the reports stay as they are, and that a pump which is stopping or handing over does so at once. So a request can stay `releasing` past its `spare_at`, until its pump is known to be stopped. `spare_at` allows for later requests that will be met first.
- In a pump's first 2 minutes of running, `spare_at` and `flow_lacking` allow for its new flow only from the end of another pump's hold, a step or a `not_before`. So they may change once it's up to speed.
- The waits that `flow_lacking` takes to have ended are the pumps' holds and the request's own `not_before`, so a job that's booked for next month doesn't add to what another lacks this week. It also supposes that no other request takes the flow that's freed. If several are waiting, lowering the demand by that much may release an older one instead.

### Overhauls
- Overhauls are spaced within each bank, so two banks may have one in the same week. No needless pump runs just to space them. So pumps that are only useful together, or are always needed, can fall due in one week, which `crowded_with` warns of.
- A pump falls due at the report or the change that first leaves it with no hours, even if that's its first report or a mistyped setting. One that's already due in data from before pumps sat out falls due at its bank's next report or change.
- A pump goes on sitting out even when too little of the week is left for it to fall due, unless it has fallen due after all or is given 168 hours or more. Setting the clock to another week also ends that.
- Overhaul figures go by the hours last reported, so a pump that runs on in silence can fall due before its `earliest_week`. If an hour meter is replaced, an operator has to set `overhaul_at_hours` to match.
