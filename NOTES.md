# Notes

## Open questions
- **Which last resort runs first?** Three kinds of pump are each to run only if the others aren't enough. One that's overdue or requested is taken to go first, then one that's spared for the week, and last one that had a fault in the last 24 hours. So an overdue pump that isn't serviced may run on for the rest of its week, to spare another.
- **May an older request take the turn of a later one that's handing over?** It's taken to, since requests are met oldest first. So if the older one comes to fit, or stops waiting for a third, the later one may have to wait again. The order of reports can then decide whether it does.

## What must always hold
1. No pump is told to restart before its rest period ends.
2. No pump is told to start beyond its hourly start limit.
3. No pump is released unless the rest, with their largest lost, can meet every demand that's then planned for its stretch.
4. A pump that's released for service, or has a fault, is never told to run.
5. Any flow shortfall is stated exactly, against the demand in force at that moment.
6. A bank is never left short while a pump that could help stands idle.
7. A working pump isn't told to stop until the others have taken over the highest demand from now through `lead_minutes` ahead.
8. No pump is released within 2 minutes of being told to run, since a later answer may not have reached it.
9. No pump is released unless it's known to be stopped, as README.md defines that.
10. No pump is told `running` within 2 minutes of being told to stop, unless it has since reported stopped. Only a pump that reported running counts as told to stop.
11. Returning a pump never raises the flow that it's counted for.
12. Only a request's maker or an operator may cancel, confirm or finish it, and only its maker may repeat it.
13. No pump is released before its `not_before`.
14. A test that was accepted stays until it's done or canceled, or its pump is removed.
15. `last_test` only ever shows a flow that the pump itself reported, at least 10 minutes into a run.
16. Only an operator may ask for a test, or cancel one.
17. No working pump is stopped on the strength of a suspect pump's flow.
18. A pump with no hold that has reported running for 2 minutes on end counts for no more than it reports.
19. Except to hand over for service, no working pump is stopped if a planned step needs it before it could restart.

## Other rules
- Overhauls are spaced within each bank, so two banks may have one in the same week.
- A pump falls due at the report or the change that first leaves it with no hours, even if that's its first report or a mistyped setting. One that's overdue in data from before pumps were spared falls due at its bank's next report or change.
- A spared pump is taken off duty as soon as the others are enough. It stays spared even when too little of the week is left for it to fall due, unless it has fallen due after all or is given 168 hours or more. Setting the clock to another week ends the sparing.
- No needless pump runs just to space overhauls. So pumps that are only useful together, or are always needed, can fall due in one week, which `crowded_with` warns of.
- Pumps are fixed-speed, with flows that add up. One that's throttled on purpose is read as worn.
- A broken pump waits for the reserve like any other, though it adds no flow. If its bank has none, an operator has to lower the demand or add a pump.
- A resting pump is no reserve. Only pumps that are running or could start at once count among "the rest" for a release.
- Reports are taken to arrive in order, so the last to arrive is believed.
- A start or a stop is dated by the report that reveals it. The start limit covers any 60 minutes, and includes starts made by hand. Waits follow the server's clock, so setting it forward shortens them.
- A new pump that's stopped rests from its first report. Unless that report has `starts_last_hour`, all of its starts are taken to be that recent. A start counter that goes back uses up the hour's starts.
- A pump that hasn't reported for 5 minutes counts for no flow. So after a long outage of the service, a standby that reports first may be started.
- A controller has 2 minutes to start its pump, from when it was first told. A pump that doesn't start is charged a start, set aside for 15 minutes and counted for a flow of 0, until it shows another or its capacity is raised.
- It has 2 minutes to stop it, from the latest answer of `resting`. So a pump that reports each minute stays `stopping` until it reports stopped, even if it's left on by hand. One that's still running after 2 minutes with no report may be counted on again, for the flow that it reports.
- Once it has reported running for 2 minutes on end, even if its `starts` go up, a pump that reports less than its capacity is counted for that flow, unless it has a fault or an order to stop. That lasts until it shows another. Raising its capacity restores its full rating, unless it's still running at the lower flow.
- A pump that's returned, even from overhaul, keeps its recorded flow. If that's below its capacity, it's due for exercise at once, and until it reports 10 minutes into a run with no fault or order to stop. A change of capacity doesn't excuse it.
- The duty pumps are chosen again each hour, when a setting or the demand that they're chosen for changes, and when they can no longer do the job. The choice weighs overhauls that are within 336 running hours of each other, surplus flow and extra starts.
- A pump that's overdue for overhaul, or requested for service and past any `not_before`, is chosen only for exercise or if the others aren't enough.
- A test doesn't hold up its pump's service. A pump that can be spared is handed over and released even in mid-test, and its test waits until it's returned or the request is canceled.
- An exercise has begun once a report or a change names it in `exercising`, though the pump may not be running yet.
- A pump that had a fault in the last 24 hours is taken off duty as soon as the others are enough. Any exercise that it's due waits until those hours are over.
- Returning a pump doesn't stop it being suspect. In data from before faults were remembered, only a fault in a pump's latest report counts.
- Exercise is a run of 10 minutes, for one pump of a bank at a time, even when the demand is zero. A shorter run doesn't end a pump's idleness.
- A test waives no hold. It waits while its pump has one, and lets later tests and exercise pass. If a hold cuts its run short, it's tried again once that ends and any run that has begun meanwhile is over.
- A pump that keeps running on duty completes its test where it stands, even while an older test is waiting or under way. One that's asked for during the pump's own exercise carries on from that, ahead of older tests.
- If the clock is set back to before a test was asked for, `test_requested_at` becomes the time of the pump's next report.
- A service request that can't be met yet doesn't hold up a later one.
- A later request that would take flow from an older one's stretch is `waiting` until that's released, even if its `spare_at` has come. It's released no sooner than the bank's next report or change.
- Pumps are kept running for a job that fits even while it waits for an older one, and for a silent pump's job if that pump is known to be stopped, since the same report can then release it.
- A pump is released only when a report or a change reaches its bank, and its stretch is judged from then. So a job that only just fits at its `spare_at` can miss its turn while the pump hands over.
- `ready_at` and `spare_at` suppose that the demand follows its schedule, or stays as it is without one, that the reports stay as they are, and that a pump which is stopping or handing over does so at once. So a request can stay `releasing` past its `spare_at`, until its pump is known to be stopped. `spare_at` allows for later requests that will be met first.
- In a pump's first 2 minutes of running, `spare_at` and `flow_lacking` allow for its new flow only from the end of another pump's hold, a step or a `not_before`. So they may change once it's up to speed.
- The waits that `flow_lacking` takes to have ended are the pumps' holds and the request's own `not_before`, and not other requests'. So a job that's booked for next month doesn't add to what another lacks this week.
- `flow_lacking` supposes that no other request takes the flow that's freed. If several are waiting, lowering the demand by that much may release an older one instead.
- A release can't be canceled, and isn't taken back if the demand rises or another pump fails. The bank's `can_lose_largest` then shows the loss of reserve.
- In judging whether a step needs a pump, any that's told to stop is taken to use its 2 minutes to obey before it rests. The others count only if they could run when the step's lead begins, and not if they're suspect, faulted, silent, handing over or released, even if they're due back by then.
- Setting a schedule, even the same one again, ends a demand that was set by hand. One that's set by hand just as a step begins replaces that step's. If the clock is set back to an earlier step, the schedule applies.
- A step's `at` is written as two digits, a colon and two digits, and its `days` may not name a day twice. `next_step` is the next to begin, even if its demand is the same.
- A request's body of `{}` clears both terms. A `not_before` may be in the past.
- Overhaul figures go by the hours last reported, so a pump that runs on in silence can fall due before its `earliest_week`.
- If an hour meter is replaced, an operator has to set `overhaul_at_hours` to match.
- Reports, service requests and confirmations ignore an `idempotency-key`, since an old answer wouldn't be safe. So a repeated confirmation gets 409 `nothing_to_confirm`.
- Only the first 200 bytes of a fault's description are kept.
- A report's flow and hours may be up to 10,000,000 once they're rounded. Negative hours are refused, even -0.001.
- There may be 1,000 banks of 16 pumps each.
