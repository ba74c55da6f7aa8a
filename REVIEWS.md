# Reviews

## 2027-01-07, at 5391fa2

Two bugs were found. Unless a case says otherwise, pumps a, b and c have a capacity of 400 and 4 starts an hour, the demand is 380, and only a is running. They report each minute and obey.

### Bugs, worst first

**1. A pump that keeps restarting counts for its full rating, whatever it reports. The bank stays short while its standbys idle.**
- Input: after 3 minutes at 400, a keeps cutting out and restarting between reports. Each report has `running` true, `flow` 50 and no fault, and `starts` goes up by one every second report. (Every report does the same.) 17 minutes later, c is requested for service.
- Right answer: a standby is started within minutes, and c waits. By rule 6 in NOTES.md, a bank is never left short while a pump that could help stands idle. Without c and the largest of the rest, the bank has 50 for a demand of 380, so SPEC.md rules out the release.
- What it did: for all 21 minutes that this was tried, b was answered `standby`, with a measured shortfall of 330.00 and a planned one of 0.00. Pump a kept an `expected_flow` of 400.00, `can_lose_largest` was true, and c was `released` at once. Pump a also showed no hold and was answered `running` every time, though it made 11 starts against its limit of 4.

**2. A job is promised every night and never released, depending on which controller reports first.**
- Input: a rest of 3,600 seconds, and a schedule of 750 from 07:00 and 350 from 22:00. Pumps a and b run by day. On Monday at 12:00 c, which is stopped, is requested with `{"minutes": 480}`. In each minute b reports before a and c.
- Right answer: c is released at 22:00, as its `spare_at` says. It has nothing to hand over, a and b are both running when the first report comes, and the job has 54 minutes to spare. If a reports first, c is released at 22:00. Failing that, the maintainer shouldn't be given a time that never comes.
- What it did: at 21:59 on each of six nights `spare_at` was 22:00 that night. Each time the request stayed `waiting`, and `spare_at` moved to the next night, with `flow_lacking` null. With a rest of 600 seconds, a job of 525 minutes went the same way.
- The six nights were on the simulated clock. On the built program, one night with a rest of 600 seconds and 530 minutes showed `releasing` just after the step, and `waiting` for the next day once b had reported.

### For the owner to decide

README.md or NOTES.md allows each of these. Each was seen, and could hurt.

1. **Should a pump that won't start count as a reserve?** Pump b was told to run for a test, and never started. A request for c was given the end of b's 15 minutes aside as its `spare_at`, and was released then. That left a as the only pump that works, with `can_lose_largest` true.
2. **Should a test stop a pump that the next step needs?** With only a and b, a rest of 600 seconds, and a step from 350 to 750 at 07:00, a test of b was asked for at 06:51. Pump a was stopped at 06:54, just outside the lead. It was still resting at 07:00, so the bank was 350.00 short for over 5 minutes. Left running, the two would have met the step.
3. **Should putting a capacity back erase wear?** Pump b had shown 60, so c's request was waiting. Changing b's capacity to 40 and then back to 400 made it count for 400, and released c at once.
4. **Should a fault be heard when the flow meter is dead?** A report from a with `"flow": null` and a fault got 400. Pump a stayed on duty, and c was then released on its reserve. A fault sent as a number, or with an unknown field, is refused too.
5. **Should a released pump that's running raise a warning?** One that reported running was answered `resting`, but its request still said `released`, and nothing more. A pump that has never reported is also released at once, with nobody asked whether it's stopped.
6. **Should a later request take an older one's turn?** Pump c had a `spare_at` 10 minutes off, at the end of b's rest. A later request for b was released at once, and left c with no `spare_at`. The same happened to a job that was booked by `not_before`, even when the later job was due back 50 minutes before it.
7. **Should a running pump be stopped while its own test waits?** Tests of b and then a were asked for together. Pump b took over, and a was stopped, rested for 10 minutes and restarted for its test. The ticket says that a running pump is tested where it stands.

### Tried, with no bug found
- Strangers, maintainers and controllers on routes that aren't theirs, a replaced key, and reused idempotency keys.
- Odd names, readings, faults, patches and terms, `not_before` in the years 0 and 9999, and paging.
- 40 races of 16 service and test requests, and a restart after a kill.
- 1,000 random banks with steady demand, requests and tests, run for 10 hours each through the bank's own functions. No request that could be met was left waiting, and no unreleased pump's test was left undone.
- 996 banks of 16 pumps: a report from every pump took 10 seconds in all. The costliest page took 0.6 seconds.
