# Reviews

Each review describes the program as it then was. Since then, all of the first one's bugs and the second's bugs 1 and 2 have been fixed, as have the first one's questions 1 and 2. README.md warns of the second's bugs 3 and 4. The owner has settled the other questions as the program stands.

## 2027-01-07, at 5391fa2

Two bugs were found. Unless a case says otherwise, pumps a, b and c have a capacity of 400 and 4 starts an hour, the demand is 380, and only a is running. They report each minute and obey.

### Bugs, worst first

**1. A pump that keeps restarting counts for its full rating, whatever it reports. The bank stays short while its standbys idle.**
- Input: after 3 minutes at 400, a keeps cutting out and restarting between reports. Each report has `running` true, `flow` 50 and no fault, and `starts` goes up by one every second report. (Every report does the same.) 17 minutes later, c is requested for service.
- Right answer: a standby is started within minutes, and c waits. By rule 6 in NOTES.md, a bank is never left short while a pump that could help stands idle. Without c and the largest of the rest, the bank has 50 for a demand of 380, so SPEC.md rules out the release.
- What it did: for all 21 minutes that this was tried, b was answered `standby`, with a measured shortfall of 330.00 and a planned one of 0.00. Pump a kept an `expected_flow` of 400.00, `can_lose_largest` was true, and c was `released` at once. Pump a also showed no hold and was answered `running` every time, though it made 11 starts against its limit of 4.

**2. A job is promised every night and never released, depending on which controller reports first.**
- Input: a rest of 3,600 seconds, and a schedule of 750 from 07:00 and 350 from 22:00. Pumps a and b run by day. On Monday at 12:00 c, which is stopped, is requested with `{"minutes": 480}`. In each minute b reports before a and c.
- Right answer: c is released at 22:00, as its `spare_at` says. It has nothing to hand over, a and b are both running when the first report comes, and the job has 54 minutes to spare. If a reports first, c is released at 22:00. Failing that, the maintainer shouldn't be given a time that never comes.
- What it did: at 21:59 on each of six nights `spare_at` was 22:00 that night. Each time the request stayed `waiting`, and `spare_at` moved to the next night, with `flow_lacking` null. With a rest of 600 seconds, a job of 525 minutes went the same way.
- The six nights were on the simulated clock. On the built program, one night with a rest of 600 seconds and 530 minutes showed `releasing` just after the step, and `waiting` for the next day once b had reported.

### For the owner to decide

README.md or NOTES.md allows each of these. Each was seen, and could hurt.

1. **Should a pump that won't start count as a reserve?** Pump b was told to run for a test, and never started. A request for c was given the end of b's 15 minutes aside as its `spare_at`, and was released then. That left a as the only pump that works, with `can_lose_largest` true.
2. **Should a test stop a pump that the next step needs?** With only a and b, a rest of 600 seconds, and a step from 350 to 750 at 07:00, a test of b was asked for at 06:51. Pump a was stopped at 06:54, just outside the lead. It was still resting at 07:00, so the bank was 350.00 short for over 5 minutes. Left running, the two would have met the step.
3. **Should putting a capacity back erase wear?** Pump b had shown 60, so c's request was waiting. Changing b's capacity to 40 and then back to 400 made it count for 400, and released c at once.
4. **Should a fault be heard when the flow meter is dead?** A report from a with `"flow": null` and a fault got 400. Pump a stayed on duty, and c was then released on its reserve. A fault sent as a number, or with an unknown field, is refused too.
5. **Should a released pump that's running raise a warning?** One that reported running was answered `resting`, but its request still said `released`, and nothing more. A pump that has never reported is also released at once, with nobody asked whether it's stopped.
6. **Should a later request take an older one's turn?** Pump c had a `spare_at` 10 minutes off, at the end of b's rest. A later request for b was released at once, and left c with no `spare_at`. The same happened to a job that was booked by `not_before`, even when the later job was due back 50 minutes before it.
7. **Should a running pump be stopped while its own test waits?** Tests of b and then a were asked for together. Pump b took over, and a was stopped, rested for 10 minutes and restarted for its test. The ticket says that a running pump is tested where it stands.

### Tried, with no bug found
- Strangers, maintainers and controllers on routes that aren't theirs, a replaced key, and reused idempotency keys.
- Odd names, readings, faults, patches and terms, `not_before` in the years 0 and 9999, and paging.
- 40 races of 16 service and test requests, and a restart after a kill.
- 1,000 random banks with steady demand, requests and tests, run for 10 hours each through the bank's own functions. No request that could be met was left waiting, and no unreleased pump's test was left undone.
- 996 banks of 16 pumps: a report from every pump took 10 seconds in all. The costliest page took 0.6 seconds.

## 2027-01-07, second review, at 632fb57

This looked where the review above didn't, and found four more bugs. The code hasn't changed, so that review's two are still open. Unless a case says otherwise, pumps have a capacity of 400, a rest of 600 seconds and 4 starts an hour, the demand is 380, and only a is running. They report each minute and obey.

### Bugs, worst first

**1. The only sound pump is stopped again and again for one that keeps tripping. The bank has no water for half of each day.**
- Input: a bank of a and b. Pump b gives 400, but trips 5 minutes into every run, and reports a fault for the next 3. Nobody does anything, and after a week b is due for exercise.
- Right answer: a keeps meeting the demand, as it did all that week. One failed exercise may cost some flow, but the service shouldn't go on causing the same outage. SPEC.md has it choose pumps that meet the demand, and no owner would give up half their water to exercise a standby.
- What it did: every 15 minutes b was started, a was told to stop, and b tripped during a's rest. In the first day nothing ran for 754 minutes, and a was started 94 times. It was the same a week later. There's no exercise to cancel (`DELETE` on b's test gets 404), and a service request for b only waits. With a second sound pump, the bank was still short for 141 minutes of the day.
- It also happens without exercise. If the pump that trips has a capacity of 400 and the sound one 600, the sound one is stopped every 72 minutes, and nothing runs for 140 minutes a day.
- The days were run through the bank's own functions, and four hours through the server on the simulated clock. On the built program, a test run of b did the same twice running, with a shortfall of 380.00 for 9 minutes of each 15.

**2. A pump is run into its overhaul in the same week as another's, while pumps with thousands of hours left stand idle.**
- Input: on a Monday at 00:00, pumps a, b, c and d have 10, 40, 70 and 5,000 hours left. Each is requested when it falls due, and returned 8 hours after its release with 8,000 hours left.
- Right answer: a or d carries the demand for the rest of that week, so that b falls due in a later one. SPEC.md asks for overhauls in different weeks. The exceptions in NOTES.md don't apply, since any one pump is enough.
- What it did: a fell due on Monday. Pump b took over, was kept on after a's return, and fell due on Wednesday, with a and d on standby. Three pumps with 50 hours left each went the same way: a fell due on Wednesday and b on Friday.
- The weeks were run through the bank's own functions. On the built program, with a nearly due, b took over and was kept on after a's return in the same way. Three pumps with 0.25 hours left each had two overhauls 16 minutes apart.

**3. Two equal pumps fall due in the same hour, despite weeks of notice and a standby.**
- Input: on a Monday at 00:00, four pumps have 500 hours left each, and the demand is 1,180, so any three will do. They're overhauled as in bug 2.
- Right answer: four different weeks, as SPEC.md asks. Sparing b for 30 hours, c for 180 and d for 350 would do it, with no needless pump running. None is always needed, or only useful with another.
- What it did: c and d took turns as the standby, and neither a nor b was ever spared. Both fell due at hour 500. With five pumps, 1,000 hours left and a demand of 1,580, two fell due at hour 1,000. This was run through the bank's own functions.

**4. After the clock is set back, a pump is released on the reserve of one whose controller is dead.**
- Input: a bank of a, b and c, with a rest of 120 seconds and 3 starts an hour. Pump b reports stopped, and never reports again. 11 minutes later c is requested, and waits with `flow_lacking` 380.00. 20 minutes after that, the server's clock is set back an hour.
- Right answer: c goes on waiting. By NOTES.md, a pump that hasn't reported for 5 minutes counts for no flow, and b hadn't for an hour. That leaves only a, so SPEC.md rules out the release.
- What it did: 24 minutes after the clock was changed, b's hold stopped being `silent`. 5 minutes later b had no hold and c was `released`. After 5 more b was `silent` again, and c stayed released. This was on the server with the simulated clock.

### For the owner to decide

README.md or NOTES.md allows each of these. Each was seen, and could hurt. The first was on the built program, and the rest through the bank's own functions.

1. **Should a confirmed stop run out?** Pump a fell silent while running, and its stop was confirmed 30 minutes before its `not_before`. It was released then, with no second look. No limit is set on that gap, and a pump with a dead controller can be started by hand unseen.
2. **Should a pump that won't start be exercised without end?** With pumps of 400, 400, 700 and 100 and a demand of 790, the 700 was seized, and reported no fault. Each try also started the 100 to go with it. That was 84 needless starts in a day, where there had been none.
3. **Should a pump that hasn't been tried go ahead of one that has failed to start?** Nine pumps of ten wouldn't start, and reported no fault. They were tried in turn for 6 hours, with no flow at all, and the tenth was never called. With eight, the sound one was reached.
4. **Do pumps give less when they run together?** NOTES.md takes flows to add up. With pumps that give 400 alone and 360 each together, the first exercise left all three counted for 360. Two then ran for all of the next 500 hours, where one had been enough.
5. **Should one low reading change the duty pump?** Three pumps read between 392 and 408 at random, for a demand of 395. They made 71 starts in a day, and more than one was running for 16 hours of it.

### Tried, with no bug found
- Data saved by the builds at 04b9a22, 2611122 and 6f1729a, and opened by this one. Keys, holds, requests, releases and a schedule came through.
- A second server on the same data, directly and through a link. Each refused to start.
- The data's files cut short, emptied, altered and removed. The server lost nothing, refused to start, or logged that it had set aside a torn end.
- A limit on file size, and the data's folder replaced while in use. Writes got 507 and 503, and the last one that was accepted was there after a restart.
- Faults with a NUL or a long Chinese text were heard. One in Latin-1, or sent as `false`, gets 400, as in question 4 of the review above.
- Two years of 12 banks of equal pumps with 4,000 hours left had no two overhauls in a week.

Of 120 random banks of unequal pumps with 3,000 hours left, 10 had two overhauls in a week. In the two that I followed, an overdue pump could never be spared, so they aren't counted as bugs. I didn't follow the other eight.
