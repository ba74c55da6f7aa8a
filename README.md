# Duty and Standby Pumps

An HTTP service that recommends which pumps of a water recycling plant should run. For each bank it picks a combination that meets the demand, exercises idle pumps, and steers wear so that overhauls fall in different weeks. It tells maintainers when a pump can be spared.

## Run it

    stet build
    export OPERATOR_TOKENS=olive:change-this-operator-token
    export MAINTAINER_TOKENS=ming:change-this-maintainer-token
    tmp/main

Each variable is a list of `name:token`, separated by commas. `HOST` and `PORT` default to 127.0.0.1:8080, `HOSTS` lists the names that it answers to, and it saves in `DATA`, which defaults to data/. In another shell:

    api() { curl -s -H "authorization: Bearer $1" -X "$2" "127.0.0.1:8080$3" --json "${4-}"; echo; }
    op=change-this-operator-token
    api $op PUT /banks/ro '{"demand": 450}'
    api $op POST /banks/ro/pumps/a '{"capacity": 400, "rest_seconds": 600, "max_starts_per_hour": 4, "overhaul_at_hours": 8000}'
    key=$(api $op POST /banks/ro/pumps/a/key | cut -d'"' -f4)
    api $key POST /banks/ro/pumps/a/reports '{"running": true, "hours": 5200.5, "starts": 910, "starts_last_hour": 1, "flow": 396.25}'
    api $op GET /banks/ro
    api change-this-maintainer-token PUT /banks/ro/pumps/a/service

The pump is told `running`. The bank is short by 50.00 as planned and 53.75 as measured, and the service request waits.

## The API

Flows are in m³/h. Flows and hours have at most two decimal places. Below, PUMP is `/banks/:bank/pumps/:pump`. An operator may also do all that a maintainer may.

| Route | Who | What it does |
|-|-|-|
| `PUT /banks/:bank` | operator | Sets `demand`, and creates the bank if it's new |
| `POST PUMP`, `PATCH PUMP` | operator | Adds a pump, or changes its settings: those above, and `exercise_after_hours` (168 by default) |
| `POST PUMP/key` | operator | Issues the controller's key, and revokes its last one |
| `DELETE PUMP`, `DELETE /banks/:bank` | operator | Removes a pump that's released or has never reported, or an empty bank |
| `POST PUMP/reports` | its controller | Takes a report, with `fault` as text while there is one, and answers with `role`, `hold` and `ready_at` |
| `GET /banks/:bank`, `GET /banks?from=NEXT` | maintainer | Shows roles, shortfalls, overhauls and service requests |
| `PUT`, `GET`, `DELETE PUMP/service` | maintainer | Makes, shows or cancels a service request |
| `POST PUMP/service/finish` | maintainer | Returns a released pump. Send `{}`, or `next_overhaul_at_hours` after an overhaul |

**Roles.** `running` means start or keep running, `standby` means stay stopped but expect to be called, and `resting` means stop or stay stopped. A controller collects its role only by reporting, so it should report at least once a minute. `hold` says why a pump may not run: `released`, `silent`, `faulted`, `stopping`, `rest_period`, `start_limit` or `failed_start`.

**Shortfall.** `planned` is the flow and shortfall if every pump follows its role. `measured` is what the controllers report.

**Service.** A request is `waiting`, `releasing` while the pump hands over, and then `released`. Only the last lets work begin, and it doesn't replace isolating the pump. `spare_at` is when the rest can do without it. If waiting isn't enough, `flow_lacking` says how far the demand would have to fall.

**Overhauls.** Each pump shows its `hours_left`, the Monday of the `earliest_week` in which it could fall due (Singapore time), and the pumps that it's `crowded_with`, whose hours left are within a week of its own.

## What's proved, and what's only tested

Proved:
- A stopped pump is never answered `running` or `standby` within its rest period, or when the starts on record for the last hour have reached its limit. A report that shows a stop begins the rest again, and the starts that it counts go on record. Keeping that record through later reports is only tested.
- A pump with a fault, or one that's released, is never answered `running` or `standby`.
- When the release logic releases a pump, those that may still run meet the demand with any one of them lost, counting each for no more than its capacity. The store also checks this on every write.
- A bank's shortfall is exactly its demand less its planned or measured flow, or zero if that's enough.
- A running pump with no hold gets another role only if the other pumps on duty report enough flow.

Only tested:
- That the best combination is chosen (against trying them all), and that no standby idles in a shortfall.
- That a pump which can be spared does get released, and at the forecast time.
- Exercise, and the spacing of overhauls, over 26 simulated weeks. Spacing isn't guaranteed: see NOTES.md.
- The rules as simulated motors experience them, with lost replies, faults and switching by hand.
- The routes, permissions, simultaneous callers, crashes and disk failures.
