# Notes

## Open questions
- **Should overhauls be spaced across the whole plant?** They're spaced within each bank, since only pumps of one bank can take over each other's work. Two banks may have an overhaul in the same week.
- **May a broken pump be released when its bank has no reserve?** The spec says "only if", so it waits like any other, though it adds no flow. An operator has to lower the demand or add a pump first.
- **Does a resting pump count among "the rest" for a release?** No. Only pumps that are running or could start at once count.

## What must always hold
1. No pump is told to restart before its rest period ends.
2. No pump is told to start beyond its hourly start limit.
3. A pump is released for service only if the rest can meet demand with their largest one lost.
4. A pump that's released for service, or has a fault, is never told to run.
5. Any flow shortfall is stated exactly.
6. A bank is never left short while a pump that could help stands idle.
7. A working pump isn't told to stop until the others have taken over the demand.
