# Notes

## Open questions
The spec is a short brief, so these were decided without asking.
- **Does a zone limit where a rider may go?** Here it doesn't. It only says which calls a car is
  offered, since an up or down button can't tell a dispatcher where anyone is going.
- **Does time in a car count against a player?** Here it's reported, but only waits are scored. No
  rule can turn a car around while someone is in it.
- **When is night?** Midnight UTC, on every day of the week.
- **Who may join?** Anyone who can reach the service.

## What must always hold
1. No car carries more people than its capacity.
2. No car moves with its doors open.
3. My rules can use only what buttons and sensors reveal, and so can everyone else's.
4. Every passenger is counted once, as delivered, riding or waiting, so ignoring a floor never hides
   its delay.
5. A long wait costs me more than the same time spread over several people.
6. We all play the same workday, once, with the rules that we had submitted before it was drawn.
   A result never changes afterward.
7. Nobody else can read or change my rules or my reports.
