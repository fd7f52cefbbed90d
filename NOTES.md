# Notes

## Open questions
None.

## What must always hold
1. No car carries more people than its capacity.
2. No car moves with its doors open.
3. My rules can use only what buttons and sensors reveal, and so can everyone else's.
4. Every passenger is counted once, as delivered, riding or waiting, so ignoring a floor never hides
   its delay.
5. A long wait costs me more than the same time spread over several people.
6. We all play the same workday, once, with the rules that we had submitted before it was drawn.
   A result never changes afterward, though a rank can when someone leaves.
7. Nobody else can read or change my rules or my reports, or learn about them from a comparison.
8. With the same rules, leaving and joining again never gives me a better rank in the standings than
   staying would have.
9. While there is a join code, nobody becomes a member without it.
10. Replaying a night with the rules that played it for me gives exactly my published waits and rank.
    Only a `mean_ride` may differ, if it was saved when it counted those who were left waiting.
11. A comparison changes nobody's rules, results or standing, and tells me nothing about a night that
    isn't finished.
12. Every repair starts from 07:30 to 17:30, and lasts one to two hours. When it falls has no effect
    on who comes to the elevators, when they come or where they go.
13. From 01:00 UTC, if yesterday's night is missing or unfinished in a league that has had a night,
    `/healthz/nights` says so.
14. People who never got into a car have no effect on `mean_ride`.
15. Once I've changed my password, neither the old one nor any earlier token gets into my account.

## Other rules
These are the ones that neither SPEC.md nor README.md gives.

### Cars and passengers
- A zone says which calls a car is offered, and doesn't limit riders. A car that lets out its last
  rider, and has no other calls, takes whoever is calling from that floor, whatever its zone.
- Between two equally good cars, a rule sends the nearer, and then the first by letter.
- A car's stops are its lit buttons plus the calls that it's been given, even two at one floor.
- A car that's heading for the lobby or the top floor counts as approaching a call there.
- A car that's taken out for repairs delivers its riders, and then stands where it is.
- People take any car that opens going their way, one each second. Someone who's left behind presses
  the button again, which restarts `lit_for_at_least`, but not their wait.
- Nobody takes the stairs, and a delay doesn't move anyone's later trips. Nobody turns up after 19:00.
- Of two equally unlucky passengers, the story is of the one who came first. It starts when they
  arrive, and says so if their button already has a car. One of more than 21 lines keeps its first 14
  and its last 6.

### Nights
- A workday is drawn at the midnight that ends its date, from a seed that nobody is shown. Rules that
  are submitted during that date play it, unless it's already been drawn. They replace any that were
  sent for a later date while the clock was ahead.
- A night waits for every player's turn, however long that takes. Until then it has no results, and a
  report that isn't ready gets 409.
- After an outage, only the latest workday is played, and the others are skipped for everyone.

### Accounts
- Names are public. There is no organizer's account, and only a member can remove themselves.
- Leaving erases a player's data within seconds, though it can stay in the data's files for a day.
- In leaving, a `password` that isn't text counts as missing, and an empty one is wrong.
- A `new_password` may be the same as the old one, which just ends the older tokens. It's checked
  before `password` is. The new token counts as a login, with its own 30 days and ten minutes.
- A request that's under way when its token ends saves nothing, and gets 401 or 503. One that only
  reads may still be answered, if all of it arrived within about a second.
- The join code is checked before the name and the password. One that isn't text, or is in a body
  that can't be read, counts as missing, so a `JOIN_CODE` that isn't UTF-8 lets nobody in. The service
  doesn't look for the code in what a member chooses to write, such as their name.

### Requests
- Joining a full league gets 507.
- A rulebook may take 256 KiB, and its title 200 bytes. A comparison's body may take 513 KiB, so that
  two rulebooks fit.
- A 400 names only one mistake. A bad value or body is named before an unknown query parameter.
- An `idempotency-key` header is ignored, so a request that's repeated is carried out again.
- In a comparison, a `days`, `nights` or `against` that's null counts as left out.
- A comparison that an overloaded server can't finish in ten minutes fails, and has still used its
  practice days.
