# Notes

## Open questions
None.

## What must always hold
1. No car carries more people than its capacity.
2. No car moves with its doors open.
3. My rules can use only what buttons and sensors reveal, and so can everyone else's.
4. Every passenger is counted once, as delivered, riding or waiting, so ignoring a floor never hides
   its delay.
5. A long wait costs me more than the same time spread over several people.
6. We all play the same workday, once, with the rules that we had submitted before it was drawn.
   A result never changes afterward, though a rank can when someone leaves.
7. Nobody else can read or change my rules or my reports.
8. With the same rules, leaving and joining again never gives me a better rank in the standings than
   staying would have.
9. While there is a join code, nobody becomes a member without it.
10. Replaying a night with the rules that played it for me gives exactly my published waits and rank.
    Only a `mean_ride` may differ, if it was saved when it counted those who were left waiting.
11. A comparison changes nobody's rules, results or standing. It tells me nothing about anyone else's
    rules or reports, or about a night that isn't finished.
12. Every repair starts from 07:30 to 17:30, and lasts one to two hours.
13. When the repair falls has no effect on who comes to the elevators, when they come or where they
    go.
14. From 01:00 UTC, if yesterday's night is missing or unfinished in a league that has had a night,
    `/healthz/nights` says so.
15. People who never got into a car have no effect on `mean_ride`.
16. Once I've changed my password, neither the old one nor any earlier token gets into my account.

## Other rules
- A zone says which calls a car is offered, and doesn't limit riders.
- Only waits are scored. Time in a car is reported, but costs nothing.
- Night is midnight UTC, on every day.
- There is no organizer's account, and only a member can remove themselves.
- Reports and old rules are kept until their player leaves.
- A clock that jumps far ahead draws a night there, and none is played again until that date.
- A night waits for every player's turn, however long that takes. Until then it has no results, and
  isn't in the standings. A report that isn't ready gets 409.
- A workday is drawn at the midnight that ends its date, from a seed that nobody is shown. Rules that
  are submitted during that date, by the server's clock, play it unless it's already been drawn.
  They replace any that were sent for a later date while the clock was ahead.
- After an outage, only the latest workday is played, and the others are skipped for everyone. If
  the clock is set back, no night is played until it passes the last one again.
- Between two equally good cars, a rule sends the nearer, and then the first by letter. Of two
  equally unlucky passengers, the story is of the one who came first.
- A car's stops are its lit buttons plus the calls that it's been given, even two at one floor.
- A passenger waits from reaching the hall until stepping into a car. Someone who's left behind
  presses the button again, which restarts `lit_for_at_least`, but not their wait.
- People take any car that opens going their way, in the order they came, one each second. Nobody
  takes the stairs, and a delay doesn't move anyone's later trips. Nobody turns up after 19:00.
- A car that lets out its last rider, and has no other calls, takes whoever is calling from that
  floor, whatever its zone.
- A car that's heading for the lobby or the top floor counts as approaching a call there.
- A repair starts unannounced, on a five-minute mark, and each mark is equally likely. The car
  delivers its riders, and then stands where it is.
- A night keeps the repair that it was drawn with, for its turns and its replays. So one that was
  drawn when repairs started from 09:00 to 16:00 doesn't move, though a practice day's start may have.
- A story starts when its passenger arrives, and says so if their button already has a car. One of
  more than 21 lines keeps its first 14 and its last 6.
- Names and waiting times are public. Leaving erases a player's rules, reports and past results within
  seconds, though they can stay in the data's files for a day.
- In leaving, a `password` that isn't text counts as missing, and an empty one is wrong.
- A `new_password` may be the same as the old one, which just ends the older tokens. It's checked
  before `password` is. The new token counts as a login, with its own 30 days and ten minutes.
- A request that's under way when its token ends saves nothing, and gets 401 or 503. One that only
  reads may still be answered, if all of it arrived within about a second.
- An `idempotency-key` header is ignored, so a request that's repeated is carried out again.
- While there is a join code, it's checked before the name and the password. One that isn't text, or
  is in a body that can't be read, counts as missing, so a `JOIN_CODE` that isn't UTF-8 lets nobody
  in.
- The service puts the join code in no reply, log line or stored data. It doesn't look for it in what
  a member chooses to write, such as their name.
- The league takes 1,000 members, and the next to join gets 507. Each may play 30 practice days a
  minute, and each workday of a comparison is one of those. A rulebook may take 256 KiB, and its
  title 200 bytes. A comparison's body may take 513 KiB, so that two rulebooks fit.
- A 400 names only one mistake. A bad value or body is named before an unknown query parameter.
- In a comparison, a `days`, `nights` or `against` that's null counts as left out.
- A comparison that an overloaded server can't finish in ten minutes fails, and has still used its
  practice days.
