# Notes

## Open questions
The spec is a short brief, so these were decided without asking.
- **Does a zone limit where a rider may go?** Here it doesn't. It only says which calls a car is
  offered, since an up or down button can't tell a dispatcher where anyone is going.
- **Does time in a car count against a player?** Here it's reported, but only waits are scored. No
  rule can turn a car around while someone is in it.
- **When is night?** Midnight UTC, on every day of the week.
- **Who may join?** Anyone who can reach the service. So one stranger can take all 1,000 places within
  an hour, and nobody can remove them. Thirty accounts that practice slow rules can make a night take
  minutes. The alternative is an invitation, and an organizer who can remove members.
- **May a player shed a bad night by leaving and joining again?** Here they may, even under the same
  name: leaving erases their results, and the house rules then stand in for them. So someone who
  ignored a floor can be first the next day. The alternatives are to keep a leaver's results and name
  for seven nights, or to rank only those who have played all of the nights that count.
- **How long are reports and old rules kept?** Until their player leaves, and in memory. A full league
  adds about 4 MB a night, and 45 MB more if everyone sends the largest rulebook every day. The
  alternatives are to drop old reports, or to keep them on disk.
- **What if the server's clock jumps far ahead?** A night is drawn for that date within seconds, and
  can't be undone. Once the clock is put right, no night is played until that date, unless a backup
  is restored. The alternative is to have an organizer confirm a draw that follows a long gap.
- **What if one player's turn can never be played?** Only a bug could cause that. It's retried for
  ever, and that night has no results for anyone meanwhile. The alternative is to let the house rules
  stand in after some hours.

## What must always hold
1. No car carries more people than its capacity.
2. No car moves with its doors open.
3. My rules can use only what buttons and sensors reveal, and so can everyone else's.
4. Every passenger is counted once, as delivered, riding or waiting, so ignoring a floor never hides
   its delay.
5. A long wait costs me more than the same time spread over several people.
6. We all play the same workday, once, with the rules that we had submitted before it was drawn.
   A result never changes afterward, though a rank can when someone leaves.
7. Nobody else can read or change my rules or my reports.

## Other rules
- A workday is drawn at the midnight that ends its date, from a seed that nobody is shown. Rules that
  are submitted during that date, by the server's clock, play it unless it's already been drawn.
  They replace any that were sent for a later date while the clock was ahead.
- After an outage, only the latest workday is played, and the others are skipped for everyone. If
  the clock is set back, no night is played until it passes the last one again.
- A night has no results, and isn't in the standings, until every player's turn has been played. A
  report that isn't ready gets 409.
- Equal penalties share a rank. Between two equally good cars, a rule sends the nearer, and then the
  first by letter. Of two equally unlucky passengers, the story is of the one who came first.
- A car's stops are its lit buttons plus the calls that it's been given, even two at one floor.
- A passenger waits from reaching the hall until stepping into a car. Someone who's left behind
  presses the button again, which restarts `lit_for_at_least`, but not their wait.
- People take any car that opens going their way, in the order they came, one each second. Nobody
  takes the stairs, and a delay doesn't move anyone's later trips. Nobody turns up after 19:00.
- A car that lets out its last rider, and has no other calls, takes whoever is calling from that
  floor, whatever its zone.
- A car that's heading for the lobby or the top floor counts as approaching a call there.
- A repair starts between 09:00 and 16:00, unannounced, and lasts one to two hours. The car delivers
  its riders, and then stands where it is.
- A story starts when its passenger arrives, and says so if their button already has a car. One of
  more than 21 lines keeps its first 14 and its last 6.
- Names and waiting times are public. Leaving erases a player's rules, reports and past results within
  seconds, though they can stay in the data's files for a day.
- An `idempotency-key` header is ignored, so a request that's repeated is carried out again.
- The league takes 1,000 members, and the next to join gets 507. Each may play 30 practice days a
  minute. A rulebook may take 256 KiB, and its title 200 bytes.
