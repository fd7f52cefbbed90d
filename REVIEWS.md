# Reviews

## 2027-01-09, of db7c162

**No bug was found.**

### What was tried
All of it went over HTTP to the built server. Earlier nights, and a clock that's ahead, came from a
scratch copy with a shifted clock, whose data the committed program then opened.
- **Input.** The edges of day numbers, dates, times, titles and pages. Unknown, null and repeated
  fields, odd names, and join codes that are nearly right.
- **Workdays.** 840 random rulebooks on random days. Hours and floors added up, stories were in
  order, practice agreed with a comparison, and rules that end in a catch-all delivered everyone.
  README.md's comparison wins and loses on the days that it says.
- **The league.** Ten nights, with players joining and changing their rules. Every replay gave the
  published waits, rank and story, and the standings matched a separate count. So did the waits of
  nights drawn by the release before the repair's hours were widened. Someone who left and took the
  same name again got nothing of the old account's.
- **Load.** A night of 1,000 players, 100 of them with the slowest rules, through four kills, three
  players leaving and 30 of the slowest comparisons at once. It finished within a minute of the last
  start, equal rules tied, and others' replies took 0.3 s at most. Of 60 practice days asked for at
  once, exactly 30 were played.
- **Data.** A second server on the same folder, and a file cut in half, are refused. A file that
  has lost only its end is opened without it, with a line in the log. A leaver's rules were still in
  the files after seconds, and gone two days later.

### For the owner to decide
1. **Should `mean_ride` count people who never got into a car?** They count as rides of 0 s, so
   stranding people makes rides look shorter. On day 1, the one rule
   `{"calls":{"during_repair":true},"pick":"nearest"}` leaves 662 of 2,924 waiting and reports 43.5,
   though those who rode took about 56 s. A test asks for this, but no page says so. No score uses it.
2. **One wrong clock can stop the league.** A start of four seconds with the clock 20 days ahead drew
   a night there. With the clock put right, new rules were told that they play from 20 days on.
   README.md warns of this, and the only cure is a backup.
3. **Nobody can remove an account but its player.** One holder of the join code made 50 accounts in a
   row, and could take every place. `аnn`, with a Cyrillic а, can join beside `ann`. There's also no
   way to change or reset a password, so a player who forgets theirs loses the account, whose name
   and rules stay in the league.
4. **Wrong join codes aren't slowed down,** as NOTES.md says. One caller tried 5,000 in 0.6 s, so a
   well-known phrase of 16 bytes wouldn't last.

## 2027-01-09, a second review, of 1263750

**No bug was found.** The four questions above are still open.

### What was tried
This looked where the first review didn't. All of it went over HTTP to the committed program, whose
clock was shifted from outside.
- **Midnight.** Being down over the very first one, starting eight seconds before one, the clock
  going back across one, a first start in 1970 or a year ahead, and a submission whose body ended
  after the draw. Each night was drawn once, with the rules that were in time.
- **A long league.** 234 nights, over a new year and a leap day, came out whole in pages of 1, 7 and
  200. With 1,000 players, a night added about 4 MB, as README.md says, and the standings over seven
  nights took under 10 ms.
- **An upgrade.** The first release (88f5759) was killed during a night, and this one opened its data
  a day later. Both unfinished nights finished, through a SIGTERM. Earlier results and reports were
  unchanged, and replays gave the published waits and ranks.
- **Accounts.** Names and passwords that differ by case, accents or their last byte, 20 joins for one
  name at once, and a submission held open across logging out or leaving, which got 401. A guesser at
  another address didn't lock the owner out. A leaver's rules and name left the files in eight hours.
- **Rules.** 300 random rulebooks, some with periods a second apart, gave the same figures with a
  rule that never fits, a rule after the catch-all, defaults spelled out or a period from 20:00. The
  worst stories made sense. Odd titles came back as they were sent.
- **Data.** With writes failing over midnight, a submission got 507, and the night was played once
  they worked. A copy taken during a night, and opened through a link, gave the same standings. With
  the folder replaced or removed while in use, submissions got 503.
- **Load.** Of 300 of the slowest practice days at once, most got 503, and another player's practice
  took under a second. 10,000 submissions of 24 full periods kept the data to about 5 MB.

### For the owner to decide
5. **Full memory stops the nights too.** README.md says only that joining and submitting get 507.
   With `STET_MEMORY=128M` and 1,000 players, the 22nd night stuck unfinished. A restart finished it,
   but no more were drawn. The log said why, while `/healthz` still said `ok`. With more memory the
   league went on, and two dates were skipped for good. At the same rate, 1 GB lasts about six months.
6. **Should a mistaken query be refused?** `POST /practice?days=7`, spelled as in a comparison, plays
   day 1, and a report doesn't say which day it's of. So a player could try "ten days" and get the
   same one each time. `GET /nights?from=2028-02-29`, or a `next` that's cut short, gives the newest
   page. Both get 200.
7. **Leaving and joining again gives a new allowance of practice days.** One person played 300 in
   seven seconds that way, under one name. Each time costs them their results, but a spare account
   has none.
8. **Two rules about accounts are on no page.** A token ends 30 days after its login. And from ten
   minutes after the login, `DELETE /me` needs `{"password": …}`. Without it, a player who follows
   README.md gets 403 "the password is wrong", though they sent none.
