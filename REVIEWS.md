# Reviews

## 2027-01-09, of db7c162

**No bug was found.**

### What was tried
All of it went over HTTP to the built server. Earlier nights, and a clock that's ahead, came from a
scratch copy with a shifted clock, whose data the committed program then opened.
- **Input.** The edges of day numbers, dates, times, titles and pages. Unknown, null and repeated
  fields, odd names, and join codes that are nearly right.
- **Workdays.** 840 random rulebooks on random days. Hours and floors added up, stories were in
  order, practice agreed with a comparison, and rules that end in a catch-all delivered everyone.
  README.md's comparison wins and loses on the days that it says.
- **The league.** Ten nights, with players joining and changing their rules. Every replay gave the
  published waits, rank and story, and the standings matched a separate count. So did the waits of
  nights drawn by the release before the repair's hours were widened. Someone who left and took the
  same name again got nothing of the old account's.
- **Load.** A night of 1,000 players, 100 of them with the slowest rules, through four kills, three
  players leaving and 30 of the slowest comparisons at once. It finished within a minute of the last
  start, equal rules tied, and others' replies took 0.3 s at most. Of 60 practice days asked for at
  once, exactly 30 were played.
- **Data.** A second server on the same folder, and a file cut in half, are refused. A file that
  has lost only its end is opened without it, with a line in the log. A leaver's rules were still in
  the files after seconds, and gone two days later.

### For the owner to decide
1. **Should `mean_ride` count people who never got into a car?** They count as rides of 0 s, so
   stranding people makes rides look shorter. On day 1, the one rule
   `{"calls":{"during_repair":true},"pick":"nearest"}` leaves 662 of 2,924 waiting and reports 43.5,
   though those who rode took about 56 s. A test asks for this, but no page says so. No score uses it.
2. **One wrong clock can stop the league.** A start of four seconds with the clock 20 days ahead drew
   a night there. With the clock put right, new rules were told that they play from 20 days on.
   README.md warns of this, and the only cure is a backup.
3. **Nobody can remove an account but its player.** One holder of the join code made 50 accounts in a
   row, and could take every place. `аnn`, with a Cyrillic а, can join beside `ann`. There's also no
   way to change or reset a password, so a player who forgets theirs loses the account, whose name
   and rules stay in the league.
4. **Wrong join codes aren't slowed down,** as NOTES.md says. One caller tried 5,000 in 0.6 s, so a
   well-known phrase of 16 bytes wouldn't last.
