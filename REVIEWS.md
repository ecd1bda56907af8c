# Reviews

## 6 January 2027, at 18c6e7c

I found three bugs. None loses data, or breaks the rules on a loop's length, its files or rivals.

### What I tried

- On the built server: five kinds of caller on 21 requests; odd dates, zones, shares and text; paging;
  repeated writes; 16 copies of a report at once; moves that race a stop; and a kill and restart.
  Nothing went wrong.
- The limits: a poll of 1,000 campaigns took 1.2 s at worst, and the slowest of 32 at once took 12 s.
  A new campaign's report over 9,000 screens took 0.08 s.
- About 12,000 drawn screens through the planner, for six or eight hours each, with rivals, gaps,
  hours, notices, late files and overbooking.
- A last day moved in four zones, from UTC-12 to UTC+14, with a restart and a clock change. The
  promises matched a separate calculation. Havana's was an hour off, because the two copies of the
  time zone database disagree there.

### Bugs

Each was seen through the server's routes, on the tests' simulated clock. It starts at 09:00 on
1 March 2027, with one store in UTC that has no opening hours, and one screen with a loop of 60
seconds. Campaigns run all day. In 1 and 2, the screen reports and polls with `after` on every pass.

**1. A long notice takes most of a campaign's airtime, on a screen that's 65% booked.**

- Input: A is 30 seconds at 40%. Its rival B is 30 seconds at 25%, with `min_gap_seconds` 30. Both
  files are confirmed. The store has one notice of 30 seconds.
- Right: B is never more than 60 seconds short. By rule 8, a long notice never puts a campaign more
  than a little behind, and by rule 6, shortfalls come before waiting notices. The shares do fit:
  without the notice, A is 0 short at 17:00, and B is 30.
- Seen: at 17:00, B has 3,030 of its 7,200 seconds, so it's **4,170 short**, with no `obstacle`. The
  notice played in 476 of the 480 loops, even once B was an hour short. README.md lets a campaign
  pass the limit "while it waits to catch up", but B goes on losing 540 seconds an hour.

**2. After a late download, a campaign's shortfall keeps growing.**

- Input: three rivals, with no gaps or notices. A is 20 seconds at 20%, B is 15 at 25%, and C is 30 at
  40%. The screen confirms B's and C's files at 09:00, and A's at 10:00, when A is 720 short.
- Right: SPEC.md says that later loops make up shortfalls, so at the least this one shouldn't grow.
  The shares do fit: with all three files from 09:00, A is 20 short at 17:00. README.md says that an
  outage may never be made up, but not that it costs a campaign its share from then on.
- Seen: at 17:00, A is **2,140 short**, with no `obstacle`. It got 3,620 of the 5,040 seconds that it
  was promised after its file came.

**3. The report of a campaign that has just ended blames a missing download (minor).**

- Input: A is 15 seconds at 25%, for 1 March alone, and its file is confirmed. At 00:05 on 2 March,
  `GET /screen/files` calls the file `unneeded`, so the screen confirms its list without it. A's
  report is read at 09:00.
- Right: no `obstacle`. The campaign is over, and the screen had the file for all of it.
- Seen: `"obstacle": "not_downloaded"` beside its shortfall, which has gone again on 3 March. The same
  happens when a last day is cut back to yesterday.

### For the owner to decide

These follow from README.md or NOTES.md, but could hurt a user. I tried each.

- **A booking can be accepted and never met.** A clip of 10 seconds at 25% with a gap of 30, alone on
  a loop of 60, gets 600 of its 900 seconds an hour. The report names no `obstacle`.
- **One small campaign can bear a whole loss.** On a loop of 90, with clips of 30 at 40%, 30% and 5%,
  and one of 20 at 20%, the one at 5% got 150 of 2,160 seconds. The others got over 99%.
- **Some outages are never made up.** In README.md's example, an hour's outage still left 1,420 of its
  1,440 seconds missing seven hours later, though 15% of that time was filler.
- **A manager's notice can take a quarter of paid time.** On a loop of 60 that's booked to 100%, a
  notice of 15 seconds plays in every loop. One of 16 seconds never plays.
- **Real plays can go uncounted.** One that arrives after a later play gets `already_reported`, though
  it was never counted. One from a clock that's over a minute ahead gets `in_future`. A play of 0 or
  14.5 seconds, as from a clip that was cut off, gets its whole report refused with 400.
- **A campaign that's extended after it ended isn't promised the time in between.** This is the open
  question in NOTES.md. Ended stores miss that time, while stores further west that hadn't ended don't.
