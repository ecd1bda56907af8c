# Reviews

## 6 January 2027, at 18c6e7c

I found three bugs. None loses data, or breaks the rules on a loop's length, its files or rivals.

### What I tried

- On the built server: five kinds of caller on 21 requests; odd dates, zones, shares and text; paging;
  repeated writes; 16 copies of a report at once; moves that race a stop; and a kill and restart.
  Nothing went wrong.
- The limits: a poll of 1,000 campaigns took 1.2 s at worst, and the slowest of 32 at once took 12 s.
  A new campaign's report over 9,000 screens took 0.08 s.
- About 12,000 drawn screens through the planner, for six or eight hours each, with rivals, gaps,
  hours, notices, late files and overbooking.
- A last day moved in four zones, from UTC-12 to UTC+14, with a restart and a clock change. The
  promises matched a separate calculation. Havana's was an hour off, because the two copies of the
  time zone database disagree there.

### Bugs

Each was seen through the server's routes, on the tests' simulated clock. It starts at 09:00 on
1 March 2027, with one store in UTC that has no opening hours, and one screen with a loop of 60
seconds. Campaigns run all day. In 1 and 2, the screen reports and polls with `after` on every pass.

**1. A long notice takes most of a campaign's airtime, on a screen that's 65% booked.**

- Input: A is 30 seconds at 40%. Its rival B is 30 seconds at 25%, with `min_gap_seconds` 30. Both
  files are confirmed. The store has one notice of 30 seconds.
- Right: B is never more than 60 seconds short. By rule 8, a long notice never puts a campaign more
  than a little behind, and by rule 6, shortfalls come before waiting notices. The shares do fit:
  without the notice, A is 0 short at 17:00, and B is 30.
- Seen: at 17:00, B has 3,030 of its 7,200 seconds, so it's **4,170 short**, with no `obstacle`. The
  notice played in 476 of the 480 loops, even once B was an hour short. README.md lets a campaign
  pass the limit "while it waits to catch up", but B goes on losing 540 seconds an hour.

**2. After a late download, a campaign's shortfall keeps growing.**

- Input: three rivals, with no gaps or notices. A is 20 seconds at 20%, B is 15 at 25%, and C is 30 at
  40%. The screen confirms B's and C's files at 09:00, and A's at 10:00, when A is 720 short.
- Right: SPEC.md says that later loops make up shortfalls, so at the least this one shouldn't grow.
  The shares do fit: with all three files from 09:00, A is 20 short at 17:00. README.md says that an
  outage may never be made up, but not that it costs a campaign its share from then on.
- Seen: at 17:00, A is **2,140 short**, with no `obstacle`. It got 3,620 of the 5,040 seconds that it
  was promised after its file came.

**3. The report of a campaign that has just ended blames a missing download (minor).**

- Input: A is 15 seconds at 25%, for 1 March alone, and its file is confirmed. At 00:05 on 2 March,
  `GET /screen/files` calls the file `unneeded`, so the screen confirms its list without it. A's
  report is read at 09:00.
- Right: no `obstacle`. The campaign is over, and the screen had the file for all of it.
- Seen: `"obstacle": "not_downloaded"` beside its shortfall, which has gone again on 3 March. The same
  happens when a last day is cut back to yesterday.

### For the owner to decide

These follow from README.md or NOTES.md, but could hurt a user. I tried each.

- **A booking can be accepted and never met.** A clip of 10 seconds at 25% with a gap of 30, alone on
  a loop of 60, gets 600 of its 900 seconds an hour. The report names no `obstacle`.
- **One small campaign can bear a whole loss.** On a loop of 90, with clips of 30 at 40%, 30% and 5%,
  and one of 20 at 20%, the one at 5% got 150 of 2,160 seconds. The others got over 99%.
- **Some outages are never made up.** In README.md's example, an hour's outage still left 1,420 of its
  1,440 seconds missing seven hours later, though 15% of that time was filler.
- **A manager's notice can take a quarter of paid time.** On a loop of 60 that's booked to 100%, a
  notice of 15 seconds plays in every loop. One of 16 seconds never plays.
- **Real plays can go uncounted.** One that arrives after a later play gets `already_reported`, though
  it was never counted. One from a clock that's over a minute ahead gets `in_future`. A play of 0 or
  14.5 seconds, as from a clip that was cut off, gets its whole report refused with 400.
- **A campaign that's extended after it ended isn't promised the time in between.** This is the open
  question in NOTES.md. Ended stores miss that time, while stores further west that hadn't ended don't.

## 7 January 2027, at 515f2d7

I found four more bugs, all in how airtime is shared. None loses data, or breaks the rules on a
loop's length, its files or rivals. I didn't repeat the review above, and the code hasn't changed.

### What I tried

- Drawn screens through the planner, most for eight hours. Many were run twice, with and without one
  thing: a notice, an outage, `after`, a slow poll, or a screen's clock that's ahead. Others had
  loops of up to an hour that start off the hour, or four days of opening hours.
- On the built server: data from the release before opening hours, a journal that's cut short, a
  second server on the same data, a repeated request for a key, a screen's key after the admin's
  password changes, a person's name used again, and times in the years 0 and 9999. Nothing went wrong.
- A chain that's a year old, with 9,000 screens and opening hours: a report took 0.4 s, and with 30
  at once no poll took over 0.05 s. With 1,000 campaigns that each name 1,800 stores, a poll took 0.07 s.

### Bugs

Each was seen through the server's routes, on the tests' simulated clock. Unless it says otherwise,
it starts at 09:00 on 1 March 2027, with one store in UTC that has no opening hours, and one screen
with a loop of 60 seconds. Campaigns run all day, and every file is confirmed from the start. The
screen reports and polls with `after` on every pass.

**1. A campaign stops playing for good, on a screen that's 90% booked and has had no outage.**

- Input: no rivals, gaps or notices. A is 15 seconds at 30%, B is 15 at 15%, C is 20 at 40%, and D is
  20 at 5%.
- Right: D gets about its share, since SPEC.md says that shares are honored. NOTES.md lets one
  campaign bear the loss only where the shares can't fit, and these do. Of every 20 loops, 9 can have
  four clips of 15 and 9 can have three of 20, with nobody over twice their usual plays.
- Seen: D plays six times, the last at 09:46. Two days later it has **120 of its 8,640 seconds**, with
  no `obstacle`, and 15% of the time was filler. The others are at most 40 short. README.md's limit
  on loans may leave a shortfall unmade, but doesn't say that a campaign can go off the air.
- Overbooking the screen helps it. With a fifth clip of 15 at 20%, D has 1,140 seconds at 17:00.
- Two campaigns are enough for a growing loss. Beside a clip of 15 at 50%, one of 20 at 40% is 920
  short at 13:00 and 1,880 at 17:00, though they could take a loop each in turn.

**2. A short notice takes a quarter of one rival's airtime, on a screen that's 70% booked.**

- Input: A and B are rivals, each 30 seconds at 35%. The store has one notice of 10 seconds.
- Right: both get about their shares. NOTES.md says that at 75% or less, notices give way in three
  loops of four to any campaign that would be left short by the longest clip. The shares fit beside
  it: A twice, the notice and B, B twice, and then the notice and A gives each 37.5%. Without the
  notice, or without the rivalry, neither is over 30 short at 17:00.
- Seen: B is 1,140 short at 13:00 and **2,550 of 10,080 short** at 17:00, with no `obstacle`. A is 30
  short. The notice played in 374 of the 480 loops, and 26% of the time was filler. Unlike bug 1 of
  6 January, this has no long notice and no gap.

**3. Equal rivals get unequal parts of an overbooked screen, if its long loop starts off the hour.**

- Input: the loop is 1,800 seconds, and it all starts at 09:10. A and B are rivals, each 30 seconds
  at 60%.
- Right: "each campaign then gets about the same part of its promise", as NOTES.md says. Starting at
  09:00, each gets 14,160 of 17,280 seconds in eight hours.
- Seen: in eight hours, **A gets 94% and B 70%** (16,260 and 12,060). It doesn't even out: after three
  days they have 96% and 68%. On a loop of 3,600 from 09:30, A gets 68% and B 98% in eight hours.

**4. A screen's clock that's one second ahead costs a campaign nearly a quarter of its airtime.**

- Input: the loop is 90 seconds. A is 15 seconds at 45% with `min_gap_seconds` 15, and B is 30 at 20%.
  They aren't rivals. Each `started_at` is one second later than the true time, and every play counts.
- Right: both get about their shares. NOTES.md allows a clock to be 60 seconds ahead, and the screen
  is 65% booked. With an exact clock, A is 30 short at 17:00, and B is 0.
- Seen: B is 630 short at 13:00 and **1,350 of 5,760 short** at 17:00, with no `obstacle`, and 40% of
  the time was filler. It's rare: of 4,300 other drawn screens with that clock, none did this.

### For the owner to decide

I tried each. The third and fourth were run through the planner alone.

- **An admin can't be removed.** After a restart with a new `ADMIN_NAME`, the old admin still signs in
  and changes things. `GET /people` doesn't list them, and `DELETE /people/:id` gets 404. A restart
  with only a new `ADMIN_PASSWORD` leaves the old password in force.
- **A notice can put a rival's clip next to a campaign.** A manager posted one whose file was a
  rival's clip, and the loop opened with it straight after the campaign named in `after`.
- **Many small shares can take nearly all of a large one.** With clips of 30 seconds, 200 campaigns at
  0.5% were each about met. One at 50% beside them got 300 of its 14,400 seconds.
- **A notice of 5 seconds can cost 14 paid seconds a loop.** A clip of 20 at 90% got 74% of its promise
  beside one, while a quarter of the time was filler.
- **A campaign that starts in over a week is reported as `not_downloaded`,** though no screen has been
  told to fetch its file yet.
