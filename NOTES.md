# Notes

## Open questions
None.

## Rules that must always hold
1. Clips and filler add up to exactly the loop's length.
2. A screen is never told to play a file that it hasn't confirmed downloading.
3. Rival advertisers never play back to back: not inside a loop, not where it wraps around, and not
   where one loop gives way to the next.
4. A clip plays only in its stores, on its dates and in its local hours, and no closer to its last
   play than its spacing allows. No new loop has a campaign playing past its current last day. A
   campaign is never promised, or sent to play in, a second when its store is closed, except on a
   screen that's always on.
5. No second of a screen's time is counted as delivered twice, and what was promised or delivered
   is never rewritten, even when a store's hours change.
6. Spare time goes to shortfalls, and then to notices that are waiting, before it goes to filler.
7. Only marketers change campaigns, and of a campaign's terms only its last day changes. Only a
   store's own managers change its notices and its hours, and a screen speaks only for itself. An
   admin may do what any person may.
8. One campaign's make-up, or a long notice, never puts a campaign that was up to date more than a
   little behind: short by more than twice the longest clip or notice that the screen plays. This
   holds however large the late campaign's share or shortfall is, and to the end of its make-up.
   Where both can't be had, the make-up waits, and has the spare time.
9. Where the shares fit, no campaign's shortfall grows hour after hour. That comes before make-up and
   long notices.
10. A removed admin can do nothing, and nobody but a later admin removes one.

Rules 6, 8 and 9 hold within the limits under "Who goes without".

## Other rules

### Who goes without
A campaign is up to date if it's short by less than its clip. A notice is short if it fits in a
quarter of the loop, and long if it doesn't. The shares fit if some mix of loops would meet them all,
with no campaign over twice its usual plays, and with some time to spare if there are rivals. Short
notices are in one loop in four of that mix, or in all of them if over 75% is booked.

Campaigns
- A loop usually goes to notices up to a quarter of it, then to campaigns' shares, make-up plays, the
  remaining notices, and filler.
- When not everything fits, the campaign that has had least of this hour's promise goes first. But if
  the shares add up to 100% or less, those that are at most a little behind first get the whole plays
  that they're owed, starting with the one that's short by most.
- Where the shares fit, campaigns catch up in place of taking those turns, once one is half the
  longest clip behind and a loop would leave something out without being full of campaigns. After
  the short notices come the plays that keep a campaign at most a little behind, and then the fullest
  choice of owed plays, favoring those that are furthest behind. An outage counts for no more than a
  clip each hour. Other notices get what's left, unless that would cost the next loop a rival's break.
- Otherwise make-up, and then a long notice, may borrow time from campaigns, which get it back in
  later loops. A loan leaves one short by no more than the longest clip, or the notice if that's longer.
- A campaign that's short by part of a clip may have that play early: in place of filler if make-up
  can't borrow enough, or while campaigns are catching up or make-up is waiting.
- If a loop would leave a campaign over half of "a little" behind, make-up waits when that's better
  for the others over the next 20 loops. Where it would do no harm, it waits only for a loop that's
  full of campaigns and brings them back to half sooner.
- Shares may add up to more than 100%. Each campaign then gets about the same part of its promise,
  and the report shows the rest as a shortfall. But a share of only a play or so an hour can be met
  in full, at the others' cost.
- Where shares of 100% or less can't fit, because of rivals or clips' lengths, one campaign may bear
  the whole loss. Two rivals with clips of 30 seconds at 50% on a loop of 60 get 100% and 50% of their
  promises, and not 75% each.

Notices
- A notice plays once in a loop, and they take turns at random when they don't all fit.
- In one loop of every four, chosen at random, short notices have their quarter whatever it costs. In
  the other three they give way to the campaign that goes first, if its clip is too long to fit beside
  them. If the shares add up to 75% or less, they also give way there to any campaign that would be
  left short by the longest clip or more, and while campaigns catch up or make-up waits.
- A long notice borrows only from campaigns that are up to date, and takes turns with shorter notices,
  even above 75%. On a fully booked screen it only gets time that would be filler.

Limits on sharing
- The screen has to poll and report every pass. One that repeats a loop repeats its loan too.
- Nothing is lent on a screen that's booked over 100%. Above 75%, the short notices' quarter may use
  up the spare time, and then everyone falls behind.
- Spare time stays filler if using it would take a larger loan, more than twice a campaign's usual
  plays, or an order that the search misses. So on a loop of 60 seconds, a clip of 20 at 40% makes up
  only about 20 seconds an hour beside one of 15 at 45%. Only one long notice tries for a loan in
  each loop.
- The search for an order can miss a play that another order would fit: in a nearly full loop with
  rivals or gaps, or where gaps meet hours that begin or end during the loop. It prefers the order of
  filling above to having less filler.
- Where clips only just fit, because of rivals, gaps, notices or their lengths, a campaign can pass
  "a little behind" while it waits to catch up. It then counts as one that has had an outage. Nearly
  every screen that does so after another's late file also does with no late file. Of 10,000 drawn
  screens with a loop of 60 seconds and a late file, booked 50 to 85%, none did without rivals, and 19
  with them. Of 5,000 at 96 to 99%, those were 79 and 982.
- Where there's little to spare, make-up can stop early, with up to about twice "a little" still
  missing.
- Make-up doesn't wait where the shares can't fit, or take more than 48 plays in a loop, as below.
- Campaigns only take turns, so a shortfall can grow although the shares fit, if the shares and the
  short notices take more than 48 plays in a loop, rounded up for each campaign, or a clip is too long
  to play beside those notices above 75%. The same goes on a screen that's booked to 100%, while one
  of them is more than a little behind.
- It can also grow if rivals have to fill whole loops, for several loops at a time. One that's already
  further behind then bears the loss. Two rivals with clips of 30 seconds get 40% each, but not 45%.
  With clips of 15 or 20, or a third rival, they can miss from about 80% in all, and beside a notice
  from 75%.
- And it can grow if the best mix has less than about 5% of its loops to spare, or now and then 15%
  with rivals or gaps. A campaign that's far behind is the first to lose, most of all in the hour of
  its outage.
- A screen's clock that's ahead can cost a campaign with a tight gap its share. On a loop of 90 with a
  clock one second ahead, 15 seconds at 45% with a gap of 15 loses about 165 seconds an hour beside
  30 at 20%.
- An overbooked screen's split is uneven if its long loop starts off the hour. Two rivals at 60% on a
  loop of 1,800 get 94% and 70%.
- A gap can leave an accepted share unmet, with no `obstacle`, as with 10 seconds at 25% with a gap of
  30, on a loop of 60.

### Loops
- Clips are never cut, so a share is rounded up to whole plays in a loop, and a campaign that's
  ahead of its promise sits loops out. A very small share doesn't play in every loop.
- A shortfall is made up on the same screen, in whole plays, at up to twice the usual plays, and
  only within the campaign's dates and hours, while the store is open. It waits through closed time.
  What's still missing when the campaign ends stays in the report, and is made up if days are added.
- Shares are added up over the campaigns that the screen can play: those with a confirmed file and
  a clip and gap that fit its loop together. One whose hours cover part of the loop counts for that part.
- Hours may begin or end during a loop, and a store may open or close. If that leaves a break inside
  one, only the longest part is used. Midnight is no break if both sides are open.
  Where hours end early in a long loop, most of its filler can come in one piece at the end.
- Filler that parts two rivals in a loop is at least 2 seconds. Any other clip or notice parts them too.
- A notice has no advertiser, so one whose file is a rival's clip can play next to a campaign.
- From one loop to the next, a gap goes by the reported plays that were counted, and by `after`. So a
  screen whose clock is behind shortens that gap by as much.
- Spacing is kept for each campaign, so two campaigns with the same file can play it twice in a row.
- A slot's `until` is at most a day ahead, and a campaign's is never past closing, by the hours saved
  at the poll. So a screen that's cut off can show a stopped campaign, newly made rivals together, or
  a campaign in hours that were closed or days that were cut since, for that long, and then shows
  only filler.

### Opening hours
- Of two changes in one second, the later applies. A date that's today changes only the rest of today.
- A play that's reported before it ends stays counted, even if the store is then closed during it.
- Past dates are kept and shown, and change nothing.

### Campaigns and reports
- A campaign is refused if its gap leaves no room for its share, or if its last day is before
  yesterday in UTC. To change any term but its last day, stop it and book another.
- A last day can be moved any number of times. Earlier seconds, and late reports of plays in them, go
  by the last day that the campaign had then.
- A move is refused for the first that applies of: the campaign was stopped (`campaign_stopped`), the
  day is before yesterday in UTC (`in_the_past`), and it's before the first day (`before_first_day`).
  That goes for the day that it already has too, which otherwise gets 200 and changes nothing.
- A promise starts when the campaign is booked or the screen is added, whichever is later, and ends
  when either is stopped or retired. It runs even while the screen is switched off.
- The server's clock is taken to be right. If it's set back an hour and a campaign is then stopped,
  that hour's promise is lost. Opening hours that are saved then apply to that hour too. So does a
  last day, though never from before the campaign's previous move.
- A play with no second in which its campaign was due is `off_schedule`. That goes by the hours in
  force when it played.
- Time before the end of a screen's last counted play never counts, so a report that arrives after
  a later one is `already_reported`. Plays of notices aren't reported.
- One play of 0 seconds, or of a fraction, gets its whole report refused.
- A report's shortfall is the sum of its screens' own, so one's extra plays don't offset another's.
- A screen's `obstacle` is the first that applies of `loop_too_short`, `store_closed` and
  `not_downloaded`. The first means that the loop is shorter than the clip and its gap together, so
  the clip doesn't play there. The second means that some of the campaign's dates and hours are still
  to come there, and the store will be open for none of them.
- `not_downloaded` can show for a campaign whose file the screen isn't told to fetch, because it
  starts in over a week or has just ended.
- Stores, their earlier hours, advertisers, campaigns and retired screens are kept for good. A store's
  time zone, a screen's loop length and whether it's always on can't be changed.

### Admins
- An admin is listed only to those who can remove them. Those from before admins could be removed
  count as added together, so they don't see each other.
- An admin's `rights` are listed as empty, and setting them gets 404. Nobody else has `is_admin`.

### Sizes
- A loop, a clip or a notice is 1 to 3,600 whole seconds, and a gap is up to 3,600. A share is 0.01% to 100%.
- There can be 1,000 campaigns that are running or waiting, 200 notices in a store (counting those
  that have expired), 20 categories for an advertiser and 24 windows in a day.
- A campaign counts toward the 1,000 until it's stopped or its last day is before yesterday in UTC.
  Extending it after that needs a free place, as a booking does, or gets 409 `too_many_campaigns`.
- A report has up to 1,000 plays. A screen's request can be 1 MiB, which is about 15,000 hashes.
  So can a store's hours. Any other can be 64 KiB, which is about 1,900 stores named in a
  campaign.
