# Notes

## Open questions
None.

## Rules that must always hold
1. Clips and filler add up to exactly the loop's length.
2. A screen is never told to play a file that it hasn't confirmed downloading.
3. Rival advertisers never play back to back: not inside a loop, not where it wraps around, and not
   where one loop gives way to the next.
4. A clip plays only in its stores, on its dates and in its local hours, and no closer to its last
   play than its spacing allows.
5. No second of a screen's time is counted as delivered twice, and what was promised or delivered
   is never rewritten.
6. Spare time goes to shortfalls, and then to notices that are waiting, before it goes to filler,
   within the limits in README.md.
7. Only marketers change campaigns, only a store's own managers change its notices and its hours,
   and a screen speaks only for itself. An admin may do what any person may.
8. One campaign's make-up, or a long notice, never puts a campaign that was up to date more than a
   little behind: short by more than twice the longest clip or notice that the screen plays. This
   holds however large the late campaign's share or shortfall is, and to the end of its make-up,
   within the limits in README.md. Where both can't be had, the make-up waits, and has the spare time.
9. A campaign is never promised, or sent to play in, a second when its store is closed, except on a
   screen that's always on.
10. Changing a store's hours never changes what was promised or delivered before the change.
11. Only a marketer or an admin moves a campaign's last day, and none of its other terms change.
12. No new loop has a campaign playing past its current last day.
13. Where the shares fit, no campaign's shortfall grows hour after hour, within the limits in
    README.md. That comes before make-up and long notices.
14. A removed admin can do nothing, and nobody but a later admin removes one.

## Other rules
Loops
- A loop is filled in this order: notices up to a quarter of it, campaigns' shares, make-up plays,
  the remaining notices, and filler. A notice plays once in a loop, and they take turns at random
  when they don't all fit. While campaigns are catching up or make-up is waiting, README.md's rules
  take this one's place.
- In one loop of every four, chosen at random, notices have their quarter whatever it costs. In the
  other three they give way to the campaign that goes first, if its clip is too long to fit beside
  them. If the shares add up to 75% or less, they also give way there to any campaign that would be
  left short by the longest clip or more, and to campaigns that are catching up. Above 75%, they can
  cause a shortfall.
- A notice that's longer than a quarter of the loop may take time from campaigns that are up to
  date, and takes turns with shorter notices, even above 75%. On a fully booked screen it only
  gets time that would be filler.
- Clips are never cut, so a share is rounded up to whole plays in a loop, and a campaign that's
  ahead of its promise sits loops out. A very small share doesn't play in every loop.
- A shortfall is made up on the same screen, in whole plays, at up to twice the usual plays, and
  only within the campaign's dates and hours, while the store is open. It waits through closed time.
  What's still missing when the campaign ends stays in the report, and is made up if days are added.
- Make-up that doesn't fit may take time from other campaigns, which catch up in later loops. If
  they can't lend enough, one that's short by part of a clip has that play early, in place of filler.
  While campaigns are catching up or make-up is waiting, any of them may have such a play early.
- Make-up also waits for a loop that the others can fill completely, if one of them would be left over
  half of "a little behind", and that brings it back sooner.
- When not everything fits and nobody is catching up, the campaign that has had least of this hour's
  promise goes first. But if the shares add up to 100% or less, those that are at most a little
  behind first get the whole plays that they're owed, starting with the one that's short by most.
- Shares are added up over the campaigns that the screen can play: those with a confirmed file and
  a clip and gap that fit its loop. One whose hours cover part of the loop counts for that part.
- Shares may add up to more than 100%. Each campaign then gets about the same part of its promise,
  and the report shows the rest as a shortfall. But a share of only a play or so an hour can be met
  in full, at the others' cost.
- An overbooked screen's split is uneven if its long loop starts off the hour. Two rivals at 60% on a
  loop of 1,800 get 94% and 70%.
- The shares fit if some mix of loops would meet them all, with no campaign over twice its usual
  plays. Short notices are in one loop in four of that mix, or in all of them above 75%. With rivals,
  the mix has to leave some time to spare.
- Where shares of 100% or less can't fit, because of rivals or clips' lengths, one campaign may bear
  the loss. Two rivals with clips of 30 seconds at 50% on a loop of 60 get 100% and 50% of their
  promises, and not 75% each.
- The search for an order is greedy, so it can leave out a play that some other order would fit: in a
  nearly full loop with rivals or gaps, or where gaps meet hours that begin or end during the loop.
  Of the orders that it tries, it keeps the one that does best in the order of filling above, even
  if another has less filler.
- Hours may begin or end during a loop, and a store may open or close. If that leaves a break inside
  one, only the longest part is used. Midnight is no break if both sides are open.
  Where hours end early in a long loop, most of its filler can come in one piece at the end.
- Filler is built into the screen, such as the chain's logo. It needs no download, and can be shown
  for any number of seconds.
- Rivals are two different advertisers who have a category in common.
- Filler that parts two rivals in a loop is at least 2 seconds. Any other clip or notice parts them too.
- A notice has no advertiser, so one whose file is a rival's clip can play next to a campaign.
- `min_gap_seconds` runs from the end of a campaign's play to the start of its next. From one loop
  to the next it goes by the reported plays that were counted, and by `after`. So a screen whose
  clock is behind shortens that gap by as much.
- A screen's clock that's ahead can cost a campaign with a tight gap its share. On a loop of 90 with a
  clock one second ahead, 15 seconds at 45% with a gap of 15 loses about 165 seconds an hour beside
  30 at 20%.
- A gap can leave an accepted share unmet, with no `obstacle`, as with 10 seconds at 25% with a gap of
  30, on a loop of 60.
- Spacing is kept for each campaign, so two campaigns with the same file can play it twice in a row.
- A clip doesn't play on a screen whose loop is shorter than the clip and its gap together.
- A slot's `until` is at most a day ahead, and a campaign's is never past closing, by the hours saved
  at the poll. So a screen that's cut off can show a stopped campaign, newly made rivals together, or
  a campaign in hours that were closed or days that were cut since, for that long, and then shows
  only filler.

Opening hours
- New hours apply from the second in which they're saved, so a date that's today changes only the
  rest of today. Of two changes in one second, the later applies. Earlier time keeps its own hours.
- A play that's reported before it ends stays counted, even if the store is then closed during it.
- Past dates are kept and shown, and change nothing.
- A store that never had hours is always open.
- Notices and the files to fetch ignore opening hours. A screen that's always on ignores them in
  every way.

Campaigns and reports
- A campaign is refused if its gap leaves no room for its share, or if its last day is before
  yesterday in UTC. Only its last day can be edited. For any other change, stop it and book another.
- A last day can be moved either way, any number of times, even after the campaign has ended. The new
  day applies from the second in which it's saved. Earlier seconds, and late reports of plays in
  them, go by the last day that it had then. So a move never reaches into the past.
- A move is refused for the first that applies of: the campaign was stopped (`campaign_stopped`), the
  day is before yesterday in UTC (`in_the_past`), and it's before the first day (`before_first_day`).
  That goes for the day that it already has too, which otherwise gets 200 and changes nothing.
- A campaign is promised its share of every second in its dates and local hours when the store is
  open, on each screen that it's booked for, even one that's switched off.
- A promise starts when the campaign is booked or the screen is added, whichever is later, and ends
  when either is stopped or retired. It's rounded down to whole seconds on each screen.
- The server's clock is taken to be right. If it's set back an hour and a campaign is then stopped,
  that hour's promise is lost. Opening hours that are saved then apply to that hour too. So does a
  last day, though never from before the campaign's previous move.
- Only the seconds of a play that fall inside the campaign's booked time count, and only if the store
  was open, by the hours in force when it played. A play with no such second is `off_schedule`. One
  that ends more than 60 seconds in the future, or is longer than its clip, doesn't count.
- Time before the end of a screen's last counted play never counts, so a report that arrives after
  a later one is `already_reported`. Plays of notices aren't reported.
- One play of 0 seconds, or of a fraction, gets its whole report refused.
- A report's shortfall is the sum of its screens' own, so one's extra plays don't offset another's.
- A screen's `obstacle` is the first that applies of `loop_too_short`, `store_closed` and
  `not_downloaded`. It's `store_closed` if some of the campaign's dates and hours are still to come
  there, and the store will be open for none of them.
- `not_downloaded` can show for a campaign whose file the screen isn't told to fetch, because it
  starts in over a week or has just ended.
- Stores, their earlier hours, advertisers, campaigns and retired screens are kept for good. A store's
  time zone, a screen's loop length and whether it's always on can't be changed.

Admins
- An admin is listed only to those who can remove them. Those from before admins could be removed
  count as added together, so they don't see each other.
- An admin's `rights` are listed as empty, and setting them gets 404. Nobody else has `is_admin`.

Files
- Files are on a web server of the chain's. This service keeps each one's address and SHA-256, and
  never fetches it. It takes a marketer's word for a clip's length.
- A new key clears a screen's confirmed files.

Limits
- A loop, a clip or a notice is 1 to 3,600 whole seconds, and a gap is up to 3,600. A share is 0.01% to 100%.
- There can be 1,000 campaigns that are running or waiting, 200 notices in a store (counting those
  that have expired), 20 categories for an advertiser, 24 windows in a day and 366 dates in a store's
  hours.
- A campaign counts toward the 1,000 until it's stopped or its last day is before yesterday in UTC.
  Extending it after that needs a free place, as a booking does, or gets 409 `too_many_campaigns`.
- A report has up to 1,000 plays. A screen's request can be 1 MiB, which is about 15,000 hashes.
  So can a store's hours. Any other can be 64 KiB, which is about 1,900 stores named in a
  campaign.
