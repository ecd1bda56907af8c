# Notes

## Open questions
SPEC.md is a brief, so each of these is a guess that the owner should confirm.

- **What is promised?** A campaign's share of every second in its dates and local hours, on each
  screen that it's booked for, even one that's switched off. Stores' opening hours aren't known, so
  a campaign that's booked through the night falls short on screens that are off at night.
- **May shares add up to more than 100%?** Yes, since the brief calls them "desired". Each campaign
  then gets about the same part of its promise, and the report shows the rest as a shortfall.
- **Who are rivals?** Two different advertisers who have a category in common.
- **Do notices or campaigns come first?** Notices, for up to a quarter of the loop. So on a screen
  that's more than 75% booked, notices can cause a shortfall.
- **What is filler?** Something built into the screen, such as the chain's logo, that needs no
  download and can be shown for any number of seconds.
- **Where are the files?** On a web server of the chain's. This service keeps each file's address
  and SHA-256, and never fetches it. It takes a marketer's word for a clip's length.

## Rules that must always hold
1. Clips and filler add up to exactly the loop's length.
2. A screen is never told to play a file that it hasn't confirmed downloading.
3. Rival advertisers never play back to back: not inside a loop, not where it wraps around, and not
   where one loop gives way to the next.
4. A clip plays only in its stores, on its dates and in its local hours, and no closer to its last
   play than its spacing allows.
5. No second of a screen's time is counted as delivered twice, and what was promised or delivered
   is never rewritten.
6. A campaign that falls short is made up in later loops, as far as they have room.
7. Only marketers change campaigns, only a store's own managers change its notices, and a screen
   speaks only for itself. An admin may do what any person may.
