# Reviews

## 9 January 2027, at b935947

One small bug turned up. No window or booking was wrong, nothing panicked and no input was changed.

### What I tried

- 3,000 random shoots of up to 7 scenes, against a model of README.md's rules that I wrote apart from
  the tests. They had permits, prep, moves, every `--round`, the midnight sun and clock changes of 30
  minutes to 2 hours. Every date, time, camera and reason agreed.
- test/cross_check.py's calculation at 60 more places, on dates from 2000 to 2099, and `--round 20` in
  all 598 zones.
- 4,000 damaged surveys and scene lists, huge numbers, and names with markup, formulas or line breaks.
- Inputs that were cut short, given twice, piped in or in an output's way. Links in `--out`, two runs
  at once, and running-order.csv as the scene list.
- Size: 200 scenes at 30 sites over 60 dates took 2 s, or 7 s when a date's tenth scene always just
  failed. A year took 12 s. 1,000 scenes, over half with no room, took 56 s.

I didn't see a card rendered, since there was no browser.

### Bug: a window can end at a time that the clocks show twice, without saying which

With `--dates 2027-10-30..2027-10-31`, the scene `a,S,,shade,30` and this survey:

    site: S
    position: -80, 0
    time zone: Antarctica/Troll
    camera: c, 0
    skyline: 180, 80
    skyline: 200, 80
    skyline: 230, 80
    skyline: 260, 80

- **The right answer:** the window that passes midnight ends at `31 Oct 01:42 +02`. The clocks go back
  from 03:00 to 01:00 that night, and NOTES.md says that on such a day each time has its zone's
  abbreviation.
- **What it did:** the card's row for 30 October has `20:17–31 Oct 01:42 (5 h 25 min)`. The second
  01:42 is two hours after the window ends.

It's slight. The length is right, the row for 31 October names the zone, and it takes a site with the
midnight sun on a night when its clocks go back.

### For the owner to decide

Each of these is as README.md or NOTES.md says, and exits with 0, but could hurt a user. Mill Yard is
the one in example/london.txt.

1. **A prep column with a slightly different name is ignored.** With `prep (min)` and 45 in each row,
   two scenes at Mill Yard were booked for 14:49–15:49 and 15:49–16:49, with no prep and no warning.
2. **An old running order stays beside new cards.** After a run for June with `--hours`, and one for
   December without, the folder had December's cards and June's running-order.csv.
3. **Ditto marks can hide a scene.** If two rows in a row have just `"` in a notes column, CSV's
   quoting makes the second row part of the first one's note. It's neither booked nor left out.
4. **A scene that only rounding keeps out gets a misleading reason** (NOTES.md's open question). 315
   minutes of `behind` at Mill Yard's Gate fit on 2027-06-14. With `--round 15` the reason is `outside
   the hours or permits`, though the hours were 00:00-24:00 and the site has no permits.

These limits also did harm when I tried them, but the owner has already accepted them:

- A small slip in a zone or a longitude passes. `EST` for New York made a June booking an hour early,
  and a lost minus sign at Lisbon's longitude made one 73 minutes early.
- A chimney between two readings goes unseen, so a two-hour window ran straight through one.
- A scene keeps its date. Of four at the Gate, of 100, 100, 150 and 150 minutes, on 14 and 15 June,
  the last had `no room`, though one of each length fits on each date.
- An eleventh five-minute scene had `no room` on a date with hours to spare.
- No move is kept overnight, so one site's scene ended at 24:00 and another's began at 00:00.
