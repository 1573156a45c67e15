# Reviews

## 9 January 2027, at b935947

One small bug turned up. No window or booking was wrong, nothing panicked and no input was changed.

### What I tried

- 3,000 random shoots of up to 7 scenes, against a model of README.md's rules that I wrote apart from
  the tests. They had permits, prep, moves, every `--round`, the midnight sun and clock changes of 30
  minutes to 2 hours. Every date, time, camera and reason agreed.
- test/cross_check.py's calculation at 60 more places, on dates from 2000 to 2099, and `--round 20` in
  all 598 zones.
- 4,000 damaged surveys and scene lists, huge numbers, and names with markup, formulas or line breaks.
- Inputs that were cut short, given twice, piped in or in an output's way. Links in `--out`, two runs
  at once, and running-order.csv as the scene list.
- Size: 200 scenes at 30 sites over 60 dates took 2 s, or 7 s when a date's tenth scene always just
  failed. A year took 12 s. 1,000 scenes, over half with no room, took 56 s.

I didn't see a card rendered, since there was no browser.

### Bug: a window can end at a time that the clocks show twice, without saying which

With `--dates 2027-10-30..2027-10-31`, the scene `a,S,,shade,30` and this survey:

    site: S
    position: -80, 0
    time zone: Antarctica/Troll
    camera: c, 0
    skyline: 180, 80
    skyline: 200, 80
    skyline: 230, 80
    skyline: 260, 80

- **The right answer:** the window that passes midnight ends at `31 Oct 01:42 +02`. The clocks go back
  from 03:00 to 01:00 that night, and NOTES.md says that on such a day each time has its zone's
  abbreviation.
- **What it did:** the card's row for 30 October has `20:17–31 Oct 01:42 (5 h 25 min)`. The second
  01:42 is two hours after the window ends.

It's slight. The length is right, the row for 31 October names the zone, and it takes a site with the
midnight sun on a night when its clocks go back.

### For the owner to decide

Each of these is as README.md or NOTES.md says, and exits with 0, but could hurt a user. Mill Yard is
the one in example/london.txt.

1. **A prep column with a slightly different name is ignored.** With `prep (min)` and 45 in each row,
   two scenes at Mill Yard were booked for 14:49–15:49 and 15:49–16:49, with no prep and no warning.
2. **An old running order stays beside new cards.** After a run for June with `--hours`, and one for
   December without, the folder had December's cards and June's running-order.csv.
3. **Ditto marks can hide a scene.** If two rows in a row have just `"` in a notes column, CSV's
   quoting makes the second row part of the first one's note. It's neither booked nor left out.
4. **A scene that only rounding keeps out gets a misleading reason** (NOTES.md's open question). 315
   minutes of `behind` at Mill Yard's Gate fit on 2027-06-14. With `--round 15` the reason is `outside
   the hours or permits`, though the hours were 00:00-24:00 and the site has no permits.

These limits also did harm when I tried them, but the owner has already accepted them:

- A small slip in a zone or a longitude passes. `EST` for New York made a June booking an hour early,
  and a lost minus sign at Lisbon's longitude made one 73 minutes early.
- A chimney between two readings goes unseen, so a two-hour window ran straight through one.
- A scene keeps its date. Of four at the Gate, of 100, 100, 150 and 150 minutes, on 14 and 15 June,
  the last had `no room`, though one of each length fits on each date.
- An eleventh five-minute scene had `no room` on a date with hours to spare.
- No move is kept overnight, so one site's scene ended at 24:00 and another's began at 00:00.

## 9 January 2027, again, at 13dc951

Three small bugs turned up. Only the first gives a wrong window, and it takes an unusual line break.
Nothing panicked and no input was changed. The code is as it was above, so that bug still stands too.

### What I tried

- Both diagrams and the bars, rendered with librsvg for eight sites from Svalbard to Sydney. There was
  still no browser, so I didn't see a whole page or a printed one.
- 600 random shoots of up to 35 scenes, in nine zones. Without `--round`, and with `--round 1`, the
  output matched the build from before that ticket (0b80198). Shuffling or repeating readings, permits
  and dates, reordering sites, and giving bearings through a declination changed no answer. The
  terminal, the CSV and the cards agreed on all 3,532 bookings.
- Other line ends, byte-order marks, invisible characters, stray quotes and the line numbers in
  mistakes. Odd zone names, and about 30 forms of `--out`, some reaching an input by `..` or a link.
- Size in other directions: many scenes and cameras at one site, 3,600 readings at each of 30 sites
  (8 s), skylines full of narrow posts (19 s), and every date of the century (20 s and 2 GB).

### Bug 1: a comment can swallow the next reading, so a window runs behind a recorded tower

With `--dates 2027-06-14`, the scene `a,S,c,behind,180` and this survey, whose comment ends in U+2028
(Unicode's line separator, which some editors show as a plain new line) or in a lone CR:

    printf 'site: S\nposition: 51.5, -0.1\ntime zone: Europe/London\ncamera: c, 270
    skyline: 230, 2\nskyline: 270, 2\nskyline: 310, 2
    # The tower\342\200\250skyline: 260, 80\n' > survey.txt

- **The right answer:** the window 17:44–20:52, as with an LF there, or else a mistake on that line.
  SPEC.md says that the sun never counts as direct while it's behind the recorded skyline. A lone CR
  in the scene list is refused.
- **What it did:** it dropped the tower's reading, offered 15:01–20:52 and exited with 0.

It takes mixed line ends, as from pasted text. A survey with only CRs was refused.

### Bug 2: the sun's hours can cover an "unknown" sign

With `--dates 2027-04-15`, a scene list with just its header, and this survey:

    site: S
    position: 51.5, -0.1
    time zone: Europe/London
    skyline: 120, 5
    skyline: 150, 5
    skyline: 210, 5
    skyline: 240, 5

- **The right answer:** the gap from 150° to 210° has a sign that can be read. NOTES.md leaves only a
  gap under 30° to its color, and the owner asked for hidden marks to be mended in 3b9e44e.
- **What it did:** on both diagrams, the circle for 13:00 sits on the sign and the sun's path strikes
  it through, so it reads `un(13)wn`. On the round one, 12 and 14 cover its ends too.

The gap's color and the caption are right. Signs were also partly covered in Havana and Singapore, and
neighboring 30° gaps' signs overlap each other on the round diagram.

### Bug 3: a year can take far more memory than README.md says

With example/london.txt, `--dates 2027-01-01..2027-12-31`, no `--hours`, and 100 rows such as
`1,Mill Yard,,side,30`:

- **The right answer:** about 20 MB, which README.md gives for each year of consecutive dates, or a
  README.md that says what else counts.
- **What it did:** it took 250 MB, and wrote a card of 85 MB. One such row took 22 MB. 200 scenes at a
  site with 8 cameras took 1.7 GB, for a card of 586 MB.

### For the owner to decide

Both of these exit with 0, and break no rule in README.md or NOTES.md.

1. **A slip in the latitude passes, and README.md's list of slips doesn't say so.** On 14 and 15 June,
   the example's "Mara arrives" is booked at 14:49. With Mill Yard's two coordinates swapped, it was
   booked at 11:16, as the zone still fits. With a minus sign on its latitude, "Close-ups" was booked
   for two hours of shade in a southern winter.
2. **A renamed site's old card keeps its old bookings.** After Mill Yard became Old Mill Yard and the
   hours changed, the folder had both cards, with one scene at 09:13 on one and 14:45 on the other. A
   card doesn't say when it was made.
