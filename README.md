# Location Sunlight Cards

This program tells a film crew when each camera position will have the light that the director wants.
You give it the skylines that your scouts measured, a scene list and the possible shooting dates. It
follows the sun across those dates, finds when buildings or hills block it, and writes a card for
each site.

A card is one printable web page. It has two sun diagrams, the windows of time in which each scene
has its light, and the times at which the skyline blocks the sun on each date. The program can also
make a [running order](#the-running-order) for one crew. Read its [limits](#limits) before you rely
on it for a shoot.

## Making cards

From this folder, build the program and run it on the example:

    stet build
    tmp/main example/london.txt --scenes example/scenes.csv \
      --dates 2027-06-14..2027-06-18,2027-06-21 --out cards

That writes cards/mill-yard.html and cards/heath-ridge.html, which you can open in a browser. It also
prints a line for each scene and camera:

    Mill Yard (mill-yard.html)
      4 Mara arrives  Gate          behind for 1 h 30 min  6 windows, up to 5 h 19 min
      7 The handover  Gate          side for 1 h           no window: the light is certain for only 39 min
      7 The handover  Loading door  side for 1 h           12 windows, up to 5 h 17 min
      9 Close-ups     Loading door  shade for 2 h          6 windows, up to 4 h 4 min

    Heath Ridge (heath-ridge.html)
      12 The letter    Bench  behind for 45 min  6 windows, up to 3 h 49 min
      13 Picnic        Bench  shade for 2 h      no window: the light is certain for only 18 min
      15 Walking home  Path   behind for 30 min  no window: the skyline isn't measured where it matters

For your own shoot, write a survey and a scene list as the next two sections show. You can give
several surveys, and any dates from 2000 to 2099.

## A survey

A survey is a text file with one or more sites. Angles are in degrees, and bearings run clockwise
from true north, unless the site gives a declination. Measure the skyline from where the actors will
stand. Take a reading at each peak and dip, and on both sides of a wall's edge.

    # A line that starts with # is a comment.
    site: Mill Yard
    position: 51.5033, -0.0755
    time zone: Europe/London
    camera: Gate, 270
    skyline: 245, 18
    skyline: 265, 10
    skyline: 285, 7

| Field | Value |
|-|-|
| `site` | The site's name. The lines below it belong to it. |
| `position` | Latitude and longitude. South and west are negative. |
| `time zone` | Its name in the tz database. It has to fit the longitude. |
| `camera` | A name, and the bearing that the camera faces. Repeat it for each camera. |
| `skyline` | A bearing, and the skyline's height above level there. Repeat it, in any order. |
| `declination` | Optional. How far east of true north the compass points, which is added to each bearing. |
| `max gap` | Optional. Neighboring readings that are farther apart than this aren't joined. It's 45 by default. |
| `permit` | Optional. One date or range, and hours, as in `2027-06-14..2027-06-18, 09:00-17:00`. Repeat it to add more. A site with none is always open. Permits limit bookings, and never change windows. |

## The scene list

The scene list is a CSV file with these columns, in any order. Other columns are ignored. Leave the
camera blank to try each one at the site.

    scene,site,camera,light,minutes
    4 Mara arrives,Mill Yard,Gate,behind,90

| Light | Meaning |
|-|-|
| `behind` | Direct sun behind the subject, within 45° of where the camera faces, and at most 60° up. |
| `side` | Direct sun 45° to 135° from where the camera faces, on either hand, and at most 60° up. |
| `shade` | The sun is up, and blocked by the skyline. |

The sun is down until its center is 0.5° up, even over a lower skyline. Twilight isn't shade.

An optional `prep` column gives the whole minutes of setting up just before a scene. Blank is 0, and
prep needs no light. Without `--hours`, the column is ignored.

## Reading a card

A **window** is a stretch of time in which every minute has the scene's light, and which lasts long
enough for the scene. The card lists each scene's windows by date, or says why there's none.

### Sunlight

Neighboring readings are joined unless they're farther apart than the max gap. Everywhere between two
joined readings, the sun is **direct** only above their top, **blocked** below the lower one, and
otherwise **too close to call**. Any other direction is **unknown**, however high the sun is.

The **top** is the greatest height at which a straight edge from one reading to the other appears,
rounded up to 0.01°. A flat roof that's 30° high at bearings 158 and 202 has a top of 31.92°. At
bearing b, the edge's height h is given by:

    tan h = (tan h1 · sin(b2 − b) + tan h2 · sin(b − b1)) / sin(b2 − b1)

If the edge is highest at an end, or either reading is ±90°, the top is just the higher reading.

### The diagrams

The first diagram unrolls the skyline as a panorama. The second is a round map, with the horizon at
its rim. Both show the sun's path and hours on the shooting dates when it's farthest north and south.

On both diagrams, a camera's number is at the end of its line of sight, just past the horizon. Where
it would touch another number, it goes farther out along its own line, and the diagram grows to hold
it.

A gap of 30° or more has an "unknown" sign. It keeps its bearing, and moves higher or lower over the
sky until it touches no sun's path, no number and no other sign. If no height is clear, as when the
sun climbs straight up the middle of the gap, that diagram leaves the gap to its color. The caption
still lists it.

## The running order

Add `--hours 07:00-19:00` to the example's command, and the summary is followed by:

    Running order (running-order.csv)
      2027-06-14  09:13–10:13  7 The handover  Mill Yard    Loading door
      2027-06-14  14:49–16:19  4 Mara arrives  Mill Yard    Gate
      2027-06-15  07:00–07:45  12 The letter   Heath Ridge  Bench

    Left out
      9 Close-ups      outside the hours or permits
      13 Picnic        no window
      15 Walking home  no window

running-order.csv is saved beside the cards. `call` is when the prep begins, and the scenes that are
left out come last, with the reason as the note. Each card also lists its own site's bookings and
left-out scenes, above the windows.

Hours cover each minute in which the site's clocks show from the first time up to, but not including,
the second, which may be 24:00. `--move 45` gives the whole minutes needed between sites. It's 60 by
default, and needs `--hours`.

`--round 15` starts every scene on a round time, when the site's clocks show a multiple of 15 minutes
past the hour. So 14:47 becomes 15:00, and 14:45 stays. It takes 1, 5, 10, 15, 20, 30 or 60, is 1 by
default, and needs `--hours`. Only the start is rounded: the call is still exactly the prep before
it, and the end is exactly the scene's minutes after it. The rules below all go by the rounded times,
so a scene that no longer fits may get another camera or date, or be left out. The windows, the
summary and each day's sun times stay to the minute.

Each row of the scene list is booked at most once, for exactly its minutes, inside one of its
windows. With its prep, it lies within one shooting date, the hours and its site's permits. Bookings
never overlap, and on one date those at different sites are at least the move apart. Both rules count
the prep as part of the booking.

The bookings are chosen in four steps:

1. The scenes that would fit alone on the fewest dates go first, with ties in the list's order.
2. Each gets a date on which it and the scenes already there can all be booked, in any order and from
   any of their cameras. A date that already has its site is preferred, then an empty one, then any
   other, and the earliest of each kind.
3. Each date takes the order with the fewest moves, then the earliest finish, then the one whose first
   differing scene is higher in the list.
4. In that order, each scene starts on the earliest round time that it can. A blank camera becomes the
   survey's first that serves at that time.

A scene that's left out has the first of these reasons that applies.

| Reason | Meaning |
|-|-|
| `no window` | It has no window. |
| `outside the hours or permits` | It fits no date even alone, with `--round 1`. Hours stop at midnight, so that includes a scene that would have to cross it, or whose prep would. |
| `no round start` | It fits no date alone, but would fit one with `--round 1`. |
| `no room` | It fits a date alone, but none beside the scenes that are booked there. |

## Mistakes and exit codes

| Exit code | Meaning |
|-|-|
| 0 | The cards were written, even if a scene has no window or is left out. |
| 1 | A survey or the scene list has a mistake. The message gives its line, and nothing is written. |
| 2 | An option is wrong, or a file can't be read as UTF-8. |
| 3 | The program can't write. |

`--out` is a wrong option if a card or the running order would replace one of the inputs there.
`--hours` is a wrong option if two sites with scenes have different clocks at any time in the shooting
dates.

These four slips count as mistakes, since they would otherwise give a wrong answer with no warning.

- **A zone doesn't fit its longitude.** The zone's offset from UTC, at 12:00 UTC on the earliest
  shooting date, is compared with the longitude, at 15° an hour, the shorter way around a 24-hour
  clock. More than 4 hours apart is a mistake.
- **A survey has an unusual line break.** Lines end in LF or CRLF. Pasted text can have other
  characters that look like a new line: a lone CR, a vertical tab, a form feed, U+0085, U+2028 or
  U+2029. One of those between a line's first and last visible characters is a mistake, even in a
  comment.
- **The scene list has a ditto mark** (`"`), in any column. CSV would join the rows from there to the
  next quote, so write the words out. A cell's opening quote counts as one if the cell runs past that
  line's end, and only spaces, or nothing, lie between the quote and the next separator or the line's
  end. Any other quoted cell may have several lines.
- **The prep column has a longer name.** With `--hours`, if no column is called `prep`, one whose name
  begins with `prep` in any case, such as `Prep (min)`, is a mistake. Call it `prep`, or add a `prep`
  column.

## Limits

Some slips in your files pass unnoticed:

- A wrong latitude isn't caught, and swapped coordinates may not be. Each card shows its site's
  position, so check it there.
- A small slip in a longitude or a zone passes, such as a lost sign near Greenwich or the date line,
  or `EST` for New York. Zones south of 60° S aren't checked, since Antarctic camps keep distant ones.
- Anything that stands between two readings, such as a chimney, goes unseen.
- Only the six unusual line breaks above are looked for. A reading that's on a comment's line for any
  other reason, such as an editor's wrapping, is still part of the comment.
- A stray quote with words after it, as in `" again`, isn't taken for a ditto mark. It still hides rows
  if a later cell ends in a quote.
- A prep column with a name such as `Setup` or `Camera prep` is ignored, so the scenes get no prep.

What's written can mislead you in these ways:

- A run leaves the other files in `--out` alone. So a renamed site's old card stays there with its old
  bookings, and so does an old running-order.csv after a run without `--hours`.
- When a window passes midnight into a date whose clocks change, the earlier date's row may not name
  the zone. The later date's row does. For example, a window in Antarctica/Troll that's listed under
  30 October 2027 as `20:17–31 Oct 01:42` ends at a time that the clocks show twice.
- Each camera's number can be read when up to six cameras face the same way or nearly so. More are
  stacked in the same way, but may not suit a printed page.
- The zones' rules are built into the program, so a change in the law needs a new build.

The running order has three limits:

- A date holds at most 10 scenes.
- A scene never changes date once it has one, so another choice of dates might fit more scenes.
- No time is kept for a move between one date's last scene and the next date's first.

A long shoot needs memory. Each year of consecutive dates takes about 20 MB, and more for each scene
and camera on the largest card: a year of 100 scenes from two cameras took 250 MB. A running order
adds more, since every site's windows are kept at once. One for 200 scenes at 30 sites over 60 dates
takes a few seconds.

## What's proved, and what's tested

The proofs cover the windows and bookings that the program works out. Reading your files, finding
the sun, and printing and drawing the answers are only tested. No proof rules out a crash.

Each minute is judged by the patch of sky that the sun's whole disc crosses in it. Given those
patches, and the readings, dates and each scene's request as they were read, it's proved that:

- Every minute of a window has the light that was asked for, and no window is too short.
- The sun never counts as direct while any part of it is behind a recorded point of the skyline, in a
  window or in a day's times. It's only direct above the top of the readings that it's between, and a
  top is never below either reading. That a top is the height of the straight edge is only tested.
- No window, in sun or in shade, relies on a direction that wasn't measured. Once the sun is up, a
  minute in which any part of it is in such a direction is unknown.
- If the light is certain for long enough on the shooting dates, all of that time is offered, as one
  window. It's certain when the whole patch is up, in the right place for that light and between
  joined readings. For sun it has to be above their top, and for shade below them both.
- A scene's windows from one camera are in order, never overlap, and lie within the shooting dates. A
  date lasts from when the site's clocks first reach it until they first reach a later one.
- The days for a card are exactly the shooting dates, and each has all of its minutes once, with their
  sunlight. This needs days to start on whole minutes, which is checked on every call.

Given those windows, and the scenes, options and permits as they were read, it's proved of the running
order that:

- Each booking has exactly its scene's prep and then its minutes. Those minutes are inside a window
  for the scene's site and light, from one of its cameras.
- Each booking, with its prep, is inside one shooting date, the hours and its site's permits. Dates go
  by the clocks at the first scene's site.
- Each booking starts on a round time by its own site's clocks.
- Bookings are in time order and never overlap, prep included. On one date, any two at different
  sites are at least the move apart.
- Every scene is either booked once or listed once as left out.

The choices are only tested: that each scene gets the date, place in the order, camera and earliest
start that the rules give, and that it's left out only when no date can take it, with a true reason.

It's also proved that no file is saved until the surveys and the scene list have been accepted, and
every site has passed the check of its zone. The program never removes a file, but it does replace one
in `--out` that has the name of a card or the running order. That this is never one of your inputs is
only tested.

This is how the rest is tested:

| What | How |
|-|-|
| Where the sun is, and its patch | Against published values, and the patch's size at every height. |
| The top between two readings | Against a search along the edge, and with the sun behind generated beams in space. |
| Whether a zone fits | At the edges of the rule, and against the sun's height at noon, for generated zones and longitudes. |
| Whether the sites have the same clocks | By examples. |
| Reading the files, the dates and the hours, and finding mistakes | By examples, with damaged files, and with generated extra columns, line ends, ditto marks and names for prep. |
| Making a request for each of a scene's cameras | By examples. |
| The times that are printed, and clock changes | By reading them back around every change in every zone, which also has to be in whole minutes. |
| The longest run, and the time that was left out | Against a plain walk through the site's clock, on generated plans. |
| The words on a card, including its list of unmeasured gaps | By examples that read finished cards. |
| Finding the next round time | Against a walk through the minutes, around every clock change in every zone. |
| Each scene's date and start, each date's order and cameras, and why a scene is left out | Against a plain model that tries every minute and every order, on generated shoots, with and without rounding. The limit of 10 is tested by examples, and each reason also by taking away what it blames. |
| The running order as it's printed, saved and put on the cards | By examples that read all three. |
| The bars and diagrams | By reading colors and positions back from the SVG, and the room that each marker and sign takes, for generated cameras, gaps, latitudes and dates. No test renders a page. |
| Finished cards | test/cross_check.py compares their windows and each day's times with a separate calculation, at eight places around the world. |

To run all of these checks, use `stet prove --thorough` and then `stet test --thorough --scripts`.
NOTES.md has the rules that must always hold, and the smaller ones that aren't given here.
