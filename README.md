# Location Sunlight Cards

Combines scouts' skyline measurements with a scene list, and writes a card for each site. A card is
one printable web page. It has two sun diagrams, the windows in which each scene has its light, and
the times at which the skyline blocks the sun on each date.

    stet build
    tmp/main example/london.txt --scenes example/scenes.csv \
      --dates 2027-06-14..2027-06-18,2027-06-21 --out cards

That writes cards/mill-yard.html and cards/heath-ridge.html, and prints a line for each scene and
camera, such as:

    12 The letter    Bench  behind for 45 min  6 windows, up to 3 h 49 min
    13 Picnic        Bench  shade for 2 h      no window: the light is certain for only 18 min
    15 Walking home  Path   behind for 30 min  no window: the skyline isn't measured where it matters

You can give several surveys, and any dates from 2000 to 2099. It exits with 0 if the cards were
written, even if a scene has no window. It exits with 1 for a mistake in a file, 2 for a wrong option
or a file that can't be read as UTF-8, and 3 if it can't write. An `--out` folder in which a card would
replace one of the inputs is a wrong option. Each year of consecutive dates takes about 20 MB of
memory.

## A survey

A survey is a text file with one or more sites. Angles are in degrees, and bearings run clockwise
from north. Measure the skyline from where the actors will stand.

    # A line that starts with # is a comment.
    site: Mill Yard
    position: 51.5033, -0.0755
    time zone: Europe/London
    camera: Gate, 270
    skyline: 245, 18
    skyline: 265, 10
    skyline: 285, 7

| Field | Value |
|-|-|
| `site` | The site's name. The lines below it belong to it. |
| `position` | Latitude and longitude. South and west are negative. |
| `time zone` | Its name in the tz database. It has to fit the longitude. |
| `camera` | A name, and the bearing that the camera faces. Repeat it for each camera. |
| `skyline` | A bearing, and the skyline's height above level there. Repeat it, in any order. |
| `declination` | Optional. How far east of true north the compass points, which is added to each bearing. |
| `max gap` | Optional. Neighboring readings that are farther apart than this aren't joined. It's 45 by default. |

A zone's offset from UTC, at 12:00 UTC on the earliest shooting date, is compared with the longitude,
at 15° an hour, the shorter way around a 24-hour clock. More than 4 hours apart is a mistake. Sites
south of 60° S aren't checked, since Antarctic camps keep distant zones. Smaller slips pass, such as
a lost sign near Greenwich or the date line, or `EST` for New York.

Everywhere between two joined readings, the sun is **direct** only above their top, **blocked** below
the lower one, and otherwise **too close to call**. Any other direction is **unknown**, however high
the sun is.

The **top** is the greatest height at which a straight edge from one reading to the other appears,
rounded up to 0.01°. A flat roof that's 30° high at bearings 158 and 202 has a top of 31.92°. At
bearing b, the edge's height h is given by:

    tan h = (tan h1 · sin(b2 − b) + tan h2 · sin(b − b1)) / sin(b2 − b1)

If the edge is highest at an end, or either reading is ±90°, the top is just the higher reading.
Anything else between two readings, such as a chimney, goes unseen. So take a reading at each peak
and dip, and on both sides of a wall's edge.

On both diagrams, a camera's number is at the end of its line of sight, just past the horizon. Where
it would touch another number, it goes farther out along its own line, and the diagram grows to hold
it. Each number can be read when up to six cameras face the same way or nearly so. More are stacked
in the same way, but may not suit a printed page.

## The scene list

It's a CSV file with these columns, in any order. Other columns are ignored. Leave the camera blank
to try each one at the site.

    scene,site,camera,light,minutes
    4 Mara arrives,Mill Yard,Gate,behind,90

| Light | Meaning |
|-|-|
| `behind` | Direct sun behind the subject, within 45° of where the camera faces, and at most 60° up. |
| `side` | Direct sun 45° to 135° from where the camera faces, on either hand, and at most 60° up. |
| `shade` | The sun is up, and blocked by the skyline. |

The sun is down until its center is 0.5° up, even over a lower skyline. Twilight isn't shade.

## What's proved, and what's tested

The program makes a plan for each site, and prints the card from it. Each minute is judged by the
patch of sky that the sun's whole disc crosses in it. Given those patches, and the readings, scenes
and dates as they were read, it's proved of every plan that:

- Every minute of a window has the light in the table above, and no window is too short.
- The sun is never direct while any part of it is behind a recorded point of the skyline, in a window
  or in a day's times. It's only direct above the top of each pair of readings that it's between, and
  a top is never below either reading. That a top clears the straight edge is only tested.
- No window, in sun or in shade, relies on a direction that wasn't measured. Once the sun is up, a
  minute in which any part of it is in such a direction is judged unknown.
- Every long enough run of minutes that have the light is offered, in one piece, for each of the
  site's scenes. A minute has the light if the whole patch is up and where the table says, and all the
  readings that it's between are joined, with their tops below it for sun, or both above it for shade.
- A scene's windows are in order, never overlap, and lie within the shooting dates. A date lasts from
  when the site's clocks first reach it until they first reach a later one.
- The plan's days are exactly the shooting dates. A day has each of its minutes once, with the
  sunlight that it was judged to have. This needs days to start on whole minutes, which is checked on
  every call.

It's also proved that no card is saved until the surveys and the scene list have been accepted and
every site's zone has been found to fit, and that the program never removes a file. The sum that says
whether a zone fits is only tested, and so is noticing that a card would replace an input. No proof
rules out a crash.

The rest is only tested:

| What | How |
|-|-|
| Where the sun is, and its patch | Against published values, and the patch's size at every height. |
| The top between two readings | Against a search along the edge, and with the sun behind generated beams in space. |
| Whether a zone fits | At the edges of the rule, and against the sun's height at noon, for generated zones and longitudes. |
| Reading the files and the dates, and finding mistakes | By examples, with damaged files, and with generated extra columns. |
| The times that are printed, and clock changes | By reading them back around every change in every zone, which also has to be in whole minutes. |
| The longest run, and the time that was left out | Against a plain walk through the site's clock, on generated plans. |
| The words on a card, including its list of unmeasured gaps | By examples that read finished cards. |
| The bars and diagrams | By reading colors and positions back from the SVG, and the room that each marker and sign takes, for generated cameras and gaps. No test renders a page. |
| Finished cards | test/cross_check.py compares their windows and each day's times with a separate calculation, at eight places around the world. |
