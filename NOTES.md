# Notes

## Rules that must always hold

1. Every minute of a window that I'm offered has the light that my scene asked for.
2. No window is shorter than my scene needs.
3. The sun never counts as direct while any of it is behind the recorded skyline, which includes a
   straight edge between any two joined readings.
4. A direction that the scout didn't measure is shown as unknown, and no window relies on it, for
   sun or for shade.
5. If the light is right for long enough, I'm told, and I'm given the whole of that time.
6. The times on a card are what a clock at the site shows, on one of my shooting dates.
7. A mistake in a survey or the scene list, such as a zone that doesn't fit its site's longitude, is
   reported with its line, and no card is written.
8. An unusual line break or a ditto mark never hides a reading or a scene from me. With `--hours`, my
   prep is never ignored just because its column's name goes on after `prep`.
9. A run never changes my surveys or my scene list.
10. Every booked minute has the scene's light, and it and its prep are inside my hours and permits.
11. The crew is never booked twice at once, and on each date it always has its time to move.
12. Every scene is booked once, or listed as left out, with a true reason, because no date can take
    it beside its other scenes.
13. With `--round`, every booking starts on a round time by its site's clocks.
14. No "unknown" sign is covered, or covers a number.

## Other rules

Reading the files:

- One mistake is reported per run. In a survey, it needn't be the topmost one.
- Names of sites, cameras, fields and columns ignore case. A camera's name can't have a comma.
- Bearings and heights are rounded to 0.01°. Two different heights at one bearing are a mistake.
- In a survey, white space, control codes and zero-width characters don't count as visible.
- A bad permit is a mistake even without `--hours`. A permit's dates can be in any year.
- A scene list's cells may be separated by commas, semicolons, tabs or bars. Empty rows are skipped,
  and any other row needs as many cells as the header. Only ignored columns can share a name.
- Two rows with the same name are two scenes. A scene's site needs a camera.
- `back`, `backlight`, `sidelight` and `open shade` are accepted as lights too.
- A scene list's header is a mistake if it has an unusual line break past its fifth column, with
  enough cells after it to be a row. Other such breaks in a cell are part of that cell.
- After a ditto mark, a no-break space is a space but a tab isn't, and an unusual line break ends the
  line. A quote that's never closed counts as running past its line, even the last one.

Windows and times:

- The sun is treated as reaching 0.5° from its center, to cover its disc and a minute's movement. So
  windows start and end a few minutes on the safe side. Nothing more is allowed for a scout's error.
- A window ends as its last time begins, so 09:00–09:30 is 30 minutes.
- A window may pass midnight if both dates are shooting dates. It's then listed under each.
- Each scene's windows are found alone, so two scenes may be offered the same time. Only the running
  order keeps them apart.
- A time has its zone's abbreviation if the clocks change on the date that it's listed under, or
  during its window.
- Until 2010, a few zones, such as Newfoundland's, turned their clocks back across midnight. The
  repeated time counts as part of the later date, and is printed with the earlier one.
- A date that the site's clocks skipped has no windows, and its row says so.

The running order:

- A permit goes by the date and the time that the site's clocks show. A time that they show twice is
  inside the hours or a permit both times, and round both times. One that they skip isn't used.
- Prep, scenes and moves are in minutes that really pass.
- Sites have the same clocks if they show the same time, whatever their zones are called.
- A change of site counts as a move in choosing a date's order, even with `--move 0`.

What's written:

- Every site gets a card, even if it has no scenes or no readings.
- A card is named after its site's letters and digits. Two sites with the same card name are a
  mistake, so a site can't be spread over two surveys.
- Each file is replaced in one piece. A run stops at a card that it can't write, such as a link, and
  the later sites keep their old cards.
- running-order.csv is saved after the cards, as UTF-8 with LF line ends. A name that a spreadsheet
  would run as a formula gets a ' first.
- An "unknown" sign is in the middle of its gap, unless it has to move in from the panorama's edge.
  It's 48° up, or else at the nearest clear height from 3° to 87°, in quarters of a degree and the
  higher on a tie. It stays inside the sky, a pixel from what it avoids, and may cover the grid, a
  reading's dot or a line of sight. A dashed path counts as solid.
