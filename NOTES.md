# Notes

## Open questions about the spec

- **What is the skyline between two measured bearings?** The spec has "several" bearings, and says
  that unmeasured directions are unknown. Taken literally, the sun would nearly always be in an
  unknown direction. So two neighboring readings up to 45° apart are joined, and the skyline between
  them is taken to be somewhere between their two heights. A wider gap is unknown. A survey can set
  its own limit. Anything taller or lower that stands between two joined readings goes unseen.
- **Is "light from behind" behind the subject or behind the camera?** It's taken to be behind the
  subject, as a film crew means by backlight, so the camera looks toward the sun.
- **How wide are "behind" and "the side"?** Behind is within 45° of where the camera points, and the
  side is 45° to 135° away on either hand. A sun more than 60° up is top light, and is neither.
- **What is open shade?** The sun is up, and the skyline hides it. Twilight doesn't count.
- **Is a compass bearing true or magnetic?** It's true, unless the survey gives a declination.

## Rules that must always hold

1. Every minute of a window that I'm offered has the light that my scene asked for.
2. No window is shorter than my scene needs.
3. The sun never counts as direct while it's behind the recorded skyline.
4. A direction that the scout didn't measure is shown as unknown, and no window relies on it, for
   sun or for shade.
5. If the light is right for long enough, I'm told, and I'm given the whole of that time.
6. The times on a card are what a clock at the site shows, on one of my shooting dates.
7. A mistake in a survey or the scene list is reported with its line, and no card is written.
