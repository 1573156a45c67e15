import ./card
import ./samples { attribute, between, hours, number, plan_of, wall }
import ./track { Spell }

// Returns what the key calls a color, which is all that a reader has to go by.
fn meaning(fill: Str) -> Text {
  between(key().text(), "fill='{fill}'/></svg> ", "</span>").join("")
}

// Describes each block of a bar by its meaning, and by the pixels at which it starts and ends.
fn blocks(bar: Str) -> List<Text> {
  between(bar, "<rect", "/>").map(rect => {
    left = number(attribute(rect, "x"))
    right = left + number(attribute(rect, "width"))
    "{meaning(attribute(rect, "fill"))} {left.round()}–{right.round()}"
  })
}

// Describes each label by its time and its pixel.
fn labels(bar: Str) -> List<Text> {
  between(bar, "<text", "</text>").map(label => {
    "{label.cut('>').1 else ""} at {number(attribute(label, "x")).round()}"
  })
}

test "the key gives each sunlight, and the windows, a color of their own" {
  expect between(key().text(), "fill='", "'").map(fill => meaning(fill))
    == ["direct sun", "shade", "too close to call", "unknown", "sun down", "usable window"]
}

test "a bar paints each spell in the color that the key gives its sunlight" {
  spells = [
    (0, 5, Sunlight.down),
    (5, 7, :blocked),
    (7, 8, :uncertain),
    (8, 15, :direct),
    (15, 24, :unknown),
  ].map(((start, end, sunlight)) => Spell { period: hours(start, end), sunlight })

  // An hour is 20 pixels.
  plan = plan_of(wall)
  expect blocks(bar(plan.site.zone, Day { ..plan.days[0], spells }, []).text()) == [
    "sun down 0–100",
    "shade 100–140",
    "too close to call 140–160",
    "direct sun 160–300",
    "unknown 300–480",
  ]
}

test "a bar marks the part of each window that's in its day, below the sunlight" {
  plan = plan_of(wall)
  day = Day { ..plan.days[0], spells: [Spell { period: hours(0, 24), sunlight: :direct }] }
  drawn = bar(plan.site.zone, day, [hours(-3, 2), hours(9, 10), hours(23, 30)]).text()
  expect blocks(drawn)
    == ["direct sun 0–480", "usable window 0–40", "usable window 180–200", "usable window 460–480"]

  rects = between(drawn, "<rect", "/>")
  expect rects[1..].all(
    rect => number(attribute(rect, "y")) >= number(attribute(rects[0], "height"))
  )
}

test "a bar's labels follow the site's clock, even as it changes" {
  (date, first, last) = each(
    ("2027-06-21", "03:00 at 60", "21:00 at 420"),
    ("2027-03-28", "03:00 at 42", "21:00 at 417"),  // They're 2 and 20 hours into a day of 23.
    ("2027-10-31", "03:00 at 77", "21:00 at 422"),  // They're 4 and 22 hours into a day of 25.
  )
  plan = plan_of("position: 51.5, 0\ntime zone: Europe/London", date)
  found = labels(bar(plan.site.zone, plan.days[0], []).text())
  expect found.size == 7 and found[0] == first and found[6] == last
}

test "a card has the key, a bar with each scene's windows, and a bar for the day" {
  page = card.page(plan_of(wall + "camera: C, 90", rows: "1,S,C,shade,30")).text()
  expect page.contains(key().text())

  day: List<Text> = [
    "sun down 0–123",
    "shade 123–162",
    "too close to call 162–165",
    "direct sun 165–240",
    "unknown 240–362",
    "sun down 362–480",
  ]
  expect between(page, "<td><svg", "</svg>").map(bar => blocks(bar))
    == [day + ["usable window 123–162"], day]
}

test "a window is only marked on its own date's bar" {
  plan = plan_of(wall + "camera: C, 90", "2027-03-20,2027-06-21", "1,S,C,shade,30")
  bars = between(card.page(plan).text(), "<td><svg", "</svg>")
  expect bars.map(bar => bar.count(window_color)) == [1, 0, 0, 0]
}
