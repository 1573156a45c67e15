// What's printed on the terminal.
import printf
import unicode
import ./plan { Plan }
import ./running_order { RunningOrder }
import ./wording

// Returns the site's name and its card's, and a line for each of its shots.
pub fn of(plan: Plan, file_name: Str) -> Text {
  rows = plan.offers.map(offer => {
    shot = offer.shot
    cells: List<Text> = [
      "  {shot.scene}",
      shot.camera,
      "{shot.request.light.name} for {wording.length(shot.request.minutes)}",
      wording.verdict(offer),
    ]
    cells
  })

  lines = if rows.is_empty() { "  no scenes\n" } else { unicode.format_table(rows, []) }
  "{printf.replace_control_chars(plan.site.name)} ({file_name})\n{lines}"
}

// Returns a line for each booking, and then one for each scene that's left out.
pub fn of_order(order: RunningOrder, file_name: Str) -> Text {
  booked: List<List<Text>> = order.bookings.map(booking => {
    scene = booking.scene
    times = wording.times(booking.zone, booking.day, booking.period)
    ["  {booking.date}", times, scene.name, scene.site, booking.camera.name]
  })

  var lines = "Running order ({file_name})\n{unicode.format_table(booked, [])}"
  if not order.left_out.is_empty() {
    rows: List<List<Text>> = order.left_out.map(left => ["  {left.scene.name}", left.reason.label])
    lines.add("\nLeft out\n{unicode.format_table(rows, [])}")
  }

  lines
}
