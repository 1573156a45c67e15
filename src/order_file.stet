// Writes the running order as a CSV file.
import csv
import ./running_order { RunningOrder }
import ./wording

pub const name = "running-order.csv"

pub fn text(order: RunningOrder) -> Text {
  // It will be opened in a spreadsheet, where no name should run as a formula.
  var writer = csv.Writer.for_people(',', line_ending: :lf)
  writer.write_row(["date", "call", "start", "end", "scene", "site", "camera", "light", "note"])
  for booking in order.bookings {
    scene = booking.scene
    writer.write_row([
      "{booking.date}",
      wording.time_in(booking.zone, booking.day, booking.call),
      wording.time_in(booking.zone, booking.day, booking.period.start),
      wording.time_in(booking.zone, booking.day, booking.period.end),
      scene.name,
      scene.site,
      booking.camera.name,
      scene.light.name,
      "",
    ])
  }

  for left in order.left_out {
    scene = left.scene
    writer.write_row([
      "",
      "",
      "",
      "",
      scene.name,
      scene.site,
      "",
      scene.light.name,
      left.reason.label,
    ])
  }

  writer.take_text()
}
