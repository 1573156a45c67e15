// Draws a day as a bar from midnight to midnight.
import markup
import zone as zones { Zone }
import ./period { Period }
import ./plan { Day }
import ./skyline { Sunlight }

// The bar is drawn at three minutes to a pixel.
const width = 480.0

pub const ink = "#1f2733"
pub const window_color = "#1d8a4e"

pub table color(sunlight: Sunlight) -> Str {
  :direct    => "#ffd45e"
  :blocked   => "#6f84a3"
  :uncertain => "#c9d3e0"
  :unknown   => "#f0c9e4"
  :down      => "#232b3d"
}

// The sunlight is along the top, and the windows are marked below it.
pub fn bar(zone: Zone, day: Day, windows: [Period]) -> Html {
  var shapes = day.spells.map(spell => block(day, spell.period, 0, 14, color(spell.sunlight)))
  for window in windows { shapes.push(block(day, window, 15, 6, window_color)) }

  label_y = if windows.is_empty() { 25 } else { 31 }
  for hour in 0..day.period.minutes().ceil_div(60) {
    moment = day.period.start + 1h * hour
    shown = zone.to_local(moment).time
    if shown.hour == 0 or shown.hour % 3 != 0 { continue }
    x = x_of(day, moment).to_fixed(1)
    shapes.push("<text x='{x}' y='{label_y}'>{zone.format("%H:%M", moment)}</text>")
  }

  """
    <svg viewBox="0 0 480 {label_y + 2}" width="480" height="{label_y + 2}" font-size="10"
      text-anchor="middle" fill="#566070" aria-hidden="true">{shapes}</svg>
    """
}

// Draws the part of the period that's in the day.
fn block(day: Day, period: Period, y: Int, height: Int, fill: Str) -> Html {
  left = x_of(day, max(period.start, day.period.start))
  size = x_of(day, min(period.end, day.period.end)) - left
  "<rect x='{left.to_fixed(1)}' y='{y}' width='{size.to_fixed(1)}' height='{height}' fill='{fill}'/>"
}

fn x_of(day: Day, moment: Moment) -> F64 {
  width * (moment - day.period.start).float_seconds() / F64(60 * day.period.minutes())
}

// Says what the colors mean.
pub fn key() -> Html {
  var items = Sunlight.all.map(sunlight => key_item(color(sunlight), sunlight.label))
  items.push(key_item(window_color, "usable window"))
  "<p class='key'>{items}</p>"
}

fn key_item(fill: Str, label: Str) -> Html {
  "<span><svg width='14' height='14'><rect width='14' height='14' fill='{fill}'/></svg> {label}</span>"
}
