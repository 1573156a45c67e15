// What's printed on the terminal.
import printf
import unicode
import ./plan { Plan }
import ./wording

// Returns the site's name and its card's, and a line for each of its shots.
pub fn of(plan: Plan, file_name: Str) -> Text {
  rows = plan.offers.map(offer => {
    shot = offer.shot
    cells: List<Text> = [
      "  {shot.scene}",
      shot.camera,
      "{shot.request.light.name} for {wording.length(shot.request.minutes)}",
      wording.verdict(offer),
    ]
    cells
  })

  lines = if rows.is_empty() { "  no scenes\n" } else { unicode.format_table(rows, []) }
  "{printf.replace_control_chars(plan.site.name)} ({file_name})\n{lines}"
}
