// Finds when each scene could be shot on a date, if the crew had nothing else to do.
import ./hours { Hours }
import ./plan { Day, Offer, Plan }
import ./scenes { Scene }
import ./site { Camera, Site }
import ./track { Period }

// The scene can go anywhere in this period. Its prep may begin before the period does.
pub data Slot { camera: Camera, period: Period }

// A scene on one date. Its row counts from 0, and its slots are in the order of its cameras.
pub data Candidate { row: Size, scene: read Scene, slots: List<Slot> }

// Returns a candidate for each scene. One that doesn't fit on this day has no slots.
pub fn on_day(plans: [Plan], scenes: [Scene], hours: Hours, day: Day) -> List<Candidate> {
  open = plans.map(plan => open_periods(plan.site, hours, day))
  var candidates = List<Candidate>()
  for row, scene in scenes {
    at = plan.find(plans, scene.site)
    candidates.push(Candidate { row, scene, slots: slots_for(plans[at], scene, day, open[at]) })
  }

  candidates
}

// Returns the parts of the day that are inside both the hours and the site's permits. It reads the
// clocks at each minute, since they may skip a time or show it twice.
fn open_periods(site: Site, hours: Hours, day: Day) -> List<Period> {
  // Clocks that go back across midnight show the date before.
  permits = site.permits.filter(permit => {
    permit.first.day_number() <= day.date.day_number() <= permit.last.day_number() + 1
  })

  var periods = List<Period>()
  for i in 0..day.period.minutes() {
    start = day.period.start + 1m * i
    shown = site.zone.to_local(start)
    is_permitted = site.permits.is_empty() or permits.any(permit => permit.has(shown))
    if not (is_permitted and hours.has(shown.time)) { continue }

    if edit periods.last() is some(previous) and previous.end == start {
      previous.end = start + 1m
    } else {
      periods.push(Period { start, end: start + 1m })
    }
  }

  periods
}

fn slots_for(plan: Plan, scene: Scene, day: Day, open: [Period]) -> List<Slot> {
  var slots = List<Slot>()
  for camera in scene.cameras {
    for window in plan.offer_for(scene.shot(camera)).windows_in(day) {
      for allowed in open {
        period = Period {
          start: max(window.start, allowed.start + 1m * scene.prep),
          end: min(window.end, allowed.end),
        }

        if period.minutes() >= scene.minutes { slots.push(Slot { camera, period }) }
      }
    }
  }

  slots
}
