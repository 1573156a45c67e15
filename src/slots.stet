// Finds when each scene could be shot on a date, if the crew had nothing else to do.
import ./hours { Hours }
import ./period { Period }
import ./plan { Day, Offer, Plan }
import ./round_times { Interval, RoundTimes }
import ./scenes { Scene }
import ./site { Camera, Site }

// The scene can go anywhere in this period that starts on a round time, as the period itself does.
// Its prep may begin before the period.
pub data Slot { camera: Camera, period: Period }

// A scene on one date. Its row counts from 0, and its slots are in the order of its cameras.
pub data Candidate {
  row: Size,
  scene: read Scene,
  slots: List<Slot>,
  round_times: RoundTimes,
  fits_unrounded: Bool,  // Whether it would have a slot if it could start at any minute.
}

// Returns a candidate for each scene. One that doesn't fit on this day has no slots.
pub fn on_day(
  plans: [Plan],
  scenes: [Scene],
  hours: Hours,
  round: Interval,
  day: Day,
) -> List<Candidate> {
  claim result.size == scenes.size
  claim every row, candidate in result {
    candidate.row == row and candidate.scene == scenes[row] and candidate.is_true(plans, hours, day)
  }

  claim every candidate in result { candidate.is_rounded(plans, round) }

  open = plans.map(plan => open_periods(plan.site, hours, day))
  var candidates = List<Candidate>()
  for row, scene in scenes {
    at = plan.find(plans, scene.site)
    round_times = RoundTimes { zone: plans[at].site.zone, day: day.period, interval: round }
    (slots, fits_unrounded) = slots_for(plans[at], scene, day, open[at], round_times)
    candidates.push(Candidate { row, scene, slots, round_times, fits_unrounded })
  }

  candidates
}

// Returns the parts of the day that are inside both the hours and the site's permits. It reads the
// clocks at each minute, since they may skip a time or show it twice.
fn open_periods(site: Site, hours: Hours, day: Day) -> List<Period> {
  claim every period in result { is_open_throughout(site, hours, day.period, period) }

  // Clocks that go back across midnight show the date before.
  permits = site.permits.filter(permit => {
    permit.first.day_number() <= day.date.day_number() <= permit.last.day_number() + 1
  })

  var periods = List<Period>()
  for i in 0..day.period.minutes() {
    start = day.period.start + 1m * i
    shown = site.zone.to_local(start)
    is_permitted = site.permits.is_empty() or permits.any(permit => permit.has(shown))
    if not (is_permitted and hours.has(shown.time)) { continue }

    if edit periods.last() is some(previous) and previous.end == start {
      previous.end = start + 1m
    } else {
      periods.push(Period { start, end: start + 1m })
    }
  }

  periods
}

// Also returns whether the scene would fit if its start weren't rounded.
fn slots_for(
  plan: Plan,
  scene: Scene,
  day: Day,
  open: [Period],
  round_times: RoundTimes,
) -> (List<Slot>, Bool) {
  claim every slot in result.0 { slot.is_found(plan, scene, open) }
  claim every slot in result.0 { round_times.has(slot.period.start) }

  var slots = List<Slot>(), fits_unrounded = false
  for camera in scene.cameras {
    invariant every slot in slots { slot.is_found(plan, scene, open) }

    for window in plan.offer_for(scene.shot(camera)).windows_in(day) {
      for allowed in open {
        ready = max(window.start, allowed.start + 1m * scene.prep)
        end = min(window.end, allowed.end)
        if Period { start: ready, end }.minutes() >= scene.minutes { fits_unrounded = true }

        start = round_times.first_from(ready) else continue
        period = Period { start, end }
        if period.minutes() >= scene.minutes { slots.push(Slot { camera, period }) }
      }
    }
  }

  (slots, fits_unrounded)
}

// Whether the scene could be shot in the whole of each slot.
pub spec fn Candidate.is_true(self, plans: [Plan], hours: Hours, day: Day) -> Bool {
  every slot in @slots {
    is_allowed(plans, hours, day.period, @scene, slot.camera, slot.period)
  }
}

// Whether it's one of the candidate's round times, or the start of one of its slots.
pub spec fn Candidate.can_start_at(self, start: Moment) -> Bool {
  @round_times.has(start) or any slot in @slots { slot.period.start == start }
}

// Whether its round times are those of its own site's clocks, and each slot starts on one.
pub spec fn Candidate.is_rounded(self, plans: [Plan], round: Interval) -> Bool {
  @round_times.interval == round
    and any plan in plans {
      plan.site.name == @scene.site and identical(plan.site.zone, @round_times.zone)
    }
    and every slot in @slots { @round_times.has(slot.period.start) }
}

// Whether this period has the scene's light, and its site is open for it and for its prep.
pub spec fn is_allowed(
  plans: [Plan],
  hours: Hours,
  day: Period,
  scene: Scene,
  camera: Camera,
  period: Period,
) -> Bool {
  call = period.start - 1m * scene.prep
  period.start.micros() - call.micros() == 60_000_000 * scene.prep and any plan in plans {
    plan.site.name == scene.site
      and is_offered(plan, scene, camera, period)
      and is_open_throughout(plan.site, hours, day, Period { start: call, end: period.end })
  }
}

// Whether it's one of the scene's cameras, and the period is inside a window for that light and
// view.
pub spec fn is_offered(plan: Plan, scene: Scene, camera: Camera, period: Period) -> Bool {
  scene.cameras.has(camera) and any offer in plan.offers {
    offer.shot.request.light == scene.light
      and offer.shot.request.facing == camera.facing
      and any window in offer.windows { window.covers(period) }
  }
}

// Whether the period is inside the day, and touches none of the day's minutes that are closed.
pub spec fn is_open_throughout(site: Site, hours: Hours, day: Period, period: Period) -> Bool {
  day.covers(period) and every i in 0..day.minutes() {
    start = day.start + 1m * i
    if period.start < start + 1m and start < period.end { is_open(site, hours, start) }
  }
}

// Whether what the site's clocks show is inside the hours, and inside a permit if the site has any.
pub spec fn is_open(site: Site, hours: Hours, moment: Moment) -> Bool {
  shown = site.zone.to_local(moment)
  minute = 60 * shown.time.hour + shown.time.minute
  hours.start <= minute < hours.end
    and (site.permits.size == 0 or any permit in site.permits {
      permit.first <= shown.date <= permit.last and permit.hours.start <= minute < permit.hours.end
    })
}

spec fn Slot.is_found(self, plan: Plan, scene: Scene, open: [Period]) -> Bool {
  is_offered(plan, scene, @camera, @period) and any allowed in open {
    allowed.start.micros() + 60_000_000 * scene.prep <= @period.start.micros()
      and @period.end <= allowed.end
  }
}
