// Finds when each scene could be shot on a date, if the crew had nothing else to do.
import ./hours { Hours }
import ./period { Period }
import ./plan { Day, Offer, Plan }
import ./round_times { Interval, RoundTimes }
import ./scenes { Scene }
import ./site { Camera, Site }

// The scene can go anywhere in this period that starts on a round time, as the period itself does.
// Its prep may begin before the period.
pub data Slot { camera: Camera, period: Period }

// A scene on one date. Its row counts from 0, and its slots are in the order of its cameras.
pub data Candidate { row: Size, scene: read Scene, slots: List<Slot>, round_times: RoundTimes }

// A date, and the parts of it in which the crew can work at each plan's site, in the plans' order.
// Finding those is slow, so it's done once for all of the scenes.
pub data WorkDay { day: read Day, open: List<List<Period>> }

pub fn work_day(plans: [Plan], hours: Hours, day: read Day) -> WorkDay {
  from day

  claim result.day == day and result.is_true(plans, hours)

  WorkDay { day, open: plans.map(plan => open_periods(plan.site, hours, day)) }
}

// Returns a candidate for each scene. One that doesn't fit on this day has no slots.
pub fn WorkDay.candidates(
  self,
  plans: [Plan],
  scenes: [Scene],
  round: Interval,
) -> List<Candidate> {
  claim result.size == scenes.size
  claim every row, candidate in result { candidate.row == row and candidate.scene == scenes[row] }
  claim every hours: Hours {
    if @is_true(plans, hours) {
      every candidate in result { candidate.is_true(plans, hours, @day) }
    }
  }

  claim every candidate in result { candidate.is_rounded(plans, round) }

  var candidates = List<Candidate>()
  for row, scene in scenes {
    at = plan.position(plans, scene.site)
    round_times = @round_times(plans[at].site, round)
    slots = slots_for(plans[at], scene, @day, @open[at], round_times)
    candidates.push(Candidate { row, scene, slots, round_times })
  }

  candidates
}

// Whether the scene would have a slot on any of these days, with this rounding.
pub fn fits_alone(plans: [Plan], scene: Scene, work_days: [WorkDay], round: Interval) -> Bool {
  at = plan.position(plans, scene.site)
  for camera in scene.cameras {
    offer = plans[at].offer_for(scene.request(camera))
    for work in work_days {
      round_times = work.round_times(plans[at].site, round)
      for window in offer.windows_in(work.day) {
        if work.open[at].any(allowed => room_in(window, allowed, scene, round_times) is not none) {
          return true
        }
      }
    }
  }

  false
}

fn WorkDay.round_times(self, site: Site, interval: Interval) -> RoundTimes {
  from site

  RoundTimes { zone: site.zone, day: @day.period, interval }
}

// Returns the parts of the day that are inside both the hours and the site's permits. It reads the
// clocks at each minute, since they may skip a time or show it twice.
fn open_periods(site: Site, hours: Hours, day: Day) -> List<Period> {
  claim every period in result { is_open_throughout(site, hours, day.period, period) }

  // Clocks that go back across midnight show the date before.
  permits = site.permits.filter(permit => {
    permit.first.day_number() <= day.date.day_number() <= permit.last.day_number() + 1
  })

  var periods = List<Period>()
  for i in 0..day.period.minutes() {
    start = day.period.start + 1m * i
    shown = site.zone.to_local(start)
    is_permitted = site.permits.is_empty() or permits.any(permit => permit.has(shown))
    if not (is_permitted and hours.has(shown.time)) { continue }

    if edit periods.last() is some(previous) and previous.end == start {
      previous.end = start + 1m
    } else {
      periods.push(Period { start, end: start + 1m })
    }
  }

  periods
}

fn slots_for(
  plan: Plan,
  scene: Scene,
  day: Day,
  open: [Period],
  round_times: RoundTimes,
) -> List<Slot> {
  claim every slot in result { slot.is_found(plan, scene, open) }
  claim every slot in result { round_times.has(slot.period.start) }

  var slots = List<Slot>()
  for camera in scene.cameras {
    invariant every slot in slots { slot.is_found(plan, scene, open) }

    for window in plan.offer_for(scene.request(camera)).windows_in(day) {
      for allowed in open {
        period = room_in(window, allowed, scene, round_times) else continue
        slots.push(Slot { camera, period })
      }
    }
  }

  slots
}

// Returns the part of a window that starts on a round time, and leaves the scene and its prep
// inside the allowed period. Returns none if that's too short for the scene.
fn room_in(window: Period, allowed: Period, scene: Scene, round_times: RoundTimes) -> Period? {
  claim if result is some(room) {
    window.covers(room)
      and allowed.start.micros() + 60_000_000 * scene.prep <= room.start.micros()
      and room.end <= allowed.end
      and round_times.has(room.start)
  }

  ready = max(window.start, allowed.start + 1m * scene.prep)
  room = Period { start: try round_times.first_from(ready), end: min(window.end, allowed.end) }
  if room.minutes() >= scene.minutes { room } else { none }
}

// Whether each plan's site is open throughout each of its periods.
pub spec fn WorkDay.is_true(self, plans: [Plan], hours: Hours) -> Bool {
  @open.size == plans.size and every at, plan in plans {
    every period in @open[at] { is_open_throughout(plan.site, hours, @day.period, period) }
  }
}

// Whether the scene could be shot in the whole of each slot.
pub spec fn Candidate.is_true(self, plans: [Plan], hours: Hours, day: Day) -> Bool {
  every slot in @slots {
    is_allowed(plans, hours, day.period, @scene, slot.camera, slot.period)
  }
}

// Whether it's one of the candidate's round times, or the start of one of its slots.
pub spec fn Candidate.can_start_at(self, start: Moment) -> Bool {
  @round_times.has(start) or any slot in @slots { slot.period.start == start }
}

// Whether its round times are those of its own site's clocks, and each slot starts on one.
pub spec fn Candidate.is_rounded(self, plans: [Plan], round: Interval) -> Bool {
  @round_times.interval == round
    and any plan in plans {
      plan.site.name == @scene.site and identical(plan.site.zone, @round_times.zone)
    }
    and every slot in @slots { @round_times.has(slot.period.start) }
}

// Whether this period has the scene's light, and its site is open for it and for its prep.
pub spec fn is_allowed(
  plans: [Plan],
  hours: Hours,
  day: Period,
  scene: Scene,
  camera: Camera,
  period: Period,
) -> Bool {
  call = period.start - 1m * scene.prep
  period.start.micros() - call.micros() == 60_000_000 * scene.prep and any plan in plans {
    plan.site.name == scene.site
      and is_offered(plan, scene, camera, period)
      and is_open_throughout(plan.site, hours, day, Period { start: call, end: period.end })
  }
}

// Whether it's one of the scene's cameras, and the period is inside a window for that light and
// view.
pub spec fn is_offered(plan: Plan, scene: Scene, camera: Camera, period: Period) -> Bool {
  scene.cameras.has(camera) and any offer in plan.offers {
    offer.shot.request.light == scene.light
      and offer.shot.request.facing == camera.facing
      and any window in offer.windows { window.covers(period) }
  }
}

// Whether the period is inside the day, and touches none of the day's minutes that are closed.
pub spec fn is_open_throughout(site: Site, hours: Hours, day: Period, period: Period) -> Bool {
  day.covers(period) and every i in 0..day.minutes() {
    start = day.start + 1m * i
    if period.start < start + 1m and start < period.end { is_open(site, hours, start) }
  }
}

// Whether what the site's clocks show is inside the hours, and inside a permit if the site has any.
pub spec fn is_open(site: Site, hours: Hours, moment: Moment) -> Bool {
  shown = site.zone.to_local(moment)
  minute = 60 * shown.time.hour + shown.time.minute
  hours.start <= minute < hours.end
    and (site.permits.size == 0 or any permit in site.permits {
      permit.first <= shown.date <= permit.last and permit.hours.start <= minute < permit.hours.end
    })
}

spec fn Slot.is_found(self, plan: Plan, scene: Scene, open: [Period]) -> Bool {
  is_offered(plan, scene, @camera, @period) and any allowed in open {
    allowed.start.micros() + 60_000_000 * scene.prep <= @period.start.micros()
      and @period.end <= allowed.end
  }
}
