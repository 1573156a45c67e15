// Works out everything that goes on a site's card.
part proofs/plan

import time { Date }
import ./dates { Dates, Run }
import ./period { Period, are_in_order }
import ./scenes { Shot }
import ./site { Site }
import ./track { Spell, Track, is_filled_by, is_usable, minute_at }
import ./windows { Request }

// A date at the site. It lasts 23 or 25 hours when the clocks change, and is empty if they skip it.
pub data Day { date: Date, period: Period, spells: List<Spell> }

// The windows for a shot, in order. The numbers are minutes, and explain why there are no more.
pub type Offer {
  pub readonly shot: Shot,
  pub readonly windows: List<Period> = [],
  pub readonly longest: Int = 0,    // The longest run of the right light, even if it's too short.
  pub readonly unknown: Int = 0,    // The sun is well placed, but in an unmeasured direction.
  pub readonly uncertain: Int = 0,  // The sun is well placed, but too close to the skyline to call.
}
  claim are_in_order(@windows)

// Only `for_site` makes one, so its claims hold for every plan that's printed.
pub type Plan {
  pub readonly site: Site,
  pub readonly days: List<Day>,
  pub readonly offers: List<Offer>,
}
  claim follow_one_another(@days)

// Ignores the shots that are at other sites.
pub fn for_site(site: Site, shots: [Shot], dates: Dates) -> Plan {
  claim identical(result.site, site)
  claim result.offers.map(offer => offer.shot) == shots.filter(shot => shot.site == site.name)
  claim every offer in result.offers { offer.has_only_usable_time(site, dates.runs) }
  claim every offer in result.offers { offer.has_all_usable_time(site, dates.runs) }

  // The days are the shooting dates, and they give the true sunlight for each of their minutes.
  claim result.days.map(day => day.date) == dates.runs.flat_map(run => run.dates())
  claim every day in result.days { day.is_true(site) }

  var days = List<Day>()
  wanted = shots.filter(shot => shot.site == site.name)
  var offers = wanted.map(shot => Offer { shot })
  for at, run in dates.runs {
    invariant days.map(day => day.date) == dates.runs[..at].flat_map(earlier => earlier.dates())
    invariant every day in days { day.is_true(site) }
    invariant every i in 0..days.size {
      every j in 0..i { days[j].date < days[i].date }
    }

    invariant every day in days {
      any earlier in dates.runs[..at] { earlier.first <= day.date <= earlier.last }
    }

    invariant every i, offer in offers {
      offer.shot == wanted[i] and offer.is_done(site, dates.runs[..at])
    }

    // One track covers the whole run, so that a window under the midnight sun isn't cut in two.
    track = Track(site.place, site.skyline, period_of(site, run.first, run.last))
    proof runs_are_in_order(site, dates, at)
    for i in 0..offers.size {
      invariant every j in 0..i { offers[j].is_done(site, dates.runs[..at + 1]) }
      invariant every j in i..offers.size { offers[j].is_done(site, dates.runs[..at]) }

      spec before = offers[i]
      offers[i].search(track)
      proof one_more_run(site, dates.runs, at, track, before, offers[i])
    }

    days.append(days_of(site, run, track))
  }

  proof days_follow(site, days)
  Plan { site, days, offers }
}

pub fn find(plans: [Plan], site_name: Str) -> read Plan {
  from plans

  plans[position(plans, site_name)]
}

// Returns the position of a site's plan.
pub fn position(plans: [Plan], site_name: Str) -> Size {
  plans.find_where(plan => plan.site.name == site_name) else panic("every site has a plan")
}

// Shots with the same request have the same windows, so the first of them serves for all.
pub fn Plan.offer_for(self, request: Request) -> read Offer {
  @offers.first_where(offer => offer.shot.request == request)
    else panic("a plan has all of its site's shots")
}

fn days_of(site: Site, run: Run, track: Track) -> List<Day> {
  proved require identical(track.place, site.place) and identical(track.skyline, site.skyline)

  claim result.map(day => day.date) == run.dates()
  claim every day in result { day.is_true(site) }

  run.dates().map(date => {
    period = period_of(site, date, date)
    Day { date, period, spells: track.spells(period) }
  })
}

// Returns the time from when the site's clocks first show one date, until they pass the other.
fn period_of(site: Site, first: Date, last: Date) -> Period {
  claim if 2000 <= first.year <= 2099 {
    site.zone.to_local(result.start).date >= first and every moment: Moment {
      if moment < result.start { site.zone.to_local(moment).date < first }
    }
  }

  claim if 2000 <= last.year <= 2099 {
    site.zone.to_local(result.end).date > last and every moment: Moment {
      if moment < result.end { site.zone.to_local(moment).date <= last }
    }
  }

  Period {
    start: site.zone.start_of_day(first),
    end: site.zone.start_of_day(dates.day_after(last)),
  }
}

// Whether the two sites' clocks show the same time, whenever it's a shooting date at either.
pub fn have_same_clocks(a: Site, b: Site, dates: Dates) -> Bool {
  periods = dates.runs.flat_map(run => {
    [period_of(a, run.first, run.last), period_of(b, run.first, run.last)]
  })

  for period in periods {
    var at = period.start
    while at < period.end {
      if a.zone.offset_at(at).seconds != b.zone.offset_at(at).seconds { return false }
      at = min(a.zone.next_change(at) else period.end, b.zone.next_change(at) else period.end)
    }
  }

  true
}

fn Offer.search(edit self, track: Track) {
  proved require every window in @windows { window.end <= track.period.start }

  claim identical(@shot, old @shot) and @extends(old self, track)

  request = @shot.request
  @windows.append(track.find_windows(request))
  @longest = max(@longest, track.longest_run(request))
  @unknown += track.minutes.count(
    minute => minute.sunlight == :unknown and request.suits(minute.sun)
  )
  @uncertain += track.minutes.count(
    minute => minute.sunlight == :uncertain and request.suits(minute.sun)
  )
}

// Returns the windows that are at least partly in this day.
pub fn Offer.windows_in(self, day: Day) -> [Period] {
  claim every window: Period {
    result.has(window) == (@windows.has(window) and window.overlaps(day.period))
  }

  // Nobody is sent to shoot on a date that has none of the window's time.
  claim every window in result {
    max(window.start, day.period.start) < min(window.end, day.period.end)
  }

  if day.period.is_empty() { return @windows[..0] }

  later = @windows[@windows.partition_point(window => window.end <= day.period.start)..]
  later[..later.partition_point(window => window.start < day.period.end)]
}

// Each window is in a run of shooting dates, is long enough, and has the light in every minute.
pub spec fn Offer.has_only_usable_time(self, site: Site, runs: [Run]) -> Bool {
  every window in @windows {
    is_usable(site.place, site.skyline, @shot.request, window)
      and any run in runs { window.is_part_of(period_of(site, run.first, run.last)) }
  }
}

// Any such time is offered, in one piece.
pub spec fn Offer.has_all_usable_time(self, site: Site, runs: [Run]) -> Bool {
  every run in runs {
    every usable: Period {
      if usable.is_part_of(period_of(site, run.first, run.last))
          and is_usable(site.place, site.skyline, @shot.request, usable) {
        any window in @windows { window.covers(usable) }
      }
    }
  }
}

pub spec fn Day.is_true(self, site: Site) -> Bool {
  @period == period_of(site, @date, @date)
    and is_filled_by(@period, @spells)
    and every spell in @spells { spell.is_true(site.place, site.skyline) }
}

pub spec fn follow_one_another(days: [Day]) -> Bool {
  every i in 0..days.size {
    every j in 0..i {
      days[j].date < days[i].date and days[j].period.end <= days[i].period.start
    }
  }
}
