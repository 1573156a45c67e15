// Why the offers stay right as each run of dates is added to them.
part of plan

spec fn Offer.is_done(self, site: Site, runs: [Run]) -> Bool {
  @has_only_usable_time(site, runs) and @has_all_usable_time(site, runs)
}

// Whether it has the earlier offer's windows, and then the track's.
spec fn Offer.extends(self, earlier: Offer, track: Track) -> Bool {
  (every window in earlier.windows { @windows.has(window) })
    and (every window in @windows {
      earlier.windows.has(window)
        or (window.is_part_of(track.period)
          and is_usable(track.place, track.skyline, @shot.request, window))
    })
    and every usable: Period {
      if usable.is_part_of(track.period)
          and is_usable(track.place, track.skyline, @shot.request, usable) {
        any window in @windows { window.covers(usable) }
      }
    }
}

proof fn runs_are_in_order(site: Site, dates: Dates, at: Size) {
  require at < dates.runs.size

  spec run = dates.runs[at]
  claim every earlier in dates.runs[..at] {
    period_of(site, earlier.first, earlier.last).end <= period_of(site, run.first, run.last).start
  }
}

proof fn one_more_run(
  site: Site,
  runs: [Run],
  at: Size,
  track: Track,
  before: Offer,
  after: Offer,
) {
  require at < runs.size and before.is_done(site, runs[..at])
  require identical(track.place, site.place) and identical(track.skyline, site.skyline)
  require track.period == period_of(site, runs[at].first, runs[at].last)
  require identical(after.shot, before.shot) and after.extends(before, track)

  claim after.is_done(site, runs[..at + 1])

  adds_only_usable_time(site, runs, at, before, after)
  adds_all_usable_time(site, runs, at, before, after)
}

proof fn adds_only_usable_time(site: Site, runs: [Run], at: Size, before: Offer, after: Offer) {
  require at < runs.size and before.has_only_usable_time(site, runs[..at])
  require identical(after.shot, before.shot)
  require every window in after.windows {
    before.windows.has(window)
      or (window.is_part_of(period_of(site, runs[at].first, runs[at].last))
        and is_usable(site.place, site.skyline, after.shot.request, window))
  }

  claim after.has_only_usable_time(site, runs[..at + 1])
}

proof fn adds_all_usable_time(site: Site, runs: [Run], at: Size, before: Offer, after: Offer) {
  require at < runs.size and before.has_all_usable_time(site, runs[..at])
  require identical(after.shot, before.shot) and after.has_all_usable_time(site, [runs[at]])
  require every window in before.windows { after.windows.has(window) }

  claim after.has_all_usable_time(site, runs[..at + 1])

  prove every usable: Period {
    if any window in before.windows { window.covers(usable) } {
      any window in after.windows { window.covers(usable) }
    }
  }

  prove after.has_all_usable_time(site, runs[..at])
}

proof fn days_follow(site: Site, days: [Day]) {
  require every day in days { 2000 <= day.date.year <= 2099 and day.is_true(site) }
  require every i in 0..days.size {
    every j in 0..i { days[j].date < days[i].date }
  }

  claim follow_one_another(days)
}
