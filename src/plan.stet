// Works out everything that goes on a site's card.
import time { Date }
import ./dates { Dates }
import ./scenes { Shot }
import ./site { Site }
import ./track { Period, Spell, Track }
import ./windows { Request }

// A date at the site. It lasts 23 or 25 hours when the clocks change.
pub data Day { date: Date, period: Period, spells: List<Spell> }

// The windows for a shot, in order. The numbers are minutes, and explain why there are no more.
pub data Offer {
  shot: Shot,
  windows: List<Period> = [],
  longest: Int = 0,    // The longest run of the right light, even if it's too short.
  unknown: Int = 0,    // The sun is well placed, but in a direction that wasn't measured.
  uncertain: Int = 0,  // The sun is well placed, but too close to the skyline to call.
}

pub data Plan { site: Site, days: List<Day>, offers: List<Offer> }

// Ignores the shots that are at other sites.
pub fn for_site(site: Site, shots: [Shot], dates: Dates) -> Plan {
  var days = List<Day>()
  var offers = shots.filter(shot => shot.site == site.name).map(shot => Offer { shot })
  for run in dates.runs {
    // One track covers the whole run, so that a window under the midnight sun isn't cut in two.
    track = Track(site.place, site.skyline, period_of(site, run.first, run.last))
    for edit offer in offers { offer.search(track) }
    for date in run.dates() {
      period = period_of(site, date, date)
      days.push(Day { date, period, spells: track.spells(period) })
    }
  }

  Plan { site, days, offers }
}

fn period_of(site: Site, first: Date, last: Date) -> Period {
  Period {
    start: site.zone.start_of_day(first),
    end: site.zone.start_of_day(dates.day_after(last)),
  }
}

fn Offer.search(edit self, track: Track) {
  request = @shot.request
  @windows.append(track.find_windows(request).map(span => track.period_of(span)))
  for span in track.find_windows(Request { ..request, minutes: 1 }) {
    @longest = max(@longest, span.minutes())
  }

  @unknown += track.minutes.count(
    minute => minute.sunlight == :unknown and request.suits(minute.sun)
  )
  @uncertain += track.minutes.count(
    minute => minute.sunlight == :uncertain and request.suits(minute.sun)
  )
}

// Returns the windows that are at least partly in this day.
pub fn Offer.windows_in(self, day: Day) -> [Period] {
  later = @windows[@windows.partition_point(window => window.end <= day.period.start)..]
  later[..later.partition_point(window => window.start < day.period.end)]
}
