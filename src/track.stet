// Follows the sun over a site, a minute at a time.
part proofs/track

import ./period { Period, are_in_order }
import ./skyline { Skyline, Sunlight }
import ./sun { Place }
import ./windows { Minute, Request, Span }

// A period in which the sunlight doesn't change.
pub data Spell { period: Period, sunlight: Sunlight }

// Returns the sun and its light during the minute that begins at this moment.
pub fn minute_at(place: Place, skyline: Skyline, start: Moment) -> Minute {
  claim result.sun == sun.position(place, start + 30s).patch()
  claim result.sunlight == skyline.sunlight(result.sun)

  patch = sun.position(place, start + 30s).patch()
  Minute { sun: patch, sunlight: skyline.sunlight(patch) }
}

pub type Track {
  pub readonly place: Place,
  pub readonly skyline: Skyline,
  pub readonly period: Period,
  pub readonly minutes: List<Minute>,
}
  claim @minutes.size == @period.minutes()
  claim every i, minute in @minutes {
    minute == minute_at(@place, @skyline, @period.start + 1m * i)
  }
  claim every minute in @minutes { minute.sunlight == @skyline.sunlight(minute.sun) }

pub fn Track.new(place: Place, skyline: Skyline, period: Period) -> Track {
  claim identical(result.place, place)
    and identical(result.skyline, skyline)
    and result.period == period

  minutes = List.filled_by(period.minutes(), i => minute_at(place, skyline, period.start + 1m * i))
  Track { place, skyline, period, minutes }
}

// Returns the runs of its minutes that meet the request and are long enough.
fn Track.find_spans(self, request: Request) -> List<Span> {
  claim every span in result { windows.is_usable(@minutes, request, span) }

  // No usable time is left out, split between two spans or offered twice.
  claim every usable: Span {
    if windows.is_usable(@minutes, request, usable) {
      any span in result { span.start <= usable.start and usable.end <= span.end }
    }
  }

  claim every i in 1..result.size { result[i - 1].end < result[i].start }

  // Nobody is sent to shoot in the dark, in sun that a recorded building hides, or in a light that
  // depends on a direction that wasn't measured.
  claim every span in result {
    every i in span.start..span.end {
      spec patch = @minutes[i].sun
      patch.bottom >= 0
        and if request.light == :shade {
          @skyline.hides(patch)
        } else {
          @skyline.is_cleared_by(patch)
        }
    }
  }

  windows.find_spans(@minutes, request)
}

// Returns the times of those runs.
pub fn Track.find_windows(self, request: Request) -> List<Period> {
  claim every window in result {
    window.is_part_of(@period) and is_usable(@place, @skyline, request, window)
  }

  claim every usable: Period {
    if usable.is_part_of(@period) and is_usable(@place, @skyline, request, usable) {
      any window in result { window.covers(usable) }
    }
  }

  claim are_in_order(result)

  spans = @find_spans(request)
  found = spans.map(span => @period_of(span))
  prove every i, span in spans {
    found[i].is_part_of(@period) and is_usable(@place, @skyline, request, found[i])
  } by {
    span_is_period(self, request, span, found[i])
  }

  prove every usable: Period {
    if usable.is_part_of(@period) and is_usable(@place, @skyline, request, usable) {
      any window in found { window.covers(usable) }
    }
  } by {
    spec span = Span {
      start: (usable.start.micros() - @period.start.micros()) / 60_000_000,
      end: (usable.end.micros() - @period.start.micros()) / 60_000_000,
    }

    span_is_period(self, request, span, usable)
  }

  prove every i in 0..spans.size {
    every j in 0..i { spans[j].end < spans[i].start }
  }

  found
}

// Returns the minutes in the longest run of the right light, even if it's too short for the
// request.
pub fn Track.longest_run(self, request: Request) -> Int {
  of_any_length = Request { ..request, minutes: 1 }
  @find_spans(of_any_length).map(span => span.minutes()).max() else 0
}

fn Track.period_of(self, span: Span) -> Period {
  Period { start: @period.start + 1m * span.start, end: @period.start + 1m * span.end }
}

// Whether one of its minutes starts or ends at this moment.
fn Track.has_edge_at(self, moment: Moment) -> Bool {
  @period.start <= moment <= @period.end
    and (moment.micros() - @period.start.micros()) % 60_000_000 == 0
}

// Divides a part of the track wherever its sunlight changes.
pub fn Track.spells(self, period: Period) -> List<Spell> {
  require @has_edge_at(period.start) and @has_edge_at(period.end) and period.start <= period.end

  claim every spell in result { spell.is_true(@place, @skyline) }
  claim is_filled_by(period, result)

  first = Period { start: @period.start, end: period.start }.minutes()
  end = first + period.minutes()
  var at = first, spells = List<Spell>()
  while at < end {
    invariant every spell in spells { spell.is_true(@place, @skyline) }
    invariant is_filled_by(Period { start: period.start, end: @period.start + 1m * at }, spells)

    sunlight = @minutes[at].sunlight
    size = @minutes[at..end].find_where(minute => minute.sunlight != sunlight) else (end - at)
    span = Span { start: at, end: at + size }
    spell = Spell { period: @period_of(span), sunlight }
    proof span_is_spell(self, span, spell)
    spells.push(spell)
    at = span.end
  }

  spells
}

// Whether the spells follow one another from the period's start to its end, in whole minutes.
pub spec fn is_filled_by(period: Period, spells: [Spell]) -> Bool {
  (every i, spell in spells {
    spell.period.is_part_of(period)
      and spell.period.start == if i == 0 { period.start } else { spells[i - 1].period.end }
  })
    and period.end
      == if spells.is_empty() { period.start } else { spells[spells.size - 1].period.end }
}

// Whether the period is long enough, and every minute in it meets the request.
pub spec fn is_usable(place: Place, skyline: Skyline, request: Request, period: Period) -> Bool {
  opaque
  period.minutes() >= request.minutes and every i in 0..period.minutes() {
    request.is_met_by(minute_at(place, skyline, period.start + 1m * i))
  }
}

// Whether every minute of it has the sunlight that it says.
pub spec fn Spell.is_true(self, place: Place, skyline: Skyline) -> Bool {
  opaque
  every i in 0..@period.minutes() {
    minute_at(place, skyline, @period.start + 1m * i).sunlight == @sunlight
  }
}

// Ties the minutes that are offered to the sun's position and the readings, in both directions.
pub proof fn what_meets_a_request(place: Place, skyline: Skyline, request: Request, start: Moment) {
  claim if minute_at(place, skyline, start) returns minute and request.is_met_by(minute) {
    minute.sun.bottom >= 0
      and request.is_placed(minute.sun)
      and if request.light == :shade {
        skyline.hides(minute.sun)
      } else {
        skyline.is_cleared_by(minute.sun)
      }
  }

  claim if minute_at(place, skyline, start) returns minute {
    patch = minute.sun
    is_settled = if request.light == :shade {
      skyline.stays_within(patch.arc, patch.top + 1, 90_00)
    } else {
      skyline.stays_within(patch.arc, -90_00, patch.bottom - 1)
    }

    if patch.bottom >= 0 and request.is_placed(patch) and is_settled { request.is_met_by(minute) }
  }
}
