// Follows the sun over a site, a minute at a time.
import ./skyline { Skyline, Sunlight }
import ./sun { Place }
import ./windows { Minute, Request, Span }

// The time from `start` up to, but not including, `end`.
pub data Period { start: Moment, end: Moment }

pub fn Period.minutes(self) -> Int { (@end - @start).seconds() / 60 }

pub fn Period.overlaps(self, other: Period) -> Bool { @start < other.end and other.start < @end }

// A period in which the sunlight doesn't change.
pub data Spell { period: Period, sunlight: Sunlight }

pub type Track { skyline: Skyline, start: Moment, pub readonly minutes: List<Minute> }
  claim every minute in @minutes { minute.sunlight == @skyline.sunlight(minute.sun) }

pub fn Track.new(place: Place, skyline: Skyline, period: Period) -> Track {
  claim result.skyline == skyline

  minutes = List.filled_by(period.minutes(), i => {
    patch = sun.position(place, period.start + 1m * i + 30s).patch()
    Minute { sun: patch, sunlight: skyline.sunlight(patch) }
  })

  Track { skyline, start: period.start, minutes }
}

pub fn Track.find_windows(self, request: Request) -> List<Span> {
  claim every window in result { windows.is_usable(@minutes, request, window) }

  // Nobody is sent to shoot in the dark, in sun that a recorded building hides, or in a light that
  // depends on a direction that wasn't measured.
  claim every window in result {
    every i in window.start..window.end {
      spec patch = @minutes[i].sun
      patch.bottom >= 0
        and if request.light == :shade {
          @skyline.hides(patch)
        } else {
          @skyline.is_cleared_by(patch)
        }
    }
  }

  windows.find(@minutes, request)
}

pub fn Track.period_of(self, span: Span) -> Period {
  Period { start: @start + 1m * span.start, end: @start + 1m * span.end }
}

// Divides a part of the track wherever its sunlight changes.
pub fn Track.spells(self, period: Period) -> List<Spell> {
  var at = Period { start: @start, end: period.start }.minutes(), spells = List<Spell>()
  for alike in @minutes[at..at + period.minutes()].chunks_by(minute => minute.sunlight) {
    span = Span { start: at, end: at + alike.size }
    spells.push(Spell { period: @period_of(span), sunlight: alike[0].sunlight })
    at = span.end
  }

  spells
}
