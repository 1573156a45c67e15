// Finds the runs of minutes that have the light a scene asks for.
import ./angles { Arc, Bearing, degree }
import ./skyline { Skyline, Sunlight }
import ./sun { Patch }

pub table Light | label: Str {
  behind        | "light from behind"
  side          | "light from the side"
  shade         | "open shade"
}

pub type Length = Int where it >= 1  // In minutes.

// The light that a scene wants, and for how long, from a camera that faces this way.
pub data Request { light: Light, facing: Bearing, minutes: Length }

pub data Minute { sun: Patch, sunlight: Sunlight }

// The minutes of a list from `start` up to, but not including, `end`. A track turns a usable one
// into a window, which is a Period.
pub data Span { start: Size, end: Size } where start < end

pub fn Span.minutes(self) -> Int { @end - @start }

// A higher sun is top light, whichever way the camera faces.
pub const highest_sun = 60 * degree

// Whether the sun is where the request needs it, whatever the skyline does.
pub fn Request.suits(self, sun: Patch) -> Bool {
  claim result == @is_placed(sun)

  // These are measured clockwise from the way that the camera faces.
  first = angles.clockwise(@facing, sun.arc.start)
  last = first + sun.arc.width

  // An arc that starts in the right place and goes too far has a bearing just past an edge.
  proof bearing_counts(self, sun, sun.arc.start)
  proof bearing_counts(self, sun, angles.bearing_of(@facing + 45_01))
  proof bearing_counts(self, sun, angles.bearing_of(@facing + 135_01))
  proof bearing_counts(self, sun, angles.bearing_of(@facing + 315_01))
  is_within = match @light {
    :behind => last <= 45 * degree or (315 * degree <= first and last <= 405 * degree)
    :side => (45 * degree <= first and last <= 135 * degree)
      or (225 * degree <= first and last <= 315 * degree)
    :shade => return true
  }

  is_within and sun.top <= highest_sun
}

pub fn Request.is_met_by(self, minute: Minute) -> Bool {
  claim if result {
    minute.sunlight == if @light == :shade { :blocked } else { :direct }
  }

  claim if result { @is_placed(minute.sun) }

  // No minute that has the light is turned down.
  claim if minute.sunlight == (if @light == :shade { :blocked } else { :direct }) {
    if @is_placed(minute.sun) { result }
  }

  match minute.sunlight {
    :direct => @light != :shade and @suits(minute.sun)
    :blocked => @light == :shade
    :uncertain | :unknown | :down => false
  }
}

pub fn find_spans(minutes: [Minute], request: Request) -> List<Span> {
  // Each span is long enough, and every minute in it meets the request.
  claim every span in result { is_usable(minutes, request, span) }

  // No usable time is left out, or split between two spans.
  claim every usable: Span {
    if is_usable(minutes, request, usable) {
      any span in result { span.start <= usable.start and usable.end <= span.end }
    }
  }

  // They're in order, and no minute is offered twice.
  claim every i in 1..result.size { result[i - 1].end < result[i].start }

  var found = List<Span>(), start = 0
  for at, minute in minutes {
    invariant 0 <= start <= at
    invariant every i in start..at { request.is_met_by(minutes[i]) }

    // The current run began just after a minute that failed, so no span can reach across it.
    invariant start == 0 or not request.is_met_by(minutes[start - 1])
    invariant every usable: Span {
      if usable.start < start and is_usable(minutes, request, usable) {
        any span in found { span.start <= usable.start and usable.end <= span.end }
      }
    }

    if request.is_met_by(minute) { continue }
    if at - start >= request.minutes { found.push(Span { start, end: at }) }
    start = at + 1
  }

  if minutes.size - start >= request.minutes { found.push(Span { start, end: minutes.size }) }
  found
}

pub spec fn is_usable(minutes: [Minute], request: Request, span: Span) -> Bool {
  span.end <= minutes.size
    and span.end - span.start >= request.minutes
    and every i in span.start..span.end { request.is_met_by(minutes[i]) }
}

// Whether all of the patch is where README.md's table of lights says.
pub spec fn Request.is_placed(self, sun: Patch) -> Bool {
  (@light == :shade or sun.top <= 60_00) and every bearing: Bearing {
    if sun.arc.has(bearing) { @allows(bearing) }
  }
}

pub spec fn Request.allows(self, bearing: Bearing) -> Bool {
  match @light {
    :behind => angles.between(@facing, bearing) <= 45_00
    :side => 45_00 <= angles.between(@facing, bearing) <= 135_00
    :shade => true
  }
}

proof fn bearing_counts(request: Request, sun: Patch, bearing: Bearing) {
  claim if request.is_placed(sun) and sun.arc.has(bearing) { request.allows(bearing) }
}
