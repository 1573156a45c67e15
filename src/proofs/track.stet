// Why what holds for a span of a track's minutes holds for the time that it stands for.
part of track

proof fn span_is_spell(track: Track, span: Span, spell: Spell) {
  require span.end <= track.minutes.size and spell.period == track.period_of(span)
  require every i in span.start..span.end { track.minutes[i].sunlight == spell.sunlight }

  claim spell.is_true(track.place, track.skyline)

  prove every i in 0..spell.period.minutes() {
    track.minutes[span.start + i]
      == minute_at(track.place, track.skyline, spell.period.start + 1m * i)
  }
}

proof fn span_is_period(track: Track, request: Request, span: Span, period: Period) {
  require span.end <= track.minutes.size and period == track.period_of(span)

  claim period.is_part_of(track.period)
  claim is_usable(track.place, track.skyline, request, period)
    == windows.is_usable(track.minutes, request, span)

  prove period.minutes() == span.end - span.start
  prove every i in 0..period.minutes() {
    track.minutes[span.start + i] == minute_at(track.place, track.skyline, period.start + 1m * i)
  }

  prove if is_usable(track.place, track.skyline, request, period) {
    every i in span.start..span.end { request.is_met_by(track.minutes[i]) }
  } by {
    prove every i in span.start..span.end { request.is_met_by(track.minutes[i]) } by {
      minute_is_usable(track.place, track.skyline, request, period, i - span.start)
    }
  }
}

proof fn minute_is_usable(
  place: Place,
  skyline: Skyline,
  request: Request,
  period: Period,
  i: Int,
) {
  require is_usable(place, skyline, request, period) and 0 <= i < period.minutes()

  claim request.is_met_by(minute_at(place, skyline, period.start + 1m * i))
}
