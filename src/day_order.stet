// Puts one date's scenes in order, and gives each its time.
import time { Date }
import zone { Zone }
import ./period { Period }
import ./plan { Day }
import ./scenes { Minutes, Scene }
import ./site { Camera }
import ./slots { Candidate }

// The search's time doubles with each scene, so raising this would soon make it slow.
pub const max_scenes = 10

pub data Booking {
  row: Size,
  scene: Scene,
  camera: Camera,
  zone: Zone,  // Its own site's, which names its times.
  date: Date,
  day: Period,     // All of that date.
  call: Moment,    // When the prep begins.
  period: Period,  // The scene itself.
}

// An exact time for a scene, inside one of its slots.
data Placement { camera: Camera, period: Period }

// Where the crew is after some of the day's scenes, and when it's free. It begins at no site.
data Progress { site: Str? = none, free: Moment, moves: Int = 0 }

// Whether these scenes can all be booked on the day, in some order.
pub fn can_book(candidates: [Candidate], day: Day, move: Minutes) -> Bool {
  candidates.size <= max_scenes
    and Progress { free: day.period.start }.best_ending(candidates, move) is not none
}

// Takes scenes that `can_book` accepts, in the list's order. Returns their bookings in time order.
pub fn book(candidates: [Candidate], day: Day, move: Minutes) -> List<Booking> {
  claim every booking in result {
    any candidate in candidates { booking.is_made_from(candidate, day) }
  }

  claim are_apart(result, move)

  // No scene is lost or repeated.
  claim every row: Size {
    result.count(booking => booking.row == row) == candidates.count(other => other.row == row)
  }

  var left = copy candidates, bookings = List<Booking>()
  var progress = Progress { free: day.period.start }
  while not left.is_empty() {
    invariant every candidate in left {
      any given in candidates { identical(given, candidate) }
    }

    invariant every booking in bookings { progress.has_finished(booking, move) }
    invariant every row: Size {
      bookings.count(booking => booking.row == row) + left.count(other => other.row == row)
        == candidates.count(other => other.row == row)
    }

    next = left.remove(progress.best_next(left, move))
    found = progress.earliest(next, move) else panic("it was chosen because it fits")
    bookings.push(Booking {
      row: next.row,
      scene: next.scene,
      camera: found.camera,
      zone: next.round_times.zone,
      date: day.date,
      day: day.period,
      call: found.period.start - 1m * next.scene.prep,
      period: found.period,
    })

    progress = progress.after(next.scene, found.period)
  }

  bookings
}

fn Progress.has_to_move(self, scene: Scene) -> Bool { @site is some(site) and site != scene.site }

// Returns the earliest round time for a scene to come next, from the first camera that serves then.
fn Progress.earliest(self, next: Candidate, move: Minutes) -> Placement? {
  claim if result is some(found) { @allows(next, found, move) }

  call = if @has_to_move(next.scene) { @free + 1m * move } else { @free }

  // Each slot starts on a round time too, so the later of the two is round.
  ready = try next.round_times.first_from(call + 1m * next.scene.prep)
  var best: Placement? = none
  for slot in next.slots {
    start = max(slot.period.start, ready)
    if (slot.period.end - start) / 1m < next.scene.minutes { continue }
    if best is some(other) and other.period.start <= start { continue }
    best = Placement {
      camera: slot.camera,
      period: Period { start, end: start + 1m * next.scene.minutes },
    }
  }

  best
}

fn Progress.after(self, scene: read Scene, period: Period) -> Progress {
  Progress {
    site: scene.site,
    free: period.end,
    moves: if @has_to_move(scene) { @moves + 1 } else { @moves },
  }
}

// Returns the position of the first scene that can come next in one of the best orders.
fn Progress.best_next(self, left: [Candidate], move: Minutes) -> Size {
  var choices = List<((Int, Moment), Size)>()
  for at, next in left {
    found = @earliest(next, move) else continue
    others = left.filter(other => other.row != next.row)
    if @after(next.scene, found.period).best_ending(others, move) is some(ending) {
      choices.push((ending, at))
    }
  }

  (choices.min() else panic("these scenes can all be booked")).1
}

// Returns the fewest moves with which these scenes can all follow, and then the earliest finish.
fn Progress.best_ending(self, left: [Candidate], move: Minutes) -> (Int, Moment)? {
  require left.size <= max_scenes

  // An order's key is a bit for each scene that it has done, its last scene and its moves. The crew
  // can always wait, so of the orders with one key, only the one that's free first is kept.
  var orders = Map.of_pairs([((0, 0, @moves), self)])
  for _ in left {
    var longer = Map<(Int, Int, Int), Progress>()
    for (done, _, _), before in orders {
      for at, next in left {
        if done & (1 << at) != 0 { continue }
        found = before.earliest(next, move) else continue
        progress = before.after(next.scene, found.period)
        edit kept = longer.get_or_insert((done | (1 << at), at, progress.moves), progress)
        kept.free = min(kept.free, progress.free)
      }
    }

    orders = longer
  }

  orders.map((_, progress) => (progress.moves, progress.free)).min()
}

// Whether each booking ends by every later one's call, with time to move if they're on one date.
pub spec fn are_apart(bookings: [Booking], move: Minutes) -> Bool {
  every i in 0..bookings.size {
    every j in 0..i { bookings[j].is_done_before(bookings[i], move) }
  }
}

pub spec fn Booking.is_done_before(self, later: Booking, move: Minutes) -> Bool {
  needed = if @date == later.date and @scene.site != later.scene.site { move } else { 0 }
  later.call.micros() >= @period.end.micros() + 60_000_000 * needed
}

pub spec fn Booking.is_made_from(self, candidate: Candidate, day: Day) -> Bool {
  @row == candidate.row
    and @scene == candidate.scene
    and @date == day.date
    and @day == day.period
    and @has_its_minutes()
    and candidate.can_start_at(@period.start)
    and any slot in candidate.slots { slot.camera == @camera and slot.period.covers(@period) }
}

// Whether it has exactly its prep, and then exactly its minutes.
pub spec fn Booking.has_its_minutes(self) -> Bool {
  @period.start.micros() == @call.micros() + 60_000_000 * @scene.prep
    and @period.end.micros() == @period.start.micros() + 60_000_000 * @scene.minutes
}

spec fn Progress.allows(self, next: Candidate, found: Placement, move: Minutes) -> Bool {
  needed = if @has_to_move(next.scene) { move } else { 0 }
  found.period.start.micros() >= @free.micros() + 60_000_000 * (needed + next.scene.prep)
    and found.period.end.micros() == found.period.start.micros() + 60_000_000 * next.scene.minutes
    and next.can_start_at(found.period.start)
    and any slot in next.slots {
      slot.camera == found.camera and slot.period.covers(found.period)
    }
}

// Whether the booking is over, and the crew has had its move if it's now somewhere else.
spec fn Progress.has_finished(self, booking: Booking, move: Minutes) -> Bool {
  needed = if @has_to_move(booking.scene) { move } else { 0 }
  @site is not none and @free.micros() >= booking.period.end.micros() + 60_000_000 * needed
}
