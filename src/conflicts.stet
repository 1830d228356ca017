// A cursor over a draft's conflicts, with their times and places.
import ./airspace { Obstacle }
import ./closures
import ./flights { Flight }
import ./instants { ExactTime }
import ./names { FlightId, Name }
import ./searches
import ./separation
import ./series { Draft, Series }
import ./units { Point }

// Where the other aircraft is at the closest approach.
pub data NearMiss { place: Point, distance: Size, required: Size }

pub type Cause = flight(FlightId, NearMiss) | draft(Name, NearMiss) | closure(Name)

// The time is that of the closest approach to a flight, or of the first entry into a closure.
pub data Conflict { draft: Name, time: Moment, place: Point, cause: Cause }

// Whom a conflict is between, by their names.
pub spec data Pair { draft: Name, other: Party }
pub spec type Party = flight(FlightId) | draft(Name) | closure(Name)

pub spec fn Conflict.pair(self) -> Pair {
  other: Party = match @cause {
    :flight(id, _) => :flight(id)
    :draft(name, _) => :draft(name)
    :closure(name) => :closure(name)
  }

  Pair { draft: @draft, other }
}

spec fn pair_of(draft: Draft, obstacle: Obstacle) -> Pair {
  other: Party = match obstacle {
    :flight(id, _) => :flight(id)
    :draft(name, _) => :draft(name)
    :closure(name, _) => :closure(name)
  }

  Pair { draft: draft.name, other }
}

pub spec fn times_listed(pair: Pair, conflicts: [Conflict]) -> Int {
  conflicts.count(conflict => conflict.pair() == pair)
}

spec fn times_queued(pair: Pair, queue: Deque<Conflict>) -> Int {
  queue.count(conflict => conflict.pair() == pair)
}

spec fn times_met(pair: Pair, draft: Draft, obstacles: [Obstacle]) -> Int {
  obstacles.count(
    obstacle => pair_of(draft, obstacle) == pair and not airspace.avoids(draft.flight, 0, obstacle)
  )
}

// How often a full listing has the pair. Each draft is set against the obstacles and the drafts
// before it.
pub spec fn times_due(pair: Pair, drafts: [Draft], obstacles: [Obstacle]) -> Int {
  next = drafts.first() else return 0
  times_met(pair, next, obstacles)
    + times_due(pair, drafts[1..], obstacles + [Obstacle.draft(next.name, next.flight)])
}

// It reads a snapshot, and checks one flight at a time, since a whole series may have millions of
// conflicts.
pub type Cursor {
  drafts: List<Draft>,
  checked: Size = 0,
  obstacles: List<Obstacle>,  // what was on file, and the drafts that have been checked
  found: Deque<Conflict> = Deque(),
}
  claim @checked <= @drafts.size

pub spec fn Cursor.times_left(self, pair: Pair) -> Int {
  times_queued(pair, @found) + times_due(pair, @drafts[@checked..], @obstacles)
}

pub data Page { conflicts: List<Conflict>, has_more: Bool }

pub fn Cursor.new(series: Series, take obstacles: List<Obstacle>) -> Cursor {
  claim every pair: Pair {
    result.times_left(pair) == times_due(pair, series.drafts, old obstacles)
  }

  Cursor { drafts: series.drafts, obstacles }
}

pub fn Cursor.fetch(edit self, count: Size) -> Page {
  // **Each conflict once.** What's left goes down by just what the page lists, and a fetch that
  // gives up loses nothing.
  claim every pair: Pair {
    listed = if succeeds { times_listed(pair, result.conflicts) } else { 0 }
    @times_left(pair) == (old self).times_left(pair) - listed
  }

  // Every page but the last is full, and nothing is left after that one.
  claim if succeeds {
    if result.has_more {
      result.conflicts.size == count
    } else {
      result.conflicts.size <= count and every pair: Pair { @times_left(pair) == 0 }
    }
  }

  // Look one conflict ahead, to know whether there are more.
  while @found.size <= count and @checked < @drafts.size { @check_next_draft() }

  var conflicts = List<Conflict>()
  while conflicts.size < count { conflicts.push(@found.pop_front() else break) }

  Page { conflicts, has_more: not @found.is_empty() }
}

fn Cursor.check_next_draft(edit self) {
  proved require @checked < @drafts.size
  claim every pair: Pair { @times_left(pair) == (old self).times_left(pair) }

  draft = @drafts[@checked]
  conflicts = searches.run(() => conflicts_of(draft, @obstacles))
  queue_all(edit @found, conflicts)
  @obstacles.push(:draft(draft.name, draft.flight))
  @checked += 1
}

fn queue_all(edit queue: Deque<Conflict>, take conflicts: List<Conflict>) {
  claim every pair: Pair {
    times_queued(pair, queue) == times_queued(pair, old queue) + times_listed(pair, old conflicts)
  }

  for conflict in take conflicts { queue.push_back(conflict) }
}

fn conflicts_of(draft: Draft, obstacles: [Obstacle]) -> List<Conflict> {
  claim every pair: Pair {
    times_listed(pair, result) == times_met(pair, draft, obstacles)
  }

  claim every i in 1..result.size { result[i - 1].time <= result[i].time }

  obstacles
    .filter_map(obstacle => conflict_with(draft, obstacle))
    .sorted_by(conflict => conflict.time)
}

fn conflict_with(draft: Draft, obstacle: Obstacle) -> Conflict? {
  claim (result is none) == airspace.avoids(draft.flight, 0, obstacle)
  claim if result is some(conflict) { conflict.pair() == pair_of(draft, obstacle) }

  match obstacle {
    :flight(id, other) => conflict_with_flight(draft, other, miss => :flight(id, miss))
    :draft(name, other) => conflict_with_flight(draft, other, miss => :draft(name, miss))
    :closure(name, closure) =>
      conflict_at(draft, try closures.entry(draft.flight, 0, closure), :closure(name))
  }
}

fn conflict_with_flight(draft: Draft, other: Flight, cause: fn(NearMiss) -> Cause) -> Conflict? {
  nearest = try separation.loss(draft.flight, 0, other)
  miss = NearMiss {
    place: other.position_at(nearest.time),
    distance: nearest.distance,
    required: separation.required_distance(draft.flight, other),
  }

  conflict_at(draft, nearest.time, cause(miss))
}

fn conflict_at(draft: Draft, time: ExactTime, take cause: Cause) -> Conflict {
  Conflict {
    draft: draft.name,
    time: Moment.from_ms(time.ms()),
    place: draft.flight.position_at(time),
    cause,
  }
}
