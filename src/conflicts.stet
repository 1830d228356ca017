// A cursor over a draft's conflicts, with their times and places.
import ./airspace { Obstacle }
import ./closures
import ./flights { Flight }
import ./instants { ExactTime }
import ./names { FlightId, Name }
import ./searches
import ./separation
import ./series { Draft, Series }
import ./units { Point }

// Where the other aircraft is at the closest approach.
pub data NearMiss { place: Point, distance: Size, required: Size }

pub type Cause = flight(FlightId, NearMiss) | draft(Name, NearMiss) | closure(Name)

// The time is that of the closest approach to a flight, or of the first entry into a closure.
pub data Conflict { draft: Name, time: Moment, place: Point, cause: Cause }

// It reads a snapshot, and checks one flight at a time, since a whole series may have millions of
// conflicts.
pub type Cursor {
  drafts: List<Draft>,
  checked: Size = 0,
  obstacles: List<Obstacle>,  // what was on file, and the drafts that have been checked
  found: Deque<Conflict> = Deque(),
}

pub data Page { conflicts: List<Conflict>, has_more: Bool }

pub fn Cursor.new(series: Series, take obstacles: List<Obstacle>) -> Cursor {
  Cursor { drafts: series.drafts, obstacles }
}

pub fn Cursor.fetch(edit self, count: Size) -> Page {
  // Look one conflict ahead, to know whether there are more.
  while @found.size <= count and @checked < @drafts.size { @check_next_draft() }

  var conflicts = List<Conflict>()
  while conflicts.size < count { conflicts.push(@found.pop_front() else break) }

  Page { conflicts, has_more: not @found.is_empty() }
}

fn Cursor.check_next_draft(edit self) {
  draft = @drafts[@checked]
  conflicts = searches.run(() => {
    @obstacles
      .filter_map(obstacle => conflict_with(draft, obstacle))
      .sorted_by(conflict => conflict.time)
  })

  for conflict in take conflicts { @found.push_back(conflict) }
  @obstacles.push(:draft(draft.name, draft.flight))
  @checked += 1
}

fn conflict_with(draft: Draft, obstacle: Obstacle) -> Conflict? {
  claim (result is none) == airspace.avoids(draft.flight, 0, obstacle)

  match obstacle {
    :flight(id, other) => conflict_with_flight(draft, other, miss => :flight(id, miss))
    :draft(name, other) => conflict_with_flight(draft, other, miss => :draft(name, miss))
    :closure(name, closure) =>
      conflict_at(draft, try closures.entry(draft.flight, 0, closure), :closure(name))
  }
}

fn conflict_with_flight(draft: Draft, other: Flight, cause: fn(NearMiss) -> Cause) -> Conflict? {
  nearest = try separation.loss(draft.flight, 0, other)
  miss = NearMiss {
    place: other.position_at(nearest.time),
    distance: nearest.distance,
    required: separation.required_distance(draft.flight, other),
  }

  conflict_at(draft, nearest.time, cause(miss))
}

fn conflict_at(draft: Draft, time: ExactTime, take cause: Cause) -> Conflict {
  Conflict {
    draft: draft.name,
    time: Moment.from_ms(time.ms()),
    place: draft.flight.position_at(time),
    cause,
  }
}
