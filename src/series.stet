// The flights that a team is drafting, to file together. They may conflict until they're committed.
import ./flights { Delay, Flight }
import ./names { Name }
import ./refusal { Refusal }
import ./separation
import ./units { last_time }

const max_drafts = 100

// An amendment has an `original`, which is the filed flight of its name as it was when copied.
pub data Draft { name: Name, flight: Flight, original: Flight? = none }

pub type Series { pub readonly drafts: List<Draft> = [] }
  // No two flights have the same name.
  claim every later in 0..@drafts.size {
    every earlier in 0..later { @drafts[earlier].name != @drafts[later].name }
  }

pub fn Series.new() -> Series { Series {} }

pub fn Series.add(edit self, take draft: Draft) fails Refusal {
  claim @drafts == if succeeds { old @drafts + [draft] } else { old @drafts }

  if @drafts.any(other => other.name == draft.name) { fail Refusal.exists }
  if @drafts.size >= max_drafts { fail Refusal.too_many }
  @drafts.push(draft)
}

pub fn Series.replan(edit self, name: Name, flight: Flight) fails Refusal {
  claim succeeds == (old @drafts).any(draft => draft.name == name)

  // Only that flight changes. It keeps its place, and its original if it has one.
  claim @drafts.size == (old @drafts).size and every i, was in old @drafts {
    @drafts[i] == if was.name == name { Draft { ..was, flight } } else { was }
  }

  index = @drafts.find_where(draft => draft.name == name) else fail Refusal.missing
  @drafts[index].flight = flight
}

pub fn Series.remove(edit self, name: Name) fails Refusal {
  claim succeeds == (old @drafts).any(draft => draft.name == name)
  claim @drafts == (old @drafts).filter(draft => draft.name != name)

  index = @drafts.find_where(draft => draft.name == name) else fail Refusal.missing
  _ = @drafts.remove(index)
}

pub spec fn Series.has_flight(self, flight: Flight) -> Bool {
  any draft in @drafts { draft.flight == flight }
}

pub spec fn Series.amends(self, name: Name) -> Bool {
  any draft in @drafts { draft.name == name and draft.original is not none }
}

pub spec fn Series.has_departed_original(self, now: Int) -> Bool {
  any draft in @drafts { draft.original is some(original) and original.departs <= now }
}

pub fn Series.check_not_departed(self, now: Int) fails Refusal {
  claim if @has_departed_original(now) { fails :departed } else { succeeds }

  if @drafts.any(draft => draft.original is some(original) and original.departs <= now) {
    fail Refusal.departed
  }
}

pub spec fn Series.is_separated(self) -> Bool {
  every later in 0..@drafts.size {
    every earlier in 0..later {
      separation.are_separated(@drafts[later].flight, 0, @drafts[earlier].flight)
    }
  }
}

pub fn Series.has_self_conflict(self) -> Bool {
  claim result == not @is_separated()

  for index, draft in @drafts {
    if @drafts[..index].any(
      earlier => separation.loss(draft.flight, 0, earlier.flight) is not none
    ) {
      return true
    }
  }

  false
}

pub fn Series.can_delay(self, delay: Delay) -> Bool {
  @drafts.all(draft => draft.flight.departs + delay <= last_time)
}

// These are the earlier series' flights, with nothing changed but their departures.
pub spec fn Series.is_delayed_from(self, earlier: Series, delay: Delay) -> Bool {
  @drafts.size == earlier.drafts.size and every i, was in earlier.drafts {
    @drafts[i].name == was.name
      and @drafts[i].original == was.original
      and @drafts[i].flight.is_delayed_from(was.flight, delay)
  }
}

// Puts every departure back by the same number of seconds.
pub fn Series.delay(edit self, delay: Delay) fails Refusal {
  claim succeeds == every draft in old @drafts { draft.flight.departs + delay <= last_time }
  claim if succeeds { @is_delayed_from(old self, delay) } else { identical(self, old self) }

  if not @can_delay(delay) { fail Refusal.bad_time }
  for edit draft in @drafts { draft.flight.departs += delay }
}
