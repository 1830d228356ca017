// A plain model of the whole server, which shares no code with it. Every flight hovers for a minute
// over one of two spots, and a closure shuts one of them for a minute, unless it's extended. So two
// things conflict just if they have the same spot and share a second.

pub type Team = red | blue | manager
pub type Label = one | two
pub type Spot = west | east
pub type Minute = Int where 0 <= it <= 3

pub type Command =
  | flight(Label, Spot, Minute)
  | amend(Team, Label)
  | amend_both(Label, Label)
  | replan(Label, Spot, Minute)
  | drop(Label)
  | delay(Minute)
  | malformed_delay
  | typo
  | rollback
  | commit
  | commit_anyway
  | cancel(Team, Label)
  | ground(Team, Label)
  | close(Label, Spot, Minute)
  | extend(Label, until: Minute)
  | reopen(Label)

// A flight or a closure. `start` is in seconds after 10:00. An amendment remembers the spot and the
// start that it copied.
data Slot {
  team: Team,
  label: Label,
  spot: Spot,
  start: Int,
  duration: Int = 60,
  copied: (Spot, Int)? = none,
}

fn Slot.id(self) -> Text { "{@team.name}/{@label.name}" }
fn Slot.is_named(self, team: Team, label: Label) -> Bool { @team == team and @label == label }
fn Slot.end(self) -> Int { @start + @duration }
fn Slot.times(self) -> Text { "{timestamp(@start)} {timestamp(@end())}" }
fn Slot.x(self) -> Int { 100 * Int(@spot) }

fn Slot.meets(self, other: Slot, delay: Int = 0) -> Bool {
  @spot == other.spot and @start + delay <= other.end() and other.start <= @end() + delay
}

fn Slot.as_flight(self) -> Text {
  "{@label.name} DEPART {timestamp(@start)} SEPARATION 5 DRIFT 1 FROM {@x()},0,9 HOVER 60"
}

fn Slot.as_closure(self) -> Text { "{@label.name} {@times()} {@x() - 1},-1,0 {@x() + 1},1,20" }

fn timestamp(seconds: Int) -> Text {
  (hour, minute, second) = (10 + seconds / 3600, seconds / 60 % 60, seconds % 60)
  "2040-05-01T{hour}:{minute.zero_pad(2)}:{second.zero_pad(2)}Z"
}

pub type Model {
  pub now: Int = -3600,  // in seconds after 10:00
  drafts: List<Slot> = [],
  in_doubt: Set<Team> = Set(),
  filed: List<Slot> = [],
  closed: List<Slot> = [],
}

pub fn Model.new() -> Model { Model {} }

pub fn Model.restart(edit self) {
  for team in Team.all { @start_afresh(team) }
}

fn Model.start_afresh(edit self, team: Team) {
  @drafts.retain(slot => slot.team != team)
  @in_doubt.swap_remove(team)
}

pub fn Model.is_in_doubt(self, team: Team) -> Bool { @in_doubt.has(team) }

fn Model.refuse_and_doubt(edit self, team: Team, reason: Str) -> Text {
  @in_doubt.add(team)
  reason
}

fn Model.draft_of(self, team: Team) -> List<Slot> { @drafts.filter(slot => slot.team == team) }

pub fn Model.request(self, team: Team, command: Command) -> Text {
  match command {
    :flight(label, spot, minute) => "FLIGHT {new_slot(team, label, spot, minute).as_flight()}"
    :amend(owner, label) => "AMEND {owner.name}/{label.name}"
    :amend_both(first, second) => "AMEND {team.name}/{first.name} {team.name}/{second.name}"
    :replan(label, spot, minute) => "REPLAN {new_slot(team, label, spot, minute).as_flight()}"
    :drop(label) => "DROP {label.name}"
    :delay(minutes) => "DELAY {60 * minutes}"
    :malformed_delay => "DELAY 90s"
    :typo => "DELYA 90"
    :rollback => "ROLLBACK"
    :commit => "COMMIT {@draft_of(team).size}"
    :commit_anyway => "COMMIT {@draft_of(team).size} ANYWAY"
    :cancel(owner, label) => "CANCEL {owner.name}/{label.name}"
    :ground(owner, label) => "CANCEL {owner.name}/{label.name} GROUNDED"
    :close(label, spot, minute) => "CLOSE {new_slot(team, label, spot, minute).as_closure()}"
    :extend(label, until) => "EXTEND {label.name} {timestamp(60 * until)}"
    :reopen(label) => "REOPEN {label.name}"
  }
}

fn new_slot(team: Team, label: Label, spot: Spot, minute: Minute) -> Slot {
  Slot { team, label, spot, start: 60 * minute }
}

// Returns the reply, or for a refusal the word that says why, with any flight that's in the way.
pub fn Model.apply(edit self, team: Team, command: Command) -> Text {
  match command {
    :flight(label, spot, minute) => {
      if @drafts.any(slot => slot.is_named(team, label)) {
        return @refuse_and_doubt(team, "exists")
      }

      @drafts.push(new_slot(team, label, spot, minute))
    }
    :amend(owner, label) => return @amend(team, owner, [label])
    :amend_both(first, second) => return @amend(team, team, [first, second])
    :replan(label, spot, minute) => {
      found = @drafts.find_where(slot => slot.is_named(team, label))
      index = found else return @refuse_and_doubt(team, "missing")
      @drafts[index].spot = spot
      @drafts[index].start = 60 * minute
    }
    :drop(label) => {
      found = @drafts.find_where(slot => slot.is_named(team, label))
      index = found else return @refuse_and_doubt(team, "missing")
      _ = @drafts.remove(index)
    }
    :delay(minutes) => {
      for edit slot in @drafts {
        if slot.team == team { slot.start += 60 * minutes }
      }
    }
    :malformed_delay => return @refuse_and_doubt(team, "bad_seconds")
    :typo => return @refuse_and_doubt(team, "unknown")
    :rollback => @start_afresh(team)
    :commit => return @commit(team, is_sure: not @is_in_doubt(team))
    :commit_anyway => return @commit(team, is_sure: true)
    :cancel(owner, label) => {
      index = @filed.find_where(slot => slot.is_named(owner, label)) else return "missing"
      if team != owner and team != :manager { return "forbidden" }
      flown = @now - @filed[index].start
      if team != :manager and flown >= 0 { return "departed" }
      if 0 <= flown <= 60 { return "airborne" }
      _ = @filed.remove(index)
    }
    :ground(owner, label) => {
      index = @filed.find_where(slot => slot.is_named(owner, label)) else return "missing"
      if team != :manager { return "forbidden" }
      _ = @filed.remove(index)
    }
    :close(label, spot, minute) => {
      closure = new_slot(team, label, spot, minute)
      if team != :manager { return "forbidden" }
      if @closed.any(slot => slot.label == label) { return "exists" }
      if @first_in_way(closure) is some(id) { return "occupied {id}" }
      @closed.push(closure)
    }
    :extend(label, until) => {
      if team != :manager { return "forbidden" }
      index = @closed.find_where(slot => slot.label == label) else return "missing"
      if 60 * until < @closed[index].end() { return "earlier" }
      longer = Slot { ..@closed[index], duration: 60 * until - @closed[index].start }
      if @first_in_way(longer) is some(id) { return "occupied {id}" }
      @closed[index] = longer
    }
    :reopen(label) => {
      if team != :manager { return "forbidden" }
      index = @closed.find_where(slot => slot.label == label) else return "missing"
      _ = @closed.remove(index)
    }
  }

  "OK"
}

fn Model.first_in_way(self, closure: Slot) -> Text? {
  in_the_way = @filed.filter(slot => slot.meets(closure))
  entries = in_the_way.map(slot => (max(slot.start, closure.start), slot.id())).sorted()
  (try entries.first()).1
}

fn Model.amend(edit self, team: Team, owner: Team, labels: [Label]) -> Text {
  var copies = List<Slot>()
  for label in labels {
    found = @filed.find_where(slot => slot.is_named(owner, label))
    original = @filed[found else return @refuse_and_doubt(team, "missing")]
    if owner != team { return @refuse_and_doubt(team, "forbidden") }
    if @now >= original.start { return @refuse_and_doubt(team, "departed") }
    if (@drafts + copies).any(slot => slot.is_named(team, label)) {
      return @refuse_and_doubt(team, "exists")
    }

    copies.push(Slot { ..original, copied: (original.spot, original.start) })
  }

  @drafts.extend(copies)
  "OK"
}

// Why the team's amendments stop a CHECK, a SUGGEST or a COMMIT, if they do.
pub fn Model.hindrance(self, team: Team) -> Text? {
  var has_departed = false
  for ours in @draft_of(team) {
    (spot, start) = ours.copied else continue
    if not @filed.any(
      slot => slot.id() == ours.id() and slot.spot == spot and slot.start == start
    ) {
      return "stale"
    }

    if @now >= start { has_departed = true }
  }

  if has_departed { "departed" } else { none }
}

// The filed flights that this draft doesn't amend.
fn Model.staying(self, draft: [Slot]) -> List<Slot> {
  @filed.filter(slot => not draft.any(ours => ours.copied is not none and ours.id() == slot.id()))
}

fn Model.commit(edit self, team: Team, is_sure: Bool) -> Text {
  draft = @draft_of(team)
  if draft.is_empty() { return "bad_count" }
  if not is_sure { return "unsure" }
  if @hindrance(team) is some(reason) { return reason }
  if draft.any(ours => @staying(draft).any(slot => slot.id() == ours.id())) { return "exists" }
  if draft.any(slot => slot.start < @now) { return "past" }
  if has_self_conflict(draft) { return "self_conflict" }
  if not @is_clear(draft, delay: 0) { return "conflict" }

  @filed = @staying(draft) + draft
  @start_afresh(team)
  "OK {draft.size}"
}

fn has_self_conflict(draft: [Slot]) -> Bool { draft is [first, second] and first.meets(second) }

fn Model.is_clear(self, draft: [Slot], delay: Int) -> Bool {
  not (@staying(draft) + @closed).any(theirs => draft.any(ours => ours.meets(theirs, delay)))
}

pub fn Model.suggestion(self, team: Team, window: Int) -> Text {
  draft = @draft_of(team)
  if @hindrance(team) is some(reason) { return reason }
  if draft.is_empty() { return "empty" }
  if has_self_conflict(draft) { return "self_conflict" }
  for delay in 0..=window {
    if draft.all(slot => slot.start + delay >= @now) and @is_clear(draft, delay) {
      return "OK {delay}"
    }
  }

  "blocked"
}

// The cursor's lines without their numbers, sorted.
pub fn Model.conflicts(self, team: Team) -> List<Text> {
  draft = @draft_of(team)
  var lines = List<Text>()
  for index, ours in draft {
    name = ours.label.name
    for slot in @staying(draft) {
      if ours.meets(slot) { lines.push("{name} FLIGHT {slot.id()}") }
    }

    for slot in @closed {
      if ours.meets(slot) { lines.push("{name} CLOSURE {slot.label.name}") }
    }

    for slot in draft[..index] {
      if ours.meets(slot) { lines.push("{name} DRAFT {slot.label.name}") }
    }
  }

  lines.sorted()
}

// The replies to DRAFT, FLIGHTS and CLOSURES.
pub fn Model.listings(self, team: Team) -> Text {
  [
    @draft_of(team).map(slot => slot.as_flight()),
    @filed.map(slot => "{slot.id()} {slot.times()}").sorted(),
    @closed.map(slot => slot.as_closure()).sorted(),
  ]
    .flat_map(rows => ["OK {rows.size}"] + rows)
    .join("\n")
}
