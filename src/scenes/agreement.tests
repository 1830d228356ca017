// Compares the server with the plain model, over generated requests.
import server/scenarios { move_clock }
import ../main { with_server }
import ../model { Command, Label, Minute, Model, Spot, Team }
import ./helpers { clock, lose_power, moment_at, reason_in, refusal_of, send }

with scenarios

// Runs the command on both the server and the model, and compares all that the team can then see.
fn compare(edit expected: Model, team: Team, command: Command) {
  move_clock(moment_at("10:00:00") + 1s * expected.now - clock())
  reply = send(team.name, expected.request(team, command))
  in_the_way = if reply.words().list() is ["ERR", "occupied", id, ..] { " {id}" } else { "" }
  expect reason_in(reply) + in_the_way == expected.apply(team, command)
  expect send(team.name, "DRAFT\nFLIGHTS\nCLOSURES") == expected.listings(team)
  expect refusal_of(team.name, "SUGGEST 121") == expected.suggestion(team, 121)

  if expected.hindrance(team) is some(reason) {
    expect refusal_of(team.name, "CHECK") == reason
    return
  }

  page = send(team.name, "CHECK\nFETCH 99")
  conflicts = page.lines()[2..].map(line => {
    [name, _, _, kind, other, ..] = line.words().list() else panic("{line} isn't a conflict")
    "{name} {kind} {other}"
  })

  expect conflicts.sorted() == expected.conflicts(team)
}

// `file` drafts a flight and commits at once, so that short runs fill the field too.
type Step =
  | send(Team, Command)
  | draft(Team, Label, Spot, Minute)
  | file(Team, Label, Spot, Minute)
  | lose_power

test "the server agrees with a plain model" (steps: [Step; 20]) {
  with_server(() => {
    var expected = Model()
    for step in steps {
      match step {
        :send(team, command) => compare(edit expected, team, command)
        :draft(team, label, spot, minute) =>
          compare(edit expected, team, :flight(label, spot, minute))
        :file(team, label, spot, minute) => {
          compare(edit expected, team, :flight(label, spot, minute))
          compare(edit expected, team, :commit)
          if expected.is_in_doubt(team) { compare(edit expected, team, :commit_anyway) }
        }
        :lose_power => {
          lose_power()
          expected.restart()
        }
      }
    }
  })
}

// With one team, a refusal and a commit often meet in the same draft.
test "the server agrees with the model on when a draft is in doubt" (commands: [Command; 12]) {
  with_server(() => {
    var expected = Model()
    compare(edit expected, :red, :flight(:one, :west, 0))
    for command in commands { compare(edit expected, :red, command) }
    compare(edit expected, :red, :flight(:two, :east, 3))
    compare(edit expected, :red, :commit)
  })
}

// What Red does with its filed flights, and what may happen to them meanwhile.
type Amending =
  | move(Label, Spot, Minute)
  | amend_both
  | add(Label, Spot, Minute)
  | drop(Label)
  | delay(Minute)
  | commit
  | ground(Label)
  | wait

test "the server agrees with the model on amendments, as originals are canceled and depart" (
  steps: [Amending; 10],
) {
  with_server(() => {
    var expected = Model()
    expected.now = 0
    compare(edit expected, :red, :flight(:one, :west, 1))
    compare(edit expected, :red, :flight(:two, :west, 3))
    compare(edit expected, :blue, :flight(:one, :east, 3))
    for team in Team.all { compare(edit expected, team, :commit) }

    for step in steps {
      match step {
        :move(label, spot, minute) => {
          compare(edit expected, :red, :amend(:red, label))
          compare(edit expected, :red, :replan(label, spot, minute))
        }
        :amend_both => compare(edit expected, :red, :amend_both(:two, :one))
        :add(label, spot, minute) => compare(edit expected, :red, :flight(label, spot, minute))
        :drop(label) => compare(edit expected, :red, :drop(label))
        :delay(minutes) => compare(edit expected, :red, :delay(minutes))
        :commit => compare(edit expected, :red, :commit_anyway)
        :ground(label) => compare(edit expected, :manager, :ground(:red, label))
        :wait => expected.now += 60
      }
    }

    compare(edit expected, :red, :commit)
    compare(edit expected, :red, :commit_anyway)
  })
}

type Cancel = (Team, Team, Bool)  // who asks, whose flight it is, and whether it's grounded

test "the server agrees with the model on cancels, as flights depart and land" (
  cancels: [Cancel; 9],
) {
  with_server(() => {
    var expected = Model()
    for minute, team in Team.all {
      compare(edit expected, team, :flight(:one, Spot.all[minute % 2], minute))
      compare(edit expected, team, :commit)
    }

    for index, (team, owner, is_grounded) in cancels {
      expected.now = 30 * (index - 1)
      command: Command = if is_grounded { :ground(owner, :one) } else { :cancel(owner, :one) }
      compare(edit expected, team, command)
    }
  })
}

// What happens at a spot that the manager has closed.
type Extending = extend(Minute) | extend_as(Team, Label, Minute) | file(Minute) | ground | wait

test "the server agrees with the model on extensions, as flights are filed, fly and are canceled" (
  steps: [Extending; 8],
) {
  with_server(() => {
    var expected = Model()
    expected.now = 0
    compare(edit expected, :manager, :close(:one, :west, 0))

    for step in steps {
      match step {
        :extend(until) => compare(edit expected, :manager, :extend(:one, until))
        :extend_as(team, label, until) => compare(edit expected, team, :extend(label, until))
        :file(minute) => {
          compare(edit expected, :red, :flight(:one, :west, minute))
          compare(edit expected, :red, :commit)
          compare(edit expected, :red, :rollback)
        }
        :ground => compare(edit expected, :manager, :ground(:red, :one))
        :wait => expected.now += 100
      }
    }
  })
}

test "the server agrees with the model on which of two flights is in a closure's way" (
  owners: [(Team, Label); 2],
) {
  with_server(() => {
    var expected = Model()
    for index, (team, label) in owners {
      compare(edit expected, team, :flight(label, :west, 2 * index))
      compare(edit expected, team, :commit)
    }

    for minute in 0..=3 {
      compare(edit expected, :manager, :close(:one, :west, minute))
    }
  })
}
