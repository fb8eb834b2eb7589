import ./chamber { Term }
import ./days { Span, Timeline }

const reds = 1
const blues = 2
const greens = 3
const always = Span { first: 0, last: days.last_day }

fn of_party(party_id: Int) -> Member { Member { party: Timeline { initial: party_id } } }

// Gives each member a seat, and leaves one more vacant.
fn chamber_of(members: [Member]) -> Chamber {
  var built = Chamber { seats: [], members: Map() }
  for id, member in members {
    built.seats.push(Seat { id, terms: [Term { member_id: id, days: always }] })
    built.members[id] = member
  }

  built.seats.push(Seat { id: members.size, terms: [] })
  built
}

fn vote_on(day: days.Day) -> Vote {
  instructions = Map<Int, Position>.of_pairs([(reds, :aye), (blues, :no), (greens, :abstain)])
  Vote { id: 1, day, wanted: :aye, required_margin: 1, instructions }
}

test "each seat has one standing, even if it has several reasons to be empty" {
  found = forecast(
    chamber_of([
      of_party(reds),
      of_party(blues),
      of_party(greens),
      of_party(99),
      Member {},
      Member { ..of_party(reds), suspensions: [always], pairs: [always], leaves: [always] },
      Member { ..of_party(reds), pairs: [always], leaves: [always] },
      Member { ..of_party(reds), leaves: [always] },
    ]),
    vote_on(5),
  )
  expect found.lines.map(line => line.standing.name).join(" ")
    == "aye no abstain uninstructed uninstructed suspended paired on_leave vacant"
}

test "a switch moves the margin by two, from its own day" {
  var defector = of_party(reds)
  defector.party.add(5, blues)
  house = chamber_of([of_party(reds), defector])
  expect forecast(house, vote_on(4)).margin == 2
  expect forecast(house, vote_on(5)).margin == 0
}

test "the margin is for the answer that the whip wants" {
  house = chamber_of([of_party(blues), of_party(blues), of_party(reds)])
  expect forecast(house, vote_on(5)).margin == -1
  expect forecast(house, Vote { ..vote_on(5), wanted: :no }).margin == 1
}

test "a chamber with no seats has no margin" {
  expect forecast(Chamber { seats: [], members: Map() }, vote_on(5)).margin == 0
}

test "a recall undoes a leave for its own vote, and undoes nothing else" {
  recalled = Member { ..of_party(reds), leaves: [always], recalls: Set.of([1]) }
  house = chamber_of([
    recalled,
    Member { ..recalled, party: Timeline { initial: blues } },
    Member { ..recalled, party: Timeline { initial: none } },
    Member { ..recalled, suspensions: [always] },
    Member { ..recalled, pairs: [always] },
    Member { ..recalled, leaves: [] },
  ])
  lines = forecast(house, vote_on(5)).lines
  expect lines.map(line => line.standing.name).join(" ")
    == "aye no uninstructed suspended paired aye vacant"
  expect lines.filter(line => line.is_recalled).map(line => line.seat_id) == [0, 1, 2]

  same_day = forecast(house, Vote { ..vote_on(5), id: 2 })
  expect same_day.tally.on_leave == 3 and not same_day.lines.any(line => line.is_recalled)
}
