import ./days { Span }

test judge {
  :aye, :aye, false     => :followed
  :aye, :no, false      => :rebelled
  :aye, :abstain, false => :rebelled
  :aye, none, false     => :absent
  :aye, none, true      => :excused
  :aye, :aye, true      => :followed
  :no, :aye, true       => :rebelled
  :abstain, none, false => :followed
  :abstain, none, true  => :excused
  :abstain, :no, false  => :rebelled
  none, :no, false      => :uninstructed
  none, none, true      => :uninstructed
}

// Party 1 is for it, and party 2 against.
fn vote_on(day: days.Day) -> Vote {
  instructions = Map<Int, Position>.of_pairs([(1, :aye), (2, :no)])
  Vote { id: day, day, wanted: :aye, required_margin: 1, instructions, is_held: true }
}

test "a member who always votes aye is scored by each of their parties in turn" {
  var member = Member { party: Timeline { initial: 1 } }
  for (day, party_id) in [(3, some(2)), (4, none), (5, some(1))] { member.party.add(day, party_id) }
  marks = [1, 2, 3, 4, 5].map(day => mark(member, vote_on(day), :aye))

  expect score(marks).percent == 75
  expect score_by_party(marks).map(each => (each.party_id, each.score.followed, each.score.percent))
    == [
      (some(1), 3, some(Percent.units(1000))),
      (some(2), 0, some(Percent.units(0))),
      (none, 0, none),
    ]
}

test "the percentage is rounded down, and leaves out excused votes" {
  member = Member { party: Timeline { initial: 1 }, leaves: [Span { first: 4, last: 4 }] }
  ballots: List<Position?> = [:aye, :aye, none, none]
  marks = List.filled_by(4, at => mark(member, vote_on(at + 1), ballots[at]))
  expect score(marks).percent == 66.6
  expect score([]).percent is none
}

test "a recalled member who stays away is absent from that vote alone, unless otherwise excused" {
  away = Span { first: 4, last: 5 }
  member = Member { party: Timeline { initial: 1 }, leaves: [away], recalls: Set.of([4]) }
  expect mark(member, vote_on(4), none).verdict is :absent
  expect mark(member, Vote { ..vote_on(4), id: 9 }, none).verdict is :excused
  expect mark(Member { ..member, pairs: [away] }, vote_on(4), none).verdict is :excused
  expect mark(Member { ..member, suspensions: [away] }, vote_on(4), none).verdict is :excused
}
