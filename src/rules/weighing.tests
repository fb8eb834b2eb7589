import ./chamber { Member, Position, Seat, Term }
import ./days { Timeline }

// Members 0 to 2 are told to vote aye, and member 3 no.
fn house() -> Chamber {
  var built = Chamber { seats: [], members: Map() }
  for id in 0..4 {
    term = Term { member_id: id, days: Span { first: 0, last: 99 } }
    built.seats.push(Seat { id, terms: [term] })
    built.members[id] = Member { party: Timeline { initial: if id < 3 { 1 } else { 2 } } }
  }

  built
}

fn vote_on(day: days.Day, required_margin: Int) -> Vote {
  instructions = Map<Int, Position>.of_pairs([(1, :aye), (2, :no)])
  Vote { id: day, day, wanted: :aye, required_margin, instructions }
}

fn is_safe(votes: [Vote], member_id: Int) -> Bool {
  weigh(house(), votes, member_id, Span { first: 5, last: 7 }).is_safe
}

test "a margin that's met exactly is kept" {
  expect is_safe([vote_on(6, 1)], 0) and not is_safe([vote_on(6, 2)], 0)
}

test "one short vote on any of the leave's days is enough, in whatever order they come" {
  day = each(4, 5, 7, 8)
  expect is_safe([vote_on(6, 1), vote_on(day, 2), vote_on(6, 0)], 0) == (day is 4 | 8)
}

test "a leave with no votes on its days is safe" { expect is_safe([], 0) }

test "an opponent's leave is safe only if the margin is there afterward" {
  expect is_safe([vote_on(6, 3)], 3) and not is_safe([vote_on(6, 4)], 3)
}

test "a leave for a vote that has been held is never safe" {
  expect not is_safe([Vote { ..vote_on(6, 0), is_held: true }], 0)
}

// What a leave would do to the vote on day 6, when another member is on leave and recalled for it.
fn effect_beside_recall(recalled_id: Int, member_id: Int, required_margin: Int) -> (Int, Finding) {
  var recalled = house()
  edit member = recalled.members.get(recalled_id) else panic("the house has that member")
  member.leaves.push(Span { first: 5, last: 7 })
  member.recalls.add(6)
  weighed = weigh(recalled, [vote_on(6, required_margin)], member_id, Span { first: 6, last: 6 })
  effect = weighed.effects[0]
  expect weighed.is_safe == (effect.finding is :keeps_margin)
  (effect.margin_after, effect.finding)
}

test effect_beside_recall {
  0, 1, 0 => (1, :keeps_margin)
  0, 1, 1 => (1, :relies_on_recall)
  0, 1, 2 => (1, :short_of_margin)

  // An opponent's leave may be enough to do without the recall.
  0, 3, 2 => (3, :keeps_margin)
  0, 3, 3 => (3, :relies_on_recall)

  // A member who was recalled, and now votes the other way, counts against the leave.
  3, 1, 1 => (1, :keeps_margin)
  3, 1, 2 => (1, :short_of_margin)

  // A recalled member's own days can be weighed, though they can't be asked for twice.
  0, 0, 2 => (2, :relies_on_recall)
}
