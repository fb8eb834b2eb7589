const reds = 1
const blues = 2
const greens = 3
const agreed = Span { first: 10, last: 20 }

// The Greens govern with the Reds until day 15, and then go into opposition.
fn sides() -> Sides {
  var wavering = Timeline<Side?> { initial: :government }
  wavering.add(15, :opposition)
  Map.of_pairs([
    (reds, Timeline<Side?> { initial: :government }),
    (blues, Timeline<Side?> { initial: :opposition }),
    (greens, wavering),
  ])
}

fn member(party_id: Int, switches: [(Day, Int?)] = []) -> Member {
  var built = Member { terms: [Span { first: 0, last: 99 }], party: Timeline { initial: party_id } }
  for (day, joined) in switches { built.party.add(day, joined) }
  built
}

fn lapse_of(one: Member, other: Member) -> Lapse? { lapse(one, other, sides(), agreed) }

test "a pair ends when one joins the other's side, however briefly" {
  day = each(10, 12, 20)
  visitor = member(blues, [(day, reds), (day + 1, blues)])
  expect lapse_of(member(reds), visitor) == Lapse { day, cause: :same_side }
}

test "a switch outside its days doesn't end it" {
  expect lapse_of(member(reds), member(reds, [(10, blues), (21, reds)])) is none
}

test "it ends when a whole party crosses over" {
  expect lapse_of(member(greens), member(blues)) == Lapse { day: 15, cause: :same_side }
}

test "it survives a swap of sides, and a spell with no party" {
  expect lapse_of(member(reds, [(12, blues)]), member(blues, [(12, reds)])) is none
  expect lapse_of(member(reds, [(12, none)]), member(blues, [(13, none)])) is none
}

test "it ends in one party that has no side, but not in two such parties" {
  (centre, fringe) = (4, 5)
  expect lapse_of(member(reds, [(12, centre)]), member(blues, [(13, centre)]))
    == Lapse { day: 13, cause: :same_side }
  expect lapse_of(member(reds, [(12, centre)]), member(blues, [(13, fringe)])) is none
}

test "it ends with a member's seat, unless they're returned at once" {
  next_term = each(13, 14)
  returned = Member {
    ..member(reds),
    terms: [Span { first: next_term, last: 99 }, Span { first: 0, last: 12 }],
  }

  expect lapse_of(member(blues), returned)
    == if next_term == 13 { none } else { Lapse { day: 13, cause: :seat_lost } }
}

test "an open pair can run to the end of the calendar" {
  always = Span { first: 0, last: days.last_day }
  (one, other) =
    (Member { ..member(reds), terms: [always] }, Member { ..member(blues), terms: [always] })
  expect lapse(one, other, sides(), always) is none
}

test "only government and opposition are opposed" {
  expect are_opposed(member(greens), member(blues), sides(), 14)
  expect not are_opposed(member(greens), member(blues), sides(), 15)
  expect not are_opposed(member(reds), Member {}, sides(), 14)
}
