// When a pair may be made, and when it ends before its agreed last day.
import json { Json }
import sql { Row }
import ./chamber { Member, Side }
import ./days { Day, Span, Timeline }

// Each party's side. One that isn't here has never had one.
pub type Sides = Map<Int, Timeline<Side?>>

pub type Cause = same_side | seat_lost
pub Cause is Json
pub Cause is Row

// The day is the first on which the pair no longer binds.
pub data Lapse { day: Day, cause: Cause }

fn side_on(member: Member, sides: Sides, day: Int) -> Side? {
  claim if member.party.on(day) is some(id) and sides.get(id) is some(timeline) {
    result == timeline.on(day)
  } else {
    result is none
  }

  party_id = try member.party.on(day)
  (try sides.get(party_id)).on(day)
}

pub fn are_opposed(one: Member, other: Member, sides: Sides, day: Day) -> Bool {
  claim result
    == (side_on(one, sides, day) == :government and side_on(other, sides, day) == :opposition
      or side_on(one, sides, day) == :opposition and side_on(other, sides, day) == :government)

  side_on(one, sides, day) is some(a) and side_on(other, sides, day) is some(b) and a != b
}

// Whether both have seats that day, and aren't on one side.
spec fn can_bind(one: Member, other: Member, sides: Sides, day: Int) -> Bool {
  (any term in one.terms { term.first <= day <= term.last })
    and (any term in other.terms { term.first <= day <= term.last })
    and (side_on(one, sides, day) is none or side_on(one, sides, day) != side_on(other, sides, day))
}

// Returns none if the pair runs for all of its agreed days.
pub fn lapse(one: Member, other: Member, sides: Sides, agreed: Span) -> Lapse? {
  // Nobody is held to a pair on or after a day when both were on one side, or either had no seat.
  claim every day in agreed.first..=agreed.last {
    if not can_bind(one, other, sides, day) { result is some(found) and found.day <= day }
  }

  // It ends for no other reason.
  claim if result is some(found) {
    agreed.first <= found.day <= agreed.last and not can_bind(one, other, sides, found.day)
  }

  var day: Int = agreed.first
  while day <= agreed.last {
    // The days that are skipped are the same as the last one that was looked at.
    invariant every earlier in agreed.first..day { can_bind(one, other, sides, earlier) }

    one_steady = steady_until(one, sides, day) else return Lapse { day, cause: :seat_lost }
    other_steady = steady_until(other, sides, day) else return Lapse { day, cause: :seat_lost }
    if side_on(one, sides, day) is some(side) and side_on(other, sides, day) == side {
      return Lapse { day, cause: :same_side }
    }

    day = min(one_steady, other_steady)
  }

  none
}

// The next day on which the member's seat or side may change, or none if they have no seat now.
fn steady_until(member: Member, sides: Sides, day: Day) -> Int? {
  claim (result is none) == not any term in member.terms { term.first <= day <= term.last }
  claim if result is some(next) {
    next > day and every later in day..next {
      side_on(member, sides, later) == side_on(member, sides, day)
        and any term in member.terms { term.first <= later <= term.last }
    }
  }

  term = try member.terms.first_where(each => each.has(day))
  next = min(term.last + 1, member.party.next_change(day))
  if member.party.on(day) is some(party_id) and sides.get(party_id) is some(timeline) {
    return min(next, timeline.next_change(day))
  }

  next
}
