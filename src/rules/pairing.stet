// When a pair may be made, and when it ends before its agreed last day.
import json { Json }
import sql { Row }
import ./chamber { Member, Side, covers }
import ./days { Day, Span, Timeline }

// Each party's side. One that isn't here has never had one.
pub type Sides = Map<Int, Timeline<Side?>>

pub type Cause = same_side | seat_lost
pub Cause is Json
pub Cause is Row

// The day is the first on which the pair no longer binds.
pub data Lapse { day: Day, cause: Cause }

fn side_on(member: Member, sides: Sides, day: Int) -> Side? {
  claim if member.party.on(day) is some(id) and sides.get(id) is some(timeline) {
    result == timeline.on(day)
  } else {
    result is none
  }

  party_id = try member.party.on(day)
  (try sides.get(party_id)).on(day)
}

pub fn are_opposed(one: Member, other: Member, sides: Sides, day: Day) -> Bool {
  claim result
    == (side_on(one, sides, day) == :government and side_on(other, sides, day) == :opposition
      or side_on(one, sides, day) == :opposition and side_on(other, sides, day) == :government)

  side_on(one, sides, day) is some(a) and side_on(other, sides, day) is some(b) and a != b
}

// Two members of one party are on one side, even if it's with neither government nor opposition.
fn are_on_one_side(one: Member, other: Member, sides: Sides, day: Day) -> Bool {
  (one.party.on(day) is some(party_id) and other.party.on(day) == party_id)
    or (side_on(one, sides, day) is some(side) and side_on(other, sides, day) == side)
}

// Whether both have seats that day, and share neither a party nor a side.
spec fn can_bind(one: Member, other: Member, sides: Sides, day: Int) -> Bool {
  (any term in one.terms { term.first <= day <= term.last })
    and (any term in other.terms { term.first <= day <= term.last })
    and (one.party.on(day) is none or one.party.on(day) != other.party.on(day))
    and (side_on(one, sides, day) is none or side_on(one, sides, day) != side_on(other, sides, day))
}

// Returns none if the pair runs for all of its agreed days.
pub fn lapse(one: Member, other: Member, sides: Sides, agreed: Span) -> Lapse? {
  // Nobody is held to a pair on or after a day when both were on one side, or either had no seat.
  claim every day in agreed.first..=agreed.last {
    if not can_bind(one, other, sides, day) { result is some(found) and found.day <= day }
  }

  // Nobody is kept away to cancel out a colleague, who takes the same instructions as they do.
  claim every day in agreed.first..=agreed.last {
    if one.party.on(day) is some(party_id) and other.party.on(day) == party_id {
      is_over_by(result, day)
    }
  }

  // It ends for no other reason.
  claim if result is some(found) {
    agreed.first <= found.day <= agreed.last and not can_bind(one, other, sides, found.day)
  }

  // The cause that's given is the real one. If both apply, it's the lost seat.
  claim if result is some(found) {
    (found.cause is :same_side) == (covers(one.terms, found.day) and covers(other.terms, found.day))
  }

  var day: Int = agreed.first
  while day <= agreed.last {
    // The days that are skipped are the same as the last one that was looked at.
    invariant every earlier in agreed.first..day { can_bind(one, other, sides, earlier) }

    one_steady = steady_until(one, sides, day) else return Lapse { day, cause: :seat_lost }
    other_steady = steady_until(other, sides, day) else return Lapse { day, cause: :seat_lost }
    if are_on_one_side(one, other, sides, day) { return Lapse { day, cause: :same_side } }

    day = min(one_steady, other_steady)
  }

  none
}

spec fn is_over_by(found: Lapse?, day: Int) -> Bool { found is some(end) and end.day <= day }

spec fn agree_until(before: Member, after: Member, day: Int) -> Bool {
  after.terms == before.terms and every earlier: Int {
    if earlier <= day { after.party.on(earlier) == before.party.on(earlier) }
  }
}

// Whether a pair has lapsed by some day doesn't depend on the parties that its members join later.
// So a switch can't take away the excuse for an absence that came before it.
pub proof fn switch_leaves_earlier_days_alone(
  before: (Member, Member),
  after: (Member, Member),
  sides: Sides,
  agreed: Span,
  day: Day,
) {
  require agree_until(before.0, after.0, day) and agree_until(before.1, after.1, day)

  claim is_over_by(lapse(after.0, after.1, sides, agreed), day)
    == is_over_by(lapse(before.0, before.1, sides, agreed), day)
}

// The next day on which the member's seat, party or side may change, or none if they have no seat.
fn steady_until(member: Member, sides: Sides, day: Day) -> Int? {
  claim (result is none) == not any term in member.terms { term.first <= day <= term.last }
  claim if result is some(next) {
    next > day and every later in day..next {
      member.party.on(later) == member.party.on(day)
        and side_on(member, sides, later) == side_on(member, sides, day)
        and any term in member.terms { term.first <= later <= term.last }
    }
  }

  term = try member.terms.first_where(each => each.has(day))
  next = min(term.last + 1, member.party.next_change(day))
  if member.party.on(day) is some(party_id) and sides.get(party_id) is some(timeline) {
    return min(next, timeline.next_change(day))
  }

  next
}
