// The chamber's history, as plain values.
import json { Json }
import sql { Row }
import ./days { Day, Span, Timeline }

pub type Side = government | opposition
pub Side is Json
pub Side is Row

// What a party tells its members to do in a vote, and what a member who turns up does.
pub type Position = aye | no | abstain
pub Position is Json
pub Position is Row

pub type Answer = aye | no
pub Answer is Json
pub Answer is Row

pub data Vote {
  id: Int,
  day: Day,
  wanted: Answer,
  required_margin: Int,
  instructions: Map<Int, Position>,  // By party. One that isn't here has a free vote.
  is_held: Bool = false,
}

pub data Member {
  terms: List<Span> = [],
  party: Timeline<Int?> = Timeline { initial: none },
  suspensions: List<Span> = [],
  leaves: List<Span> = [],    // Only those that were granted.
  pairs: List<Span> = [],     // The days on which each is in force.
  recalls: Set<Int> = Set(),  // The ids of the votes for which they're called back from leave.
}

pub data Term { member_id: Int, days: Span }
pub data Seat { id: Int, terms: List<Term> }
pub data Chamber { seats: List<Seat>, members: Map<Int, Member> }

pub type Excuse = suspended | paired | on_leave

pub fn Seat.holder_on(self, day: Day) -> Int? {
  claim (result is none) == not @terms.any(term => term.days.first <= day <= term.days.last)
  claim if result is some(id) {
    @terms.any(term => term.member_id == id and term.days.first <= day <= term.days.last)
  }

  @terms.first_where(term => term.days.has(day))?.member_id
}

pub spec fn covers(spans: [Span], day: Int) -> Bool {
  any span in spans { span.first <= day <= span.last }
}

pub fn Member.has_seat_on(self, day: Day) -> Bool {
  claim result == covers(@terms, day)

  @terms.any(term => term.has(day))
}

pub fn Member.has_leave_on(self, day: Day) -> Bool {
  claim result == covers(@leaves, day)

  @leaves.any(span => span.has(day))
}

// Whether they differ in nothing but that one leave ends later.
pub spec fn is_extended(before: Member, after: Member, at: Size) -> Bool {
  after == Member { ..before, leaves: after.leaves }
    and at < before.leaves.size
    and after.leaves.size == before.leaves.size
    and after.leaves[at].first == before.leaves[at].first
    and after.leaves[at].last >= before.leaves[at].last
    and every other, span in before.leaves { other == at or after.leaves[other] == span }
}

pub spec fn is_kept_away(member: Member, vote: Vote) -> Bool {
  covers(member.suspensions, vote.day)
    or covers(member.pairs, vote.day)
    or (covers(member.leaves, vote.day) and not member.recalls.has(vote.id))
}

// Why the member isn't expected at the vote. Where several reasons apply, this is the strictest.
pub fn Member.excuse_for(self, vote: Vote) -> Excuse? {
  claim (result is not none) == is_kept_away(self, vote)

  if @suspensions.any(span => span.has(vote.day)) { return :suspended }
  if @pairs.any(span => span.has(vote.day)) { return :paired }
  if @has_leave_on(vote.day) and not @recalls.has(vote.id) { return :on_leave }
  none
}

// What the member is told to do, by the party that they belong to on the vote's day.
pub fn Member.instruction_for(self, vote: Vote) -> Position? {
  claim if @party.on(vote.day) is some(party_id) {
    result == vote.instructions.get(party_id)
  } else {
    result is none
  }

  vote.instructions.get(try @party.on(vote.day))
}
