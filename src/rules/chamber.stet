// The chamber's history, as plain values.
import json { Json }
import sql { Row }
import ./days { Day, Span, Timeline }

pub type Side = government | opposition
pub Side is Json
pub Side is Row

// What a party tells its members to do in a vote, and what a member who turns up does.
pub type Position = aye | no | abstain
pub Position is Json
pub Position is Row

pub type Answer = aye | no
pub Answer is Json
pub Answer is Row

pub data Vote {
  id: Int,
  day: Day,
  wanted: Answer,
  required_margin: Int,
  instructions: Map<Int, Position>,  // By party. One that isn't here has a free vote.
  is_held: Bool = false,
}

pub data Member {
  terms: List<Span> = [],
  party: Timeline<Int?> = Timeline { initial: none },
  suspensions: List<Span> = [],
  leaves: List<Span> = [],  // Only those that were granted.
  pairs: List<Span> = [],   // The days on which each is in force.
}

pub data Term { member_id: Int, days: Span }
pub data Seat { id: Int, terms: List<Term> }
pub data Chamber { seats: List<Seat>, members: Map<Int, Member> }

pub type Excuse = suspended | paired | on_leave

pub fn Seat.holder_on(self, day: Day) -> Int? {
  claim (result is none) == not @terms.any(term => term.days.first <= day <= term.days.last)
  claim if result is some(id) {
    @terms.any(term => term.member_id == id and term.days.first <= day <= term.days.last)
  }

  @terms.first_where(term => term.days.has(day))?.member_id
}

pub spec fn covers(spans: [Span], day: Int) -> Bool {
  any span in spans { span.first <= day <= span.last }
}

pub fn Member.has_seat_on(self, day: Day) -> Bool {
  claim result == covers(@terms, day)

  @terms.any(term => term.has(day))
}

pub spec fn is_kept_away(member: Member, day: Int) -> Bool {
  covers(member.suspensions, day) or covers(member.pairs, day) or covers(member.leaves, day)
}

// Why the member isn't expected that day. Where several reasons apply, this is the strictest.
pub fn Member.excuse_on(self, day: Day) -> Excuse? {
  claim (result is not none) == is_kept_away(self, day)

  if @suspensions.any(span => span.has(day)) { return :suspended }
  if @pairs.any(span => span.has(day)) { return :paired }
  if @leaves.any(span => span.has(day)) { return :on_leave }
  none
}

// What the member is told to do, by the party that they belong to on the vote's day.
pub fn Member.instruction_for(self, vote: Vote) -> Position? {
  claim if @party.on(vote.day) is some(party_id) {
    result == vote.instructions.get(party_id)
  } else {
    result is none
  }

  vote.instructions.get(try @party.on(vote.day))
}
