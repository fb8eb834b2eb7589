// What each seat is expected to do in a vote.
import json { Json }
import ./chamber {
  Answer, Chamber, Member, Position, Seat, Vote, covers, is_extended, is_kept_away,
}

pub type Standing = aye | no | abstain | uninstructed | suspended | paired | on_leave | vacant
pub Standing is Json

pub data Line {
  seat_id: Int,
  member_id: Int?,
  party_id: Int?,
  standing: Standing,
  is_recalled: Bool,  // Whether a recall is why the holder is expected.
}

pub Line is Json { writes_null = true }

// How many seats have each standing.
pub data Tally {
  aye: Size,
  no: Size,
  abstain: Size,
  uninstructed: Size,
  suspended: Size,
  paired: Size,
  on_leave: Size,
  vacant: Size,
}

pub Tally is Json

pub data Forecast { lines: List<Line>, tally: Tally, margin: Int, margin_without_recalls: Int }

// Whether the seat has a holder who is free to come, and whose party tells them to do this.
pub spec fn will_say(chamber: Chamber, seat: Seat, vote: Vote, position: Position) -> Bool {
  seat.holder_on(vote.day) is some(id)
    and chamber.members.get(id) is some(member)
    and not is_kept_away(member, vote)
    and member.instruction_for(vote) == position
}

pub spec fn expected_margin(chamber: Chamber, vote: Vote) -> Int {
  ayes = chamber.seats.count(seat => will_say(chamber, seat, vote, :aye))
  noes = chamber.seats.count(seat => will_say(chamber, seat, vote, :no))
  if vote.wanted is :aye { ayes - noes } else { noes - ayes }
}

// The same two, as they'd be if nobody were recalled.
pub spec fn will_say_unrecalled(
  chamber: Chamber,
  seat: Seat,
  vote: Vote,
  position: Position,
) -> Bool {
  seat.holder_on(vote.day) is some(id)
    and chamber.members.get(id) is some(member)
    and not is_kept_away(member, vote)
    and not covers(member.leaves, vote.day)
    and member.instruction_for(vote) == position
}

pub spec fn unrecalled_margin(chamber: Chamber, vote: Vote) -> Int {
  ayes = chamber.seats.count(seat => will_say_unrecalled(chamber, seat, vote, :aye))
  noes = chamber.seats.count(seat => will_say_unrecalled(chamber, seat, vote, :no))
  if vote.wanted is :aye { ayes - noes } else { noes - ayes }
}

// Whether the line names the seat, its holder on the vote's day, and their party and standing then.
spec fn describes(line: Line, chamber: Chamber, seat: Seat, vote: Vote) -> Bool {
  line.seat_id == seat.id
    and line.member_id == seat.holder_on(vote.day)
    and if line.member_id is some(id) {
      chamber.members.get(id) is some(member)
        and line.party_id == member.party.on(vote.day)
        and has_standing(member, vote, line.standing)
        and line.is_recalled == (covers(member.leaves, vote.day) and not is_kept_away(member, vote))
    } else {
      line.party_id is none and line.standing is :vacant and not line.is_recalled
    }
}

spec fn has_standing(member: Member, vote: Vote, standing: Standing) -> Bool {
  is_suspended = covers(member.suspensions, vote.day)
  is_paired = covers(member.pairs, vote.day)
  is_free = not is_kept_away(member, vote)
  match standing {
    :aye => is_free and member.instruction_for(vote) == :aye
    :no => is_free and member.instruction_for(vote) == :no
    :abstain => is_free and member.instruction_for(vote) == :abstain
    :uninstructed => is_free and member.instruction_for(vote) is none
    :suspended => is_suspended
    :paired => is_paired and not is_suspended
    :on_leave => not is_free and not is_paired and not is_suspended
    :vacant => false
  }
}

pub fn forecast(chamber: Chamber, vote: Vote) -> Forecast {
  // Every seat has exactly one line, and is in exactly one of the totals.
  claim result.lines.size == chamber.seats.size
  claim every at, seat in chamber.seats { describes(result.lines[at], chamber, seat, vote) }
  claim total(result.tally) == chamber.seats.size

  // Each total counts the lines of its own standing.
  claim every standing: Standing {
    total_for(result.tally, standing) == result.lines.count(line => line.standing == standing)
  }

  claim result.margin == expected_margin(chamber, vote)
  claim result.margin_without_recalls == unrecalled_margin(chamber, vote)

  lines = chamber.seats.map(seat => line_for(chamber, seat, vote))
  tally = tally_of(lines)
  Forecast {
    lines,
    tally,
    margin: margin_for(vote.wanted, tally.aye, tally.no),
    margin_without_recalls: margin_for(
      vote.wanted,
      lines.count(line => line.standing is :aye and not line.is_recalled),
      lines.count(line => line.standing is :no and not line.is_recalled),
    ),
  }
}

fn margin_for(wanted: Answer, ayes: Size, noes: Size) -> Int {
  match wanted {
    :aye => ayes - noes
    :no => noes - ayes
  }
}

fn line_for(chamber: Chamber, seat: Seat, vote: Vote) -> Line {
  claim describes(result, chamber, seat, vote)
  claim (result.standing is :aye) == will_say(chamber, seat, vote, :aye)
  claim (result.standing is :no) == will_say(chamber, seat, vote, :no)

  member_id = seat.holder_on(vote.day) else return Line {
    seat_id: seat.id,
    member_id: none,
    party_id: none,
    standing: :vacant,
    is_recalled: false,
  }

  member = chamber.members.get(member_id) else panic("a seat's holders are loaded with it")
  party_id = member.party.on(vote.day)
  standing = standing_of(member, vote)
  is_expected = standing is :aye | :no | :abstain | :uninstructed
  is_recalled = is_expected and member.has_leave_on(vote.day)
  Line { seat_id: seat.id, member_id, party_id, standing, is_recalled }
}

fn standing_of(member: Member, vote: Vote) -> Standing {
  // Nobody is expected to be present while they're suspended or paired, or on leave and not
  // recalled.
  claim (result is :aye | :no | :abstain | :uninstructed) == not is_kept_away(member, vote)

  match member.excuse_for(vote) {
    some(:suspended) => :suspended
    some(:paired) => :paired
    some(:on_leave) => :on_leave
    none => match member.instruction_for(vote) {
      some(:aye) => :aye
      some(:no) => :no
      some(:abstain) => :abstain
      none => :uninstructed
    }
  }
}

spec fn total(tally: Tally) -> Int {
  tally.aye
    + tally.no
    + tally.abstain
    + tally.uninstructed
    + tally.suspended
    + tally.paired
    + tally.on_leave
    + tally.vacant
}

spec fn total_for(tally: Tally, standing: Standing) -> Int {
  match standing {
    :aye => tally.aye
    :no => tally.no
    :abstain => tally.abstain
    :uninstructed => tally.uninstructed
    :suspended => tally.suspended
    :paired => tally.paired
    :on_leave => tally.on_leave
    :vacant => tally.vacant
  }
}

fn tally_of(lines: [Line]) -> Tally {
  claim total(result) == lines.size

  Tally {
    aye: lines.count(line => line.standing is :aye),
    no: lines.count(line => line.standing is :no),
    abstain: lines.count(line => line.standing is :abstain),
    uninstructed: lines.count(line => line.standing is :uninstructed),
    suspended: lines.count(line => line.standing is :suspended),
    paired: lines.count(line => line.standing is :paired),
    on_leave: lines.count(line => line.standing is :on_leave),
    vacant: lines.count(line => line.standing is :vacant),
  }
}

// Whether two chambers differ in nothing but their members' recalls.
spec fn differ_only_in_recalls(one: Chamber, other: Chamber) -> Bool {
  one.seats == other.seats and every id: Int {
    if one.members.get(id) is some(member) {
      other.members.get(id) is some(same)
        and same.party == member.party
        and same.suspensions == member.suspensions
        and same.leaves == member.leaves
        and same.pairs == member.pairs
    } else {
      other.members.get(id) is none
    }
  }
}

pub spec fn has_recall(house: Chamber, member_id: Int, vote: Vote) -> Bool {
  house.members.get(member_id) is some(member) and member.recalls.has(vote.id)
}

// Recalls for other votes, even on the same day, change nothing in this one's forecast.
pub proof fn recall_changes_no_other_vote(
  before: Chamber,
  after: Chamber,
  vote: Vote,
  seat: Seat,
  line: Line,
) {
  require differ_only_in_recalls(before, after)
  require every id: Int { has_recall(after, id, vote) == has_recall(before, id, vote) }

  claim describes(line, after, seat, vote) == describes(line, before, seat, vote)
  claim expected_margin(after, vote) == expected_margin(before, vote)
}

// The margin without recalls is the one that the vote would have if all of them were removed.
pub proof fn unrecalled_margin_is_real(before: Chamber, after: Chamber, vote: Vote) {
  require differ_only_in_recalls(before, after)
  require every id: Int { not has_recall(after, id, vote) }

  claim unrecalled_margin(before, vote) == expected_margin(after, vote)
}

// Extending a leave changes nothing in the forecast of a vote up to its old last day.
pub proof fn extension_changes_no_earlier_vote(
  before: Chamber,
  after: Chamber,
  member_id: Int,
  at: Size,
  vote: Vote,
  seat: Seat,
  line: Line,
) {
  require after.seats == before.seats
  require every id: Int {
    if id != member_id { identical(after.members.get(id), before.members.get(id)) }
  }

  require before.members.get(member_id) is some(member)
    and after.members.get(member_id) is some(changed)
    and is_extended(member, changed, at)
    and vote.day <= member.leaves[at].last

  claim describes(line, after, seat, vote) == describes(line, before, seat, vote)
  claim expected_margin(after, vote) == expected_margin(before, vote)

  prove every each in before.seats {
    will_say(after, each, vote, :aye) == will_say(before, each, vote, :aye)
      and will_say(after, each, vote, :no) == will_say(before, each, vote, :no)
  }
}
