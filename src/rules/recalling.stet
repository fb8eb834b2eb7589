// Who can be called back from leave for a vote.
import sql { Row }
import ./chamber { Chamber, Position, Vote }
import ./forecast { Forecast, Line }

// A member who has a granted leave on the vote's day.
pub data Absentee is Row { member_id: Int, leave_id: Int, is_protected: Bool }

// The absentees are by member.
pub fn candidates(expected: Forecast, vote: Vote, absentees: Map<Int, Absentee>) -> List<Absentee> {
  expected.lines
    .filter(line => line.standing is :on_leave and is_told_wanted(line, vote))
    .filter_map(line => line.member_id)
    .map(id => absentees.get(id) else panic("whoever is on leave has a granted one"))
    .filter(absentee => not absentee.is_protected)
}

fn is_told_wanted(line: Line, vote: Vote) -> Bool {
  wanted: Position = if vote.wanted is :aye { :aye } else { :no }
  line.party_id is some(party_id) and vote.instructions.get(party_id) == wanted
}
