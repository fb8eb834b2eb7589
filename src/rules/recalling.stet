// Who can be called back from leave for a vote, and in what order.
import sql { Row }
import ./chamber { Position, Vote }
import ./forecast { Forecast, Line }

// A member who has a granted leave on the vote's day.
pub data Absentee is Row {
  member_id: Int,
  name: Text,
  leave_id: Int,
  is_protected: Bool,
  is_recalled_that_day: Bool,
  days_recalled: Size,  // How many different days they have recalls on.
}

// A required margin may be the largest Int, so what it's short by may not fit in one.
pub data Plan { shortfall: u64, is_enough: Bool, candidates: List<Absentee> }

// The absentees are by member.
pub fn plan(expected: Forecast, vote: Vote, absentees: Map<Int, Absentee>) -> Plan {
  claim result.shortfall == max(vote.required_margin - expected.margin, 0)

  // It's enough exactly if one more vote from each candidate would keep the margin.
  claim result.is_enough == (expected.margin + result.candidates.size >= vote.required_margin)

  // Nobody is called back from a protected leave, or for a vote in which they wouldn't help.
  claim every candidate in result.candidates {
    not candidate.is_protected and any line in expected.lines {
      would_help(line, vote) and line.member_id is some(id) and absentees.get(id) == candidate
    }
  }

  // Nobody else is left out.
  claim every line in expected.lines {
    if would_help(line, vote)
        and line.member_id is some(id)
        and absentees.get(id) is some(absentee)
        and not absentee.is_protected {
      result.candidates.has(absentee)
    }
  }

  claim every at, earlier in result.candidates {
    every later in result.candidates[at..] { not is_called_before(later, earlier) }
  }

  candidates = expected.lines
    .filter(line => line.standing is :on_leave and is_told_wanted(line, vote))
    .filter_map(line => line.member_id)
    .map(id => absentees.get(id) else panic("whoever is on leave has a granted one"))
    .filter(absentee => not absentee.is_protected)
    .sorted_by(each => (not each.is_recalled_that_day, each.days_recalled, -each.leave_id))
  shortfall = u64(max(i128(vote.required_margin) - expected.margin, 0))
  Plan { shortfall, is_enough: candidates.size >= shortfall, candidates }
}

fn is_told_wanted(line: Line, vote: Vote) -> Bool {
  wanted: Position = if vote.wanted is :aye { :aye } else { :no }
  line.party_id is some(party_id) and vote.instructions.get(party_id) == wanted
}

// Whether only leave keeps the seat's holder from giving the answer that the whip wants.
spec fn would_help(line: Line, vote: Vote) -> Bool {
  line.standing is :on_leave
    and line.party_id is some(party_id)
    and vote.instructions.get(party_id) is some(told)
    and (told is :aye and vote.wanted is :aye or told is :no and vote.wanted is :no)
}

spec fn is_called_before(one: Absentee, other: Absentee) -> Bool {
  if one.is_recalled_that_day != other.is_recalled_that_day {
    one.is_recalled_that_day
  } else if one.days_recalled != other.days_recalled {
    one.days_recalled < other.days_recalled
  } else {
    one.leave_id > other.leave_id
  }
}
