// How well a member has followed the party that they belonged to at each vote.
import json { Json }
import ./chamber { Member, Position, Vote, covers, is_extended, is_kept_away }
import ./days { Change, Timeline }

pub type Verdict = followed | rebelled | absent | excused | uninstructed
pub Verdict is Json

// One member's part in one vote.
pub data Mark { party_id: Int?, instruction: Position?, ballot: Position?, verdict: Verdict }
pub Mark is Json { writes_null = true }

pub fn mark(member: Member, vote: Vote, ballot: Position?) -> Mark {
  claim result.party_id == member.party.on(vote.day)
  claim result.instruction == member.instruction_for(vote) and result.ballot == ballot
  claim (result.verdict is :uninstructed) == (result.instruction is none)

  // A ballot is judged by that instruction alone.
  claim (result.verdict is :rebelled)
    == (ballot is not none and result.instruction is not none and ballot != result.instruction)
  claim if ballot is not none and ballot == result.instruction { result.verdict is :followed }

  // Nobody is marked down for staying away while they were suspended or paired, or on a leave from
  // which they weren't recalled for this vote.
  claim if ballot is none and is_kept_away(member, vote) {
    result.verdict is :excused | :uninstructed
  }

  // Nobody else is let off. Staying away only counts as following if they were told to abstain.
  claim if ballot is none and not is_kept_away(member, vote) and result.instruction is some(told) {
    if told is :abstain { result.verdict is :followed } else { result.verdict is :absent }
  }

  instruction = member.instruction_for(vote)
  Mark {
    party_id: member.party.on(vote.day),
    instruction,
    ballot,
    verdict: judge(instruction, ballot, member.excuse_for(vote) is not none),
  }
}

fn judge(instruction: Position?, ballot: Position?, is_excused: Bool) -> Verdict {
  told = instruction else return :uninstructed
  if ballot is some(cast) {
    return if cast == told { :followed } else { :rebelled }
  }

  if is_excused { return :excused }

  // Staying away is one way to abstain.
  if told is :abstain { :followed } else { :absent }
}

// Recording a switch never changes the mark for a vote that came before it. It may end or
// restore a pair, but not on the vote's day (`pairing.switch_leaves_earlier_days_alone`).
pub proof fn switch_leaves_the_past_alone(
  before: Member,
  after: Member,
  at: Size,
  switch: Change<Int?>,
  vote: Vote,
  ballot: Position?,
) {
  require at <= before.party.changes.size and vote.day < switch.from
  require after.party.initial == before.party.initial
  require after.party.changes == before.party.changes[..at] + [switch] + before.party.changes[at..]
  require after == Member { ..before, party: after.party, pairs: after.pairs }
  require covers(after.pairs, vote.day) == covers(before.pairs, vote.day)

  claim mark(after, vote, ballot) == mark(before, vote, ballot)
}

// A member's recalls for other votes, even on the same day, don't change their mark for this one.
pub proof fn recall_changes_no_other_mark(
  member: Member,
  recalls: Set<Int>,
  vote: Vote,
  ballot: Position?,
) {
  require recalls.has(vote.id) == member.recalls.has(vote.id)

  claim mark(Member { ..member, recalls }, vote, ballot) == mark(member, vote, ballot)
}

// Extending a leave changes no mark for a vote up to its old last day.
pub proof fn extension_changes_no_earlier_mark(
  before: Member,
  after: Member,
  at: Size,
  vote: Vote,
  ballot: Position?,
) {
  require is_extended(before, after, at) and vote.day <= before.leaves[at].last

  claim mark(after, vote, ballot) == mark(before, vote, ballot)
}

pub type Percent = Decimal(1)

pub data Score {
  followed: Size,
  rebelled: Size,
  absent: Size,
  excused: Size,
  uninstructed: Size,
  percent: Percent?,  // It's none if no vote could be followed or defied.
}

pub Score is Json { writes_null = true }

spec fn is_score_of(found: Score, marks: [Mark]) -> Bool {
  tested = found.followed + found.rebelled + found.absent
  found.followed == marks.count(each => each.verdict is :followed)
    and found.rebelled == marks.count(each => each.verdict is :rebelled)
    and found.absent == marks.count(each => each.verdict is :absent)
    and found.excused == marks.count(each => each.verdict is :excused)
    and found.uninstructed == marks.count(each => each.verdict is :uninstructed)
    and if found.percent is some(percent) {
      tenths = percent.units
      tenths * tested <= 1000 * found.followed < (tenths + 1) * tested
    } else {
      tested == 0
    }
}

pub fn score(marks: [Mark]) -> Score {
  // Each vote is in exactly one of the totals, which is the one for its verdict.
  claim result.followed + result.rebelled + result.absent + result.excused + result.uninstructed
    == marks.size
  claim is_score_of(result, marks)

  // The percentage is rounded down, so it's 100 exactly if the member never let their party down.
  claim if result.percent is some(percent) {
    (percent == 100) == not marks.any(each => each.verdict is :rebelled | :absent)
  }

  followed = marks.count(each => each.verdict is :followed)
  rebelled = marks.count(each => each.verdict is :rebelled)
  absent = marks.count(each => each.verdict is :absent)
  tested = followed + rebelled + absent
  Score {
    followed,
    rebelled,
    absent,
    excused: marks.count(each => each.verdict is :excused),
    uninstructed: marks.count(each => each.verdict is :uninstructed),
    percent: if tested == 0 { none } else { Percent.units(followed * 1000 / tested) },
  }
}

pub data PartyScore { party_id: Int?, score: Score }
pub PartyScore is Json { writes_null = true }

// The parties come in the order of their first marks. Two spells in one party are added together.
pub fn score_by_party(marks: [Mark]) -> List<PartyScore> {
  // Each party's score is made of the votes from the member's time in it, and none is left out.
  claim every party in result {
    is_score_of(party.score, marks.filter(each => each.party_id == party.party_id))
  }

  claim every each in marks { result.any(party => party.party_id == each.party_id) }

  marks
    .group_by(each => each.party_id)
    .map((party_id, theirs) => PartyScore { party_id, score: score(theirs) })
}
