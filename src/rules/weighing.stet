// What a leave would do to the votes on its days.
import json { Json }
import ./chamber { Chamber, Vote, covers }
import ./days { Span }
import ./forecast {
  expected_margin, forecast, has_recall, unrecalled_margin, will_say, will_say_unrecalled,
}

// A vote that has been held is `already_held` whatever its margin. Leave for it would excuse an
// absence after the fact, which is for a whip to decide.
pub type Finding = keeps_margin | short_of_margin | relies_on_recall | already_held
pub Finding is Json

pub data Effect {
  vote_id: Int,
  required_margin: Int,
  margin_before: Int,
  margin_after: Int,
  finding: Finding,
}

pub Effect is Json

pub data Weighing { is_safe: Bool, effects: List<Effect> }
pub Weighing is Json

pub fn weigh(before: Chamber, votes: [Vote], member_id: Int, days: Span) -> Weighing {
  // It's safe exactly if every vote on those days is still to come, and would keep its margin
  // both with its recalls and without them.
  claim result.is_safe == every vote in votes {
    if days.first <= vote.day <= days.last {
      not vote.is_held
        and expected_margin(with_leave(before, member_id, days), vote) >= vote.required_margin
        and unrecalled_margin(with_leave(before, member_id, days), vote) >= vote.required_margin
    }
  }

  // The whip is never told that the numbers are there on the strength of the member who'll be away.
  claim every vote in votes {
    if result.is_safe
        and days.first <= vote.day <= days.last
        and not has_recall(before, member_id, vote) {
      margin_without(before, vote, member_id) >= vote.required_margin
    }
  }

  // Nobody is dragged back so that another can go. The numbers are there if this member and
  // everyone else who has leave all stay away, whoever is recalled.
  claim every vote in votes {
    if result.is_safe and days.first <= vote.day <= days.last {
      unrecalled_margin_without(before, vote, member_id) >= vote.required_margin
    }
  }

  // The whip is shown each of those votes, with its real margins.
  spec affected = votes.filter(vote => days.first <= vote.day <= days.last)
  claim result.effects.size == affected.size
  claim every at, vote in affected {
    shows(result.effects[at], vote, before, with_leave(before, member_id, days))
  }

  claim result.is_safe == result.effects.all(effect => effect.finding is :keeps_margin)

  after = with_leave(before, member_id, days)
  prove every vote in votes {
    if days.first <= vote.day <= days.last {
      unrecalled_margin(after, vote) == unrecalled_margin_without(before, vote, member_id)
        and (has_recall(before, member_id, vote)
          or expected_margin(after, vote) == margin_without(before, vote, member_id))
    }
  } by {
    leave_removes_one_member(before, member_id, days, vote)
  }

  effects = votes.filter(vote => days.has(vote.day)).map(vote => effect_on(vote, before, after))
  Weighing { is_safe: effects.all(effect => effect.finding is :keeps_margin), effects }
}

// The chamber as it would be if the leave were granted.
fn with_leave(before: Chamber, member_id: Int, days: Span) -> Chamber {
  claim result.seats == before.seats
  claim every id: Int {
    if id != member_id { identical(result.members.get(id), before.members.get(id)) }
  }

  claim if before.members.get(member_id) is some(member) {
    result.members.get(member_id) is some(changed)
      and identical(changed, chamber.Member { ..member, leaves: member.leaves + [days] })
  }

  var after = copy before

  // Someone who has no seat on any of these days may not have been loaded, and changes no vote.
  if edit after.members.get(member_id) is some(member) { member.leaves.push(days) }
  after
}

spec fn shows(effect: Effect, vote: Vote, before: Chamber, after: Chamber) -> Bool {
  effect.vote_id == vote.id
    and effect.required_margin == vote.required_margin
    and effect.margin_before == expected_margin(before, vote)
    and effect.margin_after == expected_margin(after, vote)
    and (effect.finding is :already_held) == vote.is_held
    and (effect.finding is :short_of_margin)
      == (not vote.is_held and effect.margin_after < vote.required_margin)
    and (effect.finding is :relies_on_recall)
      == (not vote.is_held
        and unrecalled_margin(after, vote) < vote.required_margin <= effect.margin_after)
}

fn effect_on(vote: Vote, before: Chamber, after: Chamber) -> Effect {
  claim shows(result, vote, before, after)
  claim (result.finding is :keeps_margin)
    == (not vote.is_held
      and expected_margin(after, vote) >= vote.required_margin
      and unrecalled_margin(after, vote) >= vote.required_margin)

  expected = forecast(after, vote)
  Effect {
    vote_id: vote.id,
    required_margin: vote.required_margin,
    margin_before: forecast(before, vote).margin,
    margin_after: expected.margin,
    finding: if vote.is_held {
      :already_held
    } else if expected.margin < vote.required_margin {
      :short_of_margin
    } else if expected.margin_without_recalls < vote.required_margin {
      :relies_on_recall
    } else {
      :keeps_margin
    },
  }
}

spec fn margin_without(house: Chamber, vote: Vote, member_id: Int) -> Int {
  ayes = house.seats.count(
    seat => seat.holder_on(vote.day) != member_id and will_say(house, seat, vote, :aye)
  )
  noes = house.seats.count(
    seat => seat.holder_on(vote.day) != member_id and will_say(house, seat, vote, :no)
  )
  if vote.wanted is :aye { ayes - noes } else { noes - ayes }
}

spec fn unrecalled_margin_without(house: Chamber, vote: Vote, member_id: Int) -> Int {
  ayes = house.seats.count(
    seat => seat.holder_on(vote.day) != member_id and will_say_unrecalled(house, seat, vote, :aye)
  )
  noes = house.seats.count(
    seat => seat.holder_on(vote.day) != member_id and will_say_unrecalled(house, seat, vote, :no)
  )
  if vote.wanted is :aye { ayes - noes } else { noes - ayes }
}

// A leave takes its member out of the votes on its days for which they aren't recalled, and changes
// no other vote.
pub proof fn leave_removes_one_member(before: Chamber, member_id: Int, days: Span, vote: Vote) {
  claim expected_margin(with_leave(before, member_id, days), vote)
    == if days.first <= vote.day <= days.last and not has_recall(before, member_id, vote) {
      margin_without(before, vote, member_id)
    } else {
      expected_margin(before, vote)
    }

  // With the recalls left out, that goes for a recalled member too.
  claim if days.first <= vote.day <= days.last {
    unrecalled_margin(with_leave(before, member_id, days), vote)
      == unrecalled_margin_without(before, vote, member_id)
  }
}

// An extension is weighed once it's saved, so its days are counted twice. That changes no margin.
pub proof fn saved_leave_weighs_the_same(saved: Chamber, member_id: Int, days: Span, vote: Vote) {
  require if days.first <= vote.day <= days.last and saved.members.get(member_id) is some(member) {
    covers(member.leaves, vote.day)
  }

  spec twice = with_leave(saved, member_id, days)
  claim expected_margin(twice, vote) == expected_margin(saved, vote)
  claim unrecalled_margin(twice, vote) == unrecalled_margin(saved, vote)
}
