// Runs random histories through the server and through a slow model that goes day by day. The model
// is written from SPEC.md and NOTES.md, and calls nothing of the server's.
import arrays
import json { Json }
import keys { KeyChecks }
import random { Rng }
import server/scenarios { Reply }
import ./helpers {
  align, ask_leave, during, end_on, hold, join, motion, open_house, pair_up, suspend, test_keys,
  whip, with_server,
}

with scenarios
with Keys, KeyChecks = test_keys()

// ## The model

// Members 1 to 3 begin as Reds (party 1), and the others as Blues.
const everyone = [1, 2, 3, 4, 5]
const week = [1, 2, 3, 4]

fn date(day: Int) -> Text { "2027-03-0{day}" }

data Leave { member: Int, first: Int, last: Int, is_granted: Bool }
data Pair { one: Int, other: Int, first: Int, last: Int }

data Vote {
  id: Int,
  day: Int,
  wanted: Text,
  required_margin: Int,
  told: Map<Int, Text>,  // By party.
  is_held: Bool = false,
  ballots: Map<Int, Text> = Map(),  // By member.
}

data Model {
  switches: Map<(Int, Int), Int?> = Map(),   // By member and day.
  crossings: Map<(Int, Int), Text> = Map(),  // By party and day.
  last_seated: Map<Int, Int> = Map(),
  suspended: Set<(Int, Int)> = Set(),
  leaves: List<Leave> = [],
  pairs: List<Pair> = [],
  votes: List<Vote> = [],
}

fn Model.party(self, member: Int, day: Int) -> Int? {
  if day == 0 {
    return if member <= 3 { 1 } else { 2 }
  }

  if @switches.get((member, day)) is some(party) { party } else { @party(member, day - 1) }
}

fn Model.side_of(self, party: Int, day: Int) -> Text {
  if day == 0 {
    return if party == 1 { "government" } else { "opposition" }
  }

  @crossings.get((party, day)) else @side_of(party, day - 1)
}

fn Model.side(self, member: Int, day: Int) -> Text? { @side_of(try @party(member, day), day) }

fn Model.is_seated(self, member: Int, day: Int) -> Bool { day <= (@last_seated.get(member) else 9) }

fn Model.binds(self, pair: Pair, day: Int) -> Bool {
  pair.first <= day <= pair.last and week.all(each => {
    are_together =
      @side(pair.one, each) is not none and @side(pair.one, each) == @side(pair.other, each)
    not (pair.first <= each <= day)
      or (@is_seated(pair.one, each) and @is_seated(pair.other, each) and not are_together)
  })
}

fn Model.pairs_of(self, member: Int, day: Int) -> Int {
  @pairs.count(pair => (pair.one == member or pair.other == member) and @binds(pair, day))
}

fn Model.told(self, member: Int, vote: Vote) -> Text? {
  vote.told.get(try @party(member, vote.day))
}

fn Model.standing(self, member: Int, vote: Vote) -> Text {
  day = vote.day
  if not @is_seated(member, day) { return "vacant" }
  if @suspended.has((member, day)) { return "suspended" }
  if @pairs_of(member, day) > 0 { return "paired" }
  if @leaves.any(
    each => each.is_granted and each.member == member and each.first <= day <= each.last
  ) {
    return "on_leave"
  }

  @told(member, vote) else "uninstructed"
}

fn Model.margin(self, vote: Vote) -> Int {
  everyone.sum(member => match @standing(member, vote) {
    "aye" | "no" => if @told(member, vote) == vote.wanted { 1 } else { -1 }
    else => 0
  })
}

fn Model.verdict(self, member: Int, vote: Vote) -> Text {
  told = @told(member, vote) else return "uninstructed"
  if vote.ballots.get(member) is some(cast) {
    return if cast == told { "followed" } else { "rebelled" }
  }

  if @standing(member, vote) != told {
    "excused"
  } else if told == "abstain" {
    "followed"
  } else {
    "absent"
  }
}

fn Model.votes_in_order(self) -> List<Vote> { @votes.sorted_by(vote => (vote.day, vote.id)) }

fn Model.may_vote(self, member: Int, day: Int) -> Bool {
  @is_seated(member, day) and not @suspended.has((member, day))
}

fn Model.is_possible(self) -> Bool {
  @votes.all(vote => vote.ballots.all((member, _) => @may_vote(member, vote.day)))
    and everyone.all(member => week.all(day => {
      @pairs_of(member, day) <= 1
        and @leaves.count(each => each.member == member and each.first <= day <= each.last) <= 1
    }))
}

// ## Steps

table Step       | weight: Size {
  switch_party   | 4
  undo_switch    | 2
  change_side    | 2
  end_term       | 2
  add_suspension | 2
  add_pair       | 6
  add_leave      | 4
  add_vote       | 1
  revise_vote    | 2
  cancel_vote    | 1
  record_result  | 3
  remove_result  | 1
}

// Makes one random change to both. The server has to refuse it exactly if the model does.
fn take_step(edit model: Model, edit rng: Rng, step: Step) {
  var next = copy model
  tried = match step {
    :switch_party => switch_party(edit next, edit rng)
    :undo_switch => undo_switch(edit next, edit rng)
    :change_side => change_side(edit next, edit rng)
    :end_term => end_term(edit next, edit rng)
    :add_suspension => add_suspension(edit next, edit rng)
    :add_pair => add_pair(edit next, edit rng)
    :add_leave => add_leave(edit next, edit rng)
    :add_vote => add_vote(edit next, edit rng)
    :revise_vote => revise_vote(edit next, edit rng)
    :cancel_vote => cancel_vote(edit next, edit rng)
    :record_result => record_result(edit next, edit rng)
    :remove_result => remove_result(edit next, edit rng)
  }

  attempt = tried else return
  if attempt.is_allowed and next.is_possible() {
    expect attempt.reply.status() < 300
    model = next
  } else {
    expect attempt.reply.status() == 409
  }
}

// Each step below changes the model, and sends the server the same change. It gives none if there's
// nothing for it to change.
data Attempt { reply: Reply, is_allowed: Bool = true }

fn pick<T: Copy + Owned>(edit rng: Rng, choices: [T]) -> T { choices[rng.below(choices.size)] }

fn pick_index<T>(edit rng: Rng, items: [T]) -> Int? {
  if items.is_empty() { none } else { rng.below(items.size) }
}

fn day_from(edit rng: Rng, first: Int) -> Int { pick(edit rng, week.filter(day => day >= first)) }

// A refused row's id doesn't matter, as the model then drops it.
fn id_in(reply: Reply, path: Str = "id") -> Int {
  if reply.status() == 201 { reply.int_at(path) } else { 0 }
}

fn switch_party(edit model: Model, edit rng: Rng) -> Attempt? {
  member = pick(edit rng, everyone)
  day = pick(edit rng, week)
  party = pick(edit rng, [some(1), some(2), none])
  model.switches[(member, day)] = party
  Attempt { reply: join(member, party, date(day)) }
}

fn undo_switch(edit model: Model, edit rng: Rng) -> Attempt? {
  (member, day) = try rng.choice(model.switches.keys())
  _ = model.switches.swap_remove((member, day))
  Attempt { reply: whip().delete("/members/{member}/memberships/{date(day)}") }
}

fn change_side(edit model: Model, edit rng: Rng) -> Attempt? {
  party = pick(edit rng, [1, 2])
  day = pick(edit rng, week)
  side = pick<Text>(edit rng, ["government", "opposition"])
  model.crossings[(party, day)] = side
  Attempt { reply: align(party, side, date(day)) }
}

fn end_term(edit model: Model, edit rng: Rng) -> Attempt? {
  member = pick(edit rng, everyone)
  last = day_from(edit rng, 1)
  model.last_seated[member] = last
  Attempt { reply: end_on("/terms/{member}", date(last)) }
}

fn add_suspension(edit model: Model, edit rng: Rng) -> Attempt? {
  member = pick(edit rng, everyone)
  day = pick(edit rng, week)
  model.suspended.add((member, day))
  Attempt { reply: suspend(member, during(date(day), date(day))) }
}

fn add_pair(edit model: Model, edit rng: Rng) -> Attempt? {
  one = pick(edit rng, everyone)
  other = pick(edit rng, everyone.filter(member => member != one))
  first = pick(edit rng, week)
  last = day_from(edit rng, first)
  model.pairs.push(Pair { one, other, first, last })
  Attempt {
    reply: pair_up(one, other, during(date(first), date(last))),
    is_allowed: model.is_seated(one, first)
      and model.is_seated(other, first)
      and model.side(one, first) is some(side)
      and model.side(other, first) is some(theirs)
      and side != theirs,
  }
}

data Effect is Json { vote_id: Int, margin_before: Int, margin_after: Int }

fn add_leave(edit model: Model, edit rng: Rng) -> Attempt? {
  member = pick(edit rng, everyone)
  first = pick(edit rng, week)
  last = day_from(edit rng, first)
  leave = Leave { member, first, last, is_granted: true }
  if_granted = Model { ..model, leaves: model.leaves + [leave] }
  affected = model.votes_in_order().filter(vote => first <= vote.day <= last)
  is_granted =
    affected.all(vote => not vote.is_held and if_granted.margin(vote) >= vote.required_margin)

  reply = ask_leave(member, date(first), date(last))
  if reply.status() == 201 {
    expect (reply.text_at("leave.status") == "granted") == is_granted
    expect list_in<Effect>(reply, "effects") == affected.map(vote => Effect {
      vote_id: vote.id,
      margin_before: model.margin(vote),
      margin_after: if_granted.margin(vote),
    })
  }

  model.leaves.push(Leave { ..leave, is_granted })
  Attempt { reply }
}

// It has no id yet. The parties usually disagree, but either may abstain or have a free vote.
fn any_vote(edit rng: Rng) -> Vote {
  wanted = pick<Text>(edit rng, ["aye", "no"])
  unwanted = if wanted == "aye" { "no" } else { "aye" }
  var told = Map<Int, Text>()
  for party in [1, 2] {
    usual: Text = if party == 1 { wanted } else { unwanted }
    if [usual, usual, "aye", "no", "abstain"].get(rng.below(6)) is some(position) {
      told[party] = position
    }
  }

  day = pick(edit rng, week)
  Vote { id: 0, day, wanted, required_margin: pick(edit rng, [0, 0, 1, 2]), told }
}

fn Vote.body(self) -> Text {
  motion(
    date(@day),
    @required_margin,
    @told.map((party, position) => (party, position[..])),
    @wanted,
  )
}

fn add_vote(edit model: Model, edit rng: Rng) -> Attempt? {
  vote = any_vote(edit rng)
  reply = whip().post("/votes", vote.body())
  model.votes.push(Vote { ..vote, id: id_in(reply) })
  Attempt { reply }
}

fn revise_vote(edit model: Model, edit rng: Rng) -> Attempt? {
  edit vote = model.votes[try pick_index(edit rng, model.votes)]
  is_allowed = not vote.is_held
  vote = Vote { ..any_vote(edit rng), id: vote.id }
  Attempt { reply: whip().put("/votes/{vote.id}", vote.body()), is_allowed }
}

fn cancel_vote(edit model: Model, edit rng: Rng) -> Attempt? {
  vote = model.votes.remove(try pick_index(edit rng, model.votes))
  Attempt { reply: whip().delete("/votes/{vote.id}"), is_allowed: not vote.is_held }
}

// Now and then it lists someone who couldn't have voted.
fn record_result(edit model: Model, edit rng: Rng) -> Attempt? {
  at = try pick_index(edit rng, model.votes)
  var ballots = Map<Int, Text>()
  for member in everyone {
    if not model.may_vote(member, model.votes[at].day) and rng.below(4) > 0 { continue }
    if ["aye", "no", "abstain"].get(rng.below(5)) is some(cast) { ballots[member] = cast }
  }

  model.votes[at] = Vote { ..model.votes[at], is_held: true, ballots }
  [aye, no, abstain] = arrays.map(["aye", "no", "abstain"], cast => {
    everyone.filter(member => ballots.get(member) == cast)
  })

  Attempt { reply: hold(model.votes[at].id, aye, no, abstain) }
}

fn remove_result(edit model: Model, edit rng: Rng) -> Attempt? {
  edit vote = model.votes[try pick_index(edit rng, model.votes)]
  vote = Vote { ..vote, is_held: false, ballots: Map() }
  Attempt { reply: whip().delete("/votes/{vote.id}/result") }
}

// ## What the server has to say

fn list_in<T: Json + Owned>(reply: Reply, field: Str) -> List<T> {
  json.decode<List<T>>(reply.json_at(field))
}

fn listed<T: Json + Owned>(path: Str) -> List<T> { list_in<T>(whip().get(path), "items") }

data Line is Json { standing: Text }
data Outlook is Json { vote_id: Int, margin: Int, has_majority: Bool, keeps_margin: Bool }

fn compare_forecasts(model: Model) {
  for vote in model.votes {
    expect list_in<Line>(whip().get("/votes/{vote.id}/forecast"), "seats")
      == everyone.map(member => Line { standing: model.standing(member, vote) })
  }

  expect listed<Outlook>("/forecasts")
    == model.votes_in_order().filter(vote => not vote.is_held).map(vote => {
      margin = model.margin(vote)
      Outlook {
        vote_id: vote.id,
        margin,
        has_majority: margin > 0,
        keeps_margin: margin >= vote.required_margin,
      }
    })
}

data Breach is Json { vote_id: Int, member_id: Int, ballot: Text }

fn compare_broken_pairs(model: Model) {
  var broken = List<Breach>()
  for vote in model.votes_in_order() {
    for member_id in everyone {
      if vote.ballots.get(member_id) is some(ballot) and model.pairs_of(member_id, vote.day) > 0 {
        broken.push(Breach { vote_id: vote.id, member_id, ballot })
      }
    }
  }

  expect listed<Breach>("/broken-pairs") == broken
}

data Mark is Json { vote_id: Int, party_id: Int?, verdict: Text }
data Score is Json { followed: Int, rebelled: Int, absent: Int, excused: Int, uninstructed: Int }
data PartyScore is Json { party_id: Int?, score: Score }
data Record is Json { score: Score, by_party: List<PartyScore> }

fn Model.marks(self, member: Int) -> List<Mark> {
  @votes_in_order().filter(vote => vote.is_held and @is_seated(member, vote.day)).map(vote => {
    Mark { vote_id: vote.id, party_id: @party(member, vote.day), verdict: @verdict(member, vote) }
  })
}

fn score_of(marks: [Mark]) -> Score {
  Score {
    followed: marks.count(mark => mark.verdict == "followed"),
    rebelled: marks.count(mark => mark.verdict == "rebelled"),
    absent: marks.count(mark => mark.verdict == "absent"),
    excused: marks.count(mark => mark.verdict == "excused"),
    uninstructed: marks.count(mark => mark.verdict == "uninstructed"),
  }
}

fn record_of(marks: [Mark]) -> Record {
  var parties = List<Int?>()
  for mark in marks { parties.push_unique(mark.party_id) }
  by_party = parties.map(party_id => {
    PartyScore { party_id, score: score_of(marks.filter(mark => mark.party_id == party_id)) }
  })

  Record { score: score_of(marks), by_party }
}

// It compares everyone's scores, and one member's votes.
fn compare_records(model: Model, member: Int) {
  expect listed<Record>("/loyalty") == everyone.map(each => record_of(model.marks(each)))
  expect listed<Mark>("/members/{member}/votes") == model.marks(member)
}

test "the server agrees with a model that goes day by day" {
  set_time_limit(5m)
  seed = u64(each(0..48))
  steps = Step.all.flat_map(step => List.filled(step.weight, step))
  with_server(() => {
    house = open_house(3, 2)
    var model = Model {}, rng = random.new(seed)
    for day in week {
      told = Map<Int, Text>.of_pairs([(house.reds, "aye"), (house.blues, "no")])
      id = house.schedule(date(day), 0)
      model.votes.push(Vote { id, day, wanted: "aye", required_margin: 0, told })
    }

    for _ in 0..40 {
      step = pick(edit rng, steps)
      take_step(edit model, edit rng, step)
      compare_forecasts(model)
      compare_broken_pairs(model)
      compare_records(model, pick(edit rng, everyone))
    }
  })
}
