// Runs random histories through the server and through a slow model that goes day by day. The model
// is written from SPEC.md and NOTES.md, and calls nothing of the server's.
import json { Json }
import keys { KeyChecks }
import random { Rng }
import server/scenarios { Reply }
import ./helpers {
  add_member, ask_leave, during, elect, end_on, hold, join, list_in, listed, march, motion,
  open_house, pair_up, protect, recall_for, refusal, start_on, suspend, test_keys, whip,
  with_server,
}

with scenarios
with Keys, KeyChecks = test_keys()

// ## The model

// Members 1 to 3 begin as Reds (party 1), and the others as Blues. All but the last have a seat.
const everyone = [1, 2, 3, 4, 5, 6]
const seats = [1, 2, 3, 4, 5]

// Everything is dated on one of these days of March, so one more can stand for all those after.
const week = [1, 2, 3, 4]
const forever = 5
const all_days = [1, 2, 3, 4, 5]

data Days { first: Int, last: Int }

fn Days.has(self, day: Int) -> Bool { @first <= day <= @last }

data Term { id: Int, seat: Int, member: Int, days: Days }
data Suspension { id: Int, member: Int, days: Days }
data Leave { id: Int, member: Int, days: Days, status: Text, is_protected: Bool = false }
data Pair { id: Int, one: Int, other: Int, days: Days }
data Recall { id: Int, vote: Int, member: Int, leave: Int }

fn Leave.is_open(self) -> Bool { @status == "pending" or @status == "granted" }

data Vote {
  id: Int,
  day: Int,
  wanted: Text,
  required_margin: Int,
  told: Map<Int, Text>,  // By party.
  is_held: Bool = false,
  ballots: Map<Int, Text> = Map(),  // By member.
}

data Model {
  switches: Map<(Int, Int), Int?> = Map(),    // By member and day.
  crossings: Map<(Int, Int), Text?> = Map(),  // By party and day.
  terms: List<Term> = [],
  suspensions: List<Suspension> = [],
  leaves: List<Leave> = [],
  pairs: List<Pair> = [],
  votes: List<Vote> = [],
  recalls: List<Recall> = [],
}

fn Model.party(self, member: Int, day: Int) -> Int? {
  if day == 0 {
    return if member <= 3 { 1 } else { 2 }
  }

  if @switches.get((member, day)) is some(party) { party } else { @party(member, day - 1) }
}

fn Model.side_of(self, party: Int, day: Int) -> Text? {
  if day == 0 {
    return if party == 1 { "government" } else { "opposition" }
  }

  if @crossings.get((party, day)) is some(side) { side } else { @side_of(party, day - 1) }
}

fn Model.side(self, member: Int, day: Int) -> Text? { @side_of(try @party(member, day), day) }

fn Model.are_opposed(self, one: Int, other: Int, day: Int) -> Bool {
  @side(one, day) is some(side) and @side(other, day) is some(theirs) and side != theirs
}

fn Model.holder(self, seat: Int, day: Int) -> Int? {
  @terms.first_where(term => term.seat == seat and term.days.has(day))?.member
}

fn Model.is_seated(self, member: Int, day: Int) -> Bool {
  @terms.any(term => term.member == member and term.days.has(day))
}

fn Model.is_suspended(self, member: Int, day: Int) -> Bool {
  @suspensions.any(each => each.member == member and each.days.has(day))
}

fn Model.leave_on(self, member: Int, day: Int) -> Leave? {
  @leaves.first_where(
    each => each.status == "granted" and each.member == member and each.days.has(day)
  )
}

fn Model.has_recall(self, member: Int, vote: Vote) -> Bool {
  @recalls.any(each => each.member == member and each.vote == vote.id)
}

fn Model.without_recalls(self) -> Model { Model { ..self, recalls: [] } }

fn Model.vote_of(self, recall: Recall) -> Vote {
  @votes.first_where(vote => vote.id == recall.vote) else panic("a recall goes with its vote")
}

// The first of a pair's days on which it doesn't bind, and why.
fn Model.lapse(self, pair: Pair) -> (Int, Text)? {
  for day in pair.days.first..=pair.days.last {
    if not @is_seated(pair.one, day) or not @is_seated(pair.other, day) {
      return (day, "seat_lost")
    }

    if @side(pair.one, day) is some(side) and @side(pair.other, day) == side {
      return (day, "same_side")
    }

    if @party(pair.one, day) is some(party) and @party(pair.other, day) == party {
      return (day, "same_side")
    }
  }

  none
}

fn Model.pairs_of(self, member: Int, day: Int) -> List<Pair> {
  @pairs.filter(pair => {
    (pair.one == member or pair.other == member)
      and pair.days.has(day)
      and (@lapse(pair) is not some((lapsed, _)) or day < lapsed)
  })
}

fn Model.told(self, member: Int, vote: Vote) -> Text? {
  vote.told.get(try @party(member, vote.day))
}

fn Model.standing(self, member: Int, vote: Vote) -> Text {
  day = vote.day
  if @is_suspended(member, day) { return "suspended" }
  if not @pairs_of(member, day).is_empty() { return "paired" }
  if @leave_on(member, day) is not none and not @has_recall(member, vote) { return "on_leave" }
  @told(member, vote) else "uninstructed"
}

fn Model.margin(self, vote: Vote) -> Int {
  seated = seats.filter_map(seat => @holder(seat, vote.day))
  seated.sum(member => match @standing(member, vote) {
    "aye" | "no" => if @told(member, vote) == vote.wanted { 1 } else { -1 }
    else => 0
  })
}

fn Model.finding(self, vote: Vote) -> Text {
  if vote.is_held { return "already_held" }
  if @margin(vote) < vote.required_margin { return "short_of_margin" }
  if @without_recalls().margin(vote) < vote.required_margin { return "relies_on_recall" }
  "keeps_margin"
}

// The candidates' leaves, in the order to call them. Each sort outranks the one before it.
fn Model.candidates(self, vote: Vote) -> List<Leave> {
  seats
    .filter_map(seat => @holder(seat, vote.day))
    .filter(member => @standing(member, vote) == "on_leave" and @told(member, vote) == vote.wanted)
    .filter_map(member => @leave_on(member, vote.day))
    .filter(leave => not leave.is_protected)
    .sorted_by(leave => leave.id)
    .reversed()
    .sorted_by(leave => week.count(day => @is_recalled_on(leave.member, day)))
    .sorted_by(leave => if @is_recalled_on(leave.member, vote.day) { 1 } else { 2 })
}

fn Model.is_recalled_on(self, member: Int, day: Int) -> Bool {
  @votes.any(vote => vote.day == day and @has_recall(member, vote))
}

fn Model.verdict(self, member: Int, vote: Vote) -> Text {
  told = @told(member, vote) else return "uninstructed"
  if vote.ballots.get(member) is some(cast) {
    return if cast == told { "followed" } else { "rebelled" }
  }

  if @standing(member, vote) != told {
    "excused"
  } else if told == "abstain" {
    "followed"
  } else {
    "absent"
  }
}

fn Model.votes_in_order(self) -> List<Vote> { @votes.sorted_by(vote => (vote.day, vote.id)) }

// A suspension may have come after a vote on its first day.
fn Model.may_vote(self, member: Int, day: Int) -> Bool {
  theirs = @suspensions.filter(each => each.member == member and each.days.has(day))
  @is_seated(member, day) and theirs.all(each => each.days.first == day)
}

fn Model.is_possible(self) -> Bool {
  @votes.all(vote => vote.ballots.all((member, _) => @may_vote(member, vote.day)))
    and seats.all(seat => all_days.all(day => {
      @terms.count(term => term.seat == seat and term.days.has(day)) <= 1
    }))
    and everyone.all(member => all_days.all(day => {
      @terms.count(term => term.member == member and term.days.has(day)) <= 1
        and @pairs_of(member, day).size <= 1
        and @leaves.count(each => each.is_open() and each.member == member and each.days.has(day))
          <= 1
    }))
}

// ## Steps

table Step          | weight: Size {
  switch_party      | 4
  undo_switch       | 2
  change_side       | 2
  undo_side         | 1
  add_term          | 4
  end_term          | 3
  correct_term      | 4
  remove_term       | 1
  add_suspension    | 2
  end_suspension    | 1
  remove_suspension | 1
  add_pair          | 6
  end_pair          | 3
  remove_pair       | 1
  add_leave         | 6
  decide_leave      | 3
  shorten_leave     | 2
  extend_leave      | 4
  withdraw_leave    | 1
  protect_leave     | 2
  add_recalls       | 8
  remove_recall     | 1
  add_vote          | 1
  revise_vote       | 2
  cancel_vote       | 1
  record_result     | 3
  remove_result     | 1
}

// Makes one random change to both. The server has to refuse it exactly if the model does.
fn take_step(edit model: Model, edit rng: Rng, step: Step) {
  var next = copy model
  tried = match step {
    :switch_party => switch_party(edit next, edit rng)
    :undo_switch => undo_switch(edit next, edit rng)
    :change_side => change_side(edit next, edit rng)
    :undo_side => undo_side(edit next, edit rng)
    :add_term => add_term(edit next, edit rng)
    :end_term => end_term(edit next, edit rng)
    :correct_term => correct_term(edit next, edit rng)
    :remove_term => remove_term(edit next, edit rng)
    :add_suspension => add_suspension(edit next, edit rng)
    :end_suspension => end_suspension(edit next, edit rng)
    :remove_suspension => remove_suspension(edit next, edit rng)
    :add_pair => add_pair(edit next, edit rng)
    :end_pair => end_pair(edit next, edit rng)
    :remove_pair => remove_pair(edit next, edit rng)
    :add_leave => add_leave(edit next, edit rng)
    :decide_leave => decide_leave(edit next, edit rng)
    :shorten_leave => shorten_leave(edit next, edit rng)
    :extend_leave => extend_leave(edit next, edit rng)
    :withdraw_leave => withdraw_leave(edit next, edit rng)
    :protect_leave => protect_leave(edit next, edit rng)
    :add_recalls => add_recalls(edit next, edit rng)
    :remove_recall => remove_recall(edit next, edit rng)
    :add_vote => add_vote(edit next, edit rng)
    :revise_vote => revise_vote(edit next, edit rng)
    :cancel_vote => cancel_vote(edit next, edit rng)
    :record_result => record_result(edit next, edit rng)
    :remove_result => remove_result(edit next, edit rng)
  }

  attempt = tried else return
  if attempt.is_allowed and next.is_possible() {
    expect attempt.reply.status() < 300
    model = next
  } else {
    expect attempt.reply.status() == attempt.status_if_refused
  }
}

// Each step below changes the model, and sends the server the same change. It gives none if there's
// nothing for it to change.
data Attempt { reply: Reply, is_allowed: Bool = true, status_if_refused: Int = 409 }

fn pick<T: Copy + Owned>(edit rng: Rng, choices: [T]) -> T { choices[rng.below(choices.size)] }

// Usually one of those that are likely to be accepted, if there are any.
fn pick_mostly<T: Copy + Owned>(edit rng: Rng, choices: [T], is_likely: fn(T) -> Bool) -> T {
  likely = choices.filter(is_likely)
  if likely.is_empty() or rng.below(4) == 0 {
    pick(edit rng, choices)
  } else {
    pick(edit rng, likely)
  }
}

fn pick_index<T>(edit rng: Rng, items: [T]) -> Int? {
  if items.is_empty() { none } else { rng.below(items.size) }
}

fn day_from(edit rng: Rng, first: Int) -> Int { pick(edit rng, week.filter(day => day >= first)) }

// Some days that begin on this one, and may have no end.
fn days_from(edit rng: Rng, first: Int) -> Days {
  Days { first, last: pick(edit rng, all_days.filter(day => day >= first)) }
}

fn Days.last_date(self) -> Text? {
  if @last == forever { none } else { march(@last) }
}

fn Days.body(self) -> json.Writer { during(march(@first), @last_date()) }

// Gives the term, suspension or pair at this path another last day.
fn move_end(path: Str, edit days: Days, edit rng: Rng) -> Attempt {
  days = days_from(edit rng, days.first)
  Attempt { reply: whip().patch(path, "\{\"last_day\":{json.encode(days.last_date())}}") }
}

// A refused row's id doesn't matter, as the model then drops it.
fn id_in(reply: Reply, path: Str = "id") -> Int {
  if reply.status() == 201 { reply.int_at(path) } else { 0 }
}

fn switch_party(edit model: Model, edit rng: Rng) -> Attempt? {
  member = pick(edit rng, everyone)
  day = pick(edit rng, week)
  party = pick(edit rng, [some(1), some(2), none])
  model.switches[(member, day)] = party
  Attempt { reply: join(member, party, march(day)) }
}

fn undo_switch(edit model: Model, edit rng: Rng) -> Attempt? {
  (member, day) = try rng.choice(model.switches.keys())
  _ = model.switches.swap_remove((member, day))
  Attempt { reply: whip().delete("/members/{member}/memberships/{march(day)}") }
}

fn change_side(edit model: Model, edit rng: Rng) -> Attempt? {
  party = pick(edit rng, [1, 2])
  day = pick(edit rng, week)
  side = pick<Text?>(edit rng, ["government", "government", "opposition", "opposition", none])
  model.crossings[(party, day)] = side
  Attempt {
    reply: whip().put("/parties/{party}/sides/{march(day)}", "\{\"side\":{json.encode(side)}}"),
  }
}

fn undo_side(edit model: Model, edit rng: Rng) -> Attempt? {
  (party, day) = try rng.choice(model.crossings.keys())
  _ = model.crossings.swap_remove((party, day))
  Attempt { reply: whip().delete("/parties/{party}/sides/{march(day)}") }
}

fn add_term(edit model: Model, edit rng: Rng) -> Attempt? {
  seat = pick_mostly(edit rng, seats, each => week.any(day => model.holder(each, day) is none))
  first = pick_mostly(edit rng, week, day => model.holder(seat, day) is none)
  member = pick_mostly(edit rng, everyone, each => not model.is_seated(each, first))
  days = days_from(edit rng, first)
  reply = elect(member, seat, days.body())
  model.terms.push(Term { id: id_in(reply), seat, member, days })
  Attempt { reply }
}

fn end_term(edit model: Model, edit rng: Rng) -> Attempt? {
  edit term = model.terms[try pick_index(edit rng, model.terms)]
  move_end("/terms/{term.id}", edit term.days, edit rng)
}

// Moves a term's first day, and half the time its last too. The days may end up out of order.
fn correct_term(edit model: Model, edit rng: Rng) -> Attempt? {
  edit term = model.terms[try pick_index(edit rng, model.terms)]
  term.days.first = pick(edit rng, week)
  var fields = "\"first_day\":{json.encode(march(term.days.first))}"
  if rng.below(2) == 0 {
    term.days.last = pick_mostly(edit rng, all_days, day => day >= term.days.first)
    fields.add(",\"last_day\":{json.encode(term.days.last_date())}")
  }

  reply = whip().patch("/terms/{term.id}", "\{{fields}}")
  if term.days.first <= term.days.last {
    Attempt { reply }
  } else {
    Attempt { reply, is_allowed: false, status_if_refused: 400 }
  }
}

fn remove_term(edit model: Model, edit rng: Rng) -> Attempt? {
  term = model.terms.remove(try pick_index(edit rng, model.terms))
  Attempt { reply: whip().delete("/terms/{term.id}") }
}

fn add_suspension(edit model: Model, edit rng: Rng) -> Attempt? {
  member = pick(edit rng, everyone)
  first = pick(edit rng, week)
  days = days_from(edit rng, first)
  reply = suspend(member, days.body())
  model.suspensions.push(Suspension { id: id_in(reply), member, days })
  Attempt { reply }
}

fn end_suspension(edit model: Model, edit rng: Rng) -> Attempt? {
  edit suspension = model.suspensions[try pick_index(edit rng, model.suspensions)]
  move_end("/suspensions/{suspension.id}", edit suspension.days, edit rng)
}

fn remove_suspension(edit model: Model, edit rng: Rng) -> Attempt? {
  suspension = model.suspensions.remove(try pick_index(edit rng, model.suspensions))
  Attempt { reply: whip().delete("/suspensions/{suspension.id}") }
}

fn add_pair(edit model: Model, edit rng: Rng) -> Attempt? {
  first = pick(edit rng, week)
  one = pick_mostly(edit rng, everyone, member => model.is_seated(member, first))
  others = everyone.filter(member => member != one)
  other = pick_mostly(edit rng, others, member => model.are_opposed(one, member, first))
  days = days_from(edit rng, first)
  reply = pair_up(one, other, days.body())
  model.pairs.push(Pair { id: id_in(reply), one, other, days })
  are_seated = model.is_seated(one, first) and model.is_seated(other, first)
  Attempt { reply, is_allowed: are_seated and model.are_opposed(one, other, first) }
}

fn end_pair(edit model: Model, edit rng: Rng) -> Attempt? {
  edit pair = model.pairs[try pick_index(edit rng, model.pairs)]
  move_end("/pairs/{pair.id}", edit pair.days, edit rng)
}

fn remove_pair(edit model: Model, edit rng: Rng) -> Attempt? {
  pair = model.pairs.remove(try pick_index(edit rng, model.pairs))
  Attempt { reply: whip().delete("/pairs/{pair.id}") }
}

data Effect is Json { vote_id: Int, margin_before: Int, margin_after: Int, finding: Text }

fn add_leave(edit model: Model, edit rng: Rng) -> Attempt? {
  member = pick(edit rng, everyone)
  first = pick(edit rng, week)
  last = day_from(edit rng, first)
  leave = Leave { id: 0, member, days: Days { first, last }, status: "granted" }
  if_granted = Model { ..model, leaves: model.leaves + [leave] }
  affected = model.votes_in_order().filter(vote => first <= vote.day <= last)
  is_granted = affected.all(vote => if_granted.finding(vote) == "keeps_margin")
  status = if is_granted { "granted" } else { "pending" }

  reply = ask_leave(member, march(first), march(last))
  if reply.status() == 201 {
    expect reply.text_at("leave.status") == status
    expect list_in<Effect>(reply, "effects") == affected.map(vote => Effect {
      vote_id: vote.id,
      margin_before: model.margin(vote),
      margin_after: if_granted.margin(vote),
      finding: if_granted.finding(vote),
    })
  }

  model.leaves.push(Leave { ..leave, id: id_in(reply, "leave.id"), status })
  Attempt { reply }
}

fn decide_leave(edit model: Model, edit rng: Rng) -> Attempt? {
  if model.leaves.is_empty() { return none }

  places = List.filled_by(model.leaves.size, at => at)
  at = pick_mostly(edit rng, places, each => model.leaves[each].status == "pending")
  edit leave = model.leaves[at]
  is_allowed = leave.status == "pending"
  (verb, status) = pick<(Text, Text)>(edit rng, [("grant", "granted"), ("refuse", "refused")])
  leave.status = status
  path = "/leaves/{leave.id}/{verb}"
  if verb == "refuse" or rng.below(3) == 0 {
    return Attempt { reply: whip().post(path, ""), is_allowed }
  }

  // This grant names a last day, which is the leave's own about half the time.
  seen = if rng.below(3) == 0 { leave.days.last } else { pick(edit rng, week) }
  reply = whip().post(path, json.object().put("last_day", march(seen)).finish())
  if is_allowed and seen == leave.days.last { return Attempt { reply } }

  expect refusal(reply) == if is_allowed { "409 leave_changed" } else { "409 leave_settled" }
  Attempt { reply, is_allowed: false }
}

// The new last day may be the one that it has.
fn shorten_leave(edit model: Model, edit rng: Rng) -> Attempt? {
  edit leave = model.leaves[try pick_index(edit rng, model.leaves)]
  last = pick(edit rng, week.filter(day => leave.days.has(day)))
  is_allowed = leave.is_open()
  leave.days.last = last
  id = leave.id
  model.recalls = model.recalls.filter(each => each.leave != id or model.vote_of(each).day <= last)
  Attempt { reply: end_on("/leaves/{id}", march(last)), is_allowed }
}

fn extend_leave(edit model: Model, edit rng: Rng) -> Attempt? {
  leave = try rng.choice(model.leaves.filter(each => week.has(each.days.last + 1)))
  last = day_from(edit rng, leave.days.last + 1)
  for edit each in model.leaves {
    if each.id == leave.id { each.days.last = last }
  }

  reply = end_on("/leaves/{leave.id}", march(last))
  code = model.objection(leave, last) else return Attempt { reply }
  expect refusal(reply) == "409 {code}"
  Attempt { reply, is_allowed: false }
}

// Why this leave can't run to a later day. The model already has it running that long.
fn Model.objection(self, leave: Leave, last: Int) -> Text? {
  if not leave.is_open() { return "leave_settled" }
  if not @is_possible() { return "leave_overlaps" }
  if leave.status == "pending" { return none }

  added = @votes_in_order().filter(vote => leave.days.last < vote.day <= last)
  if added.any(vote => vote.is_held) { return "vote_held" }
  added.map(vote => @finding(vote)).first_where(finding => finding != "keeps_margin")
}

fn withdraw_leave(edit model: Model, edit rng: Rng) -> Attempt? {
  edit leave = model.leaves[try pick_index(edit rng, model.leaves)]
  is_allowed = leave.is_open()
  leave.status = "withdrawn"
  model.recalls.retain(each => each.leave != leave.id)
  Attempt { reply: whip().post("/leaves/{leave.id}/withdraw", ""), is_allowed }
}

fn protect_leave(edit model: Model, edit rng: Rng) -> Attempt? {
  edit leave = model.leaves[try pick_index(edit rng, model.leaves)]
  leave.is_protected = rng.below(2) == 0
  if leave.is_protected { model.recalls.retain(each => each.leave != leave.id) }
  Attempt { reply: protect(leave.id, leave.is_protected), is_allowed: leave.is_open() }
}

// One member or two, who are usually candidates.
fn add_recalls(edit model: Model, edit rng: Rng) -> Attempt? {
  if model.votes.is_empty() { return none }

  vote = pick_mostly(edit rng, model.votes, each => not model.candidates(each).is_empty())
  candidates = model.candidates(vote)
  var members = List<Int>()
  for _ in 0..=rng.below(2) {
    members.push_unique(
      pick_mostly(edit rng, everyone, id => candidates.any(each => each.member == id))
    )
  }

  reply = recall_for(vote.id, members)
  for at, member in members {
    leave = candidates.first_where(each => each.member == member)
      else return Attempt { reply, is_allowed: false }
    model.recalls.push(Recall {
      id: id_in(reply, "recalls.{at}.id"),
      vote: vote.id,
      member,
      leave: leave.id,
    })
  }

  Attempt { reply, is_allowed: not vote.is_held }
}

fn remove_recall(edit model: Model, edit rng: Rng) -> Attempt? {
  recall = model.recalls.remove(try pick_index(edit rng, model.recalls))
  Attempt { reply: whip().delete("/recalls/{recall.id}") }
}

// It has no id yet. The parties usually disagree, but either may abstain or have a free vote.
fn any_vote(edit rng: Rng) -> Vote {
  wanted = pick<Text>(edit rng, ["aye", "no"])
  unwanted = if wanted == "aye" { "no" } else { "aye" }
  var told = Map<Int, Text>()
  for party in [1, 2] {
    usual: Text = if party == 1 { wanted } else { unwanted }
    if [usual, usual, "aye", "no", "abstain"].get(rng.below(6)) is some(position) {
      told[party] = position
    }
  }

  day = pick(edit rng, week)
  Vote { id: 0, day, wanted, required_margin: pick(edit rng, [0, 0, 1, 2]), told }
}

fn Vote.body(self) -> Text {
  motion(
    march(@day),
    @required_margin,
    @told.map((party, position) => (party, position[..])),
    @wanted,
  )
}

fn add_vote(edit model: Model, edit rng: Rng) -> Attempt? {
  vote = any_vote(edit rng)
  reply = whip().post("/votes", vote.body())
  model.votes.push(Vote { ..vote, id: id_in(reply) })
  Attempt { reply }
}

fn revise_vote(edit model: Model, edit rng: Rng) -> Attempt? {
  edit vote = model.votes[try pick_index(edit rng, model.votes)]
  is_allowed = not vote.is_held
  revised = Vote { ..any_vote(edit rng), id: vote.id }
  if revised.day != vote.day { model.recalls.retain(each => each.vote != vote.id) }
  vote = revised
  Attempt { reply: whip().put("/votes/{vote.id}", vote.body()), is_allowed }
}

fn cancel_vote(edit model: Model, edit rng: Rng) -> Attempt? {
  vote = model.votes.remove(try pick_index(edit rng, model.votes))
  model.recalls.retain(each => each.vote != vote.id)
  Attempt { reply: whip().delete("/votes/{vote.id}"), is_allowed: not vote.is_held }
}

// Now and then it lists someone who couldn't have voted.
fn record_result(edit model: Model, edit rng: Rng) -> Attempt? {
  at = try pick_index(edit rng, model.votes)
  var ballots = Map<Int, Text>()
  for member in everyone {
    if not model.may_vote(member, model.votes[at].day) and rng.below(4) > 0 { continue }
    if ["aye", "no", "abstain"].get(rng.below(5)) is some(cast) { ballots[member] = cast }
  }

  model.votes[at] = Vote { ..model.votes[at], is_held: true, ballots }
  vote = model.votes[at]
  Attempt { reply: hold(vote.id, vote.who("aye"), vote.who("no"), vote.who("abstain")) }
}

fn Vote.who(self, cast: Str) -> List<Int> {
  everyone.filter(member => @ballots.get(member) == cast)
}

fn remove_result(edit model: Model, edit rng: Rng) -> Attempt? {
  edit vote = model.votes[try pick_index(edit rng, model.votes)]
  vote = Vote { ..vote, is_held: false, ballots: Map() }
  Attempt { reply: whip().delete("/votes/{vote.id}/result") }
}

// ## What the server has to say

data Line is Json {
  seat_id: Int,
  member_id: Int?,
  party_id: Int?,
  standing: Text,
  is_recalled: Bool,
}

data Outlook is Json { vote_id: Int, margin: Int, has_majority: Bool, keeps_margin: Bool }

fn Model.line(self, seat_id: Int, vote: Vote) -> Line {
  member_id = @holder(seat_id, vote.day) else return Line {
    seat_id,
    member_id: none,
    party_id: none,
    standing: "vacant",
    is_recalled: false,
  }

  Line {
    seat_id,
    member_id,
    party_id: @party(member_id, vote.day),
    standing: @standing(member_id, vote),
    is_recalled: @standing(member_id, vote) != @without_recalls().standing(member_id, vote),
  }
}

fn compare_forecasts(model: Model) {
  for vote in model.votes {
    expect list_in<Line>(whip().get("/votes/{vote.id}/forecast"), "seats")
      == seats.map(seat => model.line(seat, vote))
  }

  expect listed<Outlook>("/forecasts")
    == model.votes_in_order().filter(vote => not vote.is_held).map(vote => {
      margin = model.margin(vote)
      Outlook {
        vote_id: vote.id,
        margin,
        has_majority: margin > 0,
        keeps_margin: margin >= vote.required_margin,
      }
    })
}

data Tenure is Json { id: Int, first_day: Text, last_day: Text? }

fn compare_terms(model: Model) {
  expect listed<Tenure>("/terms") == model.terms.map(term => {
    Tenure { id: term.id, first_day: march(term.days.first), last_day: term.days.last_date() }
  })
}

data Request is Json { id: Int, last_day: Text, status: Text, is_protected: Bool }

fn compare_leaves(model: Model) {
  expect listed<Request>("/leaves") == model.leaves.map(leave => {
    Request {
      id: leave.id,
      last_day: march(leave.days.last),
      status: leave.status,
      is_protected: leave.is_protected,
    }
  })
}

data Summons is Json { id: Int, vote_id: Int, member_id: Int, leave_id: Int, has_voted: Bool? }

fn compare_recalls(model: Model) {
  expect listed<Summons>("/recalls") == model.recalls.map(recall => {
    vote = model.vote_of(recall)
    Summons {
      id: recall.id,
      vote_id: vote.id,
      member_id: recall.member,
      leave_id: recall.leave,
      has_voted: if vote.is_held { vote.ballots.has(recall.member) } else { none },
    }
  })
}

data Candidate is Json { member_id: Int, leave_id: Int, is_suggested: Bool }
data Plan is Json { shortfall: Int, is_enough: Bool, candidates: List<Candidate> }

fn compare_plan(model: Model, vote: Vote) {
  reply = whip().get("/votes/{vote.id}/recall-plan")
  expect reply.status() == if vote.is_held { 409 } else { 200 }
  if vote.is_held { return }

  shortfall = max(vote.required_margin - model.margin(vote), 0)
  var candidates = List<Candidate>()
  for at, leave in model.candidates(vote) {
    candidates.push(Candidate {
      member_id: leave.member,
      leave_id: leave.id,
      is_suggested: at < shortfall,
    })
  }

  expect json.decode<Plan>(reply.body)
    == Plan { shortfall, is_enough: candidates.size >= shortfall, candidates }
}

data Lapse is Json { id: Int, lapsed_on: Text?, lapse_cause: Text? }

fn compare_lapses(model: Model) {
  expect listed<Lapse>("/pairs") == model.pairs.map(pair => match model.lapse(pair) {
    some((day, cause)) => Lapse { id: pair.id, lapsed_on: march(day), lapse_cause: cause }
    none => Lapse { id: pair.id, lapsed_on: none, lapse_cause: none }
  })
}

data Breach is Json {
  pair_id: Int,
  vote_id: Int,
  member_id: Int,
  ballot: Text,
  partner_id: Int,
  partner_stayed_away: Bool,
}

fn compare_broken_pairs(model: Model) {
  var broken = List<Breach>()
  for vote in model.votes_in_order() {
    for member_id in everyone {
      ballot = vote.ballots.get(member_id) else continue
      for pair in model.pairs_of(member_id, vote.day) {
        partner_id = if pair.one == member_id { pair.other } else { pair.one }
        if vote.day == pair.days.first
            and vote.ballots.has(pair.one)
            and vote.ballots.has(pair.other) {
          continue
        }

        broken.push(Breach {
          pair_id: pair.id,
          vote_id: vote.id,
          member_id,
          ballot,
          partner_id,
          partner_stayed_away: not vote.ballots.has(partner_id),
        })
      }
    }
  }

  expect listed<Breach>("/broken-pairs") == broken
}

data Mark is Json { vote_id: Int, party_id: Int?, verdict: Text }
data Score is Json { followed: Int, rebelled: Int, absent: Int, excused: Int, uninstructed: Int }
data PartyScore is Json { party_id: Int?, score: Score }
data Record is Json { score: Score, by_party: List<PartyScore> }

fn Model.marks(self, member: Int) -> List<Mark> {
  @votes_in_order().filter(vote => vote.is_held and @is_seated(member, vote.day)).map(vote => {
    Mark { vote_id: vote.id, party_id: @party(member, vote.day), verdict: @verdict(member, vote) }
  })
}

fn score_of(marks: [Mark]) -> Score {
  Score {
    followed: marks.count(mark => mark.verdict == "followed"),
    rebelled: marks.count(mark => mark.verdict == "rebelled"),
    absent: marks.count(mark => mark.verdict == "absent"),
    excused: marks.count(mark => mark.verdict == "excused"),
    uninstructed: marks.count(mark => mark.verdict == "uninstructed"),
  }
}

fn record_of(marks: [Mark]) -> Record {
  var parties = List<Int?>()
  for mark in marks { parties.push_unique(mark.party_id) }
  by_party = parties.map(party_id => {
    PartyScore { party_id, score: score_of(marks.filter(mark => mark.party_id == party_id)) }
  })

  Record { score: score_of(marks), by_party }
}

// It compares everyone's scores, and one member's votes.
fn compare_records(model: Model, member: Int) {
  expect listed<Record>("/loyalty") == everyone.map(each => record_of(model.marks(each)))
  expect listed<Mark>("/members/{member}/votes") == model.marks(member)
}

// Sets the server up with five seated members, one more without a seat, and a vote on each day.
// Those who are `away` were granted the whole week before the votes were scheduled.
fn open_model(away: [Int]) -> Model {
  house = open_house(3, 2)
  _ = add_member("Candidate", house.blues)
  for id in seats { expect start_on("/terms/{id}", march(1)).status() == 200 }
  leaves = away.map(member => Leave {
    id: ask_leave(member, march(1), march(4)).int_at("leave.id"),
    member,
    days: Days { first: 1, last: 4 },
    status: "granted",
  })

  told = Map<Int, Text>.of_pairs([(house.reds, "aye"), (house.blues, "no")])
  Model {
    terms: seats.map(id => Term {
      id,
      seat: id,
      member: id,
      days: Days { first: 1, last: forever },
    }),
    leaves,
    votes: week.map(day => {
      Vote { id: house.schedule(march(day), 0), day, wanted: "aye", required_margin: 0, told }
    }),
  }
}

test "the server agrees with a model that goes day by day" {
  set_time_limit(5m)
  seed = u64(each(0..64))
  away: List<Int> = if seed < 48 { [] } else { [2, 1] }
  steps = Step.all.flat_map(step => List.filled(step.weight, step))
  with_server(() => {
    var model = open_model(away), rng = random.new(seed)
    for _ in 0..80 {
      step = pick(edit rng, steps)
      take_step(edit model, edit rng, step)
      compare_terms(model)
      compare_forecasts(model)
      compare_leaves(model)
      compare_recalls(model)
      if rng.choice(model.votes) is some(vote) { compare_plan(model, vote) }
      compare_lapses(model)
      compare_broken_pairs(model)
      compare_records(model, pick(edit rng, everyone))
    }
  })
}
