// Runs random histories through the server and through a slow model that goes day by day. The model
// is written from SPEC.md and NOTES.md, and calls nothing of the server's.
import keys { KeyChecks }
import random
import server/scenarios { Reply }
import ./helpers {
  align, ask_leave, during, end_on, hold, join, open_house, pair_up, standings, suspend, test_keys,
  whip, with_server,
}

with scenarios
with Keys, KeyChecks = test_keys()

// Members 1 to 3 begin as Reds (party 1), and the others as Blues. Vote n is on day n.
const everyone = [1, 2, 3, 4, 5]
const week = [1, 2, 3, 4]

fn date(day: Int) -> Text { "2027-03-0{day}" }

data Leave { member: Int, first: Int, last: Int, is_granted: Bool }
data Pair { one: Int, other: Int, first: Int, last: Int }

data Model {
  switches: Map<(Int, Int), Int?> = Map(),   // By member and day.
  crossings: Map<(Int, Int), Text> = Map(),  // By party and day.
  last_seated: Map<Int, Int> = Map(),
  suspended: Set<(Int, Int)> = Set(),
  leaves: List<Leave> = [],
  pairs: List<Pair> = [],
  held: Set<Int> = Set(),
  ballots: Map<(Int, Int), Text> = Map(),
}

fn Model.party(self, member: Int, day: Int) -> Int? {
  if day == 0 {
    return if member <= 3 { 1 } else { 2 }
  }

  if @switches.get((member, day)) is some(party) { party } else { @party(member, day - 1) }
}

fn Model.side_of(self, party: Int, day: Int) -> Text {
  if day == 0 {
    return if party == 1 { "government" } else { "opposition" }
  }

  @crossings.get((party, day)) else @side_of(party, day - 1)
}

fn Model.side(self, member: Int, day: Int) -> Text? { @side_of(try @party(member, day), day) }

fn Model.is_seated(self, member: Int, day: Int) -> Bool { day <= (@last_seated.get(member) else 9) }

fn Model.binds(self, pair: Pair, day: Int) -> Bool {
  pair.first <= day <= pair.last and week.all(each => {
    are_together =
      @side(pair.one, each) is not none and @side(pair.one, each) == @side(pair.other, each)
    not (pair.first <= each <= day)
      or (@is_seated(pair.one, each) and @is_seated(pair.other, each) and not are_together)
  })
}

fn Model.pairs_of(self, member: Int, day: Int) -> Int {
  @pairs.count(pair => (pair.one == member or pair.other == member) and @binds(pair, day))
}

fn Model.told(self, member: Int, day: Int) -> Text? {
  if (try @party(member, day)) == 1 { "aye" } else { "no" }
}

fn Model.standing(self, member: Int, day: Int) -> Text {
  if not @is_seated(member, day) { return "vacant" }
  if @suspended.has((member, day)) { return "suspended" }
  if @pairs_of(member, day) > 0 { return "paired" }
  if @leaves.any(
    each => each.is_granted and each.member == member and each.first <= day <= each.last
  ) {
    return "on_leave"
  }

  @told(member, day) else "uninstructed"
}

fn Model.margin(self, day: Int) -> Int {
  everyone.count(member => @standing(member, day) == "aye")
    - everyone.count(member => @standing(member, day) == "no")
}

fn Model.verdict(self, member: Int, day: Int) -> Text {
  told = @told(member, day) else return "uninstructed"
  if @ballots.get((member, day)) is some(cast) {
    return if cast == told { "followed" } else { "rebelled" }
  }

  if @standing(member, day) == told { "absent" } else { "excused" }
}

fn Model.is_possible(self) -> Bool {
  everyone.all(member => week.all(day => {
    may_vote = @is_seated(member, day) and not @suspended.has((member, day))
    @pairs_of(member, day) <= 1
      and @leaves.count(each => each.member == member and each.first <= day <= each.last) <= 1
      and (may_vote or not @ballots.has((member, day)))
  }))
}

// Makes one random change to both. The server has to refuse it exactly if the model does.
fn take_step(edit model: Model, edit rng: random.Rng) {
  (member, day) = (1 + rng.below(5), 1 + rng.below(4))
  last = day + rng.below(5 - day)
  var next = copy model, is_allowed = true
  reply = match rng.below(12) {
    0 | 1 => {
      party = [some(1), some(2), none][rng.below(3)]
      next.switches[(member, day)] = party
      join(member, party, date(day))
    }
    2 => {
      (switcher, switched) = rng.choice(model.switches.keys()) else return
      _ = next.switches.swap_remove((switcher, switched))
      whip().delete("/members/{switcher}/memberships/{date(switched)}")
    }
    3 => {
      (party, side) =
        (1 + rng.below(2), if rng.below(2) == 0 { "government" } else { "opposition" })
      next.crossings[(party, day)] = side
      align(party, side, date(day))
    }
    4 => {
      next.last_seated[member] = last
      end_on("/terms/{member}", date(last))
    }
    5 => {
      next.suspended.add((member, day))
      suspend(member, during(date(day), date(day)))
    }
    6..=8 => {
      other = 1 + (member + rng.below(4)) % 5
      next.pairs.push(Pair { one: member, other, first: day, last })
      is_allowed = model.is_seated(member, day)
        and model.is_seated(other, day)
        and model.side(member, day) is some(side)
        and model.side(other, day) is some(theirs)
        and side != theirs
      pair_up(member, other, during(date(day), date(last)))
    }
    9 | 10 => take_leave(edit next, member, day, last)
    else => take_vote(edit next, edit rng, day)
  }

  if is_allowed and next.is_possible() {
    expect reply.status() < 300
    model = next
  } else {
    expect reply.status() == 409
  }
}

// Every vote requires a margin of 0.
fn take_leave(edit model: Model, member: Int, first: Int, last: Int) -> Reply {
  model.leaves.push(Leave { member, first, last, is_granted: true })
  is_granted = week.all(day => {
    not (first <= day <= last) or (not model.held.has(day) and model.margin(day) >= 0)
  })

  model.leaves[model.leaves.size - 1].is_granted = is_granted

  reply = ask_leave(member, date(first), date(last))
  if reply.status() == 201 {
    expect (reply.text_at("leave.status") == "granted") == is_granted
  }

  reply
}

fn take_vote(edit model: Model, edit rng: random.Rng, day: Int) -> Reply {
  model.held.add(day)
  for member in everyone {
    _ = model.ballots.swap_remove((member, day))
    if ["aye", "no"].get(rng.below(3)) is some(cast) { model.ballots[(member, day)] = cast }
  }

  ayes = everyone.filter(member => model.ballots.get((member, day)) == "aye")
  hold(day, ayes, everyone.filter(member => model.ballots.get((member, day)) == "no"))
}

// Each item of a list, as the values of these fields.
fn listed(path: Str, fields: [Str]) -> List<Text> {
  reply = whip().get(path)
  List.filled_by(reply.int_at("items.size"), at => {
    fields.map(field => reply.json_at("items.{at}.{field}").replace(`"`, "")).join(" ")
  })
}

fn compare(model: Model) {
  for day in week {
    expect standings(day) == everyone.map(member => model.standing(member, day)).join(" ")
  }

  expect listed("/forecasts", ["margin"])
    == week.filter(day => not model.held.has(day)).map(day => "{model.margin(day)}")

  var broken = List<Text>()
  for day in week {
    for member in everyone {
      if model.ballots.has((member, day)) and model.pairs_of(member, day) > 0 {
        broken.push("{day} {member}")
      }
    }
  }

  expect listed("/broken-pairs", ["vote_id", "member_id"]) == broken

  kinds: [Str; 5] = ["followed", "rebelled", "absent", "excused", "uninstructed"]
  scores = everyone.map(member => {
    sat = week.filter(day => model.held.has(day) and model.is_seated(member, day))
    kinds.map(kind => "{sat.count(day => model.verdict(member, day) == kind)}").join(" ")
  })

  fields: [Str; 5] = [
    "score.followed", "score.rebelled", "score.absent", "score.excused", "score.uninstructed",
  ]
  expect listed("/loyalty", fields) == scores
}

test "the server agrees with a model that goes day by day" {
  set_time_limit(5m)
  seed = u64(each(0..48))
  with_server(() => {
    house = open_house(3, 2)
    for day in week { expect house.schedule(date(day), 0) == day }

    var model = Model {}, rng = random.new(seed)
    for _ in 0..30 {
      take_step(edit model, edit rng)
      compare(model)
    }
  })
}
