import json { Json }
import keys { KeyChecks }
import server/scenarios { Reply }
import server/test_db
import ./helpers {
  House, add_clerk, add_with_role, ask_leave, column, created, during, end_on, february,
  grant_leave, hold, join, list_in, march, margin_of, motion, open_house, pair_up, protect, race,
  recall_for, refusal, standings, suspend, test_keys, verdicts, whip, with_server,
}

with scenarios
with Keys, KeyChecks = test_keys()

// Members 1 to 8 are Reds, and 9 to 12 Blues. Members 1, 2, 3, 4 and 9 have leaves 1 to 5. Votes 1
// and 2 are on March 2, and vote 3 on March 4. Each requires a margin of 3, and has 1.
fn march_chamber() -> House {
  house = open_house(8, 4)
  for member_id in [1, 2, 3, 4, 9] { grant_leave(member_id, march(1), march(5)) }
  for day in [2, 2, 4] { expect margin_of(house.schedule(march(day), 3)) == 1 }
  house
}

// The member of each recall, in order of id.
fn recalled(query: Str = "") -> List<Int> {
  column<Int>(whip().get("/recalls{query}"), "items", "member_id")
}

data Seat is Json { seat_id: Int, is_recalled: Bool }

fn recalled_seats(vote_id: Int) -> List<Int> {
  list_in<Seat>(whip().get("/votes/{vote_id}/forecast"), "seats")
    .filter(seat => seat.is_recalled)
    .map(seat => seat.seat_id)
}

// ## Recalling

test "a recall counts its member in one vote, and leaves the leave as it was" {
  with_server(() => {
    _ = march_chamber()
    leaves_before = whip().get("/leaves").body
    made = recall_for(1, [4, 1])
    expect made.status() == 201
    expect made.json_at("recalls.0")
      == `{"id":1,"vote_id":1,"member_id":4,"leave_id":4,"recalled_by":1,"has_voted":null}`
    expect made.json_at("recalls.1")
      == `{"id":2,"vote_id":1,"member_id":1,"leave_id":1,"recalled_by":1,"has_voted":null}`

    expect standings(1) == "aye on_leave on_leave aye aye aye aye aye on_leave no no no"
    expect recalled_seats(1) == [1, 4] and recalled_seats(2).is_empty()
    expect [1, 2, 3].map(id => margin_of(id)) == [3, 1, 1]
    expect column<Int>(whip().get("/forecasts"), "items", "margin") == [3, 1, 1]
    expect whip().get("/leaves").body == leaves_before
  })
}

test "a request recalls all of its members or none, and only a whip's does" {
  with_server(() => {
    (_, clerk) = (march_chamber(), add_clerk("ann"))
    _ = recall_for(1, [4, 1])
    cases: List<(List<Int>, Int)> = [([3, 9], 9), ([5], 5), ([4], 4)]
    for (ids, named) in cases {
      refused = recall_for(1, ids)
      expect refusal(refused) == "409 cannot_recall"
      expect refused.text_at("error") == "Member {named} can't be recalled."
    }

    expect recall_for(1, []).status() == 400 and recall_for(1, [3, 3]).status() == 400
    expect refusal(recall_for(1, [99])) == "422 unknown_member"
    expect refusal(recall_for(1, [3, 9, 99])) == "422 unknown_member"
    expect recall_for(99, [3]).status() == 404 and whip().delete("/recalls/99").status() == 404

    expect clerk.post("/votes/1/recalls", `{"member_ids":[3]}`).status() == 403
    expect clerk.delete("/recalls/1").status() == 403
    expect clerk.put("/leaves/1/protection", `{"is_protected":true}`).status() == 403
    expect column<Int>(clerk.get("/recalls"), "items", "member_id") == [4, 1]
  })
}

test "nobody is recalled who is protected, suspended, paired or not told to help" {
  with_server(() => {
    house = march_chamber()
    _ = (protect(1), suspend(2, during(march(2))), pair_up(3, 10, during(march(2))))
    _ = join(4, none, march(2))
    for id in 1..=4 { expect refusal(recall_for(1, [id])) == "409 cannot_recall" }

    // The Blues give the answer that's wanted here.
    against = motion(march(1), 0, [(house.reds, "aye"), (house.blues, "no")], wanted: "no")
    id = created(whip().post("/votes", against))
    expect refusal(recall_for(id, [4])) == "409 cannot_recall"
    expect recall_for(id, [9]).int_at("recalls.0.leave_id") == 5 and margin_of(id) == 0
  })
}

test "recalls name their whip, and are listed by vote and by member" {
  with_server(() => {
    (_, wyn) = (march_chamber(), add_with_role("Wyn", "whip"))
    _ = recall_for(3, [2, 1, 3])
    expect wyn.post("/votes/1/recalls", `{"member_ids":[1]}`).int_at("recalls.0.recalled_by") == 2
    expect recalled() == [2, 1, 3, 1] and recalled("?vote_id=3") == [2, 1, 3]
    expect column<Int>(whip().get("/recalls?member_id=1"), "items", "vote_id") == [3, 1]
    expect recalled("?vote_id=1&member_id=2").is_empty()
    expect recalled("?after={whip().get("/recalls?limit=3").text_at("next")}") == [1]
  })
}

test "leave isn't granted on the strength of recalled members" {
  with_server(() => {
    house = open_house(8, 4)
    for member_id in 1..=3 { grant_leave(member_id, march(1), march(5)) }
    id = house.schedule(march(2), 2)
    expect margin_of(id) == 1 and recall_for(id, [1, 2]).status() == 201 and margin_of(id) == 3

    answers = [5, 9, 6].map(member_id => {
      asked = ask_leave(member_id, march(2), march(2))
      margins = "{asked.int_at("effects.0.margin_before")} {asked.int_at("effects.0.margin_after")}"
      "{asked.text_at("leave.status")} {margins} {asked.text_at("effects.0.finding")}"
    })

    expect answers == [
      "pending 3 2 relies_on_recall",
      "granted 3 4 keeps_margin",
      "pending 4 3 relies_on_recall",
    ]
  })
}

// Members 1 to 3 are recalled for vote 1, and 3 is then paired. Only 1 comes, and not to vote 2.
fn hold_march_second() {
  _ = (march_chamber(), recall_for(1, [1, 2, 3]))
  _ = created(pair_up(3, 10, during(march(2), march(2))))
  expect margin_of(1) == 4 and recalled_seats(1) == [1, 2]
  expect whip().get("/votes/1/forecast").text_at("seats.2.standing") == "paired"
  _ = (hold(1, [1, 5, 6, 7, 8], [11, 12]), hold(2, [5, 6, 7, 8], [11, 12]))
}

fn turnout() -> List<Bool?> { column<Bool?>(whip().get("/recalls"), "items", "has_voted") }

test "a recalled member who stays away is absent, until the recall is removed" {
  with_server(() => {
    hold_march_second()
    expect [1, 2, 3, 4].map(id => verdicts(id))
      == ["followed excused", "absent excused", "excused excused", "excused excused"]
    expect whip().get("/members/2/loyalty").int_at("score.absent") == 1
    expect turnout() == [true, false, false]

    expect refusal(recall_for(1, [4])) == "409 vote_held"
    expect whip().delete("/recalls/2").status() == 204
    expect verdicts(2) == "excused excused"
  })
}

test "any ballot counts as having voted, for as long as the result stands" {
  with_server(() => {
    hold_march_second()
    _ = hold(1, [], [2], abstain: [3])
    expect turnout() == [false, true, true]
    _ = whip().delete("/votes/1/result")
    expect turnout() == [none, none, none]
  })
}

// ## Whom to call

data Listed is Json { member_id: Int, is_suggested: Bool }

// As in "2 short, enough: 4* 3* 2", where a star marks a member who is suggested.
fn advice(vote_id: Int) -> Text {
  found = whip().get("/votes/{vote_id}/recall-plan")
  members = list_in<Listed>(found, "candidates")
    .map(each => if each.is_suggested { "{each.member_id}*" } else { "{each.member_id}" })
  enough = if json.decode<Bool>(found.json_at("is_enough")) { "enough" } else { "too few" }
  "{found.json_at("shortfall")} short, {enough}: {members.join(" ")}"
}

test "a plan spreads the burden, and leaves out protected members" {
  with_server(() => {
    (_, clerk) = (march_chamber(), add_clerk("ann"))
    expect advice(1) == "2 short, enough: 4* 3* 2 1" and recalled().is_empty()
    expect clerk.get("/votes/1/recall-plan").json_at("candidates.0")
      == `{"member_id":4,"name":"Red 3","leave_id":4,"is_suggested":true}`
    expect clerk.get("/votes/99/recall-plan").status() == 404

    _ = recall_for(1, [4, 1])
    expect advice(1) == "0 short, enough: 3 2"
    expect advice(2) == "2 short, enough: 4* 1* 3 2"
    expect advice(3) == "2 short, enough: 3* 2* 4 1"

    for id in 2..=4 { expect protect(id).status() == 200 }
    expect recalled() == [1] and margin_of(1) == 2
    expect refusal(recall_for(1, [3])) == "409 cannot_recall"
    expect advice(1) == "1 short, too few: "
    expect advice(3) == "2 short, too few: 1*"
    _ = protect(4, false)
    expect advice(3) == "2 short, enough: 4* 1*" and margin_of(1) == 2
  })
}

test "a held vote has no plan, but its recalls still count in another's" {
  with_server(() => {
    hold_march_second()
    expect refusal(whip().get("/votes/1/recall-plan")) == "409 vote_held"
    expect advice(3) == "2 short, enough: 4* 3* 2 1"
    _ = whip().delete("/recalls/2")
    expect advice(3) == "2 short, enough: 4* 2* 3 1"
  })
}

test "a plan counts a member's days and not their recalls, over all of their leaves" {
  with_server(() => {
    house = march_chamber()
    _ = (recall_for(1, [1, 2]), recall_for(2, [1]), recall_for(3, [2, 3]))

    // These leaves' ids run the other way from their members'.
    for id in reverse 1..=4 { _ = ask_leave(id, march(8), march(9)) }
    (first, second) = (house.schedule(march(9)), house.schedule(march(9)))
    expect advice(first) == "1 short, enough: 4* 1 3 2"
    _ = recall_for(first, [2, 3])
    expect advice(second) == "1 short, enough: 3* 2 4 1"
  })
}

test "a shortfall can be larger than any margin that can be required" {
  with_server(() => {
    house = open_house(1, 2)
    grant_leave(1, march(1), march(5))
    expect advice(house.schedule(march(2), Int.max_value()))
      == "9223372036854775809 short, too few: 1*"
  })
}

// ## What removes a recall

fn House.move(self, vote_id: Int, day: Int) -> Reply {
  whip().put("/votes/{vote_id}", motion(march(day), 3, [(@reds, "aye"), (@blues, "no")]))
}

test "a recall goes when its leave no longer covers its vote, or the vote is moved or canceled" {
  with_server(() => {
    house = march_chamber()
    _ = recall_for(3, [1, 2, 3])
    expect margin_of(3) == 4
    retitled =
      motion(march(4), 3, [(house.reds, "aye"), (house.blues, "no")]).replace("Budget", "Tax")
    expect whip().put("/votes/3", retitled).text_at("title") == "Tax" and recalled() == [1, 2, 3]
    expect end_on("/leaves/1", march(4)).status() == 200 and recalled() == [1, 2, 3]
    expect end_on("/leaves/1", march(3)).status() == 200 and recalled() == [2, 3]
    expect whip().post("/leaves/2/withdraw", "").status() == 200 and recalled() == [3]
    expect margin_of(3) == 4

    for day in [5, 4] {
      expect house.move(3, day).status() == 200 and recalled().is_empty() and margin_of(3) == 3
    }

    expect recall_for(3, [4]).status() == 201
    expect whip().delete("/votes/3").status() == 204 and recalled().is_empty()
  })
}

test "protecting a leave removes all of its recalls for good, even for a held vote" {
  with_server(() => {
    hold_march_second()
    _ = recall_for(3, [2, 1])
    expect protect(2, false).status() == 200 and recalled() == [1, 2, 3, 2, 1]
    expect protect(2).text_at("status") == "granted" and recalled() == [1, 3, 1]
    expect verdicts(2) == "excused excused"
    expect protect(2, false).status() == 200 and recalled() == [1, 3, 1]
  })
}

test "no other change removes a recall, and nor does one that's refused" {
  with_server(() => {
    house = march_chamber()
    _ = (recall_for(1, [1, 2, 3, 4]), recall_for(3, [1]))
    _ = (created(suspend(2, during(march(1)))), join(3, house.blues, march(1)))
    expect whip().delete("/terms/4").status() == 204 and recalled_seats(1) == [1, 3]
    expect whip().put("/votes/1", motion(march(2), 0, [], wanted: "no")).status() == 200
    expect whip().delete("/votes/2").status() == 204

    expect whip().put("/votes/1", motion(march(3), 0, [(99, "aye")])).status() == 422
    expect end_on("/leaves/1", february(28)).status() == 400
    expect recalled() == [1, 2, 3, 4, 1]
    expect end_on("/leaves/1", march(3)).status() == 200 and recalled() == [1, 2, 3, 4]
  })
}

test "the database itself keeps each recall within its member's granted, unprotected leave" {
  with_server(() => {
    _ = (march_chamber(), recall_for(3, [1]), protect(2))
    with db.Pool = db.new_pool(), db.Db = test_db.of_scene() {
      expect recall_in_sql(member_id: 2, leave_id: 2) fails error.Error { status: 500, .. }
      expect recall_in_sql(member_id: 5, leave_id: 3) fails error.Error { status: 500, .. }
      expect recall_in_sql(member_id: 3, leave_id: 3) == 1
    }

    expect recalled() == [1, 3]
  })
}

fn recall_in_sql(member_id: Int, leave_id: Int) -> Int {
  db.execute("""
    insert into {Recalls.rows()} (vote_id, member_id, leave_id, recalled_by)
    values (3, {member_id}, {leave_id}, 1)
    """)
}

// ## Recalls that race another change

test "a recall doesn't outlast a change that removes it, even one that's made at the same moment" {
  change = each("protect", "withdraw", "shorten", "move", "cancel")
  with_server(() => {
    house = open_house(2, 0)
    grant_leave(1, march(1), march(5))
    id = house.schedule(march(2))
    (recalling, changing) = race(
      () => recall_for(id, [1]),
      () => match change {
        "protect" => protect(1)
        "withdraw" => whip().post("/leaves/1/withdraw", "")
        "shorten" => end_on("/leaves/1", march(1))
        "move" => house.move(id, 6)
        else => whip().delete("/votes/{id}")
      },
    )

    if change == "cancel" {
      expect (recalling, changing) is (201 | 404, 204)
    } else {
      expect (recalling, changing) is (201 | 409, 200)
    }

    expect recalled().is_empty()
  })
}

test "when two whips recall one member at once, just one of their lists is recalled" {
  with_server(() => {
    _ = march_chamber()
    statuses = race(() => recall_for(1, [1, 2]), () => recall_for(1, [3, 2]))
    expect (statuses, recalled()) is ((201, 409), [1, 2]) | ((409, 201), [3, 2])
  })
}

test "leave that's asked for as a member is recalled waits for a whip" {
  with_server(() => {
    _ = march_chamber()
    expect race(() => recall_for(3, [1, 2, 3, 4]), () => ask_leave(5, march(4), march(4)))
      == (201, 201)
    expect whip().get("/leaves?member_id=5").text_at("items.0.status") == "pending"
  })
}
