import keys { KeyChecks }
import tasks
import server/scenarios { Reply }
import ../helpers {
  ask_leave, column, created, grant_leave, hold, leave_request, march, margin_of, motion,
  open_house, outcome, refusal, standings, test_keys, whip, with_server,
}

with scenarios
with Keys, KeyChecks = test_keys()

test "leave is granted until the margin is used up, and a pending one isn't counted" {
  with_server(() => {
    id = open_house(3, 1).schedule(march(9))
    expect outcome(1, march(8), march(12)) == "granted"
    second = ask_leave(2, march(8), march(12))
    expect second.text_at("leave.status") == "pending"
    expect second.json_at("effects")
      == `[{"vote_id":1,"required_margin":1,"margin_before":1,"margin_after":0,"finding":"short_of_margin"}]`
    expect standings(id) == "on_leave aye aye no"
    expect whip().get("/leaves?status=pending").int_at("items.0.member_id") == 2
    expect whip().get("/leaves?member_id=3").int_at("items.size") == 0
  })
}

test "a whip who wants a vote lost can only spare the noes that aren't needed" {
  with_server(() => {
    house = open_house(1, 3)
    body = motion(march(9), 1, [(house.reds, "aye"), (house.blues, "no")], wanted: "no")
    id = created(whip().post("/votes", body))
    expect margin_of(id) == 2
    expect outcome(2, march(8), march(12)) == "granted"
      and outcome(3, march(8), march(12)) == "pending"
    expect outcome(1, march(8), march(12)) == "granted" and margin_of(id) == 2
  })
}

test "a majority for the other answer spares nobody" {
  with_server(() => {
    house = open_house(3, 1)
    id = house.schedule(march(9), 0)
    body = motion(march(9), 0, [(house.reds, "aye"), (house.blues, "no")], wanted: "no")
    expect whip().put("/votes/{id}", body).text_at("wanted") == "no"
    expect margin_of(id) == -2
      and whip().get("/forecasts").json_at("items.0.has_majority") == "false"
    expect outcome(4, march(8), march(12)) == "pending"
  })
}

test "every vote on a leave's days counts, including its first and last" {
  with_server(() => {
    house = open_house(4, 1)
    _ = (house.schedule(march(8), 1), house.schedule(march(9), 3))
    expect outcome(1, march(8), march(9)) == "pending"
    expect outcome(2, march(9), march(12)) == "pending"
    expect outcome(3, march(8), march(8)) == "granted"
    expect outcome(3, march(10), march(12)) == "granted"
  })
}

test "leave for a vote that has been held waits for a whip" {
  with_server(() => {
    _ = hold(open_house(3, 0).schedule(march(9)), [2, 3], [])
    asked = ask_leave(1, march(8), march(12))
    expect asked.text_at("leave.status") == "pending"
    expect asked.text_at("effects.0.finding") == "already_held"
  })
}

test "a request needs a real member, days in order and no overlap" {
  with_server(() => {
    _ = open_house(1, 0)
    expect refusal(ask_leave(99, march(8), march(12))) == "422 unknown_member"
    expect refusal(ask_leave(1, march(12), march(8))) == "400 days_in_order"
    expect outcome(1, march(8), march(9)) == "granted"
    expect refusal(ask_leave(1, march(9), march(12))) == "409 leave_overlaps"
  })
}

// ## Weighing without asking

fn weigh_leave(member_id: Int, first_day: Str, last_day: Str) -> Reply {
  whip().get("/leaves/weighing?member_id={member_id}&first_day={first_day}&last_day={last_day}")
}

test "a request can be weighed without making it" {
  with_server(() => {
    id = open_house(3, 1).schedule(march(9))
    weighed = weigh_leave(1, march(8), march(12))
    expect weighed.json_at("is_safe") == "true" and weighed.int_at("effects.0.margin_after") == 1
    expect margin_of(id) == 2 and whip().get("/leaves").int_at("items.size") == 0
  })
}

test "weighing ignores an overlap, and looks for the member before it checks the days" {
  with_server(() => {
    _ = open_house(8, 4).schedule(march(2), 3)
    grant_leave(1, march(1), march(5))
    weighed = weigh_leave(1, march(2), march(2))
    expect weighed.json_at("is_safe") == "true"
    expect column<Int>(weighed, "effects", "margin_before") == [3]
    expect column<Int>(weighed, "effects", "margin_after") == [3]
    expect refusal(ask_leave(1, march(2), march(2))) == "409 leave_overlaps"

    expect weigh_leave(99, march(2), march(2)).status() == 404
    expect refusal(ask_leave(99, march(2), march(2))) == "422 unknown_member"
    expect refusal(weigh_leave(2, march(3), march(2))) == "400 days_in_order"
    expect refusal(ask_leave(2, march(3), march(2))) == "400 days_in_order"
    expect weigh_leave(99, march(3), march(2)).status() == 404
    expect refusal(ask_leave(99, march(3), march(2))) == "400 days_in_order"
  })
}

// ## Requests that arrive together, or again

test "when several members ask at once, only the spare votes are given away" {
  with_server(() => {
    house = open_house(4, 1)
    id = house.schedule(march(9))
    outcomes = tasks.map_index(4, at => outcome(house.red[at], march(8), march(12)))
    expect outcomes.sorted().join(" ") == "granted granted pending pending"
    expect margin_of(id) == 1
  })
}

test "a retry gets the first answer, even if a reply is lost" {
  with_server(() => {
    _ = open_house(2, 0).schedule(march(9))
    (client, body) =
      (whip().with_header("idempotency-key", "k"), leave_request(1, march(8), march(12)))
    _ = simulate(only: [:lost_reply], () => client.post("/leaves", body))
    expect client.post("/leaves", body).text_at("leave.status") == "granted"
    expect whip().get("/leaves").int_at("items.size") == 1
  })
}

test "copies of a request that arrive together under one key all get the first answer" {
  with_server(() => {
    _ = open_house(1, 0)
    (client, body) =
      (whip().with_header("idempotency-key", "k"), leave_request(1, march(8), march(12)))
    expect tasks.map_index(4, _ => client.post("/leaves", body).int_at("leave.id")) == [1, 1, 1, 1]
    expect whip().get("/leaves").int_at("items.size") == 1
  })
}
