import keys { KeyChecks }
import server/scenarios
import ./helpers {
  add_member, conflict, during, end_on, hold, march, motion, open_house, refusal, suspend,
  test_keys, whip, with_server,
}

with scenarios
with Keys, KeyChecks = test_keys()

const no_seat: Str = "A member would have voted without a seat."
const suspended: Str = "A member would have voted while suspended."

test "a result can be recorded and corrected" {
  with_server(() => {
    id = open_house(2, 1).schedule(march(9))
    expect whip().get("/votes/{id}/result").status() == 404
    expect hold(id, [1, 2], [3]).status() == 204
    expect hold(id, [1], [], [2]).status() == 204
    expect whip().get("/votes/{id}/result").body == `{"aye":[1],"no":[],"abstain":[2]}`
    expect hold(99, [1], []).status() == 404
  })
}

test "a held vote is fixed, and isn't forecast, until its result is removed" {
  with_server(() => {
    id = open_house(1, 0).schedule(march(9))
    _ = hold(id, [1], [])
    expect refusal(whip().put("/votes/{id}", motion(march(10), 1, []))) == "409 vote_held"
    expect refusal(whip().delete("/votes/{id}")) == "409 vote_held"
    expect whip().get("/forecasts").int_at("items.size") == 0

    expect whip().delete("/votes/{id}/result").status() == 204
    expect whip().get("/forecasts").int_at("items.size") == 1
    expect whip().delete("/votes/{id}").status() == 204
  })
}

test "a member votes once, and only with a seat and no suspension from an earlier day" {
  with_server(() => {
    house = open_house(2, 1)
    id = house.schedule(march(9))
    _ = suspend(3, during(march(8), march(9)))
    expect refusal(hold(id, [1, 2], [2])) == "400 one_ballot"
    expect refusal(hold(id, [1, 99], [])) == "422 unknown_member"
    expect conflict(hold(id, [add_member("Stranger", house.reds)], [])) == no_seat
    expect conflict(hold(id, [1], [3])) == suspended
    expect whip().get("/votes/{id}").json_at("is_held") == "false"
  })
}

test "a correction can't take away the right to a vote that was cast" {
  with_server(() => {
    _ = hold(open_house(1, 0).schedule(march(9)), [1], [])
    expect conflict(end_on("/terms/1", march(8))) == no_seat
    expect conflict(whip().delete("/terms/1")) == no_seat
    expect conflict(suspend(1, during(march(8)))) == suspended
    expect end_on("/terms/1", march(9)).status() == 200
  })
}
