import keys { KeyChecks }
import server/scenarios
import ./helpers { add_party, created, march, motion, refusal, test_keys, whip, with_server }

with scenarios
with Keys, KeyChecks = test_keys()

test "a vote can be moved, given new instructions and canceled" {
  with_server(() => {
    (reds, blues) = (add_party("Reds", "government"), add_party("Blues", "opposition"))
    id = created(whip().post("/votes", motion(march(9), 1, [(reds, "aye"), (blues, "no")])))
    expect whip().get("/votes/{id}").int_at("instructions.size") == 2

    expect whip().put("/votes/{id}", motion(march(10), 2, [(blues, "abstain")])).status() == 200
    revised = whip().get("/votes/{id}")
    expect revised.text_at("day") == march(10) and revised.int_at("required_margin") == 2
    expect revised.json_at("instructions") == `[{"party_id":2,"position":"abstain"}]`

    expect whip().delete("/votes/{id}").status() == 204
    expect whip().get("/votes/{id}").status() == 404
    expect whip().put("/votes/{id}", motion(march(10), 2, [(reds, "aye")])).status() == 404
  })
}

test "a vote that makes no sense is refused whole" {
  with_server(() => {
    reds = add_party("Reds", "government")
    twice = motion(march(9), 1, [(reds, "aye"), (reds, "no")])
    expect refusal(whip().post("/votes", twice)) == "400 one_instruction"
    unknown = motion(march(9), 1, [(99, "aye")])
    expect refusal(whip().post("/votes", unknown)) == "422 unknown_party"
    expect whip().post("/votes", motion(march(9), -1, [])).status() == 400
    expect whip().get("/votes").int_at("items.size") == 0
  })
}

test "votes are listed by day, a page at a time" {
  with_server(() => {
    for day in [march(11), march(9), march(10), march(12)] {
      _ = created(whip().post("/votes", motion(day, 1, [])))
    }

    first = whip().get("/votes?from={march(10)}&to={march(11)}&limit=1")
    expect first.text_at("items.0.day") == march(10)
    rest = whip().get("/votes?from={march(10)}&to={march(11)}&after={first.text_at("next")}")
    expect rest.int_at("items.size") == 1 and rest.text_at("items.0.day") == march(11)
    expect refusal(whip().get("/votes?from={march(11)}&to={march(10)}")) == "400 days_in_order"
  })
}
