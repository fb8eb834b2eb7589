import keys { KeyChecks }
import server/scenarios
import ./helpers {
  add_seated, ask_leave, column, during, end_on, hold, join, march, open_house, outcome, pair_up,
  suspend, test_keys, verdicts, whip, with_server,
}

with scenarios
with Keys, KeyChecks = test_keys()

test "a defector's past is scored by their old party, and the rest by their new one" {
  with_server(() => {
    house = open_house(1, 0)
    for day in [8, 9, 10] { _ = hold(house.schedule(march(day)), [1], []) }
    expect verdicts(1) == "followed followed followed"

    _ = join(1, house.blues, march(10))
    expect verdicts(1) == "followed followed rebelled"
    record = whip().get("/members/1/loyalty")
    expect record.json_at("score")
      == `{"followed":2,"rebelled":1,"absent":0,"excused":0,"uninstructed":0,"percent":66.6}`
    expect record.int_at("by_party.0.party_id") == house.reds
    expect record.json_at("by_party.0.score.percent") == "100.0"
    expect record.int_at("by_party.1.party_id") == house.blues
    expect record.int_at("by_party.1.score.rebelled") == 1

    expect whip().get("/members/1/loyalty?to={march(9)}").json_at("score.percent") == "100.0"
    expect whip().get("/members/1/votes?from={march(10)}").json_at("items.0")
      == `{"vote_id":3,"title":"Budget","day":"2027-03-10","party_id":2,"instruction":"no","ballot":"aye","verdict":"rebelled"}`
  })
}

test "only an absence with no excuse counts against a member" {
  with_server(() => {
    house = open_house(5, 1)
    _ = add_seated("Independent", none)
    _ = ask_leave(1, march(9), march(9))
    _ = suspend(2, during(march(9)))
    _ = pair_up(3, 6, during(march(9)))
    id = house.schedule(march(9), 5)
    expect outcome(4, march(9), march(9)) == "pending"
    _ = hold(id, [], [])

    expect [1, 2, 3, 4, 5, 6, 7].map(member_id => verdicts(member_id)).join(" ")
      == "excused excused excused absent absent excused uninstructed"
    scores = column<json.Tree>(whip().get("/loyalty"), "items", "score")
    expect scores.map(score => score.at("percent").raw().json()).join(" ")
      == "null null null 0.0 0.0 null null"
  })
}

test "a record leaves out votes that are still to come, and those without a seat" {
  with_server(() => {
    house = open_house(1, 0)
    _ = end_on("/terms/1", march(9))
    _ = house.schedule(march(8))
    for day in [9, 10] { _ = hold(house.schedule(march(day)), [], []) }
    expect verdicts(1) == "absent"
    expect whip().get("/members/1/loyalty").int_at("score.absent") == 1
    expect whip().get("/members/99/loyalty").status() == 404
  })
}
