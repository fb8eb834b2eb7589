import json { Json }
import keys { KeyChecks }
import server/scenarios
import ./helpers {
  add_member, add_seated, all_pages, column, created, during, elect, end_on, join, march,
  open_house, pair_up, standings, suspend, test_keys, whip, with_server,
}

with scenarios
with Keys, KeyChecks = test_keys()

test "a forecast follows switches, suspensions and by-elections, each from its own day" {
  with_server(() => {
    house = open_house(3, 1)
    _ = add_seated("Independent", none)
    ids = [9, 10, 11, 12].map(day => house.schedule(march(day), 2))

    _ = suspend(house.red[0], during(march(10), march(10)))
    _ = join(house.red[1], house.blues, march(11))
    _ = end_on("/terms/{house.red[2]}", march(10))
    _ = elect(add_member("Newcomer", house.reds), house.red[2], during(march(12)))

    expect standings(ids[0]) == "aye aye aye no uninstructed"
    expect standings(ids[1]) == "suspended aye aye no uninstructed"
    expect standings(ids[2]) == "aye no vacant no uninstructed"
    expect standings(ids[3]) == "aye no aye no uninstructed"

    page = whip().get("/forecasts")
    expect column<Int>(page, "items", "margin") == [2, 1, -1, 0]
    expect column<Bool>(page, "items", "has_majority") == [true, true, false, false]
    expect column<Bool>(page, "items", "keeps_margin") == [true, false, false, false]
    expect page.json_at("items.2.tally")
      == `{"aye":1,"no":2,"abstain":0,"uninstructed":1,"suspended":0,"paired":0,"on_leave":0,"vacant":1}`
  })
}

test "a day with no votes has no forecasts" {
  with_server(() => {
    _ = open_house(1, 0).schedule(march(9))
    expect whip().get("/forecasts?from={march(9)}&to={march(9)}").int_at("items.size") == 1
    expect whip().get("/forecasts?from={march(10)}").int_at("items.size") == 0
    expect whip().get("/votes/99/forecast").status() == 404
  })
}

data Margin is Json { vote_id: Int, margin: Int }
data Verdict is Json { vote_id: Int, party_id: Int, verdict: Text }

test "a page of any size covers its own votes' days, in forecasts and in a member's record" {
  limit = each(1..=3)
  with_server(() => {
    house = open_house(8, 4)
    for day in [4, 2, 3] { _ = house.schedule(march(day)) }
    _ = created(pair_up(1, 9, during(march(2), march(2))))
    _ = created(suspend(1, during(march(3), march(3))))
    expect join(1, house.blues, march(4)).status() == 204
    expect all_pages<Margin>("/forecasts?limit={limit}").map(each => (each.vote_id, each.margin))
      == [(2, 4), (3, 3), (1, 2)]
    expect whip().get("/members/1/votes?limit={limit}").body == `{"items":[]}`

    for id in 1..=3 { expect house.hold_without(id, [1]).status() == 204 }
    expect all_pages<Verdict>("/members/1/votes?limit={limit}") == [
      Verdict { vote_id: 2, party_id: house.reds, verdict: "excused" },
      Verdict { vote_id: 3, party_id: house.reds, verdict: "excused" },
      Verdict { vote_id: 1, party_id: house.blues, verdict: "absent" },
    ]
  })
}
