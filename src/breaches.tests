import keys { KeyChecks }
import server/scenarios
import ./helpers {
  all_pages, during, hold, join, listed, march, open_house, pair_up, test_keys, verdicts, whip,
  with_server,
}

with scenarios
with Keys, KeyChecks = test_keys()

test "a broken pair names who turned up, and whether their partner kept it" {
  with_server(() => {
    house = open_house(2, 1)
    _ = pair_up(1, 3, during(march(8)))
    _ = hold(house.schedule(march(8)), [2], [])
    _ = hold(house.schedule(march(9)), [2], [3])
    _ = hold(house.schedule(march(10)), [2], [3], [1])

    broken = whip().get("/broken-pairs")
    expect broken.int_at("items.size") == 3
    expect broken.json_at("items.0")
      == `{"pair_id":1,"vote_id":2,"day":"2027-03-09","member_id":3,"ballot":"no","partner_id":1,"partner_stayed_away":true}`
    expect broken.json_at("items.1")
      == `{"pair_id":1,"vote_id":3,"day":"2027-03-10","member_id":1,"ballot":"abstain","partner_id":3,"partner_stayed_away":false}`

    expect whip().get("/broken-pairs?member_id=1").int_at("items.size") == 1
    expect whip().get("/broken-pairs?to={march(9)}").int_at("items.size") == 1
    next = whip().get("/broken-pairs?limit=2").text_at("next")
    expect whip().get("/broken-pairs?after={next}").json_at("items")
      == "[{broken.json_at("items.2")}]"
  })
}

test "a pair can't be broken before it starts, or once it has lapsed" {
  with_server(() => {
    house = open_house(1, 1)
    _ = pair_up(1, 2, during(march(9), march(31)))
    for day in [8, 9, 10] { _ = hold(house.schedule(march(day)), [1], []) }
    expect whip().get("/broken-pairs").int_at("items.size") == 2

    _ = join(2, house.reds, march(10))
    broken = whip().get("/broken-pairs")
    expect broken.int_at("items.size") == 1 and broken.text_at("items.0.day") == march(9)

    _ = join(2, house.reds, march(9))
    expect whip().get("/broken-pairs").int_at("items.size") == 0
  })
}

// Each row's vote, its member, and whether their partner stayed away.
fn reported() -> List<(Int, Int, Bool)> {
  listed<Breach>("/broken-pairs")
    .map(each => (each.vote_id, each.member_id, each.partner_stayed_away))
}

test "a pair that's agreed between two votes isn't broken by the first" {
  with_server(() => {
    house = open_house(8, 4)
    for day in [2, 2, 3] { _ = house.schedule(march(day)) }
    expect house.hold_without(1, []).status() == 204
    expect pair_up(1, 9, during(march(2), march(3))).status() == 201
    expect reported().is_empty()

    _ = (house.hold_without(2, [1]), house.hold_without(3, []))
    expect reported() == [(2, 9, true), (3, 1, false), (3, 9, false)]
    expect verdicts(1) == "followed excused followed"
  })
}

test "whoever votes on whichever day, only both on a pair's first day are let off" {
  (day, voters) = (each(1..=4), each<List<Int>>([], [1], [2], [1, 2]))
  with_server(() => {
    id = open_house(1, 1).schedule(march(day))
    expect hold(id, [], [], voters).status() == 204
    expect pair_up(1, 2, during(march(2), march(3))).status() == 201
    accused: List<Int> = if (day, voters.size) is (2, 1) | (3, _) { voters } else { [] }
    expect reported() == accused.map(member_id => (id, member_id, voters.size == 1))
  })
}

test "pages of any size give the whole report, even if one ends partway through a vote" {
  limit = each(1..=4)
  (filter, size) = each<(Str, Int)>(("", 9), ("member_id=3", 3), ("from={march(3)}", 6))
  with_server(() => {
    house = open_house(2, 2)
    for member_id in 1..=2 { _ = pair_up(member_id, member_id + 2, during(march(1))) }

    // The votes' ids aren't in the order of their days, and nobody comes to one of them.
    for day in [3, 2, 3] { _ = house.hold_without(house.schedule(march(day)), [2]) }
    _ = hold(house.schedule(march(2)), [], [])

    found = all_pages<Breach>("/broken-pairs?{filter}&limit={limit}")
    expect found.size == size
    expect json.encode(found) == whip().get("/broken-pairs?{filter}").json_at("items")
  })
}
