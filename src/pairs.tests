import keys { KeyChecks }
import tasks
import server/scenarios
import ./helpers {
  add_member, add_seated, align, april, created, during, elect, end_on, february, hold, january,
  join, july, june, march, may, motion, named, open_house, outcome, pair_up, race, refusal,
  standings, start_on, test_keys, whip, with_server, with_upgrade,
}

with scenarios
with Keys, KeyChecks = test_keys()

// When and why the pair at this place in the list lapses.
fn lapse_at(at: Int) -> Text {
  (listed, pair) = (whip().get("/pairs"), "items.{at}")
  "{listed.json_at("{pair}.lapsed_on")} {listed.json_at("{pair}.lapse_cause")}".replace(`"`, "")
}

fn first_lapse() -> Text { lapse_at(0) }

test "a pair keeps both away, and leaves the margin as it was" {
  with_server(() => {
    house = open_house(2, 1)
    (inside, after) = (house.schedule(march(9)), house.schedule(march(10)))
    id = created(pair_up(1, 3, during(march(1), march(9))))
    expect standings(inside) == "paired aye paired" and standings(after) == "aye aye no"
    expect outcome(2, march(9), march(9)) == "pending"
    expect whip().get("/pairs?member_id=3").int_at("items.size") == 1
    expect whip().get("/pairs?member_id=2").int_at("items.size") == 0

    expect whip().delete("/pairs/{id}").status() == 204
    expect standings(inside) == "aye aye no"
  })
}

test "a pair needs two seated members on opposite sides" {
  with_server(() => {
    house = open_house(2, 1)
    days = during(march(1))
    expect refusal(pair_up(1, 2, days)) == "409 not_opposed"
    expect refusal(pair_up(1, add_seated("Independent", none), days)) == "409 not_opposed"
    expect refusal(pair_up(1, add_member("Candidate", house.blues), days)) == "409 not_seated"
    expect refusal(pair_up(1, 1, days)) == "400 two_members"
    expect refusal(pair_up(1, 99, days)) == "422 unknown_member"
    expect refusal(pair_up(1, 3, during(march(2), march(1)))) == "400 days_in_order"
    expect whip().get("/pairs").int_at("items.size") == 0
  })
}

test "a member is in one pair at a time, whichever half they are" {
  with_server(() => {
    _ = open_house(2, 2)
    id = created(pair_up(1, 3, during(march(1), march(9))))
    for (member_id, partner_id) in [(1, 4), (4, 1), (3, 2), (2, 3)] {
      expect refusal(pair_up(member_id, partner_id, during(march(9)))) == "409 already_paired"
    }

    expect pair_up(2, 4, during(march(1), march(9))).status() == 201
    expect pair_up(4, 1, during(march(10))).status() == 201
    expect refusal(end_on("/pairs/{id}", march(10))) == "409 already_paired"
  })
}

test "a switch ends a pair for good, and frees both members" {
  with_server(() => {
    house = open_house(2, 2)
    ids = [9, 10, 12].map(day => house.schedule(march(day)))
    _ = pair_up(1, 3, during(march(1)))
    _ = (join(3, house.reds, march(10)), join(3, house.blues, march(11)))
    expect first_lapse() == "{march(10)} same_side"
    expect ids.map(id => standings(id)).join(", ")
      == "paired aye paired no, aye aye aye no, aye aye no no"
    expect refusal(pair_up(1, 4, during(march(9)))) == "409 already_paired"
    expect pair_up(1, 4, during(march(10))).status() == 201
  })
}

test "a pair ends when both join one party, even if that party has no side" {
  with_server(() => {
    _ = (open_house(1, 1), pair_up(1, 2, during(march(1))))
    centre = created(whip().post("/parties", named("Centre").finish()))
    _ = (join(1, centre, march(5)), join(2, centre, march(10)))
    expect first_lapse() == "{march(10)} same_side"

    id = created(whip().post("/votes", motion(march(10), 1, [(centre, "aye")])))
    expect standings(id) == "aye aye"
    expect hold(id, [1, 2], []).status() == 204
    expect whip().get("/broken-pairs").int_at("items.size") == 0
  })
}

test "an upgrade ends the stored pairs whose members share a party, and no others" {
  old_rows: Sql = """
    insert into party (name) values ('Reds'), ('Blues'), ('Centre');
    insert into member (name) values ('Ann'), ('Bo');
    insert into membership (member_id, first_day, party_id) values
      (1, '2027-01-01', 1), (1, '2027-02-01', null), (1, '2027-03-05', 3),
      (2, '2027-01-01', 2), (2, '2027-02-01', null), (2, '2027-03-10', 3), (2, '2027-04-01', 2),
      (2, '2027-05-10', 3);
    insert into pair (member_id, partner_id, first_day, last_day, lapsed_on, lapse_cause) values
      (1, 2, '2027-01-01', '2027-03-08', null, null),
      (1, 2, '2027-03-09', '2027-03-10', null, null),
      (1, 2, '2027-04-01', null, '2027-04-20', 'seat_lost'),
      (2, 1, '2027-05-01', null, '2027-06-01', 'seat_lost'),
      (2, 1, '2027-07-01', null, null, null)
    """
  with_upgrade(:same_party_pairs, old_rows, () => {
    expect List.filled_by(5, at => lapse_at(at)) == [
      "null null",
      "{march(10)} same_side",
      "{april(20)} seat_lost",
      "{may(10)} same_side",
      "{july(1)} same_side",
    ]
  })
}

test "a pair ends when a party crosses over or a seat is lost, unless that's corrected" {
  with_server(() => {
    house = open_house(1, 1)
    _ = pair_up(1, 2, during(march(1), march(31)))
    _ = align(house.blues, "government", march(31))
    expect first_lapse() == "{march(31)} same_side"
    _ = end_on("/terms/1", march(14))
    expect first_lapse() == "{march(15)} seat_lost"

    _ = whip().patch("/terms/1", `{"last_day":null}`)
    _ = whip().delete("/parties/{house.blues}/sides/{march(31)}")
    expect first_lapse() == "null null"
  })
}

test "a new term restores a pair if it leaves no gap, and removing it ends the pair again" {
  with_server(() => {
    id = open_house(1, 1).schedule(march(20))
    _ = (pair_up(1, 2, during(march(1))), end_on("/terms/2", march(14)))
    expect first_lapse() == "{march(15)} seat_lost" and standings(id) == "aye vacant"

    returned = created(elect(2, 2, during(march(15))))
    expect first_lapse() == "null null" and standings(id) == "paired paired"

    expect whip().delete("/terms/{returned}").status() == 204
    expect first_lapse() == "{march(15)} seat_lost" and standings(id) == "aye vacant"

    _ = created(elect(2, 2, during(march(16))))
    expect first_lapse() == "{march(15)} seat_lost" and standings(id) == "aye no"
  })
}

test "a pair that's extended past a switch lapses there, and one that's cut short doesn't" {
  with_server(() => {
    house = open_house(1, 1)
    id = house.schedule(march(20))
    _ = (pair_up(1, 2, during(march(1), march(9))), join(2, house.reds, march(10)))
    expect first_lapse() == "null null"

    expect end_on("/pairs/1", march(31)).text_at("lapsed_on") == march(10)
    expect first_lapse() == "{march(10)} same_side" and standings(id) == "aye aye"

    expect end_on("/pairs/1", march(9)).json_at("lapsed_on") == "null"
    expect first_lapse() == "null null"
  })
}

test "a correction can't restore a pair on top of a later one" {
  with_server(() => {
    house = open_house(1, 2)
    _ = (pair_up(1, 2, during(march(1))), join(2, house.reds, march(10)))
    _ = created(pair_up(1, 3, during(march(10))))
    expect refusal(whip().delete("/members/2/memberships/{march(10)}")) == "409 already_paired"
    expect first_lapse() == "{march(10)} same_side"

    _ = end_on("/pairs/1", march(9))
    expect whip().delete("/members/2/memberships/{march(10)}").status() == 204
  })
}

test "a new term can't restore a pair on top of a later one, until the old one is ended" {
  with_server(() => {
    _ = open_house(8, 4)
    _ = created(pair_up(5, 11, during(march(1))))
    expect end_on("/terms/5", may(31)).status() == 200
    _ = created(pair_up(6, 11, during(june(8), june(8))))
    expect refusal(elect(5, 5, during(june(1)))) == "409 already_paired"
    expect first_lapse() == "{june(1)} seat_lost"

    expect end_on("/pairs/1", may(31)).status() == 200
    expect elect(5, 5, during(june(1))).status() == 201
  })
}

test "a pair lapses on its first day if a term is moved past that, and comes back with the term" {
  with_server(() => {
    id = open_house(3, 2).schedule(february(10))
    _ = created(pair_up(1, 4, during(february(1), february(28))))
    expect start_on("/terms/1", february(2)).status() == 200
    expect first_lapse() == "{february(1)} seat_lost" and standings(id) == "aye aye aye no no"

    second = created(pair_up(2, 4, during(february(10), february(10))))
    expect refusal(start_on("/terms/1", january(1))) == "409 already_paired"
    expect whip().get("/terms").text_at("items.0.first_day") == february(2)
    expect first_lapse() == "{february(1)} seat_lost"

    expect whip().delete("/pairs/{second}").status() == 204
    expect start_on("/terms/1", january(1)).status() == 200
    expect first_lapse() == "null null" and standings(id) == "paired aye aye paired no"
  })
}

test "when several clerks pair one member at once, only one of them does" {
  with_server(() => {
    house = open_house(1, 3)
    statuses = tasks.map_index(3, at => pair_up(house.blue[at], 1, during(march(1))).status())
    expect statuses.sorted() == [201, 409, 409]
  })
}

test "a pair that's made during a switch still ends" {
  with_server(() => {
    house = open_house(1, 1)
    statuses = race(() => pair_up(1, 2, during(march(1))), () => join(2, house.reds, march(10)))
    expect statuses == (201, 204) and first_lapse() == "{march(10)} same_side"
  })
}
