import keys { KeyChecks }
import server/scenarios { Reply }
import ./helpers {
  add_clerk, add_member, add_seat, created, during, elect, end_on, february, hold, january, june,
  march, margin_of, open_house, pair_up, race, refusal, standings, start_on, suspend, test_keys,
  whip, with_server,
}

with scenarios
with Keys, KeyChecks = test_keys()

test "a seat has one holder at a time, and a member one seat" {
  with_server(() => {
    (ann, bo) = (add_member("Ann", none), add_member("Bo", none))
    (north, south) = (add_seat("North"), add_seat("South"))
    term = "/terms/{created(elect(ann, north, during(january(1))))}"
    expect refusal(elect(bo, north, during(june(1)))) == "409 seat_taken"
    expect refusal(elect(ann, south, during(june(1)))) == "409 already_seated"

    expect end_on(term, june(1)).text_at("last_day") == june(1)
    expect refusal(elect(bo, north, during(june(1)))) == "409 seat_taken"
    expect elect(bo, north, during(june(2))).status() == 201
    expect refusal(whip().patch(term, `{"last_day":null}`)) == "409 seat_taken"
    expect whip().get("/terms?member_id={bo}").int_at("items.size") == 1
  })
}

test "a term needs a real seat and member, and days in order" {
  with_server(() => {
    (ann, north) = (add_member("Ann", none), add_seat("North"))
    expect refusal(elect(99, north, during(january(1)))) == "422 unknown_member"
    expect refusal(elect(ann, 99, during(january(1)))) == "422 unknown_seat"
    expect refusal(elect(ann, north, during(january(2), january(1)))) == "400 days_in_order"
  })
}

test "a seat can't be removed while it has terms" {
  with_server(() => {
    north = add_seat("North")
    term = created(elect(add_member("Ann", none), north, during(january(1))))
    expect refusal(whip().delete("/seats/{north}")) == "409 seat_has_terms"
    expect whip().delete("/terms/{term}").status() == 204
    expect whip().delete("/seats/{north}").status() == 204
  })
}

// ## Corrections

// The days of the term at this place in a reply, as in "{january(1)} null".
fn days_in(reply: Reply, at: Str = "") -> Text {
  expect reply.status() == 200
  "{reply.json_at("{at}first_day")} {reply.json_at("{at}last_day")}".replace(`"`, "")
}

fn stored_days(term_id: Int) -> Text { days_in(whip().get("/terms"), "items.{term_id - 1}.") }

// How often a member followed and was absent, and their percentage.
fn score_of(member_id: Int) -> Text {
  record = whip().get("/members/{member_id}/loyalty")
  ["followed", "absent", "percent"].map(field => record.json_at("score.{field}")).join(" ")
}

// Member 3 misses vote 1 on January 12, and votes on January 26.
fn hold_january_votes() {
  house = open_house(3, 2)
  expect hold(house.schedule(january(12)), [1, 2], [4, 5]).status() == 204
  expect hold(house.schedule(january(26)), [1, 2, 3], [4, 5]).status() == 204
}

test "loyalty and forecasts follow a corrected first day, whichever way it moves" {
  with_server(() => {
    hold_january_votes()
    expect score_of(3) == "1 1 50.0"

    expect days_in(start_on("/terms/3", january(20))) == "{january(20)} null"
    expect score_of(3) == "1 0 100.0"
    expect standings(1) == "aye aye vacant no no" and margin_of(1) == 0

    expect days_in(start_on("/terms/3", january(12))) == "{january(12)} null"
    expect score_of(3) == "1 1 50.0" and margin_of(1) == 1
  })
}

test "a first day can't move past a ballot, and a day that's left out keeps its value" {
  with_server(() => {
    hold_january_votes()
    _ = start_on("/terms/3", january(20))
    refused = start_on("/terms/3", january(27))
    expect refused.status() == 409 and refused.body == whip().delete("/terms/3").body
    expect stored_days(3) == "{january(20)} null"

    expect days_in(start_on("/terms/3", january(26))) == "{january(26)} null"
    expect days_in(end_on("/terms/3", march(31))) == "{january(26)} {march(31)}"
    expect days_in(start_on("/terms/3", january(25))) == "{january(25)} {march(31)}"
    expect days_in(whip().patch("/terms/3", `{"last_day":null}`)) == "{january(25)} null"
  })
}

test "a correction needs a real term and a day, and its first day can't be null" {
  with_server(() => {
    _ = open_house(1, 0)
    for body in [
      `{}`,
      `{"first_day":null}`,
      `{"first_day":null,"last_day":"2027-03-31"}`,
      `{"first_day":"2027-02-30"}`,
      `{"first_day":"2027-01-02","seat_id":2}`,
    ] {
      expect whip().patch("/terms/1", body).status() == 400
    }

    expect start_on("/terms/99", january(2)).status() == 404
    expect stored_days(1) == "{january(1)} null"
  })
}

test "a corrected term can't overlap its seat's or its member's others, or end before it starts" {
  with_server(() => {
    hold_january_votes()
    _ = whip().patch("/terms/3", during(january(25), march(31)).finish())
    expect created(elect(add_member("Six", none), 3, during(january(1), january(19)))) == 6
    expect refusal(start_on("/terms/3", january(19))) == "409 seat_taken"
    expect days_in(start_on("/terms/3", january(20))) == "{january(20)} {march(31)}"
    expect refusal(start_on("/terms/6", january(20))) == "400 days_in_order"

    expect created(elect(6, add_seat("Spare"), during(february(1)))) == 7
    expect refusal(start_on("/terms/7", january(19))) == "409 already_seated"
    expect stored_days(6) == "{january(1)} {january(19)}" and stored_days(7) == "{february(1)} null"
  })
}

test "a clerk can move both days at once, and a refusal moves neither" {
  with_server(() => {
    (_, ann) = (open_house(1, 0), add_clerk("ann"))
    _ = end_on("/terms/1", january(31))
    for (first, last) in [(march(1), march(31)), ("2026-06-01", "2026-06-01")] {
      expect days_in(ann.patch("/terms/1", during(first, last).finish())) == "{first} {last}"
    }

    _ = created(elect(add_member("Bo", none), 1, during(january(1))))
    expect refusal(ann.patch("/terms/1", during("2026-01-01", january(1)).finish()))
      == "409 seat_taken"
    expect stored_days(1) == "2026-06-01 2026-06-01"
  })
}

test "a pair that a corrected term voids can be entered again from the corrected day" {
  with_server(() => {
    id = open_house(1, 1).schedule(february(10))
    _ = created(pair_up(1, 2, during(february(1))))
    expect start_on("/terms/1", february(5)).status() == 200 and standings(id) == "aye no"
    _ = created(pair_up(1, 2, during(february(5))))
    expect standings(id) == "paired paired"
  })
}

test "suspensions and pairs take no first day" {
  with_server(() => {
    _ = open_house(1, 1)
    _ = (created(suspend(1, during(march(1)))), created(pair_up(1, 2, during(march(1)))))
    for path in ["/suspensions/1", "/pairs/1"] {
      expect start_on(path, march(2)).status() == 400
      expect whip().patch(path, during(march(2), march(9)).finish()).status() == 400
    }
  })
}

// ## Corrections that race another change

test "when two clerks each correct one of a term's days, both are kept" {
  with_server(() => {
    _ = open_house(1, 0)
    expect race(() => start_on("/terms/1", january(20)), () => end_on("/terms/1", march(31)))
      == (200, 200)
    expect stored_days(1) == "{january(20)} {march(31)}"
  })
}

test "two terms can't both be stretched over the days between them" {
  with_server(() => {
    _ = open_house(1, 0)
    _ = end_on("/terms/1", january(10))
    _ = created(elect(add_member("Bo", none), 1, during(january(20))))
    expect race(() => end_on("/terms/1", january(15)), () => start_on("/terms/2", january(15))) is (
      200,
      409,
    ) | (409, 200)
  })
}

test "a first day can't move past a ballot that's being recorded" {
  with_server(() => {
    id = open_house(1, 0).schedule(january(12))
    expect race(() => start_on("/terms/1", january(20)), () => hold(id, [1], [])) is (200, 409)
      | (409, 204)
  })
}

test "a pair can't be restored while its partner is being paired again" {
  with_server(() => {
    _ = open_house(2, 1)
    _ = created(pair_up(1, 3, during(february(1))))
    _ = start_on("/terms/1", february(2))
    expect race(
      () => start_on("/terms/1", january(1)),
      () => pair_up(2, 3, during(february(10))),
    ) is (200, 409) | (409, 201)
  })
}

test "a pair that's made while a term is moved past its first day doesn't bind" {
  with_server(() => {
    id = open_house(1, 1).schedule(february(10))
    expect race(
      () => start_on("/terms/1", february(2)),
      () => pair_up(1, 2, during(february(1))),
    ) is (200, 201) | (200, 409)
    expect standings(id) == "aye no"
  })
}
