import keys { KeyChecks }
import server/scenarios
import ../helpers {
  add_clerk, end_on, grant_until, march, margin_of, open_house, outcome, race, refusal, standings,
  test_keys, whip, with_server,
}

with scenarios
with Keys, KeyChecks = test_keys()

test "only a whip decides a pending request, and only once" {
  with_server(() => {
    (id, clerk) = (open_house(2, 1).schedule(march(9)), add_clerk("ann"))
    expect outcome(1, march(8), march(12)) == "pending"
      and outcome(2, march(8), march(12)) == "pending"
    expect clerk.post("/leaves/1/grant", "").status() == 403
    expect clerk.post("/leaves/1/refuse", "").status() == 403

    expect whip().post("/leaves/1/grant", "").int_at("decided_by") == 1
    expect whip().post("/leaves/2/refuse", "").text_at("status") == "refused"
    expect refusal(whip().post("/leaves/2/grant", "")) == "409 leave_settled"
    expect standings(id) == "on_leave aye no"
    expect outcome(2, march(8), march(12)) == "pending"  // They may ask again.
  })
}

test "a grant that names a last day is refused if the leave now has another" {
  with_server(() => {
    (house, clerk) = (open_house(8, 4), add_clerk("ann"))
    _ = (house.schedule(march(2), 4), house.schedule(march(9), 4))
    expect outcome(1, march(2), march(2)) == "pending"
    extended = end_on("/leaves/1", march(12), by: clerk)
    expect refusal(grant_until(1, march(2))) == "409 leave_changed"
    expect whip().get("/leaves").json_at("items") == "[{extended.body}]"
    expect extended.text_at("status") == "pending" and extended.json_at("decided_by") == "null"
    expect (margin_of(1), margin_of(2)) == (4, 4)

    expect end_on("/leaves/1", march(2), by: clerk).status() == 200
    expect refusal(grant_until(1, march(12))) == "409 leave_changed"
    expect grant_until(1, march(2)).status() == 200 and (margin_of(1), margin_of(2)) == (3, 4)
    expect refusal(grant_until(1, march(12))) == "409 leave_settled"

    // It needn't name one, but a body that it has must make sense.
    for member_id in 2..=3 { expect outcome(member_id, march(2), march(2)) == "pending" }
    for body in [`{"last_day":"soon"}`, `{"last_day":null}`, `{"lastday":"2027-03-02"}`, "null"] {
      expect whip().post("/leaves/2/grant", body).status() == 400
    }

    expect whip().post("/leaves/2/grant", "").status() == 200
    expect whip().post("/leaves/3/grant", "\{}").status() == 200 and margin_of(1) == 1
  })
}

test "a grant that names a last day gets no more days from an extension that races it" {
  with_server(() => {
    house = open_house(2, 0)
    (_, id) = (house.schedule(march(2), 2), house.schedule(march(8), 2))
    expect outcome(1, march(1), march(5)) == "pending"
    statuses = race(() => end_on("/leaves/1", march(8)), () => grant_until(1, march(5)))
    expect statuses is (200, 409) | (409, 200) and margin_of(id) == 2
  })
}
