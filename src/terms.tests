import keys { KeyChecks }
import server/scenarios
import ./helpers {
  add_member, add_seat, created, during, elect, end_on, refusal, test_keys, whip, with_server,
}

with scenarios
with Keys, KeyChecks = test_keys()

test "a seat has one holder at a time, and a member one seat" {
  with_server(() => {
    (ann, bo) = (add_member("Ann", none), add_member("Bo", none))
    (north, south) = (add_seat("North"), add_seat("South"))
    term = "/terms/{created(elect(ann, north, during("2027-01-01")))}"
    expect refusal(elect(bo, north, during("2027-06-01"))) == "409 seat_taken"
    expect refusal(elect(ann, south, during("2027-06-01"))) == "409 already_seated"

    expect end_on(term, "2027-06-01").text_at("last_day") == "2027-06-01"
    expect refusal(elect(bo, north, during("2027-06-01"))) == "409 seat_taken"
    expect elect(bo, north, during("2027-06-02")).status() == 201
    expect refusal(whip().patch(term, `{"last_day":null}`)) == "409 seat_taken"
    expect whip().get("/terms?member_id={bo}").int_at("items.size") == 1
  })
}

test "a term needs a real seat and member, and days in order" {
  with_server(() => {
    (ann, north) = (add_member("Ann", none), add_seat("North"))
    expect refusal(elect(99, north, during("2027-01-01"))) == "422 unknown_member"
    expect refusal(elect(ann, 99, during("2027-01-01"))) == "422 unknown_seat"
    expect refusal(elect(ann, north, during("2027-01-02", "2027-01-01"))) == "400 days_in_order"
  })
}

test "a seat can't be removed while it has terms" {
  with_server(() => {
    north = add_seat("North")
    term = created(elect(add_member("Ann", none), north, during("2027-01-01")))
    expect refusal(whip().delete("/seats/{north}")) == "409 seat_has_terms"
    expect whip().delete("/terms/{term}").status() == 204
    expect whip().delete("/seats/{north}").status() == 204
  })
}
