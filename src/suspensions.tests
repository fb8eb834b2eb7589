import keys { KeyChecks }
import server/scenarios
import ./helpers {
  add_member, created, during, end_on, refusal, suspend, test_keys, whip, with_server,
}

with scenarios
with Keys, KeyChecks = test_keys()

test "a suspension can be ended, or removed" {
  with_server(() => {
    ann = add_member("Ann", none)
    suspension = "/suspensions/{created(suspend(ann, during("2027-03-01")))}"
    expect refusal(end_on(suspension, "2027-02-28")) == "400 days_in_order"
    expect whip().patch(suspension, `{}`).status() == 400
    expect end_on(suspension, "2027-03-01").status() == 200
    expect whip().get("/suspensions?member_id={ann}").text_at("items.0.last_day") == "2027-03-01"

    expect whip().delete(suspension).status() == 204
    expect end_on(suspension, "2027-03-01").status() == 404
    expect refusal(suspend(99, during("2027-03-01"))) == "422 unknown_member"
  })
}
